// In a table, only the labels tell the categories and the remainder apart.

import unicode

// For claims: whether two labels differ only in case, or in white space at either end.
pub spec fn are_alike(a: Str, b: Str) -> Bool {
  gist(a) == gist(b) or turkish_gist(a) == turkish_gist(b)
}

fn gist(label: Str) -> Text {
  claim result.size >= closers(label)

  trimmed = unicode.trim(label)
  prove closers(trimmed) == closers(label)
  proof closers_are_chars(trimmed)
  proof folding_keeps_closers(utf8_chars(trimmed))
  unicode.fold_full(trimmed)
}

// Unicode's default rules pair I with i. Turkish and Azerbaijani pair it with ı, and İ with i.
fn turkish_gist(label: Str) -> Text {
  claim result.size >= closers(label)

  dotless = label.replace("I", "ı")
  proof replacing_keeps_closers(label, "I", "ı")
  proof replacing_keeps_closers(dotless, "İ", "i")
  gist(dotless.replace("İ", "i"))
}

// Adds " (remainder)" to a label until it's unlike all those that are taken.
pub fn for_remainder(wanted: Str, taken: [Text]) -> Text {
  claim every other in taken { not are_alike(other, result) }
  claim result == wanted or any other in taken { are_alike(other, wanted) }
  claim terminates

  gists = Set.of(taken.map(other => gist(other)))
  turkish_gists = Set.of(taken.map(other => turkish_gist(other)))
  spec longest = (gists.keys() + turkish_gists.keys()).map(other => other.size).max() else 0
  var label: Text = wanted
  while gists.has(gist(label)) or turkish_gists.has(turkish_gist(label)) {
    decreases longest - closers(label)

    label += " (remainder)"
  }

  label
}

// For claims: how many closing parentheses a label has. Its gists are at least that long, so they
// outgrow any others as " (remainder)" is added.
spec fn closers(label: [u8]) -> Int { label.count(byte => byte == ')') }

proof fn closers_are_chars(label: [u8]) {
  require is_utf8(label)
  claim utf8_chars(label).filter(c => c == ')').size == closers(label)
}

proof fn replacing_keeps_closers(label: Str, part: Str, by: Str) {
  require closers(part) == 0 and closers(by) == 0
  claim closers(label.bytes.replace(part, by)) == closers(label)

  closers_are_chars(part)
  closers_are_chars(by)
  closers_are_chars(label)
  utf8_replaced(label, part, by)
  closers_are_chars(label.bytes.replace(part, by))
  utf8_chars_replaced(label, part, by, c => c == ')')
}

proof fn folding_keeps_closers(chars: [Int]) {
  claim unicode.fold_full_spec(chars).size >= chars.count(c => c == ')')

  prove unicode.fold_full_spec([')']).size >= 1

  if chars.size > 0 { folding_keeps_closers(chars[1..]) }
}
