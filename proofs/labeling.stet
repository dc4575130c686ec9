// Shows that the loop in `for_remainder` ends. None of this is part of the rule for labels.
//
// Each pass adds " (remainder)", so the label gains a closing parenthesis. Trimming and case
// folding can shorten a label, but they never remove one of those. So both of its gists are at
// least as long as its count of them, and once that's more than the longest gist that's taken, it's
// free.

part of labeling

// For claims: how many closing parentheses a label has.
spec fn closers(label: [u8]) -> Int { label.count(byte => byte == ')') }

proof fn gists_keep_closers(label: Str) {
  claim gist(label).size >= closers(label) and turkish_gist(label).size >= closers(label)

  gist_keeps_closers(label)

  // The Turkish gist is the gist after two replacements, and neither touches a parenthesis.
  proof {
    dotless = label.replace("I", "ı")
    replacing_keeps_closers(label, "I", "ı")
    replacing_keeps_closers(dotless, "İ", "i")

    // A proof's text can be of any size, but the call only returns if this one fits in memory.
    turkish = dotless.replace("İ", "i")
    if turkish.size <= Size.max_items() { gist_keeps_closers(turkish) }
  }
}

proof fn gist_keeps_closers(label: Str) {
  claim gist(label).size >= closers(label)

  closers_are_chars(trimmed(label))
  folding_keeps_closers(utf8_chars(trimmed(label)))
}

proof fn closers_are_chars(label: [u8]) {
  require is_utf8(label)
  claim utf8_chars(label).filter(c => c == ')').size == closers(label)
}

proof fn replacing_keeps_closers(label: Str, part: Str, by: Str) {
  require closers(part) == 0 and closers(by) == 0
  claim closers(label.bytes.replace(part, by)) == closers(label)

  closers_are_chars(part)
  utf8_chars_replaced(label, part, by, c => c == ')')
}

proof fn folding_keeps_closers(chars: [Int]) {
  claim unicode.fold_full_spec(chars).size >= chars.count(c => c == ')')

  if chars.size > 0 { folding_keeps_closers(chars[1..]) }
}
