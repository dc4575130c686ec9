// In a table, only the labels tell the categories and the remainder apart. So shown categories
// that share a label are numbered, and the remainder's label is kept unlike every other.

part proofs/labeling

import unicode

// For claims: whether two labels differ only in case, or in white space at either end.
pub spec fn are_alike(a: Str, b: Str) -> Bool {
  gist(a) == gist(b) or turkish_gist(a) == turkish_gist(b)
}

// What's left of a label without its case, and without the white space at its ends. Two labels are
// alike if they have the same gist, by this rule or the Turkish one.
fn gist(label: Str) -> Text { unicode.fold_full(trimmed(label)) }

// Unicode's default rules pair I with i. Turkish and Azerbaijani pair it with ı, and İ with i.
fn turkish_gist(label: Str) -> Text { gist(label.replace("I", "ı").replace("İ", "i")) }

// Adds " (remainder)" to a label until it's unlike all those that are taken.
pub fn for_remainder(wanted: Str, taken: [Text]) -> Text {
  claim every other in taken { not are_alike(other, result) }
  claim result == wanted or any other in taken { are_alike(other, wanted) }
  claim terminates

  gists = Set.of(taken.map(other => gist(other)))
  turkish_gists = Set.of(taken.map(other => turkish_gist(other)))
  spec longest = (gists.keys() + turkish_gists.keys()).map(other => other.size).max() else 0
  var label: Text = wanted
  while gists.has(gist(label)) or turkish_gists.has(turkish_gist(label)) {
    // proofs/labeling.stet explains why this loop ends.
    decreases longest - closers(label)

    proof gists_keep_closers(label)
    label += " (remainder)"
  }

  label
}

// Makes the labels distinct. The first of several that are the same stays as it is, and each later
// one gets the lowest number from 2 up that's free.
pub fn numbered(given: [Text]) -> List<Text> {
  claim result.size == given.size and result.all_distinct(label => label)
  claim every own in given { result.has(own) }
  claim every at, own in given {
    if given[..at].has(own) {
      has_number(result[at], own) and not given.has(result[at])
    } else {
      result[at] == own
    }
  }

  var labels = List<Text>(), taken = Set.of(given)

  // Where each label's search for a number goes on from, so that many repeats stay quick.
  var next = Map<Text, Int>()
  for at, own in given {
    invariant labels.size == at and labels.all_distinct(label => label)
    invariant every label: Text { next.has(label) == given[..at].has(label) }
    invariant every label: Text { taken.has(label) == (given.has(label) or labels.has(label)) }
    invariant every label in labels { given[..at].has(label) or not given.has(label) }
    invariant every label in given[..at] { labels.has(label) }
    invariant every _, number in next { number >= 2 }
    invariant every done, label in labels {
      if given[..done].has(given[done]) {
        has_number(label, given[done]) and not given.has(label)
      } else {
        label == given[done]
      }
    }

    if edit next.get(own) is some(number) {
      while taken.has(with_number(own, number)) { number += 1 }
      label = with_number(own, number)
      prove has_number(label, own)
      taken.add(label)
      labels.push(label)
    } else {
      next[own] = 2
      labels.push(own)
    }
  }

  labels
}

fn with_number(label: Str, number: Int) -> Text { "{label} ({number})" }

// For claims: whether a label is another with a number after it.
pub spec fn has_number(label: Str, own: Str) -> Bool {
  opaque

  any number: Int { number >= 2 and label == "{own} ({number})" }
}

// Just `unicode.trim`. Its claim is a step for proofs/labeling.stet, and is here because the prover
// only follows that call in running code.
fn trimmed(label: Str) -> Str {
  claim closers(result) == closers(label)

  unicode.trim(label)
}
