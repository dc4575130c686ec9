// Decides which of the ranked categories are shown.

import ./ranking { Candidate }

pub type Count = Int where it >= 1
pub type Hundredths = Decimal(2)
pub type Percent = Hundredths where 0 < it <= 100

pub type Limit =
  // This many, or all of them if there are fewer. The remainder isn't counted.
  | count(Count)
  // The fewest that cover this share of all the series together, and at least one.
  | percent(Percent)

// Both lists are in the order of the ranking.
pub data Choice<C> { shown: List<C>, folded: List<C> }

// Shows the required categories, and then the leaders among the others until the limit is reached.
pub fn choose<C: Copy + Owned>(ranked: [Candidate<C>], limit: Limit) -> Choice<C> {
  spec required_count = ranked.count(candidate => candidate.is_required)

  claim is_permutation(result.shown + result.folded, ranked.map(candidate => candidate.category))
  claim every candidate in ranked {
    if candidate.is_required { result.shown.has(candidate.category) }
  }

  claim ranked.is_empty() or not result.shown.is_empty()
  claim if limit is :count(wanted) {
    result.shown.size == min(max(wanted, required_count), ranked.size)
  }

  whole = ranked.sum(weight)
  var choice = Choice<C> { shown: [], folded: [] }
  var count = ranked.count(candidate => candidate.is_required)
  var covered = ranked.sum(candidate => if candidate.is_required { weight(candidate) } else { 0 })
  for at, candidate in ranked {
    invariant is_permutation(choice.shown + choice.folded, ranked[..at].map(each => each.category))
    invariant count == choice.shown.size + ranked[at..].count(each => each.is_required)
    invariant choice.folded.is_empty() or is_reached(limit, count, covered, whole)
    invariant if limit is :count(wanted) { required_count <= count <= max(wanted, required_count) }

    if candidate.is_required {
      choice.shown.push(candidate.category)
    } else if is_reached(limit, count, covered, whole) {
      choice.folded.push(candidate.category)
    } else {
      choice.shown.push(candidate.category)
      count += 1
      covered += weight(candidate)
    }
  }

  choice
}

// What a category adds to a share. A loss adds nothing, or it could shrink the whole to zero or
// below, where any one category would seem to cover it.
fn weight<C>(candidate: Candidate<C>) -> i128 { max(candidate.total, 0) }

// No limit is reached with nothing shown, so opening remainders in turn comes to an end.
fn is_reached(limit: Limit, count: Int, covered: i128, whole: i128) -> Bool {
  match limit {
    :count(wanted) => count >= wanted
    // A Percent's units are hundredths.
    :percent(share) => count >= 1 and covered * 10_000 >= whole * share.units
  }
}
