// Decides which of the ranked categories are shown.

import ./ranking { Candidate }

pub type Count = Int where it >= 1

pub type Limit =
  // This many, or all of them if there are fewer. The remainder isn't counted.
  | count(Count)

// Both lists are in the order of the ranking.
pub data Choice<C> { shown: List<C>, folded: List<C> }

// Shows the required categories, and then the leaders among the others until the limit is reached.
pub fn choose<C: Copy + Owned>(ranked: [Candidate<C>], limit: Limit) -> Choice<C> {
  var choice = Choice<C> { shown: [], folded: [] }
  var count = ranked.count(candidate => candidate.is_required)
  for candidate in ranked {
    if candidate.is_required {
      choice.shown.push(candidate.category)
    } else if is_reached(limit, count) {
      choice.folded.push(candidate.category)
    } else {
      choice.shown.push(candidate.category)
      count += 1
    }
  }

  choice
}

fn is_reached(limit: Limit, count: Int) -> Bool {
  match limit {
    :count(wanted) => count >= wanted
  }
}
