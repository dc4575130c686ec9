// Puts a tally's categories in order.

import ./tally { Tally }

pub type Ranking =
  // By a category's sum over all the series.
  | total
  // By its largest amount in any one series, and then by its total.
  | best_showing

pub data Candidate<C> { category: C, score: i128, total: i128, arrival: Int, is_required: Bool }

// For claims: what a category is ranked by first.
pub spec fn score_of<C: Key + Copy + Owned, S: Key + Copy + Owned>(
  tally: Tally<C, S>,
  category: read C,
  rank_by: Ranking,
) -> Int {
  match rank_by {
    :total => tally.category_total(category)
    :best_showing => tally.best_showing(category)
  }
}

// For claims: whether one category may be listed before another. The higher score goes first, then
// the higher total, and then the one that was seen first.
pub spec fn may_precede<C: Key + Copy + Owned, S: Key + Copy + Owned>(
  tally: Tally<C, S>,
  first: read C,
  second: read C,
  rank_by: Ranking,
) -> Bool {
  opaque

  if score_of(tally, first, rank_by) != score_of(tally, second, rank_by) {
    score_of(tally, first, rank_by) > score_of(tally, second, rank_by)
  } else if tally.category_total(first) != tally.category_total(second) {
    tally.category_total(first) > tally.category_total(second)
  } else {
    tally.arrival(first) <= tally.arrival(second)
  }
}

// Returns every category, the leader first. Those that tie are in the order they were first seen.
pub fn rank<C: Key + Copy + Owned, S: Key + Copy + Owned>(
  tally: Tally<C, S>,
  rank_by: Ranking,
  required: Set<C>,
) -> List<Candidate<C>> {
  claim is_permutation(result.map(candidate => candidate.category), tally.rows.keys())
  claim every candidate in result { candidate.is_required == required.has(candidate.category) }
  claim every candidate in result {
    candidate.total == tally.category_total(candidate.category)
      and candidate.score == score_of(tally, candidate.category, rank_by)
  }

  claim every i in 0..result.size {
    every j in 0..i { result[j].score >= result[i].score }
  }

  claim every i in 0..result.size {
    every j in 0..i {
      may_precede(tally, result[j].category, result[i].category, rank_by)
    }
  }

  candidates = candidates_of(tally, rank_by, required)
  candidates.sorted_by(candidate => (-candidate.score, -candidate.total, candidate.arrival))
}

// Scores each category.
fn candidates_of<C: Key + Copy + Owned, S: Key + Copy + Owned>(
  tally: Tally<C, S>,
  rank_by: Ranking,
  required: Set<C>,
) -> List<Candidate<C>> {
  claim result.map(candidate => candidate.category) == tally.rows.keys()
  claim every candidate in result { candidate.is_required == required.has(candidate.category) }
  claim every candidate in result { candidate.arrival == tally.arrival(candidate.category) }
  claim every candidate in result { candidate.total == tally.category_total(candidate.category) }
  claim every candidate in result {
    candidate.score == score_of(tally, candidate.category, rank_by)
  }

  tally.rows.map((category, row) => {
    total = row.total()
    score = match rank_by {
      :total => total
      :best_showing => row.best_showing(tally.totals.size)
    }

    prove total == tally.category_total(category)
    proof tally.row_has_best_showing(category, row)
    Candidate { category, score, total, arrival: row.arrival, is_required: required.has(category) }
  })
}
