// Puts a tally's categories in order.

import ./tally { Tally }

pub type Ranking =
  // By a category's sum over all the series.
  | total
  // By its largest amount in any one series, and then by its total.
  | best_showing

pub data Candidate<C> { category: C, score: i128, total: i128, arrival: Int, is_required: Bool }

// Returns every category, the leader first. Those that tie are in the order they were first seen.
pub fn rank<C: Key + Copy + Owned, S: Key + Copy + Owned>(
  tally: Tally<C, S>,
  rank_by: Ranking,
  required: Set<C>,
) -> List<Candidate<C>> {
  claim is_permutation(result.map(candidate => candidate.category), tally.rows.keys())
  claim every candidate in result { candidate.is_required == required.has(candidate.category) }
  claim every i in 0..result.size {
    every j in 0..i { result[j].score >= result[i].score }
  }

  candidates = tally.rows.map((category, row) => {
    total = row.total()
    score = match rank_by {
      :total => total
      :best_showing => row.best_showing(tally.totals.size)
    }

    Candidate { category, score, total, arrival: row.arrival, is_required: required.has(category) }
  })

  candidates.sorted_by(candidate => (-candidate.score, -candidate.total, candidate.arrival))
}
