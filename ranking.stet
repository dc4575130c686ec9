// Puts a tally's categories in order.

import ./tally { Tally }

pub data Candidate<C> { category: C, total: i128, arrival: Int }

// Returns every category, the largest first. Those that tie are in the order they were first seen.
pub fn rank<C: Key + Copy + Owned, S: Key + Copy + Owned>(
  tally: Tally<C, S>,
) -> List<Candidate<C>> {
  candidates = tally.rows.map((category, row) => {
    Candidate { category, total: row.total(), arrival: row.arrival }
  })

  candidates.sorted_by(candidate => (-candidate.total, candidate.arrival))
}
