// Puts a tally's categories in order.

import ./fraction { Fraction, is_larger }
import ./tally { Tally }

pub type Ranking =
  // By a category's sum over all the series.
  | total
  // By its largest amount in any one series, and then by its total.
  | best_showing
  // By its largest share of any one series' size, and then by its total.
  | best_share

pub data Candidate<C> { category: C, score: Fraction, total: i128, arrival: Int, is_required: Bool }

// For claims: whether one category beats another on what they're ranked by first.
pub spec fn outscores<C: Key + Copy + Owned, S: Key + Copy + Owned>(
  tally: Tally<C, S>,
  first: read C,
  second: read C,
  rank_by: Ranking,
) -> Bool {
  match rank_by {
    :total => tally.category_total(first) > tally.category_total(second)
    :best_showing => tally.best_showing(first) > tally.best_showing(second)
    :best_share => tally.has_better_share(first, second)
  }
}

// For claims: whether a fraction is what a category is ranked by first.
pub spec fn is_score_of<C: Key + Copy + Owned, S: Key + Copy + Owned>(
  score: Fraction,
  tally: Tally<C, S>,
  category: read C,
  rank_by: Ranking,
) -> Bool {
  opaque

  match rank_by {
    :total => score.numerator == tally.category_total(category) and score.denominator == 1
    :best_showing => score.numerator == tally.best_showing(category) and score.denominator == 1
    :best_share => tally.is_best_share(category, score)
  }
}

// For claims: whether one category may be listed before another. The higher score goes first, then
// the higher total, and then the one that was seen first.
pub spec fn may_precede<C: Key + Copy + Owned, S: Key + Copy + Owned>(
  tally: Tally<C, S>,
  first: read C,
  second: read C,
  rank_by: Ranking,
) -> Bool {
  opaque

  if outscores(tally, second, first, rank_by) {
    false
  } else if outscores(tally, first, second, rank_by) {
    true
  } else if tally.category_total(first) != tally.category_total(second) {
    tally.category_total(first) > tally.category_total(second)
  } else {
    tally.arrival(first) <= tally.arrival(second)
  }
}

// Returns every category, the leader first. Those that tie are in the order they were first seen.
pub fn rank<C: Key + Copy + Owned, S: Key + Copy + Owned>(
  tally: Tally<C, S>,
  rank_by: Ranking,
  required: Set<C>,
) -> List<Candidate<C>> {
  claim is_permutation(result.map(candidate => candidate.category), tally.rows.keys())
  claim every candidate in result { candidate.is_required == required.has(candidate.category) }
  claim every candidate in result {
    candidate.total == tally.category_total(candidate.category)
      and is_score_of(candidate.score, tally, candidate.category, rank_by)
  }

  claim every i in 0..result.size {
    every j in 0..i {
      may_precede(tally, result[j].category, result[i].category, rank_by)
    }
  }

  var candidates = candidates_of(tally, rank_by, required)
  proof is_an_order(candidates)
  candidates.sort_with(goes_before)
  prove every i in 0..candidates.size {
    every j in 0..i { not is_ahead(candidates[i], candidates[j]) }
  }

  prove every i in 0..candidates.size {
    every j in 0..i {
      may_precede(tally, candidates[j].category, candidates[i].category, rank_by)
    }
  } by {
    order_follows_ranking(tally, candidates[j], candidates[i], rank_by)
  }

  candidates
}

fn goes_before<C: Copy + Owned>(first: Candidate<C>, second: Candidate<C>) -> Bool {
  claim result == is_ahead(first, second)

  order = first.score.compare(second.score)
  if order != 0 { return order > 0 }
  if first.total != second.total {
    first.total > second.total
  } else {
    first.arrival < second.arrival
  }
}

spec fn is_ahead<C: Copy + Owned>(first: Candidate<C>, second: Candidate<C>) -> Bool {
  opaque

  is_larger(first.score, second.score)
    or (not is_larger(second.score, first.score)
      and (first.total > second.total
        or (first.total == second.total and first.arrival < second.arrival)))
}

// Scores each category.
fn candidates_of<C: Key + Copy + Owned, S: Key + Copy + Owned>(
  tally: Tally<C, S>,
  rank_by: Ranking,
  required: Set<C>,
) -> List<Candidate<C>> {
  claim result.map(candidate => candidate.category) == tally.rows.keys()
  claim every candidate in result { candidate.is_required == required.has(candidate.category) }
  claim every candidate in result { candidate.arrival == tally.arrival(candidate.category) }
  claim every candidate in result { candidate.total == tally.category_total(candidate.category) }
  claim every candidate in result {
    is_score_of(candidate.score, tally, candidate.category, rank_by)
  }

  tally.rows.map((category, row) => {
    total = row.total()
    score = match rank_by {
      :total => Fraction { numerator: total }
      :best_showing => Fraction { numerator: row.best_showing(tally.totals.size) }
      :best_share => tally.best_share(row)
    }

    prove total == tally.category_total(category)
    proof tally.row_has_best_showing(category, row)
    prove every s: S { tally.amount(category, s) == row.amount(s) }
    prove if rank_by == :best_share { tally.is_best_share(category, score) }
    prove is_score_of(score, tally, category, rank_by)
    Candidate { category, score, total, arrival: row.arrival, is_required: required.has(category) }
  })
}

// A sort only works if its comparison is consistent.
proof fn is_an_order<C: Key + Copy + Owned>(candidates: [Candidate<C>]) {
  claim is_strict_weak_order(candidates, (a, b) => is_ahead(a, b))
}

// The comparison that the sort uses agrees with the ranking.
proof fn order_follows_ranking<C: Key + Copy + Owned, S: Key + Copy + Owned>(
  tally: Tally<C, S>,
  first: Candidate<C>,
  second: Candidate<C>,
  rank_by: Ranking,
) {
  require is_score_of(first.score, tally, first.category, rank_by)
    and is_score_of(second.score, tally, second.category, rank_by)
  require first.total == tally.category_total(first.category)
    and first.arrival == tally.arrival(first.category)
  require second.total == tally.category_total(second.category)
    and second.arrival == tally.arrival(second.category)
  claim may_precede(tally, first.category, second.category, rank_by) == not is_ahead(second, first)

  if rank_by == :best_share {
    tally.best_shares_decide(first.category, first.score, second.category, second.score)
  }
}
