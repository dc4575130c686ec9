// Says what it means to show a tally's leaders, and finds them.

import ./choice { Choice, Limit }
import ./ranking { Candidate, Ranking, may_precede }
import ./tally { Tally }

// For claims: both lists are in rank order, and only a required category is shown in place of one
// that ranks higher.
pub spec fn follows_ranking<C: Key + Copy + Owned, S: Key + Copy + Owned>(
  tally: Tally<C, S>,
  shown: [C],
  folded: [C],
  rank_by: Ranking,
  required: [C],
) -> Bool {
  is_ranked(tally, shown, rank_by) and is_ranked(tally, folded, rank_by) and every leader in shown {
    required.has(leader) or every other in folded { may_precede(tally, leader, other, rank_by) }
  }
}

spec fn is_ranked<C: Key + Copy + Owned, S: Key + Copy + Owned>(
  tally: Tally<C, S>,
  categories: [C],
  rank_by: Ranking,
) -> Bool {
  every i in 0..categories.size {
    every j in 0..i { may_precede(tally, categories[j], categories[i], rank_by) }
  }
}

pub fn leaders_of<C: Key + Copy + Owned, S: Key + Copy + Owned>(
  tally: Tally<C, S>,
  limit: Limit,
  rank_by: Ranking,
  required: [C],
) -> Choice<C> {
  claim is_permutation(result.shown + result.folded, tally.rows.keys())
  claim every c in required { tally.rows.has(c) == result.shown.has(c) }
  claim tally.rows.is_empty() or not result.shown.is_empty()
  claim follows_ranking(tally, result.shown, result.folded, rank_by, required)

  ranked = ranking.rank(tally, rank_by, Set.of(required))
  chosen = choice.choose(ranked, limit)
  spec order = ranked.map(candidate => candidate.category)
  prove every c: C { tally.rows.has(c) == order.has(c) }
  prove every c in required { tally.rows.has(c) == chosen.shown.has(c) }
  prove is_ranked(tally, order, rank_by)
  prove every cut in 0..=ranked.size {
    if chosen.is_cut_at(ranked, cut) {
      follows_ranking(tally, chosen.shown, chosen.folded, rank_by, required)
    }
  } by {
    cut_by_category(chosen, ranked, cut, required)
    cut_follows_ranking(tally, order, cut, rank_by, required)
  }

  chosen
}

// The categories above a cut, and the required ones below it.
spec fn kept<C: Key + Copy + Owned>(order: [C], cut: Int, required: [C]) -> [C] {
  require 0 <= cut <= order.size

  order[..cut] + order[cut..].filter(c => required.has(c))
}

spec fn left_out<C: Key + Copy + Owned>(order: [C], cut: Int, required: [C]) -> [C] {
  require 0 <= cut <= order.size

  order[cut..].filter(c => not required.has(c))
}

// Cutting the candidates is the same as cutting their categories.
proof fn cut_by_category<C: Key + Copy + Owned>(
  chosen: Choice<C>,
  ranked: [Candidate<C>],
  cut: Int,
  required: [C],
) {
  require 0 <= cut <= ranked.size and chosen.is_cut_at(ranked, cut)
  require every candidate in ranked { candidate.is_required == required.has(candidate.category) }
  claim chosen.shown == kept(ranked.map(candidate => candidate.category), cut, required)
  claim chosen.folded == left_out(ranked.map(candidate => candidate.category), cut, required)

  order = ranked.map(candidate => candidate.category)
  prove order[..cut] == ranked[..cut].map(candidate => candidate.category)
  prove order[cut..] == ranked[cut..].map(candidate => candidate.category)
  filter_by_category(ranked[cut..], required)
}

proof fn filter_by_category<C: Key + Copy + Owned>(candidates: [Candidate<C>], required: [C]) {
  require every each in candidates { each.is_required == required.has(each.category) }
  claim candidates.filter(each => each.is_required).map(each => each.category)
    == candidates.map(each => each.category).filter(c => required.has(c))
  claim candidates.filter(each => not each.is_required).map(each => each.category)
    == candidates.map(each => each.category).filter(c => not required.has(c))
}

// Wherever a ranked list is cut, what's kept and what's left out follow the ranking.
proof fn cut_follows_ranking<C: Key + Copy + Owned, S: Key + Copy + Owned>(
  tally: Tally<C, S>,
  order: [C],
  cut: Int,
  rank_by: Ranking,
  required: [C],
) {
  require 0 <= cut <= order.size and is_ranked(tally, order, rank_by)
  claim follows_ranking(
    tally,
    kept(order, cut, required),
    left_out(order, cut, required),
    rank_by,
    required,
  )

  prove every above in order[..cut] {
    every below in order[cut..] { may_precede(tally, above, below, rank_by) }
  }

  prove is_ranked(tally, order[cut..], rank_by)
  prove is_ranked(tally, order[cut..].filter(c => required.has(c)), rank_by)
  prove is_ranked(tally, left_out(order, cut, required), rank_by)
  prove is_ranked(tally, kept(order, cut, required), rank_by)
}
