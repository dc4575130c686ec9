// Says what it means to show a tally's leaders, and finds them.

import ./choice { Choice }
import ./limits { Limit, Percent }
import ./ranking { Candidate, Ranking, may_precede }
import ./tally { Tally }

// For claims: both lists are in rank order, and only a required category is shown in place of one
// that ranks higher.
pub spec fn follows_ranking<C: Key + Copy + Owned, S: Key + Copy + Owned>(
  tally: Tally<C, S>,
  shown: [C],
  folded: [C],
  rank_by: Ranking,
  required: [C],
) -> Bool {
  is_ranked(tally, shown, rank_by) and is_ranked(tally, folded, rank_by) and every leader in shown {
    required.has(leader) or every other in folded { may_precede(tally, leader, other, rank_by) }
  }
}

spec fn is_ranked<C: Key + Copy + Owned, S: Key + Copy + Owned>(
  tally: Tally<C, S>,
  categories: [C],
  rank_by: Ranking,
) -> Bool {
  every i in 0..categories.size {
    every j in 0..i { may_precede(tally, categories[j], categories[i], rank_by) }
  }
}

// For claims: what's shown reaches the limit unless it's everything, and it would fall short if it
// stopped before any leader that isn't required.
pub spec fn fits_limit<C: Key + Copy + Owned, S: Key + Copy + Owned>(
  tally: Tally<C, S>,
  shown: [C],
  folded: [C],
  limit: Limit,
  required: [C],
) -> Bool {
  whole = gains(tally, shown + folded)
  (folded.is_empty() or reaches(tally, shown, whole, limit)) and every at, leader in shown {
    required.has(leader) or not reaches(tally, kept(shown, at, required), whole, limit)
  }
}

spec fn reaches<C: Key + Copy + Owned, S: Key + Copy + Owned>(
  tally: Tally<C, S>,
  shown: [C],
  whole: Int,
  limit: Limit,
) -> Bool {
  shown.size > 0 and match limit {
    :count(wanted) => shown.size >= wanted
    :percent(share) => covers(gains(tally, shown), whole, share)
    :percent_of_each(share) => covers_each(tally, shown, share)
    :percent_with_ceiling(share, most) =>
      shown.size >= most or covers(gains(tally, shown), whole, share)
    :percent_of_each_with_ceiling(share, most) =>
      shown.size >= most or covers_each(tally, shown, share)
  }
}

spec fn covers(part: Int, whole: Int, share: Percent) -> Bool {
  // The scale comes from the type, so this doesn't share the code's number for it.
  everything: Percent = 100
  part * everything.units >= whole * share.units
}

// For claims: whether some categories' sizes reach a share of every series' size.
pub spec fn covers_each<C: Key + Copy + Owned, S: Key + Copy + Owned>(
  tally: Tally<C, S>,
  shown: [C],
  share: Percent,
) -> Bool {
  every s in tally.totals.keys() { covers(tally.size_of(shown, s), tally.series_size(s), share) }
}

spec fn gains<C: Key + Copy + Owned, S: Key + Copy + Owned>(
  tally: Tally<C, S>,
  categories: [C],
) -> Int {
  categories.sum(c => max(tally.category_total(c), 0))
}

pub fn leaders_of<C: Key + Copy + Owned, S: Key + Copy + Owned>(
  tally: Tally<C, S>,
  limit: Limit,
  rank_by: Ranking,
  required: [C],
) -> Choice<C> {
  claim is_permutation(result.shown + result.folded, tally.rows.keys())
  claim every c in required { tally.rows.has(c) == result.shown.has(c) }
  claim tally.rows.is_empty() or not result.shown.is_empty()
  claim follows_ranking(tally, result.shown, result.folded, rank_by, required)
  claim fits_limit(tally, result.shown, result.folded, limit, required)

  ranked = ranking.rank(tally, rank_by, Set.of(required))
  chosen = choice.choose(tally, ranked, limit)
  spec order = ranked.map(candidate => candidate.category)
  prove every c: C { tally.rows.has(c) == order.has(c) }
  prove every c in required { tally.rows.has(c) == chosen.shown.has(c) }
  prove is_ranked(tally, order, rank_by)
  prove every cut in 0..=ranked.size {
    if chosen.is_cut_at(ranked, cut) {
      follows_ranking(tally, chosen.shown, chosen.folded, rank_by, required)
    }
  } by {
    cut_by_category(chosen, ranked, cut, required)
    cut_follows_ranking(tally, order, cut, rank_by, required)
  }

  prove gains(tally, chosen.shown + chosen.folded) == gains(tally, order)
  prove every cut in 0..=ranked.size {
    if chosen.is_cut_at(ranked, cut) and choice.is_first_enough(tally, ranked, cut, limit) {
      fits_limit(tally, chosen.shown, chosen.folded, limit, required)
    }
  } by {
    cut_by_category(chosen, ranked, cut, required)
    prove every at in 0..=cut {
      choice.is_enough(tally, ranked, at, limit)
        == reaches(tally, kept(order, at, required), gains(tally, order), limit)
    } by {
      enough_by_category(tally, ranked, at, limit, required)
    }

    first_cut_fits_limit(tally, order, cut, limit, required)
  }

  chosen
}

// The categories above a cut, and the required ones below it.
spec fn kept<C: Key + Copy + Owned>(order: [C], cut: Int, required: [C]) -> [C] {
  require 0 <= cut <= order.size

  order[..cut] + order[cut..].filter(c => required.has(c))
}

spec fn left_out<C: Key + Copy + Owned>(order: [C], cut: Int, required: [C]) -> [C] {
  require 0 <= cut <= order.size

  order[cut..].filter(c => not required.has(c))
}

// Cutting the candidates is the same as cutting their categories.
proof fn cut_by_category<C: Key + Copy + Owned>(
  chosen: Choice<C>,
  ranked: [Candidate<C>],
  cut: Int,
  required: [C],
) {
  require 0 <= cut <= ranked.size and chosen.is_cut_at(ranked, cut)
  require every candidate in ranked { candidate.is_required == required.has(candidate.category) }
  claim chosen.shown == kept(ranked.map(candidate => candidate.category), cut, required)
  claim chosen.folded == left_out(ranked.map(candidate => candidate.category), cut, required)

  filter_by_category(ranked[cut..], required)
}

proof fn filter_by_category<C: Key + Copy + Owned>(candidates: [Candidate<C>], required: [C]) {
  require every each in candidates { each.is_required == required.has(each.category) }
  claim candidates.filter(each => each.is_required).map(each => each.category)
    == candidates.map(each => each.category).filter(c => required.has(c))
  claim candidates.filter(each => not each.is_required).map(each => each.category)
    == candidates.map(each => each.category).filter(c => not required.has(c))
}

// Wherever a ranked list is cut, what's kept and what's left out follow the ranking.
proof fn cut_follows_ranking<C: Key + Copy + Owned, S: Key + Copy + Owned>(
  tally: Tally<C, S>,
  order: [C],
  cut: Int,
  rank_by: Ranking,
  required: [C],
) {
  require 0 <= cut <= order.size and is_ranked(tally, order, rank_by)
  claim follows_ranking(
    tally,
    kept(order, cut, required),
    left_out(order, cut, required),
    rank_by,
    required,
  )

  prove is_ranked(tally, order[cut..].filter(c => required.has(c)), rank_by)
}

// A cut of the candidates is enough just when the same cut of their categories reaches the limit.
proof fn enough_by_category<C: Key + Copy + Owned, S: Key + Copy + Owned>(
  tally: Tally<C, S>,
  ranked: [Candidate<C>],
  cut: Int,
  limit: Limit,
  required: [C],
) {
  spec order = ranked.map(candidate => candidate.category)

  require 0 <= cut <= ranked.size
  require every candidate in ranked { candidate.is_required == required.has(candidate.category) }
  require every candidate in ranked { candidate.total == tally.category_total(candidate.category) }

  claim choice.is_enough(tally, ranked, cut, limit)
    == reaches(tally, kept(order, cut, required), gains(tally, order), limit)

  filter_by_category(ranked[cut..], required)
  shown = choice.kept(ranked, cut)
  prove every candidate in shown { candidate.total == tally.category_total(candidate.category) }
  prove shown.map(candidate => candidate.category) == kept(order, cut, required)
  prove every s: S {
    choice.size_in(tally, shown, s) == tally.size_of(kept(order, cut, required), s)
  }
}

// The first cut that reaches the limit fits it.
proof fn first_cut_fits_limit<C: Key + Copy + Owned, S: Key + Copy + Owned>(
  tally: Tally<C, S>,
  order: [C],
  cut: Int,
  limit: Limit,
  required: [C],
) {
  require 0 <= cut <= order.size

  spec shown = kept(order, cut, required)
  spec folded = left_out(order, cut, required)
  spec whole = gains(tally, order)

  require gains(tally, shown + folded) == whole
  require cut == order.size or reaches(tally, shown, whole, limit)
  require every at in 0..cut { not reaches(tally, kept(order, at, required), whole, limit) }

  claim fits_limit(tally, shown, folded, limit, required)

  prove every at in 0..cut { kept(shown, at, required) == kept(order, at, required) } by {
    cut_again(order, cut, at, required)
  }
}

// Cutting what was kept, higher up, is the same as cutting there to begin with.
proof fn cut_again<C: Key + Copy + Owned>(order: [C], cut: Int, higher: Int, required: [C]) {
  require 0 <= higher <= cut <= order.size
  claim kept(kept(order, cut, required), higher, required) == kept(order, higher, required)

  below = order[cut..].filter(c => required.has(c))
  prove kept(order, cut, required)[higher..] == order[higher..cut] + below
}
