// States the rules that callers are promised, `follows_ranking` and `fits_limit`. They speak only
// of a tally and its categories, and know nothing of candidates or cuts.
//
// `leaders_of` has ranking.stet order the candidates and choice.stet cut them, and proves that the
// answer keeps those rules.

part proofs/leading

import ./choice { Choice, Limit, Percent }
import ./ranking { Candidate, Ranking, may_precede }
import ./tally { Tally }

// For claims: both lists are in rank order, and only a required category is shown in place of one
// that ranks higher.
pub spec fn follows_ranking<C: Key + Copy + Owned, S: Key + Copy + Owned>(
  tally: Tally<C, S>,
  shown: [C],
  folded: [C],
  rank_by: Ranking,
  required: [C],
) -> Bool {
  is_ranked(tally, shown, rank_by) and is_ranked(tally, folded, rank_by) and every leader in shown {
    required.has(leader) or every other in folded { may_precede(tally, leader, other, rank_by) }
  }
}

spec fn is_ranked<C: Key + Copy + Owned, S: Key + Copy + Owned>(
  tally: Tally<C, S>,
  categories: [C],
  rank_by: Ranking,
) -> Bool {
  every i in 0..categories.size {
    every j in 0..i { may_precede(tally, categories[j], categories[i], rank_by) }
  }
}

// For claims: what's shown reaches the limit unless it's everything, and it would fall short if it
// stopped before any leader that isn't required.
pub spec fn fits_limit<C: Key + Copy + Owned, S: Key + Copy + Owned>(
  tally: Tally<C, S>,
  shown: [C],
  folded: [C],
  limit: Limit,
  required: [C],
) -> Bool {
  all_gains = category_gains(tally, shown + folded)
  (folded.is_empty() or reaches_limit(tally, shown, all_gains, limit))
    and every at, leader in shown {
      required.has(leader)
        or not reaches_limit(tally, categories_kept(shown, at, required), all_gains, limit)
    }
}

// For claims: whether some categories reach the limit, where `all_gains` is the gains of every
// category. `enough_by_category` proves that choice.stet's `is_cut_enough` agrees.
spec fn reaches_limit<C: Key + Copy + Owned, S: Key + Copy + Owned>(
  tally: Tally<C, S>,
  shown: [C],
  all_gains: Int,
  limit: Limit,
) -> Bool {
  shown.size > 0 and match limit {
    :count(wanted) => shown.size >= wanted
    :percent(share) => covers(category_gains(tally, shown), all_gains, share)
    :percent_of_each(share) => covers_each(tally, shown, share)
    :percent_with_ceiling(share, most) =>
      shown.size >= most or covers(category_gains(tally, shown), all_gains, share)
    :percent_of_each_with_ceiling(share, most) =>
      shown.size >= most or covers_each(tally, shown, share)
  }
}

spec fn covers(part: Int, out_of: Int, share: Percent) -> Bool {
  // The scale comes from the type, so this doesn't share the code's number for it.
  everything: Percent = 100
  part * everything.units >= out_of * share.units
}

// For claims: whether some categories' sizes reach a share of every series' size.
pub spec fn covers_each<C: Key + Copy + Owned, S: Key + Copy + Owned>(
  tally: Tally<C, S>,
  shown: [C],
  share: Percent,
) -> Bool {
  every s in tally.totals.keys() { covers(tally.size_of(shown, s), tally.series_size(s), share) }
}

// For claims: the sum of some categories' totals in the tally, leaving out losses.
spec fn category_gains<C: Key + Copy + Owned, S: Key + Copy + Owned>(
  tally: Tally<C, S>,
  categories: [C],
) -> Int {
  categories.sum(c => max(tally.category_total(c), 0))
}

// For claims: the categories before a position, and the required ones from there on.
spec fn categories_kept<C: Key + Copy + Owned>(order: [C], at: Int, required: [C]) -> [C] {
  require 0 <= at <= order.size

  order[..at] + order[at..].filter(c => required.has(c))
}

// Divides a tally's categories into those to show and those to fold.
pub fn leaders_of<C: Key + Copy + Owned, S: Key + Copy + Owned>(
  tally: Tally<C, S>,
  limit: Limit,
  rank_by: Ranking,
  required: [C],
) -> Choice<C> {
  claim is_permutation(result.shown + result.folded, tally.rows.keys())
  claim every c in required { tally.rows.has(c) == result.shown.has(c) }
  claim tally.rows.is_empty() or not result.shown.is_empty()
  claim follows_ranking(tally, result.shown, result.folded, rank_by, required)
  claim fits_limit(tally, result.shown, result.folded, limit, required)

  ranked = ranking.rank(tally, rank_by, Set.of(required))
  chosen = choice.choose(tally, ranked, limit)
  spec order = ranked.map(candidate => candidate.category)
  prove every c: C { tally.rows.has(c) == order.has(c) }
  prove every c in required { tally.rows.has(c) == chosen.shown.has(c) }
  prove every cut in 0..=ranked.size {
    if chosen.is_cut_at(ranked, cut) {
      follows_ranking(tally, chosen.shown, chosen.folded, rank_by, required)
    }
  } by {
    cut_by_category(chosen, ranked, cut, required)
    cut_follows_ranking(tally, order, cut, rank_by, required)
  }

  prove category_gains(tally, chosen.shown + chosen.folded) == category_gains(tally, order)
  prove every cut in 0..=ranked.size {
    if chosen.is_cut_at(ranked, cut) and choice.is_first_enough(tally, ranked, cut, limit) {
      fits_limit(tally, chosen.shown, chosen.folded, limit, required)
    }
  } by {
    cut_by_category(chosen, ranked, cut, required)
    prove every at in 0..=cut {
      choice.is_cut_enough(tally, ranked, at, limit) == reaches_limit(
        tally,
        categories_kept(order, at, required),
        category_gains(tally, order),
        limit,
      )
    } by {
      enough_by_category(tally, ranked, at, limit, required)
    }

    first_cut_fits_limit(tally, order, cut, limit, required)
  }

  chosen
}
