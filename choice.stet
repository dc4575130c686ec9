// Finds where to cut the ranked candidates: at the first place where those above the cut, with the
// required ones below it, reach the limit.
//
// The code asks `should_stop` of its running sums. `is_cut_enough` checks that: it asks the same of
// a cut, working everything out afresh from the candidates. It's checked in turn by
// `reaches_limit` in leading.stet, which is the rule that callers are promised. The three are
// written apart on purpose, so that a slip in one fails a proof.

import ./ranking { Candidate }
import ./shortfall { full_share, shortfall_of }
import ./tally { Tally, magnitude }

// A caller that saves a Limit has this file's name on record, so moving these types would stop its
// release until it ran `stet accept` again.

pub type Count = Int where it >= 1
pub type Hundredths = Decimal(2)
pub type Percent = Hundredths where 0 < it <= 100

pub type Limit =
  // This many, or all of them if there are fewer. The remainder isn't counted.
  | count(Count)
  // The fewest that cover this share of all the series together, and at least one.
  | percent(Percent)
  // The fewest that cover this share of every series' size, and at least one.
  | percent_of_each(Percent)
  // These stop at the share or at the ceiling, whichever is reached first.
  | percent_with_ceiling(Percent, at_most: Count)
  | percent_of_each_with_ceiling(Percent, at_most: Count)

// Both lists are in the order of the ranking.
pub data Choice<C> { shown: List<C>, folded: List<C> }

// Shows the required categories, and then the leaders among the others until the limit is reached.
pub fn choose<C: Key + Copy + Owned, S: Key + Copy + Owned>(
  tally: Tally<C, S>,
  ranked: [Candidate<C>],
  limit: Limit,
) -> Choice<C> {
  claim is_permutation(result.shown + result.folded, ranked.map(candidate => candidate.category))
  claim every candidate in ranked {
    if candidate.is_required { result.shown.has(candidate.category) }
  }

  claim ranked.is_empty() or not result.shown.is_empty()

  // Both lists are what you get by cutting the ranking at the first place that's enough.
  claim any cut in 0..=ranked.size {
    result.is_cut_at(ranked, cut) and is_first_enough(tally, ranked, cut, limit)
  }

  cut = first_cut(tally, ranked, limit)
  shown = ranked[..cut].list() + ranked[cut..].filter(candidate => candidate.is_required)
  folded = ranked[cut..].filter(candidate => not candidate.is_required)
  prove is_permutation(shown + folded, ranked)
  prove shown == candidates_kept(ranked, cut)
  Choice {
    shown: shown.map(candidate => candidate.category),
    folded: folded.map(candidate => candidate.category),
  }
}

// The fewest leaders that reach the limit, with the help of the required categories below them.
fn first_cut<C: Key + Copy + Owned, S: Key + Copy + Owned>(
  tally: Tally<C, S>,
  ranked: [Candidate<C>],
  limit: Limit,
) -> Int {
  claim 0 <= result <= ranked.size
  claim result == ranked.size or is_cut_enough(tally, ranked, result, limit)
  claim every earlier in 0..result { not is_cut_enough(tally, ranked, earlier, limit) }

  all_gains = ranked.sum(weight)
  required = ranked.filter(candidate => candidate.is_required)
  var count = required.size, covered = required.sum(weight)
  var shortfall = shortfall_of(tally, share_of_each(limit))
  for at, candidate in required {
    invariant every s: S {
      shortfall.of(s) == lack(tally, s, limit, size_in(tally, required[..at], s))
    }

    shortfall.show(tally, candidate.category)
  }

  for at, candidate in ranked {
    invariant count == at + ranked[at..].count(each => each.is_required)
    invariant covered
      == candidate_gains(ranked[..at])
        + candidate_gains(ranked[at..].filter(each => each.is_required))
    invariant every s: S {
      shortfall.of(s) == lack(
        tally,
        s,
        limit,
        size_in(tally, ranked[..at], s)
          + size_in(tally, ranked[at..].filter(each => each.is_required), s),
      )
    }

    invariant every earlier in 0..at { not is_cut_enough(tally, ranked, earlier, limit) }

    prove count == candidates_kept(ranked, at).size
      and covered == candidate_gains(candidates_kept(ranked, at))
      and all_gains == candidate_gains(ranked)
    prove every s: S {
      shortfall.of(s) == lack(tally, s, limit, size_in(tally, candidates_kept(ranked, at), s))
    }

    if should_stop(limit, count, covered, all_gains, shortfall.is_empty()) { return at }
    if not candidate.is_required {
      count += 1
      covered += weight(candidate)
      shortfall.show(tally, candidate.category)
    }
  }

  ranked.size
}

// What a category adds to a share. A loss adds nothing, or it could shrink the whole to zero or
// below, where any one category would seem to cover it.
fn weight<C>(candidate: Candidate<C>) -> i128 { max(candidate.total, 0) }

// How much of every series a limit asks for, in ten-thousandths. The other limits ask for none of
// any series. That turns the shortfall off, since it starts empty and so never has work to do.
fn share_of_each(limit: Limit) -> Int {
  match limit {
    :count(_) | :percent(_) | :percent_with_ceiling(_, _) => 0
    :percent_of_each(share) | :percent_of_each_with_ceiling(share, _) => share.units
  }
}

// Whether the running sums have reached the limit. None is reached with nothing shown, so opening
// remainders in turn comes to an end.
fn should_stop(
  limit: Limit,
  count: Int,
  covered: i128,
  all_gains: i128,
  covers_each: Bool,
) -> Bool {
  count >= 1 and match limit {
    :count(wanted) => count >= wanted
    :percent_with_ceiling(_, most) | :percent_of_each_with_ceiling(_, most) if count >= most => true
    :percent(share) | :percent_with_ceiling(share, _) =>
      covered * full_share >= all_gains * share.units
    :percent_of_each(_) | :percent_of_each_with_ceiling(_, _) => covers_each
  }
}

// For claims: whether this shows the leaders above a cut, and folds what it may of those below it.
pub spec fn Choice.is_cut_at<C: Key + Copy + Owned>(
  self,
  ranked: [Candidate<C>],
  cut: Int,
) -> Bool {
  require 0 <= cut <= ranked.size

  @shown == candidates_kept(ranked, cut).map(candidate => candidate.category)
    and @folded == ranked[cut..]
      .filter(candidate => not candidate.is_required)
      .map(candidate => candidate.category)
}

// For claims: whether a cut is the first that reaches the limit, or else keeps everything.
pub spec fn is_first_enough<C: Key + Copy + Owned, S: Key + Copy + Owned>(
  tally: Tally<C, S>,
  ranked: [Candidate<C>],
  cut: Int,
  limit: Limit,
) -> Bool {
  require 0 <= cut <= ranked.size

  (cut == ranked.size or is_cut_enough(tally, ranked, cut, limit))
    and every earlier in 0..cut { not is_cut_enough(tally, ranked, earlier, limit) }
}

// For claims: whether the candidates that a cut keeps reach the limit. `first_cut` proves that
// `should_stop` agrees.
pub spec fn is_cut_enough<C: Key + Copy + Owned, S: Key + Copy + Owned>(
  tally: Tally<C, S>,
  ranked: [Candidate<C>],
  cut: Int,
  limit: Limit,
) -> Bool {
  require 0 <= cut <= ranked.size

  shown = candidates_kept(ranked, cut)
  shown.size > 0 and match limit {
    :count(wanted) => shown.size >= wanted
    :percent_with_ceiling(_, most) | :percent_of_each_with_ceiling(_, most) if shown.size >= most =>
      true
    :percent(share) | :percent_with_ceiling(share, _) =>
      candidate_gains(shown) * 100 * 100 >= candidate_gains(ranked) * share.units
    :percent_of_each(share)
      | :percent_of_each_with_ceiling(share, _) => every s in tally.totals.keys() {
        size_in(tally, shown, s) * 100 * 100 >= tally.series_size(s) * share.units
      }
  }
}

// For claims: the leaders above a cut, and the required categories below it.
pub spec fn candidates_kept<C: Copy + Owned>(ranked: [Candidate<C>], cut: Int) -> [Candidate<C>] {
  require 0 <= cut <= ranked.size

  ranked[..cut] + ranked[cut..].filter(candidate => candidate.is_required)
}

// For claims: the sum of the totals that some candidates carry, leaving out losses.
pub spec fn candidate_gains<C: Copy + Owned>(candidates: [Candidate<C>]) -> Int {
  candidates.sum(candidate => if candidate.total > 0 { candidate.total } else { 0 })
}

// For claims: the sum of some candidates' sizes in a series.
pub spec fn size_in<C: Key + Copy + Owned, S: Key + Copy + Owned>(
  tally: Tally<C, S>,
  candidates: [Candidate<C>],
  series: read S,
) -> Int {
  claim result >= 0

  candidates.sum(candidate => magnitude(tally.amount(candidate.category, series)))
}

// For claims: what a series lacks of a limit's share, in ten-thousandths, once this much of its
// size is shown.
spec fn lack<C: Key + Copy + Owned, S: Key + Copy + Owned>(
  tally: Tally<C, S>,
  series: read S,
  limit: Limit,
  shown: Int,
) -> Int {
  max(tally.series_size(series) * share_of_each(limit) - shown * 10_000, 0)
}
