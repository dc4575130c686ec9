// Keeps a chart's largest categories, and folds the rest into a remainder. Every series gets the
// same categories, and keeps its exact total.

pub module

import ./choice
import ./ranking
import ./tally { Tally }

// How categories are compared: by `:total`, or by `:best_showing` in any one series.
pub type Ranking = ranking.Ranking

// How many categories to show. `:count(n)` asks for n, apart from the remainder.
// `:percent(p)` asks for the fewest leaders that cover p% of all the series together, and at least
// one. A category whose total is negative is left out of that share.
pub type Limit = choice.Limit

// A whole number, from 1 up.
pub type Count = choice.Count

// Above 0 and at most 100. To read one, write `Percent.of(try Hundredths.read(text))`.
pub type Percent = choice.Percent

// A number with two decimal places.
pub type Hundredths = choice.Hundredths

// One series of a chart. Its amounts and its remainder add up to its total.
pub data Series<S> {
  name: S,
  // One for each of the chart's `categories`, in the same order.
  amounts: List<i128>,
  // The sum over the chart's `folded` categories.
  remainder: i128,
  total: i128,
}

pub type Chart<C: Key + Copy + Owned, S: Key + Copy + Owned> {
  // The categories to show, the leader first. The remainder is never among them.
  pub readonly categories: List<C>,
  // The categories in the remainder, ranked in the same way.
  pub readonly folded: List<C>,
  // Every series that has a record, in the order that they were first seen.
  pub readonly series: List<Series<S>>,
  // What the remainder holds, and how this chart was chosen, for `expand`.
  rest: Tally<C, S>,
  limit: Limit,
  rank_by: Ranking,
}

// Adds up the records, and chooses one set of categories for all the series. Each function is
// called once for each record, and a failure in one is passed on.
//
// A required category is always shown, with zeros if it has no records. It counts toward the limit.
pub fn summarize<R, C: Key + Copy + Owned, S: Key + Copy + Owned, E>(
  records: [R],
  category: fn(R) -> C fails E,
  series: fn(R) -> S fails E,
  amount: fn(R) -> Int fails E,
  limit: Limit,
  rank_by: Ranking = :total,
  required: [C] = [],
) -> Chart<C, S> fails E {
  var tally = Tally<C, S>.new()
  for record in records { tally.add(category(record), series(record), amount(record)) }
  for wanted in required { tally.include(wanted) }
  chart_of(tally, limit, rank_by, required)
}

// Whether anything was folded. A remainder of zero doesn't tell you, since amounts can cancel out.
pub fn Chart.has_remainder(self) -> Bool { not @folded.is_empty() }

// Opens the remainder as a chart of its own, or returns none if nothing was folded. It has the same
// series in the same order, and each one's total is its remainder here. It may have a remainder
// too.
//
// The limit and the ranking are this chart's unless you give others. `required` only applies to
// categories that are in the remainder, since a zero would misstate one that was shown earlier.
pub fn Chart.expand(
  self,
  limit: Limit? = none,
  rank_by: Ranking? = none,
  required: [C] = [],
) -> Chart<C, S>? {
  if not @has_remainder() { return none }
  chart_of(@rest, limit else @limit, rank_by else @rank_by, required)
}

fn chart_of<C: Key + Copy + Owned, S: Key + Copy + Owned>(
  take tally: Tally<C, S>,
  limit: Limit,
  rank_by: Ranking,
  required: [C],
) -> Chart<C, S> {
  claim is_permutation(result.categories + result.folded, (old tally).rows.keys())
  claim every c in required { (old tally).rows.has(c) == result.categories.has(c) }
  claim (old tally).rows.is_empty() or not result.categories.is_empty()
  claim result.series.map(line => line.name) == (old tally).totals.keys()
  claim every line in result.series {
    line.total == (old tally).total(line.name)
      and line.amounts == result.categories.map(c => (old tally).amount(c, line.name))
      and line.amounts.sum() + line.remainder == line.total
  }

  claim every line in result.series { line.remainder == result.rest.total(line.name) }
  claim result.rest.totals.keys() == (old tally).totals.keys()
  claim every c: C { result.rest.rows.has(c) == result.folded.has(c) }
  claim every c in result.folded { identical(result.rest.rows.get(c), (old tally).rows.get(c)) }

  chosen = choice.choose(ranking.rank(tally, rank_by, Set.of(required)), limit)
  prove is_permutation(chosen.shown + chosen.folded, tally.rows.keys())
  prove (chosen.shown + chosen.folded).all_distinct(c => c)
  prove chosen.shown.all_distinct(c => c)
  prove every c: C {
    tally.rows.has(c) == (chosen.shown.has(c) or chosen.folded.has(c))
  }

  prove every c in chosen.folded { not chosen.shown.has(c) }
  series = tally.totals.map((name, total) => {
    amounts = chosen.shown.map(category => tally.amount(category, name))
    Series { name, amounts, remainder: total - amounts.sum(), total }
  })

  tally.remove_all(chosen.shown)
  Chart { categories: chosen.shown, folded: chosen.folded, series, rest: tally, limit, rank_by }
}
