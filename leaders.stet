// Keeps a chart's largest categories, and folds the rest into a remainder. Every series gets the
// same categories, and keeps its exact total.
//
// `summarize` makes a Chart from records, by a Limit and a Ranking. A chart has three calls:
// `has_remainder`, `expand`, which opens the remainder, and `to_table`, which gives a Table to
// draw. They're below in that order. The claims at the top of each say what it promises, in terms
// that terms.stet defines.

pub module

part building, terms, table_json

import ./choice
import ./labeling { are_alike, has_number }
import ./leading
import ./ranking
import ./tally { Tally, magnitude }

// Adds up the records, and chooses one set of categories for all the series. Each function is
// called once for each record, and a failure in one is passed on.
//
// A required category is always shown, with zeros if it has no records. It counts toward the limit.
pub fn summarize<R, C: Key + Copy + Owned, S: Key + Copy + Owned, E>(
  records: [R],
  category: fn(R) -> C fails E,
  series: fn(R) -> S fails E,
  amount: fn(R) -> Int fails E,
  limit: Limit,
  rank_by: Ranking = :total,
  required: [C] = [],
) -> Chart<C, S> fails E {
  // Each series that has a record appears once, in the order first seen, with its exact total.
  claim if succeeds {
    result.series.all_distinct(line => line.name) and every s: S {
      result.series.any(line => line.name == s) == records.any(r => series(r) == s)
    }
  }

  claim if succeeds {
    result.series.map(line => line.name) == first_seen(records.map(r => series(r)))
  }

  claim if succeeds {
    every line in result.series {
      line.total == records.sum(r => if series(r) == line.name { amount(r) } else { 0 })
    }
  }

  // Each amount that's shown, or kept in the remainder for `expand`, is the sum of its own records.
  claim if succeeds {
    every line in result.series {
      every at, c in result.categories {
        line.amounts[at] == cell_sum(records, category, series, amount, c, line.name)
      }
    }
  }

  claim if succeeds {
    every c in result.folded {
      every s: S {
        result.folded_amount(c, s) == cell_sum(records, category, series, amount, c, s)
      }
    }
  }

  // No category is lost or made up, and a required one is shown.
  claim if succeeds {
    every c: C {
      (result.categories.has(c) or result.folded.has(c))
        == (required.has(c) or records.any(r => category(r) == c))
    }
  }

  claim if succeeds {
    every c: C {
      result.original_categories().has(c) == (required.has(c) or records.any(r => category(r) == c))
    }
  }

  claim if succeeds {
    every c in required { result.categories.has(c) }
  }

  // The leaders are shown, by the ranking that was asked for.
  claim if succeeds {
    result.follows_ranking(rank_by, required) and result.kept_ranking() == rank_by
  }

  // There are as many of them as the limit asks for, and no more.
  claim if succeeds {
    result.fits_limit(limit, required) and result.kept_limit() == limit
  }

  // The amounts and totals that the categories were ranked and sized by come from the records too.
  claim if succeeds {
    every c: C {
      every s: S {
        result.amount_of(c, s) == cell_sum(records, category, series, amount, c, s)
      }
    }
  }

  claim if succeeds {
    every c: C {
      result.total_of(c) == records.sum(r => if category(r) == c { amount(r) } else { 0 })
    }
  }

  // A category's best showing is the largest of its amounts.
  claim if succeeds {
    every c: C {
      every line in result.series {
        result.best_showing_of(c) >= cell_sum(records, category, series, amount, c, line.name)
      }
    }
  }

  claim if succeeds {
    every c: C {
      if result.series.is_empty() {
        result.best_showing_of(c) == 0
      } else {
        any line in result.series {
          result.best_showing_of(c) == cell_sum(records, category, series, amount, c, line.name)
        }
      }
    }
  }

  // Categories arrive in the order of the records, and then in that of `required`.
  claim if succeeds {
    arrivals = first_seen(records.map(r => category(r)) + required)
    every at, c in arrivals { result.arrival_of(c) == at }
  }

  tally = tally_of(records, category, series, amount, required)
  chart_of(tally, limit, rank_by, required, above: [])
}

// How many categories to show. `:count(n)` asks for n, apart from the remainder.
// `:percent(p)` asks for the fewest leaders that cover p% of all the series together, and at least
// one. A category whose total is negative is left out of that share.
// `:percent_of_each(p)` asks for the fewest that cover p% of every series' size, and at least one.
// `:percent_with_ceiling(p, at_most: n)` and `:percent_of_each_with_ceiling(p, at_most: n)` also
// stop at n categories, if that comes first.
pub type Limit = choice.Limit

// A whole number, from 1 up.
pub type Count = choice.Count

// Above 0 and at most 100. To read one, write `Percent.of(try Hundredths.read(text))`.
pub type Percent = choice.Percent

// A number with two decimal places.
pub type Hundredths = choice.Hundredths

// How categories are compared: by `:total`, by `:best_showing` in any one series, or by
// `:best_share` of any one series' size.
pub type Ranking = ranking.Ranking

// The same categories for every series, and a remainder for the others.
pub type Chart<C: Key + Copy + Owned, S: Key + Copy + Owned> {
  // The categories to show, the leader first. The remainder is never among them.
  pub readonly categories: List<C>,
  // The categories in the remainder, ranked in the same way.
  pub readonly folded: List<C>,
  // Every series that has a record, in the order that they were first seen.
  pub readonly series: List<Series<S>>,
  // What the remainder holds, and how this chart was chosen, for `expand`.
  rest: Tally<C, S>,
  limit: Limit,
  rank_by: Ranking,
  // The categories that are shown at each level above this one. Deeper levels share the lists.
  above: List<Frozen<List<C>>>,
  // What the chart was chosen from, with both the shown and the folded categories. Only claims use
  // it.
  source: ProofOnly<Tally<C, S>>,
}
  // Every series has an amount for each category, and adds up to its total.
  claim every line in @series {
    line.amounts.size == @categories.size and line.amounts.sum() + line.remainder == line.total
  }

  // The remainder is the folded categories, and nothing else.
  claim every line in @series {
    line.remainder == @folded.sum(c => @rest.amount(c, line.name))
  }

  // A series' size is that of all the categories, and its shown size is that of the shown ones.
  claim every line in @series {
    line.size == @source.size_of(@categories + @folded, line.name)
      and line.size == @source.series_size(line.name)
      and line.shown_size == @source.size_of(@categories, line.name)
  }

  // No category is listed twice, or is both shown and folded.
  claim (@categories + @folded).all_distinct(c => c)

  // What `expand` would open is what the remainder stands for.
  claim is_permutation(@folded, @rest.rows.keys())
  claim @series.map(line => line.name) == @rest.totals.keys()
  claim every line in @series { line.remainder == @rest.total(line.name) }
  claim @rest.totals.keys() == @source.totals.keys()
  claim every c in @folded { identical(@rest.rows.get(c), @source.rows.get(c)) }

// One series of a chart. Its amounts and its remainder add up to its total.
pub data Series<S> {
  name: S,
  // One for each of the chart's `categories`, in the same order.
  amounts: List<i128>,
  // The sum over the chart's `folded` categories.
  remainder: i128,
  total: i128,
  // The sum of every category's amount without its sign, whether it's shown or folded.
  size: i128,
  // The part of `size` that's shown.
  shown_size: i128,
}

// Whether anything was folded. A remainder of zero doesn't tell you, since amounts can cancel out.
pub fn Chart.has_remainder(self) -> Bool {
  claim result == (@folded.size > 0)

  not @folded.is_empty()
}

// Opens the remainder as a chart of its own, or returns none if nothing was folded. It has the same
// series in the same order, and each one's total is its remainder here. It may have a remainder
// too.
//
// The limit and the ranking are this chart's unless you give others. `required` only applies to
// categories that are in the remainder, since a zero would misstate one that was shown earlier.
pub fn Chart.expand(
  self,
  limit: Limit? = none,
  rank_by: Ranking? = none,
  required: [C] = [],
) -> Chart<C, S>? {
  claim (result is none) == @folded.is_empty()

  // It has just the folded categories, and shows at least one, so the remainders come to an end.
  claim if result is some(inner) {
    is_permutation(inner.categories + inner.folded, @folded) and inner.folded.size < @folded.size
  }

  // A required category is shown just if it was in the remainder.
  claim if result is some(inner) {
    every c in required { inner.categories.has(c) == @folded.has(c) }
  }

  // It has the same series, and each one's total is its remainder here.
  claim if result is some(inner) {
    inner.series.size == @series.size and every at, line in inner.series {
      line.name == @series[at].name and line.total == @series[at].remainder
    }
  }

  // Every amount that it shows, or keeps for the next `expand`, is the one that was folded.
  claim if result is some(inner) {
    every line in inner.series {
      every at, c in inner.categories { line.amounts[at] == @folded_amount(c, line.name) }
    }
  }

  claim if result is some(inner) {
    every c in inner.folded {
      every s: S { inner.folded_amount(c, s) == @folded_amount(c, s) }
    }
  }

  // The remainder's leaders are shown, by the ranking that was given or else kept.
  claim if result is some(inner) {
    inner.kept_ranking() == (rank_by else @kept_ranking())
      and inner.follows_ranking(inner.kept_ranking(), required)
  }

  // There are as many of them as the limit asks for, which was also given or else kept.
  claim if result is some(inner) {
    inner.kept_limit() == (limit else @kept_limit())
      and inner.fits_limit(inner.kept_limit(), required)
  }

  // A category is ranked by the same numbers as before.
  claim if result is some(inner) {
    every c in @folded {
      inner.total_of(c) == @total_of(c)
        and inner.best_showing_of(c) == @best_showing_of(c)
        and inner.arrival_of(c) == @arrival_of(c)
    }
  }

  claim if result is some(inner) {
    every c in @folded {
      every s: S { inner.amount_of(c, s) == @amount_of(c, s) }
    }
  }

  // It still knows every category of the first chart, so that its remainder's label can avoid them.
  claim if result is some(inner) {
    every c: C {
      inner.original_categories().has(c) == @original_categories().has(c)
    }
  }

  if not @has_remainder() { return none }
  above = (copy @above) + [Frozen.of(copy @categories)]
  chart_of(copy @rest, limit else @limit, rank_by else @rank_by, required, above)
}

// Gives the chart as a table, in the same order, with the remainder last if anything was folded.
// `label` is called once for each shown category. If there's a remainder, it's then called once for
// every other category of the chart as it was first made. A failure in it is passed on.
//
// If shown categories have the same label, the later ones are numbered, as in "Smith (2)".
// The remainder's label gets " (remainder)" after it until it's unlike every category's, and every
// other in the table. For that, labels are alike if they differ only in case, or in white space at
// either end.
pub fn Chart.to_table<C: Key + Copy + Owned, S: Key + Copy + Owned, E>(
  self,
  label: fn(C) -> Text fails E,
  remainder_label: Str = "Other",
) -> Table<S> fails E {
  spec shown = @categories.size

  // The labels are the shown categories', and then one for the remainder if anything was folded.
  claim if succeeds {
    result.labels.size == shown + (if @folded.is_empty() { 0 } else { 1 })
  }

  // A category has its own label. If an earlier one had that, a number makes it no shown one's.
  claim if succeeds {
    given = @categories.map(c => label(c))
    every at, own in given {
      if given[..at].has(own) {
        has_number(result.labels[at], own) and not given.has(result.labels[at])
      } else {
        result.labels[at] == own
      }
    }
  }

  // No two labels are the same.
  claim if succeeds { result.labels.all_distinct(text => text) }

  // The remainder's label is like no category's, whether that's shown here, folded or shown above.
  claim if succeeds and not @folded.is_empty() {
    (every at in 0..shown { not are_alike(result.labels[at], result.labels[shown]) })
      and every c in @original_categories() { not are_alike(label(c), result.labels[shown]) }
  }

  // It's the one that was asked for, if that's free.
  claim if succeeds and not @folded.is_empty() {
    result.labels[shown] == remainder_label
      or (any at in 0..shown { are_alike(result.labels[at], remainder_label) })
      or any c in @original_categories() { are_alike(label(c), remainder_label) }
  }

  // Each series has its amounts, and then its remainder if anything was folded.
  claim if succeeds {
    result.series.size == @series.size and every at, line in @series {
      result.series[at].name == line.name
        and result.series[at].numbers
          == if @folded.is_empty() { line.amounts } else { line.amounts + [line.remainder] }
    }
  }

  // Every series has just one number for each label, and they add up to its total.
  claim if succeeds {
    every at, line in result.series {
      line.numbers.size == result.labels.size and line.numbers.sum() == @series[at].total
    }
  }

  var labels = labeling.numbered(@categories.map(c => label(c)))
  if @has_remainder() {
    elsewhere = (@folded + @above.flat_map(level => level.value)).map(c => label(c))
    labels.push(labeling.for_remainder(remainder_label, labels + elsewhere))
  }

  series = @series.map(line => TableSeries {
    name: line.name,
    numbers: if @has_remainder() { line.amounts + [line.remainder] } else { line.amounts },
  })

  Table { labels, series }
}

// A chart as drawing libraries and spreadsheets take it. `json.encode` writes one for a page.
pub data Table<S> {
  // The shown categories' labels, and then the remainder's if anything was folded.
  labels: List<Text>,
  series: List<TableSeries<S>>,
}

// One series of a table. It has one number for each label, and they add up to its total.
pub data TableSeries<S> { name: S, numbers: List<i128> }
