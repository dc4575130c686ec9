// The steps that make a chart. `summarize` tallies the records, and `expand` starts from the tally
// that a chart kept of its remainder. Both then choose the leaders, and split each series.

part of leaders

// Adds up the records, and then gives each required category a row, even if it has no records.
fn tally_of<R, C: Key + Copy + Owned, S: Key + Copy + Owned, E>(
  records: [R],
  category: fn(R) -> C fails E,
  series: fn(R) -> S fails E,
  amount: fn(R) -> Int fails E,
  required: [C],
) -> Tally<C, S> fails E {
  // The categories and the series are in the order that they were first seen.
  claim if succeeds {
    result.rows.keys() == first_seen(records.map(r => category(r)) + required)
      and result.totals.keys() == first_seen(records.map(r => series(r)))
      and result.is_in_arrival_order()
  }

  claim if succeeds {
    every c: C {
      result.rows.has(c) == (required.has(c) or records.any(r => category(r) == c))
        and result.category_total(c)
          == records.sum(r => if category(r) == c { amount(r) } else { 0 })
    }
  }

  claim if succeeds {
    every s: S {
      result.totals.has(s) == records.any(r => series(r) == s)
        and result.total(s) == records.sum(r => if series(r) == s { amount(r) } else { 0 })
    }
  }

  claim if succeeds {
    every c: C {
      every s: S {
        result.amount(c, s) == cell_sum(records, category, series, amount, c, s)
      }
    }
  }

  var tally = Tally<C, S>.new()
  for at, record in records {
    invariant tally.rows.keys() == first_seen(records[..at].map(r => category(r)))
    invariant tally.totals.keys() == first_seen(records[..at].map(r => series(r)))
    invariant tally.is_in_arrival_order()
    invariant every c: C {
      tally.category_total(c)
        == records[..at].sum(r => if category(r) == c { amount(r) } else { 0 })
    }

    invariant every c: C {
      tally.rows.has(c) == records[..at].any(r => category(r) == c)
    }

    invariant every s: S {
      tally.totals.has(s) == records[..at].any(r => series(r) == s)
    }

    invariant every s: S {
      tally.total(s) == records[..at].sum(r => if series(r) == s { amount(r) } else { 0 })
    }

    invariant every c: C {
      every s: S {
        tally.amount(c, s) == cell_sum(records[..at], category, series, amount, c, s)
      }
    }

    tally.add(category(record), series(record), amount(record))
  }

  spec counted = tally
  for at, wanted in required {
    invariant every c: C {
      tally.rows.has(c) == (counted.rows.has(c) or required[..at].has(c))
    }

    invariant every c: C {
      every s: S { tally.amount(c, s) == counted.amount(c, s) }
    }

    invariant identical(tally.totals, counted.totals)
    invariant every c: C { tally.category_total(c) == counted.category_total(c) }
    invariant tally.rows.keys() == first_seen(records.map(r => category(r)) + required[..at])
    invariant tally.is_in_arrival_order()

    tally.include(wanted)
  }

  tally
}

// Shows a tally's leaders, and keeps the rest of it as the remainder.
fn chart_of<C: Key + Copy + Owned, S: Key + Copy + Owned>(
  take tally: Tally<C, S>,
  limit: Limit,
  rank_by: Ranking,
  required: [C],
  take above: List<Frozen<List<C>>>,
) -> Chart<C, S> {
  claim is_permutation(result.categories + result.folded, (old tally).rows.keys())
  claim every c in required { (old tally).rows.has(c) == result.categories.has(c) }
  claim (old tally).rows.is_empty() or not result.categories.is_empty()
  claim result.series.map(line => line.name) == (old tally).totals.keys()
  claim every line in result.series {
    line.total == (old tally).total(line.name)
      and line.amounts == result.categories.map(c => (old tally).amount(c, line.name))
  }

  claim every c in result.folded { identical(result.rest.rows.get(c), (old tally).rows.get(c)) }
  claim identical(result.source, old tally)
  claim identical(result.above, old above)
  claim result.follows_ranking(rank_by, required) and result.rank_by == rank_by
  claim result.fits_limit(limit, required) and result.limit == limit

  chosen = leading.leaders_of(tally, limit, rank_by, required)
  proof tally.is_split_into(chosen.shown, chosen.folded)
  prove every s: S {
    tally.series_size(s) == tally.size_of(chosen.shown + chosen.folded, s)
  } by {
    tally.sizes_by_category(chosen.shown + chosen.folded, s)
  }

  series = split_series(tally, chosen.shown)
  tally.remove_all(chosen.shown)
  proof tally.has_the_rest(old tally, chosen.shown, chosen.folded)

  Chart {
    categories: chosen.shown,
    folded: chosen.folded,
    series,
    rest: tally,
    limit,
    rank_by,
    above,
    source: proof_only(old tally),
  }
}

// Divides each series' total between the shown categories and the remainder.
fn split_series<C: Key + Copy + Owned, S: Key + Copy + Owned>(
  tally: Tally<C, S>,
  shown: [C],
) -> List<Series<S>> {
  claim result.map(line => line.name) == tally.totals.keys()
  claim every line in result {
    line.total == tally.total(line.name)
      and line.amounts == shown.map(c => tally.amount(c, line.name))
      and line.remainder == line.total - line.amounts.sum()
      and line.remainder == line.total - shown.sum(c => tally.amount(c, line.name))
  }

  claim every line in result {
    line.size == tally.series_size(line.name) and line.shown_size == tally.size_of(shown, line.name)
  }

  tally.totals.map((name, totals) => {
    amounts = shown.map(category => tally.amount(category, name))
    Series {
      name,
      amounts,
      remainder: totals.amount - amounts.sum(),
      total: totals.amount,
      size: totals.size,
      shown_size: sum_of_sizes(amounts),
    }
  })
}

fn sum_of_sizes(amounts: [i128]) -> i128 {
  claim result == amounts.sum(amount => magnitude(amount))

  var sum = i128(0)
  for amount in amounts { sum += amount.abs() }
  sum
}
