// Builds a chart from a tally, for both `summarize` and `expand`.

part of leaders

fn chart_of<C: Key + Copy + Owned, S: Key + Copy + Owned>(
  take tally: Tally<C, S>,
  limit: Limit,
  rank_by: Ranking,
  required: [C],
  take above: List<Frozen<List<C>>>,
) -> Chart<C, S> {
  claim is_permutation(result.categories + result.folded, (old tally).rows.keys())
  claim every c in required { (old tally).rows.has(c) == result.categories.has(c) }
  claim (old tally).rows.is_empty() or not result.categories.is_empty()
  claim result.series.map(line => line.name) == (old tally).totals.keys()
  claim every line in result.series {
    line.total == (old tally).total(line.name)
      and line.amounts == result.categories.map(c => (old tally).amount(c, line.name))
  }

  claim every c in result.folded { identical(result.rest.rows.get(c), (old tally).rows.get(c)) }
  claim identical(result.whole, old tally)
  claim identical(result.above, old above)
  claim result.follows_ranking(rank_by, required) and result.rank_by == rank_by
  claim result.fits_limit(limit, required) and result.limit == limit

  chosen = leading.leaders_of(tally, limit, rank_by, required)
  proof tally.is_split_into(chosen.shown, chosen.folded)
  prove every s: S {
    tally.series_size(s) == tally.size_of(chosen.shown + chosen.folded, s)
  } by {
    tally.sizes_by_category(chosen.shown + chosen.folded, s)
  }

  series = split_series(tally, chosen.shown)
  tally.remove_all(chosen.shown)
  proof tally.has_the_rest(old tally, chosen.shown, chosen.folded)

  Chart {
    categories: chosen.shown,
    folded: chosen.folded,
    series,
    rest: tally,
    limit,
    rank_by,
    above,
    whole: proof_only(old tally),
  }
}

// Divides each series' total between the shown categories and the remainder.
fn split_series<C: Key + Copy + Owned, S: Key + Copy + Owned>(
  tally: Tally<C, S>,
  shown: [C],
) -> List<Series<S>> {
  claim result.map(line => line.name) == tally.totals.keys()
  claim every line in result {
    line.total == tally.total(line.name)
      and line.amounts == shown.map(c => tally.amount(c, line.name))
      and line.remainder == line.total - line.amounts.sum()
      and line.remainder == line.total - shown.sum(c => tally.amount(c, line.name))
  }

  claim every line in result {
    line.size == tally.series_size(line.name) and line.shown_size == tally.size_of(shown, line.name)
  }

  tally.totals.map((name, totals) => {
    amounts = shown.map(category => tally.amount(category, name))
    Series {
      name,
      amounts,
      remainder: totals.amount - amounts.sum(),
      total: totals.amount,
      size: totals.size,
      shown_size: sum_of_sizes(amounts),
    }
  })
}

fn sum_of_sizes(amounts: [i128]) -> i128 {
  claim result == amounts.sum(amount => magnitude(amount))

  var sum = i128(0)
  for amount in amounts { sum += amount.abs() }
  sum
}
