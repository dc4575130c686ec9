// Each series' `size` and `shown_size`.

import leaders { Series }
import ./helpers { accounts, chart, opened, sale }

test "a series gives its size even if none of it is shown" {
  top = chart(accounts(), :count(2))
  expect top.categories == ["fees", "gifts"]
  expect top.series == [
    Series {
      name: "Income",
      amounts: [70, 30],
      remainder: 0,
      total: 100,
      size: 100,
      shown_size: 100,
    },
    Series {
      name: "Costs",
      amounts: [0, 0],
      remainder: -9990,
      total: -9990,
      size: 9990,
      shown_size: 0,
    },
  ]
}

test "records cancel out within a category, but categories don't cancel each other" {
  sales = [sale("a", "x", 5), sale("a", "x", -8), sale("b", "x", 4), sale("c", "x", -4)]
  expect chart(sales, :count(2)).series
    == [Series { name: "x", amounts: [4, -3], remainder: -4, total: -3, size: 11, shown_size: 7 }]
}

test "an opened remainder's sizes are of just what was folded" {
  inner = opened(chart(accounts(), :count(2)).expand())
  expect inner.categories == ["tea", "wages"]
  expect inner.series.map(series => (series.shown_size, series.size)) == [(0, 0), (990, 9990)]
}
