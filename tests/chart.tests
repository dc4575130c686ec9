// What a chart holds, whatever its limit: its categories, amounts, remainders and exact totals.

import leaders { Series }
import ./helpers { chart, sale }

test "no records make an empty chart" {
  top = chart([], :count(3))
  expect top.categories.is_empty() and top.series.is_empty() and not top.has_remainder()
}

test "a category called Other is just a category" {
  sales = [sale("Other", "x", 9), sale("a", "x", 2), sale("b", "x", 1)]
  top = chart(sales, :count(1))
  expect top.categories == ["Other"]
  expect top.series
    == [Series { name: "x", amounts: [9], remainder: 3, total: 12, size: 12, shown_size: 9 }]
}

test "a remainder whose amounts cancel out is still there" {
  top = chart([sale("a", "x", -4), sale("b", "x", 4), sale("c", "x", 5)], :count(1))
  expect top.has_remainder() and top.folded == ["b", "a"] and top.series[0].remainder == 0
}

test "totals stay exact beyond the range of an Int" {
  high = Int.max_value()
  low = Int.min_value()
  sales = [sale("a", "x", high), sale("a", "x", high), sale("b", "x", low), sale("c", "x", low)]
  expect chart(sales, :count(1)).series == [
    Series {
      name: "x",
      amounts: [2 * i128(high)],
      remainder: 2 * i128(low),
      total: -2,
      size: 2 * i128(high) - 2 * i128(low),
      shown_size: 2 * i128(high),
    },
  ]
}
