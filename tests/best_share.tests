// Ranking by best share.

import leaders { Series }
import ./helpers { accounts, chart, markets, opened, sale }

test "a small series' favorite beats a large series' runner-up" {
  top = chart(markets(), :count(2), :best_share)
  expect top.categories == ["c", "a"] and top.folded == ["b"]
  expect top.series == [
    Series {
      name: "US",
      amounts: [0, 900],
      remainder: 100,
      total: 1000,
      size: 1000,
      shown_size: 900,
    },
    Series { name: "NZ", amounts: [50, 0], remainder: 0, total: 50, size: 50, shown_size: 50 },
  ]
}

test "the largest cost leads, and keeps its sign" {
  top = chart(accounts(), :count(2), :best_share)
  expect top.categories == ["rent", "fees"] and top.folded == ["gifts", "wages", "tea"]
  expect top.series[1] == Series {
    name: "Costs",
    amounts: [-9000, 0],
    remainder: -990,
    total: -9990,
    size: 9990,
    shown_size: 9000,
  }
}

test "shares are worked out afresh in an opened remainder" {
  sales = [
    sale("a", "US", 600),
    sale("b", "US", 300),
    sale("c", "US", 100),
    sale("a", "NZ", 90),
    sale("d", "NZ", 9),
    sale("c", "NZ", 1),
  ]
  top = chart(sales, :count(1), :best_share)
  expect top.categories == ["a"] and top.folded == ["b", "c", "d"]

  inner = opened(top.expand())
  expect inner.categories == ["d"] and inner.folded == ["b", "c"]
  expect inner.series == [
    Series { name: "US", amounts: [0], remainder: 400, total: 400, size: 400, shown_size: 0 },
    Series { name: "NZ", amounts: [9], remainder: 1, total: 10, size: 10, shown_size: 9 },
  ]
}

test "any chart's remainder can be opened by best share" {
  expect opened(chart(accounts(), :count(2)).expand(rank_by: :best_share)).categories
    == ["rent", "wages"]
}

// With three or more of each record, the products that compare two shares don't fit in an i128.
test "shares are compared exactly for the largest amounts" {
  sales = [
    sale("a", "X", 4_000_000_000_000_000_001),
    sale("b", "X", 4_000_000_000_000_000_000),
    sale("c", "Y", 9_000_000_000_000_000_001),
    sale("d", "Y", 9_000_000_000_000_000_000),
  ]
  repeated = List.filled_by(4 * each(1, 3, 1000), at => sales[at % 4])
  expect chart(repeated, :count(4), :best_share).categories == ["a", "c", "d", "b"]
}

test "the lowest Int has a larger size than the highest" {
  sales = [sale("a", "x", Int.max_value()), sale("b", "x", Int.min_value())]
  expect chart(sales, :count(2), :best_share).categories == ["b", "a"]
}

test "equal shares are ranked by their signed totals, and then as they were first seen" {
  sales = [sale("a", "X", 1), sale("b", "X", 1), sale("c", "Y", 7), sale("d", "Y", 7)]
  expect chart(sales, :count(3), :best_share).categories == ["c", "d", "a"]
  expect chart([sale("a", "x", -9), sale("b", "y", 1)], :count(2), :best_share).categories
    == ["b", "a"]
}

test "every share of a series of size zero is zero" {
  sales = [sale("a", "x", 0), sale("b", "y", -1), sale("c", "y", 99)]
  expect chart(sales, :count(4), :best_share, ["z"]).categories == ["c", "b", "a", "z"]
}
