// Opening a remainder.

import leaders { Series }
import ./helpers { chart, drinks, opened, sale }

test "the remainder opens as a chart with the same limit" {
  inner = opened(chart(drinks(), :count(1)).expand())
  expect inner.categories == ["coffee"] and inner.folded == ["cocoa", "juice"]
  expect inner.series == [
    Series { name: "north", amounts: [0], remainder: 12, total: 12, size: 12, shown_size: 0 },
    Series { name: "south", amounts: [30], remainder: 8, total: 38, size: 38, shown_size: 30 },
  ]
}

test "there is nothing to open if nothing was folded" {
  expect chart(drinks(), :count(4)).expand() is none
}

test "a series with nothing in the remainder stays, with zeros" {
  expect opened(chart(drinks(), :count(3)).expand()).series == [
    Series { name: "north", amounts: [5], remainder: 0, total: 5, size: 5, shown_size: 5 },
    Series { name: "south", amounts: [0], remainder: 0, total: 0, size: 0, shown_size: 0 },
  ]
}

test "a share is taken of the remainder" {
  expect opened(chart(drinks(), :percent(50)).expand()).categories == ["coffee"]
}

test "the ranking is kept, unless another is given" {
  sales = [sale("a", "x", 9), sale("b", "x", 3), sale("b", "y", 3), sale("c", "x", 5)]
  top = chart(sales, :count(1), :best_showing)
  expect opened(top.expand()).categories == ["c"]
  expect opened(top.expand(rank_by: :total)).categories == ["b"]
}

test "a new limit carries on to later remainders" {
  sales = ["a", "b", "c", "d", "e", "f"].map(product => sale(product, "x", 1))
  inner = opened(chart(sales, :count(1)).expand(:count(2)))
  expect inner.categories == ["b", "c"] and opened(inner.expand()).categories == ["d", "e"]
}

test "a category that was shown doesn't come back, even if it's required" {
  top = chart(drinks(), :count(1), required: ["cocoa"])
  expect opened(top.expand()).categories == ["tea"]
  expect opened(top.expand(required: ["cocoa", "juice", "milk"])).categories == ["juice"]
}

test "opening a remainder leaves its chart as it was" {
  top = chart(drinks(), :count(1))
  expect opened(top.expand()).series == opened(top.expand()).series
  expect top.series == chart(drinks(), :count(1)).series
}
