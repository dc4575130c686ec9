// Ranking by best showing.

import ./helpers { chart, drinks, sale }

test "a peak in one series beats a larger total" {
  top = chart(drinks(), :count(1), :best_showing)
  expect top.categories == ["coffee"] and top.folded == ["tea", "cocoa", "juice"]
}

test "a showing is the sum of a series' records, and not the largest of them" {
  sales = [sale("a", "x", 5), sale("b", "x", 3), sale("b", "x", 3)]
  expect chart(sales, :count(1), :best_showing).categories == ["b"]
}

test "equal showings are ranked by their totals" {
  sales = [sale("a", "x", 5), sale("b", "x", 5), sale("b", "y", 1)]
  expect chart(sales, :count(2), :best_showing).categories == ["b", "a"]
}

test "a missing amount is a zero, which beats a loss" {
  sales = [sale("a", "x", -1), sale("a", "y", -1), sale("b", "x", -9)]
  expect chart(sales, :count(2), :best_showing).categories == ["b", "a"]
}
