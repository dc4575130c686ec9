// A limit by a share of each series.

import leaders { Series }
import ./helpers { accounts, chart, drinks, markets, opened, sale }

test "a share of each series takes the fewest leaders that cover them all" {
  expect chart(markets(), :percent_of_each(90), :best_share).categories == ["c", "a"]
  expect chart(markets(), :percent_of_each(90.01), :best_share).categories == ["c", "a", "b"]
}

test "no leader is skipped, even if its series is already covered" {
  top = chart(markets(), :percent_of_each(90), :total)
  expect top.categories == ["a", "b", "c"] and not top.has_remainder()
}

test "all of each series folds only what has no size" {
  expect chart(accounts(), :percent_of_each(100), :best_share).folded == ["tea"]
}

test "a category whose total cancels out still covers its series" {
  sales = [
    sale("swap", "Jan", 1000),
    sale("x", "Jan", 10),
    sale("swap", "Feb", -1000),
    sale("x", "Feb", 10),
    sale("x", "Mar", 0),
  ]
  top = chart(sales, :percent_of_each(99), :best_share)
  expect top.categories == ["swap"] and top.folded == ["x"]
  expect top.series[1..] == [
    Series {
      name: "Feb",
      amounts: [-1000],
      remainder: 10,
      total: -990,
      size: 1010,
      shown_size: 1000,
    },
    Series { name: "Mar", amounts: [0], remainder: 0, total: 0, size: 0, shown_size: 0 },
  ]
}

test "one category is shown when no series has a size, if there is any" {
  top = chart([sale("x", "Mar", 0), sale("y", "Mar", 0)], :percent_of_each(100), :best_share)
  expect top.categories == ["x"] and top.folded == ["y"]
  expect chart([], :percent_of_each(100), :best_share).categories.is_empty()
}

test "required categories count toward each series' share, once" {
  expect chart(markets(), :percent_of_each(90), required: ["c"]).categories == ["a", "c"]
  expect chart(drinks(), :percent_of_each(40), required: ["tea"]).categories == ["tea", "coffee"]
}

test "any chart's remainder can be opened by a share of each series" {
  top = chart(drinks(), :count(1))
  expect opened(top.expand(:percent_of_each(58))).categories == ["coffee", "cocoa"]
  expect opened(top.expand(:percent_of_each(59))).categories == ["coffee", "cocoa", "juice"]
}

test "a share of each series is exact for the largest amounts" {
  low = Int.min_value()
  sales = [sale("a", "x", low), sale("b", "x", low)]
  expect chart(sales, :percent_of_each(50), :best_share).categories == ["a"]
  expect chart(sales.list() + [sale("c", "x", 1)], :percent_of_each(50), :best_share).categories
    == ["a", "b"]
}
