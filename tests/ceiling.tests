// A share with a ceiling.

import leaders { Limit }
import ./helpers { Sale, chart, markets, opened, sale }

fn steps() -> List<Sale> {
  [sale("a", "x", 40), sale("b", "x", 30), sale("c", "x", 20), sale("d", "x", 10)]
}

test "leaders stop at the ceiling or the share, whichever comes first" {
  top = chart(steps(), :percent_with_ceiling(90, at_most: 2))
  expect top.categories == ["a", "b"]
  expect top.series[0].shown_size == 70 and top.series[0].size == 100
  expect chart(steps(), :percent_with_ceiling(40, at_most: 2)).categories == ["a"]
}

test "required categories count toward the ceiling, and are all shown" {
  limit: Limit = :percent_of_each_with_ceiling(90, at_most: 2)
  expect chart(steps(), limit, required: ["d"]).categories == ["a", "d"]

  top = chart(steps(), limit, required: ["z", "d", "c"])
  expect top.categories == ["c", "d", "z"] and top.series[0].amounts == [20, 10, 0]
}

test "the sizes tell which series a ceiling left short" {
  top = chart(markets(), :percent_of_each_with_ceiling(90, at_most: 2))
  expect top.series.map(series => (series.shown_size, series.size)) == [(1000, 1000), (0, 50)]
}

test "a ceiling is kept with its limit, and goes when another is passed" {
  top = chart(steps(), :percent_with_ceiling(90, at_most: 1))
  expect top.categories == ["a"]

  inner = opened(top.expand())
  expect inner.categories == ["b"] and inner.folded == ["c", "d"]
  expect opened(top.expand(:percent(90))).categories == ["b", "c", "d"]
}
