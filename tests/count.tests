// A limit by count.

import leaders { Count, Series }
import ./helpers { chart, drinks }

test "the largest categories are kept, with zeros where a series lacks one" {
  top = chart(drinks(), :count(2))
  expect top.categories == ["tea", "coffee"] and top.folded == ["cocoa", "juice"]
  expect top.series == [
    Series { name: "north", amounts: [25, 0], remainder: 12, total: 37, size: 37, shown_size: 25 },
    Series { name: "south", amounts: [25, 30], remainder: 8, total: 63, size: 63, shown_size: 55 },
  ]
}

test "nothing is folded if everything fits" {
  top = chart(drinks(), :count(each(4, 5, Int.max_value())))
  expect top.categories == ["tea", "coffee", "cocoa", "juice"]
  expect not top.has_remainder() and top.series.all(series => series.remainder == 0)
}

test "a count below one is refused" { expect Count.of(0) is none and Count.of(1) is not none }
