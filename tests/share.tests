// A limit by a share of all the series together.

import leaders { Hundredths, Percent }
import ./helpers { chart, drinks, letters, sale }

test "a share takes the fewest leaders that cover it" {
  expect chart(drinks(), :percent(0.01)).categories == ["tea"]
  expect chart(drinks(), :percent(80)).categories == ["tea", "coffee"]
  expect chart(drinks(), :percent(80.01)).categories == ["tea", "coffee", "cocoa"]
  expect not chart(drinks(), :percent(100)).has_remainder()
}

test "required categories count toward the share" {
  expect chart(drinks(), :percent(65), required: ["cocoa"]).categories == ["tea", "cocoa"]
  expect chart(drinks(), :percent(15), required: ["cocoa"]).categories == ["cocoa"]
}

test "a share is of the totals, even when the ranking is by best showing" {
  expect chart(drinks(), :percent(30), :best_showing).categories == ["coffee"]
  expect chart(drinks(), :percent(50), :best_showing).categories == ["coffee", "tea"]
}

test "a loss doesn't make a share easier to cover" {
  sales = [sale("a", "x", 60), sale("b", "x", 40), sale("c", "x", 0), sale("d", "x", -500)]
  top = chart(sales, :percent(each(61, 100)))
  expect top.categories == ["a", "b"] and top.series[0].remainder == -500
}

test "one category is shown when there is nothing to cover" {
  sales = [sale("a", "x", -2), sale("b", "x", 0), sale("c", "x", 0)]
  expect chart(sales, :percent(90)).categories == ["b"]
}

test "a share is exact for the largest amounts" {
  high = Int.max_value()
  sales = [sale("a", "x", high), sale("b", "x", high)]
  expect chart(sales, :percent(50)).categories == ["a"]
  expect chart(sales.list() + [sale("c", "x", 1)], :percent(50)).categories == ["a", "b"]
}

fn read_percent(text: Str) -> Percent? { Percent.of(try Hundredths.read(text)) }

test "a share outside its range is refused" {
  expect read_percent(each("0", "-1", "100.01")) is none
  expect read_percent(each("0.01", "100")) is not none
}

test "a share that a user typed is exact to two decimal places, and refused beyond them" {
  just_a = read_percent(each("56.25", "56.250")) else panic("it should be a share")
  expect chart(letters(), :percent(just_a)).categories == ["a"]

  more = read_percent("56.26") else panic("it should be a share")
  expect chart(letters(), :percent(more)).categories == ["a", "b"]
  expect read_percent(each("56.251", "abc")) is none
}
