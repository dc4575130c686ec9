// Categories that must be shown.

import leaders { Table }
import ./helpers { chart, drinks, letters, line, sale }

test "a required category takes the place of the last leader" {
  top = chart(drinks(), :count(2), required: ["juice"])
  expect top.categories == ["tea", "juice"] and top.folded == ["coffee", "cocoa"]
}

test "requiring a leader changes nothing, even twice" {
  expect chart(drinks(), :count(2), required: ["coffee", "coffee"]).categories == ["tea", "coffee"]
}

test "required categories are all shown, in rank order, even beyond the limit" {
  top = chart(drinks(), :count(1), required: ["juice", "cocoa"])
  expect top.categories == ["cocoa", "juice"] and top.folded == ["tea", "coffee"]
}

test "a required category with no records is shown with zeros" {
  top = chart(drinks(), :count(2), required: ["milk"])
  expect top.categories == ["tea", "milk"]
  expect top.series.all(series => series.amounts == [25, 0])
  expect chart([], :count(1), required: ["milk"]).categories == ["milk"]
}

test "one with no records loses a tie, but still beats a loss" {
  top = chart([sale("a", "x", -1), sale("b", "x", 0)], :count(3), required: ["c"])
  expect top.categories == ["b", "c", "a"]
}

test "several with no records keep the order that they were given in" {
  top = chart(letters(), :count(1), required: ["z", "y"])
  expect top.categories == ["z", "y"] and top.folded == ["a", "b", "c"]
  expect top.to_table(name => name)
    == Table { labels: ["z", "y", "Other"], series: [line("X", [0, 0, 16])] }
}
