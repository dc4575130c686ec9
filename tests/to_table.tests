// A table's shape and numbers. Labels that clash are in labels.tests, and the calls to the label
// function are in calls.tests.

import leaders { Table, TableSeries }
import ./helpers { chart, line, opened, sale, shops }

test "the remainder comes after the shown categories" {
  expect chart(shops(), :count(2)).to_table(product => product) == Table {
    labels: ["tea", "coffee", "Other"],
    series: [line("North", [25, 0, 20]), line("South", [25, 30, 0])],
  }
}

test "there is no remainder if nothing was folded" {
  expect chart(shops(), :count(4)).to_table(product => product) == Table {
    labels: ["tea", "coffee", "cocoa", "juice"],
    series: [line("North", [25, 0, 15, 5]), line("South", [25, 30, 0, 0])],
  }
}

test "the remainder can be given a label, which isn't kept when it's opened" {
  top = chart(shops(), :count(1))
  expect top.to_table(product => product, remainder_label: "Everything else") == Table {
    labels: ["tea", "Everything else"],
    series: [line("North", [25, 20]), line("South", [25, 30])],
  }

  expect opened(top.expand()).to_table(product => product) == Table {
    labels: ["coffee", "Other"],
    series: [line("North", [0, 20]), line("South", [30, 0])],
  }
}

test "a remainder is there even if it's zero, and keeps its sign" {
  sales = [sale("a", "x", 9), sale("b", "x", 4), sale("c", "x", -4)]
  expect chart(sales, :count(1)).to_table(product => product)
    == Table { labels: ["a", "Other"], series: [line("x", [9, 0])] }
  expect chart(sales, :count(2)).to_table(product => product)
    == Table { labels: ["a", "b", "Other"], series: [line("x", [9, 4, -4])] }
}

test "a category of any type can be labeled" {
  years: List<(Int, Int)> = [(2025, 7), (2026, 5), (2027, 1)]
  top = leaders.summarize(years, year => year.0, _ => (), year => year.1, :count(2), required: [
    2028,
  ])
  expect top.to_table(year => "FY{year}") == Table {
    labels: ["FY2025", "FY2028", "Other"],
    series: [TableSeries { name: (), numbers: [7, 0, 6] }],
  }
}

test "with no records, a table has just the required labels" {
  expect chart([], :count(1)).to_table(product => product) == Table<Text> { labels: [], series: [] }
  expect chart([], :count(1), required: ["z"]).to_table(product => product)
    == Table<Text> { labels: ["z"], series: [] }
}

test "a number can be too large for an Int" {
  sales = ["a", "b", "c"].map(product => sale(product, "x", 9_000_000_000_000_000_000))
  expect chart(sales, :count(1)).to_table(product => product) == Table {
    labels: ["a", "Other"],
    series: [line("x", [9_000_000_000_000_000_000, 18_000_000_000_000_000_000])],
  }
}
