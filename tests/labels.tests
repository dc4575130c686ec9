// A reader only has the labels to tell a table's categories and its remainder apart.

import leaders { Chart, Table, TableSeries }
import ./sales { chart, opened, sale }

data Unlabeled { category: Text }

const browsers: List<(Text, Int)> = [
  ("Chrome", 60),
  ("Other", 20),
  ("Safari", 10),
  ("Edge", 5),
  ("Opera", 2),
]

const letters: List<(Text, Int)> = [("a", 9), ("b", 4), ("c", 3)]

fn top(amounts: [(Text, Int)], count: Int) -> Chart<Text, Text> {
  chart(amounts.map(((category, amount)) => sale(category, "X", amount)), :count(count))
}

fn sheet(take labels: List<Text>, take numbers: List<i128>) -> Table<Text> {
  Table { labels, series: [TableSeries { name: "X", numbers }] }
}

fn label_unless(category: Str, bad: Str) -> Text {
  if category == bad { fail Unlabeled { category } }
  category
}

test "the remainder doesn't take a folded category's label" {
  expect top(browsers, 1).to_table(name => name) == sheet(["Chrome", "Other (remainder)"], [60, 37])
  expect top(browsers, 1).to_table(name => name, "Rest").labels == ["Chrome", "Rest"]
  expect top(browsers, 5).to_table(name => name).labels
    == ["Chrome", "Other", "Safari", "Edge", "Opera"]
}

test "the remainder doesn't take the label of a category that's shown at any level above" {
  first = top(browsers, 2)
  second = opened(first.expand(:count(1)))
  third = opened(second.expand())
  expect first.to_table(name => name)
    == sheet(["Chrome", "Other", "Other (remainder)"], [60, 20, 17])
  expect second.to_table(name => name) == sheet(["Safari", "Other (remainder)"], [10, 7])
  expect third.to_table(name => name) == sheet(["Edge", "Other (remainder)"], [5, 2])
  expect opened(third.expand()).to_table(name => name) == sheet(["Opera"], [2])
}

test "a failure to label a category that isn't shown only matters if there's a remainder" {
  expect top(letters, 1).to_table(name => label_unless(name, "c")) fails Unlabeled { category: "c" }
  expect opened(top(letters, 1).expand())
    .to_table(name => label_unless(name, "a")) fails Unlabeled { category: "a" }

  expect opened(top(letters, 2).expand()).to_table(name => label_unless(name, "a"))
    == sheet(["c"], [3])
}
