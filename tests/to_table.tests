import leaders { Table, TableSeries }
import ./helpers { Sale, chart, opened, sale }

data Unlabeled { product: Text }

fn shops() -> List<Sale> {
  [
    sale("tea", "North", 25),
    sale("cocoa", "North", 15),
    sale("juice", "North", 5),
    sale("tea", "South", 25),
    sale("coffee", "South", 30),
  ]
}

fn line(name: Str, take numbers: List<i128>) -> TableSeries<Text> { TableSeries { name, numbers } }

test "the remainder comes after the shown categories" {
  expect chart(shops(), :count(2)).to_table(product => product) == Table {
    labels: ["tea", "coffee", "Other"],
    series: [line("North", [25, 0, 20]), line("South", [25, 30, 0])],
  }
}

test "there is no remainder if nothing was folded" {
  expect chart(shops(), :count(4)).to_table(product => product) == Table {
    labels: ["tea", "coffee", "cocoa", "juice"],
    series: [line("North", [25, 0, 15, 5]), line("South", [25, 30, 0, 0])],
  }
}

test "the remainder can be given a label, which isn't kept when it's opened" {
  top = chart(shops(), :count(1))
  expect top.to_table(product => product, remainder_label: "Everything else") == Table {
    labels: ["tea", "Everything else"],
    series: [line("North", [25, 20]), line("South", [25, 30])],
  }

  expect opened(top.expand()).to_table(product => product) == Table {
    labels: ["coffee", "Other"],
    series: [line("North", [0, 20]), line("South", [30, 0])],
  }
}

test "a remainder is there even if it's zero, and keeps its sign" {
  sales = [sale("a", "x", 9), sale("b", "x", 4), sale("c", "x", -4)]
  expect chart(sales, :count(1)).to_table(product => product)
    == Table { labels: ["a", "Other"], series: [line("x", [9, 0])] }
  expect chart(sales, :count(2)).to_table(product => product)
    == Table { labels: ["a", "b", "Other"], series: [line("x", [9, 4, -4])] }
}

test "a category of any type can be labeled" {
  years: List<(Int, Int)> = [(2025, 7), (2026, 5), (2027, 1)]
  top = leaders.summarize(years, year => year.0, _ => (), year => year.1, :count(2), required: [
    2028,
  ])
  expect top.to_table(year => "FY{year}") == Table {
    labels: ["FY2025", "FY2028", "Other"],
    series: [TableSeries { name: (), numbers: [7, 0, 6] }],
  }
}

test "with no records, a table has just the required labels" {
  expect chart([], :count(1)).to_table(product => product) == Table<Text> { labels: [], series: [] }
  expect chart([], :count(1), required: ["z"]).to_table(product => product)
    == Table<Text> { labels: ["z"], series: [] }
}

test "a number can be too large for an Int" {
  sales = ["a", "b", "c"].map(product => sale(product, "x", 9_000_000_000_000_000_000))
  expect chart(sales, :count(1)).to_table(product => product) == Table {
    labels: ["a", "Other"],
    series: [line("x", [9_000_000_000_000_000_000, 18_000_000_000_000_000_000])],
  }
}

test "the remainder never has the label of a shown category" {
  sales = [sale("Other", "x", 9), sale("Other (remainder)", "x", 4), sale("c", "x", 1)]
  expect chart(sales, :count(1)).to_table(product => product)
    == Table { labels: ["Other", "Other (remainder) (remainder)"], series: [line("x", [9, 5])] }
  expect chart(sales, :count(2)).to_table(product => product).labels
    == ["Other", "Other (remainder)", "Other (remainder) (remainder)"]
}

test "that goes for the caller's own labels too" {
  top = chart(shops(), :count(1))
  expect top.to_table(product => product, "tea").labels == ["tea", "tea (remainder)"]
  expect top.to_table(_ => "Other").labels == ["Other", "Other (remainder)"]
}

test "a category called Other changes nothing unless a remainder would have its label" {
  sales = [sale("a", "x", 9), sale("Other", "x", 4), sale("c", "x", 1)]
  expect chart(sales, :count(1)).to_table(product => product).labels == ["a", "Other (remainder)"]
  expect chart(sales, :count(3)).to_table(product => product).labels == ["a", "Other", "c"]

  top = chart(sales, :count(2))
  expect top.to_table(product => product, "Rest").labels == ["a", "Other", "Rest"]
  expect top.to_table(product => product.lower_ascii()).labels
    == ["a", "other", "Other (remainder)"]
}

test "categories with the same label stay apart" {
  expect chart(shops(), :count(2)).to_table(_ => "drink") == Table {
    labels: ["drink", "drink (2)", "Other"],
    series: [line("North", [25, 0, 20]), line("South", [25, 30, 0])],
  }
}

// Notes the call, and fails for one product.
fn label_unless(edit calls: List<Text>, product: Str, bad: Str) -> Text {
  calls.push(product)
  if product == bad { fail Unlabeled { product } }
  product
}

test "each category is labeled once, and the shown ones come first" {
  var calls = List<Text>()
  _ = chart(shops(), :count(3)).to_table(product => label_unless(edit calls, product, "milk"))
  expect calls == ["tea", "coffee", "cocoa", "juice"]
}

test "a failure to label is passed on, and ends the calls" {
  top = chart(shops(), :count(3))
  var calls = List<Text>()
  expect top.to_table(product => label_unless(edit calls, product, "coffee")) fails Unlabeled {
    product: "coffee",
  }

  expect calls == ["tea", "coffee"]
}
