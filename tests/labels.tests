// A reader only has the labels to tell a table's categories and its remainder apart. These are
// examples of labels that clash, and label_model.tests tries many more.

import leaders { Chart, Table }
import ./helpers { Sale, chart, letters, line, one_series, opened, sale, shops }

fn browsers() -> List<Sale> {
  one_series([("Chrome", 60), ("Other", 20), ("Safari", 10), ("Edge", 5), ("Opera", 2)])
}

test "the remainder never has the label of a shown category" {
  sales = [sale("Other", "x", 9), sale("Other (remainder)", "x", 4), sale("c", "x", 1)]
  expect chart(sales, :count(1)).to_table(product => product)
    == Table { labels: ["Other", "Other (remainder) (remainder)"], series: [line("x", [9, 5])] }
  expect chart(sales, :count(2)).to_table(product => product).labels
    == ["Other", "Other (remainder)", "Other (remainder) (remainder)"]
}

test "that goes for the caller's own labels too" {
  top = chart(shops(), :count(1))
  expect top.to_table(product => product, "tea").labels == ["tea", "tea (remainder)"]
  expect top.to_table(_ => "Other").labels == ["Other", "Other (remainder)"]
}

test "a category called Other changes nothing unless a remainder would have its label" {
  sales = [sale("a", "x", 9), sale("Other", "x", 4), sale("c", "x", 1)]
  expect chart(sales, :count(1)).to_table(product => product).labels == ["a", "Other (remainder)"]
  expect chart(sales, :count(3)).to_table(product => product).labels == ["a", "Other", "c"]

  top = chart(sales, :count(2))
  expect top.to_table(product => product, "Rest").labels == ["a", "Other", "Rest"]
  expect top.to_table(product => product.lower_ascii()).labels
    == ["a", "other", "Other (remainder)"]
}

test "the remainder doesn't take a folded category's label" {
  expect chart(browsers(), :count(1)).to_table(name => name)
    == Table { labels: ["Chrome", "Other (remainder)"], series: [line("X", [60, 37])] }
  expect chart(browsers(), :count(1)).to_table(name => name, "Rest").labels == ["Chrome", "Rest"]
  expect chart(browsers(), :count(5)).to_table(name => name).labels
    == ["Chrome", "Other", "Safari", "Edge", "Opera"]
}

test "the remainder doesn't take the label of a category that's shown at any level above" {
  first = chart(browsers(), :count(2))
  second = opened(first.expand(:count(1)))
  third = opened(second.expand())
  expect first.to_table(name => name)
    == Table { labels: ["Chrome", "Other", "Other (remainder)"], series: [line("X", [60, 20, 17])] }
  expect second.to_table(name => name)
    == Table { labels: ["Safari", "Other (remainder)"], series: [line("X", [10, 7])] }
  expect third.to_table(name => name)
    == Table { labels: ["Edge", "Other (remainder)"], series: [line("X", [5, 2])] }
  expect opened(third.expand()).to_table(name => name)
    == Table { labels: ["Opera"], series: [line("X", [2])] }
}

test "a required category's label is taken, but not if it was only required on opening" {
  expect chart(letters(), :count(2), required: ["Other"]).to_table(name => name)
    == Table { labels: ["a", "Other", "Other (remainder)"], series: [line("X", [9, 0, 7])] }
  expect opened(chart(letters(), :count(1)).expand(required: ["Other"])).to_table(name => name)
    == Table { labels: ["b", "Other"], series: [line("X", [4, 3])] }
}

// The labels of a table in which some categories have been given labels of their own.
fn relabeled(chart: Chart<Text, Text>, own: [(Text, Text)], wanted: Str = "Other") -> List<Text> {
  labels = Map.of_pairs(own.list())
  chart.to_table(name => labels.get(name) else name, wanted).labels
}

test "the remainder's label doesn't differ from a category's in just case or white space" {
  first = chart(letters(), :count(1))
  expect relabeled(first, [("a", "OTHER")]) == ["OTHER", "Other (remainder)"]
  expect relabeled(first, [("a", "Other ")]) == ["Other ", "Other (remainder)"]
  expect relabeled(first, [("a", "Others")]) == ["Others", "Other"]
  expect relabeled(first, [("c", " övrigt")], "Övrigt") == ["a", "Övrigt (remainder)"]
  expect relabeled(first, [("b", "other"), ("c", "OTHER (Remainder)")])
    == ["a", "Other (remainder) (remainder)"]
}

test "that goes for any alphabet and any white space, and neither label is tidied" {
  (real, wanted) = each(
    ("ПРОЧЕЕ", "Прочее"),
    ("ΛΟΙΠΈΣ", "Λοιπές"),
    ("ÜBERSCHUSS", "Überschuß"),
    ("DİĞER", "Diğer"),
    ("kalanı", "KALANI"),
    ("\u{a0}Other\u{3000}", "\tOTHER\n"),
    (" ", ""),
  )
  expect relabeled(chart(letters(), :count(1)), [("a", real)], wanted)
    == [real, "{wanted} (remainder)"]
}

test "no other likeness counts" {
  (real, wanted) = each(
    ("Ovrigt", "Övrigt"),
    ("O\u{308}vrigt", "Övrigt"),
    ("All  others", "All others"),
    ("Other\u{200b}", "Other"),
    ("\u{41e}ther", "Other"),
    ("kır", "kir"),
  )
  expect relabeled(chart(letters(), :count(1)), [("a", real)], wanted) == [real, wanted]
}

fn people() -> List<Sale> {
  one_series([("p", 9), ("q", 4), ("r", 3), ("s", 2), ("t", 1)])
}

const smiths: List<(Text, Text)> = [("p", "Smith"), ("q", "Smith")]

test "a later category with the same label is numbered" {
  expect chart(people(), :count(2)).to_table(_ => "Smith")
    == Table { labels: ["Smith", "Smith (2)", "Other"], series: [line("X", [9, 4, 6])] }
  expect relabeled(chart(people(), :count(2)), smiths) == ["Smith", "Smith (2)", "Other"]
}

test "categories with the same label stay apart" {
  expect chart(shops(), :count(2)).to_table(_ => "drink") == Table {
    labels: ["drink", "drink (2)", "Other"],
    series: [line("North", [25, 0, 20]), line("South", [25, 30, 0])],
  }
}

test "the remainder's label is unlike a numbered one" {
  wanted = each("Smith (2)", "SMITH (2) ")
  expect relabeled(chart(people(), :count(2)), smiths, wanted)
    == ["Smith", "Smith (2)", "{wanted} (remainder)"]
}

test "numbering skips the caller's own labels, and compares them exactly" {
  own = Map.of_pairs(smiths + [("r", "Smith (2)"), ("s", "smith")])
  expect chart(people(), :count(4)).to_table(name => own.get(name) else name) == Table {
    labels: ["Smith", "Smith (3)", "Smith (2)", "smith", "Other"],
    series: [line("X", [9, 4, 3, 2, 1])],
  }
}

test "each table numbers its own repeats" {
  top = chart(letters(), :count(1))
  expect top.to_table(_ => "Smith").labels == ["Smith", "Other"]
  expect opened(top.expand(:count(2))).to_table(_ => "Smith")
    == Table { labels: ["Smith", "Smith (2)"], series: [line("X", [4, 3])] }
}

test "numbering doesn't skip the label of a folded category" {
  expect chart(letters(), :count(2))
      .to_table(name => if name == "c" { "Smith (2)" } else { "Smith" })
    == Table { labels: ["Smith", "Smith (2)", "Other"], series: [line("X", [9, 4, 3])] }
}
