// A reader only has the labels to tell a table's categories and its remainder apart.

import leaders { Chart, Table, TableSeries }
import ./helpers { chart, opened, sale }

data Unlabeled { category: Text }

const browsers: List<(Text, Int)> = [
  ("Chrome", 60),
  ("Other", 20),
  ("Safari", 10),
  ("Edge", 5),
  ("Opera", 2),
]

const letters: List<(Text, Int)> = [("a", 9), ("b", 4), ("c", 3)]

fn top(amounts: [(Text, Int)], count: Int) -> Chart<Text, Text> {
  chart(amounts.map(((category, amount)) => sale(category, "X", amount)), :count(count))
}

fn sheet(take labels: List<Text>, take numbers: List<i128>) -> Table<Text> {
  Table { labels, series: [TableSeries { name: "X", numbers }] }
}

fn label_unless(category: Str, bad: Str) -> Text {
  if category == bad { fail Unlabeled { category } }
  category
}

test "the remainder doesn't take a folded category's label" {
  expect top(browsers, 1).to_table(name => name) == sheet(["Chrome", "Other (remainder)"], [60, 37])
  expect top(browsers, 1).to_table(name => name, "Rest").labels == ["Chrome", "Rest"]
  expect top(browsers, 5).to_table(name => name).labels
    == ["Chrome", "Other", "Safari", "Edge", "Opera"]
}

test "the remainder doesn't take the label of a category that's shown at any level above" {
  first = top(browsers, 2)
  second = opened(first.expand(:count(1)))
  third = opened(second.expand())
  expect first.to_table(name => name)
    == sheet(["Chrome", "Other", "Other (remainder)"], [60, 20, 17])
  expect second.to_table(name => name) == sheet(["Safari", "Other (remainder)"], [10, 7])
  expect third.to_table(name => name) == sheet(["Edge", "Other (remainder)"], [5, 2])
  expect opened(third.expand()).to_table(name => name) == sheet(["Opera"], [2])
}

test "a failure to label a category that isn't shown only matters if there's a remainder" {
  expect top(letters, 1).to_table(name => label_unless(name, "c")) fails Unlabeled { category: "c" }
  expect opened(top(letters, 1).expand())
    .to_table(name => label_unless(name, "a")) fails Unlabeled { category: "a" }

  expect opened(top(letters, 2).expand()).to_table(name => label_unless(name, "a"))
    == sheet(["c"], [3])
}

// The labels of a table in which some categories have been given labels of their own.
fn relabeled(chart: Chart<Text, Text>, own: [(Text, Text)], wanted: Str = "Other") -> List<Text> {
  labels = Map.of_pairs(own.list())
  chart.to_table(name => labels.get(name) else name, wanted).labels
}

test "the remainder's label doesn't differ from a category's in just case or white space" {
  first = top(letters, 1)
  expect relabeled(first, [("a", "OTHER")]) == ["OTHER", "Other (remainder)"]
  expect relabeled(first, [("a", "Other ")]) == ["Other ", "Other (remainder)"]
  expect relabeled(first, [("a", "Others")]) == ["Others", "Other"]
  expect relabeled(first, [("c", " övrigt")], "Övrigt") == ["a", "Övrigt (remainder)"]
  expect relabeled(first, [("b", "other"), ("c", "OTHER (Remainder)")])
    == ["a", "Other (remainder) (remainder)"]
}

test "that goes for any alphabet and any white space, and neither label is tidied" {
  (real, wanted) = each(
    ("ПРОЧЕЕ", "Прочее"),
    ("ΛΟΙΠΈΣ", "Λοιπές"),
    ("ÜBERSCHUSS", "Überschuß"),
    ("DİĞER", "Diğer"),
    ("kalanı", "KALANI"),
    ("\u{a0}Other\u{3000}", "\tOTHER\n"),
    (" ", ""),
  )
  expect relabeled(top(letters, 1), [("a", real)], wanted) == [real, "{wanted} (remainder)"]
}

test "no other likeness counts" {
  (real, wanted) = each(
    ("Ovrigt", "Övrigt"),
    ("O\u{308}vrigt", "Övrigt"),
    ("All  others", "All others"),
    ("Other\u{200b}", "Other"),
    ("\u{41e}ther", "Other"),
    ("kır", "kir"),
  )
  expect relabeled(top(letters, 1), [("a", real)], wanted) == [real, wanted]
}

const people: List<(Text, Int)> = [("p", 9), ("q", 4), ("r", 3), ("s", 2), ("t", 1)]
const smiths: List<(Text, Text)> = [("p", "Smith"), ("q", "Smith")]

test "a later category with the same label is numbered" {
  expect top(people, 2).to_table(_ => "Smith") == sheet(["Smith", "Smith (2)", "Other"], [9, 4, 6])
  expect relabeled(top(people, 2), smiths) == ["Smith", "Smith (2)", "Other"]
}

test "the remainder's label is unlike a numbered one" {
  wanted = each("Smith (2)", "SMITH (2) ")
  expect relabeled(top(people, 2), smiths, wanted) == ["Smith", "Smith (2)", "{wanted} (remainder)"]
}

test "numbering skips the caller's own labels, and compares them exactly" {
  own = Map.of_pairs(smiths + [("r", "Smith (2)"), ("s", "smith")])
  expect top(people, 4).to_table(name => own.get(name) else name)
    == sheet(["Smith", "Smith (3)", "Smith (2)", "smith", "Other"], [9, 4, 3, 2, 1])
}
