// The calls that `summarize` and `to_table` make to a caller's functions, and their failures. Such
// a function may be slow, or have effects, so it matters how often it's called.

import leaders { Limit, Ranking, Table }
import ./helpers { chart, letters, line, opened, shops }

type Field = category | series | amount

data Unreadable { record: Int, field: Field }

// With so few values, records often repeat a category, a series or a whole cell.
type Few = Int where -1 <= it <= 2

data Record { category: Few, series: Few, amount: Few }

test "each function is called once for each record, and never by expand" (
  records: List<Record>,
  limit: Limit,
  rank_by: Ranking,
  required: List<Few>,
) {
  positions = List.filled_by(records.size, at => at)
  var categories = List<Int>(), series = List<Int>(), amounts = List<Int>()
  chart = leaders.summarize(
    positions,
    at => {
      categories.push(at)
      records[at].category
    },
    at => {
      series.push(at)
      records[at].series
    },
    at => {
      amounts.push(at)
      records[at].amount
    },
    limit,
    rank_by,
    required,
  )

  _ = chart.expand()
  expect categories == positions and series == positions and amounts == positions
}

// Notes the call, and fails if it's the one that should.
fn read_field(edit calls: List<Int>, record: Int, field: Field, bad: Unreadable) -> Int {
  calls.push(record)
  if record == bad.record and field == bad.field { fail Unreadable { record, field } }
  record
}

test "a failure in any function is passed on, and ends the calls" {
  bad = Unreadable { record: each(0..3), field: each(Field.all) }
  var categories = List<Int>(), series = List<Int>(), amounts = List<Int>()
  expect leaders.summarize(
    [0, 1, 2],
    record => read_field(edit categories, record, :category, bad),
    record => read_field(edit series, record, :series, bad),
    record => read_field(edit amounts, record, :amount, bad),
    :count(1),
  ) fails Unreadable { record: bad.record, field: bad.field }

  for calls in [categories, series, amounts] {
    expect calls.all(record => record <= bad.record and calls.count(other => other == record) == 1)
  }
}

data NotANumber { text: Text }

fn read_units(text: Str) -> Int { text.to_int() else fail NotANumber { text } }

test "a failure in the caller's function is passed on" {
  cells: List<Text> = ["1", "two", "three"]
  expect leaders.summarize(
    cells,
    cell => cell.size,
    _ => (),
    cell => read_units(cell),
    :count(1),
  ) fails NotANumber { text: "two" }
}

data Unlabeled { category: Text }

// Notes the call, and fails for one category.
fn label_unless(edit calls: List<Text>, category: Str, bad: Str) -> Text {
  calls.push(category)
  if category == bad { fail Unlabeled { category } }
  category
}

test "each category is labeled once, and the shown ones come first" {
  var calls = List<Text>()
  _ = chart(shops(), :count(3)).to_table(category => label_unless(edit calls, category, "milk"))
  expect calls == ["tea", "coffee", "cocoa", "juice"]
}

test "a failure to label is passed on, and ends the calls" {
  top = chart(shops(), :count(3))
  var calls = List<Text>()
  expect top.to_table(category => label_unless(edit calls, category, "coffee")) fails Unlabeled {
    category: "coffee",
  }

  expect calls == ["tea", "coffee"]
}

test "a failure to label a category that isn't shown only matters if there's a remainder" {
  var calls = List<Text>()
  expect chart(letters(), :count(1))
    .to_table(name => label_unless(edit calls, name, "c")) fails Unlabeled { category: "c" }
  expect opened(chart(letters(), :count(1)).expand())
    .to_table(name => label_unless(edit calls, name, "a")) fails Unlabeled { category: "a" }

  expect opened(chart(letters(), :count(2)).expand())
      .to_table(name => label_unless(edit calls, name, "a"))
    == Table { labels: ["c"], series: [line("X", [3])] }
}

test "if no category can be labeled, an opened remainder fails for the first that it shows" {
  inner = opened(chart(letters(), :count(1)).expand())
  var calls = List<Text>()
  expect inner.categories == ["b"]
  expect inner.to_table(name => label_unless(edit calls, name, name)) fails Unlabeled {
    category: "b",
  }
}
