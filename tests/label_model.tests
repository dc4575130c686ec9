// Compares the labels at every level of a chart with a slow, plain model. They're drawn from so few
// words that they often clash.

import leaders

table Word | text: Str {
  other    | "Other"
  smith    | "Smith"
}

table Ending | text: Str {
  bare       | ""
  once       | " (remainder)"
  twice      | " (remainder) (remainder)"
}

data Label { word: Word, ending: Ending }

fn Label.spelled(self) -> Text { "{@word.text}{@ending.text}" }

type Few = Int where 1 <= it <= 4

// A category with no amount has no records, so it's only in the chart if it's required.
data Category { label: Label, amount: Few?, is_required: Bool }

fn model_labels(shown: [Text], everyone: [Text], has_remainder: Bool, wanted: Str) -> List<Text> {
  var labels = shown.list()
  if not has_remainder { return labels }

  var last: Text = wanted
  while (everyone + labels).has(last) { last += " (remainder)" }
  labels.push(last)
  labels
}

test "the labels and the calls for them agree with the model at every level" (
  categories: List<Category>,
  wanted: Label,
  first_count: Few,
  later_count: Few,
) {
  ids = List.filled_by(categories.size, id => id)
  given = categories.map(category => category.label.spelled())
  charted = ids.filter(id => categories[id].is_required or categories[id].amount is not none)
  var chart = leaders.summarize(
    ids.filter_map(id => categories[id].amount.map(amount => (id, amount))),
    record => record.0,
    _ => (),
    record => record.1,
    :count(first_count),
    required: ids.filter(id => categories[id].is_required),
  )

  loop {
    var calls = List<Int>()
    sheet = chart.to_table(id => {
      calls.push(id)
      given[id]
    }, wanted.spelled())

    shown = chart.categories.map(id => given[id])
    everyone = charted.map(id => given[id])
    expect sheet.labels == model_labels(shown, everyone, chart.has_remainder(), wanted.spelled())
    expect calls.sorted() == if chart.has_remainder() { charted } else { chart.categories.sorted() }
    chart = chart.expand(:count(later_count)) else return
  }
}
