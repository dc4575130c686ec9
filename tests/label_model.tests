// Compares the labels at every level of a chart with a slow, plain model. They're drawn from so few
// words that they often clash.

import leaders
import unicode

// Each word is spelled out in three cases, so that the model needs no rules for changing case.
table Word | cases: [Str; 3] {
  other    | ["Other", "OTHER", "other"]
  smith    | ["Smith", "SMITH", "smith"]
  surplus  | ["Überschuß", "ÜBERSCHUSS", "überschuss"]
}

table Ending | text: Str {
  bare       | ""
  once       | " (remainder)"
  twice      | " (remainder) (remainder)"
  second     | " (2)"
  third      | " (3)"
  nested     | " (2) (2)"
}

type Case = title | upper | lower

table Space | text: Str {
  tight     | ""
  plain     | " "
  wide      | "\u{3000}"
}

data Label { before: Space, word: Word, case: Case, ending: Ending, after: Space }

fn Label.spelled(self) -> Text {
  ending: Text = if @case is :upper { @ending.text.upper_ascii() } else { @ending.text }
  "{@before.text}{@word.cases[Int(@case)]}{ending}{@after.text}"
}

// What's left of a label once its case and the white space at its ends are gone.
fn gist(label: Str) -> Text {
  var text: Text = label
  for word in Word.all {
    for spelling in word.cases { text = text.replace(spelling, word.name) }
  }

  unicode.trim(text).lower_ascii()
}

type Few = Int where 1 <= it <= 4

// A category with no amount has no records, so it's only in the chart if it's required.
data Category { label: Label, amount: Few?, is_required: Bool }

fn model_labels(shown: [Text], everyone: [Text], has_remainder: Bool, wanted: Str) -> List<Text> {
  var labels = List<Text>()
  for at, given in shown {
    var label = given, number = 2
    while shown[..at].has(given) and (shown + labels).has(label) {
      label = "{given} ({number})"
      number += 1
    }

    labels.push(label)
  }

  if not has_remainder { return labels }

  var last: Text = wanted
  while (everyone + labels).any(other => gist(other) == gist(last)) { last += " (remainder)" }
  labels.push(last)
  labels
}

test "the labels and the calls for them agree with the model at every level" (
  categories: List<Category>,
  wanted: Label,
  first_count: Few,
  later_count: Few,
) {
  ids = List.filled_by(categories.size, id => id)
  given = categories.map(category => category.label.spelled())
  charted = ids.filter(id => categories[id].is_required or categories[id].amount is not none)
  var chart = leaders.summarize(
    ids.filter_map(id => categories[id].amount.map(amount => (id, amount))),
    record => record.0,
    _ => (),
    record => record.1,
    :count(first_count),
    required: ids.filter(id => categories[id].is_required),
  )

  loop {
    var calls = List<Int>()
    sheet = chart.to_table(id => {
      calls.push(id)
      given[id]
    }, wanted.spelled())

    shown = chart.categories.map(id => given[id])
    everyone = charted.map(id => given[id])
    expect sheet.labels == model_labels(shown, everyone, chart.has_remainder(), wanted.spelled())
    expect calls.sorted() == if chart.has_remainder() { charted } else { chart.categories.sorted() }
    chart = chart.expand(:count(later_count)) else return
  }
}

// Whole labels seldom repeat when they're drawn, so this tries every short list of a few.
test "every five labels that could be numbered alike agree with the model" {
  texts = ["x", "X", "x (2)", "x (3)", "x (2) (2)"]
  chart = leaders.summarize([0, 1, 2, 3, 4], id => id, _ => (), _ => 1, :count(each(4, 5)))
  for choice in 0..texts.size.pow(5) {
    given: List<Text> = List.filled_by(5, id => texts[choice / texts.size.pow(id) % texts.size])
    labels = chart.to_table(id => given[id], "x (2)").labels
    expect labels
      == model_labels(given[..chart.categories.size], given, chart.has_remainder(), "x (2)")
    expect Set.of(labels).size == labels.size
  }
}

fn remainder_beside(real: Str, wanted: Str) -> Text {
  chart = leaders.summarize([2, 1], n => n, _ => (), n => n, :count(1))
  chart.to_table(_ => real, wanted).labels[1]
}

test "every character is like its other cases, and every white space is ignored at the ends" {
  for code in 0..0x20000 {
    char = Char.of(u32(code)) else continue
    real = "{char}"
    if char.is_space() {
      expect remainder_beside("{char}x{char}", "x") == "x (remainder)"
    }

    for wanted in [unicode.upper(real), unicode.lower(real), unicode.lower_simple(real)] {
      if wanted != real {
        expect remainder_beside(real, wanted) == "{wanted} (remainder)"
      }
    }
  }
}
