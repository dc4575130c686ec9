// The package's main rules, said a second time from a reader's side and straight from the records.
// They cover making a chart, opening its remainders and giving its table. Nothing calls this file.
//
// Its entry points come first. Each calls the package as a user would, and claims that some harm
// can't happen. They have a second job too: a function that takes closures is only proved for those
// that it's given, so these give `summarize` and `to_table` some that can return anything.
//
// The definitions that those claims use come next. They share nothing with the package's own, so
// that one slip can't change both. The lemmas are in proofs/from_records.stet.

part proofs/from_records

import unicode
import ./leaders { Chart, Limit, Percent, Ranking, Table }

pub data Record { category: Text, series: Int, amount: Int }
pub data Unlabeled { category: Text }
pub data Opening { limit: Limit?, rank_by: Ranking?, required: List<Text> }

// Makes a chart of any records, in any way.
pub fn summarize_any(
  records: [Record],
  limit: Limit,
  rank_by: Ranking,
  required: [Text],
) -> Chart<Text, Int> {
  // The harm to rule out: a reader who adds up one series of the chart gets the wrong answer.
  claim every line in result.series {
    line.amounts.sum() + line.remainder
      == records.filter(record => record.series == line.name).sum(record => record.amount)
  }

  claim every category in result.folded { not required.has(category) }
  claim hides_no_leader(result, records, rank_by, required)
  claim is_full(result, records, limit)
  claim if required.is_empty() { is_uncrowded(result, limit) }
  claim is_lean(result, records, limit, required)
  claim has_true_sizes(result, records)

  chart = leaders.summarize(
    records,
    record => record.category,
    record => record.series,
    record => record.amount,
    limit,
    rank_by,
    required,
  )

  proof ranking_hides_no_leader(chart, records, rank_by, required)
  proof fitting_is_full_and_uncrowded(chart, records, limit, required)
  proof fitting_is_lean(chart, records, limit, required)
  proof sizes_are_true(chart, records)
  chart
}

// Opens the remainder, and then its remainder, until it's `depth` levels further down.
pub fn expand_any(
  records: [Record],
  limit: Limit,
  rank_by: Ranking,
  required: [Text],
  depth: Size,
) -> Chart<Text, Int>? {
  // However deep it is, a chart answers to the records, and to the first limit and ranking.
  claim if result is some(chart) {
    hides_no_leader(chart, records, rank_by, [])
      and is_full(chart, records, limit)
      and is_uncrowded(chart, limit)
      and is_lean(chart, records, limit, [])
      and has_true_sizes(chart, records)
  }

  claim if result is some(chart) {
    every line in chart.series {
      every at, category in chart.categories {
        line.amounts[at] == cell(records, category, line.name)
      }
    }
  }

  first = leaders.summarize(
    records,
    record => record.category,
    record => record.series,
    record => record.amount,
    limit,
    rank_by,
    required,
  )

  prove is_scored_by(first, records)
  var chart = try first.expand()
  prove chart.series.map(line => line.name) == first.series.map(line => line.name)
  prove every c in chart.categories + chart.folded { first.folded.has(c) }
  for _ in 0..depth {
    invariant chart.kept_limit() == limit and chart.fits_limit(limit, [])
    invariant chart.kept_ranking() == rank_by and chart.follows_ranking(rank_by, [])
    invariant is_scored_by(chart, records)
    invariant every c in chart.folded {
      every s: Int { chart.folded_amount(c, s) == cell(records, c, s) }
    }

    invariant every line in chart.series {
      every at, category in chart.categories {
        line.amounts[at] == cell(records, category, line.name)
      }
    }

    inner = try chart.expand()
    prove inner.series.map(line => line.name) == chart.series.map(line => line.name)
    prove every c in inner.categories + inner.folded { chart.folded.has(c) }
    chart = inner
  }

  proof ranking_hides_no_leader(chart, records, rank_by, [])
  proof fitting_is_full_and_uncrowded(chart, records, limit, [])
  proof fitting_is_lean(chart, records, limit, [])
  proof sizes_are_true(chart, records)
  chart
}

// Labels any chart, opened or not, with a function that can return anything or fail.
pub fn to_table_any(
  chart: Chart<Text, Int>,
  labels: Map<Text, Text>,
  remainder_label: Str,
) -> Table<Int> fails Unlabeled {
  // It fails just when a label that it needs is missing.
  claim fails
    == (chart.categories.any(category => not labels.has(category))
      or (chart.has_remainder()
        and chart.original_categories().any(category => not labels.has(category))))

  chart.to_table(category => labels.get(category) else fail Unlabeled { category }, remainder_label)
}

// Opens one remainder after another, in any way, and gives the label of the last one's remainder.
pub fn remainder_label_at_any_depth(
  records: [Record],
  limit: Limit,
  rank_by: Ranking,
  required: [Text],
  openings: [Opening],
  labels: Map<Text, Text>,
  remainder_label: Str,
) -> Text? fails Unlabeled {
  // The harm to rule out: a reader takes the remainder for a category that's somewhere else.
  claim if succeeds and result is some(drawn) {
    every c: Text {
      if required.has(c) or records.any(record => record.category == c) {
        labels.get(c) is some(real)
          and unicode.fold_full(unicode.trim(real)) != unicode.fold_full(unicode.trim(drawn))
      }
    }
  }

  var chart = summarize_any(records, limit, rank_by, required)
  for opening in openings {
    invariant every c: Text {
      chart.original_categories().has(c)
        == (required.has(c) or records.any(record => record.category == c))
    }

    chart = try chart.expand(opening.limit, opening.rank_by, opening.required)
  }

  if not chart.has_remainder() { return none }
  sheet = to_table_any(chart, labels, remainder_label)
  sheet.labels[chart.categories.size]
}

// Goes all the way from the records to a table.
pub fn table_of_records(
  records: [Record],
  limit: Limit,
  rank_by: Ranking,
  required: [Text],
) -> Table<Int> {
  // The harm to rule out: a number is drawn with no label, or a spreadsheet's sum is wrong.
  claim every line in result.series {
    line.numbers.size == result.labels.size
      and line.numbers.sum()
        == records.filter(record => record.series == line.name).sum(record => record.amount)
  }

  summarize_any(records, limit, rank_by, required).to_table(category => category)
}

// The rest of this file defines the terms for those claims: first the harms, and then the sums of
// records that they're measured by.

// The harm to rule out: the remainder hides something bigger than a category that was shown on its
// merits.
spec fn hides_no_leader(
  chart: Chart<Text, Int>,
  records: [Record],
  rank_by: Ranking,
  required: [Text],
) -> Bool {
  every shown in chart.categories {
    every hidden in chart.folded {
      required.has(shown) or match rank_by {
        :total => total(records, hidden) <= total(records, shown)
        :best_showing => every line in chart.series {
          any other in chart.series {
            cell(records, hidden, line.name) <= cell(records, shown, other.name)
          }
        }
        :best_share => has_no_better_share(chart, records, hidden, shown)
      }
    }
  }
}

// Whether each share that one category has is matched by some share of the other's.
spec fn has_no_better_share(
  chart: Chart<Text, Int>,
  records: [Record],
  hidden: Text,
  shown: Text,
) -> Bool {
  opaque

  every line in chart.series {
    any other in chart.series {
      size(records, hidden, line.name) * max(other.size, 1)
        <= size(records, shown, other.name) * max(line.size, 1)
    }
  }
}

// The harm to rule out: something was folded, though the chart has room or doesn't cover its share.
spec fn is_full(chart: Chart<Text, Int>, records: [Record], limit: Limit) -> Bool {
  everything: Percent = 100
  chart.folded.is_empty() or match limit {
    :count(wanted) => chart.categories.size >= wanted
    :percent_with_ceiling(_, most) | :percent_of_each_with_ceiling(_, most)
      if chart.categories.size >= most => true
    :percent(share) | :percent_with_ceiling(share, _) => {
      gains(records, chart.categories) * everything.units
        >= gains(records, chart.categories + chart.folded) * share.units
    }
    :percent_of_each(share)
      | :percent_of_each_with_ceiling(share, _) => every line in chart.series {
        line.shown_size * everything.units >= line.size * share.units
      }
  }
}

// The harm to rule out: a chart has more categories than it has room for, and none was required.
spec fn is_uncrowded(chart: Chart<Text, Int>, limit: Limit) -> Bool {
  match limit {
    :count(most) | :percent_with_ceiling(_, most) | :percent_of_each_with_ceiling(_, most) =>
      chart.categories.size <= most
    :percent(_) | :percent_of_each(_) => true
  }
}

// The harm to rule out: a share of each series shows a leader, though every series was covered by
// those above it and the required ones.
spec fn is_lean(
  chart: Chart<Text, Int>,
  records: [Record],
  limit: Limit,
  required: [Text],
) -> Bool {
  match limit {
    :percent_of_each(share)
      | :percent_of_each_with_ceiling(share, _) => every at, leader in chart.categories {
        required.has(leader) or falls_short(chart, records, stopped_at(chart, at, required), share)
      }
    :count(_) | :percent(_) | :percent_with_ceiling(_, _) => true
  }
}

spec fn stopped_at(chart: Chart<Text, Int>, at: Int, required: [Text]) -> [Text] {
  require 0 <= at <= chart.categories.size

  chart.categories[..at] + chart.categories[at..].filter(category => required.has(category))
}

spec fn falls_short(
  chart: Chart<Text, Int>,
  records: [Record],
  shown: [Text],
  share: Percent,
) -> Bool {
  everything: Percent = 100
  shown.is_empty() or any line in chart.series {
    sizes(records, shown, line.name) * everything.units < line.size * share.units
  }
}

// The harm to rule out: a caller writes "shows 83% of NZ", and the records say otherwise.
spec fn has_true_sizes(chart: Chart<Text, Int>, records: [Record]) -> Bool {
  every line in chart.series {
    line.shown_size == sizes(records, chart.categories, line.name)
      and line.size == sizes(records, chart.categories + chart.folded, line.name)
  }
}

spec fn total(records: [Record], category: Text) -> Int {
  records.sum(record => if record.category == category { record.amount } else { 0 })
}

spec fn cell(records: [Record], category: Text, series: Int) -> Int {
  records.sum(record => {
    if record.category == category and record.series == series { record.amount } else { 0 }
  })
}

spec fn size(records: [Record], category: Text, series: Int) -> Int {
  cell(records, category, series).abs()
}

spec fn sizes(records: [Record], categories: [Text], series: Int) -> Int {
  categories.sum(category => size(records, category, series))
}

// What some categories sold, leaving out those that made a loss.
spec fn gains(records: [Record], categories: [Text]) -> Int {
  categories.sum(category => max(total(records, category), 0))
}
