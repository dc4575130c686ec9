// Runs the package on far more data than a chart would have, and checks which categories it chose,
// their order, every amount and the table.

import leaders { Chart, Limit, Percent, Ranking, Series }
import random

data Record { category: Text, series: Int, amount: Int }

// What the chart should make of one category. Its `cells` are by series.
data Row { category: Text, cells: Map<Int, i128>, total: i128, best: i128 }

// The rows are in the order that their categories were first seen.
fn rows_of(records: [Record], series_count: Int) -> List<Row> {
  records.group_by(record => record.category).map((category, own) => {
    var cells = Map<Int, i128>()
    for record in own { cells.get_or_insert(record.series, 0) += record.amount }
    var showings = cells.values()
    if showings.size < series_count { showings.push(0) }
    Row { category, cells, total: showings.sum(), best: showings.max() else 0 }
  })
}

// The sort is stable, so rows that tie stay in their order.
fn ranked(rows: [Row], series_count: Size, rank_by: Ranking) -> List<Row> {
  match rank_by {
    :total => rows.sorted_by(row => -row.total)
    :best_showing => rows.sorted_by(row => (-row.best, -row.total))
    :best_share => {
      sizes = series_sizes(rows, series_count)
      rows.sorted_by(row => (-best_share(row, sizes), -row.total))
    }
  }
}

// In whole 2^-80ths, which tells any two shares apart while sizes are below 2^40.
fn best_share(row: Row, sizes: [i128]) -> i128 {
  row.cells.map((series, amount) => (amount.abs() << 80) / max(sizes[series], 1)).max() else 0
}

fn shown_count(order: [Row], series_count: Size, limit: Limit) -> Int {
  match limit {
    :count(count) => min(count, order.size)
    :percent(share) => count_for_all(order, share)
    :percent_of_each(share) => count_for_each(order, series_count, share)
    :percent_with_ceiling(share, most) => min(count_for_all(order, share), most)
    :percent_of_each_with_ceiling(share, most) =>
      min(count_for_each(order, series_count, share), most)
  }
}

fn count_for_all(order: [Row], share: Percent) -> Int {
  whole = order.sum(row => max(row.total, 0))
  var covered = i128(0)
  for at, row in order {
    covered += max(row.total, 0)
    if covered * 100 * 100 >= whole * share.units { return at + 1 }
  }

  order.size
}

// It takes every row up to the last one that adds to a series which is still short.
fn count_for_each(order: [Row], series_count: Size, share: Percent) -> Int {
  sizes = series_sizes(order, series_count)
  var covered = List.filled(series_count, i128(0)), count = 1
  for at, row in order {
    for series, amount in row.cells {
      if covered[series] * 100 * 100 < sizes[series] * share.units { count = at + 1 }
      covered[series] += amount.abs()
    }
  }

  count
}

fn series_sums(rows: [Row], series_count: Size) -> List<i128> {
  var sums = List.filled(series_count, i128(0))
  for row in rows {
    for series, amount in row.cells { sums[series] += amount }
  }

  sums
}

fn series_sizes(rows: [Row], series_count: Size) -> List<i128> {
  var sizes = List.filled(series_count, i128(0))
  for row in rows {
    for series, amount in row.cells { sizes[series] += amount.abs() }
  }

  sizes
}

fn check(chart: Chart<Text, Int>, order: [Row], series_count: Size, limit: Limit) {
  cut = shown_count(order, series_count, limit)
  shown = order[..cut]
  folded = order[cut..]
  if chart.categories != shown.map(row => row.category) { panic("the leaders are wrong") }
  if chart.folded != folded.map(row => row.category) { panic("the folded categories are wrong") }

  totals = series_sums(order, series_count)
  remainders = series_sums(folded, series_count)
  sizes = series_sizes(order, series_count)
  shown_sizes = series_sizes(shown, series_count)
  if chart.series.size != series_count { panic("the number of series is wrong") }
  for name, series in chart.series {
    amounts = shown.map(row => row.cells.get(name) else 0)
    expected = Series {
      name,
      amounts,
      remainder: remainders[name],
      total: totals[name],
      size: sizes[name],
      shown_size: shown_sizes[name],
    }

    if series != expected { panic("series {name} has a wrong name, amount or size") }

    if series.amounts.sum() + series.remainder != totals[name] {
      panic("series {name} doesn't add up")
    }
  }

  check_table(chart)
}

// The chart has been checked, and has a remainder.
fn check_table(chart: Chart<Text, Int>) {
  drawn = chart.to_table(category => category)
  if drawn.labels != chart.categories + ["Other"] { panic("the labels are wrong") }
  if drawn.series.size != chart.series.size { panic("the table's number of series is wrong") }
  for at, series in chart.series {
    line = drawn.series[at]
    if line.name != series.name or line.numbers != series.amounts + [series.remainder] {
      panic("series {series.name} is wrong in the table")
    }
  }
}

fn run(record_count: Size, category_count: Int, series_count: Size, limit: Limit) {
  var rng = random.new(1)
  records = List.filled_by(record_count, at => Record {
    category: "category {rng.below(category_count)}",
    series: at % series_count,
    amount: rng.below(1000) - 100,
  })

  rows = rows_of(records, series_count)
  for rank_by in Ranking.all {
    started = Clock.monotonic()
    chart = leaders.summarize(
      records,
      record => record.category,
      record => record.series,
      record => record.amount,
      limit,
      rank_by,
    )
    summarized = Clock.monotonic()
    inner = chart.expand() else panic("there should be a remainder")
    expanded = Clock.monotonic()

    check(chart, ranked(rows, series_count, rank_by), series_count, limit)
    shown = Set.of(chart.categories)
    rest = rows.filter(row => not shown.has(row.category))
    check(inner, ranked(rest, series_count, rank_by), series_count, limit)
    Console.print(
      "{record_count} records, up to {category_count} categories, {series_count} series, {limit}, by {rank_by.name}: summarized in {summarized - started}, expanded in {expanded - summarized}"
    )
  }
}

// Numbering a repeated label mustn't start again from 2 each time.
fn run_with_one_label(count: Size) {
  ids = List.filled_by(count, id => id)
  chart = leaders.summarize(ids, id => id, _ => 0, _ => 1, :count(count))
  started = Clock.monotonic()
  labels = chart.to_table(_ => "x").labels
  took = Clock.monotonic() - started
  if labels != ["x"] + ids[1..].map(id => "x ({id + 1})") { panic("the numbered labels are wrong") }
  if took > 3s { panic("numbering the labels took {took}") }
  Console.print("{count} categories with one label: numbered in {took}")
}

fn main() {
  run_with_one_label(100_000)
  run(2_000_000, 60, 12, :count(5))
  run(2_000_000, 60, 12, :percent_with_ceiling(80, at_most: 30))
  run(1_000_000, 500_000, 4, :percent(80))
  run(1_000_000, 500_000, 4, :percent_of_each(80))
  run(1_000_000, 100_000, 100_000, :count(10))
  run(1_000_000, 100_000, 100_000, :percent_of_each_with_ceiling(80, at_most: 10))
}
