// Runs the package on far more data than a chart would have, and checks that the totals hold.

import leaders { Chart, Limit }
import random

data Record { category: Text, series: Int, amount: Int }

fn check_totals(chart: Chart<Text, Int>, totals: [i128]) {
  for series in chart.series {
    if series.amounts.sum() + series.remainder != totals[series.name] {
      panic("series {series.name} doesn't add up")
    }
  }
}

fn run(record_count: Size, category_count: Int, series_count: Int, limit: Limit) {
  var rng = random.new(1)
  records = List.filled_by(record_count, at => Record {
    category: "category {rng.below(category_count)}",
    series: at % series_count,
    amount: rng.below(1000) - 100,
  })

  var totals = List.filled(series_count, i128(0))
  for record in records { totals[record.series] += record.amount }

  started = Clock.monotonic()
  chart = leaders.summarize(
    records,
    record => record.category,
    record => record.series,
    record => record.amount,
    limit,
    :best_showing,
  )
  summarized = Clock.monotonic()
  inner = chart.expand() else panic("there should be a remainder")
  expanded = Clock.monotonic()

  check_totals(chart, totals)
  check_totals(inner, chart.series.map(series => series.remainder))
  Console.print(
    "{record_count} records, up to {category_count} categories, {series_count} series: summarized in {summarized - started}, expanded in {expanded - summarized}"
  )
}

fn main() {
  run(2_000_000, 60, 12, :count(5))
  run(1_000_000, 500_000, 4, :percent(80))
  run(1_000_000, 100_000, 100_000, :count(10))
}
