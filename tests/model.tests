// A slow, plain version of the package that works straight from the records, to compare it with.

import big { Integer }
import leaders { Chart, Limit, Percent, Ranking, Series, Table, TableSeries }

pub data Record { product: Int, shop: Int, units: Int }
pub data Request { limit: Limit, rank_by: Ranking, required: List<Int> }

// One product's units in each shop, in the order that the shops were first seen.
data Row { product: Int, cells: List<i128> }

fn distinct(items: [Int]) -> List<Int> {
  var seen = List<Int>()
  for item in items { seen.push_unique(item) }
  seen
}

fn row_of(records: [Record], product: Int, shops: [Int]) -> Row {
  own = records.filter(record => record.product == product)
  Row {
    product,
    cells: shops.map(shop => {
      own.filter(record => record.shop == shop).sum(record => i128(record.units))
    }),
  }
}

fn size_of(rows: [Row], shop_at: Int) -> i128 { rows.sum(row => row.cells[shop_at].abs()) }

// The sort is stable, so rows that tie stay in the order that they were given.
fn ranked(rows: [Row], rank_by: Ranking) -> List<Row> {
  by_total = rows.sorted_by(row => -row.cells.sum())
  match rank_by {
    :total => by_total
    :best_showing => by_total.sorted_by(row => -(row.cells.max() else 0))
    :best_share => by_best_share(by_total)
  }
}

// Turns each share into a whole number of 2^-256ths. Sizes are below 2^128, so two shares that
// differ do so by more than one of those.
fn by_best_share(rows: [Row]) -> List<Row> {
  sizes = List.filled_by(rows.first()?.cells.size else 0, at => size_of(rows, at))
  var scored = rows.map(row => {
    var best = Integer.from_int(0)
    for at, cell in row.cells {
      scaled = Integer.from_i128(cell.abs()).shl(256)
      share = scaled.div_rounded(Integer.from_i128(sizes[at]), :floor) else Integer.from_int(0)
      if share.compare(best) > 0 { best = share }
    }

    (best, row)
  })

  scored.sort_with((a, b) => a.0.compare(b.0) > 0)
  scored.map(((_, row)) => row)
}

fn gains(rows: [Row]) -> i128 {
  rows.map(row => row.cells.sum()).filter(sum => sum > 0).sum()
}

fn covers_each(kept: [Row], all: [Row], share: Percent) -> Bool {
  for at in 0..all[0].cells.size {
    if size_of(kept, at) * 100 * 100 < size_of(all, at) * share.units { return false }
  }

  true
}

fn is_enough(kept: [Row], all: [Row], limit: Limit) -> Bool {
  match limit {
    :count(count) => kept.size >= count
    :percent(share) => kept.size > 0 and gains(kept) * 100 * 100 >= gains(all) * share.units
    :percent_of_each(share) => kept.size > 0 and covers_each(kept, all, share)
    :percent_with_ceiling(share, most) => kept.size >= most or is_enough(kept, all, :percent(share))
    :percent_of_each_with_ceiling(share, most) =>
      kept.size >= most or is_enough(kept, all, :percent_of_each(share))
  }
}

// Tries longer and longer runs of leaders, each with the required products, until one is enough.
fn shown(order: [Row], request: Request) -> List<Row> {
  for run in 0..order.size {
    kept = order[..run].list() + order[run..].filter(row => request.required.has(row.product))
    if is_enough(kept, order, request.limit) { return kept }
  }

  order.list()
}

fn table_of(shops: [Int], kept: [Row], folded: [Row]) -> Table<Int> {
  var columns = kept.map(row => ("#{row.product}", row.cells))
  if folded.size > 0 {
    columns.push(("Other", List.filled_by(shops.size, at => folded.sum(row => row.cells[at]))))
  }

  Table {
    labels: columns.map(((label, _)) => label),
    series: List.filled_by(shops.size, at => TableSeries {
      name: shops[at],
      numbers: columns.map(((_, cells)) => cells[at]),
    }),
  }
}

// Returns the rows that should be in the remainder, in the order that they were given.
fn expect_chart(chart: Chart<Int, Int>, shops: [Int], rows: [Row], request: Request) -> List<Row> {
  order = ranked(rows, request.rank_by)
  kept = shown(order, request)
  categories = kept.map(row => row.product)
  folded = order.filter(row => not categories.has(row.product))
  expect chart.categories == categories and chart.folded == folded.map(row => row.product)
  expect chart.series == List.filled_by(shops.size, at => Series {
    name: shops[at],
    amounts: kept.map(row => row.cells[at]),
    remainder: folded.sum(row => row.cells[at]),
    total: rows.sum(row => row.cells[at]),
    size: size_of(rows, at),
    shown_size: size_of(kept, at),
  })

  expect chart.to_table(product => "#{product}") == table_of(shops, kept, folded)

  rows.filter(row => not categories.has(row.product))
}

// Makes a chart, opens its remainder with each of the later requests, and then goes on to the end.
pub fn expect_every_level(records: [Record], first: Request, later: [Request]) {
  var chart = leaders.summarize(
    records,
    record => record.product,
    record => record.shop,
    record => record.units,
    first.limit,
    first.rank_by,
    first.required,
  )

  shops = distinct(records.map(record => record.shop))
  products = distinct(records.map(record => record.product) + first.required)
  var rows = products.map(product => row_of(records, product, shops))
  var request = first
  for depth in 0..=products.size {
    rows = expect_chart(chart, shops, rows, request)
    request = later.get(depth) else Request { ..request, required: [] }
    inner = if depth < later.size {
      chart.expand(request.limit, request.rank_by, request.required)
    } else {
      chart.expand()
    }

    expect (inner is none) == rows.is_empty()
    chart = inner else return
  }

  panic("the remainders never ended")
}
