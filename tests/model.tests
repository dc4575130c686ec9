// Compares the package with a slow, plain version that works straight from the records.

import leaders { Chart, Limit, Ranking, Series }

// With so few values, records often share a cell, and categories often tie.
type Product = tea | coffee | cocoa | juice | milk | other
type Shop = north | south | west
type Few = Int where -2 <= it <= 5
type Units = few(Few) | any_amount(Int)

data Record { product: Product, shop: Shop, units: Int }
data Request { limit: Limit, rank_by: Ranking, required: List<Product> }

fn cell(records: [Record], product: Product, shop: Shop) -> i128 {
  records
    .filter(record => record.product == product and record.shop == shop)
    .sum(record => i128(record.units))
}

fn total(records: [Record], product: Product) -> i128 {
  Shop.all.sum(shop => cell(records, product, shop))
}

fn distinct<T: Equal + Copy>(items: [T]) -> List<T> {
  var seen = List<T>()
  for item in items { seen.push_unique(item) }
  seen
}

// The sort is stable, so products that tie stay in the order that they were given.
fn ranked(records: [Record], products: [Product], rank_by: Ranking) -> List<Product> {
  by_total = products.sorted_by(product => -total(records, product))
  if rank_by == :total { return by_total }
  shops = distinct(records.map(record => record.shop))
  by_total.sorted_by(product => -(shops.map(shop => cell(records, product, shop)).max() else 0))
}

fn gains(records: [Record], products: [Product]) -> i128 {
  products.map(product => total(records, product)).filter(sum => sum > 0).sum()
}

// Tries longer and longer runs of leaders, each with the required products, until one is enough.
fn shown(records: [Record], order: [Product], request: Request) -> List<Product> {
  for run in 0..order.size {
    kept = order.filter(product => order[..run].has(product) or request.required.has(product))
    is_enough = match request.limit {
      :count(count) => kept.size >= count
      :percent(share) => {
        kept.size > 0 and gains(records, kept) * 100 * 100 >= gains(records, order) * share.units
      }
    }

    if is_enough { return kept }
  }

  order.list()
}

// Returns the products that should be in the remainder, in the order that they were given.
fn expect_chart(
  chart: Chart<Product, Shop>,
  records: [Record],
  products: [Product],
  request: Request,
) -> List<Product> {
  order = ranked(records, products, request.rank_by)
  kept = shown(records, order, request)
  folded = order.filter(product => not kept.has(product))
  expect chart.categories == kept and chart.folded == folded
  expect chart.series == distinct(records.map(record => record.shop)).map(shop => Series {
    name: shop,
    amounts: kept.map(product => cell(records, product, shop)),
    remainder: folded.sum(product => cell(records, product, shop)),
    total: products.sum(product => cell(records, product, shop)),
  })

  products.filter(product => folded.has(product))
}

// Makes a chart, opens its remainder with each of the later requests, and then goes on to the end.
fn expect_every_level(records: [Record], first: Request, later: [Request]) {
  var chart = leaders.summarize(
    records,
    record => record.product,
    record => record.shop,
    record => record.units,
    first.limit,
    first.rank_by,
    first.required,
  )

  var products = distinct(records.map(record => record.product) + first.required)
  var request = first
  for depth in 0..=Product.all.size {
    products = expect_chart(chart, records, products, request)
    request = later.get(depth) else Request { ..request, required: [] }
    inner = if depth < later.size {
      chart.expand(request.limit, request.rank_by, request.required)
    } else {
      chart.expand()
    }

    expect (inner is none) == products.is_empty()
    chart = inner else return
  }

  panic("the remainders never ended")
}

test "every level agrees with the model" (
  rows: List<(Product, Shop, Units)>,
  first: Request,
  later: List<Request>,
) {
  records = rows.map(((product, shop, units)) => {
    Record {
      product,
      shop,
      units: match units {
        :few(n) => n
        :any_amount(n) => n
      },
    }
  })

  expect_every_level(records, first, later)
}

// Generated limits are often too large to fold anything, so this tries the tight ones in full.
test "every small table agrees with the model" {
  limits: List<Limit> = [:count(1), :count(2), :percent(50), :percent(66.67), :percent(100)]
  request = Request {
    limit: each(limits),
    rank_by: each(Ranking.all),
    required: Product.all.filter(product => product == :cocoa).first_items(each(0, 1)),
  }

  // Each of five cells is missing, or has one of three amounts.
  cells: List<(Product, Shop)> = [
    (:tea, :north),
    (:coffee, :south),
    (:cocoa, :north),
    (:tea, :south),
    (:coffee, :north),
  ]
  amounts: List<Int?> = [none, -1, 1, 2]
  for number in 0..4.pow(cells.size) {
    var records = List<Record>()
    for at, (product, shop) in cells {
      if amounts[number / 4.pow(at) % 4] is some(units) {
        records.push(Record { product, shop, units })
      }
    }

    expect_every_level(records, request, [])
  }
}
