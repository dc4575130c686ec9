// Compares small charts with the model.

import leaders { Limit, Ranking }
import ./model { Record, Request, expect_every_level }

// With so few values, records often share a cell, and categories often tie.
type Product = tea | coffee | cocoa | juice | milk | other
type Shop = north | south | west
type Few = Int where -2 <= it <= 5
type Units = few(Few) | any_amount(Int)

data SmallRequest { limit: Limit, rank_by: Ranking, required: List<Product> }

fn SmallRequest.numbered(self) -> Request {
  Request { limit: @limit, rank_by: @rank_by, required: @required.map(product => Int(product)) }
}

fn record(product: Product, shop: Shop, units: Int) -> Record {
  Record { product: Int(product), shop: Int(shop), units }
}

test "every level agrees with the model" (
  rows: List<(Product, Shop, Units)>,
  first: SmallRequest,
  later: List<SmallRequest>,
) {
  records = rows.map(((product, shop, units)) => match units {
    :few(n) => record(product, shop, n)
    :any_amount(n) => record(product, shop, n)
  })

  expect_every_level(records, first.numbered(), later.map(request => request.numbered()))
}

// Generated limits are often too large to fold anything, so this tries the tight ones in full.
test "every small table agrees with the model" {
  limits: List<Limit> = [
    :count(1),
    :count(2),
    :percent(50),
    :percent(66.67),
    :percent(100),
    :percent_of_each(50),
    :percent_of_each(100),
    :percent_with_ceiling(66.67, at_most: 2),
    :percent_of_each_with_ceiling(66.67, at_most: 2),
  ]
  request = SmallRequest {
    limit: each(limits),
    rank_by: each(Ranking.all),
    required: Product.all.filter(product => product == :cocoa).first_items(each(0, 1)),
  }

  // Each of five cells is missing, or has one of three amounts.
  cells: List<(Product, Shop)> = [
    (:tea, :north),
    (:coffee, :south),
    (:cocoa, :north),
    (:tea, :south),
    (:coffee, :north),
  ]
  amounts: List<Int?> = [none, -1, 1, 2]
  for number in 0..4.pow(cells.size) {
    var records = List<Record>()
    for at, (product, shop) in cells {
      if amounts[number / 4.pow(at) % 4] is some(units) {
        records.push(record(product, shop, units))
      }
    }

    expect_every_level(records, request.numbered(), [])
  }
}
