// Compares charts of the size that the spec speaks of with the model. Generated lists are too short
// for that, so the records are drawn from a seed.

import leaders { Limit, Ranking }
import random { Rng }
import ./model { Record, Request, expect_every_level }

// Narrow ranges make ties, and losses make a missing cell a category's best showing.
table Amounts | low: Int                   | high: Int {
  equal       | 1                          | 1
  close       | -1                         | 2
  losses      | -5                         | -1
  spread      | -1000                      | 9000
  huge        | -4_000_000_000_000_000_000 | 4_000_000_000_000_000_000
}

// The chance that a category has records in a series.
table Filling | chance: F64 {
  sparse      | 0.15
  gappy       | 0.9
  full        | 1.0
}

data Shape { products: Int, shops: Int, amounts: Amounts, filling: Filling }

fn draw_records(edit rng: Rng, shape: Shape) -> List<Record> {
  var records = List<Record>()
  for product in 0..shape.products {
    for shop in 0..shape.shops {
      if not rng.chance(shape.filling.chance) { continue }
      for _ in 0..if rng.chance(0.1) { 2 } else { 1 } {
        units = rng.between(shape.amounts.low, shape.amounts.high)
        records.push(Record { product, shop, units })
      }
    }
  }

  rng.shuffle(edit records)
  records
}

// Some of these are repeated, and some have no records.
fn draw_required(edit rng: Rng, count: Size, shape: Shape) -> List<Int> {
  List.filled_by(count, _ => rng.below(shape.products + 10))
}

test "sixty categories in twelve series agree with the model" {
  shape = Shape { products: 60, shops: 12, amounts: each(Amounts.all), filling: each(Filling.all) }
  limits: List<Limit> = [
    :count(7),
    :count(40),
    :percent(80),
    :percent_of_each(80),
    :percent_of_each_with_ceiling(80, at_most: 30),
  ]
  var rng = random.new(1)
  records = draw_records(edit rng, shape)
  request = Request {
    limit: each(limits),
    rank_by: each(Ranking.all),
    required: draw_required(edit rng, each(0, 20), shape),
  }

  expect_every_level(records, request, [])
}

fn draw_request(edit rng: Rng, shape: Shape) -> Request {
  share = leaders.Hundredths.units(rng.between(1, 10_000))
  limits: List<Limit> = [
    :count(rng.between(1, shape.products)),
    :count(rng.between(1, 10)),
    :percent(share),
    :percent_of_each(share),
    :percent_with_ceiling(share, rng.between(1, shape.products)),
    :percent_of_each_with_ceiling(share, rng.between(1, shape.products)),
  ]

  Request {
    limit: limits[rng.below(limits.size)],
    rank_by: Ranking.all[rng.below(Ranking.all.size)],
    required: draw_required(edit rng, if rng.chance(0.5) { 0 } else { rng.below(30) }, shape),
  }
}

test "charts of many shapes agree with the model, as their requests change" (seed: u64) {
  var rng = random.new(seed)
  shape = Shape {
    products: rng.between(1, 100),
    shops: rng.between(1, 40),
    amounts: Amounts.all[rng.below(Amounts.all.size)],
    filling: Filling.all[rng.below(Filling.all.size)],
  }

  records = draw_records(edit rng, shape)
  requests = List.filled_by(rng.between(1, 4), _ => draw_request(edit rng, shape))
  expect_every_level(records, requests[0], requests[1..])
}
