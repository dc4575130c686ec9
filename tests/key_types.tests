// A category or a series can be any key, even one that has no order and can't be printed.

import leaders { Series }

type Kind = food | other(Text) | unknown

type Place { city: Text, floor: Int }

data Sale { kind: Kind, brand: Text?, place: Place, units: Int }

const upstairs = Place { city: "Leeds", floor: 1 }
const downstairs = Place { city: "Leeds", floor: 0 }

const sales: List<Sale> = [
  Sale { kind: :food, brand: none, place: upstairs, units: 5 },
  Sale { kind: :other("soap"), brand: "", place: downstairs, units: 7 },
  Sale { kind: :other("twine"), brand: "Acme", place: upstairs, units: 3 },
  Sale { kind: :food, brand: none, place: downstairs, units: 4 },
]

test "a category can be a variant, and a series a record" {
  top = leaders.summarize(
    sales,
    sale => sale.kind,
    sale => sale.place,
    sale => sale.units,
    :count(2),
    required: [:unknown],
  )
  expect top.categories == [:food, :unknown] and top.folded == [:other("soap"), :other("twine")]
  expect top.series == [
    Series { name: upstairs, amounts: [5, 0], remainder: 3, total: 8, size: 8, shown_size: 5 },
    Series { name: downstairs, amounts: [4, 0], remainder: 7, total: 11, size: 11, shown_size: 4 },
  ]
}

test "a category can be a tuple" {
  top = leaders.summarize(
    sales,
    sale => (sale.kind, sale.place.floor),
    _ => (),
    sale => sale.units,
    :count(2),
  )
  expect top.categories == [(:other("soap"), 0), (:food, 1)]
  expect top.expand()?.categories == [(:food, 0), (:other("twine"), 1)]
}

test "none is a category of its own, apart from the remainder and from an empty name" {
  top = leaders.summarize(sales, sale => sale.brand, _ => (), sale => sale.units, :count(1))
  expect top.categories == [none] and top.folded == ["", "Acme"]
  expect top.series
    == [Series { name: (), amounts: [9], remainder: 10, total: 19, size: 19, shown_size: 9 }]
}
