// The records and helpers that several subjects share. There are no tests here.

import leaders { Chart, Limit, Ranking, TableSeries }

pub data Sale { product: Text, shop: Text, units: Int }

pub fn sale(product: Str, shop: Str, units: Int) -> Sale { Sale { product, shop, units } }

// Sales that are all in the series X.
pub fn one_series(amounts: [(Text, Int)]) -> List<Sale> {
  amounts.map(((product, units)) => sale(product, "X", units))
}

pub fn letters() -> List<Sale> { one_series([("a", 9), ("b", 4), ("c", 3)]) }

// Tea sells 50 in all, coffee 30, cocoa 15 and juice 5.
pub fn drinks() -> List<Sale> {
  [
    sale("juice", "north", 5),
    sale("tea", "north", 20),
    sale("coffee", "south", 30),
    sale("cocoa", "north", 7),
    sale("tea", "south", 25),
    sale("cocoa", "south", 8),
    sale("tea", "north", 5),
  ]
}

// North has no coffee, and South has no cocoa or juice.
pub fn shops() -> List<Sale> {
  [
    sale("tea", "North", 25),
    sale("cocoa", "North", 15),
    sale("juice", "North", 5),
    sale("tea", "South", 25),
    sale("coffee", "South", 30),
  ]
}

// One market is far smaller than the other.
pub fn markets() -> List<Sale> {
  [sale("a", "US", 900), sale("b", "US", 100), sale("c", "NZ", 50)]
}

// Costs are negative, and the tea was refunded.
pub fn accounts() -> List<Sale> {
  [
    sale("fees", "Income", 70),
    sale("gifts", "Income", 30),
    sale("rent", "Costs", -9000),
    sale("tea", "Costs", -10),
    sale("wages", "Costs", -990),
    sale("tea", "Costs", 10),
  ]
}

pub fn opened(take inner: Chart<Text, Text>?) -> Chart<Text, Text> {
  inner else panic("there should be a remainder")
}

pub fn chart(
  sales: [Sale],
  limit: Limit,
  rank_by: Ranking = :total,
  required: [Text] = [],
) -> Chart<Text, Text> {
  leaders.summarize(
    sales,
    sale => sale.product,
    sale => sale.shop,
    sale => sale.units,
    limit,
    rank_by,
    required,
  )
}

// One series of an expected table.
pub fn line(name: Str, take numbers: List<i128>) -> TableSeries<Text> {
  TableSeries { name, numbers }
}
