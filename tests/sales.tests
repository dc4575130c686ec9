// The records that the examples share.

import leaders { Chart, Limit, Ranking }

pub data Sale { product: Text, shop: Text, units: Int }

pub fn sale(product: Str, shop: Str, units: Int) -> Sale { Sale { product, shop, units } }

// Tea sells 50 in all, coffee 30, cocoa 15 and juice 5.
pub fn drinks() -> List<Sale> {
  [
    sale("juice", "north", 5),
    sale("tea", "north", 20),
    sale("coffee", "south", 30),
    sale("cocoa", "north", 7),
    sale("tea", "south", 25),
    sale("cocoa", "south", 8),
    sale("tea", "north", 5),
  ]
}

pub fn chart(
  sales: [Sale],
  limit: Limit,
  rank_by: Ranking = :total,
  required: [Text] = [],
) -> Chart<Text, Text> {
  leaders.summarize(
    sales,
    sale => sale.product,
    sale => sale.shop,
    sale => sale.units,
    limit,
    rank_by,
    required,
  )
}
