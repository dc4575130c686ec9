// Ranking by total, which is the default, and ties. The other rankings are in best_showing.tests
// and best_share.tests.

import leaders
import ./helpers { chart, drinks, sale }

test "the ranking is by total unless another is given" {
  top = leaders.summarize(
    drinks(),
    sale => sale.product,
    sale => sale.shop,
    sale => sale.units,
    :count(1),
  )
  expect top.categories == ["tea"]  // Coffee has the best showing.
}

test "a tie goes to the category that was seen first" {
  top = chart(
    [sale("b", "x", 1), sale("c", "x", 2), sale("a", "x", 2), sale("b", "y", 1)],
    :count(2),
  )
  expect top.categories == ["b", "c"] and top.folded == ["a"]
}
