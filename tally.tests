fn fruit() -> Tally<Text, Int> {
  var tally = Tally<Text, Int>.new()
  tally.add("pear", 2026, 5)
  tally.add("fig", 2025, 3)
  tally.add("pear", 2026, -1)
  tally.add("fig", 2026, 10)
  tally
}

test "records add up by category and series" {
  tally = fruit()
  expect tally.amount("pear", 2026) == 4 and tally.amount("fig", 2026) == 10
  expect tally.amount("pear", 2025) == 0 and tally.amount("plum", 2026) == 0
  expect tally.totals.into_list()
    == [(2026, Totals { amount: 14, size: 14 }), (2025, Totals { amount: 3, size: 3 })]
}

test "removing a category lowers the totals, and keeps every series" {
  var tally = fruit()
  tally.remove("fig")
  tally.remove("plum")
  expect tally.rows.keys() == ["pear"]
  expect tally.totals.into_list()
    == [(2026, Totals { amount: 4, size: 4 }), (2025, Totals { amount: 0, size: 0 })]
}

test "a sum can go beyond an Int" {
  var tally = Tally<Int, Int>.new()
  for _ in 0..3 { tally.add(1, 1, Int.max_value()) }
  expect tally.total(1) == 3 * i128(Int.max_value())
}
