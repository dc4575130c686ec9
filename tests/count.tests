import leaders { Count, Series }
import ./sales { Sale, chart, drinks, sale }

test "the largest categories are kept, with zeros where a series lacks one" {
  top = chart(drinks(), :count(2))
  expect top.categories == ["tea", "coffee"] and top.folded == ["cocoa", "juice"]
  expect top.series == [
    Series { name: "north", amounts: [25, 0], remainder: 12, total: 37, size: 37, shown_size: 25 },
    Series { name: "south", amounts: [25, 30], remainder: 8, total: 63, size: 63, shown_size: 55 },
  ]
}

test "the ranking is by total unless another is given" {
  top = leaders.summarize(
    drinks(),
    sale => sale.product,
    sale => sale.shop,
    sale => sale.units,
    :count(1),
  )
  expect top.categories == ["tea"]  // Coffee has the best showing.
}

test "nothing is folded if everything fits" {
  top = chart(drinks(), :count(each(4, 5, Int.max_value())))
  expect top.categories == ["tea", "coffee", "cocoa", "juice"]
  expect not top.has_remainder() and top.series.all(series => series.remainder == 0)
}

test "no records make an empty chart" {
  top = chart([], :count(3))
  expect top.categories.is_empty() and top.series.is_empty() and not top.has_remainder()
}

test "a tie goes to the category that was seen first" {
  top = chart(
    [sale("b", "x", 1), sale("c", "x", 2), sale("a", "x", 2), sale("b", "y", 1)],
    :count(2),
  )
  expect top.categories == ["b", "c"] and top.folded == ["a"]
}

test "a category called Other is just a category" {
  sales = [sale("Other", "x", 9), sale("a", "x", 2), sale("b", "x", 1)]
  top = chart(sales, :count(1))
  expect top.categories == ["Other"]
  expect top.series
    == [Series { name: "x", amounts: [9], remainder: 3, total: 12, size: 12, shown_size: 9 }]
}

test "a remainder whose amounts cancel out is still there" {
  top = chart([sale("a", "x", -4), sale("b", "x", 4), sale("c", "x", 5)], :count(1))
  expect top.has_remainder() and top.folded == ["b", "a"] and top.series[0].remainder == 0
}

test "totals stay exact beyond the range of an Int" {
  high = Int.max_value()
  low = Int.min_value()
  sales = [sale("a", "x", high), sale("a", "x", high), sale("b", "x", low), sale("c", "x", low)]
  expect chart(sales, :count(1)).series == [
    Series {
      name: "x",
      amounts: [2 * i128(high)],
      remainder: 2 * i128(low),
      total: -2,
      size: 2 * i128(high) - 2 * i128(low),
      shown_size: 2 * i128(high),
    },
  ]
}

test "a count below one is refused" { expect Count.of(0) is none and Count.of(1) is not none }

data Unreadable { text: Text }

fn read_units(text: Str) -> Int { text.to_int() else fail Unreadable { text } }

test "a failure in the caller's function is passed on" {
  cells: List<Text> = ["1", "two", "three"]
  expect leaders.summarize(
    cells,
    cell => cell.size,
    _ => (),
    cell => read_units(cell),
    :count(1),
  ) fails Unreadable { text: "two" }
}
