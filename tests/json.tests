// A table is sent to a page as JSON.

import json { Json }
import leaders { Table }
import ./helpers { chart, line, opened, sale }

data Reply is Json { sheet: Table<Text> }

fn two_letters() -> Table<Text> {
  chart([sale("a", "X", 5), sale("b", "X", 4)], :count(1)).to_table(name => name)
}

const two_letters_json = `{"labels":["a","Other"],"series":[{"name":"X","numbers":[5,4]}]}`

test "a table's numbers have no quotes" {
  expect json.encode(two_letters()) == two_letters_json
  expect json.encode(chart([], :count(1)).to_table(name => name)) == `{"labels":[],"series":[]}`
}

test "nor do they inside a record of the caller's" {
  expect json.encode(Reply { sheet: two_letters() }) == "\{\"sheet\":{two_letters_json}\}"
}

test "numbers keep their signs and every digit, and a series can be a number" {
  names: List<Text> = ["a", "b", "c"]
  top = leaders.summarize(
    names,
    name => name,
    _ => 2027,
    _ => -9_000_000_000_000_000_000,
    :count(1),
  )
  expect json.encode(top.to_table(name => if name == "a" { `12" pipe` } else { name }))
    == `{"labels":["12\" pipe","Other"],"series":[{"name":2027,"numbers":[-9000000000000000000,-18000000000000000000]}]}`
}

test "every series is written, for a chart and for its opened remainder" {
  sales = [
    sale("fees", "Income", 70),
    sale("rent", "Costs", -90),
    sale("tea", "Costs", -6),
    sale("pens", "Costs", -4),
  ]
  top = chart(sales, :percent_of_each(90), :best_share)
  expect json.encode(top.to_table(name => name))
    == `{"labels":["fees","rent","Other"],"series":[{"name":"Income","numbers":[70,0,0]},{"name":"Costs","numbers":[0,-90,-10]}]}`
  expect json.encode(opened(top.expand(:count(1))).to_table(name => name))
    == `{"labels":["tea","Other"],"series":[{"name":"Income","numbers":[0,0]},{"name":"Costs","numbers":[-6,-4]}]}`
}

// Reads the JSON as a page would, without the table's own reader.
fn expect_same<S: Json + Copy + Owned + Equal>(sheet: Table<S>) {
  written = json.encode(sheet)
  page = json.parse(written)
  page.deny_unknown_names(["labels", "series"])
  expect page.at("labels").list(f: label => label.text()) == sheet.labels
  expect page.at("series").list(f: series => series.at("name").json())
    == sheet.series.map(series => json.encode(series.name))
  expect page.at("series").list(f: series => series.at("numbers").list(f: number => number.json()))
    == sheet.series.map(series => series.numbers.map(number => "{number}"))
  expect json.decode_strict<Table<S>>(written) == sheet
}

type Account is Json = cash | bank(Text)

test "any table's JSON says just what the table does" (
  by_text: Table<Text>,
  by_optional: Table<Int?>,
  by_tuple: Table<(Account, Bool)>,
  unnamed: Table<()>,
) {
  expect_same(by_text)
  expect_same(by_optional)
  expect_same(by_tuple)
  expect_same(unnamed)
}

fn named<S: Key + Copy + Owned>(name: S) -> Table<S> {
  leaders.summarize([5], _ => 0, _ => name, amount => amount, :count(1)).to_table(_ => "a")
}

type Region is Json = town(Text) | union(List<Region>)

test "a name can be none, or of a type that nests" {
  expect json.encode(named<Int?>(none)) == `{"labels":["a"],"series":[{"name":null,"numbers":[5]}]}`
  expect json.encode_deep(named(Region.union([:town("Leeds")])))
    == `{"labels":["a"],"series":[{"name":{"union":[{"town":"Leeds"}]},"numbers":[5]}]}`
}

test "a name that JSON can't hold still has a table" {
  expect named(5s).series.map(series => series.name) == [5s]
}

test "a table that was saved with its numbers in quotes still opens" {
  saved = `{"sheet":{"labels":["a","Other"],"series":[{"name":"X","numbers":["5","4"]}]}}`
  expect json.decode<Reply>(saved).sheet == two_letters()
}

test "a series' fields are read in any order, and its numbers have to be there and whole" {
  expect json.decode<Table<Text>>(`{"labels":["a","b"],"series":[{"numbers":["5",-4],"name":"X"}]}`)
    == Table { labels: ["a", "b"], series: [line("X", [5, -4])] }

  bad = each(
    `{"labels":["a"],"series":[{"name":"X","numbers":[5.5]}]}`,
    `{"labels":["a"],"series":[{"name":"X"}]}`,
  )
  expect json.decode<Table<Text>>(bad) fails json.Error { .. }
}

test "a name that's left out is none, and one of the wrong type is refused" {
  nameless = `{"labels":["a"],"series":[{"numbers":["5"]}]}`
  expect json.decode<Table<Int?>>(nameless) == named<Int?>(none)
  expect json.decode<Table<Int>>(nameless) fails json.Error { .. }
  expect json.decode<Table<Int>>(two_letters_json) fails json.Error { .. }
}

data Shop { floor: Int }
data ShopReply is Json { sheet: Table<Shop> }

test "a name's type needs no line of its own inside the caller's record" {
  reply = ShopReply { sheet: named(Shop { floor: 1 }) }
  expect json.decode<ShopReply>(json.encode(reply)) == reply
}
