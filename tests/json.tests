// A table is sent to a page as JSON.

import json { Json }
import leaders { Table }
import ./sales { chart, sale }

data Reply is Json { sheet: Table<Text> }

fn two_letters() -> Table<Text> {
  chart([sale("a", "X", 5), sale("b", "X", 4)], :count(1)).to_table(name => name)
}

const two_letters_json = `{"labels":["a","Other"],"series":[{"name":"X","numbers":[5,4]}]}`

test "a table's numbers have no quotes" {
  expect json.encode(two_letters()) == two_letters_json
  expect json.encode(chart([], :count(1)).to_table(name => name)) == `{"labels":[],"series":[]}`
}

test "nor do they inside a record of the caller's" {
  expect json.encode(Reply { sheet: two_letters() }) == "\{\"sheet\":{two_letters_json}\}"
}

test "numbers keep their signs and every digit, and a series can be a number" {
  names: List<Text> = ["a", "b", "c"]
  top = leaders.summarize(
    names,
    name => name,
    _ => 2027,
    _ => -9_000_000_000_000_000_000,
    :count(1),
  )
  expect json.encode(top.to_table(name => if name == "a" { `12" pipe` } else { name }))
    == `{"labels":["12\" pipe","Other"],"series":[{"name":2027,"numbers":[-9000000000000000000,-18000000000000000000]}]}`
}
