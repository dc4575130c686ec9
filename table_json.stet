// Writes a table as JSON, and reads one back.

part of leaders

import format
import json { Json }

pub Table<S: Json + Owned> is Json

// Left to itself, `json` would put each i128 in quotes, and a page would take it for text. This
// can't hand the work to a generic record, since `stet add` then reports that record's guards.
pub TableSeries<S: Json + Owned> is Json {
  fn put_to(self, edit out: json.Out, depth: format.Levels) {
    digits = @numbers.map(number => "{number}").join(",")
    out.open_map(2)
    out.key("name", 0)
    @name.put_to(edit out, depth)
    out.key("numbers", 1)
    out.put_json(text => text.add("[{digits}]"))
    out.close(:map)
  }

  fn get_from<I: format.Reader of json.In>(edit input: I, depth: format.Levels) -> TableSeries<S>? {
    raw = try RawSeries.get_from(edit input, depth)
    name: S? = json.read(
      raw.name?.text() else "null",
      part => S.get_from(edit part, depth),
    ) catch _ {
      none
    }

    TableSeries {
      name: try input.read_or_unfit(name, "has a name of the wrong type"),
      numbers: raw.numbers,
    }
  }

  // So that `json`'s rules for a name still apply, such as `encode_deep` for a type that nests.
  fn features() -> format.Features { S.features() }
}

// A name that's left out is none, as any other field would be. Reading the RawJson is where
// `stet add` finds its "1 call of `panic`", which README.md explains.
data RawSeries is Json { name: json.RawJson?, numbers: List<i128> }
