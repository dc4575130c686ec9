# leaders

A Stet package for charts that have too many categories. It keeps the largest ones and folds the rest into a remainder. Every series gets the same categories in the same order and keeps its exact total, and the remainder can be opened as a chart of its own.

Add it to your project with `stet add PATH/TO/THIS/FOLDER charts/leaders`.

```stet
import charts/leaders

data Sale { product: Text, shop: Text, units: Int }

fn main() {
  sales = [
    Sale { product: "tea", shop: "north", units: 25 },
    Sale { product: "tea", shop: "south", units: 25 },
    Sale { product: "coffee", shop: "south", units: 30 },
    Sale { product: "cocoa", shop: "north", units: 15 },
    Sale { product: "juice", shop: "north", units: 5 },
  ]

  chart = leaders.summarize(
    sales,
    category: sale => sale.product,
    series: sale => sale.shop,
    amount: sale => sale.units,
    limit: :count(2),
  )

  Console.print("{chart.categories}")
  for shop in chart.series {
    Console.print("{shop.name}: {shop.amounts} and {shop.remainder} more, of {shop.total}")
  }

  if chart.expand() is some(inner) { Console.print("The remainder holds {inner.categories}") }
}
```
```text
["tea", "coffee"]
north: [25, 0] and 20 more, of 45
south: [25, 30] and 0 more, of 55
The remainder holds ["cocoa", "juice"]
```

demo/main.stet is a longer program, which prints a table and opens every remainder.

## A table to draw

`to_table` gives what drawing libraries and spreadsheets take: a list of labels and, for each series, a list of numbers of the same length.

```stet
import charts/leaders

data Order { year: Int, region: Text, units: Int }

fn main() {
  orders = [
    Order { year: 2025, region: "north", units: 7 },
    Order { year: 2026, region: "north", units: 5 },
    Order { year: 2027, region: "north", units: 1 },
    Order { year: 2025, region: "south", units: 4 },
    Order { year: 2024, region: "south", units: -2 },
  ]

  chart = leaders.summarize(
    orders,
    category: order => order.year,
    series: order => order.region,
    amount: order => order.units,
    limit: :count(2),
  )

  sheet = chart.to_table(year => "FY{year}", remainder_label: "Other years")
  Console.print("{sheet.labels}")
  for region in sheet.series { Console.print("{region.name}: {region.numbers}") }
}
```
```text
["FY2025", "FY2026", "Other years"]
north: [7, 5, 1]
south: [4, 0, -2]
```

The remainder comes last, and is there whenever anything was folded, even if it comes to zero. The numbers are exact `i128`s. An opened remainder gives its table in the same way.

No two labels in a table are the same. If you give several shown categories one label, the first keeps it, and the later ones are numbered, as in "Smith", "Smith (2)". Each gets the lowest number from 2 up that makes a label which you gave no shown category, and which no earlier one has taken. These are compared exactly, so "mW" and "MW" stay as they are.

The remainder's label is "Other" unless you pass `remainder_label`. " (remainder)" is added to it until it's unlike the label of every category in the chart as it was first made, whether that's shown here, folded or shown at any level above, and unlike every other label in the table. So if there's a real category "Other", every remainder is "Other (remainder)".

Two labels are alike if they differ only in case, in any alphabet, or in white space at either end. So "OTHER" and "Other " count as "Other", though no label is trimmed or has its case changed. No other likeness is caught, such as a missing accent, an accent typed as a separate character, an invisible character or a look-alike letter from another alphabet.

With no remainder, your function is called once for each shown category. With one, it's called once for every category of the first chart, starting with those shown here. If it fails for any, `to_table` fails in the same way. So a table with a remainder costs as much as labeling the whole first chart, however few it shows and however deep it is: up to about 1 s for a million categories, plus the time in your function. If your function is slow, look the labels up once and keep them in a Map.

## Sending a table to a page

`json.encode` writes a table, by itself or inside a record of your own, whenever the series' names can be written as JSON. If their type contains itself, use `json.encode_deep`, as for any such value.

```stet
import charts/leaders
import json

fn main() {
  visits: List<(Text, Int)> = [("Chrome", 60), ("Other", 20), ("Safari", 10)]
  chart = leaders.summarize(
    visits,
    category: visit => visit.0,
    series: _ => 2027,
    amount: visit => visit.1,
    limit: :count(1),
  )

  Console.print(json.encode(chart.to_table(browser => browser)))
}
```
```text
{"labels":["Chrome","Other (remainder)"],"series":[{"name":2027,"numbers":[60,30]}]}
```

The numbers have no quotes, and keep their signs and every digit. **A browser rounds numbers beyond 2^53** (9,007,199,254,740,992), of either sign, as it parses them.

Write the table or one of its series, and not a bare `numbers` list. That's just a list of `i128`s, which `json` puts in quotes.

## Choosing the categories

A category or a series can be any value that could be a Map's key and that you could copy and keep, such as a Text, a number, a tuple or your own variant. For a single series, pass `series: _ => ()`. Each of your functions is called once for each record. If one fails, `summarize` fails in the same way.

| Argument | What it asks for |
|-|-|
| `limit: :count(5)` | Five categories, apart from the remainder. The count is at least 1. |
| `limit: :percent(80)` | The fewest leaders that cover 80% of all the series together, and at least one. The share is above 0 and at most 100, with up to two decimal places. |
| `limit: :percent_of_each(80)` | The fewest leaders that cover 80% of every series' size, and at least one. It's best paired with `:best_share`, since no leader is skipped, and by total it may take many categories to reach a small series' favorite. |
| `limit: :percent_with_ceiling(80, at_most: 8)`, `limit: :percent_of_each_with_ceiling(80, at_most: 8)` | Either share, but leaders also stop at eight categories if that comes first. The ceiling is at least 1. |
| `rank_by: :total` | Leaders by their sum over all the series. This is the default. |
| `rank_by: :best_showing` | Leaders by their largest amount in any one series, and then by their total. A category with no records in a series counts as zero there. That beats any negative amount, so costs are better ranked by `:best_share`. |
| `rank_by: :best_share` | Leaders by their largest share of any one series, and then by their total, with its sign. Shares are compared exactly. |
| `required: ["juice"]` | These are always shown, with zeros if they have no records. They count toward the limit and its ceiling, and are all shown even if that goes over it. |

Categories are listed in rank order, whether they're required or not. A tie goes to the one that comes first in the records. Amounts may be negative, and by total or best showing they then rank below zero. A category whose total is negative is left out when a share of all the series together is worked out, so even 100% folds trailing categories whose totals are zero or negative. 100% of each series only folds those whose size is zero in every series.

To check a limit that a user typed, call `leaders.Count.of(n)` or `leaders.Percent.of(try leaders.Hundredths.read(text))`. Each is none if it's out of range, and a share is also none if it needs more than two decimal places.

## Series of different scales or signs

By total, a large series decides the whole chart, and a series of costs shows its smallest items. `:best_share` and `:percent_of_each` go by sizes instead.

A category's size in a series is its summed amount there, without the sign. A series' size is the sum of its categories' sizes, shown or folded, and a category's share is its part of that. If a series' size is zero, every share of it is zero, and it always counts as covered. Amounts, remainders and totals keep their signs.

```stet
import charts/leaders

data Entry { item: Text, account: Text, amount: Int }

fn main() {
  entries = [
    Entry { item: "tea", account: "US", amount: 9000 },
    Entry { item: "coffee", account: "US", amount: 1000 },
    Entry { item: "kiwis", account: "NZ", amount: 50 },
    Entry { item: "tea", account: "NZ", amount: 10 },
    Entry { item: "rent", account: "Costs", amount: -700 },
    Entry { item: "wages", account: "Costs", amount: -300 },
  ]

  chart = leaders.summarize(
    entries,
    category: entry => entry.item,
    series: entry => entry.account,
    amount: entry => entry.amount,
    limit: :percent_of_each_with_ceiling(80, at_most: 3),
    rank_by: :best_share,
  )

  Console.print("{chart.categories}")
  for line in chart.series {
    percent = if line.size == 0 { 100 } else { line.shown_size * 100 / line.size }
    Console.print("{line.amounts} shows {percent}% of {line.name}")
  }
}
```
```text
["tea", "kiwis", "rent"]
[9000, 0, 0] shows 90% of US
[10, 50, 0] shows 100% of NZ
[0, 0, -700] shows 70% of Costs
```

The ceiling left the costs short of 80%. Without it, the wages would be shown too.

## Reading a chart

| Field or call | What it gives |
|-|-|
| `categories` | The categories to show. |
| `series` | Each series, in the order first seen, with its `name`, its `amounts` (one for each of `categories`), its `remainder` and its `total`. It also has its `size`, and `shown_size`, which is the sum of its shown sizes. |
| `folded` | The categories in the remainder, in rank order. |
| `has_remainder()` | Whether anything was folded. Ask this, since folded amounts can add up to zero. |
| `to_table(label)` | A `Table` with `labels` and `series`. Each of those series has its `name` and its `numbers`. The chart isn't changed. |
| `expand()` | The remainder as a chart with the same series, or none if nothing was folded. It keeps the limit and the ranking, unless you pass `limit` or `rank_by`. A ceiling is part of its limit, so it goes if you pass another. Sizes and shares are worked out afresh from just the folded categories, so their order may differ from that of `folded`. You can pass `required` too, which only applies to categories in the remainder. |

In a chart, the remainder is a field and has no name, so it can't clash with a real category called "Other". Sums are `i128`s, which no list of records is long enough to overflow. `Int.of(sum)` or `F64(sum)` converts one.

No chart is refused for being too large. Two million records in 60 categories take about 0.1 s, and a million in over 400,000 categories about 1 s, by any ranking and limit. A chart holds a 16-byte number for each shown category in each series, and its table holds them again. So with very many of both, give a share a ceiling: covering each of 100,000 series could take 100,000 categories, and 160 GB. Each `expand` copies the shown categories and the remainder, and ranks the remainder again, so opening 40,000 categories ten at a time takes about 10 s, and twice as many take four times as long. To list a long tail, open it once with a large limit.

## What's proved

For any records, limit, ranking and required categories:
- Each series that has a record appears once, in the order first seen. Its total is the sum of its records, and its amounts and remainder add up to that.
- Each series has one amount for each shown category, and that's the sum of the matching records, or zero. Its remainder is the sum over the folded categories.
- Each series' `size` and `shown_size` are those of your records.
- Every category that has a record or is required is either shown or folded, just once, and there are no others. A required one is shown. `has_remainder` says whether any was folded.
- You get the leaders, by the ranking that you asked for. No folded category ranks above a shown one, unless you required that one, and both lists are in rank order. The totals, best showings and exact shares that decide this are those of your records. A tie goes to the higher total, and then to the category that was seen first.
- You get as many as your limit asks for, and at least one if there are any. Leaders are added until the count, the share or the ceiling is reached, or none are left, and no further. Only required categories take a chart over its count or its ceiling.
- Reaching a share of each series means that every series is covered that far. Reaching a share of all the series together counts only the categories whose totals are above zero, so even 100% can fold a large loss.
- Opening a remainder gives just the folded categories with the amounts that were folded, and each series' total is its remainder. It always shows at least one, so the remainders come to an end.
- An opened remainder shows its own leaders in the same way, at any depth, by the limit and ranking that you pass or that it keeps. Its sizes and shares are those of just the folded categories.
- In the table of any chart or opened remainder, every series has just one number for each label, and they add up to its total. The categories, the series and the amounts are the chart's, in its order. The remainder comes last if anything was folded, and is left out otherwise.
- No two labels in a table are the same. A shown category has the label that you gave it, unless an earlier one was given that too. Then it has a number after it, and isn't a label that you gave any shown category.
- In a table at any depth, the remainder's label is unlike the table's others, and unlike that of every category that has a record or was required in the first chart. It's the one that you asked for, unless that's like one of those. In these proofs, "alike" means equal after the `unicode` package's trimming and case folding, by the default rules or the Turkish ones.

The claims are on `Chart`, `summarize`, `expand` and `to_table` in leaders.stet. proved.stet also says the main rules from a reader's side, straight from the records.

The proofs are for categories of Text and series of Int. Those about charts, but not tables, also cover series of Text. They take your category, series and amount functions to read a record's fields and never fail. Your label function may give any text for a category, or fail. The proofs cover calls that return, and overflow in a sum is checked at run time.

Only tested:
- That each of your functions is called once for each record, or for each category that needs a label, and that a failure in one is passed on.
- That the remainder's label is "Other" by default, and what's added to it if it's taken.
- That this trimming and folding make every character like its other cases, ignore every kind of white space, and catch no other likeness.
- That a repeated label gets the lowest free number, and that 100,000 repeats are numbered within a few seconds.
- That a table's JSON says just what the table does, which drawn tables with four types of name try.
- That the default ranking is `:total`, and that a count or a share outside its range is refused.
- That a category or a series can be of another type, which a few examples try.
- That calls return without a panic. Every level of a chart, with its table, is compared with a plain model for up to 100 Int categories in 40 series. test/large.stet checks the leaders, every amount and the table of a chart and its first remainder, for up to two million records, 400,000 categories or 100,000 series.
- That the examples above print what's shown, which test/readme.sh checks.
