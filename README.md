# leaders

This is a Stet package for charts that have too many categories. It keeps the largest ones, the leaders, and folds the rest into a remainder. Every series gets the same categories in the same order and keeps its exact total, and the remainder can be opened as a chart of its own.

## Making a chart

Add the package to your project with `stet add PATH/TO/THIS/FOLDER charts/leaders`. Then give `summarize` your records, three functions that read a record's category, series and amount, and a limit.

```stet
import charts/leaders

data Sale { product: Text, shop: Text, units: Int }

fn main() {
  sales = [
    Sale { product: "tea", shop: "north", units: 25 },
    Sale { product: "tea", shop: "south", units: 25 },
    Sale { product: "coffee", shop: "south", units: 30 },
    Sale { product: "cocoa", shop: "north", units: 15 },
    Sale { product: "juice", shop: "north", units: 5 },
  ]

  chart = leaders.summarize(
    sales,
    category: sale => sale.product,
    series: sale => sale.shop,
    amount: sale => sale.units,
    limit: :count(2),
  )

  Console.print("{chart.categories}")
  for shop in chart.series {
    Console.print("{shop.name}: {shop.amounts} and {shop.remainder} more, of {shop.total}")
  }

  if chart.expand() is some(inner) { Console.print("The remainder holds {inner.categories}") }
}
```
```text
["tea", "coffee"]
north: [25, 0] and 20 more, of 45
south: [25, 30] and 0 more, of 55
The remainder holds ["cocoa", "juice"]
```

For a single series, pass `series: _ => ()`. A category or a series can be any value that could be a Map's key and that you could copy and keep, such as a Text, a number, a tuple or your own variant. Each of your functions is called once for each record. If one fails, `summarize` fails in the same way.

demo/main.stet is a longer program, which prints a table and opens every remainder.

## Choosing the categories

The `limit` says how many categories are shown, apart from the remainder. At least one is shown, if there are any.

| Limit | What it does |
|-|-|
| `:count(5)` | It shows five categories. |
| `:percent(80)` | It shows the fewest leaders that cover 80% of all the series together. |
| `:percent_of_each(80)` | It shows the fewest leaders that cover 80% of every series, counting amounts without their signs. |
| `:percent_with_ceiling(80, at_most: 8)`, `:percent_of_each_with_ceiling(80, at_most: 8)` | These go by the same shares, but stop at eight categories if that comes first. |

`rank_by` says which categories lead. They're listed in that order, and a tie goes to the one that comes first in the records.

| Ranking | What it does |
|-|-|
| `:total` | It ranks categories by their sum over all the series. This is the default. |
| `:best_showing` | It ranks them by their largest amount in any one series, and then by their total. |
| `:best_share` | It ranks them by their largest share of any one series, and then by their total, with its sign. Shares are compared exactly. |

To keep some categories in view, pass `required: ["juice"]`. They're always shown, in their place in the ranking, and with zeros if they have no records. They count toward the limit and its ceiling, and are all shown even if that goes over it.

A count or a ceiling is at least 1. A share is above 0 and at most 100, with up to two decimal places. To check a limit that a user typed, call `leaders.Count.of(n)` or `leaders.Percent.of(try leaders.Hundredths.read(text))`, which give none for anything else.

## Reading a chart

- `categories` lists the categories to show, and `folded` lists those in the remainder. Both are in rank order.
- `series` lists each series in the order first seen. A series has its `name`, its `amounts` (one for each of `categories`), its `remainder` and its `total`.
- `has_remainder()` says whether anything was folded. Ask this, since folded amounts can add up to zero.

In a chart, the remainder is a field and has no name, so it can't clash with a real category called "Other". Sums are `i128`s, which no list of records is long enough to overflow. `Int.of(sum)` or `F64(sum)` converts one.

`expand()` opens the remainder as a chart with the same series, or gives none if nothing was folded. It keeps the limit and the ranking, unless you pass `limit` or `rank_by`. A ceiling is part of its limit, so it goes if you pass another. You can pass `required` too, which only applies to categories in the remainder. Sizes and shares are worked out afresh from just the folded categories, so their order may differ from that of `folded`.

## A table to draw

`to_table` gives what drawing libraries and spreadsheets take: a list of labels and, for each series, a list of numbers of the same length. You pass it a function that labels a category.

```stet
import charts/leaders

data Order { year: Int, region: Text, units: Int }

fn main() {
  orders = [
    Order { year: 2025, region: "north", units: 7 },
    Order { year: 2026, region: "north", units: 5 },
    Order { year: 2027, region: "north", units: 1 },
    Order { year: 2025, region: "south", units: 4 },
    Order { year: 2024, region: "south", units: -2 },
  ]

  chart = leaders.summarize(
    orders,
    category: order => order.year,
    series: order => order.region,
    amount: order => order.units,
    limit: :count(2),
  )

  sheet = chart.to_table(year => "FY{year}", remainder_label: "Other years")
  Console.print("{sheet.labels}")
  for region in sheet.series { Console.print("{region.name}: {region.numbers}") }
}
```
```text
["FY2025", "FY2026", "Other years"]
north: [7, 5, 1]
south: [4, 0, -2]
```

The remainder comes last, and is there whenever anything was folded, even if it comes to zero. Its label is "Other" unless you pass `remainder_label`. The numbers are exact `i128`s. The chart isn't changed, and an opened remainder gives its table in the same way.

With no remainder, your function is called once for each shown category. With one, it's called once for every category of the first chart, starting with those shown here. If it fails for any, `to_table` fails in the same way.

## Sending a table to a page

`json.encode` writes a table, by itself or inside a record of your own, whenever the series' names can be written as JSON. If their type contains itself, use `json.encode_deep`, as for any such value.

```stet
import charts/leaders
import json

fn main() {
  visits: List<(Text, Int)> = [("Chrome", 60), ("Other", 20), ("Safari", 10)]
  chart = leaders.summarize(
    visits,
    category: visit => visit.0,
    series: _ => 2027,
    amount: visit => visit.1,
    limit: :count(1),
  )

  Console.print(json.encode(chart.to_table(browser => browser)))
}
```
```text
{"labels":["Chrome","Other (remainder)"],"series":[{"name":2027,"numbers":[60,30]}]}
```

The numbers have no quotes, and keep their signs and every digit. **A browser rounds numbers beyond 2^53** (9,007,199,254,740,992), of either sign, as it parses them.

Write the table or one of its series, and not a bare `numbers` list. That's just a list of `i128`s, which `json` puts in quotes.

## Negative amounts, and series of different scales

Amounts may be negative, and by total or best showing they then rank below zero. By best showing, a category with no records in a series counts as zero there, which beats any negative amount. `:percent` leaves out a category whose total is negative, so even 100% folds trailing categories whose totals are zero or negative.

So by total, a series of costs shows its smallest items, and a large series decides the whole chart. For such charts, use `:best_share` and `:percent_of_each`, which go by sizes instead. They're best used together, since no leader is skipped, and by total it may take many categories to reach a small series' favorite.

A category's size in a series is its summed amount there, without the sign. A series' `size` is the sum of its categories' sizes, shown or folded, and its `shown_size` is the sum of the shown ones. A category's share is its part of `size`. If a series' size is zero, every share of it is zero, and it always counts as covered. 100% of each series only folds categories whose size is zero in every series. Amounts, remainders and totals keep their signs.

```stet
import charts/leaders

data Entry { item: Text, account: Text, amount: Int }

fn main() {
  entries = [
    Entry { item: "tea", account: "US", amount: 9000 },
    Entry { item: "coffee", account: "US", amount: 1000 },
    Entry { item: "kiwis", account: "NZ", amount: 50 },
    Entry { item: "tea", account: "NZ", amount: 10 },
    Entry { item: "rent", account: "Costs", amount: -700 },
    Entry { item: "wages", account: "Costs", amount: -300 },
  ]

  chart = leaders.summarize(
    entries,
    category: entry => entry.item,
    series: entry => entry.account,
    amount: entry => entry.amount,
    limit: :percent_of_each_with_ceiling(80, at_most: 3),
    rank_by: :best_share,
  )

  Console.print("{chart.categories}")
  for line in chart.series {
    percent = if line.size == 0 { 100 } else { line.shown_size * 100 / line.size }
    Console.print("{line.amounts} shows {percent}% of {line.name}")
  }
}
```
```text
["tea", "kiwis", "rent"]
[9000, 0, 0] shows 90% of US
[10, 50, 0] shows 100% of NZ
[0, 0, -700] shows 70% of Costs
```

The ceiling left the costs short of 80%. Without it, the wages would be shown too.

## Labels that clash

No two labels in a table are the same. If you give several shown categories one label, the first keeps it, and the later ones are numbered, as in "Smith", "Smith (2)". Each gets the lowest number from 2 up that makes a label which you gave no shown category, and which no earlier one has taken. These are compared exactly, so "mW" and "MW" stay as they are.

The remainder's label gets " (remainder)" added to it until it's unlike every other label in the table, and unlike the label of every category in the chart as it was first made, whether that's shown here, folded or shown at any level above. So if there's a real category "Other", every remainder is "Other (remainder)".

For this, two labels are alike if they differ only in case, in any alphabet, or in white space at either end. So "OTHER" and "Other " count as "Other", though no label is trimmed or has its case changed. No other likeness is caught, such as a missing accent, an accent typed as a separate character, an invisible character or a look-alike letter from another alphabet.

## What it costs

No chart is refused for being too large, so mind these costs.
- **`summarize`** takes about 0.1 s for two million records in 60 categories, and about 1 s for a million in over 400,000 categories, by any ranking and limit.
- **`expand`** copies the shown categories and the remainder, and ranks the remainder again. So opening 40,000 categories ten at a time takes about 7 to 25 s, depending on the machine and the amounts. Varied amounts take over twice as long as equal ones, and twice as many categories take four times as long. To list a long tail, open it once with a large limit.
- **`to_table`** labels the whole first chart if there's a remainder, however few categories it shows and however deep it is. That takes up to about 1 s for a million categories, plus the time in your function. If your function is slow, look the labels up once and keep them in a Map.
- **Memory** goes to a 16-byte number for each shown category in each series, and a table holds them again. So with very many of both, give a share a ceiling: covering each of 100,000 series could take 100,000 categories, and 160 GB.

## What's proved

These hold for any records, limit, ranking and required categories, in a chart and in its opened remainders at any depth. An opened remainder answers for just the categories that were folded into it.
- **The numbers are right.** Each series appears once, in the order first seen, with one amount for each shown category. Its amounts, remainder and sizes are those of your records, and the amounts and the remainder add up to its exact total.
- **No category is lost or made up.** Each is either shown or folded, just once, and a required one is shown.
- **You get the leaders,** in rank order and with ties broken as described. No folded category ranks above a shown one, unless you required that one.
- **You get as many as your limit asks for.** Leaders are added until the count, the share or the ceiling is reached, or none are left, and no further. A share of all the series together only counts totals above zero, so even 100% can fold a large loss.
- **Opening a remainder gives just what was folded,** and always shows some of it, so the remainders come to an end.
- **A table has the chart's numbers,** in its order and one for each label, with the remainder last if anything was folded.
- **No two labels are the same,** and the remainder's is unlike every other, and unlike that of every category in the first chart. A label is the one that you gave, unless it clashes.

The proofs have these limits.
- They're for categories of Text and series of Int. Those about charts, but not tables, also cover series of Text.
- They take your category, series and amount functions to read a record's fields and never fail. Your label function may give any text for a category, or fail.
- They cover calls that return. Overflow in a sum is checked at run time.
- In them, "alike" means equal after the `unicode` package's trimming and case folding, by the default rules or the Turkish ones.

The claims are on `summarize`, `Chart`, `expand` and `to_table` in leaders.stet. proved.stet says the main rules again from a reader's side, straight from the records.

## What's only tested

- Each of your functions is called once for each record, or for each category that needs a label, and a failure in one is passed on.
- The default ranking is `:total`, and a count or a share outside its range is refused.
- The remainder's label is "Other" by default, and gets " (remainder)" if it's taken. A repeated label gets the lowest free number, and 100,000 repeats are numbered within a few seconds.
- The trimming and folding make every character like its other cases, ignore every kind of white space, and catch no other likeness.
- A table's JSON says just what the table does, for generated tables with four types of name.
- A category or a series can be of another type, in a few examples.
- Calls return without a panic. Every level of a chart, with its table, is compared with a plain model for up to 100 Int categories in 40 series. A chart and its first remainder are also checked for up to two million records, 400,000 categories or 100,000 series.
- The examples above print what's shown.

## What `stet add` reports

`stet add` says that the package has "1 call of `panic`", though its source has none. The call is in code that Stet supplies for reading a table back from JSON, where a series' name is first taken as a `json.RawJson`. It does no harm: a program that reads a table is still proved under `must not panic`, which test/add.sh checks.

It also counts guards and loops that it hasn't proved. The guards are mostly overflow checks on the sums. Both loops look for a free label: the one for the remainder's is proved to end by a claim, and the one for a repeat's number is only tested.

To work on the package itself, start with AGENTS.md, which says where its code and tests are.
