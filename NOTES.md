# Notes

## Open questions about the spec
None.

## Rules that must always hold
1. Each series keeps its exact total: what's shown and the remainder add up to its records.
2. Every series has the same categories in the same order, each with its own amount, or zero.
3. The remainder is never confused with a real category, even one that's called "Other".
4. A category that I require is never folded.
5. I get the leaders: as many as my limit asks for, and none passed over for a smaller one that I didn't require.
6. Opening the remainder shows what was folded into it, with nothing lost or counted twice.
7. When I ask for a share of each series, every series is covered that far unless my ceiling was reached, with no more leaders than that takes. The sizes that it reports are those of my records.

These hold for every ranking, limit and ceiling, and in opened remainders too.

## Other rules
- For a best showing, a series in which a category has no records counts as zero, just as the chart shows it.
- A required category with no records loses ties to those that have some. Among themselves, such categories keep the order they were given in.
- The limit is kept even if that leaves just one category in the remainder.
- 100% of all the series together still folds trailing categories whose totals are zero or negative. 100% of each series only folds those whose size is zero in every series.
- In an opened remainder, sizes and shares are worked out afresh from just the folded categories, so their order may differ from the one in which they were listed as folded.
- A category's size in a series is its summed amount there, without the sign. A series' size is the sum of those, shown or folded. A category's share of a series is its size over the series' size, or zero if that's zero.
- By best share, categories rank by their largest share of any one series, compared exactly. A tie goes to the higher total, with its sign, and then to the one seen first.
- A share of each series shows the required categories, and then leaders with none skipped, until the shown sizes reach that share of every series' size. It shows at least one category, and a series of size zero counts as covered.
- Either share may have a ceiling, from 1 up. Leaders stop at whichever is reached first. Required categories count toward the ceiling, and are all shown even if that goes over it.
- The ceiling is part of the limit. An opened remainder keeps it, unless another limit is passed.
- In every chart, each series gives its size and the sum of its shown sizes.
