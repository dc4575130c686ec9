# Notes

## Open questions about the spec
- **Is a "best showing" an amount or a share?** It's taken as a category's largest amount in any one series. So a category that leads a small series can still lose to a minor one in a large series.
- **What does a share limit cover?** It's taken as a share of all the series together, whichever way the categories are ranked. One series alone may be covered less.
- **May an amount be negative?** Yes, since real records have refunds. Categories are ranked by signed amount, so a large loss comes last, and not first.

## Rules that must always hold
1. Each series keeps its exact total: what's shown and the remainder add up to its records.
2. Every series has the same categories in the same order, each with its own amount, or zero.
3. The remainder is never confused with a real category, even one that's called "Other".
4. A category that I require is never folded.
5. I get the leaders: as many as my limit asks for, and none passed over for a smaller one that I didn't require.
6. Opening the remainder shows what was folded into it, with nothing lost or counted twice.

## Other rules
- For a best showing, a series in which a category has no records counts as zero, just as the chart shows it.
- A required category with no records loses ties to those that have some. Among themselves, such categories keep the order they were given in.
- The limit is kept even if that leaves just one category in the remainder.
- A share of 100% still folds trailing categories whose totals are zero or negative.
- In an opened remainder, a share is of that remainder and not of the first chart.
