# Notes

## Open questions about the spec
- **Is a "best showing" an amount or a share?** It's taken as a category's largest amount in any one series. So a category that leads a small series can still lose to a minor one in a large series. With 900 and 100 in one series and 50 in another, a count of 2 folds all of the second series. Ranking by share of a series would show it.
- **What does a share limit cover?** It's taken as a share of all the series together, whichever way the categories are ranked. One series alone may be covered less, or not at all: on those same records, 95% folds all of the second series. The alternative is to cover the share in every series, which shows more categories.
- **May an amount be negative?** Yes, since real records have refunds. Categories are ranked by signed amount, so a large loss comes last, and not first. If costs are recorded as negative amounts, the smallest are shown and the largest are folded. A category with 1000 in one series and -1000 in another has a total of zero, and can be folded even at 100%. The alternative is to rank by size, whatever the sign.
- **Does a required category use up the limit?** Yes, so that a chart keeps its size. With a count of 1, requiring a category that has no records shows just its zeros, and folds all the data. The alternative is to show required categories on top of the limit.
- **Will anyone page through a very long remainder?** It's assumed not, since the spec speaks of sixty categories. Each level lists all of its `folded` categories, so the time to open every level grows with the square of their number. Avoiding that would mean turning `folded` from a field into a call.

## Rules that must always hold
1. Each series keeps its exact total: what's shown and the remainder add up to its records.
2. Every series has the same categories in the same order, each with its own amount, or zero.
3. The remainder is never confused with a real category, even one that's called "Other".
4. A category that I require is never folded.
5. I get the leaders: as many as my limit asks for, and none passed over for a smaller one that I didn't require.
6. Opening the remainder shows what was folded into it, with nothing lost or counted twice.

## Other rules
- For a best showing, a series in which a category has no records counts as zero, just as the chart shows it.
- A required category with no records loses ties to those that have some. Among themselves, such categories keep the order they were given in.
- The limit is kept even if that leaves just one category in the remainder.
- A share of 100% still folds trailing categories whose totals are zero or negative.
- In an opened remainder, a share is of that remainder and not of the first chart.
