# Notes

## Open questions about the spec
- **Is a "best showing" an amount or a share?** It's taken as a category's largest amount in any one series. So a category that leads a small series can still lose to a minor one in a large series.
- **What does a share limit cover?** It's taken as a share of all the series together, whichever way the categories are ranked. One series alone may be covered less.
- **May an amount be negative?** Yes, since real records have refunds. Categories are ranked by signed amount, so a large loss comes last, and not first.

## Rules that must always hold
1. Each series keeps its exact total: what's shown and the remainder add up to its records.
2. Every series has the same categories in the same order, each with its own amount, or zero.
3. The remainder is never confused with a real category, even one that's called "Other".
4. A category that I require is never folded.
5. I get the leaders: as many as my limit asks for, and none passed over for a smaller one that I didn't require.
6. Opening the remainder shows what was folded into it, with nothing lost or counted twice.
