# Reviews

## 2027-01-07, at f2d3be1
No bug found.

### What I tried
All of it was from separate programs that took the package by `stet add`.
- 20,000 random sets of records, against a model of my own that uses exact fractions. That made 42,399 charts and opened remainders, each with its table, and all agreed, in a release build too. They had every limit and ranking, changed or kept on opening, with many ties, zeros, losses, the largest and smallest Ints, no records, and required categories that were repeated, absent or already shown. Names included "Other", "Other (remainder)", empty text and other scripts.
- Twenty other types as both category and series, such as lists, optionals, Decimals, times, refined types and recursive variants.
- Functions that fail with different types in one call, and typed limits such as "0.001", "100.01", "1e2" and one that overflows.
- A million categories that all tie, a million series, 500,000 required categories, and huge amounts with nearly equal shares. No call took over 1.5 s. Opening 40,000 categories ten at a time took 5 s.

### For the owner to decide
README.md or NOTES.md allows each of these, so none is counted as a bug.
1. **A table's remainder can still be taken for a real category.** With a 9, Other 4 and c 3, a count of 1 gives the labels a, Other and the numbers [9, 7]. A reader who knows the real "Other" sees 7 for it, though it has 4. And shown categories "other" or "Other " (with a space) are drawn beside a remainder "Other", since labels are compared exactly. SPEC.md says that the remainder can never be confused with a real category. The first case is an open question in NOTES.md.
2. **Two shown categories can have the same label.** If two people are both labeled "Smith", the labels are Smith, Smith, Other, with no warning. A drawing library that goes by label may merge them or drop one.

I also tried two gaps that the owner has already settled, and they're as described. `:percent(100)` of a 9 and b -1000 folds b. With 10,000 series that each have their own category, `:percent_of_each(80)` shows them all, and the chart and its table took 5 s and 3 GB.

## 2027-01-07, at 56c9025
No bug found. This review looked where the one above didn't.

### What I tried
All of it was from separate programs that took the package by `stet add`.
- Other builds. 25,020 sets of records went through release builds for JavaScript, WebAssembly and Python, and all agreed with a new exact model. They had:
  - shares as close as two fractions can be, in series of up to 2^67
  - all 9,510 percentages that are 5 or more or a multiple of 0.5, each met exactly and missed by one unit
  - the same chart opened several times in different ways, and read again afterwards
  - names such as `__proto__`, "10", and text with a NUL or a byte-order mark.
- In JavaScript and WebAssembly, keys that could be mistaken for each other, such as nested optionals, tuples of text with commas, and neighbors above 2^53. Inputs of README.md's largest sizes took under 3 s there.
- 200 tasks opening one chart at once, with label functions that wait. A label function that opens the chart that it's labeling, and a remainder's label borrowed from that chart.
- 60,000 rounds of calls, most with a function that fails partway. Memory stayed under 14 MB.
- 400,000 keys chosen to hash badly, and amounts in orders that slow some sorts. No call took over 1.2 s.
- An importer's release, which proved two claims of its own from the package's, and `stet prove deps`. An importer's attempts to change or forge a chart don't compile.

### For the owner to decide
README.md or NOTES.md allows each of these, so none is counted as a bug. The two above still stand.
1. **The table isn't ready to send as JSON.** `json.encode` of a `Table` doesn't compile. Encoding a series' numbers does, but they're `i128`s, so 5 and 4 come out as the strings `["5","4"]`. A page that adds them would get "54". The caller has to convert each with `Int.of` first, and README.md doesn't mention JSON.
2. **By best showing, a cost can lead because it's missing from a series.** X has fee -1 and rent -900, and a count of 1 shows fee. Add fee -1 in Y, and it shows rent, whose best showing is now the zero that it has in Y. So one small record can turn the order of costs around. `:best_share` is the ranking meant for costs.
