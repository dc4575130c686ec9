# Reviews

## 2027-01-07, at f2d3be1
No bug found.

### What I tried
All of it was from separate programs that took the package by `stet add`.
- 20,000 random sets of records, against a model of my own that uses exact fractions. That made 42,399 charts and opened remainders, each with its table, and all agreed, in a release build too. They had every limit and ranking, changed or kept on opening, with many ties, zeros, losses, the largest and smallest Ints, no records, and required categories that were repeated, absent or already shown. Names included "Other", "Other (remainder)", empty text and other scripts.
- Twenty other types as both category and series, such as lists, optionals, Decimals, times, refined types and recursive variants.
- Functions that fail with different types in one call, and typed limits such as "0.001", "100.01", "1e2" and one that overflows.
- A million categories that all tie, a million series, 500,000 required categories, and huge amounts with nearly equal shares. No call took over 1.5 s. Opening 40,000 categories ten at a time took 5 s.

### For the owner to decide
README.md or NOTES.md allows each of these, so none is counted as a bug.
1. **A table's remainder can still be taken for a real category.** With a 9, Other 4 and c 3, a count of 1 gives the labels a, Other and the numbers [9, 7]. A reader who knows the real "Other" sees 7 for it, though it has 4. And shown categories "other" or "Other " (with a space) are drawn beside a remainder "Other", since labels are compared exactly. SPEC.md says that the remainder can never be confused with a real category. The first case is an open question in NOTES.md.
2. **Two shown categories can have the same label.** If two people are both labeled "Smith", the labels are Smith, Smith, Other, with no warning. A drawing library that goes by label may merge them or drop one.

I also tried two gaps that the owner has already settled, and they're as described. `:percent(100)` of a 9 and b -1000 folds b. With 10,000 series that each have their own category, `:percent_of_each(80)` shows them all, and the chart and its table took 5 s and 3 GB.
