# Notes

## Open questions about the spec
None.

## Rules that must always hold
1. Each series keeps its exact total: what's shown and the remainder add up to its records.
2. Every series has the same categories in the same order, each with its own amount, or zero.
3. The remainder is never confused with a real category, even one that's called "Other". In a table, it never has a label like that of a real category, shown or not, at any depth.
4. A category that I require is never folded.
5. I get the leaders: as many as my limit asks for, and none passed over for a smaller one that I didn't require.
6. Opening the remainder shows what was folded into it, with nothing lost or counted twice.
7. When I ask for a share of each series, every series is covered that far unless my ceiling was reached, with no more leaders than that takes. The sizes that it reports are those of my records.
8. In a table, every series has just one number for each label, and its numbers add up to its total.
9. No two labels in a table are the same.
10. A table's JSON says just what the table does.

These hold for every ranking, limit and ceiling, and in opened remainders too.

## Other rules
- A required category with no records loses ties to those that have some. Among themselves, such categories keep the order they were given in.
- The limit is kept even if that leaves just one category in the remainder.
- 100% of all the series together still folds trailing categories whose totals are zero or negative. 100% of each series only folds those whose size is zero in every series.
- No chart is refused for being too large.
- Case is ignored by Unicode's full case folding, so "ß" is like "SS" and "ss". Two labels are also alike if they match by Turkish rules, as "Diğer" and "DİĞER" do, but "ı" isn't like "i".
- Each table numbers its own repeated labels. So a Smith that was folded is plain "Smith" in the opened remainder, even if another was shown above, and "Smith (2)" may be a label that I gave a category which isn't shown here.
- In a table's JSON, a series' name is written as `json` writes that value, and a name of none is null. A table can be read back from JSON too, whether or not its numbers are in quotes.
