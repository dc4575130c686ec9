# Notes

## Rules that must always hold
These hold for every ranking, limit and ceiling, and in opened remainders too.

1. Each series keeps its exact total. What's shown and the remainder add up to its records, and so do its numbers in a table, where it has just one for each label.
2. Every series has the same categories in the same order, each with its own amount, or zero. The sizes that it reports are those of my records.
3. The remainder is never confused with a real category, even one that's called "Other". In a table, no two labels are the same, and the remainder's is never like that of a real category, shown or not, at any depth.
4. A category that I require is never folded.
5. I get the leaders, and none is passed over for a smaller one that I didn't require. There are as many as my limit asks for, and no more than that takes. So when I ask for a share of each series, every series is covered that far unless my ceiling was reached.
6. Opening the remainder shows what was folded into it, with nothing lost or counted twice.
7. A table's JSON says just what the table does.

## Other rules
- A required category with no records loses ties to those that have some. Among themselves, such categories keep the order they were given in.
- The limit is kept even if that leaves just one category in the remainder.
- Case is ignored by Unicode's full case folding, so "ß" is like "SS" and "ss". Two labels are also alike if they match by Turkish rules, as "Diğer" and "DİĞER" do, but "ı" isn't like "i".
- Each table numbers its own repeated labels. So a Smith that was folded is plain "Smith" in the opened remainder, even if another was shown above, and "Smith (2)" may be a label that I gave a category which isn't shown here.
- In a table's JSON, a series' name is written as `json` writes that value, and a name of none is null. A table can be read back from JSON too, whether or not its numbers are in quotes.
