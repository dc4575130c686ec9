// This file is only here for its proofs. A function that takes closures is proved for those that it
// is given, so this gives `summarize` some that can return anything, with any other arguments.

import ./leaders { Chart, Limit, Ranking }

pub data Record { category: Text, series: Int, amount: Int }

pub fn summarize_any(
  records: [Record],
  limit: Limit,
  rank_by: Ranking,
  required: [Text],
) -> Chart<Text, Int> {
  // The harm to rule out: a reader who adds up one series of the chart gets the wrong answer.
  claim every line in result.series {
    line.amounts.sum() + line.remainder
      == records.filter(record => record.series == line.name).sum(record => record.amount)
  }

  claim every category in result.folded { not required.has(category) }

  leaders.summarize(
    records,
    record => record.category,
    record => record.series,
    record => record.amount,
    limit,
    rank_by,
    required,
  )
}
