// The lemmas for proved.stet. They carry the package's claims, which are in a chart's own terms,
// over to the definitions there, which are in terms of the records.

part of proved

import ../tally { magnitude }

// Whether the numbers that a chart's categories are ranked by are those of the records.
spec fn is_scored_by(chart: Chart<Text, Int>, records: [Record]) -> Bool {
  names = chart.series.map(line => line.name)
  every c in chart.categories + chart.folded {
    chart.total_of(c) == total(records, c)
      and every s: Int { chart.amount_of(c, s) == cell(records, c, s) }
      and every s in names { cell(records, c, s) <= chart.best_showing_of(c) }
      and (names.is_empty() or any s in names { cell(records, c, s) == chart.best_showing_of(c) })
  }
}

// A chart that follows its ranking folds nothing bigger than a leader.
proof fn ranking_hides_no_leader(
  chart: Chart<Text, Int>,
  records: [Record],
  rank_by: Ranking,
  required: [Text],
) {
  require is_scored_by(chart, records) and chart.follows_ranking(rank_by, required)
  claim hides_no_leader(chart, records, rank_by, required)

  prove every shown in chart.categories {
    every hidden in chart.folded {
      required.has(shown) or match rank_by {
        :total => chart.total_of(hidden) <= chart.total_of(shown)
        :best_showing => chart.best_showing_of(hidden) <= chart.best_showing_of(shown)
        :best_share => true
      }
    }
  }

  prove every shown in chart.categories {
    every hidden in chart.folded {
      if rank_by == :best_share and not required.has(shown) {
        has_no_better_share(chart, records, hidden, shown)
      }
    }
  } by {
    shares_by_records(chart, records, hidden, shown)
  }
}

// Shares compare in the same way by the chart's amounts and by the records.
proof fn shares_by_records(chart: Chart<Text, Int>, records: [Record], hidden: Text, shown: Text) {
  claim if is_scored_by(chart, records)
      and chart.folded.has(hidden)
      and chart.categories.has(shown)
      and not chart.has_better_share(hidden, shown) {
    has_no_better_share(chart, records, hidden, shown)
  }

  if is_scored_by(chart, records) and chart.folded.has(hidden) and chart.categories.has(shown) {
    prove every s: Int {
      magnitude(chart.amount_of(hidden, s)) == size(records, hidden, s)
    }

    prove every s: Int {
      magnitude(chart.amount_of(shown, s)) == size(records, shown, s)
    }
  }
}

// A chart that fits its limit has neither too few categories nor too many.
proof fn fitting_is_full_and_uncrowded(
  chart: Chart<Text, Int>,
  records: [Record],
  limit: Limit,
  required: [Text],
) {
  require is_scored_by(chart, records) and chart.fits_limit(limit, required)
  claim is_full(chart, records, limit)
  claim if required.is_empty() { is_uncrowded(chart, limit) }

  all = chart.categories + chart.folded
  sum_same(chart.categories, c => max(chart.total_of(c), 0), c => max(total(records, c), 0))
  sum_same(all, c => max(chart.total_of(c), 0), c => max(total(records, c), 0))

  // With none required, the chart would have fallen short without its last category.
  if required.is_empty() and chart.categories.last() is some(last) { prove not required.has(last) }
}

// A chart that fits a share of each series shows no leader that it could do without.
proof fn fitting_is_lean(
  chart: Chart<Text, Int>,
  records: [Record],
  limit: Limit,
  required: [Text],
) {
  require is_scored_by(chart, records) and chart.fits_limit(limit, required)
  claim is_lean(chart, records, limit, required)

  prove every at in 0..chart.categories.size {
    every line in chart.series {
      chart.size_of(stopped_at(chart, at, required), line.name)
        == sizes(records, stopped_at(chart, at, required), line.name)
    }
  } by {
    sizes_by_records(chart, records, stopped_at(chart, at, required), line.name)
  }

  if limit is :percent_of_each(share) | :percent_of_each_with_ceiling(share, _) {
    prove every at, leader in chart.categories {
      required.has(leader)
        or stopped_at(chart, at, required).is_empty()
        or not chart.covers_each(stopped_at(chart, at, required), share)
    }
  }
}

// The sizes that a chart reports are those of the records.
proof fn sizes_are_true(chart: Chart<Text, Int>, records: [Record]) {
  require is_scored_by(chart, records)
  claim has_true_sizes(chart, records)

  prove every line in chart.series {
    line.shown_size == sizes(records, chart.categories, line.name)
      and line.size == sizes(records, chart.categories + chart.folded, line.name)
  } by {
    sizes_by_records(chart, records, chart.categories + chart.folded, line.name)
  }
}

// Any of a chart's categories have the same sizes by its amounts and by the records.
proof fn sizes_by_records(
  chart: Chart<Text, Int>,
  records: [Record],
  categories: [Text],
  series: Int,
) {
  require is_scored_by(chart, records)
  require every c in categories { (chart.categories + chart.folded).has(c) }
  claim chart.size_of(categories, series) == sizes(records, categories, series)

  prove every c in categories { chart.amount_of(c, series) == cell(records, c, series) }
}
