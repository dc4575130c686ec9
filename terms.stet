// The terms that the claims in leaders.stet are written in. None of them ever runs. A caller's own
// claims may use the public ones too.

part of leaders

// For claims: how much of a series' remainder comes from one category. This reads what the running
// chart keeps, so a claim on it says what `expand` will find there. It's zero for a shown category.
pub spec fn Chart.folded_amount(self, category: read C, series: read S) -> Int {
  @rest.amount(category, series)
}

// For claims: the amount in one series of a category that's shown or folded. This reads what the
// chart was chosen from, which only proofs keep, so a claim on it says what the ranking and the
// sizes went by. For a folded category it equals `folded_amount`, by the last claim on Chart.
pub spec fn Chart.amount_of(self, category: read C, series: read S) -> Int {
  @source.amount(category, series)
}

// For claims: the sum over all the series of a category that's shown or folded.
pub spec fn Chart.total_of(self, category: read C) -> Int { @source.category_total(category) }

// For claims: its largest amount in any one series.
pub spec fn Chart.best_showing_of(self, category: read C) -> Int { @source.best_showing(category) }

// For claims: whether it has a share of some series that's larger than all of another's.
pub spec fn Chart.has_better_share(self, category: read C, other: read C) -> Bool {
  claim result == any line in @series {
    every rival in @series {
      magnitude(@amount_of(category, line.name)) * max(rival.size, 1)
        > magnitude(@amount_of(other, rival.name)) * max(line.size, 1)
    }
  }

  prove @series.size == @source.totals.keys().size
  prove every at, line in @series {
    line.name == @source.totals.keys()[at] and max(line.size, 1) == @source.divisor(line.name)
  }

  prove every at, s in @source.totals.keys() {
    @series[at].name == s and max(@series[at].size, 1) == @source.divisor(s)
  }

  @source.has_better_share(category, other)
}

// For claims: the sum of some categories' sizes in a series.
pub spec fn Chart.size_of(self, categories: [C], series: read S) -> Int {
  @source.size_of(categories, series)
}

// For claims: whether their sizes reach a share of every series' size.
pub spec fn Chart.covers_each(self, categories: [C], share: Percent) -> Bool {
  claim result == every line in @series {
    everything: Percent = 100
    @size_of(categories, line.name) * everything.units >= line.size * share.units
  }

  prove every at, line in @series { line.name == @source.totals.keys()[at] }
  prove every at, s in @source.totals.keys() {
    @series[at].name == s and @series[at].size == @source.series_size(s)
  }

  leading.covers_each(@source, categories, share)
}

// For claims: a number that's lower for a category that was seen earlier.
pub spec fn Chart.arrival_of(self, category: read C) -> Int { @source.arrival(category) }

// For claims: both lists are in rank order, and no folded category ranks above a shown one that
// isn't required. The higher score ranks first, then the higher total, then the earlier arrival.
pub spec fn Chart.follows_ranking(self, rank_by: Ranking, required: [C]) -> Bool {
  leading.follows_ranking(@source, @categories, @folded, rank_by, required)
}

// For claims: the shown categories reach the limit unless nothing is folded, and would fall short
// if they stopped before any one that isn't required.
pub spec fn Chart.fits_limit(self, limit: Limit, required: [C]) -> Bool {
  leading.fits_limit(@source, @categories, @folded, limit, required)
}

// For claims: every category of the chart as it was first made, before any remainder was opened.
pub spec fn Chart.original_categories(self) -> [C] {
  @categories + @folded + @above.flat_map(level => level.value)
}

// For claims: the limit that `expand` keeps.
pub spec fn Chart.kept_limit(self) -> Limit { @limit }

// For claims: the ranking that `expand` keeps.
pub spec fn Chart.kept_ranking(self) -> Ranking { @rank_by }

// For claims: the items without their repeats, in the order that they first come.
pub spec fn first_seen<T: Exact + Equal>(items: [T]) -> [T] {
  last = items.last() else return []
  earlier = first_seen(items[..items.size - 1])
  if earlier.has(last) { earlier } else { earlier + [last] }
}

// For claims: the sum of the records that are in one category and one series.
spec fn cell_sum<R, C: Key + Copy + Owned, S: Key + Copy + Owned, E>(
  records: [R],
  category: fn(R) -> C fails E,
  series: fn(R) -> S fails E,
  amount: fn(R) -> Int fails E,
  c: read C,
  s: read S,
) -> Int {
  records.sum(r => if category(r) == c and series(r) == s { amount(r) } else { 0 })
}
