// The records, added up by category and series.

import ./fraction { Fraction }

// Sums are i128s, which no list of Ints is long enough to overflow.
pub type Tally<C: Key + Copy + Owned, S: Key + Copy + Owned> {
  pub readonly rows: Map<C, Row<S>>,
  // Each series' totals, in the order that the series were first seen.
  pub readonly totals: Map<S, Totals>,
}
  // A series' total is the sum of its amounts.
  claim every series: S {
    (@totals.get(series)?.amount else 0) == @rows.values().sum(row => row.amount(series))
  }

  // A series' size is the sum of its categories' sizes.
  claim every series: S {
    (@totals.get(series)?.size else 0) == @rows.values().sum(row => magnitude(row.amount(series)))
  }

  // A row only has amounts in series that have a total.
  claim every category: C {
    every series: S {
      if @rows.get(category) is some(row) and row.amounts.has(series) { @totals.has(series) }
    }
  }

// The sums of one series' amounts, with their signs and without.
pub data Totals { amount: i128 = 0, size: i128 = 0 }

// For claims: a number without its sign.
pub spec fn magnitude(number: Int) -> Int { max(number, -number) }

// One category's amounts. A series in which it has no records takes no room.
pub data Row<S: Key + Copy + Owned> {
  // How many other categories were seen before this one.
  arrival: Int,
  amounts: Map<S, i128>,
}

pub fn Row.amount(self, series: read S) -> i128 { @amounts.get(series) else 0 }

pub fn Row.total(self) -> i128 { @amounts.values().sum() }

// The largest amount in any one of the tally's series, where those that the row lacks count as
// zero.
pub fn Row.best_showing(self, series_count: Int) -> i128 {
  best = @amounts.values().max() else 0
  if @amounts.size < series_count { max(best, 0) } else { best }
}

pub fn Tally.new() -> Tally<C, S> {
  claim result.rows.is_empty() and result.totals.is_empty()

  Tally { rows: Map(), totals: Map() }
}

pub fn Tally.amount(self, category: read C, series: read S) -> i128 {
  if @rows.get(category) is some(row) { row.amount(series) } else { 0 }
}

pub fn Tally.total(self, series: read S) -> i128 { @totals.get(series)?.amount else 0 }

pub fn Tally.series_size(self, series: read S) -> i128 { @totals.get(series)?.size else 0 }

// For claims: the sum of some categories' sizes in a series.
pub spec fn Tally.size_of(self, categories: [C], series: read S) -> Int {
  categories.sum(c => magnitude(@amount(c, series)))
}

// For claims: a category's sum over all the series.
pub spec fn Tally.category_total(self, category: read C) -> Int {
  if @rows.get(category) is some(row) { row.amounts.values().sum() } else { 0 }
}

// For claims: a category's largest amount in any series, or zero if there are no series.
pub spec fn Tally.best_showing(self, category: read C) -> Int {
  claim every s in @totals.keys() { @amount(category, s) <= result }
  claim @totals.is_empty() or any s in @totals.keys() { @amount(category, s) == result }
  claim if @totals.is_empty() { result == 0 }

  @totals.keys().map(s => @amount(category, s)).max() else 0
}

// A row's largest share of any one series. A series of size zero has only zeros, and so is never
// divided by.
pub fn Tally.best_share(self, row: Row<S>) -> Fraction {
  claim result.numerator >= 0
  claim every s: S {
    magnitude(row.amount(s)) * result.denominator <= result.numerator * @divisor(s)
  }

  claim result.numerator == 0 or any s in row.amounts.keys() {
    result.numerator == magnitude(row.amount(s)) and result.denominator == @divisor(s)
  }

  var best = Fraction { numerator: 0 }
  for series, amount in row.amounts {
    invariant best.numerator >= 0
    invariant every s: S {
      _rest.has(s) or magnitude(row.amount(s)) * best.denominator <= best.numerator * @divisor(s)
    }

    invariant best.numerator == 0 or any s in row.amounts.keys() {
      best.numerator == magnitude(row.amount(s)) and best.denominator == @divisor(s)
    }

    if amount == 0 { continue }
    share = Fraction { numerator: amount.abs(), denominator: @series_size(series) }
    if share.compare(best) > 0 {
      prove every s: S {
        _rest.has(s)
          or magnitude(row.amount(s)) * share.denominator <= share.numerator * @divisor(s)
      } by {
        fraction.chain(
          magnitude(row.amount(s)),
          @divisor(s),
          best.numerator,
          best.denominator,
          share.numerator,
          share.denominator,
        )
      }

      best = share
    }
  }

  best
}

// For claims: what a size is divided by to get its share of a series. If the series' size is zero,
// then so is each size in it, and every share comes to zero.
pub spec fn Tally.divisor(self, series: read S) -> Int { max(@series_size(series), 1) }

// For claims: whether a category has a share of some series that's larger than all of another's.
pub spec fn Tally.has_better_share(self, category: read C, other: read C) -> Bool {
  any s in @totals.keys() {
    every t in @totals.keys() {
      magnitude(@amount(category, s)) * @divisor(t) > magnitude(@amount(other, t)) * @divisor(s)
    }
  }
}

// For claims: whether a fraction is a category's largest share, or is zero if it has none.
pub spec fn Tally.is_best_share(self, category: read C, best: Fraction) -> Bool {
  best.numerator >= 0
    and (every s in @totals.keys() {
      magnitude(@amount(category, s)) * best.denominator <= best.numerator * @divisor(s)
    })
    and (best.numerator == 0 or any s in @totals.keys() {
      best.numerator == magnitude(@amount(category, s)) and best.denominator == @divisor(s)
    })
}

// For claims: how many other categories were seen before this one.
pub spec fn Tally.arrival(self, category: read C) -> Int {
  if @rows.get(category) is some(row) { row.arrival } else { @rows.size }
}

// For claims: whether each row's arrival is its position, as it is until one is removed.
pub spec fn Tally.is_in_arrival_order(self) -> Bool {
  every at, category in @rows.keys() { @arrival(category) == at }
}

// Makes sure that a category has a row, even if it has no records.
pub fn Tally.include(edit self, category: read C) {
  claim every c: C { @rows.has(c) == (c == category or (old @rows).has(c)) }
  claim every c: C {
    every s: S { @amount(c, s) == (old self).amount(c, s) }
  }

  claim identical(@totals, old @totals)
  claim every c: C { @category_total(c) == (old self).category_total(c) }
  claim @rows.keys()
    == if (old @rows).has(category) { (old @rows).keys() } else { (old @rows).keys() + [category] }
  claim if (old self).is_in_arrival_order() { @is_in_arrival_order() }

  if not @rows.has(category) {
    @rows[category] = Row { arrival: @rows.size, amounts: Map() }
  }
}

pub fn Tally.add(edit self, category: read C, series: read S, amount: Int) {
  claim every c: C { @rows.has(c) == (c == category or (old @rows).has(c)) }
  claim every s: S { @totals.has(s) == (s == series or (old @totals).has(s)) }
  claim every s: S {
    @total(s) == (old self).total(s) + if s == series { amount } else { 0 }
  }

  claim every c: C {
    every s: S {
      @amount(c, s)
        == (old self).amount(c, s) + if c == category and s == series { amount } else { 0 }
    }
  }

  claim every c: C {
    @category_total(c) == (old self).category_total(c) + if c == category { amount } else { 0 }
  }

  claim @totals.keys()
    == if (old @totals).has(series) {
      (old @totals).keys()
    } else {
      (old @totals).keys() + [series]
    }

  claim @rows.keys()
    == if (old @rows).has(category) { (old @rows).keys() } else { (old @rows).keys() + [category] }
  claim if (old self).is_in_arrival_order() { @is_in_arrival_order() }

  edit row = @rows.get_or_insert(category, Row { arrival: @rows.size, amounts: Map() })
  edit cell = row.amounts.get_or_insert(series, 0)
  growth = (cell + amount).abs() - cell.abs()
  cell += amount

  edit totals = @totals.get_or_insert(series, Totals {})
  totals.amount += amount
  totals.size += growth
}

// Takes some categories out, and their amounts out of the totals. Every series stays, even if that
// leaves it empty.
pub fn Tally.remove_all(edit self, categories: [C]) {
  claim every c: C {
    if categories.has(c) { not @rows.has(c) } else { identical(@rows.get(c), (old @rows).get(c)) }
  }

  claim @totals.keys() == (old @totals).keys()

  // This isn't a `proved require`, which every importer's release would have to prove again.
  claim if categories.all_distinct(c => c) {
    every s: S {
      @total(s) == (old self).total(s) - categories.sum(c => (old self).amount(c, s))
    }
  }

  for at, category in categories {
    invariant every c: C {
      if categories[..at].has(c) {
        not @rows.has(c)
      } else {
        identical(@rows.get(c), (old @rows).get(c))
      }
    }

    invariant if categories.all_distinct(c => c) {
      every s: S {
        @total(s) == (old self).total(s) - categories[..at].sum(c => (old self).amount(c, s))
      }
    }

    prove if categories.all_distinct(c => c) { not categories[..at].has(category) }
    @remove(category)
  }
}

fn Tally.remove(edit self, category: read C) {
  claim not @rows.has(category)
  claim every c: C { c == category or identical(@rows.get(c), (old @rows).get(c)) }
  claim @totals.keys() == (old @totals).keys()
  claim every s: S {
    @total(s) == (old self).total(s) - (old self).amount(category, s)
  }

  row = @rows.swap_remove(category) else return
  for series, amount in row.amounts {
    invariant @totals.keys() == (old @totals).keys()
    invariant every s: S {
      (@totals.get(s)?.amount else 0)
        == (old self).total(s) - if _rest.has(s) { 0 } else { row.amount(s) }
    }

    invariant every s: S {
      (@totals.get(s)?.size else 0)
        == (old self).series_size(s) - if _rest.has(s) { 0 } else { magnitude(row.amount(s)) }
    }

    edit totals = @totals[series]
    totals.amount -= amount
    totals.size -= amount.abs()
  }
}

// A series' total can be added up over the categories in any order.
proof fn Tally.totals_by_category(self, categories: [C], series: S) {
  require is_permutation(categories, @rows.keys())
  claim @total(series) == categories.sum(c => @amount(c, series))

  prove @rows.keys().map(c => @amount(c, series)) == @rows.values().map(row => row.amount(series))
}

// So can its size.
pub proof fn Tally.sizes_by_category(self, categories: [C], series: S) {
  require is_permutation(categories, @rows.keys())
  claim @series_size(series) == @size_of(categories, series)

  prove @rows.keys().map(c => magnitude(@amount(c, series)))
    == @rows.values().map(row => magnitude(row.amount(series)))
}

// A row's own amounts and the number of series are enough to find its best showing.
pub proof fn Tally.row_has_best_showing(self, category: C, row: Row<S>) {
  require @rows.get(category) is some(own) and identical(own, row)
  claim row.best_showing(@totals.size) == @best_showing(category)

  pigeonhole(row.amounts.keys(), s => s, @totals.keys())

  prove if every s in @totals.keys() { row.amounts.has(s) } {
    @totals.size <= row.amounts.size
  } by {
    pigeonhole(@totals.keys(), s => s, row.amounts.keys())
  }

  prove (row.amounts.size < @totals.size) == any s in @totals.keys() { not row.amounts.has(s) }
  prove every s: S { @amount(category, s) == row.amount(s) }
  prove every s in @totals.keys() { row.amount(s) <= row.best_showing(@totals.size) }
  prove every _, amount in row.amounts { amount <= @best_showing(category) }
}

// If two lists share out a tally's categories, then each category is in just one of them, once.
pub proof fn Tally.is_split_into(self, first: [C], second: [C]) {
  require is_permutation(first + second, @rows.keys())
  claim (first + second).all_distinct(c => c) and first.all_distinct(c => c)
  claim every c: C { @rows.has(c) == (first.has(c) or second.has(c)) }
  claim every c in second { not first.has(c) }
}

// If a tally's categories were split in two and one part was removed, it holds just the other.
pub proof fn Tally.has_the_rest(self, before: Tally<C, S>, removed: [C], rest: [C]) {
  require is_permutation(removed + rest, before.rows.keys())
  require every c: C { @rows.has(c) == (before.rows.has(c) and not removed.has(c)) }
  claim is_permutation(rest, @rows.keys())
  claim every s: S { @total(s) == rest.sum(c => @amount(c, s)) } by { @totals_by_category(rest, s) }

  prove (removed + rest).all_distinct(c => c)
  prove rest.all_distinct(c => c)
  prove every c in rest { not removed.has(c) }
  prove every c in rest { @rows.has(c) }
  prove every c in @rows.keys() { rest.has(c) }

  same_members(rest, @rows.keys())
}

proof fn same_members<T: Key>(a: [T], b: [T]) {
  require a.all_distinct(x => x), b.all_distinct(x => x)
  require every x in a { b.has(x) }
  require every x in b { a.has(x) }
  claim is_permutation(a, b)
}

// Comparing two categories' best shares is the same as comparing all of their shares.
pub proof fn Tally.best_shares_decide(self, first: C, a: Fraction, second: C, b: Fraction) {
  require @is_best_share(first, a) and @is_best_share(second, b)
  claim @has_better_share(first, second) == fraction.is_larger(a, b)
}
