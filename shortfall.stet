// Keeps track of the series that the shown categories don't yet cover far enough.

import ./tally { Tally, magnitude }

// 100% in a Percent's units, so shares are in ten-thousandths. Only running code uses this. Claims
// write the scale out for themselves, so that they'd catch a slip here.
pub const full_share = 10_000

// A covered series has no entry, so a step costs only as much as its category's own amounts,
// however many series there are.
pub type Shortfall<S: Key + Copy + Owned> {
  // How much more of each series' size has to be shown, in ten-thousandths.
  lacking: Map<S, i128>,
}
  claim every _, left in @lacking { left > 0 }

// For claims: what a series lacks, in ten-thousandths.
pub spec fn Shortfall.of(self, series: read S) -> Int { @lacking.get(series) else 0 }

// What each series lacks of a share of its size, in ten-thousandths, while nothing is shown.
// With a share of 0, none lacks anything.
pub fn shortfall_of<C: Key + Copy + Owned, S: Key + Copy + Owned>(
  tally: Tally<C, S>,
  share: Int,
) -> Shortfall<S> {
  claim every s: S { result.of(s) == max(tally.series_size(s) * share, 0) }

  var lacking = Map<S, i128>()
  for series, totals in tally.totals {
    invariant every _, left in lacking { left > 0 }
    invariant every s: S {
      (lacking.get(s) else 0) == if _rest.has(s) { 0 } else { max(tally.series_size(s) * share, 0) }
    }

    if totals.size * share > 0 { lacking[series] = totals.size * share }
  }

  Shortfall { lacking }
}

pub fn Shortfall.is_empty(self) -> Bool {
  claim result == every s: S { @of(s) == 0 }

  @lacking.is_empty()
}

// Counts a category's sizes as shown.
pub fn Shortfall.show<S: Key + Copy + Owned, C: Key + Copy + Owned>(
  edit self,
  tally: Tally<C, S>,
  category: read C,
) {
  claim every s: S {
    @of(s) == max((old self).of(s) - magnitude(tally.amount(category, s)) * 10_000, 0)
  }

  if @lacking.is_empty() { return }
  row = tally.rows.get(category) else return
  for series, amount in row.amounts {
    invariant every _, left in @lacking { left > 0 }
    invariant every s: S {
      (@lacking.get(s) else 0)
        == if _rest.has(s) {
          (old self).of(s)
        } else {
          max((old self).of(s) - magnitude(row.amount(s)) * 10_000, 0)
        }
    }

    before = @lacking.get(series) else continue
    left = before - amount.abs() * full_share
    if left > 0 { @lacking[series] = left } else { @lacking.swap_remove(series) }
  }
}
