// The ways to say how many categories a chart shows.

pub type Count = Int where it >= 1
pub type Hundredths = Decimal(2)
pub type Percent = Hundredths where 0 < it <= 100

// 100% in a Percent's units, which are hundredths. Only running code uses this. Claims write the
// scale out for themselves, so that they'd catch a slip here.
pub const full_share = 10_000

pub type Limit =
  // This many, or all of them if there are fewer. The remainder isn't counted.
  | count(Count)
  // The fewest that cover this share of all the series together, and at least one.
  | percent(Percent)
  // The fewest that cover this share of every series' size, and at least one.
  | percent_of_each(Percent)
  // These stop at the share or at the ceiling, whichever is reached first.
  | percent_with_ceiling(Percent, at_most: Count)
  | percent_of_each_with_ceiling(Percent, at_most: Count)
