// Fractions that are compared exactly, even where cross multiplying would overflow.

// A product is worked out from the halves of its terms, in this base.
const base: i128 = 1 << 60

// No list of Ints is long enough to add up to more than this.
type Term = i128 where -base * base <= it <= base * base

type Half = i128 where -base <= it <= base

pub data Fraction { numerator: Term, denominator: Term = 1 } where denominator >= 1

// For claims: whether one fraction is larger than another.
pub spec fn is_larger(first: Fraction, second: Fraction) -> Bool {
  first.numerator * second.denominator > second.numerator * first.denominator
}

// Returns -1, 0 or 1, as this is less than, equal to or greater than the other.
pub fn Fraction.compare(self, other: Fraction) -> Int {
  claim (result > 0) == is_larger(self, other) and (result < 0) == is_larger(other, self)
  claim never panics

  if @denominator == other.denominator { return order_of(@numerator, other.numerator) }
  if @numerator.checked_mul(other.denominator) is some(left)
      and other.numerator.checked_mul(@denominator) is some(right) {
    return order_of(left, right)
  }

  order_of_products(@numerator, other.denominator, other.numerator, @denominator)
}

fn order_of(a: i128, b: i128) -> Int {
  if a < b { -1 } else if a > b { 1 } else { 0 }
}

// Compares a * b with c * d, where those may not fit in an i128. This doesn't use big integers,
// since a sort is only proved right if its comparison can't panic.
fn order_of_products(a: Term, b: Term, c: Term, d: Term) -> Int {
  (left_high, left_low) = wide_product(a, b)
  (right_high, right_low) = wide_product(c, d)
  if left_high != right_high {
    order_of(left_high, right_high)
  } else {
    order_of(left_low, right_low)
  }
}

// Returns the product's high and low parts, by long multiplication.
fn wide_product(a: Term, b: Term) -> (i128, i128) {
  claim result.0 * base * base + result.1 == a * b and 0 <= result.1 < base * base
  claim never panics

  (a_high, a_low) = halves(a)
  (b_high, b_low) = halves(b)

  // The product is in three columns, each of which then carries into the next.
  prove a * b == (a_high * b_high * base + a_high * b_low + a_low * b_high) * base + a_low * b_low

  low = a_low * b_low
  middle = a_high * b_low + a_low * b_high + low.floor_div(base)
  (a_high * b_high + middle.floor_div(base), middle.floor_mod(base) * base + low.floor_mod(base))
}

fn halves(number: Term) -> (Half, Half) { (number.floor_div(base), number.floor_mod(base)) }

// If a/b <= c/d <= e/f, then a/b <= e/f.
pub proof fn chain(a: Int, b: Int, c: Int, d: Int, e: Int, f: Int) {
  require b >= 1, d >= 1, f >= 1
  claim if a * d <= c * b and c * f <= e * d { a * f <= e * b }
}
