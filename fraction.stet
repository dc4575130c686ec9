// Fractions that are compared exactly, however large their terms are.

import big { Integer }

pub data Fraction { numerator: i128, denominator: i128 = 1 } where denominator >= 1

// For claims: whether one fraction is larger than another.
pub spec fn is_larger(first: Fraction, second: Fraction) -> Bool {
  first.numerator * second.denominator > second.numerator * first.denominator
}

// Returns -1, 0 or 1, as this is less than, equal to or greater than the other.
pub fn Fraction.compare(self, other: Fraction) -> Int {
  claim (result > 0) == is_larger(self, other) and (result < 0) == is_larger(other, self)

  if @denominator == other.denominator { return order_of(@numerator, other.numerator) }
  if @numerator.checked_mul(other.denominator) is some(left)
      and other.numerator.checked_mul(@denominator) is some(right) {
    return order_of(left, right)
  }

  product(@numerator, other.denominator).compare(product(other.numerator, @denominator))
}

fn order_of(a: i128, b: i128) -> Int {
  if a < b { -1 } else if a > b { 1 } else { 0 }
}

fn product(a: i128, b: i128) -> Integer { Integer.from_i128(a).mul(Integer.from_i128(b)) }
