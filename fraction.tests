import big { Integer }

fn times(a: i128, b: i128) -> Integer { Integer.from_i128(a).mul(Integer.from_i128(b)) }

test "fractions compare as big integers say they should" (a: Fraction, b: Fraction) {
  expect a.compare(b)
    == times(a.numerator, b.denominator).compare(times(b.numerator, a.denominator))
}

test "the closest fractions are told apart, and equal ones tie" {
  top = base * base
  close = Fraction { numerator: top - 1, denominator: top }
  expect close.compare(Fraction { numerator: top - 2, denominator: top - 1 }) == 1
  half = Fraction { numerator: top / 2, denominator: top }
  expect half.compare(Fraction { numerator: top / 2 - 1, denominator: top - 2 }) == 0
}
