// Exact fractions, for a client's coordinates, the scale's arithmetic and the numbers in a formula.
// A float can't hold 0.1, and the least error can take a point that's halfway between two cells to
// the wrong one.
import big { Integer }
import decimal

// A fraction, which needn't be in its lowest terms.
pub type Number { pub readonly numerator: Integer, pub readonly denominator: Integer }
  where not denominator.is_zero()

pub spec fn Number.dividend(self) -> Int { @numerator.value() }

pub spec fn Number.divisor(self) -> Int { @denominator.value() }

// Whether n - 1/2 <= dividend / divisor < n + 1/2.
pub spec fn rounds_to(dividend: Int, divisor: Int, n: Int) -> Bool {
  if divisor > 0 {
    (2 * n - 1) * divisor <= 2 * dividend < (2 * n + 1) * divisor
  } else {
    (2 * n - 1) * divisor >= 2 * dividend > (2 * n + 1) * divisor
  }
}

pub fn Number.whole(value: Int) -> Number {
  Number { numerator: Integer.from_int(value), denominator: Integer.from_int(1) }
}

// Reads a decimal such as "-1.5" or "15e-1", with all of its digits. Sizes are limited to a
// float's, so that a short word can't ask for a huge power of ten: a larger number isn't read, and
// a smaller one is 0.
pub fn Number.read(word: Str) -> Number? {
  if try word.to_float() == 0.0 { return Number.whole(0) }

  written = try decimal.split(word)
  (digits, exponent) = written.significant()
  magnitude = try Integer.parse_decimal(digits)
  signed = if written.is_negative { magnitude.neg() } else { magnitude }
  ten = Integer.from_int(10)
  Number {
    numerator: signed.mul(ten.pow(max(exponent, 0))),
    denominator: ten.pow(max(-exponent, 0)),
  }
}

// Reads a decimal of any size that has only digits and a point, such as "2" or ".5".
pub fn Number.read_plain(word: Str) -> Number? {
  (whole, rest) = word.cut('.')
  fraction = rest else ""
  Number {
    numerator: (try big.Nat.parse_decimal(whole + fraction)).to_integer(),
    denominator: Integer.from_int(10).pow(fraction.size),
  }
}

pub fn Number.is_zero(self) -> Bool { @numerator.is_zero() }

pub fn Number.is_negative(self) -> Bool { @numerator.sign() * @denominator.sign() < 0 }

pub fn Number.is_less(self, other: Number) -> Bool { @minus(other).is_negative() }

pub fn Number.negated(self) -> Number {
  Number { numerator: @numerator.neg(), denominator: @denominator }
}

pub fn Number.plus(self, other: Number) -> Number {
  Number {
    numerator: @numerator.mul(other.denominator).add(other.numerator.mul(@denominator)),
    denominator: @denominator.mul(other.denominator),
  }
}

pub fn Number.minus(self, other: Number) -> Number {
  Number {
    numerator: @numerator.mul(other.denominator).sub(other.numerator.mul(@denominator)),
    denominator: @denominator.mul(other.denominator),
  }
}

pub fn Number.times(self, other: Number) -> Number {
  Number {
    numerator: @numerator.mul(other.numerator),
    denominator: @denominator.mul(other.denominator),
  }
}

pub fn Number.over(self, other: Number) -> Number {
  require not other.is_zero()

  Number {
    numerator: @numerator.mul(other.denominator),
    denominator: @denominator.mul(other.numerator),
  }
}

// These two are quicker than making a Number of the whole one, which matters for placing points.
pub fn Number.plus_whole(self, whole: Int) -> Number {
  claim every n: Int {
    rounds_to(result.dividend(), result.divisor(), n)
      == rounds_to(@dividend(), @divisor(), n - whole)
  }

  Number { numerator: @numerator.add(@denominator.mul_int(whole)), denominator: @denominator }
}

pub fn Number.times_whole(self, whole: Int) -> Number {
  Number { numerator: @numerator.mul_int(whole), denominator: @denominator }
}

pub fn Number.power(self, exponent: Int) -> Number {
  base = if exponent < 0 { Number.whole(1).over(self) } else { self }
  Number {
    numerator: base.numerator.pow(exponent.abs()),
    denominator: base.denominator.pow(exponent.abs()),
  }
}

// Returns how many bits it takes to write.
pub fn Number.bit_length(self) -> Int {
  @numerator.magnitude.bit_length() + @denominator.magnitude.bit_length()
}

// Returns the nearest whole number, with a half rounded up, or none if that doesn't fit an Int.
pub fn Number.round(self) -> Int? {
  claim every n: Int { rounds_to(@dividend(), @divisor(), n) == (result == some(n)) }

  division = @numerator.mul_int(2).add(@denominator).div_rem_floor(@denominator.mul_int(2))
    else panic("a denominator isn't 0")
  division.quotient.to_int()
}

// Returns the nearest float, or none if that would be infinite.
pub fn Number.to_float(self) -> F64? { @numerator.divide_to_float(@denominator) }
