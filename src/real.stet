// Floating-point numbers for tracing a formula, which round down or up as they're told. An F64
// isn't enough: 1 - cos(x) loses all of its digits well before x is a millionth of a column from 0,
// and e^x overflows on the way to an ordinary value, as in e^x / (1 + e^x).
import big { Integer }
import ./number { Number }

pub const precision = 120  // bits, which is 36 digits

const max_exponent = 1 << 58
const infinite = 1 << 60

// It's mantissa * 2^exponent, where the mantissa is 0 or has just `precision` bits. Zero has the
// least exponent and the infinities have the greatest, so that they compare like any other.
pub type Real { mantissa: i128, exponent: Int }

pub type Direction = down | up

pub const zero: Real = Real { mantissa: 0, exponent: -infinite }
pub const one: Real = Real { mantissa: i128(1) << (precision - 1), exponent: 1 - precision }
pub const infinity: Real = Real { mantissa: one.mantissa, exponent: infinite }

pub fn Real.whole(value: Int) -> Real { rounded(value, 0, :down) }

pub fn Real.from_float(value: F64) -> Real {
  (fraction, exponent) = value.frexp()
  rounded(fraction.ldexp(53).to_int() else panic("the float is finite"), exponent - 53, :down)
}

pub fn Real.from_number(number: Number, direction: Direction) -> Real {
  if number.is_zero() { return zero }

  Number { numerator, denominator } = number
  shift = precision + 2 + denominator.magnitude.bit_length() - numerator.magnitude.bit_length()
  quotient = numerator.shl(max(shift, 0))
    .div_rounded(denominator.shl(max(-shift, 0)), if direction is :up { :ceiling } else { :floor })
  rounded(quotient?.to_i128() else panic("the quotient has at most 124 bits"), -shift, direction)
}

// Returns the nearest float or its neighbor, which may be 0 or infinite.
pub fn Real.to_float(self) -> F64 {
  F64(Int(@mantissa >> 60)).ldexp((@exponent + 60).clamp(-2000, 2000))
}

// Divides by 2^count.
inline fn shifted(value: i128, count: Int, direction: Direction) -> i128 {
  bits = min(count, 127)
  if direction is :up { -(-value >> bits) } else { value >> bits }
}

inline fn bit_length(value: i128) -> Int {
  size = value.abs()
  high = u64(size >> 64)
  if high != 0 { 128 - high.leading_zeros() } else { 64 - u64.wrap(size).leading_zeros() }
}

// Returns value * 2^exponent.
inline fn rounded(value: i128, exponent: Int, direction: Direction) -> Real {
  if value == 0 { return zero }

  excess = bit_length(value) - precision
  mantissa = if excess > 0 { shifted(value, excess, direction) } else { value << -excess }
  normalized(mantissa, exponent + excess, direction)
}

// The mantissa has the right number of bits, unless rounding has carried into one more.
inline fn normalized(mantissa: i128, exponent: Int, direction: Direction) -> Real {
  has_carried = mantissa.abs() == i128(1) << precision
  value = if has_carried {
    Real { mantissa: mantissa >> 1, exponent: exponent + 1 }
  } else {
    Real { mantissa, exponent }
  }

  if -max_exponent <= value.exponent <= max_exponent { return value }
  out_of_range(mantissa > 0, exponent > 0, direction)
}

fn out_of_range(is_positive: Bool, is_large: Bool, direction: Direction) -> Real {
  is_away_from_zero = is_positive == (direction is :up)
  size = match (is_large, is_away_from_zero) {
    (true, true) => infinity
    (true, false) => Real { mantissa: one.mantissa, exponent: max_exponent }
    (false, true) => Real { mantissa: one.mantissa, exponent: -max_exponent }
    (false, false) => zero
  }

  if is_positive { size } else { size.negated() }
}

pub fn Real.is_zero(self) -> Bool { @mantissa == 0 }

pub fn Real.is_negative(self) -> Bool { @mantissa < 0 }

pub fn Real.is_positive(self) -> Bool { @mantissa > 0 }

pub fn Real.is_finite(self) -> Bool { @exponent != infinite }

pub fn Real.is_less(self, other: Real) -> Bool {
  if @exponent == other.exponent { return @mantissa < other.mantissa }
  if @exponent > other.exponent { @is_negative() } else { other.is_positive() }
}

pub fn Real.min(self, other: Real) -> Real {
  if @is_less(other) { self } else { other }
}

pub fn Real.max(self, other: Real) -> Real {
  if @is_less(other) { other } else { self }
}

// Returns the n for which its size is at least 2^(n - 1) and less than 2^n.
pub fn Real.binary_digits(self) -> Int { @exponent + precision }

pub fn Real.negated(self) -> Real { Real { mantissa: -@mantissa, exponent: @exponent } }

// Rounds to a whole number.
pub fn Real.round(self, direction: Direction) -> Real {
  if @exponent >= 0 { return self }
  rounded(shifted(@mantissa, -@exponent, direction), 0, direction)
}

// Returns none unless it's a whole number that fits.
pub fn Real.to_int(self) -> Int? {
  if @binary_digits() > 62 or @round(:down) != self { return none }
  Int(shifted(@mantissa, -@exponent, :down))
}

// Multiplies by 2^count.
pub fn Real.scaled(self, count: Int, direction: Direction) -> Real {
  if @is_finite() { rounded(@mantissa, @exponent + count, direction) } else { self }
}

// The two mustn't be opposite infinities.
pub fn Real.plus(self, other: Real, direction: Direction) -> Real {
  (large, small) = if @exponent >= other.exponent { (self, other) } else { (other, self) }
  if small.is_zero() or not large.is_finite() { return large }

  // The extra bits keep a difference exact if its leading bits cancel.
  aligned = shifted(small.mantissa << 4, large.exponent - small.exponent, direction)
  rounded((large.mantissa << 4) + aligned, large.exponent - 4, direction)
}

const low_bits = (1 << 60) - 1

// Zero times infinity is zero, since an infinity only stands for a finite number of unknown size.
pub fn Real.times(self, other: Real, direction: Direction) -> Real {
  if @is_zero() or other.is_zero() { return zero }
  if not (@is_finite() and other.is_finite()) {
    return if @is_negative() == other.is_negative() { infinity } else { infinity.negated() }
  }

  // The sizes are multiplied in halves of 60 bits, and the product's last 119 bits are dropped.
  ((a, b), (c, d)) = (@halves(), other.halves())
  middle = a * d + b * c + ((b * d) >> 60)
  product = 2 * a * c + (middle >> 59)
  excess = Int.wrap(product >> precision) & 1
  dropped = ((b * d) & low_bits) | (middle & (low_bits >> 1)) | (product & excess)

  is_negative = @is_negative() != other.is_negative()
  goes_away = dropped != 0 and is_negative == (direction is :down)
  size = (product >> excess) + if goes_away { 1 } else { 0 }
  normalized(
    if is_negative { -size } else { size },
    @exponent + other.exponent + 119 + excess,
    direction,
  )
}

inline fn Real.halves(self) -> (i128, i128) {
  size = @mantissa.abs()
  (u64.wrap(size >> 60) & low_bits, u64.wrap(size) & low_bits)
}

// The reciprocal of zero is infinity, and that of an infinity is zero.
pub fn Real.reciprocal(self, direction: Direction) -> Real {
  if @is_zero() { return infinity }
  if not @is_finite() { return zero }

  // This is long division of 2^242, in three steps of 41 bits. Each digit is guessed from the
  // divisor's leading bits, and the next remainder makes up for a guess that's one off.
  divisor = @mantissa.abs()
  (leading, trailing) = (divisor >> 41, divisor & ((1 << 41) - 1))
  var quotient = i128(0), remainder = i128(1) << 119
  for _ in 0..3 {
    digit = remainder / leading
    remainder = ((remainder - digit * leading) << 41) - digit * trailing
    quotient = (quotient << 41) + digit
  }

  // The last bit stands for any fraction.
  doubled = 2 * quotient + remainder.sign()
  rounded(@mantissa.sign() * doubled, -243 - @exponent, direction)
}
