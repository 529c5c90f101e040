import random
import ./helpers { exact, pick }

// The exponents are close enough for sums to overlap, and far enough for them not to.
data Sample { high: Int, low: u64, exponent: Int } where -200 <= exponent <= 0

fn Sample.real(self) -> Real { rounded((i128(@high) << 60) + @low, @exponent, :down) }

fn exactly(value: Real) -> Number {
  two = Integer.from_int(2)
  if value.is_zero() { return Number.whole(0) }
  exact(Integer.from_i128(value.mantissa).mul(two.pow(max(value.exponent, 0))).decimal())
    .over(exact(two.pow(max(-value.exponent, 0)).decimal()))
}

// The two results are the nearest on each side, and are the same if that's exact.
fn expect_rounded(answer: Number, compute: fn(Direction) -> Real) {
  (below, above) = (compute(:down), compute(:up))
  expect not answer.is_less(exactly(below))
  expect not exactly(above).is_less(answer)
  if answer.minus(exactly(below)).is_zero() {
    expect above == below
  } else {
    expect above == rounded(below.mantissa * 4 + 1, below.exponent - 2, :up)
  }

  expect (Real.from_number(answer, :down), Real.from_number(answer, :up)) == (below, above)
}

fn expect_exact_arithmetic(a: Real, b: Real) {
  expect a.is_less(b) == exactly(a).is_less(exactly(b))
  expect_rounded(exactly(a).minus(exactly(b)), direction => a.plus(b.negated(), direction))
  if b.is_zero() { return }

  inverse = Number.whole(1).over(exactly(b))
  expect_rounded(inverse, direction => b.reciprocal(direction))
  expect_rounded(exactly(a).times(exactly(b)), direction => a.times(b, direction))
}

test "arithmetic agrees with exact fractions" (a: Sample, b: Sample) {
  expect_exact_arithmetic(a.real(), b.real())
}

test "so does arithmetic on full mantissas, and on those next to a power of two" (seed: u64) {
  var rng = random.new(seed)
  half = i128(1) << 119
  filled = half + (i128(rng.below(1 << 59)) << 60) + rng.below(1 << 60)
  mantissas = [half, half + 1, 2 * half - 1, filled, -filled]
  shift = pick(edit rng, [0, 1, 2, 5, 119, 121, 130])
  for a in mantissas {
    for b in mantissas {
      expect_exact_arithmetic(rounded(a, -100, :up), rounded(b, -100 - shift, :up))
    }
  }
}

test "a float is converted exactly" (value: F64) {
  if value.is_finite() { expect Real.from_float(value).to_float() == value }
}

test "rounding to a whole number" {
  value = each(-2.5, -2.0, -1e-300, 0.0, 0.25, 7.0, 1e15 + 0.5)
  expect Real.from_float(value).round(:down).to_int() == value.floor().to_int()
  expect Real.from_float(value).round(:up).to_int() == value.ceil().to_int()
  expect Real.from_float(each(0.5, 1e30)).to_int() is none
}

test "a result that's out of range is still rounded the way that was asked" {
  huge = one.scaled(max_exponent, :down)
  tiny = huge.reciprocal(:up)
  expect huge.times(huge, :up) == infinity and huge.times(huge, :down).is_finite()
  expect huge.times(huge.negated(), :down) == infinity.negated()
  expect tiny.times(tiny, :down) == zero and tiny.times(tiny, :up).is_positive()
  expect tiny.times(tiny.negated(), :down).is_negative()
  expect infinity.times(zero, :up) == zero and infinity.plus(huge.negated(), :up) == infinity
}
