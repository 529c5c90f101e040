// Interval arithmetic. Each result contains the true answer for every choice of numbers from the
// arguments. An infinite end means that there's no bound on that side.
import ./number { Number }
import ./real { Real }

pub data Interval { low: Real, high: Real }

pub const zero: Interval = Interval.of(real.zero)
pub const one: Interval = Interval.of(real.one)
pub const within_one: Interval = Interval.within(real.one)
pub const everything: Interval = Interval.within(real.infinity)

pub const pi: Interval = from_digits("3.14159265358979323846264338327950288419716939937510")
pub const e: Interval = one.exp()
pub const ln_10: Interval = Interval.whole(10).ln()
const ln_2: Interval = from_digits("0.69314718055994530941723212145817656807550013436025")

fn from_digits(digits: Str) -> Interval {
  Interval.from_number(Number.read_plain(digits) else panic("that's a decimal"))
}

pub fn Interval.of(value: Real) -> Interval { Interval { low: value, high: value } }

pub fn Interval.whole(value: Int) -> Interval { Interval.of(Real.whole(value)) }

pub fn Interval.within(size: Real) -> Interval { Interval { low: size.negated(), high: size } }

pub fn Interval.from_number(number: Number) -> Interval {
  Interval { low: Real.from_number(number, :down), high: Real.from_number(number, :up) }
}

pub fn Interval.is_zero(self) -> Bool { @low.is_zero() and @high.is_zero() }

pub fn Interval.has_zero(self) -> Bool { not (@low.is_positive() or @high.is_negative()) }

pub fn Interval.has_both_signs(self) -> Bool { @low.is_negative() and @high.is_positive() }

// Returns the least whole number in it.
pub fn Interval.first_whole(self) -> Real? {
  whole = @low.round(:up)
  if @high.is_less(whole) { none } else { whole }
}

pub fn Interval.width(self) -> Real { @high.plus(@low.negated(), :up) }

// The ends have to be finite.
pub fn Interval.middle(self) -> Real { @low.plus(@high, :down).scaled(-1, :down) }

// Returns a number near the middle that has few digits, so that arithmetic on it is often exact.
pub fn Interval.short_middle(self) -> Real {
  if @low == @high { return @low }
  places = 8 - @width().binary_digits()
  @middle().scaled(places, :down).round(:down).scaled(-places, :down)
}

pub fn Interval.hull(self, other: Interval) -> Interval {
  Interval { low: @low.min(other.low), high: @high.max(other.high) }
}

// The two have to overlap, as they do if both contain the same answer.
pub fn Interval.overlap(self, other: Interval) -> Interval {
  Interval { low: @low.max(other.low), high: @high.min(other.high) }
}

pub fn Interval.negated(self) -> Interval {
  Interval { low: @high.negated(), high: @low.negated() }
}

pub fn Interval.abs(self) -> Interval {
  Interval { low: @low.max(@high.negated()).max(real.zero), high: @high.max(@low.negated()) }
}

pub fn Interval.plus(self, other: Interval) -> Interval {
  Interval { low: @low.plus(other.low, :down), high: @high.plus(other.high, :up) }
}

pub fn Interval.minus(self, other: Interval) -> Interval { @plus(other.negated()) }

pub fn Interval.times(self, other: Interval) -> Interval {
  if @is_zero() or other.is_zero() { return zero }
  if @has_both_signs() { return other.times_real(@low).hull(other.times_real(@high)) }

  (a, b) = if @low.is_negative() { (@negated(), other.negated()) } else { (self, other) }
  Interval {
    low: b.low.times(if b.low.is_negative() { a.high } else { a.low }, :down),
    high: b.high.times(if b.high.is_negative() { a.low } else { a.high }, :up),
  }
}

fn Interval.times_real(self, factor: Real) -> Interval {
  (first, last) = if factor.is_negative() { (@high, @low) } else { (@low, @high) }
  Interval { low: first.times(factor, :down), high: last.times(factor, :up) }
}

// Multiplies by 2^count.
fn Interval.scaled(self, count: Int) -> Interval {
  Interval { low: @low.scaled(count, :down), high: @high.scaled(count, :up) }
}

// Zero is left out, since it has no reciprocal.
pub fn Interval.reciprocal(self) -> Interval {
  if @is_zero() or @has_both_signs() { return everything }
  size = @abs()
  inverse = Interval { low: size.high.reciprocal(:down), high: size.low.reciprocal(:up) }
  if @low.is_negative() { inverse.negated() } else { inverse }
}

pub fn Interval.exp(self) -> Interval {
  if @low == @high { exp_at(@low) } else { exp_at(@low).hull(exp_at(@high)) }
}

// There mustn't be any negative numbers. Zero is left out.
pub fn Interval.ln(self) -> Interval {
  if @low == @high { ln_at(@low) } else { ln_at(@low).hull(ln_at(@high)) }
}

// Returns the sine and the cosine.
pub fn Interval.sin_cos(self) -> (Interval, Interval) {
  if not @width().is_less(Real.whole(4)) or @low.binary_digits() > 110 {
    return (within_one, within_one)
  }

  // The angle is some quarter turns, plus t, plus at most `spread` either way.
  quarters = nearest_whole(@middle().times(quarters_per_radian, :down))
  rest = @minus(pi.scaled(-1).times_real(quarters))
  t = rest.middle()
  spread = rest.minus(Interval.of(t)).abs().high
  sin_spread = Interval.within(spread)
  cos_spread = Interval {
    ..one.minus(Interval.of(spread).times_real(spread).scaled(-1)),
    high: real.one,
  }

  minus_square = t.times(t, :down).negated()
  sin_t = taylor_sum(minus_square, 1, 2).times_real(t)
  cos_t = taylor_sum(minus_square, 0, 2)
  sin = sin_t.times(cos_spread).plus(cos_t.times(sin_spread)).overlap(within_one)
  cos = cos_t.times(cos_spread).minus(sin_t.times(sin_spread)).overlap(within_one)

  whole_turns = quarters.scaled(-2, :down).round(:down)
  match quarters.plus(whole_turns.scaled(2, :down).negated(), :down).to_int() {
    some(0) => (sin, cos)
    some(1) => (cos, sin.negated())
    some(2) => (sin.negated(), cos.negated())
    some(3) => (cos.negated(), sin)
    else => panic("a turn has four quarters")
  }
}

const quarters_per_radian: Real = pi.scaled(-1).reciprocal().low
const doublings_per_unit: Real = ln_2.reciprocal().low

fn nearest_whole(value: Real) -> Real { value.plus(real.one.scaled(-1, :down), :down).round(:down) }

fn exp_at(x: Real) -> Interval {
  if x.is_zero() { return one }
  if x.binary_digits() > 56 {
    huge = Interval { low: real.one.scaled(1 << 56, :down), high: real.infinity }
    return if x.is_positive() { huge } else { huge.reciprocal() }
  }

  // e^x is 2^doublings * e^rest. The slope of e^rest is less than 2.
  doublings = nearest_whole(x.times(doublings_per_unit, :down))
  rest = Interval.of(x).minus(ln_2.times_real(doublings))
  taylor_sum(rest.low, 0, 1)
    .plus(Interval { low: real.zero, high: rest.width() }.scaled(1))
    .scaled(doublings.to_int() else panic("it's less than 2^57"))
}

fn ln_at(x: Real) -> Interval {
  if x.is_zero() or not x.is_finite() {
    huge = Interval { low: Real.whole(1 << 56), high: real.infinity }
    return if x.is_zero() { huge.negated() } else { huge }
  }

  // x is 2^doublings * e^guess * (1 + d), and ln(1 + d) is within |d³| of d - d²/2.
  doublings = x.binary_digits() - 1
  rest = Interval.of(x).scaled(-doublings)
  guess = Real.from_float(rest.low.to_float().ln())
  d = rest.times(exp_at(guess.negated())).minus(one)
  square = d.times(d)
  d.minus(square.scaled(-1))
    .plus(square.times(d).times(within_one))
    .plus(Interval.of(guess))
    .plus(ln_2.times(Interval.whole(doublings)))
}

const inverse_factorials: List<Real> = List.filled_by(32, n => {
  var inverse = Number.whole(1)
  for factor in 1..=n { inverse = inverse.over(Number.whole(factor)) }
  Real.from_number(inverse, :down)
})

// Returns the sum of t^k / (first + k * stride)!, for every k. The size of t is at most 0.35 with a
// stride of 1, and 0.65 with a stride of 2. Then rounding and the terms that are left out come to
// less than 2^-116.
fn taylor_sum(t: Real, first: Size, stride: Size) -> Interval {
  var sum = real.zero
  for k in reverse 0..inverse_factorials.size / stride {
    sum = sum.times(t, :down).plus(inverse_factorials[first + k * stride], :down)
  }

  Interval.of(sum).plus(within_one.scaled(-116))
}
