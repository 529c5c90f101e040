// What's certain about a formula over a range of x: where it has a value, and bounds on that.
import ./interval { Interval }
import ./real
import ./series { Series }

// Where in the range there's a value. Each case promises less than the one before.
pub type Extent =
  | throughout  // everywhere, with no break
  | stretch     // at most in one unbroken stretch
  | patchy      // There may be poles, jumps and gaps.

// The operations below return none if there's certainly no stretch with a value in the range.
pub data Bounds { series: Series, extent: Extent }

pub fn Bounds.throughout(take series: Series) -> Bounds { Bounds { series, extent: :throughout } }

pub fn Bounds.value(self) -> Interval { @series.value() }

fn least(a: Extent, b: Extent) -> Extent {
  if Int(a) > Int(b) { a } else { b }
}

// The extent of the part where it's over 0. That's one stretch if it never turns around.
fn Bounds.positive_extent(self) -> Extent {
  if @value().low.is_positive() { return @extent }
  if @series.slope().has_both_signs() { :patchy } else { least(@extent, :stretch) }
}

fn Bounds.without_negatives(self) -> Series {
  var series = @series
  series.terms[0].low = @value().low.max(real.zero)
  series
}

pub fn Bounds.map(self, operation: fn(Series) -> Series) -> Bounds {
  Bounds { series: operation(@series), extent: @extent }
}

// The other is for a formula that's equal to this one wherever this one has a value. It may have
// values elsewhere too, so it never fills in a hole or a gap.
pub fn Bounds.narrowed_by(self, other: Bounds) -> Bounds {
  if least(@extent, other.extent) is not :throughout { return self }
  Bounds.throughout(@series.overlap(other.series))
}

pub fn Bounds.plus(self, other: Bounds) -> Bounds {
  Bounds { series: @series.plus(other.series), extent: least(@extent, other.extent) }
}

pub fn Bounds.times(self, other: Bounds) -> Bounds {
  Bounds { series: @series.times(other.series), extent: least(@extent, other.extent) }
}

pub fn Bounds.over(self, other: Bounds) -> Bounds? {
  if other.value().is_zero() { return none }
  extent = if other.value().has_zero() { Extent.patchy } else { least(@extent, other.extent) }
  Bounds { series: @series.over(other.series), extent }
}

pub fn Bounds.ln(self) -> Bounds? {
  if not @value().high.is_positive() { return none }
  Bounds { series: @without_negatives().ln(), extent: @positive_extent() }
}

const third: Interval = Interval.whole(3).reciprocal()

pub fn Bounds.cbrt(self) -> Bounds {
  size = raised(@series.abs(), Series.constant(third, @series.terms.size))
  Bounds { series: with_sign(size, @value()), extent: @extent }
}

pub fn Bounds.power(self, exponent: Bounds) -> Bounds? {
  (base, power) = (@value(), exponent.value())
  if base.is_zero() and not power.high.is_positive() { return none }

  // Zero only has powers over 0.
  zero_has_value = power.low.is_positive()
  if base.low.is_negative() and power.first_whole() is some(whole) {
    // An exponent that keeps moving is only whole at single points, which are too narrow to count.
    is_moving = power.low != power.high and not exponent.series.slope().has_zero()
    if is_moving and base.high.is_negative() { return none }

    size = raised(@series.abs(), exponent.series)
    if power.low != power.high { return Bounds { series: either_sign(size), extent: :patchy } }

    half = whole.scaled(-1, :down)
    return Bounds {
      series: if half.round(:down) == half { size } else { with_sign(size, base) },
      extent: if base.has_zero() and not zero_has_value {
        :patchy
      } else {
        least(@extent, exponent.extent)
      },
    }
  }

  if base.high.is_negative() { return none }
  extent: Extent = if zero_has_value and not base.low.is_negative() {
    @extent
  } else if power.has_zero() and base.has_zero() {
    :patchy
  } else {
    @positive_extent()
  }

  Bounds {
    series: raised(@without_negatives(), exponent.series),
    extent: least(extent, exponent.extent),
  }
}

// The base mustn't be negative.
fn raised(base: Series, exponent: Series) -> Series {
  if base.value().is_zero() { return Series.constant(interval.zero, base.terms.size) }
  base.ln().times(exponent).exp()
}

fn with_sign(size: Series, sign: Interval) -> Series {
  if sign.has_both_signs() { return either_sign(size) }
  if sign.low.is_negative() { size.negated() } else { size }
}

fn either_sign(size: Series) -> Series {
  Series { terms: size.terms.map(term => term.hull(term.negated())) }
}
