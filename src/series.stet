// The start of a function's Taylor series, around every x of some range at once. Term k contains
// the function's kth derivative, divided by k!, wherever the function has a value in that range.
import ./interval { Interval }
import ./real

pub data Series { terms: List<Interval> }

pub fn Series.constant(value: Interval, size: Size) -> Series {
  Series { terms: List.filled_by(size, k => if k == 0 { value } else { interval.zero }) }
}

pub fn Series.variable(range: Interval, size: Size) -> Series {
  var series = Series.constant(range, size)
  if size > 1 { series.terms[1] = interval.one }
  series
}

pub fn Series.value(self) -> Interval { @terms[0] }

// Without that term, the slope could be anything.
pub fn Series.slope(self) -> Interval { @terms.get(1) else interval.everything }

pub fn Series.negated(self) -> Series { Series { terms: @terms.map(term => term.negated()) } }

pub fn Series.plus(self, other: Series) -> Series {
  Series { terms: List.filled_by(@terms.size, k => @terms[k].plus(other.terms[k])) }
}

pub fn Series.times(self, other: Series) -> Series {
  Series { terms: List.filled_by(@terms.size, k => product_term(@terms, other.terms, k)) }
}

// Unlike a product, this is never negative.
pub fn Series.squared(self) -> Series {
  var square = @times(self)
  square.terms[0] = @value().abs().times(@value().abs())
  square
}

pub fn Series.over(self, other: Series) -> Series {
  Series { terms: quotient(@terms, other.terms) }
}

// A corner counts as level, even at the end of the range, so that it's never taken for part of a
// steady rise or fall.
pub fn Series.abs(self) -> Series {
  value = @value()
  if not value.has_zero() {
    return if value.low.is_negative() { @negated() } else { self }
  }

  sign = Interval {
    low: if value.low.is_negative() { real.one.negated() } else { real.zero },
    high: if value.high.is_positive() { real.one } else { real.zero },
  }

  signs = List.filled_by(@terms.size, k => if k == 0 { sign } else { interval.everything })
  rates = @derivative()
  integral(value.abs(), List.filled_by(rates.size, k => product_term(rates, signs, k)))
}

// The value mustn't be negative.
pub fn Series.ln(self) -> Series { integral(@value().ln(), quotient(@derivative(), @terms)) }

pub fn Series.exp(self) -> Series {
  rates = @derivative()
  var terms: List<Interval> = [@value().exp()]
  for k in 0..rates.size {
    terms.push(product_term(rates, terms, k).times(fractions[k]))
  }

  Series { terms }
}

// Returns the sine and the cosine.
pub fn Series.sin_cos(self) -> (Series, Series) {
  rates = @derivative()
  (sin_value, cos_value) = @value().sin_cos()
  var sin: List<Interval> = [sin_value], cos: List<Interval> = [cos_value]
  for k in 0..rates.size {
    sin.push(product_term(rates, cos, k).times(fractions[k]))
    cos.push(product_term(rates, sin, k).times(fractions[k]).negated())
  }

  (Series { terms: sin }, Series { terms: cos })
}

// The two have to be for the same function.
pub fn Series.overlap(self, other: Series) -> Series {
  Series { terms: List.filled_by(@terms.size, k => @terms[k].overlap(other.terms[k])) }
}

// Narrows the terms by Taylor's theorem, which is what lets x - x come out as 0. The function has
// to be unbroken over the range. `center` is its series around one x, with one term fewer, and the
// range is that x plus `offsets`.
pub fn Series.narrow(edit self, center: Series, offsets: Interval) {
  var rest = @terms[center.terms.size]
  for k, term in reverse center.terms {
    change = @terms[k + 1].times(Interval.whole(k + 1)).times(offsets)
    rest = term.plus(rest.times(offsets)).overlap(@terms[k])
    @terms[k] = term.plus(change).overlap(@terms[k])
  }

  @terms[0] = @terms[0].overlap(rest)
}

pub const max_terms = 17

// 1, 1/2, 1/3 and so on
const fractions: List<Interval> = List.filled_by(max_terms, k => Interval.whole(k + 1).reciprocal())

fn Series.derivative(self) -> List<Interval> {
  List.filled_by(@terms.size - 1, k => @terms[k + 1].times(Interval.whole(k + 1)))
}

fn integral(value: Interval, rates: [Interval]) -> Series {
  Series {
    terms: List.filled_by(rates.size + 1, k => if k == 0 {
      value
    } else {
      rates[k - 1].times(fractions[k - 1])
    }),
  }
}

fn product_term(a: [Interval], b: [Interval], k: Int) -> Interval {
  var sum = interval.zero
  for j in 0..k + 1 {
    if not a[j].is_zero() and not b[k - j].is_zero() { sum = sum.plus(a[j].times(b[k - j])) }
  }

  sum
}

fn quotient(dividend: [Interval], divisor: [Interval]) -> List<Interval> {
  var terms = List<Interval>()
  if dividend.is_empty() { return terms }

  inverse = divisor[0].reciprocal()
  for k, term in dividend {
    terms.push(term.minus(product_term(divisor[1..], terms, k - 1)).times(inverse))
  }

  terms
}
