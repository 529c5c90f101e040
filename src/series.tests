import ./real { Real }

fn between(low: F64, high: F64) -> Interval {
  Interval { low: Real.from_float(low), high: Real.from_float(high) }
}

fn x_at(value: F64, size: Size = 5) -> Series { Series.variable(between(value, value), size) }

fn Series.expect_terms(self, expected: [F64]) {
  expect @terms.size == expected.size
  for k, term in @terms {
    expect (term.low.to_float() - expected[k]).abs() < 1e-14 and term.width().to_float() < 1e-30
  }
}

test "series are as the textbooks give them" {
  (x, one) = (x_at(0.0), Series.constant(interval.one, 5))
  x.exp().expect_terms([1.0, 1.0, 0.5, 1.0 / 6.0, 1.0 / 24.0])
  x.squared().negated().exp().expect_terms([1.0, 0.0, -1.0, 0.0, 0.5])
  one.plus(x).ln().expect_terms([0.0, 1.0, -0.5, 1.0 / 3.0, -0.25])
  one.over(one.plus(x)).expect_terms([1.0, -1.0, 1.0, -1.0, 1.0])
  x_at(-2.0).abs().times(x_at(3.0)).expect_terms([6.0, -1.0, -1.0, 0.0, 0.0])

  (sin, cos) = x.sin_cos()
  cos.expect_terms([1.0, 0.0, -0.5, 0.0, 1.0 / 24.0])
  sin.over(cos).expect_terms([0.0, 1.0, 0.0, 1.0 / 3.0, 0.0])
}

test "a corner counts as level, and its curvature has no bound" {
  (low, high, slope) = each(
    (-1.0, 2.0, between(-1.0, 1.0)),
    (0.0, 2.0, between(0.0, 1.0)),
    (-2.0, 0.0, between(-1.0, 0.0)),
  )
  expect Series.variable(between(low, high), 3).abs().terms
    == [between(0.0, 2.0), slope, interval.everything]
}

test "narrowing removes what only comes of using x twice" {
  // This is x² - 2x, from 0.5 to 1.5, where it's from -1 to -0.75.
  x = Series.variable(between(0.5, 1.5), 3)
  var series = x.squared().plus(x.plus(x).negated())
  expect series.value() == between(-2.75, 1.25)

  series.narrow(Series { terms: [between(-1.0, -1.0), interval.zero] }, between(-0.5, 0.5))
  expect series.value() == between(-1.25, -0.75) and series.slope() == between(-1.0, 1.0)
}
