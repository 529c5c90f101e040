import random
import ./helpers { exact, meet, pick }

fn Interval.encloses(self, inner: Interval) -> Bool {
  not (inner.low.is_less(@low) or @high.is_less(inner.high))
}

fn at(value: F64) -> Interval { Interval.of(Real.from_float(value)) }

type Function = exp | ln | sin | cos

fn Function.of(self, x: Interval) -> Interval {
  match self {
    :exp => x.exp()
    :ln => x.abs().ln()
    :sin => x.sin_cos().0
    :cos => x.sin_cos().1
  }
}

// The answers are from mpmath.
test "each function contains its true value, and is within 1e-20 of it" {
  (function, x, answer) = each(
    (Function.exp, "1", "2.71828182845904523536028747135266249775724709370"),
    (Function.exp, "-0.34657", "0.707109319902419894447107267183359176637975038032"),
    (Function.exp, "700.5", "1.67218596206749855724103607930212031114494226137e+304"),
    (Function.ln, "10", "2.30258509299404568401799145468436420760110148863"),
    (Function.ln, "0.999999", "-0.00000100000050000033333358333353333350000014285726786"),
    (Function.ln, "1e-300", "-690.775527898213705205397436405309262280330446589"),
    (Function.sin, "1", "0.841470984807896506652502321630298999622563060798"),
    (Function.sin, "3.14159", "0.00000265358979323534841747262980242114522253869903424"),
    (Function.sin, "-1e15", "-0.858272793170235835523886390848406646600203408221"),
    (Function.cos, "0.7853", "0.707176189783576992646385703325779472245238203571"),
    (Function.cos, "-2", "-0.416146836547142386997568229500762189766000771076"),
    (Function.cos, "4.7", "-0.0123886634628907371505082963271106103690366449364"),
  )
  found = function.of(Interval.from_number(exact(x)))
  expect found.encloses(Interval.from_number(exact(answer)))
  expect (found.width().to_float() / found.low.to_float()).abs() < 1e-20
}

test "the functions agree with each other to 30 digits, and with floats" (seed: u64) {
  var rng = random.new(seed)
  float = (rng.float() - 0.5) * pick(edit rng, [1e-9, 2.0, 100.0])
  x = at(float)
  (sin, cos) = x.sin_cos()
  differences = [
    x.exp().ln().minus(x),
    x.exp().times(x.negated().exp()).minus(one),
    sin.times(sin).plus(cos.times(cos)).minus(one),
    x.scaled(1).sin_cos().0.minus(sin.times(cos).scaled(1)),
  ]
  for difference in differences {
    expect difference.has_zero() and difference.width().to_float() < 1e-30
  }

  expect (sin.low.to_float() - float.sin()).abs() < 1e-15
  expect (cos.low.to_float() - float.cos()).abs() < 1e-15
  expect (x.exp().low.to_float() / float.exp() - 1.0).abs() < 1e-15
}

// Returns an interval, and a number in it.
fn random_interval(edit rng: random.Rng) -> (Interval, Interval) {
  size = pick(edit rng, [0.01, 1.0, 3.0, 50.0])
  offset = pick(edit rng, [0.0, 0.0, 2.0, -7.0])
  points = List.filled_by(3, _ => offset + size * F64(rng.below(21) - 10) / 10.0).sorted_by(x => x)
  (at(points[0]).hull(at(points[2])), at(points[1]))
}

test "a result holds for every number in the arguments" (seed: u64) {
  var rng = random.new(seed)
  (xs, x) = random_interval(edit rng)
  (ys, y) = random_interval(edit rng)
  expect xs.minus(ys).encloses(x.minus(y)) and xs.times(ys).encloses(x.times(y))
  expect xs.abs().encloses(x.abs())
  if x.is_zero() { return }

  expect xs.reciprocal().encloses(x.reciprocal())
  for function in Function.all { expect meet(function.of(xs), function.of(x)) }
}

test "values far outside a float's range are kept, and beyond that they're bounded" {
  expect at(1e6).exp().times(at(-1e6).exp()).minus(one).abs().high.to_float() < 1e-25
  expect at(1e300).exp().high == real.infinity and at(1e300).exp().low.is_finite()
  expect at(-1e300).exp().low == real.zero and at(-1e300).exp().high.is_positive()
  expect Function.all.map(function => function.of(everything))
    == [everything.abs(), everything, within_one, within_one]
  expect at(1e300).sin_cos().0 == within_one
}
