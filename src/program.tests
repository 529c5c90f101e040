import random
import ./bounds { Extent }
import ./evaluator { max_respelled_steps }
import ./helpers { exact, meet, pick, plain_value, random_formula }
import ./real { Real }

fn bounds_of(text: Str, low: F64, high: F64, terms: Size = 2) -> Bounds? {
  range = Interval { low: Real.from_float(low), high: Real.from_float(high) }
  Program.new(formula.parse(text, 1)).bounds(range, terms)
}

test "a formula has no value where any part has none" {
  text = each(
    "1/(x-x)",
    "0*(1/0)",
    "1/(x+abs(x))",
    "sqrt(x)",
    "ln(x)",
    "log(0)",
    "0^x",
    "0^0",
    "x^0.5",
    "x^(1/3)",
    "x^(x/9)",
    "sqrt(x)^0",
  )
  expect bounds_of(text, -2.0, -1.0) is none
}

test "a range is only called unbroken if it is" {
  (text, extent) = each(
    ("x^3 + x^101 + cbrt(x) + abs(x)^0.5 + 2^x + tan(x) + 0^(x+2)", Extent.throughout),
    ("(x-2)^-3 + (x-2)^0", :throughout),
    ("sqrt(x) + ln(0.5-x)", :stretch),
    ("x^-0.5", :stretch),
    ("sqrt(x^2-0.25)", :patchy),
    ("ln(abs(x))", :patchy),
    ("0*(1/x)", :patchy),
    ("x^0", :patchy),
    ("x^-2", :patchy),
    ("(-2)^(x^2)", :patchy),
    ("abs(x)^x", :patchy),
    ("tan(2x)", :patchy),
    ("sin(abs(x)/x)", :patchy),
  )
  expect bounds_of(text, -1.0, 1.0)?.extent == extent
}

test "a negative number has whole powers, whose signs alternate" {
  (text, value) =
    each(("x^2", 4.0), ("x^-1", -0.5), ("x^0", 1.0), ("x^101/2^100", -2.0), ("x^x", 0.25))
  expect bounds_of(text, -2.0, -2.0)?.value().low.to_float().is_near(value, 1e-15) == true
}

test "a part with no x that's exactly 0, or a pole, is taken for one" {
  text = each("1/(0.1+0.2-0.3)", "x/sin(pi)", "tan(pi/2)", "ln(sqrt(2)^2-2)", "cos(pi/2)^-x")
  expect bounds_of(text, 1.0, 2.0) is none
  expect bounds_of("sqrt(sin(pi)) + (-x)^(0.1*30) + (-x)^log(100)", 1.0, 2.0)?.extent == :throughout
}

test "a part that's only close to 0, or to a whole power, isn't" {
  expect bounds_of(each("sqrt(1-(1+10^-400))", "sqrt(-e^-999)"), 1.0, 2.0) is none
  expect bounds_of("1/(1+10^-400-1) + tan(1.57079632679489661923)", 1.0, 2.0)?.extent == :throughout

  text = each("(-x)^(2+10^-400)", "1/sin(10^50)", "1/(10^50+pi-10^50)")
  expect bounds_of(text, 1.0, 2.0)?.extent == :patchy
}

test "the same guess can be made at one x" {
  x = Interval.from_number(exact("0.3"))
  (text, extent) = each(
    ("sqrt(0.09-x^2)", some(Extent.throughout)),
    ("(-2)^(10x)", some(:throughout)),
    ("1/cbrt(x-0.3)", none),
    ("tan(5pi x)", none),
  )
  parsed = formula.parse(text, 1)
  expect Program.new(parsed).bounds(x, 1)?.extent == :patchy
  expect Program.new(parsed, guesses_at_x: true).bounds(x, 1)?.extent == extent
}

test "a negative number's powers are only single points, if the exponent keeps moving" {
  expect bounds_of(each("(-2)^x", "x^(1/x)"), -3.0, -0.01) is none
}

test "with enough terms, parts that cancel leave almost nothing" {
  found = bounds_of("(x-1)^3 - (x^3-3x^2+3x-1)", 0.0, 9.0, 5) else panic("it has a value")
  expect found.value().abs().high.to_float() < 1e-30
}

test "a part that's repeated is only worked out once" {
  program = Program.new(formula.parse("tan(x)cos(x)-sin(x)", 1))
  expect program.steps
    == [:x, :sin(0), :cos(0), :quotient(1, 2), :product(3, 2), :negative(1), :sum(4, 5)]
}

test "any formula's values and slopes are within its bounds" (seed: u64) {
  var rng = random.new(seed)
  text = random_formula(edit rng, 3)
  low = F64(rng.below(33) - 16) / 4.0
  width = pick(edit rng, [0.001, 0.25, 1.0, 4.0])
  found = bounds_of(text, low, low + width, 1 + rng.below(series.max_terms))

  parsed = formula.parse(text, 1)
  for _ in 0..20 {
    (x, step) = (low + width * (0.01 + 0.9 * rng.float()), width * 0.05)
    (y, next) = (plain_value(parsed, x), plain_value(parsed, x + step))

    // Floats can't be trusted where the least error matters.
    error = 1e-9 * (1.0 + y.abs() + next.abs())
    is_steady = [x, x + step].all(at => {
      (plain_value(parsed, at, 1e-13) - plain_value(parsed, at)).abs() < error / 10.0
    })

    if not is_steady { continue }

    Bounds { series, extent } = found else panic("{text} has a value at {x}")
    expect is_within(y, series.value(), error)
    if extent is not :patchy {
      expect is_within((next - y) / step, series.slope(), error / step)
    }
  }
}

fn is_within(value: F64, range: Interval, error: F64) -> Bool {
  range.low.to_float() - error <= value <= range.high.to_float() + error
}

// Returns a formula that uses a few parts many times, so that they often cancel.
fn repetitive_formula(edit rng: random.Rng, parts: [Str], depth: Int) -> Text {
  if depth == 0 { return pick(edit rng, parts) }

  inner = repetitive_formula(edit rng, parts, depth - 1)
  match rng.below(10) {
    0 => "({inner})^{rng.below(6) - 2}"
    1 => "{pick(edit rng, ["sqrt", "abs", "ln"])}({inner})"
    else => {
      other = repetitive_formula(edit rng, parts, rng.below(depth))
      "({inner}{pick(edit rng, ["+", "+", "-", "-", "*", "*-", "/", "/"])}{other})"
    }
  }
}

test "respelling a formula changes neither its values and slopes, nor where it has them" (
  seed: u64,
) {
  var rng = random.new(seed)
  kinds = ["x", "(1/x)", "(x-1)", "tan(x)", "cos(x)", "(x-abs(x))", "e^(1/x)", "2^-x", "0^x", "x^x"]
  (first, second) = (pick(edit rng, kinds), pick(edit rng, kinds))
  text = repetitive_formula(edit rng, [first, first, second, "3"], 4)
  plain = Program.new(formula.parse(text, 1))

  (low, width) = (F64(rng.below(17) - 8) / 4.0, pick(edit rng, [1.0 / 1024.0, 0.25, 2.0]))
  range = Interval { low: Real.from_float(low), high: Real.from_float(low + width) }
  found = plain.respelled(max_respelled_steps).bounds(range, 2 + rng.below(8))
  for eighth in 0..=8 {
    x = low + width * F64(eighth) / 8.0
    exact = plain.bounds(Interval.of(Real.from_float(x)), 2) else {
      expect (text, x, found?.extent == :throughout) == (text, x, false)
      continue
    }

    // Single points, as of x^x at -1, needn't be in the bounds of a stretch.
    if exact.extent is not :throughout or (x < 0.0 and text.contains("x^x")) { continue }
    Bounds { series, extent } = found else panic("{text} has a value at {x}")
    is_slope_right =
      extent is :patchy or eighth % 8 == 0 or meet(series.slope(), exact.series.slope())
    expect (text, x, meet(series.value(), exact.value()), is_slope_right) == (text, x, true, true)
  }
}

test "a formula in which nothing cancels takes no more work when it's respelled" {
  text =
    each("1/x+1", "sin(x)+sin(3x)/3+sin(5x)/5", "x^2/(x-1)", "1/(1+x^2)+1/(2+x^2)", "1/(1+e^x)")
  plain = Program.new(formula.parse(text, 1))
  expect plain.respelled(max_respelled_steps).work(5) == plain.work(5)
}
