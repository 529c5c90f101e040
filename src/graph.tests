// These check README.md's rules for a graph's ink, and its limits.
import random
import ./curve { Span }
import ./dash { Style }
import ./formula { Formula }
import ./helpers {
  SquareSheet, cells_around, drawn, exact, pick, pieces, plain_value, point, random_formula,
  window_of, xy,
}
import ./number { Number }
import ./view { Scale, View }

const standard: SquareSheet = SquareSheet { side: 201, x0: -10.0, y0: -10.0, x1: 10.0, y1: 10.0 }

const sheets: List<SquareSheet> = [
  SquareSheet { side: 41, x0: -10.0, y0: -10.0, x1: 10.0, y1: 10.0 },
  SquareSheet { side: 30, x0: -4.0, y0: -4.0, x1: 4.0, y1: 4.0 },
  SquareSheet { side: 21, x0: 2.5, y0: 5.0, x1: -2.5, y1: -5.0 },
  SquareSheet { side: 25, x0: -1.37, y0: -0.9, x1: 5.11, y1: 2.3 },
]

fn column_of(cells: Set<Cell>, x: Int) -> List<Int> {
  cells.keys().filter(cell => cell.x == x).map(cell => Int(cell.y)).sorted()
}

fn rows(low: Int, high: Int) -> List<Int> { List.filled_by(high - low + 1, n => low + n) }

// A plain model, which finds points of the curve in floats

// A point of the true curve, in columns and rows. Its row is NaN if there's no value.
data Spot { column: F64, row: F64, signs: Int }

// Stands for the signs of all the formula's parts. However narrow a pole or a gap is, these change.
fn signs_at(formula: Formula, x: F64) -> Int {
  inner = match formula {
    :number(_) | :x | :pi | :e => 0
    :negative(part) | :call(_, part) => signs_at(part, x)
    :operation(_, left, right) => signs_at(left, x) *% 1009 +% signs_at(right, x)
  }

  value = plain_value(formula, x)
  if formula is :operation(:power, base, exponent) {
    // A float can't hold this power, or can't say whether its exponent is whole.
    power = plain_value(exponent, x)
    size = power * plain_value(base, x).abs().ln()
    if size.is_finite() and size.abs() > 300.0 { fail BeyondModel {} }
    is_doubtful = power.abs() > 1e9 or 0.0 < (power - power.round()).abs() < 1e-14
    if plain_value(base, x) < 0.0 and is_doubtful { fail BeyondModel {} }
  }

  inner *% 3 +% if value.is_nan() { 0 } else if value > 0.0 { 1 } else { 2 }
}

data Model { sheet: SquareSheet, formula: Formula, from: F64, to: F64 }

fn Model.at(self, column: F64, nudge: F64 = 0.0) -> Spot {
  SquareSheet { side, x0, x1, .. } = @sheet
  steps = F64(side - 1)
  @at_x((x0 * (steps - column) + x1 * column) / steps, column, nudge)
}

fn Model.at_x(self, x: F64, column: F64, nudge: F64 = 0.0) -> Spot {
  SquareSheet { side, y0, y1, .. } = @sheet
  steps = F64(side - 1)
  y = if @from <= x <= @to { plain_value(@formula, x, nudge) } else { F64.nan() }
  Spot { column, row: (y - y0) / (y1 - y0) * steps, signs: signs_at(@formula, x) }
}

// Whether floats are good enough here.
fn Model.is_sure(self, spot: Spot) -> Bool { (@at(spot.column, 1e-14).row - spot.row).abs() < 1e-3 }

// Adds the points after `a`, up to `b`, as closely as it takes for neighbors to be within a tenth
// of a row. It fails if that's too many.
fn Model.add_between(self, edit spots: List<Spot>, a: Spot, b: Spot) {
  if spots.size > 30_000 { fail BeyondModel {} }
  is_off_sheet = max(a.row, b.row) < -2.0 or min(a.row, b.row) > F64(@sheet.side + 1)
  is_done = (a.row - b.row).abs() < 0.1
    or (a.row.is_nan() == b.row.is_nan() and (a.row.is_nan() or is_off_sheet))
  if (is_done and a.signs == b.signs) or b.column - a.column < finest { return spots.push(b) }

  middle = @at((a.column + b.column) / 2.0)
  @add_between(edit spots, a, middle)  // allow(may-not-terminate): The width is halved.
  @add_between(edit spots, middle, b)
}

type BeyondModel {}

const finest = 1e-13  // in columns

// Floats can't follow log(x) all the way down. So where they give out, and the curve is still on
// its way up or down as it comes from this side, it may go on in that direction.
fn Model.tail(self, end: Spot, side: F64) -> List<Cell> {
  rise = end.row - @at(end.column + side * 100.0 * finest).row
  if not (rise.abs() > 0.001) { return [] }
  List
    .filled_by(@sheet.side, y => Spot { ..end, row: F64(y) })
    .filter(spot => (spot.row - end.row) * rise > 0.0)
    .flat_map(spot => spot.near_cells())
}

fn Model.spots(self) -> List<Spot> {
  var spots: List<Spot> = [@at(-1.0)]
  for i in 1..=32 * (@sheet.side + 1) {
    @add_between(edit spots, spots[spots.size - 1], @at(F64(i) / 32.0 - 1.0))
  }

  spots
}

fn Spot.near_cells(self) -> List<Cell> {
  var cells = List<Cell>()
  if not (@row.abs() < 1e6) { return cells }
  for x in [@column.floor(), @column.ceil()] {
    for y in [@row.floor(), @row.ceil()] { cells.push(xy(x.to_int_clamped(), y.to_int_clamped())) }
  }

  cells
}

fn Model.expect_rules(self, cells: Set<Cell>, text: Str) {
  spots = @spots()
  last = F64(@sheet.side - 1)

  // There's no ink where the curve isn't.
  var near_curve = Set.of(spots.flat_map(spot => spot.near_cells()))
  for i in 1..spots.size {
    if spots[i].column - spots[i - 1].column >= finest { continue }
    near_curve.extend(@tail(spots[i - 1], -1.0) + @tail(spots[i], 1.0))
  }

  for x in [@from, @to].filter(end => end.abs() < 99.0) {
    near_curve.extend(@at_x(x, (x - @sheet.x0) / (@sheet.x1 - @sheet.x0) * last).near_cells())
  }

  if cells.difference(near_curve).keys().first() is some(cell) {
    panic("{text} has stray ink at {cell}")
  }

  // Every point is near ink, and an unbroken stretch is near one piece of it.
  var piece_of = Map<Cell, Int>()
  for number, piece in pieces(cells.keys()) {
    for cell in piece { piece_of[cell] = number }
  }

  var previous: (Spot, Int)? = none
  for i in 1..spots.size - 1 {
    spot = spots[i]
    is_wide = [-2e-6, 2e-6].all(step => (@at(spot.column + step).row - spot.row).abs() < 0.1)
    if not (0.0 <= spot.column <= last and 0.0 <= spot.row <= last and is_wide and @is_sure(spot)) {
      previous = none
      continue
    }

    piece = spot.near_cells().filter_map(cell => piece_of.get(cell)).first()
      else panic("{text} has no ink near {spot}")
    if previous is some((before, number)) and (before.row - spot.row).abs() < 0.1 {
      expect (text, spot, piece) == (text, spot, number)
    }

    previous = (spot, piece)
  }

  for x in 0..@sheet.side { @expect_column(x, spots, cells, text) }
}

// A column has its nearest cell, and if the curve is no steeper than a diagonal, only that.
fn Model.expect_column(self, x: Int, spots: [Spot], cells: Set<Cell>, text: Str) {
  center = @at(F64(x))
  if not ((@at(F64(x), 1e-14).row - center.row).abs() < 1e-10) { return }

  row = (center.row + 0.5 + 2e-10).floor().to_int_clamped()
  inked = List.filled_by(@sheet.side, y => y).filter(y => cells.has(Cell { x, y }))
  expected: List<Int> = if 0 <= row < @sheet.side { [row] } else { [] }
  around = spots[
    spots.partition_point(spot => spot.column < F64(x - 1))..spots.partition_point(
      spot => spot.column <= F64(x + 1)
    )
  ]
  is_gentle = List
    .filled_by(around.size - 1, i => (around[i], around[i + 1]))
    .all(((a, b)) => (b.row - a.row).abs() <= b.column - a.column + 1e-11)
  expect (text, x, if is_gentle { inked } else { inked.filter(y => y == row) })
    == (text, x, expected)
}

fn SquareSheet.expect_graph(self, text: Str, from: F64 = -1e9, to: F64 = 1e9) {
  model = Model { sheet: self, formula: formula.parse(text, 1), from, to }
  graph = "{text} from {from} to {to}"
  model.expect_rules(@graph(graph), "{graph}, on {self},")
}

// The rules for ink

test "everyday formulas are drawn by the rules" {
  text = each(
    "x+0.25",
    "0.25-x",
    "2x",
    "-7x+1",
    "x^2-4",
    "x^3-3x",
    "abs(x)+0.25",
    "9abs(x-0.1)",
    "1/x",
    "1/(x-1)^2",
    "(x^2-4)/(x-2)",
    "(x^2-1.21)/(x-1.1)",
    "1/(x^2-2x+1)",
    "1/(x-1)-2/(x^2-1)",
    "abs(x-1)/(x-1)",
    "sqrt(x)",
    "sqrt(4-x^2)",
    "sqrt(x^2-2x+1)",
    "cbrt(x-0.3)",
    "x^(2/3)",
    "2^x",
    "e^(-x^2)",
    "ln(x)",
    "log(abs(x))",
    "x ln(x)",
    "3sin(4x)",
    "tan(x)",
    "1/cos(x)",
    "sin(x)/x",
    "x sin(1/x)",
    "sqrt(sin(x))",
    "sin(x)^2+cos(x)^2",
    "x^x",
  )
  each(sheets).expect_graph(text)
}

test "any formula is drawn by the rules, or refused" (seed: u64) {
  set_time_limit(120s)
  var rng = random.new(seed)
  text = random_formula(edit rng, 3)
  from = F64(rng.below(60) - 50) / 10.0
  (low, high) = if rng.below(2) == 0 {
    (-1e9, 1e9)
  } else {
    (from, from + F64(1 + rng.below(400)) / 100.0)
  }

  pick(edit rng, sheets).expect_graph(text, low, high) catch why {
    expect why is BeyondModel(_) | Refusal(:too_detailed)
  }
}

type Inset = Int where 0 <= it <= 9

test "inside any window, a graph is just what it is without one" (seed: u64, insets: [Inset; 4]) {
  set_time_limit(120s)
  var rng = random.new(seed)
  text = random_formula(edit rng, 3)
  style = each(Style.all)
  unclipped = sheets[0].graph(text, style) catch _ { return }

  // Each scale has two cells to a unit, with (0, 0) in the middle of the sheet.
  [left, bottom, right, top] = insets
  window = Window { left: 2 * left, bottom: 2 * bottom, right: 40 - 2 * right, top: 40 - 2 * top }
  var view = View.new(window_of(41, 41))
  view.set_window(window)
  view.scale =
    Scale.between(point(F64(left - 10), F64(bottom - 10)), point(F64(10 - right), F64(10 - top)))
  expect drawn(view, "graph {text}", style) == unclipped.filter(cell => window.has(cell))
}

test "detail that's far narrower than a column is drawn" {
  expect column_of(standard.graph("5e^(-(10^6(x-0.03))^2)"), 100) == rows(100, 150)
  expect column_of(standard.graph("sqrt(1-(10^6(x-0.03))^2)"), 100) == rows(100, 110)
  expect column_of(standard.graph("0.00001/(x-0.03)"), 100) == rows(0, 200)
  expect column_of(standard.graph("sin(1/x)"), 100) == rows(90, 110)
}

test "nothing crosses a jump, though a steep stretch that looks like one is joined" {
  expect column_of(standard.graph("1/(1+e^(1/x))"), 100) == [100, 110]
  expect column_of(standard.graph("(x-0.03)/sqrt((x-0.03)^2)"), 100) == [90, 110]
  expect column_of(standard.graph("(x-0.03)/sqrt((x-0.03)^2+10^-30)"), 100) == rows(90, 110)
}

test "a column has its cell if there's a value just there, and only then" {
  expect standard.graph("sqrt(-(x-0.3)^2)").keys() == [Cell { x: 103, y: 100 }]
  expect column_of(standard.graph("(-2)^x"), 130) == [20]
  expect column_of(standard.graph("(x-0.3)^0.01"), 103) == rows(100, 110)
  expect column_of(standard.graph("5abs(x-0.3)/(x-0.3)"), 103) == [50, 150]
  expect standard.graph(each("tan(pi/2)", "1/(x-x)", "ln(x-abs(x))", "1/(x^2-x^2)")).is_empty()
}

test "a graph keeps to its range" {
  expect standard.graph("0 from 0.02 to 0.03").keys() == [Cell { x: 100, y: 100 }]
  expect standard.graph("1/x from 10.06 to 1e300").is_empty()
  expect column_of(standard.graph("100x from -0.031 to 0.012"), 100) == rows(69, 112)
}

// Parts that cancel

// Two graphs of one curve needn't have the same cells where it's steep, but neither can stray.
fn SquareSheet.expect_same_curve(self, text: Str, plain: Str) {
  cells = @graph(text) catch _ { panic("{text} is refused, on {self}") }
  expected = @graph(plain)
  for (these, those) in [(cells, expected), (expected, cells)] {
    for cell in these {
      is_on_edge = min(cell.y, @side - 1 - cell.y) == 0
      is_near = cells_around(cell).any(neighbor => those.has(neighbor))
      expect (text, cell, is_on_edge or is_near) == (text, cell, true)
    }
  }

  expect (text, pieces(cells.keys()).size) == (text, pieces(expected.keys()).size)
}

test "parts that cancel or overflow a float leave the plain graph" {
  (text, plain) = each(
    ("x(x^3-3x^2+3x-1)/(x-1)^3", "x"),
    ("(1-cos(x))/x^2", "2(sin(x/2)/x)^2"),
    ("1/x-1/x+0.05", "0.05"),
    ("tan(x)cos(x)", "sin(x)"),
    ("ln(e^(1000x))/1000", "x"),
    ("(x+10^20)-10^20", "x"),
    ("sqrt(x^2-x^2)", "0"),
  )
  expect standard.graph(text) == standard.graph(plain)
}

test "an identity's sides are the same curve, however their ratios are spelled" (seed: u64) {
  set_time_limit(240s)
  var rng = random.new(seed)

  // S is the square of a secant and T that of a tangent, or else they're the cosecant's and the
  // cotangent's. A is the ratio's top, and B is its bottom.
  secant = pick(edit rng, ["1/B^2", "(1/B)^2", "B^-2", "1/B/B", "1/(B*B)"])
  (top, bottom, tangents) = pick(edit rng, [
    ("sin(X)", "cos(X)", ["tan(X)^2", "tan(X)A/B", "A^2/B^2", "(A/B)^2"]),
    ("cos(X)", "sin(X)", ["1/tan(X)^2", "tan(X)^-2", "A^2/B^2", "(1/tan(X))^2"]),
  ])
  (left, right) = pick(edit rng, [
    ("S-T", "1"),
    ("S-1-T", "0"),
    ("x/2+T-S", "x/2-1"),
    ("T-A^2-T*A^2", "0"),
    ("S^2-T^2", "S+T"),
    ("(S-T)/B", "1/B"),
    ("sqrt(4S-4T)", "2"),
  ])
  (tangent, angle) = (pick(edit rng, tangents), pick(edit rng, ["x", "x/2", "x-0.3", "1.5x"]))
  sides = [left, right].map(
    side => side
      .replace("S", "({secant})")
      .replace("T", "({tangent})")
      .replace("A", top)
      .replace("B", bottom)
      .replace("X", angle)
  )
  SquareSheet { ..standard, side: 101 + rng.below(400) }.expect_same_curve(sides[0], sides[1])
}

test "a ratio of exponentials is the same curve as its spelling with just one" (seed: u64) {
  set_time_limit(240s)
  var rng = random.new(seed)
  exponent = pick(edit rng, ["1/x", "-2/(x-2.03)", "1/x^2", "tan(x/3)", "500x", "9^6(1.31-x)"])
  (u, v, ratio) = pick(edit rng, [
    ("e^(G)", "1", "e^(G)"),
    ("0.5^(G)", "1", "0.5^(G)"),
    ("e^(G)", "e^-(G)", "e^(2(G))"),
    ("2^(G)", "9^(G)", "(2/9)^(G)"),
  ])

  // Each form is of a fraction that goes from b/d to a/c as u/v grows.
  (a, b, c, d) = (2 + rng.below(5), -rng.below(5), 1 + rng.below(2), 1 + rng.below(3))
  fraction = pick(edit rng, ["(N)/(D)", "(D)^-1(N)", "1/(D)*(N)", "{a}*U/(D)+{b}*V/(D)"])
  form = pick(edit rng, ["F", "F", "x/3+F", "cbrt(99F)", "(F+5)^2/20"])
  text = form
    .replace("F", "({fraction})")
    .replace("N", "{a}*U+{b}*V")
    .replace("D", "{d}*V+{c}*U")
    .replace("U", u)
    .replace("V", v)
  plain = form.replace("F", "({a}/{c}+({b}-{a * d}/{c})/({c}*{ratio}+{d}))")
  SquareSheet { ..standard, side: 101 + rng.below(101) }.expect_same_curve(
    text.replace("G", exponent),
    plain.replace("G", exponent),
  )
}

// Refusals

test "a graph that can't be made out is refused, and not guessed at" {
  text = each(
    "sqrt(-1+e^(x+100)/(1+e^(x+100)))",
    "sin(10^50x)",
    "(x+10^50)-10^50",
    "(-1)^(2+10^-50)",
    "sqrt(1/x-1/x-e^-100)",
    "10^25sqrt(1/x-1/x+e^-100)",
  )
  expect standard.graph(text) fails :too_detailed
}

test "a graph may have 10,000 cells after clipping, and no more" {
  var view = View.new(window_of(500, 500))
  view.set_window(window_of(100, 100))
  expect drawn(view, "graph 999sin(20x)").size == 10_000

  view.set_window(window_of(137, 73))
  expect drawn(view, "graph 999sin(20x)") fails :too_detailed
}

test "tan(x) on the widest sheet takes under a tenth of the work that's allowed" {
  step = Number.whole(20).over(Number.whole(499))
  rows_of_tan = formula.parse("249.5 + 24.95tan(x)", 1)
  tangent = Curve.new(rows_of_tan, Number.whole(-10), step, none)
  expect trace(tangent, window_of(500, 500), max_work / 10).size > 3000
}

test "a graph is refused once its work runs out" {
  wave = Curve.new(formula.parse("9sin(9x)", 1), Number.whole(0), Number.whole(1), none)
  expect trace(wave, window_of(10, 10), 100_000).size == 100
  expect trace(wave, window_of(10, 10), 10_000) fails :too_detailed
}

test "paper outside a graph's range makes no difference, however little work is allowed" (
  seed: u64,
) {
  var rng = random.new(seed)
  parsed = formula.parse(random_formula(edit rng, 3), 1)
  (left, width) = (rng.below(496), 1 + rng.below(4))
  xs = Span { from: Number.whole(left), to: Number.whole(left + width) }
  traced = Curve.new(parsed, Number.whole(0), Number.whole(1), xs)

  work = 1 << rng.below(20)
  (paper, strip) = (window_of(500, 9), Window { left, bottom: 0, right: left + width, top: 8 })
  cells = trace(traced, strip, work) catch _ {
    expect trace(traced, paper, work) fails :too_detailed
    return
  }

  expect trace(traced, paper, work) == cells
}
