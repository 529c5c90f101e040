import random
import ./formula
import ./geometry { Window }
import ./helpers {
  SquareSheet, drawn, in_order, pick, pieces, plain_value, random_formula, window_of,
}
import ./view { View }

// Lines

type Near = Int where 0 <= it <= 40

test "a dashed line keeps four of every six cells, in any direction and any window" (
  ends: [Near; 4],
  left: Near,
  bottom: Near,
) {
  [x0, y0, x1, y1] = ends
  line = "line {x0} {y0} {x1} {y1}"
  var view = View.new(window_of(41, 41))
  path = drawn(view, line).keys().sorted_by(cell => (cell.x - x0).abs() + (cell.y - y0).abs())
  inked = path.chunks(6).map(six => copy six.first_items(4)).flat_map(dash => dash)

  view.set_window(Window { left, bottom, right: 40, top: 40 })
  expect drawn(view, line, :dashed)
    == Set.of(inked.filter(cell => cell.x >= left and cell.y >= bottom))
}

test "the longest line's dashes are counted from its first point" {
  view = View.new(window_of(8, 1))
  expect in_order(drawn(view, "line -1e9 0 1e9 0", :dashed).keys()).map(cell => cell.x)
    == [2, 3, 4, 5]
  expect in_order(drawn(view, "line 1e9 0 -1e9 0", :dashed).keys()).map(cell => cell.x)
    == [1, 2, 3, 4, 7]
}

// Measuring a curve's dashes

// The square sheet's cells are from 0 to `last` each way.
const last = 120

fn sheet_of(x0: F64, y0: F64, x1: F64, y1: F64) -> SquareSheet {
  SquareSheet { side: last + 1, x0, y0, x1, y1 }
}

// Checks the dashes and gaps that reach over 6 cells from the sheet's edge, and from each of the
// places where the curve may be uneven. Returns how many those are.
fn View.expect_even(self, line: Str, places: [(F64, F64)]) -> Int {
  solid = drawn(self, line)
  dashed = drawn(self, line, :dashed)
  expect solid.has_all(dashed)

  var checked = 0
  for (is_dash, length) in [(true, 4), (false, 2)] {
    for piece in pieces(solid.keys().filter(cell => dashed.has(cell) == is_dash)) {
      if not piece.any(cell => is_clear_of(cell, places)) { continue }
      if (piece.size - length).abs() > 1 { panic("{line} has {piece} in place of {length} cells") }
      checked += 1
    }
  }

  checked
}

fn is_clear_of(cell: Cell, places: [(F64, F64)]) -> Bool {
  Cell { x, y } = cell
  min(x, y) > 6
    and max(x, y) < last - 6
    and places.all(place => max((F64(x) - place.0).abs(), (F64(y) - place.1).abs()) > 6.0)
}

// Returns the ends of a path, and where it breaks, turns back while it's steep, or passes between
// flat and steep. A point with no value has a NaN.
fn uneven_places(path: [(F64, F64)]) -> List<(F64, F64)> {
  headings = List.filled_by(path.size - 1, i => {
    (run, rise) = (path[i + 1].0 - path[i].0, path[i + 1].1 - path[i].1)
    if rise.is_nan() {
      "none"
    } else if rise.abs() <= run.abs() + 1e-11 {
      "flat"
    } else if rise > 0.0 {
      "up"
    } else {
      "down"
    }
  })

  var places: List<(F64, F64)> = [path[0], path[path.size - 1]]
  for i in 1..headings.size {
    if headings[i] != headings[i - 1] { places.push(path[i]) }
  }

  places.filter(place => not place.1.is_nan())
}

// Arcs

test "an arc's dashes are even, however it's stretched or mirrored" (seed: u64) {
  var rng = random.new(seed)
  stretches = [1.0, -1.0, 0.5, 0.25, -0.2, 2.0]
  (wide, high) = (pick(edit rng, stretches), pick(edit rng, stretches))
  view = sheet_of(0.0, 0.0, F64(last) / wide, F64(last) / high).view()

  (x, y) = (F64(rng.below(4 * last)) / 4.0, F64(rng.below(4 * last)) / 4.0)
  (radius, start, sweep) = (40.0 + 50.0 * rng.float(), rng.below(360), rng.below(721) - 360)
  path = List.filled_by(2001, i => {
    angle = (F64(start) + F64(sweep * i) / 2000.0).to_radians()
    (x + wide * radius * angle.cos(), y + high * radius * angle.sin())
  })

  _ = view.expect_even("arc {x / wide} {y / high} {radius} {start} {sweep}", uneven_places(path))
}

test "an ellipse that's thinner than a cell is dashed along its length" {
  (width, height) = each((120.0, 120000.0), (120000.0, 120.0))
  view = sheet_of(0.0, 0.0, width, height).view()
  line = "arc {width / 2.0} {height / 2.0} 100 0 360"
  expect view.expect_even(line, []) >= 35
}

test "a huge arc's dashes are even, at any slope" {
  radius = each(1e4, 1e8, 1e11)
  degrees = each(0.0, 20.0, 44.0, 46.0, 90.0, 134.0, 136.0, 250.0, 330.0)
  (x, y) = (60.0 - radius * degrees.to_radians().cos(), 60.0 - radius * degrees.to_radians().sin())
  half = (200.0 / radius).to_degrees()
  view = View.new(window_of(last + 1, last + 1))
  expect view.expect_even("arc {x} {y} {radius} {degrees - half} {2.0 * half}", []) >= 35
}

// Graphs

// Each has (0, 0) near its middle, and two are mirrored.
const sheets: List<SquareSheet> = [
  sheet_of(-6.0, -6.0, 6.0, 6.0),
  sheet_of(10.37, -10.0, -9.63, 10.0),
  sheet_of(-3.4709, 3.5, 3.5291, -3.5),
  sheet_of(-8.5, -3.5, 7.5, 3.5),
]

// Finds where a graph may be uneven from points in plain floats, and checks the rest of it.
fn SquareSheet.expect_even(self, text: Str) -> Int {
  parsed = formula.parse(text, 1)
  path = List.filled_by(64 * last, i => {
    column = (F64(i) + 0.3) / 64.0
    y = plain_value(parsed, @x0 + (@x1 - @x0) * column / F64(last))
    (column, (y - @y0) / (@y1 - @y0) * F64(last))
  })

  @view().expect_even("graph {text}", uneven_places(path))
}

test "an everyday graph's dashes are even" {
  text = each(
    "0.3",
    "x",
    "0.05-x",
    "0.99x",
    "1.01x",
    "-1.5x+0.25",
    "1000x",
    "x^2-1",
    "x^3-3x",
    "x+x^3",
    "x+1/x",
    "2abs(x)-1",
    "1/x",
    "1/x^2",
    "(x^2-1)/(x-1)",
    "(x^3-3x^2+3x-1)/(x-1)^2",
    "sqrt(9-x^2)",
    "sqrt(x^2-1)",
    "sqrt(abs(x)-x)+3x",
    "cbrt(x)",
    "2^x",
    "ln(x)",
    "3sin(2x)",
    "tan(x)",
    "sin(x)/x",
  )
  expect each(sheets).expect_even(text) >= 4
}

test "a part that cancels leaves a graph's gaps where they were" (seed: u64) {
  set_time_limit(120s)
  var rng = random.new(seed)
  part = pick(edit rng, ["x", "3x", "x^2", "(x+1)^3"])
  zero = pick(edit rng, ["({part}-{part})", "(1-{part}+{part}-1)"])
  terms = [zero, "sqrt{zero}", "cbrt{zero}", "abs{zero}", "abs{zero}^0.7", "(-1)^{zero}-1"]
  line =
    "graph " + pick(edit rng, ["x^(2#)/40", "x^(3#)", "(x-9)^(-1#)", "0.3x#", "3x#", "2sin(x#)"])
  (plain, padded) = (line.replace("#", ""), line.replace("#", "+" + pick(edit rng, terms)))

  view = pick(edit rng, sheets).view()
  solid = drawn(view, padded) catch why {
    expect why is :too_detailed
    return
  }

  // A steep stretch may be drawn a cell thicker one way than the other.
  shared_cells = solid.intersection(drawn(view, plain))
  expect (padded, drawn(view, padded, :dashed).intersection(shared_cells))
    == (padded, drawn(view, plain, :dashed).intersection(shared_cells))
}

// Where two arms touch, a dash of each makes one piece. So this looks at the rows themselves.
test "both arms of a narrow V or pole have their gaps in the same rows" {
  view = View.new(window_of(last + 1, last + 1))
  middle = each(60.0, 60.25, 64.0, 64.5)
  line = each("graph 20abs(x-{middle})", "graph 10/(x-{middle})^2-5")
  expect drawn(view, line, :dashed) == drawn(view, line).filter(cell => cell.y % 6 < 4)
}

test "a spike that's far narrower than a column is dashed by rows" {
  view = View.new(window_of(last + 1, last + 1))
  spike = "graph 10+100e^(-(10^6(x-{each(60.0, 60.3, 64.0, 64.3)}))^2)"
  expect view.expect_even(spike, [(60.0, 10.0), (64.0, 10.0)]) >= 55
}

test "a dashed graph is refused just when the solid one is, and has only its cells" (seed: u64) {
  set_time_limit(120s)
  var rng = random.new(seed)
  line = "graph {random_formula(edit rng, 3)}"
  view = SquareSheet { side: 31, x0: -3.0, y0: -3.0, x1: 3.0, y1: 3.0 }.view()
  solid = drawn(view, line) catch _ {
    expect drawn(view, line, :dashed) fails :too_detailed
    return
  }

  expect solid.has_all(drawn(view, line, :dashed))
}

test "a graph's gaps count toward its 10,000 cells" {
  expect drawn(View.new(window_of(100, 100)), "graph 999sin(20x)", :dashed).size == 6800
  expect drawn(View.new(window_of(137, 73)), "graph 999sin(20x)", :dashed) fails :too_detailed
}
