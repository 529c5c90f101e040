import random
import ./command
import ./formula
import ./geometry { Window }
import ./helpers { in_order, pieces, plain_value, point, random_formula, window_of }
import ./view { Scale, View }

// Returns the shape's cells, in the order of their columns and then their rows.
fn View.cells(self, style: Style, line: Str) -> List<Cell> {
  some(:draw(shape)) = command.parse(line) else panic("that isn't a shape: {line}")
  in_order(@stroke(:black, shape, style).cells.keys())
}

type Near = Int where 0 <= it <= 40

test "a dashed line keeps four of every six cells, in any direction and any window" (
  ends: [Near; 4],
  left: Near,
  bottom: Near,
) {
  [x0, y0, x1, y1] = ends
  line = "line {x0} {y0} {x1} {y1}"
  var view = View.new(window_of(41, 41))
  path = view.cells(:solid, line).sorted_by(cell => (cell.x - x0).abs() + (cell.y - y0).abs())
  inked = path.chunks(6).map(six => copy six.first_items(4)).flat_map(dash => dash)

  view.set_window(Window { left, bottom, right: 40, top: 40 })
  expect view.cells(:dashed, line)
    == in_order(inked.filter(cell => cell.x >= left and cell.y >= bottom))
}

test "the longest line's dashes are counted from its first point" {
  view = View.new(window_of(8, 1))
  expect view.cells(:dashed, "line -1e9 0 1e9 0").map(cell => cell.x) == [2, 3, 4, 5]
  expect view.cells(:dashed, "line 1e9 0 -1e9 0").map(cell => cell.x) == [1, 2, 3, 4, 7]
}

// The square sheet's cells are from 0 to `last` each way.
const last = 120

// Checks the dashes and gaps that reach over 6 cells from the sheet's edge, and from each of the
// places where the curve may be uneven. Returns how many those are.
fn View.expect_even(self, line: Str, places: [(F64, F64)]) -> Int {
  solid = @cells(:solid, line)
  dashed = Set.of(@cells(:dashed, line))
  expect Set.of(solid).has_all(dashed)

  var checked = 0
  for (is_dash, length) in [(true, 4), (false, 2)] {
    for piece in pieces(solid.filter(cell => dashed.has(cell) == is_dash)) {
      if not piece.any(cell => is_clear_of(cell, places)) { continue }
      if (piece.size - length).abs() > 1 { panic("{line} has {piece} in place of {length} cells") }
      checked += 1
    }
  }

  checked
}

fn is_clear_of(cell: Cell, places: [(F64, F64)]) -> Bool {
  Cell { x, y } = cell
  min(x, y) > 6
    and max(x, y) < last - 6
    and places.all(place => max((F64(x) - place.0).abs(), (F64(y) - place.1).abs()) > 6.0)
}

// Returns the ends of a path, and where it breaks, turns back while it's steep, or passes between
// flat and steep. A point with no value has a NaN.
fn uneven_places(path: [(F64, F64)]) -> List<(F64, F64)> {
  headings = List.filled_by(path.size - 1, i => {
    (run, rise) = (path[i + 1].0 - path[i].0, path[i + 1].1 - path[i].1)
    if rise.is_nan() {
      "none"
    } else if rise.abs() <= run.abs() + 1e-11 {
      "flat"
    } else if rise > 0.0 {
      "up"
    } else {
      "down"
    }
  })

  var places: List<(F64, F64)> = [path[0], path[path.size - 1]]
  for i in 1..headings.size {
    if headings[i] != headings[i - 1] { places.push(path[i]) }
  }

  places.filter(place => not place.1.is_nan())
}

test "an arc's dashes are even, however it's stretched or mirrored" (seed: u64) {
  var rng = random.new(seed)
  stretches = [1.0, -1.0, 0.5, 0.25, -0.2, 2.0]
  (wide, high) = (stretches[rng.below(6)], stretches[rng.below(6)])
  var view = View.new(window_of(last + 1, last + 1))
  view.scale = Scale.between(point(0.0, 0.0), point(F64(last) / wide, F64(last) / high))

  (x, y) = (F64(rng.below(4 * last)) / 4.0, F64(rng.below(4 * last)) / 4.0)
  (radius, start, sweep) = (40.0 + 50.0 * rng.float(), rng.below(360), rng.below(721) - 360)
  path = List.filled_by(2001, i => {
    angle = (F64(start) + F64(sweep * i) / 2000.0).to_radians()
    (x + wide * radius * angle.cos(), y + high * radius * angle.sin())
  })

  _ = view.expect_even("arc {x / wide} {y / high} {radius} {start} {sweep}", uneven_places(path))
}

test "an ellipse that's thinner than a cell is dashed along its length" {
  var view = View.new(window_of(last + 1, last + 1))
  (width, height) = each((120.0, 120000.0), (120000.0, 120.0))
  view.scale = Scale.between(point(0.0, 0.0), point(width, height))
  line = "arc {width / 2.0} {height / 2.0} 100 0 360"
  expect view.expect_even(line, []) >= 35
}

test "a huge arc's dashes are even, at any slope" {
  radius = each(1e4, 1e8, 1e11)
  degrees = each(0.0, 20.0, 44.0, 46.0, 90.0, 134.0, 136.0, 250.0, 330.0)
  (x, y) = (60.0 - radius * degrees.to_radians().cos(), 60.0 - radius * degrees.to_radians().sin())
  half = (200.0 / radius).to_degrees()
  view = View.new(window_of(last + 1, last + 1))
  expect view.expect_even("arc {x} {y} {radius} {degrees - half} {2.0 * half}", []) >= 35
}

// A scale with (0, 0) near the middle of the sheet. A negative length mirrors its axis.
data Axes { width: F64, height: F64, shift: F64 = 0.0 }

const all_axes: [Axes; 4] = [
  Axes { width: 12.0, height: 12.0 },
  Axes { width: -20.0, height: 20.0, shift: 0.37 },
  Axes { width: 7.0, height: -7.0, shift: 0.0291 },
  Axes { width: 16.0, height: 7.0, shift: -0.5 },
]

fn Axes.origin(self) -> (F64, F64) { (@shift - @width / 2.0, -@height / 2.0) }

fn Axes.view(self) -> View {
  (x0, y0) = @origin()
  var view = View.new(window_of(last + 1, last + 1))
  view.scale = Scale.between(point(x0, y0), point(x0 + @width, y0 + @height))
  view
}

// Finds where a graph may be uneven from points in plain floats, and checks the rest of it.
fn Axes.expect_even(self, text: Str) -> Int {
  (x0, y0) = @origin()
  parsed = formula.parse(text, 1)
  path = List.filled_by(64 * last, i => {
    column = (F64(i) + 0.3) / 64.0
    (column, (plain_value(parsed, x0 + @width * column / F64(last)) - y0) / @height * F64(last))
  })

  @view().expect_even("graph {text}", uneven_places(path))
}

test "an everyday graph's dashes are even" {
  text = each(
    "0.3",
    "x",
    "0.05-x",
    "0.99x",
    "1.01x",
    "-1.5x+0.25",
    "1000x",
    "x^2-1",
    "x^3-3x",
    "x+x^3",
    "x+1/x",
    "2abs(x)-1",
    "1/x",
    "1/x^2",
    "(x^2-1)/(x-1)",
    "(x^3-3x^2+3x-1)/(x-1)^2",
    "sqrt(9-x^2)",
    "sqrt(x^2-1)",
    "sqrt(abs(x)-x)+3x",
    "cbrt(x)",
    "2^x",
    "ln(x)",
    "3sin(2x)",
    "tan(x)",
    "sin(x)/x",
  )
  expect each(all_axes[0], all_axes[1], all_axes[2], all_axes[3]).expect_even(text) >= 4
}

test "a part that cancels leaves a graph's gaps where they were" (seed: u64) {
  set_time_limit(120s)
  var rng = random.new(seed)
  part = ["x", "3x", "x^2", "(x+1)^3"][rng.below(4)]
  zero = ["({part}-{part})", "(1-{part}+{part}-1)"][rng.below(2)]
  terms = [zero, "sqrt{zero}", "cbrt{zero}", "abs{zero}", "abs{zero}^0.7", "(-1)^{zero}-1"]
  line = "graph " + ["x^(2#)/40", "x^(3#)", "(x-9)^(-1#)", "0.3x#", "3x#", "2sin(x#)"][rng.below(6)]
  (plain, padded) = (line.replace("#", ""), line.replace("#", "+" + terms[rng.below(6)]))

  view = all_axes[rng.below(4)].view()
  solid = view.cells(:solid, padded) catch why {
    expect why is :too_detailed
    return
  }

  // A steep stretch may be drawn a cell thicker one way than the other.
  shared_cells = Set.of(solid).intersection(Set.of(view.cells(:solid, plain)))
  expect (padded, view.cells(:dashed, padded).filter(cell => shared_cells.has(cell)))
    == (padded, view.cells(:dashed, plain).filter(cell => shared_cells.has(cell)))
}

// Where two arms touch, a dash of each makes one piece. So this looks at the rows themselves.
test "both arms of a narrow V or pole have their gaps in the same rows" {
  view = View.new(window_of(last + 1, last + 1))
  middle = each(60.0, 60.25, 64.0, 64.5)
  line = each("graph 20abs(x-{middle})", "graph 10/(x-{middle})^2-5")
  expect view.cells(:dashed, line) == view.cells(:solid, line).filter(cell => cell.y % 6 < 4)
}

test "a spike that's far narrower than a column is dashed by rows" {
  view = View.new(window_of(last + 1, last + 1))
  spike = "graph 10+100e^(-(10^6(x-{each(60.0, 60.3, 64.0, 64.3)}))^2)"
  expect view.expect_even(spike, [(60.0, 10.0), (64.0, 10.0)]) >= 55
}

test "a dashed graph is refused just when the solid one is, and has only its cells" (seed: u64) {
  set_time_limit(120s)
  var rng = random.new(seed)
  line = "graph {random_formula(edit rng, 3)}"
  var view = View.new(window_of(31, 31))
  view.scale = Scale.between(point(-3.0, -3.0), point(3.0, 3.0))
  solid = view.cells(:solid, line) catch _ {
    expect view.cells(:dashed, line) fails :too_detailed
    return
  }

  expect Set.of(solid).has_all(Set.of(view.cells(:dashed, line)))
}

test "a graph's gaps count toward its 10,000 cells" {
  expect View.new(window_of(100, 100)).cells(:dashed, "graph 999sin(20x)").size == 6800
  expect View.new(window_of(137, 73)).cells(:dashed, "graph 999sin(20x)") fails :too_detailed
}
