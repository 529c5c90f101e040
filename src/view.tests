import ./command
import ./helpers { drawn, exact, is_within_a_cell, picture, point, shape_of, window_of }

// A view of 7 by 5 cells, whose window leaves a margin of one cell.
fn scaled(bottom_left: Point, top_right: Point) -> View {
  var view = View.new(window_of(7, 5))
  view.set_window(Window { left: 1, bottom: 1, right: 5, top: 3 })
  view.scale = Scale.between(bottom_left, top_right) else panic("that's a scale")
  view
}

fn View.picture_of(self, shape: Shape) -> List<Text> {
  picture(@stroke(:black, shape).cells, @paper_bounds)
}

// Returns all the segments of a line, a label or an arc of radius 0, even those off the paper.
fn View.segments_of(self, line: Str) -> List<Segment> {
  match @place(shape_of(line)) {
    :line(segment) => [segment]
    :letters(segments) => segments
    :arc(_, _, _) | :graph(_) => panic("that's a curve: {line}")
  }
}

test "the scale's corners are the window's, and the rest is clipped" {
  view = scaled(point(-10.0, -1.0), point(10.0, 1.0))
  expect view.picture_of(:line(point(-100.0, -10.0), point(100.0, 10.0))) == [
    ".......",
    "....##.",
    "..##...",
    ".#.....",
    ".......",
  ]
}

test "a scale that runs backward mirrors the drawing" {
  view = scaled(point(4.0, 2.0), point(0.0, 0.0))
  expect view.stroke(:black, :line(point(0.0, 0.0), point(0.0, 0.0))).cells.keys()
    == [Cell { x: 5, y: 3 }]
}

test "a scale needs a width and a height that are finite and not zero" {
  expect Scale.between(point(1.0, 0.0), point(1.0, 5.0)) is none
  expect Scale.between(point(0.0, -1e308), point(1.0, 1e308)) is none
}

test "a window that isn't all on the paper is refused" {
  var view = View.new(window_of(7, 5))
  expect view.set_window(each(window_of(8, 5), window_of(7, 6))) fails :off_paper
  expect view.set_window(Window { left: -1, bottom: 0, right: 1, top: 1 }) fails :off_paper
  expect view.set_window(Window { left: 0, bottom: -1, right: 1, top: 1 }) fails :off_paper
  expect view.window == window_of(7, 5)
}

test "a point that's too far is refused, and not moved" {
  view = scaled(point(0.0, 0.0), point(1e-300, 1.0))
  expect view.stroke(:black, :line(point(0.0, 0.0), point(each(1.0, -1e300), 0.0))) fails :too_far
}

test "the furthest point is the last that rounds to a cell within reach" {
  view = View.new(window_of(7, 5))
  corner = Cell { x: geometry.reach, y: -geometry.reach }
  expect view.segments_of("line 0 0 1000000000.49999999999 -1000000000.5")[0].to == corner
  expect drawn(view, "line 0 0 1000000000.5 0") fails :too_far
  expect drawn(view, "line 0 0 0 -1000000000.50000000001") fails :too_far
}

test "an arc is drawn in its place on a scale whose ends are too close for a float" {
  one = "1.{"0".repeat(30)}"
  view =
    scaled(Point { x: exact("{one}0"), y: exact("2") }, Point { x: exact("{one}4"), y: exact("0") })
  expect view.picture_of(
    :arc(Point { x: exact("{one}2"), y: exact("2") }, exact("1e-31"), 0.0, 360.0)
  ) == [".......", ".......", ".......", "..###..", "......."]
}

// The font has all of printable ASCII.
fn has_unusual_letter(shape: Shape) -> Bool {
  shape is :label(_, _, text) and text.bytes.any(byte => byte is not ' '..='~')
}

expect View.new(window_of(7, 5))
  .stroke(:black, :label(point(0.0, 0.0), 1, "\t")) fails :unknown_letter

test "any shape at any scale is refused or stays in the window" (a: Point, b: Point, shape: Shape) {
  expect_refused_or_in_window(a, b, shape)
}

test "a shape with huge or tiny numbers is refused or stays in the window" (
  numbers: [F64; 9],
  sweep: Angle,
) {
  if not numbers.all(number => number.is_finite()) { return }
  [a, b, from, to] =
    List.filled_by(4, i => point(numbers[2 * i], numbers[2 * i + 1])) else panic("there are four")
  radius = exact("{numbers[8].abs()}")
  shapes: List<Shape> = [:line(from, to), :arc(from, radius, 0.0, sweep), :label(from, 1, "x")]
  for shape in shapes { expect_refused_or_in_window(a, b, shape) }
}

fn expect_refused_or_in_window(a: Point, b: Point, shape: Shape) {
  if Scale.between(a, b) is none { return }
  stroke = scaled(a, b).stroke(:black, shape, each(Style.all)) catch refusal {
    expect if shape is :graph(_, _) {
      refusal == :too_detailed
    } else {
      refusal == :too_far or (refusal == :unknown_letter and has_unusual_letter(shape))
    }

    return
  }

  expect stroke.cells.all(cell => 1 <= cell.x <= 5 and 1 <= cell.y <= 3)
}

// One axis of a drawing: the window's cells, the scale's two ends, a point, and where it belongs.
data Placement { low: Int, high: Int, from: Text, to: Text, point: Text, cell: Int }

// A point that's a whole number of half cells along an axis, or one last digit to either side.
data Mark {
  margin: Int,
  steps: Int,   // from the window's first cell to its last
  halves: Int,  // from the window's first cell to the point
  origin: Int,
  pitch: Int,  // The scale's span is a multiple of this.
  is_backward: Bool,
  nudge: Int,  // It's toward the right or the top if it's positive.
  depth: Int,  // how many decimal places further on the nudge is
  exponent: Int,
}
  where 0 <= margin <= 20,
    1 <= steps <= 479,
    -50 <= halves <= 1000,
    -1_000_000_000_000_000 <= origin <= 1_000_000_000_000_000,
    1 <= pitch <= 1_000_000,
    -1 <= nudge <= 1,
    4 <= depth <= 18,
    -290 <= exponent <= 290

// This works backward, from the cell to the numbers, so it never has to round a quotient.
fn Mark.placement(self) -> Placement {
  direction = if @is_backward { -1 } else { 1 }
  common = @halves.gcd(2 * @steps)
  span = direction * @pitch * (2 * @steps / common)
  offset = direction * @pitch * (@halves / common)
  digits = i128(@origin + offset) * 10.pow(@depth) + direction * @nudge
  is_short_of_half = @halves % 2 != 0 and @nudge < 0
  Placement {
    low: @margin,
    high: @margin + @steps,
    from: "{@origin}e{@exponent}",
    to: "{@origin + span}e{@exponent}",
    point: "{digits}e{@exponent - @depth}",
    cell: @margin + if is_short_of_half { @halves.floor_div(2) } else { @halves.ceil_div(2) },
  }
}

// Every shape that's placed by a point has to put "X Y" in this cell.
fn View.expect_at(self, written: Str, cell: Cell) {
  dot = [Segment { from: cell, to: cell }]
  expect @segments_of("line {written} {written}") == dot
  expect @segments_of("arc {written} 0 30 200") == dot
  expect @segments_of("label {written} 1 L") == font.outline("L", cell, 1)
}

test "at any scale, a point lands in the cell nearest to what was written" (
  across: Mark,
  up: Mark,
) {
  x = across.placement()
  y = up.placement()
  var view = View.new(window_of(500, 500))
  view.set_window(Window { left: x.low, bottom: y.low, right: x.high, top: y.high })
  some(:scale(scale)) =
    command.parse("scale {x.from} {y.from} {x.to} {y.to}") else panic("that's a scale")
  view.scale = scale
  view.expect_at("{x.point} {y.point}", Cell { x: x.cell, y: y.cell })
}

type Whole = Int where 0 <= it <= geometry.reach - 10  // This leaves room for a letter.

test "with no scale, a point lands in the cell nearest to what was written" (n: Whole, run: u8) {
  view = View.new(window_of(7, 5))
  half = "{n}.5{"0".repeat(run)}"
  less = "{n}.4{"9".repeat(run)}"
  view.expect_at("{half} -{half}", Cell { x: n + 1, y: -n })
  view.expect_at("{less} -{less}", Cell { x: n, y: -n })
  view.expect_at("-{half}1 {half}1", Cell { x: -n - 1, y: n + 1 })
}

// These are right triangles with whole sides, so a circle can pass exactly through a cell.
table Heading | across: Int | up: Int | length: Int {
  east        | 1           | 0       | 1
  north       | 0           | 1       | 1
  shallow     | 12          | -5      | 13
  steep       | -3          | 4       | 5
  diagonal    | 20          | 21      | 29
}

// A short arc through (10, 10), from a center that's `steps` of the heading away.
fn distant_arc(heading: Heading, steps: Int) -> Text {
  radius = steps.abs() * heading.length
  middle = F64(steps * heading.up).atan2(F64(steps * heading.across)).to_degrees()
  half = (1000.0 / F64(radius)).to_degrees()
  center = "{10 - steps * heading.across} {10 - steps * heading.up}"
  "arc {center} {radius} {middle - half} {2.0 * half}"
}

type Radius = Int where 1000 <= it <= 1_000_000_000_000

test "an arc of any radius up to the limit is within a cell of the true curve" (radius: Radius) {
  heading = each(Heading.all)
  steps = each(-1, 1) * (radius / heading.length)
  view = View.new(window_of(21, 21))
  cells = drawn(view, distant_arc(heading, steps))
  expect cells.has(Cell { x: 10, y: 10 }) and cells.size >= 20

  exact_radius = i128(steps.abs() * heading.length)
  for cell in cells {
    x = i128(cell.x - 10 + steps * heading.across)
    y = i128(cell.y - 10 + steps * heading.up)
    expect (exact_radius - 1) * (exact_radius - 1) < x * x + y * y
    expect x * x + y * y < (exact_radius + 1) * (exact_radius + 1)
  }
}

test "an arc that's too large for floats to place is refused, and not moved" {
  view = View.new(window_of(21, 21))
  expect drawn(view, "arc 5 -1e17 100000000000000005 89.9999999 0.0000002") fails :too_far
  expect drawn(view, distant_arc(:north, 1_000_000_000_001)) fails :too_far

  // The limit is in cells, along either axis.
  wide = scaled(point(0.0, 0.0), point(1e-12, 1.0))
  tall = scaled(point(0.0, 0.0), point(1.0, -1e-12))
  expect drawn(wide, "arc 0 0 1 90 0") fails :too_far
  expect drawn(tall, "arc 0 0 1 0 0") fails :too_far
}

type Edge = Int where 0 <= it <= 14
type Units = Int where -20 <= it <= 20
type Degrees = Int where -360 <= it <= 360

test "an arc's cells follow the true curve, in any window and at any scale" (
  edges: [Edge; 4],
  origin: [Units; 2],
  span: [Units; 2],
  center: [Units; 2],
  radius: Edge,
  start: Degrees,
  sweep: Degrees,
) {
  [left, bottom, width, height] = edges
  var view = View.new(window_of(30, 30))
  view.set_window(Window { left, bottom, right: left + width, top: bottom + height })
  has_scale = each(false, true) and span[0] != 0 and span[1] != 0
  if has_scale {
    from = point(F64(origin[0]), F64(origin[1]))
    view.scale = Scale.between(from, point(F64(origin[0] + span[0]), F64(origin[1] + span[1])))
  }

  // These are at most a third of a cell apart.
  count = 1 + sweep.abs() * if has_scale { 11 } else { 1 }
  points = List.filled_by(count + 1, i => {
    angle = (F64(start) + F64(sweep * i) / F64(count)).to_radians()
    x = F64(center[0]) + F64(radius) * angle.cos()
    y = F64(center[1]) + F64(radius) * angle.sin()
    if not has_scale { return (x, y) }
    (
      F64(left) + (x - F64(origin[0])) / F64(span[0]) * F64(width),
      F64(bottom) + (y - F64(origin[1])) / F64(span[1]) * F64(height),
    )
  })

  cells = drawn(view, "arc {center[0]} {center[1]} {radius} {start} {sweep}")
  expect cells.all(cell => points.any(((x, y)) => is_within_a_cell(cell, x, y)))
  for (x, y) in points {
    if F64(left + 1) <= x <= F64(left + width - 1)
        and F64(bottom + 1) <= y <= F64(bottom + height - 1) {
      expect cells.any(cell => is_within_a_cell(cell, x, y))
    }
  }
}
