import random
import ./command
import ./geometry { Window }
import ./helpers { pieces, point, window_of }
import ./view { Scale, View }

// Returns the shape's cells, in the order of their columns and then their rows.
fn View.cells(self, style: Style, line: Str) -> List<(Int, Int)> {
  some(:draw(shape)) = command.parse(line) else panic("that isn't a shape: {line}")
  var view = self
  view.style = style
  view.stroke(:black, shape).cells.map(cell => (Int(cell.x), Int(cell.y))).sorted()
}

type Near = Int where 0 <= it <= 40

test "a dashed line keeps four of every six cells, in any direction and any window" (
  ends: [Near; 4],
  left: Near,
  bottom: Near,
) {
  [x0, y0, x1, y1] = ends
  line = "line {x0} {y0} {x1} {y1}"
  var view = View.new(window_of(41, 41))
  path = view.cells(:solid, line).sorted_by(((x, y)) => (x - x0).abs() + (y - y0).abs())
  inked = path.chunks(6).map(six => copy six.first_items(4)).flat_map(dash => dash)

  view.set_window(Window { left, bottom, right: 40, top: 40 })
  expect view.cells(:dashed, line) == inked.filter(((x, y)) => x >= left and y >= bottom).sorted()
}

test "the longest line's dashes are counted from its first point" {
  view = View.new(window_of(8, 1))
  expect view.cells(:dashed, "line -1e9 0 1e9 0").map(cell => cell.0) == [2, 3, 4, 5]
  expect view.cells(:dashed, "line 1e9 0 -1e9 0").map(cell => cell.0) == [1, 2, 3, 4, 7]
}

// The square sheet's cells are from 0 to `last` each way.
const last = 120

// Checks the dashes and gaps that reach over 6 cells from the sheet's edge, and from each of the
// places where the curve may be uneven. Returns how many those are.
fn View.expect_even(self, line: Str, places: [(F64, F64)]) -> Int {
  solid = @cells(:solid, line)
  dashed = Set.of(@cells(:dashed, line))
  expect Set.of(solid).has_all(dashed)

  var checked = 0
  for (is_dash, length) in [(true, 4), (false, 2)] {
    for piece in pieces(solid.filter(cell => dashed.has(cell) == is_dash)) {
      if not piece.any(cell => is_clear_of(cell, places)) { continue }
      if (piece.size - length).abs() > 1 { panic("{line} has {piece} in place of {length} cells") }
      checked += 1
    }
  }

  checked
}

fn is_clear_of(cell: (Int, Int), places: [(F64, F64)]) -> Bool {
  (x, y) = cell
  min(x, y) > 6
    and max(x, y) < last - 6
    and places.all(place => (F64(x) - place.0).hypot(F64(y) - place.1) > 6.0)
}

// Returns the ends of a path, and the places where it passes between flat and steep.
fn uneven_places(path: [(F64, F64)]) -> List<(F64, F64)> {
  is_steep = List.filled_by(path.size - 1, i => {
    (path[i + 1].1 - path[i].1).abs() > (path[i + 1].0 - path[i].0).abs()
  })

  var places: List<(F64, F64)> = [path[0], path[path.size - 1]]
  for i in 1..is_steep.size {
    if is_steep[i] != is_steep[i - 1] { places.push(path[i]) }
  }

  places
}

test "an arc's dashes are even, however it's stretched or mirrored" (seed: u64) {
  var rng = random.new(seed)
  stretches = [1.0, -1.0, 0.5, 0.25, -0.2, 2.0]
  (wide, high) = (stretches[rng.below(6)], stretches[rng.below(6)])
  var view = View.new(window_of(last + 1, last + 1))
  view.scale = Scale.between(point(0.0, 0.0), point(F64(last) / wide, F64(last) / high))

  (x, y) = (F64(rng.below(4 * last)) / 4.0, F64(rng.below(4 * last)) / 4.0)
  (radius, start, sweep) = (40.0 + 50.0 * rng.float(), rng.below(360), rng.below(721) - 360)
  path = List.filled_by(2001, i => {
    angle = (F64(start) + F64(sweep * i) / 2000.0).to_radians()
    (x + wide * radius * angle.cos(), y + high * radius * angle.sin())
  })

  _ = view.expect_even("arc {x / wide} {y / high} {radius} {start} {sweep}", uneven_places(path))
}

test "an ellipse that's thinner than a cell is dashed along its length" {
  var view = View.new(window_of(last + 1, last + 1))
  (width, height) = each((120.0, 120000.0), (120000.0, 120.0))
  view.scale = Scale.between(point(0.0, 0.0), point(width, height))
  line = "arc {width / 2.0} {height / 2.0} 100 0 360"
  expect view.expect_even(line, []) >= 35
}

test "a huge arc's dashes are even, at any slope" {
  radius = each(1e4, 1e8, 1e11)
  degrees = each(0.0, 20.0, 44.0, 46.0, 90.0, 134.0, 136.0, 250.0, 330.0)
  (x, y) = (60.0 - radius * degrees.to_radians().cos(), 60.0 - radius * degrees.to_radians().sin())
  half = (200.0 / radius).to_degrees()
  view = View.new(window_of(last + 1, last + 1))
  expect view.expect_even("arc {x} {y} {radius} {degrees - half} {2.0 * half}", []) >= 35
}
