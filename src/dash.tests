import ./command
import ./geometry { Window }
import ./helpers { window_of }
import ./view { View }

// Returns the shape's cells, in the order of their columns and then their rows.
fn View.cells(self, style: Style, line: Str) -> List<(Int, Int)> {
  some(:draw(shape)) = command.parse(line) else panic("that isn't a shape: {line}")
  var view = self
  view.style = style
  view.stroke(:black, shape).cells.map(cell => (Int(cell.x), Int(cell.y))).sorted()
}

type Near = Int where 0 <= it <= 40

test "a dashed line keeps four of every six cells, in any direction and any window" (
  ends: [Near; 4],
  left: Near,
  bottom: Near,
) {
  [x0, y0, x1, y1] = ends
  line = "line {x0} {y0} {x1} {y1}"
  var view = View.new(window_of(41, 41))
  path = view.cells(:solid, line).sorted_by(((x, y)) => (x - x0).abs() + (y - y0).abs())
  inked = path.chunks(6).map(six => copy six.first_items(4)).flat_map(dash => dash)

  view.set_window(Window { left, bottom, right: 40, top: 40 })
  expect view.cells(:dashed, line) == inked.filter(((x, y)) => x >= left and y >= bottom).sorted()
}

test "the longest line's dashes are counted from its first point" {
  view = View.new(window_of(8, 1))
  expect view.cells(:dashed, "line -1e9 0 1e9 0").map(cell => cell.0) == [2, 3, 4, 5]
  expect view.cells(:dashed, "line 1e9 0 -1e9 0").map(cell => cell.0) == [1, 2, 3, 4, 7]
}
