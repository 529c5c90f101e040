import ./helpers { picture, window_of }

fn point(x: F64, y: F64) -> Point { Point { x, y } }

// A view of 7 by 5 cells, whose window leaves a margin of one cell.
fn scaled(bottom_left: Point, top_right: Point) -> View {
  var view = View.new(window_of(7, 5))
  view.set_window(Window { left: 1, bottom: 1, right: 5, top: 3 })
  view.scale = Scale.between(bottom_left, top_right) else panic("that's a scale")
  view
}

fn View.picture_of(self, shape: Shape) -> List<Text> {
  picture(@stroke(:black, shape).cells, @paper_bounds)
}

test "the scale's corners are the window's, and the rest is clipped" {
  view = scaled(point(-10.0, -1.0), point(10.0, 1.0))
  expect view.picture_of(:line(point(-100.0, -10.0), point(100.0, 10.0))) == [
    ".......",
    "....##.",
    "..##...",
    ".#.....",
    ".......",
  ]
}

test "a scale that runs backward mirrors the drawing" {
  view = scaled(point(4.0, 2.0), point(0.0, 0.0))
  expect view.stroke(:black, :line(point(0.0, 0.0), point(0.0, 0.0))).cells.keys()
    == [Cell { x: 5, y: 3 }]
}

test "a scale needs a width and a height that are finite and not zero" {
  expect Scale.between(point(1.0, 0.0), point(1.0, 5.0)) is none
  expect Scale.between(point(0.0, -1e308), point(1.0, 1e308)) is none
}

test "a window that isn't all on the paper is refused" {
  var view = View.new(window_of(7, 5))
  expect view.set_window(each(window_of(8, 5), window_of(7, 6))) fails :off_paper
  expect view.set_window(Window { left: -1, bottom: 0, right: 1, top: 1 }) fails :off_paper
  expect view.set_window(Window { left: 0, bottom: -1, right: 1, top: 1 }) fails :off_paper
  expect view.window == window_of(7, 5)
}

test "a point that's too far is refused, and not moved" {
  view = scaled(point(0.0, 0.0), point(1e-300, 1.0))
  expect view.stroke(:black, :line(point(0.0, 0.0), point(each(1.0, -1e300), 0.0))) fails :too_far
}

// The font has all of printable ASCII.
fn has_unusual_letter(shape: Shape) -> Bool {
  shape is :label(_, _, text) and text.bytes.any(byte => byte is not ' '..='~')
}

expect View.new(window_of(7, 5))
  .stroke(:black, :label(point(0.0, 0.0), 1, "\t")) fails :unknown_letter

test "any shape at any scale is refused or stays in the window" (a: Point, b: Point, shape: Shape) {
  if Scale.between(a, b) is none { return }
  stroke = scaled(a, b).stroke(:black, shape) catch refusal {
    expect refusal == :too_far or (refusal == :unknown_letter and has_unusual_letter(shape))
    return
  }

  expect stroke.cells.all(cell => 1 <= cell.x <= 5 and 1 <= cell.y <= 3)
}
