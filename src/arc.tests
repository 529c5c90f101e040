import ./helpers { is_within_a_cell, picture, window_of }

fn ellipse(x: F64, y: F64, radius_x: F64, radius_y: F64) -> Ellipse {
  Ellipse { center: FloatPoint { x, y }, radius: FloatPoint { x: radius_x, y: radius_y } }
}

fn cells_of(shape: Ellipse, start: Angle, sweep: Angle, paper: Window) -> Set<Cell> {
  geometry.clip(outline(shape, start, sweep, paper), paper)
}

test "a circle is round, wherever it starts and whichever way it runs" {
  paper = window_of(9, 9)
  cells = cells_of(
    ellipse(4.0, 4.0, 4.0, 4.0),
    each(-360.0, 0.0, 90.0, 360.0),
    each(360.0, -360.0),
    paper,
  )
  expect picture(cells, paper) == [
    "...###...",
    ".##...##.",
    ".#.....#.",
    "#.......#",
    "#.......#",
    "#.......#",
    ".#.....#.",
    ".##...##.",
    "...###...",
  ]
}

test "a positive sweep is counterclockwise, and a negative radius mirrors it" {
  paper = window_of(3, 3)
  expect picture(cells_of(ellipse(1.0, 1.0, 1.0, 1.0), 0.0, 90.0, paper), paper)
    == [".##", "..#", "..."]
  expect picture(cells_of(ellipse(1.0, 1.0, 1.0, 1.0), 0.0, -90.0, paper), paper)
    == ["...", "..#", ".##"]
  expect picture(cells_of(ellipse(1.0, 1.0, -1.0, 1.0), 0.0, 90.0, paper), paper)
    == ["##.", "#..", "..."]
}

test "a flat ellipse is a line or a dot" {
  paper = window_of(3, 3)
  expect picture(cells_of(ellipse(1.0, 1.0, 1.0, 0.0), 0.0, 360.0, paper), paper)
    == ["...", "###", "..."]
  expect picture(cells_of(ellipse(1.0, 1.0, 0.0, 1.0), 0.0, 360.0, paper), paper)
    == [".#.", ".#.", ".#."]
  expect picture(cells_of(ellipse(1.0, 1.0, 0.0, 0.0), 0.0, 360.0, paper), paper)
    == ["...", ".#.", "..."]
}

test "a huge circle is exact where it meets the paper, and takes few segments" {
  paper = window_of(5, 3)
  huge = ellipse(2.0, 1.0 - 4e8, 4e8, 4e8)
  expect outline(huge, 0.0, 360.0, paper).size < 50
  expect picture(cells_of(huge, 0.0, 360.0, paper), paper) == [".....", "#####", "....."]
}

type Quarters = Int where -160 <= it <= 160
type Degrees = Int where -360 <= it <= 360

// The plain way to draw an arc is to visit many points along it.
fn points_along(shape: Ellipse, start: F64, sweep: F64) -> List<FloatPoint> {
  List.filled_by(1001, i => {
    angle = (start + sweep * F64(i) / 1000.0).to_radians()
    FloatPoint {
      x: shape.center.x + shape.radius.x * angle.cos(),
      y: shape.center.y + shape.radius.y * angle.sin(),
    }
  })
}

test "an arc's cells follow the true curve, and the paper's edge doesn't move them" (
  x: Quarters,
  y: Quarters,
  radius_x: Quarters,
  radius_y: Quarters,
  start: Degrees,
  sweep: Degrees,
) {
  shape = ellipse(F64(x) / 4.0, F64(y) / 4.0, F64(radius_x) / 4.0, F64(radius_y) / 4.0)
  unclipped =
    cells_of(shape, F64(start), F64(sweep), Window { left: -99, bottom: -99, right: 99, top: 99 })
  points = points_along(shape, F64(start), F64(sweep))
  expect unclipped.all(cell => points.any(point => is_within_a_cell(cell, point.x, point.y)))
  expect points.all(point => unclipped.any(cell => is_within_a_cell(cell, point.x, point.y)))

  paper = window_of(20, 15)
  expect cells_of(shape, F64(start), F64(sweep), paper) == unclipped.filter(cell => paper.has(cell))
}
