// Where a client's coordinates land on the paper. The arithmetic is exact, and only its answers are
// rounded, to cells or to floats.
part of view

pub data Point { x: Number, y: Number }

// The client's coordinates for the window's bottom left and top right cells. Either axis may run
// backward, which mirrors the drawing.
pub type Scale { origin: Point, width: Number, height: Number }
  where not width.is_zero(), not height.is_zero()

pub fn Scale.between(bottom_left: Point, top_right: Point) -> Scale? {
  claim if result is some(scale) {
    scale.origin == bottom_left
      and is_distance(scale.width, bottom_left.x, top_right.x)
      and is_distance(scale.height, bottom_left.y, top_right.y)
  }

  width = try span(bottom_left.x, top_right.x)
  height = try span(bottom_left.y, top_right.y)
  Scale { origin: bottom_left, width, height }
}

// Returns none if the ends are the same, or further apart than a float can hold.
fn span(from: Number, to: Number) -> Number? {
  distance = to.minus(from)
  if distance.is_zero() or not (try to.to_float() - try from.to_float()).is_finite() { return none }
  distance
}

// What the scale makes of a point, a circle and a formula

fn View.cell_at(self, point: Point) -> Cell {
  claim every cell: Cell { @belongs_in(point, cell) == (succeeds and result == cell) }

  Point { x, y } = @on_paper(point)
  Cell { x: nearest(x), y: nearest(y) }
}

fn View.ellipse(self, center: Point, radius: Number) -> Ellipse {
  // The center and the radius are scaled exactly, and only then rounded to floats.
  claim if succeeds {
    any exact: Point {
      @maps_point(center, exact) and is_approximation(result.center, exact)
    }
  }

  claim if succeeds {
    any exact: Point {
      @maps_distance(radius, exact) and is_approximation(result.radius, exact)
    }
  }

  Ellipse { center: approximate(@on_paper(center)), radius: approximate(@stretch(radius)) }
}

fn View.curve(self, formula: Formula, xs: Span?) -> Curve {
  Window { left, bottom, right, top } = @window
  if @scale is none {
    return Curve.new(formula, Number.whole(0), Number.whole(1), xs)
  }

  if left == right or bottom == top { fail Refusal.bad_arguments }

  // These depend on where points land, and not on which window and scale put them there.
  zero = @on_paper(Point { x: Number.whole(0), y: Number.whole(0) })
  unit = @stretch(Number.whole(1))
  step = Number.whole(1).over(unit.x)
  row: Formula = :operation(:plus, :number(zero.y), :operation(:times, :number(unit.y), formula))
  Curve.new(row, zero.x.over(unit.x).negated(), step, xs)
}

// The arithmetic

fn View.on_paper(self, point: Point) -> Point {
  claim @maps_point(point, result)

  scale = @scale else return point
  Window { left, bottom, right, top } = @window
  Point {
    x: along(point.x, scale.origin.x, scale.width, right - left).plus_whole(left),
    y: along(point.y, scale.origin.y, scale.height, top - bottom).plus_whole(bottom),
  }
}

// Returns how many cells the value is from the origin, on an axis whose length is `steps` cells.
fn along(value: Number, origin: Number, length: Number, steps: Int) -> Number {
  require not length.is_zero()
  claim every n: Int {
    rounds_to(result.dividend(), result.divisor(), n) == scales_to(value, origin, length, steps, n)
  }

  value.minus(origin).over(length).times_whole(steps)
}

// Converts a distance along each of the client's axes to cells.
fn View.stretch(self, distance: Number) -> Point {
  claim @maps_distance(distance, result)

  scale = @scale else return Point { x: distance, y: distance }
  Point {
    x: distance.over(scale.width).times_whole(@window.right - @window.left),
    y: distance.over(scale.height).times_whole(@window.top - @window.bottom),
  }
}

fn nearest(position: Number) -> Coordinate {
  claim every n: Coordinate {
    rounds_to(position.dividend(), position.divisor(), n) == (succeeds and result == n)
  }

  Coordinate.of(position.round() else fail Refusal.too_far) else fail Refusal.too_far
}

// A curve is traced in floats.
fn approximate(point: Point) -> arc.FloatPoint {
  arc.FloatPoint {
    x: point.x.to_float() else fail Refusal.too_far,
    y: point.y.to_float() else fail Refusal.too_far,
  }
}

// What the claims mean, in whole numbers alone

// Whether distance = to - from.
spec fn is_distance(distance: Number, from: Number, to: Number) -> Bool {
  distance.dividend() * from.divisor() * to.divisor()
    == (to.dividend() * from.divisor() - from.dividend() * to.divisor()) * distance.divisor()
}

// Whether this is the cell nearest to the point, where a half goes to the right, or up.
spec fn View.belongs_in(self, point: Point, cell: Cell) -> Bool {
  Point { x, y } = point
  Window { left, bottom, right, top } = @window
  match @scale {
    none =>
      rounds_to(x.dividend(), x.divisor(), cell.x) and rounds_to(y.dividend(), y.divisor(), cell.y)
    some(scale) => scales_to(x, scale.origin.x, scale.width, right - left, cell.x - left)
      and scales_to(y, scale.origin.y, scale.height, top - bottom, cell.y - bottom)
  }
}

// Whether (value - origin) / length * steps rounds to n.
spec fn scales_to(value: Number, origin: Number, length: Number, steps: Int, n: Int) -> Bool {
  offset = value.dividend() * origin.divisor() - origin.dividend() * value.divisor()
  rounds_to(
    offset * length.divisor() * steps,
    value.divisor() * origin.divisor() * length.dividend(),
    n,
  )
}

// Whether the client's point is exactly at this position on the paper.
spec fn View.maps_point(self, point: Point, position: Point) -> Bool {
  scale = @scale else return position == point
  Window { left, bottom, right, top } = @window
  is_at(position.x, left, point.x, scale.origin.x, scale.width, right - left)
    and is_at(position.y, bottom, point.y, scale.origin.y, scale.height, top - bottom)
}

// Whether position = edge + (value - origin) / length * steps.
spec fn is_at(
  position: Number,
  edge: Int,
  value: Number,
  origin: Number,
  length: Number,
  steps: Int,
) -> Bool {
  offset = value.dividend() * origin.divisor() - origin.dividend() * value.divisor()
  (position.dividend() - edge * position.divisor()) * value.divisor() * origin.divisor()
      * length.dividend()
    == offset * length.divisor() * steps * position.divisor()
}

// Whether the client's distance is exactly this many cells along each axis.
spec fn View.maps_distance(self, distance: Number, cells: Point) -> Bool {
  scale = @scale else return cells.x == distance and cells.y == distance
  is_stretched(cells.x, distance, scale.width, @window.right - @window.left)
    and is_stretched(cells.y, distance, scale.height, @window.top - @window.bottom)
}

// Whether cells = distance / length * steps.
spec fn is_stretched(cells: Number, distance: Number, length: Number, steps: Int) -> Bool {
  cells.dividend() * distance.divisor() * length.dividend()
    == distance.dividend() * length.divisor() * steps * cells.divisor()
}

spec fn is_approximation(floats: arc.FloatPoint, exact: Point) -> Bool {
  identical(exact.x.to_float(), some(floats.x)) and identical(exact.y.to_float(), some(floats.y))
}

// Proofs

// Whatever the numbers are, a scale's corners are the window's.
pub proof fn corners_meet(view: View, bottom_left: Point, top_right: Point) {
  require view.scale is not none, view.scale == Scale.between(bottom_left, top_right)
  claim view.belongs_in(bottom_left, Cell { x: view.window.left, y: view.window.bottom })
  claim view.belongs_in(top_right, Cell { x: view.window.right, y: view.window.top })

  if view.scale is some(scale) {
    ends_meet(bottom_left.x, top_right.x, scale.width, view.window.right - view.window.left)
    ends_meet(bottom_left.y, top_right.y, scale.height, view.window.top - view.window.bottom)
  }
}

proof fn ends_meet(from: Number, to: Number, length: Number, steps: Int) {
  require is_distance(length, from, to), length.dividend() != 0
  claim scales_to(from, from, length, steps, 0)
  claim scales_to(to, from, length, steps, steps)

  prove from.divisor() != 0 and to.divisor() != 0
}
