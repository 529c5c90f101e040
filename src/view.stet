// Turns shapes in a client's coordinates into strokes on the paper.
import ./arc { Angle, Ellipse }
import ./curve { Curve, Span }
import ./dash { Style }
import ./font { LetterSize }
import ./formula { Formula }
import ./geometry { Cell, Coordinate, Segment, Window }
import ./graph
import ./number { Number, rounds_to }
import ./paper { Color }
import ./refusal { Refusal }
import ./stroke { Stroke }

pub data Point { x: Number, y: Number }

pub type Shape =
  | line(from: Point, to: Point)
  | arc(center: Point, radius: Number, start: Angle, sweep: Angle)
  | label(anchor: Point, size: LetterSize, text: Text)
  | graph(formula: Formula, xs: Span?)

// The client's coordinates for the window's bottom left and top right cells. Either axis may run
// backward, which mirrors the drawing.
pub type Scale { origin: Point, width: Number, height: Number }
  where not width.is_zero(), not height.is_zero()

pub fn Scale.between(bottom_left: Point, top_right: Point) -> Scale? {
  claim if result is some(scale) {
    scale.origin == bottom_left
      and is_distance(scale.width, bottom_left.x, top_right.x)
      and is_distance(scale.height, bottom_left.y, top_right.y)
  }

  width = try span(bottom_left.x, top_right.x)
  height = try span(bottom_left.y, top_right.y)
  Scale { origin: bottom_left, width, height }
}

// Whether distance = to - from.
spec fn is_distance(distance: Number, from: Number, to: Number) -> Bool {
  distance.dividend() * from.divisor() * to.divisor()
    == (to.dividend() * from.divisor() - from.dividend() * to.divisor()) * distance.divisor()
}

// Returns none if the ends are the same, or further apart than a float can hold.
fn span(from: Number, to: Number) -> Number? {
  distance = to.minus(from)
  if distance.is_zero() or not (try to.to_float() - try from.to_float()).is_finite() { return none }
  distance
}

// Until there's a scale, a client's coordinates are the paper's.
pub type View { paper_bounds: Window, pub readonly window: Window, pub scale: Scale? = none }
  claim @paper_bounds.encloses(@window)

pub fn View.new(paper_bounds: Window) -> View { View { paper_bounds, window: paper_bounds } }

pub fn View.set_window(edit self, window: Window) {
  claim @window == if succeeds { window } else { old @window }

  if not @paper_bounds.encloses(window) { fail Refusal.off_paper }
  @window = window
}

pub fn View.stroke(self, pen: Color, shape: Shape, style: Style = :solid) -> Stroke {
  // Whatever the shape and the scale, the pen stays in the window.
  claim if succeeds {
    every cell in result.cells {
      @window.left <= cell.x <= @window.right and @window.bottom <= cell.y <= @window.top
    }
  }

  // Inside the window, the stroke is exactly the unclipped outline, less any gaps.
  claim if succeeds {
    every cell: Cell {
      if @window.has(cell) {
        result.cells.has(cell)
          == (not @has_gap_at(shape, style, cell)
            and any segment in @outline(shape) { geometry.is_on(cell, segment) })
      }
    }
  }

  // An arc's outline is cut to the paper, but in the window its stroke is the whole curve.
  claim if shape is :arc(center, radius, start, sweep) and not radius.is_zero() and succeeds {
    every cell: Cell {
      if @window.has(cell) {
        result.cells.has(cell)
          == (not @has_gap_at(shape, style, cell)
            and arc.is_on(cell, @ellipse(center, radius), start, sweep))
      }
    }
  }

  // A graph is only traced in the window, but there its stroke is the whole curve.
  claim if shape is :graph(formula, xs) and succeeds {
    every cell: Cell {
      if @window.has(cell) {
        result.cells.has(cell)
          == (not @has_gap_at(shape, style, cell) and @curve(formula, xs).has(cell))
      }
    }
  }

  claim if shape is :graph(_, _) { never fails :too_far }
  claim if succeeds { result.pen == pen }

  // Whatever the style, it's refused just when its solid outline is, and for the same reason.
  claim every why: Refusal { (fails why) == (@outline(shape) fails why) }

  solid = Stroke.new(pen, @outline(shape), @window)
  if style is :dashed { @dashes(shape, solid) } else { solid }
}

// Whether the pen is up at this cell of the shape. That's for the last two steps of every six.
spec fn View.has_gap_at(self, shape: Shape, style: Style, cell: Cell) -> Bool {
  if style is :solid { return false }
  match shape {
    :line(from, _) => any first: Cell {
      @belongs_in(from, first) and max((cell.x - first.x).abs(), (cell.y - first.y).abs()) % 6 >= 4
    }
    :arc(center, radius, _, _) => not radius.is_zero()
      and @ellipse(center, radius) returns ellipse
      and (if ellipse.is_steep_at(cell) { cell.y } else { cell.x }).floor_mod(6) >= 4
    :graph(formula, xs) => @curve(formula, xs) returns curve
      and (if curve.flat_rows(cell.x).has(cell.y) { cell.x } else { cell.y }).floor_mod(6) >= 4
    :label(_, _, _) => false
  }
}

// Leaves the gaps out of the shape's solid stroke.
fn View.dashes(self, shape: Shape, solid: Stroke) -> Stroke {
  claim if succeeds { result.pen == solid.pen }
  claim if succeeds {
    every cell: Cell {
      result.cells.has(cell) == (solid.cells.has(cell) and not @has_gap_at(shape, :dashed, cell))
    }
  }

  claim if @outline(shape) succeeds { succeeds }

  match shape {
    :line(from, _) => {
      first = @cell_at(from)
      solid.filter(cell => dash.inks_line(first, cell))
    }
    :arc(center, radius, _, _) if not radius.is_zero() => {
      ellipse = @ellipse(center, radius)
      solid.filter(cell => dash.inks_curve(cell, ellipse.is_steep_at(cell)))
    }
    :graph(formula, xs) => {
      flat = graph.flat_cells(@curve(formula, xs), solid.cells)
      solid.filter(cell => dash.inks_curve(cell, not flat.has(cell)))
    }
    :arc(_, _, _, _) | :label(_, _, _) => solid
  }
}

// With no scale, a shape has the same cells wherever two windows overlap, on sheets of any size.
pub proof fn window_only_clips(a: View, b: View, pen: Color, shape: Shape, style: Style) {
  require a.scale is none, b.scale is none
  claim if a.stroke(pen, shape, style) returns first
      and b.stroke(pen, shape, style) returns second {
    every cell: Cell {
      if a.window.has(cell) and b.window.has(cell) {
        first.cells.has(cell) == second.cells.has(cell)
      }
    }
  }
}

// Dashing a shape never adds a cell, and never decides whether it's refused.
pub proof fn dashes_only_lift_the_pen(view: View, pen: Color, shape: Shape) {
  claim if view.stroke(pen, shape, :solid) returns solid
      and view.stroke(pen, shape, :dashed) returns dashed {
    every cell in dashed.cells { solid.cells.has(cell) }
  }

  claim not (view.stroke(pen, shape, :solid) succeeds and view.stroke(pen, shape, :dashed) fails)
  claim not (view.stroke(pen, shape, :solid) fails and view.stroke(pen, shape, :dashed) succeeds)
}

// Whether this is the cell nearest to the point, where a half goes to the right, or up.
spec fn View.belongs_in(self, point: Point, cell: Cell) -> Bool {
  Point { x, y } = point
  Window { left, bottom, right, top } = @window
  match @scale {
    none =>
      rounds_to(x.dividend(), x.divisor(), cell.x) and rounds_to(y.dividend(), y.divisor(), cell.y)
    some(scale) => scales_to(x, scale.origin.x, scale.width, right - left, cell.x - left)
      and scales_to(y, scale.origin.y, scale.height, top - bottom, cell.y - bottom)
  }
}

// Whether (value - origin) / length * steps rounds to n.
spec fn scales_to(value: Number, origin: Number, length: Number, steps: Int, n: Int) -> Bool {
  offset = value.dividend() * origin.divisor() - origin.dividend() * value.divisor()
  rounds_to(
    offset * length.divisor() * steps,
    value.divisor() * origin.divisor() * length.dividend(),
    n,
  )
}

fn View.outline(self, shape: Shape) -> List<Segment> {
  // A line runs between the cells nearest to its ends.
  claim if shape is :line(from, to) {
    every segment: Segment {
      (@belongs_in(from, segment.from) and @belongs_in(to, segment.to))
        == (succeeds and result == [segment])
    }
  }

  // An arc of radius 0 is a dot in the cell nearest to its center.
  claim if shape is :arc(center, radius, _, _) and radius.dividend() == 0 {
    every cell: Cell {
      @belongs_in(center, cell) == (succeeds and result == [Segment { from: cell, to: cell }])
    }
  }

  // A label starts in the cell nearest to its anchor.
  claim if shape is :label(anchor, size, text) and succeeds {
    any cell: Cell {
      @belongs_in(anchor, cell) and result == font.outline(text, cell, size)
    }
  }

  claim if shape is :graph(formula, xs) and succeeds {
    every cell: Cell {
      (any segment in result { geometry.is_on(cell, segment) })
        == (@window.has(cell) and @curve(formula, xs).has(cell))
    }
  }

  claim if shape is :graph(_, _) { never fails :too_far }

  match shape {
    :line(from, to) => [Segment { from: @cell_at(from), to: @cell_at(to) }]
    :arc(center, radius, _, _) if radius.is_zero() => {
      cell = @cell_at(center)
      [Segment { from: cell, to: cell }]
    }
    :arc(center, radius, start, sweep) =>
      arc.outline(@ellipse(center, radius), start, sweep, @paper_bounds)
    :label(anchor, size, text) => font.outline(text, @cell_at(anchor), size)
    :graph(formula, xs) =>
      graph.trace(@curve(formula, xs), @window).map(cell => Segment { from: cell, to: cell })
  }
}

fn View.curve(self, formula: Formula, xs: Span?) -> Curve {
  Window { left, bottom, right, top } = @window
  if @scale is none {
    return Curve.new(formula, Number.whole(0), Number.whole(1), xs)
  }

  if left == right or bottom == top { fail Refusal.bad_arguments }

  // These depend on where points land, and not on which window and scale put them there.
  zero = @on_paper(Point { x: Number.whole(0), y: Number.whole(0) })
  unit = @stretch(Number.whole(1))
  step = Number.whole(1).over(unit.x)
  row: Formula = :operation(:plus, :number(zero.y), :operation(:times, :number(unit.y), formula))
  Curve.new(row, zero.x.over(unit.x).times(-1), step, xs)
}

fn View.ellipse(self, center: Point, radius: Number) -> Ellipse {
  // The center and the radius are scaled exactly, and only then rounded to floats.
  claim if succeeds {
    any exact: Point {
      @maps_point(center, exact) and is_approximation(result.center, exact)
    }
  }

  claim if succeeds {
    any exact: Point {
      @maps_distance(radius, exact) and is_approximation(result.radius, exact)
    }
  }

  Ellipse { center: approximate(@on_paper(center)), radius: approximate(@stretch(radius)) }
}

// Whether the client's point is exactly at this position on the paper.
spec fn View.maps_point(self, point: Point, position: Point) -> Bool {
  scale = @scale else return position == point
  Window { left, bottom, right, top } = @window
  is_at(position.x, left, point.x, scale.origin.x, scale.width, right - left)
    and is_at(position.y, bottom, point.y, scale.origin.y, scale.height, top - bottom)
}

// Whether position = edge + (value - origin) / length * steps.
spec fn is_at(
  position: Number,
  edge: Int,
  value: Number,
  origin: Number,
  length: Number,
  steps: Int,
) -> Bool {
  offset = value.dividend() * origin.divisor() - origin.dividend() * value.divisor()
  (position.dividend() - edge * position.divisor()) * value.divisor() * origin.divisor()
      * length.dividend()
    == offset * length.divisor() * steps * position.divisor()
}

// Whether the client's distance is exactly this many cells along each axis.
spec fn View.maps_distance(self, distance: Number, cells: Point) -> Bool {
  scale = @scale else return cells.x == distance and cells.y == distance
  is_stretched(cells.x, distance, scale.width, @window.right - @window.left)
    and is_stretched(cells.y, distance, scale.height, @window.top - @window.bottom)
}

// Whether cells = distance / length * steps.
spec fn is_stretched(cells: Number, distance: Number, length: Number, steps: Int) -> Bool {
  cells.dividend() * distance.divisor() * length.dividend()
    == distance.dividend() * length.divisor() * steps * cells.divisor()
}

spec fn is_approximation(floats: arc.Point, exact: Point) -> Bool {
  identical(exact.x.to_float(), some(floats.x)) and identical(exact.y.to_float(), some(floats.y))
}

fn View.cell_at(self, point: Point) -> Cell {
  claim every cell: Cell { @belongs_in(point, cell) == (succeeds and result == cell) }

  Point { x, y } = @on_paper(point)
  Cell { x: nearest(x), y: nearest(y) }
}

fn View.on_paper(self, point: Point) -> Point {
  claim @maps_point(point, result)

  scale = @scale else return point
  Window { left, bottom, right, top } = @window
  Point {
    x: along(point.x, scale.origin.x, scale.width, right - left).plus(left),
    y: along(point.y, scale.origin.y, scale.height, top - bottom).plus(bottom),
  }
}

// Returns how many cells the value is from the origin, on an axis whose length is `steps` cells.
fn along(value: Number, origin: Number, length: Number, steps: Int) -> Number {
  require not length.is_zero()
  claim every n: Int {
    rounds_to(result.dividend(), result.divisor(), n) == scales_to(value, origin, length, steps, n)
  }

  value.minus(origin).over(length).times(steps)
}

// Converts a distance along each of the client's axes to cells.
fn View.stretch(self, distance: Number) -> Point {
  claim @maps_distance(distance, result)

  scale = @scale else return Point { x: distance, y: distance }
  Point {
    x: distance.over(scale.width).times(@window.right - @window.left),
    y: distance.over(scale.height).times(@window.top - @window.bottom),
  }
}

fn nearest(position: Number) -> Coordinate {
  claim every n: Coordinate {
    rounds_to(position.dividend(), position.divisor(), n) == (succeeds and result == n)
  }

  Coordinate.of(position.round() else fail Refusal.too_far) else fail Refusal.too_far
}

// A curve is traced in floats.
fn approximate(point: Point) -> arc.Point {
  arc.Point {
    x: point.x.to_float() else fail Refusal.too_far,
    y: point.y.to_float() else fail Refusal.too_far,
  }
}

// Whatever the numbers are, a scale's corners are the window's.
pub proof fn corners_meet(view: View, bottom_left: Point, top_right: Point) {
  require view.scale is not none, view.scale == Scale.between(bottom_left, top_right)
  claim view.belongs_in(bottom_left, Cell { x: view.window.left, y: view.window.bottom })
  claim view.belongs_in(top_right, Cell { x: view.window.right, y: view.window.top })

  if view.scale is some(scale) {
    ends_meet(bottom_left.x, top_right.x, scale.width, view.window.right - view.window.left)
    ends_meet(bottom_left.y, top_right.y, scale.height, view.window.top - view.window.bottom)
  }
}

proof fn ends_meet(from: Number, to: Number, length: Number, steps: Int) {
  require is_distance(length, from, to), length.dividend() != 0
  claim scales_to(from, from, length, steps, 0)
  claim scales_to(to, from, length, steps, steps)

  prove from.divisor() != 0 and to.divisor() != 0
}
