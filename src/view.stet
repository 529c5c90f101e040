// Turns shapes in a client's coordinates into strokes on the paper.
import ./arc { Angle, Ellipse }
import ./font { LetterSize }
import ./geometry { Cell, Coordinate, Segment, Window }
import ./number { Number }
import ./paper { Color }
import ./refusal { Refusal }
import ./stroke { Stroke }

pub data Point { x: Number, y: Number }

pub type Shape =
  | line(from: Point, to: Point)
  | arc(center: Point, radius: Number, start: Angle, sweep: Angle)
  | label(anchor: Point, size: LetterSize, text: Text)

// The client's coordinates for the window's bottom left and top right cells. Either axis may run
// backward, which mirrors the drawing.
pub type Scale { origin: Point, width: Number, height: Number }
  where not width.is_zero(), not height.is_zero()

pub fn Scale.between(bottom_left: Point, top_right: Point) -> Scale? {
  width = try span(bottom_left.x, top_right.x)
  height = try span(bottom_left.y, top_right.y)
  Scale { origin: bottom_left, width, height }
}

// Returns none if the ends are the same, or further apart than a float can hold.
fn span(from: Number, to: Number) -> Number? {
  distance = to.minus(from)
  if distance.is_zero() or not (try to.to_float() - try from.to_float()).is_finite() { return none }
  distance
}

// Until there's a scale, a client's coordinates are the paper's.
pub type View { paper_bounds: Window, pub readonly window: Window, pub scale: Scale? = none }
  claim @paper_bounds.encloses(@window)

pub fn View.new(paper_bounds: Window) -> View { View { paper_bounds, window: paper_bounds } }

pub fn View.set_window(edit self, window: Window) {
  claim @window == if succeeds { window } else { old @window }

  if not @paper_bounds.encloses(window) { fail Refusal.off_paper }
  @window = window
}

pub fn View.stroke(self, pen: Color, shape: Shape) -> Stroke {
  // Whatever the shape and the scale, the pen stays in the window.
  claim if succeeds {
    every cell in result.cells {
      @window.left <= cell.x <= @window.right and @window.bottom <= cell.y <= @window.top
    }
  }

  // Inside the window, the stroke is exactly the unclipped outline.
  claim if succeeds {
    every cell: Cell {
      if @window.has(cell) {
        result.cells.has(cell) == any segment in @outline(shape) { geometry.is_on(cell, segment) }
      }
    }
  }

  Stroke.new(pen, @outline(shape), @window)
}

fn View.outline(self, shape: Shape) -> List<Segment> {
  match shape {
    :line(from, to) => [Segment { from: @cell_at(from), to: @cell_at(to) }]
    :arc(center, radius, _, _) if radius.is_zero() => {
      cell = @cell_at(center)
      [Segment { from: cell, to: cell }]
    }
    :arc(center, radius, start, sweep) => {
      ellipse = Ellipse {
        center: approximate(@on_paper(center)),
        radius: approximate(@stretch(Point { x: radius, y: radius })),
      }

      arc.outline(ellipse, start, sweep, @paper_bounds)
    }
    :label(anchor, size, text) => font.outline(text, @cell_at(anchor), size)
  }
}

fn View.cell_at(self, point: Point) -> Cell {
  Point { x, y } = @on_paper(point)
  Cell { x: nearest(x), y: nearest(y) }
}

fn View.on_paper(self, point: Point) -> Point {
  scale = @scale else return point
  offset = @stretch(Point { x: point.x.minus(scale.origin.x), y: point.y.minus(scale.origin.y) })
  Point { x: offset.x.plus(@window.left), y: offset.y.plus(@window.bottom) }
}

// Converts a distance along each of the client's axes to cells.
fn View.stretch(self, distance: Point) -> Point {
  scale = @scale else return distance
  Point {
    x: distance.x.over(scale.width).times(@window.right - @window.left),
    y: distance.y.over(scale.height).times(@window.top - @window.bottom),
  }
}

fn nearest(position: Number) -> Coordinate {
  Coordinate.of(position.round() else fail Refusal.too_far) else fail Refusal.too_far
}

// A curve is traced in floats.
fn approximate(point: Point) -> arc.Point {
  arc.Point {
    x: point.x.to_float() else fail Refusal.too_far,
    y: point.y.to_float() else fail Refusal.too_far,
  }
}
