// Turns shapes in a client's coordinates into strokes on the paper.
import ./arc { Angle, Ellipse }
import ./font { LetterSize }
import ./geometry { Cell, Point, Segment, Window }
import ./paper { Color }
import ./refusal { Refusal }
import ./stroke { Stroke }

pub type Shape =
  | line(from: Point, to: Point)
  | arc(center: Point, radius: F64, start: Angle, sweep: Angle)
  | label(anchor: Point, size: LetterSize, text: Text)

// The client's coordinates for the window's bottom left and top right cells. Either axis may run
// backward, which mirrors the drawing.
pub type Scale { origin: Point, width: F64, height: F64 }

pub fn Scale.between(bottom_left: Point, top_right: Point) -> Scale? {
  width = top_right.x - bottom_left.x
  height = top_right.y - bottom_left.y
  if [width, height].any(span => span == 0.0 or not span.is_finite()) { return none }
  Scale { origin: bottom_left, width, height }
}

// Until there's a scale, a client's coordinates are the paper's.
pub type View { paper_bounds: Window, pub readonly window: Window, pub scale: Scale? = none }
  claim @paper_bounds.encloses(@window)

pub fn View.new(paper_bounds: Window) -> View { View { paper_bounds, window: paper_bounds } }

pub fn View.set_window(edit self, window: Window) {
  claim @window == if succeeds { window } else { old @window }

  if not @paper_bounds.encloses(window) { fail Refusal.off_paper }
  @window = window
}

pub fn View.stroke(self, pen: Color, shape: Shape) -> Stroke {
  // Whatever the shape and the scale, the pen stays in the window.
  claim if succeeds {
    every cell in result.cells {
      @window.left <= cell.x <= @window.right and @window.bottom <= cell.y <= @window.top
    }
  }

  // Inside the window, the stroke is exactly the unclipped outline.
  claim if succeeds {
    every cell: Cell {
      if @window.has(cell) {
        result.cells.has(cell) == any segment in @outline(shape) { geometry.is_on(cell, segment) }
      }
    }
  }

  Stroke.new(pen, @outline(shape), @window)
}

fn View.outline(self, shape: Shape) -> List<Segment> {
  match shape {
    :line(from, to) => [Segment { from: @cell_at(from), to: @cell_at(to) }]
    :arc(center, radius, start, sweep) => {
      ellipse = Ellipse {
        center: @on_paper(center),
        radius: @stretch(Point { x: radius, y: radius }),
      }

      arc.outline(ellipse, start, sweep, @paper_bounds)
    }
    :label(anchor, size, text) => font.outline(text, @cell_at(anchor), size)
  }
}

fn View.cell_at(self, point: Point) -> Cell { @on_paper(point).nearest_cell() }

fn View.on_paper(self, point: Point) -> Point {
  scale = @scale else return point
  offset = @stretch(Point { x: point.x - scale.origin.x, y: point.y - scale.origin.y })
  Point { x: F64(@window.left) + offset.x, y: F64(@window.bottom) + offset.y }
}

// Converts a distance along each of the client's axes to cells.
fn View.stretch(self, distance: Point) -> Point {
  scale = @scale else return distance
  Point {
    x: distance.x / scale.width * F64(@window.right - @window.left),
    y: distance.y / scale.height * F64(@window.top - @window.bottom),
  }
}
