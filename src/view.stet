// Turns shapes in a client's coordinates into strokes on the paper.
import ./geometry { Cell, Coordinate, Segment, Window, reach }
import ./paper { Color }
import ./refusal { Refusal }
import ./stroke { Stroke }

pub data Point { x: F64, y: F64 }

pub type Shape = line(from: Point, to: Point)

pub type View { window: Window }

pub fn View.new(paper_bounds: Window) -> View { View { window: paper_bounds } }

pub fn View.stroke(self, pen: Color, shape: Shape) -> Stroke {
  Stroke.new(pen, @outline(shape), @window)
}

fn View.outline(self, shape: Shape) -> List<Segment> {
  match shape {
    :line(from, to) => [Segment { from: nearest_cell(from), to: nearest_cell(to) }]
  }
}

fn nearest_cell(point: Point) -> Cell { Cell { x: nearest(point.x), y: nearest(point.y) } }

fn nearest(position: F64) -> Coordinate {
  (position + 0.5).floor().to_int(-reach, reach) else fail Refusal.too_far
}
