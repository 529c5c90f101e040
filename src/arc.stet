// Turns an arc into segments. A circle is an ellipse on paper if its axes are scaled differently.
//
// The ellipse has four sides, which meet where its slope is 1 or -1. The top and bottom get a point
// in each column, and the left and right get one in each row. That's only done across the paper, so
// a huge arc is no more work than a small one. The clipping window plays no part here.
import ./geometry { Cell, Coordinate, Segment, Window, reach }
import ./refusal { Refusal }

pub data Point { x: F64, y: F64 }

// In the paper's coordinates. A negative radius mirrors that axis.
pub data Ellipse { center: Point, radius: Point }

// In degrees, counterclockwise from the x axis.
pub type Angle = F64 where -360.0 <= it <= 360.0

// In cells. Floats place a curve of this size to a hundredth of a cell.
const max_radius = 1e12

pub fn outline(
  ellipse: Ellipse,
  start: Angle,
  sweep: Angle,
  paper_bounds: Window,
) -> List<Segment> {
  if max(ellipse.radius.x.abs(), ellipse.radius.y.abs()) > max_radius { fail Refusal.too_far }

  first = min(start, start + sweep)
  last = max(start, start + sweep)
  corner = ellipse.radius.y.abs().atan2(ellipse.radius.x.abs()).to_degrees()

  var segments = List<Segment>()
  for half_turns in -4..=4 {
    axis = 180.0 * F64(half_turns)
    sign = if half_turns % 2 == 0 { 1.0 } else { -1.0 }
    sides = [
      Side { is_steep: true, sign, from: axis - corner, to: axis + corner },
      Side { is_steep: false, sign, from: axis + corner, to: axis + 180.0 - corner },
    ]

    for side in sides {
      part = Side { ..side, from: max(side.from, first), to: min(side.to, last) }
      if part.from <= part.to {
        segments.append(geometry.join(ellipse.trace(part, paper_bounds)))
      }
    }
  }

  segments
}

// Part of one side, between two angles. `sign` says which of two opposite sides it's on.
data Side { is_steep: Bool, sign: F64, from: F64, to: F64 }

// Returns the side's ends, and between them a cell for each row or column. Those run one past the
// paper's edge, so that the jump to a distant end stays off the paper.
fn Ellipse.trace(self, side: Side, paper_bounds: Window) -> List<Cell> {
  ends = [@cell_at(side.from), @cell_at(side.to)]
  [low, high] = ends.sorted_by(end => if side.is_steep { end.y } else { end.x })
    else panic("a side has two ends")

  var cells: List<Cell> = [low]
  if side.is_steep {
    for y in max(low.y + 1, paper_bounds.bottom - 1)..min(high.y, paper_bounds.top + 2) {
      across = half_chord((F64(y) - @center.y) / @radius.y)
      cells.push(Cell { x: nearest(@center.x + side.sign * @radius.x * across), y })
    }
  } else {
    for x in max(low.x + 1, paper_bounds.left - 1)..min(high.x, paper_bounds.right + 2) {
      across = half_chord((F64(x) - @center.x) / @radius.x)
      cells.push(Cell { x, y: nearest(@center.y + side.sign * @radius.y * across) })
    }
  }

  cells.push(high)
  cells
}

fn Ellipse.cell_at(self, degrees: F64) -> Cell {
  angle = degrees.to_radians()
  Cell {
    x: nearest(@center.x + @radius.x * angle.cos()),
    y: nearest(@center.y + @radius.y * angle.sin()),
  }
}

// This is close enough for a curve, but not for a point that a client wrote.
fn nearest(position: F64) -> Coordinate {
  (position + 0.5).floor().to_int(-reach, reach) else fail Refusal.too_far
}

// Returns the height of the unit circle at this distance from its center.
fn half_chord(distance: F64) -> F64 { ((1.0 - distance) * (1.0 + distance)).sqrt() }
