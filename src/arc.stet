// Turns an arc into segments. A circle is an ellipse on paper if its axes are scaled differently.
//
// The ellipse has four sides, which meet where its slope is 1 or -1. The top and bottom get a point
// in each column, and the left and right get one in each row. That's only done across the paper, so
// a huge arc is no more work than a small one. The clipping window plays no part here.
import ./geometry { Cell, Coordinate, Segment, Window, reach }
import ./refusal { Refusal }

pub data FloatPoint { x: F64, y: F64 }

// In the paper's coordinates. A negative radius mirrors that axis.
pub data Ellipse { center: FloatPoint, radius: FloatPoint }

// In degrees, counterclockwise from the x axis.
pub type Angle = F64 where -360.0 <= it <= 360.0

// In cells. Floats place a curve of this size to a hundredth of a cell.
const max_radius = 1e12

// What it means for a cell to be on an arc, with no paper or window in sight.
pub spec fn is_on(cell: Cell, ellipse: Ellipse, start: Angle, sweep: Angle) -> Bool {
  ellipse.sides(start, sweep) returns sides and any side in sides { side.has(cell) }
}

pub fn outline(
  ellipse: Ellipse,
  start: Angle,
  sweep: Angle,
  paper_bounds: Window,
) -> List<Segment> {
  // Skipping what's off the paper doesn't move or lose anything that's on it.
  claim if succeeds {
    every cell: Cell {
      if paper_bounds.has(cell) {
        (any segment in result { geometry.is_on(cell, segment) })
          == is_on(cell, ellipse, start, sweep)
      }
    }
  }

  var segments = List<Segment>()
  for side in ellipse.sides(start, sweep) { segments.append(side.trace(paper_bounds)) }

  segments
}

// The part of one side that an arc covers. It takes a step for each row if it's steep, or else for
// each column, from `low` to `high`. `sign` says which of two opposite sides it's on.
data Side { ellipse: Ellipse, is_steep: Bool, sign: F64, low: Cell, high: Cell }
  where step_of(low, is_steep) <= step_of(high, is_steep)

fn step_of(cell: Cell, is_steep: Bool) -> Coordinate {
  if is_steep { cell.y } else { cell.x }
}

fn Ellipse.sides(self, start: Angle, sweep: Angle) -> List<Side> {
  if max(@radius.x.abs(), @radius.y.abs()) > max_radius { fail Refusal.too_far }

  first = min(start, start + sweep)
  last = max(start, start + sweep)
  corner = @corner().to_degrees()

  var sides = List<Side>()
  for half_turns in -4..=4 {
    axis = 180.0 * F64(half_turns)
    sign = if half_turns % 2 == 0 { 1.0 } else { -1.0 }
    spans = [(true, axis - corner, axis + corner), (false, axis + corner, axis + 180.0 - corner)]
    for (is_steep, from, to) in spans {
      if max(from, first) > min(to, last) { continue }
      a = @cell_at(max(from, first))
      b = @cell_at(min(to, last))
      (low, high) = if step_of(a, is_steep) <= step_of(b, is_steep) { (a, b) } else { (b, a) }
      sides.push(Side { ellipse: self, is_steep, sign, low, high })
    }
  }

  sides
}

// Returns the angle, in radians, at which the right side meets the top.
fn Ellipse.corner(self) -> F64 { @radius.y.abs().atan2(@radius.x.abs()) }

// Returns whether a cell of the ellipse is on its left or right side. That's judged along the
// longer axis, since a thin ellipse may be less than a cell across the other.
pub fn Ellipse.is_steep_at(self, cell: Cell) -> Bool {
  if @radius.x.abs() >= @radius.y.abs() {
    (F64(cell.x) - @center.x).abs() > @radius.x.abs() * @corner().cos()
  } else {
    (F64(cell.y) - @center.y).abs() < @radius.y.abs() * @corner().sin()
  }
}

fn Ellipse.cell_at(self, degrees: F64) -> Cell {
  angle = degrees.to_radians()
  Cell {
    x: nearest(@center.x + @radius.x * angle.cos()) else fail Refusal.too_far,
    y: nearest(@center.y + @radius.y * angle.sin()) else fail Refusal.too_far,
  }
}

fn Side.first_step(self) -> Coordinate { step_of(@low, @is_steep) }

// A side has a segment even if its ends are in the same row or column.
fn Side.last_step(self) -> Int { max(step_of(@high, @is_steep), @first_step() + 1) }

spec fn Side.has(self, cell: Cell) -> Bool {
  any step in @first_step()..@last_step() {
    @segment_at(step) is some(segment) and geometry.is_on(cell, segment)
  }
}

// Returns the side's segments that could reach the paper.
fn Side.trace(self, paper_bounds: Window) -> List<Segment> {
  claim if succeeds {
    every cell: Cell {
      if paper_bounds.has(cell) {
        (any segment in result { geometry.is_on(cell, segment) }) == @has(cell)
      }
    }
  }

  Window { left, bottom, right, top } = paper_bounds
  (near_edge, far_edge) = if @is_steep { (bottom, top) } else { (left, right) }

  var segments = List<Segment>()
  for step in max(@first_step(), near_edge - 1)..min(@last_step(), far_edge + 1) {
    segments.push(@segment_at(step) else fail Refusal.too_far)
  }

  segments
}

// Returns the segment from this step to the next, or none if that's out of reach.
fn Side.segment_at(self, step: Int) -> Segment? {
  require @first_step() <= step < @last_step()
  claim never panics
  claim if result is some(segment) {
    every cell: Cell {
      if geometry.is_on(cell, segment) { step <= step_of(cell, @is_steep) <= step + 1 }
    }
  }

  Segment {
    from: if step == @first_step() { @low } else { try @cell_at(step) },
    to: if step + 1 == @last_step() { @high } else { try @cell_at(step + 1) },
  }
}

fn Side.cell_at(self, step: Coordinate) -> Cell? {
  Ellipse { center, radius } = @ellipse
  if @is_steep {
    across = half_chord((F64(step) - center.y) / radius.y)
    Cell { x: try nearest(center.x + @sign * radius.x * across), y: step }
  } else {
    across = half_chord((F64(step) - center.x) / radius.x)
    Cell { x: step, y: try nearest(center.y + @sign * radius.y * across) }
  }
}

// This is close enough for a curve, but not for a point that a client wrote.
fn nearest(position: F64) -> Coordinate? { (position + 0.5).floor().to_int(-reach, reach) }

// Returns the height of the unit circle at this distance from its center.
fn half_chord(distance: F64) -> F64 { ((1.0 - distance) * (1.0 + distance)).sqrt() }
