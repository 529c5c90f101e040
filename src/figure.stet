// A shape that has been placed on the paper, but isn't yet clipped or dashed.
import ./arc { Angle, Ellipse }
import ./curve { Curve }
import ./dash
import ./geometry { Cell, Segment, Window }
import ./graph

pub type Figure =
  | line(Segment)
  | letters(List<Segment>)
  | arc(ellipse: Ellipse, start: Angle, sweep: Angle)
  | graph(Curve)

// What it means for a cell to be on the figure, with no paper or window in sight.
pub spec fn Figure.has(self, cell: Cell) -> Bool {
  match self {
    :line(segment) => geometry.is_on(cell, segment)
    :letters(segments) => any segment in segments { geometry.is_on(cell, segment) }
    :arc(ellipse, start, sweep) => arc.is_on(cell, ellipse, start, sweep)
    :graph(curve) => curve.has(cell)
  }
}

// Returns the cells that a solid stroke has.
pub fn Figure.clip(self, window: Window, paper_bounds: Window) -> Set<Cell> {
  proved require paper_bounds.encloses(window)

  // An arc is only traced on the paper, and a graph in the window, but nothing there is moved or
  // left out.
  claim if succeeds {
    every cell: Cell { result.has(cell) == (window.has(cell) and @has(cell)) }
  }

  claim if self is :line(_) | :letters(_) { succeeds }
  claim if self is :graph(_) { never fails :too_far }

  match self {
    :line(segment) => geometry.clip([segment], window)
    :letters(segments) => geometry.clip(segments, window)
    :arc(ellipse, start, sweep) =>
      geometry.clip(arc.outline(ellipse, start, sweep, paper_bounds), window)
    :graph(curve) => graph.trace(curve, window)
  }
}

// Whether a dashed stroke's pen is up at this cell. That's for the last two steps of every six.
pub spec fn Figure.has_gap_at(self, cell: Cell) -> Bool {
  match self {
    :line(Segment { from, .. }) => max((cell.x - from.x).abs(), (cell.y - from.y).abs()) % 6 >= 4
    :letters(_) => false
    :arc(ellipse, _, _) =>
      (if ellipse.is_steep_at(cell) { cell.y } else { cell.x }).floor_mod(6) >= 4
    :graph(curve) =>
      (if curve.flat_rows(cell.x).has(cell.y) { cell.x } else { cell.y }).floor_mod(6) >= 4
  }
}

// Leaves the gaps out of a solid stroke's cells.
pub fn Figure.dashes(self, take solid: Set<Cell>) -> Set<Cell> {
  claim every cell: Cell {
    result.has(cell) == ((old solid).has(cell) and not @has_gap_at(cell))
  }

  match self {
    :line(segment) => solid.filter(cell => dash.inks_line(segment.from, cell))
    :letters(_) => solid
    :arc(ellipse, _, _) => solid.filter(cell => dash.inks_curve(cell, ellipse.is_steep_at(cell)))
    :graph(curve) => {
      flat = graph.flat_cells(curve, solid)
      solid.filter(cell => dash.inks_curve(cell, not flat.has(cell)))
    }
  }
}
