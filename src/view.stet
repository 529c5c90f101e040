// Turns shapes in a client's coordinates into strokes on the paper.
part scale

import ./arc { Angle, Ellipse }
import ./curve { Curve, Span }
import ./dash { Style }
import ./font { LetterSize }
import ./formula { Formula }
import ./geometry { Cell, Coordinate, Segment, Window }
import ./graph
import ./number { Number, rounds_to }
import ./paper { Color }
import ./refusal { Refusal }
import ./stroke { Stroke }

pub type Shape =
  | line(from: Point, to: Point)
  | arc(center: Point, radius: Number, start: Angle, sweep: Angle)
  | label(anchor: Point, size: LetterSize, text: Text)
  | graph(formula: Formula, xs: Span?)

// Until there's a scale, a client's coordinates are the paper's.
pub type View { paper_bounds: Window, pub readonly window: Window, pub scale: Scale? = none }
  claim @paper_bounds.encloses(@window)

pub fn View.new(paper_bounds: Window) -> View { View { paper_bounds, window: paper_bounds } }

pub fn View.set_window(edit self, window: Window) {
  claim @window == if succeeds { window } else { old @window }

  if not @paper_bounds.encloses(window) { fail Refusal.off_paper }
  @window = window
}

pub fn View.stroke(self, pen: Color, shape: Shape, style: Style = :solid) -> Stroke {
  // Whatever the shape and the scale, the pen stays in the window.
  claim if succeeds {
    every cell in result.cells {
      @window.left <= cell.x <= @window.right and @window.bottom <= cell.y <= @window.top
    }
  }

  // Inside the window, the stroke is exactly the unclipped outline, less any gaps.
  claim if succeeds {
    every cell: Cell {
      if @window.has(cell) {
        result.cells.has(cell)
          == (not @has_gap_at(shape, style, cell)
            and any segment in @outline(shape) { geometry.is_on(cell, segment) })
      }
    }
  }

  // An arc's outline is cut to the paper, but in the window its stroke is the whole curve.
  claim if shape is :arc(center, radius, start, sweep) and not radius.is_zero() and succeeds {
    every cell: Cell {
      if @window.has(cell) {
        result.cells.has(cell)
          == (not @has_gap_at(shape, style, cell)
            and arc.is_on(cell, @ellipse(center, radius), start, sweep))
      }
    }
  }

  // A graph is only traced in the window, but there its stroke is the whole curve.
  claim if shape is :graph(formula, xs) and succeeds {
    every cell: Cell {
      if @window.has(cell) {
        result.cells.has(cell)
          == (not @has_gap_at(shape, style, cell) and @curve(formula, xs).has(cell))
      }
    }
  }

  claim if shape is :graph(_, _) { never fails :too_far }
  claim if succeeds { result.pen == pen }

  // Whatever the style, it's refused just when its solid outline is, and for the same reason.
  claim every why: Refusal { (fails why) == (@outline(shape) fails why) }

  solid = Stroke.new(pen, @outline(shape), @window)
  if style is :dashed { @dashes(shape, solid) } else { solid }
}

// Whether the pen is up at this cell of the shape. That's for the last two steps of every six.
spec fn View.has_gap_at(self, shape: Shape, style: Style, cell: Cell) -> Bool {
  if style is :solid { return false }
  match shape {
    :line(from, _) => any first: Cell {
      @belongs_in(from, first) and max((cell.x - first.x).abs(), (cell.y - first.y).abs()) % 6 >= 4
    }
    :arc(center, radius, _, _) => not radius.is_zero()
      and @ellipse(center, radius) returns ellipse
      and (if ellipse.is_steep_at(cell) { cell.y } else { cell.x }).floor_mod(6) >= 4
    :graph(formula, xs) => @curve(formula, xs) returns curve
      and (if curve.flat_rows(cell.x).has(cell.y) { cell.x } else { cell.y }).floor_mod(6) >= 4
    :label(_, _, _) => false
  }
}

// Leaves the gaps out of the shape's solid stroke.
fn View.dashes(self, shape: Shape, solid: Stroke) -> Stroke {
  claim if succeeds { result.pen == solid.pen }
  claim if succeeds {
    every cell: Cell {
      result.cells.has(cell) == (solid.cells.has(cell) and not @has_gap_at(shape, :dashed, cell))
    }
  }

  claim if @outline(shape) succeeds { succeeds }

  match shape {
    :line(from, _) => {
      first = @cell_at(from)
      solid.filter(cell => dash.inks_line(first, cell))
    }
    :arc(center, radius, _, _) if not radius.is_zero() => {
      ellipse = @ellipse(center, radius)
      solid.filter(cell => dash.inks_curve(cell, ellipse.is_steep_at(cell)))
    }
    :graph(formula, xs) => {
      flat = graph.flat_cells(@curve(formula, xs), solid.cells)
      solid.filter(cell => dash.inks_curve(cell, not flat.has(cell)))
    }
    :arc(_, _, _, _) | :label(_, _, _) => solid
  }
}

// With no scale, a shape has the same cells wherever two windows overlap, on sheets of any size.
pub proof fn window_only_clips(a: View, b: View, pen: Color, shape: Shape, style: Style) {
  require a.scale is none, b.scale is none
  claim if a.stroke(pen, shape, style) returns first
      and b.stroke(pen, shape, style) returns second {
    every cell: Cell {
      if a.window.has(cell) and b.window.has(cell) {
        first.cells.has(cell) == second.cells.has(cell)
      }
    }
  }
}

// Dashing a shape never adds a cell, and never decides whether it's refused.
pub proof fn dashes_only_lift_the_pen(view: View, pen: Color, shape: Shape) {
  claim if view.stroke(pen, shape, :solid) returns solid
      and view.stroke(pen, shape, :dashed) returns dashed {
    every cell in dashed.cells { solid.cells.has(cell) }
  }

  claim not (view.stroke(pen, shape, :solid) succeeds and view.stroke(pen, shape, :dashed) fails)
  claim not (view.stroke(pen, shape, :solid) fails and view.stroke(pen, shape, :dashed) succeeds)
}

fn View.outline(self, shape: Shape) -> List<Segment> {
  // A line runs between the cells nearest to its ends.
  claim if shape is :line(from, to) {
    every segment: Segment {
      (@belongs_in(from, segment.from) and @belongs_in(to, segment.to))
        == (succeeds and result == [segment])
    }
  }

  // An arc of radius 0 is a dot in the cell nearest to its center.
  claim if shape is :arc(center, radius, _, _) and radius.dividend() == 0 {
    every cell: Cell {
      @belongs_in(center, cell) == (succeeds and result == [Segment { from: cell, to: cell }])
    }
  }

  // A label starts in the cell nearest to its anchor.
  claim if shape is :label(anchor, size, text) and succeeds {
    any cell: Cell {
      @belongs_in(anchor, cell) and result == font.outline(text, cell, size)
    }
  }

  claim if shape is :graph(formula, xs) and succeeds {
    every cell: Cell {
      (any segment in result { geometry.is_on(cell, segment) })
        == (@window.has(cell) and @curve(formula, xs).has(cell))
    }
  }

  claim if shape is :graph(_, _) { never fails :too_far }

  match shape {
    :line(from, to) => [Segment { from: @cell_at(from), to: @cell_at(to) }]
    :arc(center, radius, _, _) if radius.is_zero() => {
      cell = @cell_at(center)
      [Segment { from: cell, to: cell }]
    }
    :arc(center, radius, start, sweep) =>
      arc.outline(@ellipse(center, radius), start, sweep, @paper_bounds)
    :label(anchor, size, text) => font.outline(text, @cell_at(anchor), size)
    :graph(formula, xs) =>
      graph.trace(@curve(formula, xs), @window).map(cell => Segment { from: cell, to: cell })
  }
}
