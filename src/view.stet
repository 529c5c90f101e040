// Turns shapes in a client's coordinates into strokes on the paper.
part scale

import ./arc { Angle, Ellipse }
import ./curve { Curve, Span }
import ./dash { Style }
import ./figure { Figure }
import ./font { LetterSize }
import ./formula { Formula }
import ./geometry { Cell, Coordinate, Segment, Window }
import ./number { Number, rounds_to }
import ./paper { Color }
import ./refusal { Refusal }
import ./stroke { Stroke }

pub type Shape =
  | line(from: Point, to: Point)
  | arc(center: Point, radius: Number, start: Angle, sweep: Angle)
  | label(anchor: Point, size: LetterSize, text: Text)
  | graph(formula: Formula, xs: Span?)

// Until there's a scale, a client's coordinates are the paper's.
pub type View { paper_bounds: Window, pub readonly window: Window, pub scale: Scale? = none }
  claim @paper_bounds.encloses(@window)

pub fn View.new(paper_bounds: Window) -> View { View { paper_bounds, window: paper_bounds } }

pub fn View.set_window(edit self, window: Window) {
  claim @window == if succeeds { window } else { old @window }

  if not @paper_bounds.encloses(window) { fail Refusal.off_paper }
  @window = window
}

pub fn View.stroke(self, pen: Color, shape: Shape, style: Style = :solid) -> Stroke {
  // Whatever the shape and the scale, the pen stays in the window.
  claim if succeeds {
    every cell in result.cells {
      @window.left <= cell.x <= @window.right and @window.bottom <= cell.y <= @window.top
    }
  }

  // Inside the window, the stroke is exactly the unclipped figure, less any gaps.
  claim if succeeds {
    @place(shape) returns placed and every cell: Cell {
      if @window.has(cell) {
        result.cells.has(cell)
          == (placed.has(cell) and not (style is :dashed and placed.has_gap_at(cell)))
      }
    }
  }

  claim if shape is :graph(_, _) { never fails :too_far }
  claim if succeeds { result.pen == pen }

  // Whatever the style, it's refused just when it can't be placed or clipped, and for that reason.
  claim every why: Refusal {
    (fails why)
      == (@place(shape) fails why
        or (@place(shape) returns placed and placed.clip(@window, @paper_bounds) fails why))
  }

  figure = @place(shape)
  solid = figure.clip(@window, @paper_bounds)
  Stroke.new(pen, if style is :dashed { figure.dashes(solid) } else { solid })
}

fn View.place(self, shape: Shape) -> Figure {
  // A line runs between the cells nearest to its ends.
  claim if shape is :line(from, to) {
    every segment: Segment {
      (@belongs_in(from, segment.from) and @belongs_in(to, segment.to))
        == (succeeds and result is :line(placed) and placed == segment)
    }
  }

  // An arc of radius 0 is a dot in the cell nearest to its center.
  claim if shape is :arc(center, radius, _, _) and radius.dividend() == 0 {
    every cell: Cell {
      @belongs_in(center, cell)
        == (succeeds and result is :line(dot) and dot == Segment { from: cell, to: cell })
    }
  }

  claim if shape is :arc(center, radius, start, sweep) and radius.dividend() != 0 and succeeds {
    identical(result, :arc(@ellipse(center, radius), start, sweep))
  }

  // A label starts in the cell nearest to its anchor.
  claim if shape is :label(anchor, size, text) and succeeds {
    result is :letters(segments) and any cell: Cell {
      @belongs_in(anchor, cell) and segments == font.outline(text, cell, size)
    }
  }

  claim if shape is :graph(_, _) { never fails :too_far }
  claim if shape is :graph(formula, xs) and succeeds {
    identical(result, :graph(@curve(formula, xs)))
  }

  match shape {
    :line(from, to) => :line(Segment { from: @cell_at(from), to: @cell_at(to) })
    // An ellipse is placed in floats and may fall in a gap, but a line's first cell is exact and
    // inked.
    :arc(center, radius, _, _) if radius.is_zero() => {
      cell = @cell_at(center)
      :line(Segment { from: cell, to: cell })
    }
    :arc(center, radius, start, sweep) => :arc(@ellipse(center, radius), start, sweep)
    :label(anchor, size, text) => :letters(font.outline(text, @cell_at(anchor), size))
    :graph(formula, xs) => :graph(@curve(formula, xs))
  }
}

// With no scale, a shape has the same cells wherever two windows overlap, on sheets of any size.
pub proof fn window_only_clips(a: View, b: View, pen: Color, shape: Shape, style: Style) {
  require a.scale is none, b.scale is none
  claim if a.stroke(pen, shape, style) returns first
      and b.stroke(pen, shape, style) returns second {
    every cell: Cell {
      if a.window.has(cell) and b.window.has(cell) {
        first.cells.has(cell) == second.cells.has(cell)
      }
    }
  }
}

// Dashing a shape never adds a cell, and never decides whether it's refused.
pub proof fn dashes_only_lift_the_pen(view: View, pen: Color, shape: Shape) {
  claim if view.stroke(pen, shape, :solid) returns solid
      and view.stroke(pen, shape, :dashed) returns dashed {
    every cell in dashed.cells { solid.cells.has(cell) }
  }

  claim not (view.stroke(pen, shape, :solid) succeeds and view.stroke(pen, shape, :dashed) fails)
  claim not (view.stroke(pen, shape, :solid) fails and view.stroke(pen, shape, :dashed) succeeds)
}

// Labels and arcs of radius 0 are always solid.
pub proof fn labels_and_dots_are_solid(view: View, pen: Color, shape: Shape) {
  require shape is :label(_, _, _) or (shape is :arc(_, radius, _, _) and radius.dividend() == 0)
  claim if view.stroke(pen, shape, :solid) returns solid
      and view.stroke(pen, shape, :dashed) returns dashed {
    every cell in solid.cells { dashed.cells.has(cell) }
  }
}
