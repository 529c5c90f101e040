// One shape as the plotter sees it: a pen, and the cells that are left after clipping.
import ./geometry { Cell, reach }
import ./paper { Color }

pub type Stroke { pub readonly pen: Color, pub readonly cells: Frozen<Set<Cell>> }

pub fn Stroke.new(pen: Color, take cells: Set<Cell>) -> Stroke {
  claim result.pen == pen
  claim every cell: Cell { result.cells.has(cell) == (old cells).has(cell) }

  Stroke { pen, cells: Frozen.of(cells) }
}

// Returns whether it matters which of the two is drawn last.
pub fn Stroke.clashes_with(self, other: Stroke) -> Bool {
  claim result == crosses(self, other)

  if @pen == other.pen { return false }

  // Either way gives the same answer, so only the smaller stroke's cells are visited.
  (fewer, more) = if @cells.size <= other.cells.size { (self, other) } else { (other, self) }
  fewer.cells.any(cell => more.cells.has(cell) or fewer.steps_across(more, cell))
}

// Returns whether this stroke goes diagonally to the right from the cell, between two of the
// other's cells.
fn Stroke.steps_across(self, other: Stroke, cell: Cell) -> Bool {
  Cell { x, y } = cell
  other.has(x + 1, y)
    and ((@has(x + 1, y + 1) and other.has(x, y + 1))
      or (@has(x + 1, y - 1) and other.has(x, y - 1)))
}

fn Stroke.has(self, x: Int, y: Int) -> Bool {
  x.abs() <= reach and y.abs() <= reach and @cells.has(Cell { x, y })
}

// Strokes of different colors cross if they share a cell, or have a diagonal each of some block of
// two cells by two.
pub spec fn crosses(a: Stroke, b: Stroke) -> Bool {
  a.pen != b.pen and (shares_cell(a, b) or rises_across(a, b) or rises_across(b, a))
}

spec fn shares_cell(a: Stroke, b: Stroke) -> Bool {
  any cell in a.cells { b.cells.has(cell) }
}

spec fn rises_across(rising: Stroke, falling: Stroke) -> Bool {
  any low in rising.cells {
    any high in rising.cells {
      high.x == low.x + 1
        and high.y == low.y + 1
        and falling.cells.has(Cell { x: low.x, y: high.y })
        and falling.cells.has(Cell { x: high.x, y: low.y })
    }
  }
}

// Returns whether drawing this stroke would drag the other's ink, if that were wet. Neighboring
// cells count, because two diagonal lines can cross without sharing a cell.
pub fn Stroke.smears(self, other: Stroke) -> Bool {
  claim result == (@pen != other.pen and touches(self, other))

  @pen != other.pen and other.cells.any(cell => has_cell_near(@cells, cell))
}

pub spec fn touches(a: Stroke, b: Stroke) -> Bool {
  any center in b.cells {
    any cell in a.cells { is_near(cell, center) }
  }
}

spec fn is_near(a: Cell, b: Cell) -> Bool { (a.x - b.x).abs() <= 1 and (a.y - b.y).abs() <= 1 }

fn has_cell_near(cells: Set<Cell>, center: Cell) -> Bool {
  claim result == any cell in cells { is_near(cell, center) }

  for x in max(center.x - 1, -reach)..min(center.x + 1, reach) + 1 {
    invariant every cell in cells {
      if is_near(cell, center) { cell.x >= x }
    }

    for y in max(center.y - 1, -reach)..min(center.y + 1, reach) + 1 {
      invariant every cell in cells {
        if is_near(cell, center) and cell.x == x { cell.y >= y }
      }

      if cells.has(Cell { x, y }) { return true }
    }
  }

  false
}
