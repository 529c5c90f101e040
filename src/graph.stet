// Traces the part of a curve that's in a window, with a limited amount of work.
import ./curve { Curve, Piece, Rows }
import ./geometry { Cell, Coordinate, Window }
import ./refusal { Refusal }

pub const max_cells = 10_000
pub const max_work = 30_000_000

// In columns. Two such stretches can meet, and still be narrower than a millionth.
const widest_left_out = 4.9e-7

type Tracer {
  work_left: Int,
  cells: Set<Cell> = Set(),
  left_out: F64 = 0.0,  // the width of the latest pieces that were left out, one after another
}

pub fn trace(curve: Curve, window: Window, work: Int = max_work) -> Set<Cell> {
  // Nothing is marked outside the window, and nothing inside it is moved or left out.
  claim if succeeds {
    every cell: Cell { result.has(cell) == (window.has(cell) and curve.has(cell)) }
  }

  claim if succeeds { result.size <= 10_000 } else { fails :too_detailed }

  // It's never refused for the columns that are outside its range.
  claim if fails {
    any x in window.left..window.right + 1 { curve.column(x) is not none }
  }

  var tracer = Tracer { work_left: work }
  visible = Rows { low: window.bottom, high: window.top }
  for x in window.left..window.right + 1 {
    invariant every cell: Cell {
      tracer.cells.has(cell) == (cell.x < x and window.has(cell) and curve.has(cell))
    }

    column = curve.column(x) else continue
    tracer.spend(curve.column_work())
    if not column.doubtful.overlap(visible).is_empty() { fail Refusal.too_detailed }

    spec before = tracer.cells
    for at, row in column.dots {
      invariant every cell: Cell {
        tracer.cells.has(cell)
          == (before.has(cell)
            or (cell.x == x and window.has(cell) and column.dots[..at].has(cell.y)))
      }

      tracer.ink(x, visible.overlap(Rows { low: row, high: row }))
    }

    spec dotted = tracer.cells
    for at, piece in column.pieces {
      invariant every cell: Cell {
        tracer.cells.has(cell)
          == (dotted.has(cell)
            or (cell.x == x
              and window.has(cell)
              and any done in column.pieces[..at] { curve.inks(done, cell.y) }))
      }

      tracer.left_out = 0.0
      tracer.follow(curve, piece, x, visible)
    }
  }

  tracer.cells
}

// Returns those of the curve's cells where it's no steeper than a diagonal. This work isn't
// counted, so it refuses nothing. It's less than tracing counted for the same columns.
pub fn flat_cells(curve: Curve, cells: Set<Cell>) -> Set<Cell> {
  claim every cell: Cell {
    result.has(cell) == (cells.has(cell) and curve.flat_rows(cell.x).has(cell.y))
  }

  var by_column = Map<Coordinate, Rows>(), flat = Set<Cell>()
  for cell in cells {
    invariant every x, rows in by_column { rows == curve.flat_rows(x) }
    invariant every other: Cell {
      flat.has(other)
        == (cells.has(other) and not _rest.has(other) and curve.flat_rows(other.x).has(other.y))
    }

    if not by_column.has(cell.x) { by_column[cell.x] = curve.flat_rows(cell.x) }
    if by_column[cell.x].has(cell.y) { flat.add(cell) }
  }

  flat
}

// Adds the piece's ink in the wanted rows. It's skipped if it could add nothing, which is what lets
// sin(1/x) end.
fn Tracer.follow(edit self, curve: Curve, piece: Piece, x: Coordinate, wanted: Rows) {
  claim if succeeds { @cells.size <= max(old @cells.size, max_cells) } else { fails :too_detailed }
  claim if succeeds {
    every cell: Cell {
      @cells.has(cell)
        == ((old @cells).has(cell)
          or (cell.x == x and wanted.has(cell.y) and curve.inks(piece, cell.y)))
    }
  }

  var rows = wanted.overlap(piece.rows)
  while not rows.is_empty() and not piece.rests_on_guesses and @cells.has(Cell { x, y: rows.low }) {
    invariant every cell: Cell {
      if cell.x == x and max(wanted.low, piece.rows.low) <= cell.y < rows.low { @cells.has(cell) }
    }

    @spend(1)
    rows.low += 1
  }

  if rows.is_empty() {
    @left_out = 0.0
    return
  }

  if piece.fate is :halved { @spend(curve.halving_work(piece)) }
  if curve.halves(piece) is some((first, second)) {
    // allow(may-not-terminate): A piece is halved at most 80 times.
    @follow(curve, first, x, rows)
    @follow(curve, second, x, rows)
    return
  }

  for marked in piece.marks { @ink(x, rows.overlap(marked)) }
  @left_out = if piece.fate is :left_out { @left_out + piece.width() } else { 0.0 }

  if @left_out > widest_left_out { fail Refusal.too_detailed }
}

fn Tracer.ink(edit self, x: Coordinate, rows: Rows) {
  claim if succeeds { @cells.size <= max_cells } else { fails :too_detailed }
  claim if succeeds {
    every cell: Cell {
      @cells.has(cell) == ((old @cells).has(cell) or (cell.x == x and rows.has(cell.y)))
    }
  }

  for y in rows.low..rows.high + 1 {
    @spend(1)
    @cells.add(Cell { x, y })
  }

  if @cells.size > max_cells { fail Refusal.too_detailed }
}

fn Tracer.spend(edit self, work: Int) {
  if work > @work_left { fail Refusal.too_detailed }
  @work_left -= work
}
