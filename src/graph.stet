// Traces the part of a curve that's in a window, with a limited amount of work.
import ./curve { Curve, Piece, Rows }
import ./geometry { Cell, Coordinate, Window }
import ./refusal { Refusal }

pub const max_cells = 10_000
pub const max_work = 30_000_000

// In columns. Two such stretches can meet, and still be narrower than a millionth.
const widest_left_out = 4.9e-7

type Tracer {
  work_left: Int,
  cells: Set<Cell> = Set(),
  left_out: F64 = 0.0,  // the width of the latest pieces that were left out, one after another
}

pub fn trace(curve: Curve, window: Window, work: Int = max_work) -> Set<Cell> {
  var tracer = Tracer { work_left: work }
  visible = Rows { low: window.bottom, high: window.top }
  for x in window.left..window.right + 1 {
    tracer.spend(curve.column_work())
    column = curve.column(x)
    if not column.doubtful.overlap(visible).is_empty() { fail Refusal.too_detailed }

    for row in column.dots { tracer.ink(x, visible.overlap(Rows { low: row, high: row })) }
    for piece in column.pieces {
      tracer.left_out = 0.0
      tracer.follow(curve, piece, x, visible)
    }
  }

  tracer.cells
}

// Adds the piece's ink in the wanted rows. It's skipped if it could add nothing, which is what lets
// sin(1/x) end.
fn Tracer.follow(edit self, curve: Curve, piece: Piece, x: Coordinate, wanted: Rows) {
  var rows = wanted.overlap(piece.rows)
  while not rows.is_empty() and piece.is_certain and @cells.has(Cell { x, y: rows.low }) {
    @spend(1)
    rows.low += 1
  }

  if piece.fate is :halved and not rows.is_empty() {
    @spend(curve.halving_work(piece))
    (first, second) = curve.halves(piece)

    // allow(may-not-terminate): Each level halves the width, and a piece of 1e-24 isn't halved.
    @follow(curve, first, x, rows)
    @follow(curve, second, x, rows)
    return
  }

  for marked in piece.marks { @ink(x, rows.overlap(marked)) }
  @left_out = if piece.fate is :left_out and not rows.is_empty() {
    @left_out + piece.width()
  } else {
    0.0
  }

  if @left_out > widest_left_out { fail Refusal.too_detailed }
}

fn Tracer.ink(edit self, x: Coordinate, rows: Rows) {
  for y in rows.low..rows.high + 1 {
    @spend(1)
    @cells.add(Cell { x, y })
  }

  if @cells.size > max_cells { fail Refusal.too_detailed }
}

fn Tracer.spend(edit self, work: Int) {
  if work > @work_left { fail Refusal.too_detailed }
  @work_left -= work
}
