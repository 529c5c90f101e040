// Straight lines on the grid of cells, and how they're clipped. Arcs and letters are made of these.

// How far from the paper's corner a point may be. It's a thousand kilometers, and about the most
// for which a line's arithmetic is exact in an Int.
pub const reach = 1_000_000_000

pub type Coordinate = Int where -reach <= it <= reach

pub data Cell { x: Coordinate, y: Coordinate }
pub data Segment { from: Cell, to: Cell }

// Returns the segments from each cell to the next.
pub fn join(cells: [Cell]) -> List<Segment> {
  var segments = List<Segment>()
  for i in 1..cells.size { segments.push(Segment { from: cells[i - 1], to: cells[i] }) }
  segments
}

// A rectangle of cells, which includes its edges.
pub data Window { left: Coordinate, bottom: Coordinate, right: Coordinate, top: Coordinate }
  where left <= right, bottom <= top

pub fn Window.has(self, cell: Cell) -> Bool {
  @left <= cell.x <= @right and @bottom <= cell.y <= @top
}

pub fn Window.encloses(self, inner: Window) -> Bool {
  @left <= inner.left and inner.right <= @right and @bottom <= inner.bottom and inner.top <= @top
}

// What it means for a cell to be on a segment, with no window in sight. Along the segment's longer
// axis the cell is between the ends, and along the other it's within half a cell of the true line.
pub spec fn is_on(cell: Cell, segment: Segment) -> Bool {
  Segment { from, to } = segment
  if (to.x - from.x).abs() >= (to.y - from.y).abs() {
    is_nearest(from.x, from.y, to.x, to.y, cell.x, cell.y)
  } else {
    is_nearest(from.y, from.x, to.y, to.x, cell.y, cell.x)
  }
}

spec fn is_nearest(u0: Int, v0: Int, u1: Int, v1: Int, u: Int, v: Int) -> Bool {
  run = (u1 - u0).abs()
  error = (v - v0) * run - (u - u0).abs() * (v1 - v0)  // in cells, times `run`
  min(u0, u1) <= u <= max(u0, u1) and if run == 0 { v == v0 } else { -run < 2 * error <= run }
}

// Returns the cells of the segments that are in the window. The time that it takes depends on the
// window's size, and not on the segments' lengths.
pub fn clip(segments: [Segment], window: Window) -> Set<Cell> {
  // Nothing is marked outside the window, and nothing inside it is moved or left out.
  claim every cell: Cell {
    result.has(cell) == (window.has(cell) and any segment in segments { is_on(cell, segment) })
  }

  var cells = Set<Cell>()
  for segment in segments { add_clipped(edit cells, segment, window) }

  cells
}

// A shallow segment has a cell in each column, and a steep one has a cell in each row. Each cell is
// worked out from the segment's real ends. Moving the ends to the window's edge would round them,
// and so shift the part that's visible.
fn add_clipped(edit cells: Set<Cell>, segment: Segment, window: Window) {
  claim every cell: Cell {
    cells.has(cell) == ((old cells).has(cell) or (window.has(cell) and is_on(cell, segment)))
  }

  Segment { from, to } = segment
  if (to.x - from.x).abs() >= (to.y - from.y).abs() {
    for x in max(min(from.x, to.x), window.left)..min(max(from.x, to.x), window.right) + 1 {
      invariant every cell: Cell {
        cells.has(cell)
          == ((old cells).has(cell) or (cell.x < x and window.has(cell) and is_on(cell, segment)))
      }

      y = interpolate(from.x, from.y, to.x, to.y, x)
      if window.bottom <= y <= window.top { cells.add(Cell { x, y }) }
    }
  } else {
    for y in max(min(from.y, to.y), window.bottom)..min(max(from.y, to.y), window.top) + 1 {
      invariant every cell: Cell {
        cells.has(cell)
          == ((old cells).has(cell) or (cell.y < y and window.has(cell) and is_on(cell, segment)))
      }

      x = interpolate(from.y, from.x, to.y, to.x, y)
      if window.left <= x <= window.right { cells.add(Cell { x, y }) }
    }
  }
}

// Returns v where the line from (u0, v0) to (u1, v1) reaches u, to the nearest whole number. A half
// is rounded up, whichever way the line runs.
fn interpolate(
  u0: Coordinate,
  v0: Coordinate,
  u1: Coordinate,
  v1: Coordinate,
  u: Coordinate,
) -> Int {
  require min(u0, u1) <= u <= max(u0, u1)
  claim every v: Int { is_nearest(u0, v0, u1, v1, u, v) == (v == result) }
  claim never panics

  if u0 == u1 { return v0 }
  run = (u1 - u0).abs()
  v0 + (2 * (u - u0).abs() * (v1 - v0) + run).floor_div(2 * run)
}
