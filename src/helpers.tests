// Helpers that several modules' tests share.
import ./geometry { Cell, Window }
import ./number { Number }
import ./view { Point }

pub fn exact(word: Str) -> Number { Number.read(word) else panic("that isn't a number: {word}") }

// The point whose coordinates are the decimals that these print as.
pub fn point(x: F64, y: F64) -> Point { Point { x: exact("{x}"), y: exact("{y}") } }

// Draws the window's cells as rows of text, from the top down.
pub fn picture(cells: Set<Cell>, window: Window) -> List<Text> {
  var rows = List<Text>()
  for y in reverse window.bottom..window.top + 1 {
    var row = ""
    for x in window.left..=window.right {
      row.add(if cells.has(Cell { x, y }) { "#" } else { "." })
    }

    rows.push(row)
  }

  rows
}

// A window from (0, 0), with this many columns and rows.
pub fn window_of(width: Int, height: Int) -> Window {
  Window { left: 0, bottom: 0, right: width - 1, top: height - 1 }
}
