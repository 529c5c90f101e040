// Helpers that several modules' tests share.
import ./geometry { Cell, Window }

// Draws the window's cells as rows of text, from the top down.
pub fn picture(cells: Set<Cell>, window: Window) -> List<Text> {
  var rows = List<Text>()
  for y in reverse window.bottom..window.top + 1 {
    var row = ""
    for x in window.left..=window.right {
      row.add(if cells.has(Cell { x, y }) { "#" } else { "." })
    }

    rows.push(row)
  }

  rows
}

// A window from (0, 0), with this many columns and rows.
pub fn window_of(width: Int, height: Int) -> Window {
  Window { left: 0, bottom: 0, right: width - 1, top: height - 1 }
}
