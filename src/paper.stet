// A sheet of paper, as a grid of colors. A cell is a millimeter square, and as on a graph, (0, 0)
// is at the bottom left.

pub const max_side = 500

pub type Side = Int where 1 <= it <= max_side

// The pens, and the letter that stands for each in a fetched sheet.
pub table Color | letter: Str {
  black         | "k"
  red           | "r"
  green         | "g"
  blue          | "b"
  orange        | "o"
  magenta       | "m"
  cyan          | "c"
  yellow        | "y"
}

pub type Paper { pub readonly width: Side, pub readonly height: Side, rows: List<List<Color?>> }

pub fn Paper.new(width: Side, height: Side) -> Paper {
  blank_row: List<Color?> = List.filled(width, none)
  Paper { width, height, rows: List.filled(height, blank_row) }
}

// Returns a line of letters for each row, from the top down. A dot is a blank cell.
pub fn Paper.grid(self) -> Text {
  var grid = ""
  for row in reverse @rows {
    for color in row { grid.add(color?.letter else ".") }
    grid.push('\n')
  }

  grid
}

expect Paper.new(3, 2).grid() == "...\n...\n"
