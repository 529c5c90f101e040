// A sheet of paper, as a grid of colors. A cell is a millimeter square, and as on a graph, (0, 0)
// is at the bottom left.
import ./geometry { Cell, Window }

pub const max_side = 500

pub type SideLength = Int where 1 <= it <= max_side

// The pens, and the letter that stands for each in a fetched sheet.
pub table Color | letter: Str {
  black         | "k"
  red           | "r"
  green         | "g"
  blue          | "b"
  orange        | "o"
  magenta       | "m"
  cyan          | "c"
  yellow        | "y"
}

pub type Paper {
  pub readonly width: SideLength,
  pub readonly height: SideLength,
  rows: List<List<Color?>>,
}
  claim @rows.size == @height and every row in @rows { row.size == @width }

pub spec fn Paper.color_at(self, cell: Cell) -> Color? { try (try @rows.get(cell.y)).get(cell.x) }

pub fn Paper.new(width: SideLength, height: SideLength) -> Paper {
  claim result.width == width and result.height == height
  claim every cell: Cell { result.color_at(cell) is none }

  blank_row: List<Color?> = List.filled(width, none)
  Paper { width, height, rows: List.filled(height, blank_row) }
}

pub fn bounds(width: SideLength, height: SideLength) -> Window {
  Window { left: 0, bottom: 0, right: width - 1, top: height - 1 }
}

// Returns about how many bytes it takes.
pub fn Paper.memory(self) -> Int { (2 * @width + 32) * @height }

// The cells have to be on the paper.
pub fn Paper.paint(edit self, cells: Set<Cell>, color: Color) {
  claim every cell: Cell {
    @color_at(cell) == if cells.has(cell) { some(color) } else { (old self).color_at(cell) }
  }

  for cell in cells { @rows[cell.y][cell.x] = color }
}

// Returns a line of letters for each row, from the top down. A dot is a blank cell.
pub fn Paper.grid(self) -> Text {
  claim result.bytes == range_list(0, @height).flat_map(line => @line_at(@height - 1 - line))

  var grid = ""
  for y, row in reverse @rows {
    invariant grid.bytes
      == range_list(0, @height - y).flat_map(line => @line_at(@height - 1 - line))

    spec above = grid.bytes
    for x, color in row {
      invariant grid.bytes == above + range_list(0, x).flat_map(column => @letter_at(column, y))

      grid.add(color?.letter else ".")
    }

    grid.push('\n')
  }

  grid
}

spec fn Paper.line_at(self, y: Int) -> [u8] {
  range_list(0, @width).flat_map(x => @letter_at(x, y)) + "\n".bytes
}

spec fn Paper.letter_at(self, x: Int, y: Int) -> [u8] {
  if not (0 <= x < @width and 0 <= y < @height) { return [] }
  (@color_at(Cell { x, y })?.letter else ".").bytes
}

test "the grid is printed from the top down, and later ink covers earlier ink" {
  var sheet = Paper.new(3, 2)
  sheet.paint(Set.of([Cell { x: 0, y: 0 }, Cell { x: 2, y: 1 }]), :red)
  sheet.paint(Set.of([Cell { x: 0, y: 0 }]), :black)
  expect sheet.grid() == "..r\nk..\n"
}

// Each pen has a letter of its own.
expect Color.all.map(color => color.letter).join("") == "krgbomcy"
