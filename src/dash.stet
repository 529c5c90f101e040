// The pattern of a dashed stroke, which is the solid one with some cells left out.
//
// Whether a cell is left out never depends on the window, or on which other cells were traced. So a
// clipped stroke's dashes resume at the right place.
import ./geometry { Cell }

pub type Style = solid | dashed

const dash_length = 4
const gap_length = 2

fn is_ink(step: Int) -> Bool { step.floor_mod(dash_length + gap_length) < dash_length }

// A line has one cell for each step along its longer axis, and they're counted from its first.
pub fn inks_line(first: Cell, cell: Cell) -> Bool {
  is_ink(max((cell.x - first.x).abs(), (cell.y - first.y).abs()))
}

// A curve has one cell in each row where it's steep, and one in each column elsewhere. Counting
// along it would take the parts that are off the paper, so those rows and columns set the pattern.
pub fn inks_curve(cell: Cell, is_steep: Bool) -> Bool {
  is_ink(if is_steep { cell.y } else { cell.x })
}
