// Helpers that several modules' tests share.
import math
import random
import ./command
import ./dash { Style }
import ./formula { Formula, Function }
import ./geometry { Cell, Window }
import ./interval { Interval }
import ./number { Number }
import ./view { Point, Scale, Shape, View }

pub fn pick<T: Copy>(edit rng: random.Rng, choices: [T]) -> T { choices[rng.below(choices.size)] }

// Numbers

pub fn exact(word: Str) -> Number { Number.read(word) else panic("that isn't a number: {word}") }

// The point whose coordinates are the decimals that these print as.
pub fn point(x: F64, y: F64) -> Point { Point { x: exact("{x}"), y: exact("{y}") } }

pub fn meet(a: Interval, b: Interval) -> Bool {
  not (a.high.is_less(b.low) or b.high.is_less(a.low))
}

// Cells

pub fn xy(x: Int, y: Int) -> Cell { Cell { x, y } }

// Sorts the cells by their columns, and then by their rows.
pub fn in_order(cells: [Cell]) -> List<Cell> { cells.sorted_by(cell => (cell.x, cell.y)) }

// Returns the block of three cells by three that has this one in its middle.
pub fn cells_around(cell: Cell) -> List<Cell> {
  List.filled_by(9, i => xy(cell.x - 1 + i % 3, cell.y - 1 + i / 3))
}

// Whether the cell is within one of the point along each axis, give or take a float's error.
pub fn is_within_a_cell(cell: Cell, x: F64, y: F64) -> Bool {
  (F64(cell.x) - x).abs() <= 1.001 and (F64(cell.y) - y).abs() <= 1.001
}

// Draws the window's cells as rows of text, from the top down.
pub fn picture(cells: Set<Cell>, window: Window) -> List<Text> {
  var rows = List<Text>()
  for y in reverse window.bottom..window.top + 1 {
    var row = ""
    for x in window.left..=window.right {
      row.add(if cells.has(Cell { x, y }) { "#" } else { "." })
    }

    rows.push(row)
  }

  rows
}

// Returns the groups of cells that touch by sides or corners.
pub fn pieces(cells: [Cell]) -> List<List<Cell>> {
  var left = Set.of(cells), found = List<List<Cell>>()
  for start in cells {
    if not left.swap_remove(start) { continue }
    var piece: List<Cell> = [start], next = 0
    while next < piece.size {
      for neighbor in cells_around(piece[next]) {
        if left.swap_remove(neighbor) { piece.push(neighbor) }
      }

      next += 1
    }

    found.push(piece)
  }

  found
}

// Sheets and shapes

// A window from (0, 0), with this many columns and rows.
pub fn window_of(width: Int, height: Int) -> Window {
  Window { left: 0, bottom: 0, right: width - 1, top: height - 1 }
}

pub fn shape_of(line: Str) -> Shape {
  some(:draw(shape)) = command.parse(line) else panic("that isn't a shape: {line}")
  shape
}

// Returns the cells of the stroke that this line of the protocol makes.
pub fn drawn(view: View, line: Str, style: Style = :solid) -> Set<Cell> {
  copy view.stroke(:black, shape_of(line), style).cells
}

// A sheet of `side` cells each way, with the scale `x0 y0 x1 y1`.
pub data SquareSheet { side: Int, x0: F64, y0: F64, x1: F64, y1: F64 }

pub fn SquareSheet.view(self) -> View {
  var view = View.new(window_of(@side, @side))
  view.scale = Scale.between(point(@x0, @y0), point(@x1, @y1))
  view
}

pub fn SquareSheet.graph(self, text: Str, style: Style = :solid) -> Set<Cell> {
  drawn(@view(), "graph {text}", style)
}

// Formulas

// Works out a formula in floats, straight from its definition. NaN stands for no value, and also
// for one that's too large, or that needs a huge exponent to be whole. A nudge adds that relative
// error to each part that isn't whole, which shows how far the answer can be trusted.
pub fn plain_value(formula: Formula, x: F64, nudge: F64 = 0.0) -> F64 {
  value = match formula {
    :number(number) => number.to_float() else F64.nan()
    :x => x
    :pi => math.pi
    :e => 1.0.exp()
    :negative(inner) => -plain_value(inner, x, nudge)
    :call(function, inner) => {
      a = plain_value(inner, x, nudge)
      match function {
        :sqrt => a.sqrt()
        :cbrt => a.cbrt()
        :abs => a.abs()
        :sin => a.sin()
        :cos => a.cos()
        :tan => a.tan()
        :ln => a.ln()
        :log => a.log10()
      }
    }
    :operation(operator, left, right) => {
      (a, b) = (plain_value(left, x, nudge), plain_value(right, x, nudge))
      match operator {
        :plus => a + b
        :minus => a - b
        :times => a * b
        :over => a / b
        :power => if a.is_nan()
            or b.is_nan()
            or (a == 0.0 and b <= 0.0)
            or (a < 0.0 and b.abs() > 1e9) {
          F64.nan()
        } else {
          a.pow(b)
        }
      }
    }
  }

  if value.is_finite() {
    value * (1.0 + if value == value.round() { 0.0 } else { nudge })
  } else {
    F64.nan()
  }
}

// Returns the text of a formula, with at most this many levels of operations.
pub fn random_formula(edit rng: random.Rng, depth: Int) -> Text {
  if depth == 0 or rng.below(8) == 0 {
    return pick(edit rng, ["x", "x", "x", "x", "2", "3", "0.7", "1.31"])
  }

  inner = random_formula(edit rng, depth - 1)
  if rng.below(5) < 2 { return "{pick(edit rng, Function.all).name}({inner})" }

  operator = pick(edit rng, ["+", "-", "*", "/", "^", "*-", "^-"])
  "({inner}{operator}{random_formula(edit rng, depth - 1)})"
}
