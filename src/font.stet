// The plotter's letters, which are made of straight lines.
//
// A letter is drawn on a grid that's 5 points wide and 9 high, with the baseline at row 2. Below, a
// point is two digits, its column and its row. The pen stays down at a dash, and lifts at a space.
import ./geometry { Cell, Coordinate, Segment }
import ./refusal { Refusal }

const baseline = 2
const letter_pitch = 6

// How many cells apart the grid's points are.
pub type LetterSize = Int where 1 <= it <= 50

// `anchor` is the left end of the baseline.
pub fn outline(text: Str, anchor: Cell, size: LetterSize) -> List<Segment> {
  var segments = List<Segment>()
  for position, letter in text.char_list() {
    runs = glyph(letter) else fail Refusal.unknown_letter
    for run in runs.words() {
      var cells = List<Cell>()
      for point in run.split('-') {
        cells.push(Cell {
          x: within_reach(anchor.x + size * (position * letter_pitch + Int(point[0] - '0'))),
          y: within_reach(anchor.y + size * (Int(point[1] - '0') - baseline)),
        })
      }

      if cells.size == 1 { cells.push(cells[0]) }  // a dot
      segments.append(geometry.join(cells))
    }
  }

  segments
}

fn within_reach(position: Int) -> Coordinate { Coordinate.of(position) else fail Refusal.too_far }

table glyph(letter: Char) -> Str? {
  ' '  => ""
  '!'  => "28-24 22"
  '"'  => "18-17 38-37"
  '#'  => "18-12 38-32 06-46 04-44"
  '$'  => "47-17-06-15-35-44-33-03 28-22"
  '%'  => "03-47 08-18-17-07-08 33-43-42-32-33"
  '&'  => "42-06-07-18-28-37-04-03-12-22-44"
  '\'' => "28-27"
  '('  => "38-16-14-32"
  ')'  => "18-36-34-12"
  '*'  => "27-23 06-44 04-46"
  '+'  => "27-23 05-45"
  ','  => "23-22-11"
  '-'  => "05-45"
  '.'  => "22"
  '/'  => "02-48"
  '0'  => "12-03-07-18-38-47-43-32-12 25"
  '1'  => "17-28-22 12-32"
  '2'  => "07-18-38-47-46-02-42"
  '3'  => "07-18-38-47-46-35-25 35-44-43-32-12-03"
  '4'  => "32-38-05-04-44"
  '5'  => "48-08-06-36-45-43-32-12-03"
  '6'  => "38-28-06-03-12-32-43-44-35-05"
  '7'  => "08-48-47-24-12"
  '8'  => "15-06-07-18-38-47-46-35-15-04-03-12-32-43-44-35"
  '9'  => "12-22-44-47-38-18-07-06-15-45"
  ':'  => "26 23"
  ';'  => "26 23-22-11"
  '<'  => "47-05-43"
  '='  => "06-46 04-44"
  '>'  => "07-45-03"
  '?'  => "07-18-38-47-46-25-24 22"
  '@'  => "32-12-03-07-18-38-47-44-24-26-46"
  'A'  => "02-07-18-38-47-42 05-45"
  'B'  => "02-08-38-47-46-35-05 35-44-43-32-02"
  'C'  => "47-38-18-07-03-12-32-43"
  'D'  => "02-08-28-46-44-22-02"
  'E'  => "48-08-02-42 05-35"
  'F'  => "48-08-02 05-35"
  'G'  => "47-38-18-07-03-12-42-45-25"
  'H'  => "08-02 48-42 05-45"
  'I'  => "18-38 28-22 12-32"
  'J'  => "28-48 38-33-22-12-03"
  'K'  => "08-02 48-15-42 05-15"
  'L'  => "08-02-42"
  'M'  => "02-08-26-48-42 26-25"
  'N'  => "02-08 07-43 42-48"
  'O'  => "12-03-07-18-38-47-43-32-12"
  'P'  => "02-08-38-47-46-35-05"
  'Q'  => "22-12-03-07-18-38-47-44-22 24-42"
  'R'  => "02-08-38-47-46-35-05 15-42"
  'S'  => "47-38-18-07-06-15-35-44-43-32-12-03"
  'T'  => "08-48 28-22"
  'U'  => "08-03-12-32-43-48"
  'V'  => "08-04-22-44-48"
  'W'  => "08-02-24-42-48 24-25"
  'X'  => "08-07-43-42 48-47-03-02"
  'Y'  => "08-07-25-47-48 25-22"
  'Z'  => "08-48-47-03-02-42"
  '['  => "38-18-12-32"
  '\\' => "08-42"
  ']'  => "18-38-32-12"
  '^'  => "06-28-46"
  '_'  => "01-41"
  '`'  => "18-27"
  'a'  => "16-36-45-42-12-03-14-44"
  'b'  => "08-02-32-43-45-36-06"
  'c'  => "46-16-05-03-12-42"
  'd'  => "48-42-12-03-05-16-46"
  'e'  => "04-44-45-36-16-05-03-12-32"
  'f'  => "47-38-28-17-12 05-35"
  'g'  => "46-16-05-03-12-42 46-41-30-10"
  'h'  => "08-02 06-36-45-42"
  'i'  => "16-26-22 12-32 28"
  'j'  => "26-36-31-20-10-01 38"
  'k'  => "08-02 36-14-32"
  'l'  => "18-28-22 12-32"
  'm'  => "02-06-16-25-22 25-36-45-42"
  'n'  => "02-06-36-45-42"
  'o'  => "12-03-05-16-36-45-43-32-12"
  'p'  => "00-06-36-45-43-32-02"
  'q'  => "40-46-16-05-03-12-42"
  'r'  => "06-02 04-26-36-45"
  's'  => "46-16-05-14-34-43-32-02"
  't'  => "18-13-22-32-43 06-36"
  'u'  => "06-03-12-42-46"
  'v'  => "06-04-22-44-46"
  'w'  => "06-03-12-23-32-43-46 23-24"
  'x'  => "06-42 02-46"
  'y'  => "06-03-12-42 46-41-30-10"
  'z'  => "06-46-02-42"
  '{'  => "38-28-26-15-24-22-32"
  '|'  => "28-21"
  '}'  => "18-28-26-35-24-22-12"
  '~'  => "05-16-34-45"
  '°'  => "17-28-37-26-17"
  '±'  => "28-24 06-46 02-42"
  '²'  => "18-28-37-15-35"
  '×'  => "07-43 03-47"
  '÷'  => "05-45 27 23"
  'π'  => "06-46 16-12 36-33-42"
  'θ'  => "22-13-17-28-37-33-22 15-35"
  '−'  => "05-45"
  '√'  => "04-14-22-28-48"
  '≠'  => "06-46 04-44 12-38"
  '≤'  => "48-06-44 02-42"
  '≥'  => "08-46-04 02-42"
  else => none
}
