// Compares the server with a plain model, whatever two students do.
import server/scenarios { close, wait, write_bytes }
import /src/geometry { Cell }
import /src/helpers { xy }
import /src/main { with_server }
import ./client { expect_ok, open, send, suffer }

with scenarios

// The sheets are small, so that strokes often cross. Some run off the edge.
const model_side = 4

type Spot = Int where -1 <= it <= model_side
type Student = ann | bob
type Ink = black | red | blue

table Typo | line: Str      | error: Str {
  swapped  | "lien 0 0 3 3" | "unknown_command"
  capital  | "Finish"       | "unknown_command"
  no_space | "penred"       | "unknown_command"
  no_color | "pen rde"      | "bad_arguments"
  no_style | "style dash"   | "bad_arguments"
  too_few  | "line 0 0 3"   | "bad_arguments"
}

type Action =
  | pen(Ink)
  | style(is_dashed: Bool)
  | window(left: Spot, bottom: Spot)
  | row(y: Spot)
  | column(x: Spot)
  | flood(y: Spot)  // more strokes than the buffer holds
  | typo(Typo)
  | finish
  | hang_up
  | long_line

type Actions = List<(Student, Action)> where it.size <= 16

// A sheet with no buffer and no clock, which is painted as soon as a stroke is sent.
data PlainSheet {
  id: Text,
  pen: Ink = :black,
  is_dashed: Bool = false,
  left: Int = 0,
  bottom: Int = 0,
  strokes: Int = 0,
  got_finish: Bool = false,
  cells: Map<Cell, Ink> = Map(),
}

// Paints the cells from (x0, y0) to (x1, y1), and returns the command that does the same.
fn PlainSheet.line(edit self, x0: Int, y0: Int, x1: Int, y1: Int) -> Text {
  for x in max(x0, @left)..=x1 {
    for y in max(y0, @bottom)..=y1 {
      if not @is_dashed or (x - x0 + y - y0) % 6 < 4 { @cells[xy(x, y)] = @pen }
    }
  }

  @strokes += 1
  "line {x0} {y0} {x1} {y1}\n"
}

fn PlainSheet.expect_on_server(self) {
  var grid = ""
  for y in reverse 0..model_side {
    for x in 0..model_side {
      grid.add(match @cells.get(xy(x, y)) {
        none => "."
        some(:black) => "k"
        some(ink) => ink.name[..1]
      })
    }

    grid.add("\n")
  }

  expect send("teacher", "fetch {@id}\n") == "ok {model_side} {model_side}\n{grid}"
  status = send("teacher", "status {@id}\n")
  expect status.starts_with("ok finished accepted={@strokes} buffered=0 drawn={@strokes} ")
  expect status.ends_with(if @got_finish { " wet=0\n" } else { " wet=0 cut_short=yes\n" })
}

test "two students' sheets agree with plain grids, whatever they do" (actions: Actions) {
  set_time_limit(120s)
  with_server(() => {
    var sheets = List<PlainSheet>(), open_sheets = Map<Student, Int>()
    for (student, action) in actions {
      name = student.name
      if not open_sheets.has(student) {
        open_sheets[student] = sheets.size
        sheets.push(PlainSheet { id: open(name, model_side, model_side) })
      }

      edit sheet = sheets[open_sheets[student]]
      match action {
        :pen(ink) => {
          expect_ok(name, "pen {ink.name}\n")
          sheet.pen = ink
        }
        :style(is_dashed) => {
          expect_ok(name, if is_dashed { "style dashed\n" } else { "style solid\n" })
          sheet.is_dashed = is_dashed
        }
        :window(left, bottom) => {
          reply = send(name, "window {left} {bottom} {model_side - 1} {model_side - 1}\n")
          is_on_paper = 0 <= left < model_side and 0 <= bottom < model_side
          expect if is_on_paper { reply == "ok\n" } else { reply.starts_with("error ") }
          if is_on_paper { (sheet.left, sheet.bottom) = (left, bottom) }
        }
        :row(y) => expect_ok(name, sheet.line(-9, y, 9, y))
        :column(x) => expect_ok(name, sheet.line(x, -9, x, 9))
        :flood(y) =>
          expect_ok(name, List.filled_by(20, i => sheet.line(i % 3, y, i % 3, y)).join(""))
        :typo(typo) => {
          reply = write_bytes(name, "{typo.line}\n", 1s)
          expect reply.bytes().starts_with("error {typo.error} ") and not reply.is_closed()
        }
        :finish => {
          expect_ok(name, "finish\n")
          sheet.got_finish = true
          sheet.expect_on_server()
          open_sheets.swap_remove(student)
        }
        :hang_up => {
          close(name)
          open_sheets.swap_remove(student)
        }
        :long_line => {
          suffer(name, :long_line)
          close(name)
          open_sheets.swap_remove(student)
        }
      }
    }

    for student, _ in open_sheets { close(student.name) }

    wait(2m)
    for sheet in sheets { sheet.expect_on_server() }
  })
}
