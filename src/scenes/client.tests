// What a client does in a scene. Each connection has a name, such as "ann".
import server/scenarios { close, wait, write_bytes, write_bytes_until }
import /src/geometry { Cell }
import /src/helpers { in_order, xy }

// Sends text on the named connection, which stays open, and returns what arrives within a second.
pub fn send(connection: Str, text: Str) -> Text {
  write_bytes(connection, text, 1s).bytes().utf8_lossy()
}

// Opens a sheet, and returns its id.
pub fn open(connection: Str, width: Int, height: Int) -> Text {
  reply = send(connection, "open {width} {height}\n")
  reply.trim().strip_prefix("ok ") else panic("the sheet wasn't opened: {reply}")
}

// Sends the commands, finishes the sheet, and returns every reply, followed by the grid.
pub fn plot(connection: Str, commands: Str) -> Text {
  reply = write_bytes_until(connection, "{commands}finish\nfetch\nstatus\n", 10m, so_far => {
    so_far.bytes().contains("ok finished")
  })

  reply.bytes().utf8_lossy().cut_text("ok finished").0
}

// Sends the commands, and waits through any pauses for an `ok` to each.
pub fn expect_ok(connection: Str, commands: Str) {
  count = commands.count("\n")
  reply = write_bytes_until(connection, commands, 10m, so_far => {
    so_far.bytes().utf8_lossy().count("ok\n") >= count
  })

  expect reply.bytes().utf8_lossy().replace("pause\nok\n", "ok\n") == "ok\n".repeat(count)
}

// Plots the commands on a new sheet, and returns the marked cells, in order.
pub fn marked_cells(width: Int, height: Int, commands: Str) -> List<Cell> {
  _ = open("ann", width, height)
  cells_of(plot("ann", commands), height)
}

pub fn cells_of(replies: Str, height: Int) -> List<Cell> {
  expect not replies.contains("error")

  var cells = List<Cell>()
  for row, letters in replies.trim().lines().last_items(height).reversed() {
    for column, letter in letters.bytes {
      if letter != '.' { cells.push(xy(column, row)) }
    }
  }

  in_order(cells)
}

pub fn standard_graph(formula: Str, scale: Str = "-10 -10 10 10") -> List<Cell> {
  marked_cells(201, 201, "scale {scale}\ngraph {formula}\n")
}

// One dot in each of the first `count` cells of the bottom row.
pub fn dots(count: Int) -> Text { List.filled_by(count, x => "line {x} 0 {x} 0\n").join("") }

pub const one_line_drawn = "ok finished accepted=1 buffered=0 drawn=1 pen_changes=1 wet=0"

pub type Mishap = hang_up | silence | long_line | half_of_finish

// Ends the connection, and so its sheet, without a `finish`.
pub fn suffer(connection: Str, mishap: Mishap) {
  match mishap {
    :hang_up => {}
    :silence => wait(10m)
    :long_line => expect send(connection, "#".repeat(2000) + "\n").starts_with("error too_long ")
    :half_of_finish => expect send(connection, "finish") == ""
  }

  if mishap is :hang_up | :half_of_finish { close(connection) }
}
