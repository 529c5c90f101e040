// Handles one connection: it reads each line, runs it, and sends the reply.
import codec
import net
import shared_state
import tasks
import server/config
import server/listener
import ./command { Command }
import ./paper { Color, Side }
import ./refusal { Refusal }
import ./state { Attempt, Shared }
import ./view { Shape, View }

const max_line_size = 1024

pub const options: listener.Options = listener.Options {
  idle_timeout: 10m,  // A student may be typing by hand.
  shutdown_timeout: 4s,
  files_per_connection: 0,
  memory_per_connection: 128 << 10,  // A paused client holds its next stroke.
  limits: tasks.Limits { cpu: :per_slice(10s), memory: 16 << 20 },
}

// The right to draw on a sheet, which only the connection that opened it has. However that
// connection ends, this is dropped, and the sheet is finished with the strokes that it has.
unique type OpenSheet { id: Text, view: View, pen: Color = :black } cleanup end_sheet(id)

fn end_sheet(id: Str) {
  shared_state.change(Shared, (state, _) => state.end(id, Clock.monotonic()))
}

// What a connection remembers between commands.
type Session { sheet: OpenSheet? = none, latest_id: Text? = none }

pub fn handle_connection(edit connection: listener.Connection) {
  var session = Session {}
  loop {
    connection.mark_idle()  // A shutdown doesn't wait for a connection that is between requests.
    line = connection.read_line(max_line_size).utf8_lossy()
    reply = session.run(edit connection, command.parse(line) else continue) catch Refusal(refusal) {
      // The client may be speaking some other protocol, so stop listening to it.
      if refusal is :unknown_command { return connection.send(refusal.reply()) }
      refusal.reply()
    }

    connection.send(reply)
  }
}

fn Session.run(edit self, edit connection: listener.Connection, request: Command) -> Text {
  match request {
    :open(width, height) => return @open(width, height, connection.source())
    :status(id) => return status(@id_or_latest(id))
    :fetch(id) => return fetch(edit connection, @id_or_latest(id))
    :window(window) => @open_sheet().view.set_window(window)
    :scale(scale) => @open_sheet().view.scale = scale
    :pen(color) => @open_sheet().pen = color
    :draw(shape) => @open_sheet().draw(edit connection, shape)
    :finish => @finish(edit connection)
  }

  "ok\n"
}

fn Session.open_sheet(edit self) -> edit OpenSheet fails Refusal {
  edit sheet = @sheet else fail Refusal.no_sheet
  sheet
}

fn Session.id_or_latest(self, id: Text?) -> Text { id else @latest_id else fail Refusal.no_sheet }

fn Session.open(edit self, width: Side, height: Side, source: u64) -> Text {
  if @sheet is not none { fail Refusal.sheet_is_open }

  // A stroke can't be refused for lack of memory, so each open sheet has room set aside.
  room = shared_state.read(Shared, state => state.room_to_open())
  if not config.has_memory_for_growth(room) { fail Refusal.too_many_sheets }

  // Whoever knows the id may look at the sheet, so it mustn't be guessable.
  id = codec.hex(Random.bytes(16))
  shared_state.change(
    Shared,
    (state, _) => state.open(id, width, height, source, Clock.monotonic()),
  )
  @sheet = OpenSheet { id, view: View.new(paper.bounds(width, height)) }
  @latest_id = id
  "ok {id}\n"
}

// While the buffer is full, no more commands are read, so a client that keeps sending loses
// nothing.
fn OpenSheet.draw(self, edit connection: listener.Connection, shape: Shape) {
  stroke = @view.stroke(@pen, shape)
  var is_paused = false
  loop {
    attempt = shared_state.change(Shared, (state, _) => state.draw(@id, stroke, Clock.monotonic()))
    :wait(time) = attempt else return
    if not is_paused { connection.send("pause\n") }
    is_paused = true
    wait(edit connection, time)
  }
}

fn Session.finish(edit self, edit connection: listener.Connection) {
  id = copy @open_sheet().id
  @sheet = none  // Its cleanup ends the sheet.
  loop {
    attempt = shared_state.change(Shared, (state, _) => state.check_finished(id, Clock.monotonic()))
    :wait(time) = attempt else return
    wait(edit connection, time)
  }
}

fn wait(edit connection: listener.Connection, time: Duration) {
  connection.flush()
  if tasks.sleep(time) is not :woke { fail listener.EndReason.draining }
}

fn status(id: Str) -> Text {
  report = shared_state.change(Shared, (state, _) => state.status(id, Clock.monotonic()))
  progress = report.progress
  activity = if report.is_finished { "finished" } else { progress.activity.name }
  "ok {activity} accepted={progress.accepted} buffered={progress.buffered} drawn={progress.drawn}"
    + " pen_changes={progress.pen_changes} wet={progress.wet_cells}\n"
}

fn fetch(edit connection: listener.Connection, id: Str) -> Text {
  sheet = shared_state.change(Shared, (state, _) => state.finished_paper(id, Clock.monotonic()))
  connection.reserve_memory(2 * (sheet.width + 1) * sheet.height)  // the grid, and the reply
  "ok {sheet.width} {sheet.height}\n{sheet.grid()}"
}

// The listener calls this whenever a connection ends, unless handle_connection returned normally.
pub fn send_goodbye(socket: net.Conn, reason: listener.EndReason) {
  match reason {
    :full => _ = Net.write(socket, "error busy the server is full, so try later\n")
    :too_long => _ = Net.write(socket, "error too_long a line can have {max_line_size} bytes\n")
    :draining | :idle | :stopped(_) | :closed | :aborted => {}
  }
}
