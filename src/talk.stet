// Handles one connection: it reads each line, runs it, and sends the reply.
//
// A claim here is a promise to the client, unless it's marked as a step. A step only tells a
// caller's proof what the call did. promises.stet defines the terms that both use.
part promises

import codec
import cores
import net
import shared_state
import tasks
import server/config
import server/listener { Connection }
import ./command { Command }
import ./dash { Style }
import ./formula { Mistake }
import ./paper { Color, SideLength }
import ./refusal { Refusal }
import ./state { Attempt, Shared, State }
import ./stroke { Stroke }
import ./view { Shape, View }

const max_line_size = 1024
const byte_order_mark = "\u{FEFF}"  // Some Windows editors begin a file with it.

pub const options: listener.Options = listener.Options {
  idle_timeout: 10m,  // A student may be typing by hand.
  shutdown_timeout: 4s,
  max_per_address: 2_000,  // By default, an address on a private network may have every slot.
  files_per_connection: 0,
  memory_per_connection: 128 << 10,  // A paused client holds its next stroke.
  limits: tasks.Limits { cpu: :per_slice(10s), memory: 16 << 20 },
}

// The right to draw on a sheet, which only the connection that opened it has. However that
// connection ends, this is dropped, and the sheet is cut short unless `finish` has ended it.
unique type OpenSheet { id: Text, view: View, pen: Color = :black, style: Style = :solid }
  cleanup cut_short(id)

fn cut_short(id: Str) {
  shared_state.change(Shared, (state, _) => state.cut_short(id, Clock.monotonic()))
}

// What a connection remembers between commands.
type Session { sheet: OpenSheet? = none, latest_id: Text? = none }

pub fn handle_connection(edit connection: Connection) {
  // Each line is answered once, before the next is read.
  claim before Connection.read_line(_) {
    Session.answer.calls.size == Connection.read_line.calls.size
  }

  claim before Session.answer(line: line) {
    Session.answer.calls.size == Connection.read_line.calls.size - 1
      and last Connection.read_line returned bytes
      and line == text_of(bytes, Connection.read_line.calls.size)
  }

  claim never uses Connection.send except [Session.answer]

  // Once a client has opened a sheet, the connection lasts until reading or answering fails.
  claim if succeeds { Session.open never returned _ }
  claim if fails { Connection.read_line failed or Session.answer failed }

  var session = Session {}, is_first_line = true
  loop {
    invariant is_first_line == (Connection.read_line.calls.size == 0)
    invariant Session.answer.calls.size == Connection.read_line.calls.size
    invariant (session.latest_id is not none) == (Session.open returned _)

    // This is why nobody else can draw on my sheet.
    invariant if session.sheet is some(sheet) { was_opened(sheet.id) }

    connection.mark_idle()  // A shutdown doesn't wait for a connection that is between requests.
    bytes = connection.read_line(max_line_size)
    line = if is_first_line { bytes.strip_prefix(byte_order_mark) else bytes } else { bytes }
    is_first_line = false
    if not session.answer(edit connection, line.utf8_lossy()) { return }
  }
}

// Returns false if the connection should be closed.
fn Session.answer(edit self, edit connection: Connection, line: Str) -> Bool {
  // The command that's run is the one on the line. It gets one true reply, and nothing after `ok`.
  claim before Session.run(request: request) { command.parse(line) == request }
  claim if succeeds { replies_sent() == replies_owed(line) }
  claim before Connection.send(_, sent) { is_true_reply(line, sent) and not ok_was_sent() }

  // My shape is offered to my own sheet until it's accepted, and then it gets its `ok`.
  claim if command.parse(line) returns some(request) { (old self).has_offered(request) }
  claim before offer(id, stroke) { (old self).is_own_stroke(line, id, stroke) }
  claim before offer(_) { not was_accepted() }
  claim ok_was_sent() or not was_accepted()

  // A line that can't be parsed changes nothing. Once I've opened a sheet, it only ends the
  // connection if sending fails.
  claim if succeeds { result == not @gives_up_on(line) }
  claim if command.parse(line) fails { identical(self, old self) and Session.run never called }
  claim if succeeds {
    command.parse(line) succeeds or shared_state.change never called
  }

  claim if fails { command.parse(line) succeeds or Connection.send failed }

  // A step for `handle_connection`.
  claim @has_own_sheet(old self)

  request = command.parse(line) catch why {
    connection.send(match why {
      Refusal(refusal) => refusal.reply()
      Mistake(mistake) => mistake.reply()
    })

    // Until it has opened a sheet, the client may be speaking some other protocol.
    return why is not Refusal(:unknown_command) or @latest_id is not none
  }

  reply = @run(edit connection, request else return true) catch Refusal(refusal) { refusal.reply() }
  connection.send(reply)
  true
}

fn Session.run(edit self, edit connection: Connection, request: Command) -> Text {
  // My pen, style, window and scale are the ones that I last chose, and a refusal changes none.
  claim @keeps_choices(old self, request, fails)

  // Only my own `finish` ends my sheet as a whole one, and its reply waits for the sheet.
  claim before State.end(_, id) { request is :finish and (old self).sheet?.id == id }
  claim if succeeds and request is :finish { Session.finish returned _ }

  // `fetch` is about the sheet that I named, or else my latest.
  claim if succeeds and request is :fetch(id) { (old self).has_fetched(id, result) }

  // Steps for `answer`, which sends the reply.
  claim before Connection.send(_, sent) { is_pause(sent) }
  claim @has_own_sheet(old self)
  claim (old self).has_offered(request)
  claim was_accepted() == (succeeds and request is :draw(_))
  claim if succeeds { result.starts_with("ok") }
  claim if succeeds and request is :draw(_) { result == "ok\n" }

  match request {
    :open(width, height) => return @open(width, height, connection.source())
    :status(id) => return status(@id_or_latest(id))
    :fetch(id) => return fetch(edit connection, @id_or_latest(id))
    :window(window) => @open_sheet().view.set_window(window)
    :scale(scale) => @open_sheet().view.scale = scale
    :pen(color) => @open_sheet().pen = color
    :style(style) => @open_sheet().style = style
    :draw(shape) => @open_sheet().draw(edit connection, shape)
    :finish => @finish(edit connection)
  }

  "ok\n"
}

fn Session.open_sheet(edit self) -> edit OpenSheet fails Refusal {
  edit sheet = @sheet else fail Refusal.no_sheet
  sheet
}

fn Session.id_or_latest(self, id: Text?) -> Text { id else @latest_id else fail Refusal.no_sheet }

fn Session.open(edit self, width: SideLength, height: SideLength, source: u64) -> Text {
  if @sheet is not none { fail Refusal.sheet_is_open }

  // A stroke can't be refused for lack of memory, so each open sheet has room set aside.
  room = shared_state.read(Shared, state => state.room_to_open(source))
  if not config.has_memory_for_growth(room) { fail Refusal.too_many_sheets }

  // Whoever knows the id may look at the sheet, so it mustn't be guessable.
  id = codec.hex(Random.bytes(16))
  shared_state.change(
    Shared,
    (state, _) => state.open(id, width, height, source, Clock.monotonic()),
  )
  @sheet = OpenSheet { id, view: View.new(paper.bounds(width, height)) }
  @latest_id = id
  "ok {id}\n"
}

// While the buffer is full, no more commands are read, so a client that keeps sending loses
// nothing.
fn OpenSheet.draw(self, edit connection: Connection, shape: Shape) {
  // A client is paused once for a stroke, and only if it has to wait.
  claim before Connection.send(_) { offer returned :wait(_) and Connection.send never called }

  // Steps for `run`.
  claim replies_sent() == 0
  claim succeeds == was_accepted()
  claim @has_offered(shape)

  stroke = make_stroke(@view, @pen, shape, @style) else fail listener.EndReason.draining
  var is_paused = false
  loop {
    invariant is_paused == (Connection.send called)
    invariant replies_sent() == 0 and not was_accepted()

    :wait(time) = offer(@id, stroke) else return
    if not is_paused { connection.send("pause\n") }
    is_paused = true
    wait(edit connection, time)
  }
}

// A graph may take a second, so it's traced on another thread, where it holds up nobody else.
// Returns none if a shutdown stops that.
fn make_stroke(view: View, pen: Color, shape: Shape, style: Style) -> Stroke? {
  // Steps for `draw`.
  claim if succeeds {
    if result is some(made) {
      identical(made, view.stroke(pen, shape, style))
    } else {
      shape is :graph(_, _)
    }
  }

  claim if fails { view.stroke(pen, shape, style) fails }

  if shape is not :graph(_, _) { return view.stroke(pen, shape, style) }
  cores.compute(() => view.stroke(pen, shape, style))
}

// A change may be worked out on several drafts, but only the last one is kept.
fn offer(id: Str, stroke: Stroke) -> Attempt {
  // The stroke reaches the sheet once and unchanged, and the answer is the sheet's.
  claim before State.draw(_, target, drawn) { target == id and identical(drawn, stroke) }
  claim shared_state.change.calls.size == 1
  claim if succeeds { last State.draw returned attempt and attempt == result }

  shared_state.change(Shared, (state, _) => state.draw(id, stroke, Clock.monotonic()))
}

fn Session.finish(edit self, edit connection: Connection) {
  // It only returns once my sheet is drawn and dry.
  claim before State.check_finished(_, id) { (old self).sheet?.id == id }
  claim if succeeds { @sheet is none and last State.check_finished returned :done }

  // My sheet is ended as a whole one, even if I hang up before the reply.
  claim if (old self).sheet is some(sheet) { State.end(id: sheet.id) returned _ }
  claim before State.end(_) { State.cut_short never called }

  id = copy @open_sheet().id
  shared_state.change(Shared, (state, _) => state.end(id, Clock.monotonic()))
  @sheet = none
  loop {
    attempt = shared_state.change(Shared, (state, _) => state.check_finished(id, Clock.monotonic()))
    :wait(time) = attempt else return
    wait(edit connection, time)
  }
}

fn wait(edit connection: Connection, time: Duration) {
  connection.flush()
  if tasks.sleep(time) is not :woke { fail listener.EndReason.draining }
}

fn status(id: Str) -> Text {
  // The reply is about the sheet that was asked for, and ends with its mark if it has one.
  claim before State.status(_, asked) { asked == id }
  claim if succeeds {
    last State.status returned report
      and (result.ends_with(" cut_short=yes\n") or not report.is_cut_short)
  }

  report = shared_state.change(Shared, (state, _) => state.status(id, Clock.monotonic()))
  progress = report.progress
  activity = if report.is_finished { "finished" } else { progress.activity.name }
  ending = if report.is_cut_short { " cut_short=yes" } else { "" }
  "ok {activity} accepted={progress.accepted} buffered={progress.buffered} drawn={progress.drawn}"
    + " pen_changes={progress.pen_changes} wet={progress.wet_cells}{ending}\n"
}

fn fetch(edit connection: Connection, id: Str) -> Text {
  // The reply shows the finished sheet that was asked for.
  claim before State.finished_paper(_, asked) { asked == id }
  claim if succeeds {
    last State.finished_paper returned sheet
      and result == "ok {sheet.width} {sheet.height}\n{sheet.grid()}"
  }

  sheet = shared_state.change(Shared, (state, _) => state.finished_paper(id, Clock.monotonic()))
  connection.reserve_memory(2 * (sheet.width + 1) * sheet.height)  // the grid, and the reply
  "ok {sheet.width} {sheet.height}\n{sheet.grid()}"
}

// The listener calls this whenever a connection ends, unless handle_connection returned normally.
pub fn send_goodbye(socket: net.Conn, reason: listener.EndReason) {
  match reason {
    :full => _ = Net.write(socket, "error busy the server is full, so try later\n")
    :too_long => _ = Net.write(socket, "error too_long a line can have {max_line_size} bytes\n")
    :draining | :idle | :stopped(_) | :closed | :aborted => {}
  }
}
