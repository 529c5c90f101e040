// Handles one connection: it reads each line, runs it, and sends the reply.
import codec
import net
import shared_state
import tasks
import server/config
import server/listener
import ./command { Command }
import ./paper { Paper, Side }
import ./refusal { Refusal }
import ./state { Shared }

const max_line_size = 1024

pub const options: listener.Options = listener.Options {
  idle_timeout: 10m,  // A student may be typing by hand.
  shutdown_timeout: 4s,
  files_per_connection: 0,
  limits: tasks.Limits { cpu: :per_slice(10s), memory: 16 << 20 },
}

// What a connection remembers between commands.
type Session { sheet_id: Text? = none }

pub fn handle_connection(edit connection: listener.Connection) {
  var session = Session {}
  loop {
    connection.mark_idle()  // A shutdown doesn't wait for a connection that is between requests.
    line = connection.read_line(max_line_size).utf8_lossy()
    reply = session.run(command.parse(line) else continue) catch Refusal(refusal) {
      // The client may be speaking some other protocol, so stop listening to it.
      if refusal is :unknown_command { return connection.send(refusal.reply()) }
      refusal.reply()
    }

    connection.send(reply)
  }
}

fn Session.run(edit self, request: Command) -> Text {
  match request {
    :open(width, height) => @open(width, height)
    :fetch(id) => fetch(id else @sheet_id else fail Refusal.no_sheet)
  }
}

fn Session.open(edit self, width: Side, height: Side) -> Text {
  if not config.has_memory_for_growth() { fail Refusal.too_many_sheets }

  // Whoever knows the id may look at the sheet, so it mustn't be guessable.
  id = codec.hex(Random.bytes(16))
  shared_state.change(Shared, (state, _) => state.open(id, Paper.new(width, height)))
  @sheet_id = id
  "ok {id}\n"
}

fn fetch(id: Str) -> Text {
  sheet = shared_state.read(Shared, state => state.paper(id))
  "ok {sheet.width} {sheet.height}\n{sheet.grid()}"
}

// The listener calls this whenever a connection ends, unless handle_connection returned normally.
pub fn send_goodbye(socket: net.Conn, reason: listener.EndReason) {
  match reason {
    :full => _ = Net.write(socket, "error busy the server is full, so try later\n")
    :too_long => _ = Net.write(socket, "error too_long a line can have {max_line_size} bytes\n")
    :draining | :idle | :stopped(_) | :closed | :aborted => {}
  }
}
