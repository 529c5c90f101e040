// plotter --listen HOST:PORT [--speed N]
//
// A simulated pen plotter for trial runs. README.md describes the protocol.

import cli
import net
import tasks
import server/listener
import ./plotter
import ./state { Shared, Speed, State }
import ./talk

data Options is cli.Cli {
  listen: net.Address,  // where clients connect
  speed: Speed = 1,     // how many times faster than real time the plotter runs
}

// Nobody else can draw on my sheet: a connection only draws on one that it opened.
claim before State.draw(_, id) inside talk.handle_connection {
  any State.open(_, opened) returned _ { opened == id }
}

// There's no other way for a stroke to reach a plotter.
claim never uses plotter.Plotter.accept except [State.draw]
claim never uses State.draw except [talk.offer]
claim never uses talk.offer except [talk.Session.answer]

// Only a client's `finish` ends a sheet without marking it as cut short.
claim never uses State.end except [talk.Session.run]
claim never uses talk.Session.run except [talk.Session.answer]

// The exit code is 2 for a bad option, and 1 for any other failure.
fn main() {
  Options { listen: address, speed } = cli.read<Options>("plotter")
  with Shared = state.new(speed) {
    has_listened = listener.serve(
      address.host,
      address.port,
      talk.options,
      port => Console.line("listening on {address.line_with_port(port)}"),
      connection => talk.handle_connection(edit connection),
      talk.send_goodbye,
      background: state.keep_tidy,
    )
    if not has_listened { tasks.quit(1) }
  }
}
