// plotter --listen HOST:PORT [--speed N]
//
// A simulated pen plotter for trial runs. README.md describes the protocol.

import cli
import net
import tasks
import server/listener
import ./state { Shared, Speed }
import ./talk

data Options is cli.Cli {
  listen: net.Address,  // where clients connect
  speed: Speed = 1,     // how many times faster than real time the plotter runs
}

// The exit code is 2 for a bad option, and 1 for any other failure.
fn main() {
  Options { listen: address, speed } = cli.read<Options>("plotter")
  with Shared = state.new(speed) {
    has_listened = listener.serve(
      address.host,
      address.port,
      talk.options,
      port => Console.line("listening on {address.line_with_port(port)}"),
      connection => talk.handle_connection(edit connection),
      talk.send_goodbye,
      background: state.keep_tidy,
    )
    if not has_listened { tasks.quit(1) }
  }
}
