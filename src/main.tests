// A scene runs the real main on a simulated network and clock, so a wait takes no time and a race
// can be repeated. These are about starting and stopping, and scenes/ has a file for each other
// subject.
import sim
import server/scenarios { checkpoint, send_sigterm, wait }
import ./scenes/client { expect_ok, open, plot, send }

with scenarios

pub fn with_server(scenario: fn()) {
  scenarios.run(main, settings: ["--listen", "127.0.0.1:8090"], scenario)
}

test "--speed runs the plotter faster" {
  scenarios.run(main, settings: ["--listen", "127.0.0.1:8090", "--speed", "1000"], () => {
    _ = open("ann", 2, 1)
    expect send("ann", "line 0 0 1 0\nfinish\nfetch\n") == "ok\nok\nok 2 1\nkk\n"
  })
}

test "a shutdown doesn't wait for an idle client" {
  with_server(() => {
    _ = open("ann", 1, 1)
    since = checkpoint()
    send_sigterm()
    expect since.exit_codes() == [0]
    expect checkpoint().at - since.at < 1000
  })
}

test "a shutdown doesn't wait for a slow plot" {
  with_server(() => {
    _ = open("ann", 500, 1)
    _ = send("ann", "line 0 0 499 0\n".repeat(30))
    since = checkpoint()
    send_sigterm()
    expect since.exit_codes() == [0]
    expect checkpoint().at - since.at <= 4000
  })
}

type Fuse { is_lit: Bool = false }

fn Fuse.light(edit self) { @is_lit = true }
fn Fuse.put_out(edit self) -> Bool { replace(edit @is_lit, false) }

shared port Trap = Fuse { light, put_out }

// Once the trap is lit, the next task that reads this clock panics.
type TrappedClock {}

TrappedClock is Clock {
  forward now, monotonic_micros

  fn monotonic(self) -> MonotonicTime {
    if Trap.put_out() { panic("the trap went off") }
    Clock.monotonic()
  }
}

fn main_with_trap() -> u8 {
  with Clock = TrappedClock {} { main() }
}

test "a panic while old sheets are discarded loses no sheet, and they're discarded later"
    with Trap = Fuse {} {
  sim.allow_panics(1)
  scenarios.run(main_with_trap, settings: ["--listen", "127.0.0.1:8090"], () => {
    id = open("ann", 5, 1)
    expect_ok("ann", "line 0 0 1 0\n")

    // While the clients are quiet, the clock is only read for discarding.
    since = checkpoint()
    Trap.light()
    wait(90s)
    expect since.was_logged("couldn't discard old sheets")
    expect plot("ann", "line 3 0 4 0\n") == "ok\nok\nok 5 1\nkk.kk\n"

    wait(62m)
    expect send("teacher", "fetch {id}\n").starts_with("error no_such_sheet ")
    expect since.exit_codes().is_empty()
  })
}
