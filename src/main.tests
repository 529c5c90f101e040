// These tests run the real main on a simulated network and clock, so a wait takes no time and a
// race can be repeated.
import server/scenarios { checkpoint, send_sigterm, write_bytes }

fn with_server(scenario: fn()) {
  scenarios.run(main, settings: ["--listen", "127.0.0.1:8090"], scenario)
}

// Sends text on the named connection, which stays open, and returns what arrives within a second.
fn send(connection: Str, text: Str) -> Text {
  write_bytes(connection, text, 1s).bytes().utf8_lossy()
}

// Opens a sheet, and returns its id.
fn open(connection: Str, width: Int, height: Int) -> Text {
  reply = send(connection, "open {width} {height}\n")
  reply.trim().strip_prefix("ok ") else panic("the sheet wasn't opened: {reply}")
}

test "a sheet can be fetched by whoever knows its id" with scenarios {
  with_server(() => {
    id = open("ann", 3, 2)
    expect send("ann", "fetch\n") == "ok 3 2\n...\n...\n"
    expect send("teacher", "fetch {id}\n") == "ok 3 2\n...\n...\n"
    expect send("teacher", "fetch\n").starts_with("error no_sheet ")
    expect send("teacher", "fetch 1234\n").starts_with("error no_such_sheet ")
  })
}

test "bad arguments are refused, and an unknown command closes the connection" with scenarios {
  with_server(() => {
    expect send("ann", "\n# a comment\nopen 0 0\n").starts_with("error bad_arguments ")

    reply = write_bytes("ann", "erase\nopen 1 1\n", 1s)
    expect reply.bytes() == "error unknown_command that isn't a command\n"
    expect reply.is_closed()
  })
}

test "a line that's too long closes the connection" with scenarios {
  with_server(() => {
    reply = write_bytes("ann", "#".repeat(1025) + "\n", 1s)
    expect reply.bytes() == "error too_long a line can have 1024 bytes\n"
    expect reply.is_closed()
  })
}

test "a shutdown doesn't wait for an idle client" with scenarios {
  with_server(() => {
    _ = open("ann", 1, 1)
    since = checkpoint()
    send_sigterm()
    expect since.exit_codes() == [0]
    expect checkpoint().at - since.at < 1000
  })
}
