// How lines are read: typos, byte order marks, and lines that are too long.
import server/scenarios { wait, write_bytes }
import /src/main { with_server }
import ./client { open, plot, send }

with scenarios

const unknown_command = "error unknown_command that isn't a command\n"

const mark = "\u{FEFF}"

test "with no sheet, bad arguments are refused, and an unknown command closes the connection" {
  with_server(() => {
    expect send("ann", "\n# a comment\nopen 0 0\n").starts_with("error bad_arguments ")

    reply = write_bytes("ann", "erase\nopen 1 1\n", 1s)
    expect reply.bytes() == "error unknown_command that isn't a command\n"
    expect reply.is_closed()
  })
}

test "once a sheet has been opened, a typo costs only its own line" {
  with_server(() => {
    _ = open("ann", 5, 1)
    expect send("ann", "line 0 0 1 0\nlien 3 0 4 0\nline 3 0 4 0\n") == "ok\n{unknown_command}ok\n"
    expect plot("ann", "") == "ok\nok 5 1\nkk.kk\n"
    expect send("ann", "fecth\nstatus\n")
      == "{unknown_command}ok finished accepted=2 buffered=0 drawn=2 pen_changes=1 wet=0\n"
  })
}

test "until then, a typo closes the connection, even if another one has a sheet" {
  with_server(() => {
    id = open("bob", 1, 1)
    _ = send("ann", each("", "open 0 0\n", "status {id}\n"))
    reply = write_bytes("ann", "opne 5 1\n", 1s)
    expect reply.bytes() == unknown_command.bytes and reply.is_closed()
  })
}

test "a file from a Windows editor is drawn, despite its byte order mark" {
  with_server(() => {
    title = each("", "# my graph\r\n", "\r\n")
    expect send("ann", "{mark}{title}open 5 1\r\n").starts_with("ok ")
    _ = send("ann", "line 0 0 4 0\r\nfinish\r\nfetch\r\n")
    wait(10s)
    expect send("ann", "") == "ok\nok 5 1\nkkkkk\n"
  })
}

test "only one whole mark is skipped, and only at the very start" {
  with_server(() => {
    start = each(
      concat([mark, mark]),
      concat([" ", mark]),
      concat(["\n", mark]),
      concat([mark, "\n", mark]),
      copy mark.bytes[..2],
    )
    reply = write_bytes("ann", concat([start, "open 5 1\n"]), 1s)
    expect reply.bytes() == unknown_command.bytes and reply.is_closed()
  })
}

test "a mark may arrive in pieces, and counts toward its line's 1024 bytes" {
  with_server(() => {
    _ = write_bytes("ann", mark.bytes[..1], 1s)
    reply = write_bytes("ann", concat([mark.bytes[1..], "open 5 1".pad_end(1021), "\n"]), 1s)
    expect reply.bytes().starts_with("ok ")
    expect send("bob", "{mark}{"open 5 1".pad_end(1022)}\n").starts_with("error too_long ")
  })
}

test "a line that's too long closes the connection" {
  with_server(() => {
    reply = write_bytes("ann", "#".repeat(1025) + "\n", 1s)
    expect reply.bytes() == "error too_long a line can have 1024 bytes\n"
    expect reply.is_closed()
  })
}
