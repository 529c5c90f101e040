// Who may use a sheet, and how long it's kept.
import codec
import tasks
import server/scenarios { wait }
import /src/main { with_server }
import ./client { dots, open, plot, send }

with scenarios

test "only the client that opened a sheet can draw on it, and only until it's finished" {
  with_server(() => {
    id = open("ann", 2, 1)
    expect send("bob", "status {id}\n").starts_with("ok idle ")
    for command in ["line 0 0 1 0", "pen red", "finish", "status", "fetch"] {
      expect send("bob", "{command}\n").starts_with("error no_sheet ")
    }

    expect send("bob", "fetch 1234\n").starts_with("error no_such_sheet ")
    expect send("ann", "open 2 1\n").starts_with("error sheet_is_open ")
    expect send("ann", "line 0 0 1e10 0\n").starts_with("error too_far ")
    expect send("ann", "finish\nline 0 0 1 0\n").starts_with("ok\nerror no_sheet ")
    expect send("ann", "fetch\n") == "ok 2 1\n..\n"
    expect open("ann", 2, 1) != id
  })
}

test "an id is too long to guess, and part of one finds nothing" {
  with_server(() => {
    id = open("ann", 1, 1)
    expect codec.from_hex(id)?.size == 16
    expect send("bob", "status {id[..31]}\n").starts_with("error no_such_sheet ")
  })
}

test "students who draw at once get their own sheets, while a teacher polls them" {
  with_server(() => {
    pens = ["red", "green", "blue"]
    ids = pens.map(pen => open(pen, 20, 1))
    replies = simulate(only: [], () => tasks.map_index(6, i => {
      if i < 3 {
        plot(pens[i], "pen {pens[i]}\n{dots(20)}")
      } else {
        send("teacher-{i}", "status {ids[i - 3]}\n")
      }
    }))

    for i, pen in pens {
      expect replies[i].ends_with("ok 20 1\n{pen[..1].repeat(20)}\n")
      expect replies[i + 3].starts_with("ok ")
      expect send("teacher", "status {ids[i]}\n")
        .starts_with("ok finished accepted=20 buffered=0 drawn=20 pen_changes=1")
    }
  })
}

test "a sheet is kept for as long as it's open, and then for an hour" {
  with_server(() => {
    id = open("ann", 1, 1)
    for _ in 0..8 {
      wait(9m)
      expect send("ann", "status\n").starts_with("ok idle ")
    }

    wait(10m)  // The server hangs up on a silent client, which ends its sheet.
    wait(59m)
    expect send("teacher", "fetch {id}\n") == "ok 1 1\n.\n"
    wait(3m)
    expect send("teacher", "fetch {id}\n").starts_with("error no_such_sheet ")
  })
}
