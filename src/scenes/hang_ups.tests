// What becomes of a sheet when its connection ends.
import server/scenarios { close, wait, write_bytes }
import /src/main { with_server }
import ./client { Mishap, dots, expect_ok, one_line_drawn, open, send, suffer }

with scenarios

test "what was accepted is drawn after the client hangs up" {
  with_server(() => {
    id = open("ann", 6, 1)
    expect send("ann", dots(4) + "line 5 0 5 0") == "ok\n".repeat(4)
    close("ann")
    wait(10s)
    expect send("teacher", "fetch {id}\n") == "ok 6 1\nkkkk..\n"
  })
}

test "a client that hangs up while it's paused has its sheet finished, waiting stroke and all" {
  with_server(() => {
    id = open("ann", 20, 1)
    expect send("ann", dots(18)) == "ok\n".repeat(17) + "pause\n"
    close("ann")
    wait(10s)
    expect send("teacher", "status {id}\n")
      == "ok finished accepted=18 buffered=0 drawn=18 pen_changes=1 wet=0 cut_short=yes\n"
    expect send("teacher", "fetch {id}\n") == "ok 20 1\n{"k".repeat(18)}..\n"
  })
}

test "a paused client that hangs up with more on the way leaves no gap in its sheet" {
  with_server(() => {
    id = open("ann", 60, 1)
    expect send("ann", dots(60)) == "ok\n".repeat(17) + "pause\n"
    close("ann")
    wait(10s)

    // The first write to a closed socket succeeds, so the server finds out one stroke later.
    expect send("teacher", "status {id}\n")
      == "ok finished accepted=19 buffered=0 drawn=19 pen_changes=1 wet=0 cut_short=yes\n"
    expect send("teacher", "fetch {id}\n") == "ok 60 1\n{"k".repeat(19)}{".".repeat(41)}\n"
  })
}

test "a client that hangs up while it waits for `finish` still gets its sheet drawn" {
  with_server(() => {
    id = open("ann", 3, 1)
    expect send("ann", dots(2) + "finish\n") == "ok\nok\n"
    close("ann")
    wait(10s)
    expect send("teacher", "fetch {id}\n") == "ok 3 1\nkk.\n"
  })
}

test "a sheet that ends without `finish` is drawn, and marked as cut short" {
  with_server(() => {
    id = open("ann", 5, 1)
    expect send("ann", "line 0 0 1 0\n") == "ok\n"
    expect not send("teacher", "status {id}\n").contains("cut_short")
    close("teacher")

    suffer("ann", each(Mishap.all))
    wait(10s)
    expect send("teacher", "status {id}\n") == "{one_line_drawn} cut_short=yes\n"
    expect send("teacher", "fetch {id}\n") == "ok 5 1\nkk...\n"
  })
}

test "a sheet is marked as soon as it's cut short, while it's still being drawn" {
  with_server(() => {
    id = open("ann", 5, 1)
    expect send("ann", "line 0 0 1 0\n") == "ok\n"
    suffer("ann", each(Mishap.hang_up, Mishap.long_line))
    expect send("teacher", "status {id}\n")
      == "ok changing_pen accepted=1 buffered=0 drawn=0 pen_changes=1 wet=0 cut_short=yes\n"
  })
}

test "a sheet is never marked if its client sends `finish` and doesn't wait" {
  with_server(() => {
    id = open("ann", 5, 1)
    expect send("ann", "line 0 0 1 0\n") == "ok\n"
    _ = write_bytes("ann", "finish\n", 1ms)
    close("ann")
    for _ in 0..60 {
      expect not send("teacher", "status {id}\n").contains("cut_short")
    }

    expect send("teacher", "status {id}\n") == "{one_line_drawn}\n"
  })
}

test "hanging up only marks the sheet that was open" {
  with_server(() => {
    first = open("ann", 5, 1)
    expect_ok("ann", "line 0 0 1 0\nfinish\n")
    second = open("ann", 5, 1)
    expect_ok("ann", "line 0 0 1 0\n")
    close("ann")
    wait(10s)
    expect send("teacher", "status {first}\nstatus {second}\n")
      == "{one_line_drawn}\n{one_line_drawn} cut_short=yes\n"
  })
}

type Cut = Int where 0 <= it <= 600
type Dots = Int where 0 <= it <= 36  // From 18 on, the client is paused.

test "wherever a connection drops, its sheet is either whole or marked" (count: Dots, lost: Cut) {
  with_server(() => {
    id = open("ann", 36, 1)
    drawing = "{dots(count)}finish\n"
    _ = send("ann", drawing[..max(drawing.size - lost, 0)])
    close("ann")
    wait(10s)

    status = send("teacher", "status {id}\n")
    expect status.starts_with("ok finished ")
    if status.ends_with(" cut_short=yes\n") {
      expect lost > 0 or count > 17
    } else {
      expect lost == 0
      expect send("teacher", "fetch {id}\n") == "ok 36 1\n{"k".repeat(count).pad_end(36, '.')}\n"
    }
  })
}
