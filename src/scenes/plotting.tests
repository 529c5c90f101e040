// The plotter at work: wet ink, the order of strokes, and a buffer that's full.
import server/scenarios { close, wait, write_bytes_until }
import /src/main { with_server }
import ./client { dots, expect_ok, open, plot, send }

with scenarios

// Both strokes are sent while the red pen is in hand.
fn plot_blue_then_red(blue: Str, red: Str) -> Text {
  _ = open("ann", 12, 12)
  plot("ann", "pen red\nline 0 11 11 11\npen blue\n{blue}\npen red\n{red}\n")
}

test "a sheet is drawn, polled and fetched" {
  with_server(() => {
    id = open("ann", 4, 3)
    expect send("ann", "line -5 0 9 0\npen red\nline 0.4 -0.4 2 2\n") == "ok\nok\nok\n"
    expect send("teacher", "status {id}\n")
      == "ok changing_pen accepted=2 buffered=1 drawn=0 pen_changes=1 wet=0\n"

    wait(10s)
    expect send("ann", "status\n") == "ok idle accepted=2 buffered=0 drawn=2 pen_changes=2 wet=0\n"
    expect send("teacher", "fetch {id}\n").starts_with("error not_finished ")
    expect send("ann", "finish\n") == "ok\n"
    expect send("teacher", "fetch {id}\n") == "ok 4 3\n..r.\n.r..\nrkkk\n"
  })
}

test "each pen has its own letter, and picking up the first counts as a change" {
  with_server(() => {
    _ = open("ann", 8, 1)
    pens = ["black", "red", "green", "blue", "orange", "magenta", "cyan", "yellow"]
    commands = List.filled_by(pens.size, x => "pen {pens[x]}\nline {x} 0 {x} 0\n").join("")
    expect plot("ann", commands).ends_with("ok 8 1\nkrgbomcy\n")
    expect send("ann", "status\n")
      == "ok finished accepted=8 buffered=0 drawn=8 pen_changes=8 wet=0\n"
  })
}

test "the plotter waits for wet ink, and a sheet isn't finished until it's dry" {
  with_server(() => {
    id = open("ann", 2, 2)
    _ = send("ann", "line 0 0 1 1\npen red\nline 0 1 1 0\n")
    close("ann")
    wait(3s)
    expect send("teacher", "status {id}\n")
      == "ok waiting_for_ink accepted=2 buffered=0 drawn=1 pen_changes=2 wet=2 cut_short=yes\n"

    wait(3s)
    expect send("teacher", "status {id}\n").starts_with("ok drying ")
    expect send("teacher", "fetch {id}\n").starts_with("error not_finished ")

    wait(1s)
    expect send("teacher", "fetch {id}\n") == "ok 2 2\nrk\nkr\n"
  })
}

test "a stroke with no ink still has to dry" {
  with_server(() => {
    _ = open("ann", 5, 5)
    expect_ok("ann", "line 9 9 10 10\n")
    counts = "accepted=1 buffered=0 drawn=1 pen_changes=0 wet=0"
    wait(1s)
    expect send("ann", "status\n") == "ok drying {counts}\n"
    wait(3s)
    expect send("ann", "status\n") == "ok idle {counts}\n"
  })
}

test "strokes that alternate between two pens take one turn with each" {
  with_server(() => {
    _ = open("ann", 8, 1)
    commands = List.filled_by(8, x => "pen {["red", "blue"][x % 2]}\nline {x} 0 {x} 0\n").join("")
    expect plot("ann", commands).ends_with("ok 8 1\nrbrbrbrb\n")
    expect send("ann", "status\n")
      == "ok finished accepted=8 buffered=0 drawn=8 pen_changes=2 wet=0\n"
  })
}

test "lines that cross between cells are drawn in the order sent" {
  with_server(() => {
    expect plot_blue_then_red("line 0 0 3 3", "line 0 3 3 0")
      .ends_with("r..b........\n.rb.........\n.br.........\nb..r........\n")
    expect send("ann", "status\n").contains(" pen_changes=3 ")
  })
}

test "arcs and labels that cross between cells are drawn in the order sent" {
  with_server(() => {
    (blue, red) = each(("arc 0 0 3 0 90", "label 0 0 1 /"), ("label 0 0 1 \\", "line 0 0 3 3"))
    expect not plot_blue_then_red(blue, red).contains("error")
    expect send("ann", "status\n").contains(" pen_changes=3 ")
  })
}

test "graphs that cross between cells are drawn in the order sent" {
  with_server(() => {
    expect plot_blue_then_red("graph x from 0 to 3", "graph 3-x from 0 to 3")
      .ends_with("r..b........\n.rb.........\n.br.........\nb..r........\n")
    expect send("ann", "status\n").contains(" pen_changes=3 ")
  })
}

test "lines that lie side by side, or whose crossing is clipped away, are still grouped by pen" {
  with_server(() => {
    (blue, red) =
      each(("line 0 0 3 3", "line 1 0 4 3"), ("window 0 0 1 11\nline 0 0 3 3", "line 0 3 3 0"))
    expect not plot_blue_then_red(blue, red).contains("error")
    expect send("ann", "status\n").contains(" pen_changes=2 ")
  })
}

test "a client that fills the buffer is paused, and loses nothing" {
  with_server(() => {
    _ = open("ann", 40, 1)
    expect send("ann", dots(40)) == "ok\n".repeat(17) + "pause\n"
    replies = plot("ann", "")
    expect replies.replace("pause\n", "") == "ok\n".repeat(23 + 1) + "ok 40 1\n{"k".repeat(40)}\n"
  })
}

test "a full buffer of the largest graphs is drawn, though that outlasts the limit on silence" {
  with_server(() => {
    _ = open("ann", 100, 100)
    commands = "graph 999sin(20x)\n".repeat(18) + "finish\nstatus\n"
    reply = write_bytes_until("ann", commands, 20m, so_far => so_far.bytes().contains("wet="))
    expect reply.bytes().utf8_lossy()
      == "ok\n".repeat(17)
        + "pause\nok\nok\nok finished accepted=18 buffered=0 drawn=18 pen_changes=1 wet=0\n"
  })
}
