// These tests run the real main on a simulated network and clock, so a wait takes no time and a
// race can be repeated.
import codec
import decimal
import sim
import tasks
import server/scenarios { checkpoint, close, send_sigterm, wait, write_bytes, write_bytes_until }
import ./helpers { pieces }

fn with_server(scenario: fn()) {
  scenarios.run(main, settings: ["--listen", "127.0.0.1:8090"], scenario)
}

// Sends text on the named connection, which stays open, and returns what arrives within a second.
fn send(connection: Str, text: Str) -> Text {
  write_bytes(connection, text, 1s).bytes().utf8_lossy()
}

// Opens a sheet, and returns its id.
fn open(connection: Str, width: Int, height: Int) -> Text {
  reply = send(connection, "open {width} {height}\n")
  reply.trim().strip_prefix("ok ") else panic("the sheet wasn't opened: {reply}")
}

// Sends the commands, finishes the sheet, and returns every reply, followed by the grid.
fn plot(connection: Str, commands: Str) -> Text {
  reply = write_bytes_until(connection, "{commands}finish\nfetch\nstatus\n", 10m, so_far => {
    so_far.bytes().contains("ok finished")
  })

  reply.bytes().utf8_lossy().cut_text("ok finished").0
}

test "a sheet is drawn, polled and fetched" with scenarios {
  with_server(() => {
    id = open("ann", 4, 3)
    expect send("ann", "line -5 0 9 0\npen red\nline 0.4 -0.4 2 2\n") == "ok\nok\nok\n"
    expect send("teacher", "status {id}\n")
      == "ok changing_pen accepted=2 buffered=1 drawn=0 pen_changes=1 wet=0\n"

    wait(10s)
    expect send("ann", "status\n") == "ok idle accepted=2 buffered=0 drawn=2 pen_changes=2 wet=0\n"
    expect send("teacher", "fetch {id}\n").starts_with("error not_finished ")
    expect send("ann", "finish\n") == "ok\n"
    expect send("teacher", "fetch {id}\n") == "ok 4 3\n..r.\n.r..\nrkkk\n"
  })
}

test "the plotter waits for wet ink, and a sheet isn't finished until it's dry" with scenarios {
  with_server(() => {
    id = open("ann", 2, 2)
    _ = send("ann", "line 0 0 1 1\npen red\nline 0 1 1 0\n")
    close("ann")
    wait(3s)
    expect send("teacher", "status {id}\n")
      == "ok waiting_for_ink accepted=2 buffered=0 drawn=1 pen_changes=2 wet=2 cut_short=yes\n"

    wait(3s)
    expect send("teacher", "status {id}\n").starts_with("ok drying ")
    expect send("teacher", "fetch {id}\n").starts_with("error not_finished ")

    wait(1s)
    expect send("teacher", "fetch {id}\n") == "ok 2 2\nrk\nkr\n"
  })
}

test "strokes that alternate between two pens take one turn with each" with scenarios {
  with_server(() => {
    _ = open("ann", 8, 1)
    commands = List.filled_by(8, x => "pen {["red", "blue"][x % 2]}\nline {x} 0 {x} 0\n").join("")
    expect plot("ann", commands).ends_with("ok 8 1\nrbrbrbrb\n")
    expect send("ann", "status\n")
      == "ok finished accepted=8 buffered=0 drawn=8 pen_changes=2 wet=0\n"
  })
}

// Both strokes are sent while the red pen is in hand.
fn plot_blue_then_red(blue: Str, red: Str) -> Text {
  _ = open("ann", 12, 12)
  plot("ann", "pen red\nline 0 11 11 11\npen blue\n{blue}\npen red\n{red}\n")
}

test "lines that cross between cells are drawn in the order sent" with scenarios {
  with_server(() => {
    expect plot_blue_then_red("line 0 0 3 3", "line 0 3 3 0")
      .ends_with("r..b........\n.rb.........\n.br.........\nb..r........\n")
    expect send("ann", "status\n").contains(" pen_changes=3 ")
  })
}

test "arcs and labels that cross between cells are drawn in the order sent" with scenarios {
  with_server(() => {
    (blue, red) = each(("arc 0 0 3 0 90", "label 0 0 1 /"), ("label 0 0 1 \\", "line 0 0 3 3"))
    expect not plot_blue_then_red(blue, red).contains("error")
    expect send("ann", "status\n").contains(" pen_changes=3 ")
  })
}

test "lines that lie side by side, or whose crossing is clipped away, are still grouped by pen"
    with scenarios {
  with_server(() => {
    (blue, red) =
      each(("line 0 0 3 3", "line 1 0 4 3"), ("window 0 0 1 11\nline 0 0 3 3", "line 0 3 3 0"))
    expect not plot_blue_then_red(blue, red).contains("error")
    expect send("ann", "status\n").contains(" pen_changes=2 ")
  })
}

test "a buffered stroke keeps the window and scale that it was sent with" with scenarios {
  with_server(() => {
    _ = open("ann", 7, 3)
    expect send("ann", "window 0 0 7 2\n").starts_with("error off_paper ")
    commands = """
      scale -1 -1 1 1
      window 0 0 2 2
      line -5 0 5 0
      line 0 -5 0 5
      window 4 0 6 2
      pen red
      line -5 -5 5 5

      """
    expect plot("ann", commands).ends_with("ok 7 3\n.k....r\nkkk..r.\n.k..r..\n")
  })
}

test "a circle that leaves the window four times comes back in the right places" with scenarios {
  with_server(() => {
    _ = open("ann", 9, 9)
    expect plot("ann", "window 1 1 7 7\nscale -6 -6 6 6\narc 0 0 8 0 360\n").ends_with("""
      .........
      .kk...kk.
      .k.....k.
      .........
      .........
      .........
      .k.....k.
      .kk...kk.
      .........

      """)
  })
}

test "a label is placed by the scale, and clipped like anything else" with scenarios {
  with_server(() => {
    _ = open("ann", 7, 4)
    expect send("ann", "label 0 0 1 é\n").starts_with("error unknown_letter ")
    expect plot("ann", "window 0 0 4 2\nscale -4 -1 4 1\npen green\nlabel -2 0 1 L\n")
      .ends_with("ok 7 4\n.......\n.g.....\n.gggg..\n.......\n")
  })
}

// Plots the commands on a new sheet, and returns the marked cells as (column, row), in order.
fn marked_cells(width: Int, height: Int, commands: Str) -> List<(Int, Int)> {
  _ = open("ann", width, height)
  cells_of(plot("ann", commands), height)
}

fn cells_of(replies: Str, height: Int) -> List<(Int, Int)> {
  expect not replies.contains("error")

  var cells = List<(Int, Int)>()
  for row, letters in replies.trim().lines().last_items(height).reversed() {
    for column, letter in letters.bytes {
      if letter != '.' { cells.push((column, row)) }
    }
  }

  cells.sorted()
}

test "a point that's halfway between two cells goes to the right, or up" with scenarios {
  with_server(() => {
    scale = "scale -10 0 10 1\n"
    expect marked_cells(101, 1, scale + "line 1.5 0 1.5 0\n") == [(58, 0)]
    expect marked_cells(101, 1, scale + "line 15e-1 0 15e-1 0\n") == [(58, 0)]
    expect marked_cells(46, 46, "scale 0 0 10 10\nline 7 7 7 7\n") == [(32, 32)]
    expect marked_cells(60, 1, "window 5 0 50 0\nscale 10 0 0 1\nline 3 0 3 0\n") == [(37, 0)]
  })
}

test "a label and an arc of radius 0 are placed as a dot is" with scenarios {
  with_server(() => {
    expect marked_cells(101, 1, "scale -10 0 10 1\nlabel 1.5 0 1 .\n") == [(60, 0)]
    expect marked_cells(101, 1, "scale -10 0 10 1\narc 1.5 0 0 0 360\n") == [(58, 0)]
  })
}

test "a point that's just short of a half goes to the left" with scenarios {
  with_server(() => {
    expect marked_cells(101, 1, "scale -10 0 10 1\nline 1.49999999999999 0 1.49999999999999 0\n")
      == [(57, 0)]
  })
}

test "a half rounds into the window on the left, and out of it on the right" with scenarios {
  with_server(() => {
    expect marked_cells(101, 1, "scale -10 0 10 1\nline -10.1 0 -10.1 0\nline 10.1 0 10.1 0\n")
      == [(0, 0)]
  })
}

test "y = x + 1, from a table in steps of 0.1, is a clean diagonal" with scenarios {
  with_server(() => {
    points = List.filled_by(201, i => "{decimal.text(i - 100, 1)} {decimal.text(i - 90, 1)}")
    lines = List.filled_by(200, i => "line {points[i]} {points[i + 1]}\n").join("")
    expect marked_cells(101, 101, "scale -10 -10 10 10\n{lines}")
      == List.filled_by(96, i => (i, i + 5))
  })
}

test "a graph is one stroke" with scenarios {
  with_server(() => {
    _ = open("ann", 7, 5)
    expect plot("ann", "scale -3 0 3 4\ngraph y = abs(x)\n")
      == "ok\nok\nok\nok 7 5\n.......\nk.....k\n.k...k.\n..k.k..\n...k...\n"
    expect send("ann", "status\n") == "{one_line_drawn}\n"
  })
}

test "a formula is worked out as it is in school" with scenarios {
  with_server(() => {
    rows = [
      ("-2²+5", 1),
      ("2sin(π/6)", 1),
      ("2^3^2/256", 2),
      ("-cbrt(-8)", 2),
      ("log(1000)", 3),
      ("6×2^-1", 3),
      ("6÷2(1+2)−5", 4),
    ]
    for (formula, row) in rows {
      expect marked_cells(5, 5, "graph {formula}\n") == List.filled_by(5, x => (x, row))
    }

    expect marked_cells(5, 5, "graph 1/2x\n") == [(0, 0), (1, 1), (2, 1), (3, 2), (4, 2)]
    expect marked_cells(5, 5, "graph 1 from 1 to 3\n") == [(1, 1), (2, 1), (3, 1)]
  })
}

fn standard_graph(formula: Str, scale: Str = "-10 -10 10 10") -> List<(Int, Int)> {
  marked_cells(201, 201, "scale {scale}\ngraph {formula}\n")
}

fn rows_of(cells: [(Int, Int)]) -> List<Int> { Set.of(cells.map(cell => cell.1)).keys().sorted() }

test "nothing joins the two sides of a pole" with scenarios {
  with_server(() => {
    sides = pieces(standard_graph("1/(x-2.03)", each("-10 -10 10 10", "10 -10 -10 10")))
    expect sides.map(rows_of).sorted()
      == [List.filled_by(100, row => row), List.filled_by(100, row => 101 + row)]
  })
}

test "tan(x) has seven pieces, and nothing joins the two sides of a jump" with scenarios {
  with_server(() => {
    expect pieces(standard_graph("tan(x)")).size == 7
    expect rows_of(standard_graph("abs(x-0.03)/(x-0.03)")) == [90, 110]
  })
}

test "a graph goes right up to a hole, or to where its values end" with scenarios {
  with_server(() => {
    expect standard_graph("(x^2-1)/(x-1)") == standard_graph("x+1")

    semicircle = standard_graph("sqrt(25.3-x^2)")
    expect pieces(semicircle).size == 1 and semicircle.has((50, 100)) and semicircle.has((150, 100))

    logarithm = standard_graph(each("ln(x)", "log(x)"))
    expect pieces(logarithm).size == 1 and logarithm[0] == (100, 0)
  })
}

test "a graph with huge values or none is accepted" with scenarios {
  with_server(() => {
    steep = standard_graph("e^(x^4)")
    expect pieces(steep).size == 1 and rows_of(steep)[0] == 110

    expect standard_graph("sqrt(-1-x^2)") == []
    expect send("ann", "status\n")
      == "ok finished accepted=1 buffered=0 drawn=1 pen_changes=0 wet=0\n"
  })
}

test "a window only clips a graph" with scenarios {
  with_server(() => {
    wave = "graph 30+25sin(x/3)\n"
    clipped = marked_cells(60, 60, "window 10 20 50 40\n{wave}")
    expect clipped == marked_cells(60, 60, wave).filter(((x, y)) => 10 <= x <= 50 and 20 <= y <= 40)
    expect pieces(clipped).size == 5
  })
}

test "a wrong graph is refused, and costs only its own line" with scenarios {
  with_server(() => {
    _ = open("ann", 5, 5)
    for (formula, at) in [("2x+*3", 10), ("x2", 8), ("sin x", 11), ("(x+1", 11), ("π×t", 9)] {
      expect send("ann", "graph {formula}\n").starts_with("error bad_formula at {at} a")
    }

    for range in ["3 to 1", "3"] {
      expect send("ann", "graph x from {range}\n").starts_with("error bad_arguments ")
    }

    expect send("ann", "status\n").starts_with("ok idle accepted=0 ")
    expect send("bob", "graph x2\ngraph x\n").lines()[1].starts_with("error no_sheet ")
  })
}

test "a window that's one cell wide or high only takes a graph if there's no scale" with scenarios {
  with_server(() => {
    _ = open("ann", 3, 3)
    window = each("window 1 0 1 2", "window 0 1 2 1")
    expect send("ann", "{window}\ngraph x\nscale 0 0 1 1\ngraph x\n")
      .starts_with("ok\nok\nok\nerror bad_arguments ")
    expect plot("ann", "") == "ok\nok 3 3\n...\n.k.\n...\n"
  })
}

test "a graph with too many cells is refused, and the sheet carries on" with scenarios {
  with_server(() => {
    _ = open("ann", 500, 500)
    reply = write_bytes_until("ann", "scale -10 -1 10 1\ngraph sin(1000x)\n", 1m, so_far => {
      so_far.bytes().contains("error")
    })

    expect reply.bytes().starts_with("ok\nerror too_detailed ")
    expect pieces(cells_of(plot("ann", "graph sin(2x)\n"), 500)).size == 1
  })
}

// The cells make one piece for each list, from left to right, and it has that list's cells.
fn expect_pieces(cells: [(Int, Int)], landmarks: List<List<(Int, Int)>>) {
  found = pieces(cells)
  expect found.size == landmarks.size
  for at, piece in found {
    expect landmarks[at].filter(cell => not piece.has(cell)) == []
  }
}

test "the usual example of a jump is drawn" with scenarios {
  with_server(() => {
    jump = standard_graph("e^(1/x)/(1+e^(1/x))")
    expect_pieces(jump, [[(0, 105), (99, 100)], [(101, 110), (200, 105)]])
    expect jump.filter(cell => cell.0 != 100)
      == standard_graph("1/(1+e^(-1/x))").filter(cell => cell.0 != 100)
    expect rows_of(standard_graph("e^(1/x)/(1+e^(1/x)) from 0 to 0.01")) == [110]

    odd = standard_graph("(e^(1/x)-1)/(e^(1/x)+1)")
    expect_pieces(odd, [[(0, 100), (99, 90)], [(101, 110), (200, 100)]])

    left_half = standard_graph("e^(1/x)/(1+e^(1/x))+0sqrt(-x)")
    expect left_half == jump.filter(((x, y)) => x <= 100 and y <= 105)
  })
}

test "a growth curve is drawn, though it's zoomed far out" with scenarios {
  with_server(() => {
    logistic = standard_graph("1000e^(0.5x)/(999+e^(0.5x))", "0 0 10000 1000")
    expect_pieces(logistic, [List.filled_by(201, x => (x, if x == 0 { 0 } else { 200 }))])

    tanh = standard_graph("(e^x-e^-x)/(e^x+e^-x)", "-1000 -2 1000 2")
    expect_pieces(tanh, [List.filled_by(201, x => (x, 100 + 50 * (x - 100).sign()))])
  })
}

test "a textbook identity is drawn on the widest sheet" with scenarios {
  with_server(() => {
    (identity, row) = each(
      ("1/sin(x)^2-1/tan(x)^2", 274),
      ("1/sin(x)^2-cos(x)^2/sin(x)^2", 274),
      ("tan(x)^2-sin(x)^2-tan(x)^2sin(x)^2", 250),
      ("1/cos(x)^2-tan(x)^2-1", 250),
    )
    expect marked_cells(500, 500, "scale -10 -10 10 10\ngraph {identity}\n")
      == List.filled_by(500, x => (x, row))
  })
}

test "fourth powers that cancel around six poles leave seven pieces" with scenarios {
  with_server(() => {
    (side, lowest) = each((201, 110), (101, 55))
    cells = marked_cells(side, side, "scale -10 -10 10 10\ngraph 1/cos(x)^4-tan(x)^4\n")
    expect pieces(cells).map(rows_of)
      == List.filled(7, List.filled_by(side - lowest, row => lowest + row))
  })
}

test "a part that can't be told from 0, a whole exponent or a pole counts as one" with scenarios {
  with_server(() => {
    (text, counted_as) = each(
      ("x^log(100)", "x^2"),
      ("sqrt(sin(pi))", "0"),
      ("tan(pi/2)", "1/0"),
      // These three aren't really so.
      ("x^(2+e^-100)", "x^2"),
      ("sqrt(1-(1+e^-100))", "0"),
      ("10^-44/(1+e^-100-1)", "1/0"),
    )
    expect standard_graph(text) == standard_graph(counted_as)
  })
}

test "nothing is guessed about a fraction, or a part that 36 digits can tell" with scenarios {
  with_server(() => {
    expect standard_graph(each("sqrt(1-(1+e^-50))", "sqrt(1-(1+10^-50))")) == []
  })
}

test "a long formula is drawn on the widest sheet, if its range is small" with scenarios {
  with_server(() => {
    sum = List.filled_by(50, n => "{n + 1}^-x").join("+")
    expect marked_cells(500, 500, "graph {sum} from 2 to 3\n") == [(2, 2), (3, 1)]
    expect marked_cells(500, 500, "graph {sum} from 600 to 601\n") == []
  })
}

test "a graph that's halfway between two rows goes up, as a line does" with scenarios {
  with_server(() => {
    shape = each("graph 0", "line -10 0 10 0")
    expect marked_cells(500, 500, "scale -10 -10 10 10\n{shape}\n")
      == List.filled_by(500, x => (x, 250))
  })
}

test "a full buffer of the largest graphs is drawn, though that outlasts the limit on silence"
    with scenarios {
  with_server(() => {
    _ = open("ann", 100, 100)
    commands = "graph 999sin(20x)\n".repeat(18) + "finish\nstatus\n"
    reply = write_bytes_until("ann", commands, 20m, so_far => so_far.bytes().contains("wet="))
    expect reply.bytes().utf8_lossy()
      == "ok\n".repeat(17)
        + "pause\nok\nok\nok finished accepted=18 buffered=0 drawn=18 pen_changes=1 wet=0\n"
  })
}

test "graphs that cross between cells are drawn in the order sent" with scenarios {
  with_server(() => {
    expect plot_blue_then_red("graph x from 0 to 3", "graph 3-x from 0 to 3")
      .ends_with("r..b........\n.rb.........\n.br.........\nb..r........\n")
    expect send("ann", "status\n").contains(" pen_changes=3 ")
  })
}

test "a dashed line has four cells of ink and a gap of two, from its first point" with scenarios {
  with_server(() => {
    _ = open("ann", 14, 3)
    expect plot("ann", "style dashed\nline 0 2 13 2\nline 13 1 0 1\nstyle solid\nline 0 0 13 0\n")
      == "ok\n".repeat(6) + "ok 14 3\nkkkk..kkkk..kk\nkk..kkkk..kkkk\nkkkkkkkkkkkkkk\n"
    expect send("ann", "status\n")
      == "ok finished accepted=3 buffered=0 drawn=3 pen_changes=1 wet=0\n"

    expect marked_cells(5, 9, "style dashed\nscale 0 0 1 1\nline 0 0 1 1\n")
      == [(0, 0), (1, 1), (1, 2), (2, 3), (3, 6), (4, 7), (4, 8)]
  })
}

test "a gap leaves what's under it alone" with scenarios {
  with_server(() => {
    _ = open("ann", 14, 1)
    expect plot("ann", "pen red\nline 0 0 13 0\nstyle dashed\npen blue\nline 0 0 13 0\n")
      .ends_with("ok 14 1\nbbbbrrbbbbrrbb\n")
  })
}

test "a line that goes through a gap doesn't cross the dashed one" with scenarios {
  with_server(() => {
    (x, pen_changes) = each((4, 2), (3, 3))
    _ = open("ann", 14, 14)
    _ = plot(
      "ann",
      "pen red\nline 0 13 13 13\npen blue\nstyle dashed\nline 0 5 13 5\n"
        + "pen red\nstyle solid\nline {x} 0 {x} 9\n",
    )
    expect send("ann", "status\n").contains(" pen_changes={pen_changes} ")
  })
}

test "a gap takes no time to draw, and isn't wet" with scenarios {
  with_server(() => {
    _ = open("ann", 498, 1)

    // After 1 s for the pen, this takes 1.3 s. A solid one would take 2 s.
    expect_ok("ann", "style dashed\nline 0 0 497 0\n")
    wait(2500ms)
    expect send("ann", "status\n")
      == "ok drying accepted=1 buffered=0 drawn=1 pen_changes=1 wet=332\n"
  })
}

test "a straight graph's dashes and gaps are even, however steep it is" with scenarios {
  with_server(() => {
    graph = each("2 from -9 to 9", "x from -9 to 9", "-0.3x from -9 to 9", "20x from -0.4 to 0.4")
    solid = standard_graph(graph)
    dashed = marked_cells(201, 201, "scale -10 -10 10 10\nstyle dashed\ngraph {graph}\n")
    expect dashed.all(cell => solid.has(cell))

    inner = solid[7..solid.size - 7]  // Each of these rises or is flat, so its cells are in order.
    for (is_dash, length) in [(true, 4), (false, 2)] {
      for piece in pieces(solid.filter(cell => dashed.has(cell) == is_dash)) {
        expect piece.size == length or not piece.any(cell => inner.has(cell))
      }
    }
  })
}

test "a flat curve's dashes are even, though its exponent is only whole once its x's cancel"
    with scenarios {
  with_server(() => {
    solid = standard_graph("x^(2-x+x)/40")
    dashed = marked_cells(201, 201, "scale -10 -10 10 10\nstyle dashed\ngraph x^(2-x+x)/40\n")
    expect solid == standard_graph("x^2/40")
    expect dashed == solid.filter(cell => cell.0 % 6 < 4)
  })
}

test "a dashed curve has many pieces, and only cells of the solid one" with scenarios {
  with_server(() => {
    (shape, fewest) = each(("graph x^2-4 from -3.5 to 3.5", 25), ("arc 0 0 8 0 360", 45))
    solid = Set.of(marked_cells(201, 201, "scale -10 -10 10 10\n{shape}\n"))
    dashed = marked_cells(201, 201, "scale -10 -10 10 10\nstyle dashed\n{shape}\n")
    expect pieces(dashed).size >= fewest
    expect dashed.all(cell => solid.has(cell)) and 100 * dashed.size >= 40 * solid.size
  })
}

test "labels and arcs of radius 0 are always solid" with scenarios {
  with_server(() => {
    var shapes = List.filled_by(6, n => "arc {n} {n} 0 0 360")
    shapes.push("label 1 4 2 y<x")
    for shape in shapes {
      solid = marked_cells(40, 20, "{shape}\n")
      expect not solid.is_empty() and marked_cells(40, 20, "style dashed\n{shape}\n") == solid
    }
  })
}

test "each sheet starts solid, and only `style` changes that" with scenarios {
  with_server(() => {
    expect send("ann", "style dashed\n").starts_with("error no_sheet ")
    _ = open("ann", 500, 500)
    expect_ok("ann", "style dashed\n")
    for mistake in ["style", "style dotted", "style solid 2"] {
      expect send("ann", "{mistake}\n").starts_with("error bad_arguments ")
    }

    expect_ok("ann", "line 0 0 6 0\nscale -10 -1 10 1\n")
    reply = write_bytes_until("ann", "graph sin(4x) from -10 to 10\n", 1m, so_far => {
      so_far.bytes().contains("\n")
    })

    expect reply.bytes().starts_with("error too_detailed ")
    expect cells_of(plot("ann", ""), 500) == [(0, 0), (1, 0), (2, 0), (3, 0), (6, 0)]
    expect marked_cells(7, 1, "line 0 0 6 0\n").size == 7
  })
}

test "only the client that opened a sheet can draw on it, and only until it's finished"
    with scenarios {
  with_server(() => {
    id = open("ann", 2, 1)
    expect send("bob", "status {id}\n").starts_with("ok idle ")
    for command in ["line 0 0 1 0", "pen red", "finish", "status", "fetch"] {
      expect send("bob", "{command}\n").starts_with("error no_sheet ")
    }

    expect send("bob", "fetch 1234\n").starts_with("error no_such_sheet ")
    expect send("ann", "open 2 1\n").starts_with("error sheet_is_open ")
    expect send("ann", "line 0 0 1e10 0\n").starts_with("error too_far ")
    expect send("ann", "finish\nline 0 0 1 0\n").starts_with("ok\nerror no_sheet ")
    expect send("ann", "fetch\n") == "ok 2 1\n..\n"
    expect open("ann", 2, 1) != id
  })
}

test "an id is too long to guess, and part of one finds nothing" with scenarios {
  with_server(() => {
    id = open("ann", 1, 1)
    expect codec.from_hex(id)?.size == 16
    expect send("bob", "status {id[..31]}\n").starts_with("error no_such_sheet ")
  })
}

// One dot in each of the first `count` cells of the bottom row.
fn dots(count: Int) -> Text { List.filled_by(count, x => "line {x} 0 {x} 0\n").join("") }

test "a client that fills the buffer is paused, and loses nothing" with scenarios {
  with_server(() => {
    _ = open("ann", 40, 1)
    expect send("ann", dots(40)) == "ok\n".repeat(17) + "pause\n"
    replies = plot("ann", "")
    expect replies.replace("pause\n", "") == "ok\n".repeat(23 + 1) + "ok 40 1\n{"k".repeat(40)}\n"
  })
}

test "what was accepted is drawn after the client hangs up" with scenarios {
  with_server(() => {
    id = open("ann", 6, 1)
    expect send("ann", dots(4) + "line 5 0 5 0") == "ok\n".repeat(4)
    close("ann")
    wait(10s)
    expect send("teacher", "fetch {id}\n") == "ok 6 1\nkkkk..\n"
  })
}

test "a client that hangs up while it's paused has its sheet finished, waiting stroke and all"
    with scenarios {
  with_server(() => {
    id = open("ann", 20, 1)
    expect send("ann", dots(18)) == "ok\n".repeat(17) + "pause\n"
    close("ann")
    wait(10s)
    expect send("teacher", "status {id}\n")
      == "ok finished accepted=18 buffered=0 drawn=18 pen_changes=1 wet=0 cut_short=yes\n"
    expect send("teacher", "fetch {id}\n") == "ok 20 1\n{"k".repeat(18)}..\n"
  })
}

test "a paused client that hangs up with more on the way leaves no gap in its sheet"
    with scenarios {
  with_server(() => {
    id = open("ann", 60, 1)
    expect send("ann", dots(60)) == "ok\n".repeat(17) + "pause\n"
    close("ann")
    wait(10s)

    // The first write to a closed socket succeeds, so the server finds out one stroke later.
    expect send("teacher", "status {id}\n")
      == "ok finished accepted=19 buffered=0 drawn=19 pen_changes=1 wet=0 cut_short=yes\n"
    expect send("teacher", "fetch {id}\n") == "ok 60 1\n{"k".repeat(19)}{".".repeat(41)}\n"
  })
}

test "a client that hangs up while it waits for `finish` still gets its sheet drawn"
    with scenarios {
  with_server(() => {
    id = open("ann", 3, 1)
    expect send("ann", dots(2) + "finish\n") == "ok\nok\n"
    close("ann")
    wait(10s)
    expect send("teacher", "fetch {id}\n") == "ok 3 1\nkk.\n"
  })
}

const one_line_drawn = "ok finished accepted=1 buffered=0 drawn=1 pen_changes=1 wet=0"

type Mishap = hang_up | silence | long_line | half_of_finish

// Ends the connection, and so its sheet, without a `finish`.
fn suffer(connection: Str, mishap: Mishap) {
  match mishap {
    :hang_up => {}
    :silence => wait(10m)
    :long_line => expect send(connection, "#".repeat(2000) + "\n").starts_with("error too_long ")
    :half_of_finish => expect send(connection, "finish") == ""
  }

  if mishap is :hang_up | :half_of_finish { close(connection) }
}

test "a sheet that ends without `finish` is drawn, and marked as cut short" with scenarios {
  with_server(() => {
    id = open("ann", 5, 1)
    expect send("ann", "line 0 0 1 0\n") == "ok\n"
    expect not send("teacher", "status {id}\n").contains("cut_short")
    close("teacher")

    suffer("ann", each(Mishap.all))
    wait(10s)
    expect send("teacher", "status {id}\n") == "{one_line_drawn} cut_short=yes\n"
    expect send("teacher", "fetch {id}\n") == "ok 5 1\nkk...\n"
  })
}

test "a sheet is marked as soon as it's cut short, while it's still being drawn" with scenarios {
  with_server(() => {
    id = open("ann", 5, 1)
    expect send("ann", "line 0 0 1 0\n") == "ok\n"
    suffer("ann", each(Mishap.hang_up, Mishap.long_line))
    expect send("teacher", "status {id}\n")
      == "ok changing_pen accepted=1 buffered=0 drawn=0 pen_changes=1 wet=0 cut_short=yes\n"
  })
}

test "a sheet is never marked if its client sends `finish` and doesn't wait" with scenarios {
  with_server(() => {
    id = open("ann", 5, 1)
    expect send("ann", "line 0 0 1 0\n") == "ok\n"
    _ = write_bytes("ann", "finish\n", 1ms)
    close("ann")
    for _ in 0..60 {
      expect not send("teacher", "status {id}\n").contains("cut_short")
    }

    expect send("teacher", "status {id}\n") == "{one_line_drawn}\n"
  })
}

test "hanging up only marks the sheet that was open" with scenarios {
  with_server(() => {
    first = open("ann", 5, 1)
    expect_ok("ann", "line 0 0 1 0\nfinish\n")
    second = open("ann", 5, 1)
    expect_ok("ann", "line 0 0 1 0\n")
    close("ann")
    wait(10s)
    expect send("teacher", "status {first}\nstatus {second}\n")
      == "{one_line_drawn}\n{one_line_drawn} cut_short=yes\n"
  })
}

type Cut = Int where 0 <= it <= 600
type Dots = Int where 0 <= it <= 36  // From 18 on, the client is paused.

test "wherever a connection drops, its sheet is either whole or marked" (count: Dots, lost: Cut)
    with scenarios {
  with_server(() => {
    id = open("ann", 36, 1)
    drawing = "{dots(count)}finish\n"
    _ = send("ann", drawing[..max(drawing.size - lost, 0)])
    close("ann")
    wait(10s)

    status = send("teacher", "status {id}\n")
    expect status.starts_with("ok finished ")
    if status.ends_with(" cut_short=yes\n") {
      expect lost > 0 or count > 17
    } else {
      expect lost == 0
      expect send("teacher", "fetch {id}\n") == "ok 36 1\n{"k".repeat(count).pad_end(36, '.')}\n"
    }
  })
}

test "students who draw at once get their own sheets, while a teacher polls them" with scenarios {
  with_server(() => {
    pens = ["red", "green", "blue"]
    ids = pens.map(pen => open(pen, 20, 1))
    replies = simulate(only: [], () => tasks.map_index(6, i => {
      if i < 3 {
        plot(pens[i], "pen {pens[i]}\n{dots(20)}")
      } else {
        send("teacher-{i}", "status {ids[i - 3]}\n")
      }
    }))

    for i, pen in pens {
      expect replies[i].ends_with("ok 20 1\n{pen[..1].repeat(20)}\n")
      expect replies[i + 3].starts_with("ok ")
      expect send("teacher", "status {ids[i]}\n")
        .starts_with("ok finished accepted=20 buffered=0 drawn=20 pen_changes=1")
    }
  })
}

test "a sheet is kept for as long as it's open, and then for an hour" with scenarios {
  with_server(() => {
    id = open("ann", 1, 1)
    for _ in 0..8 {
      wait(9m)
      expect send("ann", "status\n").starts_with("ok idle ")
    }

    wait(10m)  // The server hangs up on a silent client, which ends its sheet.
    wait(59m)
    expect send("teacher", "fetch {id}\n") == "ok 1 1\n.\n"
    wait(3m)
    expect send("teacher", "fetch {id}\n").starts_with("error no_such_sheet ")
  })
}

type Fuse { is_lit: Bool = false }

fn Fuse.light(edit self) { @is_lit = true }
fn Fuse.put_out(edit self) -> Bool { replace(edit @is_lit, false) }

shared port Trap = Fuse { light, put_out }

// Once the trap is lit, the next task that reads this clock panics.
type TrappedClock {}

TrappedClock is Clock {
  forward now, monotonic_micros

  fn monotonic(self) -> MonotonicTime {
    if Trap.put_out() { panic("the trap went off") }
    Clock.monotonic()
  }
}

fn main_with_trap() -> u8 {
  with Clock = TrappedClock {} { main() }
}

test "a panic while old sheets are discarded loses no sheet, and they're discarded later"
    with scenarios, Trap = Fuse {} {
  sim.allow_panics(1)
  scenarios.run(main_with_trap, settings: ["--listen", "127.0.0.1:8090"], () => {
    id = open("ann", 5, 1)
    expect_ok("ann", "line 0 0 1 0\n")

    // While the clients are quiet, the clock is only read for discarding.
    since = checkpoint()
    Trap.light()
    wait(90s)
    expect since.was_logged("couldn't discard old sheets")
    expect plot("ann", "line 3 0 4 0\n") == "ok\nok\nok 5 1\nkk.kk\n"

    wait(62m)
    expect send("teacher", "fetch {id}\n").starts_with("error no_such_sheet ")
    expect since.exit_codes().is_empty()
  })
}

test "--speed runs the plotter faster" with scenarios {
  scenarios.run(main, settings: ["--listen", "127.0.0.1:8090", "--speed", "1000"], () => {
    _ = open("ann", 2, 1)
    expect send("ann", "line 0 0 1 0\nfinish\nfetch\n") == "ok\nok\nok 2 1\nkk\n"
  })
}

test "with no sheet, bad arguments are refused, and an unknown command closes the connection"
    with scenarios {
  with_server(() => {
    expect send("ann", "\n# a comment\nopen 0 0\n").starts_with("error bad_arguments ")

    reply = write_bytes("ann", "erase\nopen 1 1\n", 1s)
    expect reply.bytes() == "error unknown_command that isn't a command\n"
    expect reply.is_closed()
  })
}

const unknown_command = "error unknown_command that isn't a command\n"

test "once a sheet has been opened, a typo costs only its own line" with scenarios {
  with_server(() => {
    _ = open("ann", 5, 1)
    expect send("ann", "line 0 0 1 0\nlien 3 0 4 0\nline 3 0 4 0\n") == "ok\n{unknown_command}ok\n"
    expect plot("ann", "") == "ok\nok 5 1\nkk.kk\n"
    expect send("ann", "fecth\nstatus\n")
      == "{unknown_command}ok finished accepted=2 buffered=0 drawn=2 pen_changes=1 wet=0\n"
  })
}

test "until then, a typo closes the connection, even if another one has a sheet" with scenarios {
  with_server(() => {
    id = open("bob", 1, 1)
    _ = send("ann", each("", "open 0 0\n", "status {id}\n"))
    reply = write_bytes("ann", "opne 5 1\n", 1s)
    expect reply.bytes() == unknown_command.bytes and reply.is_closed()
  })
}

const mark = "\u{FEFF}"

test "a file from a Windows editor is drawn, despite its byte order mark" with scenarios {
  with_server(() => {
    title = each("", "# my graph\r\n", "\r\n")
    expect send("ann", "{mark}{title}open 5 1\r\n").starts_with("ok ")
    _ = send("ann", "line 0 0 4 0\r\nfinish\r\nfetch\r\n")
    wait(10s)
    expect send("ann", "") == "ok\nok 5 1\nkkkkk\n"
  })
}

test "only one whole mark is skipped, and only at the very start" with scenarios {
  with_server(() => {
    start = each(
      concat([mark, mark]),
      concat([" ", mark]),
      concat(["\n", mark]),
      concat([mark, "\n", mark]),
      copy mark.bytes[..2],
    )
    reply = write_bytes("ann", concat([start, "open 5 1\n"]), 1s)
    expect reply.bytes() == unknown_command.bytes and reply.is_closed()
  })
}

test "a mark may arrive in pieces, and counts toward its line's 1024 bytes" with scenarios {
  with_server(() => {
    _ = write_bytes("ann", mark.bytes[..1], 1s)
    reply = write_bytes("ann", concat([mark.bytes[1..], "open 5 1".pad_end(1021), "\n"]), 1s)
    expect reply.bytes().starts_with("ok ")
    expect send("bob", "{mark}{"open 5 1".pad_end(1022)}\n").starts_with("error too_long ")
  })
}

test "a line that's too long closes the connection" with scenarios {
  with_server(() => {
    reply = write_bytes("ann", "#".repeat(1025) + "\n", 1s)
    expect reply.bytes() == "error too_long a line can have 1024 bytes\n"
    expect reply.is_closed()
  })
}

test "a shutdown doesn't wait for an idle client" with scenarios {
  with_server(() => {
    _ = open("ann", 1, 1)
    since = checkpoint()
    send_sigterm()
    expect since.exit_codes() == [0]
    expect checkpoint().at - since.at < 1000
  })
}

test "a shutdown doesn't wait for a slow plot" with scenarios {
  with_server(() => {
    _ = open("ann", 500, 1)
    _ = send("ann", "line 0 0 499 0\n".repeat(30))
    since = checkpoint()
    send_sigterm()
    expect since.exit_codes() == [0]
    expect checkpoint().at - since.at <= 4000
  })
}

// The sheets are small, so that strokes often cross. Some run off the edge.
const model_side = 4

type Spot = Int where -1 <= it <= model_side
type Student = ann | bob
type Ink = black | red | blue

table Typo | line: Str      | error: Str {
  swapped  | "lien 0 0 3 3" | "unknown_command"
  capital  | "Finish"       | "unknown_command"
  no_space | "penred"       | "unknown_command"
  no_color | "pen rde"      | "bad_arguments"
  no_style | "style dash"   | "bad_arguments"
  too_few  | "line 0 0 3"   | "bad_arguments"
}

type Action =
  | pen(Ink)
  | style(is_dashed: Bool)
  | window(left: Spot, bottom: Spot)
  | row(y: Spot)
  | column(x: Spot)
  | flood(y: Spot)  // more strokes than the buffer holds
  | typo(Typo)
  | finish
  | hang_up
  | long_line

type Actions = List<(Student, Action)> where it.size <= 16

// A sheet with no buffer and no clock, which is painted as soon as a stroke is sent.
data PlainSheet {
  id: Text,
  pen: Ink = :black,
  is_dashed: Bool = false,
  left: Int = 0,
  bottom: Int = 0,
  strokes: Int = 0,
  got_finish: Bool = false,
  cells: Map<(Int, Int), Ink> = Map(),
}

// Paints the cells from (x0, y0) to (x1, y1), and returns the command that does the same.
fn PlainSheet.line(edit self, x0: Int, y0: Int, x1: Int, y1: Int) -> Text {
  for x in max(x0, @left)..=x1 {
    for y in max(y0, @bottom)..=y1 {
      if not @is_dashed or (x - x0 + y - y0) % 6 < 4 { @cells[(x, y)] = @pen }
    }
  }

  @strokes += 1
  "line {x0} {y0} {x1} {y1}\n"
}

fn PlainSheet.expect_on_server(self) {
  var grid = ""
  for y in reverse 0..model_side {
    for x in 0..model_side {
      grid.add(match @cells.get((x, y)) {
        none => "."
        some(:black) => "k"
        some(ink) => ink.name[..1]
      })
    }

    grid.add("\n")
  }

  expect send("teacher", "fetch {@id}\n") == "ok {model_side} {model_side}\n{grid}"
  status = send("teacher", "status {@id}\n")
  expect status.starts_with("ok finished accepted={@strokes} buffered=0 drawn={@strokes} ")
  expect status.ends_with(if @got_finish { " wet=0\n" } else { " wet=0 cut_short=yes\n" })
}

// Sends the commands, and waits through any pauses for an `ok` to each.
fn expect_ok(connection: Str, commands: Str) {
  count = commands.count("\n")
  reply = write_bytes_until(connection, commands, 10m, so_far => {
    so_far.bytes().utf8_lossy().count("ok\n") >= count
  })

  expect reply.bytes().utf8_lossy().replace("pause\nok\n", "ok\n") == "ok\n".repeat(count)
}

test "two students' sheets agree with plain grids, whatever they do" (actions: Actions)
    with scenarios {
  set_time_limit(120s)
  with_server(() => {
    var sheets = List<PlainSheet>(), open_sheets = Map<Student, Int>()
    for (student, action) in actions {
      name = student.name
      if not open_sheets.has(student) {
        open_sheets[student] = sheets.size
        sheets.push(PlainSheet { id: open(name, model_side, model_side) })
      }

      edit sheet = sheets[open_sheets[student]]
      match action {
        :pen(ink) => {
          expect_ok(name, "pen {ink.name}\n")
          sheet.pen = ink
        }
        :style(is_dashed) => {
          expect_ok(name, if is_dashed { "style dashed\n" } else { "style solid\n" })
          sheet.is_dashed = is_dashed
        }
        :window(left, bottom) => {
          reply = send(name, "window {left} {bottom} {model_side - 1} {model_side - 1}\n")
          is_on_paper = 0 <= left < model_side and 0 <= bottom < model_side
          expect if is_on_paper { reply == "ok\n" } else { reply.starts_with("error ") }
          if is_on_paper { (sheet.left, sheet.bottom) = (left, bottom) }
        }
        :row(y) => expect_ok(name, sheet.line(-9, y, 9, y))
        :column(x) => expect_ok(name, sheet.line(x, -9, x, 9))
        :flood(y) =>
          expect_ok(name, List.filled_by(20, i => sheet.line(i % 3, y, i % 3, y)).join(""))
        :typo(typo) => {
          reply = write_bytes(name, "{typo.line}\n", 1s)
          expect reply.bytes().starts_with("error {typo.error} ") and not reply.is_closed()
        }
        :finish => {
          expect_ok(name, "finish\n")
          sheet.got_finish = true
          sheet.expect_on_server()
          open_sheets.swap_remove(student)
        }
        :hang_up => {
          close(name)
          open_sheets.swap_remove(student)
        }
        :long_line => {
          suffer(name, :long_line)
          close(name)
          open_sheets.swap_remove(student)
        }
      }
    }

    for student, _ in open_sheets { close(student.name) }

    wait(2m)
    for sheet in sheets { sheet.expect_on_server() }
  })
}
