// Solid graphs.
import server/scenarios { write_bytes_until }
import /src/geometry { Cell }
import /src/helpers { pieces, xy }
import /src/main { with_server }
import ./client { cells_of, marked_cells, one_line_drawn, open, plot, send, standard_graph }

with scenarios

fn rows_of(cells: [Cell]) -> List<Int> { Set.of(cells.map(cell => cell.y)).keys().sorted() }

// The cells make one piece for each list, from left to right, and it has that list's cells.
fn expect_pieces(cells: [Cell], landmarks: List<List<Cell>>) {
  found = pieces(cells)
  expect found.size == landmarks.size
  for at, piece in found {
    expect landmarks[at].filter(cell => not piece.has(cell)) == []
  }
}

// Everyday graphs

test "a graph is one stroke" {
  with_server(() => {
    _ = open("ann", 7, 5)
    expect plot("ann", "scale -3 0 3 4\ngraph y = abs(x)\n")
      == "ok\nok\nok\nok 7 5\n.......\nk.....k\n.k...k.\n..k.k..\n...k...\n"
    expect send("ann", "status\n") == "{one_line_drawn}\n"
  })
}

test "a formula is worked out as it is in school" {
  with_server(() => {
    rows = [
      ("-2²+5", 1),
      ("2sin(π/6)", 1),
      ("2^3^2/256", 2),
      ("-cbrt(-8)", 2),
      ("log(1000)", 3),
      ("6×2^-1", 3),
      ("6÷2(1+2)−5", 4),
    ]
    for (formula, row) in rows {
      expect marked_cells(5, 5, "graph {formula}\n") == List.filled_by(5, x => xy(x, row))
    }

    expect marked_cells(5, 5, "graph 1/2x\n") == [xy(0, 0), xy(1, 1), xy(2, 1), xy(3, 2), xy(4, 2)]
    expect marked_cells(5, 5, "graph 1 from 1 to 3\n") == [xy(1, 1), xy(2, 1), xy(3, 1)]
  })
}

test "a graph that's halfway between two rows goes up, as a line does" {
  with_server(() => {
    shape = each("graph 0", "line -10 0 10 0")
    expect marked_cells(500, 500, "scale -10 -10 10 10\n{shape}\n")
      == List.filled_by(500, x => xy(x, 250))
  })
}

test "a graph's scale follows the window" {
  with_server(() => {
    _ = open("ann", 7, 3)
    commands = "scale -1 -1 1 1\nwindow 0 0 2 2\ngraph x\nwindow 4 0 6 2\npen red\ngraph -x\n"
    expect plot("ann", commands).ends_with("ok 7 3\n..k.r..\n.k...r.\nk.....r\n")
  })
}

test "a window only clips a graph" {
  with_server(() => {
    wave = "graph 30+25sin(x/3)\n"
    clipped = marked_cells(60, 60, "window 10 20 50 40\n{wave}")
    expect clipped
      == marked_cells(60, 60, wave).filter(cell => 10 <= cell.x <= 50 and 20 <= cell.y <= 40)
    expect pieces(clipped).size == 5
  })
}

test "nothing joins the two sides of a pole" {
  with_server(() => {
    sides = pieces(standard_graph("1/(x-2.03)", each("-10 -10 10 10", "10 -10 -10 10")))
    expect sides.map(rows_of).sorted()
      == [List.filled_by(100, row => row), List.filled_by(100, row => 101 + row)]
  })
}

test "tan(x) has seven pieces, and nothing joins the two sides of a jump" {
  with_server(() => {
    expect pieces(standard_graph("tan(x)")).size == 7
    expect rows_of(standard_graph("abs(x-0.03)/(x-0.03)")) == [90, 110]
  })
}

test "a graph goes right up to a hole, or to where its values end" {
  with_server(() => {
    expect standard_graph("(x^2-1)/(x-1)") == standard_graph("x+1")

    semicircle = standard_graph("sqrt(25.3-x^2)")
    expect pieces(semicircle).size == 1
      and semicircle.has(xy(50, 100))
      and semicircle.has(xy(150, 100))

    logarithm = standard_graph(each("ln(x)", "log(x)"))
    expect pieces(logarithm).size == 1 and logarithm[0] == xy(100, 0)
  })
}

test "a graph with huge values or none is accepted" {
  with_server(() => {
    steep = standard_graph("e^(x^4)")
    expect pieces(steep).size == 1 and rows_of(steep)[0] == 110

    expect standard_graph("sqrt(-1-x^2)") == []
    expect send("ann", "status\n")
      == "ok finished accepted=1 buffered=0 drawn=1 pen_changes=0 wet=0\n"
  })
}

// Graphs that are hard to trace

test "the usual example of a jump is drawn" {
  with_server(() => {
    jump = standard_graph("e^(1/x)/(1+e^(1/x))")
    expect_pieces(jump, [[xy(0, 105), xy(99, 100)], [xy(101, 110), xy(200, 105)]])
    expect jump.filter(cell => cell.x != 100)
      == standard_graph("1/(1+e^(-1/x))").filter(cell => cell.x != 100)
    expect rows_of(standard_graph("e^(1/x)/(1+e^(1/x)) from 0 to 0.01")) == [110]

    odd = standard_graph("(e^(1/x)-1)/(e^(1/x)+1)")
    expect_pieces(odd, [[xy(0, 100), xy(99, 90)], [xy(101, 110), xy(200, 100)]])

    left_half = standard_graph("e^(1/x)/(1+e^(1/x))+0sqrt(-x)")
    expect left_half == jump.filter(cell => cell.x <= 100 and cell.y <= 105)
  })
}

test "a growth curve is drawn, though it's zoomed far out" {
  with_server(() => {
    logistic = standard_graph("1000e^(0.5x)/(999+e^(0.5x))", "0 0 10000 1000")
    expect_pieces(logistic, [List.filled_by(201, x => xy(x, if x == 0 { 0 } else { 200 }))])

    tanh = standard_graph("(e^x-e^-x)/(e^x+e^-x)", "-1000 -2 1000 2")
    expect_pieces(tanh, [List.filled_by(201, x => xy(x, 100 + 50 * (x - 100).sign()))])
  })
}

test "a textbook identity is drawn on the widest sheet" {
  with_server(() => {
    (identity, row) = each(
      ("1/sin(x)^2-1/tan(x)^2", 274),
      ("1/sin(x)^2-cos(x)^2/sin(x)^2", 274),
      ("tan(x)^2-sin(x)^2-tan(x)^2sin(x)^2", 250),
      ("1/cos(x)^2-tan(x)^2-1", 250),
    )
    expect marked_cells(500, 500, "scale -10 -10 10 10\ngraph {identity}\n")
      == List.filled_by(500, x => xy(x, row))
  })
}

test "fourth powers that cancel around six poles leave seven pieces" {
  with_server(() => {
    (side, lowest) = each((201, 110), (101, 55))
    cells = marked_cells(side, side, "scale -10 -10 10 10\ngraph 1/cos(x)^4-tan(x)^4\n")
    expect pieces(cells).map(rows_of)
      == List.filled(7, List.filled_by(side - lowest, row => lowest + row))
  })
}

test "a long formula is drawn on the widest sheet, if its range is small" {
  with_server(() => {
    sum = List.filled_by(50, n => "{n + 1}^-x").join("+")
    expect marked_cells(500, 500, "graph {sum} from 2 to 3\n") == [xy(2, 2), xy(3, 1)]
    expect marked_cells(500, 500, "graph {sum} from 600 to 601\n") == []
  })
}

// Guesses

test "a part that can't be told from 0, a whole exponent or a pole counts as one" {
  with_server(() => {
    (text, counted_as) = each(
      ("x^log(100)", "x^2"),
      ("sqrt(sin(pi))", "0"),
      ("tan(pi/2)", "1/0"),
      // These three aren't really so.
      ("x^(2+e^-100)", "x^2"),
      ("sqrt(1-(1+e^-100))", "0"),
      ("10^-44/(1+e^-100-1)", "1/0"),
    )
    expect standard_graph(text) == standard_graph(counted_as)
  })
}

test "a guess counts in the formula's value too" {
  with_server(() => {
    (text, row) = each(("10^15cbrt(1+e^-100-1)", 100), ("10^15cbrt(e^-100)", 133))
    expect standard_graph(text) == List.filled_by(201, x => xy(x, row))
  })
}

test "nothing is guessed about a fraction, or a part that 36 digits can tell" {
  with_server(() => {
    expect standard_graph(each("sqrt(1-(1+e^-50))", "sqrt(1-(1+10^-50))")) == []
  })
}

// Refusals

test "a wrong graph is refused, and costs only its own line" {
  with_server(() => {
    _ = open("ann", 5, 5)
    for (formula, at) in [("2x+*3", 10), ("x2", 8), ("sin x", 11), ("(x+1", 11), ("π×t", 9)] {
      expect send("ann", "graph {formula}\n").starts_with("error bad_formula at {at} a")
    }

    for range in ["3 to 1", "3"] {
      expect send("ann", "graph x from {range}\n").starts_with("error bad_arguments ")
    }

    expect send("ann", "status\n").starts_with("ok idle accepted=0 ")
    expect send("bob", "graph x2\ngraph x\n").lines()[1].starts_with("error no_sheet ")
  })
}

test "a window that's one cell wide or high only takes a graph if there's no scale" {
  with_server(() => {
    _ = open("ann", 3, 3)
    window = each("window 1 0 1 2", "window 0 1 2 1")
    expect send("ann", "{window}\ngraph x\nscale 0 0 1 1\ngraph x\n")
      .starts_with("ok\nok\nok\nerror bad_arguments ")
    expect plot("ann", "") == "ok\nok 3 3\n...\n.k.\n...\n"
  })
}

test "a graph with too many cells is refused, and the sheet carries on" {
  with_server(() => {
    _ = open("ann", 500, 500)
    reply = write_bytes_until("ann", "scale -10 -1 10 1\ngraph sin(1000x)\n", 1m, so_far => {
      so_far.bytes().contains("error")
    })

    expect reply.bytes().starts_with("ok\nerror too_detailed ")
    expect pieces(cells_of(plot("ann", "graph sin(2x)\n"), 500)).size == 1
  })
}
