// The dashed style.
import server/scenarios { wait, write_bytes_until }
import /src/helpers { pieces, xy }
import /src/main { with_server }
import ./client { cells_of, expect_ok, marked_cells, open, plot, send, standard_graph }

with scenarios

test "a dashed line has four cells of ink and a gap of two, from its first point" {
  with_server(() => {
    _ = open("ann", 14, 3)
    expect plot("ann", "style dashed\nline 0 2 13 2\nline 13 1 0 1\nstyle solid\nline 0 0 13 0\n")
      == "ok\n".repeat(6) + "ok 14 3\nkkkk..kkkk..kk\nkk..kkkk..kkkk\nkkkkkkkkkkkkkk\n"
    expect send("ann", "status\n")
      == "ok finished accepted=3 buffered=0 drawn=3 pen_changes=1 wet=0\n"

    expect marked_cells(5, 9, "style dashed\nscale 0 0 1 1\nline 0 0 1 1\n")
      == [xy(0, 0), xy(1, 1), xy(1, 2), xy(2, 3), xy(3, 6), xy(4, 7), xy(4, 8)]
  })
}

test "a line's dashes start at its first point, and a graph's are fixed to the paper" {
  with_server(() => {
    _ = open("ann", 14, 3)
    expect plot("ann", "style dashed\nline 4 2 13 2\ngraph 1 from 4 to 13\ngraph 0 from 4 to 5\n")
      == "ok\n".repeat(5) + "ok 14 3\n....kkkk..kkkk\n......kkkk..kk\n..............\n"
  })
}

test "a gap leaves what's under it alone" {
  with_server(() => {
    _ = open("ann", 14, 1)
    expect plot("ann", "pen red\nline 0 0 13 0\nstyle dashed\npen blue\nline 0 0 13 0\n")
      .ends_with("ok 14 1\nbbbbrrbbbbrrbb\n")
  })
}

test "a line that goes through a gap doesn't cross the dashed one" {
  with_server(() => {
    (x, pen_changes) = each((4, 2), (3, 3))
    _ = open("ann", 14, 14)
    _ = plot(
      "ann",
      "pen red\nline 0 13 13 13\npen blue\nstyle dashed\nline 0 5 13 5\n"
        + "pen red\nstyle solid\nline {x} 0 {x} 9\n",
    )
    expect send("ann", "status\n").contains(" pen_changes={pen_changes} ")
  })
}

test "a gap takes no time to draw, and isn't wet" {
  with_server(() => {
    _ = open("ann", 498, 1)

    // After 1 s for the pen, this takes 1.3 s. A solid one would take 2 s.
    expect_ok("ann", "style dashed\nline 0 0 497 0\n")
    wait(2500ms)
    expect send("ann", "status\n")
      == "ok drying accepted=1 buffered=0 drawn=1 pen_changes=1 wet=332\n"
  })
}

test "a straight graph's dashes and gaps are even, however steep it is" {
  with_server(() => {
    graph = each("2 from -9 to 9", "x from -9 to 9", "-0.3x from -9 to 9", "20x from -0.4 to 0.4")
    solid = standard_graph(graph)
    dashed = marked_cells(201, 201, "scale -10 -10 10 10\nstyle dashed\ngraph {graph}\n")
    expect dashed.all(cell => solid.has(cell))

    inner = solid[7..solid.size - 7]  // Each of these rises or is flat, so its cells are in order.
    for (is_dash, length) in [(true, 4), (false, 2)] {
      for piece in pieces(solid.filter(cell => dashed.has(cell) == is_dash)) {
        expect piece.size == length or not piece.any(cell => inner.has(cell))
      }
    }
  })
}

test "a flat curve's dashes are even, though its exponent is only whole once its x's cancel" {
  with_server(() => {
    solid = standard_graph("x^(2-x+x)/40")
    dashed = marked_cells(201, 201, "scale -10 -10 10 10\nstyle dashed\ngraph x^(2-x+x)/40\n")
    expect solid == standard_graph("x^2/40")
    expect dashed == solid.filter(cell => cell.x % 6 < 4)
  })
}

test "a dashed curve has many pieces, and only cells of the solid one" {
  with_server(() => {
    (shape, fewest) = each(("graph x^2-4 from -3.5 to 3.5", 25), ("arc 0 0 8 0 360", 45))
    solid = Set.of(marked_cells(201, 201, "scale -10 -10 10 10\n{shape}\n"))
    dashed = marked_cells(201, 201, "scale -10 -10 10 10\nstyle dashed\n{shape}\n")
    expect pieces(dashed).size >= fewest
    expect dashed.all(cell => solid.has(cell)) and 100 * dashed.size >= 40 * solid.size
  })
}

test "labels and arcs of radius 0 are always solid" {
  with_server(() => {
    var shapes = List.filled_by(6, n => "arc {n} {n} 0 0 360")
    shapes.push("label 1 4 2 y<x")
    for shape in shapes {
      solid = marked_cells(40, 20, "{shape}\n")
      expect not solid.is_empty() and marked_cells(40, 20, "style dashed\n{shape}\n") == solid
    }
  })
}

test "each sheet starts solid, and only `style` changes that" {
  with_server(() => {
    expect send("ann", "style dashed\n").starts_with("error no_sheet ")
    _ = open("ann", 500, 500)
    expect_ok("ann", "style dashed\n")
    for mistake in ["style", "style dotted", "style solid 2"] {
      expect send("ann", "{mistake}\n").starts_with("error bad_arguments ")
    }

    expect_ok("ann", "line 0 0 6 0\nscale -10 -1 10 1\n")
    reply = write_bytes_until("ann", "graph sin(4x) from -10 to 10\n", 1m, so_far => {
      so_far.bytes().contains("\n")
    })

    expect reply.bytes().starts_with("error too_detailed ")
    expect cells_of(plot("ann", ""), 500) == [xy(0, 0), xy(1, 0), xy(2, 0), xy(3, 0), xy(6, 0)]
    expect marked_cells(7, 1, "line 0 0 6 0\n").size == 7
  })
}
