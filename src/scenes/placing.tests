// Where lines, arcs and labels land, with a window and a scale.
import decimal
import server/scenarios
import /src/helpers { xy }
import /src/main { with_server }
import ./client { marked_cells, open, plot, send }

with scenarios

test "a buffered stroke keeps the window and scale that it was sent with" {
  with_server(() => {
    _ = open("ann", 7, 3)
    expect send("ann", "window 0 0 7 2\n").starts_with("error off_paper ")
    commands = """
      scale -1 -1 1 1
      window 0 0 2 2
      line -5 0 5 0
      line 0 -5 0 5
      window 4 0 6 2
      pen red
      line -5 -5 5 5

      """
    expect plot("ann", commands).ends_with("ok 7 3\n.k....r\nkkk..r.\n.k..r..\n")
  })
}

test "a circle that leaves the window four times comes back in the right places" {
  with_server(() => {
    _ = open("ann", 9, 9)
    expect plot("ann", "window 1 1 7 7\nscale -6 -6 6 6\narc 0 0 8 0 360\n").ends_with("""
      .........
      .kk...kk.
      .k.....k.
      .........
      .........
      .........
      .k.....k.
      .kk...kk.
      .........

      """)
  })
}

test "a label is placed by the scale, and clipped like anything else" {
  with_server(() => {
    _ = open("ann", 7, 4)
    expect send("ann", "label 0 0 1 é\n").starts_with("error unknown_letter ")
    expect plot("ann", "window 0 0 4 2\nscale -4 -1 4 1\npen green\nlabel -2 0 1 L\n")
      .ends_with("ok 7 4\n.......\n.g.....\n.gggg..\n.......\n")
  })
}

test "a backward scale moves a label, but doesn't mirror or stretch it" {
  with_server(() => {
    _ = open("ann", 7, 7)
    expect plot("ann", "scale 12 12 0 0\nlabel 10 12 1 L\n")
      .ends_with("ok 7 7\n{".k.....\n".repeat(6)}.kkkkk.\n")
  })
}

test "a point that's halfway between two cells goes to the right, or up" {
  with_server(() => {
    scale = "scale -10 0 10 1\n"
    expect marked_cells(101, 1, scale + "line 1.5 0 1.5 0\n") == [xy(58, 0)]
    expect marked_cells(101, 1, scale + "line 15e-1 0 15e-1 0\n") == [xy(58, 0)]
    expect marked_cells(46, 46, "scale 0 0 10 10\nline 7 7 7 7\n") == [xy(32, 32)]
    expect marked_cells(60, 1, "window 5 0 50 0\nscale 10 0 0 1\nline 3 0 3 0\n") == [xy(37, 0)]
  })
}

test "a label and an arc of radius 0 are placed as a dot is" {
  with_server(() => {
    expect marked_cells(101, 1, "scale -10 0 10 1\nlabel 1.5 0 1 .\n") == [xy(60, 0)]
    expect marked_cells(101, 1, "scale -10 0 10 1\narc 1.5 0 0 0 360\n") == [xy(58, 0)]
  })
}

test "a point that's just short of a half goes to the left" {
  with_server(() => {
    expect marked_cells(101, 1, "scale -10 0 10 1\nline 1.49999999999999 0 1.49999999999999 0\n")
      == [xy(57, 0)]
  })
}

test "a half rounds into the window on the left, and out of it on the right" {
  with_server(() => {
    expect marked_cells(101, 1, "scale -10 0 10 1\nline -10.1 0 -10.1 0\nline 10.1 0 10.1 0\n")
      == [xy(0, 0)]
  })
}

test "y = x + 1, from a table in steps of 0.1, is a clean diagonal" {
  with_server(() => {
    points = List.filled_by(201, i => "{decimal.text(i - 100, 1)} {decimal.text(i - 90, 1)}")
    lines = List.filled_by(200, i => "line {points[i]} {points[i + 1]}\n").join("")
    expect marked_cells(101, 101, "scale -10 -10 10 10\n{lines}")
      == List.filled_by(96, i => xy(i, i + 5))
  })
}
