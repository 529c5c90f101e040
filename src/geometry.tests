import ./helpers { picture, window_of }

type Near = Int where -12 <= it <= 12

const everywhere = Window { left: -reach, bottom: -reach, right: reach, top: reach }

fn segment(x0: Int, y0: Int, x1: Int, y1: Int) -> Segment {
  Segment { from: Cell { x: x0, y: y0 }, to: Cell { x: x1, y: y1 } }
}

test "shallow lines, steep lines and dots" {
  window = window_of(7, 4)
  cells = clip([segment(0, 0, 3, 1), segment(6, 3, 5, 0), segment(1, 3, 1, 3)], window)
  expect picture(cells, window) == [
    ".#....#",
    "......#",
    "..##.#.",
    "##...#.",
  ]
}

test "a line is unbroken from end to end, whichever way it runs" (
  x0: Near,
  y0: Near,
  x1: Near,
  y1: Near,
) {
  cells = clip([segment(x0, y0, x1, y1)], everywhere)
  expect cells == clip([segment(x1, y1, x0, y0)], everywhere)
  expect cells.has(Cell { x: x0, y: y0 }) and cells.has(Cell { x: x1, y: y1 })

  path = cells.keys()
  expect path.size == max((x1 - x0).abs(), (y1 - y0).abs()) + 1
  for i in 1..path.size {
    expect (path[i].x - path[i - 1].x).abs() <= 1 and (path[i].y - path[i - 1].y).abs() <= 1
  }
}

test "clipping only leaves out what's outside the window" (x0: Near, y0: Near, x1: Near, y1: Near) {
  window = Window { left: -3, bottom: -2, right: 5, top: 4 }
  line = [segment(x0, y0, x1, y1)]
  expect clip(line, window) == clip(line, everywhere).filter(cell => window.has(cell))
}

test "the longest lines are exact" {
  window = window_of(3, 3)
  rising = clip([segment(-reach, -reach, reach, reach)], window)
  expect picture(rising, window) == ["..#", ".#.", "#.."]

  // This crosses y = 0.5 exactly at x = 0.
  gentle = clip([segment(-reach, 1, reach, 0)], window)
  expect picture(gentle, window) == ["...", "#..", ".##"]

  corner = Window { left: reach, bottom: reach, right: reach, top: reach }
  expect clip([segment(-reach, -reach, reach, reach)], corner).size == 1
}
