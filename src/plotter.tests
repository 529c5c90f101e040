import ./geometry { Cell, Segment }
import ./helpers { window_of }

const side = 8

fn new_plotter() -> Plotter { Plotter.new(side, side) }

fn line(pen: Color, x0: Int, y0: Int, x1: Int, y1: Int) -> Stroke {
  segment = Segment { from: Cell { x: x0, y: y0 }, to: Cell { x: x1, y: y1 } }
  Stroke.new(pen, geometry.clip([segment], window_of(side, side)))
}

fn row(pen: Color, y: Int) -> Stroke { line(pen, 0, y, side - 1, y) }

test "a stroke takes a pen change, and then time for each cell" {
  var plotter = new_plotter()
  expect plotter.activity() == :idle
  plotter.advance(5s)
  expect plotter.accept(row(:red, 0))

  plotter.advance(5999ms)
  expect plotter.activity() == :changing_pen
  plotter.advance(6041ms)
  expect plotter.activity() == :drawing and plotter.progress().drawn == 0
  plotter.advance(6042ms)
  expect plotter.progress().drawn == 1 and plotter.progress().pen_changes == 1
  expect plotter.paper.grid().ends_with("........\nrrrrrrrr\n")
}

test "a full buffer refuses strokes until one has been drawn" {
  var plotter = new_plotter()
  for _ in 0..=buffer_size { expect plotter.accept(row(:red, 0)) }  // The first is being drawn.

  expect not plotter.accept(row(:blue, 1))
  expect plotter.progress().accepted == 17 and plotter.progress().buffered == 16

  plotter.advance(plotter.time_to_next_step())
  expect plotter.accept(row(:blue, 1))
  expect not plotter.accept(row(:blue, 2))
}

test "a stroke that's clipped away is counted, and needs no pen" {
  var plotter = new_plotter()
  expect plotter.accept(row(:red, 99))
  plotter.advance(10ms)
  expect plotter.progress().drawn == 1 and plotter.progress().pen_changes == 0
}

// Returns when the second stroke starts, if both are sent at once.
fn second_start(first: Stroke, second: Stroke) -> Duration {
  var plotter = new_plotter()
  expect plotter.accept(first) and plotter.accept(second)
  plotter.advance(1m)
  plotter.recent[plotter.recent.size - 1].start
}

// The first stroke ends at 1042ms, the pen is changed by 2042ms, and the ink is dry at 4042ms.
test "only another color's wet ink, on or beside the stroke, holds it up" {
  expect second_start(row(:red, 0), row(:red, 0)) == 1042ms
  expect second_start(row(:red, 0), row(:blue, 2)) == 2042ms
  expect second_start(row(:red, 0), row(:blue, each(0, 1))) == 4042ms

  // These cross, though they share no cell.
  expect second_start(line(:red, 0, 0, 7, 7), line(:blue, 0, 7, 7, 0)) == 4042ms
}

test "ink is still wet after other strokes have been drawn" {
  var plotter = new_plotter()
  for stroke in [row(:red, 0), row(:blue, 7), row(:blue, 7), row(:blue, 0)] {
    expect plotter.accept(stroke)
  }

  plotter.advance(4041ms)
  expect plotter.activity() == :waiting_for_ink and plotter.progress().wet_cells == 16
  plotter.advance(4042ms)
  expect plotter.activity() == :drawing
}

// Sends the strokes at once, and returns the order that they're drawn in, by their positions.
fn drawing_order(strokes: [Stroke]) -> List<Int> {
  var plotter = new_plotter(), order = List<Int>()
  for stroke in strokes { expect plotter.accept(stroke) }

  for _ in strokes {
    latest = plotter.recent[plotter.recent.size - 1]
    order.push(strokes.find(latest.stroke) else panic("that stroke wasn't sent"))
    plotter.advance(latest.end)
  }

  order
}

test "strokes are grouped by pen" {
  expect drawing_order([row(:red, 0), row(:blue, 2), row(:green, 3), row(:red, 4), row(:blue, 6)])
    == [0, 3, 1, 4, 2]
}

test "a stroke doesn't overtake one of another color that it crosses" {
  column = line(:blue, 3, 0, 3, 4)
  expect drawing_order([row(:red, 0), column, row(:red, 4), row(:red, 5)]) == [0, 3, 1, 2]
}

// Each bit stands for a cell of the paper's corner, in rows of this width.
fn dots(pen: Color, bits: Int, width: Int) -> Stroke {
  var cells = Set<Cell>()
  for i in 0..6 {
    if ((bits >> i) & 1) == 1 { cells.add(Cell { x: i % width, y: i / width }) }
  }

  Stroke.new(pen, cells)
}

// Looks at every block of two cells by two, with no regard for speed.
fn plainly_cross(a: Stroke, b: Stroke) -> Bool {
  for x in 0..side {
    for y in 0..side {
      if a.cells.has(Cell { x, y }) and b.cells.has(Cell { x, y }) { return true }

      rising = Set.of([Cell { x, y }, Cell { x: x + 1, y: y + 1 }])
      falling = Set.of([Cell { x, y: y + 1 }, Cell { x: x + 1, y }])
      if a.cells.has_all(rising) and b.cells.has_all(falling) { return true }
      if a.cells.has_all(falling) and b.cells.has_all(rising) { return true }
    }
  }

  false
}

test "of any two small shapes, the one whose pen is in hand goes first unless they cross" {
  width = each(2, 3)
  for older in 1..64 {
    for newer in 1..64 {
      (blue, red) = (dots(:blue, older, width), dots(:red, newer, width))
      expect drawing_order([row(:red, 7), blue, red])
        == if plainly_cross(blue, red) { [0, 1, 2] } else { [0, 2, 1] }
    }
  }
}

test "a pen draws elsewhere while the ink dries" {
  expect drawing_order([row(:red, 0), row(:blue, 1), row(:blue, 5)]) == [0, 2, 1]
}

// The paper is small and there are three pens, so that strokes often cross. Some run off the edge.
type Spot = Int where -2 <= it <= 9
type Pen = red | green | blue
type Step = draw(pen: Pen, x0: Spot, y0: Spot, x1: Spot, y1: Spot) | wait(tenths: Tenths)

type Tenths = Int where 0 <= it <= 40

// Runs the steps as a client would, pausing while the buffer is full, and returns what was sent.
// `look` is called whenever time has passed.
fn play(edit plotter: Plotter, steps: [Step], tick: Duration, look: fn(Plotter)) -> List<Stroke> {
  var sent = List<Stroke>()
  for step in steps {
    match step {
      :draw(pen, x0, y0, x1, y1) => {
        stroke = line(Color.from_name(pen.name) else panic("a pen is a color"), x0, y0, x1, y1)
        while not plotter.accept(stroke) {
          pass_time(edit plotter, plotter.time_to_next_step(), tick, look)
        }

        look(plotter)
        sent.push(stroke)
      }
      :wait(tenths) => pass_time(edit plotter, 100ms * tenths, tick, look)
    }
  }

  while plotter.activity() != :idle {
    pass_time(edit plotter, plotter.time_to_next_step(), tick, look)
  }

  sent
}

fn pass_time(edit plotter: Plotter, time: Duration, tick: Duration, look: fn(Plotter)) {
  until = plotter.now + time
  while plotter.now < until {
    plotter.advance(min(plotter.now + tick, until))
    look(plotter)
  }
}

// The sheet that a plotter with no buffer would draw.
fn drawn_in_order(strokes: [Stroke]) -> Text {
  var grid = ""
  for y in reverse 0..side {
    for x in 0..side {
      grid.add(strokes.last_where(stroke => stroke.cells.has(Cell { x, y }))?.pen.letter else ".")
    }

    grid.add("\n")
  }

  grid
}

test "the sheet is as if the strokes were drawn in order" (steps: List<Step>) {
  var plotter = new_plotter()
  sent = play(edit plotter, steps + steps + steps, 1h, _ => {})
  expect plotter.paper.grid() == drawn_in_order(sent)
  expect plotter.progress().accepted == sent.size and plotter.progress().drawn == sent.size
}

test "looking often changes nothing" (steps: List<Step>) {
  var watched = new_plotter(), left_alone = new_plotter()
  _ = play(edit watched, steps, 130ms, _ => {})
  _ = play(edit left_alone, steps, 1h, _ => {})
  expect watched.progress() == left_alone.progress() and watched.now == left_alone.now
}

// Returns what was sent, and what was drawn. A pass stays in `recent` while its ink is wet, so a
// look each second misses none.
fn passes_of(steps: [Step]) -> (List<Stroke>, List<Pass>) {
  var plotter = new_plotter(), passes = List<Pass>()
  sent = play(edit plotter, steps, 1s, seen => {
    for pass in seen.recent {
      if passes.all(earlier => earlier.start < pass.start) { passes.push(pass) }
    }
  })

  (sent, passes)
}

test "each stroke is drawn once, and never on or beside another color's wet ink" (
  steps: List<Step>,
) {
  (sent, passes) = passes_of(steps + steps)
  expect passes.size == sent.size
  for stroke in sent {
    expect passes.count(pass => pass.stroke == stroke) == sent.count(other => other == stroke)
  }

  for i, later in passes {
    for earlier in passes[..i] {
      expect later.start >= earlier.end
      if later.stroke.pen == earlier.stroke.pen or later.start >= earlier.end + 3s { continue }
      for a in earlier.stroke.cells {
        expect later.stroke.cells.all(b => (a.x - b.x).abs() > 1 or (a.y - b.y).abs() > 1)
      }
    }
  }
}

test "reordering never takes more pen changes than drawing in order" (steps: List<Step>) {
  var plotter = new_plotter()
  sent = play(edit plotter, steps + steps + steps, 1h, _ => {})
  var pens = sent.filter(stroke => not stroke.cells.is_empty()).map(stroke => stroke.pen)
  pens.dedup()
  expect plotter.progress().pen_changes <= pens.size
}
