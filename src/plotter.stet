// The simulated machine. It has no clock of its own: `advance` tells it how long it has been
// switched on, and it catches up. So what it does doesn't depend on how often anyone looks.
import ./geometry { Cell }
import ./paper { Color, Paper, SideLength }
import ./stroke { Stroke, crosses, touches }

pub const buffer_size = 16

const pen_change_time = 1s
const stroke_setup_time = 10ms
const cell_time = 4ms
const drying_time = 3s  // from the end of a stroke

// A stroke that has left the buffer, and when it's drawn.
data Pass { stroke: Stroke, pen_ready: Duration, start: Duration, end: Duration }

fn Pass.dry_at(self) -> Duration { @end + drying_time }

pub type Plotter {
  // It has all of a stroke's ink once that leaves the buffer. It's frozen so that a poll, which
  // works on a draft of the plotter, needn't copy it.
  pub readonly paper: Frozen<Paper>,
  buffer: List<Stroke> = [],  // in the order that they were accepted
  recent: List<Pass> = [],    // all whose ink may be wet, oldest first
  pen: Color? = none,
  pub readonly now: Duration = 0s,
  free_at: Duration = 0s,  // when the next stroke can leave the buffer
  accepted: Size = 0,
  started: Size = 0,
  pen_changes: Size = 0,
  pub readonly all_accepted: ProofOnly<List<Stroke>> = proof_only([]),
  all_passes: ProofOnly<List<Pass>> = proof_only([]),
}
  claim @buffer.size <= buffer_size and @now >= 0s

  // Reordering never changes which color lies on top.
  claim every cell: Cell {
    (top_color(@buffer, cell) else @paper.color_at(cell)) == top_color(@all_accepted, cell)
  }

  // Any two strokes that cross are drawn in the order that they were accepted.
  claim keeps_crossings(@all_accepted, @all_passes.map(pass => pass.stroke) + @buffer)

  // The paper shows the passes, and nothing else.
  claim every cell: Cell {
    @paper.color_at(cell) == top_color(@all_passes.map(pass => pass.stroke), cell)
  }

  // Each stroke that was accepted is either in the buffer or has had one pass.
  claim is_permutation(@all_accepted, @all_passes.map(pass => pass.stroke) + @buffer)
  claim @accepted == @all_accepted.size and @started == @all_passes.size

  // No stroke is drawn on or beside another color's wet ink.
  claim every later in 0..@all_passes.size {
    every earlier in 0..later { is_clean(@all_passes[earlier], @all_passes[later]) }
  }

  // A pass takes 10 ms, and 4 ms for each of its cells.
  claim every pass in @all_passes {
    pass.pen_ready <= pass.start and pass.end == pass.start + 10ms + 4ms * pass.stroke.cells.size
  }

  // No wet ink is forgotten, and none is made up.
  claim every pass in @all_passes {
    pass.end <= @free_at
      and (pass.end + 3s <= @now or any kept in @recent { identical(kept, pass) })
  }

  claim every kept in @recent {
    any pass in @all_passes { identical(kept, pass) }
  }

  claim identical(@recent.last(), @all_passes.last())

  // Only the latest pass can be unfinished, and the pen is only busy while it is.
  claim every i in 0..@all_passes.size - 1 { @all_passes[i].end <= @now }
  claim @free_at == @now or (@free_at > @now and @all_passes.last()?.end == @free_at)

// The color that a cell would get if the strokes were drawn in this order.
pub spec fn top_color(strokes: [Stroke], cell: Cell) -> Color? {
  last = try strokes.last()
  if last.cells.has(cell) { last.pen } else { top_color(strokes[..strokes.size - 1], cell) }
}

// Whether any two strokes that cross come in the same order in both lists. A stroke may have been
// sent several times, so this compares all of their copies.
spec fn keeps_crossings(sent: [Stroke], reordered: [Stroke]) -> Bool {
  every a: Stroke {
    every b: Stroke {
      if crosses(a, b) { identical(copies_of(a, b, sent), copies_of(a, b, reordered)) }
    }
  }
}

spec fn copies_of(a: Stroke, b: Stroke, strokes: [Stroke]) -> [Stroke] {
  strokes.filter(stroke => identical(stroke, a) or identical(stroke, b))
}

spec fn is_clean(earlier: Pass, later: Pass) -> Bool {
  later.start >= earlier.end + if can_smear(later.stroke, earlier.stroke) { 3s } else { 0s }
}

spec fn can_smear(later: Stroke, earlier: Stroke) -> Bool {
  later.pen != earlier.pen and touches(later, earlier)
}

// Whether the only change is that there are more passes, none of which starts before that time.
spec fn is_continued(before: [Pass], after: [Pass], time: Duration) -> Bool {
  before.size <= after.size
    and identical(after[..before.size], before)
    and every i in before.size..after.size { after[i].start >= time }
}

spec fn is_wet(pass: Pass, cell: Cell, now: Duration) -> Bool {
  pass.start <= now < pass.end + 3s and pass.stroke.cells.has(cell)
}

// Taking a stroke out of the line and drawing it first leaves the same color on top.
proof fn overtaking_is_safe(strokes: [Stroke], at: Int, cell: Cell) {
  require 0 <= at < strokes.size
  require every i in 0..at {
    if strokes[i].cells.has(cell) and strokes[at].cells.has(cell) {
      strokes[i].pen == strokes[at].pen
    }
  }

  claim top_color(strokes, cell)
    == (top_color(strokes[..at] + strokes[at + 1..], cell) else top_color([strokes[at]], cell))

  if at < strokes.size - 1 {
    overtaking_is_safe(strokes[..strokes.size - 1], at, cell)
  } else if at > 0 {
    overtaking_is_safe(strokes[..at - 1] + [strokes[at]], at - 1, cell)
  }
}

// Drawing a stroke first, if it crosses none that it passes, keeps every crossing pair in order.
proof fn overtaking_keeps_order(strokes: [Stroke], at: Int, a: Stroke, b: Stroke) {
  require 0 <= at < strokes.size and crosses(a, b)
  require every i in 0..at { not crosses(strokes[i], strokes[at]) }
  claim identical(
    copies_of(a, b, strokes),
    copies_of(a, b, [strokes[at]]) + copies_of(a, b, strokes[..at] + strokes[at + 1..]),
  )

  prove crosses(b, a)

  // If it's one of the two, it doesn't pass the other, so it only passes copies of itself.
  if not copies_of(a, b, [strokes[at]]).is_empty() {
    prove every passed in copies_of(a, b, strokes[..at]) { identical(passed, strokes[at]) }
  }
}

pub type Activity = changing_pen | waiting_for_ink | drawing | drying | idle

pub data Progress {
  activity: Activity,
  accepted: Int,
  buffered: Int,
  drawn: Int,
  pen_changes: Int,
  wet_cells: Int,
}

pub spec fn Plotter.buffered(self) -> Int { @buffer.size }

pub fn Plotter.new(width: SideLength, height: SideLength) -> Plotter {
  Plotter { paper: Frozen.of(Paper.new(width, height)) }
}

// Returns a low estimate of how many bytes its strokes take. The figures are measured.
pub fn Plotter.stroke_memory(self) -> Int {
  cells = @buffer.sum(stroke => stroke.cells.size) + @recent.sum(pass => pass.stroke.cells.size)
  100 * (@buffer.size + @recent.size) + 40 * cells
}

// Returns false if the buffer is full.
pub fn Plotter.accept(edit self, stroke: Stroke) -> Bool {
  claim result == (old @buffer.size < buffer_size)
  claim if result { @buffer.is_empty() or @free_at > @now }
  claim @now == old @now and is_continued(old @all_passes, @all_passes, @now)
  claim identical(
    @all_accepted,
    if result { old @all_accepted + [stroke] } else { old @all_accepted },
  )

  if @buffer.size >= buffer_size { return false }
  @buffer.push(stroke)
  @accepted += 1
  @all_accepted = proof_only(@all_accepted + [stroke])
  @advance(@now)
  true
}

pub fn Plotter.advance(edit self, now: Duration) {
  require now >= @now
  claim identical(@all_accepted, old @all_accepted)

  // The pen never stands idle while there's a stroke to draw.
  claim @buffer.is_empty() or @free_at > now
  claim @now == now

  // What's been drawn stays as it was, and nothing is drawn in the past.
  claim is_continued(old @all_passes, @all_passes, old @now)
  claim terminates

  while not @buffer.is_empty() and @free_at <= now {
    @now = @free_at
    @start_stroke(@choose_stroke())
  }

  @now = now
  @free_at = max(@free_at, now)
}

// Returns the position in the buffer of the stroke to draw next. The pen is kept for as long as it
// has a stroke that can go first, and is then changed for that of the oldest stroke, which always
// can. Among a pen's strokes, one that needn't wait for wet ink comes first.
fn Plotter.choose_stroke(self) -> Size {
  require not @buffer.is_empty()
  claim result < @buffer.size and can_go_first(@buffer, result)
  claim never panics

  if @soonest_with(@pen) is some(at) { return at }
  @soonest_with(@buffer[0].pen) else panic("the oldest stroke can go first")
}

fn Plotter.soonest_with(self, pen: Color?) -> Size? {
  claim if result is some(at) { at < @buffer.size and can_go_first(@buffer, at) }
  claim if @buffer.first()?.pen == pen and pen is not none { result is not none }

  var soonest: Size? = none, soonest_start = forever
  for at, stroke in @buffer {
    if needs_pen_change(pen, stroke) or not can_go_first(@buffer, at) { continue }
    start = max(@free_at, safe_at(@recent, stroke))
    if start == @free_at { return at }
    if soonest is none or start < soonest_start {
      soonest = at
      soonest_start = start
    }
  }

  soonest
}

// A stroke may overtake older ones, unless it crosses one of another color. On a shared cell that
// would change which color lies on top, and the order counts where they cross between cells too.
fn can_go_first(buffer: [Stroke], at: Size) -> Bool {
  not buffer[..at].any(older => older.clashes_with(buffer[at]))
}

fn Plotter.start_stroke(edit self, at: Size) {
  proved require at < @buffer.size and can_go_first(@buffer, at) and @free_at == @now
  claim @now == old @now
  claim is_continued(old @all_passes, @all_passes, @now)
  claim identical(@all_accepted, old @all_accepted)
  claim @buffer.size == old @buffer.size - 1

  // The stroke only waits for a change of pen, and for ink that it would smear.
  claim @all_passes.last() is some(pass)
    and @pen == (if pass.stroke.cells.is_empty() { old @pen } else { some(pass.stroke.pen) })
    and pass.pen_ready == @now + (if @pen == old @pen { 0s } else { 1s })
    and (pass.start == pass.pen_ready or any earlier in old @all_passes {
      can_smear(pass.stroke, earlier.stroke) and pass.start == earlier.end + 3s
    })

  prove every cell: Cell {
    top_color(@buffer, cell)
      == (top_color(@buffer[..at] + @buffer[at + 1..], cell) else top_color([@buffer[at]], cell))
  } by {
    overtaking_is_safe(@buffer, at, cell)
  }

  prove every a: Stroke {
    every b: Stroke {
      if crosses(a, b) {
        identical(
          copies_of(a, b, @buffer),
          copies_of(a, b, [@buffer[at]]) + copies_of(a, b, @buffer[..at] + @buffer[at + 1..]),
        )
      }
    }
  } by {
    overtaking_keeps_order(@buffer, at, a, b)
  }

  stroke = @buffer.remove(at)
  var pen_ready = @free_at
  if needs_pen_change(@pen, stroke) {
    @pen = stroke.pen
    @pen_changes += 1
    pen_ready += pen_change_time
  }

  start = max(pen_ready, safe_at(@recent, stroke))
  end = start + stroke_setup_time + cell_time * stroke.cells.size
  @paper.edit_value(sheet => sheet.paint(stroke.cells, stroke.pen))
  now = @now
  @recent.retain(earlier => earlier.dry_at() > now)
  pass = Pass { stroke, pen_ready, start, end }
  @all_passes = proof_only(@all_passes + [pass])
  @recent.push(pass)
  @started += 1
  @free_at = end
}

// Returns when the last ink that the stroke would smear is dry.
fn safe_at(recent: [Pass], stroke: Stroke) -> Duration {
  claim every pass in recent {
    if stroke.smears(pass.stroke) { result >= pass.dry_at() }
  }

  claim result == 0s
    or any pass in recent { stroke.smears(pass.stroke) and result == pass.dry_at() }

  var safe = 0s
  for pass in reverse recent {
    if pass.dry_at() > safe and stroke.smears(pass.stroke) { safe = pass.dry_at() }
  }

  safe
}

// A stroke that was clipped away entirely isn't worth a pen change.
fn needs_pen_change(held: Color?, stroke: Stroke) -> Bool {
  held != stroke.pen and not stroke.cells.is_empty()
}

// Returns how long it is until the current stroke ends, or if there's none, until the ink is dry.
pub fn Plotter.time_to_next_step(self) -> Duration {
  if @now < @free_at { return @free_at - @now }
  latest = @recent.last() else return 0s
  max(latest.dry_at() - @now, 0s)
}

// Returns whether every stroke so far has been drawn, and is dry.
pub fn Plotter.is_done(self) -> Bool {
  claim result == (@buffer.is_empty() and every pass in @all_passes { pass.end + 3s <= @now })

  claim if result {
    is_permutation(@all_accepted, @all_passes.map(pass => pass.stroke))
  }

  claim if result {
    every cell: Cell { @paper.color_at(cell) == top_color(@all_accepted, cell) }
  }

  @buffer.is_empty() and @activity() is :idle
}

pub fn Plotter.activity(self) -> Activity {
  latest = @recent.last() else return :idle
  if @now < latest.pen_ready { return :changing_pen }
  if @now < latest.start { return :waiting_for_ink }
  if @now < latest.end { return :drawing }
  if @now < latest.dry_at() { :drying } else { :idle }
}

pub fn Plotter.progress(self) -> Progress {
  claim result.accepted == @all_accepted.size
  claim result.buffered == @all_accepted.size - @all_passes.size
  claim result.drawn == @all_passes.count(pass => pass.end <= @now)
  claim result.wet_cells == @wet_cells().size

  Progress {
    activity: @activity(),
    accepted: @accepted,
    buffered: @buffer.size,
    drawn: if @now < @free_at { @started - 1 } else { @started },
    pen_changes: @pen_changes,
    wet_cells: @wet_cells().size,
  }
}

fn Plotter.wet_cells(self) -> Set<Cell> {
  claim every cell: Cell {
    result.has(cell) == any pass in @all_passes { is_wet(pass, cell, @now) }
  }

  var cells = Set<Cell>()
  for at, pass in @recent {
    invariant every cell: Cell {
      cells.has(cell) == any earlier in @recent[..at] { is_wet(earlier, cell, @now) }
    }

    if pass.start <= @now < pass.dry_at() { cells.add_all(pass.stroke.cells) }
  }

  cells
}
