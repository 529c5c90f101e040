// The simulated machine. It has no clock of its own: `advance` tells it how long it has been
// switched on, and it catches up. So what it does doesn't depend on how often anyone looks.
import ./geometry { Cell }
import ./paper { Color, Paper }
import ./stroke { Stroke }

pub const buffer_size = 16

const pen_change_time = 1s
const stroke_setup_time = 10ms
const cell_time = 4ms
const drying_time = 3s  // from the end of a stroke

// A stroke that has left the buffer, and when it's drawn.
data Pass { stroke: Stroke, pen_ready: Duration, start: Duration, end: Duration }

fn Pass.dry_at(self) -> Duration { @end + drying_time }

pub type Plotter {
  // It has all of a stroke's ink once that leaves the buffer. It's frozen so that a poll, which
  // works on a draft of the plotter, needn't copy it.
  pub readonly paper: Frozen<Paper>,
  buffer: List<Stroke> = [],  // in the order that they were accepted
  recent: List<Pass> = [],    // all whose ink may be wet, oldest first
  pen: Color? = none,
  pub readonly now: Duration = 0s,
  free_at: Duration = 0s,  // when the next stroke can leave the buffer
  accepted: Size = 0,
  started: Size = 0,
  pen_changes: Size = 0,
}

pub type Activity = changing_pen | waiting_for_ink | drawing | drying | idle

pub data Progress {
  activity: Activity,
  accepted: Int,
  buffered: Int,
  drawn: Int,
  pen_changes: Int,
  wet_cells: Int,
}

pub fn Plotter.new(take paper: Paper) -> Plotter { Plotter { paper: Frozen.of(paper) } }

// Returns false if the buffer is full.
pub fn Plotter.accept(edit self, stroke: Stroke) -> Bool {
  if @buffer.size >= buffer_size { return false }
  @buffer.push(stroke)
  @accepted += 1
  @advance(@now)
  true
}

pub fn Plotter.advance(edit self, now: Duration) {
  require now >= @now

  while not @buffer.is_empty() and @free_at <= now { @start_stroke(@choose_stroke()) }

  @now = now
  @free_at = max(@free_at, now)
}

// Returns the position in the buffer of the stroke to draw next. The pen is kept for as long as it
// has a stroke that can go first, and is then changed for that of the oldest stroke, which always
// can. Among a pen's strokes, one that needn't wait for wet ink comes first.
fn Plotter.choose_stroke(self) -> Size {
  if @soonest_with(@pen) is some(at) { return at }
  @soonest_with(@buffer[0].pen) else panic("the oldest stroke can go first")
}

fn Plotter.soonest_with(self, pen: Color?) -> Size? {
  var soonest: Size? = none, soonest_start = forever
  for at, stroke in @buffer {
    if needs_pen_change(pen, stroke) or not can_go_first(@buffer, at) { continue }
    start = max(@free_at, safe_at(@recent, stroke))
    if start == @free_at { return at }
    if soonest is none or start < soonest_start {
      soonest = at
      soonest_start = start
    }
  }

  soonest
}

// A stroke may overtake older ones, unless that would change which color lies on top.
fn can_go_first(buffer: [Stroke], at: Size) -> Bool {
  not buffer[..at].any(older => older.clashes_with(buffer[at]))
}

fn Plotter.start_stroke(edit self, at: Size) {
  stroke = @buffer.remove(at)
  var pen_ready = @free_at
  if needs_pen_change(@pen, stroke) {
    @pen = stroke.pen
    @pen_changes += 1
    pen_ready += pen_change_time
  }

  start = max(pen_ready, safe_at(@recent, stroke))
  end = start + stroke_setup_time + cell_time * stroke.cells.size
  @paper.edit_value(sheet => sheet.paint(stroke.cells, stroke.pen))
  free_at = @free_at
  @recent.retain(pass => pass.dry_at() > free_at)
  @recent.push(Pass { stroke, pen_ready, start, end })
  @started += 1
  @free_at = end
}

// Returns when the last ink that the stroke would smear is dry.
fn safe_at(recent: [Pass], stroke: Stroke) -> Duration {
  recent.last_where(pass => stroke.smears(pass.stroke))?.dry_at() else 0s
}

// A stroke that was clipped away entirely isn't worth a pen change.
fn needs_pen_change(held: Color?, stroke: Stroke) -> Bool {
  held != stroke.pen and not stroke.cells.is_empty()
}

// Returns how long it is until the current stroke ends, or if there's none, until the ink is dry.
pub fn Plotter.time_to_next_step(self) -> Duration {
  if @now < @free_at { return @free_at - @now }
  latest = @recent.last() else return 0s
  max(latest.dry_at() - @now, 0s)
}

pub fn Plotter.activity(self) -> Activity {
  latest = @recent.last() else return :idle
  if @now < latest.pen_ready { return :changing_pen }
  if @now < latest.start { return :waiting_for_ink }
  if @now < latest.end { return :drawing }
  if @now < latest.dry_at() { :drying } else { :idle }
}

pub fn Plotter.progress(self) -> Progress {
  Progress {
    activity: @activity(),
    accepted: @accepted,
    buffered: @buffer.size,
    drawn: if @now < @free_at { @started - 1 } else { @started },
    pen_changes: @pen_changes,
    wet_cells: @wet_cells().size,
  }
}

fn Plotter.wet_cells(self) -> Set<Cell> {
  var cells = Set<Cell>()
  for pass in @recent {
    if pass.start <= @now < pass.dry_at() { cells.add_all(pass.stroke.cells) }
  }

  cells
}
