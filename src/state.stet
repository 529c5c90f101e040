// The sheets that all connections share, each in a plotter of its own. A change runs on a draft, so
// if it fails or panics, the state stays as it was and the other connections carry on.
import shared_state { SharedState, Table, Visitor }
import tasks
import ./geometry { Cell }
import ./paper { Paper, SideLength }
import ./plotter { Plotter, Progress, top_color }
import ./refusal { Refusal }
import ./stroke { Stroke }

const max_sheets = 2_000
const max_sheets_per_source = 1_000  // A whole school may share one address.
const time_kept = 1h  // after a sheet is ended. A full buffer only takes minutes to draw.

// In bytes. The largest graph takes half a megabyte. This is enough for a full buffer of those, two
// that are still wet, and the tracing of the next.
const room_for_strokes = 13 << 20

// How many times faster than the clock the plotters run.
pub type Speed = Int where 1 <= it <= 1000

pub shared port Shared = SharedState<State>

type Sheet {
  plotter: Plotter,
  source: u64,  // stands for the address that opened it
  opened_at: MonotonicTime,
  ended_at: MonotonicTime? = none,  // when it stopped taking strokes
  is_cut_short: Bool = false,       // whether it ended without a `finish`
}

fn Sheet.is_finished(self) -> Bool { @ended_at is not none and @plotter.is_done() }

// Returns how many more bytes the sheet could come to need.
fn Sheet.room_to_grow(self) -> Int {
  if @ended_at is none { room_for_strokes - @plotter.stroke_memory() } else { 0 }
}

// Returns about how many bytes the sheet takes, or has set aside.
fn Sheet.room_held(self) -> Int {
  @plotter.paper.memory() + @plotter.stroke_memory() + @room_to_grow()
}

pub type State { speed: Speed, sheets: Table<Text, Sheet> = Table() }
  // Only drawing adds to a sheet, and an ended sheet stays ended.
  claim every method except [draw, open, discard_old_sheets, sheet, visit_tables] {
    every id: Text {
      identical(@strokes_of(id), (old self).strokes_of(id))
        and (@has_ended(id) or not (old self).has_ended(id))
    }
  }

  // There are only two ways for a sheet to end, and nothing else adds or removes a mark.
  claim every method except [end, cut_short, discard_old_sheets, sheet, visit_tables] {
    every id: Text {
      @has_ended(id) == (old self).has_ended(id)
        and @is_cut_short(id) == (old self).is_cut_short(id)
    }
  }

// The strokes that a sheet has accepted, in order, or none if there's no such sheet.
spec fn State.strokes_of(self, id: Str) -> [Stroke]? { (try @sheets.get(id)).plotter.all_accepted }

spec fn State.is_open(self, id: Str) -> Bool {
  @sheets.get(id) is some(sheet) and sheet.ended_at is none
}

spec fn State.has_ended(self, id: Str) -> Bool {
  @sheets.get(id) is some(sheet) and sheet.ended_at is not none
}

spec fn State.is_cut_short(self, id: Str) -> Bool {
  @sheets.get(id) is some(sheet) and sheet.is_cut_short
}

// Whether the sheet has ended, and all of its strokes are drawn and dry.
spec fn State.has_finished(self, id: Str) -> Bool {
  @sheets.get(id) is some(sheet) and sheet.ended_at is not none and sheet.plotter.is_done()
}

// Whether the sheet's plotter has run for as long as it should have by this time.
spec fn State.has_caught_up(self, id: Str, now: MonotonicTime) -> Bool {
  @sheets.get(id) is some(sheet) and sheet.plotter.now == (now - sheet.opened_at) * @speed
}

// Whether all the sheets but this one are as they were.
spec fn State.differs_only_in(self, id: Str, before: State) -> Bool {
  every other: Text {
    other == id or identical(@sheets.get(other), before.sheets.get(other))
  }
}

fn State.visit_tables(edit self, edit visitor: Visitor) { @sheets.visit(edit visitor) }

pub fn new(speed: Speed) -> SharedState<State> {
  shared_state.new(State { speed }, State.visit_tables)
}

// Either the request is done, or it's worth making again after this long.
pub type Attempt = done | wait(Duration)

pub data Status { progress: Progress, is_finished: Bool, is_cut_short: Bool }

// Returns how many bytes have to be free for this address to open a sheet. That's what the new
// sheet and the other open ones could still need. An address that already has sheets also has to
// leave half as much as it has, and room for someone else's. So one address gets about two thirds
// of the memory at most, and can't shut the others out.
pub fn State.room_to_open(self, source: u64) -> Int {
  var room = room_for_strokes, held = 0
  @sheets.each((_, sheet) => {
    room += sheet.room_to_grow()
    if sheet.source == source { held += sheet.room_held() }
  })

  if held == 0 { room } else { room + held / 2 + room_for_strokes }
}

pub fn State.open(
  edit self,
  id: Str,
  width: SideLength,
  height: SideLength,
  source: u64,
  now: MonotonicTime,
) {
  require not @sheets.has(id)
  claim @differs_only_in(id, old self)
  claim if succeeds { @is_open(id) and @strokes_of(id)?.size == 0 } else { not @sheets.has(id) }

  held = @sheets.count((_, sheet) => sheet.source == source)
  if @sheets.size() >= max_sheets or held >= max_sheets_per_source { fail Refusal.too_many_sheets }
  @sheets.put(id, Sheet { plotter: Plotter.new(width, height), source, opened_at: now })
}

pub fn State.discard_old_sheets(edit self, now: MonotonicTime) {
  // No sheet is lost or changed while it's open, or for an hour after that.
  claim every id: Text {
    identical(@sheets.get(id), (old self).sheets.get(id))
      or (not @sheets.has(id)
        and (old self).sheets.get(id)?.ended_at is some(ended_at)
        and now - ended_at >= 1h)
  }

  for id in @sheets.keys() {
    if @sheets.at(id).ended_at is some(ended_at) and now - ended_at >= time_kept {
      @sheets.remove(id)
    }
  }
}

// Finds a sheet, and lets its plotter catch up with the clock.
fn State.sheet(edit self, id: Str, now: MonotonicTime) -> edit Sheet fails Refusal {
  speed = @speed
  edit sheet = @sheets.get_to_edit(id) else fail Refusal.no_such_sheet
  sheet.plotter.advance((now - sheet.opened_at) * speed)
  sheet
}

pub fn State.draw(edit self, id: Str, stroke: Stroke, now: MonotonicTime) -> Attempt {
  claim @differs_only_in(id, old self)
  claim succeeds == (old self).is_open(id) and @is_open(id) == (old self).is_open(id)

  // The stroke is added once if the answer is :done, and otherwise not at all.
  claim if (old self).strokes_of(id) is some(before) {
    @strokes_of(id) is some(after)
      and identical(after, if succeeds and result is :done { before + [stroke] } else { before })
  }

  // A client only has to wait if the buffer is full.
  claim if succeeds and result is :wait(_) {
    @has_caught_up(id, now) and @sheets.at(id).plotter.buffered() == 16
  }

  speed = @speed
  edit sheet = @sheet(id, now)
  if sheet.ended_at is not none { fail Refusal.no_sheet }
  if sheet.plotter.accept(stroke) { :done } else { wait_for_next_step(sheet.plotter, speed) }
}

// Says that the client has sent all of its strokes. Those in the buffer are still drawn.
pub fn State.end(edit self, id: Str, now: MonotonicTime) {
  claim @differs_only_in(id, old self) and @sheets.get(id)?.ended_at == now
  claim @is_cut_short(id) == (old self).is_cut_short(id)

  @sheets.at_to_edit(id).ended_at = now
}

// Ends and marks a sheet whose client didn't end it. One that has already ended stays as it is.
pub fn State.cut_short(edit self, id: Str, now: MonotonicTime) {
  claim @differs_only_in(id, old self)
  claim if (old self).is_open(id) {
    @is_cut_short(id) and @sheets.get(id)?.ended_at == now
  } else {
    identical(@sheets.get(id), (old self).sheets.get(id))
  }

  edit sheet = @sheets.at_to_edit(id)
  if sheet.ended_at is not none { return }
  sheet.ended_at = now
  sheet.is_cut_short = true
}

pub fn State.check_finished(edit self, id: Str, now: MonotonicTime) -> Attempt {
  claim @differs_only_in(id, old self) and succeeds == @has_caught_up(id, now)
  claim (succeeds and result is :done) == @has_finished(id)

  speed = @speed
  edit sheet = @sheet(id, now)
  if sheet.is_finished() { :done } else { wait_for_next_step(sheet.plotter, speed) }
}

// The extra microsecond makes up for rounding down.
fn wait_for_next_step(machine: Plotter, speed: Speed) -> Attempt {
  :wait(machine.time_to_next_step() / speed + 1us)
}

pub fn State.status(edit self, id: Str, now: MonotonicTime) -> Status {
  claim @differs_only_in(id, old self) and succeeds == @has_caught_up(id, now)
  claim if succeeds {
    result.is_finished == @has_finished(id)
      and result.is_cut_short == @is_cut_short(id)
      and result.progress == @sheets.at(id).plotter.progress()
  }

  edit sheet = @sheet(id, now)
  Status {
    progress: sheet.plotter.progress(),
    is_finished: sheet.is_finished(),
    is_cut_short: sheet.is_cut_short,
  }
}

pub fn State.finished_paper(edit self, id: Str, now: MonotonicTime) -> Frozen<Paper> {
  claim @differs_only_in(id, old self) and @sheets.has(id) == @has_caught_up(id, now)

  // Only a finished sheet is given out, and it shows the last stroke that was sent through each
  // cell.
  claim succeeds == @has_finished(id)
  claim if succeeds {
    (old self).strokes_of(id) is some(strokes)
      and every cell: Cell { result.color_at(cell) == top_color(strokes, cell) }
  }

  edit sheet = @sheet(id, now)
  if not sheet.is_finished() { fail Refusal.not_finished }
  sheet.plotter.paper
}

// Runs until the server stops. A change panics if memory is nearly gone, and outside an isolated
// task that would end the process, and lose every sheet.
pub fn keep_tidy() {
  while tasks.sleep(1m) is :woke {
    tasks.isolated(() => {
      shared_state.change(Shared, (state, _) => state.discard_old_sheets(Clock.monotonic()))
    }) catch why {
      Log.line("couldn't discard old sheets: {why}")
    }
  }
}
