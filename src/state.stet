// The sheets that all connections share, each in a plotter of its own. A change runs on a draft, so
// if it fails or panics, the state stays as it was and the other connections carry on.
import shared_state { SharedState, Table, Visitor }
import tasks
import ./paper { Paper, Side }
import ./plotter { Plotter, Progress }
import ./refusal { Refusal }
import ./stroke { Stroke }

const max_sheets = 2_000
const max_sheets_per_source = 1_000  // A whole school may share one address.
const time_kept = 1h  // after a sheet is ended. A full buffer only takes minutes to draw.

// In bytes. That's enough for a full buffer of the largest strokes, and those that are still wet.
const room_for_strokes = 3 << 20

// How many times faster than the clock the plotters run.
pub type Speed = Int where 1 <= it <= 1000

pub shared port Shared = SharedState<State>

type Sheet {
  plotter: Plotter,
  source: u64,  // stands for the address that opened it
  opened_at: MonotonicTime,
  ended_at: MonotonicTime? = none,  // when its client said that no more strokes are coming
}

fn Sheet.is_finished(self) -> Bool { @ended_at is not none and @plotter.is_done() }

pub type State { speed: Speed, sheets: Table<Text, Sheet> = Table() }

fn State.visit_tables(edit self, edit visitor: Visitor) { @sheets.visit(edit visitor) }

pub fn new(speed: Speed) -> SharedState<State> {
  shared_state.new(State { speed }, State.visit_tables)
}

// Either the request is done, or it's worth making again after this long.
pub type Attempt = done | wait(Duration)

pub data Status { progress: Progress, is_finished: Bool }

// Returns how many bytes the open sheets could still need, if there were one more.
pub fn State.room_to_open(self) -> Int {
  (@sheets.count((_, sheet) => sheet.ended_at is none) + 1) * room_for_strokes
}

pub fn State.open(edit self, id: Str, width: Side, height: Side, source: u64, now: MonotonicTime) {
  held = @sheets.count((_, sheet) => sheet.source == source)
  if @sheets.size() >= max_sheets or held >= max_sheets_per_source { fail Refusal.too_many_sheets }
  @sheets.put(id, Sheet { plotter: Plotter.new(width, height), source, opened_at: now })
}

pub fn State.discard_old_sheets(edit self, now: MonotonicTime) {
  @sheets.retain(
    (_, sheet) => not (sheet.ended_at is some(ended_at) and now - ended_at >= time_kept)
  )
}

// Finds a sheet, and lets its plotter catch up with the clock.
fn State.sheet(edit self, id: Str, now: MonotonicTime) -> edit Sheet fails Refusal {
  speed = @speed
  edit sheet = @sheets.get_to_edit(id) else fail Refusal.no_such_sheet
  sheet.plotter.advance((now - sheet.opened_at) * speed)
  sheet
}

pub fn State.draw(edit self, id: Str, stroke: Stroke, now: MonotonicTime) -> Attempt {
  speed = @speed
  edit sheet = @sheet(id, now)
  if sheet.plotter.accept(stroke) { :done } else { wait_for_next_step(sheet.plotter, speed) }
}

// Says that no more strokes are coming. Those in the buffer are still drawn.
pub fn State.end(edit self, id: Str, now: MonotonicTime) { @sheets.at_to_edit(id).ended_at = now }

pub fn State.check_finished(edit self, id: Str, now: MonotonicTime) -> Attempt {
  speed = @speed
  edit sheet = @sheet(id, now)
  if sheet.is_finished() { :done } else { wait_for_next_step(sheet.plotter, speed) }
}

// The extra microsecond makes up for rounding down.
fn wait_for_next_step(machine: Plotter, speed: Speed) -> Attempt {
  :wait(machine.time_to_next_step() / speed + 1us)
}

pub fn State.status(edit self, id: Str, now: MonotonicTime) -> Status {
  edit sheet = @sheet(id, now)
  Status { progress: sheet.plotter.progress(), is_finished: sheet.is_finished() }
}

pub fn State.finished_paper(edit self, id: Str, now: MonotonicTime) -> Frozen<Paper> {
  edit sheet = @sheet(id, now)
  if not sheet.is_finished() { fail Refusal.not_finished }
  sheet.plotter.paper
}

// Runs until the server stops. A change panics if memory is nearly gone, and outside an isolated
// task that would end the process, and lose every sheet.
pub fn keep_tidy() {
  while tasks.sleep(1m) is :woke {
    tasks.isolated(() => {
      shared_state.change(Shared, (state, _) => state.discard_old_sheets(Clock.monotonic()))
    }) catch why {
      Log.line("couldn't discard old sheets: {why}")
    }
  }
}
