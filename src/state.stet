// The sheets that all connections share. A change runs on a draft, so if it fails or panics, the
// state stays as it was and the other connections carry on.
import shared_state { SharedState, Table, Visitor }
import ./paper { Paper }
import ./refusal { Refusal }

const max_sheets = 2_000

pub shared port Shared = SharedState<State>

pub type State { sheets: Table<Text, Paper> = Table() }

fn State.visit_tables(edit self, edit visitor: Visitor) { @sheets.visit(edit visitor) }

pub fn new() -> SharedState<State> { shared_state.new(State {}, State.visit_tables) }

pub fn State.open(edit self, id: Str, take paper: Paper) {
  if @sheets.size() >= max_sheets { fail Refusal.too_many_sheets }
  @sheets.put(id, paper)
}

pub fn State.paper(self, id: Str) -> Paper { @sheets.get(id) else fail Refusal.no_such_sheet }
