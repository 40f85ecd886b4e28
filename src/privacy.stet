// Proves that no GET reveals anything about another keeper's tanks. Nothing calls this code.
import error
import server/http { Response }
import ./access { Viewer }
import ./downloads
import ./state { Plan, State }
import ./tanks { TankResponse, TanksResponse }

// Every GET route that reads a tank, with its parameters. Add a case for each new one.
pub type Get = tank(id: Text) | spreadsheet(id: Text) | printable(id: Text)

type Outcome = list(TanksResponse) | tank(TankResponse) | file(Response) | refused(error.Error)

fn reply_to(state: State, viewer: Viewer, get: Get) -> Outcome {
  match get {
    :tank(id) => :tank(tanks.tank_for(state, viewer, id))
    :spreadsheet(id) => :file(downloads.spreadsheet_for(state, viewer, id))
    :printable(id) => :file(downloads.printable_for(state, viewer, id))
  }
}

fn outcome_of(state: State, viewer: Viewer, get: Get) -> Outcome {
  reply_to(state, viewer, get) catch refusal { :refused(refusal) }
}

fn list_outcome(state: State, viewer: Viewer) -> Outcome {
  :list(tanks.list_for(state, viewer) catch refusal { return :refused(refusal) })
}

// Enters, replans or deletes a tank.
fn set_plan(edit state: State, tank: (Text, Text), plan: Plan?) {
  claim state.tanks.differs_only_at(old state.tanks, tank)

  if plan is some(new) { state.save_plan(tank, new) } else { state.remove_tank(tank) }
}

// Whatever happens to another keeper's tank, a GET of any id has the same reply or refusal.
// `fails nothing` makes sure that refusals are caught and compared too.
pub fn others_tank_changes_no_tank(
  edit state: State,
  viewer: Viewer,
  get: Get,
  other: (Text, Text),
  plan: Plan?,
) -> ProofOnly<Bool> fails nothing {
  claim result

  if other.0 == viewer.keeper() { return proof_only(true) }

  before = outcome_of(state, viewer, get)
  set_plan(edit state, other, plan)
  after = outcome_of(state, viewer, get)
  proof_only(identical(before, after))
}

// And the viewer's list of tanks is the same.
pub fn others_tank_changes_no_list(
  edit state: State,
  viewer: Viewer,
  other: (Text, Text),
  plan: Plan?,
) -> ProofOnly<Bool> fails nothing {
  claim result

  if other.0 == viewer.keeper() { return proof_only(true) }

  before = list_outcome(state, viewer)
  keys_before = state.tanks.keys_in(:under(viewer.keeper()))
  set_plan(edit state, other, plan)
  after = list_outcome(state, viewer)
  keys_after = state.tanks.keys_in(:under(viewer.keeper()))
  prove every key in keys_before { keys_after.has(key) }
  prove every key in keys_after { keys_before.has(key) }
  proof same_members_sorted(keys_before, keys_after, (a, b) => a < b)
  proof_only(identical(before, after))
}
