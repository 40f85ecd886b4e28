// Who may do what. A keeper may do anything with their own tanks, and nothing with anyone else's.
// Handlers look inside rows only through these functions.
import error
import server/http
import server/jobs
import server/private_rows { Private, Reader }
import server/saved_state { Tx }
import ./state { Plan, ReminderMail, State }

// Who is asking. The field is private, so that handlers can't read a row themselves.
pub check Viewer { reader: Reader }

pub fn viewer_for(caller: http.SignedIn<Text>) -> Viewer {
  claim result.reader.owner == caller.id

  Viewer { reader: private_rows.read_as(caller.id) }
}

// Who a change is for, which a handler can't set.
pub fn writer_for(tx: Tx) -> Viewer {
  claim result.reader.owner == tx.user_id

  Viewer { reader: private_rows.read_as(tx.user_id) }
}

pub fn Viewer.keeper(self) -> Str { @reader.owner }

// The key of one of the viewer's tanks.
pub fn Viewer.key(self, id: Str) -> (Text, Text) { (@keeper(), id) }

// Returns none if the viewer may not see this plan.
pub fn read_plan(viewer: Viewer, stored: Private<Plan>) -> Plan? {
  claim if result is not none { stored.owner == viewer.reader.owner }

  stored.read(viewer.reader)
}

// Someone else's tank gets 404, as if it didn't exist.
pub fn plan(state: State, viewer: Viewer, tank_id: Str) -> Plan {
  stored = error.found(state.tanks.get(viewer.key(tank_id)))
  error.found(read_plan(viewer, stored))
}

// The plan of the tank that a queued reminder is about. Only the queue can supply a job.
pub fn plan_to_mail(state: State, job: jobs.Job<ReminderMail>) -> Plan? {
  claim before private_rows.read_as(owner) { owner == job.value.keeper }

  stored = try state.tanks.get((job.value.keeper, job.value.tank_id))
  stored.read(private_rows.read_as(job.value.keeper))
}
