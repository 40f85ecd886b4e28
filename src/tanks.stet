// The routes for each keeper's tanks and their plans.
import error
import format
import json { Json }
import time { Date }
import server/http { Created, Reply, Request, Response, SignedIn }
import server/verbs { Verbs }
import ./access { Viewer }
import ./calendar { Calendar, DaysBetween, FirstDay, Timing, ZoneName }
import ./planner
import ./refusal_messages { error_for }
import ./schedule { Schedule }
import ./state { database, DatedChange, Plan, State, TankName }
import ./tank { Tank }

pub fn add_routes(edit router: http.Router<Text>) {
  router.write("POST /tanks", create)
  router.read("GET /tanks", list)
  router.read("GET /tanks/:id", show)
  router.write("PUT /tanks/:id", replan)
  router.write("DELETE /tanks/:id", delete)
}

data TankForm is Json {
  name: TankName,
  tank: format.Flat<Tank>,
  first_day: FirstDay? = none,  // Tomorrow, if it's left out.
  days_between: DaysBetween = 2,
  time_zone: ZoneName = "UTC",
  tested_on: Date? = none,  // Today, if it's left out.
}

// What the planner made of a form. A refusal waits for the change, since it can depend on the day,
// and a repeat of a request that was saved has to get its first reply even after midnight.
type Proposal = planned(Schedule, Calendar) | refused(error.Error)

pub data TankResponse is Json {
  id: Text,
  name: Text,
  tank: format.Flat<Tank>,
  calendar: format.Flat<Calendar>,
  changes: List<DatedChange>,
}

data TankSummary { id: Text, name: Text }
pub data TanksResponse is Json { tanks: List<TankSummary> }

fn create(caller: SignedIn<Text>, request: Request, form: TankForm) -> Response {
  proposal = proposal_for(request, form)
  database.write(request, caller, (state, tx) => {
    id = tx.new_id()
    plan = proposal.plan(tx.new_id(), form.name)
    check_first_day(plan.calendar, tx.now)
    state.save_plan(access.writer_for(tx).key(id), plan)
    Created(response_for(id, plan)).respond()
  })
}

// Each GET only passes its inputs to a function that privacy.stet covers, so put any logic there.
fn list(caller: SignedIn<Text>, request: Request) -> TanksResponse {
  database.read(request, state => list_for(state, access.viewer_for(caller)))
}

pub fn list_for(state: State, viewer: Viewer) -> TanksResponse {
  keys = state.tanks.keys_in(:under(viewer.keeper()))
  TanksResponse {
    tanks: keys.map(((_, id)) => TankSummary { id, name: access.plan(state, viewer, id).name }),
  }
}

fn show(caller: SignedIn<Text>, id: Str) -> TankResponse {
  tank_for(database.state(), access.viewer_for(caller), id)
}

pub fn tank_for(state: State, viewer: Viewer, id: Str) -> TankResponse {
  response_for(id, access.plan(state, viewer, id))
}

fn replan(caller: SignedIn<Text>, request: Request, id: Str, form: TankForm) -> Response {
  proposal = proposal_for(request, form)
  database.write(request, caller, (state, tx) => {
    plan = proposal.plan(tx.new_id(), form.name)
    viewer = access.writer_for(tx)
    _ = access.plan(state, viewer, id)  // This fails unless the viewer has such a tank.
    check_first_day(plan.calendar, tx.now)
    state.save_plan(viewer.key(id), plan)
    http.json_of(200, response_for(id, plan))
  })
}

fn delete(caller: SignedIn<Text>, request: Request, id: Str) -> Response {
  database.write(request, caller, (state, tx) => {
    viewer = access.writer_for(tx)
    _ = access.plan(state, viewer, id)  // This fails unless the viewer has such a tank.
    state.remove_tank(viewer.key(id))
    http.empty(204)
  })
}

// Call this before the change, so that other writers don't wait for the planner.
fn proposal_for(request: Request, form: TankForm) -> Proposal {
  now = Clock.now()
  request.compute(() => form.planned(now) catch refusal { :refused(refusal) })
}

fn TankForm.planned(self, now: Moment) -> Proposal {
  (tank, days) = (@tank.value, @calendar(now))
  timing = timing_for(tank, days, now)
  schedule = planner.plan(tank, timing) catch refusal { fail error_for(refusal, tank) }
  :planned(schedule, days)
}

// A timing only counts build-up, so a tank that has none gets the default, whatever its days. Its
// first day may have passed, and so be before its readings, which no timing can say. That's only
// refused as the plan is saved, so a tank that has no plan is told that first.
fn timing_for(tank: Tank, days: Calendar, now: Moment) -> Timing {
  if not tank.has_build_up() { return Timing {} }

  check_first_day(days, now)  // Or it could be before the readings.
  days.timing()
}

fn Proposal.plan(self, id: Str, name: Str) -> Plan {
  match self {
    :planned(schedule, days) => Plan { id, name, schedule, calendar: days }
    :refused(refusal) => fail refusal
  }
}

fn TankForm.calendar(self, now: Moment) -> Calendar {
  today = calendar.today_in(@time_zone, now)
  first_day = @first_day else today.plus_days(1) else panic("there's a tomorrow")
  tested_on = @tested_on else today
  if tested_on > today {
    fail error.with_field(error.bad_request("can't be after today"), "tested_on")
  }

  Calendar { first_day, days_between: @days_between, time_zone: @time_zone, tested_on }
}

fn check_first_day(days: Calendar, now: Moment) {
  if days.first_day < calendar.today_in(days.time_zone, now) {
    fail error.with_field(error.bad_request("has passed"), "first_day")
  }
}

fn response_for(id: Str, plan: Plan) -> TankResponse {
  TankResponse {
    id,
    name: plan.name,
    tank: format.Flat(plan.schedule.tank),
    calendar: format.Flat(plan.calendar),
    changes: plan.dated_changes(),
  }
}
