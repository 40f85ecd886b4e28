// The routes for each keeper's tanks and their plans.
import error
import format
import json { Json }
import time { Date }
import server/http { Created, Reply, Request, Response, SignedIn }
import server/verbs { Verbs }
import ./access { Viewer }
import ./calendar { Calendar, DaysBetween, FirstDay, Timing, ZoneName }
import ./plan_rules { max_changes }
import ./planner
import ./refusals { Refusal }
import ./schedule { Schedule }
import ./state { database, DatedChange, Plan, State, TankName }
import ./tank { Tank }

pub fn add_routes(edit router: http.Router<Text>) {
  router.write("POST /tanks", create)
  router.read("GET /tanks", list)
  router.read("GET /tanks/:id", show)
  router.write("PUT /tanks/:id", replan)
  router.write("DELETE /tanks/:id", delete)
}

data TankForm is Json {
  name: TankName,
  tank: format.Flat<Tank>,
  first_day: FirstDay? = none,  // Tomorrow, if it's left out.
  days_between: DaysBetween = 2,
  time_zone: ZoneName = "UTC",
  tested_on: Date? = none,  // Today, if it's left out.
}

// What the planner made of a form. A refusal waits for the change, since it can depend on the day,
// and a repeat of a request that was saved has to get its first reply even after midnight.
type Proposal = planned(Schedule, Calendar) | refused(error.Error)

pub data TankResponse is Json {
  id: Text,
  name: Text,
  tank: format.Flat<Tank>,
  calendar: format.Flat<Calendar>,
  changes: List<DatedChange>,
}

data TankSummary { id: Text, name: Text }
pub data TanksResponse is Json { tanks: List<TankSummary> }

fn create(caller: SignedIn<Text>, request: Request, form: TankForm) -> Response {
  proposal = proposal_for(request, form)
  database.write(request, caller, (state, tx) => {
    id = tx.new_id()
    plan = proposal.plan(tx.new_id(), form.name)
    check_first_day(plan.calendar, tx.now)
    state.save_plan(access.writer_for(tx).key(id), plan)
    Created(response_for(id, plan)).respond()
  })
}

// Each GET only passes its inputs to a function that privacy.stet covers, so put any logic there.
fn list(caller: SignedIn<Text>, request: Request) -> TanksResponse {
  database.read(request, state => list_for(state, access.viewer_for(caller)))
}

pub fn list_for(state: State, viewer: Viewer) -> TanksResponse {
  keys = state.tanks.keys_in(:under(viewer.keeper()))
  TanksResponse {
    tanks: keys.map(((_, id)) => TankSummary { id, name: access.plan(state, viewer, id).name }),
  }
}

fn show(caller: SignedIn<Text>, id: Str) -> TankResponse {
  tank_for(database.state(), access.viewer_for(caller), id)
}

pub fn tank_for(state: State, viewer: Viewer, id: Str) -> TankResponse {
  response_for(id, access.plan(state, viewer, id))
}

fn replan(caller: SignedIn<Text>, request: Request, id: Str, form: TankForm) -> Response {
  proposal = proposal_for(request, form)
  database.write(request, caller, (state, tx) => {
    plan = proposal.plan(tx.new_id(), form.name)
    viewer = access.writer_for(tx)
    _ = access.plan(state, viewer, id)  // This fails unless the viewer has such a tank.
    check_first_day(plan.calendar, tx.now)
    state.save_plan(viewer.key(id), plan)
    http.json_of(200, response_for(id, plan))
  })
}

fn delete(caller: SignedIn<Text>, request: Request, id: Str) -> Response {
  database.write(request, caller, (state, tx) => {
    viewer = access.writer_for(tx)
    _ = access.plan(state, viewer, id)  // This fails unless the viewer has such a tank.
    state.remove_tank(viewer.key(id))
    http.empty(204)
  })
}

// Call this before the change, so that other writers don't wait for the planner.
fn proposal_for(request: Request, form: TankForm) -> Proposal {
  now = Clock.now()
  request.compute(() => form.planned(now) catch refusal { :refused(refusal) })
}

fn TankForm.planned(self, now: Moment) -> Proposal {
  (tank, days) = (@tank.value, @calendar(now))
  timing = timing_for(tank, days, now)
  schedule = planner.plan(tank, timing) catch refusal { fail error_for(refusal, tank) }
  :planned(schedule, days)
}

// A timing only counts build-up, so a tank that has none gets the default, whatever its days. Its
// first day may have passed, and so be before its readings, which no timing can say. That's only
// refused as the plan is saved, so a tank that has no plan is told that first.
fn timing_for(tank: Tank, days: Calendar, now: Moment) -> Timing {
  if not tank.has_build_up() { return Timing {} }

  check_first_day(days, now)  // Or it could be before the readings.
  days.timing()
}

fn Proposal.plan(self, id: Str, name: Str) -> Plan {
  match self {
    :planned(schedule, days) => Plan { id, name, schedule, calendar: days }
    :refused(refusal) => fail refusal
  }
}

fn error_for(refusal: Refusal, tank: Tank) -> error.Error {
  // Most refusals are judged in whole measures, so they may not be true of smaller amounts.
  hint: error.Sentence = if tank.has_large_measure() {
    " That's in whole measures of {tank.measure_litres} litres, so a smaller measure may help."
  } else {
    ""
  }

  match refusal {
    :tank_too_small if tank.has_large_measure() => no_plan(
      "tank_too_small",
      "The largest change that's tolerated is under one measure of {tank.measure_litres} litres.",
    )
    :tank_too_small => no_plan(
      "tank_too_small",
      "The largest change that's tolerated is under a hundredth of a litre.",
    )
    :too_soft => no_plan(
      "too_soft",
      "The tank is below the hardness minimum, and one tolerated change can't lift it there.{hint}",
    )
    :out_of_reach => {
      // The measure only matters here if smaller changes would give nitrate time to build up.
      more: error.Sentence = if tank.has_build_up() { hint } else { "" }
      no_plan(
        "out_of_reach",
        "No mix of these waters brings both nitrate and hardness into range.{more}",
      )
    }
    :too_many_changes => no_plan(
      "too_many_changes",
      "Reaching the targets would take over {max_changes} changes.{hint}",
    )
    :too_much_upkeep(catch_ups) => no_plan(
      "too_many_changes",
      "The catch-up takes {in_changes(catch_ups)}, and a plan may have {max_changes}, so times can be at most {max_changes - catch_ups}.",
    )
    :no_plan_found => no_plan(
      "no_plan_found",
      "No safe plan was found that ends inside both ranges. Try wider ones.{hint}",
    )
    :wait_for_nitrate(days) => no_plan(
      "wait_for_nitrate",
      "Nitrate is too low on the first day, and needs another {in_days(days)} to reach its minimum.",
    )
    :cannot_keep_up => no_plan(
      "cannot_keep_up",
      "Nitrate builds up too fast for these changes to reach both ranges.{hint}",
    )
    :no_routine(some(days)) => no_plan(
      "cannot_keep_up",
      "No routine can hold both ranges at this every_days. The longest that one could is {in_days(days)}.{hint}",
    )
    :no_routine(none) => no_plan(
      "cannot_keep_up",
      "No routine can hold both ranges. There's none for any every_days.{hint}",
    )
  }
}

fn no_plan(code: error.Sentence, why: error.Sentence) -> error.Error { error.new(422, why, code) }

fn in_days(count: Int) -> error.Sentence {
  if count == 1 { "1 day" } else { "{count} days" }
}

fn in_changes(count: Int) -> error.Sentence {
  if count == 1 { "1 change" } else { "{count} changes" }
}

fn TankForm.calendar(self, now: Moment) -> Calendar {
  today = calendar.today_in(@time_zone, now)
  first_day = @first_day else today.plus_days(1) else panic("there's a tomorrow")
  tested_on = @tested_on else today
  if tested_on > today {
    fail error.with_field(error.bad_request("can't be after today"), "tested_on")
  }

  Calendar { first_day, days_between: @days_between, time_zone: @time_zone, tested_on }
}

fn check_first_day(days: Calendar, now: Moment) {
  if days.first_day < calendar.today_in(days.time_zone, now) {
    fail error.with_field(error.bad_request("has passed"), "first_day")
  }
}

fn response_for(id: Str, plan: Plan) -> TankResponse {
  TankResponse {
    id,
    name: plan.name,
    tank: format.Flat(plan.schedule.tank),
    calendar: format.Flat(plan.calendar),
    changes: plan.dated_changes(),
  }
}
