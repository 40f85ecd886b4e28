// These tests break each rule in `State.rules` on purpose. The routes never do, so nothing else
// would notice if a rule were weakened or removed.
import sim
import tasks
import ./examples
import ./planner
import ./schedule { Recipe }
import ./tank { Tank }

// Returns whether the rules let `user_id` make this edit, starting from a State in which Ann has
// one tank.
fn is_allowed(user_id: Str, make_edit: fn(edit State)) -> Bool {
  var before = State {}
  add_tank(edit before, "ann", 0)
  var after = copy before, tx = saved_state.fake_tx(user_id, Moment.epoch())
  make_edit(edit after)
  saved_state.run_rules(before, after, edit tx)
  tx.broken_rule is none
}

fn some_plan() -> Plan {
  Plan {
    id: "plan",
    name: "Reef",
    schedule: planner.plan(examples.planted_tank()),
    calendar: examples.every_other_day(),
  }
}

fn add_tank(edit state: State, owner: Str, number: Int) {
  state.save_plan((owner, "{number}"), some_plan())
}

test "a keeper can change only their own tanks" {
  expect is_allowed("ann", state => state.tanks.remove(("ann", "0")))
  expect not is_allowed("bo", state => state.tanks.remove(("ann", "0")))
  expect not is_allowed("bo", state => add_tank(edit state, "ann", 1))
}

test "a tank belongs to the keeper who entered it" {
  plan = Private("ann", some_plan())
  expect not is_allowed("bo", state => state.tanks.insert(("bo", "1"), plan))
}

test "only its keeper can change a reminder, until it's due" {
  expect is_allowed("ann", state => state.reminders.remove(("ann", "0", 0)))
  for other in ["bo", ""] {
    expect not is_allowed(other, state => state.reminders.remove(("ann", "0", 0)))
    due = Reminder { plan_id: "plan", due: Moment.epoch() }
    expect not is_allowed(other, state => state.reminders.put(("ann", "0", 9), due))
  }
}

test "a keeper has at most 200 tanks" {
  expect is_allowed("ann", state => for i in 1..200 { add_tank(edit state, "ann", i) })
  expect not is_allowed("ann", state => for i in 1..201 { add_tank(edit state, "ann", i) })
}

test "a removed keeper's tanks are deleted, and nobody else's are" {
  var state = State {}, tx = saved_state.fake_tx("ann", Moment.epoch())
  for owner in ["ann", "bo"] { add_tank(edit state, owner, 0) }
  state.remove_member(edit tx, "ann")
  expect state.tanks.size() == 1 and state.tanks.has(("bo", "0"))
  expect state.reminders.size() == 3 and state.reminders.count_under("bo") == 3
}

test "a new plan's reminders take the place of the old one's, one on each of its days" {
  var state = State {}
  for number in [0, 1] { add_tank(edit state, "ann", number) }

  easier = Tank { ..examples.planted_tank(), targets: examples.targets((5, 25), (6, 9)) }
  state.save_plan(("ann", "0"), Plan { ..some_plan(), id: "new", schedule: planner.plan(easier) })
  expect state.reminders.all().under(("ann", "0")).values().map(row => "{row.plan_id} {row.due}")
    == ["new 2027-03-02T08:00:00.000Z", "new 2027-03-04T08:00:00.000Z"]
  expect state.reminders.count_under(("ann", "1")) == 3
}

test "days that are left out put off a change, and those after it" {
  var schedule = Schedule(examples.planted_tank())
  for gaps in [1, 1, 20, 1] {
    expect schedule.add(Recipe { tap: 5, purified: 10 }, gaps: gaps)
  }

  plan = Plan { ..some_plan(), schedule }
  expect List.filled_by(4, index => "{plan.day_of(index)}")
    == ["2027-03-02", "2027-03-04", "2027-04-13", "2027-04-15"]
}

test "a plan whose build-up was counted for other days is never saved" {
  sim.allow_panics(1)
  days = Calendar { ..examples.every_other_day(), tested_on: examples.every_other_day().first_day }
  tank = Tank { ..examples.planted_tank(), nitrate_per_day: 0.05 }
  var state = State {}
  plan = Plan { ..some_plan(), calendar: days, schedule: planner.plan(tank, days.timing()) }
  state.save_plan(("ann", "0"), plan)

  later = Plan { ..plan, calendar: Calendar { ..days, days_between: 3 } }
  expect tasks.isolated(() => {
    var other = State {}
    other.save_plan(("ann", "0"), later)
  }) fails tasks.StopReport { .. }
}

test "a plan that stops short of its targets is never saved" {
  sim.allow_panics(1)
  unfinished = Plan { ..some_plan(), schedule: Schedule(examples.planted_tank()) }
  expect tasks.isolated(() => {
    var state = State {}
    state.save_plan(("ann", "0"), unfinished)
  }) fails tasks.StopReport { .. }
}
