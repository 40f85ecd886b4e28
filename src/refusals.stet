// Why a tank has no plan. planner.stet says when each of these is asked, and refusal_messages.stet
// puts the answer in words.
import ./aiming
import ./calendar { Timing }
import ./catch_up
import ./plan_rules { max_changes }
import ./reach
import ./schedule { Schedule }
import ./tank { Tank }
import ./water { Readings, highest_reading }

pub type Refusal =
  | tank_too_small
  | too_soft
  | out_of_reach
  | too_many_changes
  | too_much_upkeep(catch_ups: Int)
  | no_plan_found
  | wait_for_nitrate(days: Int)
  | cannot_keep_up
  | no_routine(longest_gap: Int?)

// For a tank that only lacks nitrate on the first day, how many more days it takes to build up.
pub fn days_to_wait(tank: Tank, timing: Timing) -> Int? {
  lacking = tank.targets.nitrate.min - tank.nitrate_after(timing.days_to_first)
  if tank.has_build_up()
      and lacking > 0
      and tank.targets.hardness.min <= tank.readings.hardness <= tank.targets.hardness.max {
    return lacking.units.ceil_div(tank.nitrate_per_day.units)
  }

  none
}

// What rules out any plan for a tank that has no build-up.
pub fn obstacle(start: Schedule) -> Refusal? {
  if reach.targets_ever(start).is_empty() { return :out_of_reach }
  if start.tank.starts_too_soft() and reach.lifts(start).is_empty() { return :too_soft }
  if reach.targets_within(start, max_changes).is_empty() { return :too_many_changes }

  none
}

// The reason to give once every way of planning the catch-up has failed.
pub fn when_none_is_found(start: Schedule) -> Refusal {
  claim result is not :tank_too_small | :wait_for_nitrate(_)

  is_ruled_out = start.tank.has_build_up() and (may_pass_highest(start) or not is_in_reach(start))
  if is_ruled_out { build_up_or_other_cause(start.tank, start.timing) } else { :no_plan_found }
}

// With build-up, what's in reach of some changes may be out of reach of more, so each count is
// tried.
fn is_in_reach(start: Schedule) -> Bool {
  if start.tank.starts_too_soft() and reach.lifts(start).is_empty() { return false }

  // Where a large measure can only lift the tank too far, it's the measure that's in the way.
  var starts = aiming.lifted_starts(start)
  if starts.is_empty() { starts.push(start) }

  for from in starts {
    for count in 1..=max_changes - from.changes.size {
      if not reach.targets_within(from, count).is_empty() { return true }
    }
  }

  false
}

// Whether nitrate could pass the highest reading between two changes, which reach.stet overlooks.
fn may_pass_highest(start: Schedule) -> Bool {
  tank = start.tank
  [
    start.final_readings().nitrate,
    tank.tap.nitrate,
    tank.purified.nitrate,
    tank.targets.nitrate.max,
  ].any(level => level + tank.build_up(start.timing.days_between) > highest_reading)
}

// Build-up is to blame if the tank would have a plan without it, from its readings or its first
// day.
pub fn build_up_or_other_cause(tank: Tank, timing: Timing) -> Refusal {
  claim result is not :tank_too_small | :wait_for_nitrate(_)

  as_tested = without_build_up(tank, tank.readings) else return :cannot_keep_up
  first = tank.readings_after(timing.days_to_first) else return as_tested
  if without_build_up(tank, first) is none { :cannot_keep_up } else { as_tested }
}

fn without_build_up(tank: Tank, readings: Readings) -> Refusal? {
  start = Schedule(Tank { ..tank, readings, nitrate_per_day: 0, upkeep: none })
  if start.is_on_target() { return none }
  if obstacle(start) is some(refusal) { return refusal }

  if catch_up.shortest(start) is none { :no_plan_found } else { none }
}
