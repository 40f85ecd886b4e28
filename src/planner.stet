// Plans a tank: a catch-up that brings it into its ranges, and then any upkeep that holds it there.
//
// The claims on `plan` are what every new plan promises, in terms that plan_rules.stet defines.
// catch_up.stet finds the catch-up, routine.stet finds the upkeep, and refusals.stet says why a
// tank has no plan.
import ./calendar { Timing }
import ./catch_up
import ./plan_rules {
  ends_in_routine, is_all_catch_up, is_in_range_after, is_never_too_hard, is_plan_for,
  lists_no_waiting, max_changes, starts_settled, stays_in_range,
}
import ./refusals { Refusal }
import ./routine
import ./schedule { Schedule, is_near, water_after }
import ./tank { Tank, Upkeep }
import ./tolerances { plan_error }

pub fn plan(tank: Tank, timing: Timing = Timing {}) -> Schedule {
  spec first_nitrate =
    tank.readings.nitrate.units + tank.nitrate_per_day.units * timing.days_to_first
  spec is_in_range = tank.targets.nitrate.min.units
      <= first_nitrate
      <= tank.targets.nitrate.max.units
    and tank.targets.hardness.min <= tank.readings.hardness <= tank.targets.hardness.max
  spec should_wait = tank.nitrate_per_day > 0
    and first_nitrate < tank.targets.nitrate.min.units
    and tank.targets.hardness.min <= tank.readings.hardness <= tank.targets.hardness.max

  claim if succeeds { result.tank == tank and result.timing == timing }
  claim if succeeds { result.changes.size <= max_changes }
  claim if succeeds {
    tank.targets.nitrate.min <= result.final_readings().nitrate <= tank.targets.nitrate.max
      and tank.targets.hardness.min <= result.final_readings().hardness <= tank.targets.hardness.max
  }

  // Each prediction is the mix of the first readings, the build-up and the changes up to it, to the
  // nearest hundredth.
  claim if succeeds {
    every index, change in result.changes {
      is_near(
        change.predicted.water(),
        water_after(tank, timing, result.changes[..index + 1]),
        plan_error,
      )
    }
  }

  claim if succeeds { is_never_too_hard(result) }
  claim if succeeds { lists_no_waiting(result) }

  // The catch-up is followed by just the upkeep that was asked for, which keeps the tank in range.
  claim if succeeds and tank.upkeep is none { is_all_catch_up(result) }
  claim if succeeds and tank.upkeep is some(upkeep) {
    ends_in_routine(result, upkeep) and stays_in_range(result, upkeep)
  }

  // A tank that's in range on the first day is left alone, unless it has upkeep.
  claim if is_in_range and tank.upkeep is none { succeeds and result.changes.is_empty() }

  // With upkeep, it gets no catch-up if it will still be in range when the first change is due.
  claim if succeeds and is_in_range and tank.upkeep is some(upkeep) {
    if first_nitrate + tank.nitrate_per_day.units * upkeep.every_days
        <= tank.targets.nitrate.max.units {
      result.changes.size == upkeep.times
    }
  }

  // One that only lacks nitrate which is building up is told to wait, and no other is. The days are
  // the fewest that bring nitrate to its minimum.
  claim (fails Refusal.wait_for_nitrate(_)) == should_wait
  claim if fails Refusal.wait_for_nitrate(days) {
    first_nitrate + tank.nitrate_per_day.units * (days - 1)
      < tank.targets.nitrate.min.units
      <= first_nitrate + tank.nitrate_per_day.units * days
  }

  // Any other is told that it's too small just when it tolerates under one measure.
  claim if not (is_in_range and tank.upkeep is none) and not should_wait {
    (fails Refusal.tank_too_small)
      == (tank.litres.units * tank.max_change_fraction.units < 10_000 * tank.measure_litres.units)
  }

  if refusals.days_to_wait(tank, timing) is some(days) { fail Refusal.wait_for_nitrate(days) }

  found = if tank.upkeep is some(upkeep) {
    kept_up(tank, timing, upkeep)
  } else {
    caught_up(tank, timing)
  }

  proof found.drift_is_small()
  found
}

// The catch-up, and then the routine.
fn kept_up(tank: Tank, timing: Timing, upkeep: Upkeep) -> Schedule {
  require tank.upkeep == upkeep

  claim if succeeds {
    is_plan_for(tank, timing, result) and is_never_too_hard(result) and lists_no_waiting(result)
  }

  claim if succeeds {
    ends_in_routine(result, upkeep) and stays_in_range(result, upkeep)
  }

  claim if succeeds and starts_settled(tank, timing) { result.changes.size == upkeep.times }
  claim never (fails Refusal.wait_for_nitrate(_))
  claim (fails Refusal.tank_too_small) == (tank.largest_change() == 0)

  if tank.largest_change() == 0 { fail Refusal.tank_too_small }

  recipe = routine.find(tank, upkeep.every_days) else fail refusal_with_no_routine(tank, timing)
  var schedule = caught_up(tank, timing)
  catch_ups = schedule.changes.size
  if catch_ups == max_changes { fail Refusal.too_many_changes }
  if catch_ups + upkeep.times > max_changes { fail Refusal.too_much_upkeep(catch_ups) }

  for made in 0..upkeep.times {
    invariant is_plan_for(tank, timing, schedule) and schedule.changes.size == catch_ups + made
    invariant every index, change in schedule.changes {
      if index < catch_ups {
        change.kind is :catch_up
      } else {
        change.kind is :upkeep and change.tap == recipe.tap and change.purified == recipe.purified
      }
    }

    invariant every count in catch_ups..=catch_ups + made {
      is_in_range_after(schedule, count, 0)
        and is_in_range_after(schedule, count, upkeep.every_days)
    }

    // Only the floats' rounding, at the very end of a range, could make this fail.
    if not schedule.add(recipe, :upkeep) { fail Refusal.no_plan_found }
  }

  schedule
}

// A refusal that has nothing to do with build-up comes first, since no other routine would mend it.
fn refusal_with_no_routine(tank: Tank, timing: Timing) -> Refusal {
  claim result is not :tank_too_small | :wait_for_nitrate(_)

  _ = caught_up(Tank { ..tank, upkeep: none }, timing) catch refusal {
    if refusal is :too_soft | :out_of_reach | :too_many_changes { return refusal }
  }

  :no_routine(routine.longest_gap(tank))
}

// The catch-up alone, which has no changes if the tank is settled on its first day.
fn caught_up(tank: Tank, timing: Timing) -> Schedule {
  claim if succeeds {
    is_plan_for(tank, timing, result)
      and is_all_catch_up(result)
      and is_never_too_hard(result)
      and lists_no_waiting(result)
  }

  claim if starts_settled(tank, timing) { succeeds and result.changes.is_empty() }
  claim never (fails Refusal.wait_for_nitrate(_))
  claim (fails Refusal.tank_too_small)
    == (tank.largest_change() == 0 and not starts_settled(tank, timing))

  first = tank.readings_after(timing.days_to_first)
  if first is some(readings) and tank.is_settled_at(readings) { return Schedule(tank, timing) }
  if tank.largest_change() == 0 { fail Refusal.tank_too_small }
  if first is none { fail refusals.build_up_or_other_cause(tank, timing) }

  start = Schedule(tank, timing)
  if not tank.has_build_up() and refusals.obstacle(start) is some(refusal) { fail refusal }

  catch_up.shortest(start) else fail refusals.when_none_is_found(start)
}
