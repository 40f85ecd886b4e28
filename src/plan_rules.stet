// The terms that the planner's claims are written in. They judge a plan and never make one, so they
// have their own arithmetic: don't merge one with the code that it resembles.
import ./calendar { Timing }
import ./routine
import ./schedule { Recipe, Schedule }
import ./tank { Tank, Upkeep }

pub const max_changes = 365

// No change leaves hardness above both its maximum and its first reading. Only a measure of 0.01
// may go over: by a hundredth, and by what 0.01 litres of the harder water hold for each change so
// far.
pub spec fn is_never_too_hard(schedule: Schedule) -> Bool {
  tank = schedule.tank
  limit = max(tank.readings.hardness.units, tank.targets.hardness.max.units)
  harder_water = max(tank.tap.hardness.units, tank.purified.hardness.units)
  every index, change in schedule.changes {
    change.predicted.hardness.units <= limit
      or (tank.measure_litres == 0.01
        and (change.predicted.hardness.units - limit - 1) * tank.litres.units
          <= (index + 1) * harder_water)
  }
}

// With build-up, each change after the first replaces over a twentieth of what's tolerated, or
// leaves nitrate at its minimum or above.
pub spec fn lists_no_waiting(schedule: Schedule) -> Bool {
  tank = schedule.tank
  every index, change in schedule.changes {
    if index > 0 and tank.nitrate_per_day > 0 {
      change.litres.units * 20 > tank.tolerated_litres().units
        or change.predicted.nitrate >= tank.targets.nitrate.min
    }
  }
}

pub spec fn is_all_catch_up(schedule: Schedule) -> Bool {
  every change in schedule.changes { change.kind is :catch_up }
}

// The last `times` changes are upkeep, and no others. They all have one recipe, which holds for
// ever.
pub spec fn ends_in_routine(schedule: Schedule, upkeep: Upkeep) -> Bool {
  last = schedule.changes.last() else return false
  recipe = Recipe { tap: last.tap, purified: last.purified }
  catch_ups = schedule.changes.size - upkeep.times
  catch_ups >= 0
    and routine.holds_for_ever(schedule.tank, upkeep.every_days, recipe)
    and every index, change in schedule.changes {
      if index < catch_ups {
        change.kind is :catch_up
      } else {
        change.kind is :upkeep and change.tap == recipe.tap and change.purified == recipe.purified
      }
    }
}

// From the end of the catch-up, and from each upkeep change, the tank is in range for `every_days`.
pub spec fn stays_in_range(schedule: Schedule, upkeep: Upkeep) -> Bool {
  every made in 0..=schedule.changes.size {
    if made >= schedule.changes.size - upkeep.times {
      every days in 0..=upkeep.every_days { is_in_range_after(schedule, made, days) }
    }
  }
}

// Whether both predictions are in range, this many days after this many changes. With none, that's
// counted from the first day.
pub spec fn is_in_range_after(schedule: Schedule, made: Int, days: Int) -> Bool {
  tank = schedule.tank
  from = schedule.changes.get(made - 1)?.predicted else tank.readings
  waited = if made == 0 { schedule.timing.days_to_first + days } else { days }
  nitrate = from.nitrate.units + tank.nitrate_per_day.units * waited
  tank.targets.nitrate.min.units <= nitrate <= tank.targets.nitrate.max.units
    and tank.targets.hardness.min <= from.hardness <= tank.targets.hardness.max
}

pub spec fn starts_settled(tank: Tank, timing: Timing) -> Bool {
  tank.readings_after(timing.days_to_first) is some(readings) and tank.is_settled_at(readings)
}

// Whether `schedule` is for the same tank and days as `start`, and adds no upkeep to a catch-up,
// nor any change that leaves the water too hard.
pub spec fn continues(start: Schedule, schedule: Schedule) -> Bool {
  schedule.tank == start.tank
    and schedule.timing == start.timing
    and (if is_all_catch_up(start) { is_all_catch_up(schedule) })
    and if is_never_too_hard(start) { is_never_too_hard(schedule) }
}

pub spec fn is_plan_for(tank: Tank, timing: Timing, schedule: Schedule) -> Bool {
  schedule.tank == tank
    and schedule.timing == timing
    and schedule.is_on_target()
    and schedule.changes.size <= max_changes
}
