// No plan takes hardness above both its maximum and its first reading, on many drawn tanks.
import random
import ./calendar { Timing }
import ./planner
import ./round_numbers { daily, measured_tank, one_of, round_tank }
import ./schedule { Schedule }
import ./tank { Tank }
import ./water { Concentration }

// Litres come in hundredths, so each change may add what one of those can.
fn expect_no_needless_hardness(schedule: Schedule) {
  tank = schedule.tank
  ceiling = F64(max(tank.readings.hardness, tank.targets.hardness.max))
  step = 0.01 * F64(max(tank.tap.hardness, tank.purified.hardness)) / F64(tank.litres)
  for index, change in schedule.changes {
    expect F64(change.predicted.hardness) <= ceiling + step * F64(index + 1) + 0.01
  }
}

test "no plan makes the water harder than both its range and its first reading" {
  var rng = random.new(6), soft_starts = 0
  for _ in 0..50_000 {
    tank = round_tank(edit rng)
    schedule = planner.plan(tank) catch _ { continue }
    if tank.readings.hardness < tank.targets.hardness.min { soft_starts += 1 }
    expect_no_needless_hardness(schedule)
  }

  expect soft_starts > 1_000
}

test "no plan with build-up makes the water harder than both its range and its first reading" {
  var rng = random.new(13), planned = 0
  for _ in 0..2_000 {
    per_day = Concentration.units(one_of(edit rng, [1, 10, 50, 200]))
    tank = Tank { ..round_tank(edit rng), nitrate_per_day: per_day }
    schedule = planner.plan(tank, Timing { days_to_first: 1, days_between: 3 }) catch _ { continue }
    expect_no_needless_hardness(schedule)
    planned += 1
  }

  expect planned > 300
}

test "a large measure never makes the water harder than both its range and its first reading" {
  set_time_limit(120s)
  var rng = random.new(17), planned = 0
  for _ in 0..2_000 {
    tank = measured_tank(edit rng)
    schedule = planner.plan(tank, daily) catch _ { continue }
    hardest = schedule.changes.map(change => change.predicted.hardness).max() else continue
    expect hardest <= max(tank.readings.hardness, tank.targets.hardness.max)
    planned += 1
  }

  expect planned > 350
}
