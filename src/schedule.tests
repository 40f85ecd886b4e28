import ./examples { planted_tank }
import ./tank { Upkeep }

test "each prediction is the mix of what's left and what's added" {
  var schedule = Schedule(planted_tank())
  expect schedule.final_readings() == Readings { nitrate: 40, hardness: 12 }

  // (150 × 40 + 10 × 10) / 200, and (150 × 12 + 10 × 16) / 200
  expect schedule.add(Recipe { tap: 10, purified: 40 })
  expect schedule.changes == [
    Change {
      litres: 50,
      tap: 10,
      purified: 40,
      predicted: Readings { nitrate: 30.5, hardness: 9.8 },
    },
  ]

  expect schedule.add(Recipe { tap: 0, purified: 20 })
  expect schedule.final_readings() == Readings { nitrate: 27.45, hardness: 8.82 }
}

test "nitrate builds up before each change, and hardness doesn't drift" {
  tank = Tank { ..planted_tank(), nitrate_per_day: 0.5 }
  var schedule = Schedule(tank, Timing { days_to_first: 4, days_between: 3 })
  expect schedule.final_readings() == Readings { nitrate: 42, hardness: 12 }

  // (150 × 42 + 10 × 10) / 200, and then 180 × 33.5 / 200
  expect schedule.add(Recipe { tap: 10, purified: 40 })
  expect schedule.add(Recipe { tap: 0, purified: 20 })
  expect [0, 1].map(index => schedule.nitrate_before(index)) == [42, 33.5]
  expect schedule.changes.map(change => change.predicted)
    == [Readings { nitrate: 32, hardness: 9.8 }, Readings { nitrate: 30.15, hardness: 8.82 }]

  // The mix rule notices a day too many.
  wrong = each(
    Timing { ..schedule.timing, days_to_first: 5 },
    Timing { ..schedule.timing, days_between: 4 },
  )
  expect predictions_follow(tank, schedule.timing, schedule.changes, schedule.water)
  expect not predictions_follow(tank, wrong, schedule.changes, schedule.water)
}

test "build-up is counted through days that are left out" {
  tank = Tank { ..planted_tank(), nitrate_per_day: 0.5 }
  var schedule = Schedule(tank, Timing { days_to_first: 4, days_between: 3 })

  // 32 + 12 × 0.5, and then 180 × 38 / 200
  expect schedule.add(Recipe { tap: 10, purified: 40 })
  expect schedule.add(Recipe { tap: 0, purified: 20 }, gaps: 4)
  expect schedule.nitrate_before(1) == 38 and schedule.final_readings().nitrate == 34.2

  var wrong = copy schedule.changes
  wrong[1].gaps = each(3, 5)
  expect predictions_follow(tank, schedule.timing, schedule.changes, schedule.water)
  expect not predictions_follow(tank, schedule.timing, wrong, schedule.water)
}

test "nitrate may build up to the highest reading, and no further" {
  for (per_day, is_allowed) in [(Concentration(99_970), true), (Concentration(99_970.01), false)] {
    var schedule = Schedule(Tank { ..planted_tank(), nitrate_per_day: per_day })
    expect schedule.add(Recipe { tap: 0, purified: 50 })
    expect schedule.add(Recipe { tap: 0, purified: 50 }) == is_allowed
  }
}

test "an upkeep change has to find the tank in range, and leave it so until the next" {
  tank = Tank {
    ..planted_tank(),
    readings: Readings { nitrate: 16.5, hardness: 8 },
    nitrate_per_day: 0.5,
    upkeep: Upkeep { every_days: 7, times: 1 },
  }

  var late = Schedule(tank, Timing { days_to_first: 1 })
  expect not late.add(Recipe { tap: 20, purified: 30 }, :upkeep)

  // It starts from 20. These would leave nitrate at 17, and hardness at 9.12.
  var schedule = Schedule(tank)
  expect not schedule.add(Recipe { tap: 0, purified: 30 }, :upkeep)
  expect not schedule.add(Recipe { tap: 39, purified: 11 }, :upkeep)
  expect schedule.add(Recipe { tap: 0, purified: 35 }, :upkeep)
  expect schedule.nitrate_before(0) == 20 and schedule.final_readings().nitrate == 16.5
}

test "a change may be as large as the livestock tolerates, and no larger" {
  // A quarter of this tank is 49.9975 litres.
  var schedule = Schedule(Tank { ..planted_tank(), litres: 199.99 })
  expect not schedule.add(Recipe { tap: 25, purified: 25 })
  expect not schedule.add(Recipe { tap: 1_000_000, purified: 1_000_000 })
  expect not schedule.add(Recipe { tap: 0, purified: 0 })
  expect schedule.changes.is_empty()
  expect schedule.add(Recipe { tap: 25, purified: 24.99 })
}

test "each water has to be a whole number of measures, which may be none" {
  var schedule = Schedule(Tank { ..planted_tank(), measure_litres: 2.5 })
  expect not schedule.add(Recipe { tap: 9, purified: 35 })
  expect not schedule.add(Recipe { tap: 10, purified: 35.01 })
  expect not schedule.add(Recipe { tap: 11, purified: 34 })
  expect schedule.changes.is_empty()
  expect schedule.add(Recipe { tap: 12.5, purified: 37.5 })
  expect schedule.add(Recipe { tap: 0, purified: 2.5 })
}

test "hardness may come down to the minimum, and no further" {
  var schedule = Schedule(Tank { ..planted_tank(), max_change_fraction: 1 })
  expect not schedule.add(Recipe { tap: 0, purified: 100.2 })
  expect schedule.add(Recipe { tap: 0, purified: 100 })
  expect schedule.final_readings().hardness == 6
}

test "hardness may go up to its first reading, and only the finest measure may round past it" {
  // Each litre of tap water adds 0.02.
  hard = Tank { ..planted_tank(), measure_litres: 0.05 }
  for (tank, most) in [(hard, Litres(0.2)), (Tank { ..hard, measure_litres: 0.01 }, Litres(0.7))] {
    var schedule = Schedule(tank)
    expect not schedule.add(Recipe { tap: most + 0.1, purified: 0 })
    expect schedule.add(Recipe { tap: most, purified: 0 })
  }
}

test "changes that are each too small to show still add up" {
  var schedule = Schedule(planted_tank())
  for _ in 0..100 { expect schedule.add(Recipe { tap: 0, purified: 0.02 }) }

  expect schedule.final_readings() == Readings { nitrate: 39.6, hardness: 11.88 }
}

test "no tank or recipe makes a change panic" (
  given: Tank,
  timing: Timing,
  recipes: List<(Recipe, Kind)>,
) {
  // Few recipes happen to be in whole measures of any other size.
  tank = each(given, Tank { ..given, measure_litres: 0.01 })
  var schedule = if tank.nitrate_after(timing.days_to_first) <= highest_reading {
    Schedule(tank, timing)
  } else {
    Schedule(tank)
  }

  for (recipe, kind) in recipes { _ = schedule.add(recipe, kind) }
}

// The proofs would still pass if this rule allowed too much.
test "a prediction that's a hundredth out, or a change that's left out, breaks the mix rule" {
  var schedule = Schedule(planted_tank())
  for _ in 0..3 { expect schedule.add(Recipe { tap: 10, purified: 40 }) }

  Schedule { tank, changes, water: at_end, timing } = schedule
  expect predictions_follow(tank, timing, changes, at_end)
  expect not predictions_follow(tank, timing, changes[1..], at_end)
  expect not predictions_follow(tank, timing, changes[..2], at_end)

  var wrong = copy changes
  edit predicted = wrong[each(0..3)].predicted
  if each(true, false) { predicted.nitrate += 0.01 } else { predicted.hardness -= 0.01 }
  expect not predictions_follow(tank, timing, wrong, at_end)
}
