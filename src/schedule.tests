import ./examples { planted_tank }

test "each prediction is the mix of what's left and what's added" {
  var schedule = Schedule(planted_tank())
  expect schedule.final_readings() == Readings { nitrate: 40, hardness: 12 }

  // (150 × 40 + 10 × 10) / 200, and (150 × 12 + 10 × 16) / 200
  expect schedule.add(Recipe { tap: 10, purified: 40 })
  expect schedule.changes == [
    Change {
      litres: 50,
      tap: 10,
      purified: 40,
      predicted: Readings { nitrate: 30.5, hardness: 9.8 },
    },
  ]

  expect schedule.add(Recipe { tap: 0, purified: 20 })
  expect schedule.final_readings() == Readings { nitrate: 27.45, hardness: 8.82 }
}

test "a change may be as large as the livestock tolerates, and no larger" {
  // A quarter of this tank is 49.9975 litres.
  var schedule = Schedule(Tank { ..planted_tank(), litres: 199.99 })
  expect not schedule.add(Recipe { tap: 25, purified: 25 })
  expect not schedule.add(Recipe { tap: 1_000_000, purified: 1_000_000 })
  expect not schedule.add(Recipe { tap: 0, purified: 0 })
  expect schedule.changes.is_empty()
  expect schedule.add(Recipe { tap: 25, purified: 24.99 })
}

test "hardness may come down to the minimum, and no further" {
  var schedule = Schedule(Tank { ..planted_tank(), max_change_fraction: 1 })
  expect not schedule.add(Recipe { tap: 0, purified: 100.2 })
  expect schedule.add(Recipe { tap: 0, purified: 100 })
  expect schedule.final_readings().hardness == 6
}

test "changes that are each too small to show still add up" {
  var schedule = Schedule(planted_tank())
  for _ in 0..100 { expect schedule.add(Recipe { tap: 0, purified: 0.02 }) }

  expect schedule.final_readings() == Readings { nitrate: 39.6, hardness: 11.88 }
}

test "no tank or recipe makes a change panic" (tank: Tank, recipes: List<Recipe>) {
  var schedule = Schedule(tank)
  for recipe in recipes { _ = schedule.add(recipe) }
}

// The proofs would still pass if this rule allowed too much.
test "a prediction that's a hundredth out, or a change that's left out, breaks the mix rule" {
  var schedule = Schedule(planted_tank())
  for _ in 0..3 { expect schedule.add(Recipe { tap: 10, purified: 40 }) }

  Schedule { tank, changes, water: at_end } = schedule
  expect predictions_follow(tank, changes, at_end)
  expect not predictions_follow(tank, changes[1..], at_end)
  expect not predictions_follow(tank, changes[..2], at_end)

  var wrong = copy changes
  edit predicted = wrong[each(0..3)].predicted
  if each(true, false) { predicted.nitrate += 0.01 } else { predicted.hardness -= 0.01 }
  expect not predictions_follow(tank, wrong, at_end)
}
