import ./examples { every_three_days, planted_tank, tank_of, targets }
import ./schedule { Recipe }
import ./water { Concentration, Measure, Reading, Readings }

fn recipes(schedule: Schedule) -> List<Recipe> {
  schedule.changes.map(change => Recipe { tap: change.tap, purified: change.purified })
}

test "a planted tank gets the fewest changes, all alike" {
  schedule = plan(planted_tank())
  expect recipes(schedule) == List.filled(3, Recipe { tap: 9.06, purified: 36.86 })

  // Each change keeps 77.04% of the water, so three keep 45.72%. The rest is 19.73% tap water.
  expect schedule.final_readings() == Readings { nitrate: 19.36, hardness: 7.2 }
}

test "a tank that's in range needs no changes" {
  tank = Tank { ..planted_tank(), readings: Readings { nitrate: 20, hardness: 6 } }
  expect plan(tank).changes.is_empty()
}

test "a target that's met exactly takes no extra change" {
  tank = Tank { ..planted_tank(), max_change_fraction: 0.3, targets: targets((0, 19.6), (0, 20)) }
  expect recipes(plan(tank)) == List.filled(2, Recipe { tap: 0, purified: 60 })
}

test "a tank at its hardness minimum gets no purified water if the tap is no harder" {
  tank = Tank {
    ..planted_tank(),
    readings: Readings { nitrate: 40, hardness: 8.1 },
    tap: Readings { nitrate: 10, hardness: 8.1 },
    targets: targets((0, 20), (8.1, 9)),
  }

  expect plan(tank).changes.map(change => change.purified) == [0, 0, 0, 0]
}

test "nitrate isn't taken below its range, even if the whole tank may be changed" {
  tank = Tank { ..planted_tank(), max_change_fraction: 1, targets: targets((30, 32), (6, 12)) }
  schedule = plan(tank)
  expect schedule.changes.size == 1 and 30 <= schedule.final_readings().nitrate <= 32
}

test "a target of no nitrate is met once none would show" {
  schedule = plan(Tank { ..planted_tank(), targets: targets((0, 0), (0, 9)) })
  expect schedule.final_readings().nitrate == 0
}

test "targets that end at the tap water's own readings are met by tap water alone" {
  // 25 + 55 × (12.67 / 19)^23 is 25.0049, and any purified water would be too soft.
  tank = Tank {
    litres: 19,
    max_change_fraction: 0.3333,
    readings: Readings { nitrate: 80, hardness: 12 },
    tap: Readings { nitrate: 25, hardness: 12 },
    purified: Readings { nitrate: 0, hardness: 0 },
    targets: targets((15, 25), (12, 14)),
  }

  expect recipes(plan(tank)) == List.filled(23, Recipe { tap: 6.33, purified: 0 })
}

test "a mix that can't be measured out at the largest size is still found" {
  // Only a quarter of tap water will do. That's 0.475 litres of 1.9, but 0.47 of 1.88.
  tank = Tank {
    litres: 38,
    max_change_fraction: 0.05,
    readings: Readings { nitrate: 100, hardness: 16 },
    tap: Readings { nitrate: 20, hardness: 10 },
    purified: Readings { nitrate: 0, hardness: 2 },
    targets: targets((0, 5), (4, 5)),
  }

  expect plan(tank).final_readings() == Readings { nitrate: 5, hardness: 4 }
}

test "a plan may have 365 changes, and no more" {
  // 40 × 0.99^365 is 1.021.
  slow = Tank { ..planted_tank(), max_change_fraction: 0.01 }
  expect plan(Tank { ..slow, targets: targets((0, 1.03), (0, 9)) }).changes.size == 364
  expect plan(Tank {
    ..slow,
    readings: Readings { nitrate: 4000, hardness: 12 },
    targets: targets((0, 103), (0, 9)),
  }).changes.size == 365

  expect plan(Tank { ..slow, targets: targets((0, 1.02), (0, 9)) }).changes.size == 365
  expect plan(Tank { ..slow, targets: targets((0, 1.01), (0, 9)) }) fails :too_many_changes
}

test "upkeep is only blamed for too many changes if the catch-up leaves room for some" {
  // 4000 × 0.99^365 is 102.07, and about 1 is left of what builds up.
  slow = Tank {
    ..planted_tank(),
    max_change_fraction: 0.01,
    readings: Readings { nitrate: 4000, hardness: 12 },
    nitrate_per_day: 0.01,
    upkeep: Upkeep { every_days: 1, times: 2 },
  }

  expect plan(Tank { ..slow, targets: targets((0, 104.5), (0, 9)) }) fails :too_much_upkeep(364)
  expect plan(Tank { ..slow, targets: targets((0, 103.5), (0, 9)) }) fails :too_many_changes
}

test "a target that's only met once the prediction is rounded isn't refused" {
  // 50 litres of tap water take hardness from 4 to 6.9975, which shows as 7.00.
  soft = Tank {
    ..planted_tank(),
    readings: Readings { nitrate: 10, hardness: 4 },
    tap: Readings { nitrate: 10, hardness: 15.99 },
    targets: targets((5, 20), (7, 9)),
  }

  expect plan(soft).changes.map(change => change.predicted.hardness) == [7]

  // 50 litres of purified water leave 30.0075 and 9.0075. No mix gives exactly 30.01 and 9.01.
  exact = Tank {
    ..planted_tank(),
    readings: Readings { nitrate: 40.01, hardness: 12.01 },
    tap: Readings { nitrate: 0, hardness: 0 },
    targets: targets((30.01, 30.01), (9.01, 9.01)),
  }

  expect plan(exact).changes.size == 1
}

test "hardness can be held at one level while nitrate comes down" {
  tank = Tank { ..planted_tank(), targets: targets((0, 10), (12, 12)) }
  expect plan(tank).changes.map(change => change.predicted.hardness) == List.filled(9, Reading(12))
}

test "a tank that starts too soft is lifted by its first change, or has no plan" {
  // A quarter of tap water takes hardness from 4 to exactly 7.
  soft = Tank { ..planted_tank(), readings: Readings { nitrate: 40, hardness: 4 } }
  schedule = plan(Tank { ..soft, targets: targets((5, 20), (7, 9)) })
  expect recipes(schedule)[0] == Recipe { tap: 50, purified: 0 }
  expect schedule.changes[0].predicted.hardness == 7 and schedule.changes.size == 4

  expect plan(Tank { ..soft, targets: targets((5, 20), (7.01, 9)) }) fails :too_soft
}

test "a tank that starts too soft isn't lifted past its hardness range" {
  // Half a tank of tap water would take hardness to 13, and save no change.
  tank = Tank {
    litres: 200,
    max_change_fraction: 0.5,
    readings: Readings { nitrate: 80, hardness: 6 },
    tap: Readings { nitrate: 10, hardness: 20 },
    purified: Readings { nitrate: 0, hardness: 1 },
    targets: targets((10, 15), (9, 10)),
  }

  changes = plan(tank).changes
  expect changes.size == 3
  for change in changes { expect change.predicted.hardness <= 10 }
}

test "a tank with no plan is told why" {
  expect plan(Tank { ..planted_tank(), targets: targets((0, 5), (14, 16)) }) fails :out_of_reach
  expect plan(Tank { ..planted_tank(), litres: 0.03 }) fails :tank_too_small

  // The smallest change to this tank takes nitrate from 40 to 32.5 or 30.
  tiny = Tank { ..planted_tank(), litres: 0.04, targets: targets((35, 36), (6, 12)) }
  expect plan(tiny) fails :no_plan_found
}

test "no tank makes the planner panic" (given: Tank, timing: Timing) {
  set_time_limit(120s)
  for tank in [given, Tank { ..given, measure_litres: 0.01 }] {
    _ = plan(Tank { ..tank, nitrate_per_day: 0, upkeep: none }) catch _ {}
    _ = plan(tank, timing) catch _ {}
  }
}

fn hundred_litres() -> Tank {
  Tank {
    litres: 100,
    max_change_fraction: 0.5,
    readings: Readings { nitrate: 38, hardness: 8 },
    tap: Readings { nitrate: 0, hardness: 8 },
    purified: Readings { nitrate: 0, hardness: 8 },
    targets: targets((0, 12), (6, 10)),
    nitrate_per_day: 2,
  }
}

test "build-up is counted when it only just leaves the targets in reach" {
  schedule = plan(hundred_litres(), Timing { days_to_first: 1, days_between: 2 })
  expect schedule.changes.map(change => change.litres) == [50, 50]
  expect [0, 1].map(index => schedule.nitrate_before(index)) == [40, 24]
  expect schedule.changes.map(change => change.predicted.nitrate) == [20, 12]

  older = plan(hundred_litres(), Timing { days_to_first: 4, days_between: 2 })
  expect older.changes.size == 3 and older.nitrate_before(0) == 46
}

test "a planted tank with build-up gets the fewest changes, all alike" {
  schedule = plan(Tank { ..planted_tank(), nitrate_per_day: 0.5 }, every_three_days())
  expect schedule.nitrate_before(0) == 40.5
  expect recipes(schedule) == List.filled(3, Recipe { tap: 5.58, purified: 43.86 })
}

test "whether a tank is in range is judged on the first day" {
  tank = Tank { ..planted_tank(), nitrate_per_day: 0.5 }
  for (nitrate, changes) in [(4.5, 0), (19.0, 0), (19.5, 0), (19.51, 1)] {
    level = Concentration.from_float(nitrate, :half_even) else panic("it's a reading")
    readings = Readings { nitrate: level, hardness: 8 }
    expect plan(Tank { ..tank, readings }, every_three_days()).changes.size == changes
  }
}

test "where only so much water may go, the largest change comes last, to leave the least build-up" {
  // Hardness allows 40% of the old water to be kept. Two equal changes leave 16 + 3.79 of nitrate.
  soft_water = Readings { nitrate: 0, hardness: 0 }
  tank = Tank {
    ..hundred_litres(),
    readings: Readings { nitrate: 40, hardness: 15 },
    tap: soft_water,
    purified: soft_water,
    targets: targets((0, 19.3), (6, 10)),
    nitrate_per_day: 6,
  }

  changes = plan(tank).changes
  expect changes.size == 2 and changes[0].litres < 25 and changes[1].litres > 47
}

test "build-up can supply nitrate that neither water has" {
  tank = Tank {
    ..planted_tank(),
    readings: Readings { nitrate: 2, hardness: 12 },
    tap: Readings { nitrate: 0, hardness: 16 },
  }

  expect plan(tank) fails :out_of_reach

  // A quarter has to go, which leaves 1.875 on the first day. Then it rises 1.5 between changes.
  expect plan(Tank { ..tank, nitrate_per_day: 0.5 }, every_three_days()).changes.size == 4
}

test "waiting for nitrate comes before any other refusal" {
  low = Tank {
    ..planted_tank(),
    readings: Readings { nitrate: 2, hardness: 8 },
    nitrate_per_day: 0.5,
  }

  expect plan(low, every_three_days()) fails :wait_for_nitrate(5)
  expect plan(Tank { ..low, litres: 0.03 }, every_three_days()) fails :wait_for_nitrate(5)
  expect plan(Tank { ..low, nitrate_per_day: 0.49 }, every_three_days()) fails :wait_for_nitrate(6)
  expect plan(Tank { ..low, nitrate_per_day: 0 }).is_on_target()
}

test "build-up is only blamed when the tank would have a plan without it" {
  (tank, timing) = (Tank { ..planted_tank(), nitrate_per_day: 3 }, every_three_days())
  expect plan(tank, timing) fails :cannot_keep_up
  expect plan(Tank { ..tank, targets: targets((0, 5), (14, 16)) }, timing) fails :out_of_reach
  expect plan(Tank { ..tank, targets: targets((0, 99), (14, 16)) }, timing) fails :too_soft
  expect plan(Tank { ..tank, max_change_fraction: 0.001 }, timing) fails :too_many_changes
  expect plan(Tank { ..tank, litres: 0.03 }, timing) fails :tank_too_small
  tiny = Tank { ..tank, litres: 0.04, targets: targets((35, 36), (6, 12)), nitrate_per_day: 0.01 }
  expect plan(tiny, timing) fails :no_plan_found
}

test "a plan that would take nitrate past the highest reading can't keep up" {
  // Hardness takes three changes. The last would start from about 120,000.
  tank = Tank { ..planted_tank(), targets: targets((0, 100_000), (0, 5.5)) }
  expect plan(Tank { ..tank, nitrate_per_day: 40_000 }, Timing { days_to_first: 1 }).changes.size
    == 3
  for days_to_first in [1, 2] {
    expect plan(
      Tank { ..tank, nitrate_per_day: 52_000 },
      Timing { days_to_first },
    ) fails :cannot_keep_up
  }
}

fn hardnesses(schedule: Schedule) -> List<Reading> {
  schedule.changes.map(change => change.predicted.hardness)
}

test "a measure may be as large as the tolerated change, and no larger" {
  schedule = plan(Tank { ..planted_tank(), measure_litres: 50 })
  expect schedule.changes.map(change => change.litres) == [50, 50, 50]
  expect plan(Tank { ..planted_tank(), measure_litres: 50.01 }) fails :tank_too_small
}

test "a bucket that can only lift a soft tank past its range is refused, with build-up too" {
  tank = Tank {
    ..planted_tank(),
    max_change_fraction: 0.1,
    readings: Readings { nitrate: 10, hardness: 5 },
    tap: Readings { nitrate: 10, hardness: 25 },
    targets: targets((5, 20), (6, 6.5)),
  }

  for nitrate_per_day in [Reading(0), Reading(0.5)] {
    expect plan(Tank { ..tank, measure_litres: 20, nitrate_per_day }) fails :no_plan_found
  }

  expect hardnesses(plan(Tank { ..tank, measure_litres: 5 })).all(level => level <= 6.5)
}

fn count_changes(tank: Tank, days_between: Int, measure_litres: Measure) -> Int {
  plan(Tank { ..tank, measure_litres }, Timing { days_to_first: 1, days_between }).changes.size
}

test "a plan in half litres is about as short as the one in litres" {
  soft = tank_of(75, 0.2, (100, 4), (20, 16), (0, 0), (5, 7), (5, 9), per_day: 0.05)
  expect count_changes(soft, 3, 1) <= 29 and count_changes(soft, 3, 0.5) <= 32

  hard = tank_of(200, 0.2, (15, 15), (20, 25), (0, 0), (5, 7), (7, 9), per_day: 0.05)
  expect count_changes(hard, 7, 1) <= 27 and count_changes(hard, 7, 0.5) <= 30
}

test "a plan in buckets doesn't stall where the targets are only just in reach" {
  // Plans of 12, 40 and 22 changes are known.
  daily = tank_of(75, 0.5, (50, 5), (30, 25), (1, 0), (0, 10), (6, 10), per_day: 1)
  expect count_changes(daily, 1, 10) <= 15

  fortnightly = tank_of(40, 0.15, (50, 10), (0, 25), (0, 0), (5, 10), (10, 11), per_day: 0.1)
  expect count_changes(fortnightly, 14, 2) <= 40

  narrow = tank_of(180, 0.15, (40, 2), (40, 20), (2, 0), (0, 10), (2, 2.5), per_day: 0.2)
  expect count_changes(narrow, 2, 5) <= 22
}
