// Keepers type round numbers, so a target often ends exactly at a water's own reading. Tanks that
// are drawn to the hundredth almost never do.
import codec
import random
import sha256
import ./calendar { Timing }
import ./examples { targets }
import ./planner
import ./schedule { Schedule }
import ./tank { Share, Tank, Targets, Upkeep }
import ./water { Concentration, Reading, Readings, Volume }

fn one_of(edit rng: random.Rng, choices: [Int]) -> Int { choices[rng.below(choices.size)] }

fn whole(level: Int) -> Reading { Concentration.units(level * 100) }

fn round_readings(edit rng: random.Rng, nitrates: [Int], hardnesses: [Int], unit: Int) -> Readings {
  Readings {
    nitrate: whole(one_of(edit rng, nitrates)),
    hardness: whole(one_of(edit rng, hardnesses) * unit),
  }
}

fn round_tank(edit rng: random.Rng) -> Tank {
  unit = one_of(edit rng, [1, 10, 20])  // Hardness is in degrees, or in something like ppm.
  hardnesses = [0, 1, 2, 3, 4, 5, 6, 7, 8, 9, 10, 12, 14, 16, 20]
  least = round_readings(edit rng, [0, 0, 1, 2, 5, 10, 15, 20], hardnesses, unit)
  width = round_readings(edit rng, [0, 1, 2, 5, 10, 20], [0, 1, 2, 4], unit)

  Tank {
    litres: Volume.units(100 * one_of(edit rng, [10, 19, 20, 30, 38, 60, 120, 200, 1000])),
    max_change_fraction: Share.units(one_of(edit rng, [200, 500, 1000, 2500, 3333, 5000, 10_000])),
    readings: round_readings(edit rng, [0, 5, 10, 20, 25, 40, 50, 100, 160], hardnesses, unit),
    tap: round_readings(edit rng, [0, 5, 10, 20, 25, 40], hardnesses, unit),
    purified: round_readings(edit rng, [0, 0, 1, 2], [0, 0, 0, 1, 8], unit),
    targets: targets(
      (least.nitrate, least.nitrate + width.nitrate),
      (least.hardness, least.hardness + width.hardness),
    ),
  }
}

// Litres come in hundredths, so each change may add what one of those can.
fn expect_no_needless_hardness(schedule: Schedule) {
  tank = schedule.tank
  ceiling = F64(max(tank.readings.hardness, tank.targets.hardness.max))
  step = 0.01 * F64(max(tank.tap.hardness, tank.purified.hardness)) / F64(tank.litres)
  for index, change in schedule.changes {
    expect F64(change.predicted.hardness) <= ceiling + step * F64(index + 1) + 0.01
  }
}

test "no plan makes the water harder than both its range and its first reading" {
  var rng = random.new(6), soft_starts = 0
  for _ in 0..50_000 {
    tank = round_tank(edit rng)
    schedule = planner.plan(tank) catch _ { continue }
    if tank.readings.hardness < tank.targets.hardness.min { soft_starts += 1 }
    expect_no_needless_hardness(schedule)
  }

  expect soft_starts > 1_000
}

test "nor does a plan with build-up" {
  var rng = random.new(13), planned = 0
  for _ in 0..2_000 {
    per_day = Concentration.units(one_of(edit rng, [1, 10, 50, 200]))
    tank = Tank { ..round_tank(edit rng), nitrate_per_day: per_day }
    schedule = planner.plan(tank, Timing { days_to_first: 1, days_between: 3 }) catch _ { continue }
    expect_no_needless_hardness(schedule)
    planned += 1
  }

  expect planned > 300
}

// A level that's this far outside a range is sure to show as inside it. It's a little less than the
// planner's own, so that no plan that's found here hangs on the floats' rounding.
const sure_leeway = 0.004_99

// How many of the largest tolerated change meet the targets safely, if `tap` hundredths of a litre
// of each are tap water. This calls none of the planner's arithmetic.
fn changes_needed(tank: Tank, tap: Int) -> Int? {
  largest = tank.litres.units * tank.max_change_fraction.units / 10_000
  (tap_share, purified_share) =
    (F64(tap) / F64(tank.litres.units), F64(largest - tap) / F64(tank.litres.units))

  Targets { nitrate: for_nitrate, hardness: for_hardness } = tank.targets

  var nitrate = F64(tank.readings.nitrate), hardness = F64(tank.readings.hardness)
  for count in 1..=365 {
    nitrate += (F64(tank.tap.nitrate) - nitrate) * tap_share
      + (F64(tank.purified.nitrate) - nitrate) * purified_share
    hardness += (F64(tank.tap.hardness) - hardness) * tap_share
      + (F64(tank.purified.hardness) - hardness) * purified_share
    if hardness < F64(for_hardness.min) - sure_leeway { return none }
    if hardness <= F64(for_hardness.max) + sure_leeway
        and F64(for_nitrate.min) - sure_leeway <= nitrate <= F64(for_nitrate.max) + sure_leeway {
      return count
    }
  }

  none
}

test "the planner does as well as any one mix, repeated at the largest size" {
  set_time_limit(120s)
  var rng = random.new(7), planned = 0
  for _ in 0..20_000 {
    tank = round_tank(edit rng)
    largest = tank.largest_change().units

    // That's every mix, for a change of up to two litres.
    mixes = min(largest, 200)
    counts = List.filled_by(mixes + 1, i => changes_needed(tank, largest * i / mixes))
    fewest = counts.filter_map(count => count).min() else continue

    expect planner.plan(tank).changes.size <= fewest
    planned += 1
  }

  expect planned > 4_000
}

fn outcome_text(tank: Tank) -> Text {
  schedule = planner.plan(tank, Timing { days_to_first: 1, days_between: 3 }) catch refusal {
    return "{refusal}"
  }

  if schedule.changes.any(change => change.gaps > 1) { return "waits" }

  schedule.changes.map(change => "{change.tap}+{change.purified} {change.kind}").join(",")
}

// The digest is of what the planner gave before there were measures, but for 140 tanks whose
// catch-up waits. Two of those are then refused for their routine.
test "a tank with no measure gets the changes or refusal that it always did, unless it waits" {
  set_time_limit(120s)
  var rng = random.new(14), outcomes = sha256.Sha256.new()
  for _ in 0..2_000 {
    still = round_tank(edit rng)
    rising = Tank { ..still, nitrate_per_day: Concentration.units(one_of(edit rng, [1, 10, 50])) }
    kept_up = Tank { ..rising, upkeep: Upkeep { every_days: 7, times: 2 } }
    for tank in [still, rising, kept_up] { outcomes.add("{outcome_text(tank)}\n") }
  }

  expect codec.hex(outcomes.digest())
    == "45d9a8cb2b402392744222732ed5d6920c2323cc18f1b8a1103f96a6ffc0c4d7"
}

// A tank whose keeper has a jug or a bucket. Half have build-up.
fn measured_tank(edit rng: random.Rng) -> Tank {
  Tank {
    ..round_tank(edit rng),
    nitrate_per_day: Concentration.units(one_of(edit rng, [0, 0, 10, 50])),
    measure_litres: Volume.units(one_of(edit rng, [50, 100, 250, 500, 1_000])),
  }
}

const daily = Timing { days_to_first: 0, days_between: 1 }

// Whether any `count` changes or fewer, in whole measures, bring these levels into range without
// leaving the water too soft or needlessly hard. This calls none of the planner's arithmetic.
fn has_plan(tank: Tank, nitrate: F64, hardness: F64, count: Int) -> Bool {
  Targets { nitrate: for_nitrate, hardness: for_hardness } = tank.targets
  measure = tank.measure_litres.units
  for litres in measure..=tank.litres.units * tank.max_change_fraction.units / 10_000 by measure {
    for tap in 0..=litres by measure {
      (tap_share, purified_share) =
        (F64(tap) / F64(tank.litres.units), F64(litres - tap) / F64(tank.litres.units))
      new_nitrate = nitrate
        + (F64(tank.tap.nitrate) - nitrate) * tap_share
        + (F64(tank.purified.nitrate) - nitrate) * purified_share
      new_hardness = hardness
        + (F64(tank.tap.hardness) - hardness) * tap_share
        + (F64(tank.purified.hardness) - hardness) * purified_share
      if new_hardness < F64(for_hardness.min) - sure_leeway { continue }
      if new_hardness > F64(max(tank.readings.hardness, for_hardness.max)) + sure_leeway {
        continue
      }

      if new_hardness <= F64(for_hardness.max) + sure_leeway
          and F64(for_nitrate.min) - sure_leeway
            <= new_nitrate
            <= F64(for_nitrate.max) + sure_leeway {
        return true
      }

      if count > 1
          and has_plan(tank, new_nitrate + F64(tank.nitrate_per_day), new_hardness, count - 1) {
        return true
      }
    }
  }

  false
}

// How many changes there's time to try in every way, when each is up to this many measures.
table changes_to_try(most_measures: Int) -> Int {
  1      => 10
  2..=3  => 4
  4..=6  => 3
  7..=20 => 2
  else   => 1
}

test "no short plan in whole measures has fewer changes than the planner's" {
  set_time_limit(120s)
  var rng = random.new(16), compared = 0
  for _ in 0..30_000 {
    tank = measured_tank(edit rng)
    Targets { nitrate, hardness } = tank.targets
    if nitrate.min == nitrate.max or hardness.min == hardness.max or tank.most_measures() > 100 {
      continue
    }

    fewest = List
        .filled_by(changes_to_try(tank.most_measures()), index => index + 1)
        .first_where(
          count => has_plan(tank, F64(tank.readings.nitrate), F64(tank.readings.hardness), count)
        )
      else continue
    schedule = planner.plan(tank, daily) catch :wait_for_nitrate(_) { continue }
    expect schedule.changes.size <= fewest
    compared += 1
  }

  expect compared > 1_000
}

test "a large measure never makes the water harder than both its range and its first reading" {
  set_time_limit(120s)
  var rng = random.new(17), planned = 0
  for _ in 0..2_000 {
    tank = measured_tank(edit rng)
    schedule = planner.plan(tank, daily) catch _ { continue }
    hardest = schedule.changes.map(change => change.predicted.hardness).max() else continue
    expect hardest <= max(tank.readings.hardness, tank.targets.hardness.max)
    planned += 1
  }

  expect planned > 350
}
