// Looks for plans by brute force, in tanks of round numbers, and expects the planner to do as well.
import random
import ./planner
import ./round_numbers { daily, measured_tank, round_tank }
import ./tank { Tank, Targets }

// A level that's this far outside a range is sure to show as inside it. It's a little less than the
// planner's own, so that no plan that's found here hangs on the floats' rounding.
const sure_leeway = 0.004_99

// How many of the largest tolerated change meet the targets safely, if `tap` hundredths of a litre
// of each are tap water. This calls none of the planner's arithmetic.
fn changes_needed(tank: Tank, tap: Int) -> Int? {
  largest = tank.litres.units * tank.max_change_fraction.units / 10_000
  (tap_share, purified_share) =
    (F64(tap) / F64(tank.litres.units), F64(largest - tap) / F64(tank.litres.units))

  Targets { nitrate: for_nitrate, hardness: for_hardness } = tank.targets

  var nitrate = F64(tank.readings.nitrate), hardness = F64(tank.readings.hardness)
  for count in 1..=365 {
    nitrate += (F64(tank.tap.nitrate) - nitrate) * tap_share
      + (F64(tank.purified.nitrate) - nitrate) * purified_share
    hardness += (F64(tank.tap.hardness) - hardness) * tap_share
      + (F64(tank.purified.hardness) - hardness) * purified_share
    if hardness < F64(for_hardness.min) - sure_leeway { return none }
    if hardness <= F64(for_hardness.max) + sure_leeway
        and F64(for_nitrate.min) - sure_leeway <= nitrate <= F64(for_nitrate.max) + sure_leeway {
      return count
    }
  }

  none
}

test "the planner does as well as any one mix, repeated at the largest size" {
  set_time_limit(120s)
  var rng = random.new(7), planned = 0
  for _ in 0..20_000 {
    tank = round_tank(edit rng)
    largest = tank.largest_change().units

    // That's every mix, for a change of up to two litres.
    mixes = min(largest, 200)
    counts = List.filled_by(mixes + 1, i => changes_needed(tank, largest * i / mixes))
    fewest = counts.filter_map(count => count).min() else continue

    expect planner.plan(tank).changes.size <= fewest
    planned += 1
  }

  expect planned > 4_000
}

// Whether any `count` changes or fewer, in whole measures, bring these levels into range without
// leaving the water too soft or needlessly hard. This calls none of the planner's arithmetic.
fn has_plan(tank: Tank, nitrate: F64, hardness: F64, count: Int) -> Bool {
  Targets { nitrate: for_nitrate, hardness: for_hardness } = tank.targets
  measure = tank.measure_litres.units
  for litres in measure..=tank.litres.units * tank.max_change_fraction.units / 10_000 by measure {
    for tap in 0..=litres by measure {
      (tap_share, purified_share) =
        (F64(tap) / F64(tank.litres.units), F64(litres - tap) / F64(tank.litres.units))
      new_nitrate = nitrate
        + (F64(tank.tap.nitrate) - nitrate) * tap_share
        + (F64(tank.purified.nitrate) - nitrate) * purified_share
      new_hardness = hardness
        + (F64(tank.tap.hardness) - hardness) * tap_share
        + (F64(tank.purified.hardness) - hardness) * purified_share
      if new_hardness < F64(for_hardness.min) - sure_leeway { continue }
      if new_hardness > F64(max(tank.readings.hardness, for_hardness.max)) + sure_leeway {
        continue
      }

      if new_hardness <= F64(for_hardness.max) + sure_leeway
          and F64(for_nitrate.min) - sure_leeway
            <= new_nitrate
            <= F64(for_nitrate.max) + sure_leeway {
        return true
      }

      if count > 1
          and has_plan(tank, new_nitrate + F64(tank.nitrate_per_day), new_hardness, count - 1) {
        return true
      }
    }
  }

  false
}

// How many changes there's time to try in every way, when each is up to this many measures.
table changes_to_try(most_measures: Int) -> Int {
  1      => 10
  2..=3  => 4
  4..=6  => 3
  7..=20 => 2
  else   => 1
}

test "no short plan in whole measures has fewer changes than the planner's" {
  set_time_limit(120s)
  var rng = random.new(16), compared = 0
  for _ in 0..30_000 {
    tank = measured_tank(edit rng)
    Targets { nitrate, hardness } = tank.targets
    if nitrate.min == nitrate.max or hardness.min == hardness.max or tank.most_measures() > 100 {
      continue
    }

    fewest = List
        .filled_by(changes_to_try(tank.most_measures()), index => index + 1)
        .first_where(
          count => has_plan(tank, F64(tank.readings.nitrate), F64(tank.readings.hardness), count)
        )
      else continue
    schedule = planner.plan(tank, daily) catch :wait_for_nitrate(_) { continue }
    expect schedule.changes.size <= fewest
    compared += 1
  }

  expect compared > 1_000
}
