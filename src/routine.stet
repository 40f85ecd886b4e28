// Chooses an upkeep routine: one change that holds both ranges, however often it's repeated.
//
// A repeated change takes the tank steadily toward levels at which it removes just what builds up.
// So if those are in range, and the tank starts in range, it never leaves.
part proofs/routine

import ./calendar { DaysBetween }
import ./reach
import ./schedule { Recipe }
import ./tank { Tank, Target }

// How many measures to look on each side of the ideal size, for one that can be mixed.
const sizes_each_way = 10_000

pub fn find(tank: Tank, every_days: DaysBetween) -> Recipe? {
  require tank.has_build_up()

  claim if result is some(recipe) { holds_for_ever(tank, every_days, recipe) }

  aim = try reach.routine(tank, every_days)
  (share, largest) = (aim.tap + aim.purified, tank.most_measures())
  in_tank = F64(tank.litres.units) / F64(tank.measure_litres.units)
  ideal = (share * in_tank).round().to_int_clamped(0, largest)
  for step in 0..=min(sizes_each_way, largest) {
    for size in [ideal - step, ideal + step] {
      if not (0 < size <= largest) { continue }

      (least, most) = taps_that_hold(tank, every_days, size) else continue
      tap = (F64(size) * aim.tap / share).round().to_int_clamped(least, most)
      recipe = Recipe { tap: tank.measures(tap), purified: tank.measures(size - tap) }
      if holds_for_ever(tank, every_days, recipe) { return recipe }
    }
  }

  none
}

// The most days that there can be between a routine's changes.
pub fn longest_gap(tank: Tank) -> DaysBetween? {
  for every_days in reverse 1..366 {
    if find(tank, every_days) is not none { return every_days }
  }

  none
}

pub fn holds_for_ever(tank: Tank, every_days: DaysBetween, recipe: Recipe) -> Bool {
  (tap, litres) = (recipe.tap.units, recipe.tap.units + recipe.purified.units)
  0 < litres <= tank.largest_change().units
    and margins(tank, every_days, litres)
      .all(margin => margin.with_no_tap + margin.per_tap * tap > 0)
}

// How far the level that a routine leads to is inside one end of a range, in exact arithmetic. It's
// multiplied by the litres changed, so only its sign matters.
data Margin { with_no_tap: Int, per_tap: Int }

// Litres are in hundredths. Levels are in halves of a hundredth, since one that's less than that
// outside a range shows as inside it.
fn margins(tank: Tank, every_days: DaysBetween, litres: Int) -> [Margin; 4] {
  Tank { tap, purified, targets, .. } = tank
  (volume, rise) = (tank.litres.units, 2 * tank.build_up(every_days).units)
  (nitrate, more_nitrate) =
    (2 * purified.nitrate.units * litres, 2 * (tap.nitrate.units - purified.nitrate.units))
  (hardness, more_hardness) =
    (2 * purified.hardness.units * litres, 2 * (tap.hardness.units - purified.hardness.units))

  // Nitrate is lowest just after a change, and highest just before one.
  [
    Margin {
      with_no_tap: nitrate
        + rise * (volume - litres)
        - (2 * targets.nitrate.min.units - 1) * litres,
      per_tap: more_nitrate,
    },
    Margin {
      with_no_tap: (2 * targets.nitrate.max.units + 1) * litres - nitrate - rise * volume,
      per_tap: -more_nitrate,
    },
    Margin {
      with_no_tap: hardness - (2 * targets.hardness.min.units - 1) * litres,
      per_tap: more_hardness,
    },
    Margin {
      with_no_tap: (2 * targets.hardness.max.units + 1) * litres - hardness,
      per_tap: -more_hardness,
    },
  ]
}

// The fewest and the most measures of tap water with which a change of `size` measures holds both
// ranges.
fn taps_that_hold(tank: Tank, every_days: DaysBetween, size: Int) -> (Int, Int)? {
  var least = 0, most = size
  for margin in margins(tank, every_days, tank.measures(size).units) {
    per_measure = margin.per_tap * tank.measure_litres.units
    if per_measure > 0 {
      least = max(least, (-margin.with_no_tap).floor_div(per_measure) + 1)
    } else if per_measure < 0 {
      most = min(most, margin.with_no_tap.ceil_div(-per_measure) - 1)
    } else if margin.with_no_tap <= 0 {
      return none
    }
  }

  if least <= most { (least, most) } else { none }
}
