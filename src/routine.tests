import random
import ./examples { planted_tank, some_readings, targets }
import ./tank { Share }
import ./water { Concentration, Reading, Volume }

fn planted_making(nitrate_per_day: Reading) -> Tank { Tank { ..planted_tank(), nitrate_per_day } }

// What a tank comes to once a routine has gone on for long enough.
data Steady { nitrate_before: F64, nitrate_after: F64, hardness: F64 }

// Each change removes as much nitrate as builds up. This calls none of the routine's arithmetic.
fn steady_levels(tank: Tank, every_days: Int, recipe: Recipe) -> Steady {
  litres = F64(recipe.tap + recipe.purified)
  of_tap = F64(recipe.tap) / litres
  new_water = tank.tap.water() * of_tap + tank.purified.water() * (1 - of_tap)
  rise = F64(tank.nitrate_per_day) * F64(every_days)
  before = new_water.nitrate + rise * F64(tank.litres) / litres
  Steady { nitrate_before: before, nitrate_after: before - rise, hardness: new_water.hardness }
}

// Whether those levels are in range, once each end is moved outward by `leeway`.
fn is_held(tank: Tank, levels: Steady, leeway: F64) -> Bool {
  (nitrate, hardness) = (tank.targets.nitrate, tank.targets.hardness)
  F64(nitrate.min) - leeway <= levels.nitrate_after
    and levels.nitrate_before <= F64(nitrate.max) + leeway
    and F64(hardness.min) - leeway <= levels.hardness <= F64(hardness.max) + leeway
}

test "a routine is well inside both ranges, where it can be" {
  // At 0.5 a day, even the largest change with the least tap water lets nitrate reach 17.75.
  busy = planted_making(0.5)
  levels = steady_levels(busy, 7, find(busy, 7) else panic("there's one"))
  expect levels.nitrate_before < 18.5 and levels.hardness > 6.4

  light = planted_making(0.05)
  expect is_held(light, steady_levels(light, 7, find(light, 7) else panic("there's one")), -1.3)

  // Hardness has no room at all, which is no reason to crowd nitrate.
  fixed = Tank { ..light, targets: targets((5, 20), (8, 8)) }
  nitrate = steady_levels(fixed, 7, find(fixed, 7) else panic("there's one")).nitrate_after
  expect 10 < nitrate < 15
}

test "the longest gap is the last that the largest change can make up for" {
  // The softest mix has 3.75 of nitrate, and a quarter of the tank is changed.
  expect [0.01, 0.5, 4.06, 4.07].map(rate => {
    longest_gap(planted_making(Concentration.from_float(rate, :half_even) else panic("it fits")))
  }) == [some(365), some(8), some(1), none]
}

test "a routine that only just holds is found" {
  tank = Tank { ..planted_making(0.5), targets: targets((5, 19.75), (6, 9)) }
  expect find(tank, 8) == Recipe { tap: 18.75, purified: 31.25 }
}

test "the longest gap is one that whole measures can hold" {
  // Eight days take over 49 litres, with about 18.75 of them from the tap.
  expect [1, 5, 20, 30].map(litres => {
    longest_gap(Tank { ..planted_making(0.5), measure_litres: Volume.units(100 * litres) })
  }) == [some(8), some(8), some(6), none]
}

// A routine that's found may be half a hundredth outside a range. One that's only just that far out
// may be missed, so it only has to be found if it's a little nearer.
const possible_leeway = 0.005
const sure_leeway = 0.004_999

// These tanks hold few enough measures to try every change.
test "a routine is found whenever one exists, and it holds" {
  measure = each(1, 7, 250)
  var rng = random.new(12), found = 0
  for _ in 0..3_000 {
    low = some_readings(edit rng, 20, 10)
    width = [some_readings(edit rng, 30, 5), some_readings(edit rng, 1, 1)][rng.below(2)]
    tank = Tank {
      ..planted_making(Concentration.units(1 + rng.below([5, 100][rng.below(2)]))),
      litres: Volume.units(1 + rng.below(200 * measure)),
      measure_litres: Volume.units(measure),
      max_change_fraction: Share.units(1 + rng.below(10_000)),
      tap: some_readings(edit rng, 20, 25),
      purified: some_readings(edit rng, 2, 1),
      targets: targets(
        (low.nitrate, low.nitrate + width.nitrate),
        (low.hardness, low.hardness + width.hardness),
      ),
    }

    every_days = 1 + rng.below(10)
    if find(tank, every_days) is some(recipe) {
      expect is_held(tank, steady_levels(tank, every_days, recipe), possible_leeway)
      expect recipe.tap.units % measure == 0 and recipe.purified.units % measure == 0
      found += 1
      continue
    }

    for litres in measure..=tank.tolerated_litres().units by measure {
      for tap in 0..=litres by measure {
        recipe = Recipe { tap: Volume.units(tap), purified: Volume.units(litres - tap) }
        expect not is_held(tank, steady_levels(tank, every_days, recipe), sure_leeway)
      }
    }
  }

  expect found > 500
}

test "no tank makes the search for a routine panic" (given: Tank, every_days: DaysBetween) {
  tank = each(given, Tank { ..given, measure_litres: 0.01 })
  if tank.has_build_up() { _ = find(tank, every_days) }
}
