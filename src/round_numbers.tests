// Keepers type round numbers, so a target often ends exactly at a water's own reading. Tanks that
// are drawn to the hundredth almost never do.
import random
import ./examples { targets }
import ./planner
import ./tank { Share, Tank }
import ./water { Concentration, Reading, Readings, Volume }

fn one_of(edit rng: random.Rng, choices: [Int]) -> Int { choices[rng.below(choices.size)] }

fn whole(level: Int) -> Reading { Concentration.units(level * 100) }

fn round_readings(edit rng: random.Rng, nitrates: [Int], hardnesses: [Int], unit: Int) -> Readings {
  Readings {
    nitrate: whole(one_of(edit rng, nitrates)),
    hardness: whole(one_of(edit rng, hardnesses) * unit),
  }
}

fn round_tank(edit rng: random.Rng) -> Tank {
  unit = one_of(edit rng, [1, 10, 20])  // Hardness is in degrees, or in something like ppm.
  hardnesses = [0, 1, 2, 3, 4, 5, 6, 7, 8, 9, 10, 12, 14, 16, 20]
  least = round_readings(edit rng, [0, 0, 1, 2, 5, 10, 15, 20], hardnesses, unit)
  width = round_readings(edit rng, [0, 1, 2, 5, 10, 20], [0, 1, 2, 4], unit)

  Tank {
    litres: Volume.units(100 * one_of(edit rng, [10, 19, 20, 30, 38, 60, 120, 200, 1000])),
    max_change_fraction: Share.units(one_of(edit rng, [200, 500, 1000, 2500, 3333, 5000, 10_000])),
    readings: round_readings(edit rng, [0, 5, 10, 20, 25, 40, 50, 100, 160], hardnesses, unit),
    tap: round_readings(edit rng, [0, 5, 10, 20, 25, 40], hardnesses, unit),
    purified: round_readings(edit rng, [0, 0, 1, 2], [0, 0, 0, 1, 8], unit),
    targets: targets(
      (least.nitrate, least.nitrate + width.nitrate),
      (least.hardness, least.hardness + width.hardness),
    ),
  }
}

test "no plan makes the water harder than both its range and its first reading" {
  var rng = random.new(6), soft_starts = 0
  for _ in 0..50_000 {
    tank = round_tank(edit rng)
    schedule = planner.plan(tank) catch _ { continue }
    if tank.readings.hardness < tank.targets.hardness.min { soft_starts += 1 }

    // Litres come in hundredths, so each change may add what one of those can.
    ceiling = F64(max(tank.readings.hardness, tank.targets.hardness.max))
    step = 0.01 * F64(max(tank.tap.hardness, tank.purified.hardness)) / F64(tank.litres)
    for index, change in schedule.changes {
      expect F64(change.predicted.hardness) <= ceiling + step * F64(index + 1) + 0.01
    }
  }

  expect soft_starts > 1_000
}
