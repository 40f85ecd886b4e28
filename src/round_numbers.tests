// Tanks of round numbers, for other tests to draw. Keepers type those, so a target often ends
// exactly at a water's own reading. Tanks that are drawn to the hundredth almost never do.
import random
import ./calendar { Timing }
import ./examples { targets }
import ./tank { Share, Tank }
import ./water { Concentration, Reading, Readings, Volume }

pub fn one_of(edit rng: random.Rng, choices: [Int]) -> Int { choices[rng.below(choices.size)] }

fn whole(level: Int) -> Reading { Concentration.units(level * 100) }

fn round_readings(edit rng: random.Rng, nitrates: [Int], hardnesses: [Int], unit: Int) -> Readings {
  Readings {
    nitrate: whole(one_of(edit rng, nitrates)),
    hardness: whole(one_of(edit rng, hardnesses) * unit),
  }
}

pub fn round_tank(edit rng: random.Rng) -> Tank {
  unit = one_of(edit rng, [1, 10, 20])  // Hardness is in degrees, or in something like ppm.
  hardnesses = [0, 1, 2, 3, 4, 5, 6, 7, 8, 9, 10, 12, 14, 16, 20]
  least = round_readings(edit rng, [0, 0, 1, 2, 5, 10, 15, 20], hardnesses, unit)
  width = round_readings(edit rng, [0, 1, 2, 5, 10, 20], [0, 1, 2, 4], unit)

  Tank {
    litres: Volume.units(100 * one_of(edit rng, [10, 19, 20, 30, 38, 60, 120, 200, 1000])),
    max_change_fraction: Share.units(one_of(edit rng, [200, 500, 1000, 2500, 3333, 5000, 10_000])),
    readings: round_readings(edit rng, [0, 5, 10, 20, 25, 40, 50, 100, 160], hardnesses, unit),
    tap: round_readings(edit rng, [0, 5, 10, 20, 25, 40], hardnesses, unit),
    purified: round_readings(edit rng, [0, 0, 1, 2], [0, 0, 0, 1, 8], unit),
    targets: targets(
      (least.nitrate, least.nitrate + width.nitrate),
      (least.hardness, least.hardness + width.hardness),
    ),
  }
}

// A tank whose keeper has a jug or a bucket. Half have build-up.
pub fn measured_tank(edit rng: random.Rng) -> Tank {
  Tank {
    ..round_tank(edit rng),
    nitrate_per_day: Concentration.units(one_of(edit rng, [0, 0, 10, 50])),
    measure_litres: Volume.units(one_of(edit rng, [50, 100, 250, 500, 1_000])),
  }
}

pub const daily = Timing { days_to_first: 0, days_between: 1 }
