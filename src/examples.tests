// Data that several modules' tests share.
import random
import time { Date }
import ./calendar { Calendar, Timing }
import ./tank { Fraction, Tank, Target, Targets }
import ./water { Concentration, Litres, Reading, Readings }

// A planted tank with too much nitrate, and hard tap water.
pub fn planted_tank() -> Tank {
  Tank {
    litres: 200,
    max_change_fraction: 0.25,
    readings: Readings { nitrate: 40, hardness: 12 },
    tap: Readings { nitrate: 10, hardness: 16 },
    purified: Readings { nitrate: 0, hardness: 0 },
    targets: targets((5, 20), (6, 9)),
  }
}

// Each pair is nitrate and hardness, or the ends of a range.
pub type Pair = (Reading, Reading)

pub fn tank_of(
  litres: Litres,
  fraction: Fraction,
  readings: Pair,
  tap: Pair,
  purified: Pair,
  nitrate: Pair,
  hardness: Pair,
  per_day: Reading = 0,
) -> Tank {
  Tank {
    litres,
    max_change_fraction: fraction,
    readings: Readings { nitrate: readings.0, hardness: readings.1 },
    tap: Readings { nitrate: tap.0, hardness: tap.1 },
    purified: Readings { nitrate: purified.0, hardness: purified.1 },
    targets: targets(nitrate, hardness),
    nitrate_per_day: per_day,
  }
}

pub fn targets(nitrate: (Reading, Reading), hardness: (Reading, Reading)) -> Targets {
  Targets {
    nitrate: Target { min: nitrate.0, max: nitrate.1 },
    hardness: Target { min: hardness.0, max: hardness.1 },
  }
}

pub fn some_readings(edit rng: random.Rng, most_nitrate: Int, most_hardness: Int) -> Readings {
  Readings {
    nitrate: Concentration.units(rng.below(most_nitrate * 100)),
    hardness: Concentration.units(rng.below(most_hardness * 100)),
  }
}

pub fn every_other_day() -> Calendar {
  Calendar { first_day: Date { year: 2027, month: 3, day: 2 }, days_between: 2, time_zone: "UTC" }
}

// From the day after the readings.
pub fn every_three_days() -> Timing { Timing { days_to_first: 1, days_between: 3 } }
