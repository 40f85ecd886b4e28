// Data that several modules' tests share.
import ./tank { Tank, Target, Targets }
import ./water { Reading, Readings }

// A planted tank with too much nitrate, and hard tap water.
pub fn planted_tank() -> Tank {
  Tank {
    litres: 200,
    max_change_fraction: 0.25,
    readings: Readings { nitrate: 40, hardness: 12 },
    tap: Readings { nitrate: 10, hardness: 16 },
    purified: Readings { nitrate: 0, hardness: 0 },
    targets: targets((5, 20), (6, 9)),
  }
}

pub fn targets(nitrate: (Reading, Reading), hardness: (Reading, Reading)) -> Targets {
  Targets {
    nitrate: Target { min: nitrate.0, max: nitrate.1 },
    hardness: Target { min: hardness.0, max: hardness.1 },
  }
}
