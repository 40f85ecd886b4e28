// Data that several modules' tests share.
import ./tank { Tank, Target, Targets }
import ./water { Readings }

// A planted tank with too much nitrate, and hard tap water.
pub fn planted_tank() -> Tank {
  Tank {
    litres: 200,
    max_change_fraction: 0.25,
    readings: Readings { nitrate: 40, hardness: 12 },
    tap: Readings { nitrate: 10, hardness: 16 },
    purified: Readings { nitrate: 0, hardness: 0 },
    targets: Targets { nitrate: Target { min: 5, max: 20 }, hardness: Target { min: 6, max: 9 } },
  }
}
