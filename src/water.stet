// Amounts of water, and what's dissolved in it.
import json { Json }
import ./tolerances { rounding_error }

pub type Volume = Decimal(2)
pub type Litres = Volume where 0 <= it <= 1_000_000

// The smallest amount that a keeper measures out, such as a jug or a bucket.
pub type Measure = Volume where 0.01 <= it <= 1_000_000

// A concentration, in whichever unit the keeper's test kit uses. Mixing is the same in all of them.
pub type Concentration = Decimal(2)
pub type Reading = Concentration where 0 <= it <= 100_000
pub const highest_reading: Reading = 100_000

pub data Readings is Json { nitrate: Reading, hardness: Reading }

// Readings as they're worked with. A schedule carries these from change to change and rounds only
// what it shows, so that rounding doesn't add up over many small changes.
pub data Water { nitrate: F64, hardness: F64 }
pub Water is vector

pub fn Readings.water(self) -> Water {
  claim result.nitrate == F64(@nitrate) and result.hardness == F64(@hardness)

  Water { nitrate: F64(@nitrate), hardness: F64(@hardness) }
}

pub fn Water.rounded(self) -> Readings {
  Readings { nitrate: nearest_reading(@nitrate), hardness: nearest_reading(@hardness) }
}

fn nearest_reading(level: F64) -> Reading {
  claim -1 <= level <= 100_001
  claim (F64(result) - level).abs() <= rounding_error

  hundredths = (level * 100).round().to_int(0, 10_000_000) else panic("a mix is between its parts")
  Concentration.units(hundredths)
}

// So many litres of one water.
pub data Part { litres: Litres, water: Water }

// Returns the water in a tank that holds these three parts.
pub fn mix(kept: Part, tap: Part, purified: Part) -> Water {
  require kept.litres + tap.litres + purified.litres > 0

  dissolved = kept.water * F64(kept.litres)
    + tap.water * F64(tap.litres)
    + purified.water * F64(purified.litres)
  dissolved / F64(kept.litres + tap.litres + purified.litres)
}
