// Amounts of water, and what's dissolved in it.
import json { Json }

pub type Volume = Decimal(2)
pub type Litres = Volume where 0 <= it <= 1_000_000

// A concentration, in whichever unit the keeper's test kit uses. Mixing is the same in all of them.
pub type Concentration = Decimal(2)
pub type Reading = Concentration where 0 <= it <= 100_000

pub data Readings is Json { nitrate: Reading, hardness: Reading }
