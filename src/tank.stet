// What a keeper tells the planner about a tank.
import json { Json }
import ./calendar { DaysWaited, DaysBetween }
import ./water { Concentration, Litres, Measure, Reading, Readings, Volume }

pub type Share = Decimal(4)
pub type Fraction = Share where 0 < it <= 1

// Both ends are in the range.
pub data Target is Json { min: Reading, max: Reading } where min <= max, "min can't be above max"

pub data Targets is Json { nitrate: Target, hardness: Target }

pub fn Targets.are_met_by(self, readings: Readings) -> Bool {
  @nitrate.min <= readings.nitrate <= @nitrate.max
    and @hardness.min <= readings.hardness <= @hardness.max
}

pub type Times = Int where 1 <= it <= 365

// The changes that follow the catch-up.
pub data Upkeep is Json { every_days: DaysBetween, times: Times }

pub data Tank is Json {
  litres: Litres,
  max_change_fraction: Fraction,  // The most that the livestock tolerates changing at once.
  readings: Readings,
  tap: Readings,
  purified: Readings,
  targets: Targets,
  nitrate_per_day: Reading = 0,
  upkeep: Upkeep? = none,
  measure_litres: Measure = 0.01,
}
  where litres > 0, "litres has to be above 0",
    upkeep is none or nitrate_per_day > 0, "upkeep needs nitrate_per_day above 0"

// The most that may be changed at once, rounded down to a hundredth of a litre.
pub fn Tank.tolerated_litres(self) -> Litres {
  Volume.units(@litres.units * @max_change_fraction.units / 10_000)
}

// How many whole measures fit in that.
pub fn Tank.most_measures(self) -> Int { @tolerated_litres().units / @measure_litres.units }

pub fn Tank.measures(self, count: Int) -> Litres { Volume.units(count * @measure_litres.units) }

pub fn Tank.largest_change(self) -> Litres { @measures(@most_measures()) }

// A change of this much or less only passes the time, if it leaves nitrate waiting to build up.
pub fn Tank.small_change(self) -> Litres { Volume.units(@tolerated_litres().units / 20) }

pub fn Tank.has_large_measure(self) -> Bool { @measure_litres > 0.01 }

pub fn Tank.can_measure(self, amount: Litres) -> Bool { amount.units % @measure_litres.units == 0 }

pub fn Tank.largest_share(self) -> F64 { F64(@largest_change()) / F64(@litres) }

pub fn Tank.measure_share(self) -> F64 { F64(@measure_litres) / F64(@litres) }

pub fn Tank.has_build_up(self) -> Bool { @nitrate_per_day > 0 }

// The nitrate that the livestock makes in this many days.
pub fn Tank.build_up(self, days: DaysWaited) -> Concentration {
  Concentration.units(@nitrate_per_day.units * days)
}

// Its nitrate this many days after its readings, if no water is changed.
pub fn Tank.nitrate_after(self, days: DaysWaited) -> Concentration {
  @readings.nitrate + @build_up(days)
}

// Its readings then, or none if nitrate has passed the highest.
pub fn Tank.readings_after(self, days: DaysWaited) -> Readings? {
  Readings { ..@readings, nitrate: try Reading.of(@nitrate_after(days)) }
}

// The days between upkeep changes, or 0 with no upkeep. The catch-up has to leave the tank in range
// for that long, and so does each upkeep change.
pub fn Tank.upkeep_gap(self) -> DaysWaited { @upkeep?.every_days else 0 }

// The most nitrate that lasts that long. It can be below the minimum.
pub fn Tank.most_that_lasts(self) -> Concentration {
  @targets.nitrate.max - @build_up(@upkeep_gap())
}

// Whether these readings are in range, and stay so until the next upkeep change, if there's upkeep.
pub fn Tank.is_settled_at(self, readings: Readings) -> Bool {
  @targets.are_met_by(readings) and readings.nitrate <= @most_that_lasts()
}

pub fn Tank.starts_too_soft(self) -> Bool { @readings.hardness < @targets.hardness.min }

// Whether a plan mustn't leave this hardness after that many changes. It may be as high as its
// maximum or its first reading, and only the rounding to hundredths of a litre may take it higher.
pub fn Tank.is_too_hard(self, hardness: Reading, changes: Size) -> Bool {
  over = hardness - max(@readings.hardness, @targets.hardness.max)
  if over <= 0 { return false }

  by_rounding = i128(max(@tap.hardness, @purified.hardness).units) * changes
  @has_large_measure() or (over.units - 1) * @litres.units > by_rounding
}
