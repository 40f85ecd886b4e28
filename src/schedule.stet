// A tank's water changes, in order. A change can only get into a Schedule through `add`, which
// refuses an unsafe one, so the safety rules hold however the planner chooses them.
part predictions, proofs/predictions

import server/store
import ./calendar { DaysBetween, DaysWaited, Gaps, Timing }
import ./tank { Tank }
import ./tolerances { change_error, plan_error, rounding_error }
import ./water { Concentration, Litres, Part, Readings, Water, highest_reading }

// The new water for one change.
pub data Recipe { tap: Litres, purified: Litres }

// Catch-up brings a tank into its ranges, and upkeep holds it there.
pub type Kind = catch_up | upkeep

pub data Change {
  litres: Litres,
  tap: Litres,
  purified: Litres,
  predicted: Readings,
  kind: Kind = :catch_up,
  gaps: Gaps = 1,  // It only counts for a catch-up change that isn't the first.
}

pub type Schedule {
  pub readonly tank: Tank,
  pub readonly changes: List<Change>,
  pub readonly water: Water,  // What the tank holds after the last change.
  pub readonly timing: Timing = Timing {},
}
  // No change replaces more than the livestock tolerates. The fraction is in ten-thousandths.
  claim every change in @changes {
    change.litres.units * 10_000 <= @tank.litres.units * @tank.max_change_fraction.units
  }

  // The two waters add up to the litres changed, and neither is negative.
  claim every change in @changes {
    change.tap + change.purified == change.litres and change.tap >= 0 and change.purified >= 0
  }

  // Each water is a whole number of the keeper's measures.
  claim every change in @changes {
    change.tap.units % @tank.measure_litres.units == 0
      and change.purified.units % @tank.measure_litres.units == 0
  }

  // Nobody is asked to change nothing, or to drain more than the tank holds.
  claim every change in @changes { 0 < change.litres <= @tank.litres }

  // Hardness is never predicted below the target minimum.
  claim every change in @changes { change.predicted.hardness >= @tank.targets.hardness.min }

  // Nitrate never builds up past the highest reading, by the first day or before any change.
  claim @tank.nitrate_after(@timing.days_to_first) <= 100_000
  claim every index, change in @changes {
    nitrate_before_change(@tank, @timing, @changes, index, change.kind, change.gaps) <= 100_000
  }

  // An upkeep change finds the tank in range, and leaves it so until the next is due.
  claim every index, change in @changes {
    if change.kind is :upkeep {
      @tank.targets.nitrate.min
          <= nitrate_before_change(@tank, @timing, @changes, index, :upkeep, change.gaps)
          <= @tank.targets.nitrate.max
        and @tank.is_settled_at(change.predicted)
    }
  }

  // Every prediction follows from the tank's first readings, its build-up and the changes up to it.
  // Keep any claim about floats inside that function: with one here, no rule about the tanks' table
  // is proved.
  claim predictions_follow(@tank, @timing, @changes, @water)

pub Schedule is store.Row

pub fn Schedule.new(tank: Tank, timing: Timing = Timing {}) -> Schedule {
  require tank.nitrate_after(timing.days_to_first) <= highest_reading

  claim result.tank == tank and result.timing == timing and result.changes.is_empty()
  claim identical(result.water, tank.readings.water())

  Schedule { tank, changes: [], water: tank.readings.water(), timing }
}

// The readings once every change has been made, or on the first day if there are none.
pub fn Schedule.final_readings(self) -> Readings {
  @changes.last()?.predicted
    else Readings { ..@tank.readings, nitrate: @tank.nitrate_after(@timing.days_to_first) }
}

// The prediction for just before that change.
pub fn Schedule.nitrate_before(self, index: Int) -> Concentration {
  nitrate_before_change(@tank, @timing, @changes, index, @changes[index].kind, @changes[index].gaps)
}

// Build-up comes in whole hundredths, so adding it to a rounded prediction loses nothing. Keep
// both ends of the test on `index`: with one, or with `get`, no rule about the tanks' table is
// proved.
fn nitrate_before_change(
  tank: Tank,
  timing: Timing,
  changes: [Change],
  index: Int,
  kind: Kind,
  gaps: Gaps,
) -> Concentration {
  last = if 0 < index <= changes.size { changes[index - 1].predicted } else { tank.readings }
  last.nitrate + tank.build_up(days_before(tank, timing, index, kind, gaps))
}

// The days since the change before that one, or since the readings.
fn days_before(tank: Tank, timing: Timing, index: Int, kind: Kind, gaps: Gaps) -> DaysWaited {
  match kind {
    :catch_up => if index == 0 { timing.days_to_first } else { timing.days_between * gaps }
    :upkeep => if index == 0 { timing.days_to_first + tank.upkeep_gap() } else { tank.upkeep_gap() }
  }
}

// How long after the first day that change comes. The caller gives `days_between`, since `@timing`
// only has the keeper's if the tank has build-up.
pub fn Schedule.days_after_first(self, index: Int, days_between: DaysBetween) -> Int {
  from_first_day = Timing { days_to_first: 0, days_between }
  var days = 0
  for at, change in @changes[..index + 1] {
    days += days_before(@tank, from_first_day, at, change.kind, change.gaps)
  }

  days
}

// What the tank holds on the day of its next change.
pub fn Schedule.water_before_next(self, kind: Kind = :catch_up, gaps: Gaps = 1) -> Water {
  built_up = @tank.build_up(days_before(@tank, @timing, @changes.size, kind, gaps))
  Water { ..@water, nitrate: @water.nitrate + F64(built_up) }
}

pub fn Schedule.is_on_target(self) -> Bool { @tank.is_settled_at(@final_readings()) }

// Adds a change, or returns false if it's empty, is too large, isn't in whole measures, would leave
// the water too soft or too hard, or comes after nitrate has passed the highest reading. Upkeep
// also has to find the schedule on target, and leave it so.
pub fn Schedule.add(edit self, recipe: Recipe, kind: Kind = :catch_up, gaps: Gaps = 1) -> Bool {
  spec that_day = aged(
    old @tank,
    old @water,
    days_before(old @tank, old @timing, (old @changes).size, kind, gaps),
  )
  spec expected = weighted_mix(old @tank, that_day, recipe)

  claim @tank == old @tank and @timing == old @timing
  claim if not result { identical(self, old self) }
  claim if result {
    @changes
      == old @changes + [
        Change {
          litres: recipe.tap + recipe.purified,
          tap: recipe.tap,
          purified: recipe.purified,
          predicted: @water.rounded(),
          kind,
          gaps,
        },
      ]
  }

  claim if result {
    not @tank.is_too_hard(@final_readings().hardness, @changes.size)
  }

  claim if result and kind is :upkeep { (old self).is_on_target() and @is_on_target() }

  // The tank then holds the mix, and the prediction is that to the nearest hundredth.
  claim if result {
    (@water.nitrate - expected.nitrate).abs() <= 1e-8
      and (@water.hardness - expected.hardness).abs() <= 1e-8
  }

  claim if result {
    (F64(@final_readings().nitrate) - expected.nitrate).abs() <= change_error
      and (F64(@final_readings().hardness) - expected.hardness).abs() <= change_error
  }

  Recipe { tap, purified } = recipe
  if not (0 < tap + purified <= @tank.tolerated_litres()) { return false }
  if not (@tank.can_measure(tap) and @tank.can_measure(purified)) { return false }
  litres: Litres = tap + purified

  before = @water_before_next(kind, gaps)
  shown_before = nitrate_before_change(@tank, @timing, @changes, @changes.size, kind, gaps)
  if shown_before > highest_reading or not is_ordinary(before) { return false }

  mixed = after_change(@tank, before, recipe)
  predicted = mixed.rounded()
  if predicted.hardness < @tank.targets.hardness.min { return false }
  if @tank.is_too_hard(predicted.hardness, @changes.size + 1) { return false }
  if kind is :upkeep and not (@is_on_target() and @tank.is_settled_at(predicted)) { return false }

  prove is_near(mixed, expected, 1e-8)
  prove is_near(predicted.water(), expected, change_error)

  change = Change { litres, tap, purified, predicted, kind, gaps }
  proof one_more_follows(@tank, @timing, @changes, @water, change, mixed)
  @changes.push(change)
  @water = mixed
  prove @final_readings() == predicted
  true
}

fn after_change(tank: Tank, before: Water, recipe: Recipe) -> Water {
  proved require recipe.tap + recipe.purified <= tank.litres and is_ordinary(before)

  claim is_near(result, weighted_mix(tank, before, recipe), 1e-8)

  water.mix(
    Part { litres: tank.litres - recipe.tap - recipe.purified, water: before },
    Part { litres: recipe.tap, water: tank.tap.water() },
    Part { litres: recipe.purified, water: tank.purified.water() },
  )
}
