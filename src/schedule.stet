// A tank's water changes, in order. A change can only get into a Schedule through `add`, which
// refuses an unsafe one, so the safety rules hold however the planner chooses them.
part predictions, proofs/predictions

import server/store
import ./tank { Tank }
import ./water { Litres, Part, Reading, Readings, Water }

// The new water for one change.
pub data Recipe { tap: Litres, purified: Litres }

// Catch-up brings a tank into its ranges, and upkeep holds it there.
pub type Kind = catch_up | upkeep

pub data Change {
  litres: Litres,
  tap: Litres,
  purified: Litres,
  predicted: Readings,
  kind: Kind = :catch_up,
}

pub type Schedule {
  pub readonly tank: Tank,
  pub readonly changes: List<Change>,
  pub readonly water: Water,  // What the tank holds after the last change.
}
  // No change replaces more than the livestock tolerates. The fraction is in ten-thousandths.
  claim every change in @changes {
    change.litres.units * 10_000 <= @tank.litres.units * @tank.max_change_fraction.units
  }

  // The two waters add up to the litres changed, and neither is negative.
  claim every change in @changes {
    change.tap + change.purified == change.litres and change.tap >= 0 and change.purified >= 0
  }

  // Nobody is asked to change nothing, or to drain more than the tank holds.
  claim every change in @changes { 0 < change.litres <= @tank.litres }

  // Hardness is never predicted below the target minimum.
  claim every change in @changes { change.predicted.hardness >= @tank.targets.hardness.min }

  // Every prediction follows from the tank's first readings and the changes up to it. Keep any
  // claim about floats inside that function: with one here, no rule about the tanks' table is
  // proved.
  claim predictions_follow(@tank, @changes, @water)

pub Schedule is store.Row

pub fn Schedule.new(tank: Tank) -> Schedule {
  claim result.tank == tank and result.changes.is_empty()
  claim identical(result.water, tank.readings.water())

  Schedule { tank, changes: [], water: tank.readings.water() }
}

// The readings once every change has been made.
pub fn Schedule.final_readings(self) -> Readings { @changes.last()?.predicted else @tank.readings }

// The prediction for just before that change.
pub fn Schedule.nitrate_before(self, index: Int) -> Reading {
  if index == 0 { @tank.readings.nitrate } else { @changes[index - 1].predicted.nitrate }
}

pub fn Schedule.is_on_target(self) -> Bool { @tank.targets.are_met_by(@final_readings()) }

// Adds a change, or returns false if it's empty, is too large or would leave the water too soft.
pub fn Schedule.add(edit self, recipe: Recipe) -> Bool {
  spec expected = weighted_mix(old @tank, old @water, recipe)

  claim @tank == old @tank
  claim if not result { identical(self, old self) }
  claim if result {
    @changes
      == old @changes + [
        Change {
          litres: recipe.tap + recipe.purified,
          tap: recipe.tap,
          purified: recipe.purified,
          predicted: @water.rounded(),
        },
      ]
  }

  // The tank then holds the mix, and the prediction is that to the nearest hundredth.
  claim if result {
    (@water.nitrate - expected.nitrate).abs() <= 1e-8
      and (@water.hardness - expected.hardness).abs() <= 1e-8
  }

  claim if result {
    (F64(@final_readings().nitrate) - expected.nitrate).abs() <= 0.005_002
      and (F64(@final_readings().hardness) - expected.hardness).abs() <= 0.005_002
  }

  Recipe { tap, purified } = recipe
  if not (0 < tap + purified <= @tank.largest_change()) { return false }
  litres: Litres = tap + purified

  prove is_ordinary(@water)
  mixed = after_change(@tank, @water, recipe)
  predicted = mixed.rounded()
  if predicted.hardness < @tank.targets.hardness.min { return false }

  change = Change { litres, tap, purified, predicted }
  proof one_more_follows(@tank, @changes, @water, change, mixed)
  @changes.push(change)
  @water = mixed
  true
}

fn after_change(tank: Tank, before: Water, recipe: Recipe) -> Water {
  proved require recipe.tap + recipe.purified <= tank.litres and is_ordinary(before)

  claim is_near(result, weighted_mix(tank, before, recipe), 1e-8)

  water.mix(
    Part { litres: tank.litres - recipe.tap - recipe.purified, water: before },
    Part { litres: recipe.tap, water: tank.tap.water() },
    Part { litres: recipe.purified, water: tank.purified.water() },
  )
}
