// What a schedule's predictions have to be. This judges them and never makes one, so it has its own
// arithmetic: don't merge it with `water.mix`.
part of schedule

// The volume-weighted mix of the remaining tank water and the new water, in the spec's words.
fn weighted_mix(tank: Tank, before: Water, recipe: Recipe) -> Water {
  (volume, tap, purified) = (F64(tank.litres), F64(recipe.tap), F64(recipe.purified))
  remaining = volume - tap - purified
  Water {
    nitrate: (
      before.nitrate * remaining + F64(tank.tap.nitrate) * tap
        + F64(tank.purified.nitrate) * purified
    ) / volume,
    hardness: (
      before.hardness * remaining + F64(tank.tap.hardness) * tap
        + F64(tank.purified.hardness) * purified
    ) / volume,
  }
}

// Nitrate rises by the same amount each day, and hardness doesn't drift.
fn aged(tank: Tank, before: Water, days: DaysWaited) -> Water {
  risen = Concentration.units(days * tank.nitrate_per_day.units)
  Water { nitrate: before.nitrate + F64(risen), hardness: before.hardness }
}

// The water that these changes leave, starting from the tank's first readings.
pub spec fn water_after(tank: Tank, timing: Timing, changes: [Change]) -> Water {
  last = changes.last() else return tank.readings.water()
  earlier = water_after(tank, timing, changes[..changes.size - 1])
  days = days_waited(tank, timing, last, is_first: changes.size == 1)
  weighted_mix(tank, aged(tank, earlier, days), last.recipe())
}

// Catch-up starts on the first day, and its changes are whole multiples of `days_between` apart.
// Upkeep comes `every_days` after that, or after the last change.
spec fn days_waited(tank: Tank, timing: Timing, change: Change, is_first: Bool) -> DaysWaited {
  to_first_day = if is_first { timing.days_to_first } else { 0 }
  if change.kind is :upkeep { return to_first_day + (tank.upkeep?.every_days else 0) }

  if is_first { to_first_day } else { change.gaps * timing.days_between }
}

// Whether that change's prediction is the water that it leaves, to the nearest hundredth.
spec fn is_predicted(tank: Tank, timing: Timing, changes: [Change], index: Int) -> Bool {
  change = changes.get(index) else return false
  mixed = water_after(tank, timing, changes[..index + 1])
  is_near(change.predicted.water(), mixed, change_error + drift(index + 1))
}

// This isn't a spec function, since each schedule that's read from the disk is tested by it.
fn predictions_follow(tank: Tank, timing: Timing, changes: [Change], at_end: Water) -> Bool {
  claim if result { is_ordinary(at_end) }
  claim if is_ordinary(at_end) {
    result
      == (is_near(at_end, water_after(tank, timing, changes), drift(changes.size))
        and every index in 0..changes.size { is_predicted(tank, timing, changes, index) })
  }

  if not is_ordinary(at_end) { return false }

  var mixed = tank.readings.water()
  for index, change in changes {
    invariant identical(mixed, water_after(tank, timing, changes[..index]))
    invariant every earlier in 0..index { is_predicted(tank, timing, changes, earlier) }

    days = days_before(tank, timing, index, change.kind, change.gaps)
    mixed = weighted_mix(tank, aged(tank, mixed, days), change.recipe())

    // That's `change_error`, and the claim above holds the two together. It's written out because
    // saved/ records this code, and after an edit here no earlier build could open the data.
    if not is_near(change.predicted.water(), mixed, 0.005_002 + drift(index + 1)) {
      prove not is_predicted(tank, timing, changes, index)
      return false
    }
  }

  is_near(at_end, mixed, drift(changes.size))
}

// The proofs about rounding need to know that these floats are of an ordinary size.
fn is_ordinary(levels: Water) -> Bool {
  -1 <= levels.nitrate <= 100_001 and -1 <= levels.hardness <= 100_001
}

// How far the floats' own rounding may have moved a reading, after this many changes.
fn drift(changes: Int) -> F64 { F64(changes) * 2e-7 }

pub fn is_near(a: Water, b: Water, error: F64) -> Bool {
  (a.nitrate - b.nitrate).abs() <= error and (a.hardness - b.hardness).abs() <= error
}

fn Change.recipe(self) -> Recipe { Recipe { tap: @tap, purified: @purified } }
