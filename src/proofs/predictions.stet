// Why a schedule's predictions still follow from its first readings once a change is added.
part of schedule

// Two levels that get the same change end up no further apart, but for the floats' rounding.
proof fn mixing_keeps_levels_near(
  a: F64,
  b: F64,
  error: F64,
  volume: F64,
  remaining: F64,
  tap: F64,
  purified: F64,
  in_tap: F64,
  in_purified: F64,
) {
  require a.abs() <= 1e6, b.abs() <= 6.1e7, 0 <= error <= 6e7, (a - b).abs() <= error
  require 0.009 <= volume <= 1e6,
    remaining.abs() <= volume,
    0 <= tap <= volume,
    0 <= purified <= volume
  require 0 <= in_tap <= 1e5, 0 <= in_purified <= 1e5

  claim (
    (a * remaining + in_tap * tap + in_purified * purified) / volume
      - (b * remaining + in_tap * tap + in_purified * purified) / volume
  ).abs() <= error + 8e-8
}

proof fn mixing_keeps_waters_near(tank: Tank, a: Water, b: Water, recipe: Recipe, error: F64) {
  require recipe.tap + recipe.purified <= tank.litres
  require is_ordinary(a), 0 <= error <= 6e7, is_near(a, b, error)

  claim is_near(weighted_mix(tank, a, recipe), weighted_mix(tank, b, recipe), error + 8e-8)

  (volume, tap, purified) = (F64(tank.litres), F64(recipe.tap), F64(recipe.purified))
  remaining = volume - tap - purified
  mixing_keeps_levels_near(
    a.nitrate,
    b.nitrate,
    error,
    volume,
    remaining,
    tap,
    purified,
    F64(tank.tap.nitrate),
    F64(tank.purified.nitrate),
  )
  mixing_keeps_levels_near(
    a.hardness,
    b.hardness,
    error,
    volume,
    remaining,
    tap,
    purified,
    F64(tank.tap.hardness),
    F64(tank.purified.hardness),
  )
}

// One change's rounding, in the code's mix, in the build-up and in the exact mix, is within a step
// of drift.
proof fn errors_add_up(after: Water, mixed: Water, exact: Water, changes: Int) {
  require 0 <= changes <= 1 << 48, is_ordinary(after), is_near(after, mixed, 1e-8)
  require is_near(mixed, exact, drift(changes) + 4e-8 + 8e-8)

  claim is_near(after, exact, drift(changes + 1))
}

proof fn showing_adds_rounding(shown: Water, after: Water, exact: Water, error: F64) {
  require 0 <= error <= 6e7, is_ordinary(after)
  require is_near(shown, after, rounding_error), is_near(after, exact, error)

  claim is_near(shown, exact, change_error + error)
}

proof fn one_more_follows(
  tank: Tank,
  timing: Timing,
  changes: [Change],
  before: Water,
  change: Change,
  after: Water,
) {
  spec days = days_before(tank, timing, changes.size, change.kind, change.gaps)

  require changes.size <= 1 << 48, change.tap + change.purified <= tank.litres
  require is_ordinary(before), is_ordinary(aged(tank, before, days)), is_ordinary(after)
  require is_near(before, water_after(tank, timing, changes), drift(changes.size))
  require every index in 0..changes.size { is_predicted(tank, timing, changes, index) }
  require is_near(after, weighted_mix(tank, aged(tank, before, days), change.recipe()), 1e-8)
  require is_near(change.predicted.water(), after, rounding_error)

  claim is_near(after, water_after(tank, timing, changes + [change]), drift(changes.size + 1))
  claim every index in 0..changes.size + 1 { is_predicted(tank, timing, changes + [change], index) }

  mixing_keeps_waters_near(
    tank,
    aged(tank, before, days),
    aged(tank, water_after(tank, timing, changes), days),
    change.recipe(),
    drift(changes.size) + 4e-8,
  )
  longer = changes + [change]
  exact = weighted_mix(tank, aged(tank, water_after(tank, timing, changes), days), change.recipe())
  prove days == days_waited(tank, timing, change, changes.size == 0)
  prove longer[..longer.size - 1] == changes
  prove identical(water_after(tank, timing, longer), exact)
  errors_add_up(
    after,
    weighted_mix(tank, aged(tank, before, days), change.recipe()),
    exact,
    changes.size,
  )
  prove is_near(after, water_after(tank, timing, longer), drift(changes.size + 1))
  showing_adds_rounding(change.predicted.water(), after, exact, drift(changes.size + 1))
  prove longer[..changes.size + 1] == longer
  prove is_predicted(tank, timing, longer, changes.size)
  prove every index in 0..changes.size { is_predicted(tank, timing, longer, index) } by {
    prove longer[..index + 1] == changes[..index + 1]
    prove is_predicted(tank, timing, changes, index)
  }
}

// In a year of changes, the floats' rounding adds under a ten-thousandth.
pub proof fn Schedule.drift_is_small(self) {
  require @changes.size <= 365

  claim every index, change in @changes {
    is_near(
      change.predicted.water(),
      water_after(@tank, @timing, @changes[..index + 1]),
      plan_error,
    )
  } by {
    prove change_error + drift(index + 1) <= plan_error
  }
}
