// Why a routine that passes `holds_for_ever` does so. Levels are exact fractions here: so many
// hundredths, divided by `scale`.
part of routine

// Whether a level is within half a hundredth of that range.
spec fn shows_in(target: Target, level: Int, scale: Int) -> Bool {
  (2 * target.min.units - 1) * scale <= 2 * level <= (2 * target.max.units + 1) * scale
}

// Whether a tank is in range, and still is after this many days.
spec fn lasts(tank: Tank, days: Int, nitrate: Int, hardness: Int, scale: Int) -> Bool {
  shows_in(tank.targets.nitrate, nitrate, scale)
    and shows_in(tank.targets.nitrate, nitrate + tank.nitrate_per_day.units * days * scale, scale)
    and shows_in(tank.targets.hardness, hardness, scale)
}

// A tank that lasts until its next change does so again after it, and so after every later one.
pub proof fn each_round_holds(
  tank: Tank,
  every_days: DaysBetween,
  recipe: Recipe,
  nitrate: Int,
  hardness: Int,
  scale: Int,
) {
  spec (volume, tap, purified) = (tank.litres.units, recipe.tap.units, recipe.purified.units)
  spec remaining = volume - tap - purified
  spec rise = tank.nitrate_per_day.units * every_days
  spec new_nitrate = tank.tap.nitrate.units * tap + tank.purified.nitrate.units * purified
  spec new_hardness = tank.tap.hardness.units * tap + tank.purified.hardness.units * purified

  require holds_for_ever(tank, every_days, recipe), scale > 0
  require lasts(tank, every_days, nitrate, hardness, scale)

  claim lasts(
    tank,
    every_days,
    (nitrate + rise * scale) * remaining + new_nitrate * scale,
    hardness * remaining + new_hardness * scale,
    scale * volume,
  )

  (least, most) = (2 * tank.targets.nitrate.min.units - 1, 2 * tank.targets.nitrate.max.units + 1)
  mixing_stays_between(
    2 * nitrate,
    scale,
    least,
    most - 2 * rise,
    volume,
    remaining,
    2 * (new_nitrate + rise * remaining),
  )
  (softest, hardest) =
    (2 * tank.targets.hardness.min.units - 1, 2 * tank.targets.hardness.max.units + 1)
  mixing_stays_between(2 * hardness, scale, softest, hardest, volume, remaining, 2 * new_hardness)
}

// A change that takes both ends of a range into it does the same for every level between them.
proof fn mixing_stays_between(
  level: Int,
  scale: Int,
  low: Int,
  high: Int,
  volume: Int,
  remaining: Int,
  added: Int,
) {
  require scale > 0, remaining >= 0, low * scale <= level <= high * scale
  require low * remaining + added >= low * volume, high * remaining + added <= high * volume

  claim low * scale * volume <= level * remaining + added * scale <= high * scale * volume
}
