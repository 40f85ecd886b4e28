// A planner that refused every tank would keep all the safety rules. So these tests make up some
// changes, set the targets around where they lead, and expect the planner to do as well.
import random
import ./calendar { Timing }
import ./examples { some_readings, targets }
import ./planner
import ./tank { Share, Tank }
import ./water { Concentration, Reading, Readings, Volume }

// `hardest` is the most hardness that the plan reaches on its way.
data Known { tank: Tank, changes: Int, timing: Timing, hardest: F64 }

data BuildUp { per_day: Reading = 0, timing: Timing = Timing {} }

// The hundredths around these levels, with a margin on each side. With no margin, they're the
// nearest hundredths, so the range for one level has equal ends.
fn around(low: F64, high: F64, margin: Int) -> (Reading, Reading) {
  (below, above) = if margin == 0 {
    ((low * 100).round(), (high * 100).round())
  } else {
    ((low * 100).floor(), (high * 100).ceil())
  }

  (
    Concentration.units(max((below.to_int() else panic("it's finite")) - margin, 0)),
    Concentration.units((above.to_int() else panic("it's finite")) + margin),
  )
}

// `steady` changes are all as large as is tolerated and have one mix, which may be `one_water`.
// Those end on the very edge of what a tank can reach.
type Style = any_mixes | steady | one_water

// Returns a tank of `volume` hundredths of a litre, whose targets are met by that many `changes` of
// up to `share` ten-thousandths. Each range has `margin` hundredths to spare. This calls none of
// the planner's arithmetic.
fn known_plan(
  edit rng: random.Rng,
  volume: Int,
  share: Int,
  changes: Int,
  style: Style,
  margin: Int,
  build_up: BuildUp = BuildUp {},
) -> Known {
  readings = some_readings(edit rng, 100, 25)
  (tap, purified) = (some_readings(edit rng, 40, 25), some_readings(edit rng, 2, 1))
  largest = volume * share / 10_000
  steady_tap = if style is :one_water { largest * rng.below(2) } else { rng.below(largest + 1) }

  var nitrate = F64(readings.nitrate), hardness = F64(readings.hardness), softest = F64.infinity()
  var hardest = 0.0
  for index in 0..changes {
    days = if index == 0 { build_up.timing.days_to_first } else { build_up.timing.days_between }
    nitrate += F64(build_up.per_day) * F64(days)

    changed = if style is :any_mixes and rng.below(2) == 0 {
      1 + rng.below(largest)
    } else {
      largest
    }

    from_tap = if style is :any_mixes { rng.below(changed + 1) } else { steady_tap }
    (tap_share, purified_share) =
      (F64(from_tap) / F64(volume), F64(changed - from_tap) / F64(volume))
    nitrate += (F64(tap.nitrate) - nitrate) * tap_share
      + (F64(purified.nitrate) - nitrate) * purified_share
    hardness += (F64(tap.hardness) - hardness) * tap_share
      + (F64(purified.hardness) - hardness) * purified_share
    softest = min(softest, hardness)
    hardest = max(hardest, hardness)
  }

  tank = Tank {
    litres: Volume.units(volume),
    max_change_fraction: Share.units(share),
    readings,
    tap,
    purified,
    targets: targets(around(nitrate, nitrate, margin), around(softest, hardness, margin)),
    nitrate_per_day: build_up.per_day,
  }

  Known { tank, changes, timing: build_up.timing, hardest }
}

// From 5 to 2,000 litres, in hundredths.
fn some_volume(edit rng: random.Rng) -> Int {
  500 + rng.below([2_000, 20_000, 199_500][rng.below(3)])
}

// Up to 12 changes, of up to 60% of the tank.
fn short_plan(edit rng: random.Rng, volume: Int, style: Style, margin: Int) -> Known {
  (share, changes) = (100 * (5 + rng.below(56)), 1 + rng.below(12))
  known_plan(edit rng, volume, share, changes, style, margin)
}

// From 13 to 365 changes, which are small enough that the last ones still make a difference.
fn long_plan(edit rng: random.Rng, volume: Int, style: Style, margin: Int) -> Known {
  changes = 13 + rng.below(353)
  share = 20 + rng.below(30_000 / changes)
  known_plan(edit rng, volume, share, changes, style, margin)
}

test "where a plan is known, the planner's has no more changes" {
  style = each(Style.all)
  var rng = random.new(1)
  for _ in 0..10_000 {
    (volume, margin) = (some_volume(edit rng), [20, 200][rng.below(2)])
    known = short_plan(edit rng, volume, style, margin)
    expect planner.plan(known.tank).changes.size <= known.changes
  }
}

test "where a long plan is known, the planner's has no more changes" {
  style = each(Style.all)
  var rng = random.new(3), longest = 0
  for _ in 0..1_000 {
    (volume, margin) = (some_volume(edit rng), [20, 200][rng.below(2)])
    known = long_plan(edit rng, volume, style, margin)
    changes = planner.plan(known.tank).changes.size
    expect changes <= known.changes
    longest = max(longest, changes)
  }

  // Any mixes waste changes, so the planner needs fewer.
  expect longest > if style is :any_mixes { 250 } else { 350 }
}

// In a small tank, a hundredth of a litre can step right over these, so it may take extra changes.
test "a plan is found even for ranges that are a few hundredths wide" {
  var rng = random.new(2)
  for _ in 0..10_000 {
    volume = some_volume(edit rng)
    known = short_plan(edit rng, volume, :any_mixes, margin: 2)
    expect planner.plan(known.tank).is_on_target()
  }
}

// Every tenth is a long one. The ends of the nitrate range are equal, and so are those of the
// hardness range if the last change leaves the water at its softest.
fn plans_with_equal_ends(style: Style, least_volume: Int, most_volume: Int) -> List<Known> {
  var rng = random.new(4), found = List<Known>()
  for index in 0..2_000 {
    volume = least_volume + rng.below(most_volume - least_volume)
    found.push(
      if index % 10 == 0 {
        long_plan(edit rng, volume, style, margin: 0)
      } else {
        short_plan(edit rng, volume, style, margin: 0)
      }
    )
  }

  expect found.count(known => known.tank.targets.hardness.min == known.tank.targets.hardness.max)
    > 500
  found
}

// With one water, the mixes that hit the range can be a sliver that's under a hundredth of a litre
// wide, and the planner may need one more change to land in it.
test "a range whose ends are equal is hit in a tank of 200 litres or more" {
  style = each(Style.all)
  extra = plans_with_equal_ends(style, 20_000, 200_000)
    .map(known => planner.plan(known.tank).changes.size - known.changes)
    .filter(count => count > 0)
  expect extra.sum() <= if style is :one_water { 1 } else { 0 }
}

// Here a hundredth of a litre can move a reading by many hundredths. Few plans hit the range, and
// the planner doesn't try them all. But it mustn't tell the keeper that there's none.
fn count_misses(plans: [Known]) -> Int {
  var misses = 0
  for known in plans {
    _ = planner.plan(known.tank, known.timing) catch refusal {
      expect refusal is :no_plan_found
      misses += 1
    }
  }

  misses
}

test "a range whose ends are equal is seldom missed in a small tank, and never called unreachable" {
  style = each(Style.all)
  expect count_misses(plans_with_equal_ends(style, 500, 20_000))
    <= if style is :any_mixes { 2 } else { 0 }
}

test "it's seldom missed even after a long plan of any mixes, in a tank of under 25 litres" {
  var rng = random.new(8), plans = List<Known>()
  for _ in 0..1_000 {
    volume = 500 + rng.below(2_000)
    plans.push(long_plan(edit rng, volume, :any_mixes, margin: 0))
  }

  expect count_misses(plans) <= 14
}

// Such a tank gets `wait_for_nitrate`, even where it has a known plan.
fn only_lacks_nitrate(known: Known) -> Bool {
  Tank { readings, targets: wanted, nitrate_per_day, .. } = known.tank
  readings.nitrate.units + nitrate_per_day.units * known.timing.days_to_first
      < wanted.nitrate.min.units
    and wanted.hardness.min <= readings.hardness <= wanted.hardness.max
}

// Every tenth is a long one.
fn plans_with_build_up(style: Style, margin: Int, count: Int) -> List<Known> {
  var rng = random.new(9), found = List<Known>()
  for index in 0..count {
    build_up = BuildUp {
      per_day: Concentration.units(1 + rng.below([10, 100, 500][rng.below(3)])),
      timing: Timing { days_to_first: rng.below(10), days_between: 1 + rng.below(7) },
    }

    changes = if index % 10 == 0 { 13 + rng.below(353) } else { 1 + rng.below(12) }
    share = if changes > 12 { 20 + rng.below(30_000 / changes) } else { 100 * (5 + rng.below(96)) }
    found.push(known_plan(edit rng, some_volume(edit rng), share, changes, style, margin, build_up))
  }

  found.filter(known => not only_lacks_nitrate(known))
}

// Build-up can take nitrate so high that a hundredth of a litre steps right over its range.
fn has_narrow_range(known: Known) -> Bool {
  target = known.tank.targets.nitrate
  target.max.units > (target.max - target.min).units * known.tank.litres.units
}

test "where a plan with build-up is known, the planner's has no more changes" {
  set_time_limit(120s)
  plans = plans_with_build_up(each(Style.all), each(20, 200), 2_000)
  wide = plans.filter(known => not has_narrow_range(known))
  for known in wide {
    expect planner.plan(known.tank, known.timing).changes.size <= known.changes
  }

  expect wide.size > 1_400 and count_misses(plans.filter(has_narrow_range)) <= 1
}

test "with build-up, a range whose ends are equal is seldom missed, and never called unreachable" {
  set_time_limit(120s)
  style = each(Style.all)
  expect count_misses(plans_with_build_up(style, 0, 500)) <= if style is :any_mixes { 2 } else { 0 }
}

// Plans whose largest change is 1 to 100 measures, and most often a few. Every twentieth is a long
// one. They leave out any that's harder on the way than it begins or may end.
fn plans_in_measures(style: Style, margin: Int, count: Int) -> List<Known> {
  var rng = random.new(15), found = List<Known>()
  for index in 0..count {
    build_up = BuildUp {
      per_day: Concentration.units(rng.below([1, 1, 10, 100][rng.below(4)])),
      timing: Timing { days_to_first: rng.below(10), days_between: 1 + rng.below(7) },
    }

    changes = if index % 20 == 0 { 13 + rng.below(353) } else { 1 + rng.below(12) }
    share = if changes > 12 { 20 + rng.below(30_000 / changes) } else { 100 * (5 + rng.below(56)) }
    volume = (10_000 * (1 + rng.below([4, 12, 100][rng.below(3)]))).ceil_div(share)

    // Only the shares of the tank matter, so a plan in hundredths scales up to any measure.
    var known = known_plan(edit rng, volume, share, changes, style, margin, build_up)
    measure = [2, 50, 250, 1_000][rng.below(4)]
    known.tank.litres = Volume.units(volume * measure)
    known.tank.measure_litres = Volume.units(measure)

    Tank { readings, targets: wanted, .. } = known.tank
    if known.hardest > F64(max(readings.hardness, wanted.hardness.max)) { continue }
    if not (known.tank.has_build_up() and only_lacks_nitrate(known)) { found.push(known) }
  }

  expect found.size > count * 2 / 3
  found
}

test "where a plan in whole measures is known, the planner's has no more changes" {
  set_time_limit(120s)
  for known in plans_in_measures(each(Style.all), each(20, 200), 1_000) {
    expect planner.plan(known.tank, known.timing).changes.size <= known.changes
  }
}

test "in whole measures, ranges a few hundredths wide are hit, and take no more changes" {
  set_time_limit(120s)
  plans = plans_in_measures(:any_mixes, 2, 500)
  expect plans.count(known => planner.plan(known.tank, known.timing).changes.size > known.changes)
    == 0
}

// A plan that takes nitrate about as low as these waters can. Each change is as large as is
// tolerated, with the least tap water that keeps hardness at its minimum. The nitrate maximum is
// the lowest level that it gets to, to the hundredth above.
fn plan_at_the_limit(edit rng: random.Rng) -> Known? {
  (largest, measure) = (2 + rng.below(40), [50, 100, 500, 1_000][rng.below(4)])
  (in_tank, minimum) = (largest * (2 + rng.below(6)), 2 + rng.below(8))
  tap = Readings {
    nitrate: Concentration(5 + rng.below(36)),
    hardness: Concentration(12 + rng.below(14)),
  }

  readings = Readings {
    nitrate: Concentration(40 + rng.below(60)),
    hardness: Concentration(minimum + rng.below(8)),
  }

  (per_day, maximum) = (Concentration.units([0, 5, 50][rng.below(3)]), minimum + 2 + rng.below(4))

  var nitrate = F64(readings.nitrate), hardness = F64(readings.hardness)
  var lowest = F64.infinity(), changes = 0, hardest = 0.0
  keeps = 1 - F64(largest) / F64(in_tank)
  for count in 1..=10 + rng.below(30) {
    lacking = max(F64(minimum) - hardness * keeps, 0)
    tap_share = (lacking / F64(tap.hardness) * F64(in_tank)).ceil() / F64(in_tank)
    nitrate = (nitrate + F64(per_day)) * keeps + F64(tap.nitrate) * tap_share
    hardness = hardness * keeps + F64(tap.hardness) * tap_share
    hardest = max(hardest, hardness)
    if hardness <= F64(maximum) and nitrate < lowest {
      lowest = nitrate
      changes = count
    }
  }

  if changes == 0 or hardest > max(F64(readings.hardness), F64(maximum)) { return none }

  tank = Tank {
    litres: Volume.units(in_tank * measure),
    max_change_fraction: Share.units((10_000 * largest).ceil_div(in_tank)),
    readings,
    tap,
    purified: Readings { nitrate: 0, hardness: 0 },
    targets: targets(
      (0, around(lowest, lowest, 1).1),
      (Concentration(minimum), Concentration(maximum)),
    ),
    nitrate_per_day: per_day,
    measure_litres: Volume.units(measure),
  }

  Known { tank, changes, timing: Timing { days_to_first: 1, days_between: 1 }, hardest }
}

test "where the targets are only just in reach, a plan in that measure or half of it is about as short" {
  set_time_limit(120s)
  var rng = random.new(each(20, 21)), compared = 0
  for _ in 0..100 {
    known = plan_at_the_limit(edit rng) else continue
    for parts in [1, 2] {
      tank = Tank {
        ..known.tank,
        measure_litres: Volume.units(known.tank.measure_litres.units / parts),
      }

      expect planner.plan(tank, known.timing).changes.size <= known.changes + 1
      compared += 1
    }
  }

  expect compared > 150
}

// Full changes of purified water that soften a tank, a wait of `waited` times `days_between`, and
// one more measure. Neither water has any nitrate, so only waiting can bring it back.
fn plan_that_waits(edit rng: random.Rng, measure: Int, waited: Int) -> Known {
  largest = if measure == 1 { 100 + rng.below(10_000) } else { 1 + rng.below(40) }
  (in_tank, full_changes) = (largest * (3 + rng.below(8)), 1 + rng.below(8))
  readings = Readings {
    nitrate: Concentration(rng.below(10)),
    hardness: Concentration(10 + rng.below(10)),
  }

  (per_day, days_between) = (Concentration.units(5 + rng.below(20)), 1 + rng.below(3))

  var nitrate = F64(readings.nitrate), hardness = F64(readings.hardness)
  for index in 0..=full_changes {
    (size, gaps) = if index < full_changes { (largest, min(index, 1)) } else { (1, waited) }
    keeps = 1 - F64(size) / F64(in_tank)
    nitrate = (nitrate + F64(per_day) * F64(days_between * gaps)) * keeps
    hardness *= keeps
  }

  (least, hardest) = (around(nitrate, nitrate, 1).0, around(hardness, hardness, 1).1)
  tank = Tank {
    litres: Volume.units(in_tank * measure),
    max_change_fraction: Share.units((10_000 * largest).ceil_div(in_tank)),
    readings,
    tap: Readings { nitrate: 0, hardness: 20 },
    purified: Readings { nitrate: 0, hardness: 0 },
    targets: targets((least, least + 5), (max(hardest - 1, 0), hardest)),
    nitrate_per_day: per_day,
    measure_litres: Volume.units(measure),
  }

  timing = Timing { days_to_first: 0, days_between }
  Known { tank, changes: full_changes + 1, timing, hardest: F64(readings.hardness) }
}

test "where a plan that waits is known, the planner's has about as few changes, in any measure" {
  set_time_limit(120s)
  measure = each(1, 100)
  var rng = random.new(22)
  for _ in 0..200 {
    waited = 10 + rng.below(348)
    known = plan_that_waits(edit rng, measure, waited)
    changes = planner.plan(known.tank, known.timing).changes
    expect changes.size <= known.changes + 1
    expect changes.sum(change => change.gaps) <= min(known.changes + waited + 1, 365)
  }
}
