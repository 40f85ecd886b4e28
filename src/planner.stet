// Chooses the changes that bring a tank into its target ranges.
//
// It finds the fewest changes that can get there, aims at the middle of what those can reach, and
// goes there in equal changes. That's a straight line, so hardness doesn't dip on the way. A tank
// that starts below the hardness minimum may need a first change of its own, to lift it. With
// build-up, the fewest changes may have to differ in size.
import ./calendar { Timing }
import ./reach
import ./schedule { Recipe, Schedule, is_near, water_after }
import ./tank { Tank }
import ./water { Litres, Volume, highest_reading }

pub const max_changes = 365

// When rounding the litres makes a plan miss, it aims at the middle again with up to this many more
// changes. After that it goes up in steps of this many, since each try is slow.
const spare_changes = 10

pub type Refusal =
  | tank_too_small
  | too_soft
  | out_of_reach
  | too_many_changes
  | no_plan_found
  | cannot_keep_up

pub fn plan(tank: Tank, timing: Timing = Timing {}) -> Schedule {
  spec first_nitrate =
    tank.readings.nitrate.units + tank.nitrate_per_day.units * timing.days_to_first
  spec is_in_range = tank.targets.nitrate.min.units
      <= first_nitrate
      <= tank.targets.nitrate.max.units
    and tank.targets.hardness.min <= tank.readings.hardness <= tank.targets.hardness.max

  claim if succeeds { result.tank == tank and result.timing == timing }
  claim if succeeds { result.changes.size <= max_changes }
  claim if succeeds {
    tank.targets.nitrate.min <= result.final_readings().nitrate <= tank.targets.nitrate.max
      and tank.targets.hardness.min <= result.final_readings().hardness <= tank.targets.hardness.max
  }

  // Each prediction is the mix of the first readings, the build-up and the changes up to it, to the
  // nearest hundredth.
  claim if succeeds {
    every index, change in result.changes {
      is_near(
        change.predicted.water(),
        water_after(tank, timing, result.changes[..index + 1]),
        0.005_1,
      )
    }
  }

  // A tank that's in range on the first day is left alone.
  claim if is_in_range { succeeds and result.changes.is_empty() }

  // Any other is told that it's too small just when it tolerates under a hundredth of a litre.
  claim if not is_in_range {
    (fails Refusal.tank_too_small) == (tank.litres.units * tank.max_change_fraction.units < 10_000)
  }

  if tank.nitrate_after(timing.days_to_first) > highest_reading {
    fail if tank.largest_change() == 0 { Refusal.tank_too_small } else { Refusal.cannot_keep_up }
  }

  start = Schedule(tank, timing)
  if start.is_on_target() { return start }
  if tank.largest_change() == 0 { fail Refusal.tank_too_small }
  is_still = not tank.has_build_up()
  if is_still and reach.targets_ever(start).is_empty() { fail Refusal.out_of_reach }
  if tank.starts_too_soft() and reach.lifts(start).is_empty() { fail Refusal.too_soft }
  if is_still and reach.targets_within(start, max_changes).is_empty() {
    fail Refusal.too_many_changes
  }

  var best = completed(start)
  for recipe in lifting_recipes(start) {
    invariant if best is some(done) { is_plan_for(start, done) }

    var lifted = copy start
    if not lifted.add(recipe) { continue }
    done = completed(lifted) else continue
    if best is not some(other) or done.changes.size < other.changes.size { best = done }
  }

  found = best else fail Refusal.no_plan_found
  proof found.drift_is_small()
  found
}

spec fn is_plan_for(start: Schedule, schedule: Schedule) -> Bool {
  schedule.tank == start.tank
    and schedule.timing == start.timing
    and schedule.is_on_target()
    and schedule.changes.size <= max_changes
}

// For a tank that starts too soft, a spread of first changes that each lift it into range.
fn lifting_recipes(start: Schedule) -> List<Recipe> {
  if not start.tank.starts_too_soft() { return [] }

  region = reach.lifts(start)
  middle = region.middle() else return []
  ([middle] + region.corners).filter_map(shares => {
    recipes_near(start.tank, shares).first_where(recipe => {
      var trial = copy start
      trial.add(recipe)
    })
  })
}

// Returns `start` with as few more changes as will bring it on target.
fn completed(start: Schedule) -> Schedule? {
  require start.changes.size <= max_changes

  claim if result is some(done) { is_plan_for(start, done) }

  if start.is_on_target() { return start }

  room = max_changes - start.changes.size
  var misses = 0
  for count in 1..=room {
    if reach.targets_within(start, count).is_empty() { continue }

    if misses <= spare_changes or misses % spare_changes == 0 {
      for recipe in recipes_to_repeat(start, count) {
        if repeated(start, recipe, count) is some(done) { return done }
      }

      if steered(start, count) is some(done) { return done }
    }

    misses += 1

    // A target that ends at a mix's own readings may be met by no other mix, and only after many
    // more changes than the fewest. So this is tried for every count.
    full_change = reach.full_change(start, count) else continue
    for recipe in recipes_near(start.tank, full_change) {
      if repeated(start, recipe, count) is some(done) { return done }
    }
  }

  none
}

// Makes the same change up to `count` times, and returns the schedule if that brings it on target.
fn repeated(start: Schedule, recipe: Recipe, count: Int) -> Schedule? {
  claim if result is some(done) {
    done.tank == start.tank
      and done.timing == start.timing
      and done.is_on_target()
      and done.changes.size <= start.changes.size + count
  }

  var schedule = start
  for _ in 0..count {
    if not schedule.add(recipe) { return none }
    if schedule.is_on_target() { return schedule }
  }

  none
}

// Aims afresh before each of up to `count` changes, so that each makes up for the last one's
// rounding. That can hit a narrow range in a small tank, where one repeated recipe can't.
fn steered(start: Schedule, count: Int) -> Schedule? {
  claim if result is some(done) {
    done.tank == start.tank
      and done.timing == start.timing
      and done.is_on_target()
      and done.changes.size <= start.changes.size + count
  }

  var schedule = start
  for remaining in reverse 0..count {
    schedule = try with_next_change(schedule, remaining)
    if schedule.is_on_target() { return schedule }
  }

  none
}

// Adds a change that meets the targets, or leaves them in reach of `remaining` more.
fn with_next_change(schedule: Schedule, remaining: Int) -> Schedule? {
  for recipe in recipes_toward_targets(schedule, remaining + 1) {
    var next = copy schedule
    if not next.add(recipe) { continue }
    if next.is_on_target() or not reach.targets_within(next, remaining).is_empty() { return next }
  }

  none
}

// The recipes for the first of `count` changes that lead to the middle of what's in reach.
fn recipes_toward_targets(schedule: Schedule, count: Int) -> List<Recipe> {
  if not schedule.tank.has_build_up() { return recipes_to_repeat(schedule, count) }

  recipes_near(schedule.tank, reach.paced_change(schedule, count) else return [])
}

// The same, where the changes are all alike.
fn recipes_to_repeat(schedule: Schedule, count: Int) -> List<Recipe> {
  if schedule.tank.has_build_up() {
    return recipes_near(schedule.tank, reach.equal_change(schedule, count) else return [])
  }

  aim = reach.aim_within(schedule, count) else return []
  replaced = aim.tap + aim.purified
  if replaced == 0 { return [] }

  // The floats' rounding can take a share of 1 just past it.
  each_time = 1 - max(1 - replaced, 0).pow(1 / F64(count))
  recipes_near(schedule.tank, aim * (each_time / replaced))
}

// The recipes in hundredths of a litre that are around these shares of the tank, nearest first.
fn recipes_near(tank: Tank, shares: reach.Shares) -> List<Recipe> {
  var recipes = List<Recipe>()
  replaced = shares.tap + shares.purified
  for litres in amounts_near(replaced * F64(tank.litres), tank.largest_change()) {
    if litres == 0 { continue }
    for tap in amounts_near(F64(litres) * shares.tap / replaced, litres) {
      recipes.push_unique(Recipe { tap, purified: litres - tap })
    }
  }

  recipes
}

// The hundredths of a litre on either side of `ideal`, nearest first, and from 0 to `most`.
fn amounts_near(ideal: F64, most: Litres) -> List<Litres> {
  hundredths = ideal * 100
  (below, above) = (hundredths.floor(), hundredths.ceil())
  nearest_first = if hundredths - below <= 0.5 { [below, above] } else { [above, below] }
  nearest_first.map(amount => Volume.units(amount.to_int_clamped(0, most.units)))
}
