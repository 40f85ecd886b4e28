// Plans a catch-up by working out the ideal litres, and rounding them to whole measures.
//
// It finds the fewest changes that can reach the targets, aims at the middle of what those can
// reach, and goes there in equal changes. That's a straight line, so hardness doesn't dip on the
// way. A tank that starts below the hardness minimum may need a first change of its own, to lift
// it. With build-up, the fewest changes may have to differ in size.
import ./plan_rules { continues, is_plan_for, max_changes }
import ./reach
import ./schedule { Recipe, Schedule }
import ./tank { Tank }
import ./water { Litres }

// Rounding can make a plan miss, though the targets are in reach of that many changes. Each larger
// count is then tried, up to this many misses. After that only one in this many is, since each try
// is slow.
const misses_before_skipping = 10

// The shortest that's found, with or without a first change of its own to lift the tank.
pub fn shortest_plan(start: Schedule) -> Schedule? {
  require start.changes.is_empty()

  claim if result is some(done) {
    is_plan_for(start.tank, start.timing, done) and continues(start, done)
  }

  var best = with_fewest_changes(start)
  for lifted in lifted_starts(start) {
    done = with_fewest_changes(lifted) else continue
    if best is not some(other) or done.changes.size < other.changes.size { best = done }
  }

  best
}

// For a tank that starts too soft, a spread of first changes that each lift it into range.
pub fn lifted_starts(start: Schedule) -> List<Schedule> {
  claim every lifted in result {
    continues(start, lifted) and lifted.changes.size == start.changes.size + 1
  }

  if not start.tank.starts_too_soft() { return [] }

  region = reach.lifts(start)
  middle = region.middle() else return []
  ([middle] + region.corners).filter_map(shares => with_change_near(start, shares))
}

// Adds the nearest change to these shares that's safe.
fn with_change_near(start: Schedule, shares: reach.Shares) -> Schedule? {
  claim if result is some(next) {
    continues(start, next) and next.changes.size == start.changes.size + 1
  }

  for recipe in recipes_near(start.tank, shares) {
    var next = copy start
    if next.add(recipe) { return next }
  }

  none
}

// Returns `start` with as few more changes as will bring it on target.
fn with_fewest_changes(start: Schedule) -> Schedule? {
  require start.changes.size <= max_changes

  claim if result is some(done) {
    is_plan_for(start.tank, start.timing, done) and continues(start, done)
  }

  if start.is_on_target() { return start }

  room = max_changes - start.changes.size
  var misses = 0
  for count in 1..=room {
    if reach.targets_within(start, count).is_empty() { continue }

    if is_worth_trying(misses) {
      for recipe in recipes_to_repeat(start, count) {
        if repeated(start, recipe, count) is some(done) { return done }
      }

      if steered(start, count) is some(done) { return done }
    }

    misses += 1

    // A target that ends at a mix's own readings may be met by no other mix, and only after many
    // more changes than the fewest. So this is tried for every count.
    full_change = reach.full_change(start, count) else continue
    for recipe in recipes_near(start.tank, full_change) {
      if repeated(start, recipe, count) is some(done) { return done }
    }
  }

  none
}

pub fn is_worth_trying(misses: Int) -> Bool {
  misses <= misses_before_skipping or misses % misses_before_skipping == 0
}

// Makes the same change up to `count` times, and returns the schedule if that brings it on target.
fn repeated(start: Schedule, recipe: Recipe, count: Int) -> Schedule? {
  claim if result is some(done) {
    continues(start, done)
      and done.is_on_target()
      and done.changes.size <= start.changes.size + count
  }

  var schedule = start
  for _ in 0..count {
    if not schedule.add(recipe) { return none }
    if schedule.is_on_target() { return schedule }
  }

  none
}

// Aims afresh before each of up to `count` changes, so that each makes up for the last one's
// rounding. That can hit a narrow range in a small tank, where one repeated recipe can't.
fn steered(start: Schedule, count: Int) -> Schedule? {
  claim if result is some(done) {
    continues(start, done)
      and done.is_on_target()
      and done.changes.size <= start.changes.size + count
  }

  var schedule = start
  for remaining in reverse 0..count {
    schedule = try with_next_change(schedule, remaining)
    if schedule.is_on_target() { return schedule }
  }

  none
}

// Adds a change that meets the targets, or leaves them in reach of `remaining` more.
fn with_next_change(schedule: Schedule, remaining: Int) -> Schedule? {
  claim if result is some(next) {
    continues(schedule, next) and next.changes.size == schedule.changes.size + 1
  }

  for recipe in recipes_toward_targets(schedule, remaining + 1) {
    var next = copy schedule
    if not next.add(recipe) { continue }
    if next.is_on_target() or not reach.targets_within(next, remaining).is_empty() { return next }
  }

  none
}

// The recipes for the first of `count` changes that lead to the middle of what's in reach.
fn recipes_toward_targets(schedule: Schedule, count: Int) -> List<Recipe> {
  recipes_near(schedule.tank, first_change(schedule, count) else return [])
}

// The same, where the changes are all alike.
fn recipes_to_repeat(schedule: Schedule, count: Int) -> List<Recipe> {
  if not schedule.tank.has_build_up() { return recipes_toward_targets(schedule, count) }

  recipes_near(schedule.tank, reach.equal_change(schedule, count) else return [])
}

// The shares of the first of `count` changes, before they're rounded to measures.
pub fn first_change(schedule: Schedule, count: Int) -> reach.Shares? {
  if schedule.tank.has_build_up() { return reach.paced_change(schedule, count) }

  aim = try reach.aim_within(schedule, count)
  replaced = aim.tap + aim.purified
  if replaced == 0 { return none }

  // The floats' rounding can take a share of 1 just past it.
  each_time = 1 - max(1 - replaced, 0).pow(1 / F64(count))
  aim * (each_time / replaced)
}

// The recipes in whole measures that are around these shares of the tank, nearest first.
fn recipes_near(tank: Tank, shares: reach.Shares) -> List<Recipe> {
  var recipes = List<Recipe>()
  replaced = shares.tap + shares.purified
  for litres in amounts_near(tank, replaced * F64(tank.litres), tank.largest_change()) {
    if litres == 0 { continue }
    for tap in amounts_near(tank, F64(litres) * shares.tap / replaced, litres) {
      recipes.push_unique(Recipe { tap, purified: litres - tap })
    }
  }

  recipes
}

// The whole measures on either side of `ideal` litres, nearest first, and from 0 to `most`.
fn amounts_near(tank: Tank, ideal: F64, most: Litres) -> List<Litres> {
  measure = tank.measure_litres.units
  measures = ideal * 100 / F64(measure)
  (below, above) = (measures.floor(), measures.ceil())
  nearest_first = if measures - below <= 0.5 { [below, above] } else { [above, below] }
  nearest_first.map(count => tank.measures(count.to_int_clamped(0, most.units / measure)))
}
