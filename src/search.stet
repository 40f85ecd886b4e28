// Looks further for a plan in large measures, where rounding the ideal litres often misses.
//
// It tries the recipes around the ideal, nearest first, and goes back to try another as soon as the
// targets are out of reach of the changes that are left.
import ./aiming
import ./plan_rules { continues }
import ./reach
import ./schedule { Recipe, Schedule }

// How many measures of each water a change may be from the ideal. The first has more room, since it
// may be the only one, or have to lift a soft tank.
const first_spread = 30
const later_spread = 4

// How many recipes to try for a plan of `count` changes, before allowing one more. A short plan
// gets the most, since that may be enough to try every way.
fn tries_for(count: Int) -> Int { max(100_000 / count, 2_000) }

// A plan of as few changes as are found, up to `most`.
pub fn shortest_plan(start: Schedule, most: Int) -> Schedule? {
  claim if result is some(done) {
    continues(start, done)
      and done.is_on_target()
      and done.changes.size <= start.changes.size + most
  }

  var misses = 0
  for count in 1..=most {
    if reach.targets_within(start, count).is_empty() { continue }

    var tries = tries_for(count)
    if aiming.is_worth_trying(misses)
        and finish_depth_first(start, count, edit tries) is some(done) {
      return done
    }

    misses += 1
  }

  none
}

// Adds up to `count` changes that bring the schedule on target, unless it runs out of tries.
fn finish_depth_first(schedule: Schedule, count: Int, edit tries: Int) -> Schedule? {
  decreases count

  claim if result is some(done) {
    continues(schedule, done)
      and done.is_on_target()
      and done.changes.size <= schedule.changes.size + count
  }

  if count <= 0 { return none }

  ideal = try aiming.first_change(schedule, count)
  for recipe in recipes_around(schedule, ideal) {
    if tries == 0 { return none }
    tries -= 1

    var next = copy schedule
    if not next.add(recipe) { continue }
    if next.is_on_target() { return next }

    // allow(deep-input): It goes one deeper for each change, and a plan has at most 365.
    if finish_depth_first(next, count - 1, edit tries) is some(done) { return done }
  }

  none
}

// The recipes for the next change that are within the spread of these shares, nearest first.
fn recipes_around(schedule: Schedule, shares: reach.Shares) -> List<Recipe> {
  tank = schedule.tank
  (ideal, most) = (shares / tank.measure_share(), tank.most_measures())
  spread = if schedule.changes.is_empty() { first_spread } else { later_spread }

  var counts = List<(Int, Int)>()
  for tap in counts_around(ideal.tap, spread, most) {
    for purified in counts_around(ideal.purified, spread, most) {
      if 0 < tap + purified <= most { counts.push((tap, purified)) }
    }
  }

  counts.sort_by(
    ((tap, purified)) => (F64(tap) - ideal.tap).powi(2) + (F64(purified) - ideal.purified).powi(2)
  )
  counts.map(((tap, purified)) => Recipe {
    tap: tank.measures(tap),
    purified: tank.measures(purified),
  })
}

// The whole numbers from 0 to `most` that are within `spread` of the nearest to `ideal`.
fn counts_around(ideal: F64, spread: Int, most: Int) -> List<Int> {
  nearest = ideal.round().to_int_clamped(0, most)
  (low, high) = (max(nearest - spread, 0), min(nearest + spread, most))
  List.filled_by(high - low + 1, step => low + step)
}
