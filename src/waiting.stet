// Softening a tank can take its nitrate below the range, and the catch-up then has to wait for it
// to build up. This tells a change that only passes that time from one that's worth making.
import ./plan_rules { lists_no_waiting, max_changes }
import ./reach
import ./schedule { Change, Schedule }
import ./tank { Tank }

// Whether any change only passes the time until nitrate has built up. The first starts the plan,
// and the last leaves nitrate in range, so either may be small.
pub fn is_listed_in(schedule: Schedule) -> Bool {
  claim result == not lists_no_waiting(schedule)

  tank = schedule.tank
  for index, change in schedule.changes {
    if index > 0 and change.litres <= tank.small_change() and lacks_nitrate(tank, change) {
      return true
    }
  }

  false
}

// Whether leaving days out might save some of this plan's changes.
pub fn could_shorten(schedule: Schedule) -> Bool {
  schedule.changes.any(change => lacks_nitrate(schedule.tank, change))
}

// Whether a change leaves nitrate still to build up.
fn lacks_nitrate(tank: Tank, change: Change) -> Bool {
  tank.has_build_up() and change.predicted.nitrate < tank.targets.nitrate.min
}

// No plan ends sooner than this many changes would with no wait.
pub fn soonest_end(start: Schedule) -> Int? {
  for count in 1..=max_changes {
    if not reach.targets_within(start, count, may_wait: true).is_empty() { return count }
  }

  none
}
