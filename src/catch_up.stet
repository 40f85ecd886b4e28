// Finds the shortest catch-up that it can. There are three ways to plan one, and which of them run
// depends on the tank:
// - aiming.stet rounds the ideal litres. It's quick and its changes are even, so it always runs.
// - search.stet tries the recipes around the ideal. It runs for a large measure, where rounding
//   often misses.
// - sweep.stet follows many plans at once, and is the only one that can wait for nitrate. It runs
//   last for a large measure, and for a tank with build-up that aiming has no plan for.
import ./aiming
import ./plan_rules { continues, is_plan_for, lists_no_waiting, max_changes }
import ./schedule { Schedule }
import ./search
import ./sweep
import ./waiting

// The shortest plan that's found, with no change that only waits.
pub fn shortest(start: Schedule) -> Schedule? {
  require start.changes.is_empty()

  claim if result is some(done) {
    is_plan_for(start.tank, start.timing, done)
      and continues(start, done)
      and lists_no_waiting(done)
  }

  aimed = aiming.shortest_plan(start)
  if start.tank.has_large_measure() {
    searched = search.shortest_plan(start, most: changes_to_beat(aimed) - 1)
    best = unless_it_lists_waiting(searched else aimed)
    shorter_by_sweeping(start, best) else best
  } else if start.tank.has_build_up() {
    unless_it_lists_waiting(aimed) else shorter_by_sweeping(start, none)
  } else {
    aimed
  }
}

// A plan is only worth having if it has fewer changes than this.
fn changes_to_beat(known: Schedule?) -> Int { known?.changes.size else max_changes + 1 }

// Aiming and searching can't leave days out, so they may pass them with small changes.
fn unless_it_lists_waiting(take found: Schedule?) -> Schedule? {
  if found is some(schedule) and waiting.is_listed_in(schedule) { none } else { found }
}

// A shorter plan than `known`, if sweep.stet finds one.
fn shorter_by_sweeping(start: Schedule, known: Schedule?) -> Schedule? {
  claim if result is some(done) {
    is_plan_for(start.tank, start.timing, done)
      and continues(start, done)
      and lists_no_waiting(done)
  }

  to_beat = changes_to_beat(known)
  could_wait = known is some(found) and waiting.could_shorten(found)
  if (try waiting.soonest_end(start)) >= to_beat and not could_wait { return none }

  var schedule = start
  for step in try sweep.steps(start, to_beat, max_changes) {
    if not schedule.add(step.recipe, gaps: step.gaps) { return none }
  }

  is_plan = schedule.is_on_target() and schedule.changes.size <= max_changes
  if is_plan and not waiting.is_listed_in(schedule) { schedule } else { none }
}
