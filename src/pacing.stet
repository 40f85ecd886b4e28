// How much of the nitrate that builds up during a catch-up is still there at its end.
//
// That depends on when the water is changed, and not only on how much. Each gap's build-up is
// diluted by the changes after it. So the least is left if the first changes are as small as can be
// measured and the last are as large as is tolerated, and the most if it's the other way round.
//
// `kept` is always the share of the tank's water that outlasts all of the changes.
import ./schedule { Schedule }
import ./tank { Tank }

pub data Pacing {
  changes: Int,
  rise: F64,         // The build-up between two changes.
  large_keeps: F64,  // The share of the tank that the largest change keeps.
  small_keeps: F64,  // The same, for the smallest.
}

// A level of nitrate that's linear in `kept`.
pub data Line { fixed: F64, per_kept: F64 }

pub fn Line.at(self, kept: F64) -> F64 { @fixed + @per_kept * kept }

// Less than this can't show in a reading, and is lost in the floats' rounding.
const least_kept = 1e-12

// With `may_wait`, any of the changes may be left out. That's the same as changing no water, so the
// smallest change then keeps the whole tank.
pub fn Pacing.new(schedule: Schedule, changes: Int, may_wait: Bool = false) -> Pacing {
  tank = schedule.tank
  Pacing {
    changes,
    rise: F64(tank.build_up(schedule.timing.days_between)),
    large_keeps: 1 - tank.largest_share(),
    small_keeps: if may_wait { 1 } else { kept_by_smallest(tank, changes) },
  }
}

// The smallest change that's made is one measure. But where that many of those would keep under a
// millionth of the tank, the floats' rounding would swamp the bounds. So a large measure is then
// taken to be smaller, which only makes them too generous.
fn kept_by_smallest(tank: Tank, changes: Int) -> F64 {
  by_measure = 1 - tank.measure_share()
  if not tank.has_large_measure() { return by_measure }

  max(by_measure, F64(1e-6).pow(1 / F64(changes)))
}

pub fn Pacing.most_kept(self) -> F64 { @small_keeps.powi(@changes) }

// How many changes are the largest, if one is in between and the rest are the smallest.
pub fn Pacing.large_changes(self, kept: F64) -> Int {
  count = (max(kept, least_kept) / @most_kept()).ln() / (@large_keeps / @small_keeps).ln()
  count.floor().to_int_clamped(0, @changes - 1)
}

// The least and the most that can be left. They're exact where `large` is `large_changes(kept)`,
// and too generous elsewhere.
pub fn Pacing.bounds(self, large: Int) -> (Line, Line) {
  small = @changes - 1 - large
  least = Line {
    fixed: @rise * sum_of_powers(@large_keeps, large),
    per_kept: @rise * sum_of_powers(1 / @small_keeps, small),
  }

  most = Line {
    fixed: @rise * sum_of_powers(@small_keeps, small),
    per_kept: @rise * sum_of_powers(1 / @large_keeps, large),
  }

  (least, most)
}

// What's left if every change replaces this share.
pub fn Pacing.left_by_equal(self, share: F64) -> F64 {
  @rise * sum_of_powers(1 - share, @changes - 1)
}

// The share for the first change to replace, so that what's left is halfway through the part of
// `low` to `high` that it can be. It blends the pace that leaves least with the one that leaves
// most.
pub fn Pacing.first_share(self, kept: F64, low: F64, high: F64) -> F64 {
  (least_line, most_line) = @bounds(@large_changes(kept))
  (least, most) = (least_line.at(kept), most_line.at(kept))
  wanted = (max(least, low) + min(most, high)) / 2
  blend = if most > least { ((wanted - least) / (most - least)).clamp(0, 1) } else { 0.0 }

  by_all = max(kept, least_kept)
  by_the_rest = max(by_all / @small_keeps, @large_keeps.powi(@changes - 1)) * (1 - blend)
    + min(by_all / @large_keeps, @small_keeps.powi(@changes - 1)) * blend
  1 - by_all / by_the_rest
}

// Adds up the first `count` powers of `base`, from the base itself.
fn sum_of_powers(base: F64, count: Int) -> F64 {
  if count == 0 { return 0 }
  if base == 1 { return F64(count) }

  base * (1 - base.pow(F64(count))) / (1 - base)
}
