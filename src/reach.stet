// Which waters a tank can be brought to.
//
// After any number of changes, a tank holds some share of new tap water, some share of new purified
// water, and the rest of what it began with. Its readings are linear in those two shares. The
// possible shares form a triangle, and each end of a target range cuts that with a straight line,
// so the shares that meet the targets form a convex polygon.
import ./schedule { Schedule }
import ./water { Water }

// The fractions of the tank that are new water of each kind.
pub data Shares { tap: F64, purified: F64 }
pub Shares is vector

// A convex polygon, which may be as thin as a line or a point, or empty.
pub type Region { pub readonly corners: List<Shares> }

// Round numbers often land exactly on the end of a range. This keeps the floats' own rounding from
// losing those, and is far too small to show in a reading.
const slack = 1e-7

// Predictions are held against the targets once they're rounded, so water that's this far outside a
// range still meets it.
const rounding = 0.005

// The shares that meet the targets, and take at most this many more changes.
pub fn targets_within(schedule: Schedule, changes: Int) -> Region {
  replacing(most_replaced_by(schedule, changes)).meeting_targets(schedule, rounding)
}

// The middle of those shares. It only counts on the rounding if it has to.
pub fn aim_within(schedule: Schedule, changes: Int) -> Shares? {
  replacing(most_replaced_by(schedule, changes)).meeting_targets(schedule, leeway: 0).middle()
    else targets_within(schedule, changes).middle()
}

// The shares of one change that's as large as is tolerated, and safely meets the targets once it's
// been made this many times. The mixes that do so lie on a line, and this is halfway along it. So
// if any mix in hundredths of a litre does, the nearest one to this does.
pub fn full_change(schedule: Schedule, times: Int) -> Shares? {
  (most, minimum) = (most_replaced_by(schedule, times), F64(schedule.tank.targets.hardness.min))
  to_first = largest_share(schedule) / most
  every_mix = Region {
    corners: [Shares { tap: most, purified: 0 }, Shares { tap: 0, purified: most }],
  }

  line = every_mix.meeting_targets(schedule, rounding)
    .clipped(shares => water_at(schedule, shares * to_first).hardness - minimum + rounding)

  least_tap = try line.corners.min_by(shares => shares.tap)
  most_tap = try line.corners.max_by(shares => shares.tap)
  (least_tap + most_tap) / 2 * to_first
}

// The shares that meet the targets, however many changes they take.
pub fn targets_ever(schedule: Schedule) -> Region {
  replacing(1).meeting_targets(schedule, rounding)
}

// Shares that one change can bring about, and that lift hardness into its range. It only counts on
// the rounding if it has to.
pub fn lifts(schedule: Schedule) -> Region {
  one_change = replacing(largest_share(schedule))
  exactly = one_change.meeting_hardness(schedule, leeway: 0)
  if exactly.is_empty() { one_change.meeting_hardness(schedule, rounding) } else { exactly }
}

// A point well inside the region, which leaves room for rounding and for a keeper's measuring.
pub fn Region.middle(self) -> Shares? {
  if @is_empty() { return none }

  var total = Shares { tap: 0, purified: 0 }
  for corner in @corners { total = total + corner }

  total / F64(@corners.size)
}

pub fn Region.is_empty(self) -> Bool { @corners.is_empty() }

fn largest_share(schedule: Schedule) -> F64 {
  F64(schedule.tank.largest_change()) / F64(schedule.tank.litres)
}

fn most_replaced_by(schedule: Schedule, changes: Int) -> F64 {
  1 - (1 - largest_share(schedule)).pow(F64(changes))
}

// Each end of each range is moved outward by `leeway`.
fn Region.meeting_targets(self, schedule: Schedule, leeway: F64) -> Region {
  target = schedule.tank.targets.nitrate
  @clipped(shares => water_at(schedule, shares).nitrate - F64(target.min) + leeway)
    .clipped(shares => F64(target.max) - water_at(schedule, shares).nitrate + leeway)
    .meeting_hardness(schedule, leeway)
}

fn Region.meeting_hardness(self, schedule: Schedule, leeway: F64) -> Region {
  target = schedule.tank.targets.hardness
  @clipped(shares => water_at(schedule, shares).hardness - F64(target.min) + leeway)
    .clipped(shares => F64(target.max) - water_at(schedule, shares).hardness + leeway)
}

// Every way to replace up to this share of the tank.
fn replacing(most: F64) -> Region {
  Region {
    corners: [
      Shares { tap: 0, purified: 0 },
      Shares { tap: most, purified: 0 },
      Shares { tap: 0, purified: most },
    ],
  }
}

fn water_at(schedule: Schedule, shares: Shares) -> Water {
  schedule.water_before_next() * (1 - shares.tap - shares.purified)
    + schedule.tank.tap.water() * shares.tap
    + schedule.tank.purified.water() * shares.purified
}

// Keeps the part where `margin`, which has to be linear, isn't negative (Sutherland-Hodgman).
fn Region.clipped(self, margin: fn(Shares) -> F64) -> Region {
  var corners = List<Shares>()
  for index, from in @corners {
    to = @corners[(index + 1) % @corners.size]
    (from_margin, to_margin) = (margin(from) + slack, margin(to) + slack)
    if from_margin >= 0 { corners.push(from) }
    if (from_margin >= 0) != (to_margin >= 0) {
      corners.push(from + (to - from) * (from_margin / (from_margin - to_margin)))
    }
  }

  Region { corners }
}
