// Which waters a tank can be brought to.
//
// After any number of changes, a tank holds some share of new tap water, some share of new purified
// water, and the rest of what it began with. Its readings are linear in those two shares. The
// possible shares form a triangle, and each end of a target range cuts that with a straight line,
// so the shares that meet the targets form a convex polygon.
//
// With build-up, the same shares give a span of nitrate levels (pacing.stet). Its ends are made of
// straight pieces, so the polygon only has more sides.
import ./calendar { DaysBetween }
import ./pacing { Line, Pacing }
import ./schedule { Schedule }
import ./tank { Tank }
import ./tolerances { possible_leeway }
import ./water { Water }

// The fractions of the tank that are new water of each kind.
pub data Shares { tap: F64, purified: F64 }
pub Shares is vector

fn Shares.kept(self) -> F64 { 1 - @tap - @purified }

// A convex polygon, which may be as thin as a line or a point, or empty.
pub type Region { pub readonly corners: List<Shares> }

// Round numbers often land exactly on the end of a range. This keeps the floats' own rounding from
// losing those, and is far too small to show in a reading.
const slack = 1e-7

// After this many pieces of the span's ends, a region is only made exact at its middle.
const pieces_for_corners = 8

// How many steps to take through the sizes that equal changes could have.
const size_steps = 16

// The shares that meet the targets after this many more changes, which may be tiny. With build-up,
// its corners may be a little too far out, but it's only empty if there are none. With `may_wait`,
// any of the changes may be left out.
pub fn targets_within(
  schedule: Schedule,
  changes: Int,
  leeway: F64 = possible_leeway,
  may_wait: Bool = false,
) -> Region {
  every_way = replacing(most_replaced_by(schedule, changes))
  if not schedule.tank.has_build_up() { return every_way.meeting_targets(schedule, leeway) }
  if changes == 0 { return Region { corners: [] } }

  pace = Pacing(schedule, changes, may_wait)

  // Each change that's made replaces something. That's measured in litres, so that the slack
  // doesn't hide it.
  most_kept = pace.most_kept()
  var region = every_way.meeting_hardness(schedule, leeway)
    .clipped(shares => (most_kept - shares.kept()) * F64(schedule.tank.litres))
  var pieces = List<Int>()
  while region.middle() is some(middle) {
    var points: List<Shares> = [middle]
    if pieces.size < pieces_for_corners { points.extend(region.corners) }

    piece = points
        .map(shares => pace.large_changes(shares.kept()))
        .first_where(large => not pieces.has(large))
      else break
    pieces.push(piece)
    (least, most) = pace.bounds(piece)
    region = region.meeting_nitrate(schedule, leeway, least, most)
  }

  region
}

// The middle of those shares. It only counts on the rounding if it has to.
pub fn aim_within(schedule: Schedule, changes: Int) -> Shares? {
  targets_within(schedule, changes, leeway: 0).middle()
    else targets_within(schedule, changes).middle()
}

// The shares of the first of this many changes, paced so that build-up takes nitrate to the middle
// of what it can be at that aim.
pub fn paced_change(schedule: Schedule, changes: Int) -> Shares? {
  aim = try aim_within(schedule, changes)
  (low, high) = nitrate_goal(schedule.tank)
  mixed = water_at(schedule, aim).nitrate
  size = Pacing(schedule, changes).first_share(aim.kept(), low - mixed, high - mixed)
  aim * (size / (aim.tap + aim.purified))
}

// The shares of one change that meets the targets once it's been made this many times. Build-up
// bends the region of those, so this tries a spread of sizes, and takes the middle one that works.
pub fn equal_change(schedule: Schedule, times: Int) -> Shares? {
  kept = targets_within(schedule, times, leeway: 0).corners.map(shares => max(shares.kept(), 0))
  smallest = 1 - (try kept.max()).pow(1 / F64(times))
  largest = min(1 - (try kept.min()).pow(1 / F64(times)), schedule.tank.largest_share())

  sizes = List.filled_by(size_steps + 1, step => {
    largest - (largest - smallest) * F64(step) / F64(size_steps)
  })

  found =
    sizes.filter(size => size > 0).filter_map(size => change_of_size(schedule, times, size, 0))
  found.get((found.size - 1) / 2)
}

pub fn full_change(schedule: Schedule, times: Int) -> Shares? {
  change_of_size(schedule, times, schedule.tank.largest_share(), possible_leeway)
}

// The shares of one change that replaces this much of the tank, and safely meets the targets once
// it's been made this many times. The mixes that do so lie on a line, and this is halfway along it.
// So if any mix in whole measures does, the nearest one to this does.
fn change_of_size(schedule: Schedule, times: Int, size: F64, leeway: F64) -> Shares? {
  (most, minimum) = (replaced_by(size, times), F64(schedule.tank.targets.hardness.min))
  to_first = size / most
  left = Line { fixed: Pacing(schedule, times).left_by_equal(size), per_kept: 0 }
  every_mix = Region {
    corners: [Shares { tap: most, purified: 0 }, Shares { tap: 0, purified: most }],
  }

  line = every_mix.meeting_nitrate(schedule, leeway, left, left)
    .meeting_hardness(schedule, leeway)
    .clipped(shares => water_at(schedule, shares * to_first).hardness - minimum + leeway)

  least_tap = try line.corners.min_by(shares => shares.tap)
  most_tap = try line.corners.max_by(shares => shares.tap)
  (least_tap + most_tap) / 2 * to_first
}

// The shares that meet the targets if nothing builds up, however many changes they take.
pub fn targets_ever(schedule: Schedule) -> Region {
  replacing(1).meeting_targets(schedule, possible_leeway)
}

// Shares that one change can bring about, and that lift hardness into its range. It only counts on
// the rounding if it has to.
pub fn lifts(schedule: Schedule) -> Region {
  one_change = replacing(schedule.tank.largest_share())
  exactly = one_change.meeting_hardness(schedule, leeway: 0)
  if exactly.is_empty() { one_change.meeting_hardness(schedule, possible_leeway) } else { exactly }
}

// The shares of one change that holds both ranges if it's made this often for ever. It narrows the
// ranges as far as it can, in twentieths from each end, and only counts on the rounding if it has
// to.
pub fn routine(tank: Tank, every_days: DaysBetween) -> Shares? {
  rise = F64(tank.build_up(every_days))
  barely = routines(tank, rise, Water { nitrate: possible_leeway, hardness: possible_leeway })
  if barely.is_empty() { return none }

  (nitrate, hardness) = (tank.targets.nitrate, tank.targets.hardness)
  room = Water {
    nitrate: F64(nitrate.max - nitrate.min) - rise,
    hardness: F64(hardness.max - hardness.min),
  }

  for twentieths in reverse 0..10 {
    region = routines(tank, rise, room * (F64(twentieths) / -20))
    if not region.is_empty() { return region.steady_middle() }
  }

  barely.steady_middle()
}

// A routine leads to its new water's hardness. Just before a change, nitrate is above the new
// water's by the rise over the share replaced. Multiplied by that share, each limit is linear.
fn routines(tank: Tank, rise: F64, leeway: Water) -> Region {
  (nitrate, hardness) = (tank.targets.nitrate, tank.targets.hardness)
  low = Water { nitrate: F64(nitrate.min), hardness: F64(hardness.min) } - leeway
  high = Water { nitrate: F64(nitrate.max), hardness: F64(hardness.max) } + leeway
  replacing(tank.largest_share())
    .clipped(shares => added_over(tank, shares, low).nitrate + rise * shares.kept())
    .clipped(shares => -added_over(tank, shares, high).nitrate - rise)
    .clipped(shares => added_over(tank, shares, low).hardness)
    .clipped(shares => -added_over(tank, shares, high).hardness)
}

// How much more this new water brings than as much water at `level` would.
fn added_over(tank: Tank, shares: Shares, level: Water) -> Water {
  (tank.tap.water() - level) * shares.tap + (tank.purified.water() - level) * shares.purified
}

// The routine that leads to the middle of the levels that the corners lead to.
fn Region.steady_middle(self) -> Shares {
  var total = Shares { tap: 0, purified: 0 }, weights = 0.0
  for corner in @corners {
    weight = 1 / (corner.tap + corner.purified)
    total = total + corner * weight
    weights += weight
  }

  total / weights
}

// A point well inside the region, which leaves room for rounding and for a keeper's measuring.
pub fn Region.middle(self) -> Shares? {
  if @is_empty() { return none }

  var total = Shares { tap: 0, purified: 0 }
  for corner in @corners { total = total + corner }

  total / F64(@corners.size)
}

pub fn Region.is_empty(self) -> Bool { @corners.is_empty() }

fn most_replaced_by(schedule: Schedule, changes: Int) -> F64 {
  replaced_by(schedule.tank.largest_share(), changes)
}

fn replaced_by(size: F64, changes: Int) -> F64 { 1 - (1 - size).pow(F64(changes)) }

// Each end of each range is moved outward by `leeway`.
fn Region.meeting_targets(self, schedule: Schedule, leeway: F64) -> Region {
  nothing = Line { fixed: 0, per_kept: 0 }
  @meeting_nitrate(schedule, leeway, nothing, nothing).meeting_hardness(schedule, leeway)
}

// Anything from `least` to `most` may be left of what builds up on the way.
fn Region.meeting_nitrate(
  self,
  schedule: Schedule,
  leeway: F64,
  least: Line,
  most: Line,
) -> Region {
  (low, high) = nitrate_goal(schedule.tank)
  @clipped(shares => nitrate_at(schedule, shares, most) - low + leeway)
    .clipped(shares => high - nitrate_at(schedule, shares, least) + leeway)
}

fn Region.meeting_hardness(self, schedule: Schedule, leeway: F64) -> Region {
  target = schedule.tank.targets.hardness
  @clipped(shares => water_at(schedule, shares).hardness - F64(target.min) + leeway)
    .clipped(shares => F64(target.max) - water_at(schedule, shares).hardness + leeway)
}

// Every way to replace up to this share of the tank.
fn replacing(most: F64) -> Region {
  Region {
    corners: [
      Shares { tap: 0, purified: 0 },
      Shares { tap: most, purified: 0 },
      Shares { tap: 0, purified: most },
    ],
  }
}

// Where a catch-up has to leave nitrate.
fn nitrate_goal(tank: Tank) -> (F64, F64) {
  (F64(tank.targets.nitrate.min), F64(tank.most_that_lasts()))
}

fn nitrate_at(schedule: Schedule, shares: Shares, left: Line) -> F64 {
  water_at(schedule, shares).nitrate + left.at(shares.kept())
}

fn water_at(schedule: Schedule, shares: Shares) -> Water {
  schedule.water_before_next() * shares.kept()
    + schedule.tank.tap.water() * shares.tap
    + schedule.tank.purified.water() * shares.purified
}

// Keeps the part where `margin`, which has to be linear, isn't negative (Sutherland-Hodgman).
fn Region.clipped(self, margin: fn(Shares) -> F64) -> Region {
  var corners = List<Shares>()
  for index, from in @corners {
    to = @corners[(index + 1) % @corners.size]
    (from_margin, to_margin) = (margin(from) + slack, margin(to) + slack)
    if from_margin >= 0 { corners.push(from) }
    if (from_margin >= 0) != (to_margin >= 0) {
      corners.push(from + (to - from) * (from_margin / (from_margin - to_margin)))
    }
  }

  Region { corners }
}
