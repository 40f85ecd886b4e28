// Follows many plans at once, a change at a time, without aiming any of them.
//
// Aiming goes wrong where the targets are only just in reach, since it spends the room that later
// changes need for their rounding. At each level of hardness, this keeps the waters with the least
// and the most nitrate, which are the first to get there. The last change may be put off until
// nitrate has built up. A wait there does more than an earlier one, which later changes dilute.
//
// It only proposes a plan. The planner checks each change, so this has its own quick arithmetic.
import ./calendar { Gaps }
import ./schedule { Recipe, Schedule }
import ./tank { Tank }
import ./tolerances { sure_leeway }
import ./water { Concentration, Water, highest_reading }

// How many sizes of change are tried, and how many mixes of each size, where there are more.
const sizes_to_try = 16
const small_sizes_to_try = 4
const mixes_to_try = 8

// Once it has a plan that waits, it tries up to this many more changes to shorten the wait.
const changes_to_shorten_wait = 10

pub data Step { recipe: Recipe, gaps: Gaps }

// How many bands of hardness are told apart in its range, and again above it. With few measures to
// a change, there are few ways into each band, so it takes more of them.
fn bands_for(tank: Tank) -> Int { (8_192 / tank.most_measures()).clamp(64, 512) }

// A change, in measures, and the water that it leaves. It follows the point at `from` in the round
// before.
data Point { water: Water, size: Int, tap: Int, from: Int }

// The last change of a plan. `room` is how far inside both ranges it ends.
data Ending { last: Point, changes: Int, gaps: Gaps, room: F64 }

// Two gaps of waiting count as one change. So one more change has to end the plan over a gap
// sooner.
fn Ending.length(self) -> F64 { F64(@changes) + F64(@gaps - 1) / 2 }

fn Ending.beats(self, other: Ending?) -> Bool { other is not some(rival) or @rank() < rival.rank() }

// Ties go to the fewest changes, then to the least left to do after a wait, then to the most room.
fn Ending.rank(self) -> (F64, Int, Int, F64) {
  (@length(), @changes, if @gaps > 1 { @last.size } else { 0 }, -@room)
}

// The best plan that's found that's shorter than `to_beat` changes, and lasts no longer than `most`
// would with no wait.
pub fn steps(start: Schedule, to_beat: Int, most: Int) -> List<Step>? {
  sweep = Sweep(start)
  first = Point { water: start.water_before_next() - sweep.rise, size: 0, tap: 0, from: 0 }
  var rounds: List<List<Point>> = [[first]], best: Ending? = none
  for changes in 1..to_beat {
    if best is some(end)
        and (F64(changes) >= end.length() or changes > end.changes + changes_to_shorten_wait) {
      break
    }

    var extremes = List.filled<Extremes?>(2 * sweep.bands, none)
    for from, point in rounds[changes - 1] {
      sweep.each_change(point.water + sweep.rise, from, (next, band) => {
        if sweep.ending(next, changes, most) is some(end)
            and end.length() < F64(to_beat)
            and end.beats(best) {
          best = end
        }

        if changes == 1 or not sweep.only_waits(next) { keep(edit extremes[band], next) }
      })
    }

    rounds.push(points_in(extremes))
  }

  steps_to(try best, rounds, start.tank)
}

fn steps_to(end: Ending, rounds: [List<Point>], tank: Tank) -> List<Step> {
  var found = List<Step>(), point = end.last
  for round in reverse 0..end.changes {
    (tap, purified) = (tank.measures(point.tap), tank.measures(point.size - point.tap))
    gaps = if found.is_empty() { end.gaps } else { 1 }
    found.push(Step { recipe: Recipe { tap, purified }, gaps })
    point = rounds[round][point.from]
  }

  found.reversed()
}

// The points with the least and the most nitrate in one band of hardness, and at each end of it.
data Extremes { least: Point, most: Point, softest: Point, hardest: Point }

fn keep(edit extremes: Extremes?, point: Point) {
  if edit extremes is some(known) {
    if point.water.nitrate < known.least.water.nitrate { known.least = point }
    if point.water.nitrate > known.most.water.nitrate { known.most = point }
    if point.water.hardness < known.softest.water.hardness { known.softest = point }
    if point.water.hardness > known.hardest.water.hardness { known.hardest = point }
  } else {
    extremes = Extremes { least: point, most: point, softest: point, hardest: point }
  }
}

// The softest and hardest of all are kept too, or changes that are too small to cross a band would
// get no further.
fn points_in(extremes: [Extremes?]) -> List<Point> {
  bands = extremes.filter_map(band => band)
  var points = List<Point>()
  for index, band in bands {
    if index == 0 { points.push(band.softest) }
    if index == bands.size - 1 { points.push(band.hardest) }
    points.push(band.least)
    if band.most != band.least { points.push(band.most) }
  }

  points
}

// The levels that are sure to show as in a range, once they're rounded.
data Span { low: F64, high: F64 }

fn Span.new(least: Concentration, most: Concentration) -> Span {
  Span { low: F64(least) - sure_leeway, high: F64(most) + sure_leeway }
}

fn Span.has(self, level: F64) -> Bool { @low <= level <= @high }

// How far along the span this level is, from 0 to 1.
fn Span.place_of(self, level: F64) -> F64 { (level - @low) / (@high - @low) }

fn Span.room_at(self, level: F64) -> F64 { 0.5 - (@place_of(level) - 0.5).abs() }

// What stays the same from one round to the next.
data Sweep {
  rise: Water,           // The build-up in one `days_between`.
  nitrate: Span,         // Where the catch-up has to leave it.
  hardness: List<Span>,  // Its range, and then what's allowed above that, if anything is.
  bands: Int,
  tap: Water,
  purified: Water,
  per_tap: Water,  // What one measure of tap water adds, in place of one of purified.
  measure_share: F64,
  small: Int,  // The most measures in a small change.
  largest: Int,
}

fn Sweep.new(start: Schedule) -> Sweep {
  tank = start.tank
  (target, first) = (tank.targets.hardness, tank.readings.hardness)
  var hardness: List<Span> = [Span(target.min, target.max)]
  if first > target.max { hardness.push(Span(target.max + 0.01, first)) }

  Sweep {
    rise: Water { nitrate: F64(tank.build_up(start.timing.days_between)), hardness: 0 },
    nitrate: Span(tank.targets.nitrate.min, tank.most_that_lasts()),
    hardness,
    bands: bands_for(tank),
    tap: tank.tap.water(),
    purified: tank.purified.water(),
    per_tap: (tank.tap.water() - tank.purified.water()) * tank.measure_share(),
    measure_share: tank.measure_share(),
    small: tank.small_change().units / tank.measure_litres.units,
    largest: tank.most_measures(),
  }
}

// Calls `visit` with a spread of the safe changes to this water, and the band that each leads to.
fn Sweep.each_change(self, before: Water, from: Int, visit: fn(Point, Int)) {
  if before.nitrate > F64(highest_reading) { return }

  for size in @sizes_for(before, from) {
    with_no_tap = before + (@purified - before) * (@measure_share * F64(size))
    for index, span in @hardness {
      (fewest, most) = @taps_into(span, with_no_tap.hardness, size) else continue
      spread(fewest, most, mixes_to_try, from, tap => {
        water = with_no_tap + @per_tap * F64(tap)
        band = (span.place_of(water.hardness) * F64(@bands)).to_int_clamped(0, @bands - 1)
        visit(Point { water, size, tap, from }, index * @bands + band)
      })
    }
  }
}

// Each point tries different sizes, so that some can hit a narrow range. They include the least of
// each water that brings hardness into range, since any more may only make a wait longer.
fn Sweep.sizes_for(self, before: Water, shift: Int) -> List<Int> {
  var sizes = List<Int>()
  largest = @largest_for(before.hardness)
  spread(1, min(@small, largest), small_sizes_to_try, shift, size => sizes.push(size))
  spread(@small + 1, largest, sizes_to_try, shift, size => sizes.push(size))

  to_range = before.hardness.clamp(@hardness[0].low, @hardness[0].high) - before.hardness
  for source in [@tap, @purified] {
    per_measure = (source.hardness - before.hardness) * @measure_share
    sizes.push_unique((to_range / per_measure).ceil().to_int(1, @largest) else continue)
  }

  sizes
}

// The most measures that can be changed at this hardness. That's fewer than are tolerated if both
// waters would take it too far the same way.
fn Sweep.largest_for(self, before: F64) -> Int {
  (tap, purified) = (@tap.hardness, @purified.hardness)
  gentlest = before.clamp(min(tap, purified), max(tap, purified))
  limit = gentlest.clamp(@hardness[0].low, @hardness[@hardness.size - 1].high)
  ((limit - before) / ((gentlest - before) * @measure_share)).floor().to_int(0, @largest)
    else @largest
}

// The fewest and the most measures of tap water, out of `size`, that leave hardness in the span.
fn Sweep.taps_into(self, span: Span, with_no_tap: F64, size: Int) -> (Int, Int)? {
  per_tap = @per_tap.hardness
  if per_tap == 0 {
    return if span.has(with_no_tap) { (0, size) } else { none }
  }

  (to_low, to_high) = ((span.low - with_no_tap) / per_tap, (span.high - with_no_tap) / per_tap)
  fewest = min(to_low, to_high).ceil().to_int_clamped(0, size + 1)
  most = max(to_low, to_high).floor().to_int_clamped(-1, size)
  if fewest <= most { (fewest, most) } else { none }
}

// The plan that ends with this change, put off for as long as nitrate needs, if that leaves both
// readings in range. The first change is always on the first day.
fn Sweep.ending(self, last: Point, changes: Int, most: Int) -> Ending? {
  var water = last.water, gaps = 1
  hardness = @hardness[0]
  if not hardness.has(water.hardness) { return none }

  if water.nitrate < @nitrate.low and changes > 1 {
    per_gap = @rise * (1 - @measure_share * F64(last.size))
    more = try ((@nitrate.low - water.nitrate) / per_gap.nitrate).ceil().to_int(0, most - changes)
    water = water + per_gap * F64(more)
    gaps += more
  }

  if not @nitrate.has(water.nitrate) { return none }

  room = min(@nitrate.room_at(water.nitrate), hardness.room_at(water.hardness))
  Ending { last, changes, gaps, room }
}

// The planner refuses such a change, unless it's the first.
fn Sweep.only_waits(self, change: Point) -> Bool {
  @rise.nitrate > 0 and change.size <= @small and change.water.nitrate < @nitrate.low
}

// Calls `visit` with up to `count` whole numbers, evenly spread from `first` to `last`. Those in
// between are moved up by `shift` hundredths of a step, counting round from 0 after 99.
fn spread(first: Int, last: Int, count: Int, shift: Int, visit: fn(Int)) {
  steps = min(count - 1, last - first)
  for step in 0..=steps {
    along = 100 * step + if 0 < step < steps { shift % 100 } else { 0 }
    visit(first + (last - first) * along / (100 * max(steps, 1)))
  }
}
