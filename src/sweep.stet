// Follows many plans at once, a change at a time, without aiming any of them.
//
// Aiming goes wrong where the targets are only just in reach, since it spends the room that later
// changes need for their rounding. At each level of hardness, this keeps the waters with the least
// and the most nitrate, which are the first to get there.
//
// It only proposes a plan. The planner checks each change, so this has its own quick arithmetic.
import ./schedule { Recipe, Schedule }
import ./tank { Tank }
import ./water { Concentration, Water, highest_reading }

// How many sizes of change are tried, and how many mixes of each size, where there are more.
const sizes_to_try = 16
const mixes_to_try = 8

// How many bands of hardness are told apart in its range, and again above it. With few measures to
// a change, there are few ways into each band, so it takes more of them.
fn bands_for(tank: Tank) -> Int { (8_192 / tank.most_measures()).clamp(64, 512) }

// A change, in measures, and the water that it leaves. It follows the point at `from` in the round
// before.
data Point { water: Water, size: Int, tap: Int, from: Int }

// The last change of a plan. `room` is how far inside both ranges it ends.
data Ending { last: Point, changes: Int, room: F64 }

fn Ending.beats(self, other: Ending?) -> Bool { other is not some(rival) or @room > rival.room }

// The shortest plan that's found with fewer changes than `to_beat`.
pub fn recipes(start: Schedule, to_beat: Int) -> List<Recipe>? {
  sweep = Sweep(start)
  first = Point { water: start.water_before_next() - sweep.rise, size: 0, tap: 0, from: 0 }
  var rounds: List<List<Point>> = [[first]], best: Ending? = none
  for changes in 1..to_beat {
    if best is not none { break }

    var extremes = List.filled<Extremes?>(2 * sweep.bands, none)
    for from, point in rounds[changes - 1] {
      sweep.each_change(point.water + sweep.rise, from, (next, band) => {
        if sweep.ending(next, changes) is some(end) and end.beats(best) { best = end }
        keep(edit extremes[band], next)
      })
    }

    rounds.push(points_in(extremes))
  }

  recipes_to(try best, rounds, start.tank)
}

fn recipes_to(end: Ending, rounds: [List<Point>], tank: Tank) -> List<Recipe> {
  var found = List<Recipe>(), point = end.last
  for round in reverse 0..end.changes {
    (tap, purified) = (tank.measures(point.tap), tank.measures(point.size - point.tap))
    found.push(Recipe { tap, purified })
    point = rounds[round][point.from]
  }

  found.reversed()
}

// The points with the least and the most nitrate, in one band of hardness.
data Extremes { least: Point, most: Point }

fn keep(edit extremes: Extremes?, point: Point) {
  if edit extremes is some(known) {
    if point.water.nitrate < known.least.water.nitrate { known.least = point }
    if point.water.nitrate > known.most.water.nitrate { known.most = point }
  } else {
    extremes = Extremes { least: point, most: point }
  }
}

fn points_in(extremes: [Extremes?]) -> List<Point> {
  var points = List<Point>()
  for band in extremes {
    Extremes { least, most } = band else continue
    points.push(least)
    if most != least { points.push(most) }
  }

  points
}

// The levels that are sure to show as in a range, once they're rounded.
data Span { low: F64, high: F64 }

const rounding = 0.004_999

fn Span.new(least: Concentration, most: Concentration) -> Span {
  Span { low: F64(least) - rounding, high: F64(most) + rounding }
}

fn Span.has(self, level: F64) -> Bool { @low <= level <= @high }

// How far along the span this level is, from 0 to 1.
fn Span.place_of(self, level: F64) -> F64 { (level - @low) / (@high - @low) }

fn Span.room_at(self, level: F64) -> F64 { 0.5 - (@place_of(level) - 0.5).abs() }

// What stays the same from one round to the next.
data Sweep {
  rise: Water,           // The build-up in one `days_between`.
  nitrate: Span,         // Where the catch-up has to leave it.
  hardness: List<Span>,  // Its range, and then what's allowed above that, if anything is.
  bands: Int,
  purified: Water,
  per_tap: Water,  // What one measure of tap water adds, in place of one of purified.
  measure_share: F64,
  sizes: List<Int>,
}

fn Sweep.new(start: Schedule) -> Sweep {
  tank = start.tank
  (target, first) = (tank.targets.hardness, tank.readings.hardness)
  var hardness: List<Span> = [Span(target.min, target.max)]
  if first > target.max { hardness.push(Span(target.max + 0.01, first)) }

  var sizes = List<Int>()
  spread(1, tank.most_measures(), sizes_to_try, size => sizes.push(size))
  Sweep {
    rise: Water { nitrate: F64(tank.build_up(start.timing.days_between)), hardness: 0 },
    nitrate: Span(tank.targets.nitrate.min, tank.most_that_lasts()),
    hardness,
    bands: bands_for(tank),
    purified: tank.purified.water(),
    per_tap: (tank.tap.water() - tank.purified.water()) * tank.measure_share(),
    measure_share: tank.measure_share(),
    sizes,
  }
}

// Calls `visit` with a spread of the safe changes to this water, and the band that each leads to.
fn Sweep.each_change(self, before: Water, from: Int, visit: fn(Point, Int)) {
  if before.nitrate > F64(highest_reading) { return }

  for size in @sizes {
    with_no_tap = before + (@purified - before) * (@measure_share * F64(size))
    for index, span in @hardness {
      (fewest, most) = @taps_into(span, with_no_tap.hardness, size) else continue
      spread(fewest, most, mixes_to_try, tap => {
        water = with_no_tap + @per_tap * F64(tap)
        band = (span.place_of(water.hardness) * F64(@bands)).to_int_clamped(0, @bands - 1)
        visit(Point { water, size, tap, from }, index * @bands + band)
      })
    }
  }
}

// The fewest and the most measures of tap water, out of `size`, that leave hardness in the span.
fn Sweep.taps_into(self, span: Span, with_no_tap: F64, size: Int) -> (Int, Int)? {
  per_tap = @per_tap.hardness
  if per_tap == 0 {
    return if span.has(with_no_tap) { (0, size) } else { none }
  }

  (to_low, to_high) = ((span.low - with_no_tap) / per_tap, (span.high - with_no_tap) / per_tap)
  fewest = min(to_low, to_high).ceil().to_int_clamped(0, size + 1)
  most = max(to_low, to_high).floor().to_int_clamped(-1, size)
  if fewest <= most { (fewest, most) } else { none }
}

// The plan that ends with this change, if it leaves both readings in range.
fn Sweep.ending(self, last: Point, changes: Int) -> Ending? {
  (water, hardness) = (last.water, @hardness[0])
  if not (hardness.has(water.hardness) and @nitrate.has(water.nitrate)) { return none }

  room = min(@nitrate.room_at(water.nitrate), hardness.room_at(water.hardness))
  Ending { last, changes, room }
}

// Calls `visit` with up to `count` whole numbers, evenly spread from `first` to `last`.
fn spread(first: Int, last: Int, count: Int, visit: fn(Int)) {
  steps = min(count - 1, last - first)
  for step in 0..=steps { visit(first + (last - first) * step / max(steps, 1)) }
}
