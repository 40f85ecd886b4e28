// A refusal tells the keeper what to change, so its reason has to be true. This works out the
// reason another way than reach.stet does, and compares the two on many tanks.
import random
import ./calendar { Timing }
import ./examples { some_readings, targets }
import ./planner
import ./tank { Share, Tank, Target, Targets, Upkeep }
import ./water { Concentration, Reading, Readings, Volume }

// Nitrate and hardness.
type Point = (F64, F64)

// The water once this share of the tank has been replaced by `source`.
fn diluted(tank: Tank, source: Readings, share: F64) -> Point {
  (
    F64(tank.readings.nitrate) * (1 - share) + F64(source.nitrate) * share,
    F64(tank.readings.hardness) * (1 - share) + F64(source.hardness) * share,
  )
}

// Half a hundredth, and just enough more that a tie counts as in range despite the floats.
const leeway = 0.005_000_1

// The lowest and highest levels that show as in range.
fn ends(target: Target) -> List<F64> { [F64(target.min) - leeway, F64(target.max) + leeway] }

// Replacing up to this share gives a triangle of waters, and the targets are a box. Those meet
// unless a line that's parallel to a side of one of them lies between the two.
fn can_meet_targets(tank: Tank, share: F64) -> Bool {
  triangle = [
    diluted(tank, tank.tap, 0),
    diluted(tank, tank.tap, share),
    diluted(tank, tank.purified, share),
  ]
  box = ends(tank.targets.nitrate).flat_map(x => ends(tank.targets.hardness).map(y => (x, y)))

  var sides: List<Point> = [(1, 0), (0, 1)]
  for index, (x, y) in triangle {
    (next_x, next_y) = triangle[(index + 1) % 3]
    sides.push((next_x - x, next_y - y))
  }

  not sides.any(((dx, dy)) => {
    (waters, wanted) =
      (triangle.map(((x, y)) => x * dy - y * dx), box.map(((x, y)) => x * dy - y * dx))
    waters.all(a => wanted.all(b => a < b)) or waters.all(a => wanted.all(b => a > b))
  })
}

// The first reason that's true of the tank, or none if nothing rules a plan out.
fn true_reason(tank: Tank) -> Refusal? {
  if can_meet_targets(tank, 0) { return none }

  tolerated = tank.litres.units * tank.max_change_fraction.units / 10_000
  largest = tolerated - tolerated % tank.measure_litres.units
  share = F64(largest) / F64(tank.litres.units)
  hardest = [tank.readings, tank.tap, tank.purified].map(source => diluted(tank, source, share).1)

  if largest == 0 { return :tank_too_small }
  if not can_meet_targets(tank, 1) { return :out_of_reach }
  if hardest.all(level => level < ends(tank.targets.hardness)[0]) { return :too_soft }
  if not can_meet_targets(tank, 1 - (1 - share).powi(365)) { return :too_many_changes }

  none
}

fn some_range(edit rng: random.Rng, most: Int) -> (Reading, Reading) {
  low = rng.below(most * 100)
  width = [0, rng.below(100), rng.below(1_000)][rng.below(3)]
  (Concentration.units(low), Concentration.units(low + width))
}

fn some_tank(edit rng: random.Rng) -> Tank {
  Tank {
    litres: Volume.units(1 + rng.below([500, 200_000, 200_000][rng.below(3)])),
    max_change_fraction: Share.units(1 + rng.below([100, 10_000][rng.below(2)])),
    readings: some_readings(edit rng, 100, 25),
    tap: some_readings(edit rng, 40, 25),
    purified: some_readings(edit rng, 2, 1),
    targets: targets(some_range(edit rng, 30), some_range(edit rng, 15)),
  }
}

fn refusal_of(tank: Tank, timing: Timing = Timing {}) -> Refusal? {
  _ = planner.plan(tank, timing) catch refusal { return refusal }
  none
}

test "each reason is given when it's true, and only then" {
  var rng = random.new(5), seen = Set<Refusal?>()
  for _ in 0..20_000 {
    tank = some_tank(edit rng)
    given = refusal_of(tank)
    seen.add(given)

    if given is some(:no_plan_found) {
      // Nothing rules a plan out, but a hundredth of a litre is too coarse for this tank.
      expect true_reason(tank) is none and tank.litres <= 5
    } else {
      expect given == true_reason(tank)
    }
  }

  // That's every refusal that doesn't need build-up, and a plan.
  expect seen.size == 6
}

test "in whole measures too, each reason is given when it's true, and only then" {
  set_time_limit(120s)
  var rng = random.new(18), seen = Set<Refusal?>()
  for _ in 0..2_000 {
    tank = Tank { ..some_tank(edit rng), measure_litres: Volume.units(2 + rng.below(1_000)) }
    given = refusal_of(tank)
    seen.add(given)
    expect true_reason(tank) == if given is some(:no_plan_found) { none } else { given }
  }

  expect seen.size == 6
}

// known_plans.tests shows that no tank with a plan is told that there's none.
test "with build-up, a tank with no plan is told what rules it out" {
  set_time_limit(120s)
  var rng = random.new(11), blamed = 0
  for _ in 0..3_000 {
    still = some_tank(edit rng)
    tank = Tank { ..still, nitrate_per_day: Concentration.units(1 + rng.below(300)) }
    timing = Timing { days_to_first: 0, days_between: 1 + rng.below(7) }
    Targets { nitrate, hardness } = tank.targets
    should_wait =
      tank.readings.nitrate < nitrate.min and hardness.min <= tank.readings.hardness <= hardness.max

    given = refusal_of(tank, timing)
    expect (given is some(:wait_for_nitrate(_))) == should_wait
    match (given else continue) {
      :wait_for_nitrate(_) => {}
      :no_plan_found => expect tank.litres <= 5
      :cannot_keep_up => {
        expect true_reason(still) is none
        blamed += 1
      }
      else => expect given == true_reason(still)
    }
  }

  expect blamed > 100
}

test "the targets are only said to be too many changes away if no smaller upkeep gets a plan" {
  set_time_limit(120s)
  var rng = random.new(19), crowded = 0
  for _ in 0..1_000 {
    least = Upkeep { every_days: 1 + rng.below(7), times: 1 }
    tank = Tank {
      ..some_tank(edit rng),
      nitrate_per_day: Concentration.units(1 + rng.below(20)),
      upkeep: least,
      measure_litres: Volume.units([1, 50][rng.below(2)]),
    }

    catch_ups = (planner.plan(tank) catch _ { continue }).changes.size - 1
    if catch_ups == 0 { continue }

    most = Upkeep { ..least, times: 365 - catch_ups }
    expect planner.plan(Tank { ..tank, upkeep: most }).changes.size == 365

    given = refusal_of(Tank { ..tank, upkeep: Upkeep { ..most, times: most.times + 1 } })
    expect given == :too_much_upkeep(catch_ups)
    crowded += 1
  }

  expect crowded > 30
}
