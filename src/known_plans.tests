// A planner that refused every tank would keep all the safety rules. So these tests make up some
// changes, set the targets around where they lead, and expect the planner to do as well.
import random
import ./examples { targets }
import ./planner
import ./tank { Share, Tank }
import ./water { Concentration, Reading, Readings, Volume }

data Known { tank: Tank, changes: Int }

fn some_readings(edit rng: random.Rng, most_nitrate: Int, most_hardness: Int) -> Readings {
  Readings {
    nitrate: Concentration.units(rng.below(most_nitrate * 100)),
    hardness: Concentration.units(rng.below(most_hardness * 100)),
  }
}

// The hundredths around these levels, with a margin on each side.
fn around(low: F64, high: F64, margin: Int) -> (Reading, Reading) {
  (below, above) = ((low * 100).floor().to_int(), (high * 100).ceil().to_int())
  (
    Concentration.units(max((below else panic("it's finite")) - margin, 0)),
    Concentration.units((above else panic("it's finite")) + margin),
  )
}

// Returns a tank of 5 to 2,000 litres, whose targets are met by up to 12 changes with any mixes.
// Each range has `margin` hundredths to spare. This calls none of the planner's arithmetic.
fn known_plan(edit rng: random.Rng, margin: Int) -> Known {
  volume = 500 + rng.below([2_000, 20_000, 199_500][rng.below(3)])
  percent = 5 + rng.below(56)
  readings = some_readings(edit rng, 100, 25)
  (tap, purified) = (some_readings(edit rng, 40, 25), some_readings(edit rng, 2, 1))

  changes = 1 + rng.below(12)
  var nitrate = F64(readings.nitrate), hardness = F64(readings.hardness), softest = F64.infinity()
  for _ in 0..changes {
    largest = volume * percent / 100
    changed = if rng.below(2) == 0 { largest } else { 1 + rng.below(largest) }
    from_tap = rng.below(changed + 1)
    (tap_share, purified_share) =
      (F64(from_tap) / F64(volume), F64(changed - from_tap) / F64(volume))
    nitrate += (F64(tap.nitrate) - nitrate) * tap_share
      + (F64(purified.nitrate) - nitrate) * purified_share
    hardness += (F64(tap.hardness) - hardness) * tap_share
      + (F64(purified.hardness) - hardness) * purified_share
    softest = min(softest, hardness)
  }

  tank = Tank {
    litres: Volume.units(volume),
    max_change_fraction: Share.units(percent * 100),
    readings,
    tap,
    purified,
    targets: targets(around(nitrate, nitrate, margin), around(softest, hardness, margin)),
  }

  Known { tank, changes }
}

test "where a plan is known, the planner's has no more changes" {
  var rng = random.new(1)
  for _ in 0..10_000 {
    known = known_plan(edit rng, margin: [20, 200][rng.below(2)])
    expect planner.plan(known.tank).changes.size <= known.changes
  }
}

// In a small tank, a hundredth of a litre can step right over these, so it may take extra changes.
test "a plan is found even for ranges that are a few hundredths wide" {
  var rng = random.new(2)
  for _ in 0..10_000 {
    known = known_plan(edit rng, margin: 2)
    expect planner.plan(known.tank).is_on_target()
  }
}
