import ./examples { planted_tank, targets }
import ./tank { Tank }

test "the targets come within reach once enough water can be changed" {
  // Two changes leave 56% of the old water, and so at least 22.5 of nitrate.
  schedule = Schedule(planted_tank())
  expect targets_within(schedule, 2).is_empty()
  expect not targets_within(schedule, 3).is_empty()
}

test "a target that's met exactly is within reach" {
  // Two changes of purified water leave 40 × 0.7 × 0.7.
  tank = Tank { ..planted_tank(), max_change_fraction: 0.3, targets: targets((0, 19.6), (0, 20)) }
  expect not targets_within(Schedule(tank), 2).is_empty()
}

test "two targets may each be in reach, but not together" {
  // Hardness of 14 takes at least 87.5% tap water, whose nitrate is 10.
  can_reach = [targets((0, 5), (0, 16)), targets((0, 40), (14, 16)), targets((0, 5), (14, 16))].map(
    wanted => not targets_ever(Schedule(Tank { ..planted_tank(), targets: wanted })).is_empty()
  )
  expect can_reach == [true, true, false]
}

test "the middle of the region is inside both ranges" {
  schedule = Schedule(planted_tank())
  middle = water_at(schedule, targets_within(schedule, 3).middle() else panic("it's in reach"))
  expect 6 < middle.nitrate < 19.5 and 6.5 < middle.hardness < 8.5
}
