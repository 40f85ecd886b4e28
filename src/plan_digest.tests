// Pins what the planner gives for many tanks, so that no edit changes their plans unnoticed.
import codec
import random
import sha256
import ./calendar { Timing }
import ./planner
import ./round_numbers { one_of, round_tank }
import ./tank { Tank, Upkeep }
import ./water { Concentration }

fn outcome_text(tank: Tank) -> Text {
  schedule = planner.plan(tank, Timing { days_to_first: 1, days_between: 3 }) catch refusal {
    return "{refusal}"
  }

  if schedule.changes.any(change => change.gaps > 1) { return "waits" }

  schedule.changes.map(change => "{change.tap}+{change.purified} {change.kind}").join(",")
}

// The digest is of what the planner gave before there were measures, but for 140 tanks whose
// catch-up waits. Two of those are then refused for their routine.
test "a tank with no measure gets the changes or refusal that it always did, unless it waits" {
  set_time_limit(120s)
  var rng = random.new(14), outcomes = sha256.Sha256.new()
  for _ in 0..2_000 {
    still = round_tank(edit rng)
    rising = Tank { ..still, nitrate_per_day: Concentration.units(one_of(edit rng, [1, 10, 50])) }
    kept_up = Tank { ..rising, upkeep: Upkeep { every_days: 7, times: 2 } }
    for tank in [still, rising, kept_up] { outcomes.add("{outcome_text(tank)}\n") }
  }

  expect codec.hex(outcomes.digest())
    == "45d9a8cb2b402392744222732ed5d6920c2323cc18f1b8a1103f96a6ffc0c4d7"
}
