// What a keeper is told when their tank has no plan.
import error
import ./plan_rules { max_changes }
import ./refusals { Refusal }
import ./tank { Tank }

pub fn error_for(refusal: Refusal, tank: Tank) -> error.Error {
  // Most refusals are judged in whole measures, so they may not be true of smaller amounts.
  hint: error.Sentence = if tank.has_large_measure() {
    " That's in whole measures of {tank.measure_litres} litres, so a smaller measure may help."
  } else {
    ""
  }

  match refusal {
    :tank_too_small if tank.has_large_measure() => no_plan(
      "tank_too_small",
      "The largest change that's tolerated is under one measure of {tank.measure_litres} litres.",
    )
    :tank_too_small => no_plan(
      "tank_too_small",
      "The largest change that's tolerated is under a hundredth of a litre.",
    )
    :too_soft => no_plan(
      "too_soft",
      "The tank is below the hardness minimum, and one tolerated change can't lift it there.{hint}",
    )
    :out_of_reach => {
      // The measure only matters here if smaller changes would give nitrate time to build up.
      more: error.Sentence = if tank.has_build_up() { hint } else { "" }
      no_plan(
        "out_of_reach",
        "No mix of these waters brings both nitrate and hardness into range.{more}",
      )
    }
    :too_many_changes => no_plan(
      "too_many_changes",
      "Reaching the targets would take over {max_changes} changes.{hint}",
    )
    :too_much_upkeep(catch_ups) => no_plan(
      "too_many_changes",
      "The catch-up takes {in_changes(catch_ups)}, and a plan may have {max_changes}, so times can be at most {max_changes - catch_ups}.",
    )
    :no_plan_found => no_plan(
      "no_plan_found",
      "No safe plan was found that ends inside both ranges. Try wider ones.{hint}",
    )
    :wait_for_nitrate(days) => no_plan(
      "wait_for_nitrate",
      "Nitrate is too low on the first day, and needs another {in_days(days)} to reach its minimum.",
    )
    :cannot_keep_up => no_plan(
      "cannot_keep_up",
      "Nitrate builds up too fast for these changes to reach both ranges.{hint}",
    )
    :no_routine(some(days)) => no_plan(
      "cannot_keep_up",
      "No routine can hold both ranges at this every_days. The longest that one could is {in_days(days)}.{hint}",
    )
    :no_routine(none) => no_plan(
      "cannot_keep_up",
      "No routine can hold both ranges. There's none for any every_days.{hint}",
    )
  }
}

fn no_plan(code: error.Sentence, why: error.Sentence) -> error.Error { error.new(422, why, code) }

fn in_days(count: Int) -> error.Sentence {
  if count == 1 { "1 day" } else { "{count} days" }
}

fn in_changes(count: Int) -> error.Sentence {
  if count == 1 { "1 change" } else { "{count} changes" }
}
