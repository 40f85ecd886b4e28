// Upkeep as a keeper sees it. Readings are from 2027-03-01, and the first day is the 2nd.
import server/scenarios { Reply, stored_rows }
import ./bodies { planted }
import ./scenes { column, days_after_first, expect_bad_bodies, mails_by_day, sign_up, with_server }

with scenarios

const rising = planted.set("days_between", 3).set("nitrate_per_day", 0.5)
const weekly = rising.with_upkeep(7, 12)

fn levels(reply: Reply, field: Str) -> List<F64> {
  column(reply, field).map(text => text.to_float() else panic("it's a number"))
}

const catch_up_days: List<Int> = [0, 3, 6, 9, 12]
const upkeep_days: List<Int> = [19, 26, 33, 40, 47, 54, 61, 68, 75, 82, 89, 96]

test "upkeep follows a catch-up that lasts, and its changes are all alike and in range" {
  with_server(() => {
    ann = sign_up("ann")
    reply = ann.post("/tanks", weekly.json)
    expect reply.json_at("upkeep") == `{"every_days":7,"times":12}`
    expect days_after_first(reply) == catch_up_days + upkeep_days
    expect column(reply, "kind")
      == List.filled(5, Text("catch_up")) + List.filled(12, Text("upkeep"))
    for field in ["tap_litres", "purified_litres"] {
      expect Set.of(column(reply, field)[5..]).size == 1
    }

    expect levels(reply, "nitrate_before")[5..].all(level => 5 <= level <= 20)
    expect levels(reply, "predicted.nitrate")[4..].all(level => 5 <= level <= 16.5)
    expect levels(reply, "predicted.hardness")[4..].all(level => 6 <= level <= 9)

    path = "/tanks/{reply.text_at("id")}"
    last_row = ann.get("{path}/schedule.csv").body.lines()[17]
    before = column(reply, "nitrate_before")[16]
    expect last_row.starts_with("2027-06-06,") and last_row.ends_with(",{before},upkeep")
    expect ann.get("{path}/schedule.html").body.contains("<td>{before}</td><td>upkeep</td>")
  })
}

test "a mail comes on each day of the catch-up and of the upkeep, and on no other" {
  set_time_limit(120s)
  with_server(() => {
    reply = sign_up("ann").post("/tanks", weekly.json)
    var mailed = List<Int>()
    for days, mails in mails_by_day(105) {
      for mail in mails {
        (kind, before) =
          (column(reply, "kind")[mailed.size], column(reply, "nitrate_before")[mailed.size])
        expect mail.body.contains("due a water change on {column(reply, "day")[mailed.size]}.")
        expect mail.body.contains("Just before this {kind} change, expect nitrate of {before}.")
        mailed.push(days)
      }
    }

    expect mailed == catch_up_days + upkeep_days
  })
}

test "a tank needs no catch-up if it stays in range until its first upkeep change" {
  with_server(() => {
    (ann, month) = (sign_up("ann"), rising.with_upkeep(7, 4))
    low = ann.post("/tanks", month.with_readings(10, 8).json)
    expect days_after_first(low) == [7, 14, 21, 28] and column(low, "nitrate_before")[0] == "14.00"
    expect column(low, "kind").all(kind => kind == "upkeep")

    just_lasts = ann.post("/tanks", month.with_readings(16, 8).json)
    expect days_after_first(just_lasts) == [7, 14, 21, 28]

    high = ann.post("/tanks", month.with_readings(19, 8).json)
    expect days_after_first(high) == [0, 7, 14, 21, 28] and column(high, "kind")[0] == "catch_up"

    no_upkeep = ann.post("/tanks", planted.set("nitrate_per_day", 0.5).with_readings(19, 8).json)
    expect no_upkeep.int_at("changes.size") == 0 and not no_upkeep.contains("upkeep")
  })
}

test "upkeep that can't be done is refused, with the longest gap that can" {
  with_server(() => {
    ann = sign_up("ann")
    too_seldom = rising.with_upkeep(9, 12)
    for (body, code, words) in [
      (too_seldom, "cannot_keep_up", "The longest that one could is 8 days."),
      (rising.with_upkeep(365, 12), "cannot_keep_up", "The longest that one could is 8 days."),
      (weekly.set("nitrate_per_day", 5), "cannot_keep_up", "There's none"),
      (rising.with_upkeep(1, 12).set("nitrate_per_day", 3), "cannot_keep_up", "builds up too fast"),
      (too_seldom.set("readings.hardness", 1), "too_soft", "hardness"),
      (too_seldom.with_nitrate_target(0, 1), "out_of_reach", "No mix"),
      (
        rising.with_upkeep(7, 4).with_readings(10, 8).set("litres", 0.03),
        "tank_too_small",
        "litre",
      ),
      (rising.with_upkeep(9, 365).with_readings(2, 8), "wait_for_nitrate", "5 days"),
    ] {
      refused = ann.post("/tanks", body.json)
      expect refused.status() == 422 and refused.text_at("error") == code
      expect refused.text_at("message").contains(words)
    }

    expect stored_rows("tanks").is_empty()
    expect ann.post("/tanks", rising.with_upkeep(8, 12).json).status() == 201
  })
}

test "upkeep that doesn't fit after the catch-up is told the most times that would" {
  with_server(() => {
    ann = sign_up("ann")
    for (every_days, measure, catch_ups, most) in [
      (1, 0.01, 4, 361),
      (7, 0.01, 5, 360),
      (7, 5.0, 5, 360),
    ] {
      bodies = [365, most + 1, most].map(times => {
        rising.with_upkeep(every_days, times).set("measure_litres", measure)
      })

      for body in bodies[..2] {
        refused = ann.post("/tanks", body.json)
        expect refused.status() == 422 and refused.text_at("error") == "too_many_changes"
        expect refused.text_at("message")
          == "The catch-up takes {catch_ups} changes, and a plan may have 365, so times can be at most {most}."
      }

      expect ann.post("/tanks", bodies[2].json).int_at("changes.size") == 365
    }

    expect stored_rows("tanks").size == 3
  })
}

test "a catch-up of one change leaves room for 364 of upkeep" {
  with_server(() => {
    (ann, high) = (sign_up("ann"), rising.with_readings(19, 8))
    refused = ann.post("/tanks", high.with_upkeep(7, 365).json)
    expect refused.status() == 422 and refused.text_at("error") == "too_many_changes"
    expect refused.text_at("message")
      == "The catch-up takes 1 change, and a plan may have 365, so times can be at most 364."

    expect ann.post("/tanks", high.with_upkeep(7, 364).json).int_at("changes.size") == 365
  })
}

test "bad upkeep is refused, and the tank that it would replace stays as it was" {
  with_server(() => {
    expect_bad_bodies([
      weekly.set("nitrate_per_day", 0),
      weekly.without("nitrate_per_day"),
      weekly.set("upkeep.every_days", 0),
      weekly.set("upkeep.every_days", 366),
      weekly.set("upkeep.times", 0),
      weekly.set("upkeep.times", 366),
      weekly.without("upkeep.times"),
      weekly.without("upkeep.every_days"),
      weekly.set("upkeep.every_days", 7.5),
    ])
  })
}
