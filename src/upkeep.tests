// Upkeep as a keeper sees it. Readings are from 2027-03-01, and the first day is the 2nd.
import json
import server/scenarios { Reply, checkpoint, day, last_as_reply, move_clock, stored_rows, wait }
import ./examples { planted_tank }
import ./scenes { body_for, column, days_after_first, planted, planted_with, sign_up, with_server }
import ./tank { Tank, Upkeep }
import ./water { Readings }

with scenarios

// The planted tank, making 0.5 of nitrate a day.
fn with_upkeep(every_days: Int, times: Int) -> Text {
  upkeep = json.object().put("every_days", every_days).put("times", times).finish()
  planted_with("\"days_between\":3,\"nitrate_per_day\":0.5,\"upkeep\":{upkeep}")
}

fn with_nitrate(body: Str, nitrate: Int) -> Text {
  body.replace(`40,"hardness":12`, "{nitrate},\"hardness\":8")
}

fn levels(reply: Reply, field: Str) -> List<F64> {
  column(reply, field).map(text => text.to_float() else panic("it's a number"))
}

const catch_up_days: List<Int> = [0, 3, 6, 9, 12]
const upkeep_days: List<Int> = [19, 26, 33, 40, 47, 54, 61, 68, 75, 82, 89, 96]

test "upkeep follows a catch-up that lasts, and its changes are all alike and in range" {
  with_server(() => {
    ann = sign_up("ann")
    reply = ann.post("/tanks", with_upkeep(7, 12))
    expect reply.json_at("upkeep") == `{"every_days":7,"times":12}`
    expect days_after_first(reply) == catch_up_days + upkeep_days
    expect column(reply, "kind")
      == List.filled(5, Text("catch_up")) + List.filled(12, Text("upkeep"))
    for field in ["tap_litres", "purified_litres"] {
      expect Set.of(column(reply, field)[5..]).size == 1
    }

    expect levels(reply, "nitrate_before")[5..].all(level => 5 <= level <= 20)
    expect levels(reply, "predicted.nitrate")[4..].all(level => 5 <= level <= 16.5)
    expect levels(reply, "predicted.hardness")[4..].all(level => 6 <= level <= 9)

    path = "/tanks/{reply.text_at("id")}"
    last_row = ann.get("{path}/schedule.csv").body.lines()[17]
    before = column(reply, "nitrate_before")[16]
    expect last_row.starts_with("2027-06-06,") and last_row.ends_with(",{before},upkeep")
    expect ann.get("{path}/schedule.html").body.contains("<td>{before}</td><td>upkeep</td>")
  })
}

test "a mail comes on each day of the catch-up and of the upkeep, and on no other" {
  set_time_limit(120s)
  with_server(() => {
    reply = sign_up("ann").post("/tanks", with_upkeep(7, 12))
    var mailed = List<Int>()
    for days in 0..105 {
      since = checkpoint()
      move_clock(day)
      wait(5s)
      for call in since.outgoing_calls("MAIL") {
        (kind, before) =
          (column(reply, "kind")[mailed.size], column(reply, "nitrate_before")[mailed.size])
        body = last_as_reply([call]).body
        expect body.contains("due a water change on {column(reply, "day")[mailed.size]}.")
        expect body.contains("Just before this {kind} change, expect nitrate of {before}.")
        mailed.push(days)
      }
    }

    expect mailed == catch_up_days + upkeep_days
  })
}

test "a tank needs no catch-up if it stays in range until its first upkeep change" {
  with_server(() => {
    ann = sign_up("ann")
    low = ann.post("/tanks", with_nitrate(with_upkeep(7, 4), 10))
    expect days_after_first(low) == [7, 14, 21, 28] and column(low, "nitrate_before")[0] == "14.00"
    expect column(low, "kind").all(kind => kind == "upkeep")

    just_lasts = ann.post("/tanks", with_nitrate(with_upkeep(7, 4), 16))
    expect days_after_first(just_lasts) == [7, 14, 21, 28]

    high = ann.post("/tanks", with_nitrate(with_upkeep(7, 4), 19))
    expect days_after_first(high) == [0, 7, 14, 21, 28] and column(high, "kind")[0] == "catch_up"

    no_upkeep = ann.post("/tanks", with_nitrate(planted_with(`"nitrate_per_day":0.5`), 19))
    expect no_upkeep.int_at("changes.size") == 0 and not no_upkeep.contains("upkeep")
  })
}

test "upkeep that can't be done is refused, with the longest gap that can" {
  with_server(() => {
    ann = sign_up("ann")
    for (body, code, words) in [
      (with_upkeep(9, 12), "cannot_keep_up", "The longest that one could is 8 days."),
      (with_upkeep(365, 12), "cannot_keep_up", "The longest that one could is 8 days."),
      (with_upkeep(7, 12).replace(":0.5", ":5"), "cannot_keep_up", "There's none"),
      (with_upkeep(1, 12).replace(":0.5", ":3"), "cannot_keep_up", "builds up too fast"),
      (with_upkeep(7, 365), "too_many_changes", "365"),
      (with_upkeep(7, 361), "too_many_changes", "365"),
      (with_upkeep(9, 12).replace(`"hardness":12`, `"hardness":1`), "too_soft", "hardness"),
      (with_upkeep(9, 12).replace(`5,"max":20`, `0,"max":1`), "out_of_reach", "No mix"),
      (with_nitrate(with_upkeep(7, 4), 10).replace(":200", ":0.03"), "tank_too_small", "litre"),
      (with_nitrate(with_upkeep(9, 365), 2), "wait_for_nitrate", "5 days"),
    ] {
      refused = ann.post("/tanks", body)
      expect refused.status() == 422 and refused.text_at("error") == code
      expect refused.text_at("message").contains(words)
    }

    expect stored_rows("tanks").is_empty()
    expect ann.post("/tanks", with_upkeep(8, 12)).status() == 201
    expect ann.post("/tanks", with_upkeep(7, 360)).int_at("changes.size") == 365
  })
}

test "upkeep that doesn't fit after the catch-up is told the most times that would" {
  with_server(() => {
    ann = sign_up("ann")
    for (every_days, measure, catch_ups, most) in [(1, "0.01", 4, 361), (7, "5", 5, 360)] {
      bodies = [365, most + 1, most].map(times => {
        with_upkeep(every_days, times).replace(`"name"`, "\"measure_litres\":{measure},\"name\"")
      })

      for body in bodies[..2] {
        refused = ann.post("/tanks", body)
        expect refused.status() == 422 and refused.text_at("error") == "too_many_changes"
        expect refused.text_at("message")
          == "The catch-up takes {catch_ups} changes, and a plan may have 365, so times can be at most {most}."
      }

      expect ann.post("/tanks", bodies[2]).int_at("changes.size") == 365
    }
  })
}

test "a catch-up of one change leaves room for 364 of upkeep" {
  with_server(() => {
    ann = sign_up("ann")
    tank = Tank {
      ..planted_tank(),
      readings: Readings { nitrate: 19, hardness: 8 },
      nitrate_per_day: 0.5,
      upkeep: Upkeep { every_days: 7, times: 365 },
    }

    refused = ann.post("/tanks", body_for(tank, 3))
    expect refused.status() == 422 and refused.text_at("error") == "too_many_changes"
    expect refused.text_at("message")
      == "The catch-up takes 1 change, and a plan may have 365, so times can be at most 364."

    fewer = Tank { ..tank, upkeep: Upkeep { every_days: 7, times: 364 } }
    expect ann.post("/tanks", body_for(fewer, 3)).int_at("changes.size") == 365
  })
}

test "bad upkeep is refused, and the tank that it would replace stays as it was" {
  with_server(() => {
    ann = sign_up("ann")
    saved = ann.post("/tanks", planted)
    path = "/tanks/{saved.text_at("id")}"
    for bad in [
      with_upkeep(7, 12).replace(":0.5", ":0"),
      with_upkeep(7, 12).replace(`"nitrate_per_day":0.5,`, ""),
      with_upkeep(0, 12),
      with_upkeep(366, 12),
      with_upkeep(7, 0),
      with_upkeep(7, 366),
      with_upkeep(7, 12).replace(`,"times":12`, ""),
      with_upkeep(7, 12).replace(`"every_days":7,`, ""),
      with_upkeep(7, 12).replace(`"every_days":7`, `"every_days":7.5`),
    ] {
      expect ann.post("/tanks", bad).status() == 400 and ann.put(path, bad).status() == 400
    }

    expect ann.get(path).body == saved.body and stored_rows("tanks").size == 1
  })
}
