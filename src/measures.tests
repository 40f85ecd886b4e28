// Measures as a keeper sees them. Today is 2027-03-01.
import server/scenarios { Reply, checkpoint, last_as_reply, stored_rows, wait }
import ./bodies { Body, body_for, planted }
import ./examples { tank_of }
import ./scenes { amounts, column, expect_bad_bodies, last_readings, sign_up, with_server }
import ./tank { Tank }
import ./water { Concentration, Readings, Volume }

with scenarios

const unmeasured = planted.set("days_between", 3)

fn with_measure(litres: F64) -> Body { unmeasured.set("measure_litres", litres) }

fn is_in_measures(reply: Reply, measure: Volume) -> Bool {
  (column(reply, "tap_litres") + column(reply, "purified_litres")).all(
    text => Volume.read(text) is some(amount) and amount.units % measure.units == 0
  )
}

test "the planted tank gets three changes, in whole measures" {
  with_server(() => {
    ann = sign_up("ann")
    for (sent, shown) in [(1.0, "1.00"), (5.0, "5.00"), (2.5, "2.50")] {
      reply = ann.post("/tanks", with_measure(sent).json)
      expect reply.json_at("measure_litres") == shown and reply.int_at("changes.size") == 3
      expect is_in_measures(reply, Volume.read(shown) else panic("it's a volume"))
    }
  })
}

test "a larger bucket takes more changes, and less even ones" {
  with_server(() => {
    ann = sign_up("ann")
    for (bucket, poured, readings) in [
      (10.0, "10+40 10+40 10+40", Readings { nitrate: 18.03, hardness: 6.91 }),
      (20.0, "0+40 20+20 0+40 20+20", Readings { nitrate: 18.02, hardness: 7.54 }),
      (30.0, "0+30 0+30 0+30 0+30 30+0", Readings { nitrate: 19.25, hardness: 7.72 }),
    ] {
      reply = ann.post("/tanks", with_measure(bucket).json)
      expect amounts(reply) == poured and last_readings(reply) == readings
    }
  })
}

test "a plan in buckets may end at the very edge of its ranges" {
  with_server(() => {
    daily = tank_of(75, 0.5, (50, 5), (30, 25), (1, 0), (0, 10), (6, 10), per_day: 1)
    reply = sign_up("ann").post("/tanks", body_for(Tank { ..daily, measure_litres: 10 }, 1).json)
    expect amounts(reply)
      == "10+20 10+10 10+20 10+20 10+10 10+20 10+20 10+20 10+10 10+20 10+10 0+30"
    expect last_readings(reply) == Readings { nitrate: 9.97, hardness: 6.00 }
  })
}

test "the spreadsheet, the page and the mail give the reply's amounts, and the page the measure" {
  with_server(() => {
    (ann, since) = (sign_up("ann"), checkpoint())
    reply = ann.post("/tanks", with_measure(5).set("first_day", "2027-03-01").json)
    expect reply.int_at("changes.size") == 3 and is_in_measures(reply, 5)

    path = "/tanks/{reply.text_at("id")}"
    (sheet, printed) = (ann.get("{path}/schedule.csv").body, ann.get("{path}/schedule.html").body)
    expect printed.contains("Your measure holds 5.00 litres.\nThe tank holds 200.00 litres.")
    rows = List.filled_by(3, index => {
      ["day", "litres", "tap_litres", "purified_litres"].map(field => column(reply, field)[index])
    })

    for index, row in rows {
      expect sheet.lines()[index + 1].starts_with("{row.join(",")},")
      expect printed.contains("<tr><td>{row.join("</td><td>")}</td>")
    }

    wait(10s)
    expect last_as_reply(since.outgoing_calls("MAIL")).body.lines()[2..5] == [
      "Take out {rows[0][1]} litres, and replace them with:",
      "- {rows[0][2]} litres of tap water",
      "- {rows[0][3]} litres of purified water",
    ]
  })
}

test "the page gives what the livestock tolerates, though it isn't a whole number of measures" {
  with_server(() => {
    ann = sign_up("ann")
    id = ann.post("/tanks", with_measure(12).json).text_at("id")
    expect ann.get("/tanks/{id}/schedule.html").body.contains("Change at most 50.00 litres")
  })
}

test "replanning with no measure, or with 0.01, goes back to hundredths" {
  with_server(() => {
    ann = sign_up("ann")
    for body in [unmeasured, with_measure(0.01)] {
      path = "/tanks/{ann.post("/tanks", with_measure(2.5).json).text_at("id")}"
      reply = ann.put(path, body.json)
      expect reply.json_at("measure_litres") == "0.01" and ann.get(path).body == reply.body
      expect column(reply, "tap_litres") == List.filled(3, Text("9.06"))
      expect column(reply, "purified_litres") == List.filled(3, Text("36.86"))
    }
  })
}

test "upkeep is in whole measures too" {
  with_server(() => {
    body = with_measure(1).with_readings(10, 8).set("nitrate_per_day", 0.1).with_upkeep(7, 3)
    reply = sign_up("ann").post("/tanks", body.json)
    expect column(reply, "kind") == List.filled(3, Text("upkeep")) and is_in_measures(reply, 1)
  })
}

test "a measure doesn't matter to a tank that's in range, or out of reach" {
  with_server(() => {
    ann = sign_up("ann")
    for measure in [10.0, 1_000_000.0] {
      in_range = with_measure(measure).with_readings(10, 8)
      expect ann.post("/tanks", in_range.json).int_at("changes.size") == 0
    }

    polluted = with_measure(1).set("tap.nitrate", 30).set("purified.nitrate", 25)
    expect ann.post("/tanks", polluted.json).text_at("error") == "out_of_reach"
  })
}

test "a refusal that's down to the measure says so" {
  with_server(() => {
    ann = sign_up("ann")
    fine = with_measure(0.01)
    for (measure, body, code) in [
      (Volume(50.01), fine, "tank_too_small"),
      (Volume(30), fine.set("readings.hardness", 3.5), "too_soft"),
      (Volume(0.3), fine.set("max_change_fraction", 0.0025), "too_many_changes"),
      (Volume(50), fine.set("targets.hardness.max", 6), "no_plan_found"),
      (Volume(30), fine.set("nitrate_per_day", 1.2), "cannot_keep_up"),
      (Volume(20), fine.set("nitrate_per_day", 0.5).with_upkeep(7, 3), "cannot_keep_up"),
    ] {
      expect ann.post("/tanks", body.json).status() == 201

      refused = ann.post("/tanks", body.set("measure_litres", measure).json)
      expect refused.status() == 422 and refused.text_at("error") == code
      expect refused.text_at("message").contains("of {measure} litres")
    }

    expect ann.post("/tanks", fine.set("litres", 0.03).json).text_at("message")
      == "The largest change that's tolerated is under a hundredth of a litre."
    expect ann.post("/tanks", fine.set("max_change_fraction", 0.001).json).text_at("message")
      == "Reaching the targets would take over 365 changes."
  })
}

test "a tank that's out of reach is only told about its measure if it has build-up" {
  with_server(() => {
    ann = sign_up("ann")
    still = with_measure(5).with_nitrate_target(0, 1)
    for (body, hint) in [
      (still, ""),
      (
        still.set("nitrate_per_day", 0.5),
        " That's in whole measures of 5.00 litres, so a smaller measure may help.",
      ),
    ] {
      refused = ann.post("/tanks", body.json)
      expect refused.status() == 422 and refused.text_at("error") == "out_of_reach"
      expect refused.text_at("message")
        == "No mix of these waters brings both nitrate and hardness into range.{hint}"
    }
  })
}

test "a bad measure is refused, and the tank that it would replace stays as it was" {
  with_server(() => {
    bad = [
      with_measure(0),
      with_measure(-1),
      with_measure(0.125),
      with_measure(1_000_000.01),
      unmeasured.set("measure_litres", "bucket"),
    ]
    expect_bad_bodies(bad, field: "measure_litres")
  })
}

test "a bucket that can't keep hardness under its maximum is refused, and a smaller one isn't" {
  with_server(() => {
    ann = sign_up("ann")
    at_minimum = tank_of(100, 0.25, (50, 6), (15, 25), (0, 0), (0, 5), (6, 10))
    at_maximum = tank_of(20, 0.5, (60, 16), (0, 24), (0, 0), (0, 3), (12, 16))
    for (tank, bucket, smaller, changes) in [
      (at_minimum, Volume(20), Volume(10), 16),
      (at_maximum, Volume(10), Volume(1), 5),
    ] {
      refused = ann.post("/tanks", body_for(Tank { ..tank, measure_litres: bucket }, 2).json)
      expect refused.status() == 422 and refused.text_at("error") == "no_plan_found"
      expect refused.text_at("message").contains("a smaller measure may help")

      reply = ann.post("/tanks", body_for(Tank { ..tank, measure_litres: smaller }, 2).json)
      expect reply.int_at("changes.size") == changes
      for text in column(reply, "predicted.hardness") {
        expect Concentration.read(text) is some(level) and level <= tank.targets.hardness.max
      }
    }
  })
}
