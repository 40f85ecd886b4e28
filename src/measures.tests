// Measures as a keeper sees them. Today is 2027-03-01.
import server/scenarios { Reply, checkpoint, last_as_reply, stored_rows, wait }
import ./examples { planted_tank, tank_of, targets }
import ./scenes {
  amounts, body_for, column, last_readings, planted, planted_with, sign_up, with_server,
}
import ./tank { Tank }
import ./water { Concentration, Readings, Volume }

with scenarios

// The planted tank, with changes three days apart.
fn with_measure(litres: Str) -> Text {
  planted_with("\"days_between\":3,\"measure_litres\":{litres}")
}

fn in_range(body: Str) -> Text { body.replace(`40,"hardness":12`, `10,"hardness":8`) }

fn is_in_measures(reply: Reply, measure: Volume) -> Bool {
  (column(reply, "tap_litres") + column(reply, "purified_litres")).all(
    text => Volume.read(text) is some(amount) and amount.units % measure.units == 0
  )
}

test "the planted tank gets three changes, in whole measures" {
  with_server(() => {
    ann = sign_up("ann")
    for (sent, shown) in [("1", "1.00"), ("5", "5.00"), ("2.5", "2.50")] {
      reply = ann.post("/tanks", with_measure(sent))
      expect reply.json_at("measure_litres") == shown and reply.int_at("changes.size") == 3
      expect is_in_measures(reply, Volume.read(shown) else panic("it's a volume"))
    }
  })
}

test "a larger bucket takes more changes, and less even ones" {
  with_server(() => {
    ann = sign_up("ann")
    for (bucket, poured, readings) in [
      ("10", "10+40 10+40 10+40", Readings { nitrate: 18.03, hardness: 6.91 }),
      ("20", "0+40 20+20 0+40 20+20", Readings { nitrate: 18.02, hardness: 7.54 }),
      ("30", "0+30 0+30 0+30 0+30 30+0", Readings { nitrate: 19.25, hardness: 7.72 }),
    ] {
      reply = ann.post("/tanks", with_measure(bucket))
      expect amounts(reply) == poured and last_readings(reply) == readings
    }
  })
}

test "a plan in buckets may end at the very edge of its ranges" {
  with_server(() => {
    daily = tank_of(75, 0.5, (50, 5), (30, 25), (1, 0), (0, 10), (6, 10), per_day: 1)
    reply = sign_up("ann").post("/tanks", body_for(Tank { ..daily, measure_litres: 10 }, 1))
    expect amounts(reply)
      == "10+20 10+10 10+20 10+20 10+10 10+20 10+20 10+20 10+10 10+20 10+10 0+30"
    expect last_readings(reply) == Readings { nitrate: 9.97, hardness: 6.00 }
  })
}

test "the spreadsheet, the page and the mail give the reply's amounts, and the page the measure" {
  with_server(() => {
    (ann, since) = (sign_up("ann"), checkpoint())
    reply = ann.post("/tanks", with_measure(`5,"first_day":"2027-03-01"`))
    expect reply.int_at("changes.size") == 3 and is_in_measures(reply, 5)

    path = "/tanks/{reply.text_at("id")}"
    (sheet, printed) = (ann.get("{path}/schedule.csv").body, ann.get("{path}/schedule.html").body)
    expect printed.contains("Your measure holds 5.00 litres.\nThe tank holds 200.00 litres.")
    rows = List.filled_by(3, index => {
      ["day", "litres", "tap_litres", "purified_litres"].map(field => column(reply, field)[index])
    })

    for index, row in rows {
      expect sheet.lines()[index + 1].starts_with("{row.join(",")},")
      expect printed.contains("<tr><td>{row.join("</td><td>")}</td>")
    }

    wait(10s)
    expect last_as_reply(since.outgoing_calls("MAIL")).body.lines()[2..5] == [
      "Take out {rows[0][1]} litres, and replace them with:",
      "- {rows[0][2]} litres of tap water",
      "- {rows[0][3]} litres of purified water",
    ]
  })
}

test "the page gives what the livestock tolerates, though it isn't a whole number of measures" {
  with_server(() => {
    ann = sign_up("ann")
    id = ann.post("/tanks", with_measure("12")).text_at("id")
    expect ann.get("/tanks/{id}/schedule.html").body.contains("Change at most 50.00 litres")
  })
}

test "replanning with no measure, or with 0.01, goes back to hundredths" {
  with_server(() => {
    ann = sign_up("ann")
    for body in [planted_with(`"days_between":3`), with_measure("0.01")] {
      path = "/tanks/{ann.post("/tanks", with_measure("2.5")).text_at("id")}"
      reply = ann.put(path, body)
      expect reply.json_at("measure_litres") == "0.01" and ann.get(path).body == reply.body
      expect column(reply, "tap_litres") == List.filled(3, Text("9.06"))
      expect column(reply, "purified_litres") == List.filled(3, Text("36.86"))
    }
  })
}

test "upkeep is in whole measures too" {
  with_server(() => {
    body = in_range(with_measure(`1,"nitrate_per_day":0.1,"upkeep":{"every_days":7,"times":3}`))
    reply = sign_up("ann").post("/tanks", body)
    expect column(reply, "kind") == List.filled(3, Text("upkeep")) and is_in_measures(reply, 1)
  })
}

test "a measure doesn't matter to a tank that's in range, or out of reach" {
  with_server(() => {
    ann = sign_up("ann")
    for measure in ["10", "1000000"] {
      expect ann.post("/tanks", in_range(with_measure(measure))).int_at("changes.size") == 0
    }

    polluted = with_measure("1")
      .replace(`"nitrate":10`, `"nitrate":30`)
      .replace(`"nitrate":0`, `"nitrate":25`)
    expect ann.post("/tanks", polluted).text_at("error") == "out_of_reach"
  })
}

test "a refusal that's down to the measure says so" {
  with_server(() => {
    ann = sign_up("ann")
    for (measure, good, bad, code) in [
      ("50.01", "Planted", "Planted", "tank_too_small"),
      ("30.00", `"hardness":12`, `"hardness":3.5`, "too_soft"),
      ("0.30", "0.25", "0.0025", "too_many_changes"),
      ("50.00", `"max":9`, `"max":6`, "no_plan_found"),
      ("30.00", `"name"`, `"nitrate_per_day":1.2,"name"`, "cannot_keep_up"),
      (
        "20.00",
        `"name"`,
        `"nitrate_per_day":0.5,"upkeep":{"every_days":7,"times":3},"name"`,
        "cannot_keep_up",
      ),
    ] {
      expect ann.post("/tanks", with_measure("0.01").replace(good, bad)).status() == 201

      refused = ann.post("/tanks", with_measure(measure).replace(good, bad))
      expect refused.status() == 422 and refused.text_at("error") == code
      expect refused.text_at("message").contains("of {measure} litres")
    }

    expect ann.post("/tanks", with_measure("0.01").replace(":200", ":0.03")).text_at("message")
      == "The largest change that's tolerated is under a hundredth of a litre."
    expect ann.post("/tanks", with_measure("0.01").replace("0.25", "0.001")).text_at("message")
      == "Reaching the targets would take over 365 changes."
  })
}

test "a tank that's out of reach is only told about its measure if it has build-up" {
  with_server(() => {
    ann = sign_up("ann")
    still = Tank { ..planted_tank(), targets: targets((0, 1), (6, 9)), measure_litres: 5 }
    for (tank, hint) in [
      (still, ""),
      (
        Tank { ..still, nitrate_per_day: 0.5 },
        " That's in whole measures of 5.00 litres, so a smaller measure may help.",
      ),
    ] {
      refused = ann.post("/tanks", body_for(tank, 3))
      expect refused.status() == 422 and refused.text_at("error") == "out_of_reach"
      expect refused.text_at("message")
        == "No mix of these waters brings both nitrate and hardness into range.{hint}"
    }
  })
}

test "a bad measure is refused, and the tank that it would replace stays as it was" {
  with_server(() => {
    ann = sign_up("ann")
    saved = ann.post("/tanks", planted)
    path = "/tanks/{saved.text_at("id")}"
    for bad in ["0", "-1", "0.125", "1000000.01", `"bucket"`] {
      for refused in [ann.post("/tanks", with_measure(bad)), ann.put(path, with_measure(bad))] {
        expect refused.status() == 400 and refused.text_at("field") == "measure_litres"
      }
    }

    expect ann.get(path).body == saved.body and stored_rows("tanks").size == 1
  })
}

test "a bucket that can't keep hardness under its maximum is refused, and a smaller one isn't" {
  with_server(() => {
    ann = sign_up("ann")
    at_minimum = tank_of(100, 0.25, (50, 6), (15, 25), (0, 0), (0, 5), (6, 10))
    at_maximum = tank_of(20, 0.5, (60, 16), (0, 24), (0, 0), (0, 3), (12, 16))
    for (tank, bucket, smaller, changes) in [
      (at_minimum, Volume(20), Volume(10), 16),
      (at_maximum, Volume(10), Volume(1), 5),
    ] {
      refused = ann.post("/tanks", body_for(Tank { ..tank, measure_litres: bucket }, 2))
      expect refused.status() == 422 and refused.text_at("error") == "no_plan_found"
      expect refused.text_at("message").contains("a smaller measure may help")

      reply = ann.post("/tanks", body_for(Tank { ..tank, measure_litres: smaller }, 2))
      expect reply.int_at("changes.size") == changes
      for text in column(reply, "predicted.hardness") {
        expect Concentration.read(text) is some(level) and level <= tank.targets.hardness.max
      }
    }
  })
}
