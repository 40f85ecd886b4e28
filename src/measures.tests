// Measures as a keeper sees them. Today is 2027-03-01.
import server/scenarios { Reply, stored_rows }
import ./scenes { column, planted, planted_with, sign_up, with_server }
import ./water { Volume }

with scenarios

// The planted tank, with changes three days apart.
fn with_measure(litres: Str) -> Text {
  planted_with("\"days_between\":3,\"measure_litres\":{litres}")
}

fn in_range(body: Str) -> Text { body.replace(`40,"hardness":12`, `10,"hardness":8`) }

fn is_in_measures(reply: Reply, measure: Volume) -> Bool {
  (column(reply, "tap_litres") + column(reply, "purified_litres")).all(
    text => Volume.read(text) is some(amount) and amount.units % measure.units == 0
  )
}

test "the planted tank gets three changes, in whole measures" {
  with_server(() => {
    ann = sign_up("ann")
    for (sent, shown) in [("1", "1.00"), ("5", "5.00"), ("2.5", "2.50")] {
      reply = ann.post("/tanks", with_measure(sent))
      expect reply.json_at("measure_litres") == shown and reply.int_at("changes.size") == 3
      expect is_in_measures(reply, Volume.read(shown) else panic("it's a volume"))
    }
  })
}

test "replanning with no measure, or with 0.01, goes back to hundredths" {
  with_server(() => {
    ann = sign_up("ann")
    for body in [planted_with(`"days_between":3`), with_measure("0.01")] {
      path = "/tanks/{ann.post("/tanks", with_measure("2.5")).text_at("id")}"
      reply = ann.put(path, body)
      expect reply.json_at("measure_litres") == "0.01" and ann.get(path).body == reply.body
      expect column(reply, "tap_litres") == List.filled(3, Text("9.06"))
      expect column(reply, "purified_litres") == List.filled(3, Text("36.86"))
    }
  })
}

test "upkeep is in whole measures too" {
  with_server(() => {
    body = in_range(with_measure(`1,"nitrate_per_day":0.1,"upkeep":{"every_days":7,"times":3}`))
    reply = sign_up("ann").post("/tanks", body)
    expect column(reply, "kind") == List.filled(3, Text("upkeep")) and is_in_measures(reply, 1)
  })
}

test "a measure doesn't matter to a tank that's in range, or out of reach" {
  with_server(() => {
    ann = sign_up("ann")
    for measure in ["10", "1000000"] {
      expect ann.post("/tanks", in_range(with_measure(measure))).int_at("changes.size") == 0
    }

    polluted = with_measure("1")
      .replace(`"nitrate":10`, `"nitrate":30`)
      .replace(`"nitrate":0`, `"nitrate":25`)
    expect ann.post("/tanks", polluted).text_at("error") == "out_of_reach"
  })
}

test "a bad measure is refused, and the tank that it would replace stays as it was" {
  with_server(() => {
    ann = sign_up("ann")
    saved = ann.post("/tanks", planted)
    path = "/tanks/{saved.text_at("id")}"
    for bad in ["0", "-1", "0.125", "1000000.01", `"bucket"`] {
      for refused in [ann.post("/tanks", with_measure(bad)), ann.put(path, with_measure(bad))] {
        expect refused.status() == 400 and refused.text_at("field") == "measure_litres"
      }
    }

    expect ann.get(path).body == saved.body and stored_rows("tanks").size == 1
  })
}
