import tasks
import server/scenarios { anonymous, day, kill, move_clock, start, stored_rows }
import ./bodies { nano, nano_rows, planted }
import ./scenes { expect_bad_bodies, sign_up, with_server }

with scenarios

test "a tank is saved once for each idempotency key, and survives a crash" {
  with_server(() => {
    ann = sign_up("ann")
    first = ann.with_header("idempotency-key", "k").post("/tanks", planted.json)
    expect first.status() == 201
    expect ann.with_header("idempotency-key", "k").post("/tanks", planted.json).body == first.body

    kill()
    start([])
    expect stored_rows("tanks").size == 1
    expect ann.get("/tanks/{first.text_at("id")}").body == first.body
  })
}

test "a tank that makes no sense is refused" {
  with_server(() => {
    expect anonymous().post("/tanks", planted.json).status() == 401

    ann = sign_up("ann")
    for bad in [
      planted.set("litres", 0),
      planted.set("litres", -5),
      planted.set("litres", 1e30),
      planted.without("litres"),
      planted.set("max_change_fraction", 0),
      planted.set("max_change_fraction", 25),
      planted.set("readings.nitrate", -1),
      planted.set("readings.nitrate", 40.001),
      planted.set("targets.hardness.min", 10),
      planted.set("name", ""),
      planted.set("name", "Reef\r\nBcc: bo@example.com"),
      planted.put("colour", "red"),
    ] {
      expect ann.post("/tanks", bad.json).status() == 400
    }

    expect stored_rows("tanks").is_empty()
  })
}

test "a new tank comes back with its plan, which starts tomorrow" {
  with_server(() => {
    reply = sign_up("ann").post("/tanks", planted.json)
    expect reply.int_at("changes.size") == 3
    recipe = `"litres":45.92,"tap_litres":9.06,"purified_litres":36.86`
    expect reply.body.contains(
      `"changes":[`
        + `{"day":"2027-03-02",`
        + recipe
        + `,"predicted":{"nitrate":31.27,"hardness":9.97},"nitrate_before":40.00,"kind":"catch_up"},`
        + `{"day":"2027-03-04",`
        + recipe
        + `,"predicted":{"nitrate":24.54,"hardness":8.41},"nitrate_before":31.27,"kind":"catch_up"},`
        + `{"day":"2027-03-06",`
        + recipe
        + `,"predicted":{"nitrate":19.36,"hardness":7.20},"nitrate_before":24.54,"kind":"catch_up"}]`
    )
  })
}

test "changes that all differ each come back with their own numbers" {
  with_server(() => {
    reply = sign_up("ann").post("/tanks", nano.json)
    expect reply.int_at("changes.size") == nano_rows.size
    fields = [
      "litres", "tap_litres", "purified_litres", "predicted.nitrate", "predicted.hardness",
      "nitrate_before",
    ]
    for index, row in nano_rows {
      expect reply.text_at("changes.{index}.day") == row[0]
      expect fields.map(field => reply.json_at("changes.{index}.{field}")) == row[1..7]
      expect reply.text_at("changes.{index}.kind") == row[7]
    }
  })
}

test "the keeper chooses the days, by their own clock" {
  with_server(() => {
    ann = sign_up("ann")
    weekly = ann.post("/tanks", planted.set("first_day", "2028-02-22").set("days_between", 7).json)
    expect weekly.text_at("changes.1.day") == "2028-02-29"
    expect weekly.text_at("changes.2.day") == "2028-03-07"

    // It's still February in Honolulu.
    honolulu = planted.set("time_zone", "Pacific/Honolulu")
    expect ann.post("/tanks", honolulu.json).text_at("first_day") == "2027-03-01"
    expect ann.post("/tanks", honolulu.set("first_day", "2027-02-28").json).status() == 201

    for (field, bad) in [
      ("first_day", planted.set("first_day", "2027-02-28")),
      ("first_day", planted.set("first_day", "9999-12-31")),
      ("days_between", planted.set("days_between", 0)),
      ("time_zone", planted.set("time_zone", "Mars")),
    ] {
      refused = ann.post("/tanks", bad.json)
      expect refused.status() == 400 and refused.text_at("field") == field
    }
  })
}

test "build-up is counted from the day of the readings, which is today by the keeper's clock" {
  with_server(() => {
    (ann, rising) = (sign_up("ann"), planted.set("nitrate_per_day", 0.05))
    honolulu = rising.set("time_zone", "Pacific/Honolulu")
    for (body, tested_on, before) in [
      (rising, "2027-03-01", "40.05"),
      (rising.set("tested_on", "2027-02-26"), "2027-02-26", "40.20"),
      (rising.set("first_day", "2027-03-01"), "2027-03-01", "40.00"),
      (honolulu.set("first_day", "2027-03-02"), "2027-02-28", "40.10"),
    ] {
      reply = ann.post("/tanks", body.json)
      expect reply.json_at("nitrate_per_day") == "0.05" and reply.text_at("tested_on") == tested_on
      expect reply.json_at("changes.0.nitrate_before") == before
    }
  })
}

test "a replan with no tested_on takes its readings as today's" {
  with_server(() => {
    (ann, rising) = (sign_up("ann"), planted.set("days_between", 3).set("nitrate_per_day", 0.5))
    saved = ann.post("/tanks", rising.set("tested_on", "2027-02-26").json)
    expect saved.int_at("changes.size") == 4
      and saved.json_at("changes.0.nitrate_before") == "42.00"

    reply = ann.put("/tanks/{saved.text_at("id")}", rising.json)
    expect reply.text_at("tested_on") == "2027-03-01"
    expect reply.int_at("changes.size") == 3
      and reply.json_at("changes.0.nitrate_before") == "40.50"
  })
}

test "bad build-up is refused, and the tank that it would replace stays as it was" {
  with_server(() => {
    expect_bad_bodies([
      planted.set("nitrate_per_day", -1),
      planted.set("nitrate_per_day", 0.125),
      planted.set("nitrate_per_day", 100_000.01),
      planted.set("tested_on", "2027-03-02"),
      planted.set("tested_on", "2027-03-01").set("time_zone", "Pacific/Honolulu"),
      planted.set("tested_on", "2027-03-02").set("nitrate_per_day", 3),
      planted.set("first_day", "2027-02-28").set("nitrate_per_day", 3),
    ])
  })
}

test "a repeat gets its first reply, even once its first day has passed" {
  with_server(() => {
    ann = sign_up("ann").with_header("idempotency-key", "k")
    body = planted.set("nitrate_per_day", 0.05).set("first_day", "2027-03-01")
    first = ann.post("/tanks", body.json)
    move_clock(16h)
    expect first.status() == 201 and ann.post("/tanks", body.json).body == first.body
  })
}

test "a tank with no plan isn't saved, and its keeper is told why" {
  with_server(() => {
    ann = sign_up("ann")
    for (body, code) in [
      (planted.set("readings.hardness", 1), "too_soft"),
      (planted.with_nitrate_target(0, 1), "out_of_reach"),
      (planted.set("max_change_fraction", 0.001), "too_many_changes"),
      (planted.set("litres", 0.03), "tank_too_small"),
      (planted.set("nitrate_per_day", 100_000).set("tested_on", "0000-01-01"), "cannot_keep_up"),
      (planted.set("nitrate_per_day", 3).set("days_between", 3), "cannot_keep_up"),
    ] {
      refused = ann.post("/tanks", body.json)
      expect refused.status() == 422 and refused.text_at("error") == code
    }

    expect stored_rows("tanks").is_empty()
  })
}

test "with no build-up, a tank with no plan is told so even if its first day has passed" {
  with_server(() => {
    body = planted.set("first_day", "2027-02-28").set("max_change_fraction", 0.001)
    expect sign_up("ann").post("/tanks", body.json).text_at("error") == "too_many_changes"
  })
}

test "a tank that only lacks nitrate is told how long to wait" {
  with_server(() => {
    ann = sign_up("ann")
    for (nitrate, wait) in [(2.0, "5 days"), (4.49, "1 day")] {
      body = planted.set("nitrate_per_day", 0.5).with_readings(nitrate, 8)
      refused = ann.post("/tanks", body.json)
      expect refused.status() == 422 and refused.text_at("error") == "wait_for_nitrate"
      expect refused.text_at("message").contains("needs another {wait} to reach its minimum")
    }
  })
}

test "new readings replace a tank's plan, and a refusal leaves it as it was" {
  with_server(() => {
    ann = sign_up("ann")
    id = ann.post("/tanks", planted.json).text_at("id")
    replanned = ann.put("/tanks/{id}", planted.set("readings.nitrate", 30).json)
    expect replanned.status() == 200 and replanned.int_at("changes.size") == 2

    expect ann.put("/tanks/{id}", planted.set("max_change_fraction", 0.001).json).status() == 422
    expect ann.get("/tanks/{id}").body == replanned.body
    expect ann.get("/tanks").body == `{"tanks":[{"id":"` + id + `","name":"Planted"}]}`
    expect ann.put("/tanks/unknown", planted.json).status() == 404
  })
}

test "a keeper with 200 tanks can replan one, and has to delete one to enter another" {
  set_time_limit(120s)
  with_server(() => {
    ann = sign_up("ann")
    ids = List.filled_by(200, _ => Text(ann.post("/tanks", planted.json).text_at("id")))
    refused = ann.post("/tanks", planted.json)
    expect refused.status() == 409 and refused.text_at("message") == "You have too many tanks."
    expect ann.put("/tanks/{ids[0]}", planted.json).status() == 200

    expect ann.delete("/tanks/{ids[0]}").status() == 204
    expect ann.post("/tanks", planted.json).status() == 201
  })
}

test "a deleted tank stays deleted, even if it's being replanned at that moment" {
  with_server(() => {
    ann = sign_up("ann")
    path = "/tanks/{ann.post("/tanks", planted.json).text_at("id")}"
    statuses = simulate(only: [], () => tasks.map_index(3, i => {
      if i == 0 { ann.put(path, planted.json).status() } else { ann.delete(path).status() }
    }))

    expect statuses[0] is 200 | 404 and statuses[1..].sorted() == [204, 404]
    expect ann.get(path).status() == 404 and ann.get("/tanks").int_at("tanks.size") == 0
  })
}

fn add_tank(client: scenarios.TestClient, number: Int) -> scenarios.Reply {
  client.with_header("idempotency-key", "key-{number}").post("/tanks", planted.json)
}

test "whatever fails, an acknowledged tank is kept and a retry doesn't save it twice" {
  with_server(() => {
    ann = sign_up("ann")
    replies = simulate(() => tasks.map_index(3, i => add_tank(ann, i)))

    saved = ann.get("/tanks")
    for reply in replies {
      if reply.end is :status(201) { expect saved.contains(reply.text_at("id")) }
    }

    expect tasks.map_index(3, i => add_tank(ann, i)).all(reply => reply.status() == 201)
    expect ann.get("/tanks").int_at("tanks.size") == 3
  })
}
