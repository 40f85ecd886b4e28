import tasks
import server/scenarios { anonymous, day, kill, move_clock, start, stored_rows }
import ./scenes { nano, nano_rows, planted, planted_with, sign_up, with_server }

with scenarios

test "a tank is saved once for each idempotency key, and survives a crash" {
  with_server(() => {
    ann = sign_up("ann")
    first = ann.with_header("idempotency-key", "k").post("/tanks", planted)
    expect first.status() == 201
    expect ann.with_header("idempotency-key", "k").post("/tanks", planted).body == first.body

    kill()
    start([])
    expect stored_rows("tanks").size == 1
    expect ann.get("/tanks/{first.text_at("id")}").body == first.body
  })
}

test "a tank that makes no sense is refused" {
  with_server(() => {
    expect anonymous().post("/tanks", planted).status() == 401

    ann = sign_up("ann")
    for (good, bad) in [
      (`"litres":200`, `"litres":0`),
      (`"litres":200`, `"litres":-5`),
      (`"litres":200`, `"litres":1e30`),
      (`"litres":200,`, ""),
      ("0.25", "0"),
      ("0.25", "25"),
      (`"nitrate":40`, `"nitrate":-1`),
      (`"nitrate":40`, `"nitrate":40.001`),
      (`"min":6`, `"min":10`),
      ("Planted", ""),
      ("Planted", `Reef\r\nBcc: bo@example.com`),
      (`"name"`, `"colour":"red","name"`),
    ] {
      expect ann.post("/tanks", planted.replace(good, bad)).status() == 400
    }

    expect stored_rows("tanks").is_empty()
  })
}

test "a new tank comes back with its plan, which starts tomorrow" {
  with_server(() => {
    reply = sign_up("ann").post("/tanks", planted)
    expect reply.int_at("changes.size") == 3
    recipe = `"litres":45.92,"tap_litres":9.06,"purified_litres":36.86`
    expect reply.body.contains(
      `"changes":[`
        + `{"day":"2027-03-02",`
        + recipe
        + `,"predicted":{"nitrate":31.27,"hardness":9.97},"nitrate_before":40.00,"kind":"catch_up"},`
        + `{"day":"2027-03-04",`
        + recipe
        + `,"predicted":{"nitrate":24.54,"hardness":8.41},"nitrate_before":31.27,"kind":"catch_up"},`
        + `{"day":"2027-03-06",`
        + recipe
        + `,"predicted":{"nitrate":19.36,"hardness":7.20},"nitrate_before":24.54,"kind":"catch_up"}]`
    )
  })
}

test "changes that all differ each come back with their own numbers" {
  with_server(() => {
    reply = sign_up("ann").post("/tanks", nano)
    expect reply.int_at("changes.size") == nano_rows.size
    fields = [
      "litres", "tap_litres", "purified_litres", "predicted.nitrate", "predicted.hardness",
      "nitrate_before",
    ]
    for index, row in nano_rows {
      expect reply.text_at("changes.{index}.day") == row[0]
      expect fields.map(field => reply.json_at("changes.{index}.{field}")) == row[1..7]
      expect reply.text_at("changes.{index}.kind") == row[7]
    }
  })
}

test "the keeper chooses the days, by their own clock" {
  with_server(() => {
    ann = sign_up("ann")
    weekly = ann.post("/tanks", planted_with(`"first_day":"2028-02-22","days_between":7`))
    expect weekly.text_at("changes.1.day") == "2028-02-29"
    expect weekly.text_at("changes.2.day") == "2028-03-07"

    // It's still February in Honolulu.
    honolulu = `"time_zone":"Pacific/Honolulu"`
    expect ann.post("/tanks", planted_with(honolulu)).text_at("first_day") == "2027-03-01"
    february = `"first_day":"2027-02-28"`
    expect ann.post("/tanks", planted_with("{honolulu},{february}")).status() == 201

    for bad in [february, `"first_day":"9999-12-31"`, `"days_between":0`, `"time_zone":"Mars"`] {
      refused = ann.post("/tanks", planted_with(bad))
      expect refused.status() == 400 and bad.contains(refused.text_at("field"))
    }
  })
}

test "build-up is counted from the day of the readings, which is today by the keeper's clock" {
  with_server(() => {
    ann = sign_up("ann")
    for (more, tested_on, before) in [
      ("", "2027-03-01", "40.05"),
      (`,"tested_on":"2027-02-26"`, "2027-02-26", "40.20"),
      (`,"first_day":"2027-03-01"`, "2027-03-01", "40.00"),
      (`,"time_zone":"Pacific/Honolulu","first_day":"2027-03-02"`, "2027-02-28", "40.10"),
    ] {
      reply = ann.post("/tanks", planted_with(`"nitrate_per_day":0.05` + more))
      expect reply.json_at("nitrate_per_day") == "0.05" and reply.text_at("tested_on") == tested_on
      expect reply.json_at("changes.0.nitrate_before") == before
    }
  })
}

test "a replan with no tested_on takes its readings as today's" {
  with_server(() => {
    (ann, rising) = (sign_up("ann"), `"days_between":3,"nitrate_per_day":0.5`)
    saved = ann.post("/tanks", planted_with(rising + `,"tested_on":"2027-02-26"`))
    expect saved.int_at("changes.size") == 4
      and saved.json_at("changes.0.nitrate_before") == "42.00"

    reply = ann.put("/tanks/{saved.text_at("id")}", planted_with(rising))
    expect reply.text_at("tested_on") == "2027-03-01"
    expect reply.int_at("changes.size") == 3
      and reply.json_at("changes.0.nitrate_before") == "40.50"
  })
}

test "bad build-up is refused, and the tank that it would replace stays as it was" {
  with_server(() => {
    ann = sign_up("ann")
    saved = ann.post("/tanks", planted)
    path = "/tanks/{saved.text_at("id")}"
    for bad in [
      `"nitrate_per_day":-1`,
      `"nitrate_per_day":0.125`,
      `"nitrate_per_day":100000.01`,
      `"tested_on":"2027-03-02"`,
      `"tested_on":"2027-03-01","time_zone":"Pacific/Honolulu"`,
      `"tested_on":"2027-03-02","nitrate_per_day":3`,
      `"first_day":"2027-02-28","nitrate_per_day":3`,
    ] {
      expect ann.post("/tanks", planted_with(bad)).status() == 400
      expect ann.put(path, planted_with(bad)).status() == 400
    }

    expect ann.get(path).body == saved.body and stored_rows("tanks").size == 1
  })
}

test "a repeat gets its first reply, even once its first day has passed" {
  with_server(() => {
    ann = sign_up("ann").with_header("idempotency-key", "k")
    body = planted_with(`"nitrate_per_day":0.05,"first_day":"2027-03-01"`)
    first = ann.post("/tanks", body)
    move_clock(16h)
    expect first.status() == 201 and ann.post("/tanks", body).body == first.body
  })
}

test "a tank with no plan isn't saved, and its keeper is told why" {
  with_server(() => {
    ann = sign_up("ann")
    for (good, bad, code) in [
      (`"hardness":12`, `"hardness":1`, "too_soft"),
      (`"min":5,"max":20`, `"min":0,"max":1`, "out_of_reach"),
      ("0.25", "0.001", "too_many_changes"),
      (`"litres":200`, `"litres":0.03`, "tank_too_small"),
      (`"litres"`, `"nitrate_per_day":100000,"tested_on":"0000-01-01","litres"`, "cannot_keep_up"),
      (`"litres"`, `"nitrate_per_day":3,"days_between":3,"litres"`, "cannot_keep_up"),
    ] {
      refused = ann.post("/tanks", planted.replace(good, bad))
      expect refused.status() == 422 and refused.text_at("error") == code
    }

    expect stored_rows("tanks").is_empty()
  })
}

test "with no build-up, a tank with no plan is told so even if its first day has passed" {
  with_server(() => {
    body = planted_with(`"first_day":"2027-02-28"`).replace("0.25", "0.001")
    expect sign_up("ann").post("/tanks", body).text_at("error") == "too_many_changes"
  })
}

test "a tank that only lacks nitrate is told how long to wait" {
  with_server(() => {
    ann = sign_up("ann")
    for (nitrate, wait) in [("2", "5 days"), ("4.49", "1 day")] {
      body =
        planted_with(`"nitrate_per_day":0.5`).replace(`40,"hardness":12`, nitrate + `,"hardness":8`)
      refused = ann.post("/tanks", body)
      expect refused.status() == 422 and refused.text_at("error") == "wait_for_nitrate"
      expect refused.text_at("message").contains("needs another {wait} to reach its minimum")
    }
  })
}

test "new readings replace a tank's plan, and a refusal leaves it as it was" {
  with_server(() => {
    ann = sign_up("ann")
    id = ann.post("/tanks", planted).text_at("id")
    replanned = ann.put("/tanks/{id}", planted.replace(`"nitrate":40`, `"nitrate":30`))
    expect replanned.status() == 200 and replanned.int_at("changes.size") == 2

    expect ann.put("/tanks/{id}", planted.replace("0.25", "0.001")).status() == 422
    expect ann.get("/tanks/{id}").body == replanned.body
    expect ann.get("/tanks").body == `{"tanks":[{"id":"` + id + `","name":"Planted"}]}`
    expect ann.put("/tanks/unknown", planted).status() == 404
  })
}

test "a keeper with 200 tanks can replan one, and has to delete one to enter another" {
  set_time_limit(120s)
  with_server(() => {
    ann = sign_up("ann")
    ids = List.filled_by(200, _ => Text(ann.post("/tanks", planted).text_at("id")))
    refused = ann.post("/tanks", planted)
    expect refused.status() == 409 and refused.text_at("message") == "You have too many tanks."
    expect ann.put("/tanks/{ids[0]}", planted).status() == 200

    expect ann.delete("/tanks/{ids[0]}").status() == 204
    expect ann.post("/tanks", planted).status() == 201
  })
}

test "a deleted tank stays deleted, even if it's being replanned at that moment" {
  with_server(() => {
    ann = sign_up("ann")
    path = "/tanks/{ann.post("/tanks", planted).text_at("id")}"
    statuses = simulate(only: [], () => tasks.map_index(3, i => {
      if i == 0 { ann.put(path, planted).status() } else { ann.delete(path).status() }
    }))

    expect statuses[0] is 200 | 404 and statuses[1..].sorted() == [204, 404]
    expect ann.get(path).status() == 404 and ann.get("/tanks").int_at("tanks.size") == 0
  })
}

fn add_tank(client: scenarios.TestClient, number: Int) -> scenarios.Reply {
  client.with_header("idempotency-key", "key-{number}").post("/tanks", planted)
}

test "whatever fails, an acknowledged tank is kept and a retry doesn't save it twice" {
  with_server(() => {
    ann = sign_up("ann")
    replies = simulate(() => tasks.map_index(3, i => add_tank(ann, i)))

    saved = ann.get("/tanks")
    for reply in replies {
      if reply.end is :status(201) { expect saved.contains(reply.text_at("id")) }
    }

    expect tasks.map_index(3, i => add_tank(ann, i)).all(reply => reply.status() == 201)
    expect ann.get("/tanks").int_at("tanks.size") == 3
  })
}
