import server/scenarios { anonymous, kill, start, stored_rows }
import ./scenes { planted, sign_up, with_server }

with scenarios

test "a tank is saved once for each idempotency key, and survives a crash" {
  with_server(() => {
    ann = sign_up("ann")
    first = ann.with_header("idempotency-key", "k").post("/tanks", planted)
    expect first.status() == 201
    expect ann.with_header("idempotency-key", "k").post("/tanks", planted).body == first.body

    kill()
    start([])
    expect stored_rows("tanks").size == 1
    expect ann.get("/tanks/{first.text_at("id")}").body == first.body
  })
}

test "a tank that makes no sense is refused" {
  with_server(() => {
    expect anonymous().post("/tanks", planted).status() == 401

    ann = sign_up("ann")
    for (good, bad) in [
      (`"litres":200`, `"litres":0`),
      (`"litres":200`, `"litres":-5`),
      (`"litres":200`, `"litres":1e30`),
      (`"litres":200,`, ""),
      ("0.25", "0"),
      ("0.25", "25"),
      (`"nitrate":40`, `"nitrate":-1`),
      (`"nitrate":40`, `"nitrate":40.001`),
      (`"min":6`, `"min":10`),
      ("Planted", ""),
      (`"name"`, `"colour":"red","name"`),
    ] {
      expect ann.post("/tanks", planted.replace(good, bad)).status() == 400
    }

    expect stored_rows("tanks").is_empty()
  })
}
