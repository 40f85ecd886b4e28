// Tests that try every route, including any that's added later.
import server/access_test { Customer }
import server/request_search
import server/scenarios { anonymous }
import server/two_worlds
import ./bodies { planted }
import ./scenes { log_in, reset_by_mail, sign_up, with_server }

with scenarios

fn set_up_keeper(name: Str) -> Customer {
  _ = sign_up(name)
  reset_by_mail(name, "{name} password")

  (owner, spare) = (log_in(name), log_in(name))
  tank = planted
    .set("name", "{name}'s tank")
    .set("nitrate_per_day", 0.5)
    .with_upkeep(7, 2)
    .set("measure_litres", 0.5)
  id = owner.post("/tanks", tank.json).text_at("id")
  expect owner.put("/tanks/{id}", tank.json).status() == 200
  Customer { people: [owner], leavers: [(spare, spare.new_request("POST", "/logout", ""))] }
}

test "each route keeps keepers apart" {
  set_time_limit(5m)
  access_test.run(with_server, set_up_keeper)
}

// This fails if a generated request breaks a rule in state.stet, causes a panic or gets a 500.
test "no sequence of requests breaks a rule" (seed: request_search.Seed) {
  request_search.run(with_server, seed, set_up_keeper)
}

// Ann enters a tank in only one of two worlds. Bo and a guest have to be sent the same in both.
test "nobody else can tell that Ann has entered a tank" {
  two_worlds.run(with_server, worlds => {
    (ann, bo) = (set_up_keeper("ann").people[0], set_up_keeper("bo").people[0])
    _ = worlds.secretly(
      owner: ann,
      outsiders: [bo, anonymous()],
      () => ann.post("/tanks", planted.json),
    )
    own_id = bo.get("/tanks").text_at("tanks.0.id")
    expect bo.put("/tanks/{own_id}", planted.json).status() == 200
  })
}
