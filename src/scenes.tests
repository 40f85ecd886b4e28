// Steps that the scenario tests share. They run the real server on a simulated network, disk and
// clock, which starts on 2027-03-01 just after 09:00 UTC.
import server/scenarios { TestClient, anonymous, as_user }
import ./main

pub fn with_server(scene: fn()) { scenarios.run(main.main, scene) }

pub fn sign_up(name: Str) -> TestClient {
  as_user(name).with_login(anonymous().post("/join", "name={name}&password={name}+password", :form))
}

pub fn log_in(name: Str) -> TestClient {
  as_user(name)
    .with_login(anonymous().post("/login", "name={name}&password={name}+password", :form))
}

// The body of a request for a planted tank with too much nitrate.
pub const planted = `{"name":"Planted","litres":200,"max_change_fraction":0.25,`
  + `"readings":{"nitrate":40,"hardness":12},`
  + `"tap":{"nitrate":10,"hardness":16},"purified":{"nitrate":0,"hardness":0},`
  + `"targets":{"nitrate":{"min":5,"max":20},"hardness":{"min":6,"max":9}}}`

// That body, with more members, such as `"days_between":7`.
pub fn planted_with(members: Str) -> Text { planted.replace(`"litres"`, "{members},\"litres\"") }
