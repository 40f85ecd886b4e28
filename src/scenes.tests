// Steps that the scenario tests share. They run the real server on a simulated network, disk and
// clock, which starts on 2027-03-01 just after 09:00 UTC.
import json
import server/scenarios {
  Reply, TestClient, anonymous, as_user, becomes_true, checkpoint, last_as_reply,
  mail_relay_address,
}
import ./main

pub fn with_server(scene: fn()) {
  scenarios.run(
    main.main,
    settings: ["SMTP={mail_relay_address("smtp")}", "MAIL_FROM=planner@example.org"],
    scene,
  )
}

// Asks a route to mail `name` a code, and returns the code.
pub fn mailed_code(route: Str, name: Str) -> Text {
  since = checkpoint()
  expect anonymous().post(route, json.object().put("email", "{name}@example.com").finish()).status()
    == 202
  expect becomes_true(20s, () => not since.outgoing_calls("MAIL {name}@example.com").is_empty())
  mail = last_as_reply(since.outgoing_calls("MAIL {name}@example.com"))
  mail.body.words().last() else panic("the mail ends with its code")
}

fn login_form(name: Str) -> json.Writer {
  json.object().put("email", "{name}@example.com").put("password", "{name} password")
}

pub fn try_joining(name: Str, code: Str) -> Reply {
  anonymous().post("/join", login_form(name).put("code", code).finish())
}

pub fn sign_up(name: Str) -> TestClient {
  as_user(name).with_login(try_joining(name, mailed_code("/codes", name)))
}

pub fn log_in(name: Str) -> TestClient {
  as_user(name).with_login(anonymous().post("/login", login_form(name).finish()))
}

// The body of a request for a planted tank with too much nitrate.
pub const planted = `{"name":"Planted","litres":200,"max_change_fraction":0.25,`
  + `"readings":{"nitrate":40,"hardness":12},`
  + `"tap":{"nitrate":10,"hardness":16},"purified":{"nitrate":0,"hardness":0},`
  + `"targets":{"nitrate":{"min":5,"max":20},"hardness":{"min":6,"max":9}}}`

// That body, with more members, such as `"days_between":7`.
pub fn planted_with(members: Str) -> Text { planted.replace(`"litres"`, "{members},\"litres\"") }
