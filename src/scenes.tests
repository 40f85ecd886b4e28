// Steps that the scenario tests share. They run the real server on a simulated network, disk and
// clock, which starts on 2027-03-01 just after 09:00 UTC.
import json
import time { Date }
import server/scenarios {
  Reply, TestClient, anonymous, as_user, becomes_true, checkpoint, day, last_as_reply,
  mail_relay_address, move_clock, stored_rows, wait,
}
import ./bodies { Body, planted }
import ./main
import ./water { Readings }

pub fn with_server(scene: fn()) { with_saved_server([], scene) }

// Starts the server on a disk that already has these files.
pub fn with_saved_server(files: [(Str, [u8])], scene: fn()) {
  scenarios.run(
    main.main,
    settings: ["SMTP={mail_relay_address("smtp")}", "MAIL_FROM=planner@example.org"],
    files: files,
    scene,
  )
}

// Asks a route to mail `name` a code, and returns the code.
pub fn mailed_code(route: Str, name: Str) -> Text {
  since = checkpoint()
  expect anonymous().post(route, json.object().put("email", "{name}@example.com").finish()).status()
    == 202
  expect becomes_true(20s, () => not since.outgoing_calls("MAIL {name}@example.com").is_empty())
  mail = last_as_reply(since.outgoing_calls("MAIL {name}@example.com"))
  mail.body.words().last() else panic("the mail ends with its code")
}

fn login_form(name: Str) -> json.Writer {
  json.object().put("email", "{name}@example.com").put("password", "{name} password")
}

pub fn try_joining(name: Str, code: Str) -> Reply {
  anonymous().post("/join", login_form(name).put("code", code).finish())
}

pub fn sign_up(name: Str) -> TestClient {
  as_user(name).with_login(try_joining(name, mailed_code("/codes", name)))
}

pub fn try_logging_in(name: Str) -> Reply { anonymous().post("/login", login_form(name).finish()) }

pub fn log_in(name: Str) -> TestClient { as_user(name).with_login(try_logging_in(name)) }

// Gives `name` this password, by the code that's mailed to a keeper who forgets theirs.
pub fn reset_by_mail(name: Str, password: Str) {
  form = json.object().put("code", mailed_code("/forgot", name)).put("password", password)
  expect anonymous().post("/reset", form.finish()).status() == 204
}

// Moves the clock, and gives any mail that's then due some time to arrive.
pub fn skip(time: Duration, then_wait: Duration = 10s) {
  move_clock(time)
  wait(then_wait)
}

// Moves through the next days, and returns each day's mails. They all have to be for Ann.
pub fn mails_by_day(days: Int) -> List<List<Reply>> {
  List.filled_by(days, _ => {
    since = checkpoint()
    skip(day, then_wait: 5s)
    calls = since.outgoing_calls("MAIL")
    expect since.outgoing_calls("MAIL ann@example.com").size == calls.size
    calls.map(call => last_as_reply([call]))
  })
}

// Each of these bodies has to get 400, both as a new tank and as a replan, and to leave Ann's one
// tank as it was. If `field` is given, each refusal has to name it.
pub fn expect_bad_bodies(bodies: [Body], field: Str? = none) {
  ann = sign_up("ann")
  saved = ann.post("/tanks", planted.json)
  path = "/tanks/{saved.text_at("id")}"
  for body in bodies {
    for refused in [ann.post("/tanks", body.json), ann.put(path, body.json)] {
      expect refused.status() == 400
      if field is some(name) { expect refused.text_at("field") == name }
    }
  }

  expect ann.get(path).body == saved.body and stored_rows("tanks").size == 1
}

// That field of each change.
pub fn column(reply: Reply, field: Str) -> List<Text> {
  List.filled_by(reply.int_at("changes.size"), index => {
    Text(reply.json_at("changes.{index}.{field}").trim_chars("\""))
  })
}

// Each change's tap and purified litres, as in "10+40", joined by spaces.
pub fn amounts(reply: Reply) -> Text {
  (tap, purified) = (column(reply, "tap_litres"), column(reply, "purified_litres"))
  List.filled_by(tap.size, index => "{tap[index]}+{purified[index]}").join(" ").replace(".00", "")
}

// The nitrate and hardness that are predicted after the last change.
pub fn last_readings(reply: Reply) -> Readings {
  text = reply.json_at("changes.{reply.int_at("changes.size") - 1}.predicted")
  json.decode<Readings>(text)
}

// How long after the first day each change comes.
pub fn days_after_first(reply: Reply) -> List<Int> {
  first = day_number(reply.text_at("first_day"))
  column(reply, "day").map(text => day_number(text) - first)
}

fn day_number(date: Str) -> Int { (Date.parse(date) else panic("it's a date")).day_number() }
