import random
import server/scenarios {
  Checkpoint, TestClient, listen_at, write, becomes_true, checkpoint, day, kill, last_as_reply,
  move_clock, set_peer, start, stored_rows, wait,
}
import ./bodies { nano, nano_rows, planted }
import ./scenes { mails_by_day, sign_up, skip, with_server }

with scenarios

const from_today = planted.set("first_day", "2027-03-01")

fn subjects(since: Checkpoint) -> List<Text> {
  since.outgoing_calls("MAIL ann@example.com")
    .map(call => Text(last_as_reply([call]).header("subject")))
}

test "a keeper gets one mail on each change day, and none on the others" {
  with_server(() => {
    expect sign_up("ann").post("/tanks", planted.json).status() == 201
    since = checkpoint()
    expect mails_by_day(7).map(mails => mails.size) == [1, 0, 1, 0, 1, 0, 0]
    expect subjects(since) == [1, 2, 3].map(number => "Water change {number} of 3 for Planted")
    expect last_as_reply(since.outgoing_calls("MAIL")).body.lines()[..8] == [
      "Planted is due a water change on 2027-03-06.",
      "",
      "Take out 45.92 litres, and replace them with:",
      "- 9.06 litres of tap water",
      "- 36.86 litres of purified water",
      "",
      "Afterwards, expect nitrate of 19.36 and hardness of 7.20.",
      "Just before this catch_up change, expect nitrate of 24.54.",
    ]
  })
}

test "each day's mail has that day's change" {
  with_server(() => {
    expect sign_up("ann").post("/tanks", nano.json).status() == 201
    for index, row in nano_rows {
      since = checkpoint()
      skip(day)
      expect subjects(since) == ["Water change {index + 1} of 3 for Nano"]
      expect last_as_reply(since.outgoing_calls("MAIL")).body.lines()[..8] == [
        "Nano is due a water change on {row[0]}.",
        "",
        "Take out {row[1]} litres, and replace them with:",
        "- {row[2]} litres of tap water",
        "- {row[3]} litres of purified water",
        "",
        "Afterwards, expect nitrate of {row[4]} and hardness of {row[5]}.",
        "Just before this {row[7]} change, expect nitrate of {row[6]}.",
      ]
    }
  })
}

test "tanks that are due at the same moment are each mailed to their own keeper" {
  with_server(() => {
    (ann, bo) = (sign_up("ann"), sign_up("bo"))
    for (keeper, name) in [(ann, "Hall"), (bo, "Shed"), (ann, "Loft")] {
      expect keeper.post("/tanks", planted.set("name", name).json).status() == 201
    }

    since = checkpoint()
    simulate(only: [], () => skip(day))
    expect since.outgoing_calls("MAIL").size == 3
    expect subjects(since).sorted()
      == ["Hall", "Loft"].map(name => "Water change 1 of 3 for {name}")
    expect since.places_reached("Shed") == [:mail("bo@example.com")]
  })
}

test "the mail comes at 8 by the keeper's clock, even when that changes" {
  with_server(() => {
    body = planted
      .set("time_zone", "America/New_York")
      .set("first_day", "2027-03-13")
      .set("days_between", 1)
    expect sign_up("ann").post("/tanks", body.json).status() == 201
    since = checkpoint()

    // 8 in New York is 13:00 UTC on the 13th, and 12:00 UTC on the 14th.
    for (time, count) in [(day * 12 + 3h + 55m, 0), (10m, 1), (22h + 50m, 1), (10m, 2)] {
      skip(time)
      expect subjects(since).size == count
    }
  })
}

test "a change that's planned for today is mailed at once" {
  with_server(() => {
    ann = sign_up("ann")
    since = checkpoint()
    expect ann.post("/tanks", from_today.json).status() == 201
    expect becomes_true(10s, () => subjects(since).size == 1)
  })
}

test "a day that passes while the server or the relay is down is never mailed" {
  is_relay = each(false, true)
  with_server(() => {
    expect sign_up("ann").post("/tanks", planted.json).status() == 201
    since = checkpoint()
    if is_relay { set_peer("smtp", :down) } else { kill() }
    for _ in 0..3 { skip(day) }

    if is_relay { set_peer("smtp", :ok) } else { start([]) }
    wait(15m, jumps: 30)
    expect subjects(since) == ["Water change 2 of 3 for Planted"]
  })
}

fn bodies(since: Checkpoint) -> List<Text> {
  since.outgoing_calls("MAIL ann@example.com").map(call => Text(last_as_reply([call]).body))
}

test "the mail for a replan's first change warns against doubling up, before its amounts" {
  with_server(() => {
    (ann, since) = (sign_up("ann"), checkpoint())
    weekly = from_today.set("days_between", 7)
    saved = ann.post("/tanks", weekly.json)
    wait(10s)

    renamed = ann.put("/tanks/{saved.text_at("id")}", weekly.set("name", "Hall").json)
    expect renamed.json_at("changes") == saved.json_at("changes")
    wait(10s)
    expect bodies(since)[1].lines()[..6] == [
      "Hall is due a water change on 2027-03-01.",
      "",
      "This plan replaces an earlier one. If you changed water fewer than 7 days ago,",
      "skip this change, and plan again from a later day.",
      "",
      "Take out 45.92 litres, and replace them with:",
    ]

    for _ in 0..2 { skip(day * 7) }

    expect bodies(since).map(body => body.contains("earlier")) == [false, true, false, false]
  })
}

test "that warning comes in tomorrow's mail, even if the server restarts meanwhile" {
  with_server(() => {
    (ann, weekly) = (sign_up("ann"), planted.set("days_between", 7).json)
    expect ann.put("/tanks/{ann.post("/tanks", weekly).text_at("id")}", weekly).status() == 200
    since = checkpoint()
    kill()
    start([])
    skip(day)
    expect bodies(since).map(body => body.contains("fewer than 7 days ago")) == [true]
  })
}

type Act = replan | refused_replan | delete | restart | next_day

const acts: List<Act> = [
  :replan,
  :replan,
  :refused_replan,
  :delete,
  :restart,
  :next_day,
  :next_day,
  :next_day,
]

// Ann has one tank at a time. This follows which of its mails have to warn her, and with what gap.
test "whatever a keeper does, just the first mail of each replan has the warning" {
  set_time_limit(120s)
  var rng = random.new(each(0..4))
  with_server(() => {
    ann = sign_up("ann")
    var path: Text? = none, warning: Text? = none, warned = 0
    for _ in 0..50 {
      (since, gap) = (checkpoint(), 1 + rng.below(3))
      catch_up = planted.set("days_between", gap)
      upkeep_only = catch_up.with_readings(10, 8).set("nitrate_per_day", 0.5).with_upkeep(1, 3)
      body = if rng.below(3) == 0 { upkeep_only } else { catch_up }
      match (acts[rng.below(acts.size)], path) {
        (:next_day, _) => skip(day)
        (:restart, _) => {
          kill()
          start([])
        }
        (_, none) => path = "/tanks/{ann.post("/tanks", body.json).text_at("id")}"
        (:replan, some(at)) => {
          expect ann.put(at, body.json).status() == 200
          warning = if gap == 1 { "fewer than 1 day ago" } else { "fewer than {gap} days ago" }
        }
        (:refused_replan, some(at)) =>
          expect ann.put(at, catch_up.set("max_change_fraction", 0.001).json).status() == 422
        (:delete, some(at)) => {
          expect ann.delete(at).status() == 204
          path = none
          warning = none
        }
      }

      for mail in bodies(since) {
        if warning.take() is some(words) {
          expect mail.cut_text("Take out").0.contains(words)
          warned += 1
        } else {
          expect not mail.contains("earlier")
        }
      }
    }

    expect warned > 0
  })
}

type Ending = replanned | deleted | left

// Ends Ann's plan for the tank at `path`. A new plan has two changes, and starts tomorrow.
fn end_plan(ann: TestClient, path: Str, ending: Ending) {
  reply = match ending {
    :replanned => ann.put(path, planted.set("readings.nitrate", 30).json)
    :deleted => ann.delete(path)
    :left => ann.call("DELETE", "/me", `{"password":"ann password"}`)
  }

  expect reply.status() == if ending is :replanned { 200 } else { 204 }
}

test "a plan that has ended sends no more mail, even one that's waiting for the relay" {
  ending = each(Ending.all)
  with_server(() => {
    ann = sign_up("ann")
    path = "/tanks/{ann.post("/tanks", planted.json).text_at("id")}"
    since = checkpoint()
    set_peer("smtp", :down)
    skip(day)

    end_plan(ann, path, ending)

    set_peer("smtp", :ok)
    wait(2m)
    expect stored_rows("reminders").size == if ending is :replanned { 2 } else { 0 }
    for _ in 0..5 { skip(day) }

    new_plan = [1, 2].map(number => "Water change {number} of 2 for Planted")
    expect subjects(since) == if ending is :replanned { new_plan } else { [] }
  })
}

// Says a line as the relay, and returns what the server answers.
fn relay_says(line: Str) -> Text {
  write("relay", "{line}\r\n", 5s).map(reply => Text(reply.body)).join("")
}

// Plays the relay by hand for Ann's first reminder, and calls `meanwhile` with her tank's path once
// the server has asked to send its text. Returns whether the server then completed the mail.
fn is_handed_over(meanwhile: fn(TestClient, Str)) -> Bool {
  ann = sign_up("ann")
  kill()
  listen_at("relay", 465)
  start(["SMTP=127.0.0.1:465"])
  id = ann.post("/tanks", from_today.json).text_at("id")

  expect relay_says("220 ready").starts_with("EHLO")
  expect relay_says("250 hello").starts_with("MAIL FROM:<planner@example.org>")
  expect relay_says("250 ok").starts_with("RCPT TO:<ann@example.com>")
  expect relay_says("250 ok").starts_with("DATA")
  meanwhile(ann, "/tanks/{id}")

  // A relay discards a mail that doesn't end with a dot on a line of its own.
  sent = relay_says("354 go on")
  expect sent.contains("Subject: Water change 1 of 3")
  sent.ends_with("\r\n.\r\n")
}

test "a mail that's still wanted is handed to a slow relay" {
  with_server(() => { expect is_handed_over((_, _) => wait(10s)) })
}

test "a mail is withdrawn if its plan ends while the relay is taking it" {
  ending = each(Ending.all)
  with_server(() => {
    expect not is_handed_over((ann, path) => end_plan(ann, path, ending))
  })
}

test "a mail is withdrawn if its day ends while the relay is taking it" {
  with_server(() => { expect not is_handed_over((_, _) => move_clock(15h)) })
}

test "a relay that's slow to confirm a mail isn't sent it twice" {
  with_server(() => {
    ann = sign_up("ann")
    set_peer("smtp", :slow(90s))
    since = checkpoint()
    expect ann.post("/tanks", from_today.json).status() == 201
    wait(5m)
    expect subjects(since).size == 1
  })
}

test "whatever fails, the day's mail arrives, and a second copy is marked as the same mail" {
  set_time_limit(2m)
  with_server(() => {
    expect sign_up("ann").post("/tanks", planted.json).status() == 201
    since = checkpoint()
    simulate(() => skip(day))

    expect becomes_true(15m, () => not subjects(since).is_empty())
    ids = since.outgoing_calls("MAIL").map(call => Text(last_as_reply([call]).header("message-id")))
    expect Set.of(ids).size == 1
  })
}
