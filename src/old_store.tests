// old_store/ is a data folder that the server wrote before it counted build-up. Ann has one tank in
// it, the planted one, with changes three days apart from 2027-03-02.
import json
import server/scenarios { anonymous, checkpoint, day, move_clock, wait }
import ./scenes { log_in, mailed_code, with_saved_server }

with scenarios

const state_0: [u8] = embed "old_store/state.0"
const state_1: [u8] = embed "old_store/state.1"

test "a tank that was saved before build-up was counted keeps its changes and mails" {
  with_saved_server([("data/state.0", state_0), ("data/state.1", state_1)], () => {
    // A scene can't check a password that the real server hashed.
    reset = json.object().put("code", mailed_code("/forgot", "ann")).put("password", "ann password")
    expect anonymous().post("/reset", reset.finish()).status() == 204

    ann = log_in("ann")
    path = "/tanks/{ann.get("/tanks").text_at("tanks.0.id")}"
    expect ann.get("{path}/schedule.csv").body.lines()[1..] == [
      "2027-03-02,45.92,9.06,36.86,31.27,9.97,40.00,catch_up",
      "2027-03-05,45.92,9.06,36.86,24.54,8.41,31.27,catch_up",
      "2027-03-08,45.92,9.06,36.86,19.36,7.20,24.54,catch_up",
    ]

    reply = ann.get(path)
    expect reply.json_at("nitrate_per_day") == "0.00" and not reply.contains("tested_on")
    expect ann.get("{path}/schedule.html").body.contains("builds up by 0.00 a day.</p>")

    since = checkpoint()
    var counts = List<Int>()
    for _ in 0..8 {
      move_clock(day)
      wait(10s)
      counts.push(since.outgoing_calls("MAIL ann@example.com").size)
    }

    expect counts == [1, 1, 1, 2, 2, 2, 3, 3]
  })
}
