// Catch-ups that wait for nitrate to build up. Today is 2027-03-01, and the first day is the 2nd.
import time { Date }
import server/scenarios { checkpoint, day, last_as_reply, move_clock, wait }
import ./examples { tank_of }
import ./scenes { body_for, column, sign_up, with_server }
import ./tank { Tank }
import ./water { Concentration }

// Softening either tank takes its nitrate far below its range, for about 340 and 135 days.
fn slow_tank() -> Tank {
  tank_of(180, 0.1, (40, 16), (40, 18), (1, 0), (20, 30), (3, 5), per_day: 0.02)
}

fn quicker_tank() -> Tank {
  tank_of(200, 0.2, (10, 10), (10, 11), (0, 1), (10, 20), (3, 4), per_day: 0.05)
}

test "days that only wait for nitrate get no change, no row and no mail" with scenarios {
  set_time_limit(120s)
  (tank, most) = each((slow_tank(), 16), (quicker_tank(), 10))
  with_server(() => {
    ann = sign_up("ann")
    reply = ann.post("/tanks", body_for(tank, 1))
    days = column(reply, "day")
    expect days.size <= most and days[0] == "2027-03-02"

    for (name, target) in [("nitrate", tank.targets.nitrate), ("hardness", tank.targets.hardness)] {
      last = Concentration.read(reply.json_at("changes.{days.size - 1}.predicted.{name}"))
      expect last is some(level) and target.min <= level <= target.max
    }

    path = "/tanks/{reply.text_at("id")}"
    expect ann.get("{path}/schedule.csv").body.lines()[1..].map(row => Text(row.cut(',').0)) == days
    printed = ann.get("{path}/schedule.html").body
    expect printed.count("<tr><td>") == days.size
    expect days.all(date => printed.contains("<tr><td>{date}</td>"))

    var mailed = List<Text>(), today = Date { year: 2027, month: 3, day: 1 }
    for _ in 0..370 {
      since = checkpoint()
      move_clock(day)
      wait(5s)
      today = today.plus_days(1) else panic("there's a tomorrow")
      for call in since.outgoing_calls("MAIL") {
        before = column(reply, "nitrate_before")[mailed.size]
        expect last_as_reply([call]).body.contains("change, expect nitrate of {before}.")
        mailed.push("{today}")
      }
    }

    expect mailed == days
  })
}
