// Catch-ups that wait for nitrate to build up. Today is 2027-03-01, and the first day is the 2nd.
import time { Date }
import server/scenarios
import ./bodies { body_for }
import ./calendar { Timing }
import ./examples { every_three_days, tank_of, targets }
import ./planner
import ./scenes {
  amounts, column, days_after_first, last_readings, mails_by_day, sign_up, with_server,
}
import ./tank { Tank, Upkeep }
import ./water { Concentration, Readings }

// Softening either tank takes its nitrate far below its range, for about 340 and 135 days.
fn slow_tank() -> Tank {
  tank_of(180, 0.1, (40, 16), (40, 18), (1, 0), (20, 30), (3, 5), per_day: 0.02)
}

fn quicker_tank() -> Tank {
  tank_of(200, 0.2, (10, 10), (10, 11), (0, 1), (10, 20), (3, 4), per_day: 0.05)
}

test "days that only wait for nitrate get no change, no row and no mail" with scenarios {
  set_time_limit(120s)
  (tank, most) = each((slow_tank(), 16), (quicker_tank(), 10))
  with_server(() => {
    ann = sign_up("ann")
    reply = ann.post("/tanks", body_for(tank, 1).json)
    days = column(reply, "day")
    expect days.size <= most and days[0] == "2027-03-02"

    for (name, target) in [("nitrate", tank.targets.nitrate), ("hardness", tank.targets.hardness)] {
      last = Concentration.read(reply.json_at("changes.{days.size - 1}.predicted.{name}"))
      expect last is some(level) and target.min <= level <= target.max
    }

    path = "/tanks/{reply.text_at("id")}"
    expect ann.get("{path}/schedule.csv").body.lines()[1..].map(row => Text(row.cut(',').0)) == days
    printed = ann.get("{path}/schedule.html").body
    expect printed.count("<tr><td>") == days.size
    expect days.all(date => printed.contains("<tr><td>{date}</td>"))

    var mailed = List<Text>(), today = Date { year: 2027, month: 3, day: 1 }
    for mails in mails_by_day(370) {
      today = today.plus_days(1) else panic("there's a tomorrow")
      for mail in mails {
        before = column(reply, "nitrate_before")[mailed.size]
        expect mail.body.contains("change, expect nitrate of {before}.")
        mailed.push("{today}")
      }
    }

    expect mailed == days
  })
}

test "a wait is a whole number of gaps, and may end in a change of one measure" with scenarios {
  with_server(() => {
    reply = sign_up("ann").post("/tanks", body_for(quicker_tank(), 7).json)
    expect amounts(reply) == "0+40 0+40 0+40 0+40 0.79+39.21 0.01+0"
    expect days_after_first(reply) == [0, 7, 14, 21, 28, 147]
    expect last_readings(reply) == Readings { nitrate: 10.11, hardness: 3.99 }
  })
}

test "upkeep follows the wait, and only listed changes count towards the 365" with scenarios {
  with_server(() => {
    tank = Tank { ..quicker_tank(), upkeep: Upkeep { every_days: 30, times: 359 } }
    days = column(sign_up("ann").post("/tanks", body_for(tank, 2).json), "day")
    expect days.size == 365
    expect days[3..8] == ["2027-03-08", "2027-03-10", "2027-07-16", "2027-08-15", "2027-09-14"]
  })
}

test "a wait may last as long as 365 changes would, and no longer" {
  // One change leaves nitrate at 5.00, and then it rises by 0.01 a day.
  tank = tank_of(1_000, 0.5, (10, 10), (0, 5), (0, 0), (8.64, 20), (4, 5), per_day: 0.01)
  expect planner.plan(tank).changes.map(change => change.gaps) == [1, 364]
  expect planner.plan(Tank { ..tank, targets: targets((8.65, 20), (4, 5)) }) fails :out_of_reach
}

test "changes that bring nitrate up aren't waiting, though it would also build up" {
  tank = tank_of(100, 0.25, (0, 12), (40, 8), (0, 0), (30, 35), (6, 9), per_day: 0.5)
  changes = planner.plan(tank, Timing { days_to_first: 1, days_between: 1 }).changes
  expect changes.size == 5 and changes.all(change => change.gaps == 1 and change.litres > 20)
}

test "a bucket that takes out more nitrate than builds up can still wait" {
  tank = Tank { ..slow_tank(), measure_litres: 9, nitrate_per_day: 0.1 }
  changes = planner.plan(tank).changes
  expect changes.size <= 13 and changes.any(change => change.gaps > 60)
}

test "a catch-up in a small jug can wait for a narrow range of nitrate" {
  // Softening this tank takes its nitrate far below the range, so it then has to build up again.
  tank = tank_of(38, 0.3333, (40, 16), (5, 0), (2, 8), (20, 21), (2, 3), per_day: 0.1)
  schedule = planner.plan(Tank { ..tank, measure_litres: 0.1 }, every_three_days())
  expect schedule.is_on_target() and schedule.changes.any(change => change.gaps > 1)
}

test "most of the water may be changed after the wait, if nitrate would step over its range" {
  // Nitrate rises by 5.98 in each gap, and both waters soften the tank.
  tank = tank_of(
    1_402.74,
    0.8995,
    (5.05, 12.65),
    (6.07, 0.53),
    (0.19, 0.78),
    (24.95, 25.29),
    (10.95, 11.39),
    per_day: 2.99,
  )
  expect planner.plan(tank, Timing { days_between: 2 }).changes.map(change => change.gaps) == [1, 4]
}
