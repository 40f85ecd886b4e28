// Each folder in old_store/ is the data that an earlier version of the server wrote for Ann.
import server/scenarios { TestClient, wait }
import ./scenes { column, log_in, mails_by_day, reset_by_mail, with_saved_server }

with scenarios

// It has the planted tank, with changes three days apart from 2027-03-02.
const before_build_up = embed "old_store/before_build_up/"

// It has that tank, and then one with a catch-up change and two weekly ones.
const before_measures = embed "old_store/before_measures/"

// It has two plans that the planner no longer gives.
const before_waiting = embed "old_store/before_waiting/"

fn with_old_store(folder: [(Str, [u8])], scene: fn()) {
  paths = folder.map(((name, _)) => "data/{name}")
  with_saved_server(
    List.filled_by(folder.size, index => (paths[index][..], folder[index].1)),
    scene,
  )
}

// A scene can't check a password that the real server hashed.
fn ann_after_reset() -> TestClient {
  reset_by_mail("ann", "ann password")
  log_in("ann")
}

// How many mails Ann gets on each of the next days.
fn mail_counts(days: Int) -> List<Int> { mails_by_day(days).map(mails => mails.size) }

test "a tank that was saved before build-up was counted keeps its changes and mails" {
  with_old_store(before_build_up, () => {
    ann = ann_after_reset()
    path = "/tanks/{ann.get("/tanks").text_at("tanks.0.id")}"
    expect ann.get("{path}/schedule.csv").body.lines()[1..] == [
      "2027-03-02,45.92,9.06,36.86,31.27,9.97,40.00,catch_up",
      "2027-03-05,45.92,9.06,36.86,24.54,8.41,31.27,catch_up",
      "2027-03-08,45.92,9.06,36.86,19.36,7.20,24.54,catch_up",
    ]

    reply = ann.get(path)
    expect reply.json_at("nitrate_per_day") == "0.00" and not reply.contains("tested_on")
    expect reply.json_at("measure_litres") == "0.01"
    expect ann.get("{path}/schedule.html").body.contains("builds up by 0.00 a day.</p>")
    expect mail_counts(8) == [1, 0, 0, 1, 0, 0, 1, 0]
  })
}

test "tanks that were saved before there were measures keep their changes and mails" {
  with_old_store(before_measures, () => {
    ann = ann_after_reset()
    paths = [0, 1].map(index => "/tanks/{ann.get("/tanks").text_at("tanks.{index}.id")}")
    expect ann.get("{paths[0]}/schedule.csv").body.lines()[1..] == [
      "2027-03-02,45.92,9.06,36.86,31.27,9.97,40.00,catch_up",
      "2027-03-05,45.92,9.06,36.86,24.54,8.41,31.27,catch_up",
      "2027-03-08,45.92,9.06,36.86,19.36,7.20,24.54,catch_up",
    ]

    expect ann.get("{paths[1]}/schedule.csv").body.lines()[1..] == [
      "2027-03-02,28.58,13.40,15.18,17.30,7.93,19.40,catch_up",
      "2027-03-09,17.15,8.04,9.11,16.86,7.89,18.00,upkeep",
      "2027-03-16,17.15,8.04,9.11,16.45,7.86,17.56,upkeep",
    ]

    for path in paths { expect ann.get(path).json_at("measure_litres") == "0.01" }

    expect mail_counts(16) == [2, 0, 0, 1, 0, 0, 1, 1, 0, 0, 0, 0, 0, 0, 1, 0]
  })
}

test "saved plans keep their changes and mails, even if they go too hard or only pass the days" {
  with_old_store(before_waiting, () => {
    wait(10s)  // Today's mail would be taken for the one with Ann's code.
    ann = ann_after_reset()
    plans = [0, 1].map(index => ann.get("/tanks/{ann.get("/tanks").text_at("tanks.{index}.id")}"))
    (too_hard, waiting) = (plans[0], plans[1])
    expect too_hard.int_at("changes.size") == 16
    expect column(too_hard, "predicted.hardness")[11] == "14.88"
    expect waiting.int_at("changes.size") == 349 and waiting.json_at("changes.348.litres") == "0.01"
    expect waiting.text_at("changes.348.day") == "2027-12-22"

    // One has a change every other day from tomorrow, and the other has had one daily since
    // January.
    expect mail_counts(6) == [2, 1, 2, 1, 2, 1]
  })
}
