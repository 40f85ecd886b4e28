# Aquarium Water Change Planner

This HTTP service plans partial water changes for an aquarium. You give it your tank's volume and readings, the readings of your tap and purified water, your target ranges for nitrate and hardness, and the largest fraction that your livestock tolerates changing at once. It answers with dated changes, the litres of each water and the predicted readings. You can print the schedule or open it in a spreadsheet, and you get a mail at 8 in the morning on each change day.

The *catch-up* is the fewest changes that it can find to reach both ranges, and it aims well inside them where it can. It can count the nitrate that builds up each day, and follow the catch-up with *upkeep*, which is one repeated change that holds both ranges. If you give it the size of your jug or bucket, every amount is a whole number of those.

## Planning a tank

Build the server and start it. With `SMTP=log` it sends no mail, and prints each one on its standard error, which goes to server.log here.

    stet build
    SMTP=log MAIL_FROM=planner@example.org tmp/main 2> server.log &
    sleep 2

Ask for a sign-up code. It's printed in server.log, after "use this code within an hour:". Joining with that code gives you a token.

    curl -s 127.0.0.1:8080/codes --json '{"email": "ann@example.com"}'
    sleep 2
    CODE=$(sed -n 's/.*within an hour: \([a-z0-9-]*\).*/\1/p' server.log | tail -1)
    TOKEN=$(curl -s 127.0.0.1:8080/join --json '{
      "email": "ann@example.com", "password": "a long password", "code": "'"$CODE"'"}' |
      sed 's/.*"token":"\([^"]*\)".*/\1/')

Enter a tank, and fetch its schedule by the id in the reply.

    ID=$(curl -s 127.0.0.1:8080/tanks -H "Authorization: Bearer $TOKEN" --json '{
      "name": "Planted", "litres": 200, "max_change_fraction": 0.25,
      "readings": {"nitrate": 40, "hardness": 12},
      "tap": {"nitrate": 10, "hardness": 16},
      "purified": {"nitrate": 0, "hardness": 0},
      "targets": {"nitrate": {"min": 5, "max": 20}, "hardness": {"min": 6, "max": 9}},
      "days_between": 3, "time_zone": "Europe/London"}' |
      sed 's/.*"id":"\([^"]*\)".*/\1/')
    curl -s "127.0.0.1:8080/tanks/$ID/schedule.csv" -H "Authorization: Bearer $TOKEN"

You get three changes, starting tomorrow. Your dates will differ.

```csv
Day,Litres changed,Tap litres,Purified litres,Nitrate after,Hardness after,Nitrate before,Kind
2027-01-08,45.92,9.06,36.86,31.27,9.97,40.00,catch_up
2027-01-11,45.92,9.06,36.86,24.54,8.41,31.27,catch_up
2027-01-14,45.92,9.06,36.86,19.36,7.20,24.54,catch_up
```

Stop the server with `kill $!`. To send real mail from `MAIL_FROM`, set `SMTP` to the HOST:PORT of a relay that offers TLS, and `SMTP_LOGIN` to user:password@HOST if it needs a login. `HOST`, `PORT` and `DATA` say where the server listens and keeps its data, and are 127.0.0.1, 8080 and data/ by default.

## Routes

| Route | What it does |
|-|-|
| `POST /tanks` | Saves a tank, and returns it with its `changes`. |
| `GET /tanks`, `GET /tanks/:id` | Lists your tanks, or returns one with its plan. |
| `PUT /tanks/:id` | Takes the whole body again, and replaces the plan and its mails. |
| `DELETE /tanks/:id` | Deletes the tank, and stops its mails. |
| `GET /tanks/:id/schedule.csv`, `GET /tanks/:id/schedule.html` | Gives the schedule for a spreadsheet, or as a page to print. |
| `POST /codes`, `POST /join` | Signs you up, as above. |
| `POST /login`, `POST /logout` | Logs you in with `email` and `password`, or logs you out. |
| `POST /forgot`, `POST /reset` | Mails a code to `email`, and then takes that `code` with a new `password`. |
| `DELETE /me` | Deletes your account and tanks. It doesn't check your `password` for ten minutes after you log in or sign up, and needs it after that. |
| `GET /healthz` | Says whether the server is up. |

A tank may also have these fields.

| Field | Default | Meaning |
|-|-|-|
| `first_day` | Tomorrow | The catch-up starts on this day, which can't be in the past. |
| `days_between` | 2 | Catch-up changes are this far apart, from 1 to 365 days. |
| `time_zone` | UTC | Days and mails go by this zone's clock. |
| `nitrate_per_day` | 0 | This builds up on each day after `tested_on`, before that day's change. Hardness doesn't drift. |
| `tested_on` | Today | The readings are from this day, which can't be in the future. |
| `measure_litres` | 0.01 | Each water comes in whole measures of this size. |
| `upkeep` | None | `{"every_days": 7, "times": 12}` adds twelve weekly changes. Both numbers are 1 to 365, and it needs `nitrate_per_day` above 0. |

With upkeep, the catch-up goes on until the tank will still be in range `every_days` later. Upkeep starts that long after the last catch-up change, or after `first_day` if the tank needs none.

## Limits

- Readings may be in any unit, as long as each kind keeps to one. They go up to 100,000 and litres up to 1,000,000, with two decimal places at most. The fraction may have four.
- You may have 200 tanks, and a plan may have 365 changes, counting its upkeep.
- **A replan can double a change,** since the service can't know what you poured. The mail for its first change says to skip it if you changed water fewer than `days_between` days ago. A tank that you delete and enter again gets no such warning.
- **A very narrow range can be missed,** and so can one that's only just in reach. The plan may then have many extra changes, or be refused though one exists. The same goes for upkeep, which also narrows the catch-up's nitrate range by what builds up in `every_days`.
- **A large measure has a cost.** The tank above takes three changes with a 10-litre bucket, four with 20 litres and five with 30. The changes may be uneven and end at the very edge of a range, upkeep may have to be more frequent or be impossible, and the answer can take a few seconds. A range that's narrower than what one measure does may be stepped over.
- **A catch-up may wait for nitrate,** if softening the tank takes nitrate below its range. The wait is a whole multiple of `days_between`, and its days get no change, row or mail. The last change comes at most 364 times `days_between` after the first, and a wait that needs nearly all of that may be missed.

In a tank with build-up, a change is *only waiting* if it replaces a twentieth of the tolerated litres or less, and leaves nitrate below its minimum. No plan lists one, except that the first change is always on `first_day`, however small it is.

A tank with no plan gets 422, with a message and one of these as its `error`.

| Error | Meaning |
|-|-|
| `out_of_reach` | No mix of these waters meets both ranges. |
| `too_soft` | One change can't lift hardness to its minimum. |
| `tank_too_small` | The tolerated change is under one measure. |
| `too_many_changes` | The plan needs over 365 changes. If a smaller `times` would do, the message gives the largest. |
| `wait_for_nitrate` | Only nitrate is too low on `first_day`. The message says how many more days it needs. |
| `cannot_keep_up` | Build-up rules out the catch-up, or no upkeep holds both ranges. For upkeep, the message gives the longest `every_days` that could, if any. |
| `no_plan_found` | Usually a range is too narrow for your measure, or whole measures would make the water too hard on the way. |

NOTES.md has the finer rules.

## What's proved

`stet prove` checks these for every possible tank. In every plan, new or stored:
- No change replaces more than the tolerated fraction of the tank.
- The tap and purified litres add up to the litres changed. Each is a whole number of measures, and neither is negative.
- The readings predicted after a change are the volume-weighted mix of the new water and the tank's water, build-up included.
- Hardness is never predicted below its minimum after a change, and nitrate is never predicted above 100,000.
- An upkeep change finds nitrate in range, and leaves both readings in range until the next is due.

For new plans:
- A plan has at most 365 changes, and ends in both ranges. No change after the first is only waiting.
- No change leaves hardness above both its maximum and its first reading. Only a measure of 0.01 may round past that, by a hundredth plus what 0.01 litres of the harder water add for each change so far.
- Upkeep is exactly `times` changes with the same litres, which would hold both ranges for ever. The tank is in range on every day from the end of the catch-up until `every_days` after the last change.
- A plan has no catch-up if the tank is in range on `first_day` and, with upkeep, still is `every_days` later.
- `wait_for_nitrate` is given just when it's true, with the fewest days that are enough. So is `tank_too_small`, unless the tank is told to wait, or is in range and has no upkeep.

For accounts and reminders:
- A keeper can change only their own tanks and reminders, and a plan is read only for its own keeper. Other keepers' tanks make no difference to the content of your list, JSON, CSV or page.
- A plan is saved with one reminder for each change. Each stays until it's due, or the plan is replaced or deleted.

The proofs are about predictions as they're shown, to the nearest hundredth, so the unrounded mix may be up to 0.0051 outside a range. They assume that the store and signing in work as their library says, and don't cover a request that stops with an internal error. The size of a change, its whole measures, the limits on readings and the rule about waiting hold because each plan is checked as it's made, and one that fails is never given.

Every write checks that a keeper has at most 200 tanks, and saving a plan checks that it ends in range and that its build-up was counted for its own days. The rules for every plan are checked again as the data is read from disk.

## What's only tested

`stet test --scripts` checks the rest on examples and on drawn tanks.
- It's only tested that a plan or an upkeep change is found when one exists, and that the plan is short and aims well inside the ranges. The tests compare the planner with known plans and with brute force, and see it miss a few where a range is very narrow.
- The other refusals' reasons, the wording of all of them and the longest `every_days` are only tested.
- So are reading your request, putting dates to the changes, `nitrate_before`, and showing the plan in the reply, the CSV, the page and the mail.
- Mail is tested through crashes and relay outages. It has to reach the right keeper at 8 on each change day, warn of a replan, and never come for a past day or an old plan.
- Tests also cover signing up, that the reply to a write gives away nothing about other keepers, that tanks survive a crash, and that data from earlier versions keeps its plans and mails.

To read the code, start at the top of src/main.stet for the service, and of src/planner.stet for the planning.
