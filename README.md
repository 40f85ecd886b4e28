# Aquarium Water Change Planner

An HTTP service that plans partial water changes. Give it a tank's volume and readings, the readings of your tap and purified water, your target ranges and the fraction that your livestock tolerates. It answers with dated changes, the litres of each water and the predicted readings. You can print the schedule or open it in a spreadsheet, and you get a mail at 8 in the morning on each change day.

It looks for the fewest changes that reach both ranges, and aims well inside them where it can. These *catch-up* changes are usually all alike. It can count the nitrate that your livestock makes each day, and follow the catch-up with *upkeep*: one change, repeated, that would hold both ranges for ever. Tell it the size of your jug or bucket, and every amount is a whole number of those.

## Running it

    stet build
    SMTP=log MAIL_FROM=planner@example.org tmp/main

| Setting | Meaning |
|-|-|
| `SMTP` | The mail relay's HOST:PORT, which has to offer TLS. `log` prints each mail instead |
| `SMTP_LOGIN` | user:password@HOST, if the relay needs a login |
| `MAIL_FROM` | The address that mail comes from |
| `HOST`, `PORT`, `DATA` | Where it listens and keeps its data: 127.0.0.1, 8080 and data/ by default |

Sign up with the CODE that's mailed to you, and then use the TOKEN and the tank's ID that come back:

    curl 127.0.0.1:8080/codes --json '{"email": "ann@example.com"}'
    curl 127.0.0.1:8080/join --json '{"email": "ann@example.com", "password": "a long password", "code": "CODE"}'
    curl 127.0.0.1:8080/tanks -H 'Authorization: Bearer TOKEN' --json '{
      "name": "Planted", "litres": 200, "max_change_fraction": 0.25,
      "readings": {"nitrate": 40, "hardness": 12},
      "tap": {"nitrate": 10, "hardness": 16},
      "purified": {"nitrate": 0, "hardness": 0},
      "targets": {"nitrate": {"min": 5, "max": 20}, "hardness": {"min": 6, "max": 9}},
      "days_between": 3, "time_zone": "Europe/London"}'
    curl 127.0.0.1:8080/tanks/ID/schedule.csv -H 'Authorization: Bearer TOKEN'

That plan has three changes of 9.06 litres of tap water and 36.86 of purified, and ends at nitrate 19.36 and hardness 7.20. Add `"nitrate_per_day": 0.5, "upkeep": {"every_days": 7, "times": 12}`, and it has five catch-up changes, and then twelve weekly ones of 20.44 litres of tap water and 29.27 of purified. Or add `"measure_litres": 5`, and it has three changes of 10 litres of tap water and 35 of purified.

## Routes

| Route | What it does |
|-|-|
| `POST /tanks` | Saves a tank, and returns it with its `changes` |
| `GET /tanks`, `GET /tanks/:id` | Lists your tanks, or returns one with its plan |
| `PUT /tanks/:id` | Takes the whole body again, with new readings, and replaces the plan and its mails |
| `DELETE /tanks/:id` | Deletes the tank, and stops its mails |
| `GET /tanks/:id/schedule.csv`, `GET /tanks/:id/schedule.html` | The schedule, for a spreadsheet or to print |
| `POST /codes`, `POST /join` | Sign up, as above |
| `POST /login`, `POST /logout` | Log in with `email` and `password`, or log out |
| `POST /forgot`, `POST /reset` | Mail a code to `email`, and then send that `code` with a new `password` |
| `DELETE /me` | Deletes your account and tanks. Send your `password` |
| `GET /healthz` | Says whether the server is up |

- Readings may be in any unit, as long as each kind uses the same one throughout. They go up to 100,000 and litres up to 1,000,000, both with two decimal places at most. The fraction may have four.
- `first_day` (tomorrow, and never in the past), `days_between` (2, and 1 to 365) and `time_zone` (UTC) are optional.
- `nitrate_per_day` (0, with a reading's limits) is added on each day after `tested_on` (today, and never later), before that day's change. Hardness doesn't drift.
- `upkeep` is optional, and needs `nitrate_per_day` above 0. Its `every_days` and `times` are both required, and 1 to 365. The catch-up then goes on until the tank will still be in range `every_days` later. Upkeep starts that long after the last catch-up change, or after `first_day` if there's none.
- `measure_litres` (0.01, and 0.01 to 1,000,000) is the smallest amount that you measure out. In every change, the tap and the purified litres are each a whole number of measures, which may be none. The page gives it beside the tank's volume.
- Each change has its `nitrate_before` and its `kind`, `catch_up` or `upkeep`. The CSV, the page and the mail show them too.
- **A replan can double a change.** The service can't know what you poured, so the new plan keeps its dates, even if the old one had a change that same day. The mail for its first change says to skip it, and plan again from a later day, if you changed water fewer than `days_between` days ago. Only that mail says so, and a tank that's deleted and entered again gets no warning.
- A keeper may have 200 tanks, and a plan 365 changes of both kinds together. Days that only wait don't count.
- A tank with no plan gets 422 and a message. Its `error` is `out_of_reach` (no mix of these waters meets both ranges), `too_soft` (one change can't lift hardness to the minimum), `too_many_changes`, `tank_too_small` (the tolerated change is under one measure) or `no_plan_found` (usually a range too narrow to hit in whole measures, or a soft tank whose first change leaves no way into both ranges).
- Where a smaller `times` would get a plan, `too_many_changes` says how many changes the catch-up takes, and the largest `times` that fits.
- With build-up there are two more. `wait_for_nitrate` comes before any other, when only nitrate is too low on `first_day`, and says how many more days it needs. `cannot_keep_up` means that build-up rules out the catch-up, or that no routine holds both ranges. For a routine, it gives the longest `every_days` that one could hold, if there is one.
- **Very narrow ranges can be missed.** A plan may then have extra changes, or be refused though one exists. Upkeep narrows the nitrate range for the catch-up, by what builds up in `every_days`. "Only tested", below, says how often that's seen.

## Waiting for nitrate

Softening a tank can take its nitrate below the range, and the catch-up then waits for it to build up. Days that only wait get no change, no row and no mail.

**The rule:** in a tank with build-up, a change is only waiting if it replaces a twentieth of the tolerated litres or less, and leaves nitrate below its minimum. No plan lists such a change, except that the first is always on `first_day`, however small it is.

- Catch-up changes may be any whole multiple of `days_between` apart, and build-up is counted through the gap.
- The last one leaves both readings in range, and may be as small as one measure. It's at most 364 times `days_between` after the first.
- The planner weighs changes against time, so it may wait a little longer to save you a change. With a jug or a bucket, it may leave out larger changes too.
- A wait can be missed if it needs nearly all of the time that's allowed, or if a range has equal ends. The tank is then refused.

## What a large measure can cost

- **More changes.** The largest change is the whole measures that fit in what's tolerated, and there are fewer mixes to choose from. The tank above takes three changes with a 10-litre bucket, four with 20 litres and five with 30.
- **A less even plan.** The catch-up changes may differ, and may use one water at a time, so hardness may move up and down inside its limits. The readings may end at the very edge of a range.
- **A refusal.** A range that's narrower than what one measure does to the tank may be stepped over, and give `no_plan_found` or many extra changes. You also get `no_plan_found` if whole measures can't keep hardness at or under its maximum on the way, or its first reading if that's higher. `too_soft`, `too_many_changes` and `cannot_keep_up` are judged in whole measures too, and with build-up so is `out_of_reach`. The message then gives the measure, unless a smaller `times` would do.
- **A plan that's missed, or longer than it has to be.** The planner can't try every run of measures. Where a range can only be met within a few hundredths of its end, the plan may be several changes too long. Where a range is itself only a few hundredths wide, it may be much too long, or missed.
- **A shorter gap for upkeep, or none.** The routine is one change, repeated, so it can't make up for its rounding. The weekly upkeep above works with a 10-litre bucket. With 20 litres it has to be every six days, and with 30 there's none.
- **A slower answer.** A hard case can take a few seconds.

## What's proved, and what's tested

**Proved of every plan,** whether it's new or stored:
- No change replaces more than the tolerated fraction of the tank.
- In each change, the tap and purified litres add up to the litres changed, and neither is negative.
- The tap and purified litres are each a whole number of the tank's measures.
- The readings predicted after each change are the volume-weighted mix of the new water and the tank's water, build-up included. That the `nitrate_before` shown beside them is right is only tested.
- Hardness is never predicted below the target minimum after a change.
- Nitrate is never predicted above 100,000.
- An upkeep change finds nitrate in range. It leaves both readings in range, with room for the build-up until the next.

**Proved of the planner,** and so of new plans:
- A plan has at most 365 changes, and ends in both target ranges.
- No change is predicted to leave hardness above both its maximum and its first reading. Only a measure of 0.01 may round past that, by at most 0.01 plus a step for each change so far. A step is the harder water's hardness, times 0.01 litres over the tank's volume.
- No change after the first is only waiting, by the rule above.
- A tank with no upkeep that's in range on `first_day` gets no changes.
- A tank gets `wait_for_nitrate` if, and only if, its hardness is in range on `first_day` and its nitrate is too low but building up. The wait is the fewest days that are enough.
- Apart from those two cases, a tank gets `tank_too_small` if, and only if, it tolerates less than one measure.

**Proved of a plan with upkeep:**
- It ends in exactly `times` upkeep changes, all with the same litres.
- It has no catch-up if the tank is in range on `first_day`, and still is `every_days` later.
- Both readings are predicted in range on every day from the end of the catch-up until `every_days` after the last change.
- The upkeep change would hold both ranges if it were repeated for ever.

**Where those proofs stop:**
- They don't say that a plan is found, or that it's short. The size of a change, its whole measures, the limits on the readings and the rule about waiting are checked as each plan is made, and a plan that fails is never given.
- They're about predictions as they're shown, to the nearest hundredth. The unrounded mix may be up to 0.0051 away, and so that far outside a range.
- They're about the planner's numbers. Reading your request, putting dates to the changes, wording a refusal and showing the plan are only tested.

**Proved of accounts and reminders:**
- A keeper can change only their own tanks and reminders. The one other change is that the service takes out a reminder that's due, to mail it.
- A plan is saved with one reminder for each change, and no others. Each stays until it's due, or the plan is replaced or deleted. That it's due on its change's day, at 8 in the morning, and that the mail is then sent, are only tested.
- A stored plan is read only for the keeper who's signed in, or whose reminder is being sent.
- When another keeper enters, replans or deletes a tank, that makes no difference to what you get for your list, or for any tank's JSON, CSV or page. This doesn't cover the replies to writes, or how long a reply takes.

All of the proofs assume that the store and signing in work as their library says. They don't cover a request that stops with an internal error.

**Checked at run time:** on every write, that a keeper has at most 200 tanks, that a saved plan ends in both ranges, and that its build-up was counted from its own `tested_on`, `first_day` and `days_between`. The rules about schedules are checked again as the store is read from disk.

**Only tested:**
- That a plan is found when one exists, with no more changes than needed. The planner is compared with 56,000 known plans of up to 365 changes, including ranges whose ends are equal, and with one mix repeated at the largest size, on 20,000 tanks of round numbers. If a range is very narrow or only just in reach, it may take many extra changes, or give `no_plan_found` though a plan exists. That's seen with about 1 in 70 of the hardest known plans, which have equal ends and a tank of under 25 litres.
- The same with build-up, on about 13,000 more known plans. None is missed or longer unless a hundredth of a litre can step over its nitrate range, or that range has equal ends. With equal ends, about 1 in 200 of the plans of mixed changes is missed.
- The same with a larger measure than 0.01. None of 5,600 known plans is missed or longer, where each range is at least 0.4 wide. Nor is any of over 1,000 short plans that were found by trying every way. Nor is any of 385 whose ranges are a few hundredths wide, though that can happen. These leave out plans that go above the hardness range on the way, which are never given.
- The same where the targets are only just in reach. About 200 plans that take nitrate as low as their waters can are each tried in their own measure and in half of it. None is missed, or more than one change longer.
- That a catch-up that has to wait is found, and lasts no longer than is allowed. On 400 known plans, half of them in litres, it has at most one more change, and ends at most two gaps later.
- That a measure of 0.01, or none, gives the same changes or refusal as before there were measures, on 6,000 tanks, apart from 140 whose catch-up waits.
- That a routine is found when one exists, and so that the longest `every_days` is right. That's compared with every possible change in 9,000 tanks of up to 200 measures. The search tries every size within 10,000 measures of its ideal. So where larger changes are tolerated and a range is very narrow, `cannot_keep_up` could be wrong, though that hasn't been seen.
- That plans and routines aim well inside the ranges, in a few examples.
- That the other refusals give the right reason, which is worked out another way for 20,000 tanks, 3,000 with build-up and 2,000 with a larger measure. Where one gap's build-up could take nitrate past 100,000, a plan that isn't found is put down to `cannot_keep_up`.
- The dates and times, that the tank that's planned is the one that was sent, and that the JSON, the CSV, the page and the mail show its numbers. The built server's plans are checked again in exact fractions, at the largest sizes.
- That mail goes to the right keeper on each change day, and not for a past day or an old plan, through crashes and relay outages. A mail is withdrawn if its plan, its keeper's account or its day ends while the relay is taking it.
- That the first mail of each replan has its warning, and that no other mail does.
- That the reply to a write gives away nothing about another keeper's tanks.
- Signing up, that saved tanks survive a crash, and that a tank saved before build-up was counted, before there were measures or before days were left out, keeps its changes and mails.
