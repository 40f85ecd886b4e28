# Reviews

## 2027-01-07: the whole service, at 3fcfef0

All of this was run against the built server. Pairs are nitrate and hardness, and fields that aren't given have their defaults.

### Bugs, worst first

**1. With a bucket, hardness goes further above its maximum than one measure adds.**
- Input: 100 litres at 0.25, readings 50 and 6, tap 15 and 25, purified 0 and 0, targets 0 to 5 and 6 to 10, `measure_litres` 20.
- Right: hardness stays at or under 13. README.md and NOTES.md let it go over by what one measure of the harder water adds, and 20 litres of tap take this tank from 10 to 13. There's such a plan of 16 changes, each one bucket of tap (T) or purified (P): TTPPTPPTPPTPTPPP, which peaks at 12.84.
- Got: 201, with 16 changes and no warning. Changes 11 and 12 are both tap, and take hardness from 9.19 to 12.35 and then to **14.88**.
- Also: 54 litres at 0.4, readings 30 and 13, tap 2 and 19, purified 0 and 0, targets 2 to 4 and 10 to 13, `days_between` 7, `nitrate_per_day` 0.1, `measure_litres` 12. One measure adds 1.33 to the maximum. The plan has five tap changes in a row, up to **17.18**. TPTTPTTPTTPTTPTTP is one change longer, and peaks at 14.33.
- How often: of about 10,000 plans for everyday tanks with a jug or bucket, 458 went over, and 177 by more than one measure adds. At least 104 of those had a plan within that limit. The plans only fit the documents if "adds" ignores the water that's taken out, and no keeper's test kit would show that.

**2. A smaller measure can get a refusal, or five times the changes, where a multiple of it gets a good plan.** A plan in whole litres is also one in half litres, so the right answer is a plan about as short. These ranges are far wider than what one measure does, so "What a large measure can cost" doesn't cover them. README.md does warn of targets that are "only just in reach", but the planner itself finds these plans.
- Input: 75 litres at 0.2, readings 100 and 4, tap 20 and 16, purified 0 and 0, targets 5 to 7 and 5 to 9, `days_between` 3, `nitrate_per_day` 0.05, `measure_litres` 0.5.
- Right: about 29 changes, which it gets with a measure of 0.01, 0.1, 1 or 5.
- Got: **149 changes**, with no warning. 121 are of a litre or less, and nitrate stays above 50 for nine months.
- Input: 200 litres at 0.2, readings 15 and 15, tap 20 and 25, purified 0 and 0, targets 5 to 7 and 7 to 9, `days_between` 7, `nitrate_per_day` 0.05, `measure_litres` 0.5.
- Right: a plan. It gets 27 changes with a measure of 1, and 24 with 5.
- Got: 422 **`no_plan_found`**, "Try wider ones".
- How often: of about 46,000 everyday tanks, each tried with six measures, 6 were refused like this. About 125 had a longer plan, most by a change or two.

**3. `cannot_keep_up` can come before a refusal that the tank gets without build-up.** TICKET.md and NOTES.md say that such a refusal comes first.
- Input: 100 litres at 0.15, readings 20 and 10, tap 20 and 22, purified 0 and 0, targets 10 to 30 and 4 to 5, `days_between` 7, `measure_litres` 10, `nitrate_per_day` 1.
- Right: `no_plan_found`, which it gets without `nitrate_per_day`.
- Got: `cannot_keep_up`, "Nitrate builds up too fast", though ending the build-up wouldn't get it a plan.

### For the owner to decide
- **Should a plan that goes above the hardness maximum be refused, or at least say so?** This is the open question in NOTES.md. Nothing in the reply, the page or the mail warns of it. Take 20 litres at 0.5, readings 60 and 16, tap 0 and 24, purified 0 and 0, targets 0 to 3 and 12 to 16, and a 10-litre bucket. Ten tap changes take hardness up to 23.99, and the last change halves it to 12.00.
- **Is a very long plan better than a refusal, where one measure can step over a range?** README.md allows "many extra changes". Take 180 litres at 0.15, readings 40 and 2, tap 40 and 20, purified 2 and 0, targets 0 to 10 and 2 to 2.5, `nitrate_per_day` 0.2 and `measure_litres` 5. It gets 190 changes, where 22 would do.
- **Should `DELETE /me` always check the password?** README.md says to send it. For ten minutes after logging in, a wrong one deletes the account too.

### Tried, and nothing found
- About 64,000 tanks of extreme sizes, with three measures each. There was no panic, and no answer took over 2.5 s. Those plans and the everyday ones were checked in exact fractions, for size, whole measures, predictions, the hardness minimum and the ending.
- Unknown, repeated, null and huge fields, far dates and odd time zones. Names with markup, emoji, direction marks and mail syntax.
- A stranger on each tank's routes, a repeated request, callers racing to replan and for the 200th tank, 40 slow plans at once, a password reset, and joining again after leaving.
- A restart after a kill, and a data file cut short, on which it refuses to start.
- Mail through a TLS relay that was down, slow or deferring one keeper, with a replan, a delete and a restart meanwhile. No old plan was mailed, and 200 deferred mails each came once. Only mail for today was tried, since the clock wasn't moved.

## 2027-01-07, second review: where the first didn't look, at 740a6e5

The code is the same, so the bugs above still stand. This was run against the built server, except where it says a simulated clock. Inputs are written as above.

### Bugs, worst first

**1. With a bucket and build-up, a plan can spend months on changes that get nowhere.** This is akin to bug 2 above, but no multiple of the measure shows it, so it was found by a separate search. The short plans were checked in exact fractions, and never leave the hardness range. They do end near the edge of both ranges, and README.md warns of targets that are "only just in reach". But each range is wider than what one measure does, and a keeper would call these plans wrong.
- Input: 75 litres at 0.5, readings 50 and 5, tap 30 and 25, purified 1 and 0, targets 0 to 10 and 6 to 10, `days_between` 1, `nitrate_per_day` 1, `measure_litres` 10.
- Right: about 12 changes. In litres of tap and purified, 20+10, three of 10+20, 0+20, six of 10+20 and 0+20 end at 9.99 and 6.04. With `nitrate_per_day` 0.9, the planner itself takes 13.
- Got: **169 daily changes**, with no warning. Nitrate is 12.92 after the 51st change, and after every tenth one from there to the 161st.
- Also: 40 litres at 0.15, readings 50 and 10, tap 0 and 25, purified 0 and 0, targets 5 to 10 and 10 to 11, `days_between` 14, `nitrate_per_day` 0.1, `measure_litres` 2. It gets **339 changes, ending in December 2039**, where 40 will do.
- How often: of about 43,000 everyday tanks with a jug or bucket, 137 had a shorter plan. For 113 of them it was by one or two changes, and for three by over 60. Four more got `no_plan_found` though they have a plan.

**2. The page says that readings are "already in range" when they aren't.**
- Input: the planted tank with readings 2 and 8, `nitrate_per_day` 0.5, and `first_day` 13 days from today. Setting a later `first_day` is what `wait_for_nitrate` leads a keeper to do.
- Right: no changes, and a page that says that the tank will be in range by that day. Today it's under the minimum.
- Got: a page with nitrate 2.00 beside a target of 5.00 to 20.00, and under it "The readings are already in range, so no changes are needed." `first_day` is nowhere on the page.

**3. `too_many_changes` gives a false reason when upkeep is the cause.**
- Input: the planted tank with `nitrate_per_day` 0.5 and daily upkeep for a year, `{"every_days": 1, "times": 365}`.
- Right: that code, with a message that the catch-up and upkeep together are over 365. The targets are reached in four changes, and `times` 361 gets a plan.
- Got: "Reaching the targets would take over 365 changes." Nothing points to `times`, so the keeper is led to give up on targets that are ten days away.

### For the owner to decide
- **Should a replan keep its distance from a change that was just mailed?** NOTES.md allows it not to. Save the planted tank with `days_between` 7 and `first_day` today, and after its mail, send it again with only a new name. A second mail asks for another 45.92 litres on the same day. The two replace 41% of a tank that tolerates 25%, and neither mentions the other. Without `first_day`, the second comes the next morning. Replanning is the only way to rename a tank.
- **Should days that only wait for nitrate be listed and mailed as changes?** The wait is settled, but this is how it looks. Take 180 litres at 0.1, readings 40 and 16, tap 40 and 18, purified 1 and 0, targets 20 to 30 and 3 to 5, `days_between` 1 and `nitrate_per_day` 0.02. Eleven real changes are followed by 338 more, nearly all of 0.01 litres, each with its own mail. About 1 in 28 of the plans that I tried had ten or more changes of 0.01 litres.
- **Should a plan warn when nitrate goes far above both its range and its first reading?** NOTES.md allows the rise. Take 200 litres at 0.4, readings 20 and 12, tap 0 and 18, purified 0 and 0, targets 10 to 25 and 2 to 6, `days_between` 14 and `nitrate_per_day` 2. Nitrate starts in range, and is 41.24 before the second change. Only `nitrate_before` shows it.
- **Should reminders outlast a wrong clock?** On a simulated clock that was put 30 days ahead for ten seconds and then put right, none of the planted tank's three mails ever came, though it still had its plan.

### Tried, and nothing found
- 120,000 everyday tanks at the default measure, most with build-up. Half were compared with a separate solver, which found no shorter plan, and no plan for a refused catch-up, among those that end at least 0.03 inside the ranges. It looked up to 120 changes ahead, or 60 for a refusal.
- Each of their plans again with a wider range, a larger fraction, ten times the volume and the two waters swapped. None got more than two extra changes, and the only new refusal was `wait_for_nitrate`, as documented. Two of the tanks got `no_plan_found`, and one of those has a plan in whole litres, which ends on the very edge of both ranges.
- The build from before measures against this one, on 15,000 tanks: the same changes and refusals. Its data folder, with 150 tanks and a waiting mail, opened with the same plans and sent the mail once. That build refuses to start on data that has a measure.
- The real clock passing 8 in Anchorage and midnight in Bangkok. The mail came on time, or at start-up on a server that was stopped over 8, and a request that was repeated after midnight got its first reply.
- Mail on a simulated clock: 420 days of catch-up and upkeep with eight power cuts, a relay that's down until 23:30, a disk that's full at 8, and a clock that's put back.
- A second server on one data folder, a folder reached through a link, a reused idempotency key, and a late repeat of an old replan.
- Leaving with 200 tanks of 365 changes, and leaving while tanks are being saved. After a restart, the tanks' names were gone from the disk.
- Addresses with capitals, a plus, an apostrophe and letters outside ASCII.
