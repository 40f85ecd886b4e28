# Reviews

## 2027-01-07: the whole service, at 3fcfef0

All of this was run against the built server. Pairs are nitrate and hardness, and fields that aren't given have their defaults.

### Bugs, worst first

**1. With a bucket, hardness goes further above its maximum than one measure adds.**
- Input: 100 litres at 0.25, readings 50 and 6, tap 15 and 25, purified 0 and 0, targets 0 to 5 and 6 to 10, `measure_litres` 20.
- Right: hardness stays at or under 13. README.md and NOTES.md let it go over by what one measure of the harder water adds, and 20 litres of tap take this tank from 10 to 13. There's such a plan of 16 changes, each one bucket of tap (T) or purified (P): TTPPTPPTPPTPTPPP, which peaks at 12.84.
- Got: 201, with 16 changes and no warning. Changes 11 and 12 are both tap, and take hardness from 9.19 to 12.35 and then to **14.88**.
- Also: 54 litres at 0.4, readings 30 and 13, tap 2 and 19, purified 0 and 0, targets 2 to 4 and 10 to 13, `days_between` 7, `nitrate_per_day` 0.1, `measure_litres` 12. One measure adds 1.33 to the maximum. The plan has five tap changes in a row, up to **17.18**. TPTTPTTPTTPTTPTTP is one change longer, and peaks at 14.33.
- How often: of about 10,000 plans for everyday tanks with a jug or bucket, 458 went over, and 177 by more than one measure adds. At least 104 of those had a plan within that limit. The plans only fit the documents if "adds" ignores the water that's taken out, and no keeper's test kit would show that.

**2. A smaller measure can get a refusal, or five times the changes, where a multiple of it gets a good plan.** A plan in whole litres is also one in half litres, so the right answer is a plan about as short. These ranges are far wider than what one measure does, so "What a large measure can cost" doesn't cover them. README.md does warn of targets that are "only just in reach", but the planner itself finds these plans.
- Input: 75 litres at 0.2, readings 100 and 4, tap 20 and 16, purified 0 and 0, targets 5 to 7 and 5 to 9, `days_between` 3, `nitrate_per_day` 0.05, `measure_litres` 0.5.
- Right: about 29 changes, which it gets with a measure of 0.01, 0.1, 1 or 5.
- Got: **149 changes**, with no warning. 121 are of a litre or less, and nitrate stays above 50 for nine months.
- Input: 200 litres at 0.2, readings 15 and 15, tap 20 and 25, purified 0 and 0, targets 5 to 7 and 7 to 9, `days_between` 7, `nitrate_per_day` 0.05, `measure_litres` 0.5.
- Right: a plan. It gets 27 changes with a measure of 1, and 24 with 5.
- Got: 422 **`no_plan_found`**, "Try wider ones".
- How often: of about 46,000 everyday tanks, each tried with six measures, 6 were refused like this. About 125 had a longer plan, most by a change or two.

**3. `cannot_keep_up` can come before a refusal that the tank gets without build-up.** TICKET.md and NOTES.md say that such a refusal comes first.
- Input: 100 litres at 0.15, readings 20 and 10, tap 20 and 22, purified 0 and 0, targets 10 to 30 and 4 to 5, `days_between` 7, `measure_litres` 10, `nitrate_per_day` 1.
- Right: `no_plan_found`, which it gets without `nitrate_per_day`.
- Got: `cannot_keep_up`, "Nitrate builds up too fast", though ending the build-up wouldn't get it a plan.

### For the owner to decide
- **Should a plan that goes above the hardness maximum be refused, or at least say so?** This is the open question in NOTES.md. Nothing in the reply, the page or the mail warns of it. Take 20 litres at 0.5, readings 60 and 16, tap 0 and 24, purified 0 and 0, targets 0 to 3 and 12 to 16, and a 10-litre bucket. Ten tap changes take hardness up to 23.99, and the last change halves it to 12.00.
- **Is a very long plan better than a refusal, where one measure can step over a range?** README.md allows "many extra changes". Take 180 litres at 0.15, readings 40 and 2, tap 40 and 20, purified 2 and 0, targets 0 to 10 and 2 to 2.5, `nitrate_per_day` 0.2 and `measure_litres` 5. It gets 190 changes, where 22 would do.
- **Should `DELETE /me` always check the password?** README.md says to send it. For ten minutes after logging in, a wrong one deletes the account too.

### Tried, and nothing found
- About 64,000 tanks of extreme sizes, with three measures each. There was no panic, and no answer took over 2.5 s. Those plans and the everyday ones were checked in exact fractions, for size, whole measures, predictions, the hardness minimum and the ending.
- Unknown, repeated, null and huge fields, far dates and odd time zones. Names with markup, emoji, direction marks and mail syntax.
- A stranger on each tank's routes, a repeated request, callers racing to replan and for the 200th tank, 40 slow plans at once, a password reset, and joining again after leaving.
- A restart after a kill, and a data file cut short, on which it refuses to start.
- Mail through a TLS relay that was down, slow or deferring one keeper, with a replan, a delete and a restart meanwhile. No old plan was mailed, and 200 deferred mails each came once. Only mail for today was tried, since the clock wasn't moved.
