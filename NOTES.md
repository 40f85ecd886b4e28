# Notes

## Open questions about the spec
None.

## Rules that must always hold
1. No single change replaces more of my tank than my livestock tolerates.
2. In each change, the tap and purified litres add up to the litres changed. Each is a whole number of my measures, and neither is negative. They're the same in the reply, the CSV, the page and the mail.
3. The readings predicted after a change are the volume-weighted mix of the new water and the tank's water as it stands on that day, build-up included.
4. No plan predicts hardness below my minimum, or nitrate above 100,000.
5. No new plan predicts hardness above both my maximum and my first reading. A measure of 0.01 litres may round past that, and a larger one may not.
6. My plan ends with nitrate and hardness in my ranges. With upkeep, both are in range on every day from the end of the catch-up until `every_days` after the last change, just before and just after each change.
7. My upkeep changes all have the same litres, which would hold both ranges if I repeated them for ever.
8. No new plan lists or mails a day that only waits for nitrate. README.md has the rule that tells waiting from changing.
9. I get a mail on each change day, and never one for a day that has passed or a plan that I've replaced or deleted.
10. The mail for a replan's first change warns me against doubling up, before its amounts. No other mail has that warning.
11. Nobody else can see or change my tanks. Someone else's tank gets 404, as if it didn't exist.

## Other rules that a keeper would notice

### Plans
- The tolerated litres are rounded down to a hundredth, and the page shows that limit. The largest change is the whole measures that fit in it.
- Predictions, a routine's included, are held against the ranges as they're shown, to the nearest hundredth. Each is worked out from the unrounded one before it. Both ends of a range count as inside it.
- A tank that starts too soft is lifted into its hardness range by its first change, and not past it.
- Nitrate may rise during catch-up, even above its first reading and its range.
- A catch-up waits at most once, just before its last change, which may be as small as one measure. One more change is made if it ends the catch-up more than one `days_between` sooner. With a jug or a bucket, a wait may take the place of larger changes too.
- The page's "already in range" means on `first_day`, so the readings that it shows may be outside their ranges.
- A replan keeps nothing of the old request. Without `tested_on`, its readings are today's, and without `measure_litres`, its measure is 0.01.

### Refusals
- A refused request changes nothing, so after a refused replan the old plan and its mails go on.
- `wait_for_nitrate` comes before any other refusal, and counts its days from `first_day`. A tank that needs more nitrate, and whose hardness is out of range, gets a plan instead if build-up supplies it in time.
- A tank with upkeep that tolerates under one measure gets `tank_too_small`, even if it's in range.
- Where build-up rules out the catch-up, the tank is planned again without it, from its readings and from those of `first_day`. If either has a plan, the answer is `cannot_keep_up`, even where over 365 changes would do. If neither has, it's the refusal that its readings get. Build-up is also taken to rule out a catch-up that isn't found, if one gap's worth could take nitrate past 100,000.
- If there's no routine, the answer is the routine's `cannot_keep_up`, unless the tank gets `too_soft`, `out_of_reach` or `too_many_changes` without upkeep. The longest `every_days` that it gives is about the routine alone, so the catch-up for that may still be refused.
- By either of those two rules, `cannot_keep_up` can come before the `no_plan_found` that a tank gets without build-up.
- Refusals are judged in whole measures, so a tank can be `too_soft`, say, with a bucket and not with a jug. Where the measure is above 0.01 and could be the cause, the message says so, unless a smaller `times` would get a plan.

### Mail
- A replan's warning gives the new plan's `days_between`, even if its first change is upkeep.
- A mail that can't be sent on its day is dropped, since a late one could lead to two changes in a day.
- Reminders that come due while the server's clock is far ahead are lost, even once the clock is put right.
- Replanning, or deleting the tank or the account, stops any mail that the relay hasn't yet taken in full. One that it has can still arrive.
- A mail can arrive twice if the server stops as it's sent. Both copies have the same Message-ID.

### Older data
- A plan that an earlier version saved is never planned again, so it may break rule 5 or 8, or lack the warning of rule 10. The oldest show no build-up, no `tested_on` and a measure of 0.01.
