# Notes

## Open questions about the spec
None.

## Rules that must always hold
1. No single change replaces more of my tank than my livestock tolerates.
2. In each change, the tap and purified litres add up to the litres changed, and neither is negative.
3. The readings predicted after a change are the volume-weighted mix of the new water and the tank's water as it stands on that day, build-up included.
4. My plan never predicts hardness below my target minimum.
5. A plan that I'm given ends with nitrate and hardness in my target ranges.
6. I get a mail on each change day, and never one for a day that has passed or a plan that I've replaced or deleted.
7. Nobody else can see or change my tanks.
8. With upkeep, my nitrate and hardness are predicted in range on every day from the end of catch-up until `every_days` after the last change, both just before and just after each change.
9. My upkeep changes all have the same litres, which would hold both ranges if I repeated them for ever. Every other rule about a change holds for them too.
10. No plan takes nitrate past 100,000.
11. Every amount that I'm asked to pour is a whole number of my measures, and is the same in the reply, the CSV, the page and the mail.
12. With a measure of 0.01, or none, a plan that doesn't wait for nitrate has the same changes as it did before there were measures.
13. Beyond what 0.01 litres can round, no new plan predicts hardness above both my maximum and my first reading. A larger measure is allowed no rounding.
14. The mail for a replan's first change warns me against doubling up, before its amounts. No other mail has that warning.
15. Days that only wait for nitrate are never listed or mailed, in a new plan. README.md has the rule that tells waiting from changing.

## Other rules that a keeper would notice
- The tolerated litres are rounded down to a hundredth, and the page shows that limit. The largest change is the whole measures that fit in it.
- Predictions are shown to the nearest hundredth, and that's what is held against the targets and the hardness minimum. Each is worked out from the unrounded one before it.
- A tank that starts too soft is lifted into its hardness range by its first change, and not past it.
- A tank that's in range on `first_day` needs no catch-up. With upkeep, it also has to be in range `every_days` later. Both ends of a range count as inside it.
- Nitrate may rise during catch-up, even above its first reading and its range.
- Where build-up and something else both stand in the way, a refusal that the tank would get without build-up comes first. If it would get none, the answer is `cannot_keep_up`, even where over 365 changes would do. If neither the catch-up nor a routine is possible, the message is the routine's.
- `wait_for_nitrate` is only for a tank whose hardness is in range. Any other tank that needs more nitrate gets a plan if build-up supplies it in time.
- A catch-up waits at most once, just before its last change. One more change is made if it ends the catch-up more than one `days_between` sooner.
- Refusals are judged in whole measures, so a tank can be `too_soft`, say, with a bucket and not with a jug. Where the measure is above 0.01 and could be the cause, the message says so, unless a smaller `times` would get a plan.
- The days in a `wait_for_nitrate` message are counted from `first_day`.
- A routine is in whole measures, and is held against the ranges as its predictions would be shown. The longest `every_days` in a refusal is about the routine alone, so the catch-up for it may still be refused.
- A tank with upkeep that tolerates under one measure gets `tank_too_small`, even if it's in range.
- Replanning without `tested_on` takes the readings as today's, whatever day the tank had before. Without `measure_litres`, it goes back to 0.01.
- Tanks that were saved before build-up was counted have none, and no `tested_on`. Those saved before there were measures show 0.01.
- A saved plan keeps its changes and mails, even if it breaks rule 13 or 15.
- A refused request changes nothing, so after a refused replan the old plan and its mails go on.
- A replan's warning gives the new plan's `days_between`, even if its first change is upkeep. A replan that was saved before there were warnings has none.
- A mail that can't be sent on its day is dropped, since a late one could lead to two changes in a day.
- Replanning, or deleting the tank or the account, stops any mail that the relay hasn't yet taken in full. One that it has can still arrive.
- A mail can arrive twice if the server stops as it's sent. Both copies have the same Message-ID.
- Someone else's tank gets 404, as if it didn't exist.
