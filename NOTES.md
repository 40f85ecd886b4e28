# Notes

## Open questions about the spec
- **What if the tank is already softer than the target minimum?** The spec says that a plan never predicts hardness below it, so the first change has to lift it all the way. If one tolerated change can't, there's no plan, and the keeper is told why. A gradual climb might serve them better, but would break the rule as it's written.
- **What if the targets can't be reached?** There's no plan, and the keeper is told why. The service doesn't offer one that only gets part of the way.
- **Should nitrate build up between changes?** The spec gives no rate, and defines a prediction as a plain mix, so it doesn't here. A real tank will read higher, and its keeper should test again and replan.
- **Should a new plan be allowed to start on a day that already had a change?** It may, since the service doesn't know which changes were made. So a keeper who changes water, replans from today and follows the new mail makes two changes in a day, which together can exceed the tolerated fraction. The spec limits only a single change. The alternative is to refuse that `first_day`, which would also stop a keeper from correcting a typo that morning.
- **May nitrate rise on the way?** The spec only limits hardness during a plan. Lifting a soft tank with tap water that's high in nitrate can take it above both its first reading and its range for some changes. The planner could prefer the lift with the least nitrate, but that would often leave hardness right at its minimum.

## Rules that must always hold
1. No single change replaces more of my tank than my livestock tolerates.
2. In each change, the tap and purified litres add up to the litres changed, and neither is negative.
3. The readings predicted after a change are the volume-weighted mix of the water left in the tank and the new water.
4. My plan never predicts hardness below my target minimum.
5. A plan that I'm given ends with nitrate and hardness in my target ranges.
6. I get a mail on each change day, and never one for a day that has passed or a plan that I've replaced or deleted.
7. Nobody else can see or change my tanks.

## Other rules that a keeper would notice
- The tolerated litres are rounded down to a hundredth.
- Predictions are shown to the nearest hundredth, and that's what is held against the targets and the hardness minimum. Each is worked out from the unrounded one before it.
- A tank that starts too soft is lifted into its hardness range, and not past it. No plan goes above the hardness maximum, or the first reading if that's higher, by more than rounding the litres can cause.
- A tank that's already in range gets a plan with no changes. Both ends of a range count as inside it.
- A refused request changes nothing, so after a refused replan the old plan and its mails go on.
- The service doesn't know which changes were really made. A new plan that starts today is mailed even if the old one had a change today.
- A mail that can't be sent on its day is dropped, since a late one could lead to two changes in a day.
- Replanning, or deleting the tank or the account, stops any mail that the relay hasn't yet taken in full. One that it has can still arrive.
- A mail can arrive twice if the server stops as it's sent. Both copies have the same Message-ID.
- Someone else's tank gets 404, as if it didn't exist.
