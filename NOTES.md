# Notes

## Rules that must always hold
1. Following a plan never leaves my water scaling or corrosive: the index is in range after every
   step that's offered, and at the end. The range is -0.3 to +0.3, for every pool.
2. I'm never told to add a negative amount, or more at once than the product's limit for my pool.
3. A dose is rounded down to the product's measuring unit, never up. Choosing the fewest whole scoops
   that reach the range isn't rounding up.
4. The index rises whenever pH, alkalinity or calcium rises and the rest of the reading is the same.
5. I'm never offered a plan for a reading that's older than my pool's latest.
6. A plan never balances the index by making the pH harsh to swim in. This is about the steps that
   are offered, and not those that are done.
7. Only the people and test strips that I've let in can see my pool or add readings to it, and only
   its people can record additions.
8. The doses are for my pool's own volume, each in its product's unit and followed by its wait.
9. A reading that contradicts itself is never called balanced, corrosive or scaling, and never gets a
   plan.
10. Whenever there's no plan for my latest reading, I'm told the true reason. Water that's called
    balanced lacks a plan only for `test_again`.
11. A strip's upload that's dated more than 30 days before the server's time is refused, so that I
    find out about its clock. People may record readings of any age.
12. I'm never offered a dose that ignores a recorded addition. Each one either had mixed in when the
    reading was taken, or is a step of this plan that's done and isn't offered again.
13. No reading, restart or change of volume ever hides or shortens a wait that's still running.
14. An addition that's more than 10% from its step, or of another product, never counts as that step.
15. A step that's done is never offered again, and nor is a top-up for it.
16. The water that a plan tells me to expect follows from what really went in.
17. A reading never gets a plan if it arrived while one of my pool's additions was dated over five
    minutes ahead of the server's clock.
18. A plan never puts water off target that was balanced and on target when I tested it. That holds
    after every step, if it's followed exactly. Such water gets a smaller dose, or none. This is about
    the water as it was tested, so a plan for other water may be on target partway and end off it.

## Other rules
- The range applies to the predicted water, as it's sent, once a dose has mixed in. A first dose may
  land at its very end.
- Water that's out of range has to be brought in by the first addition. If no single one does that,
  it gets no doses.
- Calcium is the last resort. A reading whose hardness is 200 or more gets it only if it's corrosive,
  and no single safe addition of another product brings it into range. That holds even if the other
  product leaves more off target. A plan makes water too hard only if nothing else can bring corrosive
  water into range, and then by the fewest whole scoops.
- The index counts a third of the cyanuric acid as alkalinity that isn't carbonate. Water with no
  carbonate alkalinity, calcium or solids has no index, and is corrosive unless it contradicts itself.
- A reading contradicts itself if its solids are 0, or under 40% of its hardness plus 60% of its
  alkalinity, or if its cyanuric acid and pH account for more alkalinity than was measured. It's saved
  and replaces the last plan. Its `balance` is `unknown`, however long ago it was saved, and its
  `plan` is null. Its `saturation_index` and `off_target` are worked out as usual.
- A reading may have pH 0 to 14, alkalinity to 1,500, hardness to 5,000, cyanuric acid to 1,000,
  solids to 50,000 and -5 to 60 °C. pH has up to two decimals, solids none and the rest one. Anything
  else is refused, and not rounded.
- The latest reading is the one taken last, or of two that tie, the one that arrived last. An undated
  one is the latest. A time up to five minutes ahead is saved as now, and a later one is refused.
- If the server's clock is set back, a reading may be saved ahead of it, up to the latest one's
  time. While that's over five minutes ahead, one dated within five minutes of now counts as undated.
  A reading that was saved while the clock was ahead hides backdated ones until its time has passed.
- A reading can't be edited or deleted, so a mistake is put right by a newer one. A plan doesn't
  expire. It follows a corrected volume at once, and additions are then held to the new amounts. The
  same goes for a plan that a new release changes.
- An addition can't be edited or deleted either. A mistake is put right by a reading that's taken at
  or after its `mixed_at`. Additions are ordered by `added_at`, and then by arrival.
- An undated addition is made now, and never before the latest reading. If the server's clock is set
  back, a dated one that's still mixing may seem to have mixed in before the latest reading. For rule
  12, it then counts as undated. Apart from that and rule 17, additions are judged by the saved
  times, even those of a server's clock that ran fast. Rule 17 isn't applied to readings that an
  earlier release saved.
- An addition within 10% of its step's amount, either way, is that step. The margin isn't rounded up,
  and differences don't carry over. If the water that those amounts leave is past what a reading may
  have, or contradicts itself with more still to add, it can't be predicted, and gets `test_again`.
- Amounts that match their steps give `test_again` if the rest of the plan is no longer safe. Rules 1
  and 6 outrank the 10%, and the steps that are left never get new amounts.
- A plan goes on after a done step that left the index out of range or the pH harsh, if the rest is
  safe.
- The targets are pH 7.2 to 7.8, carbonate alkalinity 70 to 120 and hardness 200 to 400. Low
  alkalinity is raised toward 90 and low hardness toward 275. The pH is adjusted if it's over 0.1 from
  its goal, which is 7.5, or from 7.3 to 7.7 if that offsets cold or hard water.
- The order is alkalinity, pH, calcium, unless the index has more room for another product first.
- Doses stop at an index of ±0.2. A first dose overshoots that only if no smaller dose of its product
  gets into range. At pH 9 or more, baking soda may still take the index past -0.2, within range.
- Acid never comes straight after soda ash if less soda ash alone would be safe, and would leave nothing
  off target that the two together don't. The plan then has the smaller dose, for about the same pH.
- A plan has at most 12 additions. It doesn't drain, aerate or add stabilizer. `still_off_target`
  lists what it leaves outside the targets.
- Anyone may sign up, and readings and additions are kept for as long as their pool, however many
  there are.
- A manager who has a member's id can give them a role without asking.
- Whoever adds a pool is its only manager, for good. Closing their account deletes their pools,
  one after another, within seconds.
- A member manages at most 1,000 pools. A pool has at most 100,000,000 liters, 100 people and 20 keys.
- A member may record 10,000 readings and additions in all at once, and then 10,000 a day. A pool's
  strips may upload 300 readings between them, and then one a minute. Refusals and repeats don't
  count, and a restart resets both.

| Product | Measuring unit | Most at once, per 1,000 liters | Wait afterward |
|-|-|-|-|
| Baking soda | 25 g | 80 g | 6 h |
| Soda ash | 5 g | 24 g | 6 h |
| Muriatic acid, 31.45% | 5 ml | 25 ml | 4 h |
| Calcium chloride flakes (dihydrate) | 25 g | 120 g | 12 h |
