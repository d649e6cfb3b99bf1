# Notes
README.md has the rules on times, on matching an addition to its step, and on readings that contradict
themselves.

## Rules that must always hold
1. Following a plan never leaves my water scaling or corrosive: the index is in range after every
   step that's offered, and at the end. The range is -0.3 to +0.3, for every pool.
2. I'm never told to add a negative amount, or more at once than the product's limit for my pool.
3. A dose is rounded down to the product's measuring unit, never up. Choosing the fewest whole scoops
   that reach the range isn't rounding up.
4. The index rises whenever pH, alkalinity or calcium rises and the rest of the reading is the same.
5. I'm never offered a plan for a reading that's older than my pool's latest.
6. A plan never balances the index by making the pH harsh to swim in. This is about the steps that
   are offered, and not those that are done.
7. Only the people and test strips that I've let in can see my pool or add readings to it, and only
   its people can record additions.
8. The doses are for my pool's own volume, each in its product's unit and followed by its wait.
9. A reading that contradicts itself is never called balanced, corrosive or scaling, and never gets a
   plan.
10. Whenever there's no plan for my latest reading, I'm told the true reason. Water that's called
    balanced lacks a plan only for `test_again`.
11. A strip's upload that's dated more than 30 days before the server's time is refused, so that I
    find out about its clock.
12. I'm never offered a dose that ignores a recorded addition. Each one either had mixed in when the
    reading was taken, or is a step of this plan that's done, and so has that step's product and is
    within 10% of its amount. A step that's done is never offered again, and nor is a top-up for it.
13. No reading, restart or change of volume ever hides or shortens a wait that's still running.
14. The water that a plan tells me to expect follows from what really went in.
15. A reading never gets a plan if it arrived while one of my pool's additions was dated over five
    minutes ahead of the server's clock.
16. A plan never puts water off target that was balanced and on target when I tested it. That holds
    after every step, if it's followed exactly. Such water gets a smaller dose, or none. This is about
    the water as it was tested, so a plan for other water may be on target partway and end off it.

## Other rules

### Choosing doses
- The targets are pH 7.2 to 7.8, carbonate alkalinity 70 to 120 and hardness 200 to 400. Low
  alkalinity is raised toward 90 and low hardness toward 275. The pH is adjusted if it's over 0.1 from
  its goal, which is 7.5, or from 7.3 to 7.7 if that offsets cold or hard water.
- The order is alkalinity, pH, calcium, unless the index has more room for another product first.
- The range applies to the predicted water, as it's sent, once a dose has mixed in. Water that's out
  of range has to be brought in by the first addition, which may land at its very end. If no single
  one does that, it gets no doses.
- Doses stop at an index of ±0.2. A first dose overshoots that only if no smaller dose of its product
  gets into range. At pH 9 or more, baking soda may still take the index past -0.2, within range.
- Calcium is the last resort. A reading whose hardness is 200 or more gets it only if it's corrosive,
  and no single safe addition of another product brings it into range. That holds even if the other
  product leaves more off target. A plan makes water too hard only if nothing else can bring corrosive
  water into range, and then by the fewest whole scoops.
- Acid never comes straight after soda ash if less soda ash alone would be safe, and would leave nothing
  off target that the two together don't. The plan then has the smaller dose, for about the same pH.
- A plan doesn't drain, aerate or add stabilizer.

| Product | Measuring unit | Most at once, per 1,000 liters | Wait afterward |
|-|-|-|-|
| Baking soda | 25 g | 80 g | 6 h |
| Soda ash | 5 g | 24 g | 6 h |
| Muriatic acid, 31.45% | 5 ml | 25 ml | 4 h |
| Calcium chloride flakes (dihydrate) | 25 g | 120 g | 12 h |

### Readings and additions
- A reading may have pH 0 to 14, alkalinity to 1,500, hardness to 5,000, cyanuric acid to 1,000,
  solids to 50,000 and -5 to 60 °C. pH has up to two decimals, solids none and the rest one. Anything
  else is refused, and not rounded.
- The index counts a third of the cyanuric acid as alkalinity that isn't carbonate. Water with no
  carbonate alkalinity, calcium or solids has no index, and is corrosive unless it contradicts itself.
- Readings are ordered by `taken_at` and additions by `added_at`, and then by arrival.
- A mistake in a reading is put right by a newer one, and a mistake in an addition by a reading that's
  taken at or after its `mixed_at`.
- A plan doesn't expire. It follows a corrected volume at once, and additions are then held to the new
  amounts. The same goes for a plan that a new release changes.
- The water that additions leave can't be predicted if it's past what a reading may have, or if it
  contradicts itself with more still to add.

### People and limits
- Whoever adds a pool is its only manager, for good. Closing their account deletes their pools,
  one after another, within seconds.
- A manager who has a member's id can give them a role without asking.
- A member manages at most 1,000 pools. A pool has a name of at most 200 characters, and at most
  100,000,000 liters, 100 people and 20 keys. It keeps any number of readings and additions.
- A member may record 10,000 readings and additions in all at once, and then 10,000 a day. A pool's
  strips may upload 300 readings between them, and then one a minute. Refusals and repeats don't
  count, and a restart resets both.
