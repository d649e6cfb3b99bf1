# Notes

## Open questions about the spec
- **What is the allowed range?** The spec gives no figures. It's -0.3 to +0.3, for every pool.
- **What if the water is out of range already?** The reading isn't a state that the plan makes, but
  the water after the first addition is. So that addition has to bring the index into range, and if
  none can, no plan is offered. Badly unbalanced pools therefore get no doses. A recovery in several
  additions would help them, but would break rule 1, so it's for the owner to allow.
- **May a plan make water too hard?** Only draining undoes that. It does so only if nothing else can
  bring corrosive water into range, and then by the fewest scoops. The other choice is no plan.
- **Which products, limits and waits?** The spec names none. Those in the table below are rules of
  thumb, and should be checked against the labels of the products in use.

## Rules that must always hold
1. Following a plan never leaves my water scaling or corrosive: the index is in range after every
   addition, and at the end.
2. I'm never told to add a negative amount, or more at once than the product's limit for my pool.
3. A dose is rounded down to the product's measuring unit, never up.
4. The index rises whenever pH, alkalinity or calcium rises and the rest of the reading is the same.
5. I'm never offered a plan for a reading that's older than my pool's latest.
6. A plan never balances the index by making the pH harsh to swim in.
7. Only the people and test strips that I've let in can see my pool or add readings to it.
8. The doses are for my pool's own volume, each in its product's unit and followed by its wait.

## Other rules
- The index counts a third of the cyanuric acid as alkalinity that isn't carbonate. Water with no
  carbonate alkalinity, calcium or solids is recorded as corrosive, with no index, and gets a plan
  only if one addition balances it.
- Nothing can be predicted for a reading that contradicts itself, so it's saved but gets no doses.
  That's one whose cyanuric acid and pH account for more alkalinity than was measured, or whose
  solids are under 40% of its hardness plus 60% of its alkalinity.
- A reading may have pH 0 to 14, alkalinity to 1,500, hardness to 5,000, cyanuric acid to 1,000,
  solids to 50,000 and -5 to 60 °C. pH has up to two decimals, solids none and the rest one. Anything
  else is refused, and not rounded.
- The latest reading is the one taken last, or of two that tie, the one that arrived last. An undated
  one is the latest. A time up to five minutes ahead is saved as now, and a later one is refused.
- If the server's clock is set back, a reading may be saved ahead of it, up to the latest one's
  time. While that's over five minutes ahead, one dated within five minutes of now counts as undated.
- A reading can't be edited or deleted, so a mistake is put right by a newer one. A plan doesn't
  expire, and doesn't track which steps have been done. It follows a corrected volume at once.
- The targets are pH 7.2 to 7.8, carbonate alkalinity 70 to 120 and hardness 200 to 400. Low
  alkalinity is raised toward 90 and low hardness toward 275. The pH is adjusted if it's over 0.1 from
  its goal, which is 7.5, or from 7.3 to 7.7 if that offsets cold or hard water.
- The order is alkalinity, pH, calcium, unless the index has more room for another product first.
  Doses stop at an index of ±0.2, except for a first one that can't get into range otherwise.
- A plan has at most 12 additions. It doesn't drain, aerate or add stabilizer. `still_off_target`
  lists what it leaves outside the targets.
- Whoever adds a pool is its only manager, for good. Closing their account deletes their pools,
  one after another, within seconds.
- A member manages at most 1,000 pools. A pool has at most 100,000,000 liters, 100 people and 20 keys.
- A member may record 10,000 readings at once, and then 10,000 a day. A pool's strips may upload 300
  between them, and then one a minute. Refusals and repeats don't count, and a restart resets both.

| Product | Measuring unit | Most at once, per 1,000 liters | Wait afterward |
|-|-|-|-|
| Baking soda | 25 g | 80 g | 6 h |
| Soda ash | 5 g | 24 g | 6 h |
| Muriatic acid, 31.45% | 5 ml | 25 ml | 4 h |
| Calcium chloride flakes (dihydrate) | 25 g | 120 g | 12 h |
