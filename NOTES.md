# Notes

## Open questions about the spec
- **What is the allowed range?** The spec gives no figures. It's -0.3 to +0.3, for every pool.
- **What if the water is out of range already?** The reading isn't a state that the plan makes, but
  the water after the first addition is. So that addition has to bring the index into range, and if
  none can, no plan is offered. Badly unbalanced pools therefore get no doses. A recovery in several
  additions would help them, but would break rule 1, so it's for the owner to allow.

## Rules that must always hold
1. Following a plan never leaves my water scaling or corrosive: the index is in range after every
   addition, and at the end.
2. I'm never told to add a negative amount, or more at once than the product's limit for my pool.
3. A dose is rounded down to the product's measuring unit, never up.
4. The index rises whenever pH, alkalinity or calcium rises and the rest of the reading is the same.
5. I'm never offered a plan for a reading that's older than my pool's latest.
6. A plan never balances the index by making the pH harsh to swim in.
7. Only the people and test strips that I've let in can see my pool or add readings to it.
