# Reviews

## 2027-01-07, at c0643c8
Two bugs, both against this rule in NOTES.md: "Doses stop at an index of ±0.2, except for a first one
that can't get into range otherwise." Neither takes the predicted index outside ±0.3.

Figures are pH / alkalinity / hardness / cyanuric acid / solids / °C. To see a case, add a pool, record
the reading and open the plan.

### Bugs
1. **A spa is told to add too much acid, and then another product to undo it.**
   - Input: 900 liters, and 7.8 / 80 / 390 / 0 / 2500 / 27, whose index is +0.308.
   - Right answer: 5 ml of acid. The program itself predicts pH 7.46 and an index of -0.048 for that,
     with nothing off target, so the first dose can get into range without passing -0.2.
   - What it did: 10 ml of acid, to an index of -0.274, and then 5 g of soda ash. That's twice the
     acid, six more hours of waiting, and water that's close to corrosive meanwhile.
   - Also: 1,000 liters of 7.8 / 70 / 290 / 0 / 900 / 35 gets 10 ml (-0.277) where 5 ml gives -0.050,
     and 800 liters of 8.4 / 80 / 400 / 20 / 2500 / 29 gets 15 ml (-0.291) where 10 ml gives -0.050.
     It happened for 82 of 54,000 ordinary warm readings in 600 to 2,500 liters, all at 1,000 or less.
2. **At a pH of 9 or more, baking soda takes water that's in range past -0.2.** It takes unusual water.
   - Input: 20,000 liters, and 9.6 / 40 / 40 / 100 / 3900 / 14, which is balanced at -0.232.
   - Right answer: no dose that lowers the index further, since the water is in range already.
   - What it did: it began with 1,600 g of baking soda, to -0.281.
   - Later steps do it too. In 7,317 liters of 10.24 / 27.3 / 11.1 / 2.8 / 2029 / 17, the second step
     is 575 g of baking soda, from -0.169 to -0.249.

### For the owner to decide
README.md or NOTES.md allows each of these, but each could hurt a user. Pools are of 50,000 liters
unless a case says otherwise. Reading A is 7.9 / 60 / 380 / 30 / 1000 / 27.
- **A dose can be offered twice if the server's clock jumps.** Record A and 300 ml of acid. With the
  clock five hours fast, record A again, and put the clock right. The plan offers the 300 ml again,
  though `wait_until` still shows its wait. This was seen on the simulated clock.
- **A strip's wrong clock can leave a plan for an older reading,** which SPEC.md rules out. A strip
  sent a reading dated four minutes ahead, and then an older one dated two minutes ahead, and the plan
  was for the older. An upload dated three hours ago, as from a slow clock, gets 201 and leaves the
  plan for a two-hour-old reading.
- **Pouring 2% short can lose the plan.** 10,000 liters of 7.1 / 80 / 250 / 60 / 3500 / 15 gets 240 g
  of soda ash, to -0.298, and recording 235 g gives `test_again`. This is the first open question in
  NOTES.md. It came up for 14 of about 6,000 additions.
- **A plan can come back after `test_again`, with no new reading.** 7.2 / 80 / 100 / 0 / 3800 / 17 gets
  930 g of soda ash, 6,000 g and 5,525 g of calcium chloride, and 255 ml of acid. Recording 1,023 g
  gives `test_again`. Record the two calcium steps anyway, each after its wait, and the acid is offered
  again, with nothing to say that the water is now scaling, at about +0.36.
- **A plan goes on while the pH is harsh.** 7.4 / 50 / 180 / 60 / 2600 / 18 gets 600 g of soda ash.
  After 660 g, the pH is 8.22, and the next step leaves it there. This and the last case are the second
  open question.
- **Ordinary water that's far out of range gets no help.** 8.2 / 180 / 400 / 30 / 1000 / 28 gets
  `no_safe_addition`, as did 13% of 6,000 readings drawn evenly from a test kit's usual ranges. That
  follows from SPEC.md's rule on intermediate states, but these pools need a plan most.
- **An upload during a wait ends the plan.** After A and 300 ml of acid, a strip's reading an hour
  later gives `test_again`. So a pool whose strip uploads hourly loses its plan after every step, until
  an upload after the wait brings a new one.
- **A plan doesn't expire.** A reading from a year ago gets its doses, and only `taken_at` shows its age.
- **A pool with no readings hides its wait.** After an addition, its plan is a plain 404.

### Tried, and found right
- About 200,000 readings through the built server, at 1 to 100,000,000 liters, with no panic. For
  18,000, the index and each step were compared with a copy of the chemistry in Python. For 81,000, each
  refusal and each overshoot was compared with every first dose that the limits allow. The only wrong
  refusals were the ones that README.md names, of baking soda above pH 9.
- About 6,000 additions that were exact, up to 10% off, just over that or a second early. The steps
  left and their water matched the copy, and 3,503 plans were the same after a kill.
- Odd numbers, dates, fields and page cursors. Each of a pool's routes but the removal of a person, as
  a stranger, a key, an owner, a technician and someone who was removed.
- Sixteen callers at once, repeats, and a kill amid 4,000 additions, with none lost or doubled. A kill
  just after closing an account that had 900 pools. Two servers on one folder.
- A journal that's cut short. The server refuses to start after a clean stop. After a kill, it goes on
  without the missing writes, and logs that it removed a torn line.
