# Reviews

## 2027-01-07, at c0643c8
Two bugs, both against this rule in NOTES.md: "Doses stop at an index of ±0.2, except for a first one
that can't get into range otherwise." Neither takes the predicted index outside ±0.3.

Figures are pH / alkalinity / hardness / cyanuric acid / solids / °C. To see a case, add a pool, record
the reading and open the plan.

### Bugs
1. **A spa is told to add too much acid, and then another product to undo it.**
   - Input: 900 liters, and 7.8 / 80 / 390 / 0 / 2500 / 27, whose index is +0.308.
   - Right answer: 5 ml of acid. The program itself predicts pH 7.46 and an index of -0.048 for that,
     with nothing off target, so the first dose can get into range without passing -0.2.
   - What it did: 10 ml of acid, to an index of -0.274, and then 5 g of soda ash. That's twice the
     acid, six more hours of waiting, and water that's close to corrosive meanwhile.
   - Also: 1,000 liters of 7.8 / 70 / 290 / 0 / 900 / 35 gets 10 ml (-0.277) where 5 ml gives -0.050,
     and 800 liters of 8.4 / 80 / 400 / 20 / 2500 / 29 gets 15 ml (-0.291) where 10 ml gives -0.050.
     It happened for 82 of 54,000 ordinary warm readings in 600 to 2,500 liters, all at 1,000 or less.
2. **At a pH of 9 or more, baking soda takes water that's in range past -0.2.** It takes unusual water.
   - Input: 20,000 liters, and 9.6 / 40 / 40 / 100 / 3900 / 14, which is balanced at -0.232.
   - Right answer: no dose that lowers the index further, since the water is in range already.
   - What it did: it began with 1,600 g of baking soda, to -0.281.
   - Later steps do it too. In 7,317 liters of 10.24 / 27.3 / 11.1 / 2.8 / 2029 / 17, the second step
     is 575 g of baking soda, from -0.169 to -0.249.

### For the owner to decide
README.md or NOTES.md allows each of these, but each could hurt a user. Pools are of 50,000 liters
unless a case says otherwise. Reading A is 7.9 / 60 / 380 / 30 / 1000 / 27.
- **A dose can be offered twice if the server's clock jumps.** Record A and 300 ml of acid. With the
  clock five hours fast, record A again, and put the clock right. The plan offers the 300 ml again,
  though `wait_until` still shows its wait. This was seen on the simulated clock.
- **A strip's wrong clock can leave a plan for an older reading,** which SPEC.md rules out. A strip
  sent a reading dated four minutes ahead, and then an older one dated two minutes ahead, and the plan
  was for the older. An upload dated three hours ago, as from a slow clock, gets 201 and leaves the
  plan for a two-hour-old reading.
- **Pouring 2% short can lose the plan.** 10,000 liters of 7.1 / 80 / 250 / 60 / 3500 / 15 gets 240 g
  of soda ash, to -0.298, and recording 235 g gives `test_again`. This is the first open question in
  NOTES.md. It came up for 14 of about 6,000 additions.
- **A plan can come back after `test_again`, with no new reading.** 7.2 / 80 / 100 / 0 / 3800 / 17 gets
  930 g of soda ash, 6,000 g and 5,525 g of calcium chloride, and 255 ml of acid. Recording 1,023 g
  gives `test_again`. Record the two calcium steps anyway, each after its wait, and the acid is offered
  again, with nothing to say that the water is now scaling, at about +0.36.
- **A plan goes on while the pH is harsh.** 7.4 / 50 / 180 / 60 / 2600 / 18 gets 600 g of soda ash.
  After 660 g, the pH is 8.22, and the next step leaves it there. This and the last case are the second
  open question.
- **Ordinary water that's far out of range gets no help.** 8.2 / 180 / 400 / 30 / 1000 / 28 gets
  `no_safe_addition`, as did 13% of 6,000 readings drawn evenly from a test kit's usual ranges. That
  follows from SPEC.md's rule on intermediate states, but these pools need a plan most.
- **An upload during a wait ends the plan.** After A and 300 ml of acid, a strip's reading an hour
  later gives `test_again`. So a pool whose strip uploads hourly loses its plan after every step, until
  an upload after the wait brings a new one.
- **A plan doesn't expire.** A reading from a year ago gets its doses, and only `taken_at` shows its age.
- **A pool with no readings hides its wait.** After an addition, its plan is a plain 404.

### Tried, and found right
- About 200,000 readings through the built server, at 1 to 100,000,000 liters, with no panic. For
  18,000, the index and each step were compared with a copy of the chemistry in Python. For 81,000, each
  refusal and each overshoot was compared with every first dose that the limits allow. The only wrong
  refusals were the ones that README.md names, of baking soda above pH 9.
- About 6,000 additions that were exact, up to 10% off, just over that or a second early. The steps
  left and their water matched the copy, and 3,503 plans were the same after a kill.
- Odd numbers, dates, fields and page cursors. Each of a pool's routes but the removal of a person, as
  a stranger, a key, an owner, a technician and someone who was removed.
- Sixteen callers at once, repeats, and a kill amid 4,000 additions, with none lost or doubled. A kill
  just after closing an account that had 900 pools. Two servers on one folder.
- A journal that's cut short. The server refuses to start after a clean stop. After a kill, it goes on
  without the missing writes, and logs that it removed a torn line.

## 2027-01-07, second review, at 4fe8847
Two more bugs, both in the choice of doses. Neither takes the predicted index outside ±0.3. The case
that could do most harm is the first one for the owner to decide. The code hasn't changed since the
review above, so its bugs are still open. Figures and reading A are as there.

### Bugs
1. **A spa that has enough calcium is told to add more, where one scoop of soda ash would do.**
   - Input: 1,200 liters, and 7.5 / 70 / 320 / 0 / 3500 / 18, whose index is -0.324.
   - Right answer: no calcium. NOTES.md says "Calcium is the last resort", and only fresh water takes
     it out. The program itself predicts -0.040 for 5 g of soda ash, with nothing off target.
   - What it did: 125 g of calcium chloride, which takes the hardness from 320 to 391 and the index
     only to -0.238, with twice the wait.
   - Also: 500 liters of 7.3 / 90 / 200 / 80 / 2500 / 38 gets 50 g of calcium chloride and is left with
     `alkalinity_low`, where 5 g of soda ash gives -0.079 and mends that too. It happened for 588 of
     40,000 corrosive readings in 500 to 2,500 liters, all at 1,500 or less.
   - The test "a spa isn't made too hard when less would balance it" expects such a dose. For its
     water, 5 g of soda ash gives -0.064, with nothing off target.
2. **A full-size pool is told to add too much soda ash, and then acid to undo it.**
   - Input: 50,000 liters, and 7.1 / 80 / 200 / 30 / 1000 / 28, whose index is -0.681.
   - Right answer: one step, of about 930 g of soda ash. The program itself predicts pH 7.57 and -0.115
     for that, with nothing off target. No written rule forbids the second step, but it does nothing
     except take back part of the first.
   - What it did: 1,070 g of soda ash, to pH 7.68, and six hours later 140 ml of acid, to pH 7.57 and
     -0.109. That's a second visit and four more hours of waiting, for the same water.
   - Also: 7.2 / 100 / 210 / 80 / 500 / 27 gets 1,125 g and then 235 ml, where 880 g alone gives pH 7.51
     and -0.132. Acid came straight after soda ash for 98 of 40,000 ordinary readings in 50,000 liters.

### For the owner to decide
README.md or NOTES.md allows each of these. Pools are of 50,000 liters.
- **After the server's clock is put right, last week's dose can count toward today's plan, which then
  scales the water.** With the clock 20 days fast, a strip uploads A. Put the clock right, and record
  300 ml of acid. A week later, record A. Both are sent with their true times, but both are saved at
  the upload's. The plan has `steps_done` 1 and begins with 3,025 g of baking soda, to an expected
  +0.200. For the water that was just tested, that gives +0.545. README.md warns only that a fast
  clock can hide an addition. This and the next case were seen on the simulated clock.
- **That same upload can leave a pool with no plan for all 20 days.** After it, record A, its acid, and
  five hours later its baking soda. The reason is `test_again`, and `wait_until` is 20 days ahead.
  Neither a restart nor a new reading clears them before then.
- **Water with nothing wrong can be dosed off target.** 7.3 / 130 / 270 / 50 / 3500 / 30 is balanced and
  has an empty `off_target`. It gets 505 g of soda ash, and ends with `alkalinity_high`, which no plan
  mends. Of 14,350 such readings, 628 ended off target.
- **Nothing limits how far a plan raises alkalinity that's already high.** 6.6 / 220 / 390 / 50 / 1000 /
  28 gets five doses of soda ash, to an alkalinity of 326, and the pH is still only 7.05.
- **A plan can stop short where a safe one exists.** 8.2 / 50 / 220 / 50 / 1200 / 10 gets one small dose,
  and keeps `ph_high` and `alkalinity_low`. At pH 8.19, it gets six steps that mend both.
- **A strip's backlog keeps its newest readings out.** Of 480 hourly readings sent oldest first, 300
  were saved, and the plan was for one that was a week old. A reading taken just now then got 429.
- **One faulty upload takes away a technician's plan.** After A, an upload with solids of 0 gives
  `check_solids`, so a strip that keeps sending those ends every plan.
- **A manager who closes their account deletes other people's records.** The pool's owner gets 404 for
  its readings, with no warning, and a pool can't be handed over first.

### Tried, and found right
- About 300,000 readings through the built server, looking at whole plans and not just first doses.
  Recording each plan's last water as a new reading never led to endless dosing. For 101,000 plans, a
  copy of the chemistry with nothing rounded stayed within 0.006 of the range.
- Upgrading the data of 27c341e after a kill, with its keys and its stored replies. That release then
  refuses to start, and doesn't drop the additions.
- One pool with 288,000 readings and additions from 32 technicians at once, with many tied times. After
  a kill, each was listed once and in order, and the plan took 2 ms. Deleting the pool, with a kill
  partway, took 3 s, and left another pool as it was.
- Table files that are cut short, missing or damaged, and a data folder that's replaced while in use.
  The server refused to start, or gave 500 or 503, and never a short list. A folder behind a link works.
  A full simulated disk gives 507, keeps the plan readable, and uses up no allowance.
- One idempotency key across pools, routes, bodies and people, and repeats after a role or a pool has
  gone. Removing people as an owner and a stranger, revoking another pool's key, and taking a closed
  account's name. Odd names, labels and patches, leap seconds and dates from the year 0.
