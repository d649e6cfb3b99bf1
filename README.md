# Pool dosing planner

This HTTP service tells the people who look after a pool which chemicals to add, how much, and in
what order. Technicians and automated test strips send it readings of the water. Technicians and
owners open the plan for the latest reading, and record what they add.

From each reading it computes the Langelier saturation index, which says whether the water tends to
dissolve calcium or to deposit it. Below -0.3 the water is *corrosive*, and eats away plaster, grout
and metal. Above +0.3 it's *scaling*, and leaves deposits on tiles and in pipes and heaters. In
between it's *balanced*, or in range. A plan works toward targets for the pH, alkalinity and
hardness, in an order that leaves the index in range after every step.

The water after each step is a prediction, so test it again when the plan is done. NOTES.md gives
the targets, the products and the rules for choosing a dose.

## Getting a first plan
Build the server and start it:

    stet build
    tmp/main

It listens on 127.0.0.1:8080 and saves its data in data/. `HOST`, `PORT` and `DATA` change those,
and `HOSTS` lists the names that it answers to.

In another shell, sign up, add a pool and record a reading. This takes curl 7.82 or later, and
Python 3.

    api=127.0.0.1:8080
    field() { python3 -c "import json, sys; print(json.load(sys.stdin)['$1'])"; }
    token=$(curl -s $api/join --json '{"name": "ann", "password": "a long password"}' | field token)
    as_ann() { curl -s -H "Authorization: Bearer $token" "$@"; }

    pool=$(as_ann $api/pools --json '{"name": "Lido", "volume_liters": 50000}' | field id)
    reading='{"ph": 7.9, "total_alkalinity": 60, "calcium_hardness": 380, "cyanuric_acid": 30,
              "dissolved_solids": 1000, "temperature_celsius": 27}'
    as_ann $api/pools/$pool/readings --json "$reading" | field saturation_index

That prints 0.232386, so the water is balanced, but near to scaling. Now open the plan, and print
its steps:

    steps() {
      as_ann $api/pools/$pool/plan | python3 -c 'import json, sys
    line = "{amount} {unit} of {product}, wait {wait_minutes} minutes, index {expected_index}"
    for step in json.load(sys.stdin)["plan"]["steps"]: print(line.format(**step))'
    }
    steps

These come back:

    300 ml of muriatic_acid, wait 240 minutes, index -0.194572
    3025 g of baking_soda, wait 360 minutes, index 0.199841
    200 ml of muriatic_acid, wait 240 minutes, index 0.039207

The water needs alkalinity, but baking soda alone would make it scale, so the plan begins with acid.
Pour in the acid, and record it:

    acid='{"product": "muriatic_acid", "amount": 300}'
    as_ann $api/pools/$pool/additions --json "$acid" | field mixed_at
    steps

That prints the time when the acid will have mixed in, which is four hours ahead, and then the two
steps that are left. **Only recorded additions are known,** so a dose that nobody records is offered
again.

A test strip uploads its readings with a key, which belongs to one pool:

    key=$(as_ann $api/pools/$pool/keys --json '{"label": "Deep end"}' | field key)
    curl -s -H "Authorization: Bearer $key" $api/strip/readings --json "$reading"

This reading is taken while the acid is still mixing, so the pool then has no plan until it's tested
after the wait.

## Readings and plans
A reading is in ppm, with alkalinity and hardness as calcium carbonate. It may have a `taken_at` in
RFC 3339, and is otherwise dated now. People may record readings of any age. The plan is for the
reading that was taken last, and a pool that has none gets 404 `no_readings`. The plan's reply has
these fields:

| Field | What it holds |
|-|-|
| `based_on` | It has the reading's `reading_id`, `taken_at` and `water`, and the pool's `volume_liters`. |
| `saturation_index`, `balance`, `off_target` | These always describe the reading, whatever has been added since. `balance` is `corrosive`, `balanced` or `scaling`, or `unknown` if the reading contradicts itself. |
| `plan.steps` | These are the steps that are left. Each has a `product`, an `amount` and its `unit`, the `wait_minutes` after it, and the `expected_water` and `expected_index`. |
| `plan.steps_done` | This many steps have been recorded. |
| `plan.still_off_target` | It lists what the plan will leave outside the targets. |
| `no_plan_reason` | It's null if there's a plan, even one with no steps. Otherwise `plan` is null. |
| `wait_until` | It's the pool's latest `mixed_at` if that's still ahead, with or without a plan, and otherwise null. Until then, don't add anything or test. |

The reason for having no plan is the first of these that applies:

| `no_plan_reason` | What it means |
|-|-|
| `check_solids` | The solids are 0, or under 40% of the hardness plus 60% of the alkalinity. Are they in ppm? |
| `check_alkalinity` | The cyanuric acid and pH account for more alkalinity than was measured. |
| `test_again` | Something that the reading doesn't show was added, and it didn't follow the plan, or left the rest of it unsafe. Or the reading arrived while an addition was dated in the future. |
| `no_safe_addition` | The reading can be believed, but no safe first addition was found. |

In the first two cases the reading *contradicts itself*. It's still saved, and replaces the last
plan.

## Additions
An addition has a `product` and a whole `amount` in its unit, from 1 to 100,000,000. It's what
really went in, whatever the plan said. Its `added_at` may be of any age, and is now if it's left
out. The reply also has `id`, `unit` and `mixed_at`, which is `added_at` plus the product's wait. A
pool that has no readings shows its wait only in its list of additions.

An addition *counts* if its `mixed_at` is after the latest reading's `taken_at`. Those that count
follow the plan if none was added before the reading, each matches the next step, and each was added
at or after the previous one's `mixed_at`. An addition *matches* if it has the step's product and is
within 10% of its amount, either way. For 3,025 g, that's 2,723 to 3,327. A difference doesn't carry
over to the next step.

Those steps are then done. The rest keep their products, amounts and waits, and their
`expected_water` and `expected_index`, and `still_off_target`, are predicted from the amounts that
really went in.

If the additions don't follow the plan, the reason is `test_again`, until there's a reading taken at
or after every `mixed_at`. Waiting alone doesn't bring the plan back. **Amounts that match can give
`test_again` too,** if the rest of the plan is no longer safe. That's when a step that's left would
leave the index out of range or make the pH harsh, the plan would end out of range, or the water
can't be predicted. If the rest is safe, the plan goes on, even after a done step that left the
index out of range or the pH harsh.

## When a clock is wrong
A reading or an addition that's dated up to five minutes ahead is saved as now, and a later one gets
400 `future_reading` or `future_addition`. A strip's upload that's dated more than 30 days before
the server's time gets 400 `stale_reading`. None of those refusals is saved or uses up an allowance.

Otherwise, late delivery can't be told from **a strip's wrong clock,** which leaves two limits:
- Readings that are dated up to five minutes ahead rank by arrival. So if a strip with a fast clock
  sends two out of order, the plan is for the older one.
- A clock that's slow by 30 days or less is believed, so that strip's readings may never become the
  latest, unless it leaves out `taken_at`.

If **the server's clock** runs fast and is then set back, some saved times are ahead of it. What's
recorded next may then be dated ahead too, up to the latest reading's time, so that it isn't hidden.
An undated reading or addition takes that time. So does a reading that's dated within five minutes
of now, while that time is over five minutes ahead. So does a dated addition that's still mixing, if
it would seem to have mixed in before the latest reading. Everything is then judged by the saved
times, which leaves these limits:
- A reading that was saved while the clock was fast hides backdated ones until its time has passed.
- A fast clock can hide an addition. If it was hours ahead when a reading was saved, an addition
  that was recorded before that reading, or only after it had mixed in, may not count, and its dose
  may be offered again.
- A fast clock can leave a pool without a plan. If a reading arrives while one of its pool's
  additions has an `added_at` over five minutes ahead, nothing says which came first, so that
  reading never gets a plan. The reason is `test_again`, unless it contradicts itself. The pool
  needs a new reading once the date that the clock showed, and any wait after that, has passed.
- That refusal misses a reading that arrives within the five minutes, one that's backdated and
  arrives later, and one that was saved by a release without the refusal. An addition that really
  came before such a reading can still count as its step.

## Routes

| Route | Who | What |
|-|-|-|
| `POST /join`, `POST /login` | anyone | Takes `name` and `password`, and returns a `token` |
| `GET /me`, `POST /logout`, `DELETE /me` | a member | Shows their `id`, signs out, closes the account |
| `POST /pools`, `GET /pools` | a member | Adds a pool, which they then manage, or lists theirs |
| `GET /pools/:id`, `…/readings`, `…/plan` | its people | The pool, its readings from the latest, its plan |
| `POST /pools/:id/readings` | manager, technician | Records a reading |
| `POST`, `GET /pools/:id/additions` | its people | Records an addition, or lists them from the latest |
| `POST /strip/readings` | a pool's key | Records a reading for that pool |
| `PATCH`, `DELETE /pools/:id` | manager | Changes `name` or `volume_liters`, or deletes it all |
| `GET /pools/:id/people` | manager | Lists its people |
| `PUT /pools/:id/people/:member_id` | manager | Gives a member the `role` `technician` or `owner` |
| `DELETE /pools/:id/people/:member_id` | manager, or that member | Takes the role away |
| `POST`, `GET /pools/:id/keys`, `DELETE …/keys/:key_id` | manager | Makes, lists or revokes strips' keys |

Lists of pools, readings and additions take a `limit` from 1 to 200, which is 50 if it's left out,
and the last page's `next` as `from`. A write that's repeated within a day with the same
`idempotency-key` header is saved once. Making a key or closing an account needs `password` if the
session is over ten minutes old.

## What's proved
The proofs are about the water that the program predicts and the times that it saved, so the limits
of a wrong clock still apply. They trust the store, sign-in, the keys and the cache to work as
documented. A rule marked † holds because the program checks its own answer on every call.

These hold of a reading's plan, before any addition counts or is dated in the future:
- Planning always ends and never panics, and the reply has all of the steps, which are at most 12.
- Each step's expected water and index follow from its amount and the water before it. The index is
  in range after each step and at the end.† No step makes the pH harsh, by taking it outside 7.0 to
  8.2 or further outside than it was.†
- A reading that's balanced and on target stays on target after every step.† That's for exact
  amounts, and a dose may land at the very end of a target.
- Every dose is positive, a whole number of measuring units and within the limit for the volume, and
  has its product's unit and wait. Measuring a dose rounds it down, never up.
- A reading that's found to contradict itself is `unknown` and gets no plan, and too few solids are
  always found. Any other has the `balance` that its index gives, and balanced water always gets a
  plan, which may have no steps. If there's no plan, the reason is the first that applies.
- If a reading has an index, raising its pH, alkalinity or calcium gives a higher one.

These hold of additions:
- A reading never gets a plan if an addition was found to be over five minutes ahead when it
  arrived, and no reading is refused for an addition that wasn't.
- For any other reading, if additions count, there's a plan exactly when they follow it and the rest
  is safe, as described under Additions. It looks at up to 13 of them, which is too many to follow
  any plan.
- The steps that are left keep their doses, and their water follows from the recorded amounts. They
  leave the index in range and don't make the pH harsh,† though a step that's done may have. Exact
  amounts, each after its wait, leave the rest of the plan as it was.
- Once a pool has a reading, `wait_until` is as described above, whatever readings or volumes
  follow.

These hold of what's saved, and of who may use it:
- The plan is for the pool's own volume, and the reading with the latest saved time when it's
  opened.
- Readings and additions are saved with the figures that were sent. A time is refused only as the
  section on clocks says, and is kept unless it's ahead or a saved reading is dated in the future.
- A new reading that's undated, or dated no earlier than a saved one, is never saved with an earlier
  time. An addition that's recorded while it's still mixing is never hidden by a reading that's
  already saved.
- A member gets access to a pool exactly when their role allows the action that's asked for. If they
  have no role in a pool, nothing that's added to it or changed in it alters what the plan's route
  looks up for them, or how it refuses them.
- Only a pool's manager can change it or give out its roles, and it never gets another manager. Only
  its manager, technicians and strips can add a reading, and only its people can record an addition.
  A strip can't add a reading that's over 30 days old. Readings and additions are never changed or
  removed while their pool lasts. These hold for every route and job, and are also checked on every
  change.

## What's only tested
- The chemistry is only tested, against the handbook formula, the trade's rules of thumb and a
  separate model. Every proof about a plan takes it as given, and nothing has been compared with a
  real pool. In that model, with nothing rounded, a plan keeps the index within 0.02 of the range,
  and so do the steps that are offered after amounts that were 10% off. The model also finds the
  same readings to have too little alkalinity, to within 0.01 mmol of carbon a liter.
- The choice of doses is only tested, so a dose may be more than the water needs. The tests cover
  which figures are called off target, that plans reach the targets, and the rules in NOTES.md on
  calcium, overshooting and acid after soda ash. They check that a plan is withheld only when no
  first addition is safe, apart from baking soda for scaling water above pH 9, which the planner
  doesn't try.
- It's only tested that an undated reading is dated now, that the later of two tied readings wins,
  and that every addition that's ahead of the clock is found. The proofs take additions in the order
  that they mix in, and it's only tested that the order in which they were added gives the same
  answer.
- It's only tested that each route asks for the right action, that only the manager makes or revokes
  a key, that a key can only upload, and that the other routes tell a stranger nothing. Whether a
  stranger could learn something from how long a reply takes isn't tested.
- The fields of requests and replies are only tested, and so are a pool's saved volume, the order of
  lists, repeated writes, surviving a crash and clearing a deleted pool. So is that the cache
  answers the question that it was asked, and that a reading has the same `balance` in every reply.
- The limits on pools, people, keys, uploads, readings and additions are checked at run time, and
  tested.
