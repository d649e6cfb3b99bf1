# Pool dosing planner

An HTTP service that computes the Langelier saturation index from a pool's readings, and plans
chemical additions in an order that keeps it between -0.3 and +0.3. Technicians and automated test
strips send the readings, and technicians and owners open the current plan and record what they add.

The water after each addition is a prediction, so test again when the plan is done. NOTES.md has the
rules, the products and the targets.

## Running it

    stet build
    tmp/main

It listens on 127.0.0.1:8080 and saves its data in data/. `HOST`, `PORT` and `DATA` change those, and
`HOSTS` lists the names that it answers to. In another shell:

    api=127.0.0.1:8080
    field() { python3 -c "import json, sys; print(json.load(sys.stdin)['$1'])"; }
    token=$(curl -s $api/join --json '{"name": "ann", "password": "a long password"}' | field token)
    as_ann() { curl -s -H "Authorization: Bearer $token" "$@"; }

    pool=$(as_ann $api/pools --json '{"name": "Lido", "volume_liters": 50000}' | field id)
    reading='{"ph": 7.9, "total_alkalinity": 60, "calcium_hardness": 380, "cyanuric_acid": 30,
              "dissolved_solids": 1000, "temperature_celsius": 27}'
    as_ann $api/pools/$pool/readings --json "$reading"
    as_ann $api/pools/$pool/plan

    key=$(as_ann $api/pools/$pool/keys --json '{"label": "Deep end"}' | field key)
    curl -s -H "Authorization: Bearer $key" $api/strip/readings --json "$reading"

This water needs alkalinity, but baking soda alone would make it scale, so the plan begins with acid.
Each of `plan.steps` has a `product`, an `amount` and its `unit`, the `wait_minutes` after it, and the
`expected_water` and `expected_index`. Record each step as it goes in:

    as_ann $api/pools/$pool/additions --json '{"product": "muriatic_acid", "amount": 300}'
    as_ann $api/pools/$pool/plan

Now `plan.steps` has the two that are left, `plan.steps_done` is 1, and `wait_until` is four hours
ahead. **Only recorded additions are known,** so a dose that nobody records is offered again.

The reading's `balance` is `corrosive`, `balanced` or `scaling`, or `unknown` if it contradicts
itself. `no_plan_reason` is null if there's a plan, even one with no steps. Otherwise `plan` is
null, and the reason is the first of these that applies:

| `no_plan_reason` | Means |
|-|-|
| `check_solids` | The solids are 0, or too few for the hardness and alkalinity. Are they in ppm? |
| `check_alkalinity` | The cyanuric acid and pH account for more alkalinity than was measured |
| `test_again` | Something that the reading doesn't show was added, and it didn't follow the plan, or left the rest of it unsafe. Or the reading arrived while an addition was dated in the future |
| `no_safe_addition` | The reading can be believed, but no safe first addition was found |

## Additions
An addition has a `product` and a whole `amount` in its unit, from 1 to 100,000,000. It's what really
went in, whatever the plan said. `added_at` is optional and may be of any age. Up to five minutes ahead
is saved as now, and later gets 400 `future_addition`. The reply also has `id`, `unit` and `mixed_at`,
which is `added_at` plus the product's wait.

An addition *counts* if its `mixed_at` is after the latest reading's `taken_at`. Those that count
follow the plan if none was added before the reading, each matches the next step, and each was added
at or after the previous one's `mixed_at`. An addition *matches* if it has the step's product and is
within 10% of its amount, either way. For 3,025 g, that's 2,723 to 3,327. Those steps are then done.
The rest keep their products, amounts and waits, and their `expected_water` and `expected_index`, and
`still_off_target`, are predicted from the amounts that really went in.

If they don't follow the plan, the reason is `test_again`, until there's a reading taken at or after
every `mixed_at`. Waiting alone doesn't bring the plan back. **Amounts that match can give
`test_again` too,** if the rest of the plan is no longer safe: a step that's left would leave the index
out of range or make the pH harsh, the plan would end out of range, or the water can't be predicted.
`balance`, `saturation_index` and `off_target` always describe the reading.

Additions are judged by the saved times, so **a server's clock that ran fast can hide an addition.**
If it was hours ahead when a reading was saved, an addition that was recorded before that reading, or
only after it had mixed in, may not count, and its dose may be offered again.

If a reading arrives while one of its pool's additions has an `added_at` over five minutes ahead of the
server's clock, nothing says which came first, so that reading never gets a plan. The reason is
`test_again`, unless it contradicts itself. So **a fast clock can leave a pool without a plan** until
the date that it showed, and any wait after that, has passed. It then takes a new reading. One that
arrives within the five minutes, or that's backdated and arrives later, is judged by the saved times,
so an addition that really came before it can still count as its step.

`wait_until` is the pool's latest `mixed_at` if that's still ahead, with or without a plan, and
otherwise null. Until then, don't add anything or test. A pool with no readings gets 404
`no_readings` for its plan, so its wait shows only in its list of additions.

## Routes

| Route | Who | What |
|-|-|-|
| `POST /join`, `POST /login` | anyone | Takes `name` and `password`, and returns a `token` |
| `GET /me`, `POST /logout`, `DELETE /me` | a member | Shows their `id`, signs out, closes the account |
| `POST /pools`, `GET /pools` | a member | Adds a pool, which they then manage, or lists theirs |
| `GET /pools/:id`, `…/readings`, `…/plan` | its people | The pool, its readings from the latest, its plan |
| `POST /pools/:id/readings` | manager, technician | Records a reading |
| `POST`, `GET /pools/:id/additions` | its people | Records an addition, or lists them from the latest |
| `POST /strip/readings` | a pool's key | Records a reading for that pool |
| `PATCH`, `DELETE /pools/:id` | manager | Changes `name` or `volume_liters`, or deletes it all |
| `GET /pools/:id/people` | manager | Lists its people |
| `PUT /pools/:id/people/:member_id` | manager | Gives a member the `role` `technician` or `owner` |
| `DELETE /pools/:id/people/:member_id` | manager, or that member | Takes the role away |
| `POST`, `GET /pools/:id/keys`, `DELETE …/keys/:key_id` | manager | Makes, lists or revokes strips' keys |

A reading is in ppm, with alkalinity and hardness as calcium carbonate, and may have `taken_at` in
RFC 3339. Lists of pools, readings and additions take `limit`, and the last page's `next` as `from`.
A write that's repeated within a day with the same `idempotency-key` header is saved once. Making a
key or closing an account needs `password` if the session is over ten minutes old.

A strip's upload that's dated more than 30 days before the server's time gets 400 `stale_reading`. It
isn't saved, and doesn't use up the pool's allowance. People may record readings of any age.

Otherwise late delivery can't be told from a wrong clock, which leaves two limits:
- Readings that are dated up to five minutes ahead rank by arrival. So if a strip with a fast clock
  sends two out of order, the plan is for the older one.
- A clock that's slow by 30 days or less is believed, so that strip's readings may never become the
  latest, unless it leaves out `taken_at`.

## What's proved
These rules are about the water that the program predicts, and the times that it saved. The chemistry
is only tested, and so is which figures are called off target. A wrong clock can still hide a reading
or an addition, as described above.

Of a reading's plan, before any addition counts or is dated in the future:
- Each amount, added to the water that the step before it left, gives that step's expected water. No
  step is left out of the reply, and there are at most 12.
- The predicted index is in range once each addition has mixed in, and at the end. No addition takes
  the predicted pH outside 7.0 to 8.2, or further outside than it was. Both hold because each step is
  checked as it's added to a plan, on every call.
- If the reading is balanced and has nothing off target, nothing is off target after any step, or at
  the end. That too is checked as each step is added. It's for exact amounts, and a dose may land at
  the very end of a target.
- A reading that's found to contradict itself is `unknown`, and gets no plan. Any other has the
  `balance` that its index gives. Too few solids are always found, by the rule in NOTES.md. Finding too
  little alkalinity is only tested.
- Water that's called balanced always gets a plan, though it may have no steps. Planning always ends,
  and never panics.
- There's a plan or a `no_plan_reason`, never both, and the reason is the first that applies.
  `no_safe_addition` is given only for believable water that's out of range, when the planner found
  nothing. That it doesn't miss a safe addition is only tested.
- Every dose is positive, a whole number of measuring units, and within the limit for the volume. Its
  unit and its wait are its product's, as in the table in NOTES.md. Measuring a dose rounds it down,
  never up. Choosing how much to measure is only tested, so a dose may be more than the water needs.
- `saturation_index` is the reading's, and each `expected_index` is its step's expected water's.
- If a reading has an index, raising its pH, alkalinity or calcium gives a higher one.

Of additions:
- If an addition was found to be dated over five minutes ahead when a reading arrived, that reading
  never gets a plan, and the reason is `test_again` unless it contradicts itself. No reading is refused
  for an addition that wasn't. Finding every such addition is only tested.
- For any other reading, if any additions count, there's a plan exactly when they follow it, as
  described under Additions, and the rest of it is still safe. Otherwise the reason is `test_again`,
  unless the reading contradicts itself.
- The plan then has just the steps that are left, with the same products, amounts and waits, and
  `steps_done` is the number of additions. What's said of the reading itself doesn't change.
- The water to expect after each step that's left, its index and `still_off_target` are predicted from
  the recorded amounts. The index is in range after each of those steps and at the end, and none of
  them makes the pH harsh. Both hold because they're checked on every call. A step that's already done
  may have left the water outside those bounds.
- Additions of exactly the planned amounts, each after its wait, leave the rest of the plan as it was.
- The plan takes account of every addition that counts, and no other. It looks at no more than 13,
  which is already too many to follow a plan. They're taken in the order that they mix in. That the
  order in which they were added gives the same answer is only tested.
- Once a pool has a reading, `wait_until` is its latest `mixed_at` if that's ahead of the server's
  clock, and otherwise null. No new reading or volume changes it.
- An addition is saved with the product and amount that were sent, to mix in after the product's wait.
  Its time is refused only if it's over five minutes ahead. It's dated at the time that was sent or now,
  whichever is earlier, unless a reading is dated in the future.
- An undated addition is never dated before a saved reading. An addition that's recorded while it's
  still mixing is never hidden by a reading that's already saved.

Of the reading and the volume that a plan is for:
- The plan is for the pool's own saved volume, and for the reading with the latest saved time when
  the plan is opened.
- A reading is saved with the water that was sent. It keeps the time that was sent too, unless that's
  slightly ahead, or it was just taken and an earlier reading is dated far in the future. It's dated
  in the future only to follow a reading that already is. That an undated one is dated now isn't proved.
- An undated reading is never dated before one that's already saved. Nor is a reading that's sent with
  a time at or after the saved one's. That holds even if the server's clock has been set back.
- A reading's time is refused only if it's over five minutes ahead, or is a strip's and over 30 days
  old. No route or job lets a strip add one that old, which is also checked on every change.

Of access:
- A member gets access to a pool exactly when their role there allows the action that's asked for.
  Every role may look and record an addition, an owner may do nothing else, and only the manager may
  manage.
- If someone has no role in a pool, nothing that's added to it or changed in it alters what the plan's
  route looks up for them, or how it refuses them. That the other routes tell them nothing is only
  tested.
- Only a pool's manager can change it or give out its roles. Only its manager, technicians and strips
  can add a reading, and only its people can record an addition. A strip's key is checked on every
  upload, but that only the manager can make or revoke a key is only tested.
- A pool never gets another manager, and its readings and additions are never changed or removed while
  it lasts. Pools are deleted one at a time, and their roles go with them.

Those last two hold for every route and job, and are also checked at run time, on every change.

The proofs stop at the libraries: they trust the store, sign-in, the keys and the cache to work as
documented. The cache's questions and answers are proved to survive being written as JSON.

## What's only tested
- That the index matches the handbook formula, and that the predictions match the trade's rules of
  thumb and a separate model of the chemistry. Every proof about a plan takes both as given, and
  nothing has been compared with a real pool. In that model, with nothing rounded, following a whole
  plan keeps the index within 0.02 of the range, and so do the steps that are offered after amounts
  that were 10% off.
- That the readings found to have too little alkalinity are those that the separate model finds, to
  within 0.01 mmol of carbon a liter. That a reading has the same `balance` when it's recorded,
  repeated and listed as in its plan.
- That water with enough calcium gets more only when no other product would balance it, and that a
  dose overshoots past ±0.2, or acid follows soda ash, only as NOTES.md allows.
- That plans reach the targets, and that water is made too hard only when nothing less would balance
  it. That a believable reading's plan is withheld only when no first addition is safe, apart from
  baking soda for scaling water above pH 9, which the planner doesn't try.
- That the cache returns the answer to the question that it was asked, even while another reading
  arrives, and that of two readings with the same time, the later to arrive has the later id.
- That requests and replies have the fields described above, and that a pool's volume is saved as it
  was sent.
- That each route asks for the right action, and that a key can only upload. Whether a stranger could
  learn something from how long a reply takes isn't tested.
- That additions are listed in order, saved once when they're repeated, and cleared with their pool.
- That saved readings and additions survive a crash, and the limits on keys, uploads and a member's
  readings and additions.

The limits of 1,000 pools and 100 people are checked at run time, on every change, and tested.
