# Pool dosing planner

An HTTP service that computes the Langelier saturation index from a pool's readings, and plans
chemical additions in an order that keeps it between -0.3 and +0.3. Technicians and automated test
strips send the readings, and technicians and owners open the current plan.

The water after each addition is a prediction, so test again when the plan is done. NOTES.md has the
open questions, the products and the targets.

## Running it

    stet build
    tmp/main

It listens on 127.0.0.1:8080 and saves its data in data/. `HOST`, `PORT` and `DATA` change those, and
`HOSTS` lists the names that it answers to. In another shell:

    api=127.0.0.1:8080
    field() { python3 -c "import json, sys; print(json.load(sys.stdin)['$1'])"; }
    token=$(curl -s $api/join --json '{"name": "ann", "password": "a long password"}' | field token)
    as_ann() { curl -s -H "Authorization: Bearer $token" "$@"; }

    pool=$(as_ann $api/pools --json '{"name": "Lido", "volume_liters": 50000}' | field id)
    reading='{"ph": 7.9, "total_alkalinity": 60, "calcium_hardness": 380, "cyanuric_acid": 30,
              "dissolved_solids": 1000, "temperature_celsius": 27}'
    as_ann $api/pools/$pool/readings --json "$reading"
    as_ann $api/pools/$pool/plan

    key=$(as_ann $api/pools/$pool/keys --json '{"label": "Deep end"}' | field key)
    curl -s -H "Authorization: Bearer $key" $api/strip/readings --json "$reading"

This water needs alkalinity, but baking soda alone would make it scale, so the plan begins with acid.
Each of `plan.steps` has a `product`, an `amount` and its `unit`, the `wait_minutes` after it, and the
`expected_water` and `expected_index`. `plan` is null if no plan is safe.

## Routes

| Route | Who | What |
|-|-|-|
| `POST /join`, `POST /login` | anyone | Takes `name` and `password`, and returns a `token` |
| `GET /me`, `POST /logout`, `DELETE /me` | a member | Shows their `id`, signs out, closes the account |
| `POST /pools`, `GET /pools` | a member | Adds a pool, which they then manage, or lists theirs |
| `GET /pools/:id`, `…/readings`, `…/plan` | its people | The pool, its readings from the latest, its plan |
| `POST /pools/:id/readings` | manager, technician | Records a reading |
| `POST /strip/readings` | a pool's key | Records a reading for that pool |
| `PATCH`, `DELETE /pools/:id` | manager | Changes `name` or `volume_liters`, or deletes it all |
| `GET /pools/:id/people` | manager | Lists its people |
| `PUT /pools/:id/people/:member_id` | manager | Gives a member the `role` `technician` or `owner` |
| `DELETE /pools/:id/people/:member_id` | manager, or that member | Takes the role away |
| `POST`, `GET /pools/:id/keys`, `DELETE …/keys/:key_id` | manager | Makes, lists or revokes strips' keys |

A reading is in ppm, with alkalinity and hardness as calcium carbonate, and may have `taken_at` in
RFC 3339. Lists of pools and readings take `limit`, and the last page's `next` as `from`. A write
that's repeated with the same `idempotency-key` header is saved once. Making a key or closing an
account needs `password` if the session is over ten minutes old.

## What's proved
- In every plan, the predicted index is in range after each addition and at the end. No addition
  takes the predicted pH outside 7.0 to 8.2, or further outside than it was. Both hold because each
  step is checked as it's added to a plan, on every call.
- Water that's in range always gets a plan, though it may have no steps.
- Every dose is positive, a whole number of measuring units, and within the limit for the pool's
  volume. Measuring a dose rounds it down, never up.
- If a reading has an index, raising its pH, alkalinity or calcium gives a higher one.
- The reading that's looked up for a plan is the pool's latest: none was taken after it.
- A member gets access to a pool exactly when their role there allows the action that's asked for.

## What's only tested
- That the index matches the handbook formula, and that the predictions match the trade's rules of
  thumb. Nothing has been compared with a real pool.
- That plans reach the targets, and that one is withheld only when no first addition is safe.
- That the cache and the route send the plan for the reading that was looked up, even while another
  arrives, and which of two readings with the same time is the later.
- What each role allows, that each route asks for the right action, that a key only uploads to its
  own pool, and that saved readings survive a crash.

Who may change a pool, its roles or its readings is also checked at run time, on every change.
