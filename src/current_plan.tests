import tasks
import server/scenarios { TestClient, kill, move_clock, power_loss, start, wait }
import ./handbook
import ./mixing
import ./products { Product }
import ./samples { figures, ideal, low_alkalinity }
import ./scenes {
  add_pool, add_strip, fresh_plan, now, record_addition, record_reading, send_addition,
  send_reading, sign_up, time_at, with_server,
}
import ./targets
import ./water { Hardness }

const high_ph = Water { ..ideal, ph: 8.2 }
const soft = Water { ..ideal, calcium_hardness: 150, temperature_celsius: 30 }

fn first_product(client: TestClient, pool: Str) -> Text {
  client.get("{pool}/plan").text_at("plan.steps.0.product")
}

// Each step of this plan, as a technician would read it out.
fn instructions(shown: scenarios.Reply) -> List<Text> {
  json.parse(shown.body).at("plan").at("steps").items().map(step => {
    amount = "{step.at("amount").int()} {step.at("unit").text()}"
    "{amount} of {step.at("product").text()}, then {step.at("wait_minutes").int()} minutes"
  })
}

fn is_index_of(sent: json.Node, water: Water) -> Bool {
  (sent.float() - handbook.index(water)).abs() < 0.002
}

test "a plan lists each addition, its wait and the water to expect" with scenarios {
  with_server(() => {
    ann = sign_up("ann")
    pool = add_pool(ann)
    id = send_reading(ann, pool, soft).text_at("id")
    shown = ann.get("{pool}/plan")
    expect shown.text_at("based_on.reading_id") == id
    expect shown.json_at("off_target") == `["calcium_low"]`
    expect shown.json_at("plan.still_off_target") == "[]" and shown.int_at("plan.steps.size") == 2
    expect shown.int_at("plan.steps.0.amount") == 6_000
      and shown.text_at("plan.steps.0.unit") == "g"
    expect shown.int_at("plan.steps.0.wait_minutes") == 720
    expect shown.int_at("plan.steps.1.amount") == 3_175
    expect shown.json_at("plan.steps.1.expected_water.calcium_hardness") == "274.9"

    // A stored copy could be shown after a newer reading has come.
    expect shown.header("cache-control").contains("no-store")
    expect ann.get("{pool}/plan").body == shown.body
  })
}

test "acid is sent in ml, and waits keep it apart from baking soda" with scenarios {
  with_server(() => {
    expect instructions(fresh_plan(sign_up("ann"), low_alkalinity)) == [
      "300 ml of muriatic_acid, then 240 minutes",
      "3025 g of baking_soda, then 360 minutes",
      "200 ml of muriatic_acid, then 240 minutes",
    ]
  })
}

test "soda ash is sent in grams, with its own wait" with scenarios {
  with_server(() => {
    water = Water { ..ideal, ph: 7.1, total_alkalinity: 70, calcium_hardness: 350 }
    expect instructions(fresh_plan(sign_up("ann"), water))
      == ["2500 g of baking_soda, then 360 minutes", "585 g of soda_ash, then 360 minutes"]
  })
}

test "a plan for water that was off target may be on target partway, and end off it"
    with scenarios {
  with_server(() => {
    shown = fresh_plan(sign_up("ann"), figures(7.04, 123.7, 282, 89, 3_500, 30))
    expect instructions(shown)
      == ["1200 g of soda_ash, then 360 minutes", "490 g of soda_ash, then 360 minutes"]
    expect shown.json_at("plan.steps.0.expected_water.total_alkalinity") == "146.4"
    expect shown.json_at("plan.steps.1.expected_water.total_alkalinity") == "155.7"
    expect shown.json_at("plan.still_off_target") == `["alkalinity_high"]`
  })
}

test "a spa with a hardness of 200 gets no calcium, even if that leaves more off target"
    with scenarios {
  (hardness, step, still_off_target) = each<(Hardness, Text, Text)>(
    (200, "25 g of baking_soda, then 360 minutes", `["alkalinity_high"]`),
    (199.9, "50 g of calcium_chloride, then 720 minutes", "[]"),
  )

  with_server(() => {
    shown = fresh_plan(sign_up("ann"), figures(7.4, 100, hardness, 0, 1_700, 23), 500)
    expect instructions(shown) == [step]
    expect shown.json_at("plan.still_off_target") == still_off_target
  })
}

test "a scaling spa gets one scoop of acid, though that leaves its alkalinity low" with scenarios {
  with_server(() => {
    shown = fresh_plan(sign_up("ann"), figures(7.74, 94, 515, 58, 5_327, 29), 500)
    expect instructions(shown) == ["5 ml of muriatic_acid, then 240 minutes"]
    expect shown.json_at("plan.still_off_target") == `["alkalinity_low","calcium_high"]`
  })
}

test "the reply has the index of the reading, and of the water after each step" with scenarios {
  (water, step_count) = each(
    (low_alkalinity, 3),
    (Water { ..ideal, ph: 7.1, total_alkalinity: 70, calcium_hardness: 350 }, 2),
    (soft, 2),
    (ideal, 0),
  )

  with_server(() => {
    ann = sign_up("ann")
    pool = add_pool(ann)
    record_reading(ann, pool, water)
    body = ann.get("{pool}/plan").body
    shown = json.parse(body)
    expect is_index_of(shown.at("saturation_index"), water)

    steps = shown.at("plan").at("steps").items().list()
    expect steps.size == step_count
    for step in steps {
      expect is_index_of(step.at("expected_index"), step.at("expected_water").decode<Water>())
    }

    expect ann.get("{pool}/plan").body == body  // This one comes from the cache.
  })
}

test "based_on has just its four fields, even for a reading that's mistimed" with scenarios {
  with_server(() => {
    ann = sign_up("ann")
    (lido, spa) = (add_pool(ann), add_pool(ann))
    move_clock(1h)
    record_addition(ann, spa, :muriatic_acid, 300)
    move_clock(-1h)
    for (pool, reason) in [(lido, "null"), (spa, `"test_again"`)] {
      record_reading(ann, pool, low_alkalinity)
      shown = ann.get("{pool}/plan")
      fields = json.parse(shown.body).at("based_on").entries().map(field => field.name)
      expect fields == ["reading_id", "taken_at", "water", "volume_liters"]
      expect shown.json_at("no_plan_reason") == reason
    }
  })
}

test "believable water with no index is sent as corrosive" with scenarios {
  with_server(() => {
    shown = fresh_plan(sign_up("ann"), Water { ..ideal, calcium_hardness: 0 })
    expect shown.json_at("saturation_index") == "null" and shown.text_at("balance") == "corrosive"
  })
}

test "a pool with no readings has no plan" with scenarios {
  with_server(() => {
    ann = sign_up("ann")
    shown = ann.get("{add_pool(ann)}/plan")
    expect shown.status() == 404 and shown.contains("no_readings")
  })
}

test "a newer reading replaces the plan, and one that arrives late doesn't" with scenarios {
  with_server(() => {
    ann = sign_up("ann")
    (pool, begun) = (add_pool(ann), now())
    record_reading(ann, pool, soft, begun - 3h)
    expect first_product(ann, pool) == "calcium_chloride"

    record_reading(ann, pool, high_ph, begun - 1h)
    expect first_product(ann, pool) == "muriatic_acid"

    record_reading(ann, pool, soft, begun - 2h)
    expect first_product(ann, pool) == "muriatic_acid"

    kill()
    start([])
    expect first_product(ann, pool) == "muriatic_acid"

    // It ties, and arrives last.
    record_reading(ann, pool, soft, begun - 1h)
    expect first_product(ann, pool) == "calcium_chloride"
  })
}

test "a newer reading with no safe plan withdraws the old one" with scenarios {
  with_server(() => {
    ann = sign_up("ann")
    pool = add_pool(ann)
    record_reading(ann, pool, high_ph)
    expect first_product(ann, pool) == "muriatic_acid"

    record_reading(ann, pool, Water { ..ideal, ph: 6.2 })
    shown = ann.get("{pool}/plan")
    expect shown.json_at("plan") == "null" and shown.text_at("balance") == "corrosive"
  })
}

test "a corrected volume changes the doses at once" with scenarios {
  with_server(() => {
    ann = sign_up("ann")
    pool = add_pool(ann)
    record_reading(ann, pool, soft)
    expect ann.get("{pool}/plan").int_at("plan.steps.0.amount") == 6_000
    _ = ann.patch(pool, `{"volume_liters":5000}`)
    expect ann.get("{pool}/plan").int_at("plan.steps.0.amount") == 600
  })
}

test "those who reopen the plan while a reading is saved can't bring the old one back"
    with scenarios {
  with_server(() => {
    ann = sign_up("ann")
    pool = add_pool(ann)
    record_reading(ann, pool, soft)
    seen = simulate(only: [], () => tasks.map_index(3, i => {
      if i == 0 { record_reading(ann, pool, high_ph) }
      ann.get("{pool}/plan")
    }))

    for shown in seen {
      is_new = shown.json_at("based_on.water.ph") == "8.20"
      expect is_new == (shown.text_at("plan.steps.0.product") == "muriatic_acid")
    }

    expect seen[0].json_at("based_on.water.ph") == "8.20"
    expect first_product(ann, pool) == "muriatic_acid"
  })
}

test "the wait lasts until the last addition has mixed in, whatever happens meanwhile"
    with scenarios {
  with_server(() => {
    ann = sign_up("ann")
    (pool, spa, begun) = (add_pool(ann), add_pool(ann), now())
    for each_pool in [pool, spa] { record_reading(ann, each_pool, soft) }
    expect time_at(ann.get("{pool}/plan"), "wait_until") is none

    // The acid is added and recorded last, but mixes in first.
    record_addition(ann, pool, :calcium_chloride, 6_000, begun - 1h)
    record_addition(ann, pool, :muriatic_acid, 5)
    expect time_at(ann.get("{pool}/plan"), "wait_until") == begun + 11h
    expect time_at(ann.get("{spa}/plan"), "wait_until") is none

    record_reading(add_strip(ann, pool), pool, Water { ..ideal, ph: 6.2 })
    _ = ann.patch(pool, `{"volume_liters":5000}`)
    power_loss()
    start([])
    wait(begun + 11h - 1s - now())
    expect time_at(ann.get("{pool}/plan"), "wait_until") == begun + 11h
    wait(1s)
    expect time_at(ann.get("{pool}/plan"), "wait_until") is none
  })
}

type Which = lido | spa
type Sample = balanced | acidic | alkaline | low_calcium | three_steps | impossible
type HoursAgo = Int where 0 <= it <= 2

type MixingHours = Int where 0 <= it <= 14
type Timing = too_early | on_time | undated
type Measure = exact | least | most | too_little | too_much

// A reading or an addition with no time is undated.
type Event =
  | visit(Which, Sample, HoursAgo?)
  | upload(Which, Sample, HoursAgo?)
  | resize(Which, Bool)
  | pour(Which, Product, MixingHours?)
  | next_steps(Which, (Timing, Measure), (Timing, Measure)?)
  | wait_hours(MixingHours)
  | set_clock_back
  | power_cut

type Events = List<Event> where it.size <= 18

data Tested { id: Text, taken_at: Moment, water: Water, is_mistimed: Bool }
data Poured { product: Product, amount: Int, added_at: Moment }

// `poured` is in the order of arrival.
data ModelPool { volume: Liters = 50_000, latest: Tested? = none, poured: List<Poured> = [] }

fn Poured.mixed_at(self) -> Moment {
  @added_at + match @product {
    :baking_soda | :soda_ash => 6h
    :muriatic_acid => 4h
    :calcium_chloride => 12h
  }
}

table water_of(sample: Sample) -> Water {
  :balanced    => ideal
  :acidic      => Water { ..ideal, ph: 6.2 }
  :alkaline    => high_ph
  :low_calcium => soft
  :three_steps => low_alkalinity
  :impossible  => Water { ..ideal, dissolved_solids: 0 }
}

// A reading that ties with the latest replaces it.
fn ModelPool.note(edit self, saved: scenarios.Reply, water: Water, stated: Moment?) {
  taken_at = json.parse(saved.body).at("taken_at").decode<Moment>()
  if stated is some(time) { expect taken_at == time }
  if stated is some(time) and @latest is some(latest) and time < latest.taken_at { return }
  is_mistimed = @poured.any(poured => poured.added_at > now() + 5m)
  @latest = Tested { id: saved.text_at("id"), taken_at, water, is_mistimed }
}

fn ModelPool.pour(
  edit self,
  client: TestClient,
  pool: Str,
  product: Product,
  amount: Int,
  stated: Moment?,
) {
  saved = send_addition(client, pool, product, amount, stated)
  added_at = time_at(saved, "added_at") else panic("it has a time")
  if stated is some(time) { expect added_at == time }
  if stated is none and @latest is some(latest) { expect added_at >= latest.taken_at }
  @poured.push(Poured { product, amount, added_at })
}

// Adds the step that's next, if there is one. One that can't be backdated is left undated.
fn ModelPool.follow(edit self, client: TestClient, pool: Str, timing: Timing, measure: Measure) {
  latest = @latest else return
  step = @expected_advice(latest).plan?.steps.first() else return
  ready_at = @counting(latest).last()?.mixed_at() else latest.taken_at
  stated = match timing {
    :too_early if ready_at < now() - 12h => some(ready_at - 1ms)
    :on_time if ready_at < now() - 12h => some(ready_at)
    else => none
  }

  amount = step.amount + match measure {
    :exact => 0
    :least => -step.amount / 10
    :most => step.amount / 10
    :too_little => -step.amount / 10 - 1
    :too_much => step.amount / 10 + 1
  }

  @pour(client, pool, step.product, amount, stated)
}

fn ModelPool.counting(self, latest: Tested) -> List<Poured> {
  @poured.filter(poured => poured.mixed_at() > latest.taken_at).sorted_by(poured => poured.added_at)
}

// This takes the additions one at a time, by when they were added, and crosses off a step for each.
// Then it follows the rest from the water that they left.
fn ModelPool.expected_advice(self, latest: Tested) -> Advice {
  question = advice.Question { pool_id: "", volume: @volume, water: latest.water }
  whole = advice.Adviser {}.answer(question)
  if whole.balance is :unknown { return whole }

  test_again = Advice { ..whole, plan: none, no_plan_reason: :test_again }
  if latest.is_mistimed { return test_again }
  if @counting(latest).is_empty() { return whole }
  var left = whole.plan else return test_again
  var water = latest.water, ready_at = latest.taken_at
  for poured in @counting(latest) {
    if left.steps.is_empty() or poured.added_at < ready_at { return test_again }
    next = left.steps.remove(0)
    if next.product != poured.product or 10 * (poured.amount - next.amount).abs() > next.amount {
      return test_again
    }

    water = mixing.mix_amount(water, poured.product, poured.amount, @volume) else return test_again
    left.steps_done += 1
    ready_at = poured.mixed_at()
  }

  for edit step in left.steps {
    after = mixing.mix_amount(water, step.product, step.amount, @volume) else return test_again
    step.expected_water = after
    step.expected_index = after.index() else return test_again
    is_harsher = after.ph < min(water.ph, 7.0) or after.ph > max(water.ph, 8.2)
    if step.expected_index.abs() > 0.3 or is_harsher { return test_again }
    water = after
  }

  if (water.index() else return test_again).abs() > 0.3 { return test_again }
  left.still_off_target = targets.concerns(water)
  Advice { ..whole, plan: left }
}

fn ModelPool.expect_plan(self, shown: scenarios.Reply) {
  latest = @latest else {
    expect shown.status() == 404
    return
  }

  expect shown.body == json.encode(CurrentPlan {
    based_on: BasisView {
      reading_id: latest.id,
      taken_at: latest.taken_at,
      water: latest.water,
      volume_liters: @volume,
    },
    advice: format.Flat(@expected_advice(latest)),
    wait_until: @poured.map(poured => poured.mixed_at()).filter(time => time > now()).max(),
  })
}

test "whatever has happened, each pool's plan is what's left of its latest reading's uncached one" (
  events: Events,
) with scenarios {
  set_time_limit(120s)
  with_server(() => {
    ann = sign_up("ann")
    pools = [add_pool(ann), add_pool(ann)]
    strips = pools.map(pool => add_strip(ann, pool))
    first_day = now() - 24h
    var model = [ModelPool {}, ModelPool {}]
    for event in events {
      match event {
        :visit(which, sample, hours) | :upload(which, sample, hours) => {
          (i, water, stated) = (Int(which), water_of(sample), hours.map(n => first_day - 1h * n))
          sender = if event is :visit(_, _, _) { ann } else { strips[i] }
          model[i].note(send_reading(sender, pools[i], water, stated), water, stated)
        }
        :resize(which, is_small) => {
          volume = if is_small { 5_000 } else { 50_000 }
          _ = ann.patch(pools[Int(which)], json.object().put("volume_liters", volume).finish())
          model[Int(which)].volume = volume
        }
        :pour(which, product, hours) => {
          stated = hours.map(n => first_day - 1h * n)
          model[Int(which)].pour(ann, pools[Int(which)], product, 300, stated)
        }
        :next_steps(which, first, second) => {
          for step in [some(first), second] {
            (timing, measure) = step else break
            model[Int(which)].follow(ann, pools[Int(which)], timing, measure)
          }
        }
        :wait_hours(hours) => wait(1h * hours)
        :set_clock_back => move_clock(-10m)
        :power_cut => {
          power_loss()
          start([])
        }
      }

      for i, pool in pools { model[i].expect_plan(ann.get("{pool}/plan")) }
    }
  })
}
