// What's said of a reading that can't be true, beside one that's nearly the same and can be.
import random
import server/scenarios
import ./advice
import ./handbook
import ./offers { Offer, offer }
import ./samples { between, figures }
import ./scenes { add_pool, add_strip, fresh_plan, send_reading, sign_up, with_server }
import ./water { Hundredths, Tenths, Water }

// Each has its index to three places, its balance, and its plan's amounts or why there are none.
const examples: List<(Water, Text?, Text, Offer)> = [
  (figures(7.2, 90, 250, 30, 3, 26), "-0.212", "unknown", :no_plan("check_solids")),
  (figures(7.2, 90, 250, 30, 3_000, 26), "-0.512", "corrosive", :steps(0, [745])),
  (figures(8.2, 180, 500, 30, 0, 28), none, "unknown", :no_plan("check_solids")),
  (figures(8.2, 180, 500, 30, 1_500, 28), "1.184", "scaling", :no_plan("no_safe_addition")),
  (figures(7.5, 100, 300, 30, 179, 27), "0.060", "unknown", :no_plan("check_solids")),
  (figures(7.5, 100, 300, 30, 180, 27), "0.059", "balanced", :steps(0, [])),
  (figures(8.2, 108, 400, 300, 2_000, 27), "-0.271", "unknown", :no_plan("check_alkalinity")),
  (figures(8.2, 108, 400, 300, 3, 27), "0.011", "unknown", :no_plan("check_solids")),
  (figures(7.5, 20, 300, 90, 1_000, 27), none, "unknown", :no_plan("check_alkalinity")),
  (figures(6.5, 20, 300, 90, 1_000, 27), none, "corrosive", :no_plan("no_safe_addition")),
  (figures(6.5, 0, 0, 0, 0, 27), none, "unknown", :no_plan("check_solids")),
  (figures(6.5, 0, 0, 0, 1, 27), none, "corrosive", :no_plan("no_safe_addition")),
]

test "a reading that can't be true replaces the plan, but gets no verdict or plan" with scenarios {
  is_strip = each(false, true)
  with_server(() => {
    ann = sign_up("ann")
    pool = add_pool(ann)
    sender = if is_strip { add_strip(ann, pool) } else { ann }
    for (sample, index, balance, offered) in examples {
      saved = send_reading(sender, pool, sample)
      expect saved.status() == 201 and saved.text_at("balance") == balance
      expect ann.get("{pool}/readings").json_at("readings.0") == saved.body

      shown = ann.get("{pool}/plan")
      expect shown.text_at("based_on.reading_id") == saved.text_at("id")
      expect shown.text_at("balance") == balance
      expect shown.json_at("saturation_index") == saved.json_at("saturation_index")
      expect shown.json_at("saturation_index").to_float()?.to_fixed(3) == index
      expect offer(shown) == offered
    }
  })
}

test "a reading that can't be true still says what's off target" with scenarios {
  (sample, off_target) = each(
    (figures(7.2, 90, 250, 30, 3, 26), "[]"),
    (figures(8.2, 180, 500, 30, 0, 28), `["ph_high","alkalinity_high","calcium_high"]`),
  )

  with_server(() => {
    expect fresh_plan(sign_up("ann"), sample).json_at("off_target") == off_target
  })
}

test "with its solids put right, the water that seemed balanced gets soda ash" with scenarios {
  with_server(() => {
    shown = fresh_plan(sign_up("ann"), figures(7.2, 90, 250, 30, 3_000, 26))
    expect shown.text_at("plan.steps.0.product") == "soda_ash"
    expect shown.int_at("plan.steps.0.amount") == 745 and shown.text_at("plan.steps.0.unit") == "g"
  })
}

// Water that may have too few solids, too little alkalinity, both or neither.
fn doubtful_water(edit rng: random.Rng) -> Water {
  Water {
    ph: Hundredths.units(between(edit rng, 600, 1_000)),
    total_alkalinity: Tenths(between(edit rng, 0, 200)),
    calcium_hardness: Tenths(between(edit rng, 0, 800)),
    cyanuric_acid: Tenths(between(edit rng, 0, 400)),
    dissolved_solids: between(edit rng, 0, 6_000) / 10.pow(between(edit rng, 0, 3)),
    temperature_celsius: Tenths(between(edit rng, 5, 40)),
  }
}

// The claims take the test of the alkalinity as given, so this asks the handbook.
test "a reading is judged only if the handbook says that it can be true" (seed: u32) {
  var rng = random.new(seed)
  for _ in 0..10 {
    sample = doubtful_water(edit rng)
    other_solids = F64(sample.dissolved_solids) - handbook.least_solids(sample)
    carbon = handbook.makeup_of(sample).carbon

    // The two sets of constants may disagree this close to zero.
    if other_solids.abs() < 0.5 or carbon.abs() < 0.01 { continue }
    given = advice.Adviser {}.answer(advice.Question { pool_id: "", volume: 50_000, water: sample })
    is_judged = given.balance is :corrosive | :balanced | :scaling
    expect is_judged == (other_solids > 0.0 and carbon > 0.0)
    if not is_judged { expect given.plan is none }

    reason = given.no_plan_reason
    expect (reason is some(:check_solids)) == (other_solids < 0.0)
    expect (reason is some(:check_alkalinity)) == (other_solids > 0.0 and carbon < 0.0)
  }
}
