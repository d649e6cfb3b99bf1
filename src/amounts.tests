// What a pool's plan says when the amounts that went in aren't quite its steps'.
import random
import server/scenarios { Reply, TestClient }
import ./addition_store { SavedAddition }
import ./advice
import ./handbook
import ./offers { expect_plan, last_mixed_at, offer, plan_across_restart }
import ./products { Product }
import ./progress { advice_after }
import ./reading_store { SavedReading }
import ./samples { between, figures, ideal, low_alkalinity, neglected_water }
import ./scenes { add_pool, now, record_addition, record_reading, sign_up, with_server }
import ./state { Addition, Reading }
import ./water { Water }

// A new pool whose reading was taken 40 hours ago. The first addition is made then, and each of the
// others as soon as the one before has mixed in.
fn dosed_pool(client: TestClient, water: Water, added: [(Product, Int)]) -> Text {
  pool = add_pool(client)
  var time = now() - 40h
  record_reading(client, pool, water, time)
  for (product, amount) in added {
    record_addition(client, pool, product, amount, time)
    time += product.wait
  }

  pool
}

fn plan_after(client: TestClient, water: Water, added: [(Product, Int)]) -> Reply {
  client.get("{dosed_pool(client, water, added)}/plan")
}

// A figure of the water that's expected after the next step.
fn expected(shown: Reply, field: Str) -> Text {
  shown.json_at("plan.steps.0.expected_water.{field}")
}

fn acid(ml: Int) -> (Product, Int) { (:muriatic_acid, ml) }
fn baking_soda(grams: Int) -> (Product, Int) { (:baking_soda, grams) }
fn soda_ash(grams: Int) -> (Product, Int) { (:soda_ash, grams) }

test "amounts that are near their steps' finish the plan, and are listed as they were sent"
    with scenarios {
  with_server(() => {
    ann = sign_up("ann")
    pool = dosed_pool(ann, low_alkalinity, [acid(296), baking_soda(3_000)])
    left = plan_across_restart(ann, pool)
    expect offer(left) == :steps(2, [200]) and expected(left, "total_alkalinity") == "90.7"

    record_addition(ann, pool, :muriatic_acid, 207, last_mixed_at(ann, pool))
    finished = plan_across_restart(ann, pool)
    expect offer(finished) == :steps(3, []) and finished.json_at("plan.still_off_target") == "[]"

    listed = ann.get("{pool}/additions")
    expect listed.int_at("additions.size") == 3
    expect List.filled_by(3, i => listed.int_at("additions.{i}.amount")) == [207, 3_000, 296]
  })
}

test "exactly 10% more or less is still the step, and changes the water to expect" with scenarios {
  with_server(() => {
    ann = sign_up("ann")
    for (ml, ph, alkalinity) in [(270, "7.68", "93.3"), (330, "7.62", "92.7")] {
      shown = plan_after(ann, low_alkalinity, [acid(ml)])
      expect offer(shown) == :steps(1, [3_025, 200])
      expect expected(shown, "ph") == ph and expected(shown, "total_alkalinity") == alkalinity
    }

    for (grams, alkalinity) in [(2_723, "87.4"), (3_327, "94.6")] {
      shown = plan_after(ann, low_alkalinity, [acid(300), baking_soda(grams)])
      expect offer(shown) == :steps(2, [200]) and expected(shown, "total_alkalinity") == alkalinity
    }

    for ml in [269, 331] {
      expect offer(plan_after(ann, low_alkalinity, [acid(ml)])) == :no_plan("test_again")
    }
  })
}

test "each addition is held to its own step, and to its product and its wait" with scenarios {
  with_server(() => {
    ann = sign_up("ann")
    all_short = plan_after(ann, low_alkalinity, [acid(270), baking_soda(2_723), acid(180)])
    expect offer(all_short) == :steps(3, [])
    expect offer(plan_after(ann, low_alkalinity, [acid(150), acid(150)])) == :no_plan("test_again")
    expect offer(plan_after(ann, low_alkalinity, [acid(280), acid(20)])) == :no_plan("test_again")
    expect offer(plan_after(ann, low_alkalinity, [soda_ash(300)])) == :no_plan("test_again")

    pool = dosed_pool(ann, low_alkalinity, [acid(296)])
    record_addition(ann, pool, :baking_soda, 3_000, last_mixed_at(ann, pool) - 1s)
    expect_plan(ann, pool, :no_plan("test_again"), none)
  })
}

test "what's still off target follows from the amount that went in" with scenarios {
  water = Water {
    ..ideal,
    ph: 7.1,
    total_alkalinity: 110,
    calcium_hardness: 260,
    dissolved_solids: 2_500,
    temperature_celsius: 25,
  }

  with_server(() => {
    ann = sign_up("ann")
    whole = plan_after(ann, water, [])
    expect offer(whole) == :steps(0, [1_085])
    expect whole.json_at("plan.still_off_target") == `["alkalinity_high"]`

    shown = plan_after(ann, water, [soda_ash(1_000)])
    expect offer(shown) == :steps(1, []) and shown.json_at("plan.still_off_target") == "[]"
    expect shown.text_at("balance") == "corrosive"
  })
}

test "an amount that's over the limit can be the step, and all of it is predicted" with scenarios {
  soft = Water { ..ideal, ph: 7.6, calcium_hardness: 150, temperature_celsius: 28 }
  with_server(() => {
    ann = sign_up("ann")
    whole = plan_after(ann, soft, [])
    expect offer(whole) == :steps(0, [6_000, 3_175])
    expect whole.json_at("plan.steps.1.expected_water.calcium_hardness") == "274.9"

    shown = plan_after(ann, soft, [(:calcium_chloride, 6_500)])
    expect offer(shown) == :steps(1, [3_175]) and expected(shown, "calcium_hardness") == "281.7"
  })
}

test "after a change of volume, an addition has to be within 10% of the new amount" with scenarios {
  with_server(() => {
    ann = sign_up("ann")
    pool = add_pool(ann)
    record_reading(ann, pool, low_alkalinity)
    record_addition(ann, pool, :muriatic_acid, 300)
    mixed_at = last_mixed_at(ann, pool)
    expect_plan(ann, pool, :steps(1, [3_025, 200]), mixed_at)

    _ = ann.patch(pool, `{"volume_liters":55000}`)
    expect_plan(ann, pool, :steps(1, [3_325, 220]), mixed_at)
    expect expected(ann.get("{pool}/plan"), "total_alkalinity") == "93.3"
    _ = ann.patch(pool, `{"volume_liters":56000}`)
    expect_plan(ann, pool, :no_plan("test_again"), mixed_at)
  })
}

test "too much soda ash isn't a step, though acid could take the excess back" with scenarios {
  water = Water {
    ..ideal,
    ph: 7.1,
    total_alkalinity: 80,
    calcium_hardness: 200,
    temperature_celsius: 28,
  }

  with_server(() => {
    ann = sign_up("ann")
    expect offer(plan_after(ann, water, [soda_ash(930)])) == :steps(1, [])
    expect offer(plan_after(ann, water, [soda_ash(1_070)])) == :no_plan("test_again")
  })
}

test "the rest is withheld if what went in would make one of its steps scale the water"
    with scenarios {
  water = Water { ..ideal, ph: 6.8, total_alkalinity: 40, calcium_hardness: 400 }
  with_server(() => {
    ann = sign_up("ann")
    expect offer(plan_after(ann, water, [soda_ash(1_175)])) == :steps(1, [2_700, 180])

    // The index would be 0.32 after the baking soda, though the acid would bring it back.
    expect offer(plan_after(ann, water, [soda_ash(1_292)])) == :no_plan("test_again")
  })
}

test "the rest is withheld if what went in would make one of its steps harsh" with scenarios {
  cold = Water {
    ph: 7.99,
    total_alkalinity: 30,
    calcium_hardness: 230,
    cyanuric_acid: 68,
    dissolved_solids: 1_811,
    temperature_celsius: 5,
  }

  with_server(() => {
    ann = sign_up("ann")
    expect offer(plan_after(ann, cold, [baking_soda(4_000)])) == :steps(1, [2_325, 205])

    // The next step would take the pH to 8.21, with the index in range.
    expect offer(plan_after(ann, cold, [baking_soda(4_400)])) == :no_plan("test_again")
  })
}

test "there's no plan if what went in leaves water that can't be predicted" with scenarios {
  brine = Water {
    ..ideal,
    ph: 7.6,
    calcium_hardness: 190,
    dissolved_solids: 49_905,
    temperature_celsius: 35,
  }

  with_server(() => {
    ann = sign_up("ann")
    expect offer(plan_after(ann, brine, [(:calcium_chloride, 6_000)])) is :steps(1, _)
    expect offer(plan_after(ann, brine, [(:calcium_chloride, 6_600)])) == :no_plan("test_again")
  })
}

test "a plan isn't called finished if what went in leaves the water out of range" with scenarios {
  water = Water { ..ideal, ph: 8.0, total_alkalinity: 160, calcium_hardness: 600 }
  with_server(() => {
    ann = sign_up("ann")
    expect offer(plan_after(ann, water, [acid(1_250)])) == :steps(1, [])
    expect offer(plan_after(ann, water, [acid(1_125)])) == :no_plan("test_again")
  })
}

test "water that a short dose left out of range keeps a next step that brings it in"
    with scenarios {
  water = Water { ..ideal, ph: 6.9, total_alkalinity: 80, calcium_hardness: 250 }
  with_server(() => {
    ann = sign_up("ann")
    shown = plan_after(ann, water, [soda_ash(1_080)])  // This leaves an index of -0.33.
    expect offer(shown) == :steps(1, [390])
    expect shown.json_at("plan.steps.0.expected_index") == "-0.119372"
  })
}

test "a plan goes on after a step that left the pH harsh, if the rest is safe" with scenarios {
  with_server(() => {
    ann = sign_up("ann")
    pool = add_pool(ann)
    record_reading(ann, pool, figures(7.7, 70, 100, 0, 2_900, 13))
    whole = ann.get("{pool}/plan")
    expect offer(whole) == :steps(0, [265, 6_000, 5_625, 190])
    expect List.filled_by(4, i => whole.text_at("plan.steps.{i}.product"))
      == ["soda_ash", "calcium_chloride", "calcium_chloride", "muriatic_acid"]
    expect whole.json_at("plan.still_off_target") == "[]"

    record_addition(ann, pool, :soda_ash, 291)
    shown = ann.get("{pool}/plan")
    expect offer(shown) == :steps(1, [6_000, 5_625, 190]) and expected(shown, "ph") == "8.23"
    expect shown.json_at("plan.still_off_target") == `["ph_high"]`
  })
}

// The claims take `mix_amount` as given, so this follows the pool by the handbook, with nothing
// rounded. Each step's rounding may cost 0.05 ppm, and a whole plan's 0.02 of the index.
test "however roughly I pour, the steps that I'm offered suit the real pool" (seed: u32) {
  var rng = random.new(seed)
  (water, volume) = (neglected_water(edit rng), between(edit rng, 500, 200_000))
  whole = advice.Adviser {}.answer(advice.Question { pool_id: "", volume, water })
  made = whole.plan else return
  latest = SavedReading {
    id: "",
    taken_at: Moment.epoch(),
    reading: Reading { water, source: :visit },
  }

  var poured = handbook.makeup_of(water), counted = List<SavedAddition>()
  for step in made.steps {
    amount = step.amount + between(edit rng, -1, 1) * (step.amount / 10)
    added_at = counted.last()?.mixed_at else Moment.epoch()
    counted.push(SavedAddition {
      id: "",
      addition: Addition { product: step.product, amount, added_at },
      mixed_at: added_at + step.product.wait,
    })

    poured = handbook.dosed(poured, step.product, amount, volume)
    left = advice_after(whole, latest, volume, counted).plan else continue
    var makeup = poured
    for next in left.steps {
      makeup = handbook.dosed(makeup, next.product, next.amount, volume)
      expect (F64(next.expected_water.total_alkalinity) - makeup.alkalinity * 50.04).abs() < 0.65
      expect (F64(next.expected_water.calcium_hardness) - makeup.calcium * 100.09).abs() < 0.65
      expect handbook.settled_index(water, makeup).abs() <= 0.32
    }

    expect handbook.settled_index(water, makeup).abs() <= 0.32
  }
}
