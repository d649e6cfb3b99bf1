// What a pool's plan says once additions have been recorded.
import random
import tasks
import server/scenarios { Reply, TestClient, day, kill, move_clock, start, wait }
import ./handbook
import ./offers { expect_plan, Offer, offer }
import ./products { Product }
import ./samples { between, corrosive, ideal, low_alkalinity, neglected_water }
import ./scenes {
  add_pool, add_strip, now, record_addition, record_reading, send_addition, send_reading, share,
  sign_up, time_at, with_server,
}
import ./water { Water }

test "each step that's recorded leaves the plan, and one more means testing again" with scenarios {
  with_server(() => {
    (ann, tom, olga) = (sign_up("ann"), sign_up("tom"), sign_up("olga"))
    (pool, begun) = (add_pool(ann), now())
    _ = share(ann, pool, tom, "technician")
    _ = share(ann, pool, olga, "owner")
    record_reading(ann, pool, low_alkalinity, begun - 20h)
    expect_plan(ann, pool, :steps(0, [300, 3_025, 200]), none)
    whole = ann.get("{pool}/plan")

    first = send_addition(tom, pool, :muriatic_acid, 300, begun - 20h)
    expect first.status() == 201 and first.text_at("unit") == "ml"
    expect time_at(first, "mixed_at") == begun - 16h
    expect_plan(ann, pool, :steps(1, [3_025, 200]), none)
    left = ann.get("{pool}/plan")
    expect left.json_at("plan.steps.0.expected_water.ph") == "7.65"
    for i in 0..2 {
      expect left.json_at("plan.steps.{i}") == whole.json_at("plan.steps.{i + 1}")
    }

    record_addition(olga, pool, :baking_soda, 3_025, begun - 16h)
    expect_plan(ann, pool, :steps(2, [200]), none)

    last = send_addition(olga, pool, :muriatic_acid, 200)
    wait_until = time_at(last, "added_at").map(time => time + 4h)
    for is_restarted in [false, true] {
      if is_restarted {
        kill()
        start([])
      }

      expect_plan(ann, pool, :steps(3, []), wait_until)
      listed = ann.get("{pool}/additions")
      expect List.filled_by(
        listed.int_at("additions.size"),
        i => listed.int_at("additions.{i}.amount"),
      ) == [200, 3_025, 300]
    }

    record_addition(olga, pool, :muriatic_acid, 200)
    expect offer(ann.get("{pool}/plan")) == :no_plan("test_again")
  })
}

test "a step that's early, or of the wrong amount or product, means testing again" with scenarios {
  (product, amount, ago) = each(
    (Product.baking_soda, 3_025, 16h + 1s),
    (Product.baking_soda, 2_722, 16h),
    (Product.baking_soda, 3_328, 16h),
    (Product.muriatic_acid, 300, 16h),
    (Product.soda_ash, 3_025, 16h),
  )

  with_server(() => {
    ann = sign_up("ann")
    (pool, begun) = (add_pool(ann), now())
    record_reading(ann, pool, low_alkalinity, begun - 20h)
    record_addition(ann, pool, :muriatic_acid, 300, begun - 20h)
    record_addition(ann, pool, product, amount, begun - ago)
    expect_plan(ann, pool, :no_plan("test_again"), none)
  })
}

test "steps may be recorded in any order" with scenarios {
  with_server(() => {
    ann = sign_up("ann")
    (pool, begun) = (add_pool(ann), now())
    record_reading(ann, pool, low_alkalinity, begun - 20h)
    record_addition(ann, pool, :baking_soda, 3_025, begun - 16h)
    expect_plan(ann, pool, :no_plan("test_again"), none)
    record_addition(ann, pool, :muriatic_acid, 300, begun - 20h)
    expect_plan(ann, pool, :steps(2, [200]), none)
  })
}

test "a strip that reads unmixed water doesn't get the dose offered again" with scenarios {
  with_server(() => {
    ann = sign_up("ann")
    (pool, begun) = (add_pool(ann), now())
    strip = add_strip(ann, pool)
    record_reading(ann, pool, corrosive, begun - 1h)
    record_addition(ann, pool, :soda_ash, 745, begun - 30m)
    expect_plan(ann, pool, :steps(1, []), begun + 5h + 30m)

    uploaded = send_reading(strip, pool, corrosive)
    expect uploaded.status() == 201
    shown = ann.get("{pool}/plan")
    expect shown.text_at("based_on.reading_id") == uploaded.text_at("id")
    expect shown.text_at("balance") == "corrosive"
    expect_plan(ann, pool, :no_plan("test_again"), begun + 5h + 30m)

    record_reading(strip, pool, Water { ..corrosive, dissolved_solids: 3 })
    expect_plan(ann, pool, :no_plan("check_solids"), begun + 5h + 30m)
    record_reading(strip, pool, Water { ..ideal, total_alkalinity: 20, cyanuric_acid: 90 })
    expect_plan(ann, pool, :no_plan("check_alkalinity"), begun + 5h + 30m)
  })
}

test "there's no plan until a reading is taken after everything has mixed in" with scenarios {
  with_server(() => {
    ann = sign_up("ann")
    (pool, begun) = (add_pool(ann), now())
    record_addition(ann, pool, :calcium_chloride, 1_000, begun - 13h)
    record_addition(ann, pool, :muriatic_acid, 100, begun - 12h)
    unread = ann.get("{pool}/plan")
    expect unread.status() == 404 and unread.text_at("error") == "no_readings"

    record_reading(ann, pool, ideal, begun - 2h)
    expect ann.get("{pool}/plan").text_at("balance") == "balanced"
    expect_plan(ann, pool, :no_plan("test_again"), none)
    record_reading(ann, pool, corrosive, begun - 1h - 1us)
    expect_plan(ann, pool, :no_plan("test_again"), none)
    record_reading(ann, pool, corrosive, begun - 1h)
    expect_plan(ann, pool, :steps(0, [745]), none)
  })
}

test "an addition from before the reading counts only if it was still mixing" with scenarios {
  with_server(() => {
    ann = sign_up("ann")
    (pool, begun) = (add_pool(ann), now())
    record_reading(ann, pool, corrosive, begun - 1h)
    before = ann.get("{pool}/plan").body
    record_addition(ann, pool, :muriatic_acid, 100, begun - 5h)
    expect ann.get("{pool}/plan").body == before

    record_addition(ann, pool, :soda_ash, 745, begun - 2h)
    expect_plan(ann, pool, :no_plan("test_again"), begun + 4h)
    wait(5h)
    expect_plan(ann, pool, :no_plan("test_again"), none)
  })
}

test "a repeat is one step, which is held to the plan for the present volume" with scenarios {
  with_server(() => {
    ann = sign_up("ann")
    (pool, repeating) = (add_pool(ann), ann.with_header("idempotency-key", "acid"))
    record_reading(ann, pool, low_alkalinity)
    for _ in 0..2 { record_addition(repeating, pool, :muriatic_acid, 300) }
    listed = ann.get("{pool}/additions")
    expect listed.int_at("additions.size") == 1
    mixed_at = time_at(listed, "additions.0.mixed_at")
    expect_plan(ann, pool, :steps(1, [3_025, 200]), mixed_at)

    _ = ann.patch(pool, `{"volume_liters":60000}`)
    expect_plan(ann, pool, :no_plan("test_again"), mixed_at)
    _ = ann.patch(pool, `{"volume_liters":50000}`)
    expect_plan(ann, pool, :steps(1, [3_025, 200]), mixed_at)
  })
}

test "an addition to water that had no plan means testing again, in that pool alone"
    with scenarios {
  scaling = Water {
    ..ideal,
    ph: 8.2,
    total_alkalinity: 180,
    calcium_hardness: 500,
    dissolved_solids: 1_500,
    temperature_celsius: 28,
  }

  with_server(() => {
    ann = sign_up("ann")
    (lido, spa) = (add_pool(ann), add_pool(ann))
    for pool in [lido, spa] { record_reading(ann, pool, scaling) }
    expect_plan(ann, lido, :no_plan("no_safe_addition"), none)
    record_addition(ann, lido, :muriatic_acid, 2_001)
    shown = ann.get("{lido}/plan")
    expect offer(shown) == :no_plan("test_again") and shown.text_at("balance") == "scaling"
    expect_plan(ann, spa, :no_plan("no_safe_addition"), none)
  })
}

test "the longest plan can be followed to its end, and no further" with scenarios {
  neglected = Water {
    ..ideal,
    ph: 8.8,
    total_alkalinity: 60,
    calcium_hardness: 10,
    cyanuric_acid: 150,
  }

  with_server(() => {
    ann = sign_up("ann")
    pool = add_pool(ann)
    var time = now() - 240h
    record_reading(ann, pool, neglected, time)
    whole = ann.get("{pool}/plan")
    expect whole.int_at("plan.steps.size") == 12
    for i in 0..12 {
      shown = ann.get("{pool}/plan")
      expect shown.json_at("plan.steps.0") == whole.json_at("plan.steps.{i}")
      expect shown.json_at("plan.still_off_target") == whole.json_at("plan.still_off_target")
      product =
        Product.from_name(shown.text_at("plan.steps.0.product")) else panic("it's a product")
      record_addition(ann, pool, product, shown.int_at("plan.steps.0.amount"), time)
      time += 1m * shown.int_at("plan.steps.0.wait_minutes")
    }

    expect_plan(ann, pool, :steps(12, []), none)
    record_addition(ann, pool, :muriatic_acid, 5, time)
    expect_plan(ann, pool, :no_plan("test_again"), none)
  })
}

test "whoever else is pouring or uploading, a dose that I've recorded isn't offered again"
    with scenarios {
  with_server(() => {
    (ann, olga) = (sign_up("ann"), sign_up("olga"))
    pool = add_pool(ann)
    _ = share(ann, pool, olga, "owner")
    strip = add_strip(ann, pool)
    record_reading(ann, pool, corrosive)
    _ = simulate(only: [], () => tasks.map_index(3, i => {
      if i == 2 { return record_reading(strip, pool, corrosive) }
      person = if i == 0 { ann } else { olga }
      record_addition(person, pool, :soda_ash, 745)
      shown = person.get("{pool}/plan")
      expect offer(shown) == :steps(1, []) or offer(shown) == :no_plan("test_again")
      expect time_at(shown, "wait_until") is not none
    }))

    mixed_at = time_at(ann.get("{pool}/additions"), "additions.0.mixed_at")
    expect_plan(ann, pool, :no_plan("test_again"), mixed_at)
  })
}

test "last week's acid isn't a step of today's plan, after an upload while the clock was fast"
    with scenarios {
  with_server(() => {
    ann = sign_up("ann")
    pool = add_pool(ann)
    strip = add_strip(ann, pool)
    move_clock(day * 20)
    record_reading(strip, pool, low_alkalinity)
    move_clock(-day * 20)
    record_addition(ann, pool, :muriatic_acid, 300, now())
    mixed_at = last_mixed_at(ann, pool)
    expect_plan(ann, pool, :steps(1, [3_025, 200]), mixed_at)

    wait(day * 7)
    record_reading(ann, pool, low_alkalinity, now())
    expect_plan(ann, pool, :no_plan("test_again"), mixed_at)
    expect offer(plan_across_restart(ann, pool)) == :no_plan("test_again")
    wait(mixed_at + 1s - now())
    expect_plan(ann, pool, :no_plan("test_again"), none)

    record_reading(ann, pool, low_alkalinity, now())
    expect_plan(ann, pool, :steps(0, [300, 3_025, 200]), none)
  })
}

test "last week's acid isn't a step of today's plan, if the clock was fast when it was recorded"
    with scenarios {
  with_server(() => {
    ann = sign_up("ann")
    (pool, other) = (add_pool(ann), add_pool(ann))
    strip = add_strip(ann, pool)
    record_reading(ann, pool, low_alkalinity)
    move_clock(day * 20)
    record_addition(ann, pool, :muriatic_acid, 300)
    move_clock(-day * 20)
    wait(day * 7)
    record_reading(strip, pool, low_alkalinity)
    expect offer(ann.get("{pool}/plan")) == :no_plan("test_again")
    record_reading(strip, pool, Water { ..low_alkalinity, dissolved_solids: 0 })
    expect offer(ann.get("{pool}/plan")) == :no_plan("check_solids")

    // A reading that's only recorded late is still followed by its steps.
    record_addition(ann, other, :muriatic_acid, 300, now() - 1h)
    record_reading(ann, other, low_alkalinity, now() - 2h)
    expect offer(ann.get("{other}/plan")) == :steps(1, [3_025, 200])
  })
}

test "a reading is refused a plan just when an addition is over five minutes ahead" with scenarios {
  (ahead, expected) =
    each((5m - 1s, Offer.steps(1, [3_025, 200])), (5m + 1s, Offer.no_plan("test_again")))
  with_server(() => {
    ann = sign_up("ann")
    (pool, other) = (add_pool(ann), add_pool(ann))
    move_clock(ahead)
    record_addition(ann, pool, :muriatic_acid, 300)
    move_clock(-ahead)
    for each_pool in [pool, other] { record_reading(ann, each_pool, low_alkalinity) }
    expect offer(ann.get("{pool}/plan")) == expected
    expect offer(ann.get("{other}/plan")) == :steps(0, [300, 3_025, 200])
  })
}

test "an addition that's ahead is found, though it doesn't count and isn't the last to mix in"
    with scenarios {
  with_server(() => {
    ann = sign_up("ann")
    pool = add_pool(ann)
    record_addition(ann, pool, :calcium_chloride, 1_000)
    move_clock(1h)
    record_addition(ann, pool, :muriatic_acid, 300)
    move_clock(day)
    record_reading(ann, pool, corrosive)
    expect offer(ann.get("{pool}/plan")) == :steps(0, [745])

    move_clock(-day - 1h)
    record_reading(ann, pool, corrosive)
    expect offer(ann.get("{pool}/plan")) == :no_plan("test_again")
  })
}

type Dating = undated | true_time
type Days = Int where 1 <= it <= 20
type Hours = Int where 1 <= it <= 16

type Deed = visit(Dating) | upload(Dating) | acid(Dating)

// Each deed is followed by some hours in which nothing happens.
type Diary = List<(Deed, Hours)> where it.size <= 6

// This goes by the order in which things really happened, and not by any time that was saved.
test "after a fast clock, only what went in since I tested can be a step that's done" (
  while_fast: Diary,
  fast_by: Days,
  afterward: Diary,
) with scenarios {
  with_server(() => {
    ann = sign_up("ann")
    pool = add_pool(ann)
    strip = add_strip(ann, pool)
    record_reading(ann, pool, low_alkalinity)
    var poured_since = 0

    // The half hour keeps the clocks from agreeing to within the five minutes that are tolerated.
    for (error, diary) in [(day * fast_by + 30m, while_fast), (0h, afterward)] {
      move_clock(error)
      for (deed, hours) in diary {
        match deed {
          :visit(dating) | :upload(dating) => {
            // To a clock that's still fast, a reading with its true time is just a late one.
            stated = if dating is :true_time and error == 0h { some(now()) } else { none }
            sender = if deed is :visit(_) { ann } else { strip }
            record_reading(sender, pool, low_alkalinity, stated)
            poured_since = 0
          }
          :acid(dating) => {
            stated = if dating is :true_time { some(now() - error) } else { none }
            record_addition(ann, pool, :muriatic_acid, 300, stated)
            poured_since += 1
          }
        }

        if offer(ann.get("{pool}/plan")) is :steps(done, _) { expect done <= poured_since }
        wait(1h * hours)
      }

      move_clock(-error)
    }
  })
}

// A new pool whose reading was taken 40 hours ago. The first addition is made then, and each of the
// others as soon as the one before has mixed in.
fn dosed_pool(client: TestClient, water: Water, added: [(Product, Int)]) -> Text {
  pool = add_pool(client)
  var time = now() - 40h
  record_reading(client, pool, water, time)
  for (product, amount) in added {
    record_addition(client, pool, product, amount, time)
    time += product.wait
  }

  pool
}

fn plan_after(client: TestClient, water: Water, added: [(Product, Int)]) -> Reply {
  client.get("{dosed_pool(client, water, added)}/plan")
}

fn plan_across_restart(client: TestClient, pool: Str) -> Reply {
  shown = client.get("{pool}/plan")
  kill()
  start([])
  expect client.get("{pool}/plan").body == shown.body
  shown
}

fn last_mixed_at(client: TestClient, pool: Str) -> Moment {
  time_at(client.get("{pool}/additions"), "additions.0.mixed_at") else panic("it has a time")
}

// A figure of the water that's expected after the next step.
fn expected(shown: Reply, field: Str) -> Text {
  shown.json_at("plan.steps.0.expected_water.{field}")
}

fn acid(ml: Int) -> (Product, Int) { (:muriatic_acid, ml) }
fn baking_soda(grams: Int) -> (Product, Int) { (:baking_soda, grams) }
fn soda_ash(grams: Int) -> (Product, Int) { (:soda_ash, grams) }

test "amounts that are near their steps' finish the plan, and are listed as they were sent"
    with scenarios {
  with_server(() => {
    ann = sign_up("ann")
    pool = dosed_pool(ann, low_alkalinity, [acid(296), baking_soda(3_000)])
    left = plan_across_restart(ann, pool)
    expect offer(left) == :steps(2, [200]) and expected(left, "total_alkalinity") == "90.7"

    record_addition(ann, pool, :muriatic_acid, 207, last_mixed_at(ann, pool))
    finished = plan_across_restart(ann, pool)
    expect offer(finished) == :steps(3, []) and finished.json_at("plan.still_off_target") == "[]"

    listed = ann.get("{pool}/additions")
    expect listed.int_at("additions.size") == 3
    expect List.filled_by(3, i => listed.int_at("additions.{i}.amount")) == [207, 3_000, 296]
  })
}

test "exactly 10% more or less is still the step, and changes the water to expect" with scenarios {
  with_server(() => {
    ann = sign_up("ann")
    for (ml, ph, alkalinity) in [(270, "7.68", "93.3"), (330, "7.62", "92.7")] {
      shown = plan_after(ann, low_alkalinity, [acid(ml)])
      expect offer(shown) == :steps(1, [3_025, 200])
      expect expected(shown, "ph") == ph and expected(shown, "total_alkalinity") == alkalinity
    }

    for (grams, alkalinity) in [(2_723, "87.4"), (3_327, "94.6")] {
      shown = plan_after(ann, low_alkalinity, [acid(300), baking_soda(grams)])
      expect offer(shown) == :steps(2, [200]) and expected(shown, "total_alkalinity") == alkalinity
    }

    for ml in [269, 331] {
      expect offer(plan_after(ann, low_alkalinity, [acid(ml)])) == :no_plan("test_again")
    }
  })
}

test "each addition is held to its own step, and to its product and its wait" with scenarios {
  with_server(() => {
    ann = sign_up("ann")
    all_short = plan_after(ann, low_alkalinity, [acid(270), baking_soda(2_723), acid(180)])
    expect offer(all_short) == :steps(3, [])
    expect offer(plan_after(ann, low_alkalinity, [acid(150), acid(150)])) == :no_plan("test_again")
    expect offer(plan_after(ann, low_alkalinity, [acid(280), acid(20)])) == :no_plan("test_again")
    expect offer(plan_after(ann, low_alkalinity, [soda_ash(300)])) == :no_plan("test_again")

    pool = dosed_pool(ann, low_alkalinity, [acid(296)])
    record_addition(ann, pool, :baking_soda, 3_000, last_mixed_at(ann, pool) - 1s)
    expect_plan(ann, pool, :no_plan("test_again"), none)
  })
}

test "what's still off target follows from the amount that went in" with scenarios {
  water = Water {
    ..ideal,
    ph: 7.1,
    total_alkalinity: 110,
    calcium_hardness: 260,
    dissolved_solids: 2_500,
    temperature_celsius: 25,
  }

  with_server(() => {
    ann = sign_up("ann")
    whole = plan_after(ann, water, [])
    expect offer(whole) == :steps(0, [1_085])
    expect whole.json_at("plan.still_off_target") == `["alkalinity_high"]`

    shown = plan_after(ann, water, [soda_ash(1_000)])
    expect offer(shown) == :steps(1, []) and shown.json_at("plan.still_off_target") == "[]"
    expect shown.text_at("balance") == "corrosive"
  })
}

test "an amount that's over the limit can be the step, and all of it is predicted" with scenarios {
  soft = Water { ..ideal, ph: 7.6, calcium_hardness: 150, temperature_celsius: 28 }
  with_server(() => {
    ann = sign_up("ann")
    whole = plan_after(ann, soft, [])
    expect offer(whole) == :steps(0, [6_000, 3_175])
    expect whole.json_at("plan.steps.1.expected_water.calcium_hardness") == "274.9"

    shown = plan_after(ann, soft, [(:calcium_chloride, 6_500)])
    expect offer(shown) == :steps(1, [3_175]) and expected(shown, "calcium_hardness") == "281.7"
  })
}

test "after a change of volume, an addition has to be within 10% of the new amount" with scenarios {
  with_server(() => {
    ann = sign_up("ann")
    pool = add_pool(ann)
    record_reading(ann, pool, low_alkalinity)
    record_addition(ann, pool, :muriatic_acid, 300)
    mixed_at = last_mixed_at(ann, pool)
    expect_plan(ann, pool, :steps(1, [3_025, 200]), mixed_at)

    _ = ann.patch(pool, `{"volume_liters":55000}`)
    expect_plan(ann, pool, :steps(1, [3_325, 220]), mixed_at)
    expect expected(ann.get("{pool}/plan"), "total_alkalinity") == "93.3"
    _ = ann.patch(pool, `{"volume_liters":56000}`)
    expect_plan(ann, pool, :no_plan("test_again"), mixed_at)
  })
}

test "additions that followed an earlier release's plan are held to this one's" with scenarios {
  water = Water {
    ..ideal,
    ph: 7.1,
    total_alkalinity: 80,
    calcium_hardness: 200,
    temperature_celsius: 28,
  }

  with_server(() => {
    ann = sign_up("ann")
    expect offer(plan_after(ann, water, [soda_ash(930)])) == :steps(1, [])
    expect offer(plan_after(ann, water, [soda_ash(1_070)])) == :no_plan("test_again")
  })
}

test "the rest is withheld if what went in would make one of its steps scale the water"
    with scenarios {
  water = Water { ..ideal, ph: 6.8, total_alkalinity: 40, calcium_hardness: 400 }
  with_server(() => {
    ann = sign_up("ann")
    expect offer(plan_after(ann, water, [soda_ash(1_175)])) == :steps(1, [2_700, 180])

    // The index would be 0.32 after the baking soda, though the acid would bring it back.
    expect offer(plan_after(ann, water, [soda_ash(1_292)])) == :no_plan("test_again")
  })
}

test "the rest is withheld if what went in would make one of its steps harsh" with scenarios {
  cold = Water {
    ph: 7.99,
    total_alkalinity: 30,
    calcium_hardness: 230,
    cyanuric_acid: 68,
    dissolved_solids: 1_811,
    temperature_celsius: 5,
  }

  with_server(() => {
    ann = sign_up("ann")
    expect offer(plan_after(ann, cold, [baking_soda(4_000)])) == :steps(1, [2_325, 205])

    // The next step would take the pH to 8.21, with the index in range.
    expect offer(plan_after(ann, cold, [baking_soda(4_400)])) == :no_plan("test_again")
  })
}

test "there's no plan if what went in leaves water that can't be predicted" with scenarios {
  brine = Water {
    ..ideal,
    ph: 7.6,
    calcium_hardness: 190,
    dissolved_solids: 49_905,
    temperature_celsius: 35,
  }

  with_server(() => {
    ann = sign_up("ann")
    expect offer(plan_after(ann, brine, [(:calcium_chloride, 6_000)])) is :steps(1, _)
    expect offer(plan_after(ann, brine, [(:calcium_chloride, 6_600)])) == :no_plan("test_again")
  })
}

test "a plan isn't called finished if what went in leaves the water out of range" with scenarios {
  water = Water { ..ideal, ph: 8.0, total_alkalinity: 160, calcium_hardness: 600 }
  with_server(() => {
    ann = sign_up("ann")
    expect offer(plan_after(ann, water, [acid(1_250)])) == :steps(1, [])
    expect offer(plan_after(ann, water, [acid(1_125)])) == :no_plan("test_again")
  })
}

test "water that a short dose left out of range keeps a next step that brings it in"
    with scenarios {
  water = Water { ..ideal, ph: 6.9, total_alkalinity: 80, calcium_hardness: 250 }
  with_server(() => {
    ann = sign_up("ann")
    shown = plan_after(ann, water, [soda_ash(1_080)])  // This leaves an index of -0.33.
    expect offer(shown) == :steps(1, [390])
    expect shown.json_at("plan.steps.0.expected_index") == "-0.119372"
  })
}

// The claims take `mix_amount` as given, so this follows the pool by the handbook, with nothing
// rounded. Each step's rounding may cost 0.05 ppm, and a whole plan's 0.02 of the index.
test "however roughly I pour, the steps that I'm offered suit the real pool" (seed: u32) {
  var rng = random.new(seed)
  (water, volume) = (neglected_water(edit rng), between(edit rng, 500, 200_000))
  whole = advice.Adviser {}.answer(advice.Question { pool_id: "", volume, water })
  made = whole.plan else return
  var poured = handbook.makeup_of(water), counted = List<Recorded>()
  for step in made.steps {
    amount = step.amount + between(edit rng, -1, 1) * (step.amount / 10)
    added_at = counted.last()?.mixed_at else Moment.epoch()
    counted.push(Recorded {
      id: "",
      addition: Addition { product: step.product, amount, added_at },
      mixed_at: added_at + step.product.wait,
    })

    poured = handbook.dosed(poured, step.product, amount, volume)
    left = advice_after(whole, water, volume, Moment.epoch(), counted).plan else continue
    var makeup = poured
    for next in left.steps {
      makeup = handbook.dosed(makeup, next.product, next.amount, volume)
      expect (F64(next.expected_water.total_alkalinity) - makeup.alkalinity * 50.04).abs() < 0.65
      expect (F64(next.expected_water.calcium_hardness) - makeup.calcium * 100.09).abs() < 0.65
      expect handbook.settled_index(water, makeup).abs() <= 0.32
    }

    expect handbook.settled_index(water, makeup).abs() <= 0.32
  }
}
