// Which additions count, and how they follow a plan. amounts.tests has those that were poured
// roughly, and wrong_clock.tests has those that a fast clock dated.
import tasks
import server/scenarios { kill, start, wait }
import ./offers { expect_plan, offer }
import ./products { Product }
import ./samples { corrosive, ideal, low_alkalinity }
import ./scenes {
  add_pool, add_strip, now, record_addition, record_reading, send_addition, send_reading, share,
  sign_up, time_at, with_server,
}
import ./water { Water }

test "each step that's recorded leaves the plan, and one more means testing again" with scenarios {
  with_server(() => {
    (ann, tom, olga) = (sign_up("ann"), sign_up("tom"), sign_up("olga"))
    (pool, begun) = (add_pool(ann), now())
    _ = share(ann, pool, tom, "technician")
    _ = share(ann, pool, olga, "owner")
    record_reading(ann, pool, low_alkalinity, begun - 20h)
    expect_plan(ann, pool, :steps(0, [300, 3_025, 200]), none)
    whole = ann.get("{pool}/plan")

    first = send_addition(tom, pool, :muriatic_acid, 300, begun - 20h)
    expect first.status() == 201 and first.text_at("unit") == "ml"
    expect time_at(first, "mixed_at") == begun - 16h
    expect_plan(ann, pool, :steps(1, [3_025, 200]), none)
    left = ann.get("{pool}/plan")
    expect left.json_at("plan.steps.0.expected_water.ph") == "7.65"
    for i in 0..2 {
      expect left.json_at("plan.steps.{i}") == whole.json_at("plan.steps.{i + 1}")
    }

    record_addition(olga, pool, :baking_soda, 3_025, begun - 16h)
    expect_plan(ann, pool, :steps(2, [200]), none)

    last = send_addition(olga, pool, :muriatic_acid, 200)
    wait_until = time_at(last, "added_at").map(time => time + 4h)
    for is_restarted in [false, true] {
      if is_restarted {
        kill()
        start([])
      }

      expect_plan(ann, pool, :steps(3, []), wait_until)
      listed = ann.get("{pool}/additions")
      expect List.filled_by(
        listed.int_at("additions.size"),
        i => listed.int_at("additions.{i}.amount"),
      ) == [200, 3_025, 300]
    }

    record_addition(olga, pool, :muriatic_acid, 200)
    expect offer(ann.get("{pool}/plan")) == :no_plan("test_again")
  })
}

test "a step that's early, or of the wrong amount or product, means testing again" with scenarios {
  (product, amount, ago) = each(
    (Product.baking_soda, 3_025, 16h + 1s),
    (Product.baking_soda, 2_722, 16h),
    (Product.baking_soda, 3_328, 16h),
    (Product.muriatic_acid, 300, 16h),
    (Product.soda_ash, 3_025, 16h),
  )

  with_server(() => {
    ann = sign_up("ann")
    (pool, begun) = (add_pool(ann), now())
    record_reading(ann, pool, low_alkalinity, begun - 20h)
    record_addition(ann, pool, :muriatic_acid, 300, begun - 20h)
    record_addition(ann, pool, product, amount, begun - ago)
    expect_plan(ann, pool, :no_plan("test_again"), none)
  })
}

test "steps may be recorded in any order" with scenarios {
  with_server(() => {
    ann = sign_up("ann")
    (pool, begun) = (add_pool(ann), now())
    record_reading(ann, pool, low_alkalinity, begun - 20h)
    record_addition(ann, pool, :baking_soda, 3_025, begun - 16h)
    expect_plan(ann, pool, :no_plan("test_again"), none)
    record_addition(ann, pool, :muriatic_acid, 300, begun - 20h)
    expect_plan(ann, pool, :steps(2, [200]), none)
  })
}

test "a strip that reads unmixed water doesn't get the dose offered again" with scenarios {
  with_server(() => {
    ann = sign_up("ann")
    (pool, begun) = (add_pool(ann), now())
    strip = add_strip(ann, pool)
    record_reading(ann, pool, corrosive, begun - 1h)
    record_addition(ann, pool, :soda_ash, 745, begun - 30m)
    expect_plan(ann, pool, :steps(1, []), begun + 5h + 30m)

    uploaded = send_reading(strip, pool, corrosive)
    expect uploaded.status() == 201
    shown = ann.get("{pool}/plan")
    expect shown.text_at("based_on.reading_id") == uploaded.text_at("id")
    expect shown.text_at("balance") == "corrosive"
    expect_plan(ann, pool, :no_plan("test_again"), begun + 5h + 30m)

    record_reading(strip, pool, Water { ..corrosive, dissolved_solids: 3 })
    expect_plan(ann, pool, :no_plan("check_solids"), begun + 5h + 30m)
    record_reading(strip, pool, Water { ..ideal, total_alkalinity: 20, cyanuric_acid: 90 })
    expect_plan(ann, pool, :no_plan("check_alkalinity"), begun + 5h + 30m)
  })
}

test "there's no plan until a reading is taken after everything has mixed in" with scenarios {
  with_server(() => {
    ann = sign_up("ann")
    (pool, begun) = (add_pool(ann), now())
    record_addition(ann, pool, :calcium_chloride, 1_000, begun - 13h)
    record_addition(ann, pool, :muriatic_acid, 100, begun - 12h)
    unread = ann.get("{pool}/plan")
    expect unread.status() == 404 and unread.text_at("error") == "no_readings"

    record_reading(ann, pool, ideal, begun - 2h)
    expect ann.get("{pool}/plan").text_at("balance") == "balanced"
    expect_plan(ann, pool, :no_plan("test_again"), none)
    record_reading(ann, pool, corrosive, begun - 1h - 1us)
    expect_plan(ann, pool, :no_plan("test_again"), none)
    record_reading(ann, pool, corrosive, begun - 1h)
    expect_plan(ann, pool, :steps(0, [745]), none)
  })
}

test "an addition from before the reading counts only if it was still mixing" with scenarios {
  with_server(() => {
    ann = sign_up("ann")
    (pool, begun) = (add_pool(ann), now())
    record_reading(ann, pool, corrosive, begun - 1h)
    before = ann.get("{pool}/plan").body
    record_addition(ann, pool, :muriatic_acid, 100, begun - 5h)
    expect ann.get("{pool}/plan").body == before

    record_addition(ann, pool, :soda_ash, 745, begun - 2h)
    expect_plan(ann, pool, :no_plan("test_again"), begun + 4h)
    wait(5h)
    expect_plan(ann, pool, :no_plan("test_again"), none)
  })
}

test "a repeat is one step, which is held to the plan for the present volume" with scenarios {
  with_server(() => {
    ann = sign_up("ann")
    (pool, repeating) = (add_pool(ann), ann.with_header("idempotency-key", "acid"))
    record_reading(ann, pool, low_alkalinity)
    for _ in 0..2 { record_addition(repeating, pool, :muriatic_acid, 300) }
    listed = ann.get("{pool}/additions")
    expect listed.int_at("additions.size") == 1
    mixed_at = time_at(listed, "additions.0.mixed_at")
    expect_plan(ann, pool, :steps(1, [3_025, 200]), mixed_at)

    _ = ann.patch(pool, `{"volume_liters":60000}`)
    expect_plan(ann, pool, :no_plan("test_again"), mixed_at)
    _ = ann.patch(pool, `{"volume_liters":50000}`)
    expect_plan(ann, pool, :steps(1, [3_025, 200]), mixed_at)
  })
}

test "an addition to water that had no plan means testing again, in that pool alone"
    with scenarios {
  scaling = Water {
    ..ideal,
    ph: 8.2,
    total_alkalinity: 180,
    calcium_hardness: 500,
    dissolved_solids: 1_500,
    temperature_celsius: 28,
  }

  with_server(() => {
    ann = sign_up("ann")
    (lido, spa) = (add_pool(ann), add_pool(ann))
    for pool in [lido, spa] { record_reading(ann, pool, scaling) }
    expect_plan(ann, lido, :no_plan("no_safe_addition"), none)
    record_addition(ann, lido, :muriatic_acid, 2_001)
    shown = ann.get("{lido}/plan")
    expect offer(shown) == :no_plan("test_again") and shown.text_at("balance") == "scaling"
    expect_plan(ann, spa, :no_plan("no_safe_addition"), none)
  })
}

test "the longest plan can be followed to its end, and no further" with scenarios {
  neglected = Water {
    ..ideal,
    ph: 8.8,
    total_alkalinity: 60,
    calcium_hardness: 10,
    cyanuric_acid: 150,
  }

  with_server(() => {
    ann = sign_up("ann")
    pool = add_pool(ann)
    var time = now() - 240h
    record_reading(ann, pool, neglected, time)
    whole = ann.get("{pool}/plan")
    expect whole.int_at("plan.steps.size") == 12
    for i in 0..12 {
      shown = ann.get("{pool}/plan")
      expect shown.json_at("plan.steps.0") == whole.json_at("plan.steps.{i}")
      expect shown.json_at("plan.still_off_target") == whole.json_at("plan.still_off_target")
      product =
        Product.from_name(shown.text_at("plan.steps.0.product")) else panic("it's a product")
      record_addition(ann, pool, product, shown.int_at("plan.steps.0.amount"), time)
      time += 1m * shown.int_at("plan.steps.0.wait_minutes")
    }

    expect_plan(ann, pool, :steps(12, []), none)
    record_addition(ann, pool, :muriatic_acid, 5, time)
    expect_plan(ann, pool, :no_plan("test_again"), none)
  })
}

test "whoever else is pouring or uploading, a dose that I've recorded isn't offered again"
    with scenarios {
  with_server(() => {
    (ann, olga) = (sign_up("ann"), sign_up("olga"))
    pool = add_pool(ann)
    _ = share(ann, pool, olga, "owner")
    strip = add_strip(ann, pool)
    record_reading(ann, pool, corrosive)
    _ = simulate(only: [], () => tasks.map_index(3, i => {
      if i == 2 { return record_reading(strip, pool, corrosive) }
      person = if i == 0 { ann } else { olga }
      record_addition(person, pool, :soda_ash, 745)
      shown = person.get("{pool}/plan")
      expect offer(shown) == :steps(1, []) or offer(shown) == :no_plan("test_again")
      expect time_at(shown, "wait_until") is not none
    }))

    mixed_at = time_at(ann.get("{pool}/additions"), "additions.0.mixed_at")
    expect_plan(ann, pool, :no_plan("test_again"), mixed_at)
  })
}
