// What a pool's plan says after the server's clock has run fast and been put right.
import server/scenarios { day, move_clock, wait }
import ./offers { expect_plan, last_mixed_at, Offer, offer, plan_across_restart }
import ./samples { corrosive, low_alkalinity }
import ./scenes { add_pool, add_strip, now, record_addition, record_reading, sign_up, with_server }
import ./water { Water }

type Dating = undated | true_time
type Days = Int where 1 <= it <= 20
type Hours = Int where 1 <= it <= 16

type Deed = visit(Dating) | upload(Dating) | acid(Dating)

// Each deed is followed by some hours in which nothing happens.
type Diary = List<(Deed, Hours)> where it.size <= 6

test "last week's acid isn't a step of today's plan, after an upload while the clock was fast"
    with scenarios {
  with_server(() => {
    ann = sign_up("ann")
    pool = add_pool(ann)
    strip = add_strip(ann, pool)
    move_clock(day * 20)
    record_reading(strip, pool, low_alkalinity)
    move_clock(-day * 20)
    record_addition(ann, pool, :muriatic_acid, 300, now())
    mixed_at = last_mixed_at(ann, pool)
    expect_plan(ann, pool, :steps(1, [3_025, 200]), mixed_at)

    wait(day * 7)
    record_reading(ann, pool, low_alkalinity, now())
    expect_plan(ann, pool, :no_plan("test_again"), mixed_at)
    expect offer(plan_across_restart(ann, pool)) == :no_plan("test_again")
    wait(mixed_at + 1s - now())
    expect_plan(ann, pool, :no_plan("test_again"), none)

    record_reading(ann, pool, low_alkalinity, now())
    expect_plan(ann, pool, :steps(0, [300, 3_025, 200]), none)
  })
}

test "last week's acid isn't a step of today's plan, if the clock was fast when it was recorded"
    with scenarios {
  with_server(() => {
    ann = sign_up("ann")
    (pool, other) = (add_pool(ann), add_pool(ann))
    strip = add_strip(ann, pool)
    record_reading(ann, pool, low_alkalinity)
    move_clock(day * 20)
    record_addition(ann, pool, :muriatic_acid, 300)
    move_clock(-day * 20)
    wait(day * 7)
    record_reading(strip, pool, low_alkalinity)
    expect offer(ann.get("{pool}/plan")) == :no_plan("test_again")
    record_reading(strip, pool, Water { ..low_alkalinity, dissolved_solids: 0 })
    expect offer(ann.get("{pool}/plan")) == :no_plan("check_solids")

    // A reading that's only recorded late is still followed by its steps.
    record_addition(ann, other, :muriatic_acid, 300, now() - 1h)
    record_reading(ann, other, low_alkalinity, now() - 2h)
    expect offer(ann.get("{other}/plan")) == :steps(1, [3_025, 200])
  })
}

test "a reading is refused a plan just when an addition is over five minutes ahead" with scenarios {
  (ahead, expected) =
    each((5m - 1s, Offer.steps(1, [3_025, 200])), (5m + 1s, Offer.no_plan("test_again")))
  with_server(() => {
    ann = sign_up("ann")
    (pool, other) = (add_pool(ann), add_pool(ann))
    move_clock(ahead)
    record_addition(ann, pool, :muriatic_acid, 300)
    move_clock(-ahead)
    for each_pool in [pool, other] { record_reading(ann, each_pool, low_alkalinity) }
    expect offer(ann.get("{pool}/plan")) == expected
    expect offer(ann.get("{other}/plan")) == :steps(0, [300, 3_025, 200])
  })
}

test "an addition that's ahead is found, though it doesn't count and isn't the last to mix in"
    with scenarios {
  with_server(() => {
    ann = sign_up("ann")
    pool = add_pool(ann)
    record_addition(ann, pool, :calcium_chloride, 1_000)
    move_clock(1h)
    record_addition(ann, pool, :muriatic_acid, 300)
    move_clock(day)
    record_reading(ann, pool, corrosive)
    expect offer(ann.get("{pool}/plan")) == :steps(0, [745])

    move_clock(-day - 1h)
    record_reading(ann, pool, corrosive)
    expect offer(ann.get("{pool}/plan")) == :no_plan("test_again")
  })
}

// This goes by the order in which things really happened, and not by any time that was saved.
test "after a fast clock, only what went in since I tested can be a step that's done" (
  while_fast: Diary,
  fast_by: Days,
  afterward: Diary,
) with scenarios {
  with_server(() => {
    ann = sign_up("ann")
    pool = add_pool(ann)
    strip = add_strip(ann, pool)
    record_reading(ann, pool, low_alkalinity)
    var poured_since = 0

    // The half hour keeps the clocks from agreeing to within the five minutes that are tolerated.
    for (error, diary) in [(day * fast_by + 30m, while_fast), (0h, afterward)] {
      move_clock(error)
      for (deed, hours) in diary {
        match deed {
          :visit(dating) | :upload(dating) => {
            // To a clock that's still fast, a reading with its true time is just a late one.
            stated = if dating is :true_time and error == 0h { some(now()) } else { none }
            sender = if deed is :visit(_) { ann } else { strip }
            record_reading(sender, pool, low_alkalinity, stated)
            poured_since = 0
          }
          :acid(dating) => {
            stated = if dating is :true_time { some(now() - error) } else { none }
            record_addition(ann, pool, :muriatic_acid, 300, stated)
            poured_since += 1
          }
        }

        if offer(ann.get("{pool}/plan")) is :steps(done, _) { expect done <= poured_since }
        wait(1h * hours)
      }

      move_clock(-error)
    }
  })
}
