import tasks
import server/scenarios { TestClient, move_clock }
import ./samples { ideal }
import ./scenes {
  add_pool, add_strip, addition, now, reading, share, sign_up, time_at, with_server,
}

fn listed_ids(client: TestClient, pool: Str) -> List<Text> {
  listed = client.get("{pool}/additions")
  List.filled_by(listed.int_at("additions.size"), i => listed.text_at("additions.{i}.id"))
}

fn add_acid(client: TestClient, pool: Str, added_at: Moment? = none) -> scenarios.Reply {
  client.post("{pool}/additions", addition(:muriatic_acid, 300, added_at))
}

test "an addition is saved with its unit, and when it has mixed in" with scenarios {
  (product, amount, unit, wait) = each(
    (Product.baking_soda, 1, "g", 6h),
    (Product.soda_ash, 100_000_000, "g", 6h),
    (Product.muriatic_acid, 2_001, "ml", 4h),
    (Product.calcium_chloride, 1_000, "g", 12h),
  )

  with_server(() => {
    ann = sign_up("ann")
    (pool, added_at) = (add_pool(ann), now() - 1h)
    saved = ann.post("{pool}/additions", addition(product, amount, added_at))
    expect saved.status() == 201
    expect saved.text_at("product") == product.name
    expect saved.int_at("amount") == amount and saved.text_at("unit") == unit
    expect time_at(saved, "added_at") == added_at and time_at(saved, "mixed_at") == added_at + wait
    expect ann.get("{pool}/additions").body == "\{\"additions\":[{saved.body}],\"next\":null}"
    expect listed_ids(ann, add_pool(ann)) == []
  })
}

test "a bad addition, or one from a stranger or a strip, saves nothing" with scenarios {
  with_server(() => {
    (ann, olga, bo) = (sign_up("ann"), sign_up("olga"), sign_up("bo"))
    pool = add_pool(ann)
    (path, usual) = ("{pool}/additions", addition(:muriatic_acid, 300))
    for amount in ["0", "-5", "2.5", "100000001", "null", `"300"`, `300,"added_at":"today"`] {
      expect ann.post(path, usual.replace("300", amount)).status() == 400
    }

    expect ann.post(path, usual.replace("muriatic_acid", "chlorine")).status() == 400
    expect ann.post(path, `{"amount":300}`).status() == 400
    early = add_acid(ann, pool, now() + 6m)
    expect early.status() == 400 and early.text_at("error") == "future_addition"

    for (client, status) in [(bo, 404), (add_strip(ann, pool), 401)] {
      expect add_acid(client, pool).status() == status and client.get(path).status() == status
    }

    expect listed_ids(ann, pool) == []
    _ = share(ann, pool, olga, "owner")
    expect olga.post("{pool}/readings", reading(ideal)).status() == 403
  })
}

test "an addition that's undated, or up to five minutes ahead, is made now" with scenarios {
  with_server(() => {
    ann = sign_up("ann")
    (pool, start) = (add_pool(ann), now())
    time = time_at(add_acid(ann, pool), "added_at") else panic("it has a time")
    expect start <= time <= now()

    // The store's time stands still through a small step back, so these are exact.
    move_clock(-30s)
    expect time_at(add_acid(ann, pool, time + 5m), "added_at") == time
    expect add_acid(ann, pool, time + 5m + 1ms).status() == 400
  })
}

test "after the server's clock is set back, a new addition isn't lost behind a reading"
    with scenarios {
  // Each says whether the addition takes the reading's time. Acid mixes in after four hours.
  (set_back, age, is_moved) = each<(Duration, Duration?, Bool)>(
    (1h, none, true),
    (1h, 30m, false),
    (5h, 0s, true),
    (5h, 3h, true),
    (5h, 4h, false),
  )

  with_server(() => {
    ann = sign_up("ann")
    pool = add_pool(ann)
    taken_at = time_at(ann.post("{pool}/readings", reading(ideal)), "taken_at")
    move_clock(-set_back)
    stated = age.map(ago => now() - ago)
    expect time_at(add_acid(ann, pool, stated), "added_at")
      == if is_moved { taken_at } else { stated }
  })
}

test "additions are paged by when they were added, and then by when they arrived" with scenarios {
  with_server(() => {
    ann = sign_up("ann")
    (pool, start) = (add_pool(ann), now())

    // They mix in in another order.
    ids = [
      addition(:calcium_chloride, 25, start - 1h),
      addition(:calcium_chloride, 25, start - 3h),
      addition(:muriatic_acid, 5, start - 1h),
      addition(:soda_ash, 5, Moment.from_ms(-1)),
    ].map(body => ann.post("{pool}/additions", body).text_at("id"))

    var from = ""
    for expected in [ids[2], ids[0], ids[1], ids[3]] {
      page = ann.get("{pool}/additions?limit=1&from={from}")
      expect page.int_at("additions.size") == 1 and page.text_at("additions.0.id") == expected
      expect (page.json_at("next") == "null") == (expected == ids[3])
      if expected != ids[3] { from = page.text_at("next").percent_encode() }
    }
  })
}

test "whatever fails, an acknowledged addition is kept and a retry doesn't save it twice"
    with scenarios {
  with_server(() => {
    ann = sign_up("ann")
    pool = add_pool(ann)
    senders = List.filled_by(2, i => ann.with_header("idempotency-key", "key-{i}"))
    replies = simulate(() => tasks.map_index(2, i => add_acid(senders[i], pool)))
    saved = listed_ids(ann, pool)
    for reply in replies {
      if reply.end is :status(201) { expect saved.has(reply.text_at("id")) }
    }

    expect senders.all(sender => add_acid(sender, pool).status() == 201)
    expect listed_ids(ann, pool).size == 2
  })
}

test "additions and readings share a member's allowance, but refusals and repeats are free"
    with scenarios {
  set_time_limit(5m)
  with_server(() => {
    (ann, olga) = (sign_up("ann"), sign_up("olga"))
    pool = add_pool(ann)
    _ = share(ann, pool, olga, "owner")
    (repeating, start) = (ann.with_header("idempotency-key", "first"), now())
    first = add_acid(repeating, pool)
    for _ in 0..20 {
      expect add_acid(repeating, pool).body == first.body
      expect add_acid(repeating, pool, start).status() == 409
      expect add_acid(ann, pool, start + 1h).status() == 400
      expect ann.post("{pool}/readings", reading(ideal)).status() == 201
    }

    var saved = 21
    while add_acid(ann, pool).status() == 201 { saved += 1 }
    expect saved == 10_000 + (now() - start).ms() / (24h / 10_000).ms()
    expect add_acid(ann, pool).status() == 429
    expect ann.post("{pool}/readings", reading(ideal)).status() == 429
    expect add_acid(olga, pool).status() == 201
  })
}
