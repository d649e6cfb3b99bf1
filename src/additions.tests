import tasks
import server/scenarios { move_clock }
import ./samples { ideal }
import ./scenes {
  add_pool, add_strip, addition, listed_ids, now, record_addition, record_reading, send_addition,
  send_reading, share, sign_up, time_at, with_server,
}

test "an addition is saved with its unit, and when it has mixed in" with scenarios {
  (product, amount, unit, wait) = each(
    (Product.baking_soda, 1, "g", 6h),
    (Product.soda_ash, 100_000_000, "g", 6h),
    (Product.muriatic_acid, 2_001, "ml", 4h),
    (Product.calcium_chloride, 1_000, "g", 12h),
  )

  with_server(() => {
    ann = sign_up("ann")
    (pool, added_at) = (add_pool(ann), now() - 1h)
    saved = send_addition(ann, pool, product, amount, added_at)
    expect saved.status() == 201
    expect saved.text_at("product") == product.name
    expect saved.int_at("amount") == amount and saved.text_at("unit") == unit
    expect time_at(saved, "added_at") == added_at and time_at(saved, "mixed_at") == added_at + wait
    expect ann.get("{pool}/additions").body == "\{\"additions\":[{saved.body}],\"next\":null}"
    expect listed_ids(ann, add_pool(ann), "additions") == []
  })
}

test "a bad addition, or one from a stranger or a strip, saves nothing" with scenarios {
  with_server(() => {
    (ann, olga, bo) = (sign_up("ann"), sign_up("olga"), sign_up("bo"))
    pool = add_pool(ann)
    (path, usual) = ("{pool}/additions", addition(:muriatic_acid, 300))
    for amount in ["0", "-5", "2.5", "100000001", "null", `"300"`, `300,"added_at":"today"`] {
      expect ann.post(path, usual.replace("300", amount)).status() == 400
    }

    expect ann.post(path, usual.replace("muriatic_acid", "chlorine")).status() == 400
    expect ann.post(path, `{"amount":300}`).status() == 400
    early = send_addition(ann, pool, :muriatic_acid, 300, now() + 6m)
    expect early.status() == 400 and early.text_at("error") == "future_addition"

    for (client, status) in [(bo, 404), (add_strip(ann, pool), 401)] {
      expect send_addition(client, pool, :muriatic_acid, 300).status() == status
        and client.get(path).status() == status
    }

    expect listed_ids(ann, pool, "additions") == []
    _ = share(ann, pool, olga, "owner")
    expect send_reading(olga, pool, ideal).status() == 403
  })
}

test "an addition that's undated, or up to five minutes ahead, is made now" with scenarios {
  with_server(() => {
    ann = sign_up("ann")
    (pool, start) = (add_pool(ann), now())
    time =
      time_at(send_addition(ann, pool, :muriatic_acid, 300), "added_at") else panic("it has a time")
    expect start <= time <= now()

    // The store's time stands still through a small step back, so these are exact.
    move_clock(-30s)
    expect time_at(send_addition(ann, pool, :muriatic_acid, 300, time + 5m), "added_at") == time
    expect send_addition(ann, pool, :muriatic_acid, 300, time + 5m + 1ms).status() == 400
  })
}

test "after the server's clock is set back, a new addition isn't lost behind a reading"
    with scenarios {
  // Each says whether the addition takes the reading's time. Acid mixes in after four hours.
  (set_back, age, is_moved) = each<(Duration, Duration?, Bool)>(
    (1h, none, true),
    (1h, 30m, false),
    (5h, 0s, true),
    (5h, 3h, true),
    (5h, 4h, false),
  )

  with_server(() => {
    ann = sign_up("ann")
    pool = add_pool(ann)
    taken_at = time_at(send_reading(ann, pool, ideal), "taken_at")
    move_clock(-set_back)
    stated = age.map(ago => now() - ago)
    expect time_at(send_addition(ann, pool, :muriatic_acid, 300, stated), "added_at")
      == if is_moved { taken_at } else { stated }
  })
}

test "additions are paged by when they were added, and then by when they arrived" with scenarios {
  with_server(() => {
    ann = sign_up("ann")
    (pool, start) = (add_pool(ann), now())

    // They mix in in another order.
    ids = [
      send_addition(ann, pool, :calcium_chloride, 25, start - 1h),
      send_addition(ann, pool, :calcium_chloride, 25, start - 3h),
      send_addition(ann, pool, :muriatic_acid, 5, start - 1h),
      send_addition(ann, pool, :soda_ash, 5, Moment.from_ms(-1)),
    ].map(saved => saved.text_at("id"))

    var from = ""
    for expected in [ids[2], ids[0], ids[1], ids[3]] {
      page = ann.get("{pool}/additions?limit=1&from={from}")
      expect page.int_at("additions.size") == 1 and page.text_at("additions.0.id") == expected
      expect (page.json_at("next") == "null") == (expected == ids[3])
      if expected != ids[3] { from = page.text_at("next").percent_encode() }
    }
  })
}

test "whatever fails, an acknowledged addition is kept and a retry doesn't save it twice"
    with scenarios {
  with_server(() => {
    ann = sign_up("ann")
    pool = add_pool(ann)
    senders = List.filled_by(2, i => ann.with_header("idempotency-key", "key-{i}"))
    replies =
      simulate(() => tasks.map_index(2, i => send_addition(senders[i], pool, :muriatic_acid, 300)))
    saved = listed_ids(ann, pool, "additions")
    for reply in replies {
      if reply.end is :status(201) { expect saved.has(reply.text_at("id")) }
    }

    expect senders.all(sender => send_addition(sender, pool, :muriatic_acid, 300).status() == 201)
    expect listed_ids(ann, pool, "additions").size == 2
  })
}

test "additions and readings share a member's allowance, but refusals and repeats are free"
    with scenarios {
  set_time_limit(5m)
  with_server(() => {
    (ann, olga) = (sign_up("ann"), sign_up("olga"))
    pool = add_pool(ann)
    _ = share(ann, pool, olga, "owner")
    (repeating, start) = (ann.with_header("idempotency-key", "first"), now())
    first = send_addition(repeating, pool, :muriatic_acid, 300)
    for _ in 0..20 {
      expect send_addition(repeating, pool, :muriatic_acid, 300).body == first.body
      expect send_addition(repeating, pool, :muriatic_acid, 300, start).status() == 409
      expect send_addition(ann, pool, :muriatic_acid, 300, start + 1h).status() == 400
      record_reading(ann, pool, ideal)
    }

    var saved = 21
    while send_addition(ann, pool, :muriatic_acid, 300).status() == 201 { saved += 1 }
    expect saved == 10_000 + (now() - start).ms() / (24h / 10_000).ms()
    expect send_addition(ann, pool, :muriatic_acid, 300).status() == 429
    expect send_reading(ann, pool, ideal).status() == 429
    record_addition(olga, pool, :muriatic_acid, 300)
  })
}
