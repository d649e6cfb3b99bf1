import tasks
import server/scenarios { count_writes_containing, day, move_clock, wait }
import ./samples { ideal }
import ./scenes {
  add_pool, add_strip, now, reading, record_reading, send_reading, share, sign_up, time_at,
  with_server,
}
import ./water { Water }

test "a test strip's upload replaces its own pool's plan" with scenarios {
  with_server(() => {
    ann = sign_up("ann")
    (lido, spa) = (add_pool(ann), add_pool(ann))
    record_reading(ann, lido, ideal)
    expect ann.get("{lido}/plan").int_at("plan.steps.size") == 0

    uploaded = send_reading(add_strip(ann, lido), lido, Water { ..ideal, ph: 8.2 })
    expect uploaded.status() == 201 and uploaded.text_at("source") == "test_strip"
    expect ann.get("{lido}/plan").text_at("plan.steps.0.product") == "muriatic_acid"
    expect ann.get("{spa}/readings").int_at("readings.size") == 0
  })
}

test "a key can only upload, and only until it's revoked" with scenarios {
  with_server(() => {
    ann = sign_up("ann")
    pool = add_pool(ann)
    strip = add_strip(ann, pool)
    for path in [pool, "{pool}/plan", "{pool}/readings", "{pool}/keys"] {
      expect strip.get(path).status() == 401
    }

    expect strip.post("/pools", `{"name":"Mine","volume_liters":1}`).status() == 401
    expect ann.post("/strip/readings", reading(ideal)).status() == 401

    key_id = ann.get("{pool}/keys").text_at("keys.0.id")
    expect ann.delete("{add_pool(ann)}/keys/{key_id}").status() == 404
    expect ann.delete("{pool}/keys/{key_id}").status() == 204
    expect send_reading(strip, pool, ideal).status() == 401
  })
}

test "only the manager makes a key, which is shown once and never saved" with scenarios {
  with_server(() => {
    (ann, tom) = (sign_up("ann"), sign_up("tom"))
    pool = add_pool(ann)
    _ = share(ann, pool, tom, "technician")
    expect tom.post("{pool}/keys", `{"label":"Mine"}`).status() == 403

    wait(day)
    expect ann.post("{pool}/keys", `{"label":"Deep end"}`).status() == 403
    key = ann.post("{pool}/keys", `{"label":"Deep end","password":"ann password"}`).text_at("key")
    expect not ann.get("{pool}/keys").contains(key)
    expect count_writes_containing(key) == 0 and count_writes_containing("Deep end") > 0
  })
}

test "when strips and a technician send readings together, the last one taken wins" with scenarios {
  with_server(() => {
    ann = sign_up("ann")
    (pool, begun) = (add_pool(ann), now())
    strip = add_strip(ann, pool)
    replies = simulate(only: [], () => tasks.map_index(3, i => {
      send_reading(if i == 1 { ann } else { strip }, pool, ideal, begun - 1m * i)
    }))

    expect replies.all(reply => reply.status() == 201)
    expect ann.get("{pool}/plan").text_at("based_on.reading_id") == replies[0].text_at("id")
  })
}

test "a runaway strip is slowed down, and doesn't keep a technician out" with scenarios {
  with_server(() => {
    ann = sign_up("ann")
    pool = add_pool(ann)
    strip = add_strip(ann, pool)
    for _ in 0..300 { record_reading(strip, pool, ideal) }

    expect send_reading(add_strip(ann, pool), pool, ideal).status() == 429
    record_reading(ann, pool, ideal)

    wait(1m)
    record_reading(strip, pool, ideal)
  })
}

test "a strip whose clock is wrong doesn't keep the pool's other strips out" with scenarios {
  with_server(() => {
    ann = sign_up("ann")
    (pool, begun) = (add_pool(ann), now())
    broken = add_strip(ann, pool)
    for _ in 0..300 {
      expect send_reading(broken, pool, ideal, begun + 1h).status() == 400
    }

    record_reading(add_strip(ann, pool), pool, ideal)
  })
}

const just_reset = Moment.from_ms(300_000)  // 1970-01-01T00:05:00Z

test "an upload that's over 30 days old is refused, and changes nothing" with scenarios {
  with_server(() => {
    ann = sign_up("ann")
    pool = add_pool(ann)
    strip = add_strip(ann, pool)
    latest = send_reading(strip, pool, ideal)
    (listed, shown) = (ann.get("{pool}/readings").body, ann.get("{pool}/plan").body)

    // The store's time stands still through a small step back, so these ages are exact.
    saved_at = time_at(latest, "taken_at") else panic("it has a time")
    move_clock(-30s)
    for time in [just_reset, saved_at - day * 30 - 1s, saved_at - day * 30 - 1ms] {
      refused = send_reading(strip, pool, Water { ..ideal, ph: 8.2 }, time)
      expect refused.status() == 400 and refused.text_at("error") == "stale_reading"
      expect ann.get("{pool}/readings").body == listed and ann.get("{pool}/plan").body == shown
    }

    record_reading(strip, pool, ideal, saved_at - day * 30)
  })
}

test "a strip whose clock was reset doesn't keep the pool's other strips out" with scenarios {
  with_server(() => {
    ann = sign_up("ann")
    pool = add_pool(ann)
    (broken, working) = (add_strip(ann, pool), add_strip(ann, pool))
    for _ in 0..300 {
      expect send_reading(broken, pool, ideal, just_reset).status() == 400
    }

    record_reading(working, pool, ideal)
  })
}

test "a technician may still copy in a reading of any age" with scenarios {
  with_server(() => {
    (ann, tom) = (sign_up("ann"), sign_up("tom"))
    pool = add_pool(ann)
    _ = share(ann, pool, tom, "technician")
    latest = send_reading(add_strip(ann, pool), pool, ideal)
    copied = send_reading(tom, pool, Water { ..ideal, ph: 8.2 }, just_reset)
    expect copied.status() == 201
    expect ann.get("{pool}/readings").json_at("readings") == "[{latest.body},{copied.body}]"
    expect ann.get("{pool}/plan").text_at("based_on.reading_id") == latest.text_at("id")
  })
}

test "a pool has at most 20 keys, and a stranger can't tell that it's full" with scenarios {
  with_server(() => {
    (ann, bo) = (sign_up("ann"), sign_up("bo"))
    keys = "{add_pool(ann)}/keys"
    for _ in 0..20 {
      expect ann.post(keys, `{"label":"Deep end"}`).status() == 201
    }

    expect ann.post(keys, `{"label":"Deep end"}`).status() == 409
    expect bo.post(keys, `{"label":"Deep end"}`).status() == 404
  })
}
