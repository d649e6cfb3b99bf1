import tasks
import server/private_rows { Private }
import server/saved_state
import server/scenarios { becomes_true, checkpoint, kill, power_loss, start }
import ./samples { ideal }
import ./scenes {
  add_pool, add_strip, record_addition, record_reading, send_reading, share, sign_up, with_server,
}
import ./state { Addition, Pool, Reading }

test "deleting a pool ends its plan, its people's roles and its keys" with scenarios {
  with_server(() => {
    (ann, tom) = (sign_up("ann"), sign_up("tom"))
    (lido, spa) = (add_pool(ann), add_pool(ann))
    _ = share(ann, lido, tom, "technician")
    strip = add_strip(ann, lido)
    for pool in [lido, spa] { record_reading(ann, pool, ideal) }
    for pool in [lido, spa] { record_addition(ann, pool, :soda_ash, 745) }
    expect tom.get("{lido}/plan").status() == 200

    since = checkpoint()
    expect tom.delete(lido).status() == 403 and ann.delete(lido).status() == 204
    kill()
    start([])
    expect tom.get("{lido}/plan").status() == 404 and tom.get("/pools").int_at("pools.size") == 0
    expect send_reading(strip, lido, ideal).status() == 401
    expect becomes_true(1m, () => since.was_logged("cleared the readings of deleted pool"))
    expect ann.get("{spa}/plan").status() == 200
    expect ann.get("{lido}/additions").status() == 404
    expect ann.get("{spa}/additions").int_at("additions.size") == 1
  })
}

test "an upload that races with its pool's deletion is saved or refused" with scenarios {
  with_server(() => {
    ann = sign_up("ann")
    pool = add_pool(ann)
    strip = add_strip(ann, pool)
    statuses = simulate(only: [], () => tasks.map_index(2, i => {
      if i == 0 { return ann.delete(pool).status() }
      send_reading(strip, pool, ideal).status()
    }))

    // It's 401 if the key ends before it signs in, and 403 if that's before its change.
    expect statuses[0] == 204 and statuses[1] is 201 | 401 | 403
  })
}

test "a closed account takes its own pools with it, and leaves its visits to others"
    with scenarios {
  with_server(() => {
    (ann, tom) = (sign_up("ann"), sign_up("tom"))
    (anns, toms) = (add_pool(ann), add_pool(tom))
    _ = share(ann, anns, tom, "technician")
    _ = share(tom, toms, ann, "owner")
    record_reading(tom, anns, ideal)
    record_addition(tom, anns, :soda_ash, 745)
    strip = add_strip(tom, toms)

    expect tom.delete("/me").status() == 204
    expect becomes_true(1m, () => ann.get(toms).status() == 404)
    expect send_reading(strip, toms, ideal).status() == 401
    expect ann.get("{anns}/plan").status() == 200
    expect ann.get("{anns}/additions").int_at("additions.size") == 1
  })
}

test "all of a closed account's pools go, even if the power fails meanwhile" with scenarios {
  with_server(() => {
    (ann, tom) = (sign_up("ann"), sign_up("tom"))
    for _ in 0..20 { _ = share(ann, add_pool(ann), tom, "technician") }
    toms = add_pool(tom)
    _ = share(tom, toms, ann, "owner")

    expect ann.delete("/me").status() == 204
    expect tom.get("/pools").int_at("pools.size") > 1
    power_loss()
    start([])
    expect becomes_true(1m, () => tom.get("/pools").int_at("pools.size") == 1)
    expect tom.get(toms).status() == 200
  })
}

test "a removed member leaves no roles behind" {
  var state = State {}, tx = saved_state.fake_tx("tom", Moment.epoch())
  for (manager, guest) in [("ann", "tom"), ("tom", "ann")] {
    state.pools.put("{manager}'s", Private("{manager}'s", Pool { name: "A pool", volume: 50_000 }))
    state.roles.put((manager, "{manager}'s"), :manager)
    state.roles.put((guest, "{manager}'s"), :technician)
  }

  while clear_member(edit state, edit tx, "tom", 1) {}
  expect state.roles.size() == 1 and state.role("ann", "ann's") == :manager
}

test "closing a large account doesn't make one change that holds up everyone else's" {
  var state = State {}, tx = saved_state.fake_tx("ann", Moment.epoch())
  for n in 0..200 {
    state.pools.put("{n}", Private("{n}", Pool { name: "A pool", volume: 50_000 }))
    state.roles.put(("ann", "{n}"), :manager)
    for guest in 1..100 { state.roles.put(("{guest}", "{n}"), :technician) }
  }

  expect clear_member(edit state, edit tx, "ann", batch_size)

  // The store's guide allows a change about 10,000 rows.
  expect 20_000 - state.roles.size() <= 10_000
}

test "a deleted pool's readings are cleared in batches, and no other pool's are" {
  var state = State {}
  now = Moment.epoch()
  var tx = saved_state.fake_tx("", now)
  for pool_id in ["lido", "lido2"] {
    row = Private(pool_id, Reading { water: ideal, source: :visit })
    for id in ["a", "b", "c"] { state.readings.put((pool_id, now, id), row) }
  }

  state.deleted_pools.put("lido", now)
  clear_history(edit state, edit tx, "lido", 2)
  expect state.readings.count_under("lido") == 1 and state.deleted_pools.get("lido") == now + 1ms
  clear_history(edit state, edit tx, "lido", 2)
  expect state.readings.count_under("lido") == 0 and not state.deleted_pools.has("lido")
  expect state.readings.count_under("lido2") == 3
}

test "a deleted pool's additions are cleared in batches too, though it has no readings" {
  var state = State {}
  now = Moment.epoch()
  var tx = saved_state.fake_tx("", now)
  for pool_id in ["lido", "lido2"] {
    row = Private(pool_id, Addition { product: :soda_ash, amount: 745, added_at: now - 6h })
    for id in ["a", "b", "c"] { state.additions.put((pool_id, now, id), row) }
  }

  state.deleted_pools.put("lido", now)
  clear_history(edit state, edit tx, "lido", 2)
  expect state.additions.count_under("lido") == 1 and state.deleted_pools.has("lido")
  clear_history(edit state, edit tx, "lido", 2)
  expect state.additions.count_under("lido") == 0 and not state.deleted_pools.has("lido")
  expect state.additions.count_under("lido2") == 3
}
