// These tests break each rule in `State.rules` on purpose. The routes never do, so nothing else
// would notice if one were weakened.
import ./samples { ideal }

// Returns whether the rules let `user_id` make this edit, starting from a State in which Ann
// manages the pool "lido", where Tom is a technician and Olga is the owner.
fn is_allowed(user_id: Str, make_edit: fn(edit State)) -> Bool {
  first_broken_rule(user_id, Moment.epoch(), make_edit) is none
}

fn first_broken_rule(user_id: Str, now: Moment, make_edit: fn(edit State)) -> Text? {
  var before = State {}
  put_pool(edit before, "ann", "lido")
  before.roles.put(("tom", "lido"), :technician)
  before.roles.put(("olga", "lido"), :owner)
  put_reading(edit before, "lido", "first")
  put_addition(edit before, "lido", "first")
  var after = copy before, tx = saved_state.fake_tx(user_id, now)
  make_edit(edit after)
  saved_state.run_rules(before, after, edit tx)
  "{try tx.broken_rule}"
}

fn pool_row(pool_id: Str, volume: Liters) -> Private<Pool> {
  Private(pool_id, Pool { name: "A pool", volume })
}

fn put_pool(edit state: State, manager: Str, pool_id: Str) {
  state.pools.put(pool_id, pool_row(pool_id, 50_000))
  state.roles.put((manager, pool_id), :manager)
}

test "a pool's row belongs to that pool" {
  expect not is_allowed("ann", state => state.pools.put("lido", pool_row("spa", 1)))
}

test "only its manager changes a pool" {
  user_id = each("ann", "tom", "olga", "bo")
  expect is_allowed(user_id, state => state.pools.put("lido", pool_row("lido", 1)))
    == (user_id == "ann")
}

test "only its manager gives out a pool's roles" {
  user_id = each("ann", "tom", "olga", "bo")
  expect is_allowed(user_id, state => state.roles.put(("bo", "lido"), :technician))
    == (user_id == "ann")
  expect not is_allowed("bo", state => state.roles.put(("bo", "lido"), :manager))
  expect not is_allowed("bo", state => state.roles.put(("bo", "nowhere"), :manager))
}

test "people may leave a pool, but not remove each other" {
  expect is_allowed("tom", state => state.roles.remove(("tom", "lido")))
  expect not is_allowed("tom", state => state.roles.remove(("olga", "lido")))
}

test "whoever adds a pool is its only manager" {
  expect is_allowed("bo", state => put_pool(edit state, "bo", "spa"))
  expect not is_allowed("ann", state => state.roles.put(("tom", "lido"), :manager))
  expect not is_allowed("ann", state => state.roles.put(("ann", "lido"), :owner))
  expect not is_allowed("ann", state => state.roles.remove(("ann", "lido")))
  expect not is_allowed("bo", state => {
    put_pool(edit state, "bo", "spa")
    state.roles.put(("tom", "spa"), :manager)
  })
}

fn remove_lido(edit state: State) {
  state.pools.remove("lido")
  for member_id in ["ann", "tom", "olga"] { state.roles.remove((member_id, "lido")) }
}

test "a role ends with its pool" {
  expect is_allowed("ann", state => remove_lido(edit state))
  expect not is_allowed("ann", state => state.pools.remove("lido"))
  member_id = each("tom", "bo")
  expect not is_allowed("ann", state => {
    remove_lido(edit state)
    state.roles.put((member_id, "lido"), :technician)
  })
}

test "pools are deleted one at a time" {
  var before = State {}, tx = saved_state.fake_tx("ann", Moment.epoch())
  for pool_id in ["lido", "spa"] { put_pool(edit before, "ann", pool_id) }
  var after = copy before
  for pool_id in ["lido", "spa"] {
    after.pools.remove(pool_id)
    after.roles.remove(("ann", pool_id))
  }

  saved_state.run_rules(before, after, edit tx)
  expect tx.broken_rule is not none
}

test "a pool has at most 100 people" {
  expect is_allowed("ann", state => for i in 3..100 { state.roles.put(("{i}", "lido"), :owner) })
  expect not is_allowed(
    "ann",
    state => for i in 3..101 { state.roles.put(("{i}", "lido"), :owner) },
  )
}

test "a member manages at most 1,000 pools" {
  expect is_allowed("ann", state => for i in 1..1_000 { put_pool(edit state, "ann", "{i}") })
  expect not is_allowed("ann", state => for i in 1..1_001 { put_pool(edit state, "ann", "{i}") })
}

fn put_reading(edit state: State, pool_id: Str, id: Str, water: Water = ideal) {
  state.readings.put((pool_id, Moment.epoch(), id), Private(pool_id, Reading {
    water,
    source: :visit,
  }))
}

test "a reading belongs to the pool that it's under" {
  row = Private("spa", Reading { water: ideal, source: :visit })
  expect not is_allowed("ann", state => state.readings.put(("lido", Moment.epoch(), "second"), row))
}

test "only those who test a pool add its readings" {
  user_id = each("ann", "tom", "olga", "bo", "key:unknown")
  expect is_allowed(user_id, state => put_reading(edit state, "lido", "second"))
    == (user_id == "ann" or user_id == "tom")
}

test "only people add a reading that's over 30 days old" {
  (user_id, age) = (each("ann", "tom", "key:strip"), each(720h, 720h + 1ms))
  broken = first_broken_rule(user_id, Moment.epoch() + age, state => {
    put_reading(edit state, "lido", "second")
  })

  expect (broken == "only people add a reading that's over 30 days old")
    == (user_id == "key:strip" and age > 720h)
}

test "a reading stays as it is for as long as its pool does" {
  changed = Water { ..ideal, ph: 8 }
  expect not is_allowed("ann", state => put_reading(edit state, "lido", "first", changed))
  expect not is_allowed("ann", state => state.readings.remove(("lido", Moment.epoch(), "first")))
  expect is_allowed("ann", state => {
    remove_lido(edit state)
    state.readings.remove(("lido", Moment.epoch(), "first"))
  })
}

fn addition_row(pool_id: Str, amount: Amount = 745) -> Private<Addition> {
  Private(pool_id, Addition { product: :soda_ash, amount, added_at: Moment.epoch() - 6h })
}

fn put_addition(edit state: State, pool_id: Str, id: Str, amount: Amount = 745) {
  state.additions.put((pool_id, Moment.epoch(), id), addition_row(pool_id, amount))
}

test "an addition belongs to the pool that it's under" {
  row = addition_row("spa")
  expect not is_allowed(
    "ann",
    state => state.additions.put(("lido", Moment.epoch(), "second"), row),
  )
}

test "only a pool's people record its additions" {
  user_id = each("ann", "tom", "olga", "bo", "key:strip", "")
  expect is_allowed(user_id, state => put_addition(edit state, "lido", "second"))
    == (user_id is "ann" | "tom" | "olga")
}

test "an addition stays as it is for as long as its pool does" {
  expect not is_allowed("ann", state => put_addition(edit state, "lido", "first", 5))
  expect not is_allowed("ann", state => state.additions.remove(("lido", Moment.epoch(), "first")))
  expect is_allowed("ann", state => {
    remove_lido(edit state)
    state.additions.remove(("lido", Moment.epoch(), "first"))
  })
}
