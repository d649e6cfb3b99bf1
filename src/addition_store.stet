// Saves and finds what has been added to a pool, in the order that it mixes in. additions.stet has
// the routes.
import server/private_rows { Private }
import server/saved_state { Tx }
import ./access { Permit }
import ./dating
import ./planner
import ./products { Product }
import ./reading_store
import ./state { Addition, AdditionKey, Amount, ReadingKey, State }

pub data SavedAddition { id: Text, addition: Addition, mixed_at: Moment }

pub fn SavedAddition.of_row(key: AdditionKey, addition: Addition) -> SavedAddition {
  (_, mixed_at, id) = key
  SavedAddition { id, addition, mixed_at }
}

// The additions that hadn't mixed in at `time`. It looks at one more than a plan can have steps,
// since no others could change the answer, so years of additions don't slow it down.
pub fn unmixed_at(state: State, permit: Permit, time: Moment) -> List<SavedAddition> {
  // Each is one of the pool's, as it was saved, and they're in the order that they mix in.
  claim every found in result {
    found.mixed_at > time
      and state.additions.row(key_of(permit.pool_id(), found)) is some(stored)
      and permit.open(stored) == found.addition
  }

  claim every i in 1..result.size {
    key_of(permit.pool_id(), result[i - 1]) < key_of(permit.pool_id(), result[i])
  }

  // None is left out, unless there are already too many to follow a plan.
  claim result.size <= 13
  claim every key: AdditionKey {
    if is_unmixed(state, permit.pool_id(), time, key) {
      (any found in result { key_of(permit.pool_id(), found) == key })
        or (result.size == 13 and key < key_of(permit.pool_id(), result[0]))
    }
  }

  unmixed_keys(state, permit.pool_id(), time).map(key => {
    SavedAddition.of_row(
      key,
      permit.open(state.additions.get(key) else panic("the key was just found")),
    )
  })
}

fn unmixed_keys(state: State, pool_id: Str, time: Moment) -> List<AdditionKey> {
  claim result.size <= 13
  claim every key in result { is_unmixed(state, pool_id, time, key) }
  claim every i in 1..result.size { result[i - 1] < result[i] }
  claim every key: AdditionKey {
    if is_unmixed(state, pool_id, time, key) {
      result.has(key) or (result.size == 13 and key < result[0])
    }
  }

  last = state.additions.all().under(pool_id).reversed().limit(planner.max_steps + 1).keys()

  // If the walk stopped short of one that's unmixed, then all that it found are unmixed too.
  prove every key: AdditionKey {
    if is_unmixed(state, pool_id, time, key) {
      last.has(key) or (last.size == 13 and key < last[12])
    }
  }

  prove if last.size == 13 and last[12].1 > time {
    every key in last { key.1 > time }
  }

  unmixed = last.filter(key => key.1 > time)
  prove if last.size == 13 and last[12].1 > time { unmixed == last }
  unmixed.reversed()
}

spec fn is_unmixed(state: State, pool_id: Str, time: Moment, key: AdditionKey) -> Bool {
  key.0 == pool_id and key.1 > time and state.additions.row(key) is not none
}

spec fn key_of(pool_id: Text, found: SavedAddition) -> AdditionKey {
  (pool_id, found.mixed_at, found.id)
}

// When the last of the pool's additions has mixed in, if that's still ahead.
pub fn wait_until(state: State, pool_id: Str, now: Moment) -> Moment? {
  // No wait that's still running is hidden or shortened.
  claim every key: AdditionKey {
    if key.0 == pool_id and state.additions.row(key) is not none and key.1 > now {
      result is some(time) and time >= key.1
    }
  }

  // Nor is one made up.
  claim if result is some(time) {
    time > now and any key: AdditionKey {
      key.0 == pool_id and state.additions.row(key) is not none and key.1 == time
    }
  }

  (_, mixed_at, _) = try state.additions.all().under(pool_id).reversed().limit(1).keys().first()
  if mixed_at > now { mixed_at } else { none }
}

// This takes the index, since the addition that mixes in last needn't be the last that was added.
pub fn last_added_at(state: State, permit: Permit) -> Moment? {
  rows = state.additions.all_by(it => it.added).under(permit.pool_id()).reversed()
  key = try rows.limit(1).keys().first()
  if key.0 != permit.pool_id() { panic("an addition is indexed under its own pool") }
  permit.open(state.additions.get(key) else panic("the key was just found")).added_at
}

pub spec fn has_addition_after(state: State, permit: Permit, time: Moment) -> Bool {
  any key: AdditionKey {
    key.0 == permit.pool_id()
      and state.additions.row(key) is some(stored)
      and permit.open(stored).added_at > time
  }
}

pub fn record(
  edit state: State,
  edit tx: Tx,
  permit: Permit,
  product: Product,
  amount: Amount,
  stated_time: Moment?,
) -> SavedAddition {
  // Only a time in the future is refused.
  claim fails == (stated_time is some(time) and time > (old tx).now + 5m)

  // It adds just this addition to the permit's pool, to mix in after its product's wait.
  claim if succeeds {
    key = key_of(permit.pool_id(), result)
    state.additions.differs_only_at((old state).additions, key)
      and state.additions.row(key) is some(stored)
      and permit.open(stored) == result.addition
      and result.addition.product == product
      and result.addition.amount == amount
      and result.mixed_at == result.addition.added_at + product.wait
  }

  // It's made at the time that was sent, or now. It's later only to follow a reading that a wrong
  // clock dated.
  claim if succeeds {
    sent = min(stated_time else tx.now, tx.now)
    added_at = result.addition.added_at
    added_at == sent
      or (added_at > tx.now and reading_store.has_reading_from(state, permit.pool_id(), added_at))
  }

  // An undated one is never before a saved reading, and none that's still mixing is hidden by one.
  claim if succeeds {
    every key: ReadingKey {
      if key.0 == permit.pool_id() and state.readings.row(key) is not none {
        key.1 <= result.addition.added_at
          or (stated_time is not none and (key.1 < result.mixed_at or result.mixed_at <= tx.now))
      }
    }
  }

  pool_id = permit.pool_id()
  added_at = dating.time_added(
    stated_time,
    product.wait,
    tx.now,
    reading_store.latest_key(state, pool_id)?.1,
  )
  addition = Addition { product, amount, added_at }
  key: AdditionKey = (pool_id, added_at + product.wait, tx.new_id())
  state.additions.insert(key, Private(pool_id, addition))
  SavedAddition.of_row(key, addition)
}

// Nothing calls this. It proves that one pool's additions make no difference to what's looked up
// for another.
pub fn hides_other_pools(
  edit state: State,
  permit: Permit,
  time: Moment,
  key: AdditionKey,
  addition: Addition,
) -> ProofOnly<Bool> {
  claim result

  pool_id = permit.pool_id()
  if key.0 == pool_id { return proof_only(true) }
  before = (unmixed_at(state, permit, time), wait_until(state, pool_id, time))
  state.additions.put(key, Private(key.0, addition))
  after = (unmixed_at(state, permit, time), wait_until(state, pool_id, time))
  spec keys = before.0.map(found => key_of(pool_id, found))
  spec keys_after = after.0.map(found => key_of(pool_id, found))
  proof last_keys_agree(keys, keys_after, 13)
  proof_only(identical(before, after))
}

// Two lists of the last `n` keys are the same, if neither skips a key that the other has.
proof fn last_keys_agree(a: [AdditionKey], b: [AdditionKey], n: Int) {
  require skips_none(a, b, n), skips_none(b, a, n)
  claim a == b

  if a.size > 0 and b.size > 0 {
    prove every i in 0..a.size - 1 { a[i] < a[a.size - 1] }
    prove every i in 0..b.size - 1 { b[i] < b[b.size - 1] }
    last_keys_agree(a[..a.size - 1], b[..b.size - 1], n - 1)
  }
}

spec fn skips_none(keys: [AdditionKey], others: [AdditionKey], n: Int) -> Bool {
  keys.size <= n and every i in 1..keys.size { keys[i - 1] < keys[i] } and every key in others {
    keys.has(key) or (keys.size == n and n > 0 and key < keys[0])
  }
}
