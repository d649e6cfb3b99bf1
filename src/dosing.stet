// What has been added to a pool, in the order that it mixes in.
import error
import server/private_rows { Private }
import server/saved_state { Tx }
import ./access { Permit }
import ./history
import ./planner
import ./products { Product }
import ./state { Addition, AdditionKey, Amount, State }

pub data Recorded { id: Text, addition: Addition, mixed_at: Moment }

pub fn Recorded.of_row(key: AdditionKey, addition: Addition) -> Recorded {
  (_, mixed_at, id) = key
  Recorded { id, addition, mixed_at }
}

// The additions that hadn't mixed in at `time`. It stops once there are more than any plan has
// steps, since the rest can't change the answer.
pub fn unmixed_at(state: State, permit: Permit, time: Moment) -> List<Recorded> {
  pool_id = permit.pool_id()
  rows = state.additions.all().under(pool_id).after((pool_id, time)).limit(planner.max_steps + 1)
  rows.to_list().map(((key, stored)) => Recorded.of_row(key, permit.open(stored)))
}

// When the last of the pool's additions has mixed in, if that's still ahead.
pub fn wait_until(state: State, pool_id: Str, now: Moment) -> Moment? {
  (_, mixed_at, _) = try state.additions.all().under(pool_id).reversed().limit(1).keys().first()
  if mixed_at > now { mixed_at } else { none }
}

pub fn record(
  edit state: State,
  edit tx: Tx,
  permit: Permit,
  product: Product,
  amount: Amount,
  stated_time: Moment?,
) -> Recorded {
  pool_id = permit.pool_id()
  added_at = time_added(stated_time, product.wait, tx.now, history.latest_key(state, pool_id)?.1)
  addition = Addition { product, amount, added_at }
  key: AdditionKey = (pool_id, added_at + product.wait, tx.new_id())
  state.additions.insert(key, Private(pool_id, addition))
  Recorded.of_row(key, addition)
}

fn time_added(stated: Moment?, wait: Duration, now: Moment, latest_reading: Moment?) -> Moment {
  // This is after `now` only if the server's clock has been set back.
  newest = max(now, latest_reading else now)
  time = stated else return newest
  if time > now + history.clock_tolerance {
    fail error.bad_request("added_at is in the future", code: "future_addition")
  }

  // No reading can have shown what's still mixing, whatever date a wrong clock gave that reading.
  added_at = min(time, now)
  if now < added_at + wait <= newest { newest } else { added_at }
}
