// Deleting a pool, and what a member leaves behind. A pool may have more readings than one change
// should remove, so it's put out of reach at once and they're cleared away in batches.
import server/api_keys
import server/http { Request, Response, SignedIn }
import server/jobs
import server/members
import server/saved_state { Tx }
import server/verbs { Verbs }
import ./access
import ./state { database, State }

const batch_size = 1_000

pub fn add_routes(edit router: http.Router<Text>) {
  router.write("DELETE /pools/:id", delete)
  members.on_removed(edit router, database, remove_member)
  router.background(() => {
    jobs.when_due(
      database,
      state => state.deleted_pools.times(it => it.next_batch),
      (state, tx, pool_id) => clear_readings(edit state, edit tx, pool_id, batch_size),
    )
  })
}

fn delete(caller: SignedIn<Text>, request: Request, id: Str) -> Response {
  database.write(request, caller, (state, tx) => {
    _ = access.permit(state, caller, id, :manage)
    remove_pool(edit state, edit tx, id)
    http.empty(204)
  })
}

// The readings that they took at other people's pools stay, and don't name them.
fn remove_member(edit state: State, edit tx: Tx, member_id: Str) {
  for (_, pool_id) in state.roles.all_with_key(it => it.manager, member_id).keys() {
    remove_pool(edit state, edit tx, pool_id)
  }

  _ = state.roles.remove_range(:under(member_id))
}

fn remove_pool(edit state: State, edit tx: Tx, pool_id: Str) {
  // A new table won't compile until it's listed here.
  State { pools: _, roles: _, readings: _, deleted_pools: _ } = state

  state.pools.remove(pool_id)
  for key in state.roles.all_with_key(it => it.pool, pool_id).keys() { state.roles.remove(key) }
  api_keys.revoke_team_keys(edit tx, pool_id)
  state.deleted_pools.insert(pool_id, tx.now)
}

fn clear_readings(edit state: State, edit tx: Tx, pool_id: Str, limit: Size) {
  removed = state.readings.remove_range(:under(pool_id), limit)
  if removed.size < limit {
    state.deleted_pools.remove(pool_id)
    tx.log_after_commit("cleared the readings of deleted pool {pool_id}")
  } else {
    state.deleted_pools.put(pool_id, tx.now + 1ms)
  }
}
