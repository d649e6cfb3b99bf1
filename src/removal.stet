// Deleting a pool, and what a member leaves behind. A pool may have more readings and additions
// than one change should remove, so it's put out of reach at once and they're cleared in batches.
import server/api_keys
import server/http { Request, Response, SignedIn }
import server/jobs
import server/members
import server/saved_state { Tx }
import server/verbs { Verbs }
import ./access
import ./state { database, State }

const batch_size = 1_000

pub fn add_routes(edit router: http.Router<Text>) {
  router.write("DELETE /pools/:id", delete)
  database.background(edit router, operator => {
    members.clean_up_removed(operator, database, (state, tx, member_id) => {
      clear_member(edit state, edit tx, member_id, batch_size)
    })
  })

  router.background(() => {
    jobs.when_due(
      database,
      state => state.deleted_pools.times(it => it.next_batch),
      (state, tx, pool_id) => clear_history(edit state, edit tx, pool_id, batch_size),
    )
  })
}

fn delete(caller: SignedIn<Text>, request: Request, id: Str) -> Response {
  database.write(request, caller, (state, tx) => {
    _ = access.change_permit(state, tx, id, :manage)
    remove_pool(edit state, edit tx, id)
    http.empty(204)
  })
}

// Removes one of a departed member's pools, or else a batch of their other roles, and returns
// whether there may be more. What they recorded at other people's pools stays, and doesn't name
// them.
fn clear_member(edit state: State, edit tx: Tx, member_id: Str, limit: Size) -> Bool {
  // In the end they keep no role, and the pools that go are just those that they managed.
  claim result or every id: Text { state.role(member_id, id) is none }
  claim every id: Text {
    if is_managed_by(old state, id, member_id) and state.role(member_id, id) is not some(:manager) {
      is_gone(state, id)
    } else {
      state.pools.row(id) == (old state).pools.row(id)
    }
  }

  if member_id != tx.user_id { panic("the change is made for the member who has left") }
  managed = state.roles.all_with_key(it => it.manager, member_id).limit(1).keys()
  if managed.first() is some((_, pool_id)) {
    if not state.pools.has(pool_id) { panic("a role ends with its pool") }
    remove_pool(edit state, edit tx, pool_id)
    proof none_are_counted(state, pool_id)  // State.rules counts a pool's roles in the index.
    return true
  }

  state.roles.remove_range(:under(member_id), limit).size >= limit
}

spec fn is_gone(state: State, pool_id: Str) -> Bool {
  state.pools.row(pool_id) is none
    and every member_id: Text { state.roles.row((member_id, pool_id)) is none }
}

proof fn none_are_counted(state: State, pool_id: Text) {
  claim if is_gone(state, pool_id) { state.roles.count_by(it => it.pool, pool_id) == 0 }
}

spec fn is_managed_by(state: State, pool_id: Str, member_id: Str) -> Bool {
  state.pools.has(pool_id) and state.role(member_id, pool_id) is some(:manager)
}

fn remove_pool(edit state: State, edit tx: Tx, pool_id: Str) {
  // The pool and all of its roles go, and no other pool's do.
  claim state.pools.size() >= (old state).pools.size() - 1
  claim every id: Text {
    state.pools.row(id) == if id == pool_id { none } else { (old state).pools.row(id) }
  }

  claim every key: (Text, Text) {
    state.roles.row(key) == if key.1 == pool_id { none } else { (old state).roles.row(key) }
  }

  // A new table won't compile until it's listed here.
  State { pools: _, roles: _, readings: _, additions: _, deleted_pools: _ } = state

  state.pools.remove(pool_id)
  people = state.roles.all_with_key(it => it.pool, pool_id).keys()
  prove every key: (Text, Text) {
    if key.1 == pool_id and state.roles.row(key) is not none { people.has(key) }
  }

  for done, person in people {
    invariant every key: (Text, Text) {
      state.roles.row(key)
        == if people[..done].has(key) { none } else { (old state).roles.row(key) }
    }

    state.roles.remove(person)
  }

  api_keys.revoke_team_keys(edit tx, pool_id)
  state.deleted_pools.insert(pool_id, tx.now)
}

fn clear_history(edit state: State, edit tx: Tx, pool_id: Str, limit: Size) {
  if state.pools.has(pool_id) { panic("a deleted pool's id isn't used again") }
  readings = state.readings.remove_range(:under(pool_id), limit)
  additions = state.additions.remove_range(:under(pool_id), limit)
  if readings.size < limit and additions.size < limit {
    state.deleted_pools.remove(pool_id)
    tx.log_after_commit("cleared the readings of deleted pool {pool_id}")
  } else {
    state.deleted_pools.put(pool_id, tx.now + 1ms)
  }
}
