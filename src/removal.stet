// Deleting a pool, and what a member leaves behind. A pool may have more readings than one change
// should remove, so it's put out of reach at once and they're cleared away in batches.
import server/api_keys
import server/http { Request, Response, SignedIn }
import server/jobs
import server/members
import server/saved_state { Tx }
import server/verbs { Verbs }
import ./access
import ./state { database, State }

const batch_size = 1_000

pub fn add_routes(edit router: http.Router<Text>) {
  router.write("DELETE /pools/:id", delete)
  members.on_removed(edit router, database, remove_member)
  router.background(() => {
    jobs.when_due(
      database,
      state => state.deleted_pools.times(it => it.next_batch),
      (state, tx, pool_id) => clear_readings(edit state, edit tx, pool_id, batch_size),
    )
  })
}

fn delete(caller: SignedIn<Text>, request: Request, id: Str) -> Response {
  database.write(request, caller, (state, tx) => {
    _ = access.change_permit(state, tx, id, :manage)
    remove_pool(edit state, edit tx, id)
    http.empty(204)
  })
}

// The readings that they took at other people's pools stay, and don't name them.
fn remove_member(edit state: State, edit tx: Tx, member_id: Str) {
  // They keep no role, and the pools that go are just those that they managed.
  claim every id: Text { state.role(member_id, id) is none }
  claim every id: Text {
    if is_managed_by(old state, id, member_id) {
      is_gone(state, id)
    } else {
      state.pools.row(id) == (old state).pools.row(id)
    }
  }

  if member_id != tx.user_id { panic("the change is made for the member who has left") }
  managed = state.roles.all_with_key(it => it.manager, member_id).keys()
  prove every key in managed {
    key.0 == member_id and state.roles.row(key) is some(:manager)
  }

  prove every id: Text {
    if state.role(member_id, id) is some(:manager) { managed.has((member_id, id)) }
  }

  for done, (_, pool_id) in managed {
    invariant only_removes_own(old state, state, member_id)
    invariant every i in 0..done {
      is_gone(state, managed[i].1) and (old state).pools.has(managed[i].1)
    }

    if not state.pools.has(pool_id) { panic("a role ends with its pool") }
    remove_pool(edit state, edit tx, pool_id)
  }

  _ = state.roles.remove_range(:under(member_id))

  // State.rules counts a pool's roles in the index.
  prove every id: Text {
    if is_gone(state, id) { state.roles.count_by(it => it.pool, id) == 0 }
  } by {
    none_are_counted(state, id)
  }
}

// Whether all that has changed is that pools which the member managed have gone, with their roles.
spec fn only_removes_own(before: State, after: State, member_id: Str) -> Bool {
  (every id: Text {
    after.pools.row(id) == before.pools.row(id)
      or (after.pools.row(id) is none and is_managed_by(before, id, member_id))
  })
    and every key: (Text, Text) {
      after.roles.row(key) == before.roles.row(key)
        or (after.roles.row(key) is none
          and after.pools.row(key.1) is none
          and is_managed_by(before, key.1, member_id))
    }
}

spec fn is_gone(state: State, pool_id: Str) -> Bool {
  state.pools.row(pool_id) is none
    and every member_id: Text { state.roles.row((member_id, pool_id)) is none }
}

proof fn none_are_counted(state: State, pool_id: Text) {
  claim if is_gone(state, pool_id) { state.roles.count_by(it => it.pool, pool_id) == 0 }
}

spec fn is_managed_by(state: State, pool_id: Str, member_id: Str) -> Bool {
  state.pools.has(pool_id) and state.role(member_id, pool_id) is some(:manager)
}

fn remove_pool(edit state: State, edit tx: Tx, pool_id: Str) {
  // The pool and all of its roles go, and no other pool's do.
  claim state.pools.size() >= (old state).pools.size() - 1
  claim every id: Text {
    state.pools.row(id) == if id == pool_id { none } else { (old state).pools.row(id) }
  }

  claim every key: (Text, Text) {
    state.roles.row(key) == if key.1 == pool_id { none } else { (old state).roles.row(key) }
  }

  // A new table won't compile until it's listed here.
  State { pools: _, roles: _, readings: _, deleted_pools: _ } = state

  state.pools.remove(pool_id)
  people = state.roles.all_with_key(it => it.pool, pool_id).keys()
  prove every key: (Text, Text) {
    if key.1 == pool_id and state.roles.row(key) is not none { people.has(key) }
  }

  for done, person in people {
    invariant every key: (Text, Text) {
      state.roles.row(key)
        == if people[..done].has(key) { none } else { (old state).roles.row(key) }
    }

    state.roles.remove(person)
  }

  api_keys.revoke_team_keys(edit tx, pool_id)
  state.deleted_pools.insert(pool_id, tx.now)
}

fn clear_readings(edit state: State, edit tx: Tx, pool_id: Str, limit: Size) {
  if state.pools.has(pool_id) { panic("a deleted pool's id isn't used again") }
  removed = state.readings.remove_range(:under(pool_id), limit)
  if removed.size < limit {
    state.deleted_pools.remove(pool_id)
    tx.log_after_commit("cleared the readings of deleted pool {pool_id}")
  } else {
    state.deleted_pools.put(pool_id, tx.now + 1ms)
  }
}
