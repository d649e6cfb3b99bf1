// Who may do what. Handlers look inside a pool's rows only through a Permit.
import error
import server/api_keys
import server/http { SignedIn }
import server/members { Members }
import server/private_rows { Private, Reader }
import server/saved_state { Tx }
import ./state { is_by_strip, Pool, Role, State }

pub type Action = view | record_addition | record_reading | manage

table may(role: Role, action: Action) -> Bool {
  :manager              | _                         => true
  :technician or :owner | :view or :record_addition => true
  :technician           | :record_reading           => true
  :owner                | :record_reading           => false
  :technician or :owner | :manage                   => false
}

// Everyone with a role may look and record an addition, an owner does nothing else, and only the
// manager manages.
claim every role: Role {
  may(role, :view)
    and may(role, :record_addition)
    and may(role, :record_reading) == (role is not :owner)
    and may(role, :manage) == (role is :manager)
}

// Shows that the caller was allowed what they asked to do with one pool.
pub check Permit { reader: Reader }

pub fn permit(state: State, caller: SignedIn<Text>, pool_id: Str, action: Action) -> Permit {
  claim succeeds == (state.role(caller.id, pool_id) is some(role) and may(role, action))
  claim if succeeds { result.reader.owner == pool_id }

  member_permit(state, caller.id, pool_id, action)
}

// The same inside a change, for the member that `State.rules` will hold to account for it.
pub fn change_permit(state: State, tx: Tx, pool_id: Str, action: Action) -> Permit {
  claim succeeds == (state.role(tx.user_id, pool_id) is some(role) and may(role, action))
  claim if succeeds { result.reader.owner == pool_id }

  member_permit(state, tx.user_id, pool_id, action)
}

// A pool that the member has no role in gets 404, as if it didn't exist.
fn member_permit(state: State, member_id: Str, pool_id: Str, action: Action) -> Permit {
  role = error.found(state.role(member_id, pool_id))
  if not may(role, action) { fail error.forbidden(code: "not_allowed") }
  if not state.pools.has(pool_id) { panic("a role ends with its pool") }
  Permit { reader: private_rows.read_as(pool_id) }
}

// The pool whose key the caller signed in with.
pub fn pool_of_strip(members: Members, caller: SignedIn<Text>) -> Text {
  api_keys.team_of(members, caller) else fail error.forbidden(code: "not_allowed")
}

pub fn strip_permit(tx: Tx, caller: SignedIn<Text>) -> Permit {
  claim if succeeds { api_keys.team_of(tx.members, caller) == result.reader.owner }

  pool_id = pool_of_strip(tx.members, caller)
  if not is_by_strip(tx, pool_id) { panic("a strip's change is made for its key") }
  Permit { reader: private_rows.read_as(pool_id) }
}

pub fn Permit.pool_id(self) -> Str { @reader.owner }

pub fn Permit.open<T: Copy>(self, stored: Private<T>) -> T {
  stored.read(@reader) else panic("a row is stored under its own pool's id")
}

pub fn Permit.pool(self, state: State) -> Pool { @open(error.found(state.pools.get(@pool_id()))) }

// Anyone may leave a pool, but removing someone else is managing it.
pub fn action_to_remove(tx: Tx, member_id: Str) -> Action {
  if member_id == tx.user_id { :view } else { :manage }
}
