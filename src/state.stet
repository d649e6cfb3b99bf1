// The stored data, and the rules that every change to it follows.
import json { Json }
import server/api_keys
import server/private_rows { Private }
import server/saved_state { Tx }
import server/store
import ./products { Liters, Product }
import ./water { Water }

pub type PoolName = Text where 1 <= it.char_count() <= 200
pub data Pool { name: PoolName, volume: Liters }

// A reading's pool, when it was taken, and its id. Ids are in the order that they were made.
pub type ReadingKey = (Text, Moment, Text)

// A reading is mistimed if it arrived while one of its pool's additions was dated in the future.
// The saved times then can't say which of them came first, so it never gets a plan.
pub data Reading { water: Water, source: Source, is_mistimed: Bool = false }

pub type Source = visit | test_strip
pub Source is Json

// What really went in, in the product's unit. It needn't be a dose that a plan could offer.
pub type Amount = Int where 1 <= it <= 100_000_000
pub data Addition { product: Product, amount: Amount, added_at: Moment }

// An addition's pool, when it has mixed in, and its id. In this order, the ones that matter to a
// plan are the pool's last, however many came before.
pub type AdditionKey = (Text, Moment, Text)

// By pool, when it was added, and id, which is the order that they're listed in.
pub data AdditionIndexes { added: store.Index<(Text, Moment, Text)> }

pub AdditionIndexes is store.Indexes<AdditionKey, Private<Addition>> {
  fn add_keys(edit self, key: AdditionKey, stored: Private<Addition>) {
    (pool_id, _, id) = key
    @added.add((pool_id, stored.read_for_index(@added).added_at, id))
  }
}

// A pool has one manager, who is the member that added it.
pub type Role = manager | technician | owner
pub Role is Json

pub data RoleIndexes { pool: store.Index<Text>, manager: store.Index<Text> }

pub RoleIndexes is store.Indexes<(Text, Text), Role> {
  fn add_keys(edit self, key: (Text, Text), role: Role) {
    (member_id, pool_id) = key
    @pool.add(pool_id)
    if role is :manager { @manager.add(member_id) }
  }
}

pub data DeletedIndexes { next_batch: store.Due }

pub DeletedIndexes is store.Indexes<Text, Moment> {
  fn add_keys(edit self, _pool_id: Text, next_batch: Moment) { @next_batch.add(next_batch) }
}

// A Private row's owner is the id of its pool, and only access.stet can look inside one.
pub type State {
  pub pools: store.Table<Text, Private<Pool>> = store.Table(),

  // By member and pool.
  pub roles: store.Table<(Text, Text), Role, store.InMemory, RoleIndexes> = store.Table(),

  // Test strips add to these for as long as a pool lasts, so they're kept on disk.
  pub readings: store.Table<ReadingKey, Private<Reading>, store.OnDisk> = store.Table(),

  // These are kept for as long as their pool too.
  pub additions: store.Table<AdditionKey, Private<Addition>, store.OnDisk, AdditionIndexes> =
    store.Table(),

  // The pools whose readings or additions are still being cleared, and when the next batch is due.
  pub deleted_pools: store.Table<Text, Moment, store.InMemory, DeletedIndexes> = store.Table(),
}

pub State is store.Tables

pub const database = saved_state.Database<State>.new()

pub fn State.role(self, member_id: Str, pool_id: Str) -> Role? { @roles.get((member_id, pool_id)) }

pub State is saved_state.Stored {
  keeps_members = true

  // This has to keep a `proved require` of its own. Without one, its helpers' would have to be
  // proved of any change at all, and not of each route's and job's.
  fn rules(before: State, after: State, edit tx: Tx) {
    // A new table won't compile until it's listed here, as a reminder to give it rules.
    State { pools: _, roles: _, readings: _, additions: _, deleted_pools: _ } = after

    pool_rules(before, after, edit tx)
    role_rules(before, after, edit tx)
    reading_rules(before, after, edit tx)
    addition_rules(before, after, edit tx)
    size_limits(before, after, edit tx)

    // A deleted pool takes its people and keys with it, and other writers wait for the whole
    // change.
    one_at_a_time = before.pools.size() - after.pools.size() <= 1
    kept_one_at_a_time = tx.keeps_rule("pools are deleted one at a time", one_at_a_time)
    proved require kept_one_at_a_time
  }
}

fn pool_rules(before: State, after: State, edit tx: Tx) {
  under_own_id = after.pools.all_changes(before.pools, (id, _, pool) => belongs_to(id, pool))
  kept_under_own_id = tx.keeps_rule("a pool's row belongs to that pool", under_own_id)
  proved require kept_under_own_id

  pools_managed =
    after.pools.all_changes(before.pools, (id, _, _) => is_by_manager(before, after, tx, id))
  kept_pools_managed = tx.keeps_rule("only its manager changes a pool", pools_managed)
  proved require kept_pools_managed
}

fn role_rules(before: State, after: State, edit tx: Tx) {
  roles_managed = after.roles.all_changes(before.roles, ((member_id, pool_id), _, role) => {
    is_leaving = role is none and member_id == tx.user_id
    is_leaving or is_by_manager(before, after, tx, pool_id)
  })

  kept_roles_managed = tx.keeps_rule("only its manager gives out a pool's roles", roles_managed)
  proved require kept_roles_managed

  has_one_manager = after.roles.all_changes(before.roles, ((member_id, pool_id), was, now) => {
    match (was is some(:manager), now is some(:manager)) {
      (false, true) => member_id == tx.user_id and not before.pools.has(pool_id)
      (true, false) => not after.pools.has(pool_id)
      else => true
    }
  })

  kept_has_one_manager = tx.keeps_rule("whoever adds a pool is its only manager", has_one_manager)
  proved require kept_has_one_manager

  roles_have_pools = after.roles.all_changes(
    before.roles,
    ((_, pool_id), _, role) => role is none or after.pools.has(pool_id),
  )
    and after.pools.all_changes(
      before.pools,
      (id, _, pool) => pool is not none or after.roles.count_by(it => it.pool, id) == 0,
    )
  kept_roles_have_pools = tx.keeps_rule("a role ends with its pool", roles_have_pools)
  proved require kept_roles_have_pools
}

fn reading_rules(before: State, after: State, edit tx: Tx) {
  under_own_id = after.readings.all_changes(before.readings, ((pool_id, _, _), _, row) => {
    belongs_to(pool_id, row)
  })

  kept_under_own_id = tx.keeps_rule("a reading belongs to the pool that it's under", under_own_id)
  proved require kept_under_own_id

  // People copy in old log books, but a strip that's this far behind has lost its clock.
  old_by_person = after.readings.all_changes(
    before.readings,
    ((pool_id, taken_at, _), _, added) => {
      added is none or taken_at >= tx.now - 720h or before.role(tx.user_id, pool_id) is not none
    },
  )

  kept_old_by_person =
    tx.keeps_rule("only people add a reading that's over 30 days old", old_by_person)
  proved require kept_old_by_person

  recorded_by_tester = after.readings.all_changes(before.readings, ((pool_id, _, _), _, added) => {
    added is none or is_by_tester(before, tx, pool_id)
  })

  kept_recorded_by_tester =
    tx.keeps_rule("only those who test a pool add its readings", recorded_by_tester)
  proved require kept_recorded_by_tester

  // Otherwise an older reading could become the latest again.
  are_fixed = after.readings.all_changes(before.readings, ((pool_id, _, _), was, now) => {
    lasts_with_pool(after, pool_id, was, now)
  })

  kept_are_fixed = tx.keeps_rule("a reading stays as it is for as long as its pool does", are_fixed)
  proved require kept_are_fixed
}

fn addition_rules(before: State, after: State, edit tx: Tx) {
  under_own_id = after.additions.all_changes(before.additions, ((pool_id, _, _), _, row) => {
    belongs_to(pool_id, row)
  })

  kept_under_own_id = tx.keeps_rule("an addition belongs to the pool that it's under", under_own_id)
  proved require kept_under_own_id

  added_by_person = after.additions.all_changes(before.additions, ((pool_id, _, _), _, added) => {
    added is none or before.role(tx.user_id, pool_id) is not none
  })

  kept_added_by_person = tx.keeps_rule("only a pool's people record its additions", added_by_person)
  proved require kept_added_by_person

  // Otherwise a wait could be cut short, or a dose be offered again.
  are_fixed = after.additions.all_changes(before.additions, ((pool_id, _, _), was, now) => {
    lasts_with_pool(after, pool_id, was, now)
  })

  kept_are_fixed =
    tx.keeps_rule("an addition stays as it is for as long as its pool does", are_fixed)
  proved require kept_are_fixed
}

// An honest request can break these, so they have messages and aren't proved.
fn size_limits(before: State, after: State, edit tx: Tx) {
  tx.guard_rule(
    "a member manages at most 1,000 pools",
    after.roles.count_by(it => it.manager, tx.user_id) <= 1_000,
    message: "You have too many pools.",
  )

  has_room = after.roles.all_changes(
    before.roles,
    ((_, pool_id), _, _) => after.roles.count_by(it => it.pool, pool_id) <= 100,
  )
  tx.guard_rule("a pool has at most 100 people", has_room, message: "The pool has too many people.")
}

fn belongs_to<T>(pool_id: Str, row: Private<T>?) -> Bool { row is none or row?.owner == pool_id }

// Whether a changed row is new, or was removed from a pool that's gone.
fn lasts_with_pool<T>(after: State, pool_id: Str, was: T?, now: T?) -> Bool {
  was is none or (now is none and not after.pools.has(pool_id))
}

// Whether the change is made for the pool's manager, who for a new pool is whoever it names.
fn is_by_manager(before: State, after: State, tx: Tx, pool_id: Str) -> Bool {
  if before.pools.has(pool_id) { return before.role(tx.user_id, pool_id) is some(:manager) }
  after.pools.has(pool_id) and after.role(tx.user_id, pool_id) is some(:manager)
}

// Whether the change is made for the pool's manager, or one of its technicians or test strips.
fn is_by_tester(state: State, tx: Tx, pool_id: Str) -> Bool {
  state.role(tx.user_id, pool_id) is some(:manager | :technician) or is_by_strip(tx, pool_id)
}

pub fn is_by_strip(tx: Tx, pool_id: Str) -> Bool {
  api_keys.list(tx.members, :team(pool_id)).any(key => tx.user_id == "key:{key.id}")
}
