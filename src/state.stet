// The stored data, and the rules that every change to it follows.
import json { Json }
import server/api_keys
import server/private_rows { Private }
import server/saved_state { Tx }
import server/store
import ./products { Liters, Product }
import ./water { Water }

pub type PoolName = Text where 1 <= it.char_count() <= 200
pub data Pool { name: PoolName, volume: Liters }

// A reading's pool, when it was taken, and its id. Ids are in the order that they were made.
pub type ReadingKey = (Text, Moment, Text)

// A reading is mistimed if it arrived while one of its pool's additions was dated in the future.
// The saved times then can't say which of them came first, so it never gets a plan.
pub data Reading { water: Water, source: Source, is_mistimed: Bool = false }

pub type Source = visit | test_strip
pub Source is Json

// What really went in, in the product's unit. It needn't be a dose that a plan could offer.
pub type Amount = Int where 1 <= it <= 100_000_000
pub data Addition { product: Product, amount: Amount, added_at: Moment }

// An addition's pool, when it has mixed in, and its id. In this order, the ones that matter to a
// plan are the pool's last, however many came before.
pub type AdditionKey = (Text, Moment, Text)

// By pool, when it was added, and id, which is the order that they're listed in.
pub data AdditionIndexes { added: store.Index<(Text, Moment, Text)> }

pub AdditionIndexes is store.Indexes<AdditionKey, Private<Addition>> {
  fn add_keys(edit self, key: AdditionKey, stored: Private<Addition>) {
    (pool_id, _, id) = key
    @added.add((pool_id, stored.read_for_index(@added).added_at, id))
  }
}

// A pool has one manager, who is the member that added it.
pub type Role = manager | technician | owner
pub Role is Json

pub data RoleIndexes { pool: store.Index<Text>, manager: store.Index<Text> }

pub RoleIndexes is store.Indexes<(Text, Text), Role> {
  fn add_keys(edit self, key: (Text, Text), role: Role) {
    (member_id, pool_id) = key
    @pool.add(pool_id)
    if role is :manager { @manager.add(member_id) }
  }
}

pub data DeletedIndexes { next_batch: store.Due }

pub DeletedIndexes is store.Indexes<Text, Moment> {
  fn add_keys(edit self, _pool_id: Text, next_batch: Moment) { @next_batch.add(next_batch) }
}

// A Private row's owner is the id of its pool, and only access.stet can look inside one.
pub type State {
  pub pools: store.Table<Text, Private<Pool>> = store.Table(),

  // By member and pool.
  pub roles: store.Table<(Text, Text), Role, store.InMemory, RoleIndexes> = store.Table(),

  // Test strips add to these for as long as a pool lasts, so they're kept on disk.
  pub readings: store.Table<ReadingKey, Private<Reading>, store.OnDisk> = store.Table(),

  // These are kept for as long as their pool too.
  pub additions: store.Table<AdditionKey, Private<Addition>, store.OnDisk, AdditionIndexes> =
    store.Table(),

  // The pools whose readings or additions are still being cleared, and when the next batch is due.
  pub deleted_pools: store.Table<Text, Moment, store.InMemory, DeletedIndexes> = store.Table(),
}

pub State is store.Tables

pub const database = saved_state.Database<State>.new()

pub fn State.role(self, member_id: Str, pool_id: Str) -> Role? { @roles.get((member_id, pool_id)) }

pub State is saved_state.Stored {
  keeps_members = true

  fn rules(before: State, after: State, edit tx: Tx) {
    // A new table won't compile until it's listed here.
    State { pools, roles, readings, additions, deleted_pools: _ } = after

    under_own_id =
      pools.all_changes(before.pools, (id, _, pool) => pool is none or pool?.owner == id)
    kept_under_own_id = tx.keeps_rule("a pool's row belongs to that pool", under_own_id)
    proved require kept_under_own_id

    pools_managed = pools.all_changes(before.pools, (id, _, _) => manages(before, after, tx, id))
    kept_pools_managed = tx.keeps_rule("only its manager changes a pool", pools_managed)
    proved require kept_pools_managed

    roles_managed = roles.all_changes(before.roles, ((member_id, pool_id), _, role) => {
      is_leaving = role is none and member_id == tx.user_id
      is_leaving or manages(before, after, tx, pool_id)
    })

    kept_roles_managed = tx.keeps_rule("only its manager gives out a pool's roles", roles_managed)
    proved require kept_roles_managed

    has_one_manager = roles.all_changes(before.roles, ((member_id, pool_id), was, now) => {
      match (was is some(:manager), now is some(:manager)) {
        (false, true) => member_id == tx.user_id and not before.pools.has(pool_id)
        (true, false) => not pools.has(pool_id)
        else => true
      }
    })

    kept_has_one_manager = tx.keeps_rule("whoever adds a pool is its only manager", has_one_manager)
    proved require kept_has_one_manager

    roles_have_pools = roles.all_changes(
      before.roles,
      ((_, pool_id), _, role) => role is none or pools.has(pool_id),
    )
      and pools.all_changes(
        before.pools,
        (id, _, pool) => pool is not none or roles.count_by(it => it.pool, id) == 0,
      )
    kept_roles_have_pools = tx.keeps_rule("a role ends with its pool", roles_have_pools)
    proved require kept_roles_have_pools

    // Each takes its people and keys with it, and other writers wait for the whole change.
    one_at_a_time = before.pools.size() - pools.size() <= 1
    kept_one_at_a_time = tx.keeps_rule("pools are deleted one at a time", one_at_a_time)
    proved require kept_one_at_a_time

    readings_under_own_id = readings.all_changes(before.readings, ((pool_id, _, _), _, reading) => {
      reading is none or reading?.owner == pool_id
    })

    kept_readings_under_own_id =
      tx.keeps_rule("a reading belongs to the pool that it's under", readings_under_own_id)
    proved require kept_readings_under_own_id

    // People copy in old log books, but a strip that's this far behind has lost its clock.
    old_by_person = readings.all_changes(before.readings, ((pool_id, taken_at, _), _, added) => {
      added is none or taken_at >= tx.now - 720h or before.role(tx.user_id, pool_id) is not none
    })

    kept_old_by_person =
      tx.keeps_rule("only people add a reading that's over 30 days old", old_by_person)
    proved require kept_old_by_person

    recorded_by_tester = readings.all_changes(before.readings, ((pool_id, _, _), _, added) => {
      added is none or tests(before, tx, pool_id)
    })

    kept_recorded_by_tester =
      tx.keeps_rule("only those who test a pool add its readings", recorded_by_tester)
    proved require kept_recorded_by_tester

    // Otherwise an older reading could become the latest again.
    readings_are_fixed = readings.all_changes(before.readings, ((pool_id, _, _), was, now) => {
      was is none or (now is none and not pools.has(pool_id))
    })

    kept_readings_are_fixed =
      tx.keeps_rule("a reading stays as it is for as long as its pool does", readings_are_fixed)
    proved require kept_readings_are_fixed

    additions_under_own_id = additions.all_changes(
      before.additions,
      ((pool_id, _, _), _, added) => { added is none or added?.owner == pool_id },
    )

    kept_additions_under_own_id =
      tx.keeps_rule("an addition belongs to the pool that it's under", additions_under_own_id)
    proved require kept_additions_under_own_id

    added_by_person = additions.all_changes(before.additions, ((pool_id, _, _), _, added) => {
      added is none or before.role(tx.user_id, pool_id) is not none
    })

    kept_added_by_person =
      tx.keeps_rule("only a pool's people record its additions", added_by_person)
    proved require kept_added_by_person

    // Otherwise a wait could be cut short, or a dose be offered again.
    additions_are_fixed = additions.all_changes(before.additions, ((pool_id, _, _), was, now) => {
      was is none or (now is none and not pools.has(pool_id))
    })

    kept_additions_are_fixed =
      tx.keeps_rule("an addition stays as it is for as long as its pool does", additions_are_fixed)
    proved require kept_additions_are_fixed

    tx.guard_rule(
      "a member manages at most 1,000 pools",
      roles.count_by(it => it.manager, tx.user_id) <= 1_000,
      message: "You have too many pools.",
    )

    has_room = roles.all_changes(
      before.roles,
      ((_, pool_id), _, _) => roles.count_by(it => it.pool, pool_id) <= 100,
    )
    tx.guard_rule(
      "a pool has at most 100 people",
      has_room,
      message: "The pool has too many people.",
    )
  }
}

// Whether the change is made for the pool's manager, who for a new pool is whoever it names.
fn manages(before: State, after: State, tx: Tx, pool_id: Str) -> Bool {
  if before.pools.has(pool_id) { return before.role(tx.user_id, pool_id) is some(:manager) }
  after.pools.has(pool_id) and after.role(tx.user_id, pool_id) is some(:manager)
}

// Whether the change is made for the pool's manager, or one of its technicians or test strips.
fn tests(state: State, tx: Tx, pool_id: Str) -> Bool {
  state.role(tx.user_id, pool_id) is some(:manager | :technician) or is_by_strip(tx, pool_id)
}

pub fn is_by_strip(tx: Tx, pool_id: Str) -> Bool {
  api_keys.list(tx.members, :team(pool_id)).any(key => tx.user_id == "key:{key.id}")
}
