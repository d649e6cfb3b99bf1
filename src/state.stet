// The stored data, and the rules that every change to it follows.
import server/private_rows { Private }
import server/saved_state { Tx }
import server/store
import ./products { Liters }

pub type PoolName = Text where 1 <= it.char_count() <= 200
pub data Pool { name: PoolName, volume: Liters }

// A Private row's owner is the id of its pool, and only access.stet can look inside one.
pub type State { pub pools: store.Table<Text, Private<Pool>> = store.Table() }
pub State is store.Tables

pub const database = saved_state.Database<State>.new()

pub State is saved_state.Stored {
  keeps_members = true

  fn rules(before: State, after: State, edit tx: Tx) {
    // A new table won't compile until it's listed here.
    State { pools } = after

    under_own_id =
      pools.all_changes(before.pools, (id, _, pool) => pool is none or pool?.owner == id)
    tx.guard_rule("a pool's row belongs to that pool", under_own_id)
  }
}
