// The routes for pools.
import json { Json }
import server/http { Created, Reply, Request, Response, SignedIn }
import server/private_rows { Private }
import server/verbs { Verbs }
import ./access
import ./paging
import ./products { Liters }
import ./state { database, Pool, PoolName, Role, State }

pub fn add_routes(edit router: http.Router<Text>) {
  router.write("POST /pools", create)
  router.read("GET /pools", list)
  router.read("GET /pools/:id", show)
  router.write("PATCH /pools/:id", change)
}

data Details is Json { name: PoolName, volume_liters: Liters }

fn Details.pool(self) -> Pool { Pool { name: @name, volume: @volume_liters } }

// `role` is the caller's.
data PoolView is Json { id: Text, name: Text, volume_liters: Liters, role: Role }

data PoolList { pools: List<PoolView>, next: Text? }
PoolList is Json { writes_null = true }

fn view_of(state: State, caller: SignedIn<Text>, id: Str) -> PoolView {
  pool = access.permit(state, caller, id, :view).pool(state)
  role = state.role(caller.id, id) else panic("a permit takes a role")
  PoolView { id, name: pool.name, volume_liters: pool.volume, role }
}

fn create(caller: SignedIn<Text>, request: Request, details: Details) -> Response {
  database.write(request, caller, (state, tx) => {
    id = tx.new_id()
    state.pools.insert(id, Private(id, details.pool()))
    state.roles.insert((tx.user_id, id), :manager)
    Created(view_of(state, caller, id)).respond()
  })
}

fn list(caller: SignedIn<Text>, request: Request, wanted: paging.Wanted) -> PoolList {
  database.read(request, state => {
    page = state.roles.all().under(caller.id).page(wanted.from, wanted.limit, ((_, id), _) => id)
    PoolList { pools: page.items.map(id => view_of(state, caller, id)), next: page.next }
  })
}

fn show(caller: SignedIn<Text>, request: Request, id: Str) -> PoolView {
  database.read(request, state => view_of(state, caller, id))
}

fn change(
  caller: SignedIn<Text>,
  request: Request,
  id: Str,
  patch: http.Patch<Details>,
) -> Response {
  database.write(request, caller, (state, tx) => {
    pool = access.change_permit(state, tx, id, :manage).pool(state)
    details = patch.applied_to(Details { name: pool.name, volume_liters: pool.volume })
    state.pools.put(id, Private(id, details.pool()))
    http.json_of(200, view_of(state, caller, id))
  })
}
