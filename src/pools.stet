// The routes for pools.
import json { Json }
import server/http { Created, Reply, Request, Response, SignedIn }
import server/private_rows { Private }
import server/verbs { Verbs }
import ./products { Liters }
import ./state { database, Pool, PoolName }

pub fn add_routes(edit router: http.Router<Text>) { router.write("POST /pools", create) }

data Details is Json { name: PoolName, volume_liters: Liters }
data PoolView is Json { id: Text, name: Text, volume_liters: Liters }

fn create(caller: SignedIn<Text>, request: Request, details: Details) -> Response {
  database.write(request, caller, (state, tx) => {
    id = tx.new_id()
    state.pools.insert(id, Private(id, Pool { name: details.name, volume: details.volume_liters }))
    Created(PoolView { id, name: details.name, volume_liters: details.volume_liters }).respond()
  })
}
