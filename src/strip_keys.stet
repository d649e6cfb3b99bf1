// The routes that manage the keys of a pool's test strips. A key belongs to the pool, which is a
// "team" to server/api_keys.
import json { Json }
import server/account
import server/api_keys
import server/http { Request, Response, SignedIn }
import server/members
import server/verbs { Verbs }
import ./access
import ./state { database }

pub fn add_routes(edit router: http.Router<Text>) {
  router.with(members.slow, group => group.write("POST /pools/:id/keys", create))
  router.read("GET /pools/:id/keys", list)
  router.write("DELETE /pools/:id/keys/:key_id", revoke)
}

data NewKey is Json { label: Text, password: account.Password? = none }
data Keys is Json { keys: List<api_keys.Key> }

// A key outlasts the session that makes it, so a session over ten minutes old needs the password.
fn create(caller: SignedIn<Text>, request: Request, id: Str, new: NewKey) -> Response {
  // Check this first too, or a pool that's full of keys would give a stranger 409 and not 404.
  _ = access.permit(database.state(), caller, id, :manage)
  api_keys.create(
    request,
    caller,
    new.password,
    new.label,
    database,
    password_grace: 600s,
    (state, _, key) => {
      _ = access.permit(state, caller, id, :manage)
      http.json_of(201, key)
    },
    rights: :team(id),
    max_keys: 20,
  )
}

fn list(caller: SignedIn<Text>, id: Str) -> Keys {
  _ = access.permit(database.state(), caller, id, :manage)
  Keys { keys: api_keys.list(database.members(), :team(id)) }
}

fn revoke(caller: SignedIn<Text>, request: Request, id: Str, key_id: Str) -> Response {
  database.write(request, caller, (state, tx) => {
    _ = access.change_permit(state, tx, id, :manage)
    api_keys.revoke(edit tx, :team(id), key_id)
    http.empty(204)
  })
}
