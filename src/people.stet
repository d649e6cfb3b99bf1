// The routes that share a pool with its technicians and owners.
import error
import json { Json }
import server/http { Request, Response, SignedIn }
import server/verbs { Verbs }
import ./access
import ./state { database, Role, State }

pub fn add_routes(edit router: http.Router<Text>) {
  router.write("PUT /pools/:id/people/:member_id", give_role)
  router.read("GET /pools/:id/people", list)
  router.write("DELETE /pools/:id/people/:member_id", remove)
}

data Person is Json { id: Text, name: Text, role: Role }
data People is Json { people: List<Person> }

type SharedRole = Role where it is not :manager, "must be technician or owner"
data NewRole is Json { role: SharedRole }

// Lets a member in, or changes the role that they have. It takes their id, which they have to hand
// over. With a name, a stranger could put a pool in their list, and a typo could let a stranger in.
fn give_role(
  caller: SignedIn<Text>,
  request: Request,
  id: Str,
  member_id: Str,
  new: NewRole,
) -> Response {
  database.write(request, caller, (state, tx) => {
    _ = access.change_permit(state, tx, id, :manage)
    member = tx.members.get(member_id)
      else fail error.new(404, "no member has that id", code: "no_such_member")
    refuse_manager(state, member.id, id)
    state.roles.put((member.id, id), new.role)
    http.json_of(200, Person { id: member.id, name: member.name, role: new.role })
  })
}

fn list(caller: SignedIn<Text>, request: Request, id: Str) -> People {
  roles = database.read(request, state => {
    _ = access.permit(state, caller, id, :manage)
    state.roles.all_with_key(it => it.pool, id).to_list()
  })

  // A member who has just closed their account keeps their role until it's cleared away.
  members = database.members()
  people = roles.filter_map((((member_id, _), role)) => {
    Person { id: member_id, name: (try members.get(member_id)).name, role }
  })

  People { people }
}

fn remove(caller: SignedIn<Text>, request: Request, id: Str, member_id: Str) -> Response {
  database.write(request, caller, (state, tx) => {
    _ = access.change_permit(state, tx, id, access.action_to_remove(tx, member_id))
    _ = error.found(state.role(member_id, id))
    refuse_manager(state, member_id, id)
    state.roles.remove((member_id, id))
    tx.withhold_stored_responses(member_id)
    http.empty(204)
  })
}

fn refuse_manager(state: State, member_id: Str, pool_id: Str) {
  if state.role(member_id, pool_id) is some(:manager) {
    fail error.conflict("a pool keeps its manager", code: "is_manager")
  }
}
