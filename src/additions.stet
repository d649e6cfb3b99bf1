// The routes that record and list what has been added to a pool. addition_store.stet saves it.
import json { Json }
import server/http { Created, Reply, Request, Response, SignedIn }
import server/saved_state { Tx }
import server/verbs { Verbs }
import ./access
import ./addition_store { SavedAddition }
import ./allowance { visits, within_limit }
import ./paging
import ./products { Product, Unit }
import ./state { Addition, Amount, database, State }

pub fn add_routes(edit router: http.Router<Text>) {
  router.write("POST /pools/:id/additions", record)
  router.read("GET /pools/:id/additions", list)
}

data NewAddition is Json { product: Product, amount: Amount, added_at: Moment? = none }

data AdditionView is Json {
  id: Text,
  product: Product,
  amount: Amount,
  unit: Unit,
  added_at: Moment,
  mixed_at: Moment,
}

data AdditionList { additions: List<AdditionView>, next: Text? }
AdditionList is Json { writes_null = true }

fn view_of(recorded: SavedAddition) -> AdditionView {
  SavedAddition { id, addition, mixed_at } = recorded
  Addition { product, amount, added_at } = addition
  AdditionView { id, product, amount, unit: product.unit, added_at, mixed_at }
}

fn record(caller: SignedIn<Text>, request: Request, id: Str, new: NewAddition) -> Response {
  within_limit(visits, caller.id, () => database.write(request, caller, (state, tx) => {
    save(edit state, edit tx, access.change_permit(state, tx, id, :record_addition), new)
  }))
}

fn save(edit state: State, edit tx: Tx, permit: access.Permit, new: NewAddition) -> Response {
  // What's recorded is what was sent.
  claim if succeeds { addition_store.record returned _ }
  claim before addition_store.record(_, _, _, product, amount, stated_time) {
    product == new.product and amount == new.amount and stated_time == new.added_at
  }

  recorded =
    addition_store.record(edit state, edit tx, permit, new.product, new.amount, new.added_at)
  Created(view_of(recorded)).respond()
}

// The latest comes first.
fn list(caller: SignedIn<Text>, request: Request, id: Str, wanted: paging.Wanted) -> AdditionList {
  database.read(request, state => {
    permit = access.permit(state, caller, id, :view)
    rows = state.additions.all_by(it => it.added).under(id).reversed()
    page = rows.page(wanted.from, wanted.limit, (key, stored) => {
      view_of(SavedAddition.of_row(key, permit.open(stored)))
    })

    AdditionList { additions: page.items, next: page.next }
  })
}
