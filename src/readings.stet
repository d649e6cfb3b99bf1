// The routes that record and list a pool's readings. reading_store.stet saves them.
import format
import json { Json }
import server/http { Created, Reply, Request, Response, SignedIn }
import server/saved_state { Tx }
import server/verbs { Verbs }
import ./access
import ./allowance { uploads, visits, within_limit }
import ./paging
import ./reading_store { SavedReading }
import ./state { database, Source, State }
import ./water { Balance, Index, Water }

pub fn add_routes(edit router: http.Router<Text>) {
  router.write("POST /pools/:id/readings", record_visit)
  router.read("GET /pools/:id/readings", list)
  router.with(http.Options { caller_kinds: ["team_key"] }, group => {
    group.write("POST /strip/readings", upload)
  })
}

data NewReading is Json { water: format.Flat<Water>, taken_at: Moment? = none }

data ReadingView {
  id: Text,
  taken_at: Moment,
  source: Source,
  water: Water,
  saturation_index: Index?,
  balance: Balance,
}

ReadingView is Json { writes_null = true }

data ReadingList { readings: List<ReadingView>, next: Text? }
ReadingList is Json { writes_null = true }

fn view_of(saved: SavedReading) -> ReadingView {
  claim result.water == saved.reading.water and result.balance == saved.reading.water.balance()

  SavedReading { id, taken_at, reading } = saved
  water = reading.water
  ReadingView {
    id,
    taken_at,
    source: reading.source,
    water,
    saturation_index: water.index(),
    balance: water.balance(),
  }
}

fn record_visit(caller: SignedIn<Text>, request: Request, id: Str, new: NewReading) -> Response {
  reply = within_limit(visits, caller.id, () => database.write(request, caller, (state, tx) => {
    save(edit state, edit tx, access.change_permit(state, tx, id, :record_reading), new, :visit)
  }))

  with_current_verdict(reply)
}

fn upload(caller: SignedIn<Text>, request: Request, new: NewReading) -> Response {
  pool_id = access.pool_of_strip(database.members(), caller)
  reply = within_limit(uploads, pool_id, () => database.write(request, caller, (state, tx) => {
    save(edit state, edit tx, access.strip_permit(tx, caller), new, :test_strip)
  }))

  with_current_verdict(reply)
}

// A repeat gets the reply that was stored, perhaps by a release that judged the reading otherwise.
fn with_current_verdict(take reply: Response) -> Response {
  if not reply.is_repeat or reply.status != 201 { return reply }
  body = reply.bytes()?.utf8() else panic("a reading's reply is plain JSON")
  view = json.try_decode<ReadingView>(body) else panic("save made this reply")
  Created(ReadingView { ..view, balance: view.water.balance() }).respond().as_repeat()
}

// The reply has no plan, because a repeat of the request gets the same reply however late it comes.
fn save(
  edit state: State,
  edit tx: Tx,
  permit: access.Permit,
  new: NewReading,
  source: Source,
) -> Response {
  // What's recorded is the water and the time that were sent, and who sent them.
  claim if succeeds { reading_store.record returned _ }
  claim before reading_store.record(_, _, _, water, sender, stated_time) {
    water == new.water.value and sender == source and stated_time == new.taken_at
  }

  saved = reading_store.record(edit state, edit tx, permit, new.water.value, source, new.taken_at)
  Created(view_of(saved)).respond()
}

// The latest comes first.
fn list(caller: SignedIn<Text>, request: Request, id: Str, wanted: paging.Wanted) -> ReadingList {
  database.read(request, state => {
    permit = access.permit(state, caller, id, :view)
    rows = state.readings.all().under(id).reversed()
    page = rows.page(wanted.from, wanted.limit, (key, stored) => {
      view_of(SavedReading.of_row(key, permit.open(stored)))
    })

    ReadingList { readings: page.items, next: page.next }
  })
}
