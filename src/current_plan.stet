// The route for a pool's plan. It takes no reading, so there's no way to ask for an older one's.
import error
import format
import json { Json }
import settings
import server/cached
import server/http { Request, SignedIn }
import server/private_rows { Private }
import server/verbs { Verbs }
import ./access
import ./addition_store { SavedAddition }
import ./advice { Advice }
import ./products { Liters }
import ./progress
import ./reading_store { SavedReading }
import ./state { Addition, database, Pool, Reading, ReadingKey, Role, State }
import ./water { Water }

pub fn add_routes(edit router: http.Router<Text>) { router.read("GET /pools/:id/plan", show) }

// What a plan is worked out from.
data Basis { latest: SavedReading, volume: Liters }

data BasisView is Json { reading_id: Text, taken_at: Moment, water: Water, volume_liters: Liters }

// All that the reply takes from the store, as it was at one moment.
data Records { basis: Basis, counted: List<SavedAddition>, wait_until: Moment? }

data CurrentPlan { based_on: BasisView, advice: format.Flat<Advice>, wait_until: Moment? }
CurrentPlan is Json { writes_null = true }

fn show(caller: SignedIn<Text>, request: Request, id: Str) -> CurrentPlan {
  // The reply is based on what this request looked up for this pool. Its advice is the answer for
  // that water and that volume, after the additions that the reading doesn't show.
  claim if succeeds {
    any basis_for(_, permit) returned basis {
      permit.pool_id() == id
        and result.based_on == view_of(basis)
        and any cached.Cache<advice.Adviser>.ask(_, question) returned answer {
          question.pool_id == id
            and question.water == basis.latest.reading.water
            and question.volume == basis.volume
            and any addition_store.unmixed_at(_, same_permit, time) returned counted {
              same_permit.pool_id() == id
                and time == basis.latest.taken_at
                and result.advice.value
                  == progress.advice_after(answer, basis.latest, basis.volume, counted)
            }
        }
    }
  }

  // Its wait is the pool's, by the server's clock.
  claim if succeeds {
    any addition_store.wait_until(_, pool_id, time) returned until {
      pool_id == id
        and result.wait_until == until
        and any Clock.now() returned clock { clock == time }
    }
  }

  now = Clock.now()
  Records { basis, counted, wait_until } =
    database.read(request, state => look_up(state, caller, id, now))
  question = advice.Question {
    pool_id: id,
    volume: basis.volume,
    water: basis.latest.reading.water,
  }

  answer = settings.Given<advice.Cache>.get().ask(question)
  left = progress.advice_after(answer, basis.latest, basis.volume, counted)
  CurrentPlan { based_on: view_of(basis), advice: format.Flat(left), wait_until }
}

fn view_of(basis: Basis) -> BasisView {
  claim result.reading_id == basis.latest.id and result.taken_at == basis.latest.taken_at
  claim result.water == basis.latest.reading.water and result.volume_liters == basis.volume

  SavedReading { id, taken_at, reading } = basis.latest
  BasisView { reading_id: id, taken_at, water: reading.water, volume_liters: basis.volume }
}

fn look_up(state: State, caller: SignedIn<Text>, id: Str, now: Moment) -> Records {
  permit = access.permit(state, caller, id, :view)
  basis = basis_for(state, permit)
  counted = addition_store.unmixed_at(state, permit, basis.latest.taken_at)
  Records { basis, counted, wait_until: addition_store.wait_until(state, id, now) }
}

fn basis_for(state: State, permit: access.Permit) -> Basis {
  // A pool that has a reading isn't refused.
  claim every key: ReadingKey {
    if key.0 == permit.pool_id()
        and state.readings.row(key) is not none
        and state.pools.row(key.0) is not none {
      succeeds
    }
  }

  // None of the pool's readings was taken later, or at the same time with a later id.
  claim if succeeds {
    every key: ReadingKey {
      if key.0 == permit.pool_id() and state.readings.row(key) is not none {
        key.1 <= result.latest.taken_at
          and (key.1 < result.latest.taken_at or key.2 <= result.latest.id)
      }
    }
  }

  // The reading is the one that's saved under that time and id.
  claim if succeeds {
    state.readings.row((permit.pool_id(), result.latest.taken_at, result.latest.id)) is some(stored)
      and permit.open(stored) == result.latest.reading
  }

  // The volume is the pool's own, as it's saved now.
  claim if succeeds {
    state.pools.row(permit.pool_id()) is some(stored)
      and permit.open(stored).volume == result.volume
  }

  key = reading_store.latest_key(state, permit.pool_id())
    else fail error.new(404, "the pool has no readings yet", code: "no_readings")
  reading = permit.open(state.readings.get(key) else panic("the key was just found"))
  Basis { latest: SavedReading.of_row(key, reading), volume: permit.pool(state).volume }
}

type Outcome = found(Basis) | refused(error.Error)

fn outcome(state: State, caller: SignedIn<Text>, id: Str, now: Moment) -> Outcome {
  records = look_up(state, caller, id, now) catch refusal { return :refused(refusal) }
  :found(records.basis)
}

// Nothing calls this. It proves that adding or changing a pool, its people, its readings or its
// additions makes no difference to any basis or refusal that's looked up for someone who has no
// role there. addition_store.stet proves the same of the additions and the wait.
pub fn hides_other_pools(
  edit state: State,
  caller: SignedIn<Text>,
  asked_id: Str,
  now: Moment,
  key: ReadingKey,
  pool: Pool,
  reading: Reading,
  addition: Addition,
  member_id: Text,
  role: Role,
) -> ProofOnly<Bool> fails nothing {
  claim result

  hidden_id = key.0
  if state.role(caller.id, hidden_id) is not none or member_id == caller.id {
    return proof_only(true)
  }

  before = outcome(state, caller, asked_id, now)
  state.pools.put(hidden_id, Private(hidden_id, pool))
  state.roles.put((member_id, hidden_id), role)
  state.readings.put(key, Private(hidden_id, reading))
  state.additions.put(key, Private(hidden_id, addition))
  after = outcome(state, caller, asked_id, now)
  proof_only(identical(before, after))
}
