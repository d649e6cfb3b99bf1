// The route for a pool's plan. It takes no reading, so there's no way to ask for an older one's.
import error
import format
import json { Json }
import settings
import server/cached
import server/http { Request, SignedIn }
import server/private_rows { Private }
import server/verbs { Verbs }
import ./access
import ./addition_store { SavedAddition }
import ./advice { Advice }
import ./products { Liters }
import ./progress
import ./reading_store
import ./state { Addition, database, Pool, Reading, ReadingKey, Role, State }
import ./water { Water }

pub fn add_routes(edit router: http.Router<Text>) { router.read("GET /pools/:id/plan", show) }

// What a plan is worked out from.
data Basis {
  reading_id: Text,
  taken_at: Moment,
  water: Water,
  volume_liters: Liters,
  is_mistimed: Bool = false,
}

Basis is Json { skip is_mistimed }

// All that the reply takes from the store, as it was at one moment.
data Records { basis: Basis, counted: List<SavedAddition>, wait_until: Moment? }

data CurrentPlan { based_on: Basis, advice: format.Flat<Advice>, wait_until: Moment? }
CurrentPlan is Json { writes_null = true }

fn show(caller: SignedIn<Text>, request: Request, id: Str) -> CurrentPlan {
  // The reply is based on what this request looked up for this pool.
  claim if succeeds {
    any basis_for(_, permit) returned basis { permit.pool_id() == id and result.based_on == basis }
  }

  // Its advice is the answer for that water and that volume, after the additions that the reading
  // doesn't show. A mistimed reading's has no plan.
  claim if succeeds {
    any cached.Cache<advice.Adviser>.ask(_, question) returned answer {
      question.pool_id == id
        and question.water == result.based_on.water
        and question.volume == result.based_on.volume_liters
        and any addition_store.unmixed_at(_, permit, time) returned counted {
          permit.pool_id() == id
            and time == result.based_on.taken_at
            and result.advice.value
              == if result.based_on.is_mistimed {
                progress.without_plan(answer)
              } else {
                progress.advice_after(answer, question.water, question.volume, time, counted)
              }
        }
    }
  }

  // Its wait is the pool's, by the server's clock.
  claim if succeeds {
    any addition_store.wait_until(_, pool_id, time) returned until {
      pool_id == id
        and result.wait_until == until
        and any Clock.now() returned clock { clock == time }
    }
  }

  now = Clock.now()
  Records { basis, counted, wait_until } =
    database.read(request, state => look_up(state, caller, id, now))
  question = advice.Question { pool_id: id, volume: basis.volume_liters, water: basis.water }
  answer = settings.Given<advice.Cache>.get().ask(question)
  left = if basis.is_mistimed {
    progress.without_plan(answer)
  } else {
    progress.advice_after(answer, basis.water, basis.volume_liters, basis.taken_at, counted)
  }

  CurrentPlan { based_on: basis, advice: format.Flat(left), wait_until }
}

fn look_up(state: State, caller: SignedIn<Text>, id: Str, now: Moment) -> Records {
  permit = access.permit(state, caller, id, :view)
  basis = basis_for(state, permit)
  counted = addition_store.unmixed_at(state, permit, basis.taken_at)
  Records { basis, counted, wait_until: addition_store.wait_until(state, id, now) }
}

fn basis_for(state: State, permit: access.Permit) -> Basis {
  // A pool that has a reading isn't refused.
  claim every key: ReadingKey {
    if key.0 == permit.pool_id()
        and state.readings.row(key) is not none
        and state.pools.row(key.0) is not none {
      succeeds
    }
  }

  // None of the pool's readings was taken later, or at the same time with a later id.
  claim if succeeds {
    every key: ReadingKey {
      if key.0 == permit.pool_id() and state.readings.row(key) is not none {
        key.1 <= result.taken_at and (key.1 < result.taken_at or key.2 <= result.reading_id)
      }
    }
  }

  // The water is that reading's, and so is whether it's mistimed.
  claim if succeeds {
    state.readings.row((permit.pool_id(), result.taken_at, result.reading_id)) is some(stored)
      and permit.open(stored).water == result.water
      and permit.open(stored).is_mistimed == result.is_mistimed
  }

  // The volume is the pool's own, as it's saved now.
  claim if succeeds {
    state.pools.row(permit.pool_id()) is some(stored)
      and permit.open(stored).volume == result.volume_liters
  }

  key = reading_store.latest_key(state, permit.pool_id())
    else fail error.new(404, "the pool has no readings yet", code: "no_readings")
  reading = permit.open(state.readings.get(key) else panic("the key was just found"))
  (_, taken_at, reading_id) = key
  volume_liters = permit.pool(state).volume
  Basis {
    reading_id,
    taken_at,
    water: reading.water,
    volume_liters,
    is_mistimed: reading.is_mistimed,
  }
}

type Outcome = found(Basis) | refused(error.Error)

fn outcome(state: State, caller: SignedIn<Text>, id: Str, now: Moment) -> Outcome {
  records = look_up(state, caller, id, now) catch refusal { return :refused(refusal) }
  :found(records.basis)
}

// Nothing calls this. It proves that adding or changing a pool, its people, its readings or its
// additions makes no difference to any basis or refusal that's looked up for someone who has no
// role there. addition_store.stet proves the same of the additions and the wait.
pub fn hides_other_pools(
  edit state: State,
  caller: SignedIn<Text>,
  asked_id: Str,
  now: Moment,
  key: ReadingKey,
  pool: Pool,
  reading: Reading,
  addition: Addition,
  member_id: Text,
  role: Role,
) -> ProofOnly<Bool> fails nothing {
  claim result

  hidden_id = key.0
  if state.role(caller.id, hidden_id) is not none or member_id == caller.id {
    return proof_only(true)
  }

  before = outcome(state, caller, asked_id, now)
  state.pools.put(hidden_id, Private(hidden_id, pool))
  state.roles.put((member_id, hidden_id), role)
  state.readings.put(key, Private(hidden_id, reading))
  state.additions.put(key, Private(hidden_id, addition))
  after = outcome(state, caller, asked_id, now)
  proof_only(identical(before, after))
}
