// A pool's readings, in the order that they were taken.
import error
import server/private_rows { Private }
import server/saved_state { Tx }
import ./access { Permit }
import ./state { AdditionKey, Reading, ReadingKey, Source, State }
import ./water { Water }

// How far ahead of the server's a caller's clock may be.
pub const clock_tolerance = 5m

// A strip that dates an upload further back than these 30 days has probably had its clock reset.
const max_upload_age = 720h

// The key of the reading that was taken last. Of two that tie, it's the one that arrived last.
pub fn latest_key(state: State, pool_id: Str) -> ReadingKey? {
  claim if result is some(key) { key.0 == pool_id and state.readings.row(key) is not none }
  claim every key: ReadingKey {
    if key.0 == pool_id and state.readings.row(key) is not none {
      result is some(latest) and key.1 <= latest.1 and (key.1 < latest.1 or key.2 <= latest.2)
    }
  }

  state.readings.all().under(pool_id).reversed().limit(1).keys().first()
}

pub fn record(
  edit state: State,
  edit tx: Tx,
  permit: Permit,
  water: Water,
  source: Source,
  stated_time: Moment?,
) -> ReadingKey {
  // Only a time in the future is refused, or a strip's that's over 30 days old.
  claim fails
    == (stated_time is some(time)
      and (time > (old tx).now + 5m or (source is :test_strip and time < (old tx).now - 720h)))

  // It adds just this reading to the permit's pool.
  claim if succeeds {
    result.0 == permit.pool_id()
      and state.readings.differs_only_at((old state).readings, result)
      and state.readings.row(result) is some(stored)
      and permit.open(stored).water == water
      and permit.open(stored).source == source
  }

  // It's mistimed only if one of the pool's additions is dated over five minutes ahead.
  claim if succeeds and state.readings.row(result) is some(stored) {
    not permit.open(stored).is_mistimed or has_addition_after(state, permit, tx.now + 5m)
  }

  // A late reading keeps its own time, so it can't pass for a newer one.
  claim if succeeds and stated_time is some(time) {
    result.1 >= min(time, tx.now)
      and (result.1 <= time
        or (time >= tx.now - 5m and has_reading_from(old state, result.0, tx.now + 5m)))
  }

  // It's dated in the future only to follow a reading that already is.
  claim if succeeds {
    result.1 <= tx.now or has_reading_from(old state, result.0, result.1)
  }

  // It isn't hidden behind a saved reading that it follows.
  claim if succeeds {
    every key: ReadingKey {
      if key.0 == result.0
          and state.readings.row(key) is not none
          and follows(stated_time, key.1, tx.now) {
        key.1 <= result.1
      }
    }
  }

  if source is :test_strip and stated_time is some(time) and time < tx.now - max_upload_age {
    fail error.bad_request(
      "taken_at is over 30 days ago, so check the clock",
      code: "stale_reading",
    )
  }

  pool_id = permit.pool_id()
  taken_at = time_taken(stated_time, tx.now, latest_key(state, pool_id)?.1)
  key: ReadingKey = (pool_id, taken_at, tx.new_id())
  is_mistimed = last_added_at(state, permit) is some(time) and time > tx.now + clock_tolerance
  state.readings.insert(key, Private(pool_id, Reading { water, source, is_mistimed }))
  key
}

// This takes the index, since the addition that mixes in last needn't be the last that was added.
fn last_added_at(state: State, permit: Permit) -> Moment? {
  rows = state.additions.all_by(it => it.added).under(permit.pool_id()).reversed()
  key = try rows.limit(1).keys().first()
  if key.0 != permit.pool_id() { panic("an addition is indexed under its own pool") }
  permit.open(state.additions.get(key) else panic("the key was just found")).added_at
}

spec fn has_addition_after(state: State, permit: Permit, time: Moment) -> Bool {
  any key: AdditionKey {
    key.0 == permit.pool_id()
      and state.additions.row(key) is some(stored)
      and permit.open(stored).added_at > time
  }
}

// Whether a reading that arrives `now` is known to be no older than one that was saved for the time
// `saved`. It is if it's undated, or dated no earlier. So is one that was taken just now, if
// `saved` is far enough in the future to have come from a wrong clock.
spec fn follows(stated: Moment?, saved: Moment, now: Moment) -> Bool {
  time = stated else return true
  time >= saved or (time >= now - 5m and saved > now + 5m)
}

pub spec fn has_reading_from(state: State, pool_id: Str, time: Moment) -> Bool {
  any key: ReadingKey {
    key.0 == pool_id and state.readings.row(key) is not none and key.1 >= time
  }
}

// A reading that was dated in the future would hide the ones that are really taken after it.
fn time_taken(stated: Moment?, now: Moment, latest: Moment?) -> Moment {
  // This is after `now` only if the server's clock has been set back.
  newest = max(now, latest else now)
  time = stated else return newest
  if time > now + clock_tolerance {
    fail error.bad_request("taken_at is in the future", code: "future_reading")
  }

  // Two clocks agree that this one was just taken, so it's the latest reading's date that's wrong.
  if newest > now + clock_tolerance and time >= now - clock_tolerance { return newest }
  min(time, newest)
}
