// Saves and finds a pool's readings, in the order that they were taken. readings.stet has their
// routes.
import server/private_rows { Private }
import server/saved_state { Tx }
import ./access { Permit }
import ./addition_store
import ./dating
import ./state { Reading, ReadingKey, Source, State }
import ./water { Water }

// The key of the reading that was taken last. Of two that tie, it's the one that arrived last.
pub fn latest_key(state: State, pool_id: Str) -> ReadingKey? {
  claim if result is some(key) { key.0 == pool_id and state.readings.row(key) is not none }
  claim every key: ReadingKey {
    if key.0 == pool_id and state.readings.row(key) is not none {
      result is some(latest) and key.1 <= latest.1 and (key.1 < latest.1 or key.2 <= latest.2)
    }
  }

  state.readings.all().under(pool_id).reversed().limit(1).keys().first()
}

pub fn record(
  edit state: State,
  edit tx: Tx,
  permit: Permit,
  water: Water,
  source: Source,
  stated_time: Moment?,
) -> ReadingKey {
  // Only a time in the future is refused, or a strip's that's over 30 days old.
  claim fails
    == (stated_time is some(time)
      and (time > (old tx).now + 5m or (source is :test_strip and time < (old tx).now - 720h)))

  // It adds just this reading to the permit's pool.
  claim if succeeds {
    result.0 == permit.pool_id()
      and state.readings.differs_only_at((old state).readings, result)
      and state.readings.row(result) is some(stored)
      and permit.open(stored).water == water
      and permit.open(stored).source == source
  }

  // It's mistimed only if one of the pool's additions is dated over five minutes ahead.
  claim if succeeds and state.readings.row(result) is some(stored) {
    not permit.open(stored).is_mistimed
      or addition_store.has_addition_after(state, permit, tx.now + 5m)
  }

  // A late reading keeps its own time, so it can't pass for a newer one.
  claim if succeeds and stated_time is some(time) {
    result.1 >= min(time, tx.now)
      and (result.1 <= time
        or (time >= tx.now - 5m and has_reading_from(old state, result.0, tx.now + 5m)))
  }

  // It's dated in the future only to follow a reading that already is.
  claim if succeeds {
    result.1 <= tx.now or has_reading_from(old state, result.0, result.1)
  }

  // It isn't hidden behind a saved reading that it follows.
  claim if succeeds {
    every key: ReadingKey {
      if key.0 == result.0
          and state.readings.row(key) is not none
          and follows(stated_time, key.1, tx.now) {
        key.1 <= result.1
      }
    }
  }

  if source is :test_strip { dating.refuse_stale_upload(stated_time, tx.now) }
  pool_id = permit.pool_id()
  taken_at = dating.time_taken(stated_time, tx.now, latest_key(state, pool_id)?.1)
  key: ReadingKey = (pool_id, taken_at, tx.new_id())
  is_mistimed =
    addition_store.last_added_at(state, permit) is some(time) and dating.is_in_future(time, tx.now)
  state.readings.insert(key, Private(pool_id, Reading { water, source, is_mistimed }))
  key
}

// Whether a reading that arrives `now` is known to be no older than one that was saved for the time
// `saved`. It is if it's undated, or dated no earlier. So is one that was taken just now, if
// `saved` is far enough in the future to have come from a wrong clock.
spec fn follows(stated: Moment?, saved: Moment, now: Moment) -> Bool {
  time = stated else return true
  time >= saved or (time >= now - 5m and saved > now + 5m)
}

pub spec fn has_reading_from(state: State, pool_id: Str, time: Moment) -> Bool {
  any key: ReadingKey {
    key.0 == pool_id and state.readings.row(key) is not none and key.1 >= time
  }
}
