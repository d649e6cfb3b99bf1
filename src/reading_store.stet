// Saves and finds a pool's readings, in the order that they were taken. readings.stet has their
// routes.
import server/private_rows { Private }
import server/saved_state { Tx }
import ./access { Permit }
import ./addition_store
import ./dating
import ./state { Reading, ReadingKey, Source, State }
import ./water { Water }

pub data SavedReading { id: Text, taken_at: Moment, reading: Reading }

pub fn SavedReading.of_row(key: ReadingKey, reading: Reading) -> SavedReading {
  (_, taken_at, id) = key
  SavedReading { id, taken_at, reading }
}

// The key of the reading that was taken last. Of two that tie, it's the one that arrived last.
pub fn latest_key(state: State, pool_id: Str) -> ReadingKey? {
  claim if result is some(key) { key.0 == pool_id and state.readings.row(key) is not none }
  claim every key: ReadingKey {
    if key.0 == pool_id and state.readings.row(key) is not none {
      result is some(latest) and key.1 <= latest.1 and (key.1 < latest.1 or key.2 <= latest.2)
    }
  }

  state.readings.all().under(pool_id).reversed().limit(1).keys().first()
}

pub fn record(
  edit state: State,
  edit tx: Tx,
  permit: Permit,
  water: Water,
  source: Source,
  stated_time: Moment?,
) -> SavedReading {
  // Only a time in the future is refused, or a strip's that's over 30 days old.
  claim fails
    == (stated_time is some(time)
      and (time > (old tx).now + 5m or (source is :test_strip and time < (old tx).now - 720h)))

  // It adds just this reading to the permit's pool, and returns it as it's saved.
  claim if succeeds {
    key = (permit.pool_id(), result.taken_at, result.id)
    state.readings.differs_only_at((old state).readings, key)
      and state.readings.row(key) is some(stored)
      and permit.open(stored) == result.reading
      and result.reading.water == water
      and result.reading.source == source
  }

  // It's mistimed only if one of the pool's additions is dated over five minutes ahead.
  claim if succeeds and result.reading.is_mistimed {
    addition_store.has_addition_after(state, permit, tx.now + 5m)
  }

  // A late reading keeps its own time, so it can't pass for a newer one.
  claim if succeeds and stated_time is some(time) {
    result.taken_at >= min(time, tx.now)
      and (result.taken_at <= time
        or (time >= tx.now - 5m and has_reading_from(old state, permit.pool_id(), tx.now + 5m)))
  }

  // It's dated in the future only to follow a reading that already is.
  claim if succeeds {
    result.taken_at <= tx.now or has_reading_from(old state, permit.pool_id(), result.taken_at)
  }

  // It isn't hidden behind a saved reading that it follows.
  claim if succeeds {
    every key: ReadingKey {
      if key.0 == permit.pool_id()
          and state.readings.row(key) is not none
          and follows(stated_time, key.1, tx.now) {
        key.1 <= result.taken_at
      }
    }
  }

  if source is :test_strip { dating.refuse_stale_upload(stated_time, tx.now) }
  pool_id = permit.pool_id()
  taken_at = dating.time_taken(stated_time, tx.now, latest_key(state, pool_id)?.1)
  key: ReadingKey = (pool_id, taken_at, tx.new_id())
  is_mistimed =
    addition_store.last_added_at(state, permit) is some(time) and dating.is_in_future(time, tx.now)
  reading = Reading { water, source, is_mistimed }
  state.readings.insert(key, Private(pool_id, reading))
  SavedReading.of_row(key, reading)
}

// Whether a reading that arrives `now` is known to be no older than one that was saved for the time
// `saved`. It is if it's undated, or dated no earlier. So is one that was taken just now, if
// `saved` is far enough in the future to have come from a wrong clock.
spec fn follows(stated: Moment?, saved: Moment, now: Moment) -> Bool {
  time = stated else return true
  time >= saved or (time >= now - 5m and saved > now + 5m)
}

pub spec fn has_reading_from(state: State, pool_id: Str, time: Moment) -> Bool {
  any key: ReadingKey {
    key.0 == pool_id and state.readings.row(key) is not none and key.1 >= time
  }
}
