// The times that readings and additions are saved with, given that any clock may be wrong.
import error

// How far ahead of the server's a caller's clock may be.
const clock_tolerance = 5m

// A strip that dates an upload further back than these 30 days has probably had its clock reset.
const max_upload_age = 720h

// Whether a time is too far ahead for two clocks that are both about right.
pub fn is_in_future(time: Moment, now: Moment) -> Bool { time > now + clock_tolerance }

pub fn refuse_stale_upload(stated: Moment?, now: Moment) {
  if stated is some(time) and time < now - max_upload_age {
    fail error.bad_request(
      "taken_at is over 30 days ago, so check the clock",
      code: "stale_reading",
    )
  }
}

// A reading that was dated in the future would hide the ones that are really taken after it.
pub fn time_taken(stated: Moment?, now: Moment, latest: Moment?) -> Moment {
  // This is after `now` only if the server's clock has been set back.
  newest = max(now, latest else now)
  time = stated else return newest
  if is_in_future(time, now) {
    fail error.bad_request("taken_at is in the future", code: "future_reading")
  }

  // Two clocks agree that this one was just taken, so it's the latest reading's date that's wrong.
  if is_in_future(newest, now) and time >= now - clock_tolerance { return newest }
  min(time, newest)
}

pub fn time_added(stated: Moment?, wait: Duration, now: Moment, latest_reading: Moment?) -> Moment {
  // This is after `now` only if the server's clock has been set back.
  newest = max(now, latest_reading else now)
  time = stated else return newest
  if is_in_future(time, now) {
    fail error.bad_request("added_at is in the future", code: "future_addition")
  }

  // No reading can have shown what's still mixing, whatever date a wrong clock gave that reading.
  added_at = min(time, now)
  if now < added_at + wait <= newest { newest } else { added_at }
}
