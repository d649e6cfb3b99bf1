// How much a member, or a pool's test strips, may record.
import error
import server/http { Response }
import server/rate

// These are for each member and each pool. A quota on the total would one day refuse every new
// reading, and leave an old plan on offer.
pub const visits = rate.Rate { name: "visits", n: 10_000, per: 24h, burst: 10_000 }
pub const uploads = rate.Rate { name: "uploads", n: 1, per: 1m, burst: 300 }

// A write that saves nothing doesn't count, or one faulty strip could keep all of its pool's out.
pub fn within_limit(
  limit: rate.Rate,
  key: Str,
  write: fn() -> Response fails error.Error,
) -> Response {
  receipt = rate.try_charge(limit, key, 1) else fail rate.over_limit_error(limit, key)
  response = write() catch e {
    if e.had_no_effect() { rate.refund(limit, take receipt) } else { rate.commit(take receipt) }
    fail e
  }

  if response.is_repeat { rate.refund(limit, take receipt) } else { rate.commit(take receipt) }
  response
}
