// What the two job services have in common: a token, retries, and a rate limit on detail requests.
import json { Json }
import rate_limit
import web

// Detail requests per minute. The upper bound is the rate limiter's.
pub type Rate = Int where 1 <= it <= 0x7fff_ffff

const timeout: Duration = 30s

// Every call only reads, so it's safe to repeat after any error that may pass.
const retry = web.Retry {
  max_attempts: 5,
  statuses: [429, 500, 502, 503, 504],
  first_delay: 1s,
  max_delay: 10s,
}

// Listing ads isn't rate-limited, so it has a client of its own.
pub type Service { pub readonly pages: web.Client, details: web.Client }

// `connect` returns a client that has the service's address and token.
pub fn Service.new<E>(rate: Rate, connect: fn() -> web.Client fails E) -> Service {
  max_rate = rate_limit.WindowLimit { n: rate, per: 1m }
  Service {
    pages: web.Client { ..connect(), timeout, retry },
    details: web.Client { ..connect(), timeout, retry, max_rate },
  }
}

// Returns none if the ad has been withdrawn since it was listed, or its id can't be asked for.
pub fn Service.detail<T: Json + Owned>(self, path: Url) -> T? {
  call = web.Request { headers: [("accept", "application/json")], decompress: true }
  result = @details.send(path, call)

  // The client won't send an id such as "..", and a service gives 414 for one that's too long.
  if result is :invalid(_) or result.status() is some(404 | 410 | 414) { return none }

  result.require_success(call).parse_json<T>()
}
