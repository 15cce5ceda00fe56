// Limits on requests that work through a whole trace.
import error
import server/http
import server/slots

// The largest trace takes over 100 MB while it's being marked, so only a few are handled at once.
const max_at_once = 4

pub fn options() -> http.Options { http.Options { cpu: 10s, time_limit: 60s } }

pub fn in_turn<R, E>(work: fn() -> R fails E) -> R {
  slots.run_when_free("traces", () => max_at_once, 30s, work)
    else fail error.unavailable("too many traces are being worked on")
}
