// Work on a whole trace, and the limits on the requests that do it.
import error
import server/http
import server/slots
import ./state { database, LoadedTrace }

// The largest trace takes over 100 MB while it's being marked, so only a few are handled at once.
const max_at_once = 4

// For each route that saves, reads or deletes a trace's packets. A trace's size already bounds that
// work, so a shorter CPU limit would only refuse good requests on a slow machine.
pub fn options() -> http.Options { http.Options { cpu: 60s, time_limit: 60s } }

pub fn in_turn<R, E>(work: fn() -> R fails E) -> R {
  slots.run_when_free("traces", () => max_at_once, 30s, work)
    else fail error.unavailable("too many traces are being worked on")
}

// Reads a saved trace's packets, and returns what `work` makes of them.
pub fn with_trace<R: Copy + Owned>(
  request: http.Request,
  id: Str,
  work: pure fn(LoadedTrace) -> R fails error.Error,
) -> R {
  in_turn(() => {
    loaded = database.read(request, state => Frozen.of(state.load(id)))
    request.compute(() => work(loaded))
  })
}
