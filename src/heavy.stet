// Work on a whole trace, and the limits on the requests that do it.
import error
import server/blobs
import server/http
import server/slots
import ./state { database }
import ./trace { Trace }
import ./trace_file

// The largest trace takes over 100 MB while it's being marked, so only a few are handled at once.
const max_at_once = 4

pub fn options() -> http.Options { http.Options { cpu: 10s, time_limit: 60s } }

pub fn in_turn<R, E>(work: fn() -> R fails E) -> R {
  slots.run_when_free("traces", () => max_at_once, 30s, work)
    else fail error.unavailable("too many traces are being worked on")
}

// Reads a saved trace's packets, and returns what `work` makes of them.
pub fn with_trace<R: Copy + Owned>(
  request: http.Request,
  id: Str,
  work: pure fn(Trace) -> R fails error.Error,
) -> R {
  in_turn(() => read_trace(request, id, work))
}

fn read_trace<R: Copy + Owned>(
  request: http.Request,
  id: Str,
  work: pure fn(Trace) -> R fails error.Error,
) -> R {
  blob = database.read(request, state => state.upload(id)).file.blob
  var contents = List<u8>()
  blobs.read(
    database.upload_folder(),
    blob,
    0,
    blob.size,
    chunk => contents.extend(chunk),
  ) catch failure {
    // If the trace has just been deleted, say that instead.
    _ = database.read(request, state => state.upload(id))
    fail failure
  }

  request.compute(() => work(parse_saved(contents)))
}

// `blobs.read` refuses a file that's damaged, so these are the bytes that were uploaded.
fn parse_saved(contents: [u8]) -> Trace {
  trace_file.parse(contents) catch _ { panic("a trace is parsed before it's saved") }
}
