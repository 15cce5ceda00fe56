// The route that downloads a run's marked trace. A download that looks complete is whole, because:
// - Its length is sent first, so a client can tell a part from the whole, even over HTTP/1.0.
// - The length and the body both come from `marked_csv.write`, fed by `State.batch`, and a saved
//   trace never changes.
// - That only ends once it has written the trace's number of packets. If the trace is deleted
//   first, the next batch fails to read, and the response breaks off short of its length.
import server/http { Anyone, Request }
import server/sheets
import server/verbs { Verbs }
import ./heavy
import ./marked_csv
import ./marker { Settings }
import ./state { database, State }

pub fn add_routes(edit router: http.Router<()>) {
  // A download takes as long as its client needs.
  router.with(
    http.Options { ..heavy.options(), time_limit: forever },
    group => group.stream("GET /traces/:id/runs/:number/marked.csv", download),
  )
}

fn download(_: Anyone, edit out: http.Stream, request: Request, id: Str, number: Int) {
  (upload, run) = database.read(request, state => (state.upload(id), state.run(id, number)))
  size = heavy.in_turn(() => database.read(request, state => measure(state, id, run.settings)))
  head = http.user_file_download(sheets.content_type, "{upload.name}-run-{number}.csv", body: [])

  // While this waits for its client, it holds no turn, and only one batch of packets.
  out.send_with(head, to => {
    to.set_length(size)
    marked_csv.write(
      run.settings,
      upload.packet_count,
      position => database.read(request, state => state.batch(id, position)),
      chunk => to.add(chunk),
    )
  })
}

// The largest CSV is over 130 MB, which is too much to hold until it's sent. So it's written once
// just to count its bytes.
fn measure(state: State, id: Str, settings: Settings) -> Size {
  var size: Size = 0
  marked_csv.write(
    settings,
    state.upload(id).packet_count,
    position => state.batch(id, position),
    chunk => size += chunk.size,
  )

  size
}
