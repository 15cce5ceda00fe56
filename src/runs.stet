// The routes that make and show runs.
import markup
import server/http { Anyone, Body, NoLimit, Request, Response }
import server/rules
import server/sheets
import server/verbs { Verbs }
import ./heavy
import ./layout
import ./marked_csv
import ./marker
import ./paging { PacketNumber }
import ./run_page
import ./sent_fields
import ./settings_form
import ./state { database }

pub fn add_routes(edit router: http.Router<()>) {
  router.with(heavy.options(), group => {
    group.write("POST /traces/:id/runs", add)
    group.read("GET /traces/:id/runs/:number", show)
  })

  // The largest trace's sheet can be over 130 MB, and is copied once it's written.
  download_options = http.Options { ..heavy.options(), memory: 768 << 20 }
  router.with(
    download_options,
    group => group.read("GET /traces/:id/runs/:number/marked.csv", download),
  )
}

fn add(_: Anyone<NoLimit>, request: Request, id: Str, body: Body) -> Response {
  upload = database.read(request, state => state.upload(id))
  sent = sent_fields.in_body(request, body)
  settings = settings_form.read_run(sent_fields.in_address(request), sent) catch mistake {
    form = settings_form.filled_from(sent)
    content: Html = "{layout.problem(mistake.message)}{form.html(id)}"
    return layout.respond(400, "New run of {upload.name}", content)
  }

  run = heavy.with_trace(request, id, loaded => loaded.prepare_run(settings))
  database.write(request, rules.no_caller(), (state, _) => {
    number = state.add_run(run)
    http.redirect("/traces/{id}/runs/{number}")
  })
}

data Position is http.Query { from: PacketNumber = 1 }

fn show(_: Anyone, request: Request, id: Str, number: Int, position: Position) -> Response {
  (upload, run) = database.read(request, state => (state.upload(id), state.run(id, number)))
  results = heavy.with_trace(request, id, loaded => {
    run_page.results(id, loaded.trace, run.settings, position.from)
  })

  layout.respond(
    200,
    "Run {number} of {upload.name}",
    """
      <nav><a href="/traces/{id}">All runs of this trace</a>
      <a href="/traces/{id}/runs/{number}/marked.csv">Download the marked trace (CSV)</a></nav>
      {results}
      """,
  )
}

fn download(_: Anyone, request: Request, id: Str, number: Int) -> Response {
  (upload, run) = database.read(request, state => (state.upload(id), state.run(id, number)))
  sheet = heavy.with_trace(request, id, loaded => {
    marked_csv.sheet_of(loaded.trace.packets, marker.mark(loaded.trace, run.settings))
  })

  sheets.download("{upload.name}-run-{number}.csv", sheet)
}
