// The routes that make and show runs.
import markup
import server/exports
import server/http { Anyone, NoLimit, Request, Response }
import server/rules
import server/sheets
import server/verbs { Verbs }
import ./heavy
import ./layout
import ./marked_csv
import ./marker
import ./paging { PacketNumber }
import ./run_page
import ./settings_form { SettingsForm }
import ./state { database, Run }

pub fn add_routes(edit router: http.Router<()>) {
  router.with(heavy.options(), group => {
    group.write("POST /traces/:id/runs", add)
    group.read("GET /traces/:id/runs/:number", show)
  })

  router.with(
    exports.long,
    group => group.stream("GET /traces/:id/runs/:number/marked.csv", download),
  )
}

fn add(_: Anyone<NoLimit>, request: Request, id: Str, form: SettingsForm) -> Response {
  upload = database.read(request, state => state.upload(id))
  settings = form.settings() catch mistake {
    content: Html = "{layout.problem(mistake.message)}{form.html(id)}"
    return layout.respond(400, "New run of {upload.name}", content)
  }

  totals = heavy.with_trace(request, id, trace => {
    marker.add_up(trace.packets, marker.mark(trace, settings))
  })

  database.write(request, rules.no_caller(), (state, _) => {
    number = state.add_run(id, Run { settings, totals })
    http.redirect("/traces/{id}/runs/{number}")
  })
}

data Position is http.Query { from: PacketNumber = 1 }

fn show(_: Anyone, request: Request, id: Str, number: Int, position: Position) -> Response {
  (upload, run) = database.read(request, state => (state.upload(id), state.run(id, number)))
  results = heavy.with_trace(request, id, trace => {
    run_page.results(id, trace, run.settings, position.from)
  })

  layout.respond(
    200,
    "Run {number} of {upload.name}",
    """
      <nav><a href="/traces/{id}">All runs of this trace</a>
      <a href="/traces/{id}/runs/{number}/marked.csv">Download the marked trace (CSV)</a></nav>
      {results}
      """,
  )
}

const rows_per_batch = 2_000

// The rows go to a temporary file, so a slow download holds neither a turn nor the trace's memory.
fn download(_: Anyone, edit out: http.Stream, request: Request, id: Str, number: Int) {
  (upload, run) = database.read(request, state => (state.upload(id), state.run(id, number)))

  // A caller gets one export at a time. Engineers may share an address, so each run counts apart.
  caller = "{request.source()}/{id}/{number}"
  exports.send_with(
    database.upload_folder().path,
    caller,
    exports.File { name: "{upload.name}-run-{number}.csv", content_type: sheets.content_type },
    spool => heavy.in_turn(() => {
      marked = heavy.read_trace(request, id, trace => {
        Frozen.of((trace.packets, marker.mark(trace, run.settings)))
      })

      var sheet = marked_csv.new_sheet()
      for at, packet in marked.0 {
        marked_csv.add_row(edit sheet, at + 1, packet, marked.1[at])
        if at % rows_per_batch == 0 { sheets.add(edit spool, edit sheet) }
      }

      sheets.add(edit spool, edit sheet)
    }),
    () => true,
    edit out,
  )
}
