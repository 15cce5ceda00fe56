// The routes that make and show runs.
import markup
import server/http { Anyone, NoLimit, Request, Response }
import server/rules
import server/verbs { Verbs }
import ./heavy
import ./layout
import ./marker
import ./paging { PacketNumber }
import ./run_page
import ./settings_form { SettingsForm }
import ./state { database, Run }

pub fn add_routes(edit router: http.Router<()>) {
  router.with(heavy.options(), group => {
    group.write("POST /traces/:id/runs", add)
    group.read("GET /traces/:id/runs/:number", show)
  })
}

fn add(_: Anyone<NoLimit>, request: Request, id: Str, form: SettingsForm) -> Response {
  upload = database.read(request, state => state.upload(id))
  settings = form.settings() catch mistake {
    content: Html = "{layout.problem(mistake.message)}{form.html(id)}"
    return layout.respond(400, "New run of {upload.name}", content)
  }

  totals = heavy.with_trace(request, upload, trace => {
    marker.add_up(trace.packets, marker.mark(trace, settings))
  })

  database.write(request, rules.no_caller(), (state, _) => {
    number = state.add_run(id, Run { settings, totals })
    http.redirect("/traces/{id}/runs/{number}")
  })
}

data Position is http.Query { from: PacketNumber = 1 }

fn show(_: Anyone, request: Request, id: Str, number: Int, position: Position) -> Response {
  (upload, run) = database.read(request, state => (state.upload(id), state.run(id, number)))
  results = heavy.with_trace(request, upload, trace => {
    run_page.results(id, trace, run.settings, position.from)
  })

  layout.respond(
    200,
    "Run {number} of {upload.name}",
    """
      <nav><a href="/traces/{id}">All runs of this trace</a></nav>
      {results}
      """,
  )
}
