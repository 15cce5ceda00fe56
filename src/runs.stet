// The routes that make and show runs.
import markup
import server/http { Anyone, Body, NoLimit, Request, Response }
import server/rules
import server/verbs { Verbs }
import ./heavy
import ./layout
import ./paging { PacketNumber }
import ./run_page
import ./sent_fields
import ./sent_settings
import ./setting_values { Mistake }
import ./settings_form
import ./state { database }

pub fn add_routes(edit router: http.Router<()>) {
  router.with(heavy.options(), group => {
    group.write("POST /traces/:id/runs", add)
    group.read("GET /traces/:id/runs/:number", show)
  })
}

fn add(_: Anyone<NoLimit>, request: Request, id: Str, body: Body) -> Response {
  upload = database.read(request, state => state.upload(id))
  sent = sent_fields.in_body(request, body)
  settings = sent_settings.read_run(sent_fields.in_address(request), sent) catch Mistake(mistake) {
    content: Html = "{layout.problem(mistake.message)}{settings_form.for_run(id, sent.fields)}"
    return layout.respond(400, "New run of {upload.name}", content)
  }

  run = heavy.with_trace(request, id, loaded => loaded.prepare_run(settings))
  database.write(request, rules.no_caller(), (state, _) => {
    number = state.add_run(run)
    http.redirect("/traces/{id}/runs/{number}")
  })
}

data Position is http.Query { from: PacketNumber = 1 }

fn show(_: Anyone, request: Request, id: Str, number: Int, position: Position) -> Response {
  (upload, run) = database.read(request, state => (state.upload(id), state.run(id, number)))
  results = heavy.with_trace(request, id, loaded => {
    run_page.results(id, loaded.trace, run.settings, position.from)
  })

  layout.respond(
    200,
    "Run {number} of {upload.name}",
    """
      <nav><a href="/traces/{id}">All runs of this trace</a>
      <a href="/traces/{id}/runs/{number}/marked.csv">Download the marked trace (CSV)</a></nav>
      {results}
      """,
  )
}
