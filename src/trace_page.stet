// A trace's page with its table of runs, and the routes that download its file and delete it.
import markup
import server/attachments
import server/http { Anyone, NoLimit, Request, Response }
import server/rules
import server/verbs { Verbs }
import ./heavy
import ./layout
import ./setting { Setting }
import ./settings_form
import ./state { database, Run, State }

pub fn add_routes(edit router: http.Router<()>) {
  router.read("GET /traces/:id", show)
  router.stream("GET /traces/:id/original", download_original)
  router.with(heavy.options(), group => group.write("POST /traces/:id/delete", delete))
}

fn show(_: Anyone, request: Request, id: Str) -> Response {
  (upload, runs) = database.read(request, state => (state.upload(id), run_table(state, id)))
  suggested = settings_form.suggested()
  layout.respond(200, upload.name, """
    <p>{upload.packet_count.with_noun("packet")}, uploaded {layout.date_and_time(upload.uploaded_at)}.
    <a href="/traces/{id}/original">Download the original</a></p>
    <h2>New run</h2>
    {settings_form.for_run(id, suggested)}
    <h2>Smallest bursts for given rates</h2>
    {settings_form.for_search(id, :bursts, suggested)}
    <h2>Smallest rates for given bursts</h2>
    {settings_form.for_search(id, :rates, suggested)}
    <h2>Runs</h2>
    {runs}
    <details><summary>Delete this trace</summary>
    <form method="post" action="/traces/{id}/delete">
    <p>This can't be undone. <button>Delete the trace and all of its runs</button></p>
    </form>
    </details>
    """)
}

fn run_table(state: State, id: Str) -> Html {
  var rows = List<Html>()
  for row in state.runs.all().under(id).reversed() {
    rows.push(run_row(id, row.key().1, row.value()))
  }

  if rows.is_empty() { return "<p>This trace hasn't been run yet.</p>" }

  var headings = List<Html>()
  for setting in Setting.all { headings.push("<th>{setting.label}</th>") }

  """
    <form action="/traces/{id}/compare">
    <table>
    <thead><tr><th>Run</th>{headings}<th>Green</th><th>Yellow</th><th>Red</th></tr></thead>
    <tbody>{rows}</tbody>
    </table>
    <p><button disabled={rows.size < 2}>Compare the checked runs</button></p>
    </form>
    """
}

fn run_row(id: Str, number: Int, run: Run) -> Html {
  Run { settings, totals } = run
  var cells = List<Html>()
  for setting in Setting.all { cells.push("<td>{setting.shown(settings)}</td>") }
  counts = layout.number_cells([totals.green.packets, totals.yellow.packets, totals.red.packets])

  """
    <tr><td><input type="checkbox" name="run" value="{number}" aria-label="Compare run {number}">
    <a href="/traces/{id}/runs/{number}">Run {number}</a></td>{cells}{counts}</tr>
    """
}

fn download_original(_: Anyone, edit out: http.Stream, request: Request, id: Str) {
  upload = database.read(request, state => state.upload(id))
  attachments.send(
    request,
    database.upload_folder(),
    upload.file,
    "text/plain",
    upload.name,
    edit out,
  )
}

fn delete(_: Anyone<NoLimit>, request: Request, id: Str) -> Response {
  database.write(request, rules.no_caller(), (state, _) => {
    state.remove_trace(id)
    http.redirect("/")
  })
}
