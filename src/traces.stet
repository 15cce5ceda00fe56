// The routes that upload, list, show and delete traces.
import markup
import multipart
import streams
import server/attachments
import server/http { Anyone, NoLimit, Request, Response }
import server/rules
import server/verbs { Verbs }
import ./heavy
import ./layout
import ./setting { Setting }
import ./settings_form
import ./state { database, Name, Run, State, Upload }
import ./trace { Trace }
import ./trace_file

const traces_per_page = 50

// There are no accounts, so all uploads count against one quota.
const quota_owner = "bench"
const quota_bytes = 1 << 30
const max_traces = 100_000

pub const file_limits = attachments.Options {
  max_bytes_per_owner: quota_bytes,
  max_files_per_owner: max_traces,
}

// Room for the rest of a form that has the largest trace.
const form_overhead = 65_536

pub fn add_routes(edit router: http.Router<()>) {
  router.read("GET /", list)
  router.read("GET /traces/:id", show)
  router.stream("GET /traces/:id/original", download_original)
  router.with(heavy.options(), group => group.write("POST /traces/:id/delete", delete))
  upload_options = http.Options {
    ..heavy.options(),
    max_body: trace_file.max_bytes + form_overhead,
  }

  router.with(upload_options, group => group.write("POST /traces", add))
}

data Listing is http.Query { cursor: Text = "" }

fn list(_: Anyone, request: Request, listing: Listing) -> Response {
  traces = database.read(request, state => trace_table(state, listing.cursor))
  layout.respond(200, "Traces", "{upload_form()}{traces}")
}

fn add(_: Anyone<NoLimit>, request: Request, form: multipart.Form) -> Response {
  sent = form.file("trace") else return refuse_upload(400, "Choose a trace file.")
  name = Name.of(sent.header.client_file_name)
    else return refuse_upload(400, "The file's name can have at most 255 characters.")
  if sent.content.size > trace_file.max_bytes {
    return refuse_upload(413, "A trace file can have at most {trace_file.max_bytes >> 20} MiB.")
  }

  heavy.in_turn(() => match request.compute(() => examine(sent.content)) {
    :valid(trace) => {
      id = save(name, sent.content, trace) catch failure {
        limit = match failure.code {
          "over_quota" => "All uploaded files together can take {quota_bytes >> 30} GiB."
          "too_many_files" => "The bench holds at most {max_traces.with_commas()} traces."
          else => fail failure
        }

        return refuse_upload(failure.status, "{limit} Delete a trace to make room.")
      }

      http.redirect("/traces/{id}")
    }
    :invalid(invalid) => refuse_upload(400, invalid.message())
  })
}

type Examined = valid(Frozen<Trace>) | invalid(trace_file.Invalid)

fn examine(contents: [u8]) -> Examined {
  trace = trace_file.parse(contents) catch invalid { return :invalid(invalid) }
  :valid(Frozen.of(trace))
}

// Saves the file and its packets in one change, and returns the new trace's id.
fn save(name: Name, contents: [u8], trace: Trace) -> Text {
  var at: Size = 0
  attachments.create(
    rules.no_caller(),
    quota_owner,
    database.upload_folder(),
    trace_file.max_bytes,
    () => streams.next_from(contents, edit at),
    database,
    (state, tx, file) => {
      id = tx.new_id()
      state.add_trace(id, name, file, trace, tx.now)
      id
    },
  )
}

fn refuse_upload(status: u16, message: Str) -> Response {
  layout.respond(status, "The trace wasn't saved", "{layout.problem(message)}{upload_form()}")
}

fn show(_: Anyone, request: Request, id: Str) -> Response {
  (upload, runs) = database.read(request, state => (state.upload(id), run_table(state, id)))
  suggested = settings_form.suggested()
  layout.respond(200, upload.name, """
    <p>{upload.packet_count.with_noun("packet")}, uploaded {layout.date_and_time(upload.uploaded_at)}.
    <a href="/traces/{id}/original">Download the original</a></p>
    <h2>New run</h2>
    {settings_form.for_run(id, suggested)}
    <h2>Smallest bursts for given rates</h2>
    {settings_form.for_search(id, :bursts, suggested)}
    <h2>Smallest rates for given bursts</h2>
    {settings_form.for_search(id, :rates, suggested)}
    <h2>Runs</h2>
    {runs}
    <details><summary>Delete this trace</summary>
    <form method="post" action="/traces/{id}/delete">
    <p>This can't be undone. <button>Delete the trace and all of its runs</button></p>
    </form>
    </details>
    """)
}

fn run_table(state: State, id: Str) -> Html {
  var rows = List<Html>()
  for row in state.runs.all().under(id).reversed() {
    rows.push(run_row(id, row.key().1, row.value()))
  }

  if rows.is_empty() { return "<p>This trace hasn't been run yet.</p>" }

  var headings = List<Html>()
  for setting in Setting.all { headings.push("<th>{setting.label}</th>") }

  """
    <form action="/traces/{id}/compare">
    <table>
    <thead><tr><th>Run</th>{headings}<th>Green</th><th>Yellow</th><th>Red</th></tr></thead>
    <tbody>{rows}</tbody>
    </table>
    <p><button disabled={rows.size < 2}>Compare the checked runs</button></p>
    </form>
    """
}

fn run_row(id: Str, number: Int, run: Run) -> Html {
  Run { settings, totals } = run
  var cells = List<Html>()
  for setting in Setting.all { cells.push("<td>{setting.shown(settings)}</td>") }
  counts = layout.number_cells([totals.green.packets, totals.yellow.packets, totals.red.packets])

  """
    <tr><td><input type="checkbox" name="run" value="{number}" aria-label="Compare run {number}">
    <a href="/traces/{id}/runs/{number}">Run {number}</a></td>{cells}{counts}</tr>
    """
}

fn download_original(_: Anyone, edit out: http.Stream, request: Request, id: Str) {
  upload = database.read(request, state => state.upload(id))
  attachments.send(
    request,
    database.upload_folder(),
    upload.file,
    "text/plain",
    upload.name,
    edit out,
  )
}

fn delete(_: Anyone<NoLimit>, request: Request, id: Str) -> Response {
  database.write(request, rules.no_caller(), (state, _) => {
    state.remove_trace(id)
    http.redirect("/")
  })
}

fn upload_form() -> Html {
  """
    <form class="panel" method="post" action="/traces" enctype="multipart/form-data">
    <label>Trace file <input type="file" name="trace" required></label>
    <button>Upload</button>
    </form>
    <p>Write a line for each packet, in the order that they arrived, and save the file as UTF-8 or ASCII.
    A trace can have {trace_file.max_packets.with_commas()} packets, and {trace_file.max_bytes >> 20} MiB.</p>
    <pre># time in nanoseconds, size in bytes, optional color
    0       1500
    120000  64    yellow</pre>
    """
}

fn trace_table(state: State, cursor: Str) -> Html {
  newest_first = state.traces.all().reversed()
  page = newest_first.page(cursor, traces_per_page, (id, upload) => some(trace_row(id, upload)))
  if page.items.is_empty() { return "<p>There are no traces here.</p>" }
  older: Html = if page.next is some(next) {
    "<p><a href='/?cursor={next}'>Older traces</a></p>"
  } else {
    ""
  }

  """
    <table>
    <thead><tr><th>Trace</th><th>Packets</th><th>Uploaded</th></tr></thead>
    <tbody>{page.items}</tbody>
    </table>
    {older}
    """
}

fn trace_row(id: Str, upload: Upload) -> Html {
  """
    <tr><td><a href="/traces/{id}">{upload.name}</a></td><td>{upload.packet_count.with_commas()}</td>
    <td>{layout.date_and_time(upload.uploaded_at)}</td></tr>
    """
}
