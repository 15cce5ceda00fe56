// The pages that find the smallest bursts or rates that a trace needs.
import markup
import server/http { Anyone, Request, Response }
import server/verbs { Verbs }
import ./heavy
import ./layout
import ./sent_fields
import ./sent_settings
import ./setting { Search, fields_for }
import ./settings_form
import ./sizing { Finding, Findings, Stretch }
import ./state { database }

pub fn add_routes(edit router: http.Router<()>) {
  router.with(heavy.options(), group => {
    group.read("GET /traces/:id/smallest-bursts", show_bursts)
    group.read("GET /traces/:id/smallest-rates", show_rates)
  })
}

fn show_bursts(_: Anyone, request: Request, id: Str) -> Response { show(request, id, :bursts) }
fn show_rates(_: Anyone, request: Request, id: Str) -> Response { show(request, id, :rates) }

fn show(request: Request, id: Str, search: Search) -> Response {
  upload = database.read(request, state => state.upload(id))
  title = "Smallest {search.name} for {upload.name}"
  sent = sent_fields.in_address(request)
  own_form = settings_form.for_search(id, search, sent)
  question = sent_settings.read_search(sent, search) catch mistake {
    return layout.respond(400, title, "{layout.problem(mistake.message)}{own_form}")
  }

  findings = heavy.with_trace(request, id, loaded => sizing.solve(loaded.trace, question))
  layout.respond(200, title, """
    <nav><a href="/traces/{id}">All runs of this trace</a></nav>
    {own_form}
    <h2>In {findings.mode.title} mode</h2>
    <p>This answer holds for buckets that start full.</p>
    {bucket_table(findings)}
    {warning("committed", findings.committed)}{warning("peak", findings.peak)}
    {offered_run(id, findings)}
    """)
}

fn bucket_table(findings: Findings) -> Html {
  """
    <table>
    <thead><tr><th>Bucket</th><th>Rate (bit/s)</th><th>Burst (bytes)</th><th>Deciding packets</th>
    <th>Average load (bit/s)</th></tr></thead>
    <tbody>{bucket_row("Committed", findings.committed)}{bucket_row("Peak", findings.peak)}</tbody>
    </table>
    <p class="note">With one byte or one bit/s less, or at the highest rate if none is enough, the first
    deciding packet finds the bucket full, and the last finds it short.</p>
    """
}

fn bucket_row(bucket: Str, finding: Finding) -> Html {
  answer = finding.answer
  rate = answer.rate?.with_commas() else "no rate is enough"
  deciding = answer.deciding.map(stretch => numbers_of(stretch)) else "none"
  load = finding.load.map(load => layout.with_commas(load)) else "none"
  "<tr><td>{bucket}</td><td>{rate}</td><td>{answer.burst.with_commas()}</td><td>{deciding}</td><td>{load}</td></tr>"
}

fn numbers_of(stretch: Stretch) -> Text {
  "{(stretch.first + 1).with_commas()} to {(stretch.last + 1).with_commas()}"
}

fn warning(bucket: Str, finding: Finding) -> Html {
  if not finding.is_below_load() { return "" }
  "<p class='warning'>The {bucket} rate is below its average load, so a longer capture would need more.</p>"
}

fn offered_run(trace_id: Str, findings: Findings) -> Html {
  settings = findings.offer() else return ""
  raised: Html = if findings.peak.answer.rate == settings.peak_rate {
    ""
  } else {
    "<p>The peak rate was raised to match the committed rate, since a run's can't be below it.</p>"
  }

  "<h2>Try these settings</h2>{raised}{settings_form.for_run(trace_id, fields_for(settings))}"
}
