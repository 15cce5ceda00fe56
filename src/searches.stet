// The pages that find the smallest bursts or rates that a trace needs.
import markup
import server/http { Anyone, Request, Response }
import server/verbs { Verbs }
import ./heavy
import ./layout
import ./settings_form { Search, SettingsForm }
import ./sizing { Answer, Answers, Stretch }
import ./state { database }

pub fn add_routes(edit router: http.Router<()>) {
  router.with(heavy.options(), group => {
    group.read("GET /traces/:id/smallest-bursts", show_bursts)
    group.read("GET /traces/:id/smallest-rates", show_rates)
  })
}

data Rates is http.Query { committed_rate: Text = "", peak_rate: Text = "", mode: Text = "" }
data Bursts is http.Query { committed_burst: Text = "", peak_burst: Text = "", mode: Text = "" }

fn show_bursts(_: Anyone, request: Request, id: Str, given: Rates) -> Response {
  Rates { committed_rate, peak_rate, mode } = given
  show(request, id, SettingsForm { committed_rate, peak_rate, mode }, :bursts)
}

fn show_rates(_: Anyone, request: Request, id: Str, given: Bursts) -> Response {
  Bursts { committed_burst, peak_burst, mode } = given
  show(request, id, SettingsForm { committed_burst, peak_burst, mode }, :rates)
}

fn show(request: Request, id: Str, form: SettingsForm, search: Search) -> Response {
  upload = database.read(request, state => state.upload(id))
  title = "Smallest {search.name} for {upload.name}"
  own_form = form.search_html(id, search)
  question = form.question(search) catch mistake {
    return layout.respond(400, title, "{layout.problem(mistake.message)}{own_form}")
  }

  answers = heavy.with_trace(request, id, loaded => sizing.solve(loaded.trace, question))
  layout.respond(200, title, """
    <nav><a href="/traces/{id}">All runs of this trace</a></nav>
    {own_form}
    <h2>In {answers.mode.title} mode</h2>
    {answer_table(answers)}
    """)
}

fn answer_table(answers: Answers) -> Html {
  """
    <table>
    <thead><tr><th>Bucket</th><th>Rate (bit/s)</th><th>Burst (bytes)</th><th>Deciding packets</th></tr></thead>
    <tbody>{answer_row("Committed", answers.committed)}{answer_row("Peak", answers.peak)}</tbody>
    </table>
    <p class="note">With one byte or one bit/s less, the first deciding packet finds the bucket full, and the
    last finds it short.</p>
    """
}

fn answer_row(bucket: Str, answer: Answer) -> Html {
  """
    <tr><td>{bucket}</td><td>{answer.rate?.with_commas() else "no rate is enough"}</td>
    <td>{answer.burst.with_commas()}</td><td>{answer.deciding.map(stretch => numbers_of(stretch)) else "none"}</td></tr>
    """
}

fn numbers_of(stretch: Stretch) -> Text {
  "{(stretch.first + 1).with_commas()} to {(stretch.last + 1).with_commas()}"
}
