// The front page, which lists the traces below the form for a new one.
import markup
import server/http { Anyone, Request, Response }
import server/verbs { Verbs }
import ./layout
import ./state { database, State, Upload }
import ./uploads { upload_form }

const traces_per_page = 50

pub fn add_routes(edit router: http.Router<()>) { router.read("GET /", show) }

data Listing is http.Query { cursor: Text = "" }

fn show(_: Anyone, request: Request, listing: Listing) -> Response {
  traces = database.read(request, state => trace_table(state, listing.cursor))
  layout.respond(200, "Traces", "{upload_form()}{traces}")
}

fn trace_table(state: State, cursor: Str) -> Html {
  newest_first = state.traces.all().reversed()
  page = newest_first.page(cursor, traces_per_page, (id, upload) => some(trace_row(id, upload)))
  if page.items.is_empty() { return "<p>There are no traces here.</p>" }
  older: Html = if page.next is some(next) {
    "<p><a href='/?cursor={next}'>Older traces</a></p>"
  } else {
    ""
  }

  """
    <table>
    <thead><tr><th>Trace</th><th>Packets</th><th>Uploaded</th></tr></thead>
    <tbody>{page.items}</tbody>
    </table>
    {older}
    """
}

fn trace_row(id: Str, upload: Upload) -> Html {
  """
    <tr><td><a href="/traces/{id}">{upload.name}</a></td><td>{upload.packet_count.with_commas()}</td>
    <td>{layout.date_and_time(upload.uploaded_at)}</td></tr>
    """
}
