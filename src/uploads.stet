// The route that uploads a trace, and its form.
import error
import markup
import multipart
import settings
import streams
import server/attachments
import server/http { Anyone, NoLimit, Request, Response }
import server/rules
import server/verbs { Verbs }
import ./heavy
import ./layout
import ./state { database, Name }
import ./trace { Trace }
import ./trace_file

// There are no accounts, so all uploads count against one quota.
const quota_owner = "bench"

const gib = 1 << 30

// How much a bench holds, with one file for each trace. `serve` gives the same value to the store,
// which enforces it, and to this route, whose messages quote it.
pub type Limits = attachments.Options

pub const default_limits = Limits { max_bytes_per_owner: gib, max_files_per_owner: 100_000 }

// Room for the rest of a form that has the largest trace.
const form_overhead = 65_536

pub fn add_routes(edit router: http.Router<()>) {
  options = http.Options { ..heavy.options(), max_body: trace_file.max_bytes + form_overhead }
  router.with(options, group => group.write("POST /traces", add))
}

// Why an upload wasn't saved. It's shown above the upload form, unlike any other failure.
type Refusal { status: u16, message: Text }

fn add(_: Anyone<NoLimit>, request: Request, form: multipart.Form) -> Response {
  id = accept(request, form) catch Refusal(refusal) {
    content: Html = "{layout.problem(refusal.message)}{upload_form()}"
    return layout.respond(refusal.status, "The trace wasn't saved", content)
  }

  http.redirect("/traces/{id}")
}

// Returns the new trace's id.
fn accept(request: Request, form: multipart.Form) -> Text {
  sent = form.file("trace") else fail Refusal { status: 400, message: "Choose a trace file." }
  name = Name.of(sent.header.client_file_name)
    else fail Refusal { status: 400, message: "The file's name can have at most 255 characters." }
  if sent.content.size > trace_file.max_bytes {
    fail Refusal {
      status: 413,
      message: "A trace file can have at most {trace_file.max_bytes >> 20} MiB.",
    }
  }

  heavy.in_turn(() => save(name, sent.content, parse(request, sent.content)))
}

fn parse(request: Request, contents: [u8]) -> Frozen<Trace> {
  match request.compute(() => examine(contents)) {
    :valid(trace) => trace
    :invalid(invalid) => fail Refusal { status: 400, message: invalid.message() }
  }
}

// Work that's passed to `request.compute` can only fail with an error.Error, so a bad file has to
// come back as a value. The trace is Frozen so that it isn't copied on the way.
type Examined = valid(Frozen<Trace>) | invalid(trace_file.Invalid)

fn examine(contents: [u8]) -> Examined {
  trace = trace_file.parse(contents) catch invalid { return :invalid(invalid) }
  :valid(Frozen.of(trace))
}

// Saves the file and its packets in one change, and returns the new trace's id.
fn save(name: Name, contents: [u8], trace: Trace) -> Text {
  var at: Size = 0
  attachments.create(
    rules.no_caller(),
    quota_owner,
    database.upload_folder(),
    trace_file.max_bytes,
    () => streams.next_from(contents, edit at),
    database,
    (state, tx, file) => {
      id = tx.new_id()
      state.add_trace(id, name, file, trace, tx.now)
      id
    },
  ) catch failure {
    limit = limit_met(failure, settings.Given<Limits>.get()) else fail failure
    fail Refusal { status: failure.status, message: "{limit} Delete a trace to make room." }
  }
}

// Returns the limit that a full bench has met, or none if the save failed for another reason.
fn limit_met(failure: error.Error, limits: Limits) -> Text? {
  match failure.code {
    "over_quota" => "All uploaded files together can take {size_text(limits.max_bytes_per_owner)}."
    "too_many_files" => "The bench holds at most {limits.max_files_per_owner.with_noun("trace")}."
    else => none
  }
}

fn size_text(bytes: Size) -> Text {
  if bytes % gib == 0 { "{bytes / gib} GiB" } else { bytes.with_noun("byte") }
}

pub fn upload_form() -> Html {
  """
    <form class="panel" method="post" action="/traces" enctype="multipart/form-data">
    <label>Trace file <input type="file" name="trace" required></label>
    <button>Upload</button>
    </form>
    <p>Write a line for each packet, in the order that they arrived, and save the file as UTF-8 or ASCII.
    A trace can have {trace_file.max_packets.with_commas()} packets, and {trace_file.max_bytes >> 20} MiB.</p>
    <pre># time in nanoseconds, size in bytes, optional color
    0       1500
    120000  64    yellow</pre>
    """
}
