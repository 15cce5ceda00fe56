// What the tests of several subjects share. A helper that only one subject needs is beside its
// tests.
import multipart
import server/scenarios { Reply, TestClient, anonymous }
import ./main
import ./trace { Packet, Trace }

// Runs the real server on a simulated network, disk and clock.
pub fn with_server(scene: fn()) { scenarios.run(main.main, scene) }

// Traces and settings

pub const ms = 1_000_000

// Small numbers make ties, and keep the buckets near the sizes of the packets.
pub type Small = Int where 0 <= it <= 12

pub fn by_time(packets: [Packet]) -> List<Packet> { packets.sorted_by(packet => packet.time) }

pub fn trace_of(packets: [Packet]) -> Trace {
  var trace = Trace()
  for packet in packets { expect trace.push(packet) }
  trace
}

pub const sample = "0 100\n0 100 green\n0 100\n50000000 100 red\n100000000 100 yellow\n"

// The committed bucket earns a byte each millisecond, and the peak bucket two.
pub fn slow_link(mode: Str) -> Text {
  "committed_rate=8000&committed_burst=100&peak_rate=16000&peak_burst=200&mode={mode}"
}

pub const trace_a = """
  0        1000
  1000000  1000
  10000000 1500
  10500000 1500 yellow
  11000000 1500 red
  12000000 500
  20000000 1000
  """

// The usual rates, bursts and mode for trace_a, which leave all of its packets green.
pub const link_a = "committed_rate=4000000&committed_burst=4000&peak_rate=8000000&peak_burst=3500"
pub const usual = "{link_a}&mode=blind"

// A run's form, with these starts.
pub fn starting(committed: Str, peak: Str, link: Str = link_a, mode: Str = "blind") -> Text {
  "{link}&committed_start={committed}&peak_start={peak}&mode={mode}"
}

pub const mixed_trace = """
  0 60
  10000000 80 green
  20000000 120
  30000000 7 yellow
  40000000 11 red
  960000000 30
  960000000 70
  960000000 1
  """

// Runs of mixed_trace that have as little in common as they can, so that a figure from the wrong
// run, bucket or color shows. Run 2 is never compared, so the later runs' numbers aren't their
// places in a comparison.
pub const four_runs: List<Text> = [
  "mode=blind&committed_rate=8000&committed_burst=90&peak_rate=24000&peak_burst=180",
  "mode=aware&committed_rate=1&committed_burst=2&peak_rate=3&peak_burst=4",
  "mode=aware&committed_rate=0&committed_burst=65&peak_rate=80000&peak_burst=250",
  "mode=blind&committed_rate=4000&committed_burst=300&peak_rate=4800&peak_burst=55",
]

// Requests

pub fn get(path: Str) -> Reply { anonymous().get(path) }

pub fn post_form(path: Str, parts: [multipart.Part], client: TestClient = anonymous()) -> Reply {
  form = multipart.encode(parts)
  client.with_header("content-type", form.content_type).call_with_bytes("POST", path, form.body)
}

pub fn upload(name: Str, contents: [u8]) -> Reply {
  post_form("/traces", [:file("trace", name, "text/plain", contents)])
}

// Uploads a trace, and returns its path.
pub fn saved(contents: Str, name: Str = "link.txt") -> Text {
  upload(name, contents).header("location")
}

pub fn post_run(trace: Str, form: Str) -> Reply { anonymous().post("{trace}/runs", form, :form) }

// Makes a run, and returns its path.
pub fn run_of(trace: Str, form: Str) -> Text { post_run(trace, form).header("location") }

pub fn post_delete(trace: Str) -> Reply { anonymous().post("{trace}/delete", "", :form) }

// Uploads mixed_trace, makes four_runs of it, and returns the trace's path.
pub fn with_four_runs() -> Text {
  trace = saved(mixed_trace)
  for form in four_runs { expect post_run(trace, form).status() == 303 }
  trace
}

// The addresses of both searches, with slow_link's settings.
pub fn searches_of(trace: Str) -> List<Text> {
  ["{trace}/smallest-bursts?{slow_link("blind")}", "{trace}/smallest-rates?{slow_link("blind")}"]
}

// Reading the replies

// Returns the text of each of a page's table rows, with a space between its cells.
pub fn rows_of(path: Str) -> List<Text> {
  get(path).body.split_text("<tr").list()[1..].map(row => {
    texts = row.cut_text("</tr>").0.split('<').filter_map(piece => piece.cut('>').1)
    texts.join(" ").words().list().join(" ")
  })
}

// Returns the HTML of the message that says why a request was refused.
pub fn problem_in(reply: Reply) -> Text {
  (reply.body.cut_text("role='alert'>").1 else panic("no message")).cut_text("</p>").0
}

// Returns what a browser would send from the page's form for `action`, or none if there's no such
// form.
pub fn form_on(page: Str, action: Str) -> Text? { form_in(get(page).body, action) }

pub fn form_in(html: Str, action: Str) -> Text? {
  form = (try html.cut_text("action=\"{action}\">").1).cut_text("</form>").0
  numbers = form.cut_text("<select").0.split_text(` name="`).list()[1..].map(input => {
    "{input.cut('"').0}={(input.cut_text(`value="`).1 else "").cut('"').0}"
  })

  (before, after) = form.cut_text("' selected")
  mode = if after is none { "" } else { before.cut_last('\'').1 else "" }
  "{numbers.join("&")}&mode={mode}"
}

// Returns the rows of a run's CSV, without its heading.
pub fn csv_of(run: Str) -> List<Text> {
  get("{run}/marked.csv").body.lines()[1..].map(line => "{line}")
}

// Returns the colors in a run's CSV, with spaces between them.
pub fn colors_of(run: Str) -> Text {
  csv_of(run).map(line => "{line.split(',').list()[4]}").join(" ")
}

pub fn charts_on(page: Str) -> List<Text> {
  page.split_text("<svg").list()[1..].map(rest => "{rest.cut_text("</svg>").0}")
}
