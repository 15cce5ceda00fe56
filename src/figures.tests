// These tests read back the figures on the pages, for runs that have as little in common as they
// can, so that one from the wrong run, bucket or color shows.
import server/scenarios
import ./helpers {
  by_time, csv_of, get, mixed_trace, post_run, rows_of, run_of, saved, trace_of, with_server,
}
import ./marker { Mark, Settings }
import ./trace { Color, Packet }

with scenarios

// Run 2 is never compared, so the later runs' numbers aren't their places in a comparison.
const four_runs: List<Text> = [
  "mode=blind&committed_rate=8000&committed_burst=90&peak_rate=24000&peak_burst=180",
  "mode=aware&committed_rate=1&committed_burst=2&peak_rate=3&peak_burst=4",
  "mode=aware&committed_rate=0&committed_burst=65&peak_rate=80000&peak_burst=250",
  "mode=blind&committed_rate=4000&committed_burst=300&peak_rate=4800&peak_burst=55",
]

// Returns the trace's path.
fn with_four_runs() -> Text {
  trace = saved(mixed_trace)
  for form in four_runs { expect post_run(trace, form).status() == 303 }
  trace
}

fn charts_on(page: Str) -> List<Text> {
  page.split_text("<svg").list()[1..].map(rest => "{rest.cut_text("</svg>").0}")
}

test "a comparison has each run's own settings, totals and colors" {
  with_server(() => {
    comparison = "{with_four_runs()}/compare?run=4&run=1&run=3"
    expect rows_of(comparison) == [
      "Run 1 Run 3 Run 4",
      "Mode color-blind color-aware color-blind",
      "Committed rate (bit/s) 8,000 0 4,000",
      "Committed burst (bytes) 90 65 300",
      "Peak rate (bit/s) 24,000 80,000 4,800",
      "Peak burst (bytes) 180 250 55",
      "Committed start (bytes) full full full",
      "Peak start (bytes) full full full",
      "green packets 5 (62.5%) 2 (25.0%) 4 (50.0%)",
      "yellow packets 2 (25.0%) 5 (62.5%) 0 (0.0%)",
      "red packets 1 (12.5%) 1 (12.5%) 4 (50.0%)",
      "green bytes 109 (28.8%) 61 (16.1%) 49 (12.9%)",
      "yellow bytes 150 (39.6%) 307 (81.0%) 0 (0.0%)",
      "red bytes 120 (31.7%) 11 (2.9%) 330 (87.1%)",
      "Packet Time (ns) Size (bytes) Arrived as Run 1 Run 3 Run 4",
      "1 0 60 – green green red",
      "2 10,000,000 80 green yellow yellow red",
      "3 20,000,000 120 – red yellow red",
      "4 30,000,000 7 yellow green yellow green",
      "5 40,000,000 11 red green red green",
      "6 960,000,000 30 – green yellow green",
      "7 960,000,000 70 – yellow yellow red",
      "8 960,000,000 1 – green green green",
    ]
    page = get(comparison)
    expect page.contains("differ on 7 packets, out of 8")
    expect page.body.count("<tr class='differs'>") == 7 and page.body.contains("'same'><td>8<")
  })
}

test "a comparison's links, charts and controls are those of its runs" {
  with_server(() => {
    trace = with_four_runs()
    page = get("{trace}/compare?run=4&run=1&run=3").body
    own_charts = [1, 3, 4].map(number => charts_on(get("{trace}/runs/{number}").body)[0])
    expect charts_on(page) == own_charts
    for at, number in [1, 3, 4] {
      expect page.contains("<a href='{trace}/runs/{number}'>Run {number}</a>")
      expect page.contains("<h3>Run {number}</h3><svg{own_charts[at]}")

      // The form that shows only the differences, and the two that go to another packet.
      expect page.count("name='run' value='{number}'") == 3
    }

    expect own_charts[0].contains("0,0 0,60 10,50 20,40 30,30 30,37 40,27 40,38 78,0 960,0 960,31")
    expect own_charts[2].contains("Committed bucket, full at 300 bytes")
  })
}

test "a comparison's button switches the view, and paging keeps it" {
  with_server(() => {
    only_differences = each(false, true)
    page = get("{with_four_runs()}/compare?run=1&run=3&only_differences={only_differences}").body
    label = if only_differences { "Show every packet" } else { "Show only those" }
    expect page.contains("value=\"{not only_differences}\">{label}</button>")
    expect page.count("name='only_differences' value='{only_differences}'") == 2
  })
}

test "a run's page and the list of runs agree with the comparison" {
  with_server(() => {
    trace = with_four_runs()
    expect rows_of(trace) == [
      "Run Mode Committed rate (bit/s) Committed burst (bytes) Peak rate (bit/s) Peak burst (bytes) Committed start (bytes) Peak start (bytes) Green Yellow Red",
      "Run 4 color-blind 4,000 300 4,800 55 full full 4 0 4",
      "Run 3 color-aware 0 65 80,000 250 full full 2 5 1",
      "Run 2 color-aware 1 2 3 4 full full 1 0 7",
      "Run 1 color-blind 8,000 90 24,000 180 full full 5 2 1",
    ]
    expect rows_of("{trace}/runs/3")[..8] == [
      "Color Packets Bytes",
      "green 2 (25.0%) 61 (16.1%)",
      "yellow 5 (62.5%) 307 (81.0%)",
      "red 1 (12.5%) 11 (2.9%)",
      "Total 8 379",
      "Packet Time (ns) Size (bytes) Arrived as Marked Committed tokens before Committed tokens after Peak tokens before Peak tokens after",
      "1 0 60 – green 65 5 250 190",
      "2 10,000,000 80 green yellow 5 5 250 170",
    ]
  })
}

test "a run's page shows its settings, each under its own label" {
  with_server(() => {
    page = get("{with_four_runs()}/runs/3").body.words().list().join(" ")
    for field in [
      `Committed rate (bit/s) <input type="number" name="committed_rate" min="0" value="0"`,
      `Committed burst (bytes) <input type="number" name="committed_burst" min="1" value="65"`,
      `Peak rate (bit/s) <input type="number" name="peak_rate" min="0" value="80000"`,
      `Peak burst (bytes) <input type="number" name="peak_burst" min="1" value="250"`,
      `'aware' selected="">color-aware`,
    ] {
      expect page.contains(field)
    }

    expect page.count(" selected") == 1
  })
}

test "the close-up of a page's packets is their own chart" {
  with_server(() => {
    trace = saved("0 1000\n".repeat(200) + mixed_trace)
    run = run_of(trace, four_runs[0])

    // The first 200 are too large to draw on either bucket, so the rest are marked as if alone.
    expect charts_on(get("{run}?from=201").body)[1]
      == charts_on(get("{with_four_runs()}/runs/1").body)[0]
  })
}

type FewPackets = List<Packet> where 1 <= it.size <= 12

fn form_for(settings: Settings) -> Text {
  Settings {
    committed_rate,
    committed_burst,
    peak_rate,
    peak_burst,
    mode,
    committed_start,
    peak_start,
  } = settings

  starts = [committed_start, peak_start].map(start => start.map(bytes => "{bytes}") else "")
  rates = "committed_rate={committed_rate}&peak_rate={peak_rate}"
  "{rates}&committed_burst={committed_burst}&peak_burst={peak_burst}&mode={mode.name}"
    + "&committed_start={starts[0]}&peak_start={starts[1]}"
}

// The marker is proved, so it says what's right. This tests all that comes before and after it.
test "every page shows the marks of what was sent" (
  sent: FewPackets,
  first: Settings,
  second: Settings,
) {
  packets = by_time(sent)
  lines = packets.map(packet => "{packet.time},{packet.size},{packet.incoming?.name else ""}")
  marks = [first, second].map(settings => marker.mark(trace_of(packets), settings))

  with_server(() => {
    trace = saved(lines.join("\n"))
    runs = [first, second].map(settings => run_of(trace, form_for(settings)))
    compared = plain_rows("{trace}/compare?run=1&run=2").last_items(packets.size).list()
    for side, run in runs {
      shown = plain_rows(run)[6..].list()
      downloaded = csv_of(run)
      expect shown.size == packets.size and downloaded.size == packets.size
      for at, Mark { color, found, left } in marks[side] {
        levels = "{found.committed},{left.committed},{found.peak},{left.peak}"
        expect downloaded[at] == "{at + 1},{lines[at]},{color.name},{levels}"
        expect shown[at] == downloaded[at]
        expect compared[at]
          == "{at + 1},{lines[at]},{marks[0][at].color.name},{marks[1][at].color.name}"
      }

      counts = Color.all.map(color => "{marks[side].count(each => each.color == color)}")
      Settings { committed_start, peak_start, .. } = [first, second][side]
      starts = [committed_start, peak_start].map(start => start.map(bytes => "{bytes}") else "full")
      expect plain_rows(trace)[2 - side].ends_with(",{(starts + counts).join(",")}")
    }
  })
}

// A page's rows, written as in the CSV.
fn plain_rows(path: Str) -> List<Text> {
  rows_of(path).map(row => row.replace(",", "").replace(" ", ",").replace("–", ""))
}
