// Runs whose buckets don't start full.
import server/scenarios { power_loss, start }
import ./helpers {
  colors_of, csv_of, form_on, get, link_a, post_run, rows_of, run_of, saved, starting, trace_a,
  with_server,
}

with scenarios

// Each packet's color, and the committed and peak tokens that it found.
fn findings_of(run: Str) -> List<Text> {
  csv_of(run).map(line => {
    cells = line.split(',').list()
    "{cells[4]} {cells[5]} {cells[7]}"
  })
}

test "starts that are left out, blank or equal to the bursts give the same run" {
  with_server(() => {
    trace = saved(trace_a)
    forms = ["{link_a}&mode=blind", starting("", ""), starting("4000", "3500")]
    runs = forms.map(form => run_of(trace, form))
    expect runs.all(run => csv_of(run) == csv_of(runs[0]))
    expect colors_of(runs[0]) == "green green green green green green green"
    expect runs.map(run => form_on(run, "{trace}/runs") else "") == [forms[1], forms[1], forms[2]]
    expect rows_of(trace)[1..] == [
      "Run 3 color-blind 4,000,000 4,000 8,000,000 3,500 4,000 3,500 7 0 0",
      "Run 2 color-blind 4,000,000 4,000 8,000,000 3,500 full full 7 0 0",
      "Run 1 color-blind 4,000,000 4,000 8,000,000 3,500 full full 7 0 0",
    ]
  })
}

test "a committed bucket that starts empty makes the first packets yellow" {
  with_server(() => {
    trace = saved(trace_a)
    run = run_of(trace, starting("0", ""))
    expect findings_of(run)[..2] == ["yellow 0 3500", "yellow 500 3500"]
    expect colors_of(run) == "yellow yellow green green green green green"
    expect form_on(run, "{trace}/runs") == starting("0", "")
    expect form_on(trace, "{trace}/runs")?.contains("&committed_start=&peak_start=&") == true
  })
}

test "a comparison and the list of runs show each run's own starts and totals" {
  with_server(() => {
    trace = saved(trace_a)
    for form in [starting("", ""), starting("0", ""), starting("", "1000")] {
      _ = run_of(trace, form)
    }

    expect get("{trace}/compare?run=1&run=2").contains("differ on 2 packets")
    expect rows_of("{trace}/compare?run=1&run=2&run=3")[6..10] == [
      "Committed start (bytes) full 0 full",
      "Peak start (bytes) full full 1,000",
      "green packets 7 (100.0%) 5 (71.4%) 7 (100.0%)",
      "yellow packets 0 (0.0%) 2 (28.6%) 0 (0.0%)",
    ]
    expect rows_of(trace)[1..3] == [
      "Run 3 color-blind 4,000,000 4,000 8,000,000 3,500 full 1,000 7 0 0",
      "Run 2 color-blind 4,000,000 4,000 8,000,000 3,500 0 full 5 2 0",
    ]
  })
}

test "a run whose buckets both start empty is the same after a restart" {
  with_server(() => {
    run = run_of(saved(trace_a), starting("0", "0"))
    csv = csv_of(run)
    expect csv[..2] == ["1,0,1000,,red,0,0,0,0", "2,1000000,1000,,yellow,500,500,1000,0"]
    rows = rows_of(run)
    expect rows[1..4] == [
      "green 5 (71.4%) 6,000 (75.0%)",
      "yellow 1 (14.3%) 1,000 (12.5%)",
      "red 1 (14.3%) 1,000 (12.5%)",
    ]
    expect rows[6..8] == ["1 0 1,000 – red 0 0 0 0", "2 1,000,000 1,000 – yellow 500 500 1,000 0"]

    // Both buckets' lines begin at the bottom of their plots.
    page = get(run).body
    expect page.count(`<polyline points="0,90 `) == 2

    power_loss()
    start([])
    expect get(run).body == page and csv_of(run) == csv
  })
}

test "a peak start that's one byte short of the first packet makes it red" {
  with_server(() => {
    trace = saved(trace_a)
    expect colors_of(run_of(trace, starting("", "999")))
      == "red green green green green green green"
    expect colors_of(run_of(trace, starting("", "1000")))
      == "green green green green green green green"
  })
}

test "starts apply in color-aware mode" {
  with_server(() => {
    run = run_of(saved(trace_a), starting("1200", "1000", mode: "aware"))
    expect colors_of(run) == "green yellow green yellow red green green"
    expect findings_of(run)[1] == "yellow 700 1000"
  })
}

test "a start is what the first packet finds, and not what the bucket held at time 0" {
  with_server(() => {
    trace = saved("5000000000 100\n5000001500 1\n5000002000 1")
    link = "committed_rate=4000000&committed_burst=100&peak_rate=8000000&peak_burst=200"
    expect findings_of(run_of(trace, starting("0", "100", link)))
      == ["yellow 0 100", "yellow 0 1", "green 1 1"]
  })
}

test "a full bucket hides a steady stream's excess, and a low start shows it" {
  with_server(() => {
    trace = saved(List.filled_by(1_000, i => "{i * 1_000_000} 1500").join("\n"))
    link = "committed_rate=10000000&committed_burst=312500&peak_rate=20000000&peak_burst=625000"
    expect colors_of(run_of(trace, "{link}&mode=blind")) == List.filled(1_000, "green").join(" ")
    colors = colors_of(run_of(trace, starting("2000", "", link)))
    expect colors.count("green") == 833 and colors.count("yellow") == 167
    expect colors.starts_with("green green green yellow")
  })
}

test "a bad start is named and comes back as it was typed, and no run is saved" {
  with_server(() => {
    trace = saved(trace_a)
    for (committed, peak, named) in [
      ("-1", "", "committed"),
      ("", "1.5", "peak"),
      ("7", "half", "peak"),
      ("4001", "0", "committed"),
      ("4000", "3501", "peak"),
    ] {
      refused = post_run(trace, starting(committed, peak))
      expect refused.status() == 400 and refused.contains("The {named} start must be")
      for (bucket, typed) in [("committed", committed), ("peak", peak)] {
        field = "type=\"text\" name=\"{bucket}_start\" inputmode=\"numeric\" value=\"{typed}\""
        expect refused.body.contains(field)
      }
    }

    expect not post_run(trace, starting("%22%3E%3Cscript%3E", "")).body.contains("<script>")
    expect get(trace).contains("hasn't been run yet")
  })
}
