// The page that compares runs.
import server/scenarios
import ./helpers {
  charts_on, get, rows_of, run_of, sample, saved, slow_link, with_four_runs, with_server,
}

with scenarios

test "runs are compared side by side" {
  with_server(() => {
    trace = saved(sample)
    for mode in ["blind", "aware"] { _ = run_of(trace, slow_link(mode)) }
    expect get(trace).body.contains("{trace}/compare")
      and get(trace).body.contains(`name="run" value="2"`)
    comparison = "{trace}/compare?run=2&run=1"
    rows = rows_of(comparison)
    expect rows[..2] == ["Run 1 Run 2", "Mode color-blind color-aware"]
    expect rows.has("Peak rate (bit/s) 16,000 16,000")
      and rows.has("red packets 1 (20.0%) 2 (40.0%)")
    expect rows.last_items(3) == [
      "3 0 100 – red red",
      "4 50,000,000 100 red yellow red",
      "5 100,000,000 100 yellow green yellow",
    ]
    expect get(comparison).contains("differ on 2 packets")
      and get(comparison).body.count("<svg") == 2

    differences = rows_of("{comparison}&only_differences=true")
    expect differences.size == rows.size - 3 and differences.last_items(2) == rows.last_items(2)
  })
}

test "a comparison needs two to eight of the trace's runs" {
  with_server(() => {
    trace = saved(sample)
    for _ in 0..9 { _ = run_of(trace, slow_link("blind")) }
    eight = List.filled_by(8, i => "run={i + 1}").join("&")
    expect get("{trace}/compare?{eight}&only_differences=true").contains("differ on 0 packets")
    for query in ["", "run=1", "run=1&run=1", "{eight}&run=9"] {
      expect get("{trace}/compare?{query}").status() == 400
    }

    expect get("{trace}/compare?run=1&run=10").status() == 404
  })
}

test "differences are shown a page at a time" {
  with_server(() => {
    // Only the even packets arrive red, and the gaps are long enough to fill both buckets.
    lines = List.filled_by(402, i => "{i}000000000 1 {if i % 2 == 1 { "red" } else { "" }}")
    trace = saved(lines.join("\n"))
    for mode in ["blind", "aware"] { _ = run_of(trace, slow_link(mode)) }
    first = "{trace}/compare?run=1&run=2&only_differences=true"
    expect rows_of(first).last() == "400 399,000,000,000 1 red green red"
    expect get(first).contains("'402'>Next")
    expect rows_of("{first}&from=402").last() == "402 401,000,000,000 1 red green red"
    expect get("{first}&from=402").contains("'2'>Previous")
  })
}

test "a comparison has each run's own settings, totals and colors" {
  with_server(() => {
    comparison = "{with_four_runs()}/compare?run=4&run=1&run=3"
    expect rows_of(comparison) == [
      "Run 1 Run 3 Run 4",
      "Mode color-blind color-aware color-blind",
      "Committed rate (bit/s) 8,000 0 4,000",
      "Committed burst (bytes) 90 65 300",
      "Peak rate (bit/s) 24,000 80,000 4,800",
      "Peak burst (bytes) 180 250 55",
      "Committed start (bytes) full full full",
      "Peak start (bytes) full full full",
      "green packets 5 (62.5%) 2 (25.0%) 4 (50.0%)",
      "yellow packets 2 (25.0%) 5 (62.5%) 0 (0.0%)",
      "red packets 1 (12.5%) 1 (12.5%) 4 (50.0%)",
      "green bytes 109 (28.8%) 61 (16.1%) 49 (12.9%)",
      "yellow bytes 150 (39.6%) 307 (81.0%) 0 (0.0%)",
      "red bytes 120 (31.7%) 11 (2.9%) 330 (87.1%)",
      "Packet Time (ns) Size (bytes) Arrived as Run 1 Run 3 Run 4",
      "1 0 60 – green green red",
      "2 10,000,000 80 green yellow yellow red",
      "3 20,000,000 120 – red yellow red",
      "4 30,000,000 7 yellow green yellow green",
      "5 40,000,000 11 red green red green",
      "6 960,000,000 30 – green yellow green",
      "7 960,000,000 70 – yellow yellow red",
      "8 960,000,000 1 – green green green",
    ]
    page = get(comparison)
    expect page.contains("differ on 7 packets, out of 8")
    expect page.body.count("<tr class='differs'>") == 7 and page.body.contains("'same'><td>8<")
  })
}

test "a comparison's links, charts and controls are those of its runs" {
  with_server(() => {
    trace = with_four_runs()
    page = get("{trace}/compare?run=4&run=1&run=3").body
    own_charts = [1, 3, 4].map(number => charts_on(get("{trace}/runs/{number}").body)[0])
    expect charts_on(page) == own_charts
    for at, number in [1, 3, 4] {
      expect page.contains("<a href='{trace}/runs/{number}'>Run {number}</a>")
      expect page.contains("<h3>Run {number}</h3><svg{own_charts[at]}")

      // The form that shows only the differences, and the two that go to another packet.
      expect page.count("name='run' value='{number}'") == 3
    }

    expect own_charts[0].contains("0,0 0,60 10,50 20,40 30,30 30,37 40,27 40,38 78,0 960,0 960,31")
    expect own_charts[2].contains("Committed bucket, full at 300 bytes")
  })
}

test "a comparison's button switches the view, and paging keeps it" {
  with_server(() => {
    only_differences = each(false, true)
    page = get("{with_four_runs()}/compare?run=1&run=3&only_differences={only_differences}").body
    label = if only_differences { "Show every packet" } else { "Show only those" }
    expect page.contains("value=\"{not only_differences}\">{label}</button>")
    expect page.count("name='only_differences' value='{only_differences}'") == 2
  })
}
