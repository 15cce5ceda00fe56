// A run's page.
import server/scenarios
import ./helpers {
  charts_on, four_runs, get, mixed_trace, rows_of, run_of, sample, saved, slow_link, with_four_runs,
  with_server,
}

with scenarios

test "a run's page has its totals, and each packet's color and levels" {
  with_server(() => {
    trace = saved(sample)
    rows = rows_of(run_of(trace, slow_link("aware")))
    expect rows[1..5] == [
      "green 1 (20.0%) 100 (20.0%)",
      "yellow 2 (40.0%) 200 (40.0%)",
      "red 2 (40.0%) 200 (40.0%)",
      "Total 5 500",
    ]
    expect rows[6..] == [
      "1 0 100 – green 100 0 200 100",
      "2 0 100 green yellow 0 0 100 0",
      "3 0 100 – red 0 0 0 0",
      "4 50,000,000 100 red red 50 50 100 100",
      "5 100,000,000 100 yellow yellow 100 100 200 100",
    ]
    expect get("{trace}/runs/1").body.count("<svg") == 1
    expect get("{trace}/runs/2").status() == 404
  })
}

test "a long run is shown a page at a time, and the buckets carry on across pages" {
  with_server(() => {
    trace = saved("0 1\n".repeat(201))
    run = run_of(trace, slow_link("blind"))
    expect rows_of(run).last() == "200 0 1 – yellow 0 0 1 0" and get(run).contains("'201'>Next")
    expect get(run).body.count("<svg") == 2  // the whole trace, and this page's packets
    expect rows_of("{run}?from=201")[6..] == ["201 0 1 – red 0 0 0 0"]
    expect get("{run}?from=201").contains("'1'>Previous")
    expect get("{run}?from=202").status() == 404 and get("{run}?from=0").status() == 400
  })
}

test "a run's page shows its settings, each under its own label" {
  with_server(() => {
    page = get("{with_four_runs()}/runs/3").body.words().list().join(" ")
    for field in [
      `Committed rate (bit/s) <input type="number" name="committed_rate" min="0" value="0"`,
      `Committed burst (bytes) <input type="number" name="committed_burst" min="1" value="65"`,
      `Peak rate (bit/s) <input type="number" name="peak_rate" min="0" value="80000"`,
      `Peak burst (bytes) <input type="number" name="peak_burst" min="1" value="250"`,
      `'aware' selected="">color-aware`,
    ] {
      expect page.contains(field)
    }

    expect page.count(" selected") == 1
  })
}

test "the close-up of a page's packets is their own chart" {
  with_server(() => {
    trace = saved("0 1000\n".repeat(200) + mixed_trace)
    run = run_of(trace, four_runs[0])

    // The first 200 are too large to draw on either bucket, so the rest are marked as if alone.
    expect charts_on(get("{run}?from=201").body)[1]
      == charts_on(get("{with_four_runs()}/runs/1").body)[0]
  })
}
