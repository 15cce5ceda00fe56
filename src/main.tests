// These tests run the real server on a simulated network, disk and clock.
import tasks
import server/scenarios { Reply, anonymous, power_loss, start }
import ./heavy
import ./helpers {
  get, post_delete, post_run, rows_of, run_of, sample, saved, slow_link, upload, with_server,
}

with scenarios

fn searches_of(trace: Str) -> List<Text> {
  ["{trace}/smallest-bursts?{slow_link("blind")}", "{trace}/smallest-rates?{slow_link("blind")}"]
}

test "a new bench has no traces, and a wrong address gets a page" {
  with_server(() => {
    expect get("/").body.contains("There are no traces here.")
    missing = get("/nowhere")
    expect missing.status() == 404 and missing.header("content-type").starts_with("text/html")
  })
}

test "a run is saved, and listed with its settings and counts" {
  with_server(() => {
    trace = saved(sample)
    expect run_of(trace, slow_link("blind")) == "{trace}/runs/1"
    expect run_of(trace, slow_link("aware")) == "{trace}/runs/2"
    power_loss()
    start([])
    expect rows_of(trace)[1..] == [
      "Run 2 color-aware 8,000 100 16,000 200 full full 1 2 2",
      "Run 1 color-blind 8,000 100 16,000 200 full full 2 2 1",
    ]
    expect post_run("/traces/unknown", slow_link("blind")).status() == 404
  })
}

test "bad settings come back as they were typed, and aren't saved" {
  with_server(() => {
    trace = saved(sample)
    refused = post_run(trace, slow_link("aware").replace("16000", "7999"))
    expect refused.status() == 400 and refused.contains("can't be below the committed rate")
    expect refused.body.contains(`value="7999"`) and refused.body.contains("'aware' selected")
    expect get(trace).contains("hasn't been run yet")
  })
}

test "runs that are made at once get their own numbers" {
  with_server(() => {
    trace = saved(sample)
    paths = simulate(only: [], () => tasks.map_index(3, _ => run_of(trace, slow_link("blind"))))
    expect paths.sorted() == [1, 2, 3].map(number => "{trace}/runs/{number}")
  })
}

test "a run's page has its totals, and each packet's color and levels" {
  with_server(() => {
    trace = saved(sample)
    rows = rows_of(run_of(trace, slow_link("aware")))
    expect rows[1..5] == [
      "green 1 (20.0%) 100 (20.0%)",
      "yellow 2 (40.0%) 200 (40.0%)",
      "red 2 (40.0%) 200 (40.0%)",
      "Total 5 500",
    ]
    expect rows[6..] == [
      "1 0 100 – green 100 0 200 100",
      "2 0 100 green yellow 0 0 100 0",
      "3 0 100 – red 0 0 0 0",
      "4 50,000,000 100 red red 50 50 100 100",
      "5 100,000,000 100 yellow yellow 100 100 200 100",
    ]
    expect get("{trace}/runs/1").body.count("<svg") == 1
    expect get("{trace}/runs/2").status() == 404
  })
}

test "the same settings give the same colors, even after a restart" {
  with_server(() => {
    mode = each("blind", "aware")
    trace = saved(sample)
    first = rows_of(run_of(trace, slow_link(mode)))
    power_loss()
    start([])
    expect rows_of(run_of(trace, slow_link(mode))) == first
  })
}

test "a long run is shown a page at a time, and the buckets carry on across pages" {
  with_server(() => {
    trace = saved("0 1\n".repeat(201))
    run = run_of(trace, slow_link("blind"))
    expect rows_of(run).last() == "200 0 1 – yellow 0 0 1 0" and get(run).contains("'201'>Next")
    expect get(run).body.count("<svg") == 2  // the whole trace, and this page's packets
    expect rows_of("{run}?from=201")[6..] == ["201 0 1 – red 0 0 0 0"]
    expect get("{run}?from=201").contains("'1'>Previous")
    expect get("{run}?from=202").status() == 404 and get("{run}?from=0").status() == 400
  })
}

test "the marked trace downloads as CSV" {
  with_server(() => {
    trace = saved(sample, "sample.txt")
    run = run_of(trace, slow_link("aware"))
    expect get(run).contains("{run}/marked.csv")
    download = get("{run}/marked.csv")
    expect download.header("content-disposition").contains("sample.txt-run-1.csv")
    expect download.body.lines() == [
      "packet,time_ns,size_bytes,incoming_color,color,committed_before,committed_after,peak_before,peak_after",
      "1,0,100,,green,100,0,200,100",
      "2,0,100,green,yellow,0,0,100,0",
      "3,0,100,,red,0,0,0,0",
      "4,50000000,100,red,red,50,50,100,100",
      "5,100000000,100,yellow,yellow,100,100,200,100",
    ]
    expect get("{trace}/runs/2/marked.csv").status() == 404
  })
}

test "several runs can be downloaded at once" {
  with_server(() => {
    trace = saved(sample)
    paths = ["blind", "aware", "blind"].map(mode => "{run_of(trace, slow_link(mode))}/marked.csv")
    one_by_one = paths.map(path => get(path).body)
    expect simulate(only: [], () => tasks.map_index(3, i => get(paths[i]).body)) == one_by_one
  })
}

// It fills more than one of the store's batches, and each of its packets finds a different level.
fn run_of_long_trace() -> (Text, Text) {
  trace = saved(List.filled_by(4_100, i => "{i} 1").join("\n"))
  settings = "committed_rate=0&committed_burst=5000&peak_rate=0&peak_burst=6000&mode=blind"
  (trace, run_of(trace, settings))
}

fn is_whole_long_csv(reply: Reply) -> Bool {
  rows = List.filled_by(4_100, i => {
    "{i + 1},{i},1,,green,{5_000 - i},{4_999 - i},{6_000 - i},{5_999 - i}\r\n"
  })

  reply.body.cut('\n').1 == rows.join("") and reply.header("content-length") == "{reply.body.size}"
}

test "the buckets carry on through a long CSV" {
  with_server(() => {
    expect is_whole_long_csv(get("{run_of_long_trace().1}/marked.csv"))
  })
}

test "a download that races a delete is whole, or doesn't look it" {
  with_server(() => {
    (trace, run) = run_of_long_trace()
    replies = simulate(only: [], () => tasks.map_index(2, i => {
      if i == 0 { get("{run}/marked.csv") } else { post_delete(trace) }
    }))

    if replies[0].end is :status(status) { expect status == 404 or is_whole_long_csv(replies[0]) }
    expect replies[1].status() == 303
  })
}

test "runs are compared side by side" {
  with_server(() => {
    trace = saved(sample)
    for mode in ["blind", "aware"] { _ = run_of(trace, slow_link(mode)) }
    expect get(trace).body.contains("{trace}/compare")
      and get(trace).body.contains(`name="run" value="2"`)
    comparison = "{trace}/compare?run=2&run=1"
    rows = rows_of(comparison)
    expect rows[..2] == ["Run 1 Run 2", "Mode color-blind color-aware"]
    expect rows.has("Peak rate (bit/s) 16,000 16,000")
      and rows.has("red packets 1 (20.0%) 2 (40.0%)")
    expect rows.last_items(3) == [
      "3 0 100 – red red",
      "4 50,000,000 100 red yellow red",
      "5 100,000,000 100 yellow green yellow",
    ]
    expect get(comparison).contains("differ on 2 packets")
      and get(comparison).body.count("<svg") == 2

    differences = rows_of("{comparison}&only_differences=true")
    expect differences.size == rows.size - 3 and differences.last_items(2) == rows.last_items(2)
  })
}

test "a comparison needs two to eight of the trace's runs" {
  with_server(() => {
    trace = saved(sample)
    for _ in 0..9 { _ = run_of(trace, slow_link("blind")) }
    eight = List.filled_by(8, i => "run={i + 1}").join("&")
    expect get("{trace}/compare?{eight}&only_differences=true").contains("differ on 0 packets")
    for query in ["", "run=1", "run=1&run=1", "{eight}&run=9"] {
      expect get("{trace}/compare?{query}").status() == 400
    }

    expect get("{trace}/compare?run=1&run=10").status() == 404
  })
}

test "differences are shown a page at a time" {
  with_server(() => {
    // Only the even packets arrive red, and the gaps are long enough to fill both buckets.
    lines = List.filled_by(402, i => "{i}000000000 1 {if i % 2 == 1 { "red" } else { "" }}")
    trace = saved(lines.join("\n"))
    for mode in ["blind", "aware"] { _ = run_of(trace, slow_link(mode)) }
    first = "{trace}/compare?run=1&run=2&only_differences=true"
    expect rows_of(first).last() == "400 399,000,000,000 1 red green red"
    expect get(first).contains("'402'>Next")
    expect rows_of("{first}&from=402").last() == "402 401,000,000,000 1 red green red"
    expect get("{first}&from=402").contains("'2'>Previous")
  })
}

test "whatever fails during a run, a retry saves it just once" {
  with_server(() => {
    trace = saved(sample)
    client = anonymous().with_header("idempotency-key", "key")
    _ = simulate(() => client.post("{trace}/runs", slow_link("blind"), :form))
    expect client.post("{trace}/runs", slow_link("blind"), :form).header("location")
      == "{trace}/runs/1"
    expect rows_of(trace)[1..] == ["Run 1 color-blind 8,000 100 16,000 200 full full 2 2 1"]
  })
}

// Takes `count` of the turns to work on a trace, and keeps them until `scene` ends.
fn holding_turns(count: Int, scene: fn()) {
  if count == 0 { scene() } else { heavy.in_turn(() => holding_turns(count - 1, scene)) }
}

// `main` would get turns of its own, but this shares the test's.
fn serve_with_shared_turns() -> u8 {
  serve() catch _ { return 1 }
  0
}

test "while four requests work on traces, each other one waits 30 s and gets 503" {
  scenarios.run(serve_with_shared_turns, () => {
    trace = saved(sample)
    for mode in ["blind", "aware"] { _ = run_of(trace, slow_link(mode)) }
    pages = ["runs/1", "runs/1/marked.csv", "compare?run=1&run=2"].map(page => "{trace}/{page}")
      + searches_of(trace)
    holding_turns(3, () => { expect pages.all(page => get(page).status() == 200) })
    holding_turns(4, () => {
      expect ["/", trace, "{trace}/original", "/healthz"].all(page => get(page).status() == 200)
      answers = tasks.map_index(7, i => {
        sent_at = Clock.monotonic()
        reply = match i {
          5 => upload("refused.txt", sample)
          6 => post_run(trace, slow_link("blind"))
          else => get(pages[i])
        }

        (reply.status(), (Clock.monotonic() - sent_at).seconds())
      })

      expect answers == List.filled(7, (503, 30))
    })

    // The refused writes saved nothing, and the turns are free again.
    expect not get("/").contains("refused.txt")
      and run_of(trace, slow_link("blind")) == "{trace}/runs/3"
    expect pages.all(page => get(page).status() == 200)
  })
}

test "a trace takes 1,000 runs, and only one of three callers gets the last" {
  with_server(() => {
    trace = saved(sample)
    for number in 1..1_000 {
      expect run_of(trace, slow_link("blind")) == "{trace}/runs/{number}"
    }

    replies = tasks.map_index(3, _ => post_run(trace, slow_link("aware")))
    expect replies.map(reply => reply.status()).sorted() == [303, 409, 409]
    expect replies.any(reply => reply.contains("A trace can have at most 1000 runs."))
    expect get("{trace}/runs/1000").status() == 200 and get("{trace}/runs/1001").status() == 404
    expect searches_of(trace).all(page => get(page).status() == 200)
    expect rows_of(trace)[1..].size == 1_000

    other = saved(sample)
    expect run_of(other, slow_link("blind")) == "{other}/runs/1"
  })
}
