// These tests run the real server on a simulated network, disk and clock.
import tasks
import server/scenarios { anonymous, power_loss, start }
import ./heavy
import ./helpers { get, post_run, rows_of, run_of, sample, saved, slow_link, upload, with_server }

with scenarios

fn searches_of(trace: Str) -> List<Text> {
  ["{trace}/smallest-bursts?{slow_link("blind")}", "{trace}/smallest-rates?{slow_link("blind")}"]
}

test "a new bench has no traces, and a wrong address gets a page" {
  with_server(() => {
    expect get("/").body.contains("There are no traces here.")
    missing = get("/nowhere")
    expect missing.status() == 404 and missing.header("content-type").starts_with("text/html")
  })
}

test "a run is saved, and listed with its settings and counts" {
  with_server(() => {
    trace = saved(sample)
    expect run_of(trace, slow_link("blind")) == "{trace}/runs/1"
    expect run_of(trace, slow_link("aware")) == "{trace}/runs/2"
    power_loss()
    start([])
    expect rows_of(trace)[1..] == [
      "Run 2 color-aware 8,000 100 16,000 200 full full 1 2 2",
      "Run 1 color-blind 8,000 100 16,000 200 full full 2 2 1",
    ]
    expect post_run("/traces/unknown", slow_link("blind")).status() == 404
  })
}

test "bad settings come back as they were typed, and aren't saved" {
  with_server(() => {
    trace = saved(sample)
    refused = post_run(trace, slow_link("aware").replace("16000", "7999"))
    expect refused.status() == 400 and refused.contains("can't be below the committed rate")
    expect refused.body.contains(`value="7999"`) and refused.body.contains("'aware' selected")
    expect get(trace).contains("hasn't been run yet")
  })
}

test "runs that are made at once get their own numbers" {
  with_server(() => {
    trace = saved(sample)
    paths = simulate(only: [], () => tasks.map_index(3, _ => run_of(trace, slow_link("blind"))))
    expect paths.sorted() == [1, 2, 3].map(number => "{trace}/runs/{number}")
  })
}

test "the same settings give the same colors, even after a restart" {
  with_server(() => {
    mode = each("blind", "aware")
    trace = saved(sample)
    first = rows_of(run_of(trace, slow_link(mode)))
    power_loss()
    start([])
    expect rows_of(run_of(trace, slow_link(mode))) == first
  })
}

test "whatever fails during a run, a retry saves it just once" {
  with_server(() => {
    trace = saved(sample)
    client = anonymous().with_header("idempotency-key", "key")
    _ = simulate(() => client.post("{trace}/runs", slow_link("blind"), :form))
    expect client.post("{trace}/runs", slow_link("blind"), :form).header("location")
      == "{trace}/runs/1"
    expect rows_of(trace)[1..] == ["Run 1 color-blind 8,000 100 16,000 200 full full 2 2 1"]
  })
}

// Takes `count` of the turns to work on a trace, and keeps them until `scene` ends.
fn holding_turns(count: Int, scene: fn()) {
  if count == 0 { scene() } else { heavy.in_turn(() => holding_turns(count - 1, scene)) }
}

// `main` would get turns of its own, but this shares the test's.
fn serve_with_shared_turns() -> u8 {
  serve() catch _ { return 1 }
  0
}

test "while four requests work on traces, each other one waits 30 s and gets 503" {
  scenarios.run(serve_with_shared_turns, () => {
    trace = saved(sample)
    for mode in ["blind", "aware"] { _ = run_of(trace, slow_link(mode)) }
    pages = ["runs/1", "runs/1/marked.csv", "compare?run=1&run=2"].map(page => "{trace}/{page}")
      + searches_of(trace)
    holding_turns(3, () => { expect pages.all(page => get(page).status() == 200) })
    holding_turns(4, () => {
      expect ["/", trace, "{trace}/original", "/healthz"].all(page => get(page).status() == 200)
      answers = tasks.map_index(7, i => {
        sent_at = Clock.monotonic()
        reply = match i {
          5 => upload("refused.txt", sample)
          6 => post_run(trace, slow_link("blind"))
          else => get(pages[i])
        }

        (reply.status(), (Clock.monotonic() - sent_at).seconds())
      })

      expect answers == List.filled(7, (503, 30))
    })

    // The refused writes saved nothing, and the turns are free again.
    expect not get("/").contains("refused.txt")
      and run_of(trace, slow_link("blind")) == "{trace}/runs/3"
    expect pages.all(page => get(page).status() == 200)
  })
}

test "a trace takes 1,000 runs, and only one of three callers gets the last" {
  with_server(() => {
    trace = saved(sample)
    for number in 1..1_000 {
      expect run_of(trace, slow_link("blind")) == "{trace}/runs/{number}"
    }

    replies = tasks.map_index(3, _ => post_run(trace, slow_link("aware")))
    expect replies.map(reply => reply.status()).sorted() == [303, 409, 409]
    expect replies.any(reply => reply.contains("A trace can have at most 1000 runs."))
    expect get("{trace}/runs/1000").status() == 200 and get("{trace}/runs/1001").status() == 404
    expect searches_of(trace).all(page => get(page).status() == 200)
    expect rows_of(trace)[1..].size == 1_000

    other = saved(sample)
    expect run_of(other, slow_link("blind")) == "{other}/runs/1"
  })
}
