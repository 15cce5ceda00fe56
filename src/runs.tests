// Making and saving runs.
import tasks
import server/scenarios { anonymous, power_loss, start }
import ./helpers {
  get, post_run, rows_of, run_of, sample, saved, searches_of, slow_link, trace_a, usual,
  with_server,
}

with scenarios

test "a run is saved, and listed with its settings and counts" {
  with_server(() => {
    trace = saved(sample)
    expect run_of(trace, slow_link("blind")) == "{trace}/runs/1"
    expect run_of(trace, slow_link("aware")) == "{trace}/runs/2"
    power_loss()
    start([])
    expect rows_of(trace)[1..] == [
      "Run 2 color-aware 8,000 100 16,000 200 full full 1 2 2",
      "Run 1 color-blind 8,000 100 16,000 200 full full 2 2 1",
    ]
    expect post_run("/traces/unknown", slow_link("blind")).status() == 404
  })
}

test "runs that are made at once get their own numbers" {
  with_server(() => {
    trace = saved(sample)
    paths = simulate(only: [], () => tasks.map_index(3, _ => run_of(trace, slow_link("blind"))))
    expect paths.sorted() == [1, 2, 3].map(number => "{trace}/runs/{number}")
  })
}

test "the same settings give the same colors, even after a restart" {
  with_server(() => {
    mode = each("blind", "aware")
    trace = saved(sample)
    first = rows_of(run_of(trace, slow_link(mode)))
    power_loss()
    start([])
    expect rows_of(run_of(trace, slow_link(mode))) == first
  })
}

test "whatever fails during a run, a retry saves it just once" {
  with_server(() => {
    trace = saved(sample)
    client = anonymous().with_header("idempotency-key", "key")
    _ = simulate(() => client.post("{trace}/runs", slow_link("blind"), :form))
    expect client.post("{trace}/runs", slow_link("blind"), :form).header("location")
      == "{trace}/runs/1"
    expect rows_of(trace)[1..] == ["Run 1 color-blind 8,000 100 16,000 200 full full 2 2 1"]
  })
}

test "a trace takes 1,000 runs, and only one of three callers gets the last" {
  with_server(() => {
    trace = saved(sample)
    for number in 1..1_000 {
      expect run_of(trace, slow_link("blind")) == "{trace}/runs/{number}"
    }

    replies = tasks.map_index(3, _ => post_run(trace, slow_link("aware")))
    expect replies.map(reply => reply.status()).sorted() == [303, 409, 409]
    expect replies.any(reply => reply.contains("A trace can have at most 1000 runs."))
    expect get("{trace}/runs/1000").status() == 200 and get("{trace}/runs/1001").status() == 404
    expect searches_of(trace).all(page => get(page).status() == 200)
    expect rows_of(trace)[1..].size == 1_000

    other = saved(sample)
    expect run_of(other, slow_link("blind")) == "{other}/runs/1"
  })
}

test "a run that's sent twice with one idempotency key is saved once, and other settings get 409" {
  with_server(() => {
    trace = saved(trace_a)
    client = anonymous().with_header("idempotency-key", "key")
    for _ in 0..2 {
      expect client.post("{trace}/runs", usual, :form).header("location") == "{trace}/runs/1"
    }

    expect client.post("{trace}/runs", "{usual}&committed_start=0", :form).status() == 409
    expect rows_of(trace)[1..].size == 1
  })
}
