// Each test breaks a rule in `State.rules` on purpose, so that it's noticed if one is weakened.
import server/attachments { fake_file }
import ./helpers { by_time, trace_of }
import ./marker { Tally }
import ./trace { PacketBytes }

fn upload_of(contents: Str) -> Upload {
  Upload { name: "a", file: fake_file(contents), packet_count: 1, uploaded_at: Moment.epoch() }
}

fn batch_of(size: PacketBytes) -> Batch { Batch { packets: [Packet { time: 0, size }] } }

fn run_with(green: Size, red: Size) -> Run {
  Run {
    settings: Settings {
      committed_rate: 1,
      committed_burst: 1,
      peak_rate: 1,
      peak_burst: 1,
      mode: :blind,
    },
    totals: Totals { green: Tally { packets: green }, red: Tally { packets: red } },
  }
}

// It has the one-packet trace "t", with one run.
fn small_state() -> State {
  var state = State {}
  state.traces.insert("t", upload_of("0 100"))
  state.batches.insert(("t", 0), batch_of(100))
  state.runs.insert(("t", 1), run_with(1, 0))
  state
}

fn allows(change: fn(edit State)) -> Bool {
  before = small_state()
  var after = copy before, tx = saved_state.fake_tx("", Moment.epoch())
  change(edit after)
  saved_state.run_rules(before, after, edit tx)
  tx.broken_rule is none
}

test "a saved trace never changes" {
  expect allows(state => state.traces.insert("u", upload_of("0 200")))
  expect not allows(state => state.traces.put("t", upload_of("0 200")))
  expect not allows(state => state.batches.put(("t", each(0, 1)), batch_of(200)))
  expect not allows(state => state.batches.remove(("t", 0)))
}

test "a saved run never changes" {
  expect not allows(state => state.runs.put(("t", 1), run_with(0, 1)))
}

test "a new run's counts add up to its trace's packets" {
  expect allows(state => state.runs.insert(("t", 2), run_with(0, 1)))
  expect not allows(state => state.runs.insert(("t", 2), run_with(1, 1)))
  expect not allows(state => state.runs.insert(("t", 2), run_with(0, 0)))
  expect not allows(state => state.runs.insert(("unknown", 1), run_with(0, 1)))
}

test "runs are numbered in order, up to the limit" {
  var state = small_state()
  run = state.load("t").prepare_run(run_with(1, 0).settings)
  expect state.add_run(run, limit: 2) == 2
  expect state.add_run(run, limit: 2) fails error.Error { status: 409, .. }
}

test "a trace, its packets and its runs are removed together" {
  expect allows(state => state.remove_trace("t"))
  expect not allows(state => state.traces.remove("t"))
  expect not allows(state => state.runs.remove(("t", 1)))
  expect not allows(state => {
    state.runs.remove(("t", 1))
    state.traces.remove("t")
  })
}

test "a trace's packets read back in order, however they fall into batches" {
  var trace = Trace(), state = small_state()
  for time in 0..each(1, packets_per_batch, packets_per_batch * 2 + 1) {
    expect trace.push(Packet { time, size: 1 + time })
  }

  state.add_trace("s", "a", fake_file(), trace, Moment.epoch())
  expect state.trace("s").packets == trace.packets
}

test "traces whose ids begin alike keep their own packets" (
  first: List<Packet>,
  second: List<Packet>,
) {
  var state = State {}
  state.add_trace("t1", "a", fake_file(), trace_of(by_time(first)), Moment.epoch())
  state.add_trace("t10", "b", fake_file(), trace_of(by_time(second)), Moment.epoch())
  expect state.trace("t1").packets == by_time(first)
  state.remove_trace("t1")
  expect state.trace("t1") fails error.Error { status: 404, .. }
  expect state.trace("t10").packets == by_time(second)
}

test "a run is saved under its own trace, with that trace's totals" {
  var state = small_state()
  state.add_trace("u", "b", fake_file(), trace_of([Packet { time: 0, size: 7 }]), Moment.epoch())
  settings = Settings { ..run_with(1, 0).settings, peak_burst: 50 }
  for_t = state.load("t").prepare_run(settings)
  for_u = state.load("u").prepare_run(settings)
  expect state.run("u", state.add_run(for_u))
    == Run { settings, totals: Totals { yellow: Tally { packets: 1, bytes: 7 } } }
  expect state.run("t", state.add_run(for_t))
    == Run { settings, totals: Totals { red: Tally { packets: 1, bytes: 100 } } }

  state.remove_trace("u")
  expect state.add_run(for_u) fails error.Error { status: 404, .. }
}
