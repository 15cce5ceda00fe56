// The stored data, and the rules that every change to it has to pass.
import error
import server/attachments
import server/saved_state { Tx }
import server/store
import ./ideal
import ./marker { Settings, Totals }
import ./trace { Packet, Trace }

part stored_packets

const max_runs_per_trace = 1_000
const packets_per_batch = 4_096

pub type Name = Text where 1 <= it.char_count() <= 255

// An uploaded trace. `file` is the original, just as it was sent.
pub data Upload { name: Name, file: attachments.File, packet_count: Size, uploaded_at: Moment }

// Some consecutive packets of a trace, which is too large for one row.
pub data Batch { packets: List<Packet> }

// A run's marks aren't stored, since its trace and its settings determine them.
pub data Run { settings: Settings, totals: Totals }

// Only this module can edit the tables, so its claims cover every route.
pub type State {
  // By id, so the oldest is first.
  pub readonly traces: store.Table<Text, Upload> = store.Table(),

  // By trace id, and a position from 0.
  pub readonly batches: store.Table<(Text, Int), Batch, store.OnDisk> = store.Table(),

  // By trace id, and a number from 1.
  pub readonly runs: store.Table<(Text, Int), Run> = store.Table(),
}

pub State is store.Tables

pub fn State.upload(self, id: Str) -> Upload {
  @traces.get(id) else fail error.not_found("There's no such trace.")
}

pub fn State.add_trace(
  edit self,
  id: Str,
  name: Name,
  file: attachments.File,
  trace: Trace,
  now: Moment,
) {
  claim @packets_of(id) == trace.packets
  claim @traces.row(id)?.packet_count == trace.packets.size

  if @batches.count_under(id) > 0 { panic("a new id has no packets") }
  @traces.insert(id, Upload { name, file, packet_count: trace.packets.size, uploaded_at: now })
  for position, packets in trace.packets.chunks(packets_per_batch) {
    invariant @batches.count_in(:under(id)) == position
    invariant @join_batches(id, position) + _rest.remaining().flat_map(rest => rest)
      == trace.packets

    spec earlier = self
    @batches.insert((id, position), Batch { packets })
    proof same_batches_join_alike(self, earlier, id, position)
  }
}

pub fn State.trace(self, id: Str) -> Trace {
  claim if @traces.has(id) { succeeds and result.packets == @packets_of(id) } else { fails }

  upload = @upload(id)
  var trace = Trace()
  for position in 0..@batches.count_under(id) {
    invariant trace.packets == @join_batches(id, position)

    batch = @batches.get((id, position)) else panic("no batch is missing")
    for at, packet in batch.packets {
      invariant trace.packets == @join_batches(id, position) + batch.packets[..at]

      if not trace.push(packet) { panic("packets are saved in order") }
    }
  }

  if trace.packets.size != upload.packet_count { panic("a trace is saved whole") }
  trace
}

// The caller has to stop at the trace's last batch.
pub fn State.batch(self, id: Str, position: Int) -> Batch {
  claim succeeds == @traces.has(id)

  _ = @upload(id)
  @batches.get((id, position)) else panic("no batch is missing")
}

pub fn State.run(self, trace_id: Str, number: Int) -> Run {
  @runs.get((trace_id, number)) else fail error.not_found("There's no such run.")
}

// Only `load` and `prepare_run` make these two, so a route can't save totals of its own, or those
// of another trace.
pub type LoadedTrace { id: Text, pub readonly trace: Trace }
pub type NewRun { trace_id: Text, run: Run }

pub fn State.load(self, id: Str) -> LoadedTrace {
  claim succeeds == @traces.has(id)
  claim if succeeds { result.id == id and result.trace.packets == @packets_of(id) }

  LoadedTrace { id, trace: @trace(id) }
}

// Marking a large trace is slow, so this is done before the change that saves the run.
pub fn LoadedTrace.prepare_run(self, settings: Settings) -> NewRun {
  claim result.trace_id == @id and result.run.settings == settings
  claim ideal.has_totals(result.run.totals, @trace.packets, settings)

  totals = marker.add_up(@trace.packets, marker.mark(@trace, settings))
  proof ideal.marks_add_up_to_the_ideal(@trace, settings)
  NewRun { trace_id: @id, run: Run { settings, totals } }
}

// Returns the new run's number.
pub fn State.add_run(edit self, new: NewRun, limit: Int = max_runs_per_trace) -> Int {
  claim if succeeds { @runs.row((new.trace_id, result)) == new.run }
  claim if succeeds { @runs.differs_only_at(old @runs, (new.trace_id, result)) }

  NewRun { trace_id, run } = new
  if run.totals.packets() != @upload(trace_id).packet_count { panic("every packet gets a color") }
  count = @runs.count_under(trace_id)
  if count >= limit {
    fail error.conflict("A trace can have at most {limit} runs.")
  }

  @runs.insert((trace_id, count + 1), run)
  count + 1
}

pub fn State.remove_trace(edit self, id: Str) {
  _ = @upload(id)
  _ = @runs.remove_range(:under(id))
  _ = @batches.remove_range(:under(id))
  @traces.remove(id)
}

pub const database = saved_state.Database<State>.new()

pub State is saved_state.Stored {
  keeps_files = true

  fn rules(before: State, after: State, edit tx: Tx) {
    State { traces, batches, runs } = after

    traces_fixed = traces.all_changes(before.traces, (_, was, now) => was is none or now is none)
    packets_fixed = batches.all_changes(before.batches, (key, _, _) => {
      before.traces.has(key.0) != traces.has(key.0)
    })

    kept_traces = tx.keeps_rule("a saved trace never changes", traces_fixed and packets_fixed)
    proved require kept_traces

    // So a trace reads back the same for as long as it's kept.
    if not tx.skips_proof {
      proved require every id: Text {
        if before.traces.has(id) and traces.has(id) { after.has_batches_of(before, id) }
      }
    }

    runs_fixed = runs.all_changes(before.runs, (_, was, now) => was is none or now is none)
    kept_runs = tx.keeps_rule("a saved run never changes", runs_fixed)
    proved require kept_runs

    runs_add_up = runs.all_changes(before.runs, (key, _, now) => {
      run = now else return true
      traces.get(key.0) is some(upload) and run.totals.packets() == upload.packet_count
    })

    kept_counts = tx.keeps_rule("a run's counts add up to its trace's packets", runs_add_up)
    proved require kept_counts

    none_left = traces.all_changes(
      before.traces,
      (id, _, now) => now is not none
        or (runs.count_under(id) == 0 and batches.count_under(id) == 0),
    )
    none_early =
      runs.all_changes(before.runs, (key, _, now) => now is not none or not traces.has(key.0))
    kept_together = tx.keeps_rule(
      "a trace, its packets and its runs are removed together",
      none_left and none_early,
    )
    proved require kept_together
  }
}
