// The stored data, and the rules that every change to it has to pass.
import error
import server/attachments
import server/saved_state { Tx }
import server/store
import ./marker { Settings, Totals }

const max_runs_per_trace = 1_000

pub type Name = Text where 1 <= it.char_count() <= 255

// An uploaded trace. Its packets stay in `file`, just as they were sent.
pub data Upload { name: Name, file: attachments.File, packet_count: Size, uploaded_at: Moment }

// A run's marks aren't stored, since its trace and its settings determine them.
pub data Run { settings: Settings, totals: Totals }

pub type State {
  pub traces: store.Table<Text, Upload> = store.Table(),    // by id, so the oldest is first
  pub runs: store.Table<(Text, Int), Run> = store.Table(),  // by trace id, and a number from 1
}

pub State is store.Tables

pub fn State.upload(self, id: Str) -> Upload {
  @traces.get(id) else fail error.not_found("There's no such trace.")
}

pub fn State.run(self, trace_id: Str, number: Int) -> Run {
  @runs.get((trace_id, number)) else fail error.not_found("There's no such run.")
}

// Returns the new run's number.
pub fn State.add_run(edit self, trace_id: Str, run: Run, limit: Int = max_runs_per_trace) -> Int {
  if run.totals.packets() != @upload(trace_id).packet_count { panic("every packet gets a color") }
  count = @runs.count_under(trace_id)
  if count >= limit {
    fail error.conflict("A trace can have at most {limit} runs.")
  }

  @runs.insert((trace_id, count + 1), run)
  count + 1
}

pub fn State.remove_trace(edit self, id: Str) {
  _ = @upload(id)
  _ = @runs.remove_range(:under(id))
  @traces.remove(id)
}

pub const database = saved_state.Database<State>.new()

pub State is saved_state.Stored {
  keeps_files = true

  fn rules(before: State, after: State, edit tx: Tx) {
    State { traces, runs } = after

    traces_fixed = traces.all_changes(before.traces, (_, was, now) => was is none or now is none)
    kept_traces = tx.keeps_rule("a saved trace never changes", traces_fixed)
    proved require kept_traces

    runs_fixed = runs.all_changes(before.runs, (_, was, now) => was is none or now is none)
    kept_runs = tx.keeps_rule("a saved run never changes", runs_fixed)
    proved require kept_runs

    runs_add_up = runs.all_changes(before.runs, (key, _, now) => {
      run = now else return true
      traces.get(key.0) is some(upload) and run.totals.packets() == upload.packet_count
    })

    kept_counts = tx.keeps_rule("a run's counts add up to its trace's packets", runs_add_up)
    proved require kept_counts

    none_left = traces.all_changes(
      before.traces,
      (id, _, now) => now is not none or runs.count_under(id) == 0,
    )
    none_early =
      runs.all_changes(before.runs, (key, _, now) => now is not none or not traces.has(key.0))
    kept_together =
      tx.keeps_rule("a trace and its runs are removed together", none_left and none_early)
    proved require kept_together
  }
}
