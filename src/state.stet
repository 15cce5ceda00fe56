// The stored data, and the rules that every change to it has to pass.
import error
import server/attachments
import server/saved_state { Tx }
import server/store

pub type Name = Text where 1 <= it.char_count() <= 255

// An uploaded trace. Its packets stay in `file`, just as they were sent.
pub data Upload { name: Name, file: attachments.File, packet_count: Size, uploaded_at: Moment }

pub type State {
  pub traces: store.Table<Text, Upload> = store.Table(),  // by id, so the oldest is first
}

pub State is store.Tables

pub fn State.upload(self, id: Str) -> Upload {
  @traces.get(id) else fail error.not_found("There's no such trace.")
}

pub const database = saved_state.Database<State>.new()

pub State is saved_state.Stored {
  keeps_files = true

  fn rules(before: State, after: State, edit tx: Tx) {
    State { traces } = after

    traces_fixed = traces.all_changes(before.traces, (_, was, now) => was is none or now is none)
    kept_traces = tx.keeps_rule("a saved trace never changes", traces_fixed)
    proved require kept_traces
  }
}
