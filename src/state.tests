// Each test breaks a rule in `State.rules` on purpose, so that it's noticed if one is weakened.
import server/attachments { fake_file }

fn upload_of(contents: Str) -> Upload {
  Upload { name: "a", file: fake_file(contents), packet_count: 1, uploaded_at: Moment.epoch() }
}

// Returns whether the rules allow `change` to a state that has the one-packet trace "t".
fn allows(change: fn(edit State)) -> Bool {
  var before = State {}
  before.traces.insert("t", upload_of("0 100"))
  var after = copy before, tx = saved_state.fake_tx("", Moment.epoch())
  change(edit after)
  saved_state.run_rules(before, after, edit tx)
  tx.broken_rule is none
}

test "a saved trace never changes" {
  expect allows(state => state.traces.insert("u", upload_of("0 200")))
  expect not allows(state => state.traces.put("t", upload_of("0 200")))
}
