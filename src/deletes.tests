// Deleting a trace.
import tasks
import server/scenarios { anonymous }
import ./helpers { get, post_delete, post_run, run_of, sample, saved, slow_link, with_server }

with scenarios

test "deleting a trace takes its runs with it, and leaves the others" {
  with_server(() => {
    gone = saved(sample)
    gone_run = run_of(gone, slow_link("blind"))
    kept_run = run_of(saved(sample), slow_link("blind"))
    expect post_delete(gone).status() == 303
    for path in [gone, "{gone}/original", gone_run, "{gone_run}/marked.csv"] {
      expect get(path).status() == 404
    }

    expect post_delete(gone).status() == 404 and get(kept_run).status() == 200
  })
}

test "a run that races a delete is either refused, or deleted with the trace" {
  with_server(() => {
    trace = saved(sample)
    statuses = simulate(only: [], () => tasks.map_index(2, i => {
      (if i == 0 { post_delete(trace) } else { post_run(trace, slow_link("blind")) }).status()
    }))

    expect statuses[0] == 303 and statuses[1] is 303 | 404
    expect get("{trace}/runs/1").status() == 404
  })
}

test "another site's form can't delete a trace" {
  with_server(() => {
    trace = saved(sample)
    var visitor = anonymous().with_cookies()
    expect visitor.post_cross_site("{trace}/delete", "").status() == 403
    expect get(trace).status() == 200
  })
}
