import tasks
import server/scenarios
import ./helpers { get, post_run, run_of, sample, saved, searches_of, slow_link, upload }
import ./main

// Each caller comes 1 ms after the last, and works for as long as it's given. Returns the second
// at which each began to work, or else was refused with 503.
type Turn = began(Int) | refused(Int)

fn turns(durations: [Duration]) -> List<Turn> {
  start = Clock.monotonic()
  tasks.map_index(durations.size, caller => {
    _ = tasks.sleep(1ms * caller)
    in_turn(() => {
      began = (Clock.monotonic() - start).seconds()
      _ = tasks.sleep(durations[caller])
      Turn.began(began)
    }) catch error.Error { status: 503, .. } {
      :refused((Clock.monotonic() - start).seconds())
    }
  })
}

test "four work at once, and the others take the places that come free" {
  expect turns([40s, 29s, 10s, 40s, 40s, 40s])
    == [:began(0), :began(0), :began(0), :began(0), :began(10), :began(29)]
}

test "a caller that has waited 30 s is refused" {
  expect turns([31s, 31s, 31s, 31s, 1s]).last() == :refused(30)
}

test "work that fails gives its place back" {
  for _ in 0..4 {
    expect in_turn(() => { fail error.not_found() }) fails error.Error { status: 404, .. }
  }

  expect turns([40s, 40s, 40s, 40s]).all(turn => turn == :began(0))
}

// Takes `count` of the turns to work on a trace, and keeps them until `scene` ends.
fn holding_turns(count: Int, scene: fn()) {
  if count == 0 { scene() } else { in_turn(() => holding_turns(count - 1, scene)) }
}

// `main` would get turns of its own, but this shares the test's.
fn serve_with_shared_turns() -> u8 {
  main.serve() catch _ { return 1 }
  0
}

test "while four requests work on traces, each other one waits 30 s and gets 503" with scenarios {
  scenarios.run(serve_with_shared_turns, () => {
    trace = saved(sample)
    for mode in ["blind", "aware"] { _ = run_of(trace, slow_link(mode)) }
    pages = ["runs/1", "runs/1/marked.csv", "compare?run=1&run=2"].map(page => "{trace}/{page}")
      + searches_of(trace)
    holding_turns(3, () => { expect pages.all(page => get(page).status() == 200) })
    holding_turns(4, () => {
      expect ["/", trace, "{trace}/original", "/healthz"].all(page => get(page).status() == 200)
      answers = tasks.map_index(7, i => {
        sent_at = Clock.monotonic()
        reply = match i {
          5 => upload("refused.txt", sample)
          6 => post_run(trace, slow_link("blind"))
          else => get(pages[i])
        }

        (reply.status(), (Clock.monotonic() - sent_at).seconds())
      })

      expect answers == List.filled(7, (503, 30))
    })

    // The refused writes saved nothing, and the turns are free again.
    expect not get("/").contains("refused.txt")
      and run_of(trace, slow_link("blind")) == "{trace}/runs/3"
    expect pages.all(page => get(page).status() == 200)
  })
}
