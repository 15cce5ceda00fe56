import tasks

// Each caller comes 1 ms after the last, and works for as long as it's given. Returns the second
// at which each began to work, or else was refused with 503.
type Turn = began(Int) | refused(Int)

fn turns(durations: [Duration]) -> List<Turn> {
  start = Clock.monotonic()
  tasks.map_index(durations.size, caller => {
    _ = tasks.sleep(1ms * caller)
    in_turn(() => {
      began = (Clock.monotonic() - start).seconds()
      _ = tasks.sleep(durations[caller])
      Turn.began(began)
    }) catch error.Error { status: 503, .. } {
      :refused((Clock.monotonic() - start).seconds())
    }
  })
}

test "four work at once, and the others take the places that come free" {
  expect turns([40s, 29s, 10s, 40s, 40s, 40s])
    == [:began(0), :began(0), :began(0), :began(0), :began(10), :began(29)]
}

test "a caller that has waited 30 s is refused" {
  expect turns([31s, 31s, 31s, 31s, 1s]).last() == :refused(30)
}

test "work that fails gives its place back" {
  for _ in 0..4 {
    expect in_turn(() => { fail error.not_found() }) fails error.Error { status: 404, .. }
  }

  expect turns([40s, 40s, 40s, 40s]).all(turn => turn == :began(0))
}
