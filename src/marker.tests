import ./helpers { Small, ms, trace_of }

// The committed bucket earns a byte each millisecond, and the peak bucket two.
fn slow_settings(mode: Mode) -> Settings {
  Settings { committed_rate: 8_000, committed_burst: 100, peak_rate: 16_000, peak_burst: 200, mode }
}

fn colors(packets: [Packet], settings: Settings) -> List<Color> {
  mark(trace_of(packets), settings).map(each => each.color)
}

test "green draws on both buckets, yellow on the peak one, and red on neither" {
  packets = [0, 0, 0, 50 * ms, 100 * ms].map(time => Packet { time, size: 100 })
  marks = mark(trace_of(packets), slow_settings(:blind))
  expect marks.map(each => each.color) == [:green, :yellow, :red, :yellow, :green]
  expect marks.map(each => (each.found.committed, each.found.peak))
    == [(100, 200), (0, 100), (0, 0), (50, 100), (100, 100)]
  expect marks.map(each => (each.left.committed, each.left.peak))
    == [(0, 100), (0, 0), (0, 0), (50, 0), (0, 0)]
  expect add_up(packets, marks) == Totals {
    green: Tally { packets: 2, bytes: 200 },
    yellow: Tally { packets: 2, bytes: 200 },
    red: Tally { packets: 1, bytes: 100 },
  }
}

test "each color's bytes are those of its own packets" {
  packets = [70, 20, 45, 300, 11, 9].map(size => Packet { time: 0, size })
  marks = mark(trace_of(packets), slow_settings(:blind))
  expect marks.map(each => each.color) == [:green, :green, :yellow, :red, :yellow, :green]
  expect add_up(packets, marks) == Totals {
    green: Tally { packets: 3, bytes: 99 },
    yellow: Tally { packets: 2, bytes: 56 },
    red: Tally { packets: 1, bytes: 300 },
  }
}

test "only color-aware mode looks at the incoming color" {
  incoming_colors: List<Color?> = [:red, :yellow, :green, none]
  packets = incoming_colors.map(incoming => Packet { time: 0, size: 10, incoming })
  expect colors(packets, slow_settings(:aware)) == [:red, :yellow, :green, :green]
  expect colors(packets, slow_settings(:blind)) == [:green, :green, :green, :green]
}

test "a packet that doesn't fit the peak bucket is red, even if it fits the committed one" {
  settings = Settings { ..slow_settings(each(Mode.all)), peak_burst: 50 }
  expect colors([Packet { time: 0, size: 51 }], settings) == [:red]
}

test "the longest gap and an empty trace are marked like any other" {
  packets = [0, Int.max_value(), Int.max_value()].map(time => Packet { time, size: 100 })
  expect colors(packets, slow_settings(:blind)) == [:green, :green, :yellow]
  expect colors([], slow_settings(:blind)).is_empty()
}

test "the first packet finds each bucket's own start, however late it arrives" {
  (committed_start, peak_start) =
    (each(none, some(0), some(99), some(100)), each(none, some(0), some(7), some(200)))
  settings = Settings { ..slow_settings(each(Mode.all)), committed_start, peak_start }
  marks = mark(trace_of([Packet { time: each(0, Int.max_value()), size: 1 }]), settings)
  expect marks[0].found == Levels { committed: committed_start else 100, peak: peak_start else 200 }
}

test "a bucket that starts empty carries no fraction, and still fills to its burst" {
  settings = Settings { ..slow_settings(:blind), committed_start: 0, peak_start: 0 }
  packets = [1, ms, ms + 1, 1_000 * ms].map(time => Packet { time, size: 1_000 })
  expect mark(trace_of(packets), settings).map(each => (each.found.committed, each.found.peak))
    == [(0, 0), (0, 1), (1, 2), (100, 200)]
}

// The RFC's words, a nanosecond at a time. A gigabit a second is a bit each nanosecond, so these
// buckets count bits.
fn colors_by_ticking(packets: [Packet], settings: Settings) -> List<Color> {
  var committed = (settings.committed_start else settings.committed_burst) * 8
  var peak = (settings.peak_start else settings.peak_burst) * 8
  var now = packets.first()?.time else 0
  var marked = List<Color>()
  for packet in packets {
    while now < packet.time {
      committed =
        min(committed + settings.committed_rate / 1_000_000_000, settings.committed_burst * 8)
      peak = min(peak + settings.peak_rate / 1_000_000_000, settings.peak_burst * 8)
      now += 1
    }

    bits = packet.size * 8
    is_aware = settings.mode == :aware
    if (is_aware and packet.incoming == :red) or peak - bits < 0 {
      marked.push(:red)
    } else if (is_aware and packet.incoming == :yellow) or committed - bits < 0 {
      marked.push(:yellow)
      peak -= bits
    } else {
      marked.push(:green)
      peak -= bits
      committed -= bits
    }
  }

  marked
}

data Link {
  committed_gigabits: Small,
  extra_gigabits: Small,
  bursts: (Small, Small),
  starts: (Size?, Size?),
  mode: Mode,
}

test "matches a marker that ticks" (arrivals: List<(Small, Small, Color?)>, link: Link) {
  (committed_burst, peak_burst) = (1 + link.bursts.0 * 2, 1 + link.bursts.1 * 3)
  settings = Settings {
    committed_rate: link.committed_gigabits * 1_000_000_000,
    committed_burst,
    peak_rate: (link.committed_gigabits + link.extra_gigabits) * 1_000_000_000,
    peak_burst,
    mode: link.mode,
    committed_start: link.starts.0.map(bytes => bytes % (committed_burst + 1)),
    peak_start: link.starts.1.map(bytes => bytes % (peak_burst + 1)),
  }

  var packets = List<Packet>(), time = 0
  for (gap, extra_bytes, incoming) in arrivals {
    time += gap
    packets.push(Packet { time, size: 1 + extra_bytes, incoming })
  }

  expect colors(packets, settings) == colors_by_ticking(packets, settings)
}
