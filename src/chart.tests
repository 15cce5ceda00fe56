import ./helpers { by_time, ms, trace_of }
import ./marker

// Each bucket earns a byte a millisecond. The committed one holds a byte for each pixel.
const settings = Settings {
  committed_rate: 8_000,
  committed_burst: 90,
  peak_rate: 8_000,
  peak_burst: 180,
  mode: :aware,
}

fn chart_of(packets: [Packet], chosen: Settings = settings) -> Text {
  draw(packets, marker.mark(trace_of(packets), chosen), chosen).into_text()
}

test "a level drops at a packet, climbs until it's full, and then stays flat" {
  chart = chart_of([Packet { time: 40 * ms, size: 60 }, Packet { time: 1_000 * ms, size: 30 }])
  expect chart.contains(`points="0,0 0,60 60,0 960,0 960,30"`)
  expect chart.contains(`points="0,0 0,30 60,0 960,0 960,15"`)
  expect chart.contains("240.00 ms") and chart.contains("960.00 ms")
}

test "a long trace makes a small chart, which still shows one red packet and one deep dip" {
  var packets = List.filled_by(9_601, i => Packet { time: i * 100 * ms, size: 1 })
  packets[1_001].incoming = :red
  packets[2_001].size = 90
  chart = chart_of(packets)
  expect chart.size < 80_000 and chart.contains(`d="M100 32v14"`) and chart.contains(" 200,90 ")
}

test "any trace can be drawn" (first: Packet, others: List<Packet>, chosen: Settings) {
  packets = by_time(others + [first])
  expect chart_of(packets, chosen).count("<polyline") == 2
}

// What follows each `before` in the chart, as far as `after`.
fn parts_of(chart: Str, before: Str, after: Char) -> List<Text> {
  chart.split_text(before).list()[1..].map(rest => "{rest.cut_text("{after}").0}")
}

// They're green, yellow, red and green. A millisecond is a pixel.
const mixed: List<Packet> = [
  Packet { time: 0, size: 60 },
  Packet { time: 10 * ms, size: 80 },
  Packet { time: 20 * ms, size: 120 },
  Packet { time: 960 * ms, size: 30 },
]

test "each bucket is drawn under its own title, with its own rate, burst and levels" {
  chart = chart_of(mixed, Settings { ..settings, peak_rate: 24_000 })
  expect parts_of(chart, `<text y="-7">`, '<')
    == ["Committed bucket, full at 90 bytes", "Peak bucket, full at 180 bytes"]
  expect parts_of(chart, `points="`, '"')
    == ["0,0 0,60 10,50 20,40 60,0 960,0 960,30", "0,0 0,30 10,15 10,55 20,40 47,0 960,0 960,15"]
}

test "a bucket with no rate stays level while the other fills" {
  chart = chart_of(mixed, Settings { ..settings, committed_rate: 0, peak_rate: 24_000 })
  expect parts_of(chart, `points="`, '"')
    == ["0,0 0,60 10,60 20,60 960,60 960,90", "0,0 0,30 10,15 10,55 20,40 47,0 960,0 960,15"]
}

test "each packet is in the lane of the color that it was marked" {
  chart = chart_of(mixed, Settings { ..settings, peak_rate: 24_000 })
  expect parts_of(chart, `text-anchor="end">`, '<')[..3] == ["green", "yellow", "red"]
  expect parts_of(chart, `<path d="`, '"') == ["M0 0v14M960 0v14", "M10 16v14", "M20 32v14"]
  expect parts_of(chart, `" stroke="#`, '"')[..3] == ["2e9448", "e0a400", "d03028"]
}

test "the time axis counts from the first packet, in a unit that suits it" {
  (span, last_label) =
    each((999, "999.00 ns"), (1_000, "1.00 µs"), (ms, "1.00 ms"), (2_500 * ms, "2.50 s"))
  chart = chart_of([7, 7 + span].map(time => Packet { time, size: 1 }))
  expect parts_of(chart, `text-anchor="middle">`, '<').last() == last_label
}
