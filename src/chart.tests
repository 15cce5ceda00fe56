import ./marker
import ./trace { Trace }

const ms = 1_000_000

// Each bucket earns a byte a millisecond. The committed one holds a byte for each pixel.
const settings = Settings {
  committed_rate: 8_000,
  committed_burst: 90,
  peak_rate: 8_000,
  peak_burst: 180,
  mode: :aware,
}

fn chart_of(packets: [Packet], chosen: Settings = settings) -> Text {
  var trace = Trace()
  for packet in packets { expect trace.push(packet) }
  draw(packets, marker.mark(trace, chosen), chosen).into_text()
}

test "a level drops at a packet, climbs until it's full, and then stays flat" {
  chart = chart_of([Packet { time: 40 * ms, size: 60 }, Packet { time: 1_000 * ms, size: 30 }])
  expect chart.contains(`points="0,0 0,60 60,0 960,0 960,30"`)
  expect chart.contains(`points="0,0 0,30 60,0 960,0 960,15"`)
  expect chart.contains("240.00 ms") and chart.contains("960.00 ms")
}

test "a long trace makes a small chart, which still shows one red packet and one deep dip" {
  var packets = List.filled_by(9_601, i => Packet { time: i * 100 * ms, size: 1 })
  packets[1_001].incoming = :red
  packets[2_001].size = 90
  chart = chart_of(packets)
  expect chart.size < 80_000 and chart.contains(`d="M100 32v14"`) and chart.contains(" 200,90 ")
}

test "any trace can be drawn" (first: Packet, others: List<Packet>, chosen: Settings) {
  packets = (others + [first]).sorted_by(packet => packet.time)
  expect chart_of(packets, chosen).count("<polyline") == 2
}
