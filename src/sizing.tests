import ./bucket { Bucket }
import ./helpers { Small, by_time, trace_of }
import ./trace_file

fn parsed(text: Str) -> Trace {
  trace_file.parse(text) catch _ { panic("a valid trace") }
}

fn stretch(first: Size, last: Size) -> Stretch? { Stretch { first, last } }

const blind = Demand { role: :committed, mode: :blind }

test "a burst is rounded up to a whole byte" {
  // 37.5 bytes are earned between the packets.
  answer = smallest_burst(parsed("0 100\n3000 100"), blind, 100_000_000)
  expect answer.burst == 163 and answer.deciding == stretch(0, 1)
}

test "the first of two equal bursts decides, and packets that don't need the bucket end neither" {
  trace = parsed("0 9 red\n0 5\n0 9 yellow\n0 5\n0 9 red\n1000000000 10")
  answer = smallest_burst(trace, Demand { role: :committed, mode: :aware }, 8_000)
  expect answer.burst == 10 and answer.deciding == stretch(1, 3)
}

test "the least burst has no deciding packets" {
  answer = smallest_burst(parsed(each("0 1", "0 64 red")), Demand { role: :peak, mode: :aware }, 0)
  expect answer.burst == 1 and answer.deciding is none
}

test "the highest rate and the longest gap don't overflow" {
  trace = parsed("0 4294967295\n9223372036854775807 4294967295\n9223372036854775807 1")
  answer = smallest_burst(trace, blind, Int.max_value())
  expect answer.burst == 4_294_967_296 and answer.deciding == stretch(1, 2)
}

test "a rate is rounded up to a whole bit a second" {
  // 50 bytes have to be earned in 3 microseconds.
  answer = smallest_rate(parsed("0 100\n3000 100"), blind, 150)
  expect answer.rate == 133_333_334 and answer.deciding == stretch(0, 1)
}

test "the lowest rates are found" {
  trace = parsed("0 1\n8000000000 1")
  expect smallest_rate(trace, blind, 2) == Answer { rate: 0, burst: 2, deciding: none }
  expect smallest_rate(trace, blind, 1) == Answer { rate: 1, burst: 1, deciding: stretch(0, 1) }
}

test "a rate is found up to the highest that a run allows" {
  // In 1 ns, the highest rate earns 1,152,921,504.6 bytes.
  just_enough = smallest_rate(parsed("0 1152921504\n1 1152921504"), blind, 1_152_921_504)
  expect just_enough.rate == 9_223_372_032_000_000_000
  too_much = smallest_rate(parsed("0 1152921505\n1 1152921505"), blind, 1_152_921_505)
  expect too_much.rate is none and too_much.deciding == stretch(0, 1)
}

test "if no rate is enough, the deciding packets are those at the highest" {
  // At any ordinary rate, the second packet would be the first to find the bucket short.
  answer = smallest_rate(parsed("0 100\n1 100\n2 60\n2 60"), blind, 100)
  expect answer.rate is none and answer.deciding == stretch(2, 3)
}

test "an evenly paced stream's load is its true rate" {
  lines = List.filled_by(each(2, 3, 50), i => "{7 + i * 1_000_000} 125")
  expect average_load(parsed(lines.join("\n")), blind) == 1_000_000
}

test "a load spans the whole trace, and leaves out every packet at its last time" {
  trace = parsed("0 1 red\n1000000000 10\n2000000000 100 yellow\n8000000000 1000\n8000000000 1 red")
  expect average_load(trace, blind) == 111
  expect average_load(trace, Demand { role: :peak, mode: :aware }) == 110
  expect average_load(trace, Demand { role: :committed, mode: :aware }) == 10
}

test "a bucket that no packet needs has a load of 0, unless no time passes" {
  aware = Demand { role: :peak, mode: :aware }
  expect average_load(parsed("5 64 red\n6 64 red"), aware) == 0
  expect average_load(parsed("5 64"), aware) is none
}

test "a rate is below its load only if it's less than the exact load" {
  // The load is 266,666,666.67 bit/s.
  trace = parsed("0 100\n3000 100")
  expect finding_for(trace, blind, :rate(266_666_666)).is_below_load()
  expect not finding_for(trace, blind, :rate(266_666_667)).is_below_load()
}

// Finds the deciding packets as NOTES.md defines them. It uses the bucket that runs use, and none
// of the searches' code, so that one slip can't change both.
fn shortage_in_a_bucket(
  trace: Trace,
  demand: Demand,
  rate: BitsPerSecond,
  burst: BurstBytes,
) -> Stretch? {
  var bucket = Bucket(rate, burst), now = 0, found_full = List<Size>()
  for at, packet in trace.packets {
    if demand.mode == :aware {
      if packet.incoming == :red { continue }
      if packet.incoming == :yellow and demand.role == :committed { continue }
    }

    bucket.refill(packet.time - now)
    now = packet.time
    if bucket.tokens == burst { found_full.push(at) }
    if bucket.tokens < packet.size { return stretch(found_full[found_full.size - 1], at) }
    bucket.spend(packet.size)
  }

  none
}

// Small numbers make ties, and buckets that fill just as a packet arrives. The large ones reach the
// ends of each range.
type Arrivals = small(List<(Small, Small, Color?)>) | large(List<Packet>)

fn Arrivals.trace(self) -> Trace {
  match self {
    :small(arrivals) => {
      var packets = List<Packet>(), time = 0
      for (gap, extra_bytes, incoming) in arrivals {
        time += gap * 1_000_000_000
        packets.push(Packet { time, size: 1 + extra_bytes, incoming })
      }

      trace_of(packets)
    }
    :large(packets) => trace_of(by_time(packets))
  }
}

test "the burst found is the least that a real bucket needs" (
  arrivals: Arrivals,
  demand: Demand,
  rate: BitsPerSecond,
) {
  trace = arrivals.trace()
  Answer { burst, deciding, .. } = smallest_burst(trace, demand, rate)
  expect shortage_in_a_bucket(trace, demand, rate, burst) is none
  expect (deciding is none) == (burst == 1)
  if burst > 1 {
    expect deciding == shortage_in_a_bucket(trace, demand, rate, burst - 1)
  }
}

test "the rate found is the least that a real bucket needs" (
  arrivals: Arrivals,
  demand: Demand,
  room: Small,
  is_roomy: Bool,
) {
  // A burst near the largest packet's size most often leaves something for the rate to do.
  trace = arrivals.trace()
  largest = trace.packets.map(packet => packet.size).max() else 1
  burst = if is_roomy { largest + room } else { 1 + room }
  answer = smallest_rate(trace, demand, burst)
  match answer.rate {
    none => {
      expect answer.deciding is not none
      expect answer.deciding == shortage_in_a_bucket(trace, demand, Int.max_value(), burst)
    }
    some(rate) => {
      expect shortage_in_a_bucket(trace, demand, rate, burst) is none
      expect (answer.deciding is none) == (rate == 0)
      if rate > 0 {
        expect answer.deciding == shortage_in_a_bucket(trace, demand, rate - 1, burst)
      }
    }
  }
}
