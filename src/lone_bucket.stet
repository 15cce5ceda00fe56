// What the searches are proved against: one bucket that fills continuously, and that only the
// packets that need it draw on. Keep this apart from sizing.stet's code, so that one slip can't
// change both.
import ./ideal { amount_of }
import ./sizing { Answer, Demand, Given, Stretch }
import ./trace { Packet, Trace }

pub spec fn is_needed(demand: Demand, packet: Packet) -> Bool {
  demand.mode == :blind
    or (packet.incoming != :red and (packet.incoming != :yellow or demand.role == :peak))
}

// What the bucket holds when the packet at `index` arrives. It only goes below zero after a
// shortage.
pub spec fn found_by(packets: [Packet], demand: Demand, rate: Int, burst: Int, index: Int) -> Int {
  if index <= 0 or index >= packets.size { return amount_of(burst) }
  earlier = packets[index - 1]
  left = found_by(packets, demand, rate, burst, index - 1) - cost_of(demand, earlier)
  min(left + rate * (packets[index].time - earlier.time), amount_of(burst))
}

spec fn cost_of(demand: Demand, packet: Packet) -> Int {
  if is_needed(demand, packet) { amount_of(packet.size) } else { 0 }
}

pub spec fn left_by(packets: [Packet], demand: Demand, rate: Int, burst: Int, index: Int) -> Int {
  packet = packets.get(index) else return amount_of(burst)
  found_by(packets, demand, rate, burst, index) - cost_of(demand, packet)
}

pub spec fn finds_short(
  packets: [Packet],
  demand: Demand,
  rate: Int,
  burst: Int,
  index: Int,
) -> Bool {
  packet = packets.get(index) else return false
  is_needed(demand, packet)
    and found_by(packets, demand, rate, burst, index) < amount_of(packet.size)
}

pub spec fn finds_full(
  packets: [Packet],
  demand: Demand,
  rate: Int,
  burst: Int,
  index: Int,
) -> Bool {
  packet = packets.get(index) else return false
  is_needed(demand, packet) and found_by(packets, demand, rate, burst, index) == amount_of(burst)
}

pub spec fn is_enough(packets: [Packet], demand: Demand, rate: Int, burst: Int) -> Bool {
  every i in 0..packets.size { not finds_short(packets, demand, rate, burst, i) }
}

// Whether `deciding` ends at the first packet to find the bucket short, and starts at the last, up
// to and including that one, to find it full.
pub spec fn decides(
  deciding: Stretch?,
  packets: [Packet],
  demand: Demand,
  rate: Int,
  burst: Int,
) -> Bool {
  Stretch { first, last } = deciding else return false
  first <= last < packets.size
    and finds_short(packets, demand, rate, burst, last)
    and finds_full(packets, demand, rate, burst, first)
    and (every i in 0..last { not finds_short(packets, demand, rate, burst, i) })
    and (every i in first + 1..=last { not finds_full(packets, demand, rate, burst, i) })
}

// Whether `answer` keeps what was given, and is enough, and one less would leave a packet short.
pub spec fn is_smallest(answer: Answer, packets: [Packet], demand: Demand, given: Given) -> Bool {
  Answer { rate, burst, deciding } = answer
  match given {
    :rate(given_rate) => rate == given_rate
      and is_enough(packets, demand, given_rate, burst)
      and if burst == 1 {
        deciding is none
      } else {
        decides(deciding, packets, demand, given_rate, burst - 1)
      }
    :burst(given_burst) => burst == given_burst and match rate {
      none => decides(deciding, packets, demand, Int.max_value(), burst)
      some(found) => is_enough(packets, demand, found, burst)
        and if found == 0 {
          deciding is none
        } else {
          decides(deciding, packets, demand, found - 1, burst)
        }
    }
  }
}

// Whether `load` is the lowest whole rate that earns, from the first packet's time to the last's,
// what the packets before that last time draw.
pub spec fn is_load(load: i128?, packets: [Packet], demand: Demand) -> Bool {
  if packets.is_empty() { return load is none }
  end = packets[packets.size - 1].time
  elapsed = end - packets[0].time
  bytes = packets.sum(packet => if packet.time < end and is_needed(demand, packet) {
    packet.size
  } else {
    0
  })

  match load {
    none => elapsed <= 0
    some(rate) => (rate - 1) * elapsed < amount_of(bytes) <= rate * elapsed
  }
}

// What a bucket lacks of being full doesn't depend on its burst.
pub proof fn burst_only_shifts(
  packets: [Packet],
  demand: Demand,
  rate: Int,
  burst: Int,
  index: Int,
) {
  claim found_by(packets, demand, rate, burst, index)
    == found_by(packets, demand, rate, 0, index) + amount_of(burst)

  if index > 0 { burst_only_shifts(packets, demand, rate, burst, index - 1) }
}

// So if one less than an answer isn't enough, nothing smaller is.
pub proof fn more_is_still_enough(
  trace: Trace,
  demand: Demand,
  rate: Int,
  burst: Int,
  higher_rate: Int,
  larger_burst: Int,
) {
  require rate <= higher_rate and burst <= larger_burst
  claim if is_enough(trace.packets, demand, rate, burst) {
    is_enough(trace.packets, demand, higher_rate, larger_burst)
  }

  prove every i in 0..trace.packets.size {
    found_by(trace.packets, demand, rate, burst, i)
      <= found_by(trace.packets, demand, higher_rate, larger_burst, i)
  }
}
