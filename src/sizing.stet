// Finds the smallest burst or rate at which a bucket has enough tokens for a trace.
import ./bucket { BitsPerSecond, BurstBytes, parts_per_byte }
import ./lone_bucket {
  decides, finds_full, finds_short, is_enough, is_load, is_needed, is_smallest, left_by,
}
import ./marker { Mode, Settings }
import ./trace { Color, Packet, Trace }

pub type Role = committed | peak

// The packets that need the bucket in this role. Only they draw on it.
pub data Demand { role: Role, mode: Mode }

// This multiplies because a branch on colors that have no pattern nearly doubles a search's time.
fn Demand.bytes_of(self, packet: Packet) -> Int {
  packet.size * Int(needs(@mode, packet.incoming else :green, @role))
}

table needs(mode: Mode, incoming: Color, role: Role) -> Bool {
  :blind | _       | _          => true
  :aware | :green  | _          => true
  :aware | :yellow | :peak      => true
  :aware | :yellow | :committed => false
  :aware | :red    | _          => false
}

// The indexes of the packets at both ends.
pub data Stretch { first: Size, last: Size }

// The rate is none if no rate is enough.
pub data Answer { rate: BitsPerSecond?, burst: BurstBytes, deciding: Stretch? }

// Each bucket has one of its settings given, and the other is to be found.
pub type Given = rate(BitsPerSecond) | burst(BurstBytes)
pub data Question { committed: Given, peak: Given, mode: Mode }

// The load is in bits per second, and is none if no time passes in the trace.
pub data Finding { answer: Answer, load: i128? }
pub data Findings { committed: Finding, peak: Finding, mode: Mode }

pub fn solve(trace: Trace, question: Question) -> Findings uses nothing {
  spec on_committed = Demand { role: :committed, mode: question.mode }
  spec on_peak = Demand { role: :peak, mode: question.mode }
  claim result.mode == question.mode
  claim is_smallest(result.committed.answer, trace.packets, on_committed, question.committed)
  claim is_smallest(result.peak.answer, trace.packets, on_peak, question.peak)
  claim is_load(result.committed.load, trace.packets, on_committed)
  claim is_load(result.peak.load, trace.packets, on_peak)

  Question { committed, peak, mode } = question
  Findings {
    committed: finding_for(trace, Demand { role: :committed, mode }, committed),
    peak: finding_for(trace, Demand { role: :peak, mode }, peak),
    mode,
  }
}

// The settings for a run that marks no packet down, if both buckets have answers. A run's peak rate
// can't be below its committed rate, so it may be higher than the one found.
pub fn Findings.offer(self) -> Settings? {
  claim (result is none) == (@committed.answer.rate is none or @peak.answer.rate is none)
  claim if result is some(offer) { offer.committed_start is none and offer.peak_start is none }

  committed_rate = try @committed.answer.rate
  peak_rate = try @peak.answer.rate
  Settings {
    committed_rate,
    committed_burst: @committed.answer.burst,
    peak_rate: max(peak_rate, committed_rate),
    peak_burst: @peak.answer.burst,
    mode: @mode,
  }
}

// Whether the bucket only gets by because the trace ends, so that a longer capture would need more.
pub fn Finding.is_below_load(self) -> Bool {
  @answer.rate is some(rate) and @load is some(load) and rate < load
}

fn finding_for(trace: Trace, demand: Demand, given: Given) -> Finding {
  answer = match given {
    :rate(rate) => smallest_burst(trace, demand, rate)
    :burst(burst) => smallest_rate(trace, demand, burst)
  }

  Finding { answer, load: average_load(trace, demand) }
}

// Packets at the last time are left out, so that an evenly paced stream shows its true rate.
fn average_load(trace: Trace, demand: Demand) -> i128? {
  claim is_load(result, trace.packets, demand)

  start = (try trace.packets.first()).time
  end = (try trace.packets.last()).time
  if end <= start { return none }
  bytes = trace.packets.sum(packet => if packet.time < end { demand.bytes_of(packet) } else { 0 })
  in_parts(bytes).div_round(end - start, :ceiling) else never
}

fn smallest_burst(trace: Trace, demand: Demand, rate: BitsPerSecond) -> Answer {
  claim is_smallest(result, trace.packets, demand, :rate(rate))

  // The burst has to cover the deepest debt. With any less, the packet that ran it up is short.
  var debt: i128 = 0, deepest: i128 = 0
  spec var deepest_at = -1
  for at, packet in trace.packets {
    invariant debt == -left_by(trace.packets, demand, rate, 0, at - 1) and 0 <= debt <= deepest
    invariant every i in 0..at { -left_by(trace.packets, demand, rate, 0, i) <= deepest }
    invariant deepest == 0
      or (0 <= deepest_at < at
        and is_needed(demand, trace.packets[deepest_at])
        and deepest == -left_by(trace.packets, demand, rate, 0, deepest_at))

    debt = repay(debt, rate, trace, at) + in_parts(demand.bytes_of(packet))
    spec deepest_at = if debt > deepest { at } else { deepest_at }
    deepest = max(deepest, debt)
  }

  burst = max(Int(deepest.div_round(parts_per_byte, :ceiling) else never), 1)
  prove every i in 0..trace.packets.size {
    not finds_short(trace.packets, demand, rate, burst, i)
  } by {
    lone_bucket.burst_only_shifts(trace.packets, demand, rate, burst, i)
  }

  deciding = if burst > 1 { first_shortage(trace, demand, rate, burst - 1) } else { none }
  Answer { rate, burst, deciding }
}

fn smallest_rate(trace: Trace, demand: Demand, burst: BurstBytes) -> Answer {
  claim is_smallest(result, trace.packets, demand, :burst(burst))

  var too_low: BitsPerSecond = 0, enough: BitsPerSecond = Int.max_value()
  if first_shortage(trace, demand, enough, burst) is some(deciding) {
    return Answer { rate: none, burst, deciding }
  }

  if first_shortage(trace, demand, too_low, burst) is none {
    return Answer { rate: 0, burst, deciding: none }
  }

  while enough - too_low > 1 {
    // The answer is above one end, and at most the other.
    invariant not is_enough(trace.packets, demand, too_low, burst)
      and is_enough(trace.packets, demand, enough, burst)

    middle = too_low + (enough - too_low) / 2
    if first_shortage(trace, demand, middle, burst) is none {
      enough = middle
    } else {
      too_low = middle
    }
  }

  Answer { rate: enough, burst, deciding: first_shortage(trace, demand, too_low, burst) }
}

// Returns the stretch from the last packet to find the bucket full to the first to find it short.
fn first_shortage(
  trace: Trace,
  demand: Demand,
  rate: BitsPerSecond,
  burst: BurstBytes,
) -> Stretch? {
  claim (result is none) == is_enough(trace.packets, demand, rate, burst)
  claim result is none or decides(result, trace.packets, demand, rate, burst)

  var debt: i128 = 0, last_full: Size = 0
  for at, packet in trace.packets {
    invariant debt == in_parts(burst) - left_by(trace.packets, demand, rate, burst, at - 1)
    invariant 0 <= debt <= in_parts(burst)
    invariant debt == 0
      or (last_full < at and finds_full(trace.packets, demand, rate, burst, last_full))
    invariant every i in last_full + 1..at { not finds_full(trace.packets, demand, rate, burst, i) }

    debt = repay(debt, rate, trace, at)

    // If this packet doesn't need the bucket, the next one that does will find it full too.
    if debt == 0 { last_full = at }
    debt += in_parts(demand.bytes_of(packet))
    if debt > in_parts(burst) { return Stretch { first: last_full, last: at } }
  }

  none
}

// A bucket's debt is the parts that it lacks of being full. Unlike a Bucket's tokens, that doesn't
// depend on the burst, and takes no division. This returns what's left of it when packet `at`
// arrives.
fn repay(debt: i128, rate: BitsPerSecond, trace: Trace, at: Size) -> i128 {
  elapsed = if at == 0 { 0 } else { trace.packets[at].time - trace.packets[at - 1].time }
  max(debt - i128(rate) * elapsed, 0)
}

fn in_parts(bytes: Int) -> i128 { i128(bytes) * parts_per_byte }
