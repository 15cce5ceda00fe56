// What the marker is proved against: RFC 2698 with buckets that fill continuously, and so round
// nothing. Keep this apart from marker.stet's code, so that one slip can't change both.
import ./marker { Mark, Settings, Totals }
import ./trace { Color, Packet, Trace }

// Amounts here are in billionths of a bit, so a rate times a time is an amount.
pub spec fn amount_of(bytes: Int) -> Int { bytes * 8 * 1_000_000_000 }

pub spec data Held { committed: Int, peak: Int }

spec fn color_given(held: Held, packet: Packet, settings: Settings) -> Color {
  is_aware = settings.mode == :aware
  if (is_aware and packet.incoming == :red) or held.peak < amount_of(packet.size) { return :red }
  if (is_aware and packet.incoming == :yellow) or held.committed < amount_of(packet.size) {
    return :yellow
  }

  :green
}

spec fn after_paying(held: Held, packet: Packet, settings: Settings) -> Held {
  cost = amount_of(packet.size)
  match color_given(held, packet, settings) {
    :green => Held { committed: held.committed - cost, peak: held.peak - cost }
    :yellow => Held { committed: held.committed, peak: held.peak - cost }
    :red => held
  }
}

// What the buckets hold when the packet at `index` arrives.
pub spec fn found_by(packets: [Packet], settings: Settings, index: Int) -> Held {
  full = Held {
    committed: amount_of(settings.committed_burst),
    peak: amount_of(settings.peak_burst),
  }

  if index <= 0 or index >= packets.size {
    return Held {
      committed: if settings.committed_start is some(bytes) {
        amount_of(bytes)
      } else {
        full.committed
      },
      peak: if settings.peak_start is some(bytes) { amount_of(bytes) } else { full.peak },
    }
  }

  left = after_paying(found_by(packets, settings, index - 1), packets[index - 1], settings)
  elapsed = packets[index].time - packets[index - 1].time
  Held {
    committed: min(left.committed + settings.committed_rate * elapsed, full.committed),
    peak: min(left.peak + settings.peak_rate * elapsed, full.peak),
  }
}

pub spec fn left_by(packets: [Packet], settings: Settings, index: Int) -> Held {
  packet = packets.get(index) else return found_by(packets, settings, index)
  after_paying(found_by(packets, settings, index), packet, settings)
}

// Whether `mark` has the ideal color, and the whole bytes of the ideal levels.
pub spec fn agrees(mark: Mark, packets: [Packet], settings: Settings, index: Int) -> Bool {
  packet = packets.get(index) else return false
  found = found_by(packets, settings, index)
  left = left_by(packets, settings, index)
  mark.color == color_given(found, packet, settings)
    and mark.found.committed == found.committed / amount_of(1)
    and mark.found.peak == found.peak / amount_of(1)
    and mark.left.committed == left.committed / amount_of(1)
    and mark.left.peak == left.peak / amount_of(1)
}

// The sizes of the first `count` packets, leaving out those whose ideal color isn't `color`.
spec fn sizes_given(color: Color, packets: [Packet], settings: Settings, count: Int) -> [Int] {
  packet = packets.get(count - 1) else return []
  earlier = sizes_given(color, packets, settings, count - 1)
  is_given = color_given(found_by(packets, settings, count - 1), packet, settings) == color
  if is_given { earlier + [packet.size] } else { earlier }
}

// Whether `totals` has the number and the bytes of the packets of each ideal color.
pub spec fn has_totals(totals: Totals, packets: [Packet], settings: Settings) -> Bool {
  every color: Color {
    sizes = sizes_given(color, packets, settings, packets.size)
    totals.of_color(color).packets == sizes.size and totals.of_color(color).bytes == sizes.sum()
  }
}

// A run's saved totals and those on its own page are both worked out this way.
pub proof fn marks_add_up_to_the_ideal(trace: Trace, settings: Settings) {
  spec marks = marker.mark(trace, settings)
  claim if marker.add_up(trace.packets, marks) returns totals {
    has_totals(totals, trace.packets, settings)
  }

  first_marks_add_up(:green, trace.packets, marks, settings, marks.size)
  first_marks_add_up(:yellow, trace.packets, marks, settings, marks.size)
  first_marks_add_up(:red, trace.packets, marks, settings, marks.size)
}

proof fn first_marks_add_up(
  color: Color,
  packets: [Packet],
  marks: [Mark],
  settings: Settings,
  count: Size,
) {
  require count <= packets.size and marks.size == packets.size
  require every i in 0..marks.size { agrees(marks[i], packets, settings, i) }

  spec sizes = sizes_given(color, packets, settings, count)
  claim sizes.size == marks[..count].count(each => each.color == color)
  claim sizes.sum()
    == range_list(0, count).sum(i => if marks[i].color == color { packets[i].size } else { 0 })

  if count > 0 {
    first_marks_add_up(color, packets, marks, settings, count - 1)
  }
}

// The bytes marked `color` among the packets from `first` to `last`.
spec fn bytes_marked(color: Color, packets: [Packet], marks: [Mark], first: Int, last: Int) -> Int {
  if last < first or last < 0 or last >= packets.size or last >= marks.size { return 0 }
  bytes_marked(color, packets, marks, first, last - 1)
    + if marks[last].color == color { packets[last].size } else { 0 }
}

// In no stretch of a trace does a customer get more than a burst, plus what the rate earns in it.
pub proof fn never_exceeds_the_contract(trace: Trace, settings: Settings, first: Size, last: Size) {
  require first <= last < trace.packets.size

  spec marks = marker.mark(trace, settings)
  spec elapsed = trace.packets[last].time - trace.packets[first].time
  spec green = bytes_marked(:green, trace.packets, marks, first, last)
  spec yellow = bytes_marked(:yellow, trace.packets, marks, first, last)
  claim amount_of(green) <= amount_of(settings.committed_burst) + settings.committed_rate * elapsed
  claim amount_of(green + yellow) <= amount_of(settings.peak_burst) + settings.peak_rate * elapsed

  spent_plus_left_was_earned(trace.packets, marks, settings, first, last)
}

proof fn spent_plus_left_was_earned(
  packets: [Packet],
  marks: [Mark],
  settings: Settings,
  first: Size,
  last: Size,
) {
  require first <= last < packets.size and marks.size == packets.size
  require every i in 0..marks.size { agrees(marks[i], packets, settings, i) }

  spec left = left_by(packets, settings, last)
  spec elapsed = packets[last].time - packets[first].time
  spec green = bytes_marked(:green, packets, marks, first, last)
  spec yellow = bytes_marked(:yellow, packets, marks, first, last)
  claim amount_of(green) + left.committed
    <= amount_of(settings.committed_burst) + settings.committed_rate * elapsed
  claim amount_of(green + yellow) + left.peak
    <= amount_of(settings.peak_burst) + settings.peak_rate * elapsed

  if first < last {
    spent_plus_left_was_earned(packets, marks, settings, first, last - 1)
  }
}
