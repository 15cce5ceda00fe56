// The two-rate three-color marker of RFC 2698.
import ./bucket { BitsPerSecond, Bucket, BurstBytes, Nanoseconds, StartBytes }
import ./ideal
import ./trace { Color, Packet, Trace }

pub table Mode | title: Str {
  blind        | "color-blind"
  aware        | "color-aware"
}

// A start is the tokens that a bucket holds when the first packet arrives. With none, it's full.
pub data Settings {
  committed_rate: BitsPerSecond,
  committed_burst: BurstBytes,
  peak_rate: BitsPerSecond,
  peak_burst: BurstBytes,
  mode: Mode,
  committed_start: StartBytes? = none,
  peak_start: StartBytes? = none,
}
  where committed_rate <= peak_rate
    and (committed_start else committed_burst) <= committed_burst
    and (peak_start else peak_burst) <= peak_burst

// The tokens in each bucket.
pub data Levels { committed: Int, peak: Int }

// A packet's color, the levels that it found when it arrived, and those that it left behind.
pub data Mark { color: Color, found: Levels, left: Levels }

spec fn Levels.fit(self, settings: Settings) -> Bool {
  0 <= @committed <= settings.committed_burst and 0 <= @peak <= settings.peak_burst
}

spec fn is_promotion(incoming: Color?, marked: Color) -> Bool {
  (incoming == :yellow and marked == :green) or (incoming == :red and marked != :red)
}

// Returns a mark for each packet.
pub fn mark(trace: Trace, settings: Settings) -> List<Mark> uses nothing {
  claim never panics
  claim result.size == trace.packets.size
  claim every each in result { each.found.fit(settings) and each.left.fit(settings) }
  claim if settings.mode == :aware {
    every i in 0..result.size { not is_promotion(trace.packets[i].incoming, result[i].color) }
  }

  claim if result.first() is some(first) {
    first.found.committed == (settings.committed_start else settings.committed_burst)
      and first.found.peak == (settings.peak_start else settings.peak_burst)
  }

  claim every i in 0..result.size { ideal.agrees(result[i], trace.packets, settings, i) }

  var marker = Marker(settings), marks = List<Mark>()
  marks.reserve(trace.packets.size)
  for at, packet in trace.packets {
    invariant marker.committed.credit() == ideal.left_by(trace.packets, settings, at - 1).committed
    invariant marker.peak.credit() == ideal.left_by(trace.packets, settings, at - 1).peak
    invariant marker.last_time == trace.packets.get(at - 1)?.time
    invariant marks.size == at
      and every i in 0..at { ideal.agrees(marks[i], trace.packets, settings, i) }

    marks.push(marker.mark_next(packet))
  }

  marks
}

// Marks a trace's packets one at a time, for a caller that doesn't hold them all.
pub type Marker { mode: Mode, committed: Bucket, peak: Bucket, last_time: Nanoseconds? = none }

pub fn Marker.new(settings: Settings) -> Marker {
  Marker {
    mode: settings.mode,
    committed: Bucket(settings.committed_rate, settings.committed_burst, settings.committed_start),
    peak: Bucket(settings.peak_rate, settings.peak_burst, settings.peak_start),
  }
}

// Panics if the packet arrived before the last one.
pub fn Marker.mark_next(edit self, packet: Packet) -> Mark {
  elapsed: Nanoseconds = packet.time - (@last_time else packet.time)
  @last_time = packet.time
  @committed.refill(elapsed)
  @peak.refill(elapsed)
  found = Levels { committed: @committed.tokens, peak: @peak.tokens }

  incoming: Color = if @mode == :aware { packet.incoming else :green } else { :green }
  color = color_for(incoming, packet.size <= @peak.tokens, packet.size <= @committed.tokens)
  if color != :red { @peak.spend(packet.size) }
  if color == :green { @committed.spend(packet.size) }

  Mark { color, found, left: Levels { committed: @committed.tokens, peak: @peak.tokens } }
}

table color_for(incoming: Color, fits_peak: Bool, fits_committed: Bool) -> Color {
  :red    | _     | _     => :red
  _       | false | _     => :red
  :yellow | _     | _     => :yellow
  _       | _     | false => :yellow
  :green  | true  | true  => :green
}

pub data Tally { packets: Size = 0, bytes: Size = 0 }
pub data Totals { green: Tally = Tally {}, yellow: Tally = Tally {}, red: Tally = Tally {} }

pub fn Totals.of_color(self, color: Color) -> Tally {
  match color {
    :green => @green
    :yellow => @yellow
    :red => @red
  }
}

pub fn Totals.packets(self) -> Int { @green.packets + @yellow.packets + @red.packets }
pub fn Totals.bytes(self) -> Int { @green.bytes + @yellow.bytes + @red.bytes }

// The bytes of the packets that were marked `color`.
spec fn bytes_of(color: Color, packets: [Packet], marks: [Mark]) -> Int {
  range_list(0, min(packets.size, marks.size))
    .sum(i => if marks[i].color == color { packets[i].size } else { 0 })
}

pub fn add_up(packets: [Packet], marks: [Mark]) -> Totals {
  require marks.size == packets.size
  claim result.packets() == packets.size
  claim result.green.packets == marks.count(each => each.color == :green)
  claim result.yellow.packets == marks.count(each => each.color == :yellow)
  claim result.red.packets == marks.count(each => each.color == :red)
  claim result.bytes() == packets.sum(packet => packet.size)
  claim result.green.bytes == bytes_of(:green, packets, marks)
  claim result.yellow.bytes == bytes_of(:yellow, packets, marks)
  claim result.red.bytes == bytes_of(:red, packets, marks)

  // The same figures, as the pages ask for them.
  claim every color: Color {
    result.of_color(color).packets == marks.count(each => each.color == color)
      and result.of_color(color).bytes == bytes_of(color, packets, marks)
  }

  var totals = Totals {}
  for at, each in marks {
    match each.color {
      :green => totals.green.add(packets[at])
      :yellow => totals.yellow.add(packets[at])
      :red => totals.red.add(packets[at])
    }
  }

  totals
}

fn Tally.add(edit self, packet: Packet) {
  @packets += 1
  @bytes += packet.size
}
