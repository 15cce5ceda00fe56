// Ties the searches' answers, which are each about a bucket by itself, to what a real run marks.
import ./ideal
import ./lone_bucket { found_by, is_enough }
import ./marker { Mark, Mode, Settings }
import ./sizing { Demand, Question }
import ./trace { Color, Packet, Trace }

// The color that a packet has if it isn't marked down.
spec fn own_color(packet: Packet, mode: Mode) -> Color {
  if mode == :blind { :green } else { packet.incoming else :green }
}

spec fn keeps_colors(marks: [Mark], packets: [Packet], mode: Mode, count: Int) -> Bool {
  count <= marks.size
    and count <= packets.size
    and every i in 0..count { marks[i].color == own_color(packets[i], mode) }
}

// The searches' buckets start full, so their answers are only enough for a run's that do too.
spec fn starts_full(start: Int?, burst: Int) -> Bool { start is none or start == burst }

spec fn both_start_full(settings: Settings) -> Bool {
  starts_full(settings.committed_start, settings.committed_burst)
    and starts_full(settings.peak_start, settings.peak_burst)
}

pub proof fn marks_no_packet_down(trace: Trace, question: Question) {
  spec findings = sizing.solve(trace, question)
  claim if findings.offer() is some(settings) {
    keeps_colors(marker.mark(trace, settings), trace.packets, question.mode, trace.packets.size)
  }

  if findings.offer() is some(settings) and findings.peak.answer.rate is some(found) {
    peak = Demand { role: :peak, mode: question.mode }
    lone_bucket.more_is_still_enough(
      trace, peak, found, settings.peak_burst, settings.peak_rate, settings.peak_burst,
    )
    keeps_colors_just_when_both_are_enough(trace, settings)
  }
}

// So any run with less than either answer marks some packet down, whatever its starts are and its
// other bucket has.
pub proof fn keeps_colors_just_when_both_are_enough(trace: Trace, settings: Settings) {
  spec packets = trace.packets
  spec marks = marker.mark(trace, settings)
  spec are_enough = is_enough(
    packets,
    Demand { role: :committed, mode: settings.mode },
    settings.committed_rate,
    settings.committed_burst,
  )
    and is_enough(
      packets,
      Demand { role: :peak, mode: settings.mode },
      settings.peak_rate,
      settings.peak_burst,
    )

  claim if keeps_colors(marks, packets, settings.mode, packets.size) { are_enough }
  claim if are_enough and both_start_full(settings) {
    keeps_colors(marks, packets, settings.mode, packets.size)
  }

  buckets_act_alone_until_one_is_short(packets, marks, settings, packets.size)
}

proof fn buckets_act_alone_until_one_is_short(
  packets: [Packet],
  marks: [Mark],
  settings: Settings,
  count: Size,
) {
  require count <= packets.size and marks.size == packets.size
  require every i in 0..marks.size { ideal.agrees(marks[i], packets, settings, i) }

  spec mode = settings.mode
  spec (committed_rate, committed_burst) = (settings.committed_rate, settings.committed_burst)
  spec (peak_rate, peak_burst) = (settings.peak_rate, settings.peak_burst)
  spec committed = Demand { role: :committed, mode }
  spec peak = Demand { role: :peak, mode }
  spec is_never_short = every i in 0..count {
    not lone_bucket.finds_short(packets, committed, committed_rate, committed_burst, i)
      and not lone_bucket.finds_short(packets, peak, peak_rate, peak_burst, i)
  }

  spec are_kept = keeps_colors(marks, packets, mode, count)
  claim if are_kept { is_never_short }
  claim if is_never_short and both_start_full(settings) { are_kept }

  spec held = ideal.found_by(packets, settings, count)
  spec alone = ideal.Held {
    committed: found_by(packets, committed, committed_rate, committed_burst, count),
    peak: found_by(packets, peak, peak_rate, peak_burst, count),
  }

  claim if are_kept {
    held.committed <= alone.committed and held.peak <= alone.peak
  }

  claim if are_kept and both_start_full(settings) { held == alone }

  if count > 0 {
    buckets_act_alone_until_one_is_short(packets, marks, settings, count - 1)
  }
}

// A peak bucket that's enough and starts full makes no new red packet, whatever the committed
// settings.
pub proof fn enough_peak_makes_no_new_red(trace: Trace, settings: Settings, index: Size) {
  spec peak = Demand { role: :peak, mode: settings.mode }

  require index < trace.packets.size
  require is_enough(trace.packets, peak, settings.peak_rate, settings.peak_burst)
  require starts_full(settings.peak_start, settings.peak_burst)

  claim if marker.mark(trace, settings)[index].color == :red {
    own_color(trace.packets[index], settings.mode) == :red
  }

  peak_holds_at_least_as_much(trace.packets, settings, index)
}

proof fn peak_holds_at_least_as_much(packets: [Packet], settings: Settings, index: Size) {
  require starts_full(settings.peak_start, settings.peak_burst)

  spec peak = Demand { role: :peak, mode: settings.mode }
  claim ideal.found_by(packets, settings, index).peak
    >= found_by(packets, peak, settings.peak_rate, settings.peak_burst, index)

  if index > 0 { peak_holds_at_least_as_much(packets, settings, index - 1) }
}
