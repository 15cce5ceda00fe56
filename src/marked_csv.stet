// The marked trace, as CSV.
import csv
import ./marker { Mark, Marker, Settings }
import ./trace { Packet, Trace }

const chunk_bytes = 32_768

const headings: List<Text> = [
  "packet",
  "time_ns",
  "size_bytes",
  "incoming_color",
  "color",
  "committed_before",
  "committed_after",
  "peak_before",
  "peak_after",
]

// The largest CSV is over 130 MB, so it's written a chunk at a time, and never held whole.
pub type Writer { marker: Marker, sheet: csv.Writer, packets_written: Size = 0 }

// Every cell is a number or a color, so none could run as a spreadsheet's formula.
pub fn Writer.new(settings: Settings) -> Writer {
  var sheet = csv.Writer.for_programs(',')
  sheet.write_row(headings)
  Writer { marker: Marker(settings), sheet }
}

// Passes `add` the text for the trace's next packets.
pub fn Writer.write<E>(edit self, packets: [Packet], add: fn([u8]) fails E) fails E {
  for packet in packets {
    if @sheet.pending_bytes() >= chunk_bytes { add(@sheet.take_text()) }
    @packets_written += 1
    add_row(edit @sheet, @packets_written, packet, @marker.mark_next(packet))
  }

  add(@sheet.take_text())
}

pub fn size_of(trace: Trace, settings: Settings) -> Size {
  var writer = Writer(settings), size: Size = 0
  writer.write(trace.packets, chunk => size += chunk.size)
  size
}

fn add_row(edit sheet: csv.Writer, number: Int, packet: Packet, mark: Mark) {
  Mark { color, found, left } = mark
  for value in [number, packet.time, packet.size] { sheet.write_cell("{value}") }
  sheet.write_cell(packet.incoming?.name else "")
  sheet.write_cell(color.name)
  for tokens in [found.committed, left.committed, found.peak, left.peak] {
    sheet.write_cell("{tokens}")
  }

  sheet.end_row()
}
