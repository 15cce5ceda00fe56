// The marked trace, as CSV.
import csv
import error
import ./marker { Mark, Marker, Settings }
import ./state { Batch }
import ./trace { Packet }

const chunk_bytes = 32_768

const headings: List<Text> = [
  "packet",
  "time_ns",
  "size_bytes",
  "incoming_color",
  "color",
  "committed_before",
  "committed_after",
  "peak_before",
  "peak_after",
]

// Passes `add` the CSV a chunk at a time. It asks `batch_at` for batches, from position 0, until it
// has had all of the trace's packets. It panics if they're out of order.
pub fn write(
  settings: Settings,
  packet_count: Size,
  batch_at: fn(Int) -> Batch fails error.Error,
  add: fn([u8]) fails error.Error,
) {
  // Every cell is a number or a color, so none could run as a spreadsheet's formula.
  var sheet = csv.Writer.for_programs(',')
  sheet.write_row(headings)

  var marker = Marker(settings), written = 0, position = 0
  while written < packet_count {
    for packet in batch_at(position).packets {
      if sheet.pending_bytes() >= chunk_bytes { add(sheet.take_text()) }
      written += 1
      add_row(edit sheet, written, packet, marker.mark_next(packet))
    }

    position += 1
  }

  if written != packet_count { panic("a trace is saved whole") }
  add(sheet.take_text())
}

fn add_row(edit sheet: csv.Writer, number: Int, packet: Packet, mark: Mark) {
  Mark { color, found, left } = mark
  for value in [number, packet.time, packet.size] { sheet.write_cell("{value}") }
  sheet.write_cell(packet.incoming?.name else "")
  sheet.write_cell(color.name)
  for tokens in [found.committed, left.committed, found.peak, left.peak] {
    sheet.write_cell("{tokens}")
  }

  sheet.end_row()
}
