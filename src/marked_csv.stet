// The marked trace, as CSV.
import csv
import ./marker { Mark }
import ./trace { Packet }

const headings: List<Text> = [
  "packet",
  "time_ns",
  "size_bytes",
  "incoming_color",
  "color",
  "committed_before",
  "committed_after",
  "peak_before",
  "peak_after",
]

// Every cell is a number or a color, so none could run as a spreadsheet's formula.
pub fn sheet_of(packets: [Packet], marks: [Mark]) -> csv.Writer {
  require marks.size == packets.size

  var sheet = csv.Writer.for_programs(',')
  sheet.write_row(headings)
  for at, packet in packets { add_row(edit sheet, at + 1, packet, marks[at]) }
  sheet
}

fn add_row(edit sheet: csv.Writer, number: Int, packet: Packet, mark: Mark) {
  Mark { color, found, left } = mark
  for value in [number, packet.time, packet.size] { sheet.write_cell("{value}") }
  sheet.write_cell(packet.incoming?.name else "")
  sheet.write_cell(color.name)
  for tokens in [found.committed, left.committed, found.peak, left.peak] {
    sheet.write_cell("{tokens}")
  }

  sheet.end_row()
}
