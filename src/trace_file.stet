// The text format of a trace. Each line is a packet: its arrival time in nanoseconds, its size in
// bytes and, optionally, its color. Spaces, tabs or commas separate them, and # starts a comment.
import ./trace { Color, Packet, PacketBytes, Trace, max_packet_bytes }

pub const max_bytes = 32 << 20
pub const max_packets = 1_000_000

const byte_order_mark = "\u{feff}"

pub type Fault = line_ending | fields | time | size | color | out_of_order | too_many_packets
pub type Invalid = empty | not_text | line(number: Int, fault: Fault)

pub fn Invalid.message(self) -> Text {
  match self {
    :empty => "The trace has no packets."
    :not_text => "The file isn't plain text. Save it as UTF-8 or ASCII."
    :line(number, fault) => "Line {number}: {fault.advice()}."
  }
}

fn Fault.advice(self) -> Text {
  match self {
    :line_ending => "it ends with just a CR, so save the file with LF or CR LF line endings"
    :fields => "write an arrival time, a size and an optional color"
    :time => "the time must be a whole number of nanoseconds, from 0 to {Int.max_value()}"
    :size => "the size must be a whole number of bytes, from 1 to {max_packet_bytes}"
    :color => "the color must be green, yellow or red"
    :out_of_order => "this packet's time is earlier than the one before it"
    :too_many_packets => "a trace can have at most {max_packets.with_commas()} packets"
  }
}

spec fn is_ignored(line: [u8]) -> Bool { line.cut('#').0.trim().is_empty() }

// Only claims use this. It isn't a spec function, since those take lines too long for code to hold.
fn packet_on(line: [u8]) -> Packet? {
  parse_packet(line.cut('#').0.trim()) catch _ { return none }
}

// Fails at the first bad line, so no packet is ever skipped.
pub fn parse(contents: [u8], packet_limit: Size = max_packets) -> Trace {
  spec lines = (contents.strip_prefix(byte_order_mark) else contents).parts('\n')
  claim if succeeds { result.packets == lines.filter_map(line => packet_on(line)) }
  claim if succeeds {
    result.packets.size == lines.count(line => not is_ignored(line))
  }

  claim if succeeds { 1 <= result.packets.size <= packet_limit }

  // In a wide encoding or a binary file, what's found on a line isn't what its author sees there.
  claim if fails :line(_, _) { not contents.has(0) }
  claim if fails :not_text { contents.has(0) }

  var trace = Trace(), number = 0
  for line in (contents.strip_prefix(byte_order_mark) else contents).split('\n') {
    number += 1

    // An editor shows a CR as the end of a line, so a comment that ran on past one could hide
    // packets.
    if line.trim().has('\r') { fail bad_line(contents, number, :line_ending) }

    (before_comment, _) = line.cut('#')
    text = before_comment.trim()
    if text.is_empty() { continue }

    packet = parse_packet(text) catch fault { fail bad_line(contents, number, fault) }
    if trace.packets.size >= packet_limit { fail bad_line(contents, number, :too_many_packets) }
    if not trace.push(packet) { fail bad_line(contents, number, :out_of_order) }
  }

  if trace.packets.is_empty() { fail Invalid.empty }
  trace
}

fn bad_line(contents: [u8], number: Int, fault: Fault) -> Invalid {
  if contents.has(0) { :not_text } else { :line(number, fault) }
}

// A line has one kind of separator. Otherwise "1,500 64" could be taken for three fields.
fn parse_packet(text: [u8]) -> Packet {
  has_commas = text.has(',')
  (time, after_time) = cut_field(text, has_commas)
  (size, after_size) = cut_field(after_time, has_commas)
  (color, rest) = cut_field(after_size, has_commas)
  if time.is_empty() or size.is_empty() or not rest.is_empty() { fail Fault.fields }

  Packet {
    time: whole_number(time) else fail Fault.time,
    size: PacketBytes.of(whole_number(size) else fail Fault.size) else fail Fault.size,
    incoming: if color.is_empty() { none } else { some(parse_color(color)) },
  }
}

const blank = ascii_set(" \t")

// Returns the first field, and what follows its separator.
fn cut_field(text: [u8], has_commas: Bool) -> ([u8], [u8]) {
  separator = if has_commas { text.find(',') } else { text.find_in(blank) }
  end = separator else return (text, [])
  (text[..end].trim(), text[end + 1..].trim())
}

fn whole_number(digits: [u8]) -> Int? { Int.of(try digits.to_u64()) }

fn parse_color(word: [u8]) -> Color {
  Color.all.first_where(color => word.equals_no_case_ascii(color.name)) else fail Fault.color
}
