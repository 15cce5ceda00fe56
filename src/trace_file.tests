import ./helpers { by_time }

test "reads each way of writing a packet" {
  text = "\u{feff}# time size color\r\n0 1500\r\n\r\n  7\t 64  Yellow # late\n7, 40, RED\n8,1,\n9,2"
  expect parse(text).packets == [
    Packet { time: 0, size: 1500 },
    Packet { time: 7, size: 64, incoming: :yellow },
    Packet { time: 7, size: 40, incoming: :red },
    Packet { time: 8, size: 1 },
    Packet { time: 9, size: 2 },
  ]
}

test "reads the largest time and size" {
  expect parse("9223372036854775807 4294967295").packets
    == [Packet { time: Int.max_value(), size: max_packet_bytes }]
}

expect parse("") fails :empty
expect parse("# nothing\n\n") fails :empty
expect parse("# note\n\n5") fails :line(3, :fields)
expect parse("5 64 red extra") fails :line(1, :fields)
expect parse("5,,red") fails :line(1, :fields)
expect parse("5 64\r6 64\r7 64") fails :line(1, :line_ending)
expect parse("-1 64") fails :line(1, :time)
expect parse("0.5 64") fails :line(1, :time)
expect parse("9223372036854775808 64") fails :line(1, :time)
expect parse("5 0") fails :line(1, :size)
expect parse("5 4294967296") fails :line(1, :size)
expect parse("1,500 64") fails :line(1, :size)
expect parse("5 64 blue") fails :line(1, :color)
expect parse("5 64\n6 x\n7 64 blue\n4 64") fails :line(2, :size)
expect parse("5 64\n4 64") fails :line(2, :out_of_order)
expect parse("1 1\n2 1", packet_limit: 2).packets.size == 2
expect parse("1 1\n2 1\n3 1", packet_limit: 2) fails :line(3, :too_many_packets)

test "packets read back as they were written" (first: Packet, others: List<Packet>) {
  separator = each(" ", "\t", ",", " , ")
  packets = by_time(others + [first])
  lines = packets.map(packet => {
    "{packet.time}{separator}{packet.size}{separator}{packet.incoming?.name else ""}"
  })

  expect parse(lines.join("\n")).packets == packets
}

test "a damaged line is read or refused, and never skipped" (noise: List<u8>, at: u8) {
  line = "20 1500 red".bytes
  cut = at % line.size
  contents = concat(["10 64\n", line[..cut + 1], noise, line[cut + 1..], "\n"])
  trace = parse(contents) catch _ { return }
  expect trace.packets.size >= 2
}

test "a comment can't hide the packets on lines that end with just a CR" {
  expect parse("0 1500 # first\r10 1500\r20 1500\r") fails :line(1, :line_ending)
  expect parse("0 1500\n# second capture\r10 1500\r20 1500\r") fails :line(2, :line_ending)
}

table Ending | text: Str {
  lf         | "\n"
  cr_lf      | "\r\n"
  cr_cr_lf   | "\r\r\n"
  cr         | "\r"
}

table Comment | text: Str {
  absent      | ""
  empty       | "#"
  words       | " # first, of 2"
  like_packet | "#7 64 red"
}

// A line as an editor shows it. It's a packet if it has a size.
data Written { size: PacketBytes?, comment: Comment, ending: Ending }

test "whatever its comments and line endings, a file is refused or keeps every packet" (
  lines: List<Written>,
) {
  var contents = "", packets = List<Packet>()
  for time, line in lines {
    if line.size is some(size) {
      contents.add("{time} {size}")
      packets.push(Packet { time, size })
    }

    contents.add("{line.comment.text}{line.ending.text}")
  }

  trace = parse(contents) catch _ {
    expect packets.is_empty() or lines.any(line => line.ending == :cr)
    return
  }

  expect trace.packets == packets
}

fn message_for(contents: [u8]) -> Text? {
  _ = parse(contents, packet_limit: 3) catch invalid { return invalid.message() }
  none
}

type Line = good | earlier | bad_size | bad_color | ends_with_cr | blank | comment
type FewLines = List<Line> where it.size <= 6

table text_of(line: Line) -> Str {
  :good         => "5 64"
  :earlier      => "4 64 red"
  :bad_size     => "5 0"
  :bad_color    => "5 64 blue"
  :ends_with_cr => "5 64\r5 64"
  :blank        => ""
  :comment      => "# note"
}

test "a zero byte in any comment changes only the message for a bad line" (
  lines: FewLines,
  at: u8,
) {
  texts = lines.map(line => text_of(line))
  split = at % (texts.size + 1)
  plain = texts.join("\n")
  with_zero = (texts[..split] + ["#\u{0}"] + texts[split..]).join("\n")
  match message_for(plain) {
    none => { expect parse(with_zero).packets == parse(plain).packets }
    some("The trace has no packets.") => { expect parse(with_zero) fails :empty }
    some(message) => {
      expect message.starts_with("Line ")
      expect message_for(with_zero) == "The file isn't plain text. Save it as UTF-8 or ASCII."
    }
  }
}
