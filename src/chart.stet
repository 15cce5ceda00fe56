// Draws a run's colors and bucket levels over time, as SVG. Its size doesn't grow with the trace,
// since each column of pixels keeps only the first, lowest, highest and last level in it.
import markup
import ./bucket { BitsPerSecond, BurstBytes, parts_per_byte }
import ./marker { Levels, Mark, Settings }
import ./trace { Color, Packet }

const plot_width = 960
const plot_height = 90
const lane_height = 14

// Both buckets' plots and the lanes of colors share one time axis.
pub fn draw(packets: [Packet], marks: [Mark], settings: Settings) -> Html {
  require not packets.is_empty() and marks.size == packets.size

  axis = Axis { start: packets[0].time, span: packets[packets.size - 1].time - packets[0].time }
  committed = level_line(
    axis,
    packets,
    marks,
    settings.committed_rate,
    settings.committed_burst,
    it => it.committed,
  )
  peak = level_line(axis, packets, marks, settings.peak_rate, settings.peak_burst, it => it.peak)

  """
    <svg class="chart" viewBox="0 0 1070 330" role="img" aria-label="Colors and bucket levels over time"
    font-family="sans-serif" font-size="12" fill="#1c2430">
    <g transform="translate(64 6)">{lanes(axis, packets, marks)}</g>
    <g transform="translate(64 82)">{plot("Committed", settings.committed_burst, committed)}</g>
    <g transform="translate(64 206)">{plot("Peak", settings.peak_burst, peak)}</g>
    <g transform="translate(64 298)">{axis.ticks()}</g>
    </svg>
    """
}

// In nanoseconds.
type Axis { start: Int, span: Int }

fn Axis.x(self, time: Int) -> Int { scale(time - @start, @span, plot_width) }

fn scale(part: Int, whole: Int, pixels: Size) -> Int {
  if whole == 0 { return 0 }
  (F64(part) / F64(whole) * F64(pixels) + 0.5).to_int_clamped(0, pixels)
}

fn Axis.ticks(self) -> List<Html> {
  (unit, unit_size) = time_unit(@span)
  var ticks = List<Html>()
  for quarter in 0..=(if @span == 0 { 0 } else { 4 }) {
    x = quarter * plot_width / 4
    amount = (F64(@span) * F64(quarter) / 4.0 / unit_size).to_fixed(2)
    ticks.push("""
      <line x1="{x}" x2="{x}" y1="0" y2="6" stroke="#566173"/>
      <text x="{x}" y="20" text-anchor="middle">{amount} {unit}</text>
      """)
  }

  ticks
}

table time_unit(span: Int) -> (Str, F64) {
  0..=999                 => ("ns", 1.0)
  1_000..=999_999         => ("µs", 1e3)
  1_000_000..=999_999_999 => ("ms", 1e6)
  else                    => ("s", 1e9)
}

// A lane for each color, so that one red packet shows among thousands of green ones.
fn lanes(axis: Axis, packets: [Packet], marks: [Mark]) -> List<Html> {
  var is_used = List.filled(Color.all.size, [false; plot_width + 1])
  for at, packet in packets { is_used[Int(marks[at].color)][axis.x(packet.time)] = true }

  var drawn = List<Html>()
  for lane, color in Color.all {
    top = lane * (lane_height + 2)
    var strokes = ""
    for x, has_packet in is_used[lane] {
      if has_packet { strokes.add("M{x} {top}v{lane_height}") }
    }

    drawn.push("""
      <text x="-8" y="{top + 11}" text-anchor="end">{color.name}</text>
      <rect y="{top}" width="{plot_width}" height="{lane_height}" fill="#f3f5f8"/>
      <path d="{strokes}" stroke="{ink(color)}" stroke-width="2"/>
      """)
  }

  drawn
}

table ink(color: Color) -> Str {
  :green  => "#2e9448"
  :yellow => "#e0a400"
  :red    => "#d03028"
}

fn plot(title: Str, burst: BurstBytes, line: Line) -> Html {
  points = line.points().map(((x, height)) => "{x},{plot_height - height}").join(" ")

  """
    <text y="-7">{title} bucket, full at {burst.with_noun("byte")}</text>
    <text x="-8" y="8" text-anchor="end">full</text>
    <text x="-8" y="{plot_height}" text-anchor="end">0</text>
    <rect width="{plot_width}" height="{plot_height}" fill="#f3f5f8"/>
    <polyline points="{points}" fill="none" stroke="#1457b8" stroke-width="1.3" stroke-linejoin="round"/>
    """
}

// A level drops at each packet that draws on it, and climbs steadily until the bucket is full.
fn level_line(
  axis: Axis,
  packets: [Packet],
  marks: [Mark],
  rate: BitsPerSecond,
  burst: BurstBytes,
  level: fn(Levels) -> Int,
) -> Line {
  var line = Line {}
  for at, packet in packets {
    found = level(marks[at].found)
    if at > 0 and found == burst and rate > 0 {
      missing = burst - level(marks[at - 1].left)
      filled_at = i128(missing) * parts_per_byte / rate + packets[at - 1].time
      if filled_at < packet.time { line.add(axis.x(Int(filled_at)), plot_height) }
    }

    x = axis.x(packet.time)
    line.add(x, scale(found, burst, plot_height))
    line.add(x, scale(level(marks[at].left), burst, plot_height))
  }

  line
}

type Column { x: Int, first: Int, lowest: Int, highest: Int, last: Int }
type Line { columns: List<Column> = [] }

fn Line.add(edit self, x: Int, height: Int) {
  if @columns.last()?.x != x {
    @columns.push(Column { x, first: height, lowest: height, highest: height, last: height })
  }

  edit column = @columns[@columns.size - 1]
  column.lowest = min(column.lowest, height)
  column.highest = max(column.highest, height)
  column.last = height
}

fn Line.points(self) -> List<(Int, Int)> {
  var points = @columns.flat_map(column => {
    [column.first, column.highest, column.lowest, column.last].map(height => (column.x, height))
  })

  points.dedup()
  points
}
