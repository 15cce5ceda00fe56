// That the different pages and the CSV show the same figures for a run, and that those are the
// marker's.
import server/scenarios
import ./helpers { by_time, csv_of, rows_of, run_of, saved, trace_of, with_four_runs, with_server }
import ./marker { Mark, Settings }
import ./trace { Color, Packet }

with scenarios

test "a run's page and the list of runs agree with the comparison" {
  with_server(() => {
    trace = with_four_runs()
    expect rows_of(trace) == [
      "Run Mode Committed rate (bit/s) Committed burst (bytes) Peak rate (bit/s) Peak burst (bytes) Committed start (bytes) Peak start (bytes) Green Yellow Red",
      "Run 4 color-blind 4,000 300 4,800 55 full full 4 0 4",
      "Run 3 color-aware 0 65 80,000 250 full full 2 5 1",
      "Run 2 color-aware 1 2 3 4 full full 1 0 7",
      "Run 1 color-blind 8,000 90 24,000 180 full full 5 2 1",
    ]
    expect rows_of("{trace}/runs/3")[..8] == [
      "Color Packets Bytes",
      "green 2 (25.0%) 61 (16.1%)",
      "yellow 5 (62.5%) 307 (81.0%)",
      "red 1 (12.5%) 11 (2.9%)",
      "Total 8 379",
      "Packet Time (ns) Size (bytes) Arrived as Marked Committed tokens before Committed tokens after Peak tokens before Peak tokens after",
      "1 0 60 – green 65 5 250 190",
      "2 10,000,000 80 green yellow 5 5 250 170",
    ]
  })
}

type FewPackets = List<Packet> where 1 <= it.size <= 12

fn form_for(settings: Settings) -> Text {
  Settings {
    committed_rate,
    committed_burst,
    peak_rate,
    peak_burst,
    mode,
    committed_start,
    peak_start,
  } = settings

  starts = [committed_start, peak_start].map(start => start.map(bytes => "{bytes}") else "")
  rates = "committed_rate={committed_rate}&peak_rate={peak_rate}"
  "{rates}&committed_burst={committed_burst}&peak_burst={peak_burst}&mode={mode.name}"
    + "&committed_start={starts[0]}&peak_start={starts[1]}"
}

// The marker is proved, so it says what's right. This tests all that comes before and after it.
test "every page shows the marks of what was sent" (
  sent: FewPackets,
  first: Settings,
  second: Settings,
) {
  packets = by_time(sent)
  lines = packets.map(packet => "{packet.time},{packet.size},{packet.incoming?.name else ""}")
  marks = [first, second].map(settings => marker.mark(trace_of(packets), settings))

  with_server(() => {
    trace = saved(lines.join("\n"))
    runs = [first, second].map(settings => run_of(trace, form_for(settings)))
    compared = plain_rows("{trace}/compare?run=1&run=2").last_items(packets.size).list()
    for side, run in runs {
      shown = plain_rows(run)[6..].list()
      downloaded = csv_of(run)
      expect shown.size == packets.size and downloaded.size == packets.size
      for at, Mark { color, found, left } in marks[side] {
        levels = "{found.committed},{left.committed},{found.peak},{left.peak}"
        expect downloaded[at] == "{at + 1},{lines[at]},{color.name},{levels}"
        expect shown[at] == downloaded[at]
        expect compared[at]
          == "{at + 1},{lines[at]},{marks[0][at].color.name},{marks[1][at].color.name}"
      }

      counts = Color.all.map(color => "{marks[side].count(each => each.color == color)}")
      Settings { committed_start, peak_start, .. } = [first, second][side]
      starts = [committed_start, peak_start].map(start => start.map(bytes => "{bytes}") else "full")
      expect plain_rows(trace)[2 - side].ends_with(",{(starts + counts).join(",")}")
    }
  })
}

// A page's rows, written as in the CSV.
fn plain_rows(path: Str) -> List<Text> {
  rows_of(path).map(row => row.replace(",", "").replace(" ", ",").replace("–", ""))
}
