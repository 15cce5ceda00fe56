// The page that shows one run's results.
import markup
import ./chart
import ./layout
import ./marker { Mark, Settings, Totals }
import ./paging { PacketNumber, packets_per_page }
import ./setting { fields_for }
import ./settings_form
import ./trace { Color, Packet, Trace }

pub fn results(trace_id: Str, trace: Trace, settings: Settings, from: PacketNumber) -> Html {
  packets = trace.packets
  start = paging.index_of(from, packets.size)
  end = min(start + packets_per_page, packets.size)
  marks = marker.mark(trace, settings)
  is_whole = end - start == packets.size
  close_up: Html = if is_whole {
    ""
  } else {
    "{navigation(start, end, packets.size)}{chart.draw(packets[start..end], marks[start..end], settings)}"
  }

  """
    <h2>Settings</h2>
    {settings_form.for_run(trace_id, fields_for(settings))}
    <p class="note">To try other settings, change them and run again. This run stays as it is.</p>
    <h2>Totals</h2>
    {totals_table(marker.add_up(packets, marks))}
    <h2>Bucket levels over time</h2>
    {chart.draw(packets, marks, settings)}
    <p class="note">A chart's times are counted from its first packet.</p>
    <h2 id="packets">Packets {from.with_commas()} to {end.with_commas()} of {packets.size.with_commas()}</h2>
    {close_up}
    {packet_table(from, packets[start..end], marks[start..end])}
    """
}

fn totals_table(totals: Totals) -> Html {
  var rows = List<Html>()
  for color in Color.all {
    tally = totals.of_color(color)
    rows.push("""
      <tr><td>{layout.badge(color)}</td>
      <td>{layout.with_share(tally.packets, totals.packets())}</td>
      <td>{layout.with_share(tally.bytes, totals.bytes())}</td></tr>
      """)
  }

  """
    <table>
    <thead><tr><th>Color</th><th>Packets</th><th>Bytes</th></tr></thead>
    <tbody>{rows}<tr><th>Total</th>{layout.number_cells([totals.packets(), totals.bytes()])}</tr></tbody>
    </table>
    """
}

fn navigation(start: Size, end: Size, count: Size) -> Html {
  previous: Size? = if start > 0 { max(start - packets_per_page, 0) } else { none }
  next: Size? = if end < count { end } else { none }
  paging.navigation(start + 1, count, previous, next, kept: "")
}

fn packet_table(from: PacketNumber, packets: [Packet], marks: [Mark]) -> Html {
  var rows = List<Html>()
  for at, packet in packets {
    Mark { color, found, left } = marks[at]
    rows.push("""
      <tr>{layout.packet_cells(from + at, packet)}<td>{layout.badge(color)}</td>
      {layout.number_cells([found.committed, left.committed, found.peak, left.peak])}</tr>
      """)
  }

  """
    <table>
    <thead><tr>{layout.packet_headings()}<th>Marked</th>
    <th>Committed tokens before</th><th>Committed tokens after</th>
    <th>Peak tokens before</th><th>Peak tokens after</th></tr></thead>
    <tbody>{rows}</tbody>
    </table>
    """
}
