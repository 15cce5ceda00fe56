// The page that compares several runs of one trace.
import error
import markup
import server/http { Anyone, Request, Response }
import server/verbs { Verbs }
import ./chart
import ./heavy
import ./layout
import ./marker
import ./paging { PacketNumber, packets_per_page }
import ./setting { Setting }
import ./state { database, Run }
import ./trace { Color, Packet, Trace }

const max_runs = 8

pub fn add_routes(edit router: http.Router<()>) {
  router.with(heavy.options(), group => group.read("GET /traces/:id/compare", show))
}

data Choice is http.Query {
  run: List<Int> = [],
  from: PacketNumber = 1,
  only_differences: Bool = false,
}

fn show(_: Anyone, request: Request, id: Str, choice: Choice) -> Response {
  numbers = Set.of(choice.run).keys().sorted()
  error.check(2 <= numbers.size <= max_runs, "Choose 2 to {max_runs} runs to compare.")
  (upload, runs) = database.read(request, state => {
    (state.upload(id), numbers.map(number => (number, state.run(id, number))))
  })

  results = heavy.with_trace(request, id, loaded => comparison(id, loaded.trace, runs, choice))
  layout.respond(
    200,
    "Runs of {upload.name} compared",
    """
      <nav><a href="/traces/{id}">All runs of this trace</a></nav>
      {results}
      """,
  )
}

// What the page shows of one run. It has no marks, so only one run's are in memory at a time.
type Side { number: Int, run: Run, colors: List<Color>, chart: Html }

fn side_for(trace: Trace, number: Int, run: Run) -> Side {
  marks = marker.mark(trace, run.settings)
  Side {
    number,
    run,
    colors: marks.map(mark => mark.color),
    chart: chart.draw(trace.packets, marks, run.settings),
  }
}

fn comparison(id: Str, trace: Trace, runs: [(Int, Run)], choice: Choice) -> Html {
  sides = runs.map(((number, run)) => side_for(trace, number, run))
  var headings = List<Html>(), charts = List<Html>()
  for side in sides {
    headings.push("<th><a href='/traces/{id}/runs/{side.number}'>Run {side.number}</a></th>")
    charts.push("<h3>Run {side.number}</h3>{side.chart}")
  }

  """
    <h2>Settings and totals</h2>
    <table><thead><tr><th></th>{headings}</tr></thead><tbody>{summary_rows(sides)}</tbody></table>
    <h2>Bucket levels over time</h2>
    {charts}
    <h2 id="packets">Packets</h2>
    {packet_section(trace.packets, sides, headings, choice)}
    """
}

fn summary_rows(sides: [Side]) -> List<Html> {
  var rows = List<Html>()
  for setting in Setting.all {
    rows.push(summary_row("{setting.label}", sides, run => setting.shown(run.settings)))
  }

  for color in Color.all {
    rows.push(summary_row("{layout.badge(color)} packets", sides, run => {
      layout.with_share(run.totals.of_color(color).packets, run.totals.packets())
    }))
  }

  for color in Color.all {
    rows.push(summary_row("{layout.badge(color)} bytes", sides, run => {
      layout.with_share(run.totals.of_color(color).bytes, run.totals.bytes())
    }))
  }

  rows
}

fn summary_row(label: Html, sides: [Side], value: fn(Run) -> Text) -> Html {
  var cells = List<Html>()
  for side in sides { cells.push("<td>{value(side.run)}</td>") }
  "<tr><td>{label}</td>{cells}</tr>"
}

fn differ_at(sides: [Side], index: Size) -> Bool {
  sides.any(side => side.colors[index] != sides[0].colors[index])
}

fn packet_section(packets: [Packet], sides: [Side], headings: [Html], choice: Choice) -> Html {
  var listed = List<Size>(), differences = 0
  for index in 0..packets.size {
    differs = differ_at(sides, index)
    if differs { differences += 1 }
    if differs or not choice.only_differences { listed.push(index) }
  }

  first_index = paging.index_of(choice.from, packets.size)
  start = listed.partition_point(index => index < first_index)
  end = min(start + packets_per_page, listed.size)
  previous: Size? = if start > 0 { listed[max(start - packets_per_page, 0)] } else { none }

  var runs = List<Html>()
  for side in sides {
    runs.push("<input type='hidden' name='run' value='{side.number}'>")
  }

  kept: Html =
    "{runs}<input type='hidden' name='only_differences' value='{choice.only_differences}'>"
  other_view = if choice.only_differences { "Show every packet" } else { "Show only those" }

  """
    <form action="#packets">{runs}
    <p>The runs differ on {differences.with_noun("packet")}, out of {packets.size.with_commas()}.
    <button name="only_differences" value="{not choice.only_differences}">{other_view}</button></p>
    </form>
    {paging.navigation(choice.from, packets.size, previous, listed.get(end), kept)}
    <table>
    <thead><tr>{layout.packet_headings()}{headings}</tr></thead>
    <tbody>{listed[start..end].map(index => packet_row(index, packets[index], sides))}</tbody>
    </table>
    """
}

fn packet_row(index: Size, packet: Packet, sides: [Side]) -> Html {
  var cells = List<Html>()
  for side in sides { cells.push("<td>{layout.badge(side.colors[index])}</td>") }
  class = if differ_at(sides, index) { "differs" } else { "same" }
  "<tr class='{class}'>{layout.packet_cells(index + 1, packet)}{cells}</tr>"
}
