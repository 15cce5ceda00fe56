// The pages that search for the smallest bursts or rates. sizing.tests has the searches themselves.
import tasks
import server/scenarios { anonymous, power_loss, start }
import ./helpers {
  Small, colors_of, form_in, form_on, get, post_delete, problem_in, rows_of, run_of, saved, trace_a,
  usual, with_server,
}
import ./marker { Mode }
import ./trace { Color }

with scenarios

fn bursts_for(trace: Str, committed_rate: Int, peak_rate: Int, mode: Str = "blind") -> Text {
  "{trace}/smallest-bursts?committed_rate={committed_rate}&peak_rate={peak_rate}&mode={mode}"
}

fn rates_for(trace: Str, committed_burst: Int, peak_burst: Int, mode: Str = "blind") -> Text {
  "{trace}/smallest-rates?committed_burst={committed_burst}&peak_burst={peak_burst}&mode={mode}"
}

fn offer_on(page: Str, trace: Str) -> Text { form_on(page, "{trace}/runs") else panic("no offer") }

const raised = "The peak rate was raised to match the committed rate"

// The buckets that the page warns about.
fn warned_on(page: Str) -> List<Text> {
  body = get(page).body
  buckets: List<Text> = ["committed", "peak"]
  buckets.filter(bucket => {
    body.contains(
      "The {bucket} rate is below its average load, so a longer capture would need more."
    )
  })
}

test "a saved trace's page has both forms, and they work as they are" {
  with_server(() => {
    trace = saved(trace_a)
    power_loss()
    start([])
    for (route, fields) in [
      ("smallest-bursts", "committed_rate=10000000&peak_rate=20000000&mode=blind"),
      ("smallest-rates", "committed_burst=15000&peak_burst=30000&mode=blind"),
    ] {
      expect form_on(trace, "{trace}/{route}") == "{fields}"
      expect get("{trace}/{route}?{fields}").status() == 200
    }
  })
}

test "the smallest bursts in color-blind mode" {
  with_server(() => {
    trace = saved(trace_a)
    page = bursts_for(trace, 4_000_000, 8_000_000)
    expect rows_of(page) == [
      "Bucket Rate (bit/s) Burst (bytes) Deciding packets Average load (bit/s)",
      "Committed 4,000,000 4,000 3 to 5 2,800,000",
      "Peak 8,000,000 3,500 3 to 5 2,800,000",
    ]
    expect get(page).contains("Smallest bursts for link.txt")
      and get(page).contains("In color-blind mode")
    expect get(trace).contains("hasn't been run yet")
    expect warned_on(page).is_empty()

    offer = offer_on(page, trace)
    expect offer
      == "committed_rate=4000000&committed_burst=4000&peak_rate=8000000&peak_burst=3500&committed_start=&peak_start=&mode=blind"
    expect not get(page).contains(raised)
    expect colors_of(run_of(trace, offer)) == "green green green green green green green"
    expect rows_of(trace)[1..]
      == ["Run 1 color-blind 4,000,000 4,000 8,000,000 3,500 full full 7 0 0"]
    expect colors_of(run_of(trace, offer.replace("burst=4000", "burst=3999")))
      == "green green green green yellow green green"
    expect colors_of(run_of(trace, offer.replace("burst=3500", "burst=3499")))
      == "green green green green red green green"
  })
}

test "the smallest bursts in color-aware mode" {
  with_server(() => {
    trace = saved(trace_a)
    page = bursts_for(trace, 4_000_000, 8_000_000, "aware")
    expect rows_of(page)[1..]
      == ["Committed 4,000,000 1,500 1 to 2 1,600,000", "Peak 8,000,000 2,500 3 to 4 2,200,000"]
    expect get(page).contains("In color-aware mode")
    expect colors_of(run_of(trace, offer_on(page, trace)))
      == "green green green yellow red green green"
  })
}

test "a bucket that never refills needs a burst for the whole trace" {
  with_server(() => {
    page = bursts_for(saved(trace_a), 0, 2_800_000)
    expect rows_of(page)[1..]
      == ["Committed 0 8,000 1 to 7 2,800,000", "Peak 2,800,000 4,300 3 to 6 2,800,000"]
    expect warned_on(page) == ["committed"]
  })
}

test "the smallest rates, where the committed one is higher" {
  with_server(() => {
    trace = saved(trace_a)
    page = rates_for(trace, 3_000, 4_000)
    expect rows_of(page)[1..]
      == ["Committed 12,000,000 3,000 3 to 5 2,800,000", "Peak 4,000,000 4,000 3 to 5 2,800,000"]
    expect get(page).contains("Smallest rates for link.txt")
    expect offer_on(page, trace)
      == "committed_rate=12000000&committed_burst=3000&peak_rate=12000000&peak_burst=4000&committed_start=&peak_start=&mode=blind"
    expect get(page).contains(raised) and not get(rates_for(trace, 3_000, 3_000)).contains(raised)
  })
}

test "figures that aren't whole are rounded up" {
  with_server(() => {
    trace = saved("0 100\n3000 100")
    bursts = bursts_for(trace, 1_000_000, 100_000_000)
    expect rows_of(bursts)[1..]
      == ["Committed 1,000,000 200 1 to 2 266,666,667", "Peak 100,000,000 163 1 to 2 266,666,667"]
    rates = rates_for(trace, 150, 100)
    expect rows_of(rates)[1..]
      == ["Committed 133,333,334 150 1 to 2 266,666,667", "Peak 266,666,667 100 1 to 2 266,666,667"]
    expect warned_on(bursts) == ["committed", "peak"] and warned_on(rates) == ["committed"]
    expect offer_on(rates, trace)
      == "committed_rate=133333334&committed_burst=150&peak_rate=266666667&peak_burst=100&committed_start=&peak_start=&mode=blind"
    expect not get(rates).contains(raised)
  })
}

test "no rate is enough for a burst that's smaller than a packet" {
  with_server(() => {
    trace = saved(trace_a)
    page = rates_for(trace, 1_400, 8_000)
    expect get(page).status() == 200
    expect rows_of(page)[1..]
      == ["Committed no rate is enough 1,400 3 to 3 2,800,000", "Peak 0 8,000 none 2,800,000"]
    expect warned_on(page) == ["peak"]
    expect form_on(page, "{trace}/runs") is none and not get(page).contains(raised)
  })
}

test "no rate is enough if even the highest refills too slowly" {
  with_server(() => {
    trace = saved("0 4294967295\n1 4294967295")
    page = rates_for(trace, 8_589_934_589, 4_294_967_295)
    expect rows_of(page)[1..] == [
      "Committed 8,000,000,000 8,589,934,589 1 to 2 34,359,738,360,000,000,000",
      "Peak no rate is enough 4,294,967,295 1 to 2 34,359,738,360,000,000,000",
    ]
    expect warned_on(page) == ["committed"]
    expect form_on(page, "{trace}/runs") is none and not get(page).contains(raised)
  })
}

test "a trace in which no time passes" {
  with_server(() => {
    trace = saved("5 64 red\n5 64 red")
    bursts = bursts_for(trace, 1_000, 2_000, "aware")
    expect rows_of(bursts)[1..] == ["Committed 1,000 1 none none", "Peak 2,000 1 none none"]
    rates = rates_for(trace, 127, 128)
    expect rows_of(rates)[1..]
      == ["Committed no rate is enough 127 1 to 2 none", "Peak 0 128 none none"]
    expect warned_on(bursts).is_empty() and warned_on(rates).is_empty()
  })
}

test "deciding packets are numbered among all of the trace's, as on a run's page" {
  with_server(() => {
    trace = saved("# a comment\n" + "0 1 red\n".repeat(1_000) + "0 5\n\n0 5 yellow\n")
    expect rows_of(bursts_for(trace, 0, 0, "aware"))[1..]
      == ["Committed 0 5 1,001 to 1,001 none", "Peak 0 10 1,001 to 1,002 none"]
  })
}

test "a search's form comes back as it was filled in, with an answer or a mistake" {
  with_server(() => {
    trace = saved(trace_a)
    for (route, fields, status, message) in [
      ("bursts", "committed_rate=007&peak_rate=9&mode=aware", 200, "Deciding packets"),
      ("rates", "committed_burst=09&peak_burst=8&mode=aware", 200, "Deciding packets"),
      (
        "bursts",
        "committed_rate=9&peak_rate=8&mode=blind",
        400,
        "The peak rate can't be below the committed rate.",
      ),
      (
        "bursts",
        "committed_rate=&peak_rate=1.5&mode=aware",
        400,
        "The committed rate must be a whole number",
      ),
      (
        "rates",
        "committed_burst=9&peak_burst=0&mode=aware",
        400,
        "The peak burst must be a whole number",
      ),
      (
        "rates",
        "committed_burst=9&peak_burst=8&mode=",
        400,
        "Choose color-blind or color-aware mode.",
      ),
    ] {
      page = "{trace}/smallest-{route}?{fields}"
      expect get(page).status() == status and get(page).contains(message)
      expect form_on(page, "{trace}/smallest-{route}") == "{fields}"
    }

    no_mode = get("{trace}/smallest-rates?committed_burst=9&peak_burst=8")
    expect no_mode.status() == 400 and no_mode.contains("Choose color-blind or color-aware mode.")
    expect get("{trace}/smallest-bursts").status() == 400
  })
}

test "a search that's sent a name that isn't a setting is refused" {
  with_server(() => {
    trace = saved(trace_a)
    for (route, form) in [
      ("smallest-bursts", "committed_rate=4000000&peak_rate=8000000&mode=blind"),
      ("smallest-rates", "committed_burst=4000&peak_burst=3500&mode=blind"),
    ] {
      refused = get("{trace}/{route}?{usual}&commited_start=0")
      expect refused.status() == 400 and problem_in(refused).contains("commited_start")
      expect form_in(refused.body, "{trace}/{route}") == "{form}"
      expect get("/traces/unknown/{route}?{usual}&commited_start=0").status() == 404
    }
  })
}

test "a search's setting is sent once, though it ignores all that it's sent for what it finds" {
  with_server(() => {
    search = "{saved(trace_a)}/smallest-bursts?{usual}"
    refused = get("{search}&mode=aware")
    expect refused.status() == 400 and problem_in(refused) == "“mode” was sent more than once."
    expect get("{search}&peak_burst=half&committed_burst=%ff").body == get(search).body
  })
}

const starts_refused = "Searches start with full buckets"
const holds_when_full = "This answer holds for buckets that start full."

test "a search that's sent a start is refused" {
  with_server(() => {
    trace = saved(trace_a)
    rates = "committed_rate=4000000&peak_rate=8000000"
    bursts = "committed_burst=4000&peak_burst=3500"
    for (route, sent_start, given) in [
      ("smallest-bursts", "committed_start=0", rates),
      ("smallest-rates", "peak_start=3500", bursts),
    ] {
      refused = get("{trace}/{route}?{rates}&{bursts}&mode=blind&{sent_start}")
      expect refused.status() == 400 and problem_in(refused).contains(starts_refused)
      expect form_in(refused.body, "{trace}/{route}") == "{given}&mode=blind"
      expect get("/traces/unknown/{route}?{given}&mode=blind&{sent_start}").status() == 404
    }
  })
}

test "a search's mistakes are reported in order: a name, a start, a repeat and then a value" {
  with_server(() => {
    no_burst = usual.replace("committed_burst=4000", "committed_burst=0")
    search = "{saved(trace_a)}/smallest-rates?{no_burst}"
    for (extra, message) in [
      ("&mode=aware&peak_start=0&y=1", "There&#39;s no setting called “y”."),
      ("&mode=aware&peak_start=0", starts_refused),
      ("&mode=aware", "“mode” was sent more than once."),
      ("", "The committed burst must be"),
    ] {
      refused = get("{search}{extra}")
      expect refused.status() == 400 and problem_in(refused).starts_with(message)
    }
  })
}

test "a search reads only its address" {
  with_server(() => {
    search = "{saved(trace_a)}/smallest-bursts?{usual}"
    reply = anonymous().call("GET", search, "committed_start=0", :form)
    expect reply.status() == 200 and reply.body == get(search).body
  })
}

test "an answer says that it holds for full buckets, even if no run is offered" {
  with_server(() => {
    trace = saved(trace_a)
    bursts =
      "{bursts_for(trace, 4_000_000, 8_000_000)}&committed_burst=1&committed_start=&peak_start="
    expect rows_of(bursts)[1..]
      == ["Committed 4,000,000 4,000 3 to 5 2,800,000", "Peak 8,000,000 3,500 3 to 5 2,800,000"]
    rates = rates_for(trace, 1_000, 3_500)
    expect rows_of(rates)[1].starts_with("Committed no rate is enough")
    expect form_on(rates, "{trace}/runs") is none
    for page in [get(bursts), get(rates)] {
      expect page.status() == 200 and page.contains(holds_when_full)
    }
  })
}

test "a setting or a file's name can't add markup to a search's page" {
  with_server(() => {
    trace = saved(trace_a, "<script>.txt")
    for page in [rates_for(trace, 1, 1), "{trace}/smallest-rates?peak_burst=%22%3E%3Cscript%3E"] {
      expect get(page).body.contains("&lt;script&gt;.txt")
        and not get(page).body.contains("<script>")
    }
  })
}

test "a search that races a delete gets its answer or 404, and later ones get 404" {
  with_server(() => {
    trace = saved(trace_a)
    pages = [bursts_for(trace, 1, 2), rates_for(trace, 3_000, 4_000)]
    alone = pages.map(page => get(page).body)
    replies = simulate(only: [], () => tasks.map_index(3, i => {
      if i == 2 { post_delete(trace) } else { get(pages[i]) }
    }))

    expect replies[2].status() == 303
    for i, page in pages {
      expect replies[i].status() == 404 or replies[i].body == alone[i]
      expect get(page).status() == 404
    }

    expect get(bursts_for(trace, 9, 8)).status() == 404
  })
}

type FewArrivals = List<(Small, Small, Color?)> where 1 <= it.size <= 12

test "the offered run marks no packet down" (
  arrivals: FewArrivals,
  mode: Mode,
  committed: Small,
  peak: Small,
) {
  var lines = List<Text>(), colors = List<Text>(), time = 0, largest = 0
  for (gap, extra_bytes, incoming) in arrivals {
    time += (1 + gap) * 700_000_000
    lines.push("{time} {1 + extra_bytes} {incoming?.name else ""}")
    colors.push(if mode == :aware { incoming?.name else "green" } else { "green" })
    largest = max(largest, 1 + extra_bytes)
  }

  with_server(() => {
    trace = saved(lines.join("\n"))
    for page in [
      bursts_for(trace, committed, committed + peak, mode.name),
      rates_for(trace, largest + committed, largest + peak, mode.name),
    ] {
      expect colors_of(run_of(trace, offer_on(page, trace))) == colors.join(" ")
    }
  })
}

table StartValue | text: Str | is_blank: Bool {
  empty          | ""        | true
  spaces         | "+%09"    | true
  zero           | "0"       | false
  low            | "999"     | false
  full           | "4000"    | false
  word           | "half"    | false
}

type Which = committed | peak
type FewStarts = List<(Which, StartValue)> where it.size <= 3

test "whatever starts a search is sent, it's refused or its answer holds for them" (
  starts: FewStarts,
  finds_bursts: Bool,
  mode: Mode,
) {
  sent = starts.map(((bucket, value)) => "&{bucket.name}_start={value.text}").join("")
  with_server(() => {
    trace = saved(trace_a)
    plain = if finds_bursts {
      bursts_for(trace, 4_000_000, 8_000_000, mode.name)
    } else {
      rates_for(trace, 4_000, 3_500, mode.name)
    }

    reply = get("{plain}{sent}")
    if starts.all(((_, value)) => value.is_blank) {
      expect reply.body == get(plain).body and reply.contains(holds_when_full)
    } else {
      expect reply.status() == 400 and problem_in(reply).contains(starts_refused)
    }
  })
}
