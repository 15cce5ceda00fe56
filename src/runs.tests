// Runs whose buckets don't start full, and the settings that a run is sent.
import multipart
import url
import server/scenarios { anonymous, power_loss, start }
import ./helpers {
  colors_of, csv_of, form_in, form_on, get, post_form, post_run, problem_in, rows_of, run_of, saved,
  trace_a, with_server,
}

with scenarios

const link_a = "committed_rate=4000000&committed_burst=4000&peak_rate=8000000&peak_burst=3500"

fn starting(committed: Str, peak: Str, link: Str = link_a, mode: Str = "blind") -> Text {
  "{link}&committed_start={committed}&peak_start={peak}&mode={mode}"
}

// Each packet's color, and the committed and peak tokens that it found.
fn findings_of(run: Str) -> List<Text> {
  csv_of(run).map(line => {
    cells = line.split(',').list()
    "{cells[4]} {cells[5]} {cells[7]}"
  })
}

test "starts that are left out, blank or equal to the bursts give the same run" {
  with_server(() => {
    trace = saved(trace_a)
    forms = ["{link_a}&mode=blind", starting("", ""), starting("4000", "3500")]
    runs = forms.map(form => run_of(trace, form))
    expect runs.all(run => csv_of(run) == csv_of(runs[0]))
    expect colors_of(runs[0]) == "green green green green green green green"
    expect runs.map(run => form_on(run, "{trace}/runs") else "") == [forms[1], forms[1], forms[2]]
    expect rows_of(trace)[1..] == [
      "Run 3 color-blind 4,000,000 4,000 8,000,000 3,500 4,000 3,500 7 0 0",
      "Run 2 color-blind 4,000,000 4,000 8,000,000 3,500 full full 7 0 0",
      "Run 1 color-blind 4,000,000 4,000 8,000,000 3,500 full full 7 0 0",
    ]
  })
}

test "a committed bucket that starts empty makes the first packets yellow" {
  with_server(() => {
    trace = saved(trace_a)
    run = run_of(trace, starting("0", ""))
    expect findings_of(run)[..2] == ["yellow 0 3500", "yellow 500 3500"]
    expect colors_of(run) == "yellow yellow green green green green green"
    expect form_on(run, "{trace}/runs") == starting("0", "")
    expect form_on(trace, "{trace}/runs")?.contains("&committed_start=&peak_start=&") == true
  })
}

test "a comparison and the list of runs show each run's own starts and totals" {
  with_server(() => {
    trace = saved(trace_a)
    for form in [starting("", ""), starting("0", ""), starting("", "1000")] {
      _ = run_of(trace, form)
    }

    expect get("{trace}/compare?run=1&run=2").contains("differ on 2 packets")
    expect rows_of("{trace}/compare?run=1&run=2&run=3")[6..10] == [
      "Committed start (bytes) full 0 full",
      "Peak start (bytes) full full 1,000",
      "green packets 7 (100.0%) 5 (71.4%) 7 (100.0%)",
      "yellow packets 0 (0.0%) 2 (28.6%) 0 (0.0%)",
    ]
    expect rows_of(trace)[1..3] == [
      "Run 3 color-blind 4,000,000 4,000 8,000,000 3,500 full 1,000 7 0 0",
      "Run 2 color-blind 4,000,000 4,000 8,000,000 3,500 0 full 5 2 0",
    ]
  })
}

test "a run whose buckets both start empty is the same after a restart" {
  with_server(() => {
    run = run_of(saved(trace_a), starting("0", "0"))
    csv = csv_of(run)
    expect csv[..2] == ["1,0,1000,,red,0,0,0,0", "2,1000000,1000,,yellow,500,500,1000,0"]
    rows = rows_of(run)
    expect rows[1..4] == [
      "green 5 (71.4%) 6,000 (75.0%)",
      "yellow 1 (14.3%) 1,000 (12.5%)",
      "red 1 (14.3%) 1,000 (12.5%)",
    ]
    expect rows[6..8] == ["1 0 1,000 – red 0 0 0 0", "2 1,000,000 1,000 – yellow 500 500 1,000 0"]

    // Both buckets' lines begin at the bottom of their plots.
    page = get(run).body
    expect page.count(`<polyline points="0,90 `) == 2

    power_loss()
    start([])
    expect get(run).body == page and csv_of(run) == csv
  })
}

test "a peak start that's one byte short of the first packet makes it red" {
  with_server(() => {
    trace = saved(trace_a)
    expect colors_of(run_of(trace, starting("", "999")))
      == "red green green green green green green"
    expect colors_of(run_of(trace, starting("", "1000")))
      == "green green green green green green green"
  })
}

test "starts apply in color-aware mode" {
  with_server(() => {
    run = run_of(saved(trace_a), starting("1200", "1000", mode: "aware"))
    expect colors_of(run) == "green yellow green yellow red green green"
    expect findings_of(run)[1] == "yellow 700 1000"
  })
}

test "a start is what the first packet finds, and not what the bucket held at time 0" {
  with_server(() => {
    trace = saved("5000000000 100\n5000001500 1\n5000002000 1")
    link = "committed_rate=4000000&committed_burst=100&peak_rate=8000000&peak_burst=200"
    expect findings_of(run_of(trace, starting("0", "100", link)))
      == ["yellow 0 100", "yellow 0 1", "green 1 1"]
  })
}

test "a full bucket hides a steady stream's excess, and a low start shows it" {
  with_server(() => {
    trace = saved(List.filled_by(1_000, i => "{i * 1_000_000} 1500").join("\n"))
    link = "committed_rate=10000000&committed_burst=312500&peak_rate=20000000&peak_burst=625000"
    expect colors_of(run_of(trace, "{link}&mode=blind")) == List.filled(1_000, "green").join(" ")
    colors = colors_of(run_of(trace, starting("2000", "", link)))
    expect colors.count("green") == 833 and colors.count("yellow") == 167
    expect colors.starts_with("green green green yellow")
  })
}

test "a bad start is named and comes back as it was typed, and no run is saved" {
  with_server(() => {
    trace = saved(trace_a)
    for (committed, peak, named) in [
      ("-1", "", "committed"),
      ("", "1.5", "peak"),
      ("7", "half", "peak"),
      ("4001", "0", "committed"),
      ("4000", "3501", "peak"),
    ] {
      refused = post_run(trace, starting(committed, peak))
      expect refused.status() == 400 and refused.contains("The {named} start must be")
      for (bucket, typed) in [("committed", committed), ("peak", peak)] {
        field = "type=\"text\" name=\"{bucket}_start\" inputmode=\"numeric\" value=\"{typed}\""
        expect refused.body.contains(field)
      }
    }

    expect not post_run(trace, starting("%22%3E%3Cscript%3E", "")).body.contains("<script>")
    expect get(trace).contains("hasn't been run yet")
  })
}

const usual = "{link_a}&mode=blind"

test "a run that's sent a name that isn't a setting, or a field in its address, isn't saved" {
  with_server(() => {
    trace = saved(trace_a)
    for (address, extra, shown) in [
      ("", "&commited_start=0", "commited_start"),
      ("", "&peak-start=", "peak-start"),
      ("", "&%3Cb%3E=1", "&lt;b&gt;"),
      ("?committed_start=0", "", "committed_start"),
    ] {
      refused = anonymous().post("{trace}/runs{address}", "{usual}{extra}", :form)
      expect refused.status() == 400 and problem_in(refused).contains(shown)
      expect form_in(refused.body, "{trace}/runs") == starting("", "")
    }

    expect get(trace).contains("hasn't been run yet")
    run = run_of(trace, "{usual}&committed_start=0")
    expect run == "{trace}/runs/1"
    expect colors_of(run) == "yellow yellow green green green green green"
  })
}

test "a name that isn't a setting comes before other mistakes, but after an unknown trace" {
  with_server(() => {
    trace = saved(trace_a)
    misspelled = usual.replace("peak_rate", "peak_rat")
    for form in [misspelled, "mode=aware&{misspelled}", "peak_start=%ff&{misspelled}"] {
      refused = post_run(trace, form)
      expect refused.status() == 400 and problem_in(refused).contains("“peak_rat”")
      expect post_run("/traces/unknown", form).status() == 404
    }
  })
}

test "a search that's sent a name that isn't a setting is refused" {
  with_server(() => {
    trace = saved(trace_a)
    for (route, form) in [
      ("smallest-bursts", "committed_rate=4000000&peak_rate=8000000&mode=blind"),
      ("smallest-rates", "committed_burst=4000&peak_burst=3500&mode=blind"),
    ] {
      refused = get("{trace}/{route}?{usual}&commited_start=0")
      expect refused.status() == 400 and problem_in(refused).contains("commited_start")
      expect form_in(refused.body, "{trace}/{route}") == "{form}"
      expect get("/traces/unknown/{route}?{usual}&commited_start=0").status() == 404
    }
  })
}

// Any of these values suits any of the others.
table Setting     | value: Str {
  committed_rate  | "4000000"
  committed_burst | "4000"
  peak_rate       | "8000000"
  peak_burst      | "3500"
  mode            | "aware"
  committed_start | "0"
  peak_start      | "1000"
}

// What can go wrong when a setting is typed in a shell.
type Slip =
  | left_out
  | in_address
  | also_in_address
  | also_blank
  | lost_letter(u8)
  | extra_letter(u8)
  | capitals

type Fields = List<(Text, Text)>

// Returns the fields for a run's address, and those for its body.
fn fields_with(slips: Map<Setting, Slip>) -> (Fields, Fields) {
  var address = Fields(), body = Fields()
  for setting in Setting.all {
    name = "{setting.name}"
    value = "{setting.value}"
    match slips.get(setting) {
      none => body.push((name, value))
      some(:left_out) => {}
      some(:in_address) => address.push((name, value))
      some(:also_in_address) => {
        body.push((name, value))
        address.push((name, "1"))
      }
      some(:also_blank) => body.extend([(name, ""), (name, value)])
      some(:lost_letter(at)) => {
        body.push(("{name[..at % name.size]}{name[at % name.size + 1..]}", value))
      }
      some(:extra_letter(at)) => {
        body.push(("{name[..at % name.size + 1]}{name[at % name.size..]}", value))
      }
      some(:capitals) => body.push((name.upper_ascii(), value))
    }
  }

  (address, body)
}

fn joined(fields: Fields) -> Text { fields.map(((name, value)) => "{name}={value}").join("&") }

type FewSlips = List<(Setting, Slip)> where it.size <= 2

test "whatever the slips, a run is saved with every setting that was sent, or isn't saved" (
  slips: FewSlips,
  is_multipart: Bool,
) {
  (address, body) = fields_with(Map.of_pairs(slips))
  with_server(() => {
    trace = saved(trace_a)
    path = "{trace}/runs?{joined(address)}"
    reply = if is_multipart {
      post_form(path, body.map(((name, value)) => multipart.Part.field(name, value)))
    } else {
      anonymous().post(path, joined(body), :form)
    }

    if reply.status() == 303 {
      shown = form_on(reply.header("location"), "{trace}/runs") else panic("no form")
      for (name, value) in address + body { expect shown.split('&').has("{name}={value}") }
    } else {
      expect reply.status() == 400 and not slips.is_empty()
      expect get(trace).contains("hasn't been run yet")
    }
  })
}

test "a setting is sent once, though a search ignores all that it's sent for what it finds" {
  with_server(() => {
    trace = saved(trace_a)
    search = "{trace}/smallest-bursts?{usual}"
    for reply in [post_run(trace, "{usual}&mode=aware"), get("{search}&mode=aware")] {
      expect reply.status() == 400 and problem_in(reply) == "“mode” was sent more than once."
    }

    expect get("{search}&peak_burst=half&committed_burst=%ff").body == get(search).body
  })
}

test "a run's settings have to be a form's text" {
  with_server(() => {
    trace = saved(trace_a)
    expect anonymous().post("{trace}/runs", "\{}", :json).status() == 415
    for (name, status) in [("committed_start", 415), ("trace", 400)] {
      fields = url.parse_query(usual)
      var parts = fields.map(field => multipart.Part.field(field.name, field.value))
      parts.push(:file(name, "zero.txt", "text/plain", "0"))
      expect post_form("{trace}/runs", parts).status() == status
    }

    expect anonymous().post("{trace}/runs", usual, :text).header("location") == "{trace}/runs/1"
  })
}

test "a value that isn't UTF-8 is a mistake like any other in a multipart form" {
  with_server(() => {
    form = multipart.encode([:field("committed_rate", "~")])
    refused = anonymous()
      .with_header("content-type", form.content_type)
      .call_with_bytes("POST", "{saved(trace_a)}/runs", form.body.replace("~", [0xff]))
    expect refused.status() == 400 and problem_in(refused).starts_with("The committed rate must")
  })
}
