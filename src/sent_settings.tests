// What a run is sent, and how a mistake in it is refused. searches.tests has the same for searches.
import multipart
import url
import server/scenarios { Reply, anonymous }
import ./helpers {
  colors_of, form_in, form_on, get, post_form, post_run, problem_in, rows_of, run_of, sample, saved,
  slow_link, starting, trace_a, usual, with_server,
}

with scenarios

test "bad settings come back as they were typed, and aren't saved" {
  with_server(() => {
    trace = saved(sample)
    refused = post_run(trace, slow_link("aware").replace("16000", "7999"))
    expect refused.status() == 400 and refused.contains("can't be below the committed rate")
    expect refused.body.contains(`value="7999"`) and refused.body.contains("'aware' selected")
    expect get(trace).contains("hasn't been run yet")
  })
}

test "a run that's sent a name that isn't a setting, or a field in its address, isn't saved" {
  with_server(() => {
    trace = saved(trace_a)
    for (address, extra, shown) in [
      ("", "&commited_start=0", "commited_start"),
      ("", "&peak-start=", "peak-start"),
      ("", "&%3Cb%3E=1", "&lt;b&gt;"),
      ("?committed_start=0", "", "committed_start"),
    ] {
      refused = anonymous().post("{trace}/runs{address}", "{usual}{extra}", :form)
      expect refused.status() == 400 and problem_in(refused).contains(shown)
      expect form_in(refused.body, "{trace}/runs") == starting("", "")
    }

    expect get(trace).contains("hasn't been run yet")
    run = run_of(trace, "{usual}&committed_start=0")
    expect run == "{trace}/runs/1"
    expect colors_of(run) == "yellow yellow green green green green green"
  })
}

test "a name that isn't a setting comes before other mistakes, but after an unknown trace" {
  with_server(() => {
    trace = saved(trace_a)
    misspelled = usual.replace("peak_rate", "peak_rat")
    for form in [misspelled, "mode=aware&{misspelled}", "peak_start=%ff&{misspelled}"] {
      refused = post_run(trace, form)
      expect refused.status() == 400 and problem_in(refused).contains("“peak_rat”")
      expect post_run("/traces/unknown", form).status() == 404
    }
  })
}

test "a run's setting is sent once" {
  with_server(() => {
    refused = post_run(saved(trace_a), "{usual}&mode=aware")
    expect refused.status() == 400 and problem_in(refused) == "“mode” was sent more than once."
  })
}

// Any of these values suits any of the others. The names are spelled again here, as a user would.
table GoodField   | value: Str {
  committed_rate  | "4000000"
  committed_burst | "4000"
  peak_rate       | "8000000"
  peak_burst      | "3500"
  mode            | "aware"
  committed_start | "0"
  peak_start      | "1000"
}

// What can go wrong when a setting is typed in a shell.
type Slip =
  | left_out
  | in_address
  | also_in_address
  | also_blank
  | lost_letter(u8)
  | extra_letter(u8)
  | capitals

type Fields = List<(Text, Text)>

// Returns the fields for a run's address, and those for its body.
fn fields_with(slips: Map<GoodField, Slip>) -> (Fields, Fields) {
  var address = Fields(), body = Fields()
  for setting in GoodField.all {
    name = "{setting.name}"
    value = "{setting.value}"
    match slips.get(setting) {
      none => body.push((name, value))
      some(:left_out) => {}
      some(:in_address) => address.push((name, value))
      some(:also_in_address) => {
        body.push((name, value))
        address.push((name, "1"))
      }
      some(:also_blank) => body.extend([(name, ""), (name, value)])
      some(:lost_letter(at)) => {
        body.push(("{name[..at % name.size]}{name[at % name.size + 1..]}", value))
      }
      some(:extra_letter(at)) => {
        body.push(("{name[..at % name.size + 1]}{name[at % name.size..]}", value))
      }
      some(:capitals) => body.push((name.upper_ascii(), value))
    }
  }

  (address, body)
}

fn joined(fields: Fields) -> Text { fields.map(((name, value)) => "{name}={value}").join("&") }

type FewSlips = List<(GoodField, Slip)> where it.size <= 2

test "whatever the slips, a run is saved with every setting that was sent, or isn't saved" (
  slips: FewSlips,
  is_multipart: Bool,
) {
  (address, body) = fields_with(Map.of_pairs(slips))
  with_server(() => {
    trace = saved(trace_a)
    path = "{trace}/runs?{joined(address)}"
    reply = if is_multipart {
      post_form(path, body.map(((name, value)) => multipart.Part.field(name, value)))
    } else {
      anonymous().post(path, joined(body), :form)
    }

    if reply.status() == 303 {
      shown = form_on(reply.header("location"), "{trace}/runs") else panic("no form")
      for (name, value) in address + body { expect shown.split('&').has("{name}={value}") }
    } else {
      expect reply.status() == 400 and not slips.is_empty()
      expect get(trace).contains("hasn't been run yet")
    }
  })
}

test "a run's settings have to be a form's text" {
  with_server(() => {
    trace = saved(trace_a)
    expect anonymous().post("{trace}/runs", "\{}", :json).status() == 415
    for (name, status) in [("committed_start", 415), ("trace", 400)] {
      fields = url.parse_query(usual)
      var parts = fields.map(field => multipart.Part.field(field.name, field.value))
      parts.push(:file(name, "zero.txt", "text/plain", "0"))
      expect post_form("{trace}/runs", parts).status() == status
    }

    expect anonymous().post("{trace}/runs", usual, :text).header("location") == "{trace}/runs/1"
  })
}

test "a run's mistakes are reported in order: a name, the address, a repeat and then a value" {
  with_server(() => {
    trace = saved(trace_a)
    no_burst = usual.replace("committed_burst=4000", "committed_burst=0")
    for (address, extra, message) in [
      ("?x=1", "&mode=aware&y=1", "There&#39;s no setting called “y”."),
      ("?x=1", "&mode=aware", "A run&#39;s address can&#39;t have “x”."),
      ("", "&mode=aware", "“mode” was sent more than once."),
      ("", "", "The committed burst must be"),
    ] {
      refused = anonymous().post("{trace}/runs{address}", "{no_burst}{extra}", :form)
      expect refused.status() == 400 and problem_in(refused).starts_with(message)
    }
  })
}

test "an empty field is skipped, and a start with no value is full" {
  with_server(() => {
    trace = saved(trace_a)
    run = anonymous().post("{trace}/runs?&", "{usual}&&committed_start", :form).header("location")
    expect run == "{trace}/runs/1"
    expect rows_of(trace)[1..]
      == ["Run 1 color-blind 4,000,000 4,000 8,000,000 3,500 full full 7 0 0"]
  })
}

test "a setting that's sent as a file is refused first, and another file after the text fields" {
  with_server(() => {
    runs = "{saved(trace_a)}/runs?x=1"
    file = multipart.Part.file("trace", "zero.txt", "text/plain", "0")
    as_file =
      post_form(runs, [:field("y", "1"), file, :file("mode", "a.txt", "text/plain", "blind")])
    expect as_file.status() == 415
    expect problem_in(as_file) == "a setting can&#39;t be sent as a file"
    expect problem_in(post_form(runs, [file, :field("y", "1")])).contains("“y”")
    expect problem_in(post_form(runs, [file, :field("mode", "aware")])).contains("“trace”")
  })
}

// Sends the parts with a byte that isn't UTF-8 in place of each ~.
fn post_with_bad_bytes(path: Str, parts: [multipart.Part]) -> Reply {
  form = multipart.encode(parts)
  anonymous()
    .with_header("content-type", form.content_type)
    .call_with_bytes("POST", path, form.body.replace("~", [0xff]))
}

test "a value that isn't UTF-8 is a mistake like any other in a multipart form" {
  with_server(() => {
    refused = post_with_bad_bytes("{saved(trace_a)}/runs", [:field("committed_rate", "~")])
    expect refused.status() == 400 and problem_in(refused).starts_with("The committed rate must")
  })
}

test "beside a file, a value that isn't UTF-8 is refused first, and with no form" {
  with_server(() => {
    runs = "{saved(trace_a)}/runs"
    refused =
      post_with_bad_bytes(runs, [:file("mode", "a.txt", "", "blind"), :field("peak_rate", "~")])
    expect refused.status() == 400 and problem_in(refused).contains("UTF-8")
    expect form_in(refused.body, runs) is none
  })
}
