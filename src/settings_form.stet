// The forms in which an engineer chooses a run's settings, or gives some and searches for the rest.
import markup
import url { Param }
import ./bucket { BitsPerSecond, BurstBytes, StartBytes }
import ./marker { Mode, Settings }
import ./setting { Search, Setting, fields_for }
import ./sizing { Given, Question }

pub data Mistake { message: Text }

pub fn suggested() -> List<Param> {
  fields_for(Settings {
    committed_rate: 10_000_000,
    committed_burst: 15_000,
    peak_rate: 20_000_000,
    peak_burst: 30_000,
    mode: :blind,
  })
}

pub fn is_setting(name: Str) -> Bool { Setting.from_name(name) is not none }

fn is_start(name: Str) -> Bool { Setting.from_name(name)?.kind == :start }

// Whether the field is a setting, and has the value that `settings` has for it.
spec fn is_kept_in(settings: Settings, field: Param) -> Bool {
  number = field.value.trim().to_int()
  is_number_or_blank = number is not none or field.value.trim().is_empty()
  match field.name {
    "committed_rate" => number == settings.committed_rate
    "committed_burst" => number == settings.committed_burst
    "peak_rate" => number == settings.peak_rate
    "peak_burst" => number == settings.peak_burst
    "mode" => field.value == settings.mode.name
    "committed_start" => is_number_or_blank and number == settings.committed_start
    "peak_start" => is_number_or_blank and number == settings.peak_start
    else => false
  }
}

pub fn read_run(address: [Param], body: [Param]) -> Settings {
  claim if succeeds {
    address.is_empty() and every field in body { is_kept_in(result, field) }
  }

  check_names(body)
  if address.first() is some(field) {
    fail Mistake {
      message: "A run's address can't have “{field.name}”. Send its settings in the form.",
    }
  }

  for field in body {
    if Setting.from_name(field.name) is some(setting) { check_sent_once(body, setting) }
  }

  settings_in(body)
}

// Whether the answer to `question` holds for this field, or finds a value in its place.
spec fn is_answered_by(question: Question, field: Param) -> Bool {
  number = field.value.trim().to_int()
  match field.name {
    "committed_rate" => question.committed is not :rate(rate) or number == rate
    "committed_burst" => question.committed is not :burst(burst) or number == burst
    "peak_rate" => question.peak is not :rate(rate) or number == rate
    "peak_burst" => question.peak is not :burst(burst) or number == burst
    "mode" => field.value == question.mode.name
    "committed_start" | "peak_start" => field.value.trim().is_empty()
    else => false
  }
}

pub fn read_search(sent: [Param], search: Search) -> Question {
  claim if succeeds {
    every field in sent { is_answered_by(result, field) }
  }

  claim if succeeds {
    [result.committed, result.peak].all(given => (given is :rate(..)) == (search == :bursts))
  }

  check_names(sent)
  if sent.any(field => is_start(field.name) and not field.value.trim().is_empty()) {
    fail Mistake { message: "Searches start with full buckets, so leave both starts blank." }
  }

  check_sent_once(sent, search.committed)
  check_sent_once(sent, search.peak)
  check_sent_once(sent, :mode)
  question_in(sent, search)
}

fn check_names(sent: [Param]) {
  if sent.first_where(field => not is_setting(field.name)) is some(field) {
    fail Mistake { message: "There's no setting called “{field.name}”." }
  }
}

fn check_sent_once(sent: [Param], setting: Setting) {
  claim if succeeds {
    every field in sent {
      if field.name == setting.name { field.value == setting.text_in(sent) }
    }
  }

  if sent.count(field => field.name == setting.name) > 1 {
    fail Mistake { message: "“{setting.name}” was sent more than once." }
  }
}

fn settings_in(fields: [Param]) -> Settings {
  committed_rate = parse_rate(fields, :committed_rate)
  committed_burst = parse_burst(fields, :committed_burst)
  peak_rate = parse_rate(fields, :peak_rate)
  peak_burst = parse_burst(fields, :peak_burst)
  mode = parse_mode(fields)
  check_order(committed_rate, peak_rate)
  committed_start = parse_start(fields, :committed_start, committed_burst)
  peak_start = parse_start(fields, :peak_start, peak_burst)
  Settings {
    committed_rate,
    committed_burst,
    peak_rate,
    peak_burst,
    mode,
    committed_start,
    peak_start,
  }
}

fn question_in(fields: [Param], search: Search) -> Question {
  committed = parse_given(fields, search.committed)
  peak = parse_given(fields, search.peak)
  mode = parse_mode(fields)
  if committed is :rate(committed_rate) and peak is :rate(peak_rate) {
    check_order(committed_rate, peak_rate)
  }

  Question { committed, peak, mode }
}

fn check_order(committed_rate: BitsPerSecond, peak_rate: BitsPerSecond) {
  claim succeeds == (committed_rate <= peak_rate)

  if peak_rate < committed_rate {
    fail Mistake { message: "The peak rate can't be below the committed rate." }
  }
}

fn parse_mode(fields: [Param]) -> Mode {
  Mode.from_name(Setting.mode.text_in(fields))
    else fail Mistake { message: "Choose color-blind or color-aware mode." }
}

fn parse_given(fields: [Param], setting: Setting) -> Given {
  if setting.kind == :rate {
    :rate(parse_rate(fields, setting))
  } else {
    :burst(parse_burst(fields, setting))
  }
}

fn parse_rate(fields: [Param], setting: Setting) -> BitsPerSecond {
  if setting.text_in(fields).trim().to_int() is some(number) and number >= 0 { return number }
  fail Mistake {
    message: "The {setting.noun} must be a whole number of bits per second, from 0 to {Int.max_value()}.",
  }
}

fn parse_burst(fields: [Param], setting: Setting) -> BurstBytes {
  if setting.text_in(fields).trim().to_int() is some(number) and number >= 1 { return number }
  fail Mistake {
    message: "The {setting.noun} must be a whole number of bytes, from 1 to {Int.max_value()}.",
  }
}

// A bucket can't hold more than its burst, so it can't start with more.
fn parse_start(fields: [Param], setting: Setting, burst: BurstBytes) -> StartBytes? {
  claim if succeeds { (result else burst) <= burst }

  text = setting.text_in(fields)
  if text.trim().is_empty() { return none }
  if text.trim().to_int() is some(number) and 0 <= number <= burst { return number }
  fail Mistake {
    message: "The {setting.noun} must be a whole number of bytes, from 0 to its burst of {burst}, or blank for a full bucket.",
  }
}

pub fn for_run(trace_id: Str, fields: [Param]) -> Html {
  var numbers = List<Html>()
  for setting in Setting.all {
    if setting != :mode { numbers.push("{input(setting, fields)}\n") }
  }

  """
    <form class="panel" method="post" action="/traces/{trace_id}/runs">
    {numbers}{input(:mode, fields)}
    <button>Run</button>
    </form>
    """
}

pub fn for_search(trace_id: Str, search: Search, fields: [Param]) -> Html {
  """
    <form class="panel" action="/traces/{trace_id}/smallest-{search.name}">
    {input(search.committed, fields)}{input(search.peak, fields)}
    {input(:mode, fields)}
    <button>Find the smallest {search.name}</button>
    </form>
    """
}

fn input(setting: Setting, fields: [Param]) -> Html {
  text = setting.text_in(fields)
  match setting.kind {
    :mode => mode_input(setting, text)
    :rate => number_input(setting, text, least: 0)
    :burst => number_input(setting, text, least: 1)
    :start => start_input(setting, text)
  }
}

fn number_input(setting: Setting, text: Str, least: Int) -> Html {
  """
    <label>{setting.label}
    <input type="number" name="{setting.name}" min="{least}" value="{text}" required></label>
    """
}

// It's a text field, since a browser empties a number field whose value isn't a number. A mistake
// would then come back as a blank, which means full.
fn start_input(setting: Setting, text: Str) -> Html {
  """
    <label>{setting.label}
    <input type="text" name="{setting.name}" inputmode="numeric" value="{text}" placeholder="full"></label>
    """
}

fn mode_input(setting: Setting, chosen: Str) -> Html {
  var modes = List<Html>()
  for mode in Mode.all {
    modes.push("<option value='{mode.name}' selected={chosen == mode.name}>{mode.title}</option>")
  }

  """
    <label>{setting.label} <select name="{setting.name}">{modes}</select></label>
    """
}
