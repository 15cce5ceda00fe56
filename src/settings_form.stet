// The forms in which an engineer chooses a run's settings, or gives some and searches for the rest.
import markup
import url { Param }
import ./bucket { BitsPerSecond, BurstBytes, StartBytes }
import ./marker { Mode, Settings }
import ./sizing { Question }

// The fields are text, so that a form with a mistake can be sent back as it was filled in.
pub data SettingsForm {
  committed_rate: Text = "",
  committed_burst: Text = "",
  peak_rate: Text = "",
  peak_burst: Text = "",
  mode: Text = "",
  committed_start: Text = "",
  peak_start: Text = "",
}

// What a search finds. Its form has the other settings.
pub type Search = bursts | rates

pub data Mistake { message: Text }

pub fn suggested() -> SettingsForm {
  filled_with(Settings {
    committed_rate: 10_000_000,
    committed_burst: 15_000,
    peak_rate: 20_000_000,
    peak_burst: 30_000,
    mode: :blind,
  })
}

pub fn filled_with(settings: Settings) -> SettingsForm {
  SettingsForm {
    committed_rate: "{settings.committed_rate}",
    committed_burst: "{settings.committed_burst}",
    peak_rate: "{settings.peak_rate}",
    peak_burst: "{settings.peak_burst}",
    mode: settings.mode.name,
    committed_start: settings.committed_start.map(bytes => "{bytes}") else "",
    peak_start: settings.peak_start.map(bytes => "{bytes}") else "",
  }
}

// A form that holds the first value that was sent for each setting.
pub fn filled_from(sent: [Param]) -> SettingsForm {
  SettingsForm {
    committed_rate: first_value(sent, "committed_rate"),
    committed_burst: first_value(sent, "committed_burst"),
    peak_rate: first_value(sent, "peak_rate"),
    peak_burst: first_value(sent, "peak_burst"),
    mode: first_value(sent, "mode"),
    committed_start: first_value(sent, "committed_start"),
    peak_start: first_value(sent, "peak_start"),
  }
}

fn first_value(sent: [Param], name: Str) -> Text {
  sent.first_where(field => field.name == name)?.value else ""
}

pub fn is_setting(name: Str) -> Bool {
  is_start(name)
    or name is "committed_rate" | "committed_burst" | "peak_rate" | "peak_burst" | "mode"
}

fn is_start(name: Str) -> Bool { name is "committed_start" | "peak_start" }

// Whether the field is a setting, and has the value that `settings` has for it.
spec fn is_kept_in(settings: Settings, field: Param) -> Bool {
  number = field.value.trim().to_int()
  is_number_or_blank = number is not none or field.value.trim().is_empty()
  match field.name {
    "committed_rate" => number == settings.committed_rate
    "committed_burst" => number == settings.committed_burst
    "peak_rate" => number == settings.peak_rate
    "peak_burst" => number == settings.peak_burst
    "mode" => field.value == settings.mode.name
    "committed_start" => is_number_or_blank and number == settings.committed_start
    "peak_start" => is_number_or_blank and number == settings.peak_start
    else => false
  }
}

pub fn read_run(address: [Param], body: [Param]) -> Settings {
  claim if succeeds {
    address.is_empty() and every field in body { is_kept_in(result, field) }
  }

  check_names(body)
  if address.first() is some(field) {
    fail Mistake {
      message: "A run's address can't have “{field.name}”. Send its settings in the form.",
    }
  }

  for at, field in body {
    invariant every done in body[..at] { done.value == first_value(body, done.name) }

    check_sent_once(body, field.name)
  }

  filled_from(body).settings()
}

// Whether the answer to `question` holds for this field, or finds a value in its place.
spec fn is_answered_by(question: Question, field: Param) -> Bool {
  number = field.value.trim().to_int()
  match field.name {
    "committed_rate" => question.committed is not :rate(rate) or number == rate
    "committed_burst" => question.committed is not :burst(burst) or number == burst
    "peak_rate" => question.peak is not :rate(rate) or number == rate
    "peak_burst" => question.peak is not :burst(burst) or number == burst
    "mode" => field.value == question.mode.name
    "committed_start" | "peak_start" => field.value.trim().is_empty()
    else => false
  }
}

pub fn read_search(sent: [Param], search: Search) -> Question {
  claim if succeeds {
    every field in sent { is_answered_by(result, field) }
  }

  claim if succeeds {
    [result.committed, result.peak].all(given => (given is :rate(..)) == (search == :bursts))
  }

  check_names(sent)
  if sent.any(field => is_start(field.name) and not field.value.trim().is_empty()) {
    fail Mistake { message: "Searches start with full buckets, so leave both starts blank." }
  }

  (committed, peak) = match search {
    :bursts => ("committed_rate", "peak_rate")
    :rates => ("committed_burst", "peak_burst")
  }

  check_sent_once(sent, committed)
  check_sent_once(sent, peak)
  check_sent_once(sent, "mode")
  filled_from(sent).question(search)
}

fn check_names(sent: [Param]) {
  if sent.first_where(field => not is_setting(field.name)) is some(field) {
    fail Mistake { message: "There's no setting called “{field.name}”." }
  }
}

fn check_sent_once(sent: [Param], name: Str) {
  claim if succeeds {
    every field in sent {
      if field.name == name { field.value == first_value(sent, name) }
    }
  }

  if sent.count(field => field.name == name) > 1 {
    fail Mistake { message: "“{name}” was sent more than once." }
  }
}

fn SettingsForm.settings(self) -> Settings {
  committed_rate = parse_rate("committed", @committed_rate)
  committed_burst = parse_burst("committed", @committed_burst)
  peak_rate = parse_rate("peak", @peak_rate)
  peak_burst = parse_burst("peak", @peak_burst)
  mode = parse_mode(@mode)
  check_order(committed_rate, peak_rate)
  committed_start = parse_start("committed", @committed_start, committed_burst)
  peak_start = parse_start("peak", @peak_start, peak_burst)
  Settings {
    committed_rate,
    committed_burst,
    peak_rate,
    peak_burst,
    mode,
    committed_start,
    peak_start,
  }
}

fn SettingsForm.question(self, search: Search) -> Question {
  match search {
    :bursts => {
      committed_rate = parse_rate("committed", @committed_rate)
      peak_rate = parse_rate("peak", @peak_rate)
      mode = parse_mode(@mode)
      check_order(committed_rate, peak_rate)
      Question { committed: :rate(committed_rate), peak: :rate(peak_rate), mode }
    }
    :rates => Question {
      committed: :burst(parse_burst("committed", @committed_burst)),
      peak: :burst(parse_burst("peak", @peak_burst)),
      mode: parse_mode(@mode),
    }
  }
}

fn check_order(committed_rate: BitsPerSecond, peak_rate: BitsPerSecond) {
  claim succeeds == (committed_rate <= peak_rate)

  if peak_rate < committed_rate {
    fail Mistake { message: "The peak rate can't be below the committed rate." }
  }
}

fn parse_mode(text: Str) -> Mode {
  Mode.from_name(text) else fail Mistake { message: "Choose color-blind or color-aware mode." }
}

fn parse_rate(bucket: Str, text: Str) -> BitsPerSecond {
  if text.trim().to_int() is some(number) and number >= 0 { return number }
  fail Mistake {
    message: "The {bucket} rate must be a whole number of bits per second, from 0 to {Int.max_value()}.",
  }
}

fn parse_burst(bucket: Str, text: Str) -> BurstBytes {
  if text.trim().to_int() is some(number) and number >= 1 { return number }
  fail Mistake {
    message: "The {bucket} burst must be a whole number of bytes, from 1 to {Int.max_value()}.",
  }
}

// A bucket can't hold more than its burst, so it can't start with more.
fn parse_start(bucket: Str, text: Str, burst: BurstBytes) -> StartBytes? {
  claim if succeeds { (result else burst) <= burst }

  if text.trim().is_empty() { return none }
  if text.trim().to_int() is some(number) and 0 <= number <= burst { return number }
  fail Mistake {
    message: "The {bucket} start must be a whole number of bytes, from 0 to its burst of {burst}, or blank for a full bucket.",
  }
}

pub fn SettingsForm.html(self, trace_id: Str) -> Html {
  """
    <form class="panel" method="post" action="/traces/{trace_id}/runs">
    {rate_field("Committed", @committed_rate)}
    {burst_field("Committed", @committed_burst)}
    {rate_field("Peak", @peak_rate)}
    {burst_field("Peak", @peak_burst)}
    {start_field("Committed", @committed_start)}
    {start_field("Peak", @peak_start)}
    {mode_field(@mode)}
    <button>Run</button>
    </form>
    """
}

pub fn SettingsForm.search_html(self, trace_id: Str, search: Search) -> Html {
  given: List<Html> = match search {
    :bursts => [rate_field("Committed", @committed_rate), rate_field("Peak", @peak_rate)]
    :rates => [burst_field("Committed", @committed_burst), burst_field("Peak", @peak_burst)]
  }

  """
    <form class="panel" action="/traces/{trace_id}/smallest-{search.name}">
    {given}
    {mode_field(@mode)}
    <button>Find the smallest {search.name}</button>
    </form>
    """
}

fn rate_field(bucket: Str, value: Str) -> Html {
  """
    <label>{bucket} rate (bit/s)
    <input type="number" name="{bucket.lower_ascii()}_rate" min="0" value="{value}" required></label>
    """
}

fn burst_field(bucket: Str, value: Str) -> Html {
  """
    <label>{bucket} burst (bytes)
    <input type="number" name="{bucket.lower_ascii()}_burst" min="1" value="{value}" required></label>
    """
}

// It's a text field, since a browser empties a number field whose value isn't a number. A mistake
// would then come back as a blank, which means full.
fn start_field(bucket: Str, value: Str) -> Html {
  """
    <label>{bucket} start (bytes)
    <input type="text" name="{bucket.lower_ascii()}_start" inputmode="numeric" value="{value}" placeholder="full"></label>
    """
}

fn mode_field(chosen: Str) -> Html {
  var modes = List<Html>()
  for mode in Mode.all {
    modes.push("<option value='{mode.name}' selected={chosen == mode.name}>{mode.title}</option>")
  }

  """
    <label>Mode <select name="mode">{modes}</select></label>
    """
}
