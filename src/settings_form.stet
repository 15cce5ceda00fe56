// The form in which an engineer chooses a run's settings.
import markup
import server/http
import ./bucket { BitsPerSecond, BurstBytes }
import ./marker { Mode, Settings }

// The fields are text, so that a form with a mistake can be sent back as it was filled in.
pub data SettingsForm is http.Form {
  committed_rate: Text = "",
  committed_burst: Text = "",
  peak_rate: Text = "",
  peak_burst: Text = "",
  mode: Text = "",
}

pub data Mistake { message: Text }

pub fn suggested() -> SettingsForm {
  filled_with(Settings {
    committed_rate: 10_000_000,
    committed_burst: 15_000,
    peak_rate: 20_000_000,
    peak_burst: 30_000,
    mode: :blind,
  })
}

pub fn filled_with(settings: Settings) -> SettingsForm {
  SettingsForm {
    committed_rate: "{settings.committed_rate}",
    committed_burst: "{settings.committed_burst}",
    peak_rate: "{settings.peak_rate}",
    peak_burst: "{settings.peak_burst}",
    mode: settings.mode.name,
  }
}

pub fn SettingsForm.settings(self) -> Settings {
  committed_rate = parse_rate("committed", @committed_rate)
  committed_burst = parse_burst("committed", @committed_burst)
  peak_rate = parse_rate("peak", @peak_rate)
  peak_burst = parse_burst("peak", @peak_burst)
  mode = Mode.from_name(@mode)
    else fail Mistake { message: "Choose color-blind or color-aware mode." }
  if peak_rate < committed_rate {
    fail Mistake { message: "The peak rate can't be below the committed rate." }
  }

  Settings { committed_rate, committed_burst, peak_rate, peak_burst, mode }
}

fn parse_rate(bucket: Str, text: Str) -> BitsPerSecond {
  if text.trim().to_int() is some(number) and number >= 0 { return number }
  fail Mistake {
    message: "The {bucket} rate must be a whole number of bits per second, from 0 to {Int.max_value()}.",
  }
}

fn parse_burst(bucket: Str, text: Str) -> BurstBytes {
  if text.trim().to_int() is some(number) and number >= 1 { return number }
  fail Mistake {
    message: "The {bucket} burst must be a whole number of bytes, from 1 to {Int.max_value()}.",
  }
}

pub fn SettingsForm.html(self, trace_id: Str) -> Html {
  var modes = List<Html>()
  for mode in Mode.all {
    modes.push("<option value='{mode.name}' selected={@mode == mode.name}>{mode.title}</option>")
  }

  """
    <form class="panel" method="post" action="/traces/{trace_id}/runs">
    <label>Committed rate (bit/s)
    <input type="number" name="committed_rate" min="0" value="{@committed_rate}" required></label>
    <label>Committed burst (bytes)
    <input type="number" name="committed_burst" min="1" value="{@committed_burst}" required></label>
    <label>Peak rate (bit/s)
    <input type="number" name="peak_rate" min="0" value="{@peak_rate}" required></label>
    <label>Peak burst (bytes)
    <input type="number" name="peak_burst" min="1" value="{@peak_burst}" required></label>
    <label>Mode <select name="mode">{modes}</select></label>
    <button>Run</button>
    </form>
    """
}
