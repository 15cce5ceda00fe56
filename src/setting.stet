// A run's seven settings: what each is called, how its value is written, and which a search is
// given.
import url { Param }
import ./marker { Settings }

pub type Kind = mode | rate | burst | start

// A case's name is that of its field in a form or an address. Tables list them in this order.
pub table Setting | kind: Kind | noun: Str         | label: Str {
  mode            | :mode      | "mode"            | "Mode"
  committed_rate  | :rate      | "committed rate"  | "Committed rate (bit/s)"
  committed_burst | :burst     | "committed burst" | "Committed burst (bytes)"
  peak_rate       | :rate      | "peak rate"       | "Peak rate (bit/s)"
  peak_burst      | :burst     | "peak burst"      | "Peak burst (bytes)"
  committed_start | :start     | "committed start" | "Committed start (bytes)"
  peak_start      | :start     | "peak start"      | "Peak start (bytes)"
}

// A search is named for what it finds. It's given the mode, and this setting for each bucket.
pub table Search | committed: Setting | peak: Setting {
  bursts         | :committed_rate    | :peak_rate
  rates          | :committed_burst   | :peak_burst
}

// The text of this setting's first field, or "" if it has none.
pub fn Setting.text_in(self, fields: [Param]) -> Text {
  fields.first_where(field => field.name == @name)?.value else ""
}

// The fields of a form that's filled in with these settings.
pub fn fields_for(settings: Settings) -> List<Param> {
  Setting.all.map(setting => Param { name: setting.name, value: setting.typed(settings) })
}

// The value as it's typed in a form.
fn Setting.typed(self, settings: Settings) -> Text {
  if self == :mode { return settings.mode.name }
  @number_in(settings).map(number => "{number}") else ""
}

// The value as a table shows it.
pub fn Setting.shown(self, settings: Settings) -> Text {
  if self == :mode { return settings.mode.title }
  @number_in(settings)?.with_commas() else "full"
}

// Returns none for the mode, and for a start that wasn't given.
fn Setting.number_in(self, settings: Settings) -> Int? {
  match self {
    :mode => none
    :committed_rate => settings.committed_rate
    :committed_burst => settings.committed_burst
    :peak_rate => settings.peak_rate
    :peak_burst => settings.peak_burst
    :committed_start => settings.committed_start
    :peak_start => settings.peak_start
  }
}
