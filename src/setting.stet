// A run's seven settings: what each is called, and how its value is written.
import ./marker { Settings }

pub type Kind = mode | rate | burst | start

// A case's name is that of its field in a form or an address. Pages list them in this order.
pub table Setting | kind: Kind | label: Str {
  mode            | :mode      | "Mode"
  committed_rate  | :rate      | "Committed rate (bit/s)"
  committed_burst | :burst     | "Committed burst (bytes)"
  peak_rate       | :rate      | "Peak rate (bit/s)"
  peak_burst      | :burst     | "Peak burst (bytes)"
  committed_start | :start     | "Committed start (bytes)"
  peak_start      | :start     | "Peak start (bytes)"
}

// The value as a table shows it.
pub fn Setting.shown(self, settings: Settings) -> Text {
  if self == :mode { return settings.mode.title }
  @number_in(settings)?.with_commas() else "full"
}

// Returns none for the mode, and for a start that wasn't given.
fn Setting.number_in(self, settings: Settings) -> Int? {
  match self {
    :mode => none
    :committed_rate => settings.committed_rate
    :committed_burst => settings.committed_burst
    :peak_rate => settings.peak_rate
    :peak_burst => settings.peak_burst
    :committed_start => settings.committed_start
    :peak_start => settings.peak_start
  }
}
