test "settings read back from their form" (settings: Settings) {
  expect filled_with(settings).settings() == settings
}

fn mistake_in(form: SettingsForm) -> Text {
  _ = form.settings() catch mistake { return mistake.message }
  ""
}

test "a number that's missing, fractional or out of range is named" {
  bad = each("", "-1", "1.5", "10M", "9223372036854775808")
  form = suggested()
  expect mistake_in(SettingsForm { ..form, committed_rate: bad }).starts_with("The committed rate")
  expect mistake_in(SettingsForm { ..form, committed_burst: bad })
    .starts_with("The committed burst")
  expect mistake_in(SettingsForm { ..form, peak_rate: bad }).starts_with("The peak rate must")
  expect mistake_in(SettingsForm { ..form, peak_burst: bad }).starts_with("The peak burst")
}

expect mistake_in(SettingsForm { ..suggested(), committed_rate: "0" }) == ""
expect mistake_in(SettingsForm { ..suggested(), committed_burst: "0" }) != ""
expect mistake_in(SettingsForm { ..suggested(), mode: "" }) != ""
expect mistake_in(SettingsForm { ..suggested(), peak_rate: "10000000" }) == ""

expect mistake_in(SettingsForm { ..suggested(), peak_rate: "9999999" })
  == "The peak rate can't be below the committed rate."

test "a start is blank, or from 0 to its own bucket's burst" {
  (text, start) = each(("", none), (" ", none), ("0", some(0)), (" 15000 ", some(15_000)))
  settings = SettingsForm { ..suggested(), committed_start: text, peak_start: "30000" }.settings()
  expect settings.committed_start == start and settings.peak_start == 30_000
  expect SettingsForm { ..suggested(), peak_start: text }.settings().peak_start == start
}

test "any other start is named" {
  bad = each("-1", "1.5", "half", "full", "1,000", "1e3", "30001", "9223372036854775808")
  form = suggested()
  expect mistake_in(SettingsForm { ..form, committed_start: bad })
    .starts_with("The committed start")
  expect mistake_in(SettingsForm { ..form, peak_start: bad }).starts_with("The peak start")
}

expect mistake_in(SettingsForm { ..suggested(), committed_start: "15001" })
  == "The committed start must be a whole number of bytes, from 0 to its burst of 15000, or blank for a full bucket."

test "a search reads its own settings, and ignores the others" (settings: Settings) {
  Settings { committed_rate, committed_burst, peak_rate, peak_burst, mode, .. } = settings
  form = filled_with(settings)
  expect SettingsForm { ..form, committed_burst: "", peak_burst: "0" }.question(:bursts)
    == Question { committed: :rate(committed_rate), peak: :rate(peak_rate), mode }
  expect SettingsForm { ..form, committed_rate: "9", peak_rate: "8" }.question(:rates)
    == Question { committed: :burst(committed_burst), peak: :burst(peak_burst), mode }
}

fn mistake_in_search(form: SettingsForm, search: Search) -> Text {
  _ = form.question(search) catch mistake { return mistake.message }
  ""
}

test "a search is refused just when a run is, and with the same message" {
  numbers = ["", "-1", "0", "1", "1.5", " 2 ", "9223372036854775807", "9223372036854775808"]
  mode = each("", "blind", "aware", "Blind")
  for committed in numbers {
    for peak in numbers {
      rates = SettingsForm { ..suggested(), committed_rate: committed, peak_rate: peak, mode }
      expect mistake_in_search(rates, :bursts) == mistake_in(rates)
      bursts = SettingsForm { ..suggested(), committed_burst: committed, peak_burst: peak, mode }
      expect mistake_in_search(bursts, :rates) == mistake_in(bursts)
    }
  }
}
