test "settings read back from their form" (settings: Settings) {
  expect filled_with(settings).settings() == settings
}

fn mistake_in(form: SettingsForm) -> Text {
  _ = form.settings() catch mistake { return mistake.message }
  ""
}

test "a number that's missing, fractional or out of range is named" {
  bad = each("", "-1", "1.5", "10M", "9223372036854775808")
  form = suggested()
  expect mistake_in(SettingsForm { ..form, committed_rate: bad }).starts_with("The committed rate")
  expect mistake_in(SettingsForm { ..form, committed_burst: bad })
    .starts_with("The committed burst")
  expect mistake_in(SettingsForm { ..form, peak_rate: bad }).starts_with("The peak rate must")
  expect mistake_in(SettingsForm { ..form, peak_burst: bad }).starts_with("The peak burst")
}

expect mistake_in(SettingsForm { ..suggested(), committed_rate: "0" }) == ""
expect mistake_in(SettingsForm { ..suggested(), committed_burst: "0" }) != ""
expect mistake_in(SettingsForm { ..suggested(), mode: "" }) != ""
expect mistake_in(SettingsForm { ..suggested(), peak_rate: "10000000" }) == ""

expect mistake_in(SettingsForm { ..suggested(), peak_rate: "9999999" })
  == "The peak rate can't be below the committed rate."
