import ./setting { fields_for }
import ./settings_form { suggested }

test "settings read back from their form" (settings: Settings) {
  expect settings_in(fields_for(settings)) == settings
}

// Returns the form's fields, with other text in some of them.
fn changed(changes: [(Setting, Str)], form: [Param] = suggested()) -> List<Param> {
  form.map(field => {
    change = changes.first_where(((setting, _)) => setting.name == field.name)
    Param { name: field.name, value: change?.1 else field.value }
  })
}

fn mistake_in(form: [Param]) -> Text {
  _ = settings_in(form) catch mistake { return mistake.message }
  ""
}

test "a number that's missing, fractional or out of range is named" {
  bad = each("", "-1", "1.5", "10M", "9223372036854775808")
  expect mistake_in(changed([(:committed_rate, bad)])).starts_with("The committed rate")
  expect mistake_in(changed([(:committed_burst, bad)])).starts_with("The committed burst")
  expect mistake_in(changed([(:peak_rate, bad)])).starts_with("The peak rate must")
  expect mistake_in(changed([(:peak_burst, bad)])).starts_with("The peak burst")
}

expect mistake_in(changed([(:committed_rate, "0")])) == ""
expect mistake_in(changed([(:committed_burst, "0")])) != ""
expect mistake_in(changed([(:mode, "")])) != ""
expect mistake_in(changed([(:peak_rate, "10000000")])) == ""

expect mistake_in(changed([(:peak_rate, "9999999")]))
  == "The peak rate can't be below the committed rate."

test "a start is blank, or from 0 to its own bucket's burst" {
  (text, start) = each(("", none), (" ", none), ("0", some(0)), (" 15000 ", some(15_000)))
  settings = settings_in(changed([(:committed_start, text), (:peak_start, "30000")]))
  expect settings.committed_start == start and settings.peak_start == 30_000
  expect settings_in(changed([(:peak_start, text)])).peak_start == start
}

test "any other start is named" {
  bad = each("-1", "1.5", "half", "full", "1,000", "1e3", "30001", "9223372036854775808")
  expect mistake_in(changed([(:committed_start, bad)])).starts_with("The committed start")
  expect mistake_in(changed([(:peak_start, bad)])).starts_with("The peak start")
}

expect mistake_in(changed([(:committed_start, "15001")]))
  == "The committed start must be a whole number of bytes, from 0 to its burst of 15000, or blank for a full bucket."

test "a search reads its own settings, and ignores the others" (settings: Settings) {
  Settings { committed_rate, committed_burst, peak_rate, peak_burst, mode, .. } = settings
  form = fields_for(settings)
  expect question_in(changed([(:committed_burst, ""), (:peak_burst, "0")], form), :bursts)
    == Question { committed: :rate(committed_rate), peak: :rate(peak_rate), mode }
  expect question_in(changed([(:committed_rate, "9"), (:peak_rate, "8")], form), :rates)
    == Question { committed: :burst(committed_burst), peak: :burst(peak_burst), mode }
}

fn mistake_in_search(form: [Param], search: Search) -> Text {
  _ = question_in(form, search) catch mistake { return mistake.message }
  ""
}

test "a search is refused just when a run is, and with the same message" {
  numbers = ["", "-1", "0", "1", "1.5", " 2 ", "9223372036854775807", "9223372036854775808"]
  mode = each("", "blind", "aware", "Blind")
  for committed in numbers {
    for peak in numbers {
      rates = changed([(:committed_rate, committed), (:peak_rate, peak), (:mode, mode)])
      expect mistake_in_search(rates, :bursts) == mistake_in(rates)
      bursts = changed([(:committed_burst, committed), (:peak_burst, peak), (:mode, mode)])
      expect mistake_in_search(bursts, :rates) == mistake_in(bursts)
    }
  }
}
