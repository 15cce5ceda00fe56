// Parses the values that were typed for a run's or a search's settings.
import url { Param }
import ./bucket { BitsPerSecond, BurstBytes, StartBytes }
import ./marker { Mode, Settings }
import ./setting { Search, Setting }
import ./sizing { Given, Question }

// Something that the engineer can put right, so the message is shown above their form.
pub data Mistake { message: Text }

pub fn settings_in(fields: [Param]) -> Settings {
  committed_rate = parse_rate(fields, :committed_rate)
  committed_burst = parse_burst(fields, :committed_burst)
  peak_rate = parse_rate(fields, :peak_rate)
  peak_burst = parse_burst(fields, :peak_burst)
  mode = parse_mode(fields)
  check_order(committed_rate, peak_rate)
  committed_start = parse_start(fields, :committed_start, committed_burst)
  peak_start = parse_start(fields, :peak_start, peak_burst)
  Settings {
    committed_rate,
    committed_burst,
    peak_rate,
    peak_burst,
    mode,
    committed_start,
    peak_start,
  }
}

pub fn question_in(fields: [Param], search: Search) -> Question {
  committed = parse_given(fields, search.committed)
  peak = parse_given(fields, search.peak)
  mode = parse_mode(fields)
  if committed is :rate(committed_rate) and peak is :rate(peak_rate) {
    check_order(committed_rate, peak_rate)
  }

  Question { committed, peak, mode }
}

fn check_order(committed_rate: BitsPerSecond, peak_rate: BitsPerSecond) {
  claim succeeds == (committed_rate <= peak_rate)

  if peak_rate < committed_rate {
    fail Mistake { message: "The peak rate can't be below the committed rate." }
  }
}

fn parse_mode(fields: [Param]) -> Mode {
  Mode.from_name(Setting.mode.text_in(fields))
    else fail Mistake { message: "Choose color-blind or color-aware mode." }
}

fn parse_given(fields: [Param], setting: Setting) -> Given {
  if setting.kind == :rate {
    :rate(parse_rate(fields, setting))
  } else {
    :burst(parse_burst(fields, setting))
  }
}

fn parse_rate(fields: [Param], setting: Setting) -> BitsPerSecond {
  if setting.text_in(fields).trim().to_int() is some(number) and number >= 0 { return number }
  fail Mistake {
    message: "The {setting.noun} must be a whole number of bits per second, from 0 to {Int.max_value()}.",
  }
}

fn parse_burst(fields: [Param], setting: Setting) -> BurstBytes {
  if setting.text_in(fields).trim().to_int() is some(number) and number >= 1 { return number }
  fail Mistake {
    message: "The {setting.noun} must be a whole number of bytes, from 1 to {Int.max_value()}.",
  }
}

// A bucket can't hold more than its burst, so it can't start with more.
fn parse_start(fields: [Param], setting: Setting, burst: BurstBytes) -> StartBytes? {
  claim if succeeds { (result else burst) <= burst }

  text = setting.text_in(fields)
  if text.trim().is_empty() { return none }
  if text.trim().to_int() is some(number) and 0 <= number <= burst { return number }
  fail Mistake {
    message: "The {setting.noun} must be a whole number of bytes, from 0 to its burst of {burst}, or blank for a full bucket.",
  }
}
