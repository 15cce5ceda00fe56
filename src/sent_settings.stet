// Checks the fields that a run or a search was sent, so that none is dropped without a word.
// The spec functions spell the settings' names themselves, so that they check the table's too.
import error
import url { Param }
import ./marker { Settings }
import ./sent_fields { SentForm }
import ./setting { Search, Setting }
import ./setting_values { Mistake, question_in, settings_in }
import ./sizing { Question }

// Whether the field is a setting, and has the value that `settings` has for it.
spec fn is_kept_in(settings: Settings, field: Param) -> Bool {
  number = field.value.trim().to_int()
  is_number_or_blank = number is not none or field.value.trim().is_empty()
  match field.name {
    "committed_rate" => number == settings.committed_rate
    "committed_burst" => number == settings.committed_burst
    "peak_rate" => number == settings.peak_rate
    "peak_burst" => number == settings.peak_burst
    "mode" => field.value == settings.mode.name
    "committed_start" => is_number_or_blank and number == settings.committed_start
    "peak_start" => is_number_or_blank and number == settings.peak_start
    else => false
  }
}

pub fn read_run(address: [Param], body: SentForm) -> Settings {
  claim if succeeds {
    address.is_empty() and every field in body.fields { is_kept_in(result, field) }
  }

  claim if succeeds { body.file_fields.is_empty() }

  if body.file_fields.any(name => is_setting(name)) {
    fail error.new(415, "a setting can't be sent as a file")
  }

  check_names(body.fields)
  if body.file_fields.first() is some(name) { fail no_such_setting(name) }
  if address.first() is some(field) {
    fail Mistake {
      message: "A run's address can't have “{field.name}”. Send its settings in the form.",
    }
  }

  for field in body.fields {
    if Setting.from_name(field.name) is some(setting) { check_sent_once(body.fields, setting) }
  }

  settings_in(body.fields)
}

// Whether the answer to `question` holds for this field, or finds a value in its place.
spec fn is_answered_by(question: Question, field: Param) -> Bool {
  number = field.value.trim().to_int()
  match field.name {
    "committed_rate" => question.committed is not :rate(rate) or number == rate
    "committed_burst" => question.committed is not :burst(burst) or number == burst
    "peak_rate" => question.peak is not :rate(rate) or number == rate
    "peak_burst" => question.peak is not :burst(burst) or number == burst
    "mode" => field.value == question.mode.name
    "committed_start" | "peak_start" => field.value.trim().is_empty()
    else => false
  }
}

pub fn read_search(sent: [Param], search: Search) -> Question {
  claim if succeeds {
    every field in sent { is_answered_by(result, field) }
  }

  claim if succeeds {
    [result.committed, result.peak].all(given => (given is :rate(..)) == (search == :bursts))
  }

  check_names(sent)
  if sent.any(field => is_start(field.name) and not field.value.trim().is_empty()) {
    fail Mistake { message: "Searches start with full buckets, so leave both starts blank." }
  }

  check_sent_once(sent, search.committed)
  check_sent_once(sent, search.peak)
  check_sent_once(sent, :mode)
  question_in(sent, search)
}

fn check_names(sent: [Param]) {
  if sent.first_where(field => not is_setting(field.name)) is some(field) {
    fail no_such_setting(field.name)
  }
}

fn no_such_setting(name: Str) -> Mistake {
  Mistake { message: "There's no setting called “{name}”." }
}

fn check_sent_once(sent: [Param], setting: Setting) {
  claim if succeeds {
    every field in sent {
      if field.name == setting.name { field.value == setting.text_in(sent) }
    }
  }

  if sent.count(field => field.name == setting.name) > 1 {
    fail Mistake { message: "“{setting.name}” was sent more than once." }
  }
}

fn is_setting(name: Str) -> Bool { Setting.from_name(name) is not none }

fn is_start(name: Str) -> Bool { Setting.from_name(name)?.kind == :start }
