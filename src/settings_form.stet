// The forms in which an engineer chooses a run's settings, or gives some and searches for the rest.
import markup
import url { Param }
import ./marker { Mode, Settings }
import ./setting { Search, Setting, fields_for }

pub fn suggested() -> List<Param> {
  fields_for(Settings {
    committed_rate: 10_000_000,
    committed_burst: 15_000,
    peak_rate: 20_000_000,
    peak_burst: 30_000,
    mode: :blind,
  })
}

// `fields` is text, so that a form with a mistake can be sent back as it was filled in.
pub fn for_run(trace_id: Str, fields: [Param]) -> Html {
  var numbers = List<Html>()
  for setting in Setting.all {
    if setting != :mode { numbers.push("{input(setting, fields)}\n") }
  }

  """
    <form class="panel" method="post" action="/traces/{trace_id}/runs">
    {numbers}{input(:mode, fields)}
    <button>Run</button>
    </form>
    """
}

pub fn for_search(trace_id: Str, search: Search, fields: [Param]) -> Html {
  """
    <form class="panel" action="/traces/{trace_id}/smallest-{search.name}">
    {input(search.committed, fields)}{input(search.peak, fields)}
    {input(:mode, fields)}
    <button>Find the smallest {search.name}</button>
    </form>
    """
}

fn input(setting: Setting, fields: [Param]) -> Html {
  text = setting.text_in(fields)
  match setting.kind {
    :mode => mode_input(setting, text)
    :rate => number_input(setting, text, least: 0)
    :burst => number_input(setting, text, least: 1)
    :start => start_input(setting, text)
  }
}

fn number_input(setting: Setting, text: Str, least: Int) -> Html {
  """
    <label>{setting.label}
    <input type="number" name="{setting.name}" min="{least}" value="{text}" required></label>
    """
}

// It's a text field, since a browser empties a number field whose value isn't a number. A mistake
// would then come back as a blank, which means full.
fn start_input(setting: Setting, text: Str) -> Html {
  """
    <label>{setting.label}
    <input type="text" name="{setting.name}" inputmode="numeric" value="{text}" placeholder="full"></label>
    """
}

fn mode_input(setting: Setting, chosen: Str) -> Html {
  var modes = List<Html>()
  for mode in Mode.all {
    modes.push("<option value='{mode.name}' selected={chosen == mode.name}>{mode.title}</option>")
  }

  """
    <label>{setting.label} <select name="{setting.name}">{modes}</select></label>
    """
}
