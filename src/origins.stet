// The comments of --origins, which say where each value came from.
import system
import ./effective { Settings }

const earlier_run_comment = "# from an earlier run"

// The lines of `effective.render`, each under a comment.
pub fn render(settings: Settings) -> Text {
  // Each value has a whole line, just under the comment for its own name, and there's nothing else.
  claim result.bytes.parts('\n')
    == lines_of(settings, effective.names_in_order(settings.values)) + [[]]

  names = effective.names_in_order(settings.values)
  var text = ""
  for at, name in names {
    invariant text.is_empty() or text.bytes.last() == '\n'
    invariant text.bytes.parts('\n') == lines_of(settings, names[..at]) + [[]]

    above = comment(settings, name)
    proof effective.add_line(text.bytes, above.bytes)
    text.add("{above}\n")
    proof effective.add_line(text.bytes, effective.line_of(name, settings.values.get(name)))
    text.add("{name} = {settings.values[name]}\n")
  }

  text
}

spec fn lines_of(settings: Settings, names: [Text]) -> [[u8]] {
  names.flat_map(name => {
    [comment(settings, name).bytes, effective.line_of(name, settings.values.get(name))]
  })
}

// A file's name is escaped as in a report, or a line break in it could add a setting.
fn comment(settings: Settings, name: Str) -> Text {
  proved require settings.values.has(name)
  claim result.starts_with("#") and not result.has('\n')
  claim if settings.is_from_earlier_run { result == "# from an earlier run" }
  claim if not settings.is_from_earlier_run and settings.places.get(name) is some(place) {
    result == "# {system.unquoted_line("{place.file}:{place.line}")}"
  }

  if settings.is_from_earlier_run { return earlier_run_comment }
  "# {system.unquoted_line("{settings.places[name]}")}"
}

// Whether --origins could have written this line, which includes its line break.
pub fn is_comment(line: [u8]) -> Bool {
  text = line.strip_suffix("\n")?.utf8() else return false
  if text == earlier_run_comment { return true }

  (file, some(number)) = text.cut_last(':') else return false
  file.starts_with("# /") and number.parse_digits(10) is not none and not number.starts_with("0")
}
