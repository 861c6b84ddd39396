// The comments of --origins, which say where each value came from.
import system
import ./effective { Assignment, Settings, Values }
import ./problem { Place }

const earlier_run_comment = "# from an earlier run"

// The lines of `effective.render`, each under a comment.
pub fn render(settings: Settings) -> Text {
  var text = ""
  for name in effective.names_in_order(settings.values) {
    text.add("{comment(settings, name)}\n{name} = {settings.values[name]}\n")
  }

  text
}

// A file's name is escaped as in a report, or a line break in it could add a setting.
fn comment(settings: Settings, name: Str) -> Text {
  if settings.is_from_earlier_run { return earlier_run_comment }
  "# {system.unquoted_line("{settings.places[name]}")}"
}

// Whether --origins could have written this line, which includes its line break.
pub fn is_comment(line: [u8]) -> Bool {
  text = line.strip_suffix("\n")?.utf8() else return false
  if text == earlier_run_comment { return true }

  (file, some(number)) = text.cut_last(':') else return false
  file.starts_with("# /") and number.parse_digits(10) is not none and not number.starts_with("0")
}

// Values that an earlier run kept, which no longer have a line in the operator's files. Each is
// placed at the line that it has when it's published as `file`. Returns none if one isn't a line.
pub fn from_earlier_run(values: Values, file: Str, has_origins: Bool) -> Settings? {
  var assignments = List<Assignment>()
  for at, name in effective.names_in_order(values) {
    value = values[name]
    if name.has('\n') or value.has('\n') { return none }
    line = if has_origins { 2 * (at + 1) } else { at + 1 }
    assignments.push(Assignment { name, value, place: Place { file, line } })
  }

  effective.combine(assignments, is_from_earlier_run: true)
}
