// The comments of --origins, which say where each value came from.
import system
import ./effective { Settings }

// The lines of `effective.render`, each under a comment.
pub fn render(settings: Settings) -> Text {
  var text = ""
  for name in effective.names_in_order(settings.values) {
    text.add("{comment(settings, name)}\n{name} = {settings.values[name]}\n")
  }

  text
}

// A file's name is escaped as in a report, or a line break in it could add a setting.
fn comment(settings: Settings, name: Str) -> Text {
  "# {system.unquoted_line("{settings.places[name]}")}"
}
