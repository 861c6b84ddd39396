// What's wrong with the settings, and where.
import system

// A line of a settings file.
pub data Place { file: Text, line: Int }

pub Place is Shown {
  fn text(self) -> Text { "{@file}:{@line}" }
}

// `place` is none if no one line is to blame.
pub data Problem { place: Place?, message: Text }

// One line in the style of a compiler's errors, so that an editor can jump to it.
pub fn Problem.line(self) -> Text {
  line = if @place is some(place) { "{place}: {@message}" } else { @message }
  "{system.unquoted_line(line)}"
}
