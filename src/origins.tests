import ./effective { Assignment }
import ./helpers { settings_of }
import ./problem { Place, Problem }

test "each value is under the line of its last assignment" {
  settings = settings_of([("port", "80"), ("host", "a"), ("port", "80")])
  expect render(settings) == "# f:2\nhost = a\n# f:3\nport = 80\n"
}

expect render(settings_of([])) == ""

test "a file's name is written as in a report, and can't add a line" (name: Text) {
  place = Place { file: "/{name}{each("", "\nport = 1\n#", "\r", "\u{2028}")}", line: 7 }
  settings = effective.combine([Assignment { name: "host", value: "a", place }])
  reported = Problem { place, message: "why" }.line().trim_suffix(": why")
  expect render(settings).split_in(ascii_set("\r\n")).list() == ["# {reported}", "host = a", ""]
}
