// Says why settings were rejected. The checker only sees the combined file, so this traces its
// complaints back to the lines that the operator wrote.
import ./effective { Settings }
import ./output { candidate_name, report_name }
import ./problem { Place, Problem }

const logged_lines_at_each_end = 10

// The text of a report, with a line for the reason and one for each problem.
pub fn render(reason: Str, problems: [Problem]) -> Text {
  var text = "rejected: {reason}\n"
  for problem in problems { text.add("{problem.line()}\n") }
  text
}

// The report on values that are barred.
pub fn render_bar(reason: Str, barred: Settings, trusted: read Settings?) -> Text {
  render("failed its trial: {reason}", likely_causes(barred, trusted))
    + "To try these values again, send the watcher SIGHUP.\n"
}

// A report as it's logged. The end is kept too, since the changed lines follow the checker's
// output.
pub fn shorten(report: Str) -> Text {
  lines = report.lines()
  left_out = lines.size - 2 * logged_lines_at_each_end
  if left_out <= 1 { return lines.join("\n") }

  start = lines.first_items(logged_lines_at_each_end).join("\n")
  end = lines.last_items(logged_lines_at_each_end).join("\n")
  "{start}\n({left_out} more lines are in {report_name})\n{end}"
}

// Makes a problem of each line that the checker printed. If none of them points to a setting, the
// lines that differ from the last good settings are added as the likely cause.
pub fn explain(printed: Str, rejected: Settings, last_good: read Settings?) -> List<Problem> {
  // A complaint about line N is blamed on the setting that's on line N of what the checker read.
  spec said = printed.lines().filter(line => not line.is_blank())
  spec candidate = effective.render(rejected.values).bytes.parts('\n')
  claim result.size >= said.size
  claim every at, line in said {
    if line_reference(line) is some((number, _)) and 1 <= number <= rejected.values.size {
      name = effective.names_in_order(rejected.values)[number - 1]
      candidate[number - 1] == effective.line_of(name, rejected.values.get(name))
        and result[at].place == rejected.places.get(name)
    }
  }

  // Whatever the checker prints, some line is named, unless there's none to name.
  claim any problem in result { problem.place is not none } or has_no_line(rejected, last_good)

  var problems = trace_each(printed, rejected)
  if problems.all(problem => problem.place is none) {
    problems.append(likely_causes(rejected, last_good))
  }

  problems
}

// Whether there are no values at all, or they're from an earlier run, or all that's changed is that
// some from an earlier run are missing.
spec fn has_no_line(rejected: Settings, last_good: read Settings?) -> Bool {
  rejected.is_from_earlier_run
    or every name: Text {
      not rejected.values.has(name) and last_good?.values.get(name) is none
    }
    or (last_good is some(earlier)
      and earlier.is_from_earlier_run
      and rejected.values != earlier.values
      and every name, value in rejected.values { earlier.values.get(name) == value })
}

// What the checker printed about settings from the past, whose lines may have anything by now.
pub fn complaints(printed: Str, rejected: Settings) -> List<Problem> {
  claim result.size == printed.lines().filter(line => not line.is_blank()).size
  claim every problem in result { problem.place is none }

  trace_each(printed, rejected).map(problem => Problem { ..problem, place: none })
}

fn trace_each(printed: Str, settings: Settings) -> List<Problem> {
  names = effective.names_in_order(settings.values)
  printed.lines().filter(line => not line.is_blank()).map(line => trace_back(line, settings, names))
}

// `names` has the name on each line of the candidate.
fn trace_back(line: Str, settings: Settings, names: [Text]) -> Problem {
  claim if line_reference(line) is some((number, _)) and 1 <= number <= names.size {
    result.place == settings.places.get(names[number - 1])
  }

  if line_reference(line) is some((number, message)) and names.get(number - 1) is some(name) {
    return Problem { place: settings.places.get(name), message: "{name}: {message}" }
  }

  if line.cut(':') is (name, some(_)) and settings.values.has(name) {
    return Problem { place: settings.places.get(name), message: line }
  }

  Problem { place: none, message: "checker: {line}" }
}

// Finds the number of a candidate's line in a complaint, and returns it with what's left to say.
fn line_reference(line: Str) -> (Int, Str)? { number_after_file(line) else number_at_start(line) }

fn number_after_file(line: Str) -> (Int, Str)? {
  (before, some(after)) = line.cut_text(candidate_name) else return none
  gap = after[..after.skip(0, separators)]
  next = after[gap.size..]

  // Any other number may be a count or a value.
  (number, rest) = try leading_number(
    next.strip_prefix("line ") else if gap.ends_with(":") { next } else { return none }
  )
  is_at_start = not before.has(' ')
  (number, if is_at_start { reason_in(rest) } else { line })
}

// What follows a path and a line's number, less just the punctuation that ends those.
fn reason_in(rest: Str) -> Str {
  text = rest.trim_start_chars(quotes).trim_start()
  (text.strip_prefix(":") else text.strip_prefix(",") else text).trim_prefix(" ")
}

fn number_at_start(line: Str) -> (Int, Str)? {
  // A time of day isn't a line number.
  (number, rest) = try leading_number(line.trim_prefix("line "))
  message = try rest.strip_prefix(":")
  if leading_number(message) is some((_, more)) and more.starts_with(":") { return none }
  (number, message.trim())
}

const separators = ascii_set(":,\"' ")
const quotes = ascii_set("\"'")
const digits = ascii_set("0123456789")

fn leading_number(text: Str) -> (Int, Str)? {
  end = text.skip(0, digits)
  (try text[..end].to_int(), text[end..])
}

fn likely_causes(rejected: Settings, last_good: read Settings?) -> List<Problem> {
  claim any problem in result { problem.place is not none } or has_no_line(rejected, last_good)

  changed = differences(rejected, last_good)
  if not changed.is_empty() { return changed }

  rejected.places.map((name, place) => {
    Problem { place, message: "{name} hasn't changed, but the checker may have" }
  })
}

// Values are left out, since they may be secrets.
pub fn differences(rejected: Settings, last_good: read Settings?) -> List<Problem> {
  // A line is only named if one of the operator's files gave a value there in this run.
  claim every problem in result {
    if problem.place is some(place) {
      is_line_of(rejected, place) or (last_good is some(earlier) and is_line_of(earlier, place))
    }
  }

  claim result.is_empty()
    == every name: Text { rejected.values.get(name) == last_good?.values.get(name) }
  claim result.is_empty()
    or any problem in result { problem.place is not none }
    or has_no_line(rejected, last_good)

  changed = rejected.values.filter_map((name, value) => {
    place = rejected.places.get(name)
    match last_good?.values.get(name) {
      none => Problem { place, message: "{name} is new" }
      some(had) if had != value => Problem { place, message: "{name} has changed" }
      some(_) => none
    }
  })

  earlier = last_good else return changed
  changed + earlier.values.filter_map((name, _) => {
    if rejected.values.has(name) { return none }

    place = earlier.places.get(name)
    when = if place is none { "in an earlier run" } else { "here" }
    Problem { place, message: "{name} was set {when}, and is now missing" }
  })
}

spec fn is_line_of(settings: Settings, place: Place) -> Bool {
  not settings.is_from_earlier_run and any _, its in settings.places { its == place }
}
