// Reads back what the folder's files have.
part of output

// Whether a file is known to have this very text, or with none, to be missing.
pub fn Output.has_exact_text(self, name: Str, text: Str?) -> Bool {
  match text {
    some(expected) => io.read(@file(name), max_bytes: expected.size) == expected.bytes
    none => file_details.metadata(@file(name), follow: false) is none
  } catch _ {
    false
  }
}

// Whether settings.conf has just these values, with or without the comments of --origins.
fn Output.has_values_ignoring_origins(self, values: Values) -> Bool {
  text = effective.render(values)
  @without_origins(text.size) is some(found) and found == text.bytes
}

// Whether settings.conf is wrong for these values, or can't be read. With --origins its comments
// don't count, since `update_origins` mends those. Without it, only publishing drops them.
pub fn Output.needs_publishing(self, values: Values) -> Bool {
  if @has_origins { return not @has_values_ignoring_origins(values) }
  not @has_exact_text(published_name, effective.render(values))
}

// The settings that an earlier run published. A file in any other form is someone else's work.
pub fn Output.last_published(self) -> Settings? {
  text = try @without_origins(disk.max_file_bytes)
  var values: Values = Map()
  for line in text.split('\n') {
    parsed = syntax.parse(line) catch _ { return none }
    if parsed is :set(name, value) { values[name] = value }
  }

  if effective.render(values).bytes != text { return none }
  effective.from_earlier_run(values)
}

// The published file, less the comments of --origins if every line has one. They don't count toward
// `max_bytes`, or the option could cost the service its last good settings. Returns none if the
// file is too large or can't be read, or if just some lines have one.
fn Output.without_origins(self, max_bytes: Size) -> List<u8>? {
  var lines = LineReader.new_fail_fast(max(max_bytes, disk.max_file_bytes))
  var text = List<u8>(), has_comments = false
  {
    file = file_details.open_regular_file(@file(published_name))
    while file.next_line(edit lines) {
      line = lines.line_with_ending()

      // If the first line is a comment, every odd line has to be one, with its setting below it.
      if lines.number == 1 { has_comments = origins.is_comment(line) }
      if has_comments and is_odd(lines.number) {
        if not origins.is_comment(line) { return none }
      } else {
        if line.size > max_bytes - text.size { return none }
        text.extend(line)
      }
    }
  } catch _ {
    return none
  }

  ends_with_comment = has_comments and is_odd(lines.number)
  if ends_with_comment { none } else { text }
}

fn is_odd(number: Int) -> Bool { number % 2 == 1 }

// The record of trials, or none if there isn't one.
pub fn Output.read_record(self) -> List<u8>? {
  if @has_exact_text(record_name, none) { return none }
  file_details.open_regular_file(@file(record_name)).read_all()
}
