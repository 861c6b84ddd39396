// The lines of a settings file. They're read as bytes, so a comment may be in any encoding.

pub type Line = blank | set(name: Text, value: Text) | include(path: Text, is_optional: Bool)

pub table Mistake | message: Str {
  unknown_line    | "expected NAME = VALUE, or include PATH"
  reserved_name   | "write include PATH, with no ="
  no_value        | "nothing follows. Write \"\" for an empty value, and quote one that begins with #"
  unclosed_quote  | "a quote isn't closed"
  wild_folder     | "only the last name of a path may have * or ?"
  not_utf8        | "the line isn't UTF-8"
  control_byte    | "the line has a control character"
}

const name_bytes = ascii_set_where(c => c is 'a'..='z' | 'A'..='Z' | '0'..='9' | '_' | '-' | '.')

// Calls `handle` with each line of a file, and its number.
pub fn each_line(contents: [u8], handle: fn(Int, [u8])) {
  var number = 0
  for line in (contents.strip_prefix("\u{feff}") else contents).split('\n') {
    number += 1
    handle(number, line)
  }
}

pub fn parse(raw_line: [u8]) -> Line {
  line = raw_line.trim()
  if line.is_empty() or line[0] == '#' { return :blank }

  name_end = line.skip(0, name_bytes)
  if name_end == 0 { fail Mistake.unknown_line }
  name = line[..name_end].utf8() else panic("a name is ASCII")
  rest = line[name_end..]
  is_include = name is "include" | "include-optional"
  if rest.trim().strip_prefix("=") is some(value) {
    // As a setting, `include = other.conf` would silently leave that file out.
    if is_include { fail Mistake.reserved_name }
    return :set(name, parse_value(value.trim()))
  }

  if not is_include or (rest.first() is some(byte) and not byte.is_space()) {
    fail Mistake.unknown_line
  }

  path = without_quotes(parse_value(rest.trim()))
  if path.is_empty() { fail Mistake.unknown_line }
  if path.cut_last('/') is (folder, some(_)) and has_wildcard(folder) { fail Mistake.wild_folder }
  :include(path, is_optional: name == "include-optional")
}

pub fn has_wildcard(path: Str) -> Bool { path.has('*') or path.has('?') }

// A value keeps its quotes and backslashes, since only the service knows what they mean.
fn parse_value(text: [u8]) -> Text {
  value = text[..comment_start(text)].trim()
  if value.is_empty() { fail Mistake.no_value }
  if value.any(byte => (byte < ' ' and byte != '\t') or byte == 0x7f) { fail Mistake.control_byte }
  copy (value.utf8() else fail Mistake.not_utf8)
}

// A comment begins at a # that starts a word and is outside quotes. A single quote only counts at
// the start of the value, since elsewhere it's usually an apostrophe.
fn comment_start(text: [u8]) -> Size {
  var open_quote: u8? = none, is_escaped = false
  for at, byte in text {
    if is_escaped {
      is_escaped = false
    } else if open_quote is some(quote) {
      is_escaped = quote == '"' and byte == '\\'
      if byte == quote { open_quote = none }
    } else if byte == '"' or (byte == '\'' and at == 0) {
      open_quote = byte
    } else if byte == '#' and (at == 0 or text[at - 1].is_space()) {
      return at
    }
  }

  if open_quote is not none { fail Mistake.unclosed_quote }
  text.size
}

fn without_quotes(path: Str) -> Text {
  for quote in ["\"", "'"] {
    if path.strip_prefix(quote)?.strip_suffix(quote) is some(inner) { return copy inner }
  }

  copy path
}
