test parse {
  ""                             => :blank
  "  # port = 80"                => :blank
  "port=80"                      => :set("port", "80")
  "\tdb.pool-size =  8 \r"       => :set("db.pool-size", "8")
  "port = 80  # it's \"the web"  => :set("port", "80")
  "url = http://a/#top"          => :set("url", "http://a/#top")
  "sum = a = b"                  => :set("sum", "a = b")
  "motto = it's fine # really"   => :set("motto", "it's fine")
  `color = "#fff" # white`       => :set("color", `"#fff"`)
  `tags = ["a #1", "b"] # two`   => :set("tags", `["a #1", "b"]`)
  `said = "a \" #b" # c`         => :set("said", `"a \" #b"`)
  `folder = 'c:\ #\' # c`        => :set("folder", `'c:\ #\'`)
  "includes = 2"                 => :set("includes", "2")
  "include db.conf # the pool"   => :include("db.conf", false)
  `include "my #1.conf"`         => :include("my #1.conf", false)
  "include-optional ../x y.conf" => :include("../x y.conf", true)
}

expect parse("port") fails :unknown_line
expect parse("= 80") fails :unknown_line
expect parse("[server]") fails :unknown_line
expect parse("my port = 80") fails :unknown_line
expect parse("include/etc/a") fails :unknown_line
expect parse(`include ""`) fails :unknown_line
expect parse("include = db.conf") fails :reserved_name
expect parse("include */db.conf") fails :wild_folder
expect parse("include") fails :no_value
expect parse("port =") fails :no_value
expect parse("color=#fff") fails :no_value
expect parse(`name = "ann`) fails :unclosed_quote
expect parse("a = 1\rb = 2") fails :control_byte
expect parse("a = 1\u{7f}") fails :control_byte

test "only a comment may be in another encoding" {
  expect parse(concat(["city = Bern # caf", [0xe9]])) == :set("city", "Bern")
  expect parse(concat(["shop = caf", [0xe9]])) fails :not_utf8
}

test "lines are counted from 1, after any byte order mark" {
  var lines = List<Text>()
  each_line("\u{feff}a\n\nb", (number, line) => lines.push("{number}{line.utf8_lossy()}"))
  expect lines == ["1a", "2", "3b"]
}

table Piece  | text: Str {
  word       | "a"
  space      | " "
  hash       | "#"
  quote      | "\""
  apostrophe | "'"
  backslash  | "\\"
  equals     | "="
}

test "a value reads back as it's published, with or without a comment" (
  pieces: List<Piece>,
  comment: List<Piece>,
) {
  line = parse("x={pieces.map(piece => piece.text).join("")}") catch _ { return }
  :set(_, value) = line else panic("the line has a name and an =")
  expect parse("x = {value}") == line
  expect parse("x = {value} #{comment.map(piece => piece.text).join("")}") == line
}
