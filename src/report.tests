import ./helpers { settings_of }

// The candidate has host on line 1 and port on line 2. They came from lines 3 and 2.
fn rejected() -> Settings { settings_of([("port", "80"), ("port", "0"), ("host", "a")]) }

fn first_problem(printed: Str) -> Text { explain(printed, rejected(), none)[0].line() }

test first_problem {
  "out/candidate.conf:2: too low"     => "f:2: port: too low"
  `out/candidate.conf:1: no host "a"` => `f:3: host: no host "a"`
  "2:port = 0"                        => "f:2: port: port = 0"
  "out/candidate.conf:2:'0' is low"   => "f:2: port: '0' is low"
  "out/candidate.conf:2 '0' is low"   => "f:2: port: '0' is low"
  "'out/candidate.conf:2': too low"   => "f:2: port: too low"
  "candidate.conf:2, column 8: low"   => "f:2: port: column 8: low"
  "line 1: unknown"                   => "f:3: host: unknown"
  "port: too low"                     => "f:2: port: too low"
  "bad port in out/candidate.conf:2"  => "f:2: port: bad port in out/candidate.conf:2"
  "2: bad port in out/candidate.conf" => "f:2: port: bad port in out/candidate.conf"
  `File "candidate.conf", line 2`     => `f:2: port: File "candidate.conf", line 2`
  `File "check.py", line 2`           => `checker: File "check.py", line 2`
  "01:30:00 starting"                 => "checker: 01:30:00 starting"
  "candidate.conf:0: empty"           => "checker: candidate.conf:0: empty"
  "candidate.conf:3: no end"          => "checker: candidate.conf:3: no end"
  "99999999999999999999: what"        => "checker: 99999999999999999999: what"
}

table Word  | text: Str {
  plain     | "bad"
  file      | "/etc/out/candidate.conf"
  quoted    | "'candidate.conf':"
  other     | "host:"
  elsewhere | "check.py:one"
}

test "each form of complaint in README blames its setting, whatever reason follows" (
  words: List<Word>,
) {
  start = each("/etc/out/candidate.conf:2", "2", "line 2", "port")
  complaint = "{start}: {words.map(word => word.text).join(" ")}"
  expect first_problem(complaint).starts_with("f:2: port: ")
}

table Mark | text: Str {
  space    | " "
  colon    | ":"
  comma    | ","
  quote    | "'"
  quotes   | "\""
  number   | "1"
  word     | "bad"
}

fn spell(marks: [Mark]) -> Text { marks.map(mark => mark.text).join("") }

test "the reason after a line's number is kept whole" (marks: List<Mark>) {
  start = each("/out/candidate.conf:2: ", "/out/candidate.conf: line 2: ")
  expect first_problem("{start}{spell(marks)}") == "f:2: port: {spell(marks)}"
}

test "a number after the path isn't a line, unless a colon or the word line comes just before it" (
  marks: List<Mark>,
) {
  between = spell(marks.filter(mark => mark is not :number | :word))
  complaint = "/out/candidate.conf{between}2 errors"
  expect first_problem(complaint).starts_with("f:2: port: ") == between.ends_with(":")
  expect first_problem("/out/candidate.conf{between} line 2: bad") == "f:2: port: bad"
}

test "if the checker names no line, the changed ones are named" {
  last_good = settings_of([("host", "a"), ("port", "80"), ("user", "ann")])
  expect render("no", explain("it won't do\n\n", rejected(), last_good)) == """
    rejected: no
    checker: it won't do
    f:2: port has changed
    f:3: user was set here, and is now missing

    """
  expect render("no", explain("", rejected(), none))
    == "rejected: no\nf:2: port is new\nf:3: host is new\n"
  expect explain("port: too low", rejected(), last_good).size == 1
}

test "if a value from an earlier run is all that's missing, no line is named" {
  earlier =
    effective.from_earlier_run(Map.of_pairs([("host", "a"), ("port", "0"), ("user", "ann")]))
  expect render("no", explain("", rejected(), earlier))
    == "rejected: no\nuser was set in an earlier run, and is now missing\n"
}

test "if a stricter checker rejects the last good settings too, each line is named" {
  expect render("no", explain("", rejected(), rejected())) == """
    rejected: no
    f:2: port hasn't changed, but the checker may have
    f:3: host hasn't changed, but the checker may have

    """
}

test "whatever the checker prints, some line is named" (printed: Text, number: Int) {
  for text in [printed, "candidate.conf:{number}{printed}"] {
    expect explain(text, rejected(), none).any(problem => problem.place is not none)
  }
}

test "a checker that prints a lot doesn't push the changed lines out of the log" {
  logged = shorten(render("no", explain("noise\n".repeat(100), rejected(), none)))
  expect logged.lines().size == 21 and logged.contains("(83 more lines are in rejected.txt)")
  expect logged.starts_with("rejected: no\n") and logged.ends_with("f:3: host is new")
}
