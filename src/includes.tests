import file_details
import system { FakeDisk }
import ./effective { Values }
import ./helpers { put_file, put_link }

with Fs, Disk, FileInfo, FileControl = FakeDisk.new()

// The effective settings of app.conf, or else its problems.
fn outcome() -> Text {
  reading = read("/here/app.conf")
  if reading.problems.is_empty() { return effective.render(reading.settings.values) }
  reading.problems.map(problem => problem.line()).join("\n")
}

test "an include overrides the lines above it, and the lines below override it" {
  put_file("app.conf", "a = 1\ninclude parts/db.conf\nb = 3")
  put_file("parts/db.conf", "a = 2\nb = 2")
  expect outcome() == "a = 2\nb = 3\n"
}

test "a relative include starts in the folder where its file really is" {
  put_file("v1/app.conf", "include db.conf")
  put_file("v1/db.conf", "db = released")
  put_file("db.conf", "db = beside the link")
  put_link("app.conf", "v1/app.conf")
  expect outcome() == "db = released\n"
}

test "every problem is reported, in order, with its file and line" {
  put_file("app.conf", "oops\ninclude db.conf\ninclude gone.conf")
  put_file("db.conf", "# The pool\ninclude again")
  put_link("again", "app.conf")
  expect outcome() == """
    /here/app.conf:1: expected NAME = VALUE, or include PATH
    /here/db.conf:2: can't read again: /here/app.conf would include itself
    /here/app.conf:3: can't read gone.conf: /here/gone.conf doesn't exist
    """
}

test "the top file has to exist" {
  expect outcome() == "can't read /here/app.conf: /here/app.conf doesn't exist"
}

test "an optional file may be missing, but not broken" {
  put_file("app.conf", "a = 1\ninclude-optional local/a.conf")
  expect outcome() == "a = 1\n"

  put_file("local/a.conf", "a = 2")
  expect outcome() == "a = 2\n"

  Fs.denied = ["local/a.conf"]
  expect outcome().starts_with("/here/app.conf:2: can't read local/a.conf: /here/local/a.conf: ")

  Fs.denied = []
  put_link("local/a.conf", "b.conf")
  expect outcome().ends_with("leads to /here/local/b.conf, which doesn't exist")
}

test "a pattern includes the files that match, in order, apart from hidden ones" {
  put_file("app.conf", "include conf.d/*.conf")
  put_file("conf.d/20-site.conf", "a = site")
  put_file("conf.d/10-base.conf", "a = base\nb = base")
  put_file("conf.d/.30-draft.conf", "oops")
  put_file("conf.d/30-old.conf~", "oops")
  put_file("available/c", "c = linked")
  put_link("conf.d/*.conf", "../available/c")
  expect outcome() == "a = site\nb = base\nc = linked\n"
}

test "a pattern needn't match anything, but its folder has to exist unless it's optional" {
  put_file("app.conf", "include *.extra\ninclude /*.extra\ninclude-optional local/*")
  expect outcome() == ""

  put_file("app.conf", "include conf.d/*")
  expect outcome() == "/here/app.conf:1: can't read conf.d/*: /here/conf.d doesn't exist"
}

test "a folder that can't be listed isn't taken for an empty one" {
  put_file("app.conf", "include-optional conf.d/*")
  put_file("conf.d/a", "a = 1")
  file_details.chmod("conf.d", 0o300)
  expect outcome() == "/here/app.conf:1: can't read conf.d/*: /here/conf.d: access is denied"

  put_file("plain", "")
  put_file("app.conf", "include-optional plain/*")
  expect outcome() == "/here/app.conf:1: can't read plain/*: /here/plain isn't a folder"
}

test "a pattern that starts with a dot matches hidden files" {
  put_file("app.conf", "include conf.d/.*.conf")
  put_file("conf.d/.a.conf", "a = 1")
  expect outcome() == "a = 1\n"
}

test "nothing is read or listed in the output folder" {
  put_file("app.conf", "include-optional {each("out/a", "out/gone", "out/*.none", "out/in/a")}")
  for path in ["out/a", "out/in/a"] { put_file(path, "a = 1") }
  expect read("/here/app.conf", "/here/out").problems is [problem]
    and problem.message.ends_with("/here/out is the --out folder, so it can't hold settings files")
}

test "a file's name can't add a line to a report" {
  put_file("app.conf", "include conf.d/*")
  put_file("conf.d/a\nb", "oops")
  expect outcome() == `/here/conf.d/a\x0ab:1: expected NAME = VALUE, or include PATH`
}

test "files that each include the next one twice are read at once" {
  put_file("app.conf", "include 0")
  for n in 0..60 { put_file("{n}", "include {n + 1}\na = {n}\ninclude {n + 1}") }
  put_file("60", "a = last")
  expect outcome() == "a = last\n"
}

type LineCount = Int where 0 <= it <= 1000

test "any number of bad lines makes a short report, and hides no other file" (count: LineCount) {
  put_file("app.conf", "oops\n".repeat(count) + "include db.conf")
  put_file("db.conf", "oops")
  reading = read("/here/app.conf")
  places = reading.problems.filter_map(problem => problem.place).map(place => "{place}")
  expect places
    == List.filled_by(min(count, 101), at => "/here/app.conf:{at + 1}") + ["/here/db.conf:1"]
  expect reading.trail.has(:contents("/here/db.conf"))
}

type FileNumber = Int where 0 <= it <= 3
type Name = a | b | c
type ModelLine = set(Name) | include(FileNumber) | comment
type ModelFile = List<ModelLine> where it.size <= 4

// Pastes in each include, from the top down. Returns false if that would never end.
fn paste(files: [ModelFile], chain: [Int], edit values: Values) -> Bool {
  number = chain[chain.size - 1]
  for at, line in files[number] {
    match line {
      :set(name) => values[name.name] = "/here/{number}:{at + 1}"
      :include(next) => {
        if chain.has(next) or not paste(files, chain + [Int(next)], edit values) { return false }
      }
      :comment => {}
    }
  }

  true
}

test "the result is the same as pasting in each include" (files: [ModelFile; 4], may_loop: Bool) {
  // Most random files have a loop, unless each only includes later ones.
  var model = List<ModelFile>()
  for number, file in files {
    model.push(file.filter(line => may_loop or not (line is :include(next) and next <= number)))
  }

  for number, file in model {
    var contents = ""
    for at, line in file {
      contents.add(match line {
        :set(name) => "{name.name} = /here/{number}:{at + 1}\n"
        :include(next) => "include {next}\n"
        :comment => "# a = 0\n"
      })
    }

    put_file("{number}", contents)
  }

  var expected = Map<Text, Text>()
  has_end = paste(model, [0], edit expected)
  reading = read("/here/0")
  expect reading.problems.is_empty() == has_end
  if has_end {
    expect reading.settings.values == expected
    expect expected.all((name, place) => "{reading.settings.places[name]}" == place)
  }
}
