import file_details
import io
import sim
import system { Disks, FakeDisk, FakeLog }
import unix { FakeWatch }
import ./effective
import ./helpers { link, or_panic, put_file, put_link, save, write_in_place }

with Fs, Disk, Disks, FileInfo, FileControl = FakeDisk.new(),
  Watch = FakeWatch.new(),
  Log = FakeLog.new()

// Returns the settings or the problem that app.conf settled on each time, while `edits` ran.
fn outcomes_during(edits: concurrent fn(), head_start: Duration = 1s) -> List<Text> {
  var source = Source.new("/here/app.conf", "/here/out", 200ms), outcomes = List<Text>()
  tasks.cancel_when(
    () => while source.read_settled() is some(reading) {
      outcomes.push(reading.problems.first()?.line() else effective.render(reading.settings.values))
      source.wait_for_change(forever)
    },
    () => {
      sleep(head_start)
      edits()
      sleep(1m)
    },
  )

  outcomes.dedup()
  outcomes
}

fn sleep(time: Duration) { _ = tasks.sleep(time) }

test "the steps of a quick deployment are taken as one" {
  put_file("app.conf", "a = 1")
  outcomes = outcomes_during(() => {
    save("app.conf", "a = 2\ninclude new.conf")
    sleep(50ms)
    save("new.conf", "b = 2")
  })

  expect outcomes == ["a = 1\n", "a = 2\nb = 2\n"]
}

test "a mistake that's put right within the settle time isn't reported" {
  put_file("app.conf", "a = 1")
  outcomes = outcomes_during(
    () => for contents in ["a = 1  # This starts a reading.", "a = 1\nb", "a = 1\nb = 2"] {
      save("app.conf", contents)
      sleep(150ms)
    }
  )
  expect outcomes == ["a = 1\n", "a = 1\nb = 2\n"]
}

test "a release with the same values is watched, if it's swapped in while the files settle" {
  put_file("app.conf", "include current/site.conf")
  for release in ["v1", "v2"] { put_file("{release}/site.conf", "a = 1") }
  put_link("current", "v1")
  outcomes = outcomes_during(() => {
    save("v1/site.conf", "a = 1  # This starts a reading.")
    sleep(100ms)
    link("current", "v2")
    sleep(10s)
    save("v2/site.conf", "a = 2")
  })

  expect outcomes == ["a = 1\n", "a = 2\n"]
}

fn write_slowly(path: Path) {
  file = io.open_to_write(path)
  file.resize(0)
  file.add("a = 2\n")
  sleep(10s)
  file.add("b = 2\n")
}

test "half of a file isn't used, whoever owns it" {
  put_file("app.conf", "a = 1\nb = 1")
  Fs.user = each(0, 1000)  // The file is root's.
  outcomes = outcomes_during(() => or_panic(() => write_slowly("app.conf")))
  expect outcomes
    == ["a = 1\nb = 1\n", "/here/app.conf is still open for writing", "a = 2\nb = 2\n"]
}

test "half of another user's file isn't used if the file is new" {
  put_file("app.conf", "include-optional new.conf")
  outcomes = outcomes_during(() => {
    save("new.conf", "")
    Fs.user = 1000  // The file is root's.
    or_panic(() => write_slowly("new.conf"))
  })

  expect outcomes == ["", "/here/new.conf is still open for writing", "a = 2\nb = 2\n"]
}

test "half of another user's file isn't used if it's written through another hard link" {
  put_file("other/name", "a = 1")
  file_details.make_hard_link("other/name", "app.conf")
  Fs.user = 1000
  outcomes = outcomes_during(() => or_panic(() => write_slowly("other/name")))
  expect outcomes == ["a = 1\n", "/here/app.conf is still open for writing", "a = 2\nb = 2\n"]
}

type Delivery = in_place | after_removal | after_backup | by_rename | by_hard_link

// Root gives app.conf two lines, and takes a while before each. The watcher runs as `user`.
fn deliver(delivery: Delivery, user: Int, delays: [Duration; 2]) {
  if delivery is :after_removal { io.remove("app.conf") }
  if delivery is :after_backup { io.rename("app.conf", "app.conf~") }

  is_draft = delivery is :by_rename | :by_hard_link
  path: Path = if is_draft { "draft" } else { "app.conf" }
  file = io.open_to_write(path)
  if delivery is :in_place { file.resize(0) }
  Fs.user = user
  for at, line in ["a = 2\n", "b = 2\n"] {
    sleep(delays[at])
    file.add(line)
  }

  _ = take file
  Fs.user = 0
  if delivery is :by_rename { io.rename("draft", "app.conf") }
  if delivery is :by_hard_link {
    io.remove("app.conf")
    file_details.make_hard_link("draft", "app.conf")
  }

  Fs.user = user
}

test "however a file is delivered, and by whom, it's used once it's whole and no sooner" {
  put_file("app.conf", "a = 1")
  (delivery, user) = (each(Delivery.all), each(0, 1000))
  delays = [each(0s, 10s), each(0s, 10s)]
  outcomes = outcomes_during(() => or_panic(() => deliver(delivery, user, delays)))

  var expected: List<Text> = ["a = 1\n", "a = 2\nb = 2\n"]
  if delays.has(10s) and delivery is not :by_rename | :by_hard_link {
    expected.insert(1, "/here/app.conf is still open for writing")
  }

  expect outcomes == expected
}

type Beginning = emptied | after_removal | after_backup | newly_included | in_a_new_folder

// How much the watcher can learn from inotify.
type Sight = watched | no_watches | started_meanwhile

table Piece | text: Str {
  nothing   | ""
  comment   | "# A note\n"
  repeat    | "a = 0\n"
  new_value | "b = 1\n"
}

// The writer waits this long after a piece, with its file open or closed. Each is less than the
// time to settle.
table Lull | time: Duration {
  brief    | 3ms
  middling | 70ms
  long     | 130ms
  longest  | 195ms
}

data Stroke { piece: Piece, lull: Lull, is_open: Bool }
type Strokes = List<Stroke> where it.size <= 12

fn write_site(beginning: Beginning, strokes: Strokes) {
  match beginning {
    :emptied => {}
    :after_removal => io.remove("d/site.conf", durable: false)
    :after_backup => io.rename("d/site.conf", "d/site.conf~", durable: false)
    :newly_included => write_in_place("app.conf", "include-optional d/site.conf\n")
    :in_a_new_folder => {
      io.rename("d", "d~", durable: false)
      io.make_folders("d", durable: false)
    }
  }

  write_in_place("d/site.conf", "", empties: true)
  for stroke in strokes {
    write_in_place("d/site.conf", "\n{stroke.piece.text}")
    file: io.File? = if stroke.is_open {
      io.open_to_write("d/site.conf", durable: false)
    } else {
      none
    }

    sleep(stroke.lull.time)
    _ = take file
  }

  write_in_place("d/site.conf", "a = 2\nb = 2\n")
}

test "whatever is written, a file is only used whole if its writer's pauses are short" (
  strokes: Strokes,
) {
  (beginning, sight) = (each(Beginning.all), each(Sight.all))
  is_included = beginning is not :newly_included
  put_file("app.conf", "a = 0\n{if is_included { "include-optional d/site.conf\n" } else { "" }}")
  put_file("d/site.conf", "a = 1\n")
  if sight is :no_watches { Fs.max_watches = 0 }

  outcomes = outcomes_during(
    () => or_panic(() => write_site(beginning, strokes)),
    head_start: if sight is :started_meanwhile { 0s } else { 1s },
  )

  before = if is_included { "a = 1\n" } else { "a = 0\n" }
  used = outcomes.filter(outcome => outcome.starts_with("a = "))
  expect used == [before, "a = 2\nb = 2\n"] or used == ["a = 2\nb = 2\n"]
}

test "a write that's never closed only holds up another user's file for a while" {
  put_file("app.conf", "a = 1")
  Fs.user = 1000
  outcomes = outcomes_during(() => Watch.after(0s, :written, "app.conf"))
  expect outcomes == ["a = 1\n", "/here/app.conf is still open for writing", "a = 1\n"]
}

test "values that never settle are reported, and the last of them is used" {
  put_file("app.conf", "a = 0")
  outcomes = outcomes_during(
    () => for n in 1..=50 {
      save("app.conf", "a = {n}")
      sleep(100ms)
    }
  )
  expect outcomes
    == ["a = 0\n", "/here/app.conf or a file that it includes keeps changing", "a = 50\n"]
}

fn rename_then_close(text: Str) {
  file = io.open_to_write("draft", durable: false)
  file.add(text)
  io.rename("draft", "app.conf", durable: false)
  _ = take file
  _ = io.exists("app.conf")  // The fake disk only reports the close at its next call.
}

test "comments that never settle hold nothing up, if each comes by a rename" {
  put_file("app.conf", "a = 0")
  is_closed_last = each(false, true)
  outcomes = outcomes_during(
    () => for n in 1..=50 {
      text = "# Another line\n".repeat(n) + "a = 1"
      if is_closed_last { or_panic(() => rename_then_close(text)) } else { save("app.conf", text) }

      sleep(100ms)
    }
  )
  expect outcomes == ["a = 0\n", "a = 1\n"]
}

test "without watches, changes are found by reading again" {
  put_file("app.conf", "a = 1")
  Fs.max_watches = 0
  expect outcomes_during(() => save("app.conf", "a = 2")) == ["a = 1\n", "a = 2\n"]
  expect Log.lines.size == 1 and Log.lines[0].contains("no inotify watches are left")
}

type Pause = Int where 0 <= it <= 500
type Pauses = List<Pause> where it.size <= 6

test "whenever links are swapped, releases aren't mixed and the last one is found" (
  pauses: Pauses,
) {
  put_file("app.conf", "include current/a\ninclude current/b")
  for release in 0..=pauses.size {
    for name in ["a", "b"] { put_file("v{release}/{name}", "{name} = {release}") }
  }

  put_link("current", "v0")
  outcomes = simulate(
    only: [],
    () => outcomes_during(
      () => for at, pause in pauses {
        sleep(1ms * pause)
        link("current", "v{at + 1}")
      }
    ),
  )

  releases = List.filled_by(pauses.size + 1, release => "a = {release}\nb = {release}\n")
  expect outcomes.all(outcome => releases.has(outcome))
  expect outcomes.last() == releases.last()
}
