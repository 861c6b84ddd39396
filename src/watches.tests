import file_details
import io
import system { Disks, FakeDisk }
import unix { FakeWatch }
import ./helpers { put_file, put_link }
import ./includes

with Fs, Disk, Disks, FileInfo, FileControl = FakeDisk.new(), Watch = FakeWatch.new()

fn watch_settings() -> Watches {
  var watches = Watches.new()
  watches.follow(includes.read("/here/app.conf").trail)
  watches
}

test "each link of a chain is watched, after a bad line and with nothing at its end" {
  put_file("app.conf", "oops\ninclude site/db.conf\noops")
  put_link("site", "links/current")
  put_link("links/current", "blue")
  put_link("links/blue", "../v1")
  put_link("v1/db.conf", "/here/secrets/gone")

  var watches = watch_settings()
  expect not watches.wait_for_change(1h)
  put_link(each("site", "links/current", "links/blue", "v1/db.conf"), "elsewhere")
  expect watches.wait_for_change(1s)
}

test "other files in the same folders are ignored" {
  put_file("app.conf", "include conf.d/*.conf")
  put_file("conf.d/a.conf", "")

  var watches = watch_settings()
  for path in ["notes", "conf.d/.b.conf", "conf.d/a.conf~"] { put_file(path, "") }
  expect not watches.wait_for_change(1h)
  put_file("conf.d/b.conf", "")
  expect watches.wait_for_change(1s)
}

test "a write through another hard link is noticed" {
  put_file("other/name", "a = 1")
  file_details.make_hard_link("other/name", "app.conf")

  var watches = watch_settings()
  io.open_to_write("other/name").write_at(4, "2")
  expect watches.wait_for_change(1s)
}

test "catching up tells of a write in place until the next pause, and loses no change" {
  put_file("app.conf", "a = 1")
  var watches = watch_settings()
  is_in_place = each(false, true)
  if is_in_place { io.open_to_write("app.conf").write_at(4, "2") } else { put_file("app.conf", "") }

  watches.note_queued_changes()
  expect watches.was_written("/here/app.conf") == is_in_place
  expect watches.wait_for_change(1s)
  watches.pause(1s)
  expect not watches.was_written("/here/app.conf")
}

test "an old release's watches are given back" {
  put_file("v0/app.conf", "")
  put_link("app.conf", "v0/app.conf")

  var watches = watch_settings()
  Fs.max_watches = 6
  for release in 1..10 {
    put_file("v{release}/app.conf", "")
    put_link("app.conf", "v{release}/app.conf")
    watches.follow(includes.read("/here/app.conf").trail)
    expect watches.gap is none
  }
}

test "running out of watches leaves a gap, until there are enough" {
  put_file("app.conf", "")
  Fs.max_watches = 1

  var watches = watch_settings()
  expect watches.gap == Gap { path: "/here", reason: :full }
  Fs.max_watches = none
  watches.follow(includes.read("/here/app.conf").trail)
  expect watches.gap is none
}

test "a path that may not be watched leaves a gap, and one that has just gone doesn't" {
  reason: system.FsError = each(:denied, :missing, :not_folder)
  Watch.add.answer_next(:failed(reason))
  expect (watch_settings().gap == Gap { path: "/", reason }) == (reason is :denied)
}

test "a watcher that can't be read is replaced" {
  var watches = watch_settings()
  Watch.read.answer_next(:failed(:other))
  watches.pause(1s)
  watches.follow(includes.read("/here/app.conf").trail)
  expect Watch.open.calls.size == 2
}

test "lost events count as a change" {
  var watches = watch_settings()
  Watch.read.answer_next(each(:failed(:other), :ok([unix.Change { id: -1, kind: :events_lost }])))
  expect watches.wait_for_change(1s)

  watches.follow(includes.read("/here/app.conf").trail)
  put_file("app.conf", "")
  expect watches.wait_for_change(1s)
}

table Spot | path: Str {
  top      | "app.conf"
  current  | "current"
  blue     | "blue"
  v1       | "v1"
  v2       | "v2"
  v1_db    | "v1/db"
  v2_db    | "v2/db"
  v1_part  | "v1/parts/a"
  v2_part  | "v2/parts/b"
  v2_parts | "v2/parts"
}

table Contents | text: Str {
  one          | "a = 1"
  two          | "a = 2"
  broken       | "oops\ninclude /here/blue/db"
  release      | "include /here/current/db\ninclude-optional /here/current/parts/*"
  neighbor     | "include-optional db"
}

type Edit =
  | save(Spot, Contents)
  | overwrite(Spot, Contents)
  | link(Spot, to: Spot)
  | move(Spot, to: Spot)
  | remove(Spot)

fn Edit.apply(self) {
  match self {
    :save(spot, contents) => put_file(spot.path, contents.text)
    :overwrite(spot, contents) => _ = Fs.write(system.any_path(spot.path), contents.text)
    :link(spot, to) => put_link(spot.path, "/here/{to.path}")
    :move(spot, to) => io.rename(system.any_path(spot.path), system.any_path(to.path))
    :remove(spot) => io.remove_tree(system.any_path(spot.path))
  }
}

test "no edit that changes a reading goes unnoticed" (edits: List<Edit>) {
  put_file("app.conf", Contents.release.text)
  for path in ["v1/db", "v2/db", "v1/parts/a"] { put_file(path, "from = {path}") }
  put_link("current", "blue")
  put_link("blue", "v1")

  var watches = watch_settings()
  for change in edits {
    before = includes.read("/here/app.conf")
    change.apply() catch _ {}  // Some make no sense, such as moving a folder into itself.
    if watches.wait_for_change(1s) {
      watches.pause(1s)
      watches.follow(includes.read("/here/app.conf").trail)
    } else {
      expect includes.read("/here/app.conf") == before
    }
  }
}
