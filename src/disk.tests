import system { FakeDisk }
import ./helpers { put_file, put_link }

with Fs, Disk, FileInfo, FileControl = FakeDisk.new()

fn find(path: Str) -> Text {
  var view = View.new()
  view.find_file("/here", path)
}

test "every name on the way is recorded, in links' targets too" {
  put_file("v1/app.conf", "")
  put_link("blue", "/here/v1")
  put_link("current", "blue")

  var view = View.new()
  expect view.find_file("/here", "current/app.conf") == "/here/v1/app.conf"
  steps: List<Step> = [
    :lookup("/here", "current"),
    :lookup("/here", "blue"),
    :lookup("/", "here"),
    :lookup("/here", "v1"),
    :lookup("/here/v1", "app.conf"),
  ]
  expect view.trail.keys() == steps
}

test "a path that leads nowhere is recorded as far as the missing name" {
  put_link("current", "v2")

  var view = View.new()
  expect view.find_file("/here", "current/a") fails :dangling_link("/here/current", "/here/v2")
  expect view.trail.keys() == [:lookup("/here", "current"), :lookup("/here", "v2")]
}

test "one view never sees two targets of a link" {
  for path in ["v1/a", "v1/b", "v2/a", "v2/b"] { put_file(path, "") }
  put_link("current", "v1")

  var view = View.new()
  expect view.find_file("/here", "current/a") == "/here/v1/a"
  put_link("current", "v2")
  expect view.find_file("/here", "current/b") == "/here/v1/b"
}

test "each way that a path can fail" {
  put_file("v1/a", "")
  put_link("loop", "loop")
  file_details.make_pipe("pipe", 0o600)
  expect find("v1/b") fails :missing("/here/v1/b")
  expect find("v1/a/") fails :not_folder("/here/v1/a")
  expect find("v1") fails :not_file("/here/v1")
  expect find("pipe") fails :not_file("/here/pipe")
  expect find("loop") fails :link_loop("/here/loop")
}

test "a chain may have as many links as Linux allows" {
  put_file("0", "")
  for n in 1..=41 { put_link("{n}", "{n - 1}") }
  expect find("40") == "/here/0"
  expect find("41") fails :link_loop(_)
}

table Name   | text: Str {
  folder     | "d"
  file       | "f"
  link       | "l"
  other_link | "m"
  up         | ".."
  same       | "."
}

data Route { is_absolute: Bool, folders: List<Name>, last: Name } where folders.size <= 3

fn Route.text(self) -> Text {
  (if @is_absolute { "/here/" } else { "" }) + (@folders + [@last]).map(name => name.text).join("/")
}

test "a path leads where the system says that it does" (targets: [Route; 4], route: Route) {
  for path in ["f", "d/f", "d/d/f"] { put_file(path, "") }
  for at, link in ["l", "m", "d/l", "d/m"] { put_link(link, targets[at].text()) }

  for path in [route.text(), "{route.text()}/f"] {
    found: Text? = find(path) catch _ { none }
    expected: Text? = {
      _ = io.read(system.any_path(path))
      io.real_path(system.any_path(path))
    } catch _ {
      none
    }

    expect found == expected
  }
}
