// Generated deployments, against a plain model of SPEC.md that shares no code with the program.
import server/scenarios { HostProcess, read_file }
import ../helpers { link, save }
import ../main { with_machine }
import ./support/fakes { Seen, Sightings }
import ./support/watchers { loads, plain_run, start_watcher, stop }

with Seen = Sightings {}

type Release = v1 | v2 | gone

type Value = one | two | bad

type Deploy =
  | swap(Release)
  | set_default(Value)
  | set_port(Release, Value?)
  | add_comment
  | toggle_typo
  | restart(has_origins: Bool)

type Deploys = List<Deploy> where it.size <= 8

test "the service's loads match a model of the spec" (has_origins: Bool, deploys: Deploys)
    with scenarios {
  with_machine(() => {
    var current = Release.v1, default = Value.one, comments = 0, has_typo = false
    var ports: [Value?; 2] = [none, :two]
    var expected = List<Text>(), watcher: HostProcess? = none, written = Map<Text, Text>()
    var options = plain_run, last_good = "", origin = ""
    for deploy in [Deploy.restart(has_origins)] + deploys {
      match deploy {
        :swap(release) => current = release
        :set_default(value) => default = value
        :set_port(release, value) => if release is not :gone { ports[Int(release)] = value }
        :add_comment => comments += 1
        :toggle_typo => has_typo = not has_typo
        :restart(has_option) => {
          if watcher.take() is some(running) { stop(running) }
          options = plain_run.with_origins(has_option)
          origin = "from an earlier run"
        }
      }

      // Only what differs is written, so that each deploy has to be noticed by its own watch.
      top = "# A comment\n".repeat(comments) + "port = {default.name}\ninclude current/site.conf\n"
      written["app.conf"] = if has_typo { "oops\n{top}" } else { top }
      for at, port in ports {
        written["v{at + 1}/site.conf"] = port.map(value => "port = {value.name}") else ""
      }

      for path, contents in written { save_if_different(path, contents) }
      if deploy is :swap(_) { link("current", current.name) }
      if watcher is none { watcher = start_watcher(options) }

      effective: Value? = if has_typo or current is :gone {
        none
      } else {
        ports[Int(current)] else default
      }

      is_good = effective is some(:one | :two)
      had = last_good
      if is_good {
        last_good = "port = {effective?.name else ""}\n"
        origin = if ports[Int(current)] is none {
          "/here/app.conf:{comments + 1}"
        } else {
          "/here/{current.name}/site.conf:1"
        }
      }

      published = if options.has_origins { "# {origin}\n{last_good}" } else { last_good }
      if deploy is :restart(_) or had != last_good { expected.push(published) }

      expect loads() == expected and read_file("out/settings.conf") == published
      expect (read_file("out/rejected.txt") is none) == is_good
      expect written.all((path, contents) => read_file(path) == contents)
    }
  })
}

fn save_if_different(path: Str, contents: Str) {
  if read_file(path) != contents { save(path, contents) }
}
