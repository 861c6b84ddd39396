// These tests run the real main on a simulated machine, with a checker and a service of their own.
import server/scenarios { CommandResult, HostProcess, read_file, run_command, wait }
import ./helpers { link, save }
import ./scenes/support/fakes { Seen, Sightings, other_program }
import ./scenes/support/modes { modes, settings_with, write }
import ./scenes/support/watchers {
  Options, kill, launch, loads, plain_run, run_to_end, start_watcher, stop, trial_run,
}

with Seen = Sightings {}

// The machine has two releases, and `current` leads to the first.
pub fn with_machine(scene: fn()) {
  files: [(Str, [u8])] = [
    ("app.conf", "port = 1\ninclude current/site.conf\n"),
    ("v1/site.conf", "port = 80\n"),
    ("v2/site.conf", "port = 81\n"),
  ]
  scenarios.run(main, autostart: false, files: files, other_programs: other_program, () => {
    link("current", "v1")
    scene()
  })
}

test "show prints the effective settings, or names each bad line" with scenarios {
  with_machine(() => {
    expect run_command("show app.conf") == CommandResult { stdout: "port = 80\n" }
    save("v1/site.conf", "# a comment\nport\n")
    expect run_command("show app.conf") == CommandResult {
      exit_code: 1,
      stderr: "/here/v1/site.conf:2: expected NAME = VALUE, or include PATH\n",
    }
  })
}

test "the settings are found from $PWD only if that's the working folder" with scenarios {
  with_machine(() => {
    save("v2/app.conf", "port = 82")
    expect run_command("PWD={each("/here", "/here/v2", "/gone", ".")} show app.conf").stdout
      == "port = 80\n"
    expect run_command("show /here/v2/app.conf").stdout == "port = 82\n"
  })
}

test "a checker or a service that doesn't exist is refused at once" with scenarios {
  with_machine(() => {
    Exec.only_scripts = true
    expect run_to_end() == CommandResult {
      exit_code: 2,
      stderr: "last-good: can't run the checker checker: no such file or folder\n",
    }

    Exec.register("checker", exec.Script {})
    expect run_to_end() == CommandResult {
      exit_code: 2,
      stderr: "last-good: can't run the service service: no such file or folder\n",
    }
  })
}

type Release = v1 | v2 | gone
type Value = one | two | bad

type Deploy =
  | swap(Release)
  | set_default(Value)
  | set_port(Release, Value?)
  | add_comment
  | toggle_typo
  | restart(has_origins: Bool)

type Deploys = List<Deploy> where it.size <= 8

test "the service's loads match a model of the spec" (has_origins: Bool, deploys: Deploys)
    with scenarios {
  with_machine(() => {
    var current = Release.v1, default = Value.one, comments = 0, has_typo = false
    var ports: [Value?; 2] = [none, :two]
    var expected = List<Text>(), watcher: HostProcess? = none, written = Map<Text, Text>()
    var options = plain_run, last_good = "", origin = ""
    for deploy in [Deploy.restart(has_origins)] + deploys {
      match deploy {
        :swap(release) => current = release
        :set_default(value) => default = value
        :set_port(release, value) => if release is not :gone { ports[Int(release)] = value }
        :add_comment => comments += 1
        :toggle_typo => has_typo = not has_typo
        :restart(has_option) => {
          if watcher.take() is some(running) { stop(running) }
          options = plain_run.with_origins(has_option)
          origin = "from an earlier run"
        }
      }

      // Only what differs is written, so that each deploy has to be noticed by its own watch.
      top = "# A comment\n".repeat(comments) + "port = {default.name}\ninclude current/site.conf\n"
      written["app.conf"] = if has_typo { "oops\n{top}" } else { top }
      for at, port in ports {
        written["v{at + 1}/site.conf"] = port.map(value => "port = {value.name}") else ""
      }

      for path, contents in written { save_if_different(path, contents) }
      if deploy is :swap(_) { link("current", current.name) }
      if watcher is none { watcher = start_watcher(options) }

      effective: Value? = if has_typo or current is :gone {
        none
      } else {
        ports[Int(current)] else default
      }

      is_good = effective is some(:one | :two)
      had = last_good
      if is_good {
        last_good = "port = {effective?.name else ""}\n"
        origin = if ports[Int(current)] is none {
          "/here/app.conf:{comments + 1}"
        } else {
          "/here/{current.name}/site.conf:1"
        }
      }

      published = if options.has_origins { "# {origin}\n{last_good}" } else { last_good }
      if deploy is :restart(_) or had != last_good { expected.push(published) }

      expect loads() == expected and read_file("out/settings.conf") == published
      expect (read_file("out/rejected.txt") is none) == is_good
      expect written.all((path, contents) => read_file(path) == contents)
    }
  })
}

fn save_if_different(path: Str, contents: Str) {
  if read_file(path) != contents { save(path, contents) }
}

test "--trial has to be from 1ms to 24h" with scenarios {
  with_machine(() => {
    expect run_to_end(Options { ..trial_run, trial: each("0s", "25h") }).exit_code == 2
  })
}

test "--health is refused without --trial, or if it can't be run" with scenarios {
  with_machine(() => {
    alone = run_to_end(Options { health: "health" })
    expect alone.exit_code == 2 and alone.stderr.contains("--health needs --trial")

    Exec.only_scripts = true
    for name in ["checker", "service"] { Exec.register(name, exec.Script {}) }
    expect run_to_end(trial_run) == CommandResult {
      exit_code: 2,
      stderr: "last-good: can't run the health program health: no such file or folder\n",
    }
  })
}

type Mode = ok | fine | sick | crash | bad

type Step =
  | write(Mode)
  | write_and_wait(Mode)
  | wait_out
  | hang_up
  | stop
  | kill
  | run_without_trial
  | move_lines
  | toggle_origins

type Steps = List<Step> where it.size <= 10

// The rules of trials and of --origins, for a watcher that has had time to act on each step.
type Model {
  files: Mode = :ok,
  is_up: Bool = false,
  live: Mode? = none,
  published: Mode? = none,
  trusted: Mode? = none,
  barred: Set<Mode> = Set(),
  loads: List<Text> = [],
  has_origins: Bool,
  // How far the lines have moved: now, and when the files gave these values in this run, if they
  // did.
  shift: Size = 0,
  published_shift: Size? = none,
  trusted_shift: Size? = none,
}

fn Model.published_text(self) -> Text? {
  mode = (try @published).name
  if not @has_origins { return settings_with(mode) }
  comments = [2, 1].map(line => {
    @published_shift.map(shift => "# /here/app.conf:{line + shift}") else "# from an earlier run"
  })

  "{comments[0]}\nmode = {mode}\n{comments[1]}\nport = 1\n"
}

fn Model.is_rejected(self) -> Bool { @files is :bad or @barred.has(@files) }

fn Model.give(edit self, mode: Mode) {
  (@live, @published) = (mode, mode)
  @loads.push(mode.name)
  if mode is :crash and (@trusted == mode or not @go_back(mode)) { @stop() }
}

fn Model.go_back(edit self, failed: Mode) -> Bool {
  trusted = @trusted else return false
  @barred.add(failed)
  @published_shift = @trusted_shift
  @give(trusted)
  true
}

fn Model.stop(edit self) { (@is_up, @live) = (false, none) }

fn Model.take_up_files(edit self) {
  if not @is_up { (@published_shift, @trusted_shift) = (none, none) }
  @is_up = true
  if not @is_rejected() {
    @published_shift = @shift
    if @trusted == @files { @trusted_shift = @shift }
  }

  wanted = if @is_rejected() { @live else @trusted else @published } else { @files }
  if wanted is some(mode) and @live != mode { @give(mode) }
}

fn Model.wait_out(edit self) {
  mode = @live else return
  if @trusted == mode { return }
  if mode is :sick {
    _ = @go_back(mode)
  } else {
    (@trusted, @trusted_shift) = (mode, @published_shift)
  }
}

fn Model.run_without_trial(edit self) {
  if @files is not :bad { @published = @files }
  if @published is some(mode) { @loads.push(mode.name) }
  @trusted = @published
  @barred.clear()
}

test "with trials, the service's loads match a model of the ticket" (
  has_origins: Bool,
  steps: Steps,
) with scenarios {
  set_time_limit(120s)
  with_machine(() => {
    // No ten steps add up to a trial, unless one of them waits for it.
    options = Options { ..trial_run, trial: "2m" }
    var model = Model { has_origins }, watcher: HostProcess? = none
    for step in steps {
      match step {
        :write(mode) | :write_and_wait(mode) => model.files = mode
        :wait_out => {}
        :move_lines => model.shift += 1
        :hang_up => if model.is_up and watcher is some(running) {
          running.signal(:hup)
          model.barred.clear()
        }
        :stop | :kill | :run_without_trial | :toggle_origins => if model.is_up
            and watcher is some(running) {
          if step is :kill { kill(running) } else { stop(running) }
          model.stop()
        }
      }

      if step is :toggle_origins { model.has_origins = not model.has_origins }
      write(model.files.name, model.shift)
      if step is :run_without_trial {
        stop(start_watcher(plain_run.with_origins(model.has_origins)))
        model.run_without_trial()
      }

      if not model.is_up { watcher = launch(options.with_origins(model.has_origins)) }

      wait(4s)
      model.take_up_files()
      if step is :wait_out | :write_and_wait(_) {
        wait(130s)
        model.wait_out()
      }

      expect modes() == model.loads and (watcher?.exit_code() is none) == model.is_up
      expect read_file("out/settings.conf") == model.published_text()
      expect (read_file("out/rejected.txt") is not none) == model.is_rejected()
    }
  })
}

test "a pattern only has * and ?, and single quotes only count at the start of a value"
    with scenarios {
  with_machine(() => {
    save("d/1", "b = new\n")
    save("d/1~", "b = old\n")
    (line, shown) = each(
      ("include d/[0-9]*", ""),
      ("include d/*", "b = old\n"),
      ("x = ['a # b']", "x = ['a\n"),
      (`x = ["a # b"]`, "x = [\"a # b\"]\n"),
    )

    save("app.conf", line)
    expect run_command("show app.conf") == CommandResult { stdout: shown }
  })
}
