// Generated edits, signals and restarts, against a plain model of trials that shares no code with
// the program.
import server/scenarios { HostProcess, read_file, wait }
import ../main { with_machine }
import ./support/fakes { Seen, Sightings }
import ./support/modes { modes, settings_with, write }
import ./support/watchers { Options, kill, launch, plain_run, start_watcher, stop, trial_run }

with Seen = Sightings {}

type Mode = ok | fine | sick | crash | bad

type Step =
  | write(Mode)
  | write_and_wait(Mode)
  | wait_out
  | hang_up
  | stop
  | kill
  | run_without_trial
  | move_lines
  | toggle_origins

type Steps = List<Step> where it.size <= 10

// The rules of trials and of --origins, for a watcher that has had time to act on each step.
type Model {
  files: Mode = :ok,
  is_up: Bool = false,
  live: Mode? = none,
  published: Mode? = none,
  trusted: Mode? = none,
  barred: Set<Mode> = Set(),
  loads: List<Text> = [],
  has_origins: Bool,
  // How far the lines have moved: now, and when the files gave these values in this run, if they
  // did.
  shift: Size = 0,
  published_shift: Size? = none,
  trusted_shift: Size? = none,
}

fn Model.published_text(self) -> Text? {
  mode = (try @published).name
  if not @has_origins { return settings_with(mode) }
  comments = [2, 1].map(line => {
    @published_shift.map(shift => "# /here/app.conf:{line + shift}") else "# from an earlier run"
  })

  "{comments[0]}\nmode = {mode}\n{comments[1]}\nport = 1\n"
}

fn Model.is_rejected(self) -> Bool { @files is :bad or @barred.has(@files) }

fn Model.give(edit self, mode: Mode) {
  (@live, @published) = (mode, mode)
  @loads.push(mode.name)
  if mode is :crash and (@trusted == mode or not @go_back(mode)) { @stop() }
}

fn Model.go_back(edit self, failed: Mode) -> Bool {
  trusted = @trusted else return false
  @barred.add(failed)
  @published_shift = @trusted_shift
  @give(trusted)
  true
}

fn Model.stop(edit self) { (@is_up, @live) = (false, none) }

fn Model.take_up_files(edit self) {
  if not @is_up { (@published_shift, @trusted_shift) = (none, none) }
  @is_up = true
  if not @is_rejected() {
    @published_shift = @shift
    if @trusted == @files { @trusted_shift = @shift }
  }

  wanted = if @is_rejected() { @live else @trusted else @published } else { @files }
  if wanted is some(mode) and @live != mode { @give(mode) }
}

fn Model.wait_out(edit self) {
  mode = @live else return
  if @trusted == mode { return }
  if mode is :sick {
    _ = @go_back(mode)
  } else {
    (@trusted, @trusted_shift) = (mode, @published_shift)
  }
}

fn Model.run_without_trial(edit self) {
  if @files is not :bad { @published = @files }
  if @published is some(mode) { @loads.push(mode.name) }
  @trusted = @published
  @barred.clear()
}

test "with trials, the service's loads match a model of their rules" (
  has_origins: Bool,
  steps: Steps,
) with scenarios {
  set_time_limit(120s)
  with_machine(() => {
    // No ten steps add up to a trial, unless one of them waits for it.
    options = Options { ..trial_run, trial: "2m" }
    var model = Model { has_origins }, watcher: HostProcess? = none
    for step in steps {
      match step {
        :write(mode) | :write_and_wait(mode) => model.files = mode
        :wait_out => {}
        :move_lines => model.shift += 1
        :hang_up => if model.is_up and watcher is some(running) {
          running.signal(:hup)
          model.barred.clear()
        }
        :stop | :kill | :run_without_trial | :toggle_origins => if model.is_up
            and watcher is some(running) {
          if step is :kill { kill(running) } else { stop(running) }
          model.stop()
        }
      }

      if step is :toggle_origins { model.has_origins = not model.has_origins }
      write(model.files.name, model.shift)
      if step is :run_without_trial {
        stop(start_watcher(plain_run.with_origins(model.has_origins)))
        model.run_without_trial()
      }

      if not model.is_up { watcher = launch(options.with_origins(model.has_origins)) }

      wait(4s)
      model.take_up_files()
      if step is :wait_out | :write_and_wait(_) {
        wait(130s)
        model.wait_out()
      }

      expect modes() == model.loads and (watcher?.exit_code() is none) == model.is_up
      expect read_file("out/settings.conf") == model.published_text()
      expect (read_file("out/rejected.txt") is not none) == model.is_rejected()
    }
  })
}
