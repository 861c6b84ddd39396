// For the scenes with trials, where app.conf has a port and a mode. The fake programs act on the
// mode's words.
import server/scenarios { HostProcess, wait }
import ../../helpers { save }
import ../../main { with_machine }
import ./fakes { Seen, without_comments }
import ./watchers { Options, launch, passes, trial_run }

pub fn settings_with(mode: Str) -> Text { "mode = {mode}\nport = 1\n" }

// Sets the mode, and waits until a quick check of it is over.
pub fn write(mode: Str, blank_lines: Size = 0) {
  save("app.conf", "\n".repeat(blank_lines) + "port = 1\nmode = {mode}\n")
  wait(300ms)
}

// The mode of each load so far.
pub fn modes() -> List<Text> { Seen.loads().map(text => mode_in(text)) }

// The mode that was published at each run of the health program.
pub fn examined() -> List<Text> { Seen.exams().map(text => mode_in(text)) }

fn mode_in(published: Str) -> Text {
  copy without_comments(published).lines()[0].trim_prefix("mode = ")
}

// The service is running, and the mode ok is trusted.
pub fn with_trusted(options: Options = trial_run, scene: fn(HostProcess)) {
  with_machine(() => {
    write("ok")
    watcher = launch(options)
    wait(5s)
    expect modes() == ["ok"] and passes(watcher) == 1
    scene(watcher)
  })
}

pub const unhealthy = "the health program exited with 1"

pub const crashed = "the service exited with 3"

// The report on barred values, where `differences` has a line for each.
pub fn bar_report(reason: Str, differences: Str = "/here/app.conf:2: mode has changed\n") -> Text {
  "rejected: failed its trial: {reason}\n{differences}"
    + "To try these values again, send the watcher SIGHUP.\n"
}
