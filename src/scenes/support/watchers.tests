// Starts and stops watchers on the simulated machine, and says what they've done.
import server/scenarios { CommandResult, HostProcess, run_command, start_command, wait }
import ./fakes { Seen }

// The command line of `last-good run`. Times are written as they are there.
pub data Options {
  settings: Text = "app.conf",
  out: Text = "out",
  signal: Text? = none,
  settle: Text? = none,
  check_timeout: Text? = none,
  stop_timeout: Text? = none,
  trial: Text? = none,
  health: Text? = none,
  has_origins: Bool = false,
  service: Text = "service",  // with any arguments
}

pub const plain_run = Options {}

pub const trial_run = Options { trial: "2s", health: "health" }

pub fn Options.with_origins(self, has_origins: Bool = true) -> Options {
  Options { ..self, has_origins }
}

fn Options.line(self) -> Text {
  // The rescan is too late to hide a change that no watch reported.
  var line = "run --settings {@settings} --check checker --out {@out} --warm-up 1s --rescan 5m"
  if @signal is some(name) { line.add(" --signal {name}") }
  if @settle is some(time) { line.add(" --settle {time}") }
  if @check_timeout is some(time) { line.add(" --check-timeout {time}") }
  if @stop_timeout is some(time) { line.add(" --stop-timeout {time}") }
  if @trial is some(time) { line.add(" --trial {time}") }
  if @health is some(program) { line.add(" --health {program}") }
  if @has_origins { line.add(" --origins") }
  "{line} {@service}"
}

// Starts a watcher, and returns at once.
pub fn launch(options: Options = plain_run) -> HostProcess { start_command(options.line()) }

// Starts a watcher, and gives it time to start its service.
pub fn start_watcher(options: Options = plain_run) -> HostProcess {
  process = launch(options)
  wait(3s)
  process
}

pub fn run_to_end(options: Options = plain_run) -> CommandResult { run_command(options.line()) }

pub fn stop(watcher: HostProcess) {
  watcher.signal(:term)
  expect watcher.wait_for_exit(1m) is not none
}

pub fn kill(watcher: HostProcess) {
  watcher.signal(:kill)
  wait(1s)
}

// Waits for the watcher to catch up, and returns all that the service has loaded.
pub fn loads() -> List<Text> {
  wait(3s)
  Seen.loads()
}

pub fn starts(watcher: HostProcess) -> Int { watcher.stderr().count("started the service") }

pub fn passes(watcher: HostProcess) -> Int {
  watcher.stderr().count("the settings passed their trial")
}

// Expects the next pass to come after this long, give or take the time that the files take to
// settle.
pub fn expect_pass_after(time: Duration, watcher: HostProcess) {
  before = passes(watcher)
  wait(time - 300ms)
  expect passes(watcher) == before
  wait(600ms)
  expect passes(watcher) == before + 1
}
