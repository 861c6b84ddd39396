// The program that uses the settings. Starting it and signaling it both take a Published.
import exec
import io
import system
import tasks
import unix
import ./effective { Settings }
import ./output { Published, ServiceLock }
import ./processes

// The number that the service has its lock under. A shell script may take any below this.
const lock_descriptor = 10

pub data Service {
  program: Setting,
  arguments: List<Text>,
  reload_signal: unix.SignalKind,
  // A service that's signaled before it has set up its handler is killed.
  warm_up_time: Duration,
  stop_time: Duration,  // between SIGTERM and SIGKILL
}

pub fn Service.command(self) -> Command { exec.any_program(@program, @arguments) }

// Tells a program where the settings are published.
pub fn settings_variable(file: Str) -> exec.EnvVar { exec.any_env("LAST_GOOD_SETTINGS", file) }

// `file` is where the settings are published.
pub fn Service.start(
  self,
  _first: Published,
  file: Str,
  take held: ServiceLock,
) -> exec.StartResult {
  claim before exec.start(_, options) {
    options.settings is [variable]
      and variable.name == "LAST_GOOD_SETTINGS"
      and variable.value == file
  }

  lock = match Exec.from_file(held.lock.file, 0) {
    :ok(conn) => conn
    :failed(reason) => return :failed(reason)
  }

  options = exec.Start {
    output: :inherit,
    error: :inherit,
    settings: [settings_variable(file)],
    // However the watcher ends, the service and its workers are asked to stop, and none is left.
    group: :tree(0s),
    parent_death_signal: :term,
    ends_group: :after(@stop_time),
    // The tree keeps this open until the last of them has gone, even if they close it.
    extra_fds: [lock.id()],
    first_extra_fd: lock_descriptor,
  }

  exec.start(@command(), options)
}

// The identity of the process that tracks the service's tree, and ends once all of that has.
pub fn keeper_of(child: exec.Child) -> Text? { processes.identify_parent(Exec.pid(child)) }

// Whether the service's own process has ended. Exec only says so once its workers have too, which
// may take all of `stop_time`, and until then it's a zombie.
pub fn has_ended(child: exec.Child) -> Bool {
  status = io.read("/proc/{Exec.pid(child)}/status") catch _ { [] }  // Linux may hide it.
  Exec.has_ended(child) or (status.contains("\nState:\tZ") and status.contains("\nThreads:\t1\n"))
}

// Whether the service has ended, or is about to be stopped.
pub fn is_over(child: exec.Child) -> Bool { has_ended(child) or tasks.is_canceled() }

pub fn describe(end: exec.StopResult) -> Text {
  match end {
    :exited(code) => "the service exited with {code}"
    :killed(signal) => "the service was killed by signal {signal}"
    :gone | :timed_out => "the service wasn't seen to end"
  }
}

pub data CannotSignal { reason: system.FsError }

pub CannotSignal is Shown {
  fn text(self) -> LogLine { "the service can't be signaled: {@reason}" }
}

// Signals the service if its values have changed, and returns whether they had. `live` is what it
// was last told to load.
pub fn Service.reload(self, child: exec.Child, edit live: Settings, next: Published) -> Bool {
  claim Exec.signal.calls.size == if (old live).values == next.settings.values { 0 } else { 1 }
  claim before Exec.signal(_, kind, is_for_group) { kind == @reload_signal and not is_for_group }
  claim if succeeds { result == Exec.signal called }
  claim fails == Exec.signal returned :failed(_)
  claim identical(live, if fails { old live } else { next.settings })

  has_changed = live.values != next.settings.values
  if has_changed and Exec.signal(child, @reload_signal, false) is :failed(reason) {
    fail CannotSignal { reason }
  }

  live = next.settings
  has_changed
}
