// A service that has been started: the settings that it has, and what the watcher still owes it.
import exec
import ./effective { Settings }
import ./includes { Reading }
import ./output { Published }
import ./service { Service }

pub type Running {
  pub readonly child: read exec.Child,
  pub readonly settings: Settings,  // what it was last told to load
  // This was published, but something failed before the signal.
  pub readonly unsignaled: Reading? = none,
  // A failed trial may have cut short the last reading or its check, so the next mustn't wait for a
  // change.
  pub needs_reading: Bool,
}

// `is_restart` is whether it replaces a service that failed its trial.
pub fn Running.new(child: exec.Child, take settings: Settings, is_restart: Bool) -> Running {
  Running { child, settings, needs_reading: is_restart }
}

// Signals the service if its values have changed, and returns whether they had.
pub fn Running.reload(edit self, service: Service, next: Published) -> Bool {
  is_signaled = service.reload(@child, edit @settings, next)
  @unsignaled = none
  is_signaled
}

// Takes published settings that have the service's own values, though their lines may have moved.
pub fn Running.note_lines(edit self, settings: Settings) {
  @settings = settings
  @unsignaled = none
}

pub fn Running.owe_signal(edit self, reading: Reading) { @unsignaled = reading }

// For when other settings have been published over the unsignaled ones.
pub fn Running.drop_owed_signal(edit self) { @unsignaled = none }

// Whether its trial has to go on even if the time is up. The published file isn't what's on trial
// while a signal is owed. And a trial that keeps failing mustn't keep cutting short the check of
// the values that would replace it.
pub fn Running.delays_judgment(self) -> Bool {
  @needs_reading or (@unsignaled is some(owed) and owed.settings.values != @settings.values)
}
