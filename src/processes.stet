// Tells one process from all others, including those that get its id later.
import io
import unix { Machine }

// Returns none if no such process is running, or if Linux hides it.
pub fn identify(id: Int) -> Text? {
  start_time = try look_up(id)?.start_time

  // Start times count from the boot, so they come round again.
  boot = io.read_text("/proc/sys/kernel/random/boot_id") catch _ { return none }
  "{id} {start_time} {boot}"
}

pub fn identify_parent(id: Int) -> Text? { identify(try look_up(id)?.parent) }

// Whether `identify` gave this text for a process that's still running.
pub fn is_running(identity: Str) -> Bool {
  identity.cut(' ').0.to_int() is some(id) and identify(id) == identity
}

fn look_up(id: Int) -> unix.ProcessInfo? {
  if id > 0 and Machine.process(id) is :ok(info) { info } else { none }
}
