// Runs the team's health program, at the end of a trial.
import exec
import io
import ./service
import ./subprocess

pub data Health { program: Setting, time_limit: Duration }

pub fn Health.command(self) -> Command { "{@program}" }

// Runs the program once and logs its output. Returns what was wrong, or none if it exited with 0 in
// time. `file` is where the settings are published.
pub fn Health.examine(self, file: Str) -> Text? {
  claim exec.run_streaming.calls.size == 1
  claim before exec.run_streaming(command, options, timeout, _, _, _) {
    identical(command, @command())
      and timeout == @time_limit
      and options.settings is [variable]
      and variable.name == "LAST_GOOD_SETTINGS"
      and variable.value == file
  }

  // Only an exit with 0 passes.
  claim if result is none {
    any subprocess.collect_output returned run { run.status is :exited(0) }
      or any subprocess.collect_output failed error { error.result.status is :exited(0) }
  }

  var output = List<u8>()
  variables = [service.settings_variable(file)]
  finished = subprocess.collect_output(@command(), @time_limit, edit output, variables) catch e {
    e.result
  }

  printed = output.utf8_lossy()
  if not printed.is_blank() { io.print_error(printed.trim_end()) }
  subprocess.fault_in(finished.status, "the health program", @time_limit)
}
