// Runs a program to its end, as the checker and the health program both are.
import exec

// A program may print any amount, and this much of it is kept for the report or the log.
const max_kept_output = 1 << 20

// Adds what the program prints to `output`. It fails unless that exits with 0, and its callers
// catch that, since a claim can't read the failure of `run_streaming`, which is generic, but can
// read this one's.
pub fn collect_output(
  command: Command,
  timeout: Duration,
  edit output: List<u8>,
  variables: [exec.EnvVar] = [],
) -> exec.RunResult {
  // In a tree, nothing that the program starts outlives it.
  options = exec.Start {
    error: :same_as_output,
    settings: variables,
    group: :tree(0s),
    has_side_effects: false,
  }

  exec.run_streaming(command, options, timeout, on_output: chunk => {
    output.extend(chunk.first_items(max(max_kept_output - output.size, 0)))
  })
}

// What went wrong with a run of a program, or none if it exited with 0.
pub fn fault_in(status: exec.ExitStatus, program: Str, time_limit: Duration) -> Text? {
  claim (result is none) == (status is :exited(0))

  match status {
    :exited(0) => none
    :exited(code) => "{program} exited with {code}"
    :killed(signal) => "{program} was killed by signal {signal}"
    :timed_out => "{program} took longer than {time_limit}"
    :needs_terminal => "{program} tried to use the terminal"
    :not_runnable => "{program} isn't a program that can be run"
    :failed(cause) => "{program} couldn't be run: {cause}"
    :too_large | :canceled => "{program} was stopped"
  }
}
