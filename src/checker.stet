// Runs the team's checker. This is the only module that can make an Approved.
import exec
import io
import system
import ./effective { Settings }

// A program may print any amount, and this much of it is kept for the report or the log.
const max_kept_output = 1 << 20

pub data Checker { program: Setting, time_limit: Duration }

// Settings that passed the checker, and the very text that it was given.
pub type Approved { pub readonly settings: Settings, pub readonly text: Text }

pub type Verdict = approved(Approved) | rejected(reason: Text, output: Text)

// Writes the settings to `candidate`, and runs the checker on that file. Fails if it can't be
// written. Anything but a clean exit with 0 is a rejection.
pub fn Checker.check(self, settings: Settings, candidate: Path) -> Verdict {
  claim before io.save(path, _, _) { path == candidate }
  claim before Checker.run(_, file, _) {
    last io.save(saved_at, text, _) returned _
      and text == effective.render(settings.values).bytes
      and identical(saved_at, file)
  }

  claim if succeeds {
    (result is :approved(_)) == (last Checker.run returned :exited(0))
  }

  claim if succeeds and result is :approved(approved) {
    identical(approved.settings, settings) and approved.text == effective.render(settings.values)
  }

  text = effective.render(settings.values)
  io.save(candidate, text, durable: false)

  var output = List<u8>()
  match fault_in(@run(candidate, edit output), "the checker", @time_limit) {
    none => :approved(Approved { settings, text })
    some(reason) => :rejected(reason, output.utf8_lossy())
  }
}

// What went wrong with a run of a program, or none if it exited with 0.
pub fn fault_in(status: exec.ExitStatus, program: Str, time_limit: Duration) -> Text? {
  claim (result is none) == (status is :exited(0))

  match status {
    :exited(0) => none
    :exited(code) => "{program} exited with {code}"
    :killed(signal) => "{program} was killed by signal {signal}"
    :timed_out => "{program} took longer than {time_limit}"
    :needs_terminal => "{program} tried to use the terminal"
    :not_runnable => "{program} isn't a program that can be run"
    :failed(cause) => "{program} couldn't be run: {cause}"
    :too_large | :canceled => "{program} was stopped"
  }
}

fn Checker.run(self, file: Path, edit output: List<u8>) -> exec.ExitStatus {
  // The checker is run once, on this file, and the status is that run's.
  claim never uses programs except [exec.run_streaming]
  claim exec.run_streaming.calls.size == 1
  claim before exec.run_streaming(command, _, timeout, _, _, _) {
    identical(command, @command(file)) and timeout == @time_limit
  }

  claim every exec.run_streaming returned finished { result == finished.status }
  claim exec.run_streaming never failed
    or any collect_output failed error { result == error.result.status }

  finished = collect_output(@command(file), @time_limit, edit output) catch e { e.result }
  finished.status
}

// A claim can't read the failure of `run_streaming`, which is generic, but it can read this one's.
pub fn collect_output(
  command: Command,
  timeout: Duration,
  edit output: List<u8>,
  variables: [exec.EnvVar] = [],
) -> exec.RunResult {
  // In a tree, nothing that the program starts outlives it.
  options = exec.Start {
    error: :same_as_output,
    settings: variables,
    group: :tree(0s),
    has_side_effects: false,
  }

  exec.run_streaming(command, options, timeout, on_output: chunk => {
    output.extend(chunk.first_items(max(max_kept_output - output.size, 0)))
  })
}

pub fn Checker.command(self, file: Path) -> Command {
  // A Command with no words can't be started. A path that looks like an option gets a ./ in front.
  // The prover doesn't follow how quoted text becomes a Command.
  tested claim result.words().is_empty()
    or result.words() == ["{@program}", file.display()]
    or result.words() == ["{@program}", "./{file.display()}"]

  "{@program} {exec.any_argument(file)}"
}
