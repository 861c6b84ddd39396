// Runs the team's checker. This is the only module that can make an Approved.
import exec
import io
import system
import ./effective { Settings }
import ./subprocess

pub data Checker { program: Setting, time_limit: Duration }

// Settings that passed the checker, and the very text that it was given.
pub type Approved { pub readonly settings: Settings, pub readonly text: Text }

pub type Verdict = approved(Approved) | rejected(reason: Text, output: Text)

// Writes the settings to `candidate`, and runs the checker on that file. Fails if it can't be
// written. Anything but a clean exit with 0 is a rejection.
pub fn Checker.check(self, settings: Settings, candidate: Path) -> Verdict {
  claim before io.save(path, _, _) { path == candidate }
  claim before Checker.run(_, file, _) {
    last io.save(saved_at, text, _) returned _
      and text == effective.render(settings.values).bytes
      and identical(saved_at, file)
  }

  claim if succeeds {
    (result is :approved(_)) == (last Checker.run returned :exited(0))
  }

  claim if succeeds and result is :approved(approved) {
    identical(approved.settings, settings) and approved.text == effective.render(settings.values)
  }

  text = effective.render(settings.values)
  io.save(candidate, text, durable: false)

  var output = List<u8>()
  match subprocess.fault_in(@run(candidate, edit output), "the checker", @time_limit) {
    none => :approved(Approved { settings, text })
    some(reason) => :rejected(reason, output.utf8_lossy())
  }
}

fn Checker.run(self, file: Path, edit output: List<u8>) -> exec.ExitStatus {
  // The checker is run once, on this file, and the status is that run's.
  claim never uses programs except [exec.run_streaming]
  claim exec.run_streaming.calls.size == 1
  claim before exec.run_streaming(command, _, timeout, _, _, _) {
    identical(command, @command(file)) and timeout == @time_limit
  }

  claim every exec.run_streaming returned finished { result == finished.status }
  claim exec.run_streaming never failed
    or any subprocess.collect_output failed error { result == error.result.status }

  finished = subprocess.collect_output(@command(file), @time_limit, edit output) catch e {
    e.result
  }

  finished.status
}

pub fn Checker.command(self, file: Path) -> Command {
  // A Command with no words can't be started. A path that looks like an option gets a ./ in front.
  // The prover doesn't follow how quoted text becomes a Command.
  tested claim result.words().is_empty()
    or result.words() == ["{@program}", file.display()]
    or result.words() == ["{@program}", "./{file.display()}"]

  "{@program} {exec.any_argument(file)}"
}
