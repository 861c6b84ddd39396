import exec { FakeExec, FakeStreams, Script, Scripts }
import system { FakeDisk }
import tasks
import ./helpers { settings_of }

with Fs, Disk, FileInfo, FileControl = FakeDisk.new(),
  Exec, Scripts = FakeExec.new(),
  Net = FakeStreams.new()

fn verdict_of(script: Script) -> Verdict {
  Exec.register("check", script)
  Checker { program: "check", time_limit: 30s }.check(settings_of([("port", "80")]), "candidate")
}

test "the checker is given the text that it approves" {
  expect verdict_of(Script {}) is :approved(approved) and approved.text == "port = 80\n"
  expect Exec.calls == [["check", "candidate"]] and Fs.files["candidate"] == "port = 80\n"
}

test "a checker that fails, hangs or can't be run approves nothing" {
  expect verdict_of(Script { code: 3, steps: [:stdout("no\n"), :stderr("never\n")] })
    == :rejected("the checker exited with 3", "no\nnever\n")
  expect verdict_of(Script { steps: [:stdout("hm"), :sleep(1h)] })
    == :rejected("the checker took longer than 30s", "hm")
  expect verdict_of(Script { runnable: false })
    == :rejected("the checker isn't a program that can be run", "")
}

test "a checker that's stopped partway approves nothing, though it would have exited with 0" {
  var verdict: Verdict? = none
  tasks.cancel_when(
    () => verdict = verdict_of(Script { steps: [:sleep(2s)], ignores_signals: each(false, true) }),
    () => _ = tasks.sleep(1s),
  )
  expect verdict == :rejected("the checker was stopped", "")
}

test "an earlier candidate isn't checked in place of one that can't be written" {
  Fs.files["candidate"] = "port = 1\n"
  Fs.free_bytes = 0
  expect verdict_of(Script {}) fails io.Error { reason: :full, .. }
  expect Exec.calls.is_empty()
}
