// What the service is started on, and how it and the watcher end.
import exec
import server/scenarios { CommandResult, read_file, set_disk_fault, wait }
import ../helpers { link, remove_tree, save }
import ../main { with_machine }
import ./support/fakes { Seen, Sightings }
import ./support/modes { modes, write }
import ./support/watchers {
  Options, expect_pass_after, kill, launch, loads, run_to_end, start_watcher, stop, trial_run,
}

with Seen = Sightings {}

test "with no good settings yet, the service waits for some" with scenarios {
  with_machine(() => {
    link("current", "v3")
    _ = start_watcher()
    expect loads() == [] and read_file("out/settings.conf") is none

    save("v3/site.conf", "port = 83")
    expect loads() == ["port = 83\n"]
  })
}

test "a service that's waiting to start does so as soon as its settings can be published"
    with scenarios {
  with_machine(() => {
    save("v1/site.conf", "oops")
    watcher = start_watcher()
    remove_tree("out")
    link("current", "v2")
    set_disk_fault(:full)
    expect loads() == [] and watcher.stderr().contains("can't update the settings")

    set_disk_fault(:ok)
    expect loads() == ["port = 81\n"]
  })
}

test "a restart with broken settings uses the last good ones" with scenarios {
  with_machine(() => {
    stop(start_watcher())
    save("v1/site.conf", each("oops", "port = bad"))
    _ = start_watcher()
    expect loads() == ["port = 80\n", "port = 80\n"] and read_file("out/rejected.txt") is not none

    save("v1/site.conf", "port = 80")
    expect loads().size == 2 and read_file("out/rejected.txt") is none
  })
}

test "a restart doesn't trust a published file that someone has spoiled" with scenarios {
  with_machine(() => {
    stop(start_watcher())
    save("v1/site.conf", "oops")
    save("out/settings.conf", each("oops", "port = bad\n"))
    _ = start_watcher()
    expect loads() == ["port = 80\n"]
  })
}

test "with nothing trusted, a start on rejected files puts the last published values on trial"
    with scenarios {
  with_machine(() => {
    write("a")
    first = launch(trial_run)
    wait(2s)
    kill(first)
    write("bad")
    expect_pass_after(3200ms, launch(trial_run))
    expect modes() == ["a", "a"]
  })
}

test "the watcher ends with its service, and the service with its watcher" with scenarios {
  with_machine(() => {
    stopped = start_watcher()
    stopped.signal(:term)
    expect stopped.wait_for_exit(1s) == 143
    expect stopped.stderr().ends_with("the service was killed by signal 15\n")

    watcher = start_watcher()
    expect run_to_end() == CommandResult {
      exit_code: 2,
      stderr: "last-good: another watcher is using the --out folder\n",
    }

    save("app.conf", "do = quit")
    expect watcher.wait_for_exit(3s) == 7
  })
}

test "a service that ignores SIGTERM gets all of --stop-timeout" with scenarios {
  with_machine(() => {
    Exec.register("stubborn", exec.Script { steps: [:sleep(1h)], ignores_signals: true })
    watcher = start_watcher(Options { stop_timeout: "20s", service: "stubborn" })
    watcher.signal(:term)
    expect watcher.wait_for_exit(19s) is none and watcher.wait_for_exit(2s) == 143
  })
}

test "a check that's cut short by a stop isn't published or reported" with scenarios {
  with_machine(() => {
    watcher = start_watcher()
    save("v1/site.conf", "port = slow")
    wait(3s)
    stop(watcher)
    expect read_file("out/settings.conf") == "port = 80\n" and read_file("out/rejected.txt") is none
    expect not watcher.stderr().contains("rejected")
  })
}
