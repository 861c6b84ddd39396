// Going back to the trusted settings after a trial fails.
import server/scenarios { read_file, set_disk_fault, wait }
import ../helpers { move, remove, save }
import ../main { with_machine }
import ./support/fakes { Seen, Sightings }
import ./support/modes {
  bar_report, crashed, examined, modes, settings_with, unhealthy, with_trusted, write,
}
import ./support/watchers {
  Options, expect_pass_after, launch, loads, passes, start_watcher, starts, stop, trial_run,
}

with Seen = Sightings {}

test "values that fail the health program are barred, and the service goes back" with scenarios {
  with_trusted(watcher => {
    write("sick")
    wait(1700ms)
    expect modes() == ["ok", "sick"]
    wait(400ms)
    expect modes() == ["ok", "sick", "ok"] and starts(watcher) == 1
    expect read_file("out/rejected.txt") == bar_report(unhealthy)
    expect read_file("out/settings.conf") == settings_with("ok")

    wait(20m)
    expect modes().size == 3 and examined() == ["ok", "sick"] and passes(watcher) == 1
    expect watcher.stderr().count("rejected: failed its trial") == 1
  })
}

test "the service goes back to the trusted values, and not to those that were replaced"
    with scenarios {
  with_trusted(watcher => {
    write("a")
    wait(700ms)
    write("sick")
    wait(1700ms)
    expect examined() == ["ok"]
    wait(400ms)
    expect modes() == ["ok", "a", "sick", "ok"] and examined() == ["ok", "sick"]

    write("a")
    expect_pass_after(2s, watcher)
    expect modes() == ["ok", "a", "sick", "ok", "a"] and read_file("out/rejected.txt") is none
  })
}

test "a rejected edit doesn't hold up going back, and the report is on the current files"
    with scenarios {
  with_trusted(_ => {
    write("sick")
    wait(700ms)
    write(each("bad", "slow and bad"))
    wait(1100ms)
    expect modes() == ["ok", "sick", "ok"]
    expect read_file("out/rejected.txt")?.contains("trial") != true
    wait(11s)
    expect read_file("out/rejected.txt")
      == "rejected: the checker exited with 1\n/here/app.conf:2: mode: that's bad\n"

    write("sick")
    expect loads().size == 3 and read_file("out/rejected.txt") == bar_report(unhealthy)
  })
}

test "good values whose check is cut short by going back are taken up afterward" with scenarios {
  with_trusted(_ => {
    write("sick")
    write("slow")
    wait(13s)
    expect modes() == ["ok", "sick", "ok", "slow"] and read_file("out/rejected.txt") is none
  })
}

test "a health program that outlasts --check-timeout fails the values" with scenarios {
  with_trusted(Options { ..trial_run, check_timeout: "3s" }, _ => {
    write("lazy")
    wait(6s)
    expect modes() == ["ok", "lazy", "ok"]
    expect read_file("out/rejected.txt") == bar_report("the health program took longer than 3s")
  })
}

test "if the checker now rejects the trusted settings, nothing goes back and nothing is barred"
    with scenarios {
  with_trusted(watcher => {
    write("sick")
    save("outage", "")
    wait(5s)
    expect modes() == ["ok", "sick"] and examined() == ["ok", "sick", "sick"]
    expect read_file("out/rejected.txt") is none
    expect watcher.stderr().contains("can't go back to the trusted settings")

    move("outage", "over")
    wait(2s)
    expect modes() == ["ok", "sick", "ok"]
  })
}

test "going back is tried again if the disk is full or the signal fails" with scenarios {
  with_trusted(watcher => {
    write("sick")
    is_full = each(false, true)
    if is_full { set_disk_fault(:full) } else { Exec.signal.answer_next(:failed(:denied)) }
    wait(3s)
    expect modes() == ["ok", "sick"] and watcher.stderr().contains("can't update the settings")

    if is_full { set_disk_fault(:ok) } else { save("outage", "") }
    wait(5s)
    remove("outage")
    wait(6m)
    expect modes() == ["ok", "sick", "ok"] and examined() == ["ok", "sick"]
    expect read_file("out/rejected.txt") == bar_report(unhealthy)
  })
}

test "a service that ends during a trial is started again on the trusted settings" with scenarios {
  with_trusted(watcher => {
    write("crash")
    wait(100ms)
    expect read_file("out/rejected.txt") == bar_report(crashed)
    wait(20m)
    expect modes() == ["ok", "crash", "ok"] and starts(watcher) == 2 and passes(watcher) == 1
    expect watcher.exit_code() is none and read_file("out/settings.conf") == settings_with("ok")
    expect watcher.stderr().contains("the settings failed their trial: {crashed}\n")

    save("app.conf", "# A note\nport = 1\nmode = crash\n")
    expect loads().size == 3
    expect read_file("out/rejected.txt")
      == bar_report(crashed, "/here/app.conf:3: mode has changed\n")
  })
}

test "a service that's started again gets its warm-up, and then any edit that it missed"
    with scenarios {
  with_trusted(watcher => {
    write("crash")
    write("a")
    expect loads().size == 4 and modes() == ["ok", "crash", "ok", "a"] and starts(watcher) == 2
  })
}

test "an exit with 0 fails a trial too, even while the health program or the checker runs"
    with scenarios {
  with_trusted(watcher => {
    write("lazy fade")
    is_edited = each(false, true)
    if is_edited { write("slow") }
    wait(4s)
    expect modes() == ["ok", "lazy fade", "ok"] and passes(watcher) == 1
    expect read_file("out/rejected.txt")
      == if is_edited { none } else { bar_report("the service exited with 0") }
    wait(12s)
    expect modes().last() == if is_edited { "slow" } else { "ok" }
  })
}

test "a service that ends while it's going back is started again" with scenarios {
  with_trusted(watcher => {
    write("slow")
    wait(15s)
    write("sick fade")
    wait(30s)
    expect modes() == ["ok", "slow", "sick fade", "slow"] and starts(watcher) == 2
    expect read_file("out/rejected.txt") == bar_report(unhealthy)
  })
}

test "a service that has ended is started again as soon as the disk has room" with scenarios {
  with_trusted(watcher => {
    write("lazy fade")
    set_disk_fault(:full)
    wait(1m)
    expect starts(watcher) == 1 and watcher.stderr().count("can't update the settings") == 1
    set_disk_fault(:ok)
    expect loads().size == 3 and modes().last() == "ok"
  })
}

test "the watcher exits with a service that ends outside a trial, or has nothing to go back to"
    with scenarios {
  with_machine(() => {
    write("crash")
    for _ in 0..2 { expect launch(trial_run).wait_for_exit(2s) == 3 }
    expect modes() == ["crash", "crash"] and read_file("out/rejected.txt") is none

    write("fade")
    watcher = launch(trial_run)
    expect watcher.wait_for_exit(5s) == 0 and passes(watcher) == 1 and starts(watcher) == 1
  })
}

test "the watcher exits with its service if the checker now rejects the trusted settings"
    with scenarios {
  with_trusted(watcher => {
    write("lazy fade")
    save("outage", "")
    expect watcher.wait_for_exit(4s) == 0 and read_file("out/rejected.txt") is none

    move("outage", "over")
    _ = start_watcher(trial_run)
    expect modes() == ["ok", "lazy fade", "lazy fade"]
  })
}

test "what an earlier run published isn't gone back to if the checker now rejects it"
    with scenarios {
  with_machine(() => {
    stop(start_watcher())
    save("out/settings.conf", settings_with("bad"))
    write("crash")
    for _ in 0..2 { expect launch(trial_run).wait_for_exit(2s) == 3 }
    expect Seen.loads()[1..] == [settings_with("crash"), settings_with("crash")]
  })
}
