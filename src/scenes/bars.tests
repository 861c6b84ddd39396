// Lifting bars, and keeping them and the trusted settings from one run to the next.
import sim
import server/scenarios { read_file, set_disk_fault, wait }
import ../helpers { move, remove_tree, save }
import ../main { with_machine }
import ./support/fakes { Seen, Sightings }
import ./support/modes { bar_report, crashed, modes, settings_with, unhealthy, with_trusted, write }
import ./support/watchers {
  expect_pass_after, kill, launch, loads, run_to_end, start_watcher, starts, stop, trial_run,
}

with Seen = Sightings {}

test "SIGHUP lifts every bar" with scenarios {
  with_trusted(watcher => {
    for mode in ["crash", "sick", "crash", "sick"] {
      write(mode)
      wait(3s)
    }

    expect modes() == ["ok", "crash", "ok", "sick", "ok"]
    save("cure", "")
    watcher.signal(:hup)
    expect_pass_after(2200ms, watcher)
    expect modes().last() == "sick" and read_file("out/rejected.txt") is none

    write("crash")
    expect loads().size == 8 and modes()[5..] == ["sick", "crash", "sick"]
  })
}

test "a SIGHUP that comes before a failure lifts the earlier bars, and not that one"
    with scenarios {
  with_trusted(watcher => {
    write("crash")
    wait(3s)
    mode = each("lazy sick", "lazy fade")
    write(mode)
    wait(2500ms)  // The health program is running.
    watcher.signal(:hup)
    wait(20m)
    expect modes() == ["ok", "crash", "ok", mode, "ok"]

    write("crash")
    expect modes()[5] == "crash"
  })
}

test "a SIGHUP that comes just before a stop still lifts the bars" with scenarios {
  with_trusted(watcher => {
    write("crash")
    wait(700ms)  // The new service has loaded its settings, and is still warming up.
    watcher.signal(:hup)
    stop(watcher)
    _ = start_watcher(trial_run)
    expect modes()[3] == "crash"
  })
}

test "the trusted settings and the bars outlive a watcher that's killed" with scenarios {
  with_trusted(watcher => {
    for mode in ["crash", "sick"] {
      write(mode)
      wait(3s)
    }

    kill(watcher)
    write("crash")
    _ = start_watcher(trial_run)
    expect modes()[5..] == ["ok"] and read_file("out/rejected.txt") == bar_report(crashed)
    write("sick")
    expect loads().size == 6 and read_file("out/rejected.txt") == bar_report(unhealthy)

    save("app.conf", "port = 2\nmode = crash\n")
    expect loads()[6..] == ["mode = crash\nport = 2\n", settings_with("ok")]
    expect read_file("out/rejected.txt") == bar_report(
      crashed,
      "/here/app.conf:1: port has changed\n/here/app.conf:2: mode has changed\n",
    )
  })
}

test "a pass, a bar and a SIGHUP are each saved without waiting for a check" with scenarios {
  with_trusted(first => {
    write("slow")
    wait(11s)
    write("slow and bad")
    wait(2s)
    kill(first)

    write("sick")
    second = launch(trial_run)
    wait(5s)
    kill(second)  // It's checking the trusted settings.

    third = launch(trial_run)
    wait(15s)
    expect modes() == ["ok", "slow", "sick", "slow"]
    write("slow and bad")
    wait(11s)
    third.signal(:hup)
    wait(1s)
    kill(third)

    write("sick")
    _ = start_watcher(trial_run)
    expect modes()[4] == "sick"
  })
}

test "a run without --trial discards the record, and the next one trusts what it published"
    with scenarios {
  with_machine(() => {
    if each(false, true) {
      write("ok")
      tried = start_watcher(trial_run)
      wait(1s)
      write("sick")
      wait(3s)
      stop(tried)
      expect read_file("out/rejected.txt") == bar_report(unhealthy)
    }

    earlier = modes().size
    write("sick")
    stop(start_watcher())
    expect read_file("out/last-good.trials") is none

    write("crash")
    watcher = start_watcher(trial_run)
    wait(1m)
    expect modes()[earlier..] == ["sick", "crash", "sick"] and watcher.exit_code() is none
  })
}

test "a record that's removed or can't be saved is put right" with scenarios {
  with_trusted(watcher => {
    write("a")
    if each(false, true) {
      set_disk_fault(:full)
      wait(5s)
      set_disk_fault(:ok)
      wait(3s)
    } else {
      wait(3s)
      remove_tree("out")
      write("b")
    }

    kill(watcher)
    write("bad")
    _ = start_watcher(trial_run)
    expect modes().last() == "a" and starts(watcher) == 1
  })
}

test "a damaged record isn't taken for an empty one" with scenarios {
  with_trusted(watcher => {
    stop(watcher)
    save("out/last-good.trials", "oops")
    refused = run_to_end(trial_run)
    expect refused.exit_code == 2
      and refused.stderr.contains("last-good.trials in the --out folder")
    expect read_file("out/last-good.trials") == "oops"
  })
}

test "whatever fails during a trial, failed values aren't trusted, and a bar that's reported stays"
    with scenarios {
  set_time_limit(120s)
  with_trusted(watcher => {
    mode = each("sick", "lazy fade")
    write(mode)
    simulate(() => wait(6s))

    was_barred = watcher.stderr().contains("rejected: failed its trial")
    kill(watcher)
    earlier = modes().size
    _ = start_watcher(trial_run)
    wait(1m)
    expect modes()[earlier..] == ["ok"] or (not was_barred and modes()[earlier..] == [mode, "ok"])
    expect read_file("out/rejected.txt")?.starts_with("rejected: failed its trial") == true
  })
}

test "a bar that's reported stays, even if the service's lock can't be had at once" with scenarios {
  with_trusted(watcher => {
    move("out/last-good.service.lock", "lock")
    save("out/last-good.service.lock/in the way", "")
    write("crash")
    wait(1s)
    was_barred = watcher.stderr().contains("rejected: failed its trial")
    for file in ["outage", "out/settings.conf"] { save(file, "") }
    move("out/last-good.service.lock", "gone")
    expect watcher.wait_for_exit(5s) == 3

    move("outage", "over")
    _ = start_watcher(trial_run)
    expect modes()[2..] == ["ok"] or (not was_barred and modes()[2..] == ["crash", "ok"])
  })
}

test "values aren't trusted just for being published, at whatever moment the watcher is killed"
    with scenarios {
  with_machine(() => {
    write("ok")
    stop(start_watcher())
    write("sick")
    operation = each(1..=120)
    watcher = launch(trial_run)
    (_, killed) = sim.pause_at_file_operation(
      operation,
      1m,
      () => wait(1s),
      _ => {
        watcher.signal(:kill)
        true
      },
    )
    if operation == 120 { expect killed is none }  // So no moment was left out.
    if operation == 1 { expect killed is not none }
    kill(watcher)

    write("bad")
    _ = start_watcher(trial_run)
    expect modes().last() == "ok"
  })
}
