// When a trial begins, and when it ends.
import server/scenarios { read_file, wait }
import ../helpers { save }
import ../main { with_machine }
import ./support/fakes { Seen, Sightings }
import ./support/modes { examined, modes, with_trusted, write }
import ./support/watchers {
  Options, expect_pass_after, kill, launch, passes, start_watcher, stop, trial_run,
}

with Seen = Sightings {}

test "a trial is counted from the end of the warm-up, or from the signal" with scenarios {
  with_machine(() => {
    write("ok")
    watcher = launch(each(trial_run, Options { ..trial_run, health: none }))
    expect_pass_after(3200ms, watcher)
    write("a")
    expect_pass_after(2s, watcher)
    wait(20m)
    expect modes() == ["ok", "a"] and passes(watcher) == 2
  })
}

test "newer values get a whole trial, and changing back ends it" with scenarios {
  with_trusted(watcher => {
    write("a")
    wait(1s)
    write("b")
    expect_pass_after(2s, watcher)

    write("c")
    write("b")
    wait(20m)
    expect modes() == ["ok", "a", "b", "c", "b"] and passes(watcher) == 2
  })
}

test "a comment or a rejected edit neither ends nor extends a trial" with scenarios {
  with_trusted(watcher => {
    write("a")
    wait(1s)
    rest = each("mode = a # A note", "mode = bad", "oops", "mode = slow and bad")
    save("app.conf", "port = 1\n{rest}")
    expect_pass_after(1s, watcher)
    wait(20s)
    expect modes() == ["ok", "a"] and passes(watcher) == 2
  })
}

test "files that won't settle don't extend a trial" with scenarios {
  with_trusted(watcher => {
    write("a")
    for n in 0..21 {
      save("app.conf", "mode = {n}")
      wait(100ms)
    }

    expect modes() == ["ok", "a"] and passes(watcher) == 2
  })
}

test "a trial that passes doesn't hold up a check that's under way" with scenarios {
  with_trusted(watcher => {
    write("a")
    write("slow")
    wait(10s)
    expect modes() == ["ok", "a", "slow"] and passes(watcher) == 2
    expect_pass_after(2s, watcher)
  })
}

test "newer values wait for a health program that's running, and it's only run once"
    with scenarios {
  with_trusted(watcher => {
    write("lazy")
    wait(each(1850ms, 3s))
    write(each("bad", "oops\noops", "lazy # A note"))
    write("a")
    wait(2s)
    expect modes() == ["ok", "lazy"] and passes(watcher) == 1
    wait(20s)
    expect modes() == ["ok", "lazy", "a"] and examined() == modes() and passes(watcher) == 3
  })
}

test "with no trusted settings, values that fail the health program are tried again"
    with scenarios {
  with_machine(() => {
    write("sick")
    watcher = launch(trial_run)
    wait(8s)
    expect modes() == ["sick"] and examined() == ["sick", "sick", "sick"]
    expect watcher.stderr().count(
      "it feels unwell\nthe settings failed their trial: the health program exited with 1\n"
    ) == 3
    expect read_file("out/rejected.txt") is none

    save("cure", "")
    wait(2s)
    expect modes() == ["sick"] and passes(watcher) == 1
  })
}

test "a trial that keeps failing doesn't keep out values whose check takes longer" with scenarios {
  with_machine(() => {
    write("sick")
    _ = start_watcher(trial_run)
    write("slow")
    wait(15s)
    expect modes() == ["sick", "slow"]
  })
}

test "the health program doesn't judge values that the service hasn't been told of" with scenarios {
  with_trusted(watcher => {
    write("sick")
    for _ in 0..3 { Exec.signal.answer_next(:failed(:denied)) }
    write("a")
    wait(20s)
    expect modes() == ["ok", "sick", "a"] and examined() == ["ok", "a"] and passes(watcher) == 2
  })
}

test "a trial that's cut short neither passes nor fails" with scenarios {
  with_trusted(first => {
    write("lazy")
    wait(each(1s, 3s))  // The health program is running after 2 s.
    if each(false, true) { kill(first) } else { stop(first) }
    write("bad")
    second = start_watcher(trial_run)
    expect modes() == ["ok", "lazy", "ok"] and not first.stderr().contains("failed")

    write("lazy")
    expect_pass_after(7s, second)
    expect modes() == ["ok", "lazy", "ok", "lazy"]
  })
}

test "a service that ends just as the watcher is told to stop fails nothing" with scenarios {
  with_trusted(watcher => {
    write("lazy fade")
    wait(Seen.last_load() + 3s + 10ms - Clock.now())
    stop(watcher)
    expect watcher.stderr().ends_with("the service exited with 0\n")
    _ = start_watcher(trial_run)
    expect modes() == ["ok", "lazy fade", "lazy fade"]
  })
}
