// The comments of --origins, which say where each value came from.
import server/scenarios { CommandResult, HostProcess, read_file, run_command, set_disk_fault, wait }
import ../helpers { link, move, put_link, save }
import ./support/fakes { Seen, Sightings, without_comments }
import ./support/sites {
  app_conf, v1_earlier, v1_origins, v1_plain, v1_with_name_at, v2_origins, v2_plain, with_sites,
}
import ./support/watchers {
  expect_pass_after, launch, loads, passes, plain_run, start_watcher, starts, stop, trial_run,
}

with Seen = Sightings {}

test "show --origins names the line that gave each value" with scenarios {
  with_sites(() => {
    expect run_command("show --origins app.conf") == CommandResult { stdout: v1_origins }
    expect run_command("show app.conf") == CommandResult { stdout: v1_plain }

    save("twice.conf", "x = 1\n\nx = 1\n")
    expect run_command("show --origins twice.conf")
      == CommandResult { stdout: "# /here/twice.conf:3\nx = 1\n" }

    save("empty.conf", "")
    expect run_command("show --origins empty.conf") == CommandResult {}

    save("oops.conf", "oops\n")
    refused = run_command("show --origins oops.conf")
    expect refused == run_command("show oops.conf") and refused.exit_code == 1
  })
}

test "run --origins publishes the comments, and the next run can drop them" with scenarios {
  with_sites(() => {
    watcher = start_watcher(plain_run.with_origins())
    link("cur", "v2")
    expect loads() == [v1_origins, v2_origins]

    stop(watcher)
    _ = start_watcher()
    expect loads() == [v1_origins, v2_origins, v2_plain]
  })
}

test "the comments keep up with my files, with no signal and no check" with scenarios {
  with_sites(() => {
    _ = start_watcher(plain_run.with_origins())
    save("outage", "")
    save("app.conf", "\n{app_conf}")
    expect loads() == [v1_origins] and read_file("out/settings.conf") == v1_with_name_at(5)

    save("v4/site.conf", "port = 8081\nmode = ok\n")
    link("cur", "v4")
    expect loads() == [v1_origins] and read_file("out/rejected.txt") is none
    expect read_file("out/settings.conf") == v1_with_name_at(5).replace("v1", "v4")
  })
}

test "comments that are up to date aren't saved again" with scenarios {
  with_sites(() => {
    watcher = start_watcher(plain_run.with_origins())
    set_disk_fault(:full, optional: true)
    wait(20m)
    expect not watcher.stderr().contains("can't update")
  })
}

test "while my files are rejected, the comments stay with the published values" with scenarios {
  with_sites(() => {
    _ = start_watcher(plain_run.with_origins())
    save("app.conf", "\n{app_conf}{each("oops", "mode = bad")}")
    wait(20m)
    expect loads() == [v1_origins] and read_file("out/settings.conf") == v1_origins

    save("app.conf", "\n{app_conf}")
    expect loads() == [v1_origins] and read_file("out/settings.conf") == v1_with_name_at(5)
  })
}

test "the checker isn't given the comments, so it can't reject them or count them" with scenarios {
  with_sites(() => {
    move("v1", "bad")
    link("cur", "bad")
    _ = start_watcher(plain_run.with_origins())
    expect loads() == [v1_origins.replace("v1", "bad")] and Seen.checks() == [v1_plain]

    save("app.conf", app_conf.replace("a # b", "bad"))
    wait(3s)
    expect read_file("out/rejected.txt")
      == "rejected: the checker exited with 1\n/here/app.conf:4: name: that's bad\n"
  })
}

test "comments that meet a full disk are saved later, and hold up nothing" with scenarios {
  with_sites(() => {
    _ = start_watcher(plain_run.with_origins())
    save("app.conf", "oops")
    wait(3s)
    save("app.conf", "\n{app_conf}")
    set_disk_fault(:full)
    wait(1m)
    expect read_file("out/settings.conf") == v1_origins and read_file("out/rejected.txt") is none

    set_disk_fault(:ok)
    expect loads() == [v1_origins] and read_file("out/settings.conf") == v1_with_name_at(5)
  })
}

test "comments that someone has changed are put right, with no signal" with scenarios {
  with_sites(() => {
    _ = start_watcher(plain_run.with_origins())
    save("out/settings.conf", each(v1_plain, v1_with_name_at(9), v2_origins, "# Mine\n{v1_plain}"))
    wait(5m)
    expect loads() == [v1_origins] and read_file("out/settings.conf") == v1_origins
  })
}

test "a signal that's owed outlasts a move of its lines and a bad edit" with scenarios {
  with_sites(() => {
    _ = start_watcher(plain_run.with_origins())
    for _ in 0..3 { Exec.signal.answer_next(:failed(:denied)) }
    link("cur", "v2")
    wait(1s)
    save("v2/site.conf", "\nmode = fast")
    wait(1s)
    save("v2/site.conf", "oops")
    wait(1m)
    expect Seen.loads() == [v1_origins, v2_origins.replace("site.conf:1", "site.conf:2")]
  })
}

test "a start on rejected files says that the values are from an earlier run, until they're mended"
    with scenarios {
  with_sites(() => {
    options = each(plain_run, trial_run)
    first = start_watcher(options.with_origins(each(false, true)))
    wait(each(0s, 3s))  // A trial has passed after that.
    stop(first)
    save("app.conf", app_conf + each("oops", "mode = bad"))
    second = start_watcher(each(plain_run, trial_run).with_origins())
    expect loads()[1..] == [v1_earlier]

    stop(second)
    _ = start_watcher(options.with_origins())
    expect loads()[1..] == [v1_earlier, v1_earlier]

    save("app.conf", app_conf)
    expect loads().size == 3 and read_file("out/settings.conf") == v1_origins
  })
}

// The service is running with --origins, and the settings of v1 are trusted.
fn with_v1_trusted(scene: fn(HostProcess)) {
  with_sites(() => {
    watcher = launch(trial_run.with_origins())
    wait(5s)
    expect Seen.loads() == [v1_origins] and passes(watcher) == 1
    scene(watcher)
  })
}

test "going back restores the comments, and a later run says that they're from an earlier one"
    with scenarios {
  with_v1_trusted(watcher => {
    link("cur", "v3")
    v3_origins = v2_origins.replace("v2", "v3").replace("fast", "crash")
    expect loads() == [v1_origins, v3_origins, v1_origins] and starts(watcher) == 2

    stop(watcher)
    save("app.conf", "{app_conf}oops\n")
    _ = start_watcher(trial_run.with_origins())
    expect loads()[3..] == [v1_earlier]
  })
}

test "going back gives the comments that the settings last had" with scenarios {
  with_v1_trusted(_ => {
    save("app.conf", "\n{app_conf}")
    wait(1s)
    save("app.conf", "\n\n{app_conf}mode = {each("sick", "crash")}")
    wait(20m)
    expect Seen.loads()[2..] == [v1_with_name_at(5)]
    expect read_file("out/settings.conf") == v1_with_name_at(5)
  })
}

test "going back gives the last comments even if the service was never told of them"
    with scenarios {
  with_v1_trusted(watcher => {
    save("app.conf", "{app_conf}mode = lazy fade")
    wait(1s)
    Exec.signal.answer_next(:failed(:denied))
    save("app.conf", "\n{app_conf}")
    wait(1s)
    expect read_file("out/settings.conf") == v1_with_name_at(5)
    wait(2s)
    expect Seen.loads()[2..] == [v1_with_name_at(5)] and starts(watcher) == 2
  })
}

test "a comment that moves during a trial doesn't extend it, and is trusted with its values"
    with scenarios {
  with_v1_trusted(watcher => {
    link("cur", "v2")
    wait(1s)
    save("v2/site.conf", "\nmode = fast")
    expect_pass_after(1200ms, watcher)
    link("cur", "v3")
    expect loads()[3..] == [v2_origins.replace("site.conf:1", "site.conf:2")]
  })
}

test "settings from an earlier run only go back with lines if my files have given them since"
    with scenarios {
  with_v1_trusted(watcher => {
    stop(watcher)
    link("cur", "v2")
    _ = launch(trial_run.with_origins())
    wait(1300ms)
    is_given = each(false, true)
    if is_given { link("cur", "v1") }
    wait(500ms)
    link("cur", "v3")
    expect loads().last() == if is_given { v1_origins } else { v1_earlier }
  })
}

// `fake_service` expects all the values that it loads to have passed the checker.
test "whatever fails, a comment names the line that gave its value, and ends up with the latest"
    with scenarios {
  set_time_limit(120s)
  with_sites(() => {
    moved = v1_origins.replace("v1", "v4")
    save("v4/site.conf", "port = 8081\nmode = ok\n")
    watcher = start_watcher(plain_run.with_origins())
    simulate(
      () => for release in ["v2", "v1", "v4"] {
        put_link("cur", release) catch _ {}
        wait(1s)
      }
    )

    possible: List<Text> = [v1_origins, v2_origins, moved]
    expect read_file("out/settings.conf") is some(text) and possible.has(text)
    link("cur", "v4")
    wait(6m)
    if watcher.exit_code() is not none { _ = start_watcher(plain_run.with_origins()) }
    expect Seen.loads().all(text => possible.has(text))
    expect without_comments(Seen.loads().last() else "") == v1_plain
    expect read_file("out/settings.conf") == moved
  })
}
