// When the service is signaled, and that it gets its signal in the end if something fails.
import server/scenarios { read_file, set_disk_fault, wait }
import ../helpers { link, move, put_link, remove, save }
import ../main { with_machine }
import ./support/fakes { Seen, Sightings }
import ./support/watchers { Options, launch, loads, start_watcher }

with Seen = Sightings {}

test "a swapped link reloads the service, and a comment or an overridden value doesn't"
    with scenarios {
  with_machine(() => {
    _ = start_watcher()
    save("app.conf", "# The default\nport = 2\ninclude current/site.conf # the release\n")
    expect loads() == ["port = 80\n"] and Seen.checks().size == 1

    for lines in ["port = 2\nport = 3\n", ""] {
      save("app.conf", "{lines}include current/site.conf\n")
      expect loads() == ["port = 80\n"] and Seen.checks().size == 1
    }

    link("current", "v2")
    expect loads() == ["port = 80\n", "port = 81\n"]
  })
}

test "the service gets the signal that --signal names" with scenarios {
  with_machine(() => {
    name = each("hup", "usr1", "usr2")
    watcher = start_watcher(Options { signal: name, service: "service {name}" })
    link("current", "v2")
    expect loads() == ["port = 80\n", "port = 81\n"] and watcher.exit_code() is none
  })
}

test "a link that's retargeted while the settings are broken is noticed" with scenarios {
  with_machine(() => {
    _ = start_watcher()
    link("current", "blue")
    link("blue", "v3")
    expect loads() == ["port = 80\n"]
    expect read_file("out/rejected.txt")?.contains("app.conf:2: can't read current/site") == true

    link("blue", "v2")
    expect loads() == ["port = 80\n", "port = 81\n"]
  })
}

test "a change during the warm-up or a slow check isn't lost" with scenarios {
  with_machine(() => {
    _ = launch()
    wait(300ms)
    save("v1/site.conf", "port = slow")
    wait(5s)
    link("current", "v2")
    wait(10s)
    expect loads() == ["port = 80\n", "port = slow\n", "port = 81\n"]
  })
}

test "SIGHUP makes the watcher look again, and doesn't reach the service" with scenarios {
  with_machine(() => {
    watcher = start_watcher()
    save("out/settings.conf", "")  // No watch reports this.
    watcher.signal(:hup)
    expect loads() == ["port = 80\n"] and read_file("out/settings.conf") == "port = 80\n"
  })
}

test "a change that meets a full or failing disk is applied once the disk recovers" with scenarios {
  with_machine(() => {
    watcher = start_watcher()
    link("current", "v2")
    set_disk_fault(each(:full, :error))
    wait(1m)
    expect Seen.loads() == ["port = 80\n"]
    expect watcher.stderr().count("can't update the settings") == 1

    set_disk_fault(:ok)
    expect loads() == ["port = 80\n", "port = 81\n"]

    link("current", "v1")
    set_disk_fault(:full)
    wait(1m)
    expect watcher.stderr().count("can't update the settings") == 2
  })
}

test "a signal that can't be sent is sent again" with scenarios {
  with_machine(() => {
    watcher = start_watcher()
    Exec.signal.answer_next(:failed(:denied))
    link("current", "v2")
    wait(1s)
    expect Seen.loads().size == 1 and watcher.stderr().contains("the service can't be signaled")
    expect loads() == ["port = 80\n", "port = 81\n"]
  })
}

test "a bad edit doesn't cost the service a signal that it's still owed" with scenarios {
  with_machine(() => {
    _ = start_watcher()
    for _ in 0..each(1, 3) { Exec.signal.answer_next(:failed(:denied)) }
    link("current", "v2")
    wait(1s)
    expect Seen.loads().size == 1 and read_file("out/settings.conf") == "port = 81\n"

    save("v2/site.conf", each("oops", "port = bad"))
    wait(1s)
    expect read_file("out/rejected.txt")?.contains("/here/v2/site.conf:1: ") == true
    wait(10m)
    expect Seen.loads() == ["port = 80\n", "port = 81\n"]
  })
}

test "a checker's outage doesn't cost the service a signal that it's still owed" with scenarios {
  with_machine(() => {
    _ = start_watcher()
    Exec.signal.answer_next(:failed(:denied))
    link("current", "v2")
    wait(1s)
    save("outage", "")
    save("v2/site.conf", "oops")
    wait(3s)
    move("outage", "over")
    wait(10m)
    expect Seen.loads() == ["port = 80\n", "port = 81\n"]
  })
}

test "a signal that's owed is dropped if the values change back" with scenarios {
  with_machine(() => {
    _ = start_watcher()
    Exec.signal.answer_next(:failed(:denied))
    link("current", "v2")
    wait(1s)
    link("current", "v1")
    wait(1s)
    save("v1/site.conf", "oops")
    expect loads() == ["port = 80\n"] and read_file("out/settings.conf") == "port = 80\n"
  })
}

type Mishap = quiet | typo | rejected_edit | good_edit | outage | signal_fails | disk_full

test "after any mishaps, the service ends up with what's published" with scenarios {
  set_time_limit(120s)
  with_machine(() => {
    _ = start_watcher()
    Exec.signal.answer_next(:failed(:denied))
    link("current", "v2")
    wait(1s)
    for at in 0..2 {
      match each(Mishap.all) {
        :quiet => wait(3s)
        :typo => save("v2/site.conf", "oops")
        :rejected_edit => save("v2/site.conf", "port = bad")
        :good_edit => save("v2/site.conf", "port = 9{at}")
        :outage => save("outage", "")
        :signal_fails => Exec.signal.answer_next(:failed(:denied))
        :disk_full => {
          set_disk_fault(:full, optional: true)  // There may be nothing left to save.
          wait(3s)
          set_disk_fault(:ok)
        }
      }
    }

    wait(3s)
    remove("outage")
    wait(6m)
    expect Seen.loads().last() == read_file("out/settings.conf")
  })
}

// `fake_service` expects all that it loads to have passed the checker.
test "whatever fails, the service only gets checked settings, and ends up with the latest"
    with scenarios {
  with_machine(() => {
    save("v3/site.conf", "port = bad")
    watcher = start_watcher()
    simulate(
      () => for release in ["v3", "v2"] {
        put_link("current", release) catch _ {}
        wait(1s)
      }
    )

    expect read_file("out/settings.conf") is some("port = 80\n" | "port = 81\n")
    link("current", "v2")

    // A watcher that was held up may only now find that its service was killed, and exit.
    wait(6m)
    if watcher.exit_code() is not none { _ = start_watcher() }
    expect Seen.loads().last() == "port = 81\n" and read_file("out/rejected.txt") is none
  })
}
