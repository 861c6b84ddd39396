// What I'm told about settings that are rejected.
import server/scenarios { read_file, set_disk_fault, wait }
import ../helpers { save }
import ../main { with_machine }
import ./support/fakes { Seen, Sightings }
import ./support/modes { bar_report, unhealthy, with_trusted }
import ./support/sites { with_sites }
import ./support/watchers { launch, loads, plain_run, start_watcher, stop, trial_run }

with Seen = Sightings {}

test "rejected settings are reported, and the last good ones stay" with scenarios {
  with_machine(() => {
    watcher = start_watcher()
    save("v1/site.conf", "port = 80\n\nhost = bad\n")
    expect loads() == ["port = 80\n"] and read_file("out/settings.conf") == "port = 80\n"
    report = "rejected: the checker exited with 1\n/here/v1/site.conf:3: host: that's bad\n"
    expect read_file("out/rejected.txt") == report and watcher.stderr().ends_with(report)

    save("v1/site.conf", "port = 80\n")
    expect loads() == ["port = 80\n"] and read_file("out/rejected.txt") is none
  })
}

test "a complaint only blames a line if it names one, and its reason is kept" with scenarios {
  with_machine(() => {
    save("app.conf", "host = a\nmode = ok\ninclude site.conf\n")
    save("site.conf", "port = 80\n")
    _ = start_watcher()
    (complaint, report) = each(
      ("PATH: 1 error found", "checker: PATH: 1 error found\n/here/site.conf:1: port has changed"),
      ("port: in PATH, 1 is too low", "/here/site.conf:1: port: in PATH, 1 is too low"),
      ("PATH:3: ',' expected", "/here/site.conf:1: port: ',' expected"),
      ("PATH: line 3: too low", "/here/site.conf:1: port: too low"),
      (`File "PATH", line 3`, `/here/site.conf:1: port: File "PATH", line 3`),
    )

    save("outage", complaint)
    save("site.conf", "port = 1\n")
    wait(3s)
    expect read_file("out/rejected.txt")
      == "rejected: the checker exited with 1\n{report}\n".replace(
        "PATH",
        "/here/out/candidate.conf",
      )
  })
}

test "if the checker names no line, the report has just those that changed, where they are now"
    with scenarios {
  with_machine(() => {
    save("v1/site.conf", "user = ann\nport = 80")
    _ = start_watcher()
    save("v1/site.conf", "# This moves the lines.\nuser = ann\nport = 80")
    wait(3s)
    save("v1/site.conf", "port = 80\nhost = odd")
    wait(3s)
    expect read_file("out/rejected.txt") == """
      rejected: the checker exited with 1
      /here/v1/site.conf:2: host is new
      /here/v1/site.conf:2: user was set here, and is now missing

      """
  })
}

test "after a restart, the report has just the lines that differ from what's published"
    with scenarios {
  with_machine(() => {
    stop(start_watcher())
    save("v1/site.conf", "port = 80\nhost = odd")
    _ = start_watcher()
    expect read_file("out/rejected.txt")
      == "rejected: the checker exited with 1\n/here/v1/site.conf:2: host is new\n"
  })
}

test "a report is logged once, even if it can't be saved" with scenarios {
  with_machine(() => {
    watcher = start_watcher()
    save("v1/site.conf", "oops")
    set_disk_fault(each(:ok, :full))
    wait(20m)
    expect watcher.stderr().count("/here/v1/site.conf:1: expected NAME") == 1
  })
}

test "a bar's report has each difference from the settings that are trusted now" with scenarios {
  with_trusted(_ => {
    save("app.conf", "# This moves the lines.\nmode = ok\nport = 1")
    wait(1s)
    barred = "host = a\nmode = sick"
    save("app.conf", barred)
    wait(3s)
    expect read_file("out/rejected.txt") == bar_report(unhealthy, """
      /here/app.conf:1: host is new
      /here/app.conf:2: mode has changed
      /here/app.conf:3: port was set here, and is now missing

      """)

    save("app.conf", "host = a\nmode = b")
    wait(1s)
    save("app.conf", barred)
    wait(2s)
    expect read_file("out/rejected.txt") == bar_report(unhealthy)
  })
}

test "after a restart, a value that's missing is said to be from an earlier run" with scenarios {
  with_trusted(watcher => {
    save("app.conf", "mode = sick")
    wait(3s)
    changed = "/here/app.conf:1: mode has changed\n"
    expect read_file("out/rejected.txt")
      == bar_report(unhealthy, "{changed}/here/app.conf:1: port was set here, and is now missing\n")

    stop(watcher)
    _ = start_watcher(trial_run)
    expect read_file("out/rejected.txt")
      == bar_report(unhealthy, "{changed}port was set in an earlier run, and is now missing\n")
  })
}

test "a value from an earlier run that goes missing is reported with no line" with scenarios {
  with_sites(() => {
    options = each(plain_run, trial_run)
    first = start_watcher(options.with_origins(each(false, true)))
    wait(3s)
    stop(first)
    save("app.conf", "mode = odd\nport = 8081")
    has_origins = each(false, true)
    _ = start_watcher(options.with_origins(has_origins))
    expect read_file("out/rejected.txt") == """
      rejected: the checker exited with 1
      /here/app.conf:1: mode has changed
      name was set in an earlier run, and is now missing

      """
  })
}

test "the checker's complaints about the trusted settings are logged with no line of mine"
    with scenarios {
  with_trusted(watcher => {
    save("app.conf", "mode = lazy fade\nport = 1\n")
    wait(1s)
    complaint: Text = each("port: no such port\n", "")
    save("outage", complaint)
    expect watcher.wait_for_exit(4s) == 0
    expect watcher.stderr().ends_with(
      "can't go back to the trusted settings: rejected: the checker exited with 1\n{complaint}"
        + "the service exited with 0\n"
    )
  })
}

// When the checker is asked about settings that my files no longer give.
type Occasion = going_back | going_back_after_a_restart | start_on_trusted | start_on_published

table Complaint | printed: Str      | logged: Str {
  silent        | ""                | ""
  by_path       | "PATH:2: too low" | "port: too low\n"
  by_number     | "1: unknown"      | "mode: unknown\n"
  by_name       | "port: too low"   | "port: too low\n"
  vague         | "it won't do"     | "checker: it won't do\n"
}

test "whenever settings from the past are rejected, the log has just what the checker said"
    with scenarios {
  set_time_limit(120s)
  options = each(trial_run, trial_run.with_origins())
  with_trusted(options, first => {
    (occasion, complaint, count) = (each(Occasion.all), each(Complaint.all), each(1, 30))
    is_start = occasion is :start_on_trusted | :start_on_published
    var watcher = first
    if occasion is not :going_back { stop(first) }
    save("app.conf", if is_start { "oops" } else { "mode = sick" })
    if occasion is :going_back_after_a_restart { watcher = launch(options) }

    wait(1s)
    save("outage", "{complaint.printed}\n".repeat(count))
    if is_start {
      watcher = launch(if occasion is :start_on_trusted { options } else { plain_run })
    }

    wait(2500ms)
    expect watcher.stderr()
      .ends_with(" settings: rejected: the checker exited with 1\n{complaint.logged.repeat(count)}")
    if is_start {
      wait(20m)
      expect watcher.stderr().count("the checker exited") == 1
    }
  })
}
