// An --out folder that's damaged, moved or replaced while the watcher runs.
import server/scenarios { read_file, wait }
import ../helpers { link, move, names_in, remove, remove_tree, save }
import ../main { with_machine }
import ./support/fakes { Seen, Sightings }
import ./support/modes { with_trusted, write }
import ./support/watchers { Options, loads, run_to_end, start_watcher, stop }

with Seen = Sightings {}

test "an output folder that's damaged is put right, with no signal" with scenarios {
  with_machine(() => {
    watcher = start_watcher()
    match each(0..3) {
      0 => remove_tree("out")
      1 => remove("out/last-good.lock")
      else => save("out/settings.conf", "port = 80\nhost = bad\n")
    }

    wait(5m)
    expect loads() == ["port = 80\n"] and read_file("out/settings.conf") == "port = 80\n"
    expect run_to_end().exit_code == 2
    stop(watcher)
    _ = start_watcher()
    expect loads().size == 2
  })
}

test "the output folder stays where the service was told, if a link to it is swapped"
    with scenarios {
  with_machine(() => {
    _ = start_watcher(Options { out: "current/out" })
    link("current", "v2")
    expect loads() == ["port = 80\n", "port = 81\n"]
  })
}

test "an output folder that's replaced by a link to the operator's files isn't taken over"
    with scenarios {
  with_machine(() => {
    save("etc/settings.conf", "port = 80  # Mine")
    watcher = start_watcher(Options { settings: "etc/settings.conf" })
    remove_tree("out")
    link("out", "etc")
    wait(5m)
    expect read_file("etc/settings.conf") == "port = 80  # Mine"
    expect watcher.stderr().contains("has a settings.conf that no watcher wrote")

    remove("out")
    expect loads() == ["port = 80\n"] and read_file("out/settings.conf") == "port = 80\n"
  })
}

test "a folder of the operator's that's moved into --out's place isn't taken over" with scenarios {
  with_machine(() => {
    watcher = start_watcher()
    save("etc/settings.conf", "port = 80  # Mine")
    move("out", "old")
    move("etc", "out")
    wait(5m)
    expect read_file("out/settings.conf") == "port = 80  # Mine"
    expect watcher.stderr().contains("has a settings.conf that no watcher wrote")
  })
}

test "whenever and however the operator's folder takes --out's place, nothing in it changes"
    with scenarios {
  set_time_limit(120s)
  with_machine(() => {
    name = each("settings.conf", "candidate.conf", "rejected.txt", "last-good.trials")
    save("etc/{name}", "# Mine")

    // A slow check is under way when the folder is replaced, and may end either way.
    is_running = each(false, true)
    if is_running { _ = start_watcher() }
    save("v1/site.conf", each("port = slow", "port = slow\nhost = odd", "oops", "port = 80"))
    if is_running { wait(3s) } else { _ = start_watcher() }

    move("out", "old")
    is_link = each(false, true)
    if is_link { link("out", "etc") } else { move("etc", "out") }
    wait(6m)
    theirs = if is_link { "etc" } else { "out" }
    expect names_in("./{theirs}") == [name]
    expect read_file("{theirs}/{name}") == "# Mine"

    // Once that's undone, the watcher carries on.
    move("out", "gone")
    move("old", "out")
    save("v1/site.conf", "port = 82")
    expect loads().last() == "port = 82\n"
  })
}

test "a folder that takes --out's place while the health program runs isn't written to"
    with scenarios {
  with_trusted(_ => {
    write(each("lazy", "lazy sick"))
    wait(each(1650ms, 1700ms, 1750ms, 1850ms))
    write("a")
    wait(1s)
    save("etc/candidate.conf", "# Mine")
    move("out", "old")
    move("etc", "out")
    wait(6m)
    expect names_in("out") == ["candidate.conf"]
    expect read_file("out/candidate.conf") == "# Mine"
  })
}

test "a watcher that has lost --out to another leaves that one's settings alone" with scenarios {
  with_machine(() => {
    first = start_watcher()
    move("out", "old")
    second = start_watcher(Options { settings: "v2/site.conf" })
    save("v1/site.conf", "port = 82")
    expect loads() == ["port = 80\n", "port = 81\n"]
    expect read_file("out/settings.conf") == "port = 81\n"
    expect first.stderr().contains("another watcher is using the --out folder")

    stop(second)
    expect loads().last() == "port = 82\n"
  })
}

test "what's published isn't included through a link that replaces --out" with scenarios {
  with_machine(() => {
    save("app.conf", "port = 80\ninclude v2/*.conf")
    _ = start_watcher()
    move("out", "old")
    link("out", "v2")
    save("app.conf", "host = a\ninclude v2/*.conf")
    expect loads() == ["port = 81\n"] and read_file("v2/settings.conf") is none
  })
}
