// Files of mine in --out, which my settings lead to or which a start finds there.
import server/scenarios { read_file, wait }
import ../helpers { link, save, write_in_place }
import ../main { with_machine }
import ./support/fakes { Seen, Sightings }
import ./support/modes { modes, settings_with, with_trusted, write }
import ./support/sites { app_conf, v1_origins, v1_plain, with_sites }
import ./support/watchers {
  Options, launch, loads, plain_run, run_to_end, start_watcher, starts, stop, trial_run,
}

with Seen = Sightings {}

test "the settings can't include what's published" with scenarios {
  with_machine(() => {
    _ = start_watcher()
    link("live", "out/settings.conf")
    save("app.conf", each("include live\nhost = a", "include-optional out/*.conf\nhost = a"))
    expect loads() == ["port = 80\n"]
    expect read_file("out/rejected.txt")?.contains("/here/out is the --out folder") == true
  })
}

test "a --settings file that's made in --out is refused, and left as it is" with scenarios {
  with_machine(() => {
    _ = start_watcher(Options { settings: "out/settings.conf" })
    save("out/settings.conf", "port = 80  # Mine")
    wait(5m)
    expect read_file("out/settings.conf") == "port = 80  # Mine" and loads() == []
    expect read_file("out/rejected.txt")?.contains("/here/out is the --out folder") == true
  })
}

table HandLine | text: Str {
  host         | "host = a\n"
  port         | "port = 1\n"
  cramped      | "user=ann\n"
  comment      | "# Mine\n"
  include      | "include ../v2/site.conf\n"
}

type HandLines = List<HandLine> where it.size <= 3

test "while the settings are broken, a restart never rewrites what it finds in --out" (
  lines: HandLines,
) with scenarios {
  with_machine(() => {
    stop(start_watcher())
    found = lines.map(line => line.text).join("")
    save("out/settings.conf", found)
    save("v1/site.conf", "oops")
    _ = start_watcher()
    expect read_file("out/settings.conf") == found
    expect loads() == ["port = 80\n"] or Seen.loads() == ["port = 80\n", found]
  })
}

// The watcher has run on `a = 1`, and stopped.
fn after_a_run(options: Options, scene: fn()) {
  with_machine(() => {
    save("app.conf", "a = 1\n")
    first = start_watcher(options)
    wait(2s)  // Any trial has passed after that.
    stop(first)
    scene()
  })
}

test "a start on the trusted settings replaces a spoiled settings.conf, unless it's one of my files"
    with scenarios {
  with_trusted(watcher => {
    stop(watcher)
    save("out/settings.conf", "mode = a  # Mine")
    is_mine = each(false, true)
    save("app.conf", if is_mine { "include out/settings.conf" } else { "oops" })
    _ = start_watcher(trial_run)
    expect read_file("out/settings.conf")
      == if is_mine { "mode = a  # Mine" } else { settings_with("ok") }
    expect modes().size == if is_mine { 1 } else { 2 }
  })
}

test "a start doesn't put the trusted settings over a settings.conf that I include" with scenarios {
  with_trusted(first => {
    stop(first)
    save("out/settings.conf", "port = 2\n")
    save("app.conf", "include out/settings.conf")
    second = start_watcher(trial_run)
    wait(20m)
    expect read_file("out/settings.conf") == "port = 2\n" and starts(second) == 0
    expect second.stderr().count("can't start the service") == 1
    expect second.stderr().contains("lead to settings.conf")

    save("app.conf", "port = 3")
    expect loads()[1..] == ["port = 3\n"]
  })
}

test "if I include another file in --out, a start only replaces a settings.conf in a watcher's form"
    with scenarios {
  after_a_run(trial_run, () => {
    save("out/mine.inc", "b = 1\n")
    save("app.conf", "include out/mine.inc")
    save("out/settings.conf", "a = 5  # Mine\n")
    second = start_watcher(trial_run)
    expect loads().size == 1 and read_file("out/settings.conf") == "a = 5  # Mine\n"
    expect second.stderr().ends_with(
      "can't start the service, so waiting for good settings: "
        + "the settings lead into the --out folder, and no watcher wrote its settings.conf\n"
    )

    stop(second)
    save("out/settings.conf", "a = 5\n")
    _ = start_watcher(trial_run)
    expect loads() == ["a = 1\n", "a = 1\n"] and read_file("out/settings.conf") == "a = 1\n"
  })
}

test "a start on rejected files drops the comments that it finds, unless the file may be mine"
    with scenarios {
  with_sites(() => {
    stop(start_watcher())
    save("out/settings.conf", v1_origins)
    is_mine = each(false, true)
    save("app.conf", if is_mine { "include out/settings.conf" } else { "oops" })
    _ = start_watcher()
    expect loads() == [v1_plain, if is_mine { v1_origins } else { v1_plain }]
    expect read_file("out/settings.conf") == Seen.loads().last()

    save("app.conf", app_conf)
    expect loads().size == 2 and read_file("out/settings.conf") == v1_plain
  })
}

test "if I include another file in --out, a start leaves the comments in settings.conf"
    with scenarios {
  after_a_run(plain_run.with_origins(), () => {
    save("out/mine.inc", "b = 1\n")
    save("app.conf", "include out/mine.inc")
    _ = start_watcher()
    expect loads()[1..] == ["# /here/app.conf:1\na = 1\n"]

    save("app.conf", "a = 1\n")
    expect loads().size == 2 and read_file("out/settings.conf") == "a = 1\n"
  })
}

test "--origins adds no comments to a settings.conf that may be mine" with scenarios {
  with_sites(() => {
    stop(start_watcher())
    save("out/settings.conf", "port = 1\n")
    options = each(plain_run, trial_run).with_origins()
    _ = start_watcher(Options { ..options, settings: "out/settings.conf" })
    wait(20m)
    expect read_file("out/settings.conf") == "port = 1\n" and loads() == [v1_plain, "port = 1\n"]
  })
}

test "a start doesn't check the last good settings in a candidate.conf that I include"
    with scenarios {
  with_trusted(first => {
    stop(first)
    save("out/candidate.conf", "mine = 1\n")
    save("app.conf", "include out/candidate.conf")
    _ = start_watcher(each(plain_run, trial_run))
    wait(20m)
    expect read_file("out/candidate.conf") == "mine = 1\n"
  })
}

test "a start doesn't wait if the candidate.conf that I include has the values to check"
    with scenarios {
  after_a_run(plain_run, () => {
    save("app.conf", "include out/candidate.conf")
    watcher = start_watcher()
    expect loads() == ["a = 1\n", "a = 1\n"]
    expect read_file("out/rejected.txt")?.contains("app.conf:1: can't read out/candidate") == true
    expect watcher.stderr().contains("using the last good settings, from an earlier run\n")
  })
}

test "a record that I wrote and include is damaged to --trial, and kept until I drop it"
    with scenarios {
  after_a_run(plain_run, () => {
    save("out/last-good.trials", "mine = 1\n")
    save("app.conf", "include out/last-good.trials")
    refused = run_to_end(trial_run)
    expect refused.exit_code == 2 and refused.stderr.contains("is damaged")
    expect read_file("out/last-good.trials") == "mine = 1\n"

    _ = start_watcher()
    expect loads() == ["a = 1\n", "a = 1\n"] and read_file("out/last-good.trials") == "mine = 1\n"

    save("app.conf", "a = 2")
    expect loads()[2..] == ["a = 2\n"] and read_file("out/last-good.trials") is none
  })
}

test "the service starts if it can without changing my file, which is spared until I drop it"
    with scenarios {
  with_trusted(first => {
    stop(first)
    (file, options) = each(("rejected.txt", trial_run), ("last-good.trials", plain_run))
    save("out/{file}", "mine = 1\n")
    save("app.conf", "include out/*")
    second = start_watcher(options)
    wait(20m)
    expect modes() == ["ok", "ok"] and read_file("out/{file}") == "mine = 1\n"
    expect second.stderr().count("can't update") <= 1

    write("bad")
    wait(1s)
    expect read_file("out/{file}") != "mine = 1\n"
    expect read_file("out/rejected.txt")?.contains("mode: that's bad") == true
  })
}

test "a long report is logged whole if rejected.txt is mine" with scenarios {
  with_machine(() => {
    stop(start_watcher())
    save("out/rejected.txt", "mine = 1\n")
    save("app.conf", "oops\n".repeat(50) + "include out/rejected.txt")
    expect start_watcher().stderr().count("expected NAME") == 50
  })
}

test "a start spares a file that I include during its check" with scenarios {
  with_machine(() => {
    write(each("slow", "slow and bad"))
    _ = start_watcher()
    for file in ["out/settings.conf", "out/rejected.txt"] { save(file, "mine = 1\n# Mine") }
    save("app.conf", "include out/*")
    wait(20m)
    for file in ["out/settings.conf", "out/rejected.txt"] {
      expect read_file(file) == "mine = 1\n# Mine"
    }
  })
}

test "a file that I include once the service is running doesn't hold up going back" with scenarios {
  with_trusted(_ => {
    write("sick")
    save("app.conf", "include out/*")
    wait(3s)
    expect modes() == ["ok", "sick", "ok"]
  })
}

table OutFile  | file: Str {
  published    | "settings.conf"
  candidate    | "candidate.conf"
  report       | "rejected.txt"
  record       | "last-good.trials"
  lock         | "last-good.lock"
  service_lock | "last-good.service.lock"
}

type Route = directly | by_pattern | by_a_link | by_a_link_in_out | by_a_file_in_out | after_a_typo

// Makes app.conf lead to this file in --out.
fn lead_to(file: Str, route: Route) {
  link("near", "out/{file}")
  link("out/alias", file)
  save("out/mine.inc", "include {file}")
  save("app.conf", match route {
    :directly => "include out/{file}"
    :by_pattern => "include out/{file[..file.size - 1]}?"
    :by_a_link => "include near"
    :by_a_link_in_out => "include out/alias"
    :by_a_file_in_out => "include out/mine.inc"
    :after_a_typo => "oops\ninclude-optional out/{file}"
  })
}

// What my file has.
type Wording = as_found | watchers_form | by_hand

// What happens once the watcher has been started.
type Sequel = stop_at_once | hang_up | slow_rewrite

test "a start never changes a file that my settings lead to" (
  route: Route,
  wording: Wording,
  sequel: Sequel,
  had_trial: Bool,
  has_trial: Bool,
  has_origins: Bool,
) with scenarios {
  set_time_limit(120s)
  with_machine(() => {
    write("ok")
    first = start_watcher(if had_trial { trial_run } else { plain_run })
    wait(2s)
    write("a")
    write("bad")
    stop(first)

    file = each(OutFile.all).file
    lead_to(file, route)
    mine: Text = match wording {
      :as_found => read_file("out/{file}") else ""
      :watchers_form => "mine = 1\n"
      :by_hand => "mine = 1  # Keep this"
    }

    save("out/{file}", mine)
    options = if has_trial { trial_run } else { plain_run }
    second = launch(options.with_origins(has_origins))
    wait(if sequel is :stop_at_once { 100ms } else { 10s })
    if sequel is :hang_up { second.signal(:hup) }
    if sequel is :slow_rewrite {
      top = read_file("app.conf") else panic("it was just saved")
      for _ in 0..100 {
        write_in_place("app.conf", "", empties: true)
        wait(100ms)
      }

      write_in_place("app.conf", top)
    }

    if sequel is not :stop_at_once { wait(6m) }
    stop(second)
    expect read_file("out/{file}") == mine
  })
}
