// A scene runs the real main on a simulated machine, with a checker and a service of its own. The
// ones here are about the command line. The rest are in scenes/, by subject.
import server/scenarios { CommandResult, run_command }
import ./helpers { link, save }
import ./scenes/support/fakes { Seen, Sightings, other_program }
import ./scenes/support/watchers { Options, run_to_end, trial_run }

with Seen = Sightings {}

// The machine has two releases, and `current` leads to the first.
pub fn with_machine(scene: fn()) {
  files: [(Str, [u8])] = [
    ("app.conf", "port = 1\ninclude current/site.conf\n"),
    ("v1/site.conf", "port = 80\n"),
    ("v2/site.conf", "port = 81\n"),
  ]
  scenarios.run(main, autostart: false, files: files, other_programs: other_program, () => {
    link("current", "v1")
    scene()
  })
}

test "show prints the effective settings, or names each bad line" with scenarios {
  with_machine(() => {
    expect run_command("show app.conf") == CommandResult { stdout: "port = 80\n" }
    save("v1/site.conf", "# a comment\nport\n")
    expect run_command("show app.conf") == CommandResult {
      exit_code: 1,
      stderr: "/here/v1/site.conf:2: expected NAME = VALUE, or include PATH\n",
    }
  })
}

test "a pattern only has * and ?, and single quotes only count at the start of a value"
    with scenarios {
  with_machine(() => {
    save("d/1", "b = new\n")
    save("d/1~", "b = old\n")
    (line, shown) = each(
      ("include d/[0-9]*", ""),
      ("include d/*", "b = old\n"),
      ("x = ['a # b']", "x = ['a\n"),
      (`x = ["a # b"]`, "x = [\"a # b\"]\n"),
    )

    save("app.conf", line)
    expect run_command("show app.conf") == CommandResult { stdout: shown }
  })
}

test "the settings are found from $PWD only if that's the working folder" with scenarios {
  with_machine(() => {
    save("v2/app.conf", "port = 82")
    expect run_command("PWD={each("/here", "/here/v2", "/gone", ".")} show app.conf").stdout
      == "port = 80\n"
    expect run_command("show /here/v2/app.conf").stdout == "port = 82\n"
  })
}

test "a checker or a service that doesn't exist is refused at once" with scenarios {
  with_machine(() => {
    Exec.only_scripts = true
    expect run_to_end() == CommandResult {
      exit_code: 2,
      stderr: "last-good: can't run the checker checker: no such file or folder\n",
    }

    Exec.register("checker", exec.Script {})
    expect run_to_end() == CommandResult {
      exit_code: 2,
      stderr: "last-good: can't run the service service: no such file or folder\n",
    }
  })
}

test "--trial has to be from 1ms to 24h" with scenarios {
  with_machine(() => {
    expect run_to_end(Options { ..trial_run, trial: each("0s", "25h") }).exit_code == 2
  })
}

test "--health is refused without --trial, or if it can't be run" with scenarios {
  with_machine(() => {
    alone = run_to_end(Options { health: "health" })
    expect alone.exit_code == 2 and alone.stderr.contains("--health needs --trial")

    Exec.only_scripts = true
    for name in ["checker", "service"] { Exec.register(name, exec.Script {}) }
    expect run_to_end(trial_run) == CommandResult {
      exit_code: 2,
      stderr: "last-good: can't run the health program health: no such file or folder\n",
    }
  })
}
