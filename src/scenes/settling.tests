// Files that are half written, or that keep changing.
import io
import sim
import server/scenarios { read_file, wait }
import ../helpers { link, or_panic, save, write_in_place }
import ../main { with_machine }
import ./support/fakes { Seen, Sightings }
import ./support/watchers { Options, loads, plain_run, start_watcher }

with Seen = Sightings {}

// Empties v1/site.conf and writes its first line. The file stays open until it's dropped.
fn start_rewrite() -> io.File {
  or_panic(() => {
    file = io.open_to_write("v1/site.conf")
    file.resize(0)
    file.add("host = a\n")
    file
  })
}

fn finish_rewrite(take file: io.File) { or_panic(() => file.add("port = 80\n")) }

test "half of a file isn't used, at whatever moment its rewrite starts" with scenarios {
  with_machine(() => {
    finish_rewrite(start_rewrite())
    _ = start_watcher()

    // One reading finds half of the file, and would agree with another that did.
    first = start_rewrite()
    wait(100ms)
    finish_rewrite(first)

    operation = each(1..=80)
    (_, second) = sim.pause_at_file_operation(operation, 1m, () => wait(3s), _ => start_rewrite())
    if operation == 80 { expect second is none }  // So no moment was left out.
    if take second is some(file) { finish_rewrite(file) }
    expect loads() == ["host = a\nport = 80\n"]
  })
}

// Empties site.conf, and writes it again as a script would with `>>`. Its last line is `auth = on`,
// and that value has to stay published.
fn rewrite_by_lines(line: Str, count: Int, pause: Duration) {
  write_in_place("site.conf", "", empties: true)
  wait(25ms)  // Or the lines would come at the very moments of the readings.
  for _ in 0..count {
    write_in_place("site.conf", "{line}\n")
    wait(pause)
    expect read_file("out/settings.conf") == "auth = on\n"
  }

  write_in_place("site.conf", "auth = on\n")
}

fn with_auth_on(options: Options, scene: fn()) {
  with_machine(() => {
    save("app.conf", "auth = off\ninclude site.conf\n")
    save("site.conf", "auth = on\n")
    _ = start_watcher(options)
    scene()
    expect loads() == ["auth = on\n"] and read_file("out/rejected.txt") is none
  })
}

test "a file that's rewritten line by line isn't used while it only has comments" with scenarios {
  with_auth_on(Options { settle: "1s" }, () => { rewrite_by_lines("# note", 20, 100ms) })
}

test "a file that keeps getting the same value is reported by name, and isn't used" with scenarios {
  with_auth_on(plain_run, () => {
    rewrite_by_lines("auth = off", 120, 50ms)
    expect read_file("out/rejected.txt") is some(report)
      and report.contains("keeps changing")
      and report.contains("/here/site.conf")
  })
}

test "a file that keeps being touched holds up an edit of another, with no report" with scenarios {
  with_machine(() => {
    save("n.conf", "")
    save("app.conf", "a = 1\ninclude n.conf\n")
    watcher = start_watcher()
    for n in 0..40 {
      write_in_place("n.conf", "")  // This opens it for writing and closes it, as `touch` does.
      if n == 10 { write_in_place("app.conf", "a = 2\n") }
      wait(50ms)
    }

    expect Seen.loads() == ["a = 1\n"] and loads() == ["a = 1\n", "a = 2\n"]
    expect not watcher.stderr().contains("rejected")
  })
}

table Churn | blamed: Str {
  value     | "/here/v1/site.conf:2: port"
  name      | "/here/v1/site.conf:2: port"
  typo      | ": expected NAME = VALUE"
  release   | "/site.conf is only sometimes included"
  in_place  | "/here/v1/site.conf is still being written to"
}

test "whatever keeps the settings from settling, the report names it" with scenarios {
  with_machine(() => {
    _ = start_watcher()
    churn = each(Churn.all)
    for n in 0..1000 {
      match churn {
        :value => save("v1/site.conf", "host = a\nport = {n}")
        :name => save("v1/site.conf", "host = a\nport{n} = 80")
        :typo => save("v1/site.conf", "\n".repeat(n) + "oops")
        :release => if n % 20 == 0 {
          save("r{n}/site.conf", "port = 80")
          link("current", "r{n}")
        }
        :in_place => _ = Fs.write("v1/site.conf", "port = 80")
      }

      wait(5ms)
    }

    expect read_file("out/rejected.txt")?.contains(churn.blamed) == true
  })
}

test "--settle and --check-timeout are kept to" with scenarios {
  with_machine(() => {
    _ = start_watcher(Options { settle: "2s", check_timeout: "4s" })
    link("current", "v2")
    wait(1500ms)
    expect Seen.loads() == ["port = 80\n"] and loads() == ["port = 80\n", "port = 81\n"]

    save("v2/site.conf", "port = slow")
    wait(7s)
    expect read_file("out/rejected.txt")?.contains("the checker took longer than 4s") == true
  })
}
