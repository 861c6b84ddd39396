// A watcher that starts while the last one's service is still there.
import server/scenarios { HostProcess, read_file, wait }
import ../main { with_machine }
import ./support/fakes { Seen, Sightings }
import ./support/modes { modes, with_trusted, write }
import ./support/watchers { Options, kill, launch, passes, start_watcher, starts, stop, trial_run }

with Seen = Sightings {}

const server_run = Options { service: "server" }

const server_trial_run = Options { ..trial_run, service: "server" }

fn waits(watcher: HostProcess) -> Int { watcher.stderr().count("waiting for the old service") }

test "after a kill, the next watcher waits for the old service, and that fails no trial"
    with scenarios {
  with_trusted(server_trial_run, first => {
    write("a")
    kill(first)
    second = launch(server_trial_run)
    wait(1500ms)
    expect starts(second) == 0 and waits(second) == 1

    wait(5s)
    expect modes() == ["ok", "a", "a"] and passes(second) == 1
    expect starts(second) == 1 and waits(second) == 1 and read_file("out/rejected.txt") is none
  })
}

test "SIGTERM ends the wait for the old service, and there's none once that has gone"
    with scenarios {
  with_machine(() => {
    kill(start_watcher(server_run))
    second = launch(server_run)
    wait(500ms)
    second.signal(:term)
    expect second.wait_for_exit(100ms) == 143 and waits(second) == 1 and starts(second) == 0

    wait(2s)
    third = start_watcher(server_run)
    expect waits(third) == 0 and starts(third) == 1
  })
}

test "an edit or a SIGHUP during the wait for the old service counts for the start" with scenarios {
  with_trusted(server_trial_run, first => {
    write("sick")
    wait(3s)
    write("a")
    kill(first)
    second = launch(server_trial_run)
    wait(500ms)
    write("sick")
    second.signal(:hup)
    wait(3s)
    expect modes() == ["ok", "sick", "ok", "a", "sick"] and waits(second) == 1
  })
}

type Ending = killed | stopped | killed_while_stopping | interrupted_twice

// How long a watcher runs, or how long there's none.
table Spell | time: Duration {
  instant   | 0s
  brief     | 400ms
  middling  | 1500ms
  long      | 5s
}

data Life { lasts: Spell, ending: Ending, gap: Spell, has_trial: Bool }

type Lives = List<Life> where it.size <= 4

test "however watchers end and follow each other, there's one service at a time" (lives: Lives)
    with scenarios {
  set_time_limit(120s)
  with_trusted(server_trial_run, first => {
    write("a")
    var watcher = first
    for life in lives {
      wait(life.lasts.time)
      expect watcher.exit_code() is none
      match life.ending {
        :killed => {}
        :stopped => stop(watcher)
        :killed_while_stopping => watcher.signal(:term)
        :interrupted_twice => watcher.signal(:int)
      }

      wait(250ms)
      watcher.signal(if life.ending is :interrupted_twice { :int } else { :kill })
      wait(10ms + life.gap.time)
      expect not watcher.stderr().contains("exited with 1") and waits(watcher) <= 1
      watcher = launch(if life.has_trial { server_trial_run } else { server_run })
    }

    wait(1m)
    expect watcher.exit_code() is none and starts(watcher) == 1 and waits(watcher) <= 1
    expect modes().last() == "a" and read_file("out/rejected.txt") is none
  })
}
