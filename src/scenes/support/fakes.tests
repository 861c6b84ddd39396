// The checker, the service and the health program that the simulated machine has.
import io
import sockets
import tasks
import unix

// What the other programs have seen.
pub shared port Seen = Sightings { add_load, loads, add_check, checks, add_exam, exams, last_load }

pub data Sightings {
  loaded: List<Text> = [],
  checked: List<Text> = [],
  examined: List<Text> = [],
  loaded_at: Moment = Moment.epoch(),
}

pub fn Sightings.add_load(edit self, take text: Text, now: Moment) {
  @loaded.push(text)
  @loaded_at = now
}

pub fn Sightings.last_load(self) -> Moment { @loaded_at }

pub fn Sightings.loads(self) -> List<Text> { @loaded }

pub fn Sightings.add_check(edit self, take text: Text) { @checked.push(text) }

pub fn Sightings.checks(self) -> List<Text> { @checked }

pub fn Sightings.add_exam(edit self, take text: Text) { @examined.push(text) }

pub fn Sightings.exams(self) -> List<Text> { @examined }

// Rejects any line with "bad" in it, rejects "odd" without saying where, and takes ten seconds over
// "slow". It rejects everything while there's a file named outage, and prints that file's text with
// its own argument for PATH.
fn fake_checker() -> u8 {
  [file] = Env.args() else panic("a checker is given one file")
  text = io.read_text("{file}")
  if text.contains("slow") { _ = tasks.sleep(10s) }
  if text.contains("odd") { return 1 }
  if io.exists("outage") {
    io.write_stdout(io.read_text("outage").replace("PATH", "{file}"))
    return 1
  }

  for at, line in text.lines() {
    if line.contains("bad") { return io.report(1, "{file}:{at + 1}: that's bad") }
  }

  Seen.add_check(text)
  0
}

// Loads its settings at the start and at each signal. It exits with 7 if they say "quit", with 3 if
// they say "crash", and with 0 three seconds after they say "fade". Its signal is SIGHUP unless its
// argument names another, and the others kill it.
fn fake_service() -> u8 {
  file = Env.get("LAST_GOOD_SETTINGS") else panic("the service is told where its settings are")
  signal: unix.SignalKind = match Env.args().first().map(name => "{name}") else "hup" {
    "usr1" => :usr1
    "usr2" => :usr2
    else => :hup
  }

  _ = tasks.sleep(500ms)  // Even its own signal would kill it in this time.
  sockets.receive_signals([signal], signals => {
    loop {
      text = io.read_text("{file}")

      // The service only ever gets what the checker passed.
      expect Seen.checks().has(without_comments(text))
      Seen.add_load(text, Clock.now())
      if text.contains("quit") { return 7 }
      if text.contains("crash") { return 3 }
      if signals.next(if text.contains("fade") { 3s } else { forever }) is none { return 0 }
    }
  })
}

// The same service, but it holds a port, exits with 1 if that's taken, and takes three seconds to
// exit after SIGTERM.
fn fake_server() -> u8 {
  _port = io.lock("port", 0s) catch io.Error { reason: :busy, .. } {
    return io.report(1, "the port is taken")
  }

  // The simulated machine doesn't give a child its parent's lock, so this takes it as soon as the
  // watcher lets go. test/restarts.sh has the real thing.
  _inherited = io.lock("out/last-good.service.lock")

  (code, _) = sockets.until_signal([:term], 1m, () => {
    code = fake_service()
    if tasks.is_canceled() { _ = tasks.uncanceled(1m, () => tasks.sleep(3s)) }
    code
  })

  code
}

pub fn without_comments(text: Str) -> Text {
  text.split('\n').filter(line => not line.starts_with("# ")).join("\n")
}

// Fails if the published settings say "sick", until there's a file named cure, and takes five
// seconds if they say "lazy".
fn fake_health() -> u8 {
  expect Env.args().is_empty()
  file = Env.get("LAST_GOOD_SETTINGS") else panic("it's told where the settings are")
  text = io.read_text("{file}")
  Seen.add_exam(text)
  if text.contains("lazy") { _ = tasks.sleep(5s) }
  if text.contains("sick") and not io.exists("cure") { io.report(1, "it feels unwell") } else { 0 }
}

pub fn other_program(name: Str) -> u8 {
  match name {
    "checker" => fake_checker()
    "service" => fake_service()
    "server" => fake_server()
    "health" => fake_health()
    else => panic("there's no program named {name}")
  } catch _ {
    99
  }
}
