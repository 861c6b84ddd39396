// last-good run --settings FILE --check PROGRAM --out FOLDER SERVICE [ARGUMENT...]
// last-good show [--origins] FILE
must only panic explicitly  // If the watcher crashed on a bad edit, the service would stop too.

import cli
import exec
import io
import sockets
import system
import unix
import ./checker { Checker }
import ./disk
import ./effective
import ./hangups { Hangups }
import ./health { Health }
import ./includes
import ./origins
import ./output { Output }
import ./service { Service, describe }
import ./source { Source }
import ./trials { Terms, Trials }
import ./watcher { Watcher }

// No values are published but those that the checker has just approved.
claim before Output.publish(_, approved) {
  last Checker.check returned :approved(latest) and identical(latest, approved)
}

// Apart from making and locking the output folder, and whatever other programs do, files are only
// changed by the saves and the removal that `Watcher.run` makes claims about.
claim never uses files except [files.read, Output.open, Watcher.run]

claim never uses files except [
  files.read,
  io.save,
  io.remove,
  io.make_folders,
  io.lock,
  io.sync,
  exec.start,
  exec.run_streaming,
]

claim never uses io.save except [
  Checker.check,
  Output.reclaim,
  Output.publish,
  Output.update_origins,
  Output.set_report,
  Output.set_record,
]

claim never uses io.remove except [Output.set_report, Output.set_record]

// Of those, the ones that publish, report or record go through the two functions that claim to
// confirm the folder and to spare the operator's files.
claim never uses io.save except [Checker.check, Output.reclaim, Output.save]
claim never uses io.remove except [Output.save_or_remove]

// Keeps a service on the last settings that passed a checker.
type Command =
  | run(Run)                    // start a service, and reload it whenever its settings change
  | show(file: cli.File, Show)  // print the effective settings

data Show {
  origins: Bool,  // put the file and line of each value in a comment above it
}

data Run {
  settings: cli.File,             // the file that includes the others
  check: cli.Setting,             // a program that's given a file, and exits with 0 if it's good
  out: cli.File,                  // the folder to publish settings.conf in
  signal: ReloadSignal = :hup,    // what makes the service reload
  settle: Interval = 200ms,       // how long the files have to stay the same
  rescan: Interval = 30s,         // how often to read them even if no change is reported
  check_timeout: Interval = 30s,  // how long the checker or the health program may take
  warm_up: Interval = 5s,         // how long the service needs before it can be signaled
  stop_timeout: Interval = 10s,   // how long it gets between SIGTERM and SIGKILL
  trial: Interval?,               // how long it has to run on new values before they're trusted
  health: cli.Setting?,           // a program that has to exit with 0 when that time is up
  origins: Bool,                  // put the file and line of each value in a comment above it
  service: cli.Setting,
  arguments: cli.Rest,
} where health is none or trial is not none, "--health needs --trial"

type Interval = Duration where 1ms <= it <= 24h, "has to be from 1ms to 24h"

table ReloadSignal | kind: unix.SignalKind {
  hup              | :hup
  usr1             | :usr1
  usr2             | :usr2
}

Command is cli.Cli
Show is cli.Cli

Run is cli.Cli {
  settings as "--settings FILE"
  check as "--check PROGRAM"
  out as "--out FOLDER"
  signal as "--signal"
  trial as "--trial TIME"
  health as "--health PROGRAM"
  service as "SERVICE"
  arguments as "ARGUMENT"
}

// Makes a path absolute, and keeps its links. That includes those that the shell took to reach the
// working folder, so that after `cd /srv/current`, a swap of `current` still counts.
fn absolute(path: Str) -> Text {
  if path.starts_with("/") { return copy path }
  if Env.get("PWD") is some(folder) and folder.starts_with("/") {
    // A parent that isn't a shell may have left any path in PWD.
    is_current = io.is_same_file("{folder}", ".") catch _ { false }
    if is_current { return disk.join(folder, path) }
  }

  disk.join(io.real_path("."), path)
}

fn show(file: cli.File, options: Show) -> u8 {
  reading = includes.read(absolute(file.text()))
  for problem in reading.problems { io.print_error(problem.line()) }
  if not reading.problems.is_empty() { return 1 }

  settings = reading.settings
  text = if options.origins { origins.render(settings) } else { effective.render(settings.values) }
  io.write_stdout(text)
  0
}

fn run(options: Run) -> u8 {
  // A reload sends the signal that --signal names. Any other signal is to stop a program.
  claim before Service.reload(service, _, _, _) {
    service.reload_signal.name == options.signal.name
  }

  claim never uses Exec.signal except [Service.reload, exec.stop, Checker.run, Health.examine]
  claim never uses Service.reload except [Watcher.update, Watcher.go_back]

  hangups = Hangups.listen()
  checker = Checker { program: options.check.setting(), time_limit: options.check_timeout }
  service = Service {
    program: options.service.setting(),
    arguments: options.arguments.texts(),
    reload_signal: options.signal.kind,
    warm_up_time: options.warm_up,
    stop_time: options.stop_timeout,
  }

  // A mistyped name would otherwise only show once the settings were good, or look like their
  // fault.
  exec.check_exists(checker.command(options.settings.path())) catch e {
    return io.report(2, "last-good: can't run the checker {options.check.text()}: {e}")
  }

  exec.check_exists(service.command()) catch e {
    return io.report(2, "last-good: can't run the service {options.service.text()}: {e}")
  }

  health = options.health.map(program => {
    Health { program: program.setting(), time_limit: options.check_timeout }
  })

  if health is some(given) {
    exec.check_exists(given.command()) catch e {
      return io.report(2, "last-good: can't run the health program {given.program}: {e}")
    }
  }

  output = Output.open(options.out.path(), options.origins)
  source = Source.new(absolute(options.settings.text()), output.real_folder, options.settle)
  terms = options.trial.map(time => Terms { time, health })
  trials = Trials.open(terms, output)
  var watcher = Watcher.new(source, checker, output, service, trials, hangups, options.rescan)

  // The extra time is for stopping a checker, and for seeing a killed service go.
  grace = options.stop_timeout + 15s
  (end, received) = sockets.until_signal([:term, :int, :quit], grace, () => watcher.run())

  if received is some(signal) { Signals.exit_with_signal(signal) }
  ending = end else return 0
  code: u8 = match ending {
    :exited(number) => exit_code(0, number)
    :killed(signal) => exit_code(128, signal)
    :gone | :timed_out => 1
  }

  io.report(code, "{system.unquoted_line(describe(ending))}")
}

fn exit_code(base: u8, number: Int) -> u8 {
  u8.of(number)?.checked_add(base) else panic("Linux's exit codes and signal numbers are small")
}

fn main() -> u8 {
  system.private_file_modes()  // The settings may have secrets from files that few can read.
  command = cli.read<Command>("last-good") catch e { return cli.report(e) }
  match command {
    :run(options) => run(options)
    :show(file, options) => show(file, options)
  } catch e {
    io.report(2, "last-good: {e}")
  }
}
