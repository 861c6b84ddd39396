// last-good show FILE
import cli
import io
import system
import ./disk
import ./effective
import ./includes

// Keeps a service on the last settings that passed a checker.
type Command =
  | show(file: cli.File)  // print the effective settings

Command is cli.Cli

// Makes a path absolute, and keeps its links. That includes those that the shell took to reach the
// working folder, so that after `cd /srv/current`, a swap of `current` still counts.
fn absolute(path: Str) -> Text {
  if path.starts_with("/") { return copy path }
  if Env.get("PWD") is some(folder) and folder.starts_with("/") {
    // A parent that isn't a shell may have left any path in PWD.
    is_current = io.is_same_file("{folder}", ".") catch _ { false }
    if is_current { return disk.join(folder, path) }
  }

  disk.join(io.real_path("."), path)
}

fn show(file: cli.File) -> u8 {
  reading = includes.read(absolute(file.text()))
  for problem in reading.problems { io.print_error(problem.line()) }
  if not reading.problems.is_empty() { return 1 }

  io.write_stdout(effective.render(reading.settings.values))
  0
}

fn main() -> u8 {
  command = cli.read<Command>("last-good") catch e { return cli.report(e) }
  match command {
    :show(file) => show(file) catch e { io.report(2, "last-good: {e}") }
  }
}
