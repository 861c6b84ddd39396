// last-good show FILE
import cli
import io
import ./problem { Place, Problem }
import ./syntax

// Keeps a service on the last settings that passed a checker.
type Command =
  | show(file: cli.File)  // print the settings

Command is cli.Cli

fn show(file: cli.File) -> u8 {
  contents = io.read(file.path()) catch e { return io.report(1, "last-good: {e}") }
  var exit_code: u8 = 0
  syntax.each_line(contents, (number, text) => {
    line = syntax.parse(text) catch mistake {
      place = Place { file: file.text(), line: number }
      io.print_error(Problem { place, message: mistake.message }.line())
      exit_code = 1
      return
    }

    if line is :set(name, value) { Console.print("{name} = {value}") }
  })

  exit_code
}

fn main() -> u8 {
  command = cli.read<Command>("last-good") catch e { return cli.report(e) }
  match command {
    :show(file) => show(file)
  }
}
