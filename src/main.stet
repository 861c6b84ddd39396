// last-good show FILE
import cli
import io
import ./disk
import ./effective { Assignment }
import ./problem { Place, Problem }
import ./syntax

// Keeps a service on the last settings that passed a checker.
type Command =
  | show(file: cli.File)  // print the effective settings

Command is cli.Cli

fn show(file: cli.File) -> u8 {
  var view = disk.View.new()
  (real, contents) = {
    found = view.find_file(io.real_path("."), file.text())
    (found, view.read(found))
  } catch e {
    return io.report(1, "last-good: {e}")
  }

  var assignments = List<Assignment>(), problems = List<Problem>()
  syntax.each_line(contents, (number, text) => {
    place = Place { file: real, line: number }
    line = syntax.parse(text) catch mistake {
      problems.push(Problem { place, message: mistake.message })
      return
    }

    if line is :set(name, value) { assignments.push(Assignment { name, value, place }) }
  })

  for problem in problems { io.print_error(problem.line()) }
  if not problems.is_empty() { return 1 }

  io.write_stdout(effective.render(effective.combine(assignments).values)) catch e {
    return io.report(1, "last-good: {e}")
  }

  0
}

fn main() -> u8 {
  command = cli.read<Command>("last-good") catch e { return cli.report(e) }
  match command {
    :show(file) => show(file)
  }
}
