// Reads a settings file and all that it includes. It carries on past every problem, so that the
// trail still has the links to each file that can be reached.
import io
import ./disk { Trail, Unreadable, View }
import ./effective { Assignment, Settings }
import ./problem { Place, Problem }
import ./syntax

// A file that isn't settings at all may have millions of bad lines.
const max_listed_mistakes = 100

// The settings only mean something if there are no problems.
pub data Reading {
  settings: Settings,
  problems: List<Problem>,
  trail: Trail,
  refused: List<Include> = [],  // those that lead into the --out folder
  is_settled: Bool = false,     // If not, a file may have been caught half written.
}

pub fn Reading.leads_into_out(self) -> Bool { not @refused.is_empty() }

type Work = assign(Assignment) | report(Problem) | include(Include) | finish(file: Text)

// `folder` is where a relative path starts. Only the top file has no `place`.
pub type Include {
  folder: Text,
  path: Text,
  is_pattern: Bool = false,
  is_optional: Bool = false,
  place: Place?,
}

type Progress = started | finished

// A Reader goes backward, from the last line to the first. So when it meets a file for a second
// time, each of that file's values is already overridden by itself, and the file can be skipped.
// Going forward, 30 files that each include the next one twice would take a billion steps.
type Reader {
  view: View,
  pending: List<Work>,
  files: Map<Text, Progress> = Map(),
  assignments: List<Assignment> = [],
  problems: List<Problem> = [],
  refused: List<Include> = [],
}

// `top` is an absolute path, and may have links in it. Nothing is read from the real folder
// `out`, since settings that included what's published could never drop a name.
pub fn read(top: Str, out: Text? = none) -> Reading {
  // The trail has all that the reading depends on, whatever problems it has.
  claim never uses files except [View.look_up, View.list, View.read]
  claim disk.has_every_step(result.trail)

  // A name only gets one answer, so a link leads to the same release for every file.
  claim every View.look_up(_, folder, name) returned first {
    every View.look_up(_, other_folder, other_name) returned second {
      if (folder, name) == (other_folder, other_name) { first == second }
    }
  }

  // Whatever is included by mistake, only so much of it is held in memory.
  claim before io.File.read_all(_, max_bytes) { max_bytes <= 64 << 20 }

  first = Include { folder: "/", path: top, place: none }
  var reader = Reader { view: View.new(out), pending: [:include(first)] }
  reader.work_through()
  reader.assignments.reverse()
  reader.problems.reverse()
  settings = effective.combine(reader.assignments)
  Reading { settings, problems: reader.problems, trail: reader.view.trail, refused: reader.refused }
}

// The names in the real folder `out` that a reading would have come to if it weren't refused them,
// whether by a path, a pattern, a link or another file there. They needn't exist.
pub fn Reading.names_in(self, out: Str) -> Set<Text> {
  var reader = Reader { view: View.new(), pending: @refused.map(include => Work.include(include)) }
  reader.work_through()
  Set.of(reader.view.trail.filter_map(step => {
    if step is :lookup(folder, name) and folder == out { copy name } else { none }
  }))
}

fn Reader.work_through(edit self) {
  claim @view.extends((old self).view) and @view.is_complete()

  while @pending.pop() is some(work) {
    invariant @view.extends((old self).view) and @view.is_complete()

    match take work {
      :assign(assignment) => @assignments.push(assignment)
      :report(problem) => @problems.push(problem)
      :include(include) if include.is_pattern => @expand(include) catch e { @skip(include, e) }
      :include(include) => @include_file(include) catch e { @skip(include, e) }
      :finish(file) => @files[file] = :finished
    }
  }
}

fn Reader.skip(edit self, include: Include, reason: Unreadable) {
  // A link that leads nowhere is a broken deployment, so being optional doesn't excuse it.
  if reason is :missing(_) and include.is_optional { return }
  if reason is :off_limits(_) { @refused.push(include) }
  @problems.push(include.problem("{reason}"))
}

fn Reader.expand(edit self, include: Include) {
  claim @view.extends((old self).view) and @view.is_complete()

  name_start = if include.path.find_last('/') is some(slash) { slash + 1 } else { 0 }
  folder = @view.find_folder(include.folder, include.path[..name_start])
  for name in @view.list(folder, include.path[name_start..]) {
    @pending.push(:include(Include { folder, path: name, place: include.place }))
  }
}

fn Reader.include_file(edit self, include: Include) {
  claim @view.extends((old self).view) and @view.is_complete()

  file = @view.find_file(include.folder, include.path)
  match @files.get(file) {
    some(:finished) => {}
    some(:started) => @problems.push(include.problem("{file} would include itself"))
    none => {
      contents = @view.read(file)
      @files[file] = :started
      @pending.push(:finish(file))
      @add_lines(file, contents)
    }
  }
}

fn Reader.add_lines(edit self, file: Str, contents: [u8]) {
  var mistakes = 0
  syntax.each_line(contents, (number, text) => {
    place = Place { file, line: number }
    line = syntax.parse(text) catch mistake {
      mistakes += 1
      if mistakes <= max_listed_mistakes {
        @pending.push(:report(Problem { place, message: mistake.message }))
      } else if mistakes == max_listed_mistakes + 1 {
        @pending.push(:report(Problem { place, message: "too many bad lines to list the rest" }))
      }

      return
    }

    match take line {
      :blank => {}
      :set(name, value) => @pending.push(:assign(Assignment { name, value, place }))
      :include(path, is_optional) => {
        is_pattern = syntax.has_wildcard(path)
        include = Include { folder: disk.parent(file), path, is_pattern, is_optional, place }
        @pending.push(:include(include))
      }
    }
  })
}

fn Include.problem(self, reason: Str) -> Problem {
  Problem { place: @place, message: "can't read {@path}: {reason}" }
}
