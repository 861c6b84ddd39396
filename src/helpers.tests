// Helpers for several modules' tests. Relative paths start in the fake disk's /here.
import file_details
import io
import system
import ./effective { Assignment, Settings }
import ./problem { Place }

pub fn put_file(path: Str, contents: Str) {
  make_parent(path)
  io.save(system.any_path(path), contents)
}

// Opens a file, adds to it and closes it, as a shell's `>>` does, or with `empties`, its `>`.
pub fn write_in_place(path: Path, text: Str, empties: Bool = false) {
  {
    file = io.open_to_write(path, durable: false)
    if empties { file.resize(0) }
    file.add(text)
    _ = take file
    _ = io.exists(path)  // The fake disk only reports the close at its next call.
  } catch e {
    panic("{e}")
  }
}

// Replaces a link in one step, as `ln -s` and then `mv -T` do.
pub fn put_link(path: Str, target: Str) {
  make_parent(path)
  draft = system.any_path("{path}.new")
  io.remove(draft)  // A simulated power failure may have left one.
  file_details.make_symlink(system.any_path(target), draft)
  io.rename(draft, system.any_path(path))
}

fn make_parent(path: Str) {
  if path.cut_last('/') is (folder, some(_)) { io.make_folders(system.any_path(folder)) }
}

// The settings of a file named f that has these lines.
pub fn settings_of(pairs: [(Str, Str)]) -> Settings {
  effective.combine(List.filled_by(pairs.size, at => {
    Assignment { name: pairs[at].0, value: pairs[at].1, place: Place { file: "f", line: at + 1 } }
  }))
}
