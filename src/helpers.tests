// Helpers for several modules' tests. Relative paths start in the fake disk's /here.
import file_details
import io
import system
import ./effective { Assignment, Settings }
import ./problem { Place }

pub fn put_file(path: Str, contents: Str) {
  make_parent(path)
  io.save(system.any_path(path), contents)
}

// Replaces a link in one step, as `ln -s` and then `mv -T` do.
pub fn put_link(path: Str, target: Str) {
  make_parent(path)
  draft = system.any_path("{path}.new")
  io.remove(draft)  // A simulated power failure may have left one.
  file_details.make_symlink(system.any_path(target), draft)
  io.rename(draft, system.any_path(path))
}

fn make_parent(path: Str) {
  if path.cut_last('/') is (folder, some(_)) { io.make_folders(system.any_path(folder)) }
}

// For a step inside a closure that can't fail, such as a scene.
pub fn or_panic<R: Owned>(step: fn() -> R fails io.Error) -> R {
  step() catch e { panic("{e}") }
}

// The usual such steps.
pub fn save(path: Str, contents: Str) { or_panic(() => put_file(path, contents)) }
pub fn link(path: Str, target: Str) { or_panic(() => put_link(path, target)) }
pub fn move(from: Path, to: Path) { or_panic(() => io.rename(from, to)) }
pub fn remove(path: Path) { or_panic(() => io.remove(path)) }
pub fn remove_tree(path: Path) { or_panic(() => io.remove_tree(path)) }
pub fn names_in(folder: Path) -> List<Text> { or_panic(() => io.list_names(folder)) }

// Opens a file, adds to it and closes it, as a shell's `>>` does, or with `empties`, its `>`.
pub fn write_in_place(path: Path, text: Str, empties: Bool = false) {
  or_panic(() => {
    file = io.open_to_write(path, durable: false)
    if empties { file.resize(0) }
    file.add(text)
    _ = take file
    _ = io.exists(path)  // The fake disk only reports the close at its next call.
  })
}

// The settings of a file named f that has these lines.
pub fn settings_of(pairs: [(Str, Str)]) -> Settings {
  effective.combine(List.filled_by(pairs.size, at => {
    Assignment { name: pairs[at].0, value: pairs[at].1, place: Place { file: "f", line: at + 1 } }
  }))
}
