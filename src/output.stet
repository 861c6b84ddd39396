// The watcher's own folder, where the settings are published. Only what's Approved can go there.
import io
import system
import ./checker { Approved }
import ./disk
import ./effective { Settings }

pub const candidate_name = "candidate.conf"
const published_name = "settings.conf"
pub const report_name = "rejected.txt"
const lock_name = "last-good.lock"

pub unique type Output { folder: Path, pub readonly real_folder: Text, lock: io.Lock }
  claim @folder == disk.path_of(@real_folder)

// Whether `path` is the file with this name in a real folder, and can't follow a link out of it.
pub spec fn is_file_in(real_folder: Str, name: Str, path: Path) -> Bool {
  disk.path_of(real_folder).inside(name) is some(inside) and inside == path
}

// Settings that are safely in the published file. Only this module can make one.
pub type Published { pub readonly settings: Settings }

pub type Unavailable = in_use | has_other_file(name: Text)

pub Unavailable is Shown {
  fn text(self) -> LogLine {
    match self {
      :in_use => "another watcher is using the --out folder"
      :has_other_file(name) => "the --out folder has a {name} that no watcher wrote"
    }
  }
}

pub fn Output.open(folder: Path) -> Output {
  refuse_other_files(folder)
  lock = claim_folder(folder)

  // The service is told the path once, so publishing mustn't follow a link that's swapped later.
  real_folder = io.real_path(folder)
  Output { folder: disk.path_of(real_folder), real_folder, lock }
}

fn refuse_other_files(folder: Path) {
  // The lock file also marks the folder as a watcher's. Without it, these names are someone else's.
  names = io.list_names(folder) catch io.Error { reason: :missing, .. } { [] }
  if not names.has(lock_name) {
    for name in [published_name, candidate_name, report_name] {
      if names.has(name) { fail Unavailable.has_other_file(name) }
    }
  }
}

// Takes the folder again if someone has emptied or removed it.
pub fn Output.reclaim(edit self) {
  if io.exists("{@folder}/{lock_name}") { return }

  // If a link has taken its place, the files there aren't the ones that this watcher wrote.
  if io.exists(@folder) and io.real_path(@folder) != @real_folder { refuse_other_files(@folder) }
  @lock = claim_folder(@folder)
}

// Creates the folder if it's missing, and keeps other watchers out of it.
fn claim_folder(folder: Path) -> io.Lock {
  io.make_folders(folder)
  lock = io.lock("{folder}/{lock_name}", 0s) catch io.Error { reason: :busy, .. } {
    fail Unavailable.in_use
  }

  io.sync(folder)
  lock
}

pub fn Output.candidate(self) -> Path { @file(candidate_name) }
pub fn Output.published(self) -> Text { @file(published_name).display() }

// A link at one of these names could lead a save to the operator's own files, and `inside` won't
// follow it.
fn Output.file(self, name: Str) -> Path { @folder.inside(name) else panic("it's a plain name") }

// Replaces the published file in one step. After a failure it has the old text or the new.
pub fn Output.publish(self, approved: Approved) -> Published {
  claim before io.save(_, text, is_durable) { text == approved.text.bytes and is_durable }
  claim before io.save(path, _, _) {
    is_file_in(@real_folder, "settings.conf", path) and path.display() == @published()
  }

  claim if succeeds {
    io.save returned _ and identical(result.settings, approved.settings)
  }

  io.save(@file(published_name), approved.text)
  Published { settings: approved.settings }
}

// Whether the published file has exactly this text. If it can't be read, it needs publishing again.
pub fn Output.holds(self, text: Str) -> Bool {
  (io.read(@file(published_name), max_bytes: text.size) == text.bytes) catch _ { false }
}

// With none, removes the report.
pub fn Output.set_report(self, report: Text?) {
  claim before io.save(path, text, _) {
    is_file_in(@real_folder, "rejected.txt", path) and report?.bytes == text
  }

  claim before io.remove(path, _) {
    is_file_in(@real_folder, "rejected.txt", path) and report is none
  }

  claim if succeeds { io.save returned _ or io.remove returned _ }

  if report is some(text) {
    io.save(@file(report_name), text, durable: false)
  } else {
    io.remove(@file(report_name), durable: false)
  }
}
