// Keeps a second watcher, and a second service, out of the folder.
part of output

// The folder and the lock file that this watcher took, wherever their paths lead now.
type Hold { folder: io.Folder, lock: io.Lock }

pub type Unavailable = in_use | has_other_file(name: Text) | replaced | behind_link

pub Unavailable is Shown {
  fn text(self) -> LogLine {
    match self {
      :in_use => "another watcher is using the --out folder"
      :has_other_file(name) => "the --out folder has a {name} that no watcher wrote"
      :replaced => "the --out folder has just been emptied, removed or replaced"
      :behind_link => "a link has replaced the --out folder, or one above it"
    }
  }
}

pub fn Output.open(folder: Path, has_origins: Bool = false) -> Output {
  refuse_other_files(folder)
  io.make_folders(folder)
  hold = take_hold(folder)

  // The service is told the path once, so publishing mustn't follow a link that's swapped later.
  real_folder = io.real_path(folder)
  Output { folder: disk.path_of(real_folder), real_folder, hold, has_origins }
}

fn refuse_other_files(folder: Path) {
  // The lock file also marks the folder as a watcher's. Without it, these names are someone else's.
  names = io.list_names(folder) catch io.Error { reason: :missing, .. } { [] }
  if not names.has(lock_name) {
    for name in [published_name, candidate_name, report_name, record_name] {
      if names.has(name) { fail Unavailable.has_other_file(name) }
    }
  }
}

// Keeps other watchers out of the folder.
fn take_hold(folder: Path) -> Hold {
  lock = io.lock("{folder}/{lock_name}", 0s) catch io.Error { reason: :busy, .. } {
    fail Unavailable.in_use
  }

  io.sync(folder)
  Hold { folder: io.Folder.open_to_read(folder), lock }
}

// Takes the folder again if someone has emptied, removed or replaced it.
pub fn Output.reclaim(edit self) {
  if @still_has_lock() { return }
  if not leads_to(@folder, @hold.folder) { refuse_other_files(@folder) }

  // Behind a link, the folder wouldn't be off limits to includes.
  io.make_folders(@folder)
  if io.real_path(@folder) != @real_folder { fail Unavailable.behind_link }
  hold = take_hold(@folder)

  // A running service can't be given a new lock, so the file says which process to wait for.
  if @keeper is some(identity) and not @spares(service_lock_name) {
    io.save(@file(service_lock_name), identity, durable: false)
  }

  @hold = hold
}

// The folder may have been replaced during a check, so this comes before each change to it, apart
// from those by which `open` and `reclaim` take it.
fn Output.confirm(self) {
  claim if succeeds { Output.still_has_lock returned true }

  if not @still_has_lock() { fail Unavailable.replaced }
}

// Whether the lock file that's at the folder's path is the very one that this watcher locked.
fn Output.still_has_lock(self) -> Bool { leads_to("{@folder}/{lock_name}", @hold.lock.file) }

fn leads_to(path: Path, opened: any Opened) -> Bool {
  found = file_details.metadata(path, follow: true) else return false
  held = file_details.metadata_of(opened)
  found.device == held.device and found.inode == held.inode
}

// The right to start the folder's service. The service takes the lock over, so it lasts until that
// has gone, whatever becomes of the watcher.
pub type ServiceLock { pub readonly lock: io.Lock }

// Returns none while an earlier service, or one of its workers, is still there.
pub fn Output.lock_service(self) -> ServiceLock? {
  @confirm()
  file = @file(service_lock_name)
  lock = io.lock(file, 0s) catch io.Error { reason: :busy, .. } { return none }
  if processes.is_running(io.read(file).utf8_lossy()) { none } else { ServiceLock { lock } }
}

// The service has been started, and its lock is now with the process whose identity is `keeper`.
pub fn Output.note_service(edit self, take keeper: Text?) {
  @keeper = keeper
  @protection.is_published_in_doubt = false
}
