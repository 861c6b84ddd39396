// The watcher's own folder, where the settings are published. Only what's Approved can go there.
part output/spared

import file_details { Opened }
import io
import streams { LineReader }
import system
import ./checker { Approved }
import ./disk
import ./effective { Settings, Values }
import ./includes { Reading }
import ./origins
import ./processes
import ./record { Record }
import ./syntax

pub const candidate_name = "candidate.conf"
const published_name = "settings.conf"
pub const report_name = "rejected.txt"
const record_name = "last-good.trials"
const lock_name = "last-good.lock"
const service_lock_name = "last-good.service.lock"

pub unique type Output {
  folder: Path,
  pub readonly real_folder: Text,
  hold: Hold,
  has_origins: Bool,     // whether the published file gets the comments of --origins
  keeper: Text? = none,  // the identity of the process that has the service's lock
  protection: Protection = Protection {},
}
  claim @folder == disk.path_of(@real_folder)

// The folder and the lock file that this watcher took, wherever their paths lead now.
type Hold { folder: io.Folder, lock: io.Lock }

// Whether `path` is the file with this name in a real folder, and can't follow a link out of it.
pub spec fn is_file_in(real_folder: Str, name: Str, path: Path) -> Bool {
  disk.path_of(real_folder).inside(name) is some(inside) and inside == path
}

// Settings that are safely in the published file. Only this module can make one.
pub type Published { pub readonly settings: Settings }

pub type Unavailable = in_use | has_other_file(name: Text) | replaced | behind_link

pub Unavailable is Shown {
  fn text(self) -> LogLine {
    match self {
      :in_use => "another watcher is using the --out folder"
      :has_other_file(name) => "the --out folder has a {name} that no watcher wrote"
      :replaced => "the --out folder has just been emptied, removed or replaced"
      :behind_link => "a link has replaced the --out folder, or one above it"
    }
  }
}

pub fn Output.open(folder: Path, has_origins: Bool = false) -> Output {
  refuse_other_files(folder)
  io.make_folders(folder)
  hold = take_hold(folder)

  // The service is told the path once, so publishing mustn't follow a link that's swapped later.
  real_folder = io.real_path(folder)
  Output { folder: disk.path_of(real_folder), real_folder, hold, has_origins }
}

fn refuse_other_files(folder: Path) {
  // The lock file also marks the folder as a watcher's. Without it, these names are someone else's.
  names = io.list_names(folder) catch io.Error { reason: :missing, .. } { [] }
  if not names.has(lock_name) {
    for name in [published_name, candidate_name, report_name, record_name] {
      if names.has(name) { fail Unavailable.has_other_file(name) }
    }
  }
}

// Takes the folder again if someone has emptied, removed or replaced it.
pub fn Output.reclaim(edit self) {
  if @is_held() { return }
  if not leads_to(@folder, @hold.folder) { refuse_other_files(@folder) }

  // Behind a link, the folder wouldn't be off limits to includes.
  io.make_folders(@folder)
  if io.real_path(@folder) != @real_folder { fail Unavailable.behind_link }
  hold = take_hold(@folder)

  // A running service can't be given a new lock, so the file says which process to wait for.
  if @keeper is some(identity) and not @spares(service_lock_name) {
    io.save(@file(service_lock_name), identity, durable: false)
  }

  @hold = hold
}

// Keeps other watchers out of the folder.
fn take_hold(folder: Path) -> Hold {
  lock = io.lock("{folder}/{lock_name}", 0s) catch io.Error { reason: :busy, .. } {
    fail Unavailable.in_use
  }

  io.sync(folder)
  Hold { folder: io.Folder.open_to_read(folder), lock }
}

// The right to start the folder's service. The service takes the lock over, so it lasts until that
// has gone, whatever becomes of the watcher.
pub type ServiceLock { pub readonly lock: io.Lock }

// Returns none while an earlier service, or one of its workers, is still there.
pub fn Output.lock_service(self) -> ServiceLock? {
  @confirm()
  file = @file(service_lock_name)
  lock = io.lock(file, 0s) catch io.Error { reason: :busy, .. } { return none }
  if processes.is_running(io.read(file).utf8_lossy()) { none } else { ServiceLock { lock } }
}

// The service has been started, and its lock is now with the process whose identity is `keeper`.
pub fn Output.note_service(edit self, take keeper: Text?) {
  @keeper = keeper
  @protection.is_published_in_doubt = false
}

// Whether the lock file that's at the folder's path is the very one that this watcher locked.
fn Output.is_held(self) -> Bool { leads_to("{@folder}/{lock_name}", @hold.lock.file) }

fn leads_to(path: Path, opened: any Opened) -> Bool {
  found = file_details.metadata(path, follow: true) else return false
  held = file_details.metadata_of(opened)
  found.device == held.device and found.inode == held.inode
}

// This comes before each change to the folder, since it may have been replaced during a check.
fn Output.confirm(self) {
  claim if succeeds { Output.is_held returned true }

  if not @is_held() { fail Unavailable.replaced }
}

pub fn Output.candidate(self) -> Path { @file(candidate_name) }
pub fn Output.published(self) -> Text { @file(published_name).display() }

// A link at one of these names could lead a save to the operator's own files, and `inside` won't
// follow it.
fn Output.file(self, name: Str) -> Path { @folder.inside(name) else panic("it's a plain name") }

// Replaces the published file in one step. After a failure it has the old text or the new.
pub fn Output.publish(self, approved: Approved) -> Published {
  claim before io.save(_, text, is_durable) {
    text == if @has_origins { origins.render(approved.settings).bytes } else { approved.text.bytes }
      and is_durable
  }

  claim before io.save(path, _, _) {
    is_file_in(@real_folder, "settings.conf", path) and path.display() == @published()
  }

  claim before io.save(_, _, _) { Output.confirm returned _ }
  claim if succeeds {
    identical(result.settings, approved.settings)
      and (io.save returned _
        or (@protection.is_published_in_doubt
          and Output.has_values(values: approved.settings.values) returned true))
  }

  if @leaves_published(approved.settings.values) {
    @confirm()  // Or those values may be in a folder that isn't this watcher's.
  } else if @has_origins {
    @save_published(origins.render(approved.settings))
  } else {
    @save_published(approved.text)
  }

  Published { settings: approved.settings }
}

// Brings the comments of --origins up to date, if the published file has just these values. The
// checker isn't asked, since it's never given the comments.
pub fn Output.update_origins(self, settings: Settings) {
  claim before io.save(path, text, is_durable) {
    @has_origins
      and is_file_in(@real_folder, "settings.conf", path)
      and text == origins.render(settings).bytes
      and is_durable
  }

  claim before io.save(_, _, _) {
    Output.has_values(values: settings.values) returned true and Output.confirm returned _
  }

  if not @has_origins { return }

  text = origins.render(settings)
  if not @holds(text) and @has_values(settings.values) { @save_published(text) }
}

fn Output.save_published(self, text: Str) {
  claim before io.save(_, _, _) {
    Output.confirm_change(name: "settings.conf", text: text) returned _
  }

  @confirm_change(published_name, text)
  io.save(@file(published_name), text)
}

// Whether the published file has exactly this text. If it can't be read, it needs publishing again.
pub fn Output.holds(self, text: Str) -> Bool { @file_is(published_name, text) }

// Whether these values are published, even if their comments are out of date.
pub fn Output.is_published(self, values: Values) -> Bool {
  if @has_origins { @has_values(values) } else { @holds(effective.render(values)) }
}

// The settings that an earlier run published. A file in any other form is someone else's work.
pub fn Output.last_published(self) -> Settings? {
  text = try @without_origins(disk.max_file_bytes)
  var values: Values = Map()
  for line in text.split('\n') {
    parsed = syntax.parse(line) catch _ { return none }
    if parsed is :set(name, value) { values[name] = value }
  }

  if effective.render(values).bytes != text { return none }
  effective.from_earlier_run(values)
}

// The published file, less the comments of --origins if every line has one. They don't count toward
// `max_bytes`, or the option could cost the service its last good settings. Returns none if the
// file is too large or can't be read, or if just some lines have one.
fn Output.without_origins(self, max_bytes: Size) -> List<u8>? {
  var lines = LineReader.new_fail_fast(max(max_bytes, disk.max_file_bytes))
  var text = List<u8>(), commented_lines = 0
  {
    file = file_details.open_regular_file(@file(published_name))
    while file.next_line(edit lines) {
      line = lines.line_with_ending()
      if commented_lines == lines.number - 1 and origins.is_comment(line) {
        commented_lines = lines.number + 1
      } else {
        if line.size > max_bytes - text.size { return none }
        text.extend(line)
      }
    }
  } catch _ {
    return none
  }

  if commented_lines == 0 or commented_lines == lines.number { text } else { none }
}

// Whether the published file has exactly these values, with or without the comments of --origins.
fn Output.has_values(self, values: Values) -> Bool {
  text = effective.render(values)
  @without_origins(text.size) is some(found) and found == text.bytes
}

// Whether a file is known to have exactly this text, or with none, to be missing.
fn Output.file_is(self, name: Str, text: Str?) -> Bool {
  match text {
    some(expected) => io.read(@file(name), max_bytes: expected.size) == expected.bytes
    none => file_details.metadata(@file(name), follow: false) is none
  } catch _ {
    false
  }
}

// With none, removes the report.
pub fn Output.set_report(self, report: Text?) {
  claim before io.save(path, text, _) {
    is_file_in(@real_folder, "rejected.txt", path) and report?.bytes == text
  }

  claim before io.remove(path, _) {
    is_file_in(@real_folder, "rejected.txt", path) and report is none
  }

  claim before io.save(_, _, _) { Output.confirm returned _ }
  claim before io.remove(_, _) { Output.confirm returned _ }
  claim before io.save(_, _, _) {
    Output.confirm_change(name: "rejected.txt", text: report) returned _
  }

  claim before io.remove(_, _) {
    Output.confirm_change(name: "rejected.txt", text: none) returned _
  }

  claim if succeeds { io.save returned _ or io.remove returned _ }

  @confirm_change(report_name, report)
  if report is some(text) {
    io.save(@file(report_name), text, durable: false)
  } else {
    io.remove(@file(report_name), durable: false)
  }
}

// The record of trials, or none if there isn't one.
pub fn Output.read_record(self) -> List<u8>? {
  if @holds_record(none) { return none }
  file_details.open_regular_file(@file(record_name)).read_all()
}

pub fn Output.holds_record(self, record: Str?) -> Bool { @file_is(record_name, record) }

// With none, removes the record. Either change survives a power cut.
pub fn Output.set_record(self, record: Str?) {
  claim before io.save(path, text, is_durable) {
    is_file_in(@real_folder, "last-good.trials", path) and record?.bytes == text and is_durable
  }

  claim before io.remove(path, is_durable) {
    is_file_in(@real_folder, "last-good.trials", path) and record is none and is_durable
  }

  claim before io.save(_, _, _) { Output.confirm returned _ }
  claim before io.remove(_, _) { Output.confirm returned _ }
  claim before io.save(_, _, _) {
    Output.confirm_change(name: "last-good.trials", text: record) returned _
  }

  claim before io.remove(_, _) {
    Output.confirm_change(name: "last-good.trials", text: none) returned _
  }

  claim if succeeds { io.save returned _ or io.remove returned _ }

  @confirm_change(record_name, record)
  if record is some(text) {
    io.save(@file(record_name), text)
  } else {
    io.remove(@file(record_name))
  }
}
