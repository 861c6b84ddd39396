// Watches the steps of a trail with inotify. A link can't be watched itself, since a swap replaces
// it, so each name is watched through the folder that holds it.
import io
import system
import tasks
import unix
import ./disk { Step, Trail }

// Some writes are never followed by a close, such as a truncate by path.
const longest_pause_in_writing = 30s

// How long to spend on the changes that are already queued. In a busy folder they never run out.
const queued_changes_time = 10ms

// What matters about one watched folder. A change to a watched folder or file itself always does.
data Interest { names: Set<Text> = Set(), patterns: Set<Text> = Set() }

// A file that hasn't been closed since it was created or written to.
data Unclosed { since: MonotonicTime, is_written: Bool }

// A path that can't be watched. The reason is :full if the system has run out of watches.
pub data Gap { path: Text, reason: system.FsError }

pub type Watches {
  watcher: unix.Watcher? = none,
  ids: Map<Text, Int> = Map(),  // Two paths have one id if they name the same file or folder.
  interests: Map<Int, Interest> = Map(),
  unclosed: Map<(Int, Text), Unclosed> = Map(),  // by a change's id and name
  written: Set<(Int, Text)> = Set(),  // the files that were written to since the last pause began
  replaced: Set<(Int, Text)> = Set(),  // those that a rename has put in place since then
  pub readonly has_changed: Bool = false,  // whether a step has, since the last pause or wait
  pub readonly gap: Gap? = none,  // If there is one, changes can only be found by reading again.
}
  claim every _, id in @ids { @interests.has(id) }

// The folder or the file that has to be watched for a step.
spec fn watched_path(step: Step) -> Text {
  match step {
    :lookup(path, _) | :listing(path, _) | :contents(path) => path
  }
}

// Whether a step's path is watched, and its name or its pattern is among those that matter there.
spec fn Watches.covers(self, step: Step) -> Bool {
  id = @ids.get(watched_path(step)) else return false
  interest = @interests.get(id) else return false
  match step {
    :lookup(_, name) => interest.names.has(name)
    :listing(_, pattern) => interest.patterns.has(pattern)
    :contents(_) => true
  }
}

spec fn has_gone(path: Text) -> Bool {
  Watches.start_watch(path: path) failed :missing
    or Watches.start_watch(path: path) failed :not_folder
}

pub fn Watches.new() -> Watches { Watches {} }

// Watches this trail in place of the last one. A folder is watched before those inside it, so if
// one is replaced meanwhile, that's either reported or the new one is watched.
pub fn Watches.follow(edit self, trail: Trail) {
  // Each step is watched, unless its path has just gone or there's a gap to say that it isn't.
  claim if @gap is none {
    every step in trail { @covers(step) or has_gone(watched_path(step)) }
  }

  earlier = replace(edit @interests, Map())
  @ids.clear()
  @gap = none
  for step in trail {
    invariant if @gap is none {
      every done in trail {
        _rest.has(done) or @covers(done) or has_gone(watched_path(done))
      }
    }

    @add_step(step)
  }

  now = Clock.monotonic()
  @unclosed.retain((_, file) => now - file.since < longest_pause_in_writing)

  watcher = @watcher else return
  for id, _ in earlier {
    // This fails if the system has already ended the watch, as it does for a removed folder.
    if not @interests.has(id) { _ = Watch.remove(watcher, id) }
  }
}

fn Watches.add_step(edit self, step: Step) {
  claim if @gap is none {
    (old self).gap is none and (@covers(step) or has_gone(watched_path(step)))
  }

  claim every other: Step { not (old self).covers(other) or @covers(other) }

  match step {
    :lookup(folder, name) => if @add(folder) is some(id) { @interests[id].names.add(name) }
    :listing(folder, pattern) => {
      if @add(folder) is some(id) { @interests[id].patterns.add(pattern) }
    }
    // Its folder isn't told of a write through another hard link, or through a bind mount.
    :contents(file) => _ = @add(file)
  }
}

fn Watches.add(edit self, path: Str) -> Int? {
  if @ids.get(path) is some(id) { return id }

  id = @start_watch(path) catch reason {
    // A path that has just gone is reported by the folder above it when it comes back.
    if reason is not :missing | :not_folder and @gap is none { @gap = Gap { path, reason } }
    return none
  }

  @ids[path] = id
  _ = @interests.get_or_insert(id, Interest {})
  id
}

fn Watches.start_watch(edit self, path: Str) -> Int {
  claim before Watch.add(_, watched) { watched == disk.path_of(path) }
  claim if succeeds { Watch.add returned :ok(result) }

  if @watcher is none {
    @watcher = match Watch.open() {
      :ok(opened) => opened
      :failed(reason) => fail reason
    }
  }

  match Watch.add(@watcher else panic("it was just opened"), disk.path_of(path)) {
    :ok(id) => id
    :failed(reason) => fail reason
  }
}

// Returns true as soon as a step may have changed, or false after `limit` or a cancel.
pub fn Watches.wait_for_change(edit self, limit: Duration) -> Bool {
  tasks.limit_waits(limit, () => while not @has_changed and @note_next_changes() {})
  replace(edit @has_changed, false)
}

// Lets `time` pass. The changes that come meanwhile won't end a wait, so the caller has to read
// again.
pub fn Watches.pause(edit self, time: Duration) {
  @written.clear()
  @replaced.clear()
  tasks.limit_waits(time, () => while @note_next_changes() {})
  @has_changed = false
}

// Takes note of the changes so far. They still count at the next `wait_for_change`.
pub fn Watches.note_queued_changes(edit self) {
  tasks.limit_waits(queued_changes_time, () => while @note_next_changes() {})
}

// Returns false once the wait is timed out or canceled.
fn Watches.note_next_changes(edit self) -> Bool {
  watcher = @watcher else {
    _ = tasks.sleep(forever)
    return false
  }

  match Watch.read(watcher) {
    :ok(changes) => for change in changes { @note(change) }
    :timed_out | :canceled => return false
    :failed(_) | :malformed => self = Watches { has_changed: true }  // `follow` starts over.
  }

  true
}

fn Watches.note(edit self, change: unix.Change) {
  claim if (old self).is_relevant(change) or old @has_changed { @has_changed }

  key = (change.id, system.decode_file_name(change.name))
  if change.kind is :closed_after_write | :removed | :moved_away | :moved_here | :watch_ended {
    _ = @unclosed.swap_remove(key)
  }

  if not @is_relevant(change) { return }

  @has_changed = true
  if change.kind is :created | :written {
    @unclosed[key] = Unclosed { since: Clock.monotonic(), is_written: change.kind is :written }
  }

  // A write through a mapping is only reported by its close. But a whole file may also be closed
  // after its rename.
  may_be_mapped = change.kind is :closed_after_write and not @replaced.has(key)
  if change.kind is :created | :written or may_be_mapped { @written.add(key) }
  if change.kind is :moved_here { @replaced.add(key) }
  if change.kind is :events_lost { @replaced.clear() }  // They may have been written to since.
}

// Whether some program is partway through writing a file of the trail. Linux only says so for this
// user's own files, so for the others it goes by the writes and closes that have been reported.
pub fn Watches.is_being_written(self, file: Str) -> Bool {
  is_open: Bool? = io.is_open_for_writing(disk.path_of(file)) catch _ { none }
  if is_open is some(answer) { return answer }

  // A hard link is also created and never closed, but it has its contents from the start.
  @keys_of(file).any(key => {
    @unclosed.get(key) is some(unclosed) and (unclosed.is_written or may_be_empty(file))
  })
}

fn may_be_empty(file: Str) -> Bool {
  ((io.stat(disk.path_of(file))?.size else 0) == 0) catch _ { true }
}

// Whether a write to a file of the trail has been noted since the last pause began.
pub fn Watches.was_written(self, file: Str) -> Bool { @keys_of(file).any(key => @written.has(key)) }

// Whether a rename has put a file of the trail in place since then.
pub fn Watches.was_replaced(self, file: Str) -> Bool {
  @keys_of(file).any(key => @replaced.has(key))
}

// A write is reported by the file's own watch, and by its folder's.
fn Watches.keys_of(self, file: Str) -> List<(Int, Text)> {
  name = file.cut_last('/').1 else panic("a real path has a slash")
  var keys = List<(Int, Text)>()
  if @ids.get(file) is some(id) { keys.push((id, "")) }
  if @ids.get(disk.parent(file)) is some(id) { keys.push((id, copy name)) }
  keys
}

// Whether a change that's reported by a step's watch is about that step, or its whole folder.
spec fn touches(change: unix.Change, step: Step) -> Bool {
  changed = system.decode_file_name(change.name)
  changed.is_empty() or match step {
    :lookup(_, name) => changed == name
    :listing(_, pattern) => disk.matches(pattern, changed)
    :contents(_) => false
  }
}

fn Watches.is_relevant(self, change: unix.Change) -> Bool {
  // No change to a watched step is ignored, whatever its kind.
  claim every step: Step {
    if @covers(step) and @ids.get(watched_path(step)) == change.id and touches(change, step) {
      result
    }
  }

  if change.kind is :events_lost { return true }

  interest = @interests.get(change.id) else return false
  name = system.decode_file_name(change.name)
  name.is_empty()
    or interest.names.has(name)
    or interest.patterns.any(pattern => disk.matches(pattern, name))
}
