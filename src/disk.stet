// Follows a path one name at a time, as the kernel does, and records every name that it depends on.
// The kernel would only say where a path ends, and not which links it went through.
//
// A "real" path here is absolute, and has no link, . or .. in it.
import file_details
import glob
import io
import system

const max_links = 40  // Linux gives up on a path after this many.

// A larger file is surely a log or a dump, and running out of memory would stop the service.
const max_file_mib = 64
pub const max_file_bytes = max_file_mib << 20

// Something on the disk that a reading depends on. Its paths are real.
pub type Step =
  | lookup(folder: Text, name: Text)  // whether or not the name exists
  | listing(folder: Text, pattern: Text)
  | contents(file: Text)

// Steps in the order that they were taken, so a folder's own lookup comes before those inside it.
pub type Trail = Set<Step>

pub type Unreadable =
  | missing(path: Text)
  | dangling_link(link: Text, target: Text)
  | link_loop(link: Text)
  | not_folder(path: Text)
  | not_file(path: Text)
  | too_large(path: Text)
  | off_limits(folder: Text)
  | failed(path: Text, reason: system.FsError)

pub Unreadable is Shown {
  fn text(self) -> Text {
    match self {
      :missing(path) => "{path} doesn't exist"
      :dangling_link(link, target) => "the link {link} leads to {target}, which doesn't exist"
      :link_loop(link) => "the link {link} is in a loop, or a chain of over {max_links}"
      :not_folder(path) => "{path} isn't a folder"
      :not_file(path) => "{path} isn't a regular file"
      :too_large(path) => "{path} is larger than {max_file_mib} MiB"
      :off_limits(folder) => "{folder} is the --out folder, so it can't hold settings files"
      :failed(path, reason) => "{path}: {reason}"
    }
  }
}

pub type Entry = missing | folder | file | link(target: Text) | special

// The disk as one reading of the settings sees it. Each name is only looked up once, so a link
// that's swapped partway through leads to the same release for every file.
pub type View {
  off_limits: Text?,
  entries: Map<(Text, Text), Entry> = Map(),  // by folder and name
  pub readonly trail: Trail = Set(),
}
  claim every key, _ in @entries { @trail.has(:lookup(key.0, key.1)) }

// Whether the trail has each name that's been looked up, each folder that's been listed and each
// file that's been read, even if that failed. What's off limits is refused without a look.
pub spec fn has_every_step(trail: Trail) -> Bool {
  every View.look_up(_, folder, name) returned _ { trail.has(:lookup(folder, name)) }
    and every View.look_up(_, folder, name) failed reason {
      reason is :off_limits(_) or trail.has(:lookup(folder, name))
    }
    and every View.list(_, folder, pattern) returned _ { trail.has(:listing(folder, pattern)) }
    and every View.list(_, folder, pattern) failed reason {
      reason is :off_limits(_) or trail.has(:listing(folder, pattern))
    }
    and every View.read(_, file) returned _ { trail.has(:contents(file)) }
    and every View.read(_, file) failed _ { trail.has(:contents(file)) }
}

// Whether this view has every step so far, and remembers the answer that each name was given.
pub spec fn View.is_complete(self) -> Bool {
  has_every_step(@trail)
    and every View.look_up(_, folder, name) returned entry { @entries.get((folder, name)) == entry }
}

// Whether this view has all the steps and answers that an earlier one had.
pub spec fn View.extends(self, earlier: View) -> Bool {
  every step in earlier.trail { @trail.has(step) }
    and every key, entry in earlier.entries { @entries.get(key) == entry }
}

// Nothing can be reached through the real folder `off_limits`.
pub fn View.new(take off_limits: Text? = none) -> View { View { off_limits } }

// Returns the real path of the regular file that `path` leads to from the real folder `start`.
pub fn View.find_file(edit self, start: Str, path: Str) -> Text {
  (real, entry) = @resolve(start, path)
  if entry is not :file { fail Unreadable.not_file(real) }
  real
}

// Like `find_file`, for a folder.
pub fn View.find_folder(edit self, start: Str, path: Str) -> Text {
  (real, entry) = @resolve(start, path)
  if entry is not :folder { fail Unreadable.not_folder(real) }
  real
}

// Returns the names in a real folder that match a pattern, sorted.
pub fn View.list(edit self, folder: Str, pattern: Str) -> List<Text> {
  claim @extends(old self) and (fails :off_limits(_) or @trail.has(:listing(folder, pattern)))
  claim before io.list_names(path) { path == path_of(folder) }

  if @off_limits == folder { fail Unreadable.off_limits(folder) }
  @trail.add(:listing(folder, pattern))
  names = io.list_names(path_of(folder)) catch e { fail Unreadable.failed(folder, e.reason) }
  names.filter(name => matches(pattern, name))
}

// As in a shell, a wildcard skips hidden names, which editors and deployments use for drafts.
pub fn matches(pattern: Str, name: Str) -> Bool {
  (pattern.starts_with(".") or not name.starts_with(".")) and glob.matches_wildcard(pattern, name)
}

pub fn View.read(edit self, file: Str) -> List<u8> {
  claim @extends(old self) and @trail.has(:contents(file))
  claim before file_details.open_regular_file(path) { path == path_of(file) }

  @trail.add(:contents(file))
  file_details.open_regular_file(path_of(file)).read_all(max_file_bytes) catch e {
    if e.reason is :too_large { fail Unreadable.too_large(file) }
    fail Unreadable.failed(file, e.reason)
  }
}

// A name that's still to be looked up, and the link whose target has it, if any.
data Pending { name: Text, link: Text? }

fn View.resolve(edit self, start: Str, path: Str) -> (Text, Entry) {
  claim @extends(old self) and @is_complete()

  var real: Text = if path.starts_with("/") { "/" } else { start }
  var entry = Entry.folder, links_followed = 0
  var pending = names_backward(path, none)
  while pending.pop() is some(next) {
    invariant @extends(old self) and @is_complete()

    if entry is not :folder { fail Unreadable.not_folder(real) }
    if next.name is "" | "." { continue }
    if next.name == ".." {
      real = parent(real)
      continue
    }

    child = join(real, next.name)
    match @look_up(real, next.name) {
      :missing if next.link is some(link) => fail Unreadable.dangling_link(link, child)
      :missing => fail Unreadable.missing(child)
      :link(target) => {
        links_followed += 1
        if links_followed > max_links { fail Unreadable.link_loop(child) }
        if target.starts_with("/") { real = "/" }
        pending.append(names_backward(target, child))
      }
      found => (real, entry) = (child, found)
    }
  }

  (real, entry)
}

fn names_backward(path: Str, link: Text?) -> List<Pending> {
  path.split('/').map(name => Pending { name, link }).reversed()
}

fn View.look_up(edit self, folder: Str, name: Str) -> Entry {
  claim @extends(old self) and (fails :off_limits(_) or @trail.has(:lookup(folder, name)))
  claim if succeeds { @entries.get((folder, name)) == result }
  claim before entry_at(path) { path == path_of(join(folder, name)) }

  if @off_limits == folder { fail Unreadable.off_limits(folder) }
  key = (copy folder, copy name)
  if @entries.get(key) is some(known) { return known }

  path = join(folder, name)
  @trail.add(:lookup(folder, name))
  entry = entry_at(path_of(path)) catch e { fail Unreadable.failed(path, e.reason) }
  @entries[key] = entry
  entry
}

fn entry_at(path: Path) -> Entry {
  metadata = file_details.metadata(path, follow: false) else return :missing
  match metadata.kind {
    :folder => :folder
    :file => :file
    :link => :link(system.decode_file_name(file_details.link_target(path)))
    :pipe | :socket | :char_device | :block_device | :unknown => :special
  }
}

// Settings files are the operator's own, and may include a file from anywhere.
pub fn path_of(real: Str) -> Path { system.any_path(real) }

pub fn join(folder: Str, name: Str) -> Text {
  if folder == "/" { "/{name}" } else { "{folder}/{name}" }
}

// The folder that holds a real path. The root is its own parent.
pub fn parent(real: Str) -> Text {
  (folder, _) = real.cut_last('/')
  if folder.is_empty() { "/" } else { copy folder }
}
