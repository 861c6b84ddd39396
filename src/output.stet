// The watcher's own folder, where the settings are published. Only what's Approved can go there.
part output/locks, output/contents, output/spared

import file_details { Opened }
import io
import streams { LineReader }
import system
import ./checker { Approved }
import ./disk
import ./effective { Settings, Values }
import ./includes { Reading }
import ./origins
import ./processes
import ./record { Record }
import ./syntax

pub const candidate_name = "candidate.conf"
const published_name = "settings.conf"
pub const report_name = "rejected.txt"
pub const record_name = "last-good.trials"
const lock_name = "last-good.lock"
const service_lock_name = "last-good.service.lock"

pub unique type Output {
  folder: Path,
  pub readonly real_folder: Text,
  hold: Hold,
  has_origins: Bool,     // whether the published file gets the comments of --origins
  keeper: Text? = none,  // the identity of the process that has the service's lock
  protection: Protection = Protection {},
}
  claim @folder == disk.path_of(@real_folder)

// Whether `path` is the file with this name in a real folder, and can't follow a link out of it.
pub spec fn is_file_in(real_folder: Str, name: Str, path: Path) -> Bool {
  opaque  // Or the proof of `Watcher.run` gets lost in it, at each of its many saves.

  disk.path_of(real_folder).inside(name) is some(inside) and inside == path
}

// Settings that are safely in the published file. Only this module can make one.
pub type Published { pub readonly settings: Settings }

pub fn Output.candidate(self) -> Path { @file(candidate_name) }
pub fn Output.published(self) -> Text { @file(published_name).display() }

// A link at one of these names could lead a save to the operator's own files, and `inside` won't
// follow it.
fn Output.file(self, name: Str) -> Path { @folder.inside(name) else panic("it's a plain name") }

// Replaces the published file in one step. After a failure it has the old text or the new.
pub fn Output.publish(self, approved: Approved) -> Published {
  claim before io.save(_, text, is_durable) {
    text == if @has_origins { origins.render(approved.settings).bytes } else { approved.text.bytes }
      and is_durable
  }

  claim before io.save(path, _, _) {
    is_file_in(@real_folder, "settings.conf", path) and path.display() == @published()
  }

  claim before io.save(_, _, _) { Output.confirm returned _ }
  claim if succeeds {
    identical(result.settings, approved.settings)
      and (io.save returned _
        or (@protection.is_published_in_doubt
          and Output.has_values_ignoring_origins(values: approved.settings.values) returned true))
  }

  if @leaves_published(approved.settings.values) {
    @confirm()  // Or those values may be in a folder that isn't this watcher's.
  } else if @has_origins {
    @save(published_name, origins.render(approved.settings))
  } else {
    @save(published_name, approved.text)
  }

  Published { settings: approved.settings }
}

// Brings the comments of --origins up to date, if the published file has just these values. The
// checker isn't asked, since it's never given the comments.
pub fn Output.update_origins(self, settings: Settings) {
  claim before io.save(path, text, is_durable) {
    @has_origins
      and is_file_in(@real_folder, "settings.conf", path)
      and text == origins.render(settings).bytes
      and is_durable
  }

  claim before io.save(_, _, _) {
    Output.has_values_ignoring_origins(values: settings.values) returned true
      and Output.confirm returned _
  }

  if not @has_origins { return }

  text = origins.render(settings)
  if not @has_exact_text(published_name, text) and @has_values_ignoring_origins(settings.values) {
    @save(published_name, text)
  }
}

// With none, removes the report.
pub fn Output.set_report(self, report: Text?) {
  claim before io.save(path, text, _) {
    is_file_in(@real_folder, "rejected.txt", path) and report?.bytes == text
  }

  claim before io.remove(path, _) {
    is_file_in(@real_folder, "rejected.txt", path) and report is none
  }

  claim if succeeds { io.save returned _ or io.remove returned _ }

  @save_or_remove(report_name, report, durable: false)
}

// With none, removes the record. Either change survives a power cut.
pub fn Output.set_record(self, record: Str?) {
  claim before io.save(path, text, is_durable) {
    is_file_in(@real_folder, "last-good.trials", path) and record?.bytes == text and is_durable
  }

  claim before io.remove(path, is_durable) {
    is_file_in(@real_folder, "last-good.trials", path) and record is none and is_durable
  }

  claim if succeeds { io.save returned _ or io.remove returned _ }

  @save_or_remove(record_name, record, durable: true)
}

fn Output.save_or_remove(self, name: Str, text: Str?, durable: Bool) {
  claim before io.remove(path, _) {
    is_file_in(@real_folder, name, path)
      and Output.confirm_change(name: name, text: none) returned _
  }

  if text is some(contents) { return @save(name, contents, durable) }

  @confirm_change(name, none)
  io.remove(@file(name), durable: durable)
}

fn Output.save(self, name: Str, text: Str, durable: Bool = true) {
  claim before io.save(path, saved, _) {
    is_file_in(@real_folder, name, path)
      and saved == text.bytes
      and Output.confirm_change(name: name, text: text) returned _
  }

  @confirm_change(name, text)
  io.save(@file(name), text, durable: durable)
}
