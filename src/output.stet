// The watcher's own folder, where the settings are published. Only what's Approved can go there.
part output/locks, output/contents, output/spared

import file_details { Opened }
import io
import streams { LineReader }
import system
import ./checker { Approved }
import ./disk
import ./effective { Settings, Values }
import ./includes { Reading }
import ./origins
import ./processes
import ./record { Record }
import ./syntax

pub const candidate_name = "candidate.conf"
const published_name = "settings.conf"
pub const report_name = "rejected.txt"
pub const record_name = "last-good.trials"
const lock_name = "last-good.lock"
const service_lock_name = "last-good.service.lock"

pub unique type Output {
  folder: Path,
  pub readonly real_folder: Text,
  hold: Hold,
  has_origins: Bool,     // whether the published file gets the comments of --origins
  keeper: Text? = none,  // the identity of the process that has the service's lock
  protection: Protection = Protection {},
}
  claim @folder == disk.path_of(@real_folder)

// Whether `path` is the file with this name in a real folder, and can't follow a link out of it.
pub spec fn is_file_in(real_folder: Str, name: Str, path: Path) -> Bool {
  disk.path_of(real_folder).inside(name) is some(inside) and inside == path
}

// Settings that are safely in the published file. Only this module can make one.
pub type Published { pub readonly settings: Settings }

pub fn Output.candidate(self) -> Path { @file(candidate_name) }
pub fn Output.published(self) -> Text { @file(published_name).display() }

// A link at one of these names could lead a save to the operator's own files, and `inside` won't
// follow it.
fn Output.file(self, name: Str) -> Path { @folder.inside(name) else panic("it's a plain name") }

// Replaces the published file in one step. After a failure it has the old text or the new.
pub fn Output.publish(self, approved: Approved) -> Published {
  claim before io.save(_, text, is_durable) {
    text == if @has_origins { origins.render(approved.settings).bytes } else { approved.text.bytes }
      and is_durable
  }

  claim before io.save(path, _, _) {
    is_file_in(@real_folder, "settings.conf", path) and path.display() == @published()
  }

  claim before io.save(_, _, _) { Output.confirm returned _ }
  claim if succeeds {
    identical(result.settings, approved.settings)
      and (io.save returned _
        or (@protection.is_published_in_doubt
          and Output.has_values_ignoring_origins(values: approved.settings.values) returned true))
  }

  if @leaves_published(approved.settings.values) {
    @confirm()  // Or those values may be in a folder that isn't this watcher's.
  } else if @has_origins {
    @save_published(origins.render(approved.settings))
  } else {
    @save_published(approved.text)
  }

  Published { settings: approved.settings }
}

// Brings the comments of --origins up to date, if the published file has just these values. The
// checker isn't asked, since it's never given the comments.
pub fn Output.update_origins(self, settings: Settings) {
  claim before io.save(path, text, is_durable) {
    @has_origins
      and is_file_in(@real_folder, "settings.conf", path)
      and text == origins.render(settings).bytes
      and is_durable
  }

  claim before io.save(_, _, _) {
    Output.has_values_ignoring_origins(values: settings.values) returned true
      and Output.confirm returned _
  }

  if not @has_origins { return }

  text = origins.render(settings)
  if not @has_exact_text(published_name, text) and @has_values_ignoring_origins(settings.values) {
    @save_published(text)
  }
}

fn Output.save_published(self, text: Str) {
  claim before io.save(_, _, _) {
    Output.confirm_change(name: "settings.conf", text: text) returned _
  }

  @confirm_change(published_name, text)
  io.save(@file(published_name), text)
}

// With none, removes the report.
pub fn Output.set_report(self, report: Text?) {
  claim before io.save(path, text, _) {
    is_file_in(@real_folder, "rejected.txt", path) and report?.bytes == text
  }

  claim before io.remove(path, _) {
    is_file_in(@real_folder, "rejected.txt", path) and report is none
  }

  claim before io.save(_, _, _) { Output.confirm returned _ }
  claim before io.remove(_, _) { Output.confirm returned _ }
  claim before io.save(_, _, _) {
    Output.confirm_change(name: "rejected.txt", text: report) returned _
  }

  claim before io.remove(_, _) {
    Output.confirm_change(name: "rejected.txt", text: none) returned _
  }

  claim if succeeds { io.save returned _ or io.remove returned _ }

  @confirm_change(report_name, report)
  if report is some(text) {
    io.save(@file(report_name), text, durable: false)
  } else {
    io.remove(@file(report_name), durable: false)
  }
}

// With none, removes the record. Either change survives a power cut.
pub fn Output.set_record(self, record: Str?) {
  claim before io.save(path, text, is_durable) {
    is_file_in(@real_folder, "last-good.trials", path) and record?.bytes == text and is_durable
  }

  claim before io.remove(path, is_durable) {
    is_file_in(@real_folder, "last-good.trials", path) and record is none and is_durable
  }

  claim before io.save(_, _, _) { Output.confirm returned _ }
  claim before io.remove(_, _) { Output.confirm returned _ }
  claim before io.save(_, _, _) {
    Output.confirm_change(name: "last-good.trials", text: record) returned _
  }

  claim before io.remove(_, _) {
    Output.confirm_change(name: "last-good.trials", text: none) returned _
  }

  claim if succeeds { io.save returned _ or io.remove returned _ }

  @confirm_change(record_name, record)
  if record is some(text) {
    io.save(@file(record_name), text)
  } else {
    io.remove(@file(record_name))
  }
}
