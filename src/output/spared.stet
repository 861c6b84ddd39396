// Which files in --out may be the operator's own, and what the watcher won't do to them. The
// settings can't include anything here, but a start mustn't destroy a file because they tried to.
//
// There are two protections, which differ on purpose:
// - A file that the settings lead to is *spared*. It's known to be the operator's, so it isn't
//   changed or removed at all.
// - If they lead anywhere in the folder, settings.conf is *in doubt*. It may be the operator's too,
//   so a start doesn't replace it if it was written by hand, or just to add or drop comments. But
//   other values in a watcher's form are replaced, since a trial may have left them there.
//
// Both only begin before the service is started, or a bad edit could keep it from going back.
part of output

type Protection {
  spared: Set<Text> = Set(),  // by name
  is_published_in_doubt: Bool = false,
}

// A change was refused, because the file may be the operator's.
pub type Protected = spared(name: Text) | written_by_hand

pub Protected is Shown {
  fn text(self) -> LogLine {
    match self {
      :spared(name) => "the settings lead to {name} in the --out folder, so it's left as it is"
      :written_by_hand =>
        "the settings lead into the --out folder, and no watcher wrote its settings.conf"
    }
  }
}

// Takes the reading that a start is about to act on. The doubt lasts until the next such reading,
// or until the service is started.
pub fn Output.protect_for_start(edit self, reading: Reading) {
  @stop_sparing_if_unused(reading)
  @spare_included(reading)
  @protection.is_published_in_doubt = reading.leads_into_out()
}

// Spares each file here that a reading leads to. It's only for before the service is started.
pub fn Output.spare_included(edit self, reading: Reading) {
  @protection.spared.add_all(reading.names_in(@real_folder))
}

// Files are spared until the settings have settled, and lead into the folder no more.
pub fn Output.stop_sparing_if_unused(edit self, reading: Reading) {
  if reading.is_settled and not reading.leads_into_out() { @protection.spared.clear() }
}

pub fn Output.spares(self, name: Str) -> Bool { @protection.spared.has(name) }

// This comes before a file is given this text, or with none, removed.
fn Output.confirm_change(self, name: Str, text: Str?) {
  claim if succeeds { Output.confirm returned _ }

  // A spared file has to have that very text already, or else be missing.
  claim if succeeds and @protection.spared.has(name) {
    any Output.has_exact_text(_, asked, expected) returned true {
      asked == name and (expected is none or expected == text)
    }
  }

  @confirm()
  if @spares(name) and not @has_exact_text(name, text) and not @has_exact_text(name, none) {
    fail Protected.spared(name)
  }
}

// This comes before these values are saved for the checker.
pub fn Output.confirm_candidate(self, values: Values) {
  claim if succeeds { Output.confirm returned _ }
  claim if succeeds and @protection.spared.has("candidate.conf") {
    Output.confirm_change(name: "candidate.conf", text: effective.render(values)) returned _
  }

  if not @spares(candidate_name) { return @confirm() }  // The text may be long to work out.
  @confirm_change(candidate_name, effective.render(values))
}

// Whether last-good.trials is spared, and will do for this record as it is, so that keeping the
// record needn't fail. Its values may be in another order, and with none, its removal can wait.
pub fn Output.leaves_record(self, record: read Record?) -> Bool {
  claim if succeeds and result { @protection.spared.has("last-good.trials") }

  if not @spares(record_name) { return false }
  wanted = record else return true
  saved = @read_record() else return false
  Record.decode(saved)?.encode() == wanted.encode()
}

// Whether settings.conf is in doubt, and will do for these values as it is.
fn Output.leaves_published(self, values: Values) -> Bool {
  @protection.is_published_in_doubt and @has_values_ignoring_origins(values)
}

// This comes before a start falls back on the last good settings. `found` is what `last_published`
// made of settings.conf.
pub fn Output.confirm_not_written_by_hand(self, found: read Settings?) {
  if @protection.is_published_in_doubt
      and found is none
      and not @has_exact_text(published_name, none) {
    fail Protected.written_by_hand
  }
}
