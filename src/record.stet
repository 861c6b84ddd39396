// What trials have shown: the settings that are trusted, and the sets of values that are barred.
import codec
import sha256
import ./effective { Settings, Values }

pub type Record {
  pub readonly trusted: Settings? = none,
  pub readonly bars: Map<Text, Text> = Map(),  // why each set failed, by its fingerprint
}

// Bars pile up until they're lifted, and a set may be megabytes long.
pub fn fingerprint(values: Values) -> Text { codec.hex(sha256.sha256(effective.render(values))) }

pub fn Record.new() -> Record { Record {} }

pub fn Record.trust(edit self, settings: Settings) { @trusted = settings }

pub fn Record.bar(edit self, values: Values, reason: Str) { @bars[fingerprint(values)] = reason }

pub fn Record.unbar(edit self, values: Values) { _ = @bars.swap_remove(fingerprint(values)) }

pub fn Record.lift_bars(edit self) { @bars.clear() }

// Why these values failed their trial, if they're barred.
pub fn Record.bar_on(self, values: Values) -> Text? {
  if @bars.is_empty() { none } else { @bars.get(fingerprint(values)) }
}
