// What trials have shown: the settings that are trusted, and the sets of values that are barred.
import codec
import json { Json }
import sha256
import ./effective { Settings, Values }

pub type Record {
  pub readonly trusted: Settings?,
  pub readonly bars: Map<Text, Text> = Map(),  // why each set failed, by its fingerprint
}

// Bars pile up until they're lifted, and a set may be megabytes long.
pub fn fingerprint(values: Values) -> Text { codec.hex(sha256.sha256(effective.render(values))) }

pub spec fn Record.is_barred(self, values: Values) -> Bool { @bars.has(fingerprint(values)) }

pub fn Record.new(take trusted: Settings? = none) -> Record { Record { trusted } }

pub fn Record.trust(edit self, settings: Settings) { @trusted = settings }

pub fn Record.bar(edit self, values: Values, reason: Str) {
  claim @bars.has(fingerprint(values)) and identical(@trusted, old @trusted)
  claim every key: Text { @bars.has(key) or not (old @bars).has(key) }

  @bars[fingerprint(values)] = reason
}

pub fn Record.unbar(edit self, values: Values) {
  claim every key: Text {
    @bars.has(key) == ((old @bars).has(key) and key != fingerprint(values))
  }

  _ = @bars.swap_remove(fingerprint(values))
}

pub fn Record.lift_bars(edit self) { @bars.clear() }

// Why these values failed their trial, if they're barred.
pub fn Record.bar_on(self, values: Values) -> Text? {
  claim (result is not none) == @is_barred(values)

  if @bars.is_empty() { none } else { @bars.get(fingerprint(values)) }
}

// A record as it's kept in --out. It's one file, so a kill can't leave half of a change.
data Saved { trusted: Values?, bars: Map<Text, Text> }

Saved is Json { is_saved = true }

pub fn Record.encode(self) -> Text {
  json.encode(Saved { trusted: @trusted?.values, bars: @bars })
}

// What `encode` will return once `settings` are trusted.
pub fn Record.encode_trusting(self, settings: Settings) -> Text {
  json.encode(Saved { trusted: settings.values, bars: @bars })
}

// Returns none if it's damaged.
pub fn Record.decode(text: [u8]) -> Record? {
  saved = json.decode_saved<Saved>(text) catch _ { return none }
  values = saved.trusted else return Record { trusted: none, bars: saved.bars }
  trusted = try effective.from_earlier_run(values)
  Record { trusted, bars: saved.bars }
}
