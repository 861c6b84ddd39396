import ./helpers { settings_of }

test "a bar is on just one whole set of values, in any order" {
  var record = Record.new()
  record.bar(settings_of([("mode", "crash"), ("port", "1")]).values, "why")
  expect record.bar_on(settings_of([("port", "1"), ("mode", "crash")]).values) == "why"
  expect record.bar_on(settings_of([("mode", "crash"), ("port", "2")]).values) is none
  expect record.bar_on(settings_of([("mode", "crash")]).values) is none
}

type Line = Text where not it.has('\n')

test "a record reads back with the same values and bars" (
  trusted: List<(Line, Line)>?,
  barred: List<(Line, Text)>,
) {
  var record =
    Record.new(trusted.map(pairs => { settings_of(pairs.map(pair => (pair.0[..], pair.1[..]))) }))
  for (mode, reason) in barred { record.bar(settings_of([("mode", mode)]).values, reason) }

  expect Record.decode(record.encode()) is some(loaded)
    and loaded.trusted?.values == record.trusted?.values
    and loaded.bars == record.bars
}

test "trusted settings with no values aren't the same as none" {
  expect Record.decode(Record.new(settings_of([])).encode())?.trusted is not none
}

test "a record that this version saved" {
  saved = `{"trusted":{"port":"1","mode":"ok"},"bars":{"53052a1759ca33f0abe1d85e089adf7cd2ebaced5ff1dee3a6a5cba9ca81634d":"why"}}`
  expect Record.decode(saved) is some(record)
    and record.trusted?.values == settings_of([("mode", "ok"), ("port", "1")]).values
    and record.bar_on(settings_of([("mode", "crash")]).values) == "why"
}

test "a damaged record isn't read" {
  damaged = each("", `{}`, `{"trusted":{"a":"1"},"ba`, `{"trusted":{"a":"1\nb = 2"},"bars":{}}`)
  expect Record.decode(damaged) is none
}
