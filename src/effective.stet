// The effective settings: the value that wins for each name, and the line that it came from.
import ./problem { Place }

// One `name = value` line.
pub data Assignment { name: Text, value: Text, place: Place }
  where not name.has('\n') and not value.has('\n')

// All that a service sees. Two of these are equal whatever order their names were set in.
pub type Values = Map<Text, Text>

pub type Settings {
  pub readonly values: Values,
  pub readonly places: Map<Text, Place>,
  pub readonly is_from_earlier_run: Bool,  // If so, their lines are no longer known.
}
  claim every name: Text {
    @places.has(name) == (@values.has(name) and not @is_from_earlier_run)
  }
  claim has_no_line_breaks(@values)

spec fn has_no_line_breaks(values: Values) -> Bool {
  every name, value in values { not name.has('\n') and not value.has('\n') }
}

// The assignment that a reader would find by searching up from the end.
pub spec fn winner(assignments: [Assignment], name: Text) -> Assignment? {
  last = assignments.last() else return none
  if last.name == name { last } else { winner(assignments[..assignments.size - 1], name) }
}

pub fn combine(assignments: [Assignment]) -> Settings {
  claim not result.is_from_earlier_run
  claim every name: Text { result.values.get(name) == winner(assignments, name)?.value }
  claim every name: Text { result.places.get(name) == winner(assignments, name)?.place }

  var values = Map<Text, Text>(), places = Map<Text, Place>()
  for at, assignment in assignments {
    invariant every name: Text { values.get(name) == winner(assignments[..at], name)?.value }
    invariant every name: Text { places.get(name) == winner(assignments[..at], name)?.place }
    invariant has_no_line_breaks(values)

    values[assignment.name] = assignment.value
    places[assignment.name] = assignment.place
  }

  Settings { values, places, is_from_earlier_run: false }
}

// Values that an earlier run kept. Returns none if one of them isn't a single line.
pub fn from_earlier_run(kept: Values) -> Settings? {
  var values = Map<Text, Text>()
  for name in names_in_order(kept) {
    value = kept[name]
    if name.has('\n') or value.has('\n') { return none }
    values[name] = value
  }

  Settings { values, places: Map(), is_from_earlier_run: true }
}

// Two lists of assignments have the same effect if they differ only in where their lines are, as
// after an edit of a comment, and in values that a later line overrides.
pub proof fn only_winning_values_count(before: [Assignment], after: [Assignment]) {
  require before.size == after.size
  require every at in 0..before.size { before[at].name == after[at].name }
  require every at in 0..before.size {
    before[at].value == after[at].value or is_set(before[at + 1..], before[at].name)
  }

  claim combine(before).values == combine(after).values

  prove every name: Text { winner(before, name)?.value == winner(after, name)?.value } by {
    same_winner_among_first(before.size, before, after, name)
  }
}

// Adding or removing a line has no effect if a later line overrides it.
pub proof fn overridden_lines_do_not_count(longer: [Assignment], shorter: [Assignment], at: Int) {
  require 0 <= at < longer.size and shorter == longer.without(at)
  require is_set(longer[at + 1..], longer[at].name)

  claim combine(longer).values == combine(shorter).values

  prove every name: Text { winner(longer, name) == winner(shorter, name) } by {
    same_winner_without(longer, at, name)
  }
}

// Two lists of any lengths have the same effect exactly if each name ends up with the same value.
// So a value that wins can't be changed, added or removed unnoticed.
pub proof fn every_winning_value_counts(before: [Assignment], after: [Assignment]) {
  claim (combine(before).values == combine(after).values)
    == every name: Text { winner(before, name)?.value == winner(after, name)?.value }
}

proof fn same_winner_without(assignments: [Assignment], at: Int, name: Text) {
  require 0 <= at < assignments.size
  require assignments[at].name != name or is_set(assignments[at + 1..], name)

  claim winner(assignments, name) == winner(assignments.without(at), name)

  last = assignments.size - 1
  if at < last and assignments[last].name != name {
    same_winner_without(assignments[..last], at, name)
  }
}

spec fn is_set(assignments: [Assignment], name: Text) -> Bool {
  any assignment in assignments { assignment.name == name }
}

proof fn same_winner_among_first(
  count: Int,
  before: [Assignment],
  after: [Assignment],
  name: Text,
) {
  require 0 <= count <= before.size == after.size
  require not is_set(before[count..], name)
  require every at in 0..before.size { before[at].name == after[at].name }
  require every at in 0..before.size {
    before[at].value == after[at].value or is_set(before[at + 1..], before[at].name)
  }

  claim winner(before[..count], name)?.value == winner(after[..count], name)?.value

  if count > 0 and before[count - 1].name != name {
    same_winner_among_first(count - 1, before, after, name)
  }
}

// The names in the order that they're published, so the first one is on line 1.
pub fn names_in_order(values: Values) -> List<Text> {
  claim is_permutation(result, values.keys()) and result.is_sorted()

  values.keys().sorted()
}

// The line that publishes a value, without its line break.
pub spec fn line_of(name: Text, value: Text?) -> [u8] { name.bytes + " = " + (value else "").bytes }

// What the checker is given, and what's published without --origins. It has no comments, so that
// the same values always give the same bytes.
pub fn render(values: Values) -> Text {
  // It has a whole line for each value, in the order of `names_in_order`, and nothing else.
  claim if has_no_line_breaks(values) {
    result.bytes.parts('\n')
      == names_in_order(values).map(name => line_of(name, values.get(name))) + [[]]
  }

  names = names_in_order(values)
  var text = ""
  for at, name in names {
    invariant text.is_empty() or text.bytes.last() == '\n'
    invariant if has_no_line_breaks(values) {
      text.bytes.parts('\n') == names[..at].map(done => line_of(done, values.get(done))) + [[]]
    }

    spec earlier = text
    text.add("{name} = {values[name]}\n")
    proof add_line(earlier.bytes, line_of(name, values.get(name)))
  }

  text
}

pub proof fn add_line(text: [u8], line: [u8]) {
  spec lines = text.parts('\n')
  claim if (text.is_empty() or text.last() == '\n') and not line.has('\n') {
    (text + line + ['\n']).parts('\n') == lines[..lines.size - 1] + [line, []]
  }

  // The text splits at its last line break, which leaves an empty part for the new line to fill.
  if text.size > 0 { parts_join(text[..text.size - 1], '\n', []) }
}
