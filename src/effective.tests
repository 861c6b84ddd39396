fn assignments_of(pairs: [(Str, Str)]) -> List<Assignment> {
  List.filled_by(pairs.size, at => {
    Assignment { name: pairs[at].0, value: pairs[at].1, place: Place { file: "f", line: at + 1 } }
  })
}

test "the last value wins, and names are published in order" {
  settings = combine(assignments_of([("port", "80"), ("host", "a"), ("port", "81")]))
  expect render(settings.values) == "host = a\nport = 81\n"
  expect settings.places["port"].line == 3
}

test "the order of different names doesn't matter" {
  first = combine(assignments_of([("a", "1"), ("b", "2")])).values
  second = combine(assignments_of([("b", "2"), ("a", "1")])).values
  expect first == second and render(first) == render(second)
}

expect render(combine([]).values) == ""
