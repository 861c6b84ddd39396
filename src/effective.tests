import ./helpers { settings_of }

test "the last value wins, and names are published in order" {
  settings = settings_of([("port", "80"), ("host", "a"), ("port", "81")])
  expect render(settings.values) == "host = a\nport = 81\n"
  expect settings.places["port"].line == 3
}

test "the order of different names doesn't matter" {
  first = settings_of([("a", "1"), ("b", "2")]).values
  second = settings_of([("b", "2"), ("a", "1")]).values
  expect first == second and render(first) == render(second)
}

expect render(combine([]).values) == ""
