import ./helpers { second }

fn stretch(name: Str, start: Int, end: Int) -> Stretch {
  Stretch { name, start: second(start), end: second(end) }
}

test "a stretch runs from when something is first true until it's first false" {
  var found = Stretches.new()
  for at, is_true in [false, true, true, false, false, true] {
    found.note("Anne", is_true, second(at))
  }

  expect found.ended == [stretch("Anne", 1, 3)] and found.open.get("Anne") == second(5)
}

test "a stretch that took no time isn't kept" {
  var found = Stretches.new()
  found.note("Anne", true, second(1))
  found.note("Anne", false, second(1))
  expect found == Stretches.new()
}

test "noting only one name ends the others' stretches, and doesn't break its own" {
  var found = Stretches.new()
  found.note("Anne", true, second(1))
  found.note("Nils", true, second(2))
  found.note_only("Nils", second(3))
  found.end_all(second(4))
  expect found.ended == [stretch("Anne", 1, 3), stretch("Nils", 2, 4)] and found.open.is_empty()
}
