import ./helpers { event }

test "events are put in order of time" {
  early = event(1, :recognize("Anne", :speech))
  late = event(2, :mic_on("Anne"))
  expect in_order([late, early]) == [early, late]
}

test "a new item comes before a speech that's logged at the same instant" {
  speech = event(1, :recognize("Anne", :speech))
  item = event(1, :agenda("Budget"))
  expect in_order([speech, item]) == [item, speech]
}

test "one system's rows keep their order within an instant" {
  on = event(1, :mic_on("Anne"))
  off = event(1, :mic_off("Anne"))
  expect in_order([on, off]) == [on, off]
  expect in_order([off, on]) == [off, on]
}
