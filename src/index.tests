import ./helpers { at, event, hall_mic, own_mic, reply, second, speech }

// Each entry's kind, person, start, end and speaking time, in seconds. Tom is in the chair.
pub fn outline(rows: List<Event>) -> List<(Kind, Text, Int, Int, Int)> {
  of_log(events.in_order(at(0, :chair("Tom")) + rows), []).map(
    entry => (
      entry.kind,
      entry.person(),
      (entry.start() - second(0)).seconds(),
      (entry.end() - second(0)).seconds(),
      entry.speaking_time().seconds(),
    )
  )
}

test "fragments are joined, and the pause between them isn't counted" {
  expect outline(speech("Anne", 0) + own_mic("Anne", 10, 20) + own_mic("Anne", 25, 60))
    == [(:speech(1), "Anne", 10, 60, 45)]
}

test "an interruption neither splits a speech nor counts against it" {
  anne = each(
    own_mic("Anne", 10, 60),
    own_mic("Anne", 10, 20) + own_mic("Anne", 30, 60),
    own_mic("Anne", 10, 25) + own_mic("Anne", 30, 60),
    own_mic("Anne", 10, 60) + speech("Anne", 30),
  )
  expect outline(speech("Anne", 0) + anne + own_mic("Tom", 20, 30))
    == [(:speech(1), "Anne", 10, 60, 40), (:interruption(1), "Tom", 20, 30, 10)]
}

test "calling and thanking a speaker aren't interruptions" {
  rows = own_mic("Tom", 0, 8) + speech("Anne", 4) + own_mic("Anne", 10, 60) + own_mic("Tom", 60, 65)
  expect outline(rows)
    == [(:remark, "Tom", 0, 8, 8), (:speech(1), "Anne", 10, 60, 50), (:remark, "Tom", 60, 65, 5)]
}

test "cutting a speaker off is an interruption, until the next is called" {
  expect outline(
    speech("Anne", 0) + own_mic("Anne", 10, 55) + own_mic("Tom", 50, 70) + speech("Nils", 60)
  )
    == [
      (:speech(1), "Anne", 10, 50, 40),
      (:interruption(1), "Tom", 50, 60, 10),
      (:remark, "Tom", 60, 70, 10),
    ]
}

test "once the chair has paused after cutting a speaker off, the rest is a remark" {
  rows =
    speech("Anne", 0) + own_mic("Anne", 10, 55) + own_mic("Tom", 50, 60) + own_mic("Tom", 65, 70)
  expect outline(rows).map(row => row.0) == [:speech(1), :interruption(1), :remark]
}

test "the last speaker's microphone, left on, takes nothing from the next" {
  rows = speech("Anne", 0) + own_mic("Anne", 10, 99) + reply("Nils", 30) + own_mic("Nils", 35, 50)
  expect outline(rows) == [(:speech(1), "Anne", 10, 30, 20), (:reply(2, 1), "Nils", 35, 50, 15)]
}

test "a reply answers the latest speech on its own item" {
  rows = own_mic("Anne", 0, 99)
    + own_mic("Nils", 0, 99)
    + speech("Anne", 0)
    + reply("Nils", 10)
    + reply("Anne", 20)
    + speech("Nils", 30)
    + reply("Anne", 40)
    + at(50, :agenda("Fisheries"))
    + reply("Nils", 60)
  expect outline(rows).map(row => row.0)
    == [:speech(1), :reply(2, 1), :reply(3, 1), :speech(4), :reply(5, 4), :reply(6, none)]
}

test "a speaker who's called again after finishing makes a second speech" {
  rows = speech("Anne", 0) + own_mic("Anne", 0, 40) + at(20, :end("Anne")) + speech("Anne", 20)
  expect outline(rows) == [(:speech(1), "Anne", 0, 20, 20), (:speech(2), "Anne", 20, 40, 20)]
}

// If the microphones applied last, Anne would seem to have begun, and Tom would be silenced.
test "a member who switches off just as they're called hasn't begun" {
  rows = own_mic("Tom", 0, 20) + speech("Anne", 10) + own_mic("Anne", 5, 10)
  expect outline(rows) == [(:remark, "Tom", 0, 20, 20)]
}

test "a chair who cuts in and leaves the microphone on interrupts until the speaker takes it back" {
  anne = each(
    own_mic("Anne", 10, 90) + speech("Anne", 40),
    own_mic("Anne", 10, 39) + own_mic("Anne", 40, 90),
  )
  rows = speech("Anne", 0) + anne + at(20, :mic_on(:personal("Tom"))) + at(95, :adjourn)
  expect outline(rows) == [(:speech(1), "Anne", 10, 90, 60), (:interruption(1), "Tom", 20, 40, 20)]
}

test "after 30 seconds the chair's microphone is one that was left on, even in a pause" {
  rows =
    speech("Anne", 0) + own_mic("Anne", 10, 60) + own_mic("Anne", 70, 90) + own_mic("Tom", 20, 95)
  expect outline(rows) == [(:speech(1), "Anne", 10, 90, 40), (:interruption(1), "Tom", 20, 50, 30)]
}

test "the 30 seconds are counted to the millisecond, and end after that instant's rows" {
  (pause, tom_has) = each((50s - 1ms, 70s), (50s, 70s), (50s + 1ms, 30s))
  log = [
    event(0, :chair("Tom")),
    event(0, :recognize("Anne", :speech)),
    event(10, :mic_on(:personal("Anne"))),
    event(20, :mic_on(:personal("Tom"))),
    Event { at: second(0) + pause, action: :mic_off(:personal("Anne")) },
    event(90, :mic_off(:personal("Tom"))),
  ]
  expect of_log(events.in_order(log), []).map(entry => entry.speaking_time())
    == [10s + max(pause - 50s, 0s), tom_has]
}

// In the log, each looks like a microphone left on.
test "a chair who switched on no later than the speaker doesn't interrupt" {
  rows = speech("Anne", 0) + own_mic("Anne", 10, 20) + own_mic("Anne", 30, 100)
  expect outline(rows + own_mic("Tom", 30, 90)) == [(:speech(1), "Anne", 10, 100, 80)]
  expect outline(rows + own_mic("Tom", 29, 90))
    == [(:speech(1), "Anne", 10, 100, 80), (:interruption(1), "Tom", 29, 30, 1)]
  expect outline(rows + own_mic("Tom", 0, 90))
    == [(:remark, "Tom", 0, 10, 10), (:speech(1), "Anne", 10, 100, 80)]
}

test "a lectern that's switched off and on just as the speaker's seat comes on stays theirs" {
  plan = at(0, :lectern("L")) + at(0, :seat("8", "Nils"))
  queue = speech("Anne", 0) + speech("Nils", 50)
  switches = hall_mic("8", 60, 62) + hall_mic("L", 10, 60) + hall_mic("L", 60, 100)
  expect outline(plan + queue + switches)[1] == (:speech(2), "Nils", 50, 100, 50)
}
