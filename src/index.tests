import ./events { Action }
import ./helpers { event, second }

// Each entry's kind, person, start, end and speaking time, in seconds. Tom is in the chair.
fn outline(steps: List<(Int, Action)>) -> List<(Kind, Text, Int, Int, Int)> {
  log = [event(0, :chair("Tom"))] + steps.map(((seconds, action)) => event(seconds, action))
  of_log(events.in_order(log), []).map(
    entry => (
      entry.kind,
      entry.person(),
      (entry.start() - second(0)).seconds(),
      (entry.end() - second(0)).seconds(),
      entry.speaking_time().seconds(),
    )
  )
}

fn mic(person: Str, on: Int, off: Int) -> List<(Int, Action)> {
  [(on, :mic_on(person)), (off, :mic_off(person))]
}

fn at(seconds: Int, take action: Action) -> List<(Int, Action)> { [(seconds, action)] }

fn speech(person: Str, seconds: Int) -> List<(Int, Action)> {
  at(seconds, :recognize(person, :speech))
}

fn reply(person: Str, seconds: Int) -> List<(Int, Action)> {
  at(seconds, :recognize(person, :reply))
}

test "fragments are joined, and the pause between them isn't counted" {
  expect outline(speech("Anne", 0) + mic("Anne", 10, 20) + mic("Anne", 25, 60))
    == [(:speech(1), "Anne", 10, 60, 45)]
}

test "an interruption neither splits a speech nor counts against it" {
  anne = each(
    mic("Anne", 10, 60),
    mic("Anne", 10, 20) + mic("Anne", 30, 60),
    mic("Anne", 10, 25) + mic("Anne", 30, 60),
    mic("Anne", 10, 60) + speech("Anne", 30),
  )
  expect outline(speech("Anne", 0) + anne + mic("Tom", 20, 30))
    == [(:speech(1), "Anne", 10, 60, 40), (:interruption(1), "Tom", 20, 30, 10)]
}

test "calling and thanking a speaker aren't interruptions" {
  steps = mic("Tom", 0, 8) + speech("Anne", 4) + mic("Anne", 10, 60) + mic("Tom", 60, 65)
  expect outline(steps)
    == [(:remark, "Tom", 0, 8, 8), (:speech(1), "Anne", 10, 60, 50), (:remark, "Tom", 60, 65, 5)]
}

test "cutting a speaker off is an interruption, until the next is called" {
  expect outline(speech("Anne", 0) + mic("Anne", 10, 55) + mic("Tom", 50, 70) + speech("Nils", 60))
    == [
      (:speech(1), "Anne", 10, 50, 40),
      (:interruption(1), "Tom", 50, 60, 10),
      (:remark, "Tom", 60, 70, 10),
    ]
}

test "once the chair has paused after cutting a speaker off, the rest is a remark" {
  steps = speech("Anne", 0) + mic("Anne", 10, 55) + mic("Tom", 50, 60) + mic("Tom", 65, 70)
  expect outline(steps).map(row => row.0) == [:speech(1), :interruption(1), :remark]
}

test "the last speaker's microphone, left on, takes nothing from the next" {
  steps = speech("Anne", 0) + mic("Anne", 10, 99) + reply("Nils", 30) + mic("Nils", 35, 50)
  expect outline(steps) == [(:speech(1), "Anne", 10, 30, 20), (:reply(2, 1), "Nils", 35, 50, 15)]
}

test "a reply answers the latest speech on its own item" {
  steps = mic("Anne", 0, 99)
    + mic("Nils", 0, 99)
    + speech("Anne", 0)
    + reply("Nils", 10)
    + reply("Anne", 20)
    + speech("Nils", 30)
    + reply("Anne", 40)
    + at(50, :agenda("Fisheries"))
    + reply("Nils", 60)
  expect outline(steps).map(row => row.0)
    == [:speech(1), :reply(2, 1), :reply(3, 1), :speech(4), :reply(5, 4), :reply(6, none)]
}

test "a speaker who's called again after finishing makes a second speech" {
  steps = speech("Anne", 0) + mic("Anne", 0, 40) + at(20, :end("Anne")) + speech("Anne", 20)
  expect outline(steps) == [(:speech(1), "Anne", 0, 20, 20), (:speech(2), "Anne", 20, 40, 20)]
}

// If the microphones applied last, Anne would seem to have begun, and Tom would be silenced.
test "a member who switches off just as they're called hasn't begun" {
  steps = mic("Tom", 0, 20) + speech("Anne", 10) + mic("Anne", 5, 10)
  expect outline(steps) == [(:remark, "Tom", 0, 20, 20)]
}

// This is the first open question in NOTES.md. The log can't tell it from a long interruption.
test "a chair who cuts in and leaves the microphone on interrupts until the speaker takes it back" {
  anne = each(mic("Anne", 10, 90) + speech("Anne", 70), mic("Anne", 10, 69) + mic("Anne", 70, 90))
  steps = speech("Anne", 0) + anne + at(20, :mic_on("Tom")) + at(95, :adjourn)
  expect outline(steps) == [(:speech(1), "Anne", 10, 90, 30), (:interruption(1), "Tom", 20, 70, 50)]
}

// In the log, each looks like a microphone left on.
test "a chair who switched on no later than the speaker doesn't interrupt" {
  steps = speech("Anne", 0) + mic("Anne", 10, 20) + mic("Anne", 30, 100)
  expect outline(steps + mic("Tom", 30, 90)) == [(:speech(1), "Anne", 10, 100, 80)]
  expect outline(steps + mic("Tom", 29, 90))
    == [(:speech(1), "Anne", 10, 100, 80), (:interruption(1), "Tom", 29, 30, 1)]
  expect outline(steps + mic("Tom", 0, 90))
    == [(:remark, "Tom", 0, 10, 10), (:speech(1), "Anne", 10, 100, 80)]
}
