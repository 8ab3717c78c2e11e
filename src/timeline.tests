import ./events { Action, Routing }
import ./helpers { annes_speech, event, nob_from_floor, second }

fn heard_in_nob(others: List<Event>) -> List<(Moment, Moment, Reception)> {
  passages(annes_speech(others, start: 10, end: 60), ["nob"])
    .map(passage => (passage.start, passage.end, passage.receptions[0]))
}

test "an empty log has no passages" { expect passages([], ["nob"]).is_empty() }

test "a console's switches cut a passage" {
  expect heard_in_nob([event(20, :console_on("1", nob_from_floor)), event(30, :console_off("1"))])
    == [
      (second(10), second(20), :no_interpreter),
      (second(20), second(30), :direct),
      (second(30), second(60), :no_interpreter),
    ]
}

test "a handover within one instant leaves no gap" {
  expect heard_in_nob([
    event(0, :console_on("1", nob_from_floor)),
    event(30, :console_off("1")),
    event(30, :console_on("2", nob_from_floor)),
  ]) == [(second(10), second(30), :direct), (second(30), second(60), :direct)]
}

test "a console that changes its output leaves its old channel" {
  expect heard_in_nob([
    event(0, :console_on("1", nob_from_floor)),
    event(30, :console_on("1", Routing { source: :floor, output: "sma" })),
  ]) == [(second(10), second(30), :direct), (second(30), second(60), :no_interpreter)]
}

test "relay by name follows a change of language at that instant, whatever the order of the rows" {
  follower = Action.console_on("2", Routing { source: :console("1"), output: "nob" })
  var rows: List<Event> = [
    event(0, :console_on("1", Routing { source: :floor, output: "fin" })),
    event(30, :console_off("1")),
    event(30, :console_on("1", Routing { source: :floor, output: "sma" })),
  ]

  // The row that's repeated at the change makes no difference.
  if each(false, true) { rows.insert(each(1, 2, 3), event(30, follower)) }
  rows.insert(each(0, 1), event(0, follower))
  expect heard_in_nob(rows)
    == [(second(10), second(30), :relay("fin")), (second(30), second(60), :relay("sma"))]
}

test "the floor's language is that of whoever is heard" {
  expect heard_in_nob([
    event(0, :speaks("Tom", "nob")),
    event(20, :mic_on(:personal("Tom"))),
    event(30, :mic_off(:personal("Tom"))),
    event(40, :speaks("Anne", "nob")),
  ]).map(((_, _, reception)) => reception)
    == [:no_interpreter, :original, :no_interpreter, :original]
}
