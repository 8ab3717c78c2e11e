import ./events { Action }
import ./helpers { annes_speech, event, nob_from_floor, second }
import ./model { Member, Step }

fn doubts_in_speech(others: List<Event>) -> List<Doubt> {
  log = annes_speech(others, start: 10, end: none)
  find(log, index.of_log(log, []))
}

fn doubt(concern: Concern, subject: Str, start: Int, end: Int?) -> Doubt {
  Doubt { concern, subject, start: second(start), end: end.map(seconds => second(seconds)) }
}

test "an ordinary interruption raises no doubt" {
  expect doubts_in_speech([
    event(20, :mic_on(:personal("Tom"))),
    event(30, :mic_off(:personal("Tom"))),
    event(60, :mic_off(:personal("Anne"))),
  ]).is_empty()
}

test "a speech that an agenda change cuts short doesn't vanish" {
  expect doubts_in_speech([event(15, :agenda("Budget")), event(60, :mic_off(:personal("Anne")))])
    == [doubt(:no_floor, "Anne", 15, 60)]
}

test "a name that's spelled two ways shows up under both" {
  expect doubts_in_speech([
    event(20, :mic_off(:personal("Anne"))),
    event(30, :recognize("Nils", :reply)),
    event(35, :mic_on(:personal("Niels"))),
  ]) == [doubt(:never_heard, "Nils", 30, none), doubt(:no_floor, "Niels", 35, none)]
}

test "a chair who never gives the floor back is pointed out" {
  expect doubts_in_speech([
    event(20, :mic_on(:personal("Tom"))),
    event(45, :mic_off(:personal("Anne"))),
    event(70, :mic_off(:personal("Tom"))),
  ]) == [doubt(:chair_overlap, "Tom", 20, 45)]
}

test "a chair who's still on when the speaker takes the floor back is pointed out" {
  (taking_back, back): (List<Event>, Int) = each(
    ([event(40, :mic_off(:personal("Anne"))), event(285, :mic_on(:personal("Anne")))], 285),
    ([event(40, :recognize("Anne", :speech))], 40),
  )
  ending: List<Event> = [
    event(300, :mic_off(:personal("Anne"))),
    event(310, :mic_off(:personal("Tom"))),
  ]
  expect doubts_in_speech([event(20, :mic_on(:personal("Tom")))] + taking_back + ending)
    == [doubt(:chair_overlap, "Tom", 20, 40), doubt(:chair_unheard, "Tom", back, 310)]
}

test "a chair who runs out of time is pointed out, and so is the rest of the time that they're on" {
  expect doubts_in_speech([
    event(20, :mic_on(:personal("Tom"))),
    event(60, :mic_off(:personal("Anne"))),
    event(70, :mic_off(:personal("Tom"))),
  ]) == [doubt(:chair_overlap, "Tom", 20, 50), doubt(:chair_unheard, "Tom", 50, 70)]
}

test "a log that ends just as the chair's time runs out ends with the speaker" {
  (end, person) = each((49, "Tom"), (50, "Anne"), (51, "Anne"))
  expect doubts_in_speech([event(20, :mic_on(:personal("Tom"))), event(end, :request("Nils"))])
    == [doubt(:chair_overlap, "Tom", 20, min(end, 50)), doubt(:log_ended, person, end, none)]
}

test "a chair who's left on after cutting in during a pause has taken none of the speaker's time" {
  expect doubts_in_speech([
    event(20, :mic_off(:personal("Anne"))),
    event(20, :mic_on(:personal("Tom"))),
    event(30, :mic_on(:personal("Anne"))),
    event(60, :mic_off(:personal("Anne"))),
  ]) == [doubt(:chair_unheard, "Tom", 30, 60)]
}

test "a chair who's on without the floor is pointed out only after more than 5 seconds" {
  extra = each(0ms, 1ms)
  off = Event { at: second(15) + extra, action: :mic_off(:personal("Tom")) }
  found = doubts_in_speech([
    event(0, :mic_on(:personal("Tom"))),
    off,
    event(60, :mic_off(:personal("Anne"))),
  ])
  expect found.map(doubt => doubt.end) == if extra > 0s { [off.at] } else { [] }
}

test "an unheard chair's stretch runs through a pause and into the next turn, to the last event" {
  expect doubts_in_speech([
    event(0, :mic_on(:personal("Tom"))),
    event(12, :mic_off(:personal("Anne"))),
    event(14, :end("Anne")),
    event(14, :recognize("Nils", :reply)),
    event(14, :mic_on(:personal("Nils"))),
    event(16, :mic_off(:personal("Nils"))),
    event(18, :request("Anne")),
  ]) == [doubt(:chair_unheard, "Tom", 10, 18)]
}

test "an unheard chair's stretch ends at a change of chair" {
  expect doubts_in_speech([
    event(0, :mic_on(:personal("Tom"))),
    event(19, :mic_on(:personal("Nils"))),
    event(20, :chair("Nils")),
    event(21, :mic_off(:personal("Tom"))),
    event(30, :chair("Nils")),
    event(40, :adjourn),
    event(40, :mic_off(:personal("Anne"))),
  ]).filter(found => found.concern is :chair_unheard)
    == [doubt(:chair_unheard, "Tom", 10, 20), doubt(:chair_unheard, "Nils", 20, 40)]
}

test "a chair who's the recognized speaker has the floor, and raises no doubt" {
  expect doubts_in_speech([event(15, :chair("Anne")), event(60, :mic_off(:personal("Anne")))])
    .is_empty()
}

test "a log that ends in the middle of a speech is pointed out" {
  expect doubts_in_speech([event(40, :request("Nils"))]) == [doubt(:log_ended, "Anne", 40, none)]
}

test "a microphone and a console of the same name are switched off separately" {
  expect doubts_in_speech([
    event(20, :console_on("Nils", nob_from_floor)),
    event(30, :mic_off(:personal("Nils"))),
    event(40, :console_off("Anne")),
    event(50, :console_off("Nils")),
    event(60, :mic_off(:personal("Anne"))),
  ]) == [doubt(:was_not_on, "Nils", 30, none), doubt(:was_not_on, "Anne", 40, none)]
}

test "one of the hall's microphones is switched off separately from a person of the same name" {
  expect doubts_in_speech([
    event(20, :mic_off(:named("Anne"))),
    event(30, :mic_on(:named("Nils"))),
    event(31, :mic_off(:personal("Nils"))),
    event(32, :mic_off(:named("Nils"))),
    event(60, :mic_off(:personal("Anne"))),
  ]) == [doubt(:was_not_on, "mic Anne", 20, none), doubt(:was_not_on, "Nils", 31, none)]
}

test "a microphone that's nobody's is pointed out only after more than 5 seconds" {
  extra = each(0ms, 1ms)
  off = Event { at: second(25) + extra, action: :mic_off(:named("9")) }
  found =
    doubts_in_speech([event(20, :mic_on(:named("9"))), off, event(60, :mic_off(:personal("Anne")))])
  expect found.map(doubt => doubt.end) == if extra > 0s { [off.at] } else { [] }
}

test "its stretch isn't broken by what's undone within an instant, and ends at the last event" {
  expect doubts_in_speech([
    event(20, :mic_on(:named("9"))),
    event(24, :mic_off(:named("9"))),
    event(24, :mic_on(:named("9"))),
    event(28, :seat("9", "Nils")),
    event(28, :seat("8", "Nils")),
    event(32, :mic_off(:personal("Anne"))),
  ]) == [doubt(:no_owner, "mic 9", 20, 32)]
}

test "a chair whose microphone goes to someone else has switched off, unless they have another" {
  interruption: List<Event> = [
    event(0, :seat("1", "Tom")),
    event(20, :mic_on(:named("1"))),
    event(30, :lectern("1")),
    event(32, :mic_off(:named("1"))),
    event(60, :mic_off(:personal("Anne"))),
  ]
  expect doubts_in_speech(interruption).is_empty()
  expect doubts_in_speech(interruption + [event(25, :mic_on(:personal("Tom")))])
    == [doubt(:chair_overlap, "Tom", 20, 30), doubt(:chair_unheard, "Tom", 30, 60)]
}

test "a name isn't made known by the queue, by a console or by one of the hall's microphones" {
  other = each(
    Action.request("Ane"),
    :withdraw("Ane"),
    :console_on("Ane", nob_from_floor),
    :seat("Ane", "Nils"),
  )
  expect doubts_in_speech([
    event(5, other),
    event(20, :end("Ane")),
    event(60, :mic_off(:personal("Anne"))),
  ]) == [doubt(:unknown_name, "Ane", 20, none)]
}

test "an unknown name is pointed out only later than the start of the first entry" {
  extra = each(0ms, 1ms)
  row = Event { at: second(10) + extra, action: :speaks("Ane", "nob") }
  found = doubts_in_speech([row, event(60, :mic_off(:personal("Anne")))])
  expect found.map(doubt => doubt.start) == if extra > 0s { [row.at] } else { [] }
  expect find([row], []).is_empty()
}

// Anne's turn ends at second 60, with the lectern on from `start` until second 62.
fn early_starts(start: Moment, take ending: Action) -> List<Moment> {
  found = doubts_in_speech([
    event(0, :lectern("L")),
    Event { at: start, action: :mic_on(:named("L")) },
    event(60, ending),
    event(62, :mic_off(:named("L"))),
  ])
  found.filter(doubt => doubt.concern is :early_lectern).map(doubt => doubt.start)
}

test "a lectern is pointed out for more than 0 and at most 5 seconds, however the turn ends" {
  (lead, is_listed) = each((0ms, false), (1ms, true), (5s, true), (5001ms, false))
  ending = each(
    Action.end("Anne"),
    :agenda("Fisheries"),
    :adjourn,
    :recognize("Nils", :speech),
    :recognize("Anne", :reply),
  )
  start = second(60) - lead
  expect early_starts(start, ending) == if is_listed { [start] } else { [] }
}

test "a lectern isn't pointed out at a row that doesn't end the turn" {
  expect early_starts(second(59), each(Action.end("Nils"), :recognize("Anne", :speech))).is_empty()
}

// The same log, if from this row on whoever is in the chair forgets to switch off.
fn with_forgetful_chair(log: [Event], first_row: Int) -> List<Event> {
  var kept = List<Event>(), chair: Person? = none
  for at, row in log {
    if row.action is :chair(person) { chair = person }
    if at >= first_row and row.action is :mic_off(:personal(person)) and chair == person {
      continue
    }

    kept.push(row)
  }

  kept
}

fn is_credited(entries: [Entry], moment: Moment) -> Bool {
  entries.any(entry => {
    entry.kind.number() is not none
      and entry.passages.any(passage => passage.start <= moment < passage.end)
  })
}

test "no speaker loses time to a chair who never switches off, unless it's pointed out" (
  rounds: List<(Step, Member)>,
) {
  log = model.log_of(model.steps_of(rounds), 1, seconds_apart: each(1, 10))
  careful = index.of_log(events.in_order(log), [])
  forgetful_log = events.in_order(with_forgetful_chair(log, each(0, 1, 2, 3) * log.size / 4))
  forgetful = index.of_log(forgetful_log, [])
  warnings = find(forgetful_log, forgetful).filter(found => found.concern is :chair_overlap)
  for row in log {
    if is_credited(careful, row.at) and not is_credited(forgetful, row.at) {
      expect warnings.any(found => found.end is some(end) and found.start <= row.at < end)
    }
  }
}
