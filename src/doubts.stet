// Finds the places where the logs may not tell the whole story, for staff to check by ear.
part proofs/doubts

import ./events { Event, MicName, Microphone, Person }
import ./floor { Floor, Turn }
import ./index { Entry }
import ./logged
import ./microphones { Microphones }
import ./stretches { Stretch, Stretches }
import ./timeline

// The chair, or a microphone that's nobody's, may take this long to go off, and not be listed.
const longest_handover = 5s

// The next speaker is taken to switch the lectern on no longer than this before the turn ends.
const longest_head_start = 5s

pub type Concern =
  | no_floor       // A member's microphone was on, but they weren't recognized.
  | never_heard    // A member was recognized, but never had the floor.
  | chair_overlap  // The chair cut in over the speaker, and didn't hand back by switching off.
  | chair_unheard  // The chair's microphone was on without the floor.
  | no_owner       // One of the hall's microphones was on, but was nobody's.
  | log_ended      // Someone had the floor at the last event.
  | was_not_on     // A microphone or a console was switched off, but wasn't on.
  | unknown_name   // An `end` or a `speaks` row named someone who takes no part.
  | early_lectern  // A lectern came on just before a turn ended, perhaps for the next one.

// `subject` is what it's listed under: a person, a console, or a microphone such as "mic 7".
pub data Doubt { concern: Concern, subject: Text, start: Moment, end: Moment? = none }

fn label(microphone: Microphone) -> Text {
  match microphone {
    :personal(person) => person
    :named(name) => "mic {name}"
  }
}

fn Doubt.during(concern: Concern, stretch: Stretch) -> Doubt {
  Doubt { concern, subject: stretch.name, start: stretch.start, end: stretch.end }
}

fn outlasts_handover(stretch: Stretch) -> Bool { stretch.end - stretch.start > longest_handover }

fn is_stray(floor: Floor, person: Str) -> Bool {
  not floor.is_recognized(person) and not floor.is_chair(person) and floor.is_on(person)
}

// The people whose standing an event may change. Any number of other microphones may be on.
fn affected(floor: Floor, event: Event) -> List<Person> {
  var people = List<Person>()
  if floor.turn is some(turn) { people.push(turn.speaker) }
  if floor.chair is some(chair) { people.push(chair.person) }
  if event.action is :seat(_, person) | :chair(person) | :recognize(person, _) {
    people.push(person)
  }

  if event.action.microphone() is some(microphone) and floor.owner(microphone) is some(owner) {
    people.push(owner)
  }

  people
}

fn in_log(log: [Event], heard: Set<Turn>) -> List<Doubt> {
  var found = List<Doubt>()
  last = log.last() else return found
  var floor = Floor.new(log[0].at), strays = Stretches.new(), seen = copy heard
  for event in log {
    people = affected(floor, event)
    floor.apply(event)
    for person in people { strays.note(person, is_stray(floor, person), event.at) }
    if floor.turn is some(turn) and seen.add(turn) {
      found.push(Doubt { concern: :never_heard, subject: turn.speaker, start: turn.called_at })
    }
  }

  for stretch in strays.ended { found.push(Doubt.during(:no_floor, stretch)) }
  for person, start in strays.open {
    found.push(Doubt { concern: :no_floor, subject: person, start })
  }

  if floor.voice(last.at) is some(voice) {
    found.push(Doubt { concern: :log_ended, subject: voice.person, start: last.at })
  }

  found
}

// Each time that the last of a chair's own microphones went off, or stopped being theirs.
fn switch_offs(log: [Event]) -> Set<(Person, Moment)> {
  var found = Set<(Person, Moment)>()
  var switches = Microphones.new(), chair: Person? = none
  for event in log {
    if event.action is :chair(person) { chair = person }
    if event.action.microphone() is none { continue }
    was_on = chair is some(person) and switches.is_own_on(person)
    switches.apply(event)
    if was_on and chair is some(person) and not switches.is_own_on(person) {
      _ = found.add((person, event.at))
    }
  }

  found
}

// The chair may have been silent for any part of the time that both microphones were on.
fn overlap(interruption: Entry) -> Doubt? {
  last = try interruption.passages.last_where(passage => passage.voice.role is :chair_over_speaker)
  Doubt {
    concern: :chair_overlap,
    subject: interruption.person(),
    start: interruption.start(),
    end: last.end,
  }
}

// The chair, if their microphone is taken as left on.
fn unheard_chair(floor: Floor, moment: Moment) -> Person? {
  chair = try floor.chair
  if not floor.is_on(chair.person) { return none }
  if floor.voice(moment)?.person == chair.person { none } else { chair.person }
}

// Whether this person is in the chair all through a stretch, and on without the floor.
spec fn is_unheard(log: [Event], person: Person, start: Moment, end: Moment) -> Bool {
  every moment: Moment {
    if start <= moment < end { logged.is_chair_unheard(log, moment, person) }
  }
}

// The same, for a stretch of over 5 seconds that's over by the last event.
spec fn is_long_unheard(log: [Event], person: Person, start: Moment, end: Moment) -> Bool {
  end - start > 5s
    and log.last() is some(last)
    and end <= last.at
    and is_unheard(log, person, start, end)
}

spec fn Doubt.lists_unheard(self, person: Person, start: Moment, end: Moment) -> Bool {
  @concern is :chair_unheard
    and @subject == person
    and @start <= start
    and @end is some(to)
    and end <= to
}

spec fn lists_every_unheard_chair(found: [Doubt], log: [Event]) -> Bool {
  every person: Person, start: Moment, end: Moment {
    if is_long_unheard(log, person, start, end) {
      any doubt in found { doubt.lists_unheard(person, start, end) }
    }
  }
}

fn note_unheard_chair(edit found: Stretches, floor: Floor, now: Moment) {
  claim every log: List<Event>, next: Moment {
    if tracks_unheard(old found, log, now)
        and is_steady(log, unheard_chair(floor, now), now, next) {
      tracks_unheard(found, log, next)
    }
  }

  found.note_only(unheard_chair(floor, now), now)
  prove every name, start in (old found).open {
    found.open.get(name) == start or found.ended.has(Stretch { name, start, end: now })
  }
}

fn unheard_stretches(log: [Event]) -> List<Doubt> {
  proved require events.is_chronological(log)
  claim lists_every_unheard_chair(result, log)
  claim every doubt in result {
    doubt.end is some(end) and is_long_unheard(log, doubt.subject, doubt.start, end)
  }

  last = log.last() else return []
  var floor = Floor.new(log[0].at), found = Stretches.new()
  for at, event in log[..log.size - 1] {
    invariant floor.follows(log[..at]) and tracks_unheard(found, log, log[at].at)

    floor.apply(event)
    prove floor.follows(log[..at + 1])

    // What holds between two rows of one instant neither begins a stretch nor breaks one.
    next = log[at + 1].at
    if next == event.at { continue }
    proof unheard_chair_is_as_logged(floor, log, at)
    note_unheard_chair(edit found, floor, event.at)
    if floor.handback_between(event.at, next) is some(handback) {
      note_unheard_chair(edit found, floor, handback)
    }
  }

  spec before = found
  found.end_all(last.at)
  prove every name, start in before.open { found.ended.has(Stretch { name, start, end: last.at }) }
  found.ended.filter(outlasts_handover).map(stretch => Doubt.during(:chair_unheard, stretch))
}

// Whether a microphone is on and nobody's. That's usual for a lectern while someone has the floor.
fn is_unowned(floor: Floor, name: MicName, is_anyone_heard: Bool) -> Bool {
  floor.microphones.on_since(:named(name)) is not none
    and floor.owner(:named(name)) is none
    and not (is_anyone_heard and floor.microphones.lecterns.has(name))
}

fn unowned_stretches(log: [Event]) -> List<Doubt> {
  if not log.any(event => event.action is :mic_on(:named(_))) { return [] }
  var floor = Floor.new(log[0].at), found = Stretches.new()

  // The microphones that an instant's rows may have changed. Any number of others may be on.
  var changed = List<MicName>()
  for at, event in log[..log.size - 1] {
    if event.action.microphone() is some(:named(name)) { changed.push(name) }
    if event.action is :seat(_, person) and floor.microphones.seats.get(person) is some(earlier) {
      changed.push(earlier)
    }

    floor.apply(event)

    // What holds between two rows of one instant neither begins a stretch nor breaks one.
    if log[at + 1].at == event.at { continue }
    changed.append(floor.microphones.lecterns.keys())
    is_anyone_heard = floor.voice(event.at) is not none
    for name in changed {
      found.note(name, is_unowned(floor, name, is_anyone_heard), event.at)
    }

    changed.clear()
  }

  found.end_all(log[log.size - 1].at)
  found.ended.filter(outlasts_handover).map(stretch => {
    Doubt { ..Doubt.during(:no_owner, stretch), subject: label(:named(stretch.name)) }
  })
}

// Each of these points to a misspelled name, or to a row that was lost.
fn unmatched_switch_offs(log: [Event]) -> List<Doubt> {
  var found = List<Doubt>(), microphones = Set<Microphone>(), consoles = Set<Text>()
  for event in log {
    match event.action {
      :mic_on(microphone) => _ = microphones.add(microphone)
      :console_on(name, _) => _ = consoles.add(name)
      :mic_off(microphone) => if not microphones.swap_remove(microphone) {
        found.push(Doubt { concern: :was_not_on, subject: label(microphone), start: event.at })
      }
      :console_off(name) => if not consoles.swap_remove(name) {
        found.push(Doubt { concern: :was_not_on, subject: name, start: event.at })
      }
      else => {}
    }
  }

  found
}

// Each of these points to a misspelled name. Rows up to the first entry are left out, since the
// day's list of languages may name members who never speak.
fn unknown_names(log: [Event], entries: [Entry]) -> List<Doubt> {
  var found = List<Doubt>(), known = Set<Person>()
  first = entries.first() else return found
  for event in log {
    match event.action {
      :chair(person) | :seat(_, person) | :recognize(person, _) => _ = known.add(person)
      :mic_on(:personal(person)) | :mic_off(:personal(person)) => _ = known.add(person)
      else => {}
    }
  }

  for event in log {
    if event.action is :end(person) | :speaks(person, _)
        and event.at > first.start()
        and not known.has(person) {
      found.push(Doubt { concern: :unknown_name, subject: person, start: event.at })
    }
  }

  found
}

// Each lectern that came on in the last seconds of a turn, and was still on when it ended.
fn early_lecterns(log: [Event]) -> List<Doubt> {
  var found = List<Doubt>()
  if not log.any(event => event.action is :lectern(_)) { return found }
  var floor = Floor.new(log[0].at)
  for event in log {
    before = floor.turn
    floor.apply(event)
    turn = before else continue
    if floor.turn == turn { continue }
    for name in floor.microphones.lecterns {
      start = floor.microphones.on_since(:named(name)) else continue
      if turn.called_at < start < event.at and event.at - start <= longest_head_start {
        found.push(Doubt { concern: :early_lectern, subject: turn.speaker, start, end: event.at })
      }
    }
  }

  found
}

// `log` must be in order, and `entries` must be its index.
pub fn find(log: [Event], entries: [Entry]) -> List<Doubt> {
  proved require events.is_chronological(log)

  // The chair is never on and unheard for more than 5 seconds at a stretch without a warning.
  claim lists_every_unheard_chair(result, log)

  speeches = entries.filter(entry => entry.kind.number() is not none)
  var found = in_log(log, Set.of(speeches.filter_map(speech => speech.turn())))
  switched_off = switch_offs(log)
  for entry in entries {
    :interruption(number) = entry.kind else continue
    speech_goes_on = entry.start() < speeches[number - 1].end()
    if speech_goes_on and switched_off.has((entry.person(), entry.end())) { continue }
    if overlap(entry) is some(doubt) { found.push(doubt) }
  }

  found.append(unheard_stretches(log))
  found.append(unowned_stretches(log))
  found.append(unmatched_switch_offs(log))
  found.append(unknown_names(log, entries))
  found.append(early_lecterns(log))
  found.sort_by(doubt => (doubt.start, doubt.subject[..]))
  found
}
