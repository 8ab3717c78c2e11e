// Replays the floor once, and notes what the "To check" list needs that the index doesn't keep.
part proofs/observations

import ./events { Event, MicName, Person }
import ./floor { Floor, Turn, Voice }
import ./logged
import ./microphones
import ./stretches { Stretch, Stretches }
import ./timeline

pub data Observations {
  turns: Set<Turn> = Set(),
  strays: Stretches = Stretches.new(),  // People who were on, but neither recognized nor chairing.
  unheard_chairs: Stretches = Stretches.new(),  // Chairs who were on without the floor.
  unowned: Stretches = Stretches.new(),  // Microphones that were on, and nobody's.

  // Each time that the last of a chair's own microphones went off, or stopped being theirs.
  chair_switch_offs: Set<(Person, Moment)> = Set(),

  // Each lectern that came on during a turn and stayed on to its end, under the speaker's name.
  lecterns_left_on: List<Stretch> = [],
  last_voice: Voice? = none,
}

// Whether this person is in the chair all through a stretch, and on without the floor.
pub spec fn is_unheard(log: [Event], person: Person, start: Moment, end: Moment) -> Bool {
  every moment: Moment {
    if start <= moment < end { logged.is_chair_unheard(log, moment, person) }
  }
}

pub spec fn Observations.has_no_false_unheard_chair(self, log: [Event]) -> Bool {
  every stretch in @unheard_chairs.ended {
    log.last() is some(last)
      and stretch.end <= last.at
      and is_unheard(log, stretch.name, stretch.start, stretch.end)
  }
}

// Every stretch ends at the last event at the latest, apart from a stray's, which is left open.
pub fn of_log(log: [Event]) -> Observations {
  proved require events.is_chronological(log)

  // Each stretch in which the chair is on without the floor is found in one piece, and no other is.
  claim every person: Person, start: Moment, end: Moment {
    if log.last() is some(last) and start < end <= last.at and is_unheard(log, person, start, end) {
      any stretch in result.unheard_chairs.ended { stretch.covers(person, start, end) }
    }
  }

  claim result.has_no_false_unheard_chair(log)

  var seen = Observations {}
  last = log.last() else return seen
  uses_hall_microphones = log.any(event => event.action is :mic_on(:named(_)))
  var floor = Floor.new(log[0].at), changed = List<MicName>()
  for at, event in log {
    invariant floor.follows(log[..at])
    invariant tracks_unheard(seen.unheard_chairs, log, log.get(at)?.at else last.at)

    add_affected_microphones(edit changed, floor, event)
    seen.replay(edit floor, event)

    // For the two kinds below, what holds between rows of one instant neither begins a stretch nor
    // breaks one.
    next = log.get(at + 1)?.at else last.at
    if next == event.at { continue }
    if uses_hall_microphones { note_unowned(edit seen.unowned, floor, changed, event.at) }
    changed.clear()

    proof unheard_chair_is_as_logged(floor, log, at)
    note_unheard_chair(edit seen.unheard_chairs, floor, event.at)
    if floor.handback_between(event.at, next) is some(handback) {
      note_unheard_chair(edit seen.unheard_chairs, floor, handback)
    }
  }

  seen.unheard_chairs.end_all(last.at)
  seen.unowned.end_all(last.at)
  seen.last_voice = floor.voice(last.at)
  seen
}

// Applies an event to the floor, and notes what it changed.
fn Observations.replay(edit self, edit floor: Floor, event: Event) {
  claim every log: List<Event> {
    if log.last() == event and (old floor).follows(log[..log.size - 1]) { floor.follows(log) }
  }

  people = affected_people(floor, event)
  turn_before = floor.turn
  chair_before = chair_with_own_on(floor)
  floor.apply(event)

  for person in people { @strays.note(person, is_stray(floor, person), event.at) }
  if chair_before is some(person) and not floor.microphones.is_own_on(person) {
    _ = @chair_switch_offs.add((person, event.at))
  }

  if floor.turn == turn_before { return }
  if turn_before is some(ended) { @note_lecterns_left_on(floor, ended, event.at) }
  if floor.turn is some(begun) { _ = @turns.add(begun) }
}

fn Observations.note_lecterns_left_on(edit self, floor: Floor, ended: Turn, now: Moment) {
  for name in floor.microphones.lecterns {
    if floor.microphones.on_since(:named(name)) is some(start) and ended.called_at < start < now {
      @lecterns_left_on.push(Stretch { name: ended.speaker, start, end: now })
    }
  }
}

fn chair_with_own_on(floor: Floor) -> Person? {
  chair = try floor.chair
  if floor.microphones.is_own_on(chair.person) { chair.person } else { none }
}

// The people whose standing an event may change. Any number of other microphones may be on.
fn affected_people(floor: Floor, event: Event) -> List<Person> {
  var people = List<Person>()
  if floor.turn is some(turn) { people.push(turn.speaker) }
  if floor.chair is some(chair) { people.push(chair.person) }
  if event.action is :seat(_, person) | :chair(person) | :recognize(person, _) {
    people.push(person)
  }

  if event.action.microphone() is some(microphone) and floor.owner(microphone) is some(owner) {
    people.push(owner)
  }

  people
}

fn is_stray(floor: Floor, person: Str) -> Bool {
  not floor.is_recognized(person) and not floor.is_chair(person) and floor.is_on(person)
}

// Adds the microphones whose switch or owner an event may change, apart from the lecterns.
fn add_affected_microphones(edit changed: List<MicName>, floor: Floor, event: Event) {
  if event.action.microphone() is some(:named(name)) { changed.push(name) }
  if event.action is :seat(_, person) and floor.microphones.seats.get(person) is some(earlier) {
    changed.push(earlier)
  }
}

// Looks only at the lecterns and the microphones that changed, as any number of others may be on.
fn note_unowned(edit found: Stretches, floor: Floor, changed: [MicName], now: Moment) {
  is_anyone_heard = floor.voice(now) is not none
  for name in changed {
    found.note(name, is_unowned(floor, name, is_anyone_heard), now)
  }

  for name in floor.microphones.lecterns {
    found.note(name, is_unowned(floor, name, is_anyone_heard), now)
  }
}

// Whether a microphone is on and nobody's. That's usual for a lectern while someone has the floor.
fn is_unowned(floor: Floor, name: MicName, is_anyone_heard: Bool) -> Bool {
  floor.microphones.on_since(:named(name)) is not none
    and floor.owner(:named(name)) is none
    and not (is_anyone_heard and floor.microphones.lecterns.has(name))
}

fn note_unheard_chair(edit found: Stretches, floor: Floor, now: Moment) {
  // The stretches are then right for as long as nothing changes.
  claim every log: List<Event>, next: Moment {
    if tracks_unheard(old found, log, now)
        and is_steady(log, unheard_chair(floor, now), now, next) {
      tracks_unheard(found, log, next)
    }
  }

  found.note_only(unheard_chair(floor, now), now)
}

// The chair, if their microphone is taken as left on.
fn unheard_chair(floor: Floor, moment: Moment) -> Person? {
  chair = try floor.chair
  if not floor.is_on(chair.person) { return none }
  if floor.voice(moment)?.person == chair.person { none } else { chair.person }
}
