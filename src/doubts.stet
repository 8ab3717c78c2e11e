// Finds the places where the logs may not tell the whole story, for staff to check by ear. Each
// concern has one function below.
import ./events { ConsoleName, Event, Microphone, Person }
import ./floor { Turn }
import ./index { Entry }
import ./observations { Observations }
import ./stretches { Stretch }

// The chair, or a microphone that's nobody's, may take this long to go off, and not be listed.
const longest_handover = 5s

// The next speaker is taken to switch the lectern on no longer than this before the turn ends.
const longest_head_start = 5s

pub type Concern =
  | never_heard    // A member was recognized, but never had the floor.
  | no_floor       // A member's microphone was on, but they weren't recognized.
  | log_ended      // Someone had the floor at the last event.
  | chair_overlap  // The chair cut in over the speaker, and didn't hand back by switching off.
  | chair_unheard  // The chair's microphone was on without the floor.
  | no_owner       // One of the hall's microphones was on, but was nobody's.
  | was_not_on     // A microphone or a console was switched off, but wasn't on.
  | unknown_name   // An `end` or a `speaks` row named someone who takes no part.
  | early_lectern  // A lectern came on just before a turn ended, perhaps for the next one.

// `subject` is what it's listed under: a person, a console, or a microphone such as "mic 7".
pub data Doubt { concern: Concern, subject: Text, start: Moment, end: Moment? = none }

fn Doubt.during(concern: Concern, stretch: Stretch) -> Doubt {
  Doubt { concern, subject: stretch.name, start: stretch.start, end: stretch.end }
}

fn label(microphone: Microphone) -> Text {
  match microphone {
    :personal(person) => person
    :named(name) => "mic {name}"
  }
}

// `log` must be in order, and `entries` must be its index.
pub fn find(log: [Event], entries: [Entry]) -> List<Doubt> {
  proved require events.is_chronological(log)

  // The chair is never on and unheard for more than 5 seconds at a stretch without a warning.
  claim every person: Person, start: Moment, end: Moment {
    if is_long_unheard(log, person, start, end) {
      any doubt in result { doubt.lists_unheard(person, start, end) }
    }
  }

  seen = observations.of_log(log)

  // Doubts with the same start and subject are printed in this order.
  var found = unheard_turns(seen, entries)
  found.append(stray_microphones(seen))
  found.append(open_ending(seen, log))
  found.append(chair_overlaps(seen, entries))
  found.append(unheard_chairs(seen))
  found.append(unowned_microphones(seen))
  found.append(unmatched_switch_offs(log))
  found.append(unknown_names(log, entries))
  found.append(early_lecterns(seen))
  found.sort_by(doubt => (doubt.start, doubt.subject[..]))
  found
}

// Whether the chair is on without the floor all through a stretch of over 5 seconds.
spec fn is_long_unheard(log: [Event], person: Person, start: Moment, end: Moment) -> Bool {
  end - start > 5s
    and log.last() is some(last)
    and end <= last.at
    and observations.is_unheard(log, person, start, end)
}

spec fn Doubt.lists_unheard(self, person: Person, start: Moment, end: Moment) -> Bool {
  @concern is :chair_unheard
    and @subject == person
    and @start <= start
    and @end is some(to)
    and end <= to
}

fn unheard_turns(seen: Observations, entries: [Entry]) -> List<Doubt> {
  var heard = Set<Turn>()
  for entry in entries {
    if entry.kind.number() is not none and entry.turn() is some(turn) { _ = heard.add(turn) }
  }

  unheard = seen.turns.difference(heard)
  unheard.map(turn => Doubt { concern: :never_heard, subject: turn.speaker, start: turn.called_at })
}

fn stray_microphones(seen: Observations) -> List<Doubt> {
  seen.strays.ended.map(stretch => Doubt.during(:no_floor, stretch))
    + seen.strays.open.map((person, start) => Doubt { concern: :no_floor, subject: person, start })
}

fn open_ending(seen: Observations, log: [Event]) -> List<Doubt> {
  voice = seen.last_voice else return []
  [Doubt { concern: :log_ended, subject: voice.person, start: log[log.size - 1].at }]
}

// The chair may have been silent for any part of the time that both microphones were on. There's no
// doubt if they switched off and the speech went on.
fn chair_overlaps(seen: Observations, entries: [Entry]) -> List<Doubt> {
  speech_ends = entries.filter_map(entry => entry.kind.number().map(_ => entry.end()))
  entries.filter_map(entry => {
    :interruption(number) = entry.kind else return none
    speech_goes_on = entry.start() < speech_ends[number - 1]
    if speech_goes_on and seen.chair_switch_offs.has((entry.person(), entry.end())) { return none }
    last = try entry.passages.last_where(passage => passage.voice.role is :chair_over_speaker)
    Doubt { concern: :chair_overlap, subject: entry.person(), start: entry.start(), end: last.end }
  })
}

fn outlasts_handover(stretch: Stretch) -> Bool { stretch.length() > longest_handover }

fn unheard_chairs(seen: Observations) -> List<Doubt> {
  // The warning is given for nothing but a long stretch in which the chair is unheard.
  claim every log: List<Event> {
    if seen.has_no_false_unheard_chair(log) {
      every doubt in result {
        doubt.end is some(end) and is_long_unheard(log, doubt.subject, doubt.start, end)
      }
    }
  }

  long = seen.unheard_chairs.ended.filter(outlasts_handover)
  long.map(stretch => Doubt.during(:chair_unheard, stretch))
}

fn unowned_microphones(seen: Observations) -> List<Doubt> {
  seen.unowned.ended.filter(outlasts_handover).map(stretch => {
    Doubt { ..Doubt.during(:no_owner, stretch), subject: label(:named(stretch.name)) }
  })
}

// Each of these points to a misspelled name, or to a row that was lost.
fn unmatched_switch_offs(log: [Event]) -> List<Doubt> {
  var found = List<Doubt>(), microphones = Set<Microphone>(), consoles = Set<ConsoleName>()
  for event in log {
    match event.action {
      :mic_on(microphone) => _ = microphones.add(microphone)
      :console_on(name, _) => _ = consoles.add(name)
      :mic_off(microphone) => if not microphones.swap_remove(microphone) {
        found.push(Doubt { concern: :was_not_on, subject: label(microphone), start: event.at })
      }
      :console_off(name) => if not consoles.swap_remove(name) {
        found.push(Doubt { concern: :was_not_on, subject: name, start: event.at })
      }
      else => {}
    }
  }

  found
}

// Each of these points to a misspelled name. Rows up to the first entry are left out, since the
// day's list of languages may name members who never speak.
fn unknown_names(log: [Event], entries: [Entry]) -> List<Doubt> {
  var found = List<Doubt>(), known = Set<Person>()
  first = entries.first() else return found
  for event in log {
    match event.action {
      :chair(person) | :seat(_, person) | :recognize(person, _) => _ = known.add(person)
      :mic_on(:personal(person)) | :mic_off(:personal(person)) => _ = known.add(person)
      else => {}
    }
  }

  for event in log {
    if event.action is :end(person) | :speaks(person, _)
        and event.at > first.start()
        and not known.has(person) {
      found.push(Doubt { concern: :unknown_name, subject: person, start: event.at })
    }
  }

  found
}

fn early_lecterns(seen: Observations) -> List<Doubt> {
  early = seen.lecterns_left_on.filter(stretch => stretch.length() <= longest_head_start)
  early.map(stretch => Doubt.during(:early_lectern, stretch))
}
