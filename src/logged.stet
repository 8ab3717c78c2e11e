// What a log says about the hall, for claims to hold the program to. Each function looks back from
// the log's last row for the row that settles one question. None of this is built or run.
import ./events { ConsoleName, Event, Language, MicName, Microphone, Person, Routing }
import ./floor { Chair, Turn, Voice }
import ./interpretation

// The rows that have taken effect by this moment.
pub spec fn until(log: [Event], moment: Moment) -> List<Event> {
  log.filter(row => row.at <= moment)
}

// When this microphone was switched on, if it still is.
pub spec fn on_since(log: [Event], microphone: Microphone) -> Moment? {
  row = log.last() else return none
  before = on_since(log[..log.size - 1], microphone)
  match row.action {
    :mic_on(which) if which == microphone and before is none => row.at
    :mic_off(which) if which == microphone => none
    else => before
  }
}

pub spec fn seat(log: [Event], person: Person) -> MicName? {
  row = log.last() else return none
  before = seat(log[..log.size - 1], person)
  match row.action {
    :seat(name, who) if who == person => name
    :seat(name, _) | :lectern(name) if before == name => none
    else => before
  }
}

pub spec fn is_lectern(log: [Event], name: MicName) -> Bool {
  row = log.last() else return false
  match row.action {
    :lectern(which) if which == name => true
    :seat(which, _) if which == name => false
    else => is_lectern(log[..log.size - 1], name)
  }
}

// Whether this person's seat or personal microphone is on.
pub spec fn is_own_on(log: [Event], person: Person) -> Bool {
  on_since(log, :personal(person)) is not none
    or seat(log, person) is some(name) and on_since(log, :named(name)) is not none
}

// Whether this is a lectern that was on before the turn began, and the speaker has since had a
// microphone of their own on.
pub spec fn is_given_up(log: [Event], name: MicName) -> Bool {
  if log.size == 0 { return false }
  earlier = log[..log.size - 1]
  is_lectern(log, name)
    and turn(log) is some(current)
    and on_since(log, :named(name)) is some(since)
    and since < current.called_at
    and (is_own_on(log, current.speaker) or turn(earlier) == current and is_given_up(earlier, name))
}

// Whether a microphone is on, and is this person's.
pub spec fn counts_for(log: [Event], microphone: Microphone, person: Person) -> Bool {
  on_since(log, microphone) is not none and match microphone {
    :personal(who) => who == person
    :named(name) => seat(log, person) == name
      or is_lectern(log, name) and turn(log)?.speaker == person and not is_given_up(log, name)
  }
}

pub spec fn is_on(log: [Event], person: Person) -> Bool {
  any microphone: Microphone { counts_for(log, microphone, person) }
}

// When this person switched on the first of their own microphones, if one has been on ever since.
pub spec fn switched_on_at(log: [Event], person: Person) -> Moment? {
  row = log.last() else return none
  earlier = log[..log.size - 1]
  if not is_own_on(log, person) { return none }
  if is_own_on(earlier, person) { return switched_on_at(earlier, person) }
  if row.action is :mic_on(_) { row.at } else { none }
}

// Whether the last row leaves this microphone counting for the speaker, when it didn't before.
pub spec fn comes_on_for_speaker(log: [Event], microphone: Microphone) -> Bool {
  log.size > 0
    and turn(log) is some(current)
    and counts_for(log, microphone, current.speaker)
    and not counts_for(log[..log.size - 1], microphone, current.speaker)
}

pub spec fn chair(log: [Event]) -> Chair? {
  row = log.last() else return none
  before = chair(log[..log.size - 1])
  :chair(person) = row.action else return before
  if before?.person == person { before } else { Chair { person, since: row.at } }
}

pub spec fn item(log: [Event]) -> Text? {
  row = log.last() else return none
  if row.action is :agenda(name) { name } else { item(log[..log.size - 1]) }
}

pub spec fn turn(log: [Event]) -> Turn? {
  row = log.last() else return none
  earlier = log[..log.size - 1]
  before = turn(earlier)
  match row.action {
    :recognize(speaker, kind) if before?.speaker != speaker or before?.kind != kind => Turn {
      speaker,
      kind,
      called_at: row.at,
    }
    :end(who) if before?.speaker == who => none
    :agenda(name) if item(earlier) != name => none
    :adjourn => none
    else => before
  }
}

// When the break began, if one is under way.
pub spec fn adjourned_at(log: [Event]) -> Moment? {
  row = log.last() else return none
  match row.action {
    :adjourn => row.at
    :agenda(_) | :recognize(_, _) => none
    else => adjourned_at(log[..log.size - 1])
  }
}

// Whether one of this person's microphones is on, and was switched on later than this moment.
pub spec fn is_on_after(log: [Event], person: Person, moment: Moment) -> Bool {
  any microphone: Microphone {
    counts_for(log, microphone, person)
      and on_since(log, microphone) is some(since)
      and since > moment
  }
}

// When the speaker last took the floor in this turn.
pub spec fn speaker_took_floor_at(log: [Event]) -> Moment? {
  row = log.last() else return none
  earlier = log[..log.size - 1]
  match row.action {
    :mic_on(microphone) if comes_on_for_speaker(log, microphone) => row.at
    :seat(name, _) | :lectern(name) if comes_on_for_speaker(log, :named(name)) => row.at
    :recognize(who, _) if is_on(log, who) => row.at
    :adjourn | :agenda(_) if turn(log) is none => none
    _ if turn(log) != turn(earlier) => none
    _ if cut_in_at(earlier) is some(since) and row.at - since > 30s => since + 30s
    else => speaker_took_floor_at(earlier)
  }
}

// Whether the chair's microphone is on, and hasn't merely been left on.
pub spec fn is_chair_speaking(log: [Event]) -> Bool {
  chair(log) is some(chairing)
    and turn(log)?.speaker != chairing.person
    and is_on(log, chairing.person)
    and if adjourned_at(log) is some(adjourned) {
      is_on_after(log, chairing.person, adjourned)
    } else if speaker_took_floor_at(log) is some(taken_at) {
      switched_on_at(log, chairing.person) is some(since)
        and since > taken_at
        and since >= chairing.since
    }
}

pub spec fn is_speaker_on(log: [Event]) -> Bool {
  turn(log) is some(current) and is_on(log, current.speaker)
}

// When the chair switched on, if the last row leaves them speaking over the speaker's microphone.
pub spec fn cut_in_at(log: [Event]) -> Moment? {
  chairing = chair(log) else return none
  if is_chair_speaking(log) and is_speaker_on(log) {
    switched_on_at(log, chairing.person)
  } else {
    none
  }
}

// Who has the floor at a moment, where `log` is the rows that have taken effect by then.
pub spec fn voice(log: [Event], moment: Moment) -> Voice? {
  is_in_time = not is_speaker_on(log) or cut_in_at(log) is some(since) and moment - since < 30s
  if is_chair_speaking(log) and is_in_time and chair(log) is some(chairing) {
    Voice {
      person: chairing.person,
      role: if is_speaker_on(log) { :chair_over_speaker } else { :chair },
    }
  } else if is_speaker_on(log) and turn(log) is some(current) {
    Voice { person: current.speaker, role: :speaker }
  } else {
    none
  }
}

// Whether someone has the floor at this moment. Nothing is known of the time after the last row.
pub spec fn is_heard(log: [Event], moment: Moment) -> Bool {
  log.last() is some(last) and moment < last.at and voice(until(log, moment), moment) is not none
}

// Whether this person is in the chair at this moment, with a microphone on but without the floor.
pub spec fn is_chair_unheard(log: [Event], moment: Moment, person: Person) -> Bool {
  rows = until(log, moment)
  chair(rows)?.person == person and is_on(rows, person) and voice(rows, moment)?.person != person
}

// Whether the recognized speaker has the floor, in this turn.
pub spec fn is_speaking_in(log: [Event], moment: Moment, own: Turn?) -> Bool {
  voice(log, moment) is some(heard) and heard.role is :speaker and turn(log) == own
}

// For how many microseconds that's so, between the first row and the last.
pub spec fn speaking_micros(log: [Event], own: Turn?) -> Int {
  if log.size < 2 { return 0 }
  earlier = log[..log.size - 1]
  (start, end) = (log[log.size - 2].at, log[log.size - 1].at)

  // A speaker who has been interrupted only has what's left after the chair's 30 seconds.
  from = if cut_in_at(earlier) is some(since) { min(max(since + 30s, start), end) } else { start }
  speaking_micros(earlier, own)
    + if is_speaking_in(earlier, from, own) { end.micros() - from.micros() } else { 0 }
}

pub spec fn language_of(log: [Event], person: Person) -> Language? {
  row = log.last() else return none
  if row.action is :speaks(who, language) and who == person { return language }
  language_of(log[..log.size - 1], person)
}

pub spec fn live_consoles(log: [Event]) -> SpecMap<ConsoleName, Routing> {
  row = log.last() else return SpecMap<ConsoleName, Routing>()
  before = live_consoles(log[..log.size - 1])
  match row.action {
    :console_on(name, routing) => before.with_entry(name, routing)
    :console_off(name) => before.without(name)
    else => before
  }
}

// Whether an unbroken chain leads to this language from whoever has the floor.
pub spec fn is_covered(log: [Event], moment: Moment, language: Language) -> Bool {
  voice(log, moment) is some(heard)
    and interpretation.is_reachable(
      language_of(log, heard.person),
      live_consoles(log),
      :channel(language),
    )
}

// A microphone counts for one person at most, and a lectern only for the recognized speaker.
pub proof fn no_microphone_counts_twice(
  log: [Event],
  microphone: Microphone,
  one: Person,
  other: Person,
) {
  require counts_for(log, microphone, one)
  claim if counts_for(log, microphone, other) { one == other }
  claim if microphone is :named(name) and is_lectern(log, name) { turn(log)?.speaker == one }

  if microphone is :named(name) {
    seat_has_one_occupant(log, name, one, other)
    seat_has_one_occupant(log, name, other, one)
  }
}

proof fn seat_has_one_occupant(log: [Event], name: MicName, one: Person, other: Person) {
  claim if seat(log, one) == name {
    not is_lectern(log, name) and (one == other or seat(log, other) != name)
  }
}

pub proof fn only_the_chair_is_heard_in_a_break(log: [Event], moment: Moment, person: Person) {
  claim if adjourned_at(log) is some(adjourned) {
    turn(log) is none
      and (voice(log, moment)?.person == person)
        == (chair(log)?.person == person and is_on_after(log, person, adjourned))
  }
}

// Whether this row switches on a microphone that was already the person's, while they had none of
// their own on.
pub spec fn is_switching_on(log: [Event], at: Int, person: Person) -> Bool {
  0 <= at < log.size
    and log[at].action is :mic_on(microphone)
    and not is_own_on(log[..at], person)
    and match microphone {
      :personal(who) => who == person
      :named(name) => seat(log[..at], person) == name
    }
}

// A microphone that was left on never passes for a switching on, whoever it's given to.
pub proof fn only_a_switch_switches_on(log: [Event], person: Person) {
  claim if switched_on_at(log, person) is some(since) {
    any at in 0..log.size { log[at].at == since and is_switching_on(log, at, person) }
  }

  if log.size > 0 { only_a_switch_switches_on(log[..log.size - 1], person) }
}

// If every switch gives a person and there's no seating plan, each person has just one microphone.
pub proof fn plain_log_is_read_by_person(log: [Event], person: Person) {
  require every row in log { row.action.microphone() is not some(:named(_)) }
  claim is_on(log, person) == (on_since(log, :personal(person)) is not none)
  claim switched_on_at(log, person) == on_since(log, :personal(person))

  prove every name: MicName { on_since(log, :named(name)) is none }

  if log.size > 0 { plain_log_is_read_by_person(log[..log.size - 1], person) }
}
