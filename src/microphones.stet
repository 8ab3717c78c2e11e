// Keeps track of which microphones are on, and whose they are.
part proofs/microphones

import ./events { Event, MicName, Microphone, Person }
import ./floor { Turn }
import ./logged

pub type Microphones {
  on: Map<Microphone, Moment> = Map(),  // Those that are on, and since when.
  pub readonly seats: Map<Person, MicName> = Map(),
  occupants: Map<MicName, Person> = Map(),
  pub readonly lecterns: Set<MicName> = Set(),
  given_up: Set<MicName> = Set(),  // Lecterns that were left on, and that this speaker isn't using.

  // The people whose seat or personal microphone is on, each with their `switched_on_at`.
  own_on: Map<Person, Moment?> = Map(),
}
  claim every person: Person {
    @own_on.has(person)
      == (@on.has(:personal(person)) or @seats.get(person) is some(name) and @on.has(:named(name)))
  }
  claim every person: Person, name: MicName {
    (@seats.get(person) == name) == (@occupants.get(name) == person)
  }
  claim every name in @lecterns { not @occupants.has(name) }
  claim every name in @given_up { @lecterns.has(name) and @on.has(:named(name)) }

// Whether these are the switches and the seating plan as the rows of `log` leave them.
pub spec fn Microphones.follows_rows(self, log: [Event]) -> Bool {
  (every microphone: Microphone { @on_since(microphone) == logged.on_since(log, microphone) })
    and (every person: Person { @seats.get(person) == logged.seat(log, person) })
    and (every name: MicName { @lecterns.has(name) == logged.is_lectern(log, name) })
    and (every person: Person {
      @switched_on_at(person) == logged.switched_on_at(log, person)
    })
}

// The same, and for the lecterns that were given up, which also depend on the turn.
pub spec fn Microphones.follows(self, log: [Event]) -> Bool {
  @follows_rows(log)
    and every name: MicName { @given_up.has(name) == logged.is_given_up(log, name) }
}

// The same, but for the lecterns that the log's last row is the first to give up.
pub spec fn Microphones.awaits_giving_up(self, log: [Event]) -> Bool {
  log.size > 0
    and logged.turn(log) == logged.turn(log[..log.size - 1])
    and @follows_rows(log)
    and every name: MicName {
      @given_up.has(name)
        == (logged.is_given_up(log[..log.size - 1], name) and logged.is_given_up(log, name))
    }
}

pub fn Microphones.new() -> Microphones { Microphones {} }

pub fn Microphones.on_since(self, microphone: Microphone) -> Moment? { @on.get(microphone) }

pub fn Microphones.owner(self, microphone: Microphone, turn: Turn?) -> Person? {
  match microphone {
    :personal(person) => person
    :named(name) if @given_up.has(name) => none
    :named(name) if @lecterns.has(name) => turn?.speaker
    :named(name) => @occupants.get(name)
  }
}

// A microphone's owner, if it's on.
pub fn Microphones.user(self, microphone: Microphone, turn: Turn?) -> Person? {
  if @on.has(microphone) { @owner(microphone, turn) } else { none }
}

pub fn Microphones.is_own_on(self, person: Str) -> Bool { @own_on.has(person) }

// Whether one of this person's own is on, and came on later than this moment, whoever's it was
// then.
pub fn Microphones.is_own_on_after(self, person: Str, moment: Moment) -> Bool {
  @on.get(:personal(person)) is some(since) and since > moment
    or @seats.get(person) is some(name) and @on.get(:named(name)) is some(since) and since > moment
}

pub fn Microphones.is_on(self, person: Str, turn: Turn?) -> Bool {
  claim result == any microphone: Microphone { @user(microphone, turn) == person }

  prove if @on.has(:personal(person)) { @user(:personal(person), turn) == person }
  prove if @seats.get(person) is some(name) and @on.has(:named(name)) {
    @user(:named(name), turn) == person
  }

  @is_own_on(person)
    or turn?.speaker == person and @lecterns.any(name => @user(:named(name), turn) == person)
}

// When this person switched on the first of their own, if one has been on ever since. Being given a
// live microphone isn't a switching on.
pub fn Microphones.switched_on_at(self, person: Str) -> Moment? { try @own_on.get(person) }

spec fn Microphones.is_only_one_on(
  self,
  microphone: Microphone,
  person: Person,
  turn: Turn?,
) -> Bool {
  every other: Microphone { (@user(other, turn) == person) == (other == microphone) }
}

// Whether a row can make a microphone count for this person that didn't before.
pub spec fn Microphones.may_give(self, event: Event, person: Person, turn: Turn?) -> Bool {
  match event.action {
    :seat(name, who) => who == person and @on_since(:named(name)) is not none
    :lectern(name) => turn?.speaker == person and @on_since(:named(name)) is not none
    :mic_on(microphone) => @owner(microphone, turn) == person and @on_since(microphone) is none
    else => false
  }
}

// Whether a row can leave this person, who is on, with no microphone on.
pub spec fn Microphones.may_silence(self, event: Event, person: Person, turn: Turn?) -> Bool {
  match event.action {
    :seat(name, who) if who == person => @on_since(:named(name)) is none
    :seat(name, _) => @is_only_one_on(:named(name), person, turn)
    :lectern(name) => turn?.speaker != person and @is_only_one_on(:named(name), person, turn)
    :mic_off(microphone) => @is_only_one_on(microphone, person, turn)
    else => false
  }
}

// Whether only a switch counts as a switching on, and only for someone who had nothing of their own
// on before it.
pub spec fn Microphones.counts_only_first_switch(self, before: Microphones, event: Event) -> Bool {
  every person: Person {
    if @is_own_on(person) {
      if before.is_own_on(person) {
        @switched_on_at(person) == before.switched_on_at(person)
      } else if event.action is :mic_on(microphone) {
        @switched_on_at(person) == event.at and before.owner(microphone, turn: none) == person
      } else {
        @switched_on_at(person) is none
      }
    }
  }
}

// Applies a row that's about a microphone, apart from what `give_up_lecterns` then does.
pub fn Microphones.apply(edit self, event: Event) {
  // The switches and the seats follow the log, and so do the lecterns once any are given up.
  claim every log: List<Event> {
    if log.last() == event and (old self).follows_rows(log[..log.size - 1]) { @follows_rows(log) }
  }

  claim every log: List<Event> {
    if log.last() == event
        and event.action.microphone() is not none
        and (old self).follows(log[..log.size - 1]) {
      @awaits_giving_up(log) and (if logged.turn(log) is none { @follows(log) })
    }
  }

  // A switching off always works, and a microphone that stays on keeps its time.
  claim if event.action is :mic_off(microphone) { @on_since(microphone) is none }
  claim every microphone: Microphone {
    if @on_since(microphone) is some(since) {
      since == ((old self).on_since(microphone) else event.at)
    }
  }

  // A lectern stays given up for as long as it's a lectern and on.
  claim every name: MicName {
    @given_up.has(name)
      == ((old @given_up).has(name) and @lecterns.has(name) and @on_since(:named(name)) is not none)
  }

  claim @counts_only_first_switch(old self, event)

  // A row gives nobody any microphone but the one that it's about.
  claim every microphone: Microphone, turn: Turn? {
    if @user(microphone, turn) is some(person) and (old self).user(microphone, turn) != person {
      event.action.microphone() == microphone and (old self).may_give(event, person, turn)
    }
  }

  // A person is on for as long as any of their microphones is.
  claim every person: Person, turn: Turn? {
    if (old self).is_on(person, turn) and not (old self).may_silence(event, person, turn) {
      @is_on(person, turn)
    }
  }

  match event.action {
    :seat(name, person) => @seat(name, person)
    :lectern(name) => @share(name)
    :mic_on(microphone) => @switch_on(microphone, event.at)
    :mic_off(microphone) => @switch_off(microphone)
    else => {}
  }
}

// Replies often come from the seats while the lectern stays on. So a speaker with a microphone of
// their own on gives up each lectern that was on before their turn.
pub fn Microphones.give_up_lecterns(edit self, turn: Turn) {
  claim identical(self, Microphones { ..old self, given_up: @given_up })
  claim every log: List<Event> {
    if (old self).awaits_giving_up(log) and logged.turn(log) == turn { @follows(log) }
  }

  claim every person: Person { @is_on(person, turn) == (old self).is_on(person, turn) }
  claim every microphone: Microphone {
    if @user(microphone, turn) is some(person) { (old self).user(microphone, turn) == person }
  }

  claim every name: MicName {
    @given_up.has(name)
      == ((old @given_up).has(name)
        or @lecterns.has(name)
          and @is_own_on(turn.speaker)
          and @on_since(:named(name)) is some(since)
          and since < turn.called_at)
  }

  if not @is_own_on(turn.speaker) { return }
  left_on =
    @lecterns.filter(name => @on.get(:named(name)) is some(since) and since < turn.called_at)
  @given_up.add_all(left_on)
}

pub spec fn Microphones.has_live_lectern(self) -> Bool {
  any name in @lecterns { @on_since(:named(name)) is not none }
}

pub fn Microphones.begin_turn(edit self, turn: Turn) {
  claim identical(self, Microphones { ..old self, given_up: @given_up })
  claim @is_on(turn.speaker, turn) == (@is_own_on(turn.speaker) or @has_live_lectern())
  claim every log: List<Event> {
    if log.last() is some(row)
        and row.action is :recognize(_, _)
        and logged.turn(log) == turn
        and logged.turn(log[..log.size - 1]) != turn
        and (old self).follows_rows(log[..log.size - 1]) {
      @follows(log)
    }
  }

  @end_turn()
  @give_up_lecterns(turn)
}

pub fn Microphones.end_turn(edit self) { @given_up.clear() }

fn Microphones.switch_on(edit self, microphone: Microphone, now: Moment) {
  // A log may repeat a microphone's state, and that mustn't pass for a new switch.
  if @on.has(microphone) { return }
  if @owner(microphone, turn: none) is some(person) { _ = @own_on.get_or_insert(person, now) }
  @on[microphone] = now
}

fn Microphones.switch_off(edit self, microphone: Microphone) {
  owner = @owner(microphone, turn: none)
  _ = @on.swap_remove(microphone)
  if microphone is :named(name) { _ = @given_up.swap_remove(name) }
  person = owner else return
  is_seat_on = @seats.get(person) is some(name) and @on.has(:named(name))
  if not is_seat_on and not @on.has(:personal(person)) { _ = @own_on.swap_remove(person) }
}

fn Microphones.seat(edit self, name: MicName, person: Person) {
  if @seats.get(person) == name { return }
  @vacate(name)
  _ = @lecterns.swap_remove(name)
  _ = @given_up.swap_remove(name)
  if @seats.put(person, name) is some(earlier) { _ = @occupants.swap_remove(earlier) }
  @occupants[name] = person
  if @on.has(:named(name)) {
    _ = @own_on.get_or_insert(person, none)
  } else if not @on.has(:personal(person)) {
    _ = @own_on.swap_remove(person)
  }
}

fn Microphones.share(edit self, name: MicName) {
  @vacate(name)
  _ = @lecterns.add(name)
}

fn Microphones.vacate(edit self, name: MicName) {
  occupant = @occupants.swap_remove(name) else return
  _ = @seats.swap_remove(occupant)
  if not @on.has(:personal(occupant)) { _ = @own_on.swap_remove(occupant) }
}
