// Keeps track of which microphones are on, and whose they are.
import ./events { Event, MicName, Microphone, Person }
import ./floor { Turn }
import ./logged

pub type Microphones {
  on: Map<Microphone, Moment> = Map(),  // Those that are on, and since when.
  pub readonly seats: Map<Person, MicName> = Map(),
  occupants: Map<MicName, Person> = Map(),
  pub readonly lecterns: Set<MicName> = Set(),
  given_up: Set<MicName> = Set(),  // Lecterns that were left on, and that this speaker isn't using.

  // The people whose seat or personal microphone is on, each with their `switched_on_at`.
  own_on: Map<Person, Moment?> = Map(),
}
  claim every person: Person {
    @own_on.has(person)
      == (@on.has(:personal(person)) or @seats.get(person) is some(name) and @on.has(:named(name)))
  }
  claim every person: Person, name: MicName {
    (@seats.get(person) == name) == (@occupants.get(name) == person)
  }
  claim every name in @lecterns { not @occupants.has(name) }
  claim every name in @given_up { @lecterns.has(name) }

// Whether these are the microphones as the rows of `log` leave them.
pub spec fn Microphones.follows(self, log: [Event]) -> Bool {
  (every microphone: Microphone { @on_since(microphone) == logged.on_since(log, microphone) })
    and (every person: Person { @seats.get(person) == logged.seat(log, person) })
    and (every name: MicName { @lecterns.has(name) == logged.is_lectern(log, name) })
    and (every name: MicName { @given_up.has(name) == logged.is_given_up(log, name) })
    and (every person: Person {
      @switched_on_at(person) == logged.switched_on_at(log, person)
    })
}

pub fn Microphones.new() -> Microphones { Microphones {} }

pub fn Microphones.on_since(self, microphone: Microphone) -> Moment? { @on.get(microphone) }

pub fn Microphones.owner(self, microphone: Microphone, turn: Turn?) -> Person? {
  match microphone {
    :personal(person) => person
    :named(name) if @given_up.has(name) => none
    :named(name) if @lecterns.has(name) => turn?.speaker
    :named(name) => @occupants.get(name)
  }
}

// A microphone's owner, if it's on.
pub fn Microphones.user(self, microphone: Microphone, turn: Turn?) -> Person? {
  if @on.has(microphone) { @owner(microphone, turn) } else { none }
}

pub fn Microphones.is_own_on(self, person: Str) -> Bool { @own_on.has(person) }

pub fn Microphones.is_on(self, person: Str, turn: Turn?) -> Bool {
  @is_own_on(person) or @lecterns.any(name => @user(:named(name), turn) == person)
}

// When this person switched on the first of their own, if one has been on ever since. Being given a
// live microphone isn't a switching on.
pub fn Microphones.switched_on_at(self, person: Str) -> Moment? { try @own_on.get(person) }

pub fn Microphones.apply(edit self, event: Event) {
  match event.action {
    :seat(name, person) => @seat(name, person)
    :lectern(name) => @share(name)
    :mic_on(microphone) => @switch_on(microphone, event.at)
    :mic_off(microphone) => @switch_off(microphone)
    else => {}
  }
}

// Replies often come from the seats while the lectern stays on. So a speaker with a microphone of
// their own on gives up each lectern that was on before their turn.
pub fn Microphones.give_up_lecterns(edit self, turn: Turn) {
  if not @is_own_on(turn.speaker) { return }
  for name in @lecterns {
    if @on.get(:named(name)) is some(since) and since < turn.called_at { _ = @given_up.add(name) }
  }
}

pub fn Microphones.end_turn(edit self) { @given_up.clear() }

fn Microphones.switch_on(edit self, microphone: Microphone, now: Moment) {
  // A log may repeat a microphone's state, and that mustn't pass for a new switch.
  if @on.has(microphone) { return }
  if @owner(microphone, turn: none) is some(person) { _ = @own_on.get_or_insert(person, now) }
  @on[microphone] = now
}

fn Microphones.switch_off(edit self, microphone: Microphone) {
  owner = @owner(microphone, turn: none)
  _ = @on.swap_remove(microphone)
  if microphone is :named(name) { _ = @given_up.swap_remove(name) }
  person = owner else return
  is_seat_on = @seats.get(person) is some(name) and @on.has(:named(name))
  if not is_seat_on and not @on.has(:personal(person)) { _ = @own_on.swap_remove(person) }
}

fn Microphones.seat(edit self, name: MicName, person: Person) {
  if @seats.get(person) == name { return }
  @vacate(name)
  _ = @lecterns.swap_remove(name)
  _ = @given_up.swap_remove(name)
  if @seats.put(person, name) is some(earlier) { _ = @occupants.swap_remove(earlier) }
  @occupants[name] = person
  if @on.has(:named(name)) {
    _ = @own_on.get_or_insert(person, none)
  } else if not @on.has(:personal(person)) {
    _ = @own_on.swap_remove(person)
  }
}

fn Microphones.share(edit self, name: MicName) {
  @vacate(name)
  _ = @lecterns.add(name)
}

fn Microphones.vacate(edit self, name: MicName) {
  occupant = @occupants.swap_remove(name) else return
  _ = @seats.swap_remove(occupant)
  if not @on.has(:personal(occupant)) { _ = @own_on.swap_remove(occupant) }
}
