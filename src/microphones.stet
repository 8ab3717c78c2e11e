// Keeps track of which microphones are on, and whose they are.
import ./events { Event, MicName, Microphone, Person }
import ./logged

pub type Microphones {
  on: Map<Microphone, Moment> = Map(),  // Those that are on, and since when.
  seats: Map<Person, MicName> = Map(),
  occupants: Map<MicName, Person> = Map(),

  // When each person last went from none of their own to one, if they did that with a switch.
  switched_on: Map<Person, Moment> = Map(),
}
  claim every person: Person, name: MicName {
    (@seats.get(person) == name) == (@occupants.get(name) == person)
  }

// Whether these are the microphones as the rows of `log` leave them.
pub spec fn Microphones.follows(self, log: [Event]) -> Bool {
  (every microphone: Microphone { @on_since(microphone) == logged.on_since(log, microphone) })
    and (every person: Person { @seats.get(person) == logged.seat(log, person) })
    and (every person: Person {
      @switched_on_at(person) == logged.switched_on_at(log, person)
    })
}

pub fn Microphones.new() -> Microphones { Microphones {} }

pub fn Microphones.on_since(self, microphone: Microphone) -> Moment? { @on.get(microphone) }

pub fn Microphones.owner(self, microphone: Microphone) -> Person? {
  match microphone {
    :personal(person) => person
    :named(name) => @occupants.get(name)
  }
}

// A microphone's owner, if it's on.
pub fn Microphones.user(self, microphone: Microphone) -> Person? {
  if @on.has(microphone) { @owner(microphone) } else { none }
}

pub fn Microphones.is_on(self, person: Str) -> Bool {
  @on.has(:personal(person)) or @seats.get(person) is some(name) and @on.has(:named(name))
}

// When this person switched on, if they're still on. Being given a live microphone doesn't count.
pub fn Microphones.switched_on_at(self, person: Str) -> Moment? {
  if @is_on(person) { @switched_on.get(person) } else { none }
}

pub fn Microphones.apply(edit self, event: Event) {
  match event.action {
    :seat(name, person) => @seat(name, person)
    :mic_on(microphone) => @switch_on(microphone, event.at)
    :mic_off(microphone) => _ = @on.swap_remove(microphone)
    else => {}
  }
}

fn Microphones.switch_on(edit self, microphone: Microphone, now: Moment) {
  // A log may repeat a microphone's state, and that mustn't pass for a new switch.
  if @on.has(microphone) { return }
  if @owner(microphone) is some(person) and not @is_on(person) { @switched_on[person] = now }
  @on[microphone] = now
}

fn Microphones.seat(edit self, name: MicName, person: Person) {
  if not @is_on(person) { _ = @switched_on.swap_remove(person) }
  if @occupants.swap_remove(name) is some(occupant) { _ = @seats.swap_remove(occupant) }
  if @seats.put(person, name) is some(earlier) { _ = @occupants.swap_remove(earlier) }
  @occupants[name] = person
}
