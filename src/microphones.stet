// Keeps track of which microphones are on, and whose they are.
import ./events { Event, Microphone, Person }
import ./logged

pub type Microphones {
  on: Map<Microphone, Moment> = Map(),  // Those that are on, and since when.
}

// Whether these are the microphones as the rows of `log` leave them.
pub spec fn Microphones.follows(self, log: [Event]) -> Bool {
  every microphone: Microphone { @on_since(microphone) == logged.on_since(log, microphone) }
}

pub fn Microphones.new() -> Microphones { Microphones {} }

pub fn Microphones.on_since(self, microphone: Microphone) -> Moment? { @on.get(microphone) }

pub fn Microphones.owner(self, microphone: Microphone) -> Person? {
  match microphone {
    :personal(person) => person
    :named(_) => none
  }
}

// A microphone's owner, if it's on.
pub fn Microphones.user(self, microphone: Microphone) -> Person? {
  if @on.has(microphone) { @owner(microphone) } else { none }
}

pub fn Microphones.is_on(self, person: Str) -> Bool { @on.has(:personal(person)) }

// When this person switched on, if they're still on.
pub fn Microphones.switched_on_at(self, person: Str) -> Moment? { @on.get(:personal(person)) }

pub fn Microphones.apply(edit self, event: Event) {
  match event.action {
    // A log may repeat a microphone's state, and that mustn't pass for a new switch.
    :mic_on(microphone) => _ = @on.get_or_insert(microphone, event.at)
    :mic_off(microphone) => _ = @on.swap_remove(microphone)
    else => {}
  }
}
