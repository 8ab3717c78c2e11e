// What the hall's systems record, and the order in which it takes effect.

pub type Person = Text
pub type Language = Text
pub type MicName = Text
pub type ConsoleName = Text

// A switch gives either a person, for a microphone that's always their own, or one of the hall's.
pub type Microphone = personal(Person) | named(MicName)

pub type TurnKind = speech | reply

// What an interpreter listens to.
pub type Source =
  | floor
  | channel(Language)     // Whatever goes out in this language. A log gives it under `source`.
  | console(ConsoleName)  // Just what this console gives. A log names it under `relay`.

// How a live interpreter console is set.
pub data Routing { source: Source, output: Language }

pub type Action =
  | seat(MicName, Person)
  | lectern(MicName)
  | mic_on(Microphone)
  | mic_off(Microphone)
  | chair(Person)
  | agenda(item: Text)
  | adjourn
  | request(Person)
  | withdraw(Person)
  | recognize(Person, TurnKind)
  | end(Person)
  | speaks(Person, Language)
  | console_on(ConsoleName, Routing)
  | console_off(ConsoleName)

// The microphone that a row is about.
pub fn Action.microphone(self) -> Microphone? {
  match self {
    :seat(name, _) | :lectern(name) => :named(name)
    :mic_on(microphone) | :mic_off(microphone) => microphone
    else => none
  }
}

// `at` is the time on the hall's clock. It has no zone, so it's stored as if it were UTC.
pub data Event { at: Moment, action: Action }

// Orders the events that different systems log at the same instant. The agenda comes before the
// queue, or a new item would end its own first speech. The rows of one system share a rank, so
// they keep their order.
fn rank(action: Action) -> Int {
  match action {
    :seat(_, _) | :lectern(_) => 0
    :mic_on(_) | :mic_off(_) => 1
    :chair(_) => 2
    :agenda(_) | :adjourn => 3
    :request(_) | :withdraw(_) | :recognize(_, _) | :end(_) => 4
    :speaks(_, _) | :console_on(_, _) | :console_off(_) => 5
  }
}

// The order that NOTES.md gives for one instant, said without `rank`.
spec fn applies_before(one: Action, other: Action) -> Bool {
  is_plan = other is :seat(_, _) | :lectern(_)
  is_microphone = other is :mic_on(_) | :mic_off(_)
  is_language = other is :speaks(_, _) | :console_on(_, _) | :console_off(_)
  is_queue = other is :request(_) | :withdraw(_) | :recognize(_, _) | :end(_)
  match one {
    :seat(_, _) | :lectern(_) => not is_plan
    :mic_on(_) | :mic_off(_) => not is_plan and not is_microphone
    :chair(_) => not is_plan and not is_microphone and other is not :chair(_)
    :agenda(_) | :adjourn => is_queue or is_language
    :request(_) | :withdraw(_) | :recognize(_, _) | :end(_) => is_language
    :speaks(_, _) | :console_on(_, _) | :console_off(_) => false
  }
}

pub spec fn precedes(one: Event, other: Event) -> Bool {
  one.at < other.at or one.at == other.at and applies_before(one.action, other.action)
}

pub spec fn is_chronological(log: [Event]) -> Bool {
  every later in 0..log.size {
    every earlier in 0..later { log[earlier].at <= log[later].at }
  }
}

pub fn in_order(take events: List<Event>) -> List<Event> {
  claim is_chronological(result)
  claim result.sorted(precedes)

  // No event is lost or repeated, and those that tie stay in the order in which they were given.
  claim keeps_ties(result, old events, precedes)

  events.sort_by(event => (event.at, rank(event.action)))
  events
}
