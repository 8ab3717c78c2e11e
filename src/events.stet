// What the hall's systems record, and the order in which it takes effect.

pub type Person = Text
pub type Language = Text

pub type TurnKind = speech | reply

// What an interpreter listens to: the floor, or another interpreter's channel.
pub type Source = floor | relay(Language)

// How a live interpreter console is set.
pub data Routing { source: Source, output: Language }

pub type Action =
  | mic_on(Person)
  | mic_off(Person)
  | chair(Person)
  | agenda(item: Text)
  | adjourn
  | request(Person)
  | withdraw(Person)
  | recognize(Person, TurnKind)
  | end(Person)
  | speaks(Person, Language)
  | console_on(name: Text, Routing)
  | console_off(name: Text)

// `at` is the time on the hall's clock. It has no zone, so it's stored as if it were UTC.
pub data Event { at: Moment, action: Action }

// Orders the events that different systems log at the same instant. The agenda comes before the
// queue, or a new item would end its own first speech. The rows of one system share a rank, so
// they keep their order.
fn rank(action: Action) -> Int {
  match action {
    :mic_on(_) | :mic_off(_) => 0
    :chair(_) => 1
    :agenda(_) | :adjourn => 2
    :request(_) | :withdraw(_) | :recognize(_, _) | :end(_) => 3
    :speaks(_, _) | :console_on(_, _) | :console_off(_) => 4
  }
}

pub fn in_order(take events: List<Event>) -> List<Event> {
  events.sort_by(event => (event.at, rank(event.action)))
  events
}
