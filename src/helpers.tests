import ./events { Action, Event }

// The moment that's this many seconds after 2027-01-07 09:00:00.
pub fn second(count: Int) -> Moment { Moment.from_seconds(1_799_312_400 + count) }

pub fn event(seconds: Int, take action: Action) -> Event { Event { at: second(seconds), action } }
