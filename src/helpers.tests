import ./events { Action, Event }

// The moment that's this many seconds after 2027-01-07 09:00:00.
pub fn second(count: Int) -> Moment { Moment.from_seconds(1_799_312_400 + count) }

pub fn event(seconds: Int, take action: Action) -> Event { Event { at: second(seconds), action } }

// The cells in a printed line, which are at least two spaces apart.
pub fn cells(line: Str) -> List<Text> {
  line.split_text("  ").filter(cell => not cell.is_blank()).map(cell => copy cell.trim())
}
