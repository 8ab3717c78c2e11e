import time
import ./events { Action, Event, Routing }

pub const readme: [u8] = embed "../README.md"

// The moment that's this many seconds after 2027-01-07 09:00:00.
pub fn second(count: Int) -> Moment { Moment.from_seconds(1_799_312_400 + count) }

pub fn event(seconds: Int, take action: Action) -> Event { Event { at: second(seconds), action } }

// This and the next four give lists, so that a log can be written as their sum.
pub fn at(seconds: Int, take action: Action) -> List<Event> { [event(seconds, action)] }

pub fn speech(person: Str, seconds: Int) -> List<Event> { at(seconds, :recognize(person, :speech)) }

pub fn reply(person: Str, seconds: Int) -> List<Event> { at(seconds, :recognize(person, :reply)) }

pub fn own_mic(person: Str, on: Int, off: Int) -> List<Event> {
  at(on, :mic_on(:personal(person))) + at(off, :mic_off(:personal(person)))
}

pub fn hall_mic(name: Str, on: Int, off: Int) -> List<Event> {
  at(on, :mic_on(:named(name))) + at(off, :mic_off(:named(name)))
}

pub const nob_from_floor: Routing = Routing { source: :floor, output: "nob" }

// A log, in order, in which Tom chairs and Anne speaks North Sámi while the other events happen.
// She's called and switches on at `start`, and switches off at `end` if there is one.
pub fn annes_speech(others: List<Event>, start: Int, end: Int?) -> List<Event> {
  var log = at(0, :chair("Tom")) + at(0, :speaks("Anne", "sme")) + speech("Anne", start)
  log.push(event(start, :mic_on(:personal("Anne"))))
  if end is some(off) { log.push(event(off, :mic_off(:personal("Anne")))) }
  events.in_order(log + others)
}

// The cells in a printed line, which are at least two spaces apart.
pub fn cells(line: Str) -> List<Text> {
  line.split_text("  ").filter(cell => not cell.is_blank()).map(cell => copy cell.trim())
}

// An event's cells under the headings event, who, item, source, language, mic and relay.
fn action_cells(action: Action) -> Text {
  match action {
    :seat(mic, who) => "seat,{who},,,,{mic},"
    :lectern(mic) => "lectern,,,,,{mic},"
    :mic_on(:personal(who)) => "mic_on,{who},,,,,"
    :mic_on(:named(mic)) => "mic_on,,,,,{mic},"
    :mic_off(:personal(who)) => "mic_off,{who},,,,,"
    :mic_off(:named(mic)) => "mic_off,,,,,{mic},"
    :chair(who) => "chair,{who},,,,,"
    :agenda(item) => "agenda,,{item},,,,"
    :adjourn => "adjourn,,,,,,"
    :request(who) => "request,{who},,,,,"
    :withdraw(who) => "withdraw,{who},,,,,"
    :recognize(who, kind) => "{kind.name},{who},,,,,"
    :end(who) => "end,{who},,,,,"
    :speaks(who, language) => "speaks,{who},,,{language},,"
    :console_on(name, routing) => match routing.source {
      :floor => "console_on,{name},,floor,{routing.output},,"
      :channel(source) => "console_on,{name},,{source},{routing.output},,"
      :console(other) => "console_on,{name},,,{routing.output},,{other}"
    }
    :console_off(name) => "console_off,{name},,,,,"
  }
}

// Writes events as a log. Their names mustn't need quotes.
pub fn csv_of(log: [Event]) -> Text {
  var text = "time,event,who,item,source,language,mic,relay\n"
  for row in log {
    text.add("{time.format(row.at).trim_suffix("Z")},{action_cells(row.action)}\n")
  }

  text
}
