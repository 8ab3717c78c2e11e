// Reads events from CSV logs.
import csv
import time
import unicode
import ./events { Action, Routing, Event, Microphone, Source }

// Gives each name one spelling, the first that was seen, so that the rest of the program can
// compare names with ==. Systems differ in case, and in whether á is one character or two.
pub type Spellings {
  by_key: Map<Text, Text>,
  microphones: Map<Text, Text>,  // These are apart, so that none lends its spelling to a person.
}

pub fn Spellings.new() -> Spellings { Spellings { by_key: Map(), microphones: Map() } }

fn first_seen(edit by_key: Map<Text, Text>, name: Str) -> Text {
  by_key.get_or_insert(unicode.name_key(name), unicode.trim(name))
}

pub fn Spellings.usual(edit self, name: Str) -> Text { first_seen(edit @by_key, name) }

pub type Problem =
  | not_csv(csv.ErrorKind)
  | line_break
  | missing_column(Text)
  | missing_cell(column: Text)
  | no_microphone
  | no_source
  | bad_time(Text)
  | unknown_event(Text)
  | floor_as_language

pub fn Problem.message(self) -> Text {
  match self {
    :not_csv(kind) => "{kind.message()}"
    :line_break => "a quoted cell runs on past the end of the line"
    :missing_column(name) => "there's no column called \"{name}\""
    :missing_cell(column) => "this row needs a value under \"{column}\""
    :no_microphone => "this row needs a value under \"who\" or \"mic\""
    :no_source => "this row needs a value under \"source\" or \"relay\""
    :bad_time(text) => "\"{text}\" isn't a time like 2027-01-07 09:30:00"
    :unknown_event(name) => "\"{name}\" isn't a known event"
    :floor_as_language => "\"floor\" can be a source, but not a language"
  }
}

pub data BadLog { line: Int, problem: Problem }

// The source that means the floor itself, and so can't name a language.
pub fn means_floor(name: Str) -> Bool { unicode.name_key(name) == "floor" }

// Seconds are required, because a spreadsheet may drop them when it saves a log.
fn parse_time(text: Str) -> Moment? {
  (day, rest) = text.cut(if text.has('T') { 'T' } else { ' ' })
  clock = try rest
  if clock.count(":") != 2 { return none }
  date = try time.Date.parse(day)
  date.at(try time.TimeOfDay.parse(clock))
}

fn cell(row: csv.Reader, column: Str) -> Text {
  text = unicode.trim(row.get(column) else fail Problem.missing_column(column))
  if text.is_empty() { fail Problem.missing_cell(column) }
  text
}

fn who(row: csv.Reader, edit spellings: Spellings) -> Text { spellings.usual(cell(row, "who")) }

fn mic(row: csv.Reader, edit spellings: Spellings) -> Text {
  first_seen(edit spellings.microphones, cell(row, "mic"))
}

fn has_cell(row: csv.Reader, column: Str) -> Bool {
  row.get(column) is some(text) and not unicode.trim(text).is_empty()
}

fn switched(row: csv.Reader, edit spellings: Spellings) -> Microphone {
  if not row.names.has("mic") or has_cell(row, "who") { return :personal(who(row, edit spellings)) }
  if not has_cell(row, "mic") { fail Problem.no_microphone }
  :named(mic(row, edit spellings))
}

fn language(row: csv.Reader, edit spellings: Spellings) -> Text {
  name = cell(row, "language")
  if means_floor(name) { fail Problem.floor_as_language }
  spellings.usual(name)
}

fn source(row: csv.Reader, edit spellings: Spellings) -> Source {
  if row.names.has("relay") and not has_cell(row, "source") {
    if not has_cell(row, "relay") { fail Problem.no_source }
    return :console(spellings.usual(cell(row, "relay")))
  }

  name = cell(row, "source")
  if means_floor(name) { :floor } else { :channel(spellings.usual(name)) }
}

fn parse_action(row: csv.Reader, edit spellings: Spellings) -> Action {
  name = cell(row, "event")
  match name.lower_ascii() {
    "seat" => :seat(mic(row, edit spellings), who(row, edit spellings))
    "lectern" => :lectern(mic(row, edit spellings))
    "mic_on" => :mic_on(switched(row, edit spellings))
    "mic_off" => :mic_off(switched(row, edit spellings))
    "chair" => :chair(who(row, edit spellings))
    "agenda" => :agenda(spellings.usual(cell(row, "item")))
    "adjourn" => :adjourn
    "request" => :request(who(row, edit spellings))
    "withdraw" => :withdraw(who(row, edit spellings))
    "speech" => :recognize(who(row, edit spellings), :speech)
    "reply" => :recognize(who(row, edit spellings), :reply)
    "end" => :end(who(row, edit spellings))
    "speaks" => :speaks(who(row, edit spellings), language(row, edit spellings))
    "console_on" => {
      routing = Routing {
        source: source(row, edit spellings),
        output: language(row, edit spellings),
      }

      :console_on(who(row, edit spellings), routing)
    }
    "console_off" => :console_off(who(row, edit spellings))
    else => fail Problem.unknown_event(name)
  }
}

fn parse_event(row: csv.Reader, edit spellings: Spellings) -> Event {
  written = cell(row, "time")
  at = parse_time(written) else fail Problem.bad_time(written)
  Event { at, action: parse_action(row, edit spellings) }
}

// Cuts the text at the first line break that's inside quotes. CSV allows those, but then two stray
// quotes would hide the rows between them.
fn cut_at_quoted_break(text: Str) -> (Str, Str) {
  var is_quoted = false
  for at, byte in text.bytes {
    if byte == '"' { is_quoted = not is_quoted }
    if is_quoted and byte is '\r' | '\n' { return (text[..at], text[at..]) }
  }

  (text, "")
}

// Returns a log's events, in the order in which they're written.
pub fn parse(text: Str, edit spellings: Spellings) -> List<Event> {
  // A row that isn't a valid event is never passed over.
  claim if succeeds { parse_event never failed }

  // If anything is cut off, a quote is left open, so the reader fails on that row at the latest.
  (rows, rest) = cut_at_quoted_break(text)
  var found = List<Event>()
  {
    var reader = csv.named_reader(rows, csv.guess_separator(rows))
    reader.rename_columns(name => name.trim().lower_ascii())
    for column in ["time", "event"] {
      if not reader.names.has(column) {
        fail BadLog { line: reader.line, problem: :missing_column(column) }
      }
    }

    while reader.next() {
      if reader.row.all(value => value.is_blank()) { continue }
      event = parse_event(reader, edit spellings) catch problem {
        fail BadLog { line: reader.line, problem }
      }

      found.push(event)
    }
  } catch csv.ParseError(e) {
    is_closed_later = e.kind is :unclosed_quote and rest.has('"')
    fail BadLog {
      line: e.line,
      problem: if is_closed_later { :line_break } else { :not_csv(e.kind) },
    }
  }

  found
}
