// Writes the index as text.
import printf
import time
import unicode
import ./doubts { Concern, Doubt }
import ./events { Language, Person }
import ./gaps { Gap }
import ./index { Entry, Kind }
import ./interpretation { Reception }

const nobody_spoke = "Nobody had the floor."

// A fraction is shown only if there is one, so that no time is ever rounded.
fn fraction(ms: Int) -> Text {
  if ms == 0 { "" } else { ".{ms.zero_pad(3)}" }
}

fn length_text(length: Duration) -> Text {
  minutes = length.seconds() / 60
  rest = "{(length.seconds() % 60).zero_pad(2)}{fraction(length.ms() % 1000)}"
  if minutes < 60 { return "{minutes}:{rest}" }
  "{minutes / 60}:{(minutes % 60).zero_pad(2)}:{rest}"
}

// The first and last dates in the report. If they differ, each time is shown with its date.
data Period { first: time.Date, last: time.Date }

fn Period.of(moments: [Moment]) -> Period? {
  Period { first: time.date(try moments.min()), last: time.date(try moments.max()) }
}

fn Period.title(self) -> Text {
  if @first == @last { "{@first}" } else { "{@first} to {@last}" }
}

fn Period.show(self, moment: Moment) -> Text {
  clock = time.time_of_day(moment)
  text = [clock.hour, clock.minute, clock.second].map(part => part.zero_pad(2)).join(":")
    + fraction(clock.ms)
  if @first == @last { text } else { "{time.date(moment)} {text}" }
}

// One row for each of `rows`, under a row of headings. Columns of numbers are named in `numeric`.
fn table_lines(headings: List<Text>, rows: List<List<Text>>, numeric: [Str]) -> List<Text> {
  alignments = headings.map(name => if numeric.has(name) { unicode.Align.right } else { :left })
  unicode.format_table([headings] + rows, alignments).lines().map(line => "  {line.trim_end()}")
}

fn list_text(items: [Text]) -> Text {
  if items.is_empty() { "-" } else { items.join(", ") }
}

fn kind_text(kind: Kind) -> Text {
  match kind {
    :speech(number) => "speech {number}"
    :reply(number, some(speech)) => "reply {number} to {speech}"
    :reply(number, none) => "reply {number}"
    :interruption(speech) => "interruption in {speech}"
    :remark => "chair"
  }
}

fn spoken_text(entry: Entry) -> Text {
  var spoken = Set<Text>()
  for passage in entry.passages { _ = spoken.add(passage.spoken else "not logged") }
  list_text(spoken.keys())
}

// Describes an entry's interpretation into one language, if there was any.
fn interpreted_text(entry: Entry, position: Int, language: Str) -> Text? {
  var routes = Set<Text>()
  for passage in entry.passages {
    match passage.receptions[position] {
      :direct => _ = routes.add("direct")
      :relay(source) => _ = routes.add("via {source}")
      :original | :no_interpreter | :dead_channel(_) | :dead_console(_) => {}
    }
  }

  if routes.is_empty() { return none }
  route = routes.keys().join(" or ")
  if route == "direct" { language } else { "{language} {route}" }
}

fn entry_row(entry: Entry, languages: [Language], period: Period) -> List<Text> {
  var interpreted = List<Text>(), unavailable = List<Text>()
  for position, language in languages {
    missed = gaps.find(entry.passages, position).sum(gap => gap.length())
    if interpreted_text(entry, position, language) is some(text) {
      interpreted.push(if missed > 0s { "{text} (part)" } else { text })
    }

    if missed > 0s {
      amount = if missed == entry.speaking_time() { "all" } else { length_text(missed) }
      unavailable.push("{language} {amount}")
    }
  }

  [
    period.show(entry.start()),
    period.show(entry.end()),
    length_text(entry.speaking_time()),
    kind_text(entry.kind),
    entry.person(),
    spoken_text(entry),
    list_text(interpreted),
    list_text(unavailable),
  ]
}

// The debate is one table, so that its columns line up from one item to the next.
fn debate_lines(entries: [Entry], languages: [Language], period: Period) -> List<Text> {
  rows = table_lines(
    ["From", "To", "Time", "Entry", "Who", "Spoken", "Interpreted", "Unavailable"],
    entries.map(entry => entry_row(entry, languages, period)),
    numeric: ["Time"],
  )
  var lines = List<Text>()
  for at, entry in entries {
    if at == 0 or entry.item() != entries[at - 1].item() {
      title = if entry.item() is some(item) { "Item: {item}" } else { "Before the first item" }
      lines.append(["", printf.replace_control_chars(title), rows[0]])
    }

    lines.push(rows[at + 1])
  }

  lines
}

fn reason_text(reason: Reception) -> Text {
  match reason {
    :no_interpreter => "no interpreter was on"
    :dead_channel(name) | :dead_console(name) =>
      "relay from {name}, which had no chain from the floor"
    :original | :direct | :relay(_) => panic("a gap is never covered")
  }
}

fn gap_lines(entries: [Entry], languages: [Language], period: Period) -> List<Text> {
  var rows = List<(Moment, List<Text>)>()
  for entry in entries {
    for position, language in languages {
      for gap in gaps.find(entry.passages, position) {
        row: List<Text> = [
          period.show(gap.start),
          period.show(gap.end),
          length_text(gap.length()),
          language,
          kind_text(entry.kind),
          entry.person(),
          reason_text(gap.reason),
        ]
        rows.push((gap.start, row))
      }
    }
  }

  if rows.is_empty() { return ["  None."] }
  rows.sort_by(((start, _)) => start)
  headings: List<Text> = ["From", "To", "Time", "Language", "Entry", "Who", "Why"]
  table_lines(headings, rows.map(((_, row)) => row), numeric: ["Time"])
}

fn total_row(person: Person, entries: [Entry]) -> List<Text> {
  as_member = entries.filter(entry => entry.kind.number() is not none)
  as_chair = entries.filter(entry => entry.kind.number() is none)
  [
    person,
    "{entries.count(entry => entry.kind is :speech(_))}",
    "{entries.count(entry => entry.kind is :reply(_, _))}",
    length_text(as_member.sum(entry => entry.speaking_time())),
    length_text(as_chair.sum(entry => entry.speaking_time())),
  ]
}

fn total_lines(entries: [Entry]) -> List<Text> {
  table_lines(
    ["Who", "Speeches", "Replies", "Time", "As chair"],
    entries.group_by(entry => entry.person()).map((person, own) => total_row(person, own)),
    numeric: ["Speeches", "Replies", "Time", "As chair"],
  )
}

table concern_text(concern: Concern) -> Str {
  :no_floor      => "microphone on without the floor, so not counted"
  :never_heard   => "recognized, but never heard"
  :chair_overlap => "counted as an interruption, but the microphone may have been left on"
  :chair_unheard => "taken as left on, but the chair may have been speaking"
  :no_owner      => "on, but nobody's, so not counted"
  :log_ended     => "still had the floor when the logs ended"
  :was_not_on    => "switched off, but wasn't on"
  :unknown_name  => "unknown name, so the row changed nothing"
  :early_lectern => "counted, but may have been the next speaker at the lectern"
}

fn doubt_lines(to_check: [Doubt], period: Period) -> List<Text> {
  rows: List<List<Text>> = to_check.map(doubt => [
    period.show(doubt.start),
    if doubt.end is some(end) { period.show(end) } else { "-" },
    doubt.subject,
    concern_text(doubt.concern),
  ])
  table_lines(["From", "To", "Who", "What"], rows, numeric: [])
}

pub fn write(entries: [Entry], to_check: [Doubt], languages: [Language]) -> Text {
  moments = entries.flat_map(entry => [entry.start(), entry.end()])
    + to_check.flat_map(doubt => [doubt.start, doubt.end else doubt.start])
  period = Period.of(moments) else return "{nobody_spoke}\n"
  var lines: List<Text> = [
    "Index of the debate, {period.title()}",
    printf.replace_control_chars("Meeting languages: {languages.join(", ")}"),
  ]
  if entries.is_empty() {
    lines.append(["", nobody_spoke])
  } else {
    lines.append(debate_lines(entries, languages, period))
    lines.append(["", "Unavailable passages"] + gap_lines(entries, languages, period))
    lines.append(["", "Speaking times"] + total_lines(entries))
  }

  if not to_check.is_empty() {
    lines.append(["", "To check"] + doubt_lines(to_check, period))
  }

  lines.join("\n") + "\n"
}
