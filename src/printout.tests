// Works out what should be printed, cell by cell, by counting the model's seconds. It uses none of
// the program's functions. The tests that compare the two are in command/generated.tests.
import ./index { Kind }
import ./model { Hall, Member, Mic, Tongue }

type Row = List<Text>

// An entry of the index, as the seconds in which it's heard.
data Line { kind: Kind, who: Member, is_budget: Bool?, seconds: List<Int> }

fn Line.end(self) -> Int { @seconds[@seconds.size - 1] + 1 }

fn Line.is_chairs(self) -> Bool { @kind is :interruption(_) | :remark }

fn Line.label(self) -> Text {
  match @kind {
    :speech(number) => "speech {number}"
    :reply(number, to) => "reply {number}" + if to is some(speech) { " to {speech}" } else { "" }
    :interruption(of) => "interruption in {of}"
    :remark => "chair"
  }
}

fn lines_of(halls: [Hall]) -> List<Line> {
  var lines = List<Line>()

  // Nothing is counted after the last event.
  counted = halls[..halls.size - 1]
  for at, hall in counted {
    who = hall.heard() else continue
    new = Line { kind: model.kind_at(counted, at), who, is_budget: hall.is_budget, seconds: [at] }
    earlier = lines.find_where(line => {
      (line.kind, line.who, line.is_budget) == (new.kind, who, new.is_budget)
        and (line.end() == at or not line.is_chairs())
    })

    if earlier is some(position) { lines[position].seconds.push(at) } else { lines.push(new) }
  }

  lines
}

fn clock(at: Int) -> Text { "09:{(at / 60).zero_pad(2)}:{(at % 60).zero_pad(2)}" }

fn length(seconds: Int) -> Text { "{seconds / 60}:{(seconds % 60).zero_pad(2)}" }

fn listed(items: [Text], separator: Str) -> Text {
  var distinct = List<Text>()
  for item in items { _ = distinct.push_unique(item) }
  if distinct.is_empty() { "-" } else { distinct.join(separator) }
}

// The languages that the booths which interpret into this one listen to. The floor is none.
fn sources(hall: Hall, who: Member, tongue: Tongue) -> List<Tongue?> {
  var heard = List<Tongue?>()
  for _, (feed, output) in hall.booths {
    if output != tongue { continue }
    match feed {
      :floor => heard.push(none)
      :channel(other) => heard.push(other)
      :booth(other) => if hall.is_fed(who, other, 3) { heard.push(hall.booths[other].1) }
    }
  }

  heard
}

// Three booths are too few for two relays to compete, so there's one right answer.
fn route(hall: Hall, who: Member, tongue: Tongue) -> Text? {
  spoken = hall.tongues.get(who)
  if spoken == tongue or not hall.reaches(who, tongue, 3) { return none }
  if sources(hall, who, tongue).any(source => source is none or source == spoken) {
    return "direct"
  }

  relay = Tongue.all.first_where(other => {
    other != tongue and sources(hall, who, tongue).has(other) and hall.reaches(who, other, 3)
  })

  "via {(try relay).name}"
}

fn why_missed(hall: Hall, who: Member, tongue: Tongue) -> Text? {
  if hall.reaches(who, tongue, 3) { return none }
  name = match hall.booths.values().first_where(((_, output)) => output == tongue) {
    some((:channel(other), _)) => other.name
    some((:booth(other), _)) => other.name
    else => return "no interpreter was on"
  }

  "relay from {name}, which had no chain from the floor"
}

fn entry_row(halls: [Hall], line: Line) -> Row {
  heard = line.seconds.map(at => copy halls[at])
  var interpreted = List<Text>(), unavailable = List<Text>()
  for tongue in Tongue.all {
    missed = heard.count(hall => not hall.reaches(line.who, tongue, 3))
    routes = listed(heard.filter_map(hall => route(hall, line.who, tongue)), " or ")
    how: Text = if routes == "direct" { "" } else { " {routes}" }
    part = if missed > 0 { " (part)" } else { "" }
    if routes != "-" { interpreted.push("{tongue.name}{how}{part}") }
    if missed == heard.size {
      unavailable.push("{tongue.name} all")
    } else if missed > 0 {
      unavailable.push("{tongue.name} {length(missed)}")
    }
  }

  spoken: List<Text> = heard.map(hall => copy hall.tongues.get(line.who)?.name else "not logged")
  [
    clock(line.seconds[0]),
    clock(line.end()),
    length(heard.size),
    line.label(),
    line.who.name,
    listed(spoken, ", "),
    listed(interpreted, ", "),
    listed(unavailable, ", "),
  ]
}

fn debate_rows(halls: [Hall], lines: [Line]) -> List<Row> {
  var rows = List<Row>()
  for run in lines.chunks_by(line => line.is_budget) {
    title = if run[0].is_budget is some(item) { "Item: {item}" } else { "Before the first item" }
    rows.append([[], [title]])
    rows.push(["From", "To", "Time", "Entry", "Who", "Spoken", "Interpreted", "Unavailable"])
    for line in run { rows.push(entry_row(halls, line)) }
  }

  rows
}

fn gap_rows(halls: [Hall], lines: [Line]) -> List<Row> {
  var rows = List<Row>()
  for start in 0..halls.size {
    line = lines.first_where(other => other.seconds.has(start)) else continue
    for tongue in Tongue.all {
      why = why_missed(halls[start], line.who, tongue) else continue
      alike = line.seconds.filter(at => why_missed(halls[at], line.who, tongue) == why)
      if alike.has(start - 1) { continue }
      var end = start
      while alike.has(end) { end += 1 }
      rows.push([
        clock(start),
        clock(end),
        length(end - start),
        tongue.name,
        line.label(),
        line.who.name,
        why,
      ])
    }
  }

  if rows.is_empty() { return [["None."]] }
  rows.insert(0, ["From", "To", "Time", "Language", "Entry", "Who", "Why"])
  rows
}

fn total_rows(halls: [Hall], lines: [Line]) -> List<Row> {
  var rows: List<Row> = [["Who", "Speeches", "Replies", "Time", "As chair"]]
  for who, own in lines.group_by(line => line.who) {
    heard = halls[..halls.size - 1].filter(hall => hall.heard() == who)
    rows.push([
      who.name,
      "{own.count(line => line.kind is :speech(_))}",
      "{own.count(line => line.kind is :reply(_, _))}",
      length(heard.count(hall => hall.is_speaker_heard())),
      length(heard.count(hall => not hall.is_speaker_heard())),
    ])
  }

  rows
}

fn doubt_row(start: Int, end: Int?, who: Member, what: Str) -> Row {
  [clock(start), end.map(clock) else "-", who.name, what]
}

// The chair, if whatever they said in this second wouldn't be counted as theirs.
fn unheard_chair(hall: Hall) -> Member? {
  who = try hall.chair
  if hall.live.has(who) and hall.heard() != who { who } else { none }
}

// Whether this second counts toward a stretch in which the microphone is on and nobody's.
fn is_nobodys(hall: Hall, mic: Mic) -> Bool {
  if hall.lecterns.has(mic) and hall.heard() is not none { return false }
  hall.mics_on.has(mic) and hall.owner(mic) is none
}

// The second in which this lectern came on, if that was during a turn which ends at this second,
// and it's still on.
fn came_on_in_ending_turn(halls: [Hall], at: Int, mic: Mic) -> Int? {
  if not halls[at].lecterns.has(mic) or not halls[at].mics_on.has(mic) { return none }
  switched = try halls[..at + 1].find_last_where(hall => hall.just_on_mics.has(mic))
  if not (0 < switched < at) { return none }
  turn = halls[switched - 1].turn
  if halls[at - 1].turn == turn and halls[at].turn != turn { switched } else { none }
}

fn doubt_rows(halls: [Hall], lines: [Line]) -> List<Row> {
  var rows = List<Row>()
  last = halls.size - 1
  for at, hall in halls {
    is_heard = halls[..last].any(other => other.turn == hall.turn and other.is_speaker_heard())
    for (who, kind) in hall.just_called {
      if hall.speaker == (who, kind) and is_heard { continue }
      rows.push(doubt_row(at, none, who, "recognized, but never heard"))
    }

    for who in Member.all {
      if not hall.is_stray(who) or hall.still_stray.has(who) { continue }
      end = halls[at + 1..].find_where(later => not later.still_stray.has(who)).map(n => at + 1 + n)
      rows.push(doubt_row(at, end, who, "microphone on without the floor, so not counted"))
    }
  }

  // The chair is heard over the speaker, and then stays on, or else the speech never goes on.
  for line in lines {
    if not line.is_chairs() { continue }
    at = line.seconds.last_where(second => halls[second].is_speaker_live()) else continue
    stays_on = not halls[line.end()].just_went_off.has(line.who)
    goes_on = halls[at..last].any(hall => hall.turn == halls[at].turn and hall.is_speaker_heard())
    if goes_on and not stays_on { continue }
    what = "counted as an interruption, but the microphone may have been left on"
    rows.push(doubt_row(line.seconds[0], at + 1, line.who, what))
  }

  if halls[last].heard() is some(who) {
    rows.push(doubt_row(last, none, who, "still had the floor when the logs ended"))
  }

  for run in List.filled_by(last, at => at).chunks_by(at => unheard_chair(halls[at])) {
    who = unheard_chair(halls[run[0]]) else continue
    what = "taken as left on, but the chair may have been speaking"
    if run.size > 5 { rows.push(doubt_row(run[0], run[0] + run.size, who, what)) }
  }

  for mic in Mic.all {
    for run in List.filled_by(last, at => at).chunks_by(at => is_nobodys(halls[at], mic)) {
      if run.size <= 5 or not is_nobodys(halls[run[0]], mic) { continue }
      what = "on, but nobody's, so not counted"
      rows.push([clock(run[0]), clock(run[0] + run.size), "mic {mic.name}", what])
    }
  }

  for at, hall in halls {
    for name in hall.just_off_again {
      rows.push([clock(at), "-", name, "switched off, but wasn't on"])
    }
  }

  for at, hall in halls {
    if not lines.any(line => line.seconds[0] < at) { continue }
    for who in hall.just_named {
      if halls[last].known.has(who) { continue }
      rows.push(doubt_row(at, none, who, "unknown name, so the row changed nothing"))
    }
  }

  for at in 1..halls.size {
    (who, _) = halls[at - 1].speaker else continue
    for mic in Mic.all {
      start = came_on_in_ending_turn(halls, at, mic) else continue
      what = "counted, but may have been the next speaker at the lectern"
      if at - start <= 5 { rows.push(doubt_row(start, at, who, what)) }
    }
  }

  rows.sorted_by(row => (row[0][..], row[2][..]))
}

// `halls` has the hall after each instant, a second apart.
pub fn expected(halls: [Hall]) -> List<Row> {
  lines = lines_of(halls)
  doubts = doubt_rows(halls, lines)
  if lines.is_empty() and doubts.is_empty() { return [["Nobody had the floor."]] }
  var rows: List<Row> = [["Index of the debate, 2027-01-07"], ["Meeting languages: sme, nob, sma"]]
  if lines.is_empty() {
    rows.append([[], ["Nobody had the floor."]])
  } else {
    rows.append(debate_rows(halls, lines))
    rows.append([[], ["Unavailable passages"]])
    rows.append(gap_rows(halls, lines))
    rows.append([[], ["Speaking times"]])
    rows.append(total_rows(halls, lines))
  }

  if not doubts.is_empty() {
    rows.append([[], ["To check"], ["From", "To", "Who", "What"]])
    rows.append(doubts)
  }

  rows
}
