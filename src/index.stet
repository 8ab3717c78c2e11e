// Joins passages into speeches and replies, and separates what the chair says.
import ./events { Person }
import ./floor { Turn }
import ./timeline { Passage }

// Speeches and replies are numbered together, from 1. A remark is the chair's, between speeches.
pub type Kind = speech(number: Int) | reply(number: Int, to: Int?) | interruption(of: Int) | remark

pub fn Kind.number(self) -> Int? {
  match self {
    :speech(number) | :reply(number, _) => number
    :interruption(_) | :remark => none
  }
}

pub data Entry { kind: Kind, passages: List<Passage> } where passages.size > 0

pub fn Entry.person(self) -> Person { @passages[0].voice.person }

pub fn Entry.item(self) -> Text? { @passages[0].item }

pub fn Entry.turn(self) -> Turn? { @passages[0].turn }

pub fn Entry.start(self) -> Moment { @passages[0].start }

pub fn Entry.end(self) -> Moment { @passages[@passages.size - 1].end }

// Pauses and interruptions aren't among an entry's passages, so they don't count.
pub fn Entry.speaking_time(self) -> Duration { @passages.sum(passage => passage.length()) }

fn speeches_and_replies(passages: [Passage]) -> List<Entry> {
  // None of the chair's time is in a speech.
  claim every entry in result {
    every passage in entry.passages { passage.voice.role is :speaker }
  }

  // An entry is all of one turn's speaking, whatever came in between.
  claim result.map(entry => entry.passages)
    == passages.filter(passage => passage.voice.role is :speaker).chunks_by(passage => passage.turn)

  spoken = passages.filter(passage => passage.voice.role is :speaker)
  runs = spoken.chunks_by(passage => passage.turn)
  var entries = List<Entry>(), last_speech: Int? = none
  for index, run in runs {
    invariant entries.size == index and every at in 0..index { entries[at].passages == runs[at] }

    if entries.last() is some(previous) and previous.item() != run[0].item { last_speech = none }
    number = index + 1
    is_reply = run[0].turn is some(turn) and turn.kind is :reply
    if not is_reply { last_speech = number }
    kind: Kind = if is_reply { :reply(number, last_speech) } else { :speech(number) }
    entries.push(Entry { kind, passages: run })
  }

  entries
}

// Whether the chair carries straight on from `entry` in this passage.
fn Entry.runs_into(self, passage: Passage) -> Bool {
  @end() == passage.start and @person() == passage.voice.person and @item() == passage.item
}

// The chair interrupts by speaking between a speech's first and last words, or by cutting it off.
// Calling a speaker and thanking one are remarks.
fn interrupts(passage: Passage, speech: Entry, previous: Entry?) -> Bool {
  speech.start() < passage.start < speech.end()
    or passage.voice.role is :chair_over_speaker
    or previous is some(entry)
      and entry.kind is :interruption(of)
      and speech.kind.number() == of
      and entry.runs_into(passage)
}

fn chair_entries(passages: [Passage], speeches: [Entry]) -> List<Entry> {
  var positions = Map<Turn?, Int>()
  for at, speech in speeches { positions[speech.turn()] = at }

  var entries = List<Entry>()
  for passage in passages {
    if passage.voice.role is :speaker { continue }
    var kind = Kind.remark
    if positions.get(passage.turn) is some(at)
        and interrupts(passage, speeches[at], entries.last()) {
      kind = :interruption(at + 1)
    }

    if edit entries.last() is some(last) and last.kind == kind and last.runs_into(passage) {
      last.passages.push(passage)
    } else {
      entries.push(Entry { kind, passages: [passage] })
    }
  }

  entries
}

// Returns the entries in the order in which they begin.
pub fn build(passages: [Passage]) -> List<Entry> {
  var entries = speeches_and_replies(passages)
  entries.append(chair_entries(passages, entries))
  entries.sort_by(entry => entry.start())
  entries
}
