// Joins passages into speeches and replies, and separates what the chair says.
part proofs/index

import ./events { Event, Language, Person }
import ./floor { Turn }
import ./gaps
import ./logged
import ./timeline { Passage }

// Speeches and replies are numbered together, from 1. A remark is the chair's, between speeches.
pub type Kind = speech(number: Int) | reply(number: Int, to: Int?) | interruption(of: Int) | remark

pub fn Kind.number(self) -> Int? {
  match self {
    :speech(number) | :reply(number, _) => number
    :interruption(_) | :remark => none
  }
}

pub data Entry { kind: Kind, passages: List<Passage> } where passages.size > 0

pub fn Entry.person(self) -> Person { @passages[0].voice.person }

pub fn Entry.item(self) -> Text? { @passages[0].item }

pub fn Entry.turn(self) -> Turn? { @passages[0].turn }

pub fn Entry.start(self) -> Moment { @passages[0].start }

pub fn Entry.end(self) -> Moment { @passages[@passages.size - 1].end }

// Pauses and interruptions aren't among an entry's passages, so they don't count.
pub fn Entry.speaking_time(self) -> Duration {
  claim if timeline.is_sequence(@passages) { result.micros() == timeline.micros_in(@passages) }

  var total = 0s
  for done, passage in @passages {
    invariant if timeline.is_sequence(@passages) {
      total.micros() == timeline.micros_in(@passages[..done])
        and (if done > 0 { 0s <= total <= @passages[done - 1].end - @start() })
    }

    total += passage.length()
  }

  total
}

spec fn copies_in(entries: [Entry], passage: Passage) -> Int {
  entries.sum(entry => entry.passages.count_of(passage))
}

// Whether a speech or a reply has all of one turn's speaking, and nothing else.
spec fn Entry.is_whole_in(self, passages: [Passage]) -> Bool {
  identical(@passages, timeline.speaking_in(passages, @turn()))
}

spec fn Entry.is_of_its_turns_kind(self) -> Bool {
  if @turn()?.kind == :reply { @kind is :reply(_, _) } else { @kind is :speech(_) }
}

spec fn is_orderly(passages: [Passage]) -> Bool {
  timeline.has_turns_in_order(passages) and every passage in passages {
    if passage.voice.role is :speaker { passage.turn is not none }
  }
}

fn speeches_and_replies(passages: [Passage]) -> List<Entry> {
  claim if is_orderly(passages) {
    every entry in result { entry.is_whole_in(passages) }
  }

  claim every entry in result { entry.is_of_its_turns_kind() }
  claim every passage: Passage {
    copies_in(result, passage)
      == if passage.voice.role is :speaker { passages.count_of(passage) } else { 0 }
  }

  // None of the chair's time is in a speech.
  claim every entry in result {
    every passage in entry.passages { passage.voice.role is :speaker }
  }

  // An entry is all of one turn's speaking, whatever came in between.
  claim result.map(entry => entry.passages)
    == passages.filter(passage => passage.voice.role is :speaker).chunks_by(passage => passage.turn)

  spoken = passages.filter(passage => passage.voice.role is :speaker)
  runs = spoken.chunks_by(passage => passage.turn)
  var entries = List<Entry>(), last_speech: Int? = none
  for index, run in runs {
    invariant entries.size == index and every at in 0..index { entries[at].passages == runs[at] }
    invariant every entry in entries { entry.is_of_its_turns_kind() }
    invariant every passage: Passage {
      copies_in(entries, passage) == runs[..index].sum(each => each.count_of(passage))
    }

    if entries.last() is some(previous) and previous.item() != run[0].item { last_speech = none }
    number = index + 1
    is_reply = run[0].turn is some(turn) and turn.kind is :reply
    if not is_reply { last_speech = number }
    kind: Kind = if is_reply { :reply(number, last_speech) } else { :speech(number) }
    entries.push(Entry { kind, passages: run })
  }

  prove every passage: Passage { copies_in(entries, passage) == spoken.count_of(passage) } by {
    runs_hold_all(spoken, passage)
  }

  proof if is_orderly(passages) { runs_are_whole_turns(passages) }
  entries
}

// Whether the chair carries straight on from `entry` in this passage.
fn Entry.runs_into(self, passage: Passage) -> Bool {
  @end() == passage.start and @person() == passage.voice.person and @item() == passage.item
}

// The chair interrupts by speaking between a speech's first and last words, or by cutting it off.
// Calling a speaker and thanking one are remarks.
fn interrupts(passage: Passage, speech: Entry, previous: Entry?) -> Bool {
  speech.start() < passage.start < speech.end()
    or passage.voice.role is :chair_over_speaker
    or previous is some(entry)
      and entry.kind is :interruption(of)
      and speech.kind.number() == of
      and entry.runs_into(passage)
}

pub spec fn Entry.is_the_chairs(self) -> Bool {
  @kind is :interruption(_) | :remark and every passage in @passages {
    passage.voice.role is not :speaker
      and passage.voice.person == @person()
      and passage.item == @item()
  }
}

fn chair_entries(passages: [Passage], speeches: [Entry]) -> List<Entry> {
  claim every entry in result { entry.is_the_chairs() }
  claim every passage: Passage {
    copies_in(result, passage)
      == if passage.voice.role is :speaker { 0 } else { passages.count_of(passage) }
  }

  var positions = Map<Turn?, Int>()
  for at, speech in speeches { positions[speech.turn()] = at }

  var entries = List<Entry>()
  for passage in passages {
    if passage.voice.role is :speaker { continue }
    var kind = Kind.remark
    if positions.get(passage.turn) is some(at)
        and interrupts(passage, speeches[at], entries.last()) {
      kind = :interruption(at + 1)
    }

    if edit entries.last() is some(last) and last.kind == kind and last.runs_into(passage) {
      last.passages.push(passage)
    } else {
      entries.push(Entry { kind, passages: [passage] })
    }
  }

  entries
}

// Returns the entries in the order in which they begin.
pub fn build(passages: [Passage]) -> List<Entry> {
  // Each passage is in exactly one entry, and the entries hold no others.
  claim every passage: Passage { copies_in(result, passage) == passages.count_of(passage) }
  claim if is_orderly(passages) {
    every entry in result {
      if entry.kind.number() is none { entry.is_the_chairs() } else { entry.is_whole_in(passages) }
    }
  }

  claim every entry in result { entry.is_the_chairs() or entry.is_of_its_turns_kind() }
  claim result.sorted((one, other) => one.start() < other.start())

  var entries = speeches_and_replies(passages)
  entries.append(chair_entries(passages, entries))
  entries.sort_by(entry => entry.start())
  entries
}

pub spec fn Entry.holds(self, moment: Moment) -> Bool {
  any passage in @passages { passage.holds(moment) }
}

spec fn times_counted(entries: [Entry], moment: Moment) -> Int {
  entries.sum(entry => entry.passages.count(passage => passage.holds(moment)))
}

// Whether, if this moment is in a break, the entries give it to this person exactly when they're in
// the chair with a microphone that was switched on in that break.
spec fn is_right_in_break(entries: [Entry], log: [Event], moment: Moment, person: Person) -> Bool {
  if log.last() is some(last)
      and moment < last.at
      and logged.adjourned_at(logged.until(log, moment)) is some(adjourned) {
    (any entry in entries { entry.holds(moment) and entry.person() == person })
      == (logged.chair(logged.until(log, moment))?.person == person
        and logged.is_on_after(logged.until(log, moment), person, adjourned))
  }
}

// The index of a day's events.
pub fn of_log(log: [Event], languages: [Language]) -> List<Entry> {
  proved require events.is_chronological(log)
  proved require log.sorted(events.precedes)

  // Each moment at which someone has the floor is counted once, and no other moment is.
  claim every moment: Moment {
    times_counted(result, moment) == if logged.is_heard(log, moment) { 1 } else { 0 }
  }

  // All through an entry, the voice, the item and the languages are those that the log gives.
  claim every entry in result {
    every passage in entry.passages { passage.is_true_to(log, languages) }
  }

  // A speech or a reply is every moment at which its speaker has the floor in that turn, and no
  // other. So an interruption neither splits it nor is part of it.
  claim every entry in result {
    if entry.kind.number() is not none {
      every moment: Moment {
        entry.holds(moment)
          == (logged.is_heard(log, moment)
            and logged.is_speaking_in(logged.until(log, moment), moment, entry.turn()))
      }
    } else {
      entry.is_the_chairs()
    }
  }

  // It's filed under the person who was recognized, as the kind of turn that they were given.
  claim every entry in result {
    if entry.kind.number() is not none {
      entry.turn()?.speaker == entry.person() and entry.is_of_its_turns_kind()
    }
  }

  // Its time is the length of those moments.
  claim every entry in result {
    if entry.kind.number() is not none {
      entry.speaking_time().micros() == logged.speaking_micros(log, entry.turn())
    }
  }

  // The chair never takes more than 30 seconds from a live speaker by one switching on.
  claim every entry in result {
    every moment: Moment {
      if entry.holds(moment) and logged.is_speaker_on(logged.until(log, moment)) {
        entry.kind.number() is not none
          or logged.switched_on_at(logged.until(log, moment), entry.person()) is some(since)
            and moment - since < 30s
      }
    }
  }

  // In a break, the chair's words are in the index whenever they come through a microphone that was
  // switched on in it. One that stayed on from before gives nobody any time.
  claim every moment: Moment, person: Person { is_right_in_break(result, log, moment, person) }

  // An entry's gaps in a language are the moments at which the log gives no chain to it.
  claim every entry in result {
    every position, language in languages {
      if gaps.find(entry.passages, position) returns found {
        every moment: Moment {
          gaps.is_listed(found, moment)
            == (entry.holds(moment)
              and not logged.is_covered(logged.until(log, moment), moment, language))
        }
      }
    }
  }

  passages = timeline.passages(log, languages)
  entries = build(passages)
  proof same_passages_cover_the_same(entries, passages)
  proof whole_speeches_have_their_time(entries, passages)
  prove every moment: Moment, person: Person {
    is_right_in_break(entries, log, moment, person)
  } by {
    logged.only_the_chair_is_heard_in_a_break(logged.until(log, moment), moment, person)
    counted_moment_has_an_entry(entries, moment)
  }

  entries
}
