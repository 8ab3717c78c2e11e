// The lemmas that the claims of the index rest on.
part of index

proof fn runs_hold_all(passages: [Passage], passage: Passage) {
  claim passages.chunks_by(each => each.turn).sum(run => run.count_of(passage))
    == passages.count_of(passage)
}

spec fn in_turn(passages: [Passage], turn: Turn?) -> List<Passage> {
  passages.filter(passage => passage.turn == turn)
}

// A turn never comes back once another has begun, so each run is all that there is of its turn.
proof fn runs_are_whole(spoken: [Passage]) {
  require timeline.has_turns_in_order(spoken)
  require every passage in spoken { passage.turn is not none }
  claim every run in spoken.chunks_by(passage => passage.turn) {
    identical(run, in_turn(spoken, run[0].turn))
  }

  decreases spoken.size

  if spoken.size > 0 {
    runs = spoken.chunks_by(passage => passage.turn)
    first = spoken[..runs[0].size]
    rest = spoken[runs[0].size..]
    prove identical(runs, [first] + rest.chunks_by(passage => passage.turn))
    prove identical(first + rest, spoken)
    prove if rest.size > 0 { rest[0].turn != spoken[0].turn }
    prove every passage in rest { passage.turn != spoken[0].turn }
    runs_are_whole(rest)
    prove every run in runs { identical(run, in_turn(spoken, run[0].turn)) } by {
      if run[0].turn == spoken[0].turn {
        filter_all(first, passage => passage.turn == run[0].turn)
        filter_none(rest, passage => passage.turn == run[0].turn)
      } else {
        filter_none(first, passage => passage.turn == run[0].turn)
      }
    }
  }
}

proof fn runs_are_whole_turns(passages: [Passage]) {
  require is_orderly(passages)
  claim every run in passages
      .filter(passage => passage.voice.role is :speaker)
      .chunks_by(passage => passage.turn) {
    identical(run, timeline.speaking_in(passages, run[0].turn))
  }

  spec spoken = passages.filter(passage => passage.voice.role is :speaker)
  runs_are_whole(spoken)
  prove every turn: Turn? {
    identical(in_turn(spoken, turn), timeline.speaking_in(passages, turn))
  } by {
    filters_combine(passages, turn)
  }
}

proof fn filters_combine(passages: [Passage], turn: Turn?) {
  claim identical(
    in_turn(passages.filter(passage => passage.voice.role is :speaker), turn),
    timeline.speaking_in(passages, turn),
  )
}

proof fn joining_keeps_copies(entries: [Entry], passage: Passage) {
  claim copies_in(entries, passage) == entries.flat_map(entry => entry.passages).count_of(passage)

  if entries.size > 0 { joining_keeps_copies(entries[..entries.size - 1], passage) }
}

proof fn joining_keeps_moments(entries: [Entry], moment: Moment) {
  claim times_counted(entries, moment)
    == entries.flat_map(entry => entry.passages).count(passage => passage.holds(moment))

  if entries.size > 0 { joining_keeps_moments(entries[..entries.size - 1], moment) }
}

proof fn same_passages_cover_the_same(entries: [Entry], passages: [Passage]) {
  require every passage: Passage { copies_in(entries, passage) == passages.count_of(passage) }
  claim every entry in entries {
    every passage in entry.passages { passages.has(passage) }
  }

  claim every moment: Moment {
    times_counted(entries, moment) == passages.count(passage => passage.holds(moment))
  }

  joined = entries.flat_map(entry => entry.passages)
  prove every passage: Passage { copies_in(entries, passage) == joined.count_of(passage) } by {
    joining_keeps_copies(entries, passage)
  }

  prove is_permutation(joined, passages)
  prove every moment: Moment {
    times_counted(entries, moment) == joined.count(passage => passage.holds(moment))
  } by {
    joining_keeps_moments(entries, moment)
  }
}

proof fn whole_speeches_have_their_time(entries: [Entry], passages: [Passage]) {
  require timeline.is_sequence(passages)
  claim every entry in entries {
    if entry.is_whole_in(passages) {
      entry.speaking_time().micros()
        == timeline.micros_in(timeline.speaking_in(passages, entry.turn()))
    }
  }
}

proof fn counted_moment_has_an_entry(entries: [Entry], moment: Moment) {
  claim times_counted(entries, moment) == 0 or any entry in entries { entry.holds(moment) }

  if entries.size > 0 {
    counted_moment_has_an_entry(entries[..entries.size - 1], moment)
  }
}
