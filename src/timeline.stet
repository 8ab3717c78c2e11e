// Replays the events, and cuts the day into passages.
part proofs/timeline

import ./events { Event, Language, Person }
import ./floor { Floor, Turn, Voice }
import ./interpretation { Consoles, Reception }
import ./logged

// A stretch of time in which someone has the floor, and nothing in the hall changes.
pub data Passage {
  start: Moment,
  end: Moment,
  voice: Voice,
  turn: Turn?,
  item: Text?,
  spoken: Language?,
  receptions: List<Reception>,  // One for each meeting language.
} where start < end

pub fn Passage.length(self) -> Duration { @end - @start }

pub spec fn Passage.holds(self, moment: Moment) -> Bool { @start <= moment < @end }

// Whether the passage describes the hall at a moment, as the rows of `log` leave it.
pub spec fn Passage.is_as_logged(
  self,
  log: [Event],
  moment: Moment,
  languages: [Language],
) -> Bool {
  @voice == logged.voice(log, moment)
    and @turn == logged.turn(log)
    and @item == logged.item(log)
    and @spoken == logged.language_of(log, @voice.person)
    and @receptions.size == languages.size
    and every position, language in languages {
      @receptions[position].is_covered() == logged.is_covered(log, moment, language)
    }
}

type Hall { floor: Floor, spoken: Map<Person, Language> = Map(), consoles: Consoles = Map() }

spec fn Hall.follows(self, log: [Event]) -> Bool {
  @floor.follows(log)
    and (every person: Person { @spoken.get(person) == logged.language_of(log, person) })
    and SpecMap.of(@consoles) == logged.live_consoles(log)
}

fn Hall.apply(edit self, event: Event) {
  claim every log: List<Event> {
    if log.last() == event and (old self).follows(log[..log.size - 1]) { @follows(log) }
  }

  @floor.apply(event)
  match event.action {
    :speaks(person, language) => @spoken[person] = language
    :console_on(name, routing) => @consoles[name] = routing
    :console_off(name) => _ = @consoles.swap_remove(name)
    else => {}
  }
}

fn Hall.passage(self, start: Moment, end: Moment, languages: [Language]) -> Passage? {
  proved require @floor.handback_between(start, end) is none
  claim if result is some(passage) { passage.start == start and passage.end == end }
  claim every log: List<Event>, moment: Moment {
    if @follows(log) and start <= moment < end {
      if result is some(passage) {
        passage.is_as_logged(log, moment, languages)
      } else {
        logged.voice(log, moment) is none
      }
    }
  }

  voice = try @floor.voice(start)
  spoken: Language? = @spoken.get(voice.person)
  receptions = interpretation.receptions(spoken, @consoles, languages)
  prove every log: List<Event>, language: Language {
    if @follows(log) {
      interpretation.is_reachable(spoken, SpecMap.of(@consoles), :channel(language))
        == interpretation.is_reachable(spoken, logged.live_consoles(log), :channel(language))
    }
  } by {
    interpretation.reach_ignores_order(
      spoken,
      SpecMap.of(@consoles),
      logged.live_consoles(log),
      :channel(language),
    )
  }

  Passage { start, end, voice, turn: @floor.turn, item: @floor.item, spoken, receptions }
}

// The passages in which this turn's speaker has the floor.
pub spec fn speaking_in(passages: [Passage], turn: Turn?) -> List<Passage> {
  passages.filter(passage => passage.voice.role is :speaker and passage.turn == turn)
}

pub spec fn micros_in(passages: [Passage]) -> Int {
  passages.sum(passage => passage.end.micros() - passage.start.micros())
}

pub spec fn is_sequence(passages: [Passage]) -> Bool {
  every later in 0..passages.size {
    every earlier in 0..later { passages[earlier].end <= passages[later].start }
  }
}

pub spec fn Passage.is_true_to(self, log: [Event], languages: [Language]) -> Bool {
  every moment: Moment {
    if @holds(moment) { @is_as_logged(logged.until(log, moment), moment, languages) }
  }
}

// Whether `later` is the same turn or a newer one, if both are turns.
pub spec fn may_follow(earlier: Turn?, later: Turn?) -> Bool {
  if earlier is some(one) and later is some(other) {
    one == other or one.called_at < other.called_at
  }
}

pub spec fn has_turns_in_order(passages: [Passage]) -> Bool {
  every later in 0..passages.size {
    every earlier in 0..later { may_follow(passages[earlier].turn, passages[later].turn) }
  }
}

// Nothing is known of the time after the last event.
pub fn passages(log: [Event], languages: [Language]) -> List<Passage> {
  proved require events.is_chronological(log)
  claim is_sequence(result)
  claim has_turns_in_order(result)
  claim every passage in result {
    if passage.voice.role is :speaker { passage.turn is not none }
  }

  // At every moment of a passage, its voice, turn, item and languages are those that the log gives.
  claim every passage in result { passage.is_true_to(log, languages) }

  // There's a passage whenever someone has the floor, and at no other time.
  claim every moment: Moment {
    logged.is_heard(log, moment) == any passage in result { passage.holds(moment) }
  }

  // No speaker gains or loses any time.
  claim every turn: Turn? {
    micros_in(speaking_in(result, turn)) == logged.speaking_micros(log, turn)
  }

  var found = List<Passage>()
  first = log.first() else return found
  var hall = Hall { floor: Floor.new(first.at) }
  for at, event in log[..log.size - 1] {
    invariant hall.follows(log[..at])
    invariant is_sequence(found) and every passage in found { passage.end <= log[at].at }
    invariant every turn: Turn? {
      micros_in(speaking_in(found, turn)) == logged.speaking_micros(log[..at + 1], turn)
    }

    invariant if hall.floor.turn is some(turn) { turn.called_at <= log[at].at }
    invariant every passage in found {
      may_follow(passage.turn, hall.floor.turn)
        and if passage.turn is some(turn) { turn.called_at < log[at].at }
    }

    invariant every moment: Moment {
      if moment < log[at].at {
        logged.is_heard(log, moment) == any passage in found { passage.holds(moment) }
      }
    }

    hall.apply(event)
    prove hall.follows(log[..at + 1])

    // All of an instant's events apply before the hall is looked at, so that a handover between two
    // consoles leaves no gap.
    end = log[at + 1].at
    if end == event.at { continue }
    prove every moment: Moment {
      if event.at <= moment < end { identical(logged.until(log, moment), log[..at + 1]) }
    } by {
      rows_until(log, at, moment)
    }

    var start = event.at
    if hall.floor.handback_between(start, end) is some(handback) {
      if hall.passage(start, handback, languages) is some(passage) { found.push(passage) }
      start = handback
    }

    if hall.passage(start, end, languages) is some(passage) { found.push(passage) }
  }

  found
}
