// Follows interpretation from the floor to each language's channel.
//
// `covered_languages` spreads from language to language, and picks each one's route. It treats
// relay by name as relay from the named console's language, which is only right if that console has
// a chain of its own. So if any console names another, `chained_sources` first finds which have.
//
// One walk can't do both and pick the same routes. A console that names one which gives the spoken
// language is direct, however long that one's chain is. By the time a single walk had followed that
// chain, it could have settled on another console's relay.
part proofs/interpretation

import ./events { ConsoleName, Language, Routing, Source }

// The consoles that are live, by name.
pub type Consoles = Map<ConsoleName, Routing>

// The language that a console passes on to any that names it.
type PassedOn = Map<ConsoleName, Language>

// How a language's listeners get what's said, or why they don't.
pub type Reception =
  | original
  | direct
  | relay(Language)
  | no_interpreter
  | dead_channel(Language)     // Their interpreter listens to this language, which has no chain.
  | dead_console(ConsoleName)  // Their interpreter names this console, which has none.

pub fn Reception.is_covered(self) -> Bool {
  match self {
    :original | :direct | :relay(_) => true
    :no_interpreter | :dead_channel(_) | :dead_console(_) => false
  }
}

// Whether a chain of at most `links` live consoles leads from the floor to this source.
spec fn has_chain(
  spoken: Language?,
  consoles: SpecMap<ConsoleName, Routing>,
  source: Source,
  links: Int,
) -> Bool {
  decreases max(links, 0)

  match source {
    :floor => true
    :channel(language) => spoken == language
      or links > 0 and any _, console in consoles {
        console.output == language and has_chain(spoken, consoles, console.source, links - 1)
      }
    :console(name) => links > 0
      and consoles.get(name) is some(console)
      and has_chain(spoken, consoles, console.source, links - 1)
  }
}

// Unlike a plain Int, this has no limit.
spec data Length { links: Int }

pub spec fn is_reachable(
  spoken: Language?,
  consoles: SpecMap<ConsoleName, Routing>,
  source: Source,
) -> Bool {
  any length: Length { has_chain(spoken, consoles, source, length.links) }
}

// Returns the reception in each of the meeting's languages. `spoken` is the floor's language, if
// that's known.
pub fn receptions(spoken: Language?, consoles: Consoles, languages: [Language]) -> List<Reception> {
  claim result.size == languages.size

  // A language counts as covered exactly when an unbroken chain leads to it from the floor.
  claim every index, language in languages {
    result[index].is_covered() == is_reachable(spoken, SpecMap.of(consoles), :channel(language))
  }

  // Nobody is told that they had interpretation from a booth that was listening to a dead one.
  claim every index, language in languages {
    if result[index].is_covered() and spoken != language {
      any _, console in consoles {
        console.output == language and if console.source is :console(name) { consoles.has(name) }
      }
    }
  }

  passed_on = languages_passed_on(spoken, consoles)
  covered = covered_languages(spoken, consoles, passed_on)
  proof no_source_is_missed(spoken, consoles, source => gives_covered(consoles, covered, source))
  languages.map(language => covered.get(language) else why_missing(consoles, language))
}

// A console that's off or has no chain passes nothing on, even if its language is covered some
// other way.
fn languages_passed_on(spoken: Language?, consoles: Consoles) -> PassedOn {
  claim passes_on(spoken, consoles, result)

  var passed_on = PassedOn()
  if not consoles.any((_, console) => console.source is :console(_)) { return passed_on }
  chained = chained_sources(spoken, consoles)
  for name, console in consoles {
    invariant every other, language in passed_on {
      consoles.get(other)?.output == language and chained.has(:console(other))
    }

    invariant every other, routing in consoles {
      if not _rest.has(other) and chained.has(routing.source) { passed_on.has(other) }
    }

    if chained.has(console.source) { passed_on[name] = console.output }
  }

  proof no_source_is_missed(spoken, consoles, source => chained.has(source))
  passed_on
}

// The sources that have a chain from the floor.
fn chained_sources(spoken: Language?, consoles: Consoles) -> Set<Source> {
  claim every source in result { is_reachable(spoken, SpecMap.of(consoles), source) }
  claim is_closed(spoken, consoles, source => result.has(source))

  var chained = Set.of([Source.floor])
  if spoken is some(language) { _ = chained.add(:channel(language)) }
  proof chain_starts(spoken, SpecMap.of(consoles))
  loop {
    invariant has_spread_from_floor(spoken, consoles, chained)

    var has_grown = false
    for name, console in consoles {
      invariant has_spread_from_floor(spoken, consoles, chained)
      invariant has_grown or every other, routing in consoles {
        if not _rest.has(other) and chained.has(routing.source) { chained.has(:console(other)) }
      }

      if chained.has(console.source) and chained.add(:console(name)) {
        proof chain_extends(spoken, SpecMap.of(consoles), name, console)
        _ = chained.add(:channel(console.output))
        has_grown = true
      }
    }

    if not has_grown { return chained }
  }
}

// The language that a console takes relay from, if any.
fn language_heard(source: Source, passed_on: PassedOn) -> read Language? {
  match source {
    :floor => none
    :channel(language) => language
    :console(name) => passed_on.get(name)
  }
}

// The channel of the language that's spoken carries the floor itself.
fn hears_floor(source: Source, spoken: Language?, passed_on: PassedOn) -> Bool {
  source is :floor or language_heard(source, passed_on) is some(language) and spoken == language
}

// Spreads outward from the floor, so consoles that only feed each other are never reached.
fn covered_languages(
  spoken: Language?,
  consoles: Consoles,
  passed_on: PassedOn,
) -> Map<Language, Reception> {
  proved require passes_on(spoken, consoles, passed_on)
  claim is_sound(spoken, consoles, result)
  claim is_closed(spoken, consoles, source => gives_covered(consoles, result, source))

  var covered = Map<Language, Reception>()
  if spoken is some(language) { covered[language] = :original }

  for name, console in consoles {
    invariant is_sound(spoken, consoles, covered)
    invariant if spoken is some(language) { covered.has(language) }
    invariant every other, done in consoles {
      if not _rest.has(other) and done.source is :floor { covered.has(done.output) }
    }

    if hears_floor(console.source, spoken, passed_on) and not covered.has(console.output) {
      proof chain_extends(spoken, SpecMap.of(consoles), name, console)
      covered[console.output] = :direct
    }
  }

  spec heard_directly = covered
  loop {
    invariant every language, _ in heard_directly { covered.has(language) }

    (source, output) = next_relay(consoles, passed_on, covered) else return covered
    proof every_chain_extends(spoken, consoles)
    covered[output] = :relay(source)
  }
}

// Finds a console that takes a covered language into one that isn't covered yet.
fn next_relay(
  consoles: Consoles,
  passed_on: PassedOn,
  covered: Map<Language, Reception>,
) -> (Language, Language)? {
  claim if result is some((source, output)) {
    covered.has(source) and any _, console in consoles {
      language_heard(console.source, passed_on) == source and console.output == output
    }
  } else {
    every _, console in consoles {
      if language_heard(console.source, passed_on) is some(source) and covered.has(source) {
        covered.has(console.output)
      }
    }
  }

  for _, console in consoles {
    source = language_heard(console.source, passed_on) else continue
    if covered.has(source) and not covered.has(console.output) { return (source, console.output) }
  }

  none
}

fn why_missing(consoles: Consoles, language: Language) -> Reception {
  claim not result.is_covered()

  for _, console in consoles {
    if console.output != language { continue }
    if console.source is :channel(other) { return :dead_channel(other) }
    if console.source is :console(name) { return :dead_console(name) }
  }

  :no_interpreter
}
