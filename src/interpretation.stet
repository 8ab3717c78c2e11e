// Follows interpretation from the floor to each language's channel.
part proofs/interpretation

import ./events { ConsoleName, Language, Routing, Source }

// The consoles that are live, by name.
pub type Consoles = Map<ConsoleName, Routing>

// How a language's listeners get what's said, or why they don't.
pub type Reception =
  | original
  | direct
  | relay(Language)
  | no_interpreter
  | dead_channel(Language)     // Their interpreter listens to this language, which has no chain.
  | dead_console(ConsoleName)  // Their interpreter names this console, which has none.

pub fn Reception.is_covered(self) -> Bool {
  match self {
    :original | :direct | :relay(_) => true
    :no_interpreter | :dead_channel(_) | :dead_console(_) => false
  }
}

// Whether a chain of at most `links` live consoles leads from the floor to this source.
spec fn has_chain(
  spoken: Language?,
  consoles: SpecMap<ConsoleName, Routing>,
  source: Source,
  links: Int,
) -> Bool {
  decreases max(links, 0)

  match source {
    :floor => true
    :channel(language) => spoken == language
      or links > 0 and any _, console in consoles {
        console.output == language and has_chain(spoken, consoles, console.source, links - 1)
      }
    :console(name) => links > 0
      and consoles.get(name) is some(console)
      and has_chain(spoken, consoles, console.source, links - 1)
  }
}

// Unlike a plain Int, this has no limit.
spec data Length { links: Int }

pub spec fn is_reachable(
  spoken: Language?,
  consoles: SpecMap<ConsoleName, Routing>,
  source: Source,
) -> Bool {
  any length: Length { has_chain(spoken, consoles, source, length.links) }
}

// The sources that have a chain from the floor.
fn chained_sources(spoken: Language?, consoles: Consoles) -> Set<Source> {
  claim every source in result { is_reachable(spoken, SpecMap.of(consoles), source) }
  claim is_closed(spoken, consoles, result)

  var chained = Set.of([Source.floor])
  proof chain_reaches(spoken, SpecMap.of(consoles), :floor, Length { links: 0 })
  if spoken is some(language) {
    proof chain_reaches(spoken, SpecMap.of(consoles), :channel(language), Length { links: 0 })
    _ = chained.add(:channel(language))
  }

  loop {
    invariant chained.has(:floor)
      and if spoken is some(language) { chained.has(:channel(language)) }
    invariant every name, console in consoles {
      if chained.has(:console(name)) { chained.has(:channel(console.output)) }
    }

    var has_grown = false
    for name, console in consoles {
      invariant every source in chained { is_reachable(spoken, SpecMap.of(consoles), source) }
      invariant chained.has(:floor)
        and if spoken is some(language) { chained.has(:channel(language)) }
      invariant every other, routing in consoles {
        if chained.has(:console(other)) { chained.has(:channel(routing.output)) }
      }

      invariant has_grown or every other, routing in consoles {
        if not _rest.has(other) and chained.has(routing.source) { chained.has(:console(other)) }
      }

      if chained.has(console.source) and chained.add(:console(name)) {
        proof chain_extends(spoken, SpecMap.of(consoles), name, console)
        _ = chained.add(:channel(console.output))
        has_grown = true
      }
    }

    if not has_grown { return chained }
  }
}

// What a console that's named as a relay passes on, by that name. One that's off or has no chain
// passes nothing on, even if its language is covered some other way.
fn named_relays(spoken: Language?, consoles: Consoles) -> Map<ConsoleName, Language> {
  claim passes_on(spoken, consoles, result)

  var relays = Map<ConsoleName, Language>()
  if not consoles.any((_, console) => console.source is :console(_)) { return relays }
  chained = chained_sources(spoken, consoles)
  prove every source: Source, links: Int {
    if has_chain(spoken, SpecMap.of(consoles), source, links) { chained.has(source) }
  } by {
    no_source_is_missed(spoken, consoles, chained, source, links)
  }

  for name, console in consoles {
    invariant every other, language in relays {
      consoles.get(other)?.output == language and chained.has(:console(other))
    }

    invariant every other, routing in consoles {
      if not _rest.has(other) and chained.has(routing.source) { relays.has(other) }
    }

    if chained.has(console.source) { relays[name] = console.output }
  }

  relays
}

// The language that a console takes relay from, if any.
fn language_heard(source: Source, named: Map<ConsoleName, Language>) -> read Language? {
  match source {
    :floor => none
    :channel(language) => language
    :console(name) => named.get(name)
  }
}

// The channel of the language that's spoken carries the floor itself.
fn hears_floor(source: Source, spoken: Language?, named: Map<ConsoleName, Language>) -> Bool {
  source is :floor or language_heard(source, named) is some(language) and spoken == language
}

// Spreads outward from the floor, so consoles that only feed each other are never reached.
fn covered_languages(
  spoken: Language?,
  consoles: Consoles,
  named: Map<ConsoleName, Language>,
) -> Map<Language, Reception> {
  proved require passes_on(spoken, consoles, named)
  claim is_sound(spoken, consoles, result)
  claim is_complete(spoken, consoles, named, result)

  var covered = Map<Language, Reception>()
  if spoken is some(language) { covered[language] = :original }

  for name, console in consoles {
    invariant is_sound(spoken, consoles, covered)
    invariant if spoken is some(language) { covered.has(language) }
    invariant every other, done in consoles {
      if not _rest.has(other) and done.source is :floor { covered.has(done.output) }
    }

    if hears_floor(console.source, spoken, named) and not covered.has(console.output) {
      proof chain_extends(spoken, SpecMap.of(consoles), name, console)
      covered[console.output] = :direct
    }
  }

  spec heard_directly = covered
  loop {
    invariant every language, _ in heard_directly { covered.has(language) }

    (source, output) = next_relay(consoles, named, covered) else return covered
    prove every name, console in consoles {
      if is_reachable(spoken, SpecMap.of(consoles), console.source) {
        is_reachable(spoken, SpecMap.of(consoles), :channel(console.output))
      }
    } by {
      chain_extends(spoken, SpecMap.of(consoles), name, console)
    }

    covered[output] = :relay(source)
  }
}

// Finds a console that takes a covered language into one that isn't covered yet.
fn next_relay(
  consoles: Consoles,
  named: Map<ConsoleName, Language>,
  covered: Map<Language, Reception>,
) -> (Language, Language)? {
  claim if result is some((source, output)) {
    covered.has(source) and any _, console in consoles {
      language_heard(console.source, named) == source and console.output == output
    }
  } else {
    every _, console in consoles {
      if language_heard(console.source, named) is some(source) and covered.has(source) {
        covered.has(console.output)
      }
    }
  }

  for _, console in consoles {
    source = language_heard(console.source, named) else continue
    if covered.has(source) and not covered.has(console.output) { return (source, console.output) }
  }

  none
}

fn why_missing(consoles: Consoles, language: Language) -> Reception {
  claim not result.is_covered()

  for _, console in consoles {
    if console.output != language { continue }
    if console.source is :channel(other) { return :dead_channel(other) }
    if console.source is :console(name) { return :dead_console(name) }
  }

  :no_interpreter
}

// Returns the reception in each of the meeting's languages. `spoken` is the floor's language, if
// that's known.
pub fn receptions(spoken: Language?, consoles: Consoles, languages: [Language]) -> List<Reception> {
  claim result.size == languages.size

  // A language counts as covered exactly when an unbroken chain leads to it from the floor.
  claim every index, language in languages {
    result[index].is_covered() == is_reachable(spoken, SpecMap.of(consoles), :channel(language))
  }

  // Nobody is told that they had interpretation from a booth that was listening to a dead one.
  claim every index, language in languages {
    if result[index].is_covered() and spoken != language {
      any _, console in consoles {
        console.output == language and if console.source is :console(name) { consoles.has(name) }
      }
    }
  }

  named = named_relays(spoken, consoles)
  covered = covered_languages(spoken, consoles, named)
  prove every language: Language, length: Length {
    if has_chain(spoken, SpecMap.of(consoles), :channel(language), length.links) {
      covered.has(language)
    }
  } by {
    no_chain_is_missed(spoken, consoles, named, covered, language, length.links)
  }

  languages.map(language => covered.get(language) else why_missing(consoles, language))
}
