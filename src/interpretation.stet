// Follows interpretation from the floor to each language's channel.
import ./events { ConsoleName, Language, Routing, Source }

// The consoles that are live, by name.
pub type Consoles = Map<ConsoleName, Routing>

// How a language's listeners get what's said, or why they don't.
pub type Reception =
  | original
  | direct
  | relay(Language)
  | no_interpreter
  | dead_channel(Language)     // Their interpreter listens to this language, which has no chain.
  | dead_console(ConsoleName)  // Their interpreter names this console, which has none.

pub fn Reception.is_covered(self) -> Bool {
  match self {
    :original | :direct | :relay(_) => true
    :no_interpreter | :dead_channel(_) | :dead_console(_) => false
  }
}

// Whether a chain of at most `links` live consoles leads from the floor to this source.
spec fn has_chain(
  spoken: Language?,
  consoles: SpecMap<ConsoleName, Routing>,
  source: Source,
  links: Int,
) -> Bool {
  decreases max(links, 0)

  match source {
    :floor => true
    :channel(language) => spoken == language
      or links > 0 and any _, console in consoles {
        console.output == language and has_chain(spoken, consoles, console.source, links - 1)
      }
    :console(name) => links > 0
      and consoles.get(name) is some(console)
      and has_chain(spoken, consoles, console.source, links - 1)
  }
}

// Unlike a plain Int, this has no limit.
spec data Length { links: Int }

pub spec fn is_reachable(
  spoken: Language?,
  consoles: SpecMap<ConsoleName, Routing>,
  source: Source,
) -> Bool {
  any length: Length { has_chain(spoken, consoles, source, length.links) }
}

proof fn chain_reaches(
  spoken: Language?,
  consoles: SpecMap<ConsoleName, Routing>,
  source: Source,
  length: Length,
) {
  require has_chain(spoken, consoles, source, length.links)
  claim is_reachable(spoken, consoles, source)
}

proof fn chain_extends(
  spoken: Language?,
  consoles: SpecMap<ConsoleName, Routing>,
  name: ConsoleName,
  console: Routing,
) {
  require consoles.get(name) == console and is_reachable(spoken, consoles, console.source)
  claim is_reachable(spoken, consoles, :console(name))
  claim is_reachable(spoken, consoles, :channel(console.output))

  prove every length: Length {
    if has_chain(spoken, consoles, console.source, length.links) {
      is_reachable(spoken, consoles, :console(name))
        and is_reachable(spoken, consoles, :channel(console.output))
    }
  } by {
    spec longer = Length { links: max(length.links, 0) + 1 }
    chain_reaches(spoken, consoles, :console(name), longer)
    chain_reaches(spoken, consoles, :channel(console.output), longer)
  }
}

// Whether every console that listens to one of these sources leads only to others of them.
spec fn is_closed(spoken: Language?, consoles: Consoles, chained: Set<Source>) -> Bool {
  chained.has(:floor)
    and (if spoken is some(language) { chained.has(:channel(language)) })
    and every name, console in consoles {
      if chained.has(console.source) {
        chained.has(:console(name)) and chained.has(:channel(console.output))
      }
    }
}

proof fn no_source_is_missed(
  spoken: Language?,
  consoles: Consoles,
  chained: Set<Source>,
  source: Source,
  links: Int,
) {
  require is_closed(spoken, consoles, chained)
  claim if has_chain(spoken, SpecMap.of(consoles), source, links) { chained.has(source) }
  decreases max(links, 0)

  if links > 0 {
    prove every nearer: Source {
      if has_chain(spoken, SpecMap.of(consoles), nearer, links - 1) { chained.has(nearer) }
    } by {
      no_source_is_missed(spoken, consoles, chained, nearer, links - 1)
    }
  }
}

// The sources that have a chain from the floor.
fn chained_sources(spoken: Language?, consoles: Consoles) -> Set<Source> {
  claim every source in result { is_reachable(spoken, SpecMap.of(consoles), source) }
  claim is_closed(spoken, consoles, result)

  var chained = Set.of([Source.floor])
  proof chain_reaches(spoken, SpecMap.of(consoles), :floor, Length { links: 0 })
  if spoken is some(language) {
    proof chain_reaches(spoken, SpecMap.of(consoles), :channel(language), Length { links: 0 })
    _ = chained.add(:channel(language))
  }

  loop {
    invariant chained.has(:floor)
      and if spoken is some(language) { chained.has(:channel(language)) }
    invariant every name, console in consoles {
      if chained.has(:console(name)) { chained.has(:channel(console.output)) }
    }

    var has_grown = false
    for name, console in consoles {
      invariant every source in chained { is_reachable(spoken, SpecMap.of(consoles), source) }
      invariant chained.has(:floor)
        and if spoken is some(language) { chained.has(:channel(language)) }
      invariant every other, routing in consoles {
        if chained.has(:console(other)) { chained.has(:channel(routing.output)) }
      }

      invariant has_grown or every other, routing in consoles {
        if not _rest.has(other) and chained.has(routing.source) { chained.has(:console(other)) }
      }

      if chained.has(console.source) and chained.add(:console(name)) {
        proof chain_extends(spoken, SpecMap.of(consoles), name, console)
        _ = chained.add(:channel(console.output))
        has_grown = true
      }
    }

    if not has_grown { return chained }
  }
}

// Whether `named` has the language of each console that's named and has a chain, and of none that
// has no chain.
spec fn passes_on(
  spoken: Language?,
  consoles: Consoles,
  named: Map<ConsoleName, Language>,
) -> Bool {
  (every name, language in named {
    consoles.get(name)?.output == language
      and is_reachable(spoken, SpecMap.of(consoles), :console(name))
  })
    and every _, console in consoles {
      if console.source is :console(name)
          and is_reachable(spoken, SpecMap.of(consoles), console.source) {
        named.has(name)
      }
    }
}

// What a console that's named as a relay passes on, by that name. One that's off or has no chain
// passes nothing on, even if its language is covered some other way.
fn named_relays(spoken: Language?, consoles: Consoles) -> Map<ConsoleName, Language> {
  claim passes_on(spoken, consoles, result)

  var relays = Map<ConsoleName, Language>()
  if not consoles.any((_, console) => console.source is :console(_)) { return relays }
  chained = chained_sources(spoken, consoles)
  prove every source: Source, links: Int {
    if has_chain(spoken, SpecMap.of(consoles), source, links) { chained.has(source) }
  } by {
    no_source_is_missed(spoken, consoles, chained, source, links)
  }

  for name, console in consoles {
    invariant every other, language in relays {
      consoles.get(other)?.output == language and chained.has(:console(other))
    }

    invariant every other, routing in consoles {
      if not _rest.has(other) and chained.has(routing.source) { relays.has(other) }
    }

    if chained.has(console.source) { relays[name] = console.output }
  }

  relays
}

// The language that a console takes relay from, if any.
fn language_heard(source: Source, named: Map<ConsoleName, Language>) -> read Language? {
  match source {
    :floor => none
    :channel(language) => language
    :console(name) => named.get(name)
  }
}

// The channel of the language that's spoken carries the floor itself.
fn hears_floor(source: Source, spoken: Language?, named: Map<ConsoleName, Language>) -> Bool {
  source is :floor or language_heard(source, named) is some(language) and spoken == language
}

// Whether every console that has something to listen to is counted.
spec fn is_complete(
  spoken: Language?,
  consoles: Consoles,
  named: Map<ConsoleName, Language>,
  covered: Map<Language, Reception>,
) -> Bool {
  (if spoken is some(language) { covered.has(language) }) and every _, console in consoles {
    match console.source {
      :floor => covered.has(console.output)
      :channel(source) => not covered.has(source) or covered.has(console.output)
      :console(name) => if named.get(name) is some(source) {
        not covered.has(source) or covered.has(console.output)
      }
    }
  }
}

proof fn no_chain_is_missed(
  spoken: Language?,
  consoles: Consoles,
  named: Map<ConsoleName, Language>,
  covered: Map<Language, Reception>,
  language: Language,
  links: Int,
) {
  require passes_on(spoken, consoles, named) and is_complete(spoken, consoles, named, covered)
  claim if has_chain(spoken, SpecMap.of(consoles), :channel(language), links) {
    covered.has(language)
  }

  decreases max(links, 0)

  if links > 0 {
    prove every source: Language {
      if has_chain(spoken, SpecMap.of(consoles), :channel(source), links - 1) {
        covered.has(source)
      }
    } by {
      no_chain_is_missed(spoken, consoles, named, covered, source, links - 1)
    }
  }
}

spec fn is_sound(spoken: Language?, consoles: Consoles, covered: Map<Language, Reception>) -> Bool {
  every language, reception in covered {
    reception.is_covered() and is_reachable(spoken, SpecMap.of(consoles), :channel(language))
  }
}

// Spreads outward from the floor, so consoles that only feed each other are never reached.
fn covered_languages(
  spoken: Language?,
  consoles: Consoles,
  named: Map<ConsoleName, Language>,
) -> Map<Language, Reception> {
  proved require passes_on(spoken, consoles, named)
  claim is_sound(spoken, consoles, result)
  claim is_complete(spoken, consoles, named, result)

  var covered = Map<Language, Reception>()
  if spoken is some(language) { covered[language] = :original }

  for name, console in consoles {
    invariant is_sound(spoken, consoles, covered)
    invariant if spoken is some(language) { covered.has(language) }
    invariant every other, done in consoles {
      if not _rest.has(other) and done.source is :floor { covered.has(done.output) }
    }

    if hears_floor(console.source, spoken, named) and not covered.has(console.output) {
      proof chain_extends(spoken, SpecMap.of(consoles), name, console)
      covered[console.output] = :direct
    }
  }

  spec heard_directly = covered
  loop {
    invariant every language, _ in heard_directly { covered.has(language) }

    (source, output) = next_relay(consoles, named, covered) else return covered
    prove every name, console in consoles {
      if is_reachable(spoken, SpecMap.of(consoles), console.source) {
        is_reachable(spoken, SpecMap.of(consoles), :channel(console.output))
      }
    } by {
      chain_extends(spoken, SpecMap.of(consoles), name, console)
    }

    covered[output] = :relay(source)
  }
}

// Finds a console that takes a covered language into one that isn't covered yet.
fn next_relay(
  consoles: Consoles,
  named: Map<ConsoleName, Language>,
  covered: Map<Language, Reception>,
) -> (Language, Language)? {
  claim if result is some((source, output)) {
    covered.has(source) and any _, console in consoles {
      language_heard(console.source, named) == source and console.output == output
    }
  } else {
    every _, console in consoles {
      if language_heard(console.source, named) is some(source) and covered.has(source) {
        covered.has(console.output)
      }
    }
  }

  for _, console in consoles {
    source = language_heard(console.source, named) else continue
    if covered.has(source) and not covered.has(console.output) { return (source, console.output) }
  }

  none
}

fn why_missing(consoles: Consoles, language: Language) -> Reception {
  claim not result.is_covered()

  for _, console in consoles {
    if console.output != language { continue }
    if console.source is :channel(other) { return :dead_channel(other) }
    if console.source is :console(name) { return :dead_console(name) }
  }

  :no_interpreter
}

// Returns the reception in each of the meeting's languages. `spoken` is the floor's language, if
// that's known.
pub fn receptions(spoken: Language?, consoles: Consoles, languages: [Language]) -> List<Reception> {
  claim result.size == languages.size

  // A language counts as covered exactly when an unbroken chain leads to it from the floor.
  claim every index, language in languages {
    result[index].is_covered() == is_reachable(spoken, SpecMap.of(consoles), :channel(language))
  }

  // Nobody is told that they had interpretation from a booth that was listening to a dead one.
  claim every index, language in languages {
    if result[index].is_covered() and spoken != language {
      any _, console in consoles {
        console.output == language and if console.source is :console(name) { consoles.has(name) }
      }
    }
  }

  named = named_relays(spoken, consoles)
  covered = covered_languages(spoken, consoles, named)
  prove every language: Language, length: Length {
    if has_chain(spoken, SpecMap.of(consoles), :channel(language), length.links) {
      covered.has(language)
    }
  } by {
    no_chain_is_missed(spoken, consoles, named, covered, language, length.links)
  }

  languages.map(language => covered.get(language) else why_missing(consoles, language))
}

proof fn chain_ignores_order(
  spoken: Language?,
  one: SpecMap<ConsoleName, Routing>,
  other: SpecMap<ConsoleName, Routing>,
  source: Source,
  links: Int,
) {
  require one == other
  claim if has_chain(spoken, one, source, links) { has_chain(spoken, other, source, links) }
  decreases max(links, 0)

  if links > 0 {
    prove every nearer: Source {
      if has_chain(spoken, one, nearer, links - 1) { has_chain(spoken, other, nearer, links - 1) }
    } by {
      chain_ignores_order(spoken, one, other, nearer, links - 1)
    }
  }
}

pub proof fn reach_ignores_order(
  spoken: Language?,
  one: SpecMap<ConsoleName, Routing>,
  other: SpecMap<ConsoleName, Routing>,
  source: Source,
) {
  require one == other
  claim is_reachable(spoken, one, source) == is_reachable(spoken, other, source)

  prove every length: Length {
    has_chain(spoken, one, source, length.links) == has_chain(spoken, other, source, length.links)
  } by {
    chain_ignores_order(spoken, one, other, source, length.links)

    // And the other way round.
    chain_ignores_order(spoken, other, one, source, length.links)
  }
}

// If no interpreter listens to the floor, nobody is told that they had interpretation, however the
// consoles feed each other.
pub proof fn loops_cover_nothing(
  spoken: Language?,
  consoles: SpecMap<ConsoleName, Routing>,
  source: Source,
  links: Int,
) {
  require every _, console in consoles { not is_floor(console.source, spoken) }
  claim has_chain(spoken, consoles, source, links) == is_floor(source, spoken)
  decreases max(links, 0)

  if links > 0 {
    prove every nearer: Source {
      has_chain(spoken, consoles, nearer, links - 1) == is_floor(nearer, spoken)
    } by {
      loops_cover_nothing(spoken, consoles, nearer, links - 1)
    }
  }
}

spec fn is_floor(source: Source, spoken: Language?) -> Bool {
  source is :floor or source is :channel(language) and spoken == language
}
