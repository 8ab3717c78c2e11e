// The lemmas about chains, and the terms that only their proofs use.
part of interpretation

proof fn chain_reaches(
  spoken: Language?,
  consoles: SpecMap<ConsoleName, Routing>,
  source: Source,
  length: Length,
) {
  require has_chain(spoken, consoles, source, length.links)
  claim is_reachable(spoken, consoles, source)
}

proof fn chain_extends(
  spoken: Language?,
  consoles: SpecMap<ConsoleName, Routing>,
  name: ConsoleName,
  console: Routing,
) {
  require consoles.get(name) == console and is_reachable(spoken, consoles, console.source)
  claim is_reachable(spoken, consoles, :console(name))
  claim is_reachable(spoken, consoles, :channel(console.output))

  prove every length: Length {
    if has_chain(spoken, consoles, console.source, length.links) {
      is_reachable(spoken, consoles, :console(name))
        and is_reachable(spoken, consoles, :channel(console.output))
    }
  } by {
    spec longer = Length { links: max(length.links, 0) + 1 }
    chain_reaches(spoken, consoles, :console(name), longer)
    chain_reaches(spoken, consoles, :channel(console.output), longer)
  }
}

// Whether every console that listens to one of these sources leads only to others of them.
spec fn is_closed(spoken: Language?, consoles: Consoles, chained: Set<Source>) -> Bool {
  chained.has(:floor)
    and (if spoken is some(language) { chained.has(:channel(language)) })
    and every name, console in consoles {
      if chained.has(console.source) {
        chained.has(:console(name)) and chained.has(:channel(console.output))
      }
    }
}

proof fn no_source_is_missed(
  spoken: Language?,
  consoles: Consoles,
  chained: Set<Source>,
  source: Source,
  links: Int,
) {
  require is_closed(spoken, consoles, chained)
  claim if has_chain(spoken, SpecMap.of(consoles), source, links) { chained.has(source) }
  decreases max(links, 0)

  if links > 0 {
    prove every nearer: Source {
      if has_chain(spoken, SpecMap.of(consoles), nearer, links - 1) { chained.has(nearer) }
    } by {
      no_source_is_missed(spoken, consoles, chained, nearer, links - 1)
    }
  }
}

// Whether `named` has the language of each console that's named and has a chain, and of none that
// has no chain.
spec fn passes_on(
  spoken: Language?,
  consoles: Consoles,
  named: Map<ConsoleName, Language>,
) -> Bool {
  (every name, language in named {
    consoles.get(name)?.output == language
      and is_reachable(spoken, SpecMap.of(consoles), :console(name))
  })
    and every _, console in consoles {
      if console.source is :console(name)
          and is_reachable(spoken, SpecMap.of(consoles), console.source) {
        named.has(name)
      }
    }
}

spec fn is_sound(spoken: Language?, consoles: Consoles, covered: Map<Language, Reception>) -> Bool {
  every language, reception in covered {
    reception.is_covered() and is_reachable(spoken, SpecMap.of(consoles), :channel(language))
  }
}

// Whether every console that has something to listen to is counted.
spec fn is_complete(
  spoken: Language?,
  consoles: Consoles,
  named: Map<ConsoleName, Language>,
  covered: Map<Language, Reception>,
) -> Bool {
  (if spoken is some(language) { covered.has(language) }) and every _, console in consoles {
    match console.source {
      :floor => covered.has(console.output)
      :channel(source) => not covered.has(source) or covered.has(console.output)
      :console(name) => if named.get(name) is some(source) {
        not covered.has(source) or covered.has(console.output)
      }
    }
  }
}

proof fn no_chain_is_missed(
  spoken: Language?,
  consoles: Consoles,
  named: Map<ConsoleName, Language>,
  covered: Map<Language, Reception>,
  language: Language,
  links: Int,
) {
  require passes_on(spoken, consoles, named) and is_complete(spoken, consoles, named, covered)
  claim if has_chain(spoken, SpecMap.of(consoles), :channel(language), links) {
    covered.has(language)
  }

  decreases max(links, 0)

  if links > 0 {
    prove every source: Language {
      if has_chain(spoken, SpecMap.of(consoles), :channel(source), links - 1) {
        covered.has(source)
      }
    } by {
      no_chain_is_missed(spoken, consoles, named, covered, source, links - 1)
    }
  }
}

proof fn chain_ignores_order(
  spoken: Language?,
  one: SpecMap<ConsoleName, Routing>,
  other: SpecMap<ConsoleName, Routing>,
  source: Source,
  links: Int,
) {
  require one == other
  claim if has_chain(spoken, one, source, links) { has_chain(spoken, other, source, links) }
  decreases max(links, 0)

  if links > 0 {
    prove every nearer: Source {
      if has_chain(spoken, one, nearer, links - 1) { has_chain(spoken, other, nearer, links - 1) }
    } by {
      chain_ignores_order(spoken, one, other, nearer, links - 1)
    }
  }
}

pub proof fn reach_ignores_order(
  spoken: Language?,
  one: SpecMap<ConsoleName, Routing>,
  other: SpecMap<ConsoleName, Routing>,
  source: Source,
) {
  require one == other
  claim is_reachable(spoken, one, source) == is_reachable(spoken, other, source)

  prove every length: Length {
    has_chain(spoken, one, source, length.links) == has_chain(spoken, other, source, length.links)
  } by {
    chain_ignores_order(spoken, one, other, source, length.links)

    // And the other way round.
    chain_ignores_order(spoken, other, one, source, length.links)
  }
}

// If no interpreter listens to the floor, nobody is told that they had interpretation, however the
// consoles feed each other.
pub proof fn loops_cover_nothing(
  spoken: Language?,
  consoles: SpecMap<ConsoleName, Routing>,
  source: Source,
  links: Int,
) {
  require every _, console in consoles { not is_floor(console.source, spoken) }
  claim has_chain(spoken, consoles, source, links) == is_floor(source, spoken)
  decreases max(links, 0)

  if links > 0 {
    prove every nearer: Source {
      has_chain(spoken, consoles, nearer, links - 1) == is_floor(nearer, spoken)
    } by {
      loops_cover_nothing(spoken, consoles, nearer, links - 1)
    }
  }
}

spec fn is_floor(source: Source, spoken: Language?) -> Bool {
  source is :floor or source is :channel(language) and spoken == language
}
