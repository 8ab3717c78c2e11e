// The lemmas about chains, and the terms that only their proofs use.
part of interpretation

proof fn chain_reaches(
  spoken: Language?,
  consoles: SpecMap<ConsoleName, Routing>,
  source: Source,
  length: Length,
) {
  require has_chain(spoken, consoles, source, length.links)
  claim is_reachable(spoken, consoles, source)
}

proof fn chain_starts(spoken: Language?, consoles: SpecMap<ConsoleName, Routing>) {
  claim is_reachable(spoken, consoles, :floor)
  claim if spoken is some(language) { is_reachable(spoken, consoles, :channel(language)) }
}

proof fn chain_extends(
  spoken: Language?,
  consoles: SpecMap<ConsoleName, Routing>,
  name: ConsoleName,
  console: Routing,
) {
  require consoles.get(name) == console and is_reachable(spoken, consoles, console.source)
  claim is_reachable(spoken, consoles, :console(name))
  claim is_reachable(spoken, consoles, :channel(console.output))

  prove every length: Length {
    if has_chain(spoken, consoles, console.source, length.links) {
      is_reachable(spoken, consoles, :console(name))
        and is_reachable(spoken, consoles, :channel(console.output))
    }
  } by {
    spec longer = Length { links: max(length.links, 0) + 1 }
    chain_reaches(spoken, consoles, :console(name), longer)
    chain_reaches(spoken, consoles, :channel(console.output), longer)
  }
}

proof fn every_chain_extends(spoken: Language?, consoles: Consoles) {
  claim every name, console in consoles {
    if is_reachable(spoken, SpecMap.of(consoles), console.source) {
      is_reachable(spoken, SpecMap.of(consoles), :channel(console.output))
    }
  } by {
    chain_extends(spoken, SpecMap.of(consoles), name, console)
  }
}

// Whether a walk from the floor has nowhere left to go: every console that has a chain, and listens
// to a source that was found, leads only to others that were. Both walks end that way.
spec fn is_closed(spoken: Language?, consoles: Consoles, is_found: fn(Source) -> Bool) -> Bool {
  is_found(:floor)
    and (if spoken is some(language) { is_found(:channel(language)) })
    and every name, console in consoles {
      if is_found(console.source) and is_reachable(spoken, SpecMap.of(consoles), console.source) {
        is_found(:console(name)) and is_found(:channel(console.output))
      }
    }
}

proof fn no_source_is_missed(spoken: Language?, consoles: Consoles, is_found: fn(Source) -> Bool) {
  require is_closed(spoken, consoles, is_found)
  claim every source: Source, length: Length {
    if has_chain(spoken, SpecMap.of(consoles), source, length.links) { is_found(source) }
  } by {
    chain_is_followed(spoken, consoles, is_found, source, length.links)
  }
}

proof fn chain_is_followed(
  spoken: Language?,
  consoles: Consoles,
  is_found: fn(Source) -> Bool,
  source: Source,
  links: Int,
) {
  require is_closed(spoken, consoles, is_found)
  claim if has_chain(spoken, SpecMap.of(consoles), source, links) { is_found(source) }
  decreases max(links, 0)

  if links > 0 {
    prove every nearer: Source {
      if has_chain(spoken, SpecMap.of(consoles), nearer, links - 1) {
        is_found(nearer) and is_reachable(spoken, SpecMap.of(consoles), nearer)
      }
    } by {
      chain_is_followed(spoken, consoles, is_found, nearer, links - 1)
    }
  }
}

// Whether `chained` has the floor, only sources with a chain, and each of its consoles' languages.
spec fn has_spread_from_floor(spoken: Language?, consoles: Consoles, chained: Set<Source>) -> Bool {
  chained.has(:floor)
    and (if spoken is some(language) { chained.has(:channel(language)) })
    and (every source in chained { is_reachable(spoken, SpecMap.of(consoles), source) })
    and every name, console in consoles {
      if chained.has(:console(name)) { chained.has(:channel(console.output)) }
    }
}

// Whether `passed_on` has the language of each console that's named and has a chain, and of none
// that has no chain.
spec fn passes_on(spoken: Language?, consoles: Consoles, passed_on: PassedOn) -> Bool {
  (every name, language in passed_on {
    consoles.get(name)?.output == language
      and is_reachable(spoken, SpecMap.of(consoles), :console(name))
  })
    and every _, console in consoles {
      if console.source is :console(name)
          and is_reachable(spoken, SpecMap.of(consoles), console.source) {
        passed_on.has(name)
      }
    }
}

// Whether a source is the floor, or gives one of these languages.
spec fn gives_covered(
  consoles: Consoles,
  covered: Map<Language, Reception>,
  source: Source,
) -> Bool {
  match source {
    :floor => true
    :channel(language) => covered.has(language)
    :console(name) => consoles.get(name) is some(console) and covered.has(console.output)
  }
}

// Whether each of these languages has a chain, and is marked as covered.
spec fn is_sound(spoken: Language?, consoles: Consoles, covered: Map<Language, Reception>) -> Bool {
  every language, reception in covered {
    reception.is_covered() and is_reachable(spoken, SpecMap.of(consoles), :channel(language))
  }
}

proof fn chain_ignores_order(
  spoken: Language?,
  one: SpecMap<ConsoleName, Routing>,
  other: SpecMap<ConsoleName, Routing>,
  source: Source,
  links: Int,
) {
  require one == other
  claim if has_chain(spoken, one, source, links) { has_chain(spoken, other, source, links) }
  decreases max(links, 0)

  if links > 0 {
    prove every nearer: Source {
      if has_chain(spoken, one, nearer, links - 1) { has_chain(spoken, other, nearer, links - 1) }
    } by {
      chain_ignores_order(spoken, one, other, nearer, links - 1)
    }
  }
}

pub proof fn reach_ignores_order(
  spoken: Language?,
  one: SpecMap<ConsoleName, Routing>,
  other: SpecMap<ConsoleName, Routing>,
  source: Source,
) {
  require one == other
  claim is_reachable(spoken, one, source) == is_reachable(spoken, other, source)

  prove every length: Length {
    has_chain(spoken, one, source, length.links) == has_chain(spoken, other, source, length.links)
  } by {
    chain_ignores_order(spoken, one, other, source, length.links)

    // And the other way round.
    chain_ignores_order(spoken, other, one, source, length.links)
  }
}

// If no interpreter listens to the floor, nobody is told that they had interpretation, however the
// consoles feed each other.
pub proof fn loops_cover_nothing(
  spoken: Language?,
  consoles: SpecMap<ConsoleName, Routing>,
  source: Source,
  links: Int,
) {
  require every _, console in consoles { not is_floor(console.source, spoken) }
  claim has_chain(spoken, consoles, source, links) == is_floor(source, spoken)
  decreases max(links, 0)

  if links > 0 {
    prove every nearer: Source {
      has_chain(spoken, consoles, nearer, links - 1) == is_floor(nearer, spoken)
    } by {
      loops_cover_nothing(spoken, consoles, nearer, links - 1)
    }
  }
}

spec fn is_floor(source: Source, spoken: Language?) -> Bool {
  source is :floor or source is :channel(language) and spoken == language
}
