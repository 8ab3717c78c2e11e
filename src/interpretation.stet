// Follows interpretation from the floor to each language's channel.
import ./events { Language, Routing, Source }

// How a language's listeners get what's said, or why they don't.
pub type Reception = original | direct | relay(Language) | no_interpreter | broken_relay(Language)

pub fn Reception.is_covered(self) -> Bool {
  match self {
    :original | :direct | :relay(_) => true
    :no_interpreter | :broken_relay(_) => false
  }
}

// Whether a chain of at most `links` live consoles leads from the floor to this language.
spec fn has_chain(spoken: Language?, consoles: [Routing], language: Language, links: Int) -> Bool {
  decreases max(links, 0)

  if spoken == language { return true }
  if links <= 0 { return false }
  any console in consoles {
    console.output == language and match console.source {
      :floor => true
      :relay(source) => has_chain(spoken, consoles, source, links - 1)
    }
  }
}

// Unlike a plain Int, this has no limit.
spec data Length { links: Int }

pub spec fn is_reachable(spoken: Language?, consoles: [Routing], language: Language) -> Bool {
  any length: Length { has_chain(spoken, consoles, language, length.links) }
}

// Whether every console that has something to listen to is counted.
spec fn is_complete(
  spoken: Language?,
  consoles: [Routing],
  covered: Map<Language, Reception>,
) -> Bool {
  (if spoken is some(language) { covered.has(language) }) and every console in consoles {
    match console.source {
      :floor => covered.has(console.output)
      :relay(source) => not covered.has(source) or covered.has(console.output)
    }
  }
}

proof fn no_chain_is_missed(
  spoken: Language?,
  consoles: [Routing],
  covered: Map<Language, Reception>,
  language: Language,
  links: Int,
) {
  require is_complete(spoken, consoles, covered)
  claim if has_chain(spoken, consoles, language, links) { covered.has(language) }
  decreases max(links, 0)

  if links > 0 {
    prove every console in consoles {
      if console.source is :relay(source) and has_chain(spoken, consoles, source, links - 1) {
        covered.has(source)
      }
    } by {
      if console.source is :relay(source) {
        no_chain_is_missed(spoken, consoles, covered, source, links - 1)
      }
    }
  }
}

// The channel of the language that's spoken carries the floor itself.
fn hears_floor(source: Source, spoken: Language?) -> Bool {
  match source {
    :floor => true
    :relay(language) => spoken == language
  }
}

spec fn is_sound(
  spoken: Language?,
  consoles: [Routing],
  covered: Map<Language, Reception>,
) -> Bool {
  every language, reception in covered {
    reception.is_covered() and is_reachable(spoken, consoles, language)
  }
}

proof fn chain_reaches(spoken: Language?, consoles: [Routing], language: Language, length: Length) {
  require has_chain(spoken, consoles, language, length.links)
  claim is_reachable(spoken, consoles, language)
}

proof fn chain_extends(spoken: Language?, consoles: [Routing], source: Language, output: Language) {
  require is_reachable(spoken, consoles, source)
  require consoles.has(Routing { source: :relay(source), output })
  claim is_reachable(spoken, consoles, output)

  prove every length: Length {
    if has_chain(spoken, consoles, source, length.links) { is_reachable(spoken, consoles, output) }
  } by {
    chain_reaches(spoken, consoles, output, Length { links: max(length.links, 0) + 1 })
  }
}

// Spreads outward from the floor, so consoles that only feed each other are never reached.
fn covered_languages(spoken: Language?, consoles: [Routing]) -> Map<Language, Reception> {
  claim is_sound(spoken, consoles, result)
  claim is_complete(spoken, consoles, result)

  var covered = Map<Language, Reception>()
  if spoken is some(language) {
    proof chain_reaches(spoken, consoles, language, Length { links: 0 })
    covered[language] = :original
  }

  for index, console in consoles {
    invariant is_sound(spoken, consoles, covered)
    invariant if spoken is some(language) { covered.has(language) }
    invariant every done in consoles[..index] {
      if done.source is :floor { covered.has(done.output) }
    }

    if hears_floor(console.source, spoken) and not covered.has(console.output) {
      proof chain_reaches(spoken, consoles, console.output, Length { links: 1 })
      covered[console.output] = :direct
    }
  }

  spec heard_directly = covered
  loop {
    invariant is_sound(spoken, consoles, covered)
    invariant every language, _ in heard_directly { covered.has(language) }

    (source, output) = next_relay(consoles, covered) else return covered
    proof chain_extends(spoken, consoles, source, output)
    covered[output] = :relay(source)
  }
}

// Finds a console that takes a covered language into one that isn't covered yet.
fn next_relay(consoles: [Routing], covered: Map<Language, Reception>) -> (Language, Language)? {
  claim if result is some((source, output)) {
    covered.has(source) and consoles.has(Routing { source: :relay(source), output })
  } else {
    every console in consoles {
      if console.source is :relay(source) and covered.has(source) { covered.has(console.output) }
    }
  }

  for console in consoles {
    :relay(source) = console.source else continue
    if covered.has(source) and not covered.has(console.output) { return (source, console.output) }
  }

  none
}

fn why_missing(consoles: [Routing], language: Language) -> Reception {
  claim not result.is_covered()

  for console in consoles {
    if console.output == language and console.source is :relay(source) {
      return :broken_relay(source)
    }
  }

  :no_interpreter
}

// Returns the reception in each of the meeting's languages. `spoken` is the floor's language, if
// that's known, and `consoles` are those that are live.
pub fn receptions(
  spoken: Language?,
  consoles: [Routing],
  languages: [Language],
) -> List<Reception> {
  claim result.size == languages.size

  // A language counts as covered exactly when an unbroken chain leads to it from the floor.
  claim every index, language in languages {
    result[index].is_covered() == is_reachable(spoken, consoles, language)
  }

  covered = covered_languages(spoken, consoles)
  prove every language: Language, links: Int {
    if has_chain(spoken, consoles, language, links) { covered.has(language) }
  } by {
    no_chain_is_missed(spoken, consoles, covered, language, links)
  }

  languages.map(language => covered.get(language) else why_missing(consoles, language))
}

proof fn chain_ignores_order(
  spoken: Language?,
  one: [Routing],
  other: [Routing],
  language: Language,
  links: Int,
) {
  require every console in one { other.has(console) }
  claim if has_chain(spoken, one, language, links) { has_chain(spoken, other, language, links) }
  decreases max(links, 0)

  if links > 0 {
    prove every source: Language {
      if has_chain(spoken, one, source, links - 1) { has_chain(spoken, other, source, links - 1) }
    } by {
      chain_ignores_order(spoken, one, other, source, links - 1)
    }
  }
}

pub proof fn reach_ignores_order(
  spoken: Language?,
  one: [Routing],
  other: [Routing],
  language: Language,
) {
  require every console in one { other.has(console) }
  require every console in other { one.has(console) }
  claim is_reachable(spoken, one, language) == is_reachable(spoken, other, language)

  prove every length: Length {
    has_chain(spoken, one, language, length.links)
      == has_chain(spoken, other, language, length.links)
  } by {
    chain_ignores_order(spoken, one, other, language, length.links)

    // And the other way round.
    chain_ignores_order(spoken, other, one, language, length.links)
  }
}

// If no interpreter listens to the floor, nobody is told that they had interpretation, however the
// consoles feed each other.
pub proof fn loops_cover_nothing(
  spoken: Language?,
  consoles: [Routing],
  language: Language,
  links: Int,
) {
  require every console in consoles { console.source is :relay(source) and spoken != source }
  claim has_chain(spoken, consoles, language, links) == (spoken == language)
  decreases max(links, 0)

  if links > 0 {
    prove every source: Language {
      has_chain(spoken, consoles, source, links - 1) == (spoken == source)
    } by {
      loops_cover_nothing(spoken, consoles, source, links - 1)
    }
  }
}
