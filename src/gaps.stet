// Finds what was unavailable in a meeting language.
import ./interpretation { Reception }
import ./timeline { Passage }

pub data Gap { start: Moment, end: Moment, reason: Reception } where start < end

pub fn Gap.length(self) -> Duration { @end - @start }

pub spec fn is_listed(gaps: [Gap], moment: Moment) -> Bool {
  any gap in gaps { gap.start <= moment < gap.end }
}

spec fn is_unavailable(passage: Passage, language: Int) -> Bool {
  passage.receptions.get(language) is some(:no_interpreter | :dead_channel(_) | :dead_console(_))
}

spec fn is_missed(passages: [Passage], language: Int, moment: Moment) -> Bool {
  any passage in passages {
    passage.start <= moment < passage.end and is_unavailable(passage, language)
  }
}

// The index gives only a dead source's name, so a language and a console that share one read alike.
fn is_same_reason(one: Reception, other: Reception) -> Bool {
  :dead_channel(name) | :dead_console(name) = one else return one == other
  other is :dead_channel(other_name) | :dead_console(other_name) and other_name == name
}

// `language` is a position among the meeting's languages. Neighboring passages that were missed
// for the same reason make one gap.
pub fn find(passages: [Passage], language: Int) -> List<Gap> {
  // Every moment that listeners missed is listed, and no other is.
  claim every moment: Moment {
    is_listed(result, moment) == is_missed(passages, language, moment)
  }

  // None is listed twice, so the gaps add up to the time that was missed.
  claim result.sum(gap => gap.end.micros() - gap.start.micros())
    == timeline.micros_in(passages.filter(passage => is_unavailable(passage, language)))

  var found = List<Gap>()
  for passage in passages {
    reason = passage.receptions[language]
    if reason.is_covered() { continue }
    if edit found.last() is some(last)
        and last.end == passage.start
        and is_same_reason(last.reason, reason) {
      last.end = passage.end
    } else {
      found.push(Gap { start: passage.start, end: passage.end, reason })
    }
  }

  found
}
