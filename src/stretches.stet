// Tracks the unbroken stretches of time in which something is true of a person or a microphone.

pub data Stretch { name: Text, start: Moment, end: Moment }

pub fn Stretch.length(self) -> Duration { @end - @start }

pub spec fn Stretch.covers(self, name: Text, start: Moment, end: Moment) -> Bool {
  @name == name and @start <= start and end <= @end
}

pub type Stretches {
  pub readonly ended: List<Stretch> = [],
  pub readonly open: Map<Text, Moment> = Map(),  // When each one that's still going on began.
}

pub fn Stretches.new() -> Stretches { Stretches {} }

// Notes whether it's true of this name from now on. A stretch that took no time isn't kept.
pub fn Stretches.note(edit self, name: Str, is_true: Bool, now: Moment) {
  if is_true {
    _ = @open.get_or_insert(name, now)
  } else if @open.swap_remove(name) is some(start) and start < now {
    @ended.push(Stretch { name, start, end: now })
  }
}

// Notes that from now on it's true of this name, if there is one, and of no other. `now` should be
// later than in any earlier call.
pub fn Stretches.note_only(edit self, only: Text?, now: Moment) {
  claim every name: Text {
    @open.get(name) == if only == name { (old @open).get(name) else now } else { none }
  }

  claim every stretch: Stretch {
    @ended.has(stretch)
      == ((old @ended).has(stretch) or (old self).can_end(stretch, now) and only != stretch.name)
  }

  claim every name, start in old @open {
    only == name or @ended.has(Stretch { name, start, end: now })
  }

  for name, start in @open {
    invariant every stretch: Stretch {
      @ended.has(stretch)
        == ((old @ended).has(stretch)
          or (old self).can_end(stretch, now)
            and only != stretch.name
            and not _rest.has(stretch.name))
    }

    if only != name { @ended.push(Stretch { name, start, end: now }) }
  }

  @open.retain((name, _) => only == name)
  if only is some(name) { @note(name, true, now) }
}

pub fn Stretches.end_all(edit self, now: Moment) { @note_only(none, now) }

// Whether this is one of the open stretches, as it would be if it ended now.
pub spec fn Stretches.can_end(self, stretch: Stretch, now: Moment) -> Bool {
  @open.get(stretch.name) == stretch.start and stretch.end == now
}
