// What the proof that an unheard chair is always seen rests on.
part of observations

// Whether these are the stretches in which the chair is on without the floor, as far as `now`.
spec fn tracks_unheard(found: Stretches, log: [Event], now: Moment) -> Bool {
  (every stretch in found.ended {
    stretch.end <= now and is_unheard(log, stretch.name, stretch.start, stretch.end)
  })
    and (every person, start in found.open { start <= now and is_unheard(log, person, start, now) })
    and every person: Person, start: Moment, end: Moment {
      if start < end <= now and is_unheard(log, person, start, end) {
        found.open.get(person) is some(since) and since <= start
          or end < now and any stretch in found.ended { stretch.covers(person, start, end) }
      }
    }
}

// Whether `chair` is the only one who's unheard, if anyone is, all through a stretch.
spec fn is_steady(log: [Event], chair: Person?, start: Moment, end: Moment) -> Bool {
  start < end and every person: Person, moment: Moment {
    if start <= moment < end {
      logged.is_chair_unheard(log, moment, person) == (chair == person)
    }
  }
}

// Between one row and the next, only a handback changes who's unheard.
proof fn unheard_chair_is_as_logged(floor: Floor, log: [Event], at: Int) {
  require events.is_chronological(log) and 0 <= at < log.size - 1 and log[at].at < log[at + 1].at
  require floor.follows(log[..at + 1])
  claim if floor.handback_between(log[at].at, log[at + 1].at) is some(handback) {
    is_steady(log, unheard_chair(floor, log[at].at), log[at].at, handback)
      and is_steady(log, unheard_chair(floor, handback), handback, log[at + 1].at)
  } else {
    is_steady(log, unheard_chair(floor, log[at].at), log[at].at, log[at + 1].at)
  }

  microphones.users_are_as_logged(floor.microphones, log[..at + 1])
  prove every person: Person, moment: Moment {
    if log[at].at <= moment < log[at + 1].at {
      logged.is_chair_unheard(log, moment, person) == (unheard_chair(floor, moment) == person)
    }
  } by {
    timeline.rows_until(log, at, moment)
  }
}
