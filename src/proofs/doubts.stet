// What the proof that an unheard chair is always listed rests on.
part of doubts

spec fn Doubt.holds(self, person: Person, moment: Moment) -> Bool {
  @subject == person and @start <= moment and @end is some(end) and moment < end
}

// Whether these stretches are in order and over by `limit`, and no two of one person's touch.
spec fn are_unbroken_stretches(found: [Doubt], limit: Moment) -> Bool {
  (every doubt in found {
    doubt.concern is :chair_unheard and doubt.end is some(end) and doubt.start < end <= limit
  })
    and every later in 0..found.size {
      every earlier in 0..later {
        found[earlier].end is some(end)
          and end <= found[later].start
          and (end < found[later].start or found[earlier].subject != found[later].subject)
      }
    }
}

proof fn one_row_has_the_whole_stretch(
  found: [Doubt],
  limit: Moment,
  person: Person,
  start: Moment,
  end: Moment,
) {
  require are_unbroken_stretches(found, limit) and start < end
  require every moment: Moment {
    if start <= moment < end {
      any doubt in found { doubt.holds(person, moment) }
    }
  }

  claim any doubt in found { doubt.lists_unheard(person, start, end) }
}
