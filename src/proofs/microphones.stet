// The lemmas that tie the microphones to what the log says.
part of microphones

// A row that isn't about a microphone changes no switch and no seat.
proof fn other_rows_change_nothing(hall: Microphones, log: [Event]) {
  require log.last() is some(row) and row.action.microphone() is none
  require hall.follows_rows(log[..log.size - 1])

  about hall.follows_rows(log)
  claim hall.follows_rows(log)
}

// Each microphone counts for the person whom the log gives it to, and for nobody else.
pub proof fn users_are_as_logged(hall: Microphones, log: [Event]) {
  require hall.follows(log)
  claim every microphone: Microphone, person: Person {
    (hall.user(microphone, logged.turn(log)) == person)
      == logged.counts_for(log, microphone, person)
  }

  claim every person: Person {
    hall.is_on(person, logged.turn(log)) == logged.is_on(log, person)
  }
}
