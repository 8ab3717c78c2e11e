// The lemmas that tie the microphones to what the log says.
part of microphones

// A row that isn't about a microphone changes no switch and no seat.
proof fn other_rows_change_nothing(state: Microphones, log: [Event]) {
  require log.last() is some(row) and row.action.microphone() is none
  require state.follows_rows(log[..log.size - 1])

  about state.follows_rows(log)
  claim state.follows_rows(log)
}

// Each microphone counts for the person whom the log gives it to, and for nobody else.
pub proof fn users_are_as_logged(state: Microphones, log: [Event]) {
  require state.follows(log)
  claim every microphone: Microphone, person: Person {
    (state.user(microphone, logged.turn(log)) == person)
      == logged.counts_for(log, microphone, person)
  }

  claim every person: Person {
    state.is_on(person, logged.turn(log)) == logged.is_on(log, person)
  }
}
