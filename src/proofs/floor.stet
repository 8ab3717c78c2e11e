// What `Floor.apply` needs to know of its helpers, and a lemma about the time between events. In
// each term, `before` is the floor as it was before the row.
part of floor

// Whether a row about a microphone leaves the switches, and the moment at which the speaker took
// the floor, as the log gives them.
spec fn Floor.follows_change(self, before: Floor, microphone: Microphone, event: Event) -> Bool {
  every log: List<Event> {
    if log.last() == event
        and before.microphones.follows(log[..log.size - 1])
        and @turn == logged.turn(log[..log.size - 1]) {
      @microphones.follows(log)
        and @speaker_took_floor_at
          == if logged.comes_on_for_speaker(log, microphone) {
            @now
          } else {
            before.speaker_took_floor_at
          }
    }
  }
}

spec fn Floor.has_come_on_for_speaker(self, before: Floor, microphone: Microphone) -> Bool {
  @turn is some(turn)
    and @user(microphone) == turn.speaker
    and before.user(microphone) != turn.speaker
}

// Whether the speaker takes the floor exactly when the row's own microphone comes on for them, and
// no other one does come on.
spec fn Floor.gives_floor_only_by(
  self,
  before: Floor,
  microphone: Microphone,
  event: Event,
) -> Bool {
  takes_floor = @has_come_on_for_speaker(before, microphone)
  may_give = @turn is some(turn) and before.microphones.may_give(event, turn.speaker, turn)
  @speaker_took_floor_at == (if takes_floor { @now } else { before.speaker_took_floor_at })
    and (if @is_speaker_on() { before.is_speaker_on() or may_give })
    and every other: Microphone {
      if @has_come_on_for_speaker(before, other) { other == microphone and may_give }
    }
}

// Whether a microphone that's switched off counts for nobody, and everyone whom the row can't
// silence is still on.
spec fn Floor.silences_only_by(self, before: Floor, microphone: Microphone, event: Event) -> Bool {
  (if event.action is :mic_off(_) { @user(microphone) is none }) and every person: Person {
    if before.is_on(person) and not before.microphones.may_silence(event, person, @turn) {
      @is_on(person)
    }
  }
}

// Whether a recognition leaves the microphones, and whether the speaker is on, as the log gives
// them.
spec fn Floor.follows_recognition(self, before: Floor, person: Person, kind: TurnKind) -> Bool {
  (every log: List<Event> {
    if log.last() == Event { at: @now, action: :recognize(person, kind) }
        and before.microphones.follows(log[..log.size - 1])
        and before.turn == logged.turn(log[..log.size - 1]) {
      @microphones.follows(log)
    }
  })
    and every log: List<Event> {
      if @microphones.follows(log) and @turn == logged.turn(log) {
        @is_on(person) == logged.is_on(log, person)
      }
    }
}

// Whether any break is over, while the chair, the item and everyone's own microphones are as
// before.
spec fn Floor.changes_only_turn_and_break(self, before: Floor) -> Bool {
  (@now, @chair, @item) == (before.now, before.chair, before.item)
    and @adjourned_at is none
    and every other: Person {
      @microphones.is_own_on(other) == before.microphones.is_own_on(other)
        and @microphones.switched_on_at(other) == before.microphones.switched_on_at(other)
    }
}

// Whether the same speaker's turn of the same kind goes on, and any other recognition begins a turn
// with every live lectern. Either way, the speaker takes the floor if they're on.
spec fn Floor.begins_or_continues_turn(
  self,
  before: Floor,
  person: Person,
  kind: TurnKind,
) -> Bool {
  if before.is_turn_of(person, kind) {
    @turn == before.turn
      and @is_on(person) == before.is_on(person)
      and @speaker_took_floor_at == if @is_on(person) { @now } else { before.speaker_took_floor_at }
  } else {
    @turn == Turn { speaker: person, kind, called_at: @now }
      and @is_on(person) == (before.is_on(person) or before.microphones.has_live_lectern())
      and @speaker_took_floor_at == if @is_on(person) { @now } else { none }
  }
}

// The passing of time takes the floor from nobody but a chair who has had 30 seconds over the
// speaker's live microphone.
pub proof fn time_stops_only_the_chair(
  floor: Floor,
  person: Person,
  earlier: Moment,
  later: Moment,
) {
  require earlier <= later
  claim if is_speaking(floor, person, earlier) { is_speaking(floor, person, later) }
  claim if is_chairing(floor, person, earlier) and not is_chairing(floor, person, later) {
    floor.microphones.switched_on_at(person) is some(since)
      and later - since >= 30s
      and floor.turn is some(turn)
      and is_speaking(floor, turn.speaker, later)
  }
}
