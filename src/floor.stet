// Decides who has the floor, from the microphones, the queue and the agenda.
part proofs/floor

import ./events { Action, Event, Microphone, Person, TurnKind }
import ./logged
import ./microphones { Microphones }

// How long the chair can hold the floor over the speaker's live microphone, by one switching on.
const longest_interruption = 30s

// A turn lasts from a speaker's recognition until the queue or the agenda moves on.
pub data Turn { speaker: Person, kind: TurnKind, called_at: Moment }

// `chair_over_speaker` is the chair, heard while the speaker's microphone is on too.
pub type Role = speaker | chair | chair_over_speaker
pub data Voice { person: Person, role: Role }

pub data Chair { person: Person, since: Moment }

pub type Floor {
  now: Moment,
  pub readonly microphones: Microphones,
  pub readonly chair: Chair? = none,
  pub readonly turn: Turn? = none,
  pub readonly item: Text? = none,

  // The latest such moment in this turn. If the chair's microphone was on by then, it has merely
  // been left on.
  speaker_took_floor_at: Moment? = none,
  adjourned_at: Moment? = none,  // When the break began, if one is under way.
}
  claim every microphone: Microphone {
    if @microphones.on_since(microphone) is some(since) { since <= @now }
  }
  claim every person: Person {
    if @microphones.switched_on_at(person) is some(since) { since <= @now }
  }
  claim if @chair is some(chair) { chair.since <= @now }
  claim if @speaker_took_floor_at is some(taken_at) { taken_at <= @now and @turn is not none }
  claim if @turn is some(turn) { turn.called_at <= @now }
  claim if @adjourned_at is some(adjourned_at) { adjourned_at <= @now and @turn is none }
  claim every microphone: Microphone {
    if @turn is some(turn)
        and @microphones.user(microphone, @turn) == turn.speaker
        and @microphones.on_since(microphone) is some(since) {
      @speaker_took_floor_at is some(taken_at) and taken_at >= since and taken_at >= turn.called_at
    }
  }

// Whether this is the floor as the rows of `log` leave it.
pub spec fn Floor.follows(self, log: [Event]) -> Bool {
  @microphones.follows(log)
    and @chair == logged.chair(log)
    and @item == logged.item(log)
    and @turn == logged.turn(log)
    and @speaker_took_floor_at == logged.speaker_took_floor_at(log)
    and @adjourned_at == logged.adjourned_at(log)
}

pub fn Floor.new(now: Moment) -> Floor {
  claim result.follows([])

  Floor { now, microphones: Microphones.new() }
}

pub fn Floor.owner(self, microphone: Microphone) -> Person? {
  @microphones.owner(microphone, @turn)
}

// The person whom a microphone counts for, if it's on and is anyone's.
pub fn Floor.user(self, microphone: Microphone) -> Person? { @microphones.user(microphone, @turn) }

pub fn Floor.is_on(self, person: Str) -> Bool {
  claim if not @is_recognized(person) { result == @microphones.is_own_on(person) }

  @microphones.is_on(person, @turn)
}

pub fn Floor.is_recognized(self, person: Str) -> Bool {
  @turn is some(turn) and turn.speaker == person
}

fn Floor.is_turn_of(self, person: Str, kind: TurnKind) -> Bool {
  @turn is some(turn) and turn.speaker == person and turn.kind == kind
}

pub fn Floor.is_chair(self, person: Str) -> Bool {
  @chair is some(chair) and chair.person == person
}

fn Floor.is_speaker_on(self) -> Bool { @turn is some(turn) and @is_on(turn.speaker) }

fn Floor.is_in_use_by(self, chair: Chair) -> Bool {
  if @is_recognized(chair.person) or not @is_on(chair.person) { return false }
  if @adjourned_at is some(adjourned_at) {
    return @microphones.is_own_on_after(chair.person, adjourned_at)
  }

  taken_at = @speaker_took_floor_at else return true
  since = @microphones.switched_on_at(chair.person) else return false
  since > taken_at and since >= chair.since
}

// When the chair switched on, if the latest event left them over the speaker's live microphone.
fn Floor.cut_in_at(self) -> Moment? {
  claim every log: List<Event> {
    if @follows(log) { result == logged.cut_in_at(log) }
  }

  chair = try @chair
  if not @is_in_use_by(chair) or not @is_speaker_on() { return none }
  @microphones.switched_on_at(chair.person)
}

// When the chair's time runs out, if that's between two events. Nothing else changes without one.
pub fn Floor.handback_between(self, start: Moment, end: Moment) -> Moment? {
  handback = (try @cut_in_at()) + longest_interruption
  if start < handback < end { handback } else { none }
}

// Returns who has the floor at this moment, if anyone does. Every event up to and including the
// moment should have been applied, and no later one.
pub fn Floor.voice(self, moment: Moment) -> Voice? {
  claim every log: List<Event> {
    if @follows(log) { result == logged.voice(log, moment) }
  }

  // Only the recognized speaker and the chair are ever heard, and only through a live microphone.
  claim if result is some(voice) {
    @is_on(voice.person)
      and if voice.role is :speaker {
        @is_recognized(voice.person)
      } else {
        @is_chair(voice.person)
      }
  }

  // Only a microphone that was switched on after the speaker had begun can be heard in their place,
  // and only for 30 seconds.
  claim every microphone: Microphone {
    if @turn is some(turn)
        and @user(microphone) == turn.speaker
        and @microphones.on_since(microphone) is some(began) {
      result is some(voice)
        and (voice.person == turn.speaker and voice.role is :speaker
          or @microphones.switched_on_at(voice.person) is some(since)
            and since > began
            and since > turn.called_at
            and moment - since < 30s)
    }
  }

  is_speaker_on = @is_speaker_on()
  is_out_of_time = @cut_in_at() is some(since) and moment - since >= longest_interruption
  if @chair is some(chair) and @is_in_use_by(chair) and not is_out_of_time {
    return Voice {
      person: chair.person,
      role: if is_speaker_on { :chair_over_speaker } else { :chair },
    }
  }

  if not is_speaker_on { return none }
  Voice { person: (try @turn).speaker, role: :speaker }
}

pub fn Floor.apply(edit self, event: Event) {
  require event.at >= @now
  claim every log: List<Event> {
    if log.last() == event and (old self).follows(log[..log.size - 1]) { @follows(log) }
  }

  // A microphone left on never takes the floor from the recognized speaker.
  claim every person: Person {
    if is_speaking(old self, person, event.at) and not may_stop(old self, event, person) {
      is_speaking(self, person, event.at)
    }
  }

  // Nor does it keep the floor from a speaker who switches on, or is recognized while on.
  claim if event.action.microphone() is some(microphone)
      and @user(microphone) is some(person)
      and @is_recognized(person)
      and (old self).user(microphone) != person {
    is_speaking(self, person, event.at)
  }

  claim if event.action is :recognize(person, _) and @is_on(person) {
    is_speaking(self, person, event.at)
  }

  // The chair gets the floor by switching on, unless that ties with the speaker or an adjournment.
  claim if event.action is :mic_on(microphone)
      and @user(microphone) is some(person)
      and old @speaker_took_floor_at != event.at
      and old @adjourned_at != event.at
      and not (old self).is_on(person) {
    if @is_chair(person) and not @is_recognized(person) { is_chairing(self, person, event.at) }
  }

  // None of the chair's words go to the speaker just because something else happened in the hall.
  claim every person: Person {
    if is_chairing(old self, person, event.at) and not may_stop_chair(old self, event, person) {
      is_chairing(self, person, event.at)
    }
  }

  // The speaker has the floor again as soon as the chair switches off.
  claim if event.action is :mic_off(microphone) { @user(microphone) is none }
  claim if @chair is some(chair) and not @is_on(chair.person) and @turn is some(turn) {
    if @is_on(turn.speaker) { is_speaking(self, turn.speaker, event.at) }
  }

  // No microphone ends a turn, and nor does recognizing its speaker again after an interruption.
  claim if event.action.microphone() is not none or event.action is :chair(_) { @turn == old @turn }
  claim if event.action is :recognize(person, kind) and old @turn is some(turn) {
    if turn.speaker == person and turn.kind == kind { @turn == turn }
  }

  // The events of the very instant at which the chair's time runs out come before the handback.
  cut_in_at = @cut_in_at()
  @now = event.at
  if cut_in_at is some(since) and @now - since > longest_interruption {
    @speaker_took_floor_at = since + longest_interruption
  }

  match event.action {
    :seat(name, _) | :lectern(name) => @change(:named(name), event)
    :mic_on(microphone) | :mic_off(microphone) => @change(microphone, event)
    :chair(person) => if not @is_chair(person) { @chair = Chair { person, since: @now } }
    :agenda(item) => @take_up(item)
    :adjourn => {
      @end_turn()
      @adjourned_at = @now
    }
    :recognize(person, kind) => @recognize(person, kind)
    :end(person) => if @is_recognized(person) { @end_turn() }
    :request(_) | :withdraw(_) | :speaks(_, _) | :console_on(_, _) | :console_off(_) => {}
  }
}

// Applies a row about this microphone. The speaker takes the floor with any that comes on for them.
fn Floor.change(edit self, microphone: Microphone, event: Event) {
  proved require event.at == @now and event.action.microphone() == microphone
  claim identical(self, Floor {
    ..old self,
    microphones: @microphones,
    speaker_took_floor_at: @speaker_took_floor_at,
  })

  // The row does what the log says, and nobody gains or loses the floor as a side effect.
  claim @follows_change(old self, microphone, event)
  claim @gives_floor_only_by(old self, microphone, event)
  claim @silences_only_by(old self, microphone, event)
  claim @microphones.counts_only_first_switch(old @microphones, event)

  user_before = @user(microphone)
  @microphones.apply(event)
  turn = @turn else return
  @microphones.give_up_lecterns(turn)
  if @microphones.user(microphone, turn) == turn.speaker and user_before != turn.speaker {
    @speaker_took_floor_at = @now
  }
}

fn Floor.recognize(edit self, person: Str, kind: TurnKind) {
  // The row does what the log says, and leaves everyone's own microphones alone.
  claim @follows_recognition(old self, person, kind)
  claim @changes_only_turn_and_break(old self)
  claim @begins_or_continues_turn(old self, person, kind)

  if not @is_turn_of(person, kind) {
    turn = Turn { speaker: person, kind, called_at: @now }
    @microphones.begin_turn(turn)
    @turn = turn
    @speaker_took_floor_at = none
    @adjourned_at = none
  }

  if @microphones.is_on(person, @turn) { @speaker_took_floor_at = @now }
}

fn Floor.take_up(edit self, item: Str) {
  // Naming the current item again ends a break, but not a turn.
  if @item != item { @end_turn() }
  @adjourned_at = none
  @item = item
}

fn Floor.end_turn(edit self) {
  @turn = none
  @speaker_took_floor_at = none
  @microphones.end_turn()
}

// The rest of this file defines the terms in the claims of `Floor.apply`.

spec fn is_speaking(floor: Floor, person: Person, moment: Moment) -> Bool {
  floor.voice(moment) is some(voice) and voice.role is :speaker and voice.person == person
}

spec fn is_chairing(floor: Floor, person: Person, moment: Moment) -> Bool {
  floor.voice(moment) is some(voice) and voice.role is not :speaker and voice.person == person
}

// Whether an event is a deliberate act that can take the floor from this speaker.
spec fn may_stop(floor: Floor, event: Event, speaker: Person) -> Bool {
  floor.microphones.may_silence(event, speaker, floor.turn) or match event.action {
    :mic_on(microphone) =>
      floor.owner(microphone) is some(person) and floor.is_chair(person) and not floor.is_on(person)
    :end(person) => person == speaker
    :chair(person) => floor.microphones.switched_on_at(person) == event.at
    :recognize(person, _) => person != speaker
    :agenda(item) => floor.item != item
    :adjourn => true
    else => false
  }
}

// Whether an event can end what the chair is saying. In a break, that's also by leaving them with
// only a microphone that stayed on from before.
spec fn may_stop_chair(floor: Floor, event: Event, chair: Person) -> Bool {
  floor.microphones.may_silence(event, chair, floor.turn)
    or floor.turn is some(turn) and floor.microphones.may_give(event, turn.speaker, turn)
    or match event.action {
      :seat(_, _) | :lectern(_) | :mic_off(_) => floor.adjourned_at is not none
      :chair(person) => person != chair
      :recognize(person, kind) => floor.is_on(person)
        or not floor.is_turn_of(person, kind) and floor.microphones.has_live_lectern()
      :adjourn => true
      else => false
    }
}
