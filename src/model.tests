// Compares the index with a slow model, which looks at the hall once a second.
import ./doubts
import ./events { Action, Event, Routing, Source, TurnKind }
import ./gaps
import ./helpers { event, second }
import ./index { Entry, Kind }

// The world is small, so that steps often meet.
pub type Member = anne | nils | tom
pub type Tongue = sme | nob | sma
pub type Booth = left | middle | right
pub type Mic = one | two | three

pub type Feed = floor | channel(Tongue) | booth(Booth)

pub type Step =
  | toggle(Member)
  | switch_on(Member)
  | switch_off(Member)
  | chair(Member)
  | recognize(Member, TurnKind)
  | end(Member)
  | agenda(is_budget: Bool)
  | adjourn
  | speaks(Member, Tongue)
  | console_on(Booth, Feed, output: Tongue)
  | console_off(Booth)
  | seat(Mic, Member)
  | lectern(Mic)
  | toggle_mic(Mic)
  | mic_on(Mic)
  | mic_off(Mic)

pub data Hall {
  personal_on: List<Member> = [],
  mics_on: List<Mic> = [],
  seats: Map<Mic, Member> = Map(),
  lecterns: List<Mic> = [],
  left_on: List<Mic> = [],  // On before the instant at which the turn began, and ever since.
  given_up: List<Mic> = [],
  live: List<Member> = [],  // Those with any microphone on.
  chair: Member? = none,
  speaker: (Member, TurnKind)? = none,
  turn: Int = 0,
  is_budget: Bool? = none,
  is_in_break: Bool = false,
  stayed_personal: List<Member> = [],  // On at the latest adjournment, and ever since.
  stayed_mics: List<Mic> = [],
  has_speaker_begun: Bool = false,
  has_chair_cut_in: Bool = false,
  seconds_cut_in: Int = 0,
  tongues: Map<Member, Tongue> = Map(),
  booths: Map<Booth, (Feed, Tongue)> = Map(),
  known: List<Member> = [],  // Those who have had the chair, a seat, a turn or a switch.

  // What happened in the latest instant.
  just_switched_on: List<Member> = [],
  just_on_mics: List<Mic> = [],
  just_went_off: List<Member> = [],
  just_called: List<(Member, TurnKind)> = [],
  speaker_just_took_floor: Bool = false,
  just_off_again: List<Text> = [],  // What was switched off, though it wasn't on.
  just_named: List<Member> = [],    // Once for each `end` or `speaks`.
  still_stray: List<Member> = [],   // Those who were stray all through it.
}

fn Hall.action(self, step: Step) -> Action {
  match step {
    :toggle(who) => if @personal_on.has(who) {
      :mic_off(:personal(who.name))
    } else {
      :mic_on(:personal(who.name))
    }
    :switch_on(who) => :mic_on(:personal(who.name))
    :switch_off(who) => :mic_off(:personal(who.name))
    :chair(who) => :chair(who.name)
    :recognize(who, kind) => :recognize(who.name, kind)
    :end(who) => :end(who.name)
    :agenda(is_budget) => :agenda("{is_budget}")
    :adjourn => :adjourn
    :speaks(who, tongue) => :speaks(who.name, tongue.name)
    :console_on(booth, feed, output) => {
      source: Source = match feed {
        :floor => :floor
        :channel(tongue) => :channel(tongue.name)
        :booth(other) => :console(other.name)
      }

      :console_on(booth.name, Routing { source, output: output.name })
    }
    :console_off(booth) => :console_off(booth.name)
    :seat(mic, who) => :seat(mic.name, who.name)
    :lectern(mic) => :lectern(mic.name)
    :toggle_mic(mic) => @action(if @mics_on.has(mic) { :mic_off(mic) } else { :mic_on(mic) })
    :mic_on(mic) => :mic_on(:named(mic.name))
    :mic_off(mic) => :mic_off(:named(mic.name))
  }
}

fn Hall.is_speaker(self, who: Member) -> Bool { @speaker is some((member, _)) and member == who }

pub fn Hall.is_stray(self, who: Member) -> Bool {
  @live.has(who) and not @is_speaker(who) and @chair != who
}

fn Hall.give_speaker_floor(edit self) {
  @has_speaker_begun = true
  @speaker_just_took_floor = true
  @has_chair_cut_in = false
}

fn Hall.next_turn(edit self, speaker: (Member, TurnKind)?) {
  @speaker = speaker
  @turn += 1
  @left_on = @mics_on.filter(mic => not @just_on_mics.has(mic))
  @given_up.clear()
  @has_speaker_begun = false
  @is_in_break = false
}

pub fn Hall.owner(self, mic: Mic) -> Member? {
  if @given_up.has(mic) { return none }
  if @lecterns.has(mic) { (try @speaker).0 } else { @seats.get(mic) }
}

// The hall's microphones that are on, and are this member's.
fn Hall.mics_of(self, who: Member) -> List<Mic> { @mics_on.filter(mic => @owner(mic) == who) }

// Works out who is on, after a step that may have changed it.
fn Hall.settle(edit self, before: Hall, is_switch: Bool) {
  @just_on_mics.append(@mics_on.filter(mic => not before.mics_on.has(mic)))
  @left_on = @left_on.filter(mic => @mics_on.has(mic))
  @stayed_personal = @stayed_personal.filter(who => @personal_on.has(who))
  @stayed_mics = @stayed_mics.filter(mic => @mics_on.has(mic))
  has_own_on = @speaker is some((who, _))
    and (@personal_on.has(who) or @mics_on.any(mic => @seats.get(mic) == who))
  @given_up = @lecterns.filter(mic => @left_on.has(mic) and (has_own_on or @given_up.has(mic)))
  @live = Member.all.filter(who => @personal_on.has(who) or not @mics_of(who).is_empty())
  for who in Member.all {
    if before.live.has(who) and not @live.has(who) { @just_went_off.push(who) }
    if @live.has(who) and not before.live.has(who) {
      if is_switch { @just_switched_on.push(who) }
      if @chair == who { @has_chair_cut_in = false }
    }

    has_another = @personal_on.has(who) and not before.personal_on.has(who)
      or @mics_of(who).any(mic => not before.mics_of(who).has(mic))
    if has_another and @is_speaker(who) { @give_speaker_floor() }
  }
}

fn Step.is_plan(self) -> Bool { self is :seat(_, _) | :lectern(_) }

fn Step.is_switch(self) -> Bool {
  self is :toggle(_) | :switch_on(_) | :switch_off(_) | :toggle_mic(_) | :mic_on(_) | :mic_off(_)
}

fn Hall.step(edit self, step: Step) {
  before = copy self
  match step {
    :chair(who) | :seat(_, who) | :recognize(who, _) => _ = @known.push_unique(who)
    :toggle(who) | :switch_on(who) | :switch_off(who) => _ = @known.push_unique(who)
    :end(who) | :speaks(who, _) => @just_named.push(who)
    else => {}
  }

  match step {
    :seat(mic, who) => {
      @seats.retain((_, other) => other != who)
      @seats[mic] = who
      @lecterns.retain(other => other != mic)
    }
    :lectern(mic) => {
      _ = @seats.swap_remove(mic)
      _ = @lecterns.push_unique(mic)
    }
    :toggle(who) | :switch_off(who) if @personal_on.has(who) =>
      @personal_on.retain(other => other != who)
    :switch_off(who) => @just_off_again.push(who.name)
    :toggle(who) | :switch_on(who) => _ = @personal_on.push_unique(who)
    :toggle_mic(mic) | :mic_off(mic) if @mics_on.has(mic) => @mics_on.retain(other => other != mic)
    :mic_off(mic) => @just_off_again.push("mic {mic.name}")
    :toggle_mic(mic) | :mic_on(mic) => _ = @mics_on.push_unique(mic)
    :chair(who) => if @chair != who {
      @chair = who
      @has_chair_cut_in = false
    }
    :recognize(who, kind) => {
      if @speaker != (who, kind) {
        @next_turn((who, kind))
        _ = @just_called.push_unique((who, kind))
      }

      if @personal_on.has(who) or not @mics_of(who).is_empty() { @give_speaker_floor() }
    }
    :end(who) => if @is_speaker(who) { @next_turn(none) }
    :agenda(is_budget) => {
      if @is_budget != is_budget or @speaker is none { @next_turn(none) }
      @is_budget = is_budget
    }
    :adjourn => {
      @next_turn(none)
      @is_in_break = true
      @stayed_personal = @personal_on
      @stayed_mics = @mics_on
    }
    :speaks(who, tongue) => @tongues[who] = tongue
    :console_on(booth, feed, output) => @booths[booth] = (feed, output)
    :console_off(booth) => if @booths.swap_remove(booth) is none {
      @just_off_again.push(booth.name)
    }
  }

  @settle(before, step.is_switch())
}

// Moves on a second, and takes the steps that are logged then, in the order that NOTES.md gives.
fn Hall.instant(edit self, steps: [Step]) {
  @just_switched_on.clear()
  @just_on_mics.clear()
  @just_went_off.clear()
  @just_called.clear()
  @just_off_again.clear()
  @just_named.clear()
  @speaker_just_took_floor = false
  @still_stray = Member.all.filter(who => @is_stray(who))
  ordered = steps.filter(step => step.is_plan())
    + steps.filter(step => step.is_switch())
    + steps.filter(step => step is :chair(_))
    + steps.filter(step => step is :agenda(_) | :adjourn)
    + steps.filter(step => step is :recognize(_, _) | :end(_))
    + steps.filter(step => step is :speaks(_, _) | :console_on(_, _, _) | :console_off(_))
  for step in ordered {
    @step(step)
    @still_stray = @still_stray.filter(who => @is_stray(who))
  }

  // The speaker wins a tie.
  if @chair is some(who) and @just_switched_on.has(who) and not @speaker_just_took_floor {
    @has_chair_cut_in = true
    @seconds_cut_in = 0
  }

  // After 30 seconds over a live microphone, it's as if the speaker were recognized again.
  if @seconds_cut_in == 30 and @is_speaker_live() and not @is_speaker_heard() {
    @give_speaker_floor()
  }

  @seconds_cut_in += 1
}

pub fn Hall.is_speaker_live(self) -> Bool { @speaker is some((who, _)) and @live.has(who) }

pub fn Hall.heard(self) -> Member? {
  if @is_in_break {
    who = try @chair
    has_new_one = @personal_on.has(who) and not @stayed_personal.has(who)
      or @mics_of(who).any(mic => not @stayed_mics.has(mic))
    return if has_new_one { who } else { none }
  }

  if @chair is some(who) and @live.has(who) and not @is_speaker(who) {
    if @has_chair_cut_in or not @has_speaker_begun { return who }
  }

  if @is_speaker_live() { (try @speaker).0 } else { none }
}

pub fn Hall.is_speaker_heard(self) -> Bool { @heard() is some(who) and @is_speaker(who) }

// Walks back from a listener toward the floor.
pub fn Hall.reaches(self, who: Member, tongue: Tongue, hops: Int) -> Bool {
  @tongues.get(who) == tongue
    or @booths.any((booth, setting) => setting.1 == tongue and @is_fed(who, booth, hops))
}

// The same from a booth. One that's off has nothing to give, whatever it was last set to.
pub fn Hall.is_fed(self, who: Member, booth: Booth, hops: Int) -> Bool {
  (feed, _) = @booths.get(booth) else return false
  hops > 0 and match feed {
    :floor => true
    :channel(tongue) => @reaches(who, tongue, hops - 1)
    :booth(other) => @is_fed(who, other, hops - 1)
  }
}

// What the index should call the given second, in which someone is heard.
pub fn kind_at(halls: [Hall], at: Int) -> Kind {
  hall = halls[at]
  var speeches = halls.filter(other => other.is_speaker_heard() and other.turn <= hall.turn)
  speeches.dedup_by(other => other.turn)
  if hall.is_speaker_heard() {
    if hall.speaker is some((_, :speech)) { return :speech(speeches.size) }
    answered = speeches.find_last_where(other => other.speaker is some((_, :speech)))
      else return :reply(speeches.size, none)
    is_same_item = speeches[answered..].all(other => other.is_budget == hall.is_budget)
    return :reply(speeches.size, if is_same_item { answered + 1 } else { none })
  }

  has_begun = halls[..at].any(other => other.turn == hall.turn and other.is_speaker_heard())
  goes_on = halls[at..].any(other => other.turn == hall.turn and other.is_speaker_heard())
  if not has_begun { return :remark }
  if goes_on or hall.is_speaker_live() { return :interruption(speeches.size) }
  before = halls[at - 1]
  if before.heard() == hall.heard() { kind_at(halls, at - 1) } else { :remark }
}

data Heard { at: Moment, person: Text, kind: Kind, missed: List<Text> }

const languages: List<Text> = ["sme", "nob", "sma"]

fn modeled(halls: [Hall]) -> List<Heard> {
  var heard = List<Heard>()
  for at, hall in halls {
    who = hall.heard() else continue
    missed: List<Text> =
      Tongue.all.filter(tongue => not hall.reaches(who, tongue, 3)).map(tongue => tongue.name)
    heard.push(Heard { at: second(at), person: who.name, kind: kind_at(halls, at), missed })
  }

  heard
}

fn indexed(entries: [Entry], seconds: Int) -> List<Heard> {
  var heard = List<Heard>()
  for count in 0..seconds {
    at = second(count)
    for entry in entries {
      if not entry.passages.any(passage => passage.start <= at < passage.end) { continue }
      var missed = List<Text>()
      for position, language in languages {
        for gap in gaps.find(entry.passages, position) {
          if gap.start <= at < gap.end { missed.push(language) }
        }
      }

      heard.push(Heard { at, person: entry.person(), kind: entry.kind, missed })
    }
  }

  heard
}

// The model is slow, so a debate with many seconds between its steps has to be short.
pub type FewRounds = List<(Step, Member)> where it.size <= 12

// Each round has a switch as well as a step, since little is heard without the microphones.
pub fn with_switches(rounds: [(Step, Member)]) -> List<Step> {
  var steps = List<Step>()
  for (step, who) in rounds { steps.append([:toggle(who), step]) }
  steps
}

// The same for a hall that logs by seat, in which most rounds are about microphones or turns.
pub type SeatedRound = switch(Mic) | seat(Mic, Member) | lectern(Mic) | call(Member) | other(Step)
pub type FewSeatedRounds = List<(SeatedRound, Mic)> where it.size <= 12

pub fn seated_steps(rounds: [(SeatedRound, Mic)]) -> List<Step> {
  var steps = List<Step>()
  for (round, switched) in rounds {
    steps.push(:toggle_mic(switched))
    steps.push(match round {
      :switch(mic) => :toggle_mic(mic)
      :seat(mic, who) => :seat(mic, who)
      :lectern(mic) => :lectern(mic)
      :call(who) => :recognize(who, :speech)
      :other(step) => step
    })
  }

  steps
}

// Each round switches a microphone, most often a lectern, and most rounds then end a turn.
pub type TurnRound = call(Member, TurnKind) | end | agenda(is_budget: Bool) | adjourn | other(Step)
pub type FewTurnRounds = List<(TurnRound, Mic)> where it.size <= 12

pub fn turn_steps(rounds: [(TurnRound, Mic)]) -> List<Step> {
  var steps: List<Step> = [:lectern(:one), :lectern(:two), :recognize(:anne, :speech)]
  var speaker = Member.anne
  for (round, switched) in rounds {
    if round is :call(who, _) { speaker = who }
    steps.push(:toggle_mic(switched))
    steps.push(match round {
      :call(who, kind) => :recognize(who, kind)
      :end => :end(speaker)
      :agenda(is_budget) => :agenda(is_budget)
      :adjourn => :adjourn
      :other(step) => step
    })
  }

  steps
}

// Most of these rounds fall in a break, while the chair and the microphones change hands.
pub type BreakRound = switch(Member) | seat(Mic, Member) | chair(Member) | adjourn | other(Step)
pub type FewBreakRounds = List<(BreakRound, Mic)> where it.size <= 12

pub fn break_steps(rounds: [(BreakRound, Mic)]) -> List<Step> {
  var steps = List<Step>()
  for at, (round, switched) in rounds {
    steps.push(:toggle_mic(switched))
    if at == 1 { steps.push(:adjourn) }
    steps.push(match round {
      :switch(who) => :toggle(who)
      :seat(mic, who) => :seat(mic, who)
      :chair(who) => :chair(who)
      :adjourn => :adjourn
      :other(step) => step
    })
  }

  steps
}

// Most of these rounds name a member, who may be in no other row.
pub type NameRound = end(Member) | speaks(Member, Tongue) | other(Step)

// The steps come before, at and after the start of Anne's speech.
pub fn name_steps(before: [NameRound], after: [NameRound]) -> List<Step> {
  speech: List<Step> = [:recognize(:anne, :speech), :switch_on(:anne)]
  before.map(round => round.step()) + speech + after.map(round => round.step())
}

fn NameRound.step(self) -> Step {
  match self {
    :end(who) => :end(who)
    :speaks(who, tongue) => :speaks(who, tongue)
    :other(step) => step
  }
}

// Anne speaks all through these rounds, while her language and the booths change.
pub type BoothRound =
  | from_floor(Booth, Tongue)
  | by_name(Booth, named: Booth, Tongue)
  | any_way(Booth, Feed, Tongue)
  | off(Booth)
  | speaks(Tongue)

pub fn booth_steps(rounds: [BoothRound]) -> List<Step> {
  opening: List<Step> = [:recognize(:anne, :speech), :switch_on(:anne)]
  changes: List<Step> = rounds.map(round => match round {
    :from_floor(booth, output) => Step.console_on(booth, :floor, output)
    :by_name(booth, named, output) => :console_on(booth, :booth(named), output)
    :any_way(booth, feed, output) => :console_on(booth, feed, output)
    :off(booth) => :console_off(booth)
    :speaks(tongue) => :speaks(:anne, tongue)
  })

  opening + changes + [:adjourn]
}

pub fn steps_of(rounds: [(Step, Member)]) -> List<Step> {
  opening: List<Step> = [:chair(:tom), :recognize(:anne, :speech)]
  opening + with_switches(rounds) + [:adjourn]
}

// The events as they're logged, with `per_instant` steps at each instant.
pub fn log_of(steps: [Step], per_instant: Int, seconds_apart: Int = 1) -> List<Event> {
  var hall = Hall {}, log = List<Event>()
  for at, step in steps {
    log.push(event(at / per_instant * seconds_apart, hall.action(step)))
    hall.step(step)
  }

  log
}

// The hall at each second, from the first of those instants to the last.
pub fn halls_of(steps: [Step], per_instant: Int, seconds_apart: Int = 1) -> List<Hall> {
  var hall = Hall {}, halls = List<Hall>()
  for instant in steps.chunks(per_instant) {
    while halls.size % seconds_apart != 0 {
      hall.instant([])
      halls.push(hall)
    }

    hall.instant(instant)
    halls.push(hall)
  }

  halls
}

test "the index matches the model, second by second" (rounds: List<(Step, Member)>) {
  steps = steps_of(rounds)
  per_second = each(1, 2, 3, 5)
  entries = index.of_log(events.in_order(log_of(steps, per_second)), languages)

  // Nothing is counted after the last event.
  var halls = halls_of(steps, per_second)
  _ = halls.pop()
  expected = modeled(halls)
  expect indexed(entries, halls.size + 1) == expected
  for entry in entries {
    if entry.kind.number() is none { continue }
    expect entry.speaking_time() == 1s * expected.count(heard => heard.kind == entry.kind)
  }
}

// The file that an event would come from.
pub fn system_of(action: Action) -> Int {
  match action {
    :mic_on(_) | :mic_off(_) => 0
    :chair(_) | :agenda(_) | :adjourn => 1
    :request(_) | :withdraw(_) | :recognize(_, _) | :end(_) => 2
    :speaks(_, _) => 3
    :console_on(_, _) | :console_off(_) => 4
    :seat(_, _) | :lectern(_) => 5
  }
}

test "the order of the files doesn't settle a tie" (rounds: List<(Step, Member)>) {
  log = log_of(steps_of(rounds), 3)
  one = events.in_order(log.sorted_by(logged => system_of(logged.action)))
  other = events.in_order(log.sorted_by(logged => -system_of(logged.action)))
  entries = index.of_log(one, languages)
  expect entries == index.of_log(other, languages)
  expect doubts.find(one, entries) == doubts.find(other, entries)
}
