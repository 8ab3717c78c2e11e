// Replays the events, and cuts the day into passages.
import ./events { Event, Language, Person, Routing }
import ./floor { Floor, Turn, Voice }
import ./interpretation { Reception }

// A stretch of time in which someone has the floor, and nothing in the hall changes.
pub data Passage {
  start: Moment,
  end: Moment,
  voice: Voice,
  turn: Turn?,
  item: Text?,
  spoken: Language?,
  receptions: List<Reception>,  // One for each meeting language.
} where start < end

pub fn Passage.length(self) -> Duration { @end - @start }

type Hall {
  floor: Floor,
  spoken: Map<Person, Language> = Map(),
  consoles: Map<Text, Routing> = Map(),  // Those that are live.
}

fn Hall.apply(edit self, event: Event) {
  @floor.apply(event)
  match event.action {
    :speaks(person, language) => @spoken[person] = language
    :console_on(name, routing) => @consoles[name] = routing
    :console_off(name) => _ = @consoles.swap_remove(name)
    else => {}
  }
}

fn Hall.passage(self, start: Moment, end: Moment, languages: [Language]) -> Passage? {
  voice = try @floor.voice()
  spoken: Language? = @spoken.get(voice.person)
  receptions = interpretation.receptions(spoken, @consoles.values(), languages)
  Passage { start, end, voice, turn: @floor.turn, item: @floor.item, spoken, receptions }
}

// `log` must be in order. Nothing is known of the time after the last one.
pub fn passages(log: [Event], languages: [Language]) -> List<Passage> {
  var found = List<Passage>()
  first = log.first() else return found
  var hall = Hall { floor: Floor.new(first.at) }

  // All of an instant's events apply before the hall is looked at, so that a handover between two
  // consoles leaves no gap.
  instants = log.chunks_by(event => event.at)
  for index, instant in instants {
    for event in instant { hall.apply(event) }
    next = instants.get(index + 1) else break
    if hall.passage(instant[0].at, next[0].at, languages) is some(passage) { found.push(passage) }
  }

  found
}
