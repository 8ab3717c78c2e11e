const languages: List<Text> = ["sme", "nob", "sma", "smj"]

fn from_floor(output: Str) -> Routing { Routing { source: :floor, output } }

fn relayed(source: Str, output: Str) -> Routing { Routing { source: :channel(source), output } }

// Numbers the consoles, where their names don't matter.
fn unnamed(routings: [Routing]) -> Consoles {
  var consoles = Consoles()
  for number, routing in routings { consoles["{number}"] = routing }
  consoles
}

test "the language that's spoken needs no interpreter" {
  expect receptions("sme", unnamed([]), languages)
    == [:original, :no_interpreter, :no_interpreter, :no_interpreter]
  expect receptions("sme", unnamed([relayed("sma", "sme")]), ["sme"]) == [:original]
}

test "a relay is followed however the consoles are ordered" {
  consoles = [relayed("sma", "smj"), relayed("nob", "sma"), from_floor("nob")]
  expect receptions("sme", unnamed(consoles), languages)
    == [:original, :direct, :relay("nob"), :relay("sma")]
}

test "a break takes out everything after it" {
  expect receptions("sme", unnamed([relayed("sma", "smj"), relayed("nob", "sma")]), languages)
    == [:original, :no_interpreter, :dead_channel("nob"), :dead_channel("sma")]
}

test "a loop of relays covers nothing" {
  consoles = [relayed("sma", "nob"), relayed("nob", "sma"), relayed("smj", "smj")]
  expect receptions("sme", unnamed(consoles), languages)
    == [:original, :dead_channel("sma"), :dead_channel("nob"), :dead_channel("smj")]
}

test "the spoken language's channel carries the floor" {
  expect receptions("nob", unnamed([relayed("nob", "sma")]), ["sma"]) == [:direct]
}

test "one good console is enough" {
  expect receptions("sme", unnamed([relayed("smj", "nob"), from_floor("nob")]), ["nob"])
    == [:direct]
}

test "if the floor's language is unknown, only interpreters count" {
  expect receptions(none, unnamed([from_floor("nob"), relayed("sme", "sma")]), languages)
    == [:no_interpreter, :direct, :dead_channel("sme"), :no_interpreter]
}

fn relayed_by_name(name: Str, output: Str) -> Routing { Routing { source: :console(name), output } }

// What Southern Sámi's listeners get from a console that names north, beside these others.
fn south_with(spoken: Language?, others: List<(Text, Routing)>) -> Reception {
  consoles = Map.of_pairs([("south", relayed_by_name("north", "sma"))] + others)
  receptions(spoken, consoles, ["sma"])[0]
}

test "a console that names another takes relay from that one's language" {
  expect south_with("sme", [("north", from_floor("nob"))]) == :relay("nob")
  expect south_with(none, [("north", from_floor("sme"))]) == :relay("sme")
  expect south_with("nob", [("north", from_floor("nob"))]) == :direct
}

test "the console that's named may take relay itself, in either way" {
  north = each(relayed("fin", "nob"), relayed_by_name("west", "nob"))
  expect south_with("sme", [("north", north), ("west", from_floor("fin"))]) == :relay("nob")
  expect south_with("sme", [("north", north)]) == :dead_console("north")
}

test "a named console with no chain passes nothing on, though its language is covered" {
  north = each(
    relayed("fin", "nob"),
    relayed("sma", "nob"),
    relayed_by_name("east", "nob"),
    relayed_by_name("north", "nob"),
    relayed_by_name("south", "nob"),
  )
  expect south_with("sme", [("north", north), ("west", from_floor("nob"))])
    == :dead_console("north")
  expect south_with("nob", [("north", north)]) == :dead_console("north")
}

test "naming a console that gives the spoken language is direct, however long that one's chain is" {
  others: List<(Text, Routing)> = [
    ("west", from_floor("nob")),
    ("east", relayed("nob", "sma")),
    ("north", relayed("nob", "sme")),
  ]
  expect south_with("sme", others) == :direct
}

test "a console's name isn't a language" {
  expect south_with("north", [("west", from_floor("north"))]) == :dead_console("north")
}

// Six consoles and five languages are enough for routes to compete, as they can't in the model.
type Booth = Int where 0 <= it < 6
type Tongue = Int where 0 <= it < 5
type Feed = floor | channel(Tongue) | booth(Booth)

// Whether a console is live and has a chain, found by walking back toward the floor.
fn is_fed(spoken: Language?, consoles: Consoles, name: Text, take passed: List<Text> = []) -> Bool {
  console = consoles.get(name) else return false
  if passed.has(name) { return false }
  passed.push(name)
  match console.source {
    :floor => true
    :channel(language) => spoken == language or consoles.any((other, routing) => {
      routing.output == language and is_fed(spoken, consoles, other, passed)
    })
    :console(other) => is_fed(spoken, consoles, other, passed)
  }
}

test "naming a console that has a chain is the same as giving its language" (
  settings: List<(Booth, Feed, Tongue)>,
  heard: Tongue?,
) {
  spoken: Language? = heard.map(tongue => "{tongue}")
  var by_name = Consoles()
  for (booth, feed, tongue) in settings {
    by_name["booth {booth}"] = match feed {
      :floor => from_floor("{tongue}")
      :channel(source) => relayed("{source}", "{tongue}")
      :booth(other) => relayed_by_name("booth {other}", "{tongue}")
    }
  }

  // Any other name is left as that of a language which nobody gives.
  var by_language = Consoles()
  for name, console in by_name {
    by_language[name] = match console.source {
      :console(other) if is_fed(spoken, by_name, other) =>
        relayed(by_name[other].output, console.output)
      :console(other) => relayed(other, console.output)
      else => console
    }
  }

  all: List<Text> = List.filled_by(5, tongue => "{tongue}")
  as_channels: List<Reception> = receptions(spoken, by_name, all).map(reception => {
    if reception is :dead_console(name) { :dead_channel(name) } else { reception }
  })

  expect as_channels == receptions(spoken, by_language, all)
}
