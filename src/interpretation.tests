const languages: List<Text> = ["sme", "nob", "sma", "smj"]

fn from_floor(output: Str) -> Routing { Routing { source: :floor, output } }

fn relayed(source: Str, output: Str) -> Routing { Routing { source: :relay(source), output } }

test "the language that's spoken needs no interpreter" {
  expect receptions("sme", [], languages)
    == [:original, :no_interpreter, :no_interpreter, :no_interpreter]
  expect receptions("sme", [relayed("sma", "sme")], ["sme"]) == [:original]
}

test "a relay is followed however the consoles are ordered" {
  consoles = [relayed("sma", "smj"), relayed("nob", "sma"), from_floor("nob")]
  expect receptions("sme", consoles, languages)
    == [:original, :direct, :relay("nob"), :relay("sma")]
}

test "a break takes out everything after it" {
  expect receptions("sme", [relayed("sma", "smj"), relayed("nob", "sma")], languages)
    == [:original, :no_interpreter, :broken_relay("nob"), :broken_relay("sma")]
}

test "a loop of relays covers nothing" {
  consoles = [relayed("sma", "nob"), relayed("nob", "sma"), relayed("smj", "smj")]
  expect receptions("sme", consoles, languages)
    == [:original, :broken_relay("sma"), :broken_relay("nob"), :broken_relay("smj")]
}

test "the spoken language's channel carries the floor" {
  expect receptions("nob", [relayed("nob", "sma")], ["sma"]) == [:direct]
}

test "one good console is enough" {
  expect receptions("sme", [relayed("smj", "nob"), from_floor("nob")], ["nob"]) == [:direct]
}

test "if the floor's language is unknown, only interpreters count" {
  expect receptions(none, [from_floor("nob"), relayed("sme", "sma")], languages)
    == [:no_interpreter, :direct, :broken_relay("sme"), :no_interpreter]
}
