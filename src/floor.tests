import ./helpers { event, second }

const anne_speaks: Voice = Voice { person: "Anne", role: :speaker }
const tom_chairs: Voice = Voice { person: "Tom", role: :chair }
const tom_cuts_in: Voice = Voice { person: "Tom", role: :chair_over_speaker }

fn Floor.voice_now(self) -> Voice? { @voice(@now) }

// Applies the actions a second apart, with Tom in the chair and the budget on the agenda.
fn after(actions: List<Action>) -> Floor {
  var floor = Floor.new(second(0))
  floor.apply(event(0, :chair("Tom")))
  floor.apply(event(0, :agenda("Budget")))
  for index, action in actions { floor.apply(event(index + 1, action)) }
  floor
}

// The same, once Anne has begun a speech.
fn in_speech(actions: List<Action>) -> Floor {
  start: List<Action> = [:recognize("Anne", :speech), :mic_on(:personal("Anne"))]
  after(start + actions)
}

test "a speaker needs both recognition and a microphone" {
  expect after([:request("Anne"), :mic_on(:personal("Anne"))]).voice_now() is none
  expect after([:recognize("Anne", :speech)]).voice_now() is none
  expect in_speech([]).voice_now() == anne_speaks
  expect after([:mic_on(:personal("Anne")), :recognize("Anne", :speech)]).voice_now() == anne_speaks
}

test "another member's microphone never has the floor" {
  expect in_speech([:mic_on(:personal("Nils"))]).voice_now() == anne_speaks
  expect in_speech([:mic_on(:personal("Nils")), :mic_off(:personal("Anne"))]).voice_now() is none
}

test "the chair interrupts by switching on" {
  expect in_speech([:mic_on(:personal("Tom"))]).voice_now() == tom_cuts_in
  expect in_speech([:mic_on(:personal("Tom")), :mic_off(:personal("Anne"))]).voice_now()
    == tom_chairs
  expect in_speech([:mic_on(:personal("Tom")), :mic_on(:personal("Anne"))]).voice_now()
    == tom_cuts_in
}

test "the speaker gets the floor back" {
  expect in_speech([:mic_on(:personal("Tom")), :mic_off(:personal("Tom"))]).voice_now()
    == anne_speaks
  expect in_speech([
    :mic_on(:personal("Tom")),
    :mic_off(:personal("Anne")),
    :mic_on(:personal("Anne")),
  ]).voice_now() == anne_speaks
  expect in_speech([:mic_on(:personal("Tom")), :recognize("Anne", :speech)]).voice_now()
    == anne_speaks
}

test "the chair's microphone, left on, gives way until the turn is over" {
  var floor = after([:mic_on(:personal("Tom")), :recognize("Anne", :speech)])
  expect floor.voice_now() == tom_chairs
  floor.apply(event(10, :mic_on(:personal("Anne"))))
  floor.apply(event(11, :mic_on(:personal("Tom"))))
  expect floor.voice_now() == anne_speaks
  floor.apply(event(12, :mic_off(:personal("Anne"))))
  expect floor.voice_now() is none
  floor.apply(event(13, :end("Anne")))
  expect floor.voice_now() == tom_chairs
}

test "the speaker wins a tie with the chair" {
  var floor = after([:recognize("Anne", :speech)])
  (first, then) = each(("Anne", "Tom"), ("Tom", "Anne"))
  floor.apply(event(10, :mic_on(:personal(first))))
  floor.apply(event(10, :mic_on(:personal(then))))
  expect floor.voice_now() == anne_speaks
}

test "a new chair's microphone, left on, doesn't interrupt" {
  expect in_speech([:mic_on(:personal("Nils")), :chair("Nils")]).voice_now() == anne_speaks
}

test "the chair can be the recognized speaker" {
  expect after([:recognize("Tom", :speech), :mic_on(:personal("Tom"))]).voice_now()
    == Voice { person: "Tom", role: :speaker }
}

test "the queue and the agenda end a turn" {
  expect in_speech([each(Action.end("Anne"), :agenda("Fisheries"), :adjourn)]).turn is none
  expect in_speech([each(Action.end("Nils"), :agenda("Budget"))]).voice_now() == anne_speaks
  expect in_speech([:recognize("Anne", :reply)]).turn != in_speech([]).turn
}

test "a microphone left on isn't heard during an adjournment" {
  expect after([:mic_on(:personal("Tom")), :adjourn]).voice_now() is none
  expect after([:mic_on(:personal("Tom")), :adjourn, :agenda("Budget")]).voice_now() == tom_chairs
  expect after([:adjourn, :mic_on(:personal("Tom"))]).voice_now() == tom_chairs
}

fn on(name: Str) -> Action { :mic_on(:named(name)) }

fn off(name: Str) -> Action { :mic_off(:named(name)) }

// Anne has been recognized. She sits at microphone 7, and Tom at 1. L is a lectern.
fn seated(actions: List<Action>) -> Floor {
  start: List<Action> = [
    :seat("1", "Tom"),
    :seat("7", "Anne"),
    :lectern("L"),
    :recognize("Anne", :speech),
  ]
  after(start + actions)
}

test "a seat's microphone is its occupant's, until they move or someone else sits there" {
  expect seated([on("7")]).voice_now() == anne_speaks
  expect seated([on("7"), :seat("7", "Anne")]).voice_now() == anne_speaks
  expect seated([on("7"), each(Action.seat("7", "Nils"), :seat("8", "Anne"))]).voice_now() is none
  expect seated([on("Anne")]).voice_now() is none
}

test "the speaker takes the floor back with a second microphone, or by being given a live one" {
  expect seated([on("7"), on("1")]).voice_now() == tom_cuts_in
  expect seated([on("7"), on("1"), :mic_on(:personal("Anne"))]).voice_now() == anne_speaks
  expect seated([on("8"), on("7"), on("1"), :seat("8", "Anne")]).voice_now() == anne_speaks
  expect seated([on("7"), on("1"), :seat("7", "Anne")]).voice_now() == tom_cuts_in
}

test "for the chair, only the first microphone to come on is a switching on" {
  expect seated([on("1"), on("7"), :mic_on(:personal("Tom"))]).voice_now() == anne_speaks
  floor = seated([on("7"), on("1"), :mic_on(:personal("Tom")), off("1")])
  expect floor.voice(second(6) + 30s - 1ms) == tom_cuts_in
  expect floor.voice(second(6) + 30s) == anne_speaks
}

test "a live microphone that passes to the chair is one that was left on" {
  expect seated([on("7"), on("1"), off("1"), on("8"), :seat("8", "Tom")]).voice_now() == anne_speaks
  expect seated([on("7"), :seat("7", "Tom")]).voice_now() is none
  expect seated([on("7"), :seat("7", "Tom"), :end("Anne")]).voice_now() == tom_chairs
}

test "a chair who moves to a live seat while interrupting has the rest of the same 30 seconds" {
  floor = seated([on("7"), on("1"), on("8"), :seat("8", "Tom")])
  expect floor.voice(second(6) + 30s - 1ms) == tom_cuts_in
  expect floor.voice(second(6) + 30s) == anne_speaks
}

test "in a break, a microphone that came on in it is heard once it's the chair's" {
  expect seated([:adjourn, on("7"), :chair("Anne")]).voice_now()?.person == "Anne"
  expect seated([:adjourn, on("7"), :seat("7", "Tom")]).voice_now() == tom_chairs
  expect seated([:adjourn, on("L"), :seat("L", "Tom")]).voice_now() == tom_chairs
  expect seated([:adjourn, on("7"), :adjourn, :chair("Anne")]).voice_now() is none
}

test "a microphone that stayed on into a break neither silences the chair nor keeps them heard" {
  own = Microphone.personal("Tom")
  expect seated([on("1"), :adjourn, :mic_on(own)]).voice_now() == tom_chairs
  expect seated([on("1"), :adjourn, :mic_on(own), :mic_off(own)]).voice_now() is none
  expect seated([on("7"), :adjourn, on("1"), :seat("7", "Tom")]).voice_now() is none
}

test "a lectern is the recognized speaker's, and nobody's between turns" {
  expect seated([on("L")]).voice_now() == anne_speaks
  expect seated([on("L"), :recognize("Nils", :reply)]).voice_now()?.person == "Nils"
  expect seated([on("L"), :end("Anne")]).owner(:named("L")) is none
}

test "a lectern is shared until a seat row names it, and a seat until a lectern row does" {
  expect seated([on("L"), :seat("L", "Nils")]).voice_now() is none
  expect seated([on("1"), :lectern("1")]).voice_now() == anne_speaks
  expect seated([on("1"), :lectern("1"), :end("Anne")]).voice_now() is none
}

test "a row that leaves a microphone with the speaker doesn't take the floor back" {
  expect seated([on("L"), on("1"), each(Action.lectern("L"), :seat("L", "Anne"))]).voice_now()
    == tom_cuts_in
  expect seated([on("7"), on("1"), :lectern("7")]).voice_now() == tom_cuts_in
}

// Anne leaves the lectern on, and Nils is called to reply. He sits at microphone 8.
fn replying(actions: List<Action>) -> Floor {
  start: List<Action> = [:seat("8", "Nils"), on("L"), :recognize("Nils", :reply)]
  seated(start + actions)
}

test "a lectern that was left on is the speaker's only until a microphone of their own is on" {
  expect replying([]).owner(:named("L")) == "Nils"
  expect replying([on("8"), off("8")]).voice_now() is none
  expect replying([:mic_on(:personal("Nils"))]).owner(:named("L")) is none
  expect replying([on("9"), :seat("9", "Nils")]).owner(:named("L")) is none
  expect replying([on("7"), :recognize("Anne", :reply)]).owner(:named("L")) is none
  expect replying([:lectern("M"), on("M")]).owner(:named("L")) == "Nils"
}

test "it's nobody's until it's switched off and on, or another turn begins" {
  given_up: List<Action> = [on("8"), off("8")]
  repeat = each(on("L"), :lectern("L"), :recognize("Nils", :reply))
  expect replying(given_up + [repeat]).voice_now() is none
  expect replying(given_up + [off("L"), on("L"), on("8"), off("8")]).voice_now()?.person == "Nils"
  expect replying(given_up + [:recognize("Nils", :speech)]).voice_now()?.person == "Nils"
}

test "a lectern that's switched on at the instant of the recognition wasn't left on" {
  (switched_at, owner): (Int, Text?) = each((19, none), (20, "Nils"))
  var floor = seated([:seat("8", "Nils")])
  floor.apply(event(switched_at, on("L")))
  floor.apply(event(20, :recognize("Nils", :reply)))
  floor.apply(event(21, on("8")))
  expect floor.owner(:named("L")) == owner
}

test "a speaker whose seat is made a lectern goes on being heard" {
  expect replying([on("7"), :recognize("Anne", :reply), :lectern("7")]).voice_now() == anne_speaks
}
