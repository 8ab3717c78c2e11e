import ./events { Action, Event, Routing }
import ./helpers { annes_speech, cells, event, nob_from_floor, readme, second }

fn printed_speech(others: List<Event>) -> Text {
  languages: List<Text> = ["sme", "nob"]
  write(index.of_log(annes_speech(others, start: 0, end: 60), languages), [], languages)
}

// What the index's first entry has under a heading.
fn first_entry(text: Str, heading: Str) -> Text {
  rows = text.lines().map(cells)
  rows[5][rows[4].find(heading) else panic("no such heading")]
}

test "the time that a language missed is the sum of its gaps" {
  text = printed_speech([
    event(5, :console_on("1", nob_from_floor)),
    event(20, :console_off("1")),
    event(40, :console_on("1", nob_from_floor)),
    event(50, :console_off("1")),
  ])
  expect first_entry(text, "Unavailable") == "nob 0:35"
  expect first_entry(text, "Interpreted") == "nob (part)"
}

test "a language can miss all of a speech that has a pause or an interruption in it" {
  (stop, resume) = each(
    (Action.mic_off(:personal("Anne")), Action.mic_on(:personal("Anne"))),
    (:mic_on(:personal("Tom")), :mic_off(:personal("Tom"))),
  )
  text = printed_speech([event(20, stop), event(30, resume)])
  expect first_entry(text, "Time") == "0:50"
  expect first_entry(text, "Unavailable") == "nob all"
}

test "every language that was spoken is named, once" {
  text = printed_speech([event(20, :speaks("Anne", "nob")), event(30, :speaks("Anne", "sme"))])
  expect first_entry(text, "Spoken") == "sme, nob"
  expect first_entry(text, "Unavailable") == "sme 0:10, nob 0:50"
}

test "every route into a language is named, once" {
  text = printed_speech([
    event(0, :console_on("1", nob_from_floor)),
    event(0, :console_on("2", Routing { source: :floor, output: "fin" })),
    event(20, :console_on("1", Routing { source: :channel("fin"), output: "nob" })),
    event(30, :console_on("1", nob_from_floor)),
  ])
  expect first_entry(text, "Interpreted") == "nob direct or via fin"
  expect first_entry(text, "Unavailable") == "-"
}

test "a gap runs on from a dead language to a dead console of the same name" {
  text = printed_speech([
    event(0, :console_on("1", Routing { source: :channel("fin"), output: "nob" })),
    event(20, :console_on("1", Routing { source: :console("fin"), output: "nob" })),
  ])
  expect text.contains("09:00:00  09:01:00  1:00  nob       speech 1  Anne  relay from fin,")
}

test "dates are shown if only the end of a doubt is on the next day" {
  doubt = Doubt { concern: :no_floor, subject: "Nils", start: second(0), end: second(0) + 24h }
  lines = write([], [doubt], ["sme"]).lines().map(cells)
  expect lines[0] == ["Index of the debate, 2027-01-07 to 2027-01-08"]
  expect lines[7][..2] == ["2027-01-07 09:00:00", "2027-01-08 09:00:00"]
}

test "README.md explains every message in the list of things to check" {
  expect readme.contains("**`{concern_text(each(Concern.all))}`.**")
}

test length_text {
  0s          => "0:00"
  1ms         => "0:00.001"
  59s + 999ms => "0:59.999"
  1m          => "1:00"
  59m + 59s   => "59:59"
  1h          => "1:00:00"
  25h + 61s   => "25:01:01"
}
