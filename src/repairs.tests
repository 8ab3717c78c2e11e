// Follows the repairs that README.md gives, as staff would, and checks that they put a log right.
// Each repair is a function that gives the rows to add, and its tests come after it.
import server/scenarios { CommandResult }
import ./command/runner { run_debate }
import ./events { Event, Microphone }
import ./helpers { at, event, hall_mic, own_mic, readme, reply, second, speech }
import ./index { outline }

// Each repair here quotes its words, so that README.md can't come to give one that wasn't tried.
fn quote(words: Str) { expect readme.contains(words) }

type Seconds = Int where 1 <= it <= 120

// Tom is in the chair, Anne sits at microphone 7, and L is a lectern.
fn time_of(person: Str, rows: List<Event>) -> Duration {
  opening = at(0, :chair("Tom")) + at(0, :seat("7", "Anne")) + at(0, :lectern("L"))
  entries = index.of_log(events.in_order(opening + rows), [])
  entries.filter(entry => entry.person() == person).sum(entry => entry.speaking_time())
}

fn long_interruption_repair(start: Int, end: Int) -> List<Event> {
  quote("add a `mic_off` for the speaker where it begins, and a `mic_on` where the speech resumes")
  at(start, :mic_off(:personal("Anne"))) + at(end, :mic_on(:personal("Anne")))
}

test "a longer interruption is put right by switching the speaker off for it" {
  rows = speech("Anne", 0) + own_mic("Anne", 10, 200) + own_mic("Tom", 20, 120)
  expect outline(rows + long_interruption_repair(20, 120))
    == [(:speech(1), "Anne", 10, 200, 90), (:interruption(1), "Tom", 20, 120, 100)]
}

test "a long interruption is put right" (start: Seconds, length: Seconds) {
  rows = speech("Anne", 0) + own_mic("Anne", 0, 300) + own_mic("Tom", start, start + length)
  repaired = rows + long_interruption_repair(start, start + length)
  expect time_of("Tom", repaired) == 1s * length
  expect time_of("Anne", repaired) == 5m - 1s * length
}

fn long_remark_repair(finished: Int) -> List<Event> {
  quote("add an `end` for the speaker where the speech finished")
  at(finished, :end("Anne"))
}

test "a long remark over a finished speaker's microphone is put right by ending the turn" {
  rows = speech("Anne", 0) + own_mic("Anne", 10, 200) + own_mic("Tom", 62, 160)
  expect outline(rows + long_remark_repair(60))
    == [(:speech(1), "Anne", 10, 60, 50), (:remark, "Tom", 62, 160, 98)]
}

test "a long remark over a finished speaker is put right" (pause: Seconds, length: Seconds) {
  remark = own_mic("Tom", 60 + pause, 60 + pause + length)
  rows = speech("Anne", 0) + own_mic("Anne", 0, 400) + remark + long_remark_repair(60)
  expect time_of("Anne", rows) == 1m and time_of("Tom", rows) == 1s * length
}

// Tom is unheard from `unheard`, and speaks from `start` to `end`.
fn unheard_chair_repair(unheard: Int, start: Int, end: Int) -> List<Event> {
  quote("add a `mic_off` for the chair where the stretch begins, and from there on a `mic_on` and")
  quote("loses the tie, so put it a millisecond later")
  tom = Microphone.personal("Tom")
  [
    event(unheard, :mic_off(tom)),
    Event { at: max(second(start), second(unheard) + 1ms), action: :mic_on(tom) },
    event(end, :mic_off(tom)),
  ]
}

test "an interruption through a microphone that was on is put right by switching it anew" {
  rows = speech("Anne", 0) + own_mic("Anne", 10, 90) + own_mic("Tom", 10, 80)
  expect outline(rows + unheard_chair_repair(10, 30, 40))
    == [(:speech(1), "Anne", 10, 90, 70), (:interruption(1), "Tom", 30, 40, 10)]
}

// Tom has the floor for a minute, and stays on into a break or a speech. He then speaks for 20
// seconds.
test "what a chair said through a microphone that was left on is put right" (drawn: Seconds) {
  next = each(at(60, :adjourn), speech("Anne", 60) + own_mic("Anne", 60, 300))
  (start, delay) = each((60, 1ms), (60 + drawn, 0ms))
  rows = own_mic("Tom", 0, 300) + next + unheard_chair_repair(60, start, start + 20)
  expect time_of("Tom", rows) == 80s - delay
}

// Anne speaks at the lectern, which stays on until second 100. Nils sits at microphone 8.
fn lectern_speech() -> List<Event> {
  at(0, :lectern("L")) + at(0, :seat("8", "Nils")) + speech("Anne", 0) + hall_mic("L", 10, 100)
}

fn lectern_left_on_repair(called: Int, begins: Int) -> List<Event> {
  quote("add a `mic_off` for the lectern at the recognition, and a `mic_on` where they begin")
  at(called, :mic_off(:named("L"))) + at(begins, :mic_on(:named("L")))
}

test "a lectern that's left on counts from the recognition, unless it's switched off for the walk" {
  rows = lectern_speech() + speech("Nils", 50)
  expect outline(rows)[1] == (:speech(2), "Nils", 50, 100, 50)
  expect outline(rows + lectern_left_on_repair(50, 65))[1] == (:speech(2), "Nils", 65, 100, 35)
}

test "a lectern that counts from the recognition is put right" (walk: Seconds) {
  rows = hall_mic("L", 0, 360) + speech("Anne", 60) + lectern_left_on_repair(60, 60 + walk)
  expect time_of("Anne", rows) == 5m - 1s * walk
}

fn missing_recognition_repair(called: Int) -> List<Event> {
  quote("add the `speech` or `reply` row")
  reply("Nils", called)
}

test "the lectern stays the previous speaker's until the missing recognition is added" {
  expect outline(lectern_speech()) == [(:speech(1), "Anne", 10, 100, 90)]
  expect outline(lectern_speech() + missing_recognition_repair(50))
    == [(:speech(1), "Anne", 10, 50, 40), (:reply(2, 1), "Nils", 50, 100, 50)]
}

fn early_lectern_repair(finished: Int) -> List<Event> {
  quote("add an `end` for the previous speaker where their speech finished")
  at(finished, :end("Anne"))
}

test "a speech that ran on at a lectern that came on early is put right" (lead: Seconds) {
  calls = speech("Anne", 0) + speech("Nils", 300)
  rows = calls + hall_mic("L", 0, 60) + hall_mic("L", 300 - lead, 420) + early_lectern_repair(60)
  expect time_of("Anne", rows) == 1m and time_of("Nils", rows) == 2m
}

test "an end where the speech finished puts an early lectern right" with scenarios {
  log = """
    time,event,who,item,source,language,mic
    2027-01-07 09:00:00,lectern,,,,,L
    2027-01-07 09:00:00,speech,Anne,,,,
    2027-01-07 09:00:05,mic_on,,,,,L
    2027-01-07 09:03:00,mic_off,,,,,L
    2027-01-07 09:03:10,mic_on,Tom,,,,
    2027-01-07 09:09:05,mic_off,Tom,,,,
    2027-01-07 09:09:10,mic_on,,,,,L
    2027-01-07 09:09:11,speech,Nils,,,,
    2027-01-07 09:12:00,mic_off,,,,,L
    2027-01-07 09:03:00,end,Anne,,,,
    """
  stdout = """
    Index of the debate, 2027-01-07
    Meeting languages: sme, nob

    Item: Budget
      From      To        Time  Entry     Who   Spoken  Interpreted  Unavailable
      09:00:05  09:03:00  2:55  speech 1  Anne  sme     nob          -
      09:03:10  09:09:05  5:55  chair     Tom   sme     nob          -
      09:09:11  09:12:00  2:49  speech 2  Nils  sme     nob          -

    Unavailable passages
      None.

    Speaking times
      Who   Speeches  Replies  Time  As chair
      Anne         1        0  2:55      0:00
      Tom          0        0  0:00      5:55
      Nils         1        0  2:49      0:00

    """
  expect run_debate(log) == CommandResult { stdout }
}

fn lost_lectern_repair(called: Int) -> List<Event> {
  quote("add a `mic_off` and then a `mic_on` for the lectern, both at the time of the `speech`")
  at(called, :mic_off(:named("L"))) + at(called, :mic_on(:named("L")))
}

// Nils leaves the lectern on after a minute. Anne is called, and speaks at it for five.
fn lost_lectern(seat_on: Int, seat_off: Int) -> List<Event> {
  speech("Nils", 0) + speech("Anne", 60) + hall_mic("L", 0, 360) + hall_mic("7", seat_on, seat_off)
}

test "a lectern that's lost to an accident at the seat is put right by switching it anew" {
  rows = lectern_speech() + speech("Nils", 50) + hall_mic("8", 60, 62)
  expect outline(rows)[1] == (:speech(2), "Nils", 50, 62, 12)
  expect outline(rows + lost_lectern_repair(50))[1] == (:speech(2), "Nils", 50, 100, 50)
}

test "a speaker whose seat came on just before the recognition gets the lectern back" {
  expect time_of("Anne", lost_lectern(58, 65)) == 5s
  expect time_of("Anne", lost_lectern(58, 65) + lost_lectern_repair(60)) == 5m
}

test "a lost lectern's time goes to a chair who switches on, until it's put right" {
  rows = lost_lectern(58, 65) + own_mic("Tom", 100, 360)
  expect time_of("Tom", rows) == 260s
  expect time_of("Tom", rows + lost_lectern_repair(60)) == 30s
}

test "a lost lectern is put right whenever the seat came on" (seat_on: Seconds, length: Seconds) {
  rows = lost_lectern(seat_on, seat_on + length) + lost_lectern_repair(60)
  expect time_of("Anne", rows) == 5m and time_of("Nils", rows) == 1m
}

test "switching a lost lectern off and on at the recognition puts it right" with scenarios {
  log = """
    time,event,who,item,source,language,mic
    2027-01-07 09:00:00,seat,Anne,,,,7
    2027-01-07 09:00:00,lectern,,,,,L
    2027-01-07 09:00:00,speech,Nils,,,,
    2027-01-07 09:00:00,mic_on,,,,,L
    2027-01-07 09:00:58,mic_on,,,,,7
    2027-01-07 09:01:00,speech,Anne,,,,
    2027-01-07 09:01:05,mic_off,,,,,7
    2027-01-07 09:06:00,mic_off,,,,,L
    2027-01-07 09:01:00,mic_off,,,,,L
    2027-01-07 09:01:00,mic_on,,,,,L
    """
  stdout = """
    Index of the debate, 2027-01-07
    Meeting languages: sme, nob

    Item: Budget
      From      To        Time  Entry     Who   Spoken  Interpreted  Unavailable
      09:00:00  09:01:00  1:00  speech 1  Nils  sme     nob          -
      09:01:00  09:06:00  5:00  speech 2  Anne  sme     nob          -

    Unavailable passages
      None.

    Speaking times
      Who   Speeches  Replies  Time  As chair
      Nils         1        0  1:00      0:00
      Anne         1        0  5:00      0:00

    To check
      From      To        Who   What
      09:00:58  09:01:00  Anne  microphone on without the floor, so not counted

    """
  expect run_debate(log) == CommandResult { stdout }
}
