// Follows the repairs that README.md gives, as staff would, and checks that they put a log right.
import server/scenarios { CommandResult }
import ./command/runner { run_debate }
import ./events { Event, Microphone }
import ./helpers { event, hall_mic, own_mic, second }
import ./index

const readme: [u8] = embed "../README.md"

// Each repair here quotes its words, so that README.md can't come to give one that wasn't tried.
fn quote(words: Str) { expect readme.contains(words) }

// Tom is in the chair, Anne sits at microphone 7, and L is a lectern.
fn time_of(person: Str, rows: List<Event>) -> Duration {
  opening: List<Event> = [
    event(0, :chair("Tom")),
    event(0, :seat("7", "Anne")),
    event(0, :lectern("L")),
  ]
  entries = index.of_log(events.in_order(opening + rows), [])
  entries.filter(entry => entry.person() == person).sum(entry => entry.speaking_time())
}

// Nils leaves the lectern on after a minute. Anne is called, and speaks at it for five.
fn lost_lectern(seat_on: Int, seat_off: Int) -> List<Event> {
  [
    event(0, :recognize("Nils", :speech)),
    event(0, :mic_on(:named("L"))),
    event(60, :recognize("Anne", :speech)),
    event(seat_on, :mic_on(:named("7"))),
    event(seat_off, :mic_off(:named("7"))),
    event(360, :mic_off(:named("L"))),
  ]
}

fn lost_lectern_repair() -> List<Event> {
  quote("add a `mic_off` and then a `mic_on` for the lectern, both at the time of the `speech`")
  [event(60, :mic_off(:named("L"))), event(60, :mic_on(:named("L")))]
}

test "a speaker whose seat came on just before the recognition gets the lectern back" {
  expect time_of("Anne", lost_lectern(58, 65)) == 5s
  expect time_of("Anne", lost_lectern(58, 65) + lost_lectern_repair()) == 5m
}

test "a lost lectern's time goes to a chair who switches on, until it's put right" {
  rows = lost_lectern(58, 65) + own_mic("Tom", 100, 360)
  expect time_of("Tom", rows) == 260s
  expect time_of("Tom", rows + lost_lectern_repair()) == 30s
}

type Seconds = Int where 1 <= it <= 120

test "a lost lectern is put right whenever the seat came on" (seat_on: Seconds, length: Seconds) {
  rows = lost_lectern(seat_on, seat_on + length) + lost_lectern_repair()
  expect time_of("Anne", rows) == 5m and time_of("Nils", rows) == 1m
}

test "a lectern that counts from the recognition is put right" (walk: Seconds) {
  quote("add a `mic_off` for the lectern at the recognition, and a `mic_on` where they begin")
  rows = hall_mic("L", 0, 360) + [event(60, :recognize("Anne", :speech))]
  repair: List<Event> = [event(60, :mic_off(:named("L"))), event(60 + walk, :mic_on(:named("L")))]
  expect time_of("Anne", rows + repair) == 5m - 1s * walk
}

test "a speech that ran on at a lectern that came on early is put right" (lead: Seconds) {
  quote("add an `end` for the previous speaker where their speech finished")
  calls: List<Event> = [
    event(0, :recognize("Anne", :speech)),
    event(300, :recognize("Nils", :speech)),
  ]
  rows = calls + hall_mic("L", 0, 60) + hall_mic("L", 300 - lead, 420) + [event(60, :end("Anne"))]
  expect time_of("Anne", rows) == 1m and time_of("Nils", rows) == 2m
}

test "a long interruption is put right" (start: Seconds, length: Seconds) {
  quote("add a `mic_off` for the speaker where it begins, and a `mic_on` where the speech resumes")
  anne = Microphone.personal("Anne")
  rows = own_mic("Anne", 0, 300)
    + own_mic("Tom", start, start + length)
    + [event(0, :recognize("Anne", :speech))]
  repair: List<Event> = [event(start, :mic_off(anne)), event(start + length, :mic_on(anne))]
  expect time_of("Tom", rows + repair) == 1s * length
  expect time_of("Anne", rows + repair) == 5m - 1s * length
}

test "a long remark over a finished speaker is put right" (pause: Seconds, length: Seconds) {
  quote("add an `end` for the speaker where the speech finished")
  queue: List<Event> = [event(0, :recognize("Anne", :speech)), event(60, :end("Anne"))]
  rows = queue + own_mic("Anne", 0, 400) + own_mic("Tom", 60 + pause, 60 + pause + length)
  expect time_of("Anne", rows) == 1m and time_of("Tom", rows) == 1s * length
}

// Tom has the floor for a minute, and stays on into a break or a speech. He then speaks for 20
// seconds.
test "what a chair said through a microphone that was left on is put right" (drawn: Seconds) {
  quote("add a `mic_off` for the chair where the stretch begins, and from there on a `mic_on` and")
  quote("loses the tie, so put it a millisecond later")
  tom = Microphone.personal("Tom")
  speech = own_mic("Anne", 60, 300) + [event(60, :recognize("Anne", :speech))]
  rows = own_mic("Tom", 0, 300) + if each(false, true) { speech } else { [event(60, :adjourn)] }
  (start, delay) = each((60, 1ms), (60 + drawn, 0ms))
  repair: List<Event> = [
    event(60, :mic_off(tom)),
    Event { at: second(start) + delay, action: :mic_on(tom) },
    event(start + 20, :mic_off(tom)),
  ]
  expect time_of("Tom", rows + repair) == 80s - delay
}

test "an end where the speech finished puts an early lectern right" with scenarios {
  log = """
    time,event,who,item,source,language,mic
    2027-01-07 09:00:00,lectern,,,,,L
    2027-01-07 09:00:00,speech,Anne,,,,
    2027-01-07 09:00:05,mic_on,,,,,L
    2027-01-07 09:03:00,mic_off,,,,,L
    2027-01-07 09:03:10,mic_on,Tom,,,,
    2027-01-07 09:09:05,mic_off,Tom,,,,
    2027-01-07 09:09:10,mic_on,,,,,L
    2027-01-07 09:09:11,speech,Nils,,,,
    2027-01-07 09:12:00,mic_off,,,,,L
    2027-01-07 09:03:00,end,Anne,,,,
    """
  stdout = """
    Index of the debate, 2027-01-07
    Meeting languages: sme, nob

    Item: Budget
      From      To        Time  Entry     Who   Spoken  Interpreted  Unavailable
      09:00:05  09:03:00  2:55  speech 1  Anne  sme     nob          -
      09:03:10  09:09:05  5:55  chair     Tom   sme     nob          -
      09:09:11  09:12:00  2:49  speech 2  Nils  sme     nob          -

    Unavailable passages
      None.

    Speaking times
      Who   Speeches  Replies  Time  As chair
      Anne         1        0  2:55      0:00
      Tom          0        0  0:00      5:55
      Nils         1        0  2:49      0:00

    """
  expect run_debate(log) == CommandResult { stdout }
}

test "switching a lost lectern off and on at the recognition puts it right" with scenarios {
  log = """
    time,event,who,item,source,language,mic
    2027-01-07 09:00:00,seat,Anne,,,,7
    2027-01-07 09:00:00,lectern,,,,,L
    2027-01-07 09:00:00,speech,Nils,,,,
    2027-01-07 09:00:00,mic_on,,,,,L
    2027-01-07 09:00:58,mic_on,,,,,7
    2027-01-07 09:01:00,speech,Anne,,,,
    2027-01-07 09:01:05,mic_off,,,,,7
    2027-01-07 09:06:00,mic_off,,,,,L
    2027-01-07 09:01:00,mic_off,,,,,L
    2027-01-07 09:01:00,mic_on,,,,,L
    """
  stdout = """
    Index of the debate, 2027-01-07
    Meeting languages: sme, nob

    Item: Budget
      From      To        Time  Entry     Who   Spoken  Interpreted  Unavailable
      09:00:00  09:01:00  1:00  speech 1  Nils  sme     nob          -
      09:01:00  09:06:00  5:00  speech 2  Anne  sme     nob          -

    Unavailable passages
      None.

    Speaking times
      Who   Speeches  Replies  Time  As chair
      Nils         1        0  1:00      0:00
      Anne         1        0  5:00      0:00

    To check
      From      To        Who   What
      09:00:58  09:01:00  Anne  microphone on without the floor, so not counted

    """
  expect run_debate(log) == CommandResult { stdout }
}
