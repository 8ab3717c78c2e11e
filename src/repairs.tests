// Follows the repairs that README.md gives, as staff would, and checks that they put a log right.
import ./events { Event }
import ./helpers { event, second }
import ./index

const readme: [u8] = embed "../README.md"

// Each repair here quotes its words, so that README.md can't come to give one that wasn't tried.
fn quote(words: Str) { expect readme.contains(words) }

// Tom is in the chair, Anne sits at microphone 7, and L is a lectern.
fn time_of(person: Str, rows: List<Event>) -> Duration {
  opening: List<Event> = [
    event(0, :chair("Tom")),
    event(0, :seat("7", "Anne")),
    event(0, :lectern("L")),
  ]
  entries = index.of_log(events.in_order(opening + rows), [])
  entries.filter(entry => entry.person() == person).sum(entry => entry.speaking_time())
}

// Nils leaves the lectern on after a minute. Anne is called, and speaks at it for five.
fn lost_lectern(seat_on: Int, seat_off: Int) -> List<Event> {
  [
    event(0, :recognize("Nils", :speech)),
    event(0, :mic_on(:named("L"))),
    event(60, :recognize("Anne", :speech)),
    event(seat_on, :mic_on(:named("7"))),
    event(seat_off, :mic_off(:named("7"))),
    event(360, :mic_off(:named("L"))),
  ]
}

fn lost_lectern_repair(seat_on: Int) -> List<Event> {
  quote(
    "add a `mic_off` and then a `mic_on` for the lectern, both at the time when the seat came on"
  )
  [event(seat_on, :mic_off(:named("L"))), event(seat_on, :mic_on(:named("L")))]
}

test "a speaker whose seat came on just before the recognition gets the lectern back" {
  expect time_of("Anne", lost_lectern(58, 65)) == 5s
  expect time_of("Anne", lost_lectern(58, 65) + lost_lectern_repair(58)) == 5m
}
