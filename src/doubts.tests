import ./helpers { event, second }

// Tom is in the chair, and Anne begins a speech at second 10.
fn during_speech(others: List<Event>) -> List<Doubt> {
  opening: List<Event> = [
    event(0, :chair("Tom")),
    event(10, :recognize("Anne", :speech)),
    event(10, :mic_on("Anne")),
  ]
  log = events.in_order(opening + others)
  find(log, index.of_log(log, []))
}

fn doubt(concern: Concern, person: Str, start: Int, end: Int?) -> Doubt {
  Doubt { concern, person, start: second(start), end: end.map(seconds => second(seconds)) }
}

test "an ordinary interruption raises no doubt" {
  expect during_speech([
    event(20, :mic_on("Tom")),
    event(30, :mic_off("Tom")),
    event(60, :mic_off("Anne")),
  ]).is_empty()
}

test "a speech that an agenda change cuts short doesn't vanish" {
  expect during_speech([event(15, :agenda("Budget")), event(60, :mic_off("Anne"))])
    == [doubt(:no_floor, "Anne", 15, 60)]
}

test "a name that's spelled two ways shows up under both" {
  expect during_speech([
    event(20, :mic_off("Anne")),
    event(30, :recognize("Nils", :reply)),
    event(35, :mic_on("Niels")),
  ]) == [doubt(:never_heard, "Nils", 30, none), doubt(:no_floor, "Niels", 35, none)]
}

test "a chair who never gives the floor back is pointed out" {
  expect during_speech([
    event(20, :mic_on("Tom")),
    event(60, :mic_off("Anne")),
    event(70, :mic_off("Tom")),
  ]) == [doubt(:chair_stayed_on, "Tom", 20, 60)]
}

test "a chair who's still on when the speaker takes the floor back is pointed out" {
  taking_back: List<Event> = each(
    [event(280, :mic_off("Anne")), event(285, :mic_on("Anne"))],
    [event(280, :recognize("Anne", :speech))],
  )
  ending: List<Event> = [event(300, :mic_off("Anne")), event(310, :mic_off("Tom"))]
  expect during_speech([event(20, :mic_on("Tom"))] + taking_back + ending)
    == [doubt(:chair_stayed_on, "Tom", 20, 280)]
}

test "a log that ends in the middle of a speech is pointed out" {
  expect during_speech([event(40, :request("Nils"))]) == [doubt(:log_ended, "Anne", 40, none)]
}
