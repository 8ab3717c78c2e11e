import ./helpers { event, nob_from_floor }

test "events are put in order of time" {
  early = event(1, :recognize("Anne", :speech))
  late = event(2, :mic_on(:personal("Anne")))
  expect in_order([late, early]) == [early, late]
}

test "a new item comes before a speech that's logged at the same instant" {
  speech = event(1, :recognize("Anne", :speech))
  item = event(1, :agenda("Budget"))
  expect in_order([speech, item]) == [item, speech]
}

test "one system's rows keep their order within an instant" {
  pairs: List<(Action, Action)> = [
    (:seat("7", "Anne"), :seat("7", "Nils")),
    (:seat("7", "Anne"), :lectern("7")),
    (:mic_on(:personal("Anne")), :mic_off(:personal("Anne"))),
    (:chair("Tom"), :chair("Nils")),
    (:agenda("Budget"), :adjourn),
    (:recognize("Anne", :speech), :end("Anne")),
    (:console_on("1", nob_from_floor), :console_off("1")),
  ]
  for (one, other) in pairs {
    rows: List<Event> = [event(1, one), event(1, other)]
    expect in_order(rows) == rows
    expect in_order(rows.reversed()) == rows.reversed()
  }
}

test "at one instant, seats come first, then microphones, chair, agenda, queue and languages" {
  actions: List<Action> = [
    each(Action.seat("7", "Anne"), :lectern("L")),
    each(Action.mic_on(:personal("Anne")), :mic_off(:personal("Anne"))),
    :chair("Tom"),
    each(Action.agenda("Budget"), :adjourn),
    each(Action.request("Anne"), :withdraw("Anne"), :recognize("Anne", :reply), :end("Anne")),
    each(Action.speaks("Anne", "sme"), :console_on("1", nob_from_floor), :console_off("1")),
  ]
  instant = actions.map(action => event(1, action))
  expect in_order(instant.reversed()) == instant
}
