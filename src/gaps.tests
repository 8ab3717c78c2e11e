import ./floor { Voice }
import ./helpers { second }

fn passage(start: Int, end: Int, take reception: Reception) -> Passage {
  Passage {
    start: second(start),
    end: second(end),
    voice: Voice { person: "Anne", role: :speaker },
    turn: none,
    item: none,
    spoken: "sme",
    receptions: [:original, reception],
  }
}

fn gap(start: Int, end: Int, take reason: Reception) -> Gap {
  Gap { start: second(start), end: second(end), reason }
}

test "neighboring passages make one gap, in the language that missed them" {
  passages = [
    passage(0, 5, :direct),
    passage(5, 6, :no_interpreter),
    passage(6, 9, :no_interpreter),
  ]
  expect find(passages, 0).is_empty()
  expect find(passages, 1) == [gap(5, 9, :no_interpreter)]
}

test "a pause or a new reason starts another gap" {
  passages = [
    passage(0, 5, :no_interpreter),
    passage(6, 9, :no_interpreter),
    passage(9, 12, :dead_channel("nob")),
  ]
  expect find(passages, 1)
    == [gap(0, 5, :no_interpreter), gap(6, 9, :no_interpreter), gap(9, 12, :dead_channel("nob"))]
}
