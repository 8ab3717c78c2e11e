// Generated debates go through the command, and every printed cell is compared with the model's.
import server/scenarios
import ../helpers { cells, csv_of }
import ../model {
  BoothRound, FewBreakRounds, FewRounds, FewSeatedRounds, FewTurnRounds, Member, Mic, NameRound,
  SeatedRound, Step,
}
import ../printout
import ./runner { run_files }

// The command gets one file for each system.
fn expect_as_modeled(steps: [Step], per_instant: Int, seconds_apart: Int = 1) {
  log = model.log_of(steps, per_instant, seconds_apart)
  var files = List<(Text, Text)>()
  for system in [4, 2, 1, 3, 0, 5] {
    files.push(("{system}.csv", csv_of(log.filter(row => model.system_of(row.action) == system))))
  }

  printed = run_files(files, "sme,nob,sma")
  expect printed.exit_code == 0 and printed.stderr == ""
  expect printed.stdout.lines().map(cells)
    == printout.expected(model.halls_of(steps, per_instant, seconds_apart))
}

test "every printed cell is what the model gives" (rounds: List<(Step, Member)>) with scenarios {
  var steps = model.steps_of(rounds)
  _ = steps.pop()  // With no adjournment, the logs may end in the middle of a speech.
  per_second = each(1, 3)
  expect_as_modeled(steps, per_second)
}

// The paces make stretches of just 5 seconds, and of just over.
test "every printed cell is what the model gives, when both microphones are on for long" (
  rounds: FewRounds,
) with scenarios {
  opening: List<Step> = [
    :chair(:tom),
    :recognize(:anne, :speech),
    :switch_on(:tom),
    :switch_on(:anne),
  ]
  steps = opening + model.with_switches(rounds)
  (per_instant, seconds_apart) = each((1, 3), (2, 5))
  expect_as_modeled(steps, per_instant, seconds_apart)
}

// The paces end the 30 seconds at an instant that has rows, and between two such instants.
test "every printed cell is what the model gives, when the chair cuts in and stays on" (
  rounds: FewRounds,
) with scenarios {
  opening: List<Step> = [
    :chair(:tom),
    :recognize(:anne, :speech),
    :switch_on(:anne),
    :switch_on(:tom),
  ]
  steps = opening + model.with_switches(rounds)
  (per_instant, seconds_apart) = each((1, 15), (1, 16), (3, 30))
  expect_as_modeled(steps, per_instant, seconds_apart)
}

const seated_opening: List<Step> = [
  :seat(:one, :tom),
  :seat(:two, :anne),
  :lectern(:three),
  :chair(:tom),
  :recognize(:anne, :speech),
]

test "every printed cell is what the model gives, in a hall that logs by seat" (
  rounds: List<(SeatedRound, Mic)>,
) with scenarios {
  steps = seated_opening + model.seated_steps(rounds)
  per_second = each(1, 2, 4)
  expect_as_modeled(steps, per_second)
}

// The paces reach the limits of 5 and 30 seconds, and go just past them.
test "every printed cell is what the model gives, when a hall's microphones are on for long" (
  rounds: FewSeatedRounds,
) with scenarios {
  steps = seated_opening + model.seated_steps(rounds)
  (per_instant, seconds_apart) = each((1, 3), (2, 5), (1, 15), (2, 16))
  expect_as_modeled(steps, per_instant, seconds_apart)
}

// The paces make ties with the adjournment, and stretches of just 5 seconds and of just over.
test "every printed cell is what the model gives, in a break" (rounds: FewBreakRounds)
    with scenarios {
  steps = seated_opening + model.break_steps(rounds)
  (per_instant, seconds_apart) = each((1, 3), (2, 5), (3, 6))
  expect_as_modeled(steps, per_instant, seconds_apart)
}

// The paces put a switch at the instant of a turn's start or end, 5 seconds before, and just over.
test "every printed cell is what the model gives, when lecterns come on as turns end" (
  rounds: FewTurnRounds,
) with scenarios {
  steps = model.turn_steps(rounds)
  (per_instant, seconds_apart) = each((1, 1), (1, 5), (1, 6), (2, 2), (3, 2))
  expect_as_modeled(steps, per_instant, seconds_apart)
}

test "every printed cell is what the model gives, when rows name people who take no part" (
  before: List<NameRound>,
  after: List<NameRound>,
) with scenarios {
  steps = model.name_steps(before, after)
  per_second = each(1, 3)
  expect_as_modeled(steps, per_second)
}

test "every printed cell is what the model gives, when consoles take relay by name" (
  rounds: List<BoothRound>,
) with scenarios {
  steps = model.booth_steps(rounds)
  per_second = each(1, 2, 3)
  expect_as_modeled(steps, per_second)
}
