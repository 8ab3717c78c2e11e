// These tests run the real main on a simulated machine.
import server/scenarios { CommandResult, run_command, write_file }
import ./helpers { cells, csv_of }
import ./model {
  BoothRound, FewBreakRounds, FewRounds, FewSeatedRounds, FewTurnRounds, Member, Mic, NameRound,
  SeatedRound, Step,
}
import ./printout

const sample: [(Str, [u8])] = embed "../sample/"
const sample_index: [u8] = embed "../sample/index.txt"
const by_seat_index: [u8] = embed "../sample/by_seat/index.txt"
const by_name_index: [u8] = embed "../sample/by_name/index.txt"

fn with_sample(scene: fn()) { scenarios.run(main, autostart: false, files: sample, scene) }

// Runs the command on these files, each a name and its text, on a disk that has no others.
fn run_files(files: List<(Text, Text)>, languages: Str) -> CommandResult {
  var printed: CommandResult? = none
  scenarios.run(main, autostart: false, () => {
    for (name, text) in files { write_file(name, text) }
    printed = run_command("-l {languages} {files.map(((name, _)) => name).join(" ")}")
  })

  printed else panic("the scene didn't run")
}

fn run_log(log: Str, languages: Str = "sme") -> CommandResult {
  run_files([("log.csv", log)], languages)
}

// Tom chairs a debate on the budget, which goes into Norwegian. Only Eva doesn't speak North Sámi.
const debate_opening = """
  time,event,who,item,source,language
  2027-01-07 09:00:00,chair,Tom,,,
  2027-01-07 09:00:00,agenda,,Budget,,
  2027-01-07 09:00:00,speaks,Tom,,,sme
  2027-01-07 09:00:00,speaks,Anne,,,sme
  2027-01-07 09:00:00,speaks,Nils,,,sme
  2027-01-07 09:00:00,speaks,Eva,,,nob
  2027-01-07 09:00:00,console_on,north,,floor,nob
  """

// Runs the command on that opening, and then this log.
fn run_debate(log: Str, languages: Str = "sme,nob") -> CommandResult {
  run_files([("opening.csv", debate_opening), ("log.csv", log)], languages)
}

// The start of a log from a hall with three seats and a lectern.
const seating_plan = """
  time,event,who,item,source,language,mic
  2027-01-07 09:00:00,seat,Tom,,,,1
  2027-01-07 09:00:00,seat,Anne,,,,7
  2027-01-07 09:00:00,seat,Nils,,,,8
  2027-01-07 09:00:00,lectern,,,,,L
  """

test "the sample day, with its files in any order" with scenarios {
  files = each(
    "agenda.csv consoles.csv microphones.csv queue.csv",
    "queue.csv microphones.csv consoles.csv agenda.csv",
  )
  with_sample(() => {
    expect run_command("--languages sme,nob,sma {files}")
      == CommandResult { stdout: sample_index.utf8_lossy() }
  })
}

test "the sample day, by seat" with scenarios {
  files = "by_seat/microphones.csv by_seat/seats.csv agenda.csv consoles.csv queue.csv"
  with_sample(() => {
    expect run_command("--languages sme,nob,sma {files}")
      == CommandResult { stdout: by_seat_index.utf8_lossy() }
  })
}

test "the sample day, with relay by name" with scenarios {
  files = "by_name/consoles.csv agenda.csv microphones.csv queue.csv"
  with_sample(() => {
    expect run_command("--languages sme,nob,sma {files}")
      == CommandResult { stdout: by_name_index.utf8_lossy() }
  })
}

test "a sitting that runs past midnight shows its dates" with scenarios {
  expect run_log("""
    time,event,who,language
    2027-01-07 23:00:00,speaks,Anne,SME
    2027-01-07 23:00:00,reply,Anne,
    2027-01-07 23:00:00,mic_on,Anne,
    2027-01-08 00:01:02.050,mic_off,Anne,
    """).stdout
    == """
      Index of the debate, 2027-01-07 to 2027-01-08
      Meeting languages: sme

      Before the first item
        From                 To                              Time  Entry    Who   Spoken  Interpreted  Unavailable
        2027-01-07 23:00:00  2027-01-08 00:01:02.050  1:01:02.050  reply 1  Anne  sme     -            -

      Unavailable passages
        None.

      Speaking times
        Who   Speeches  Replies         Time  As chair
        Anne         0        1  1:01:02.050      0:00

      """
}

test "a log with no debate" with scenarios {
  expect run_log("time,event,who,language\n") == CommandResult { stdout: "Nobody had the floor.\n" }
}

test "microphones with no queue give no speeches, but aren't hidden" with scenarios {
  log = """
    time,event,who,language
    2027-01-07 09:00:00,mic_on,Anne,
    2027-01-07 09:05:00,mic_off,Anne,
    """
  expect run_log(log).stdout == """
    Index of the debate, 2027-01-07
    Meeting languages: sme

    Nobody had the floor.

    To check
      From      To        Who   What
      09:00:00  09:05:00  Anne  microphone on without the floor, so not counted

    """
}

test "a log can't send control codes to the terminal" with scenarios {
  log = """
    time,event,who,item
    2027-01-07 09:00:00,agenda,,A\u{1b}[2J
    2027-01-07 09:00:00,speech,B\u{1b}[2J,
    2027-01-07 09:00:00,mic_on,B\u{1b}[2J,
    2027-01-07 09:00:09,adjourn,,
    """
  stdout = run_log(log).stdout
  expect stdout.contains("speech 1") and not stdout.contains("\u{1b}")
}

test "a bad row stops the run before anything is printed" with scenarios {
  log = """
    time,event,who,language
    2027-01-07 09:00:00,chair,Tom,
    09:00:01,mic_on,Tom,
    """
  expect run_log(log) == CommandResult {
    exit_code: 1,
    stderr: "speeches: log.csv:3: \"09:00:01\" isn't a time like 2027-01-07 09:30:00\n",
  }
}

test "a bad row stops the run, wherever it is in whichever file" with scenarios {
  (row, message) = each(
    ("2027-01-07 09:00:00,mic_up,Anne,", `"mic_up" isn't a known event`),
    ("2027-01-07 09:00:00,,Anne,", `this row needs a value under "event"`),
    (",mic_on,Anne,", `this row needs a value under "time"`),
    ("2027-01-07 09:00:00,agenda,,", `there's no column called "item"`),
    ("2027-01-07 09:00:00,speaks,Anne,Floor", `"floor" can be a source, but not a language`),
    (`2027-01-07 09:00:00,mic_on,"Anne,`, "a quote isn't closed"),
  )
  files = each("log.csv queue.csv", "queue.csv log.csv")
  good = "2027-01-07 09:00:00,chair,Tom,\n"
  before = each(0, 1, 30)
  after = each(0, 1)
  with_sample(() => {
    write_file(
      "log.csv",
      "time,event,who,language\n{good.repeat(before)}{row}\n{good.repeat(after)}",
    )
    expect run_command("-l sme {files}")
      == CommandResult { exit_code: 1, stderr: "speeches: log.csv:{before + 2}: {message}\n" }
  })
}

test "a switch that names neither a person nor a microphone stops the run" with scenarios {
  log = """
    time,event,who,mic
    2027-01-07 09:00:00,seat,Anne,7
    2027-01-07 09:00:05,mic_on,,7
    2027-01-07 09:00:10,mic_off,,
    """
  expect run_log(log) == CommandResult {
    exit_code: 1,
    stderr: "speeches: log.csv:4: this row needs a value under \"who\" or \"mic\"\n",
  }
}

test "a seat with nobody in it stops the run" with scenarios {
  log = """
    time,event,who,mic
    2027-01-07 09:00:00,lectern,,L
    2027-01-07 09:00:00,seat,,7
    """
  expect run_log(log) == CommandResult {
    exit_code: 1,
    stderr: "speeches: log.csv:3: this row needs a value under \"who\"\n",
  }
}

test "a language that's named twice counts once" with scenarios {
  with_sample(() => {
    expect run_command("-l sme,nob,SME,sma agenda.csv consoles.csv microphones.csv queue.csv")
      == CommandResult { stdout: sample_index.utf8_lossy() }
  })
}

test "a wrong command line or a missing file exits with 2" with scenarios {
  with_sample(() => {
    expect run_command("-l sme gone.csv")
      == CommandResult { exit_code: 2, stderr: "speeches: gone.csv: no such file or folder\n" }
    expect run_command("-l sme,floor queue.csv") == CommandResult {
      exit_code: 2,
      stderr: "speeches: --languages: \"floor\" can't be a language\n",
    }

    for wrong in ["queue.csv", "-l sme", "-l sme, queue.csv", "-l sme -l nob queue.csv"] {
      expect run_command(wrong).exit_code == 2
    }
  })
}

// Runs the command on these steps, from one file for each system, and compares every printed cell
// with the model's.
fn expect_as_modeled(steps: [Step], per_instant: Int, seconds_apart: Int = 1) {
  log = model.log_of(steps, per_instant, seconds_apart)
  var files = List<(Text, Text)>()
  for system in [4, 2, 1, 3, 0, 5] {
    files.push(("{system}.csv", csv_of(log.filter(row => model.system_of(row.action) == system))))
  }

  printed = run_files(files, "sme,nob,sma")
  expect printed.exit_code == 0 and printed.stderr == ""
  expect printed.stdout.lines().map(cells)
    == printout.expected(model.halls_of(steps, per_instant, seconds_apart))
}

test "every printed cell is what the model gives" (rounds: List<(Step, Member)>) with scenarios {
  var steps = model.steps_of(rounds)
  _ = steps.pop()  // With no adjournment, the logs may end in the middle of a speech.
  per_second = each(1, 3)
  expect_as_modeled(steps, per_second)
}

// The paces make stretches of just 5 seconds, and of just over.
test "every printed cell is what the model gives, when both microphones are on for long" (
  rounds: FewRounds,
) with scenarios {
  opening: List<Step> = [
    :chair(:tom),
    :recognize(:anne, :speech),
    :switch_on(:tom),
    :switch_on(:anne),
  ]
  steps = opening + model.with_switches(rounds)
  (per_instant, seconds_apart) = each((1, 3), (2, 5))
  expect_as_modeled(steps, per_instant, seconds_apart)
}

// The paces end the 30 seconds at an instant that has rows, and between two such instants.
test "every printed cell is what the model gives, when the chair cuts in and stays on" (
  rounds: FewRounds,
) with scenarios {
  opening: List<Step> = [
    :chair(:tom),
    :recognize(:anne, :speech),
    :switch_on(:anne),
    :switch_on(:tom),
  ]
  steps = opening + model.with_switches(rounds)
  (per_instant, seconds_apart) = each((1, 15), (1, 16), (3, 30))
  expect_as_modeled(steps, per_instant, seconds_apart)
}

const seated_opening: List<Step> = [
  :seat(:one, :tom),
  :seat(:two, :anne),
  :lectern(:three),
  :chair(:tom),
  :recognize(:anne, :speech),
]

test "every printed cell is what the model gives, in a hall that logs by seat" (
  rounds: List<(SeatedRound, Mic)>,
) with scenarios {
  steps = seated_opening + model.seated_steps(rounds)
  per_second = each(1, 2, 4)
  expect_as_modeled(steps, per_second)
}

// The paces reach the limits of 5 and 30 seconds, and go just past them.
test "every printed cell is what the model gives, when a hall's microphones are on for long" (
  rounds: FewSeatedRounds,
) with scenarios {
  steps = seated_opening + model.seated_steps(rounds)
  (per_instant, seconds_apart) = each((1, 3), (2, 5), (1, 15), (2, 16))
  expect_as_modeled(steps, per_instant, seconds_apart)
}

// The paces make ties with the adjournment, and stretches of just 5 seconds and of just over.
test "every printed cell is what the model gives, in a break" (rounds: FewBreakRounds)
    with scenarios {
  steps = seated_opening + model.break_steps(rounds)
  (per_instant, seconds_apart) = each((1, 3), (2, 5), (3, 6))
  expect_as_modeled(steps, per_instant, seconds_apart)
}

// The paces put a switch at the instant of a turn's start or end, 5 seconds before, and just over.
test "every printed cell is what the model gives, when lecterns come on as turns end" (
  rounds: FewTurnRounds,
) with scenarios {
  steps = model.turn_steps(rounds)
  (per_instant, seconds_apart) = each((1, 1), (1, 5), (1, 6), (2, 2), (3, 2))
  expect_as_modeled(steps, per_instant, seconds_apart)
}

test "every printed cell is what the model gives, when rows name people who take no part" (
  before: List<NameRound>,
  after: List<NameRound>,
) with scenarios {
  steps = model.name_steps(before, after)
  per_second = each(1, 3)
  expect_as_modeled(steps, per_second)
}

test "every printed cell is what the model gives, when consoles take relay by name" (
  rounds: List<BoothRound>,
) with scenarios {
  steps = model.booth_steps(rounds)
  per_second = each(1, 2, 3)
  expect_as_modeled(steps, per_second)
}

test "two stray quotes can't hide the speech between them" with scenarios {
  log = """
    time,event,who,note
    2027-01-07 09:00:00,chair,Tom,
    2027-01-07 09:00:05,speech,Anne,
    2027-01-07 09:00:10,mic_on,Anne,
    2027-01-07 09:02:00,mic_off,Anne,"thanks
    2027-01-07 09:02:05,speech,Nils,
    2027-01-07 09:02:10,mic_on,Nils,
    2027-01-07 09:05:00,mic_off,Nils,done"
    2027-01-07 09:05:10,adjourn,,
    """
  expect run_log(log) == CommandResult {
    exit_code: 1,
    stderr: "speeches: log.csv:5: a quoted cell runs on past the end of the line\n",
  }
}

test "a misspelled console and a lost switch change no figure, but are pointed out" with scenarios {
  log = """
    time,event,who,item,source,language
    2027-01-07 09:00:10,speech,Anne,,,
    2027-01-07 09:00:10,mic_on,Anne,,,
    2027-01-07 09:01:00,console_off,nroth,,,
    2027-01-07 09:02:00,mic_off,Anne,,,
    2027-01-07 09:04:00,mic_off,Anne,,,
    2027-01-07 09:04:05,adjourn,,,,
    2027-01-07 09:04:10,console_off,north,,,
    """
  stdout = """
    Index of the debate, 2027-01-07
    Meeting languages: sme, nob

    Item: Budget
      From      To        Time  Entry     Who   Spoken  Interpreted  Unavailable
      09:00:10  09:02:00  1:50  speech 1  Anne  sme     nob          -

    Unavailable passages
      None.

    Speaking times
      Who   Speeches  Replies  Time  As chair
      Anne         1        0  1:50      0:00

    To check
      From      To  Who    What
      09:01:00  -   nroth  switched off, but wasn't on
      09:04:00  -   Anne   switched off, but wasn't on

    """
  expect run_debate(log) == CommandResult { stdout }
}

test "a chair who's on for more than 5 seconds of a turn, without the floor, is pointed out"
    with scenarios {
  log = """
    time,event,who,item,source,language
    2027-01-07 09:00:00,mic_on,Tom,,,
    2027-01-07 09:00:10,speech,Anne,,,
    2027-01-07 09:00:12,mic_on,Anne,,,
    2027-01-07 09:02:00,mic_off,Anne,,,
    2027-01-07 09:02:30,mic_off,Tom,,,
    2027-01-07 09:02:35,reply,Nils,,,
    2027-01-07 09:02:40,mic_on,Tom,,,
    2027-01-07 09:02:40,mic_on,Nils,,,
    2027-01-07 09:02:46,mic_off,Tom,,,
    2027-01-07 09:03:40,mic_off,Nils,,,
    2027-01-07 09:03:42,mic_on,Tom,,,
    2027-01-07 09:03:45,reply,Anne,,,
    2027-01-07 09:03:47,mic_on,Anne,,,
    2027-01-07 09:03:52,mic_off,Tom,,,
    2027-01-07 09:04:30,mic_off,Anne,,,
    2027-01-07 09:04:35,adjourn,,,,
    """
  stdout = """
    Index of the debate, 2027-01-07
    Meeting languages: sme, nob

    Item: Budget
      From      To        Time  Entry         Who   Spoken  Interpreted  Unavailable
      09:00:00  09:00:12  0:12  chair         Tom   sme     nob          -
      09:00:12  09:02:00  1:48  speech 1      Anne  sme     nob          -
      09:02:40  09:03:40  1:00  reply 2 to 1  Nils  sme     nob          -
      09:03:42  09:03:47  0:05  chair         Tom   sme     nob          -
      09:03:47  09:04:30  0:43  reply 3 to 1  Anne  sme     nob          -

    Unavailable passages
      None.

    Speaking times
      Who   Speeches  Replies  Time  As chair
      Tom          0        0  0:00      0:17
      Anne         1        1  2:31      0:00
      Nils         0        1  1:00      0:00

    To check
      From      To        Who  What
      09:00:12  09:02:30  Tom  taken as left on, but the chair may have been speaking
      09:02:40  09:02:46  Tom  taken as left on, but the chair may have been speaking

    """
  expect run_debate(log) == CommandResult { stdout }
}

test "a chair who cuts in and forgets to switch off takes only 30 seconds of the speech"
    with scenarios {
  log = """
    time,event,who,item,source,language
    2027-01-07 09:00:10,speech,Anne,,,
    2027-01-07 09:00:12,mic_on,Anne,,,
    2027-01-07 09:00:13,mic_on,Tom,,,
    2027-01-07 09:09:50,mic_off,Tom,,,
    2027-01-07 09:10:00,mic_off,Anne,,,
    2027-01-07 09:10:05,adjourn,,,,
    """
  stdout = """
    Index of the debate, 2027-01-07
    Meeting languages: sme, nob

    Item: Budget
      From      To        Time  Entry              Who   Spoken  Interpreted  Unavailable
      09:00:12  09:10:00  9:18  speech 1           Anne  sme     nob          -
      09:00:13  09:00:43  0:30  interruption in 1  Tom   sme     nob          -

    Unavailable passages
      None.

    Speaking times
      Who   Speeches  Replies  Time  As chair
      Anne         1        0  9:18      0:00
      Tom          0        0  0:00      0:30

    To check
      From      To        Who  What
      09:00:13  09:00:43  Tom  counted as an interruption, but the microphone may have been left on
      09:00:43  09:09:50  Tom  taken as left on, but the chair may have been speaking

    """
  expect run_debate(log) == CommandResult { stdout }
}

test "each switching on has its own 30 seconds, with no limit once the speaker is off"
    with scenarios {
  log = """
    time,event,who,item,source,language
    2027-01-07 09:00:10,speech,Anne,,,
    2027-01-07 09:00:10,mic_on,Anne,,,
    2027-01-07 09:01:00,mic_on,Tom,,,
    2027-01-07 09:01:30,mic_off,Tom,,,
    2027-01-07 09:02:00,mic_on,Tom,,,
    2027-01-07 09:02:35,mic_off,Tom,,,
    2027-01-07 09:03:00,mic_on,Tom,,,
    2027-01-07 09:03:30,mic_off,Anne,,,
    2027-01-07 09:05:00,mic_off,Tom,,,
    2027-01-07 09:05:05,mic_on,Anne,,,
    2027-01-07 09:06:00,mic_off,Anne,,,
    2027-01-07 09:06:05,adjourn,,,,
    """
  stdout = """
    Index of the debate, 2027-01-07
    Meeting languages: sme, nob

    Item: Budget
      From      To        Time  Entry              Who   Spoken  Interpreted  Unavailable
      09:00:10  09:06:00  2:45  speech 1           Anne  sme     nob          -
      09:01:00  09:01:30  0:30  interruption in 1  Tom   sme     nob          -
      09:02:00  09:02:30  0:30  interruption in 1  Tom   sme     nob          -
      09:03:00  09:05:00  2:00  interruption in 1  Tom   sme     nob          -

    Unavailable passages
      None.

    Speaking times
      Who   Speeches  Replies  Time  As chair
      Anne         1        0  2:45      0:00
      Tom          0        0  0:00      3:00

    To check
      From      To        Who  What
      09:02:00  09:02:30  Tom  counted as an interruption, but the microphone may have been left on

    """
  expect run_debate(log) == CommandResult { stdout }
}

test "a repeated mic_on doesn't restart the 30 seconds, and a gap is shared out at their end"
    with scenarios {
  log = """
    time,event,who,item,source,language
    2027-01-07 09:00:10,speech,Anne,,,
    2027-01-07 09:00:10,mic_on,Anne,,,
    2027-01-07 09:01:00,mic_on,Tom,,,
    2027-01-07 09:01:20,mic_on,Tom,,,
    2027-01-07 09:01:25,console_off,north,,,
    2027-01-07 09:01:40,console_on,north,,floor,nob
    2027-01-07 09:02:00,mic_off,Anne,,,
    2027-01-07 09:02:20,mic_on,Anne,,,
    2027-01-07 09:03:00,mic_off,Anne,,,
    2027-01-07 09:03:10,end,Anne,,,
    2027-01-07 09:03:25,mic_off,Tom,,,
    2027-01-07 09:03:30,adjourn,,,,
    """
  stdout = """
    Index of the debate, 2027-01-07
    Meeting languages: sme, nob

    Item: Budget
      From      To        Time  Entry              Who   Spoken  Interpreted  Unavailable
      09:00:10  09:03:00  2:00  speech 1           Anne  sme     nob (part)   nob 0:10
      09:01:00  09:01:30  0:30  interruption in 1  Tom   sme     nob (part)   nob 0:05
      09:03:10  09:03:25  0:15  chair              Tom   sme     nob          -

    Unavailable passages
      From      To        Time  Language  Entry              Who   Why
      09:01:25  09:01:30  0:05  nob       interruption in 1  Tom   no interpreter was on
      09:01:30  09:01:40  0:10  nob       speech 1           Anne  no interpreter was on

    Speaking times
      Who   Speeches  Replies  Time  As chair
      Anne         1        0  2:00      0:00
      Tom          0        0  0:00      0:45

    To check
      From      To        Who  What
      09:01:00  09:01:30  Tom  counted as an interruption, but the microphone may have been left on
      09:01:30  09:03:10  Tom  taken as left on, but the chair may have been speaking

    """
  expect run_debate(log) == CommandResult { stdout }
}

test "a hall's own log is read with a seating plan, from a file that comes after it"
    with scenarios {
  mics = """
    time,event,mic
    2027-01-07 09:00:00,mic_on,1
    2027-01-07 09:00:10,mic_off,1
    2027-01-07 09:00:20,mic_on,l
    2027-01-07 09:01:00,mic_on,1
    2027-01-07 09:01:10,mic_off,1
    2027-01-07 09:02:00,mic_on,8
    2027-01-07 09:02:04,mic_off,8
    2027-01-07 09:03:20,mic_off,l
    2027-01-07 09:03:40,mic_on,l
    2027-01-07 09:05:40,mic_off,l
    2027-01-07 09:05:50,mic_on,7
    2027-01-07 09:06:50,mic_off,7
    """
  debate = """
    time,event,who,item,source,language
    2027-01-07 09:00:00,chair,Tom,,,
    2027-01-07 09:00:00,agenda,,Budget,,
    2027-01-07 09:00:00,speaks,Tom,,,sme
    2027-01-07 09:00:00,speaks,Anne,,,sme
    2027-01-07 09:00:00,speaks,Nils,,,sme
    2027-01-07 09:00:00,console_on,north,,floor,nob
    2027-01-07 09:00:10,speech,Anne,,,
    2027-01-07 09:03:25,speech,Nils,,,
    2027-01-07 09:05:45,reply,Anne,,,
    2027-01-07 09:07:00,adjourn,,,,
    """
  seats = """
    time,event,mic,who
    2027-01-07 09:00:00,seat,1,Tom
    2027-01-07 09:00:00,seat,7,Anne
    2027-01-07 09:00:00,seat,8,Nils
    2027-01-07 09:00:00,lectern,L,
    """
  stdout = """
    Index of the debate, 2027-01-07
    Meeting languages: sme, nob

    Item: Budget
      From      To        Time  Entry              Who   Spoken  Interpreted  Unavailable
      09:00:00  09:00:10  0:10  chair              Tom   sme     nob          -
      09:00:20  09:03:20  2:50  speech 1           Anne  sme     nob          -
      09:01:00  09:01:10  0:10  interruption in 1  Tom   sme     nob          -
      09:03:40  09:05:40  2:00  speech 2           Nils  sme     nob          -
      09:05:50  09:06:50  1:00  reply 3 to 2       Anne  sme     nob          -

    Unavailable passages
      None.

    Speaking times
      Who   Speeches  Replies  Time  As chair
      Tom          0        0  0:00      0:20
      Anne         1        1  3:50      0:00
      Nils         1        0  2:00      0:00

    To check
      From      To        Who   What
      09:02:00  09:02:04  Nils  microphone on without the floor, so not counted

    """
  expect run_files([("mics.csv", mics), ("debate.csv", debate), ("seats.csv", seats)], "sme,nob")
    == CommandResult { stdout }
}

test "moving between seat and lectern makes one speech, and takes the floor back" with scenarios {
  log = """
    {seating_plan}
    2027-01-07 09:00:05,mic_on,,,,,7
    2027-01-07 09:00:10,speech,Anne,,,,
    2027-01-07 09:00:10,mic_on,,,,,L
    2027-01-07 09:00:30,mic_off,,,,,7
    2027-01-07 09:01:00,mic_on,,,,,1
    2027-01-07 09:01:08,mic_on,,,,,7
    2027-01-07 09:01:10,mic_off,,,,,1
    2027-01-07 09:01:20,mic_off,,,,,L
    2027-01-07 09:02:10,mic_off,,,,,7
    2027-01-07 09:02:15,adjourn,,,,,
    """
  stdout = """
    Index of the debate, 2027-01-07
    Meeting languages: sme, nob

    Item: Budget
      From      To        Time  Entry              Who   Spoken  Interpreted  Unavailable
      09:00:10  09:02:10  1:52  speech 1           Anne  sme     nob          -
      09:01:00  09:01:08  0:08  interruption in 1  Tom   sme     nob          -

    Unavailable passages
      None.

    Speaking times
      Who   Speeches  Replies  Time  As chair
      Anne         1        0  1:52      0:00
      Tom          0        0  0:00      0:08

    To check
      From      To        Who   What
      09:00:05  09:00:10  Anne  microphone on without the floor, so not counted
      09:01:00  09:01:08  Tom   counted as an interruption, but the microphone may have been left on

    """
  expect run_debate(log) == CommandResult { stdout }
}

test "a lectern stays on through replies from the seats" with scenarios {
  log = """
    {seating_plan}
    2027-01-07 09:00:10,speech,Anne,,,,
    2027-01-07 09:00:20,mic_on,,,,,L
    2027-01-07 09:03:20,reply,Nils,,,,
    2027-01-07 09:03:23,mic_on,,,,,8
    2027-01-07 09:04:10,mic_off,,,,,8
    2027-01-07 09:04:15,reply,Anne,,,,
    2027-01-07 09:05:00,reply,Nils,,,,
    2027-01-07 09:05:00,mic_on,,,,,8
    2027-01-07 09:05:30,mic_off,,,,,8
    2027-01-07 09:05:40,end,Nils,,,,
    2027-01-07 09:05:50,mic_on,,,,,1
    2027-01-07 09:06:10,mic_off,,,,,1
    2027-01-07 09:06:16,mic_off,,,,,L
    2027-01-07 09:06:20,adjourn,,,,,
    """
  stdout = """
    Index of the debate, 2027-01-07
    Meeting languages: sme, nob

    Item: Budget
      From      To        Time  Entry         Who   Spoken  Interpreted  Unavailable
      09:00:20  09:03:20  3:00  speech 1      Anne  sme     nob          -
      09:03:20  09:04:10  0:50  reply 2 to 1  Nils  sme     nob          -
      09:04:15  09:05:00  0:45  reply 3 to 1  Anne  sme     nob          -
      09:05:00  09:05:30  0:30  reply 4 to 1  Nils  sme     nob          -
      09:05:50  09:06:10  0:20  chair         Tom   sme     nob          -

    Unavailable passages
      None.

    Speaking times
      Who   Speeches  Replies  Time  As chair
      Anne         1        1  3:45      0:00
      Nils         0        2  1:20      0:00
      Tom          0        0  0:00      0:20

    To check
      From      To        Who    What
      09:05:30  09:05:50  mic L  on, but nobody's, so not counted
      09:06:10  09:06:16  mic L  on, but nobody's, so not counted

    """
  expect run_debate(log) == CommandResult { stdout }
}

test "a substitute takes over a live seat, and leaves it on" with scenarios {
  log = """
    {seating_plan}
    2027-01-07 09:00:00,speaks,Åsa,,,sme,
    2027-01-07 09:00:10,speech,Åsa,,,,
    2027-01-07 09:00:12,mic_on,,,,,7
    2027-01-07 09:00:20,seat,Åsa,,,,7
    2027-01-07 09:01:20,seat,Åsa,,,,9
    2027-01-07 09:01:30,mic_on,,,,,9
    2027-01-07 09:02:30,mic_off,,,,,9
    2027-01-07 09:02:35,adjourn,,,,,
    2027-01-07 09:02:40,mic_off,,,,,7
    """
  stdout = """
    Index of the debate, 2027-01-07
    Meeting languages: sme, nob

    Item: Budget
      From      To        Time  Entry     Who  Spoken  Interpreted  Unavailable
      09:00:20  09:02:30  2:00  speech 1  Åsa  sme     nob          -

    Unavailable passages
      None.

    Speaking times
      Who  Speeches  Replies  Time  As chair
      Åsa         1        0  2:00      0:00

    To check
      From      To        Who    What
      09:00:12  09:00:20  Anne   microphone on without the floor, so not counted
      09:01:20  09:02:40  mic 7  on, but nobody's, so not counted

    """
  expect run_debate(log) == CommandResult { stdout }
}

test "a live microphone that passes to the chair doesn't interrupt" with scenarios {
  log = """
    {seating_plan}
    2027-01-07 09:00:10,speech,Anne,,,,
    2027-01-07 09:00:10,mic_on,,,,,L
    2027-01-07 09:01:00,mic_on,,,,,8
    2027-01-07 09:01:10,seat,Tom,,,,8
    2027-01-07 09:01:20,mic_off,,,,,8
    2027-01-07 09:01:50,mic_on,,,,,1
    2027-01-07 09:02:00,chair,Nils,,,,
    2027-01-07 09:02:00,seat,Nils,,,,1
    2027-01-07 09:02:20,mic_off,,,,,1
    2027-01-07 09:02:30,mic_on,,,,,1
    2027-01-07 09:02:40,mic_off,,,,,1
    2027-01-07 09:03:10,mic_off,,,,,L
    2027-01-07 09:03:15,adjourn,,,,,
    """
  stdout = """
    Index of the debate, 2027-01-07
    Meeting languages: sme, nob

    Item: Budget
      From      To        Time  Entry              Who   Spoken  Interpreted  Unavailable
      09:00:10  09:03:10  2:50  speech 1           Anne  sme     nob          -
      09:02:30  09:02:40  0:10  interruption in 1  Nils  sme     nob          -

    Unavailable passages
      None.

    Speaking times
      Who   Speeches  Replies  Time  As chair
      Anne         1        0  2:50      0:00
      Nils         0        0  0:00      0:10

    To check
      From      To        Who    What
      09:01:00  09:01:10  Nils   microphone on without the floor, so not counted
      09:01:10  09:01:20  Tom    taken as left on, but the chair may have been speaking
      09:01:50  09:02:00  mic 1  on, but nobody's, so not counted
      09:02:00  09:02:20  Nils   taken as left on, but the chair may have been speaking

    """
  expect run_debate(log) == CommandResult { stdout }
}

test "a switch that names a person is of a separate microphone" with scenarios {
  log = """
    {seating_plan}
    2027-01-07 09:00:10,speech,Anne,,,,
    2027-01-07 09:00:10,mic_on,Anne,,,,8
    2027-01-07 09:00:30,mic_on,,,,,12
    2027-01-07 09:00:36,mic_off,,,,,12
    2027-01-07 09:00:40,mic_off,,,,,7
    2027-01-07 09:00:50,mic_on,,,,,12
    2027-01-07 09:00:55,mic_off,,,,,12
    2027-01-07 09:01:10,mic_off,Anne,,,,
    2027-01-07 09:01:15,speech,Nils,,,,
    2027-01-07 09:01:20,mic_on,,,,,L
    2027-01-07 09:01:50,mic_off,Nils,,,,
    2027-01-07 09:02:20,mic_off,,,,,L
    2027-01-07 09:02:25,adjourn,,,,,
    """
  stdout = """
    Index of the debate, 2027-01-07
    Meeting languages: sme, nob

    Item: Budget
      From      To        Time  Entry     Who   Spoken  Interpreted  Unavailable
      09:00:10  09:01:10  1:00  speech 1  Anne  sme     nob          -
      09:01:20  09:02:20  1:00  speech 2  Nils  sme     nob          -

    Unavailable passages
      None.

    Speaking times
      Who   Speeches  Replies  Time  As chair
      Anne         1        0  1:00      0:00
      Nils         1        0  1:00      0:00

    To check
      From      To        Who     What
      09:00:30  09:00:36  mic 12  on, but nobody's, so not counted
      09:00:40  -         mic 7   switched off, but wasn't on
      09:01:50  -         Nils    switched off, but wasn't on

    """
  expect run_debate(log) == CommandResult { stdout }
}

test "a console follows the one that it names, from a file with no source column" with scenarios {
  log = """
    time,event,who,item,source,language
    2027-01-07 09:00:00,chair,Tom,,,
    2027-01-07 09:00:00,agenda,,Budget,,
    2027-01-07 09:00:00,speaks,Anne,,,sme
    2027-01-07 09:00:00,speaks,Nils,,,nob
    2027-01-07 09:00:00,console_on,north,,floor,nob
    2027-01-07 09:00:10,speech,Anne,,,
    2027-01-07 09:00:10,mic_on,Anne,,,
    2027-01-07 09:02:10,mic_off,Anne,,,
    2027-01-07 09:02:15,reply,Nils,,,
    2027-01-07 09:02:18,console_on,north,,floor,sme
    2027-01-07 09:02:20,mic_on,Nils,,,
    2027-01-07 09:03:20,mic_off,Nils,,,
    2027-01-07 09:03:25,adjourn,,,,
    """
  south = """
    time,event,who,relay,language
    2027-01-07 09:00:00,console_on,south,NORTH,sma
    """
  stdout = """
    Index of the debate, 2027-01-07
    Meeting languages: sme, nob, sma

    Item: Budget
      From      To        Time  Entry         Who   Spoken  Interpreted       Unavailable
      09:00:10  09:02:10  2:00  speech 1      Anne  sme     nob, sma via nob  -
      09:02:20  09:03:20  1:00  reply 2 to 1  Nils  nob     sme, sma via sme  -

    Unavailable passages
      None.

    Speaking times
      Who   Speeches  Replies  Time  As chair
      Anne         1        0  2:00      0:00
      Nils         0        1  1:00      0:00

    """
  files: List<(Text, Text)> = [("log.csv", log), ("south.csv", south)]
  expect run_files(each(files, files.reversed()), "sme,nob,sma") == CommandResult { stdout }
}

test "a console follows the one that it names in the middle of a speech" with scenarios {
  // South names north before north is on, so this does without the usual opening.
  log = """
    time,event,who,item,source,language,relay
    2027-01-07 09:00:00,chair,Tom,,,,
    2027-01-07 09:00:00,agenda,,Budget,,,
    2027-01-07 09:00:00,speaks,Anne,,,sme,
    2027-01-07 09:00:00,console_on,south,,,sma,north
    2027-01-07 09:00:00,console_on,north,,floor,nob,
    2027-01-07 09:00:10,speech,Anne,,,,
    2027-01-07 09:00:10,mic_on,Anne,,,,
    2027-01-07 09:01:00,speaks,Anne,,,nob,
    2027-01-07 09:01:00,console_on,north,,floor,sme,
    2027-01-07 09:02:10,mic_off,Anne,,,,
    2027-01-07 09:02:15,adjourn,,,,,
    """
  stdout = """
    Index of the debate, 2027-01-07
    Meeting languages: sme, nob, sma

    Item: Budget
      From      To        Time  Entry     Who   Spoken    Interpreted                       Unavailable
      09:00:10  09:02:10  2:00  speech 1  Anne  sme, nob  sme, nob, sma via nob or via sme  -

    Unavailable passages
      None.

    Speaking times
      Who   Speeches  Replies  Time  As chair
      Anne         1        0  2:00      0:00

    """
  expect run_log(log, "sme,nob,sma") == CommandResult { stdout }
}

test "a gap names the console that was off" with scenarios {
  log = """
    time,event,who,item,source,language,relay
    2027-01-07 09:00:00,console_on,south,,,sma,north
    2027-01-07 09:00:10,speech,Anne,,,,
    2027-01-07 09:00:10,mic_on,Anne,,,,
    2027-01-07 09:00:40,console_off,north,,,,
    2027-01-07 09:01:00,console_on,north,,floor,nob,
    2027-01-07 09:01:30,console_off,south,,,,
    2027-01-07 09:01:40,console_on,south,,,sma,north
    2027-01-07 09:02:10,mic_off,Anne,,,,
    2027-01-07 09:02:15,adjourn,,,,,
    """
  stdout = """
    Index of the debate, 2027-01-07
    Meeting languages: sme, nob, sma

    Item: Budget
      From      To        Time  Entry     Who   Spoken  Interpreted                     Unavailable
      09:00:10  09:02:10  2:00  speech 1  Anne  sme     nob (part), sma via nob (part)  nob 0:20, sma 0:30

    Unavailable passages
      From      To        Time  Language  Entry     Who   Why
      09:00:40  09:01:00  0:20  nob       speech 1  Anne  no interpreter was on
      09:00:40  09:01:00  0:20  sma       speech 1  Anne  relay from north, which had no chain from the floor
      09:01:30  09:01:40  0:10  sma       speech 1  Anne  no interpreter was on

    Speaking times
      Who   Speeches  Replies  Time  As chair
      Anne         1        0  2:00      0:00

    """
  expect run_debate(log, "sme,nob,sma") == CommandResult { stdout }
}

test "a console that has never been on gives nothing to relay" with scenarios {
  log = """
    time,event,who,item,source,language,relay
    2027-01-07 09:00:00,console_on,south,,,sma,west
    2027-01-07 09:00:10,speech,Anne,,,,
    2027-01-07 09:00:10,mic_on,Anne,,,,
    2027-01-07 09:00:40,console_on,south,,,sma,north
    2027-01-07 09:01:10,mic_off,Anne,,,,
    2027-01-07 09:01:15,adjourn,,,,,
    """
  stdout = """
    Index of the debate, 2027-01-07
    Meeting languages: sme, nob, sma

    Item: Budget
      From      To        Time  Entry     Who   Spoken  Interpreted              Unavailable
      09:00:10  09:01:10  1:00  speech 1  Anne  sme     nob, sma via nob (part)  sma 0:30

    Unavailable passages
      From      To        Time  Language  Entry     Who   Why
      09:00:10  09:00:40  0:30  sma       speech 1  Anne  relay from west, which had no chain from the floor

    Speaking times
      Who   Speeches  Replies  Time  As chair
      Anne         1        0  1:00      0:00

    """
  expect run_debate(log, "sme,nob,sma") == CommandResult { stdout }
}

test "relays by name and by language make one chain" with scenarios {
  // The furthest console comes on first, so this does without the usual opening.
  log = """
    time,event,who,item,source,language,relay
    2027-01-07 09:00:00,chair,Tom,,,,
    2027-01-07 09:00:00,agenda,,Budget,,,
    2027-01-07 09:00:00,speaks,Anne,,,sme,
    2027-01-07 09:00:00,console_on,east,,,smj,south
    2027-01-07 09:00:00,console_on,south,,,sma,north
    2027-01-07 09:00:00,console_on,north,,floor,nob,
    2027-01-07 09:00:00,console_on,west,,smj,fin,
    2027-01-07 09:00:10,speech,Anne,,,,
    2027-01-07 09:00:10,mic_on,Anne,,,,
    2027-01-07 09:01:10,mic_off,Anne,,,,
    2027-01-07 09:01:15,adjourn,,,,,
    """
  stdout = """
    Index of the debate, 2027-01-07
    Meeting languages: sme, nob, sma, smj, fin

    Item: Budget
      From      To        Time  Entry     Who   Spoken  Interpreted                                 Unavailable
      09:00:10  09:01:10  1:00  speech 1  Anne  sme     nob, sma via nob, smj via sma, fin via smj  -

    Unavailable passages
      None.

    Speaking times
      Who   Speeches  Replies  Time  As chair
      Anne         1        0  1:00      0:00

    """
  expect run_log(log, "sme,nob,sma,smj,fin") == CommandResult { stdout }
}

test "a source holds over a relay, and ends the following" with scenarios {
  log = """
    time,event,who,item,source,language,relay
    2027-01-07 09:00:00,speaks,Nils,,,nob,
    2027-01-07 09:00:00,console_on,south,,,sma,north
    2027-01-07 09:00:10,speech,Anne,,,,
    2027-01-07 09:00:10,mic_on,Anne,,,,
    2027-01-07 09:01:10,mic_off,Anne,,,,
    2027-01-07 09:01:12,console_on,south,,floor,sma,north
    2027-01-07 09:01:12,console_on,north,,floor,sme,
    2027-01-07 09:01:15,reply,Nils,,,,
    2027-01-07 09:01:20,mic_on,Nils,,,,
    2027-01-07 09:01:50,mic_off,Nils,,,,
    2027-01-07 09:01:55,adjourn,,,,,
    """
  stdout = """
    Index of the debate, 2027-01-07
    Meeting languages: sme, nob, sma

    Item: Budget
      From      To        Time  Entry         Who   Spoken  Interpreted       Unavailable
      09:00:10  09:01:10  1:00  speech 1      Anne  sme     nob, sma via nob  -
      09:01:20  09:01:50  0:30  reply 2 to 1  Nils  nob     sme, sma          -

    Unavailable passages
      None.

    Speaking times
      Who   Speeches  Replies  Time  As chair
      Anne         1        0  1:00      0:00
      Nils         0        1  0:30      0:00

    """
  expect run_debate(log, "sme,nob,sma") == CommandResult { stdout }
}

test "a console with neither a source nor a relay stops the run" with scenarios {
  log = """
    time,event,who,source,relay,language
    2027-01-07 09:00:00,console_on,north,floor,,nob
    2027-01-07 09:00:00,console_on,south,,north,sma
    2027-01-07 09:00:05,console_on,east,,,smj
    """
  expect run_log(log) == CommandResult {
    exit_code: 1,
    stderr: "speeches: log.csv:4: this row needs a value under \"source\" or \"relay\"\n",
  }
}

test "a console that names one that's off has no chain, though that one's language is covered"
    with scenarios {
  log = """
    time,event,who,item,source,language,relay
    2027-01-07 09:00:00,console_on,south,,,sma,north
    2027-01-07 09:00:10,speech,Anne,,,,
    2027-01-07 09:00:10,mic_on,Anne,,,,
    2027-01-07 09:00:40,console_off,north,,,,
    2027-01-07 09:00:40,console_on,west,,floor,nob,
    2027-01-07 09:01:00,console_on,south,,,sma,west
    2027-01-07 09:01:10,mic_off,Anne,,,,
    2027-01-07 09:01:15,adjourn,,,,,
    """
  stdout = """
    Index of the debate, 2027-01-07
    Meeting languages: sme, nob, sma

    Item: Budget
      From      To        Time  Entry     Who   Spoken  Interpreted              Unavailable
      09:00:10  09:01:10  1:00  speech 1  Anne  sme     nob, sma via nob (part)  sma 0:20

    Unavailable passages
      From      To        Time  Language  Entry     Who   Why
      09:00:40  09:01:00  0:20  sma       speech 1  Anne  relay from north, which had no chain from the floor

    Speaking times
      Who   Speeches  Replies  Time  As chair
      Anne         1        0  1:00      0:00

    """
  expect run_debate(log, "sme,nob,sma") == CommandResult { stdout }
}

test "a new chair who switches on in a break, just before taking the chair, is heard"
    with scenarios {
  log = """
    time,event,who,item,source,language,mic
    2027-01-07 09:00:10,speech,Anne,,,,
    2027-01-07 09:00:10,mic_on,Anne,,,,
    2027-01-07 09:02:10,mic_off,Anne,,,,
    2027-01-07 12:00:00,adjourn,,,,,
    2027-01-07 13:00:00,mic_on,Eva,,,,
    2027-01-07 13:00:02,chair,Eva,,,,
    2027-01-07 13:05:00,mic_off,Eva,,,,
    """
  stdout = """
    Index of the debate, 2027-01-07
    Meeting languages: sme, nob

    Item: Budget
      From      To        Time  Entry     Who   Spoken  Interpreted  Unavailable
      09:00:10  09:02:10  2:00  speech 1  Anne  sme     nob          -
      13:00:02  13:05:00  4:58  chair     Eva   nob     -            sme all

    Unavailable passages
      From      To        Time  Language  Entry  Who  Why
      13:00:02  13:05:00  4:58  sme       chair  Eva  no interpreter was on

    Speaking times
      Who   Speeches  Replies  Time  As chair
      Anne         1        0  2:00      0:00
      Eva          0        0  0:00      4:58

    To check
      From      To        Who  What
      13:00:00  13:00:02  Eva  microphone on without the floor, so not counted

    """
  expect run_debate(log) == CommandResult { stdout }
}

test "a new chair is heard through a seat that came on in the break, but not one from before it"
    with scenarios {
  log = """
    time,event,who,item,source,language,mic
    2027-01-07 09:00:00,seat,Tom,,,,1
    2027-01-07 09:00:00,seat,Nils,,,,2
    2027-01-07 12:00:00,adjourn,,,,,
    2027-01-07 13:00:00,mic_on,,,,,1
    2027-01-07 13:00:02,seat,Eva,,,,1
    2027-01-07 13:00:02,chair,Eva,,,,
    2027-01-07 13:05:00,mic_off,,,,,1
    2027-01-07 13:50:00,mic_on,,,,,2
    2027-01-07 14:00:00,adjourn,,,,,
    2027-01-07 14:30:00,chair,Nils,,,,
    2027-01-07 14:31:00,mic_off,,,,,2
    """
  stdout = """
    Index of the debate, 2027-01-07
    Meeting languages: sme, nob

    Item: Budget
      From      To        Time  Entry  Who  Spoken  Interpreted  Unavailable
      13:00:00  13:00:02  0:02  chair  Tom  sme     nob          -
      13:00:02  13:05:00  4:58  chair  Eva  nob     -            sme all

    Unavailable passages
      From      To        Time  Language  Entry  Who  Why
      13:00:02  13:05:00  4:58  sme       chair  Eva  no interpreter was on

    Speaking times
      Who  Speeches  Replies  Time  As chair
      Tom         0        0  0:00      0:02
      Eva         0        0  0:00      4:58

    To check
      From      To        Who   What
      13:50:00  14:30:00  Nils  microphone on without the floor, so not counted
      14:30:00  14:31:00  Nils  taken as left on, but the chair may have been speaking

    """
  expect run_debate(log) == CommandResult { stdout }
}

test "a chair who stays on for more than 5 seconds of a break is pointed out" with scenarios {
  log = """
    time,event,who,item,source,language,mic
    2027-01-07 11:59:00,mic_on,Tom,,,,
    2027-01-07 12:00:00,adjourn,,,,,
    2027-01-07 12:03:00,mic_off,Tom,,,,
    2027-01-07 13:00:00,agenda,,Budget,,,
    2027-01-07 14:00:00,mic_on,Tom,,,,
    2027-01-07 14:00:00,adjourn,,,,,
    2027-01-07 14:00:06,mic_off,Tom,,,,
    2027-01-07 15:00:00,agenda,,Budget,,,
    2027-01-07 15:59:50,mic_on,Tom,,,,
    2027-01-07 16:00:00,adjourn,,,,,
    2027-01-07 16:00:05,mic_off,Tom,,,,
    """
  stdout = """
    Index of the debate, 2027-01-07
    Meeting languages: sme, nob

    Item: Budget
      From      To        Time  Entry  Who  Spoken  Interpreted  Unavailable
      11:59:00  12:00:00  1:00  chair  Tom  sme     nob          -
      15:59:50  16:00:00  0:10  chair  Tom  sme     nob          -

    Unavailable passages
      None.

    Speaking times
      Who  Speeches  Replies  Time  As chair
      Tom         0        0  0:00      1:10

    To check
      From      To        Who  What
      12:00:00  12:03:00  Tom  taken as left on, but the chair may have been speaking
      14:00:00  14:00:06  Tom  taken as left on, but the chair may have been speaking

    """
  expect run_debate(log) == CommandResult { stdout }
}

test "an unheard chair's stretch that runs from a turn into a break is one row" with scenarios {
  log = """
    time,event,who,item,source,language,mic
    2027-01-07 09:00:00,mic_on,Tom,,,,
    2027-01-07 09:00:10,speech,Anne,,,,
    2027-01-07 09:00:10,mic_on,Anne,,,,
    2027-01-07 09:02:10,mic_off,Anne,,,,
    2027-01-07 09:02:20,adjourn,,,,,
    2027-01-07 09:30:00,agenda,,Budget,,,
    2027-01-07 09:30:20,mic_off,Tom,,,,
    """
  stdout = """
    Index of the debate, 2027-01-07
    Meeting languages: sme, nob

    Item: Budget
      From      To        Time  Entry     Who   Spoken  Interpreted  Unavailable
      09:00:00  09:00:10  0:10  chair     Tom   sme     nob          -
      09:00:10  09:02:10  2:00  speech 1  Anne  sme     nob          -
      09:30:00  09:30:20  0:20  chair     Tom   sme     nob          -

    Unavailable passages
      None.

    Speaking times
      Who   Speeches  Replies  Time  As chair
      Tom          0        0  0:00      0:30
      Anne         1        0  2:00      0:00

    To check
      From      To        Who  What
      09:00:10  09:30:00  Tom  taken as left on, but the chair may have been speaking

    """
  expect run_debate(log) == CommandResult { stdout }
}

test "a misspelled name in an end or a speaks row changes no figure, but is pointed out"
    with scenarios {
  log = """
    time,event,who,item,source,language,mic
    2027-01-07 09:00:10,speech,Anne,,,,
    2027-01-07 09:00:10,mic_on,Anne,,,,
    2027-01-07 09:00:10,speaks,Ole,,,nob,
    2027-01-07 09:01:00,speaks,Ane,,,nob,
    2027-01-07 09:02:00,end,Ane,,,,
    2027-01-07 09:20:00,mic_off,Anne,,,,
    2027-01-07 09:20:05,speaks,Nils,,,nob,
    2027-01-07 09:20:10,speech,Nils,,,,
    2027-01-07 09:20:10,mic_on,Nils,,,,
    2027-01-07 09:20:15,end,Anne,,,,
    2027-01-07 09:21:10,mic_off,Nils,,,,
    2027-01-07 09:21:15,adjourn,,,,,
    """
  stdout = """
    Index of the debate, 2027-01-07
    Meeting languages: sme, nob

    Item: Budget
      From      To         Time  Entry     Who   Spoken  Interpreted  Unavailable
      09:00:10  09:20:00  19:50  speech 1  Anne  sme     nob          -
      09:20:10  09:21:10   1:00  speech 2  Nils  nob     -            sme all

    Unavailable passages
      From      To        Time  Language  Entry     Who   Why
      09:20:10  09:21:10  1:00  sme       speech 2  Nils  no interpreter was on

    Speaking times
      Who   Speeches  Replies   Time  As chair
      Anne         1        0  19:50      0:00
      Nils         1        0   1:00      0:00

    To check
      From      To  Who  What
      09:01:00  -   Ane  unknown name, so the row changed nothing
      09:02:00  -   Ane  unknown name, so the row changed nothing

    """
  expect run_debate(log) == CommandResult { stdout }
}

test "a lectern that comes on in the last 5 seconds of a turn is counted, but pointed out"
    with scenarios {
  log = """
    time,event,who,item,source,language,mic
    2027-01-07 09:00:00,lectern,,,,,L
    2027-01-07 09:00:00,speech,Anne,,,,
    2027-01-07 09:00:05,mic_on,,,,,L
    2027-01-07 09:03:00,mic_off,,,,,L
    2027-01-07 09:03:10,mic_on,Tom,,,,
    2027-01-07 09:09:05,mic_off,Tom,,,,
    2027-01-07 09:09:10,mic_on,,,,,L
    2027-01-07 09:09:11,speech,Nils,,,,
    2027-01-07 09:12:00,mic_off,,,,,L
    2027-01-07 09:12:15,mic_on,,,,,L
    2027-01-07 09:12:20,end,Nils,,,,
    2027-01-07 09:12:20,reply,Anne,,,,
    2027-01-07 09:13:00,mic_off,,,,,L
    2027-01-07 09:13:14,mic_on,,,,,L
    2027-01-07 09:13:20,reply,Nils,,,,
    2027-01-07 09:14:00,mic_off,,,,,L
    2027-01-07 09:14:10,mic_on,,,,,L
    2027-01-07 09:14:10,speech,Eva,,,,
    2027-01-07 09:14:14,end,Eva,,,,
    2027-01-07 09:14:16,mic_off,,,,,L
    """
  stdout = """
    Index of the debate, 2027-01-07
    Meeting languages: sme, nob

    Item: Budget
      From      To        Time  Entry              Who   Spoken  Interpreted  Unavailable
      09:00:05  09:09:11  2:56  speech 1           Anne  sme     nob          -
      09:03:10  09:09:05  5:55  interruption in 1  Tom   sme     nob          -
      09:09:11  09:12:20  2:54  speech 2           Nils  sme     nob          -
      09:12:20  09:13:20  0:46  reply 3 to 2       Anne  sme     nob          -
      09:13:20  09:14:00  0:40  reply 4 to 2       Nils  sme     nob          -
      09:14:10  09:14:14  0:04  speech 5           Eva   nob     -            sme all

    Unavailable passages
      From      To        Time  Language  Entry     Who  Why
      09:14:10  09:14:14  0:04  sme       speech 5  Eva  no interpreter was on

    Speaking times
      Who   Speeches  Replies  Time  As chair
      Anne         1        1  3:42      0:00
      Tom          0        0  0:00      5:55
      Nils         1        1  3:34      0:00
      Eva          1        0  0:04      0:00

    To check
      From      To        Who   What
      09:09:10  09:09:11  Anne  counted, but may have been the next speaker at the lectern
      09:12:15  09:12:20  Nils  counted, but may have been the next speaker at the lectern

    """
  expect run_debate(log) == CommandResult { stdout }
}

test "an end where the speech finished puts an early lectern right" with scenarios {
  log = """
    time,event,who,item,source,language,mic
    2027-01-07 09:00:00,lectern,,,,,L
    2027-01-07 09:00:00,speech,Anne,,,,
    2027-01-07 09:00:05,mic_on,,,,,L
    2027-01-07 09:03:00,mic_off,,,,,L
    2027-01-07 09:03:10,mic_on,Tom,,,,
    2027-01-07 09:09:05,mic_off,Tom,,,,
    2027-01-07 09:09:10,mic_on,,,,,L
    2027-01-07 09:09:11,speech,Nils,,,,
    2027-01-07 09:12:00,mic_off,,,,,L
    2027-01-07 09:03:00,end,Anne,,,,
    """
  stdout = """
    Index of the debate, 2027-01-07
    Meeting languages: sme, nob

    Item: Budget
      From      To        Time  Entry     Who   Spoken  Interpreted  Unavailable
      09:00:05  09:03:00  2:55  speech 1  Anne  sme     nob          -
      09:03:10  09:09:05  5:55  chair     Tom   sme     nob          -
      09:09:11  09:12:00  2:49  speech 2  Nils  sme     nob          -

    Unavailable passages
      None.

    Speaking times
      Who   Speeches  Replies  Time  As chair
      Anne         1        0  2:55      0:00
      Tom          0        0  0:00      5:55
      Nils         1        0  2:49      0:00

    """
  expect run_debate(log) == CommandResult { stdout }
}

test "switching a lost lectern off and on at the recognition puts it right" with scenarios {
  log = """
    time,event,who,item,source,language,mic
    2027-01-07 09:00:00,seat,Anne,,,,7
    2027-01-07 09:00:00,lectern,,,,,L
    2027-01-07 09:00:00,speech,Nils,,,,
    2027-01-07 09:00:00,mic_on,,,,,L
    2027-01-07 09:00:58,mic_on,,,,,7
    2027-01-07 09:01:00,speech,Anne,,,,
    2027-01-07 09:01:05,mic_off,,,,,7
    2027-01-07 09:06:00,mic_off,,,,,L
    2027-01-07 09:01:00,mic_off,,,,,L
    2027-01-07 09:01:00,mic_on,,,,,L
    """
  stdout = """
    Index of the debate, 2027-01-07
    Meeting languages: sme, nob

    Item: Budget
      From      To        Time  Entry     Who   Spoken  Interpreted  Unavailable
      09:00:00  09:01:00  1:00  speech 1  Nils  sme     nob          -
      09:01:00  09:06:00  5:00  speech 2  Anne  sme     nob          -

    Unavailable passages
      None.

    Speaking times
      Who   Speeches  Replies  Time  As chair
      Nils         1        0  1:00      0:00
      Anne         1        0  5:00      0:00

    To check
      From      To        Who   What
      09:00:58  09:01:00  Anne  microphone on without the floor, so not counted

    """
  expect run_debate(log) == CommandResult { stdout }
}
