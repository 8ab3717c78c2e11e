// A row that can't be understood stops the run.
import server/scenarios { CommandResult, run_command, write_file }
import ./runner { run_log, with_sample }

test "a bad row stops the run before anything is printed" with scenarios {
  log = """
    time,event,who,language
    2027-01-07 09:00:00,chair,Tom,
    09:00:01,mic_on,Tom,
    """
  expect run_log(log) == CommandResult {
    exit_code: 1,
    stderr: "speeches: log.csv:3: \"09:00:01\" isn't a time like 2027-01-07 09:30:00\n",
  }
}

test "a bad row stops the run, wherever it is in whichever file" with scenarios {
  (row, message) = each(
    ("2027-01-07 09:00:00,mic_up,Anne,", `"mic_up" isn't a known event`),
    ("2027-01-07 09:00:00,,Anne,", `this row needs a value under "event"`),
    (",mic_on,Anne,", `this row needs a value under "time"`),
    ("2027-01-07 09:00:00,agenda,,", `there's no column called "item"`),
    ("2027-01-07 09:00:00,speaks,Anne,Floor", `"floor" can be a source, but not a language`),
    (`2027-01-07 09:00:00,mic_on,"Anne,`, "a quote isn't closed"),
  )
  files = each("log.csv queue.csv", "queue.csv log.csv")
  good = "2027-01-07 09:00:00,chair,Tom,\n"
  before = each(0, 1, 30)
  after = each(0, 1)
  with_sample(() => {
    write_file(
      "log.csv",
      "time,event,who,language\n{good.repeat(before)}{row}\n{good.repeat(after)}",
    )
    expect run_command("-l sme {files}")
      == CommandResult { exit_code: 1, stderr: "speeches: log.csv:{before + 2}: {message}\n" }
  })
}

test "two stray quotes can't hide the speech between them" with scenarios {
  log = """
    time,event,who,note
    2027-01-07 09:00:00,chair,Tom,
    2027-01-07 09:00:05,speech,Anne,
    2027-01-07 09:00:10,mic_on,Anne,
    2027-01-07 09:02:00,mic_off,Anne,"thanks
    2027-01-07 09:02:05,speech,Nils,
    2027-01-07 09:02:10,mic_on,Nils,
    2027-01-07 09:05:00,mic_off,Nils,done"
    2027-01-07 09:05:10,adjourn,,
    """
  expect run_log(log) == CommandResult {
    exit_code: 1,
    stderr: "speeches: log.csv:5: a quoted cell runs on past the end of the line\n",
  }
}

test "a switch that names neither a person nor a microphone stops the run" with scenarios {
  log = """
    time,event,who,mic
    2027-01-07 09:00:00,seat,Anne,7
    2027-01-07 09:00:05,mic_on,,7
    2027-01-07 09:00:10,mic_off,,
    """
  expect run_log(log) == CommandResult {
    exit_code: 1,
    stderr: "speeches: log.csv:4: this row needs a value under \"who\" or \"mic\"\n",
  }
}

test "a seat with nobody in it stops the run" with scenarios {
  log = """
    time,event,who,mic
    2027-01-07 09:00:00,lectern,,L
    2027-01-07 09:00:00,seat,,7
    """
  expect run_log(log) == CommandResult {
    exit_code: 1,
    stderr: "speeches: log.csv:3: this row needs a value under \"who\"\n",
  }
}

test "a console with neither a source nor a relay stops the run" with scenarios {
  log = """
    time,event,who,source,relay,language
    2027-01-07 09:00:00,console_on,north,floor,,nob
    2027-01-07 09:00:00,console_on,south,,north,sma
    2027-01-07 09:00:05,console_on,east,,,smj
    """
  expect run_log(log) == CommandResult {
    exit_code: 1,
    stderr: "speeches: log.csv:4: this row needs a value under \"source\" or \"relay\"\n",
  }
}
