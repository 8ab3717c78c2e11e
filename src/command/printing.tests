// How the index is printed when it's empty, spans two dates or holds unsafe text.
import server/scenarios { CommandResult }
import ./runner { run_log }

test "a log with no debate" with scenarios {
  expect run_log("time,event,who,language\n") == CommandResult { stdout: "Nobody had the floor.\n" }
}

test "a sitting that runs past midnight shows its dates" with scenarios {
  expect run_log("""
    time,event,who,language
    2027-01-07 23:00:00,speaks,Anne,SME
    2027-01-07 23:00:00,reply,Anne,
    2027-01-07 23:00:00,mic_on,Anne,
    2027-01-08 00:01:02.050,mic_off,Anne,
    """).stdout
    == """
      Index of the debate, 2027-01-07 to 2027-01-08
      Meeting languages: sme

      Before the first item
        From                 To                              Time  Entry    Who   Spoken  Interpreted  Unavailable
        2027-01-07 23:00:00  2027-01-08 00:01:02.050  1:01:02.050  reply 1  Anne  sme     -            -

      Unavailable passages
        None.

      Speaking times
        Who   Speeches  Replies         Time  As chair
        Anne         0        1  1:01:02.050      0:00

      """
}

test "a log can't send control codes to the terminal" with scenarios {
  log = """
    time,event,who,item
    2027-01-07 09:00:00,agenda,,A\u{1b}[2J
    2027-01-07 09:00:00,speech,B\u{1b}[2J,
    2027-01-07 09:00:00,mic_on,B\u{1b}[2J,
    2027-01-07 09:00:09,adjourn,,
    """
  stdout = run_log(log).stdout
  expect stdout.contains("speech 1") and not stdout.contains("\u{1b}")
}

test "a gap that runs past midnight shows its dates and its fraction of a second" with scenarios {
  log = """
    time,event,who,item,source,language
    2027-01-07 23:59:00,speech,Anne,,,
    2027-01-07 23:59:30.250,mic_on,Anne,,,
    2027-01-07 23:59:00,console_on,north,,floor,nob
    2027-01-08 00:00:10,speaks,Anne,,,sme
    2027-01-08 00:01:00,mic_off,Anne,,,
    """
  stdout = """
    Index of the debate, 2027-01-07 to 2027-01-08
    Meeting languages: sme, nob

    Before the first item
      From                     To                       Time  Entry     Who   Spoken           Interpreted  Unavailable
      2027-01-07 23:59:30.250  2027-01-08 00:01:00  1:29.750  speech 1  Anne  not logged, sme  nob          sme 0:39.750

    Unavailable passages
      From                     To                       Time  Language  Entry     Who   Why
      2027-01-07 23:59:30.250  2027-01-08 00:00:10  0:39.750  sme       speech 1  Anne  no interpreter was on

    Speaking times
      Who   Speeches  Replies      Time  As chair
      Anne         1        0  1:29.750      0:00

    """
  expect run_log(log, "sme,nob") == CommandResult { stdout }
}
