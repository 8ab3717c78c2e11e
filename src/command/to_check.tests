// The "To check" list as a whole, and its warnings about lost rows and misspelled names.
import server/scenarios { CommandResult }
import ./runner { run_debate, run_log }

test "microphones with no queue give no speeches, but aren't hidden" with scenarios {
  log = """
    time,event,who,language
    2027-01-07 09:00:00,mic_on,Anne,
    2027-01-07 09:05:00,mic_off,Anne,
    """
  expect run_log(log).stdout == """
    Index of the debate, 2027-01-07
    Meeting languages: sme

    Nobody had the floor.

    To check
      From      To        Who   What
      09:00:00  09:05:00  Anne  microphone on without the floor, so not counted

    """
}

test "a misspelled console and a lost switch change no figure, but are pointed out" with scenarios {
  log = """
    time,event,who,item,source,language
    2027-01-07 09:00:10,speech,Anne,,,
    2027-01-07 09:00:10,mic_on,Anne,,,
    2027-01-07 09:01:00,console_off,nroth,,,
    2027-01-07 09:02:00,mic_off,Anne,,,
    2027-01-07 09:04:00,mic_off,Anne,,,
    2027-01-07 09:04:05,adjourn,,,,
    2027-01-07 09:04:10,console_off,north,,,
    """
  stdout = """
    Index of the debate, 2027-01-07
    Meeting languages: sme, nob

    Item: Budget
      From      To        Time  Entry     Who   Spoken  Interpreted  Unavailable
      09:00:10  09:02:00  1:50  speech 1  Anne  sme     nob          -

    Unavailable passages
      None.

    Speaking times
      Who   Speeches  Replies  Time  As chair
      Anne         1        0  1:50      0:00

    To check
      From      To  Who    What
      09:01:00  -   nroth  switched off, but wasn't on
      09:04:00  -   Anne   switched off, but wasn't on

    """
  expect run_debate(log) == CommandResult { stdout }
}

test "a misspelled name in an end or a speaks row changes no figure, but is pointed out"
    with scenarios {
  log = """
    time,event,who,item,source,language,mic
    2027-01-07 09:00:10,speech,Anne,,,,
    2027-01-07 09:00:10,mic_on,Anne,,,,
    2027-01-07 09:00:10,speaks,Ole,,,nob,
    2027-01-07 09:01:00,speaks,Ane,,,nob,
    2027-01-07 09:02:00,end,Ane,,,,
    2027-01-07 09:20:00,mic_off,Anne,,,,
    2027-01-07 09:20:05,speaks,Nils,,,nob,
    2027-01-07 09:20:10,speech,Nils,,,,
    2027-01-07 09:20:10,mic_on,Nils,,,,
    2027-01-07 09:20:15,end,Anne,,,,
    2027-01-07 09:21:10,mic_off,Nils,,,,
    2027-01-07 09:21:15,adjourn,,,,,
    """
  stdout = """
    Index of the debate, 2027-01-07
    Meeting languages: sme, nob

    Item: Budget
      From      To         Time  Entry     Who   Spoken  Interpreted  Unavailable
      09:00:10  09:20:00  19:50  speech 1  Anne  sme     nob          -
      09:20:10  09:21:10   1:00  speech 2  Nils  nob     -            sme all

    Unavailable passages
      From      To        Time  Language  Entry     Who   Why
      09:20:10  09:21:10  1:00  sme       speech 2  Nils  no interpreter was on

    Speaking times
      Who   Speeches  Replies   Time  As chair
      Anne         1        0  19:50      0:00
      Nils         1        0   1:00      0:00

    To check
      From      To  Who  What
      09:01:00  -   Ane  unknown name, so the row changed nothing
      09:02:00  -   Ane  unknown name, so the row changed nothing

    """
  expect run_debate(log) == CommandResult { stdout }
}

test "warnings that begin together are in order of name, and then of kind" with scenarios {
  log = """
    time,event,who,item,source,language,mic
    2027-01-07 09:00:00,lectern,,,,,L
    2027-01-07 09:00:10,speech,Anne,,,,
    2027-01-07 09:00:10,mic_on,Anne,,,,
    2027-01-07 09:01:00,mic_off,Tom,,,,
    2027-01-07 09:01:00,mic_on,Tom,,,,
    2027-01-07 09:01:00,mic_on,Eva,,,,
    2027-01-07 09:01:02,mic_off,Eva,,,,
    2027-01-07 09:02:00,mic_off,Tom,,,,
    2027-01-07 09:03:00,mic_off,Anne,,,,
    2027-01-07 09:03:08,mic_on,,,,,L
    2027-01-07 09:03:08,mic_off,Anne,,,,
    2027-01-07 09:03:10,end,Anne,,,,
    2027-01-07 09:03:12,mic_off,,,,,L
    2027-01-07 09:03:20,mic_off,Nils,,,,
    2027-01-07 09:03:20,speech,Nils,,,,
    2027-01-07 09:04:00,adjourn,,,,,
    """
  stdout = """
    Index of the debate, 2027-01-07
    Meeting languages: sme, nob

    Item: Budget
      From      To        Time  Entry              Who   Spoken  Interpreted  Unavailable
      09:00:10  09:03:10  2:22  speech 1           Anne  sme     nob          -
      09:01:00  09:01:30  0:30  interruption in 1  Tom   sme     nob          -

    Unavailable passages
      None.

    Speaking times
      Who   Speeches  Replies  Time  As chair
      Anne         1        0  2:22      0:00
      Tom          0        0  0:00      0:30

    To check
      From      To        Who   What
      09:01:00  09:01:02  Eva   microphone on without the floor, so not counted
      09:01:00  09:01:30  Tom   counted as an interruption, but the microphone may have been left on
      09:01:00  -         Tom   switched off, but wasn't on
      09:01:30  09:02:00  Tom   taken as left on, but the chair may have been speaking
      09:03:08  -         Anne  switched off, but wasn't on
      09:03:08  09:03:10  Anne  counted, but may have been the next speaker at the lectern
      09:03:20  -         Nils  recognized, but never heard
      09:03:20  -         Nils  switched off, but wasn't on

    """
  expect run_debate(log) == CommandResult { stdout }
}
