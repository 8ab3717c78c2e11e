// In a break, the chair is heard only through a microphone that was switched on in it.
import server/scenarios { CommandResult }
import ./runner { run_debate }

test "a new chair who switches on in a break, just before taking the chair, is heard"
    with scenarios {
  log = """
    time,event,who,item,source,language,mic
    2027-01-07 09:00:10,speech,Anne,,,,
    2027-01-07 09:00:10,mic_on,Anne,,,,
    2027-01-07 09:02:10,mic_off,Anne,,,,
    2027-01-07 12:00:00,adjourn,,,,,
    2027-01-07 13:00:00,mic_on,Eva,,,,
    2027-01-07 13:00:02,chair,Eva,,,,
    2027-01-07 13:05:00,mic_off,Eva,,,,
    """
  stdout = """
    Index of the debate, 2027-01-07
    Meeting languages: sme, nob

    Item: Budget
      From      To        Time  Entry     Who   Spoken  Interpreted  Unavailable
      09:00:10  09:02:10  2:00  speech 1  Anne  sme     nob          -
      13:00:02  13:05:00  4:58  chair     Eva   nob     -            sme all

    Unavailable passages
      From      To        Time  Language  Entry  Who  Why
      13:00:02  13:05:00  4:58  sme       chair  Eva  no interpreter was on

    Speaking times
      Who   Speeches  Replies  Time  As chair
      Anne         1        0  2:00      0:00
      Eva          0        0  0:00      4:58

    To check
      From      To        Who  What
      13:00:00  13:00:02  Eva  microphone on without the floor, so not counted

    """
  expect run_debate(log) == CommandResult { stdout }
}

test "a new chair is heard through a seat that came on in the break, but not one from before it"
    with scenarios {
  log = """
    time,event,who,item,source,language,mic
    2027-01-07 09:00:00,seat,Tom,,,,1
    2027-01-07 09:00:00,seat,Nils,,,,2
    2027-01-07 12:00:00,adjourn,,,,,
    2027-01-07 13:00:00,mic_on,,,,,1
    2027-01-07 13:00:02,seat,Eva,,,,1
    2027-01-07 13:00:02,chair,Eva,,,,
    2027-01-07 13:05:00,mic_off,,,,,1
    2027-01-07 13:50:00,mic_on,,,,,2
    2027-01-07 14:00:00,adjourn,,,,,
    2027-01-07 14:30:00,chair,Nils,,,,
    2027-01-07 14:31:00,mic_off,,,,,2
    """
  stdout = """
    Index of the debate, 2027-01-07
    Meeting languages: sme, nob

    Item: Budget
      From      To        Time  Entry  Who  Spoken  Interpreted  Unavailable
      13:00:00  13:00:02  0:02  chair  Tom  sme     nob          -
      13:00:02  13:05:00  4:58  chair  Eva  nob     -            sme all

    Unavailable passages
      From      To        Time  Language  Entry  Who  Why
      13:00:02  13:05:00  4:58  sme       chair  Eva  no interpreter was on

    Speaking times
      Who  Speeches  Replies  Time  As chair
      Tom         0        0  0:00      0:02
      Eva         0        0  0:00      4:58

    To check
      From      To        Who   What
      13:50:00  14:30:00  Nils  microphone on without the floor, so not counted
      14:30:00  14:31:00  Nils  taken as left on, but the chair may have been speaking

    """
  expect run_debate(log) == CommandResult { stdout }
}

test "a chair who stays on for more than 5 seconds of a break is pointed out" with scenarios {
  log = """
    time,event,who,item,source,language,mic
    2027-01-07 11:59:00,mic_on,Tom,,,,
    2027-01-07 12:00:00,adjourn,,,,,
    2027-01-07 12:03:00,mic_off,Tom,,,,
    2027-01-07 13:00:00,agenda,,Budget,,,
    2027-01-07 14:00:00,mic_on,Tom,,,,
    2027-01-07 14:00:00,adjourn,,,,,
    2027-01-07 14:00:06,mic_off,Tom,,,,
    2027-01-07 15:00:00,agenda,,Budget,,,
    2027-01-07 15:59:50,mic_on,Tom,,,,
    2027-01-07 16:00:00,adjourn,,,,,
    2027-01-07 16:00:05,mic_off,Tom,,,,
    """
  stdout = """
    Index of the debate, 2027-01-07
    Meeting languages: sme, nob

    Item: Budget
      From      To        Time  Entry  Who  Spoken  Interpreted  Unavailable
      11:59:00  12:00:00  1:00  chair  Tom  sme     nob          -
      15:59:50  16:00:00  0:10  chair  Tom  sme     nob          -

    Unavailable passages
      None.

    Speaking times
      Who  Speeches  Replies  Time  As chair
      Tom         0        0  0:00      1:10

    To check
      From      To        Who  What
      12:00:00  12:03:00  Tom  taken as left on, but the chair may have been speaking
      14:00:00  14:00:06  Tom  taken as left on, but the chair may have been speaking

    """
  expect run_debate(log) == CommandResult { stdout }
}

test "an unheard chair's stretch that runs from a turn into a break is one row" with scenarios {
  log = """
    time,event,who,item,source,language,mic
    2027-01-07 09:00:00,mic_on,Tom,,,,
    2027-01-07 09:00:10,speech,Anne,,,,
    2027-01-07 09:00:10,mic_on,Anne,,,,
    2027-01-07 09:02:10,mic_off,Anne,,,,
    2027-01-07 09:02:20,adjourn,,,,,
    2027-01-07 09:30:00,agenda,,Budget,,,
    2027-01-07 09:30:20,mic_off,Tom,,,,
    """
  stdout = """
    Index of the debate, 2027-01-07
    Meeting languages: sme, nob

    Item: Budget
      From      To        Time  Entry     Who   Spoken  Interpreted  Unavailable
      09:00:00  09:00:10  0:10  chair     Tom   sme     nob          -
      09:00:10  09:02:10  2:00  speech 1  Anne  sme     nob          -
      09:30:00  09:30:20  0:20  chair     Tom   sme     nob          -

    Unavailable passages
      None.

    Speaking times
      Who   Speeches  Replies  Time  As chair
      Tom          0        0  0:00      0:30
      Anne         1        0  2:00      0:00

    To check
      From      To        Who  What
      09:00:10  09:30:00  Tom  taken as left on, but the chair may have been speaking

    """
  expect run_debate(log) == CommandResult { stdout }
}
