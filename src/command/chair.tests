// The chair has 30 seconds over a live speaker, and none through a microphone that was left on.
import server/scenarios { CommandResult }
import ./runner { run_debate, seating_plan }

test "a chair who cuts in and forgets to switch off takes only 30 seconds of the speech"
    with scenarios {
  log = """
    time,event,who,item,source,language
    2027-01-07 09:00:10,speech,Anne,,,
    2027-01-07 09:00:12,mic_on,Anne,,,
    2027-01-07 09:00:13,mic_on,Tom,,,
    2027-01-07 09:09:50,mic_off,Tom,,,
    2027-01-07 09:10:00,mic_off,Anne,,,
    2027-01-07 09:10:05,adjourn,,,,
    """
  stdout = """
    Index of the debate, 2027-01-07
    Meeting languages: sme, nob

    Item: Budget
      From      To        Time  Entry              Who   Spoken  Interpreted  Unavailable
      09:00:12  09:10:00  9:18  speech 1           Anne  sme     nob          -
      09:00:13  09:00:43  0:30  interruption in 1  Tom   sme     nob          -

    Unavailable passages
      None.

    Speaking times
      Who   Speeches  Replies  Time  As chair
      Anne         1        0  9:18      0:00
      Tom          0        0  0:00      0:30

    To check
      From      To        Who  What
      09:00:13  09:00:43  Tom  counted as an interruption, but the microphone may have been left on
      09:00:43  09:09:50  Tom  taken as left on, but the chair may have been speaking

    """
  expect run_debate(log) == CommandResult { stdout }
}

test "each switching on has its own 30 seconds, with no limit once the speaker is off"
    with scenarios {
  log = """
    time,event,who,item,source,language
    2027-01-07 09:00:10,speech,Anne,,,
    2027-01-07 09:00:10,mic_on,Anne,,,
    2027-01-07 09:01:00,mic_on,Tom,,,
    2027-01-07 09:01:30,mic_off,Tom,,,
    2027-01-07 09:02:00,mic_on,Tom,,,
    2027-01-07 09:02:35,mic_off,Tom,,,
    2027-01-07 09:03:00,mic_on,Tom,,,
    2027-01-07 09:03:30,mic_off,Anne,,,
    2027-01-07 09:05:00,mic_off,Tom,,,
    2027-01-07 09:05:05,mic_on,Anne,,,
    2027-01-07 09:06:00,mic_off,Anne,,,
    2027-01-07 09:06:05,adjourn,,,,
    """
  stdout = """
    Index of the debate, 2027-01-07
    Meeting languages: sme, nob

    Item: Budget
      From      To        Time  Entry              Who   Spoken  Interpreted  Unavailable
      09:00:10  09:06:00  2:45  speech 1           Anne  sme     nob          -
      09:01:00  09:01:30  0:30  interruption in 1  Tom   sme     nob          -
      09:02:00  09:02:30  0:30  interruption in 1  Tom   sme     nob          -
      09:03:00  09:05:00  2:00  interruption in 1  Tom   sme     nob          -

    Unavailable passages
      None.

    Speaking times
      Who   Speeches  Replies  Time  As chair
      Anne         1        0  2:45      0:00
      Tom          0        0  0:00      3:00

    To check
      From      To        Who  What
      09:02:00  09:02:30  Tom  counted as an interruption, but the microphone may have been left on

    """
  expect run_debate(log) == CommandResult { stdout }
}

test "a repeated mic_on doesn't restart the 30 seconds, and a gap is shared out at their end"
    with scenarios {
  log = """
    time,event,who,item,source,language
    2027-01-07 09:00:10,speech,Anne,,,
    2027-01-07 09:00:10,mic_on,Anne,,,
    2027-01-07 09:01:00,mic_on,Tom,,,
    2027-01-07 09:01:20,mic_on,Tom,,,
    2027-01-07 09:01:25,console_off,north,,,
    2027-01-07 09:01:40,console_on,north,,floor,nob
    2027-01-07 09:02:00,mic_off,Anne,,,
    2027-01-07 09:02:20,mic_on,Anne,,,
    2027-01-07 09:03:00,mic_off,Anne,,,
    2027-01-07 09:03:10,end,Anne,,,
    2027-01-07 09:03:25,mic_off,Tom,,,
    2027-01-07 09:03:30,adjourn,,,,
    """
  stdout = """
    Index of the debate, 2027-01-07
    Meeting languages: sme, nob

    Item: Budget
      From      To        Time  Entry              Who   Spoken  Interpreted  Unavailable
      09:00:10  09:03:00  2:00  speech 1           Anne  sme     nob (part)   nob 0:10
      09:01:00  09:01:30  0:30  interruption in 1  Tom   sme     nob (part)   nob 0:05
      09:03:10  09:03:25  0:15  chair              Tom   sme     nob          -

    Unavailable passages
      From      To        Time  Language  Entry              Who   Why
      09:01:25  09:01:30  0:05  nob       interruption in 1  Tom   no interpreter was on
      09:01:30  09:01:40  0:10  nob       speech 1           Anne  no interpreter was on

    Speaking times
      Who   Speeches  Replies  Time  As chair
      Anne         1        0  2:00      0:00
      Tom          0        0  0:00      0:45

    To check
      From      To        Who  What
      09:01:00  09:01:30  Tom  counted as an interruption, but the microphone may have been left on
      09:01:30  09:03:10  Tom  taken as left on, but the chair may have been speaking

    """
  expect run_debate(log) == CommandResult { stdout }
}

test "a chair who's on for more than 5 seconds of a turn, without the floor, is pointed out"
    with scenarios {
  log = """
    time,event,who,item,source,language
    2027-01-07 09:00:00,mic_on,Tom,,,
    2027-01-07 09:00:10,speech,Anne,,,
    2027-01-07 09:00:12,mic_on,Anne,,,
    2027-01-07 09:02:00,mic_off,Anne,,,
    2027-01-07 09:02:30,mic_off,Tom,,,
    2027-01-07 09:02:35,reply,Nils,,,
    2027-01-07 09:02:40,mic_on,Tom,,,
    2027-01-07 09:02:40,mic_on,Nils,,,
    2027-01-07 09:02:46,mic_off,Tom,,,
    2027-01-07 09:03:40,mic_off,Nils,,,
    2027-01-07 09:03:42,mic_on,Tom,,,
    2027-01-07 09:03:45,reply,Anne,,,
    2027-01-07 09:03:47,mic_on,Anne,,,
    2027-01-07 09:03:52,mic_off,Tom,,,
    2027-01-07 09:04:30,mic_off,Anne,,,
    2027-01-07 09:04:35,adjourn,,,,
    """
  stdout = """
    Index of the debate, 2027-01-07
    Meeting languages: sme, nob

    Item: Budget
      From      To        Time  Entry         Who   Spoken  Interpreted  Unavailable
      09:00:00  09:00:12  0:12  chair         Tom   sme     nob          -
      09:00:12  09:02:00  1:48  speech 1      Anne  sme     nob          -
      09:02:40  09:03:40  1:00  reply 2 to 1  Nils  sme     nob          -
      09:03:42  09:03:47  0:05  chair         Tom   sme     nob          -
      09:03:47  09:04:30  0:43  reply 3 to 1  Anne  sme     nob          -

    Unavailable passages
      None.

    Speaking times
      Who   Speeches  Replies  Time  As chair
      Tom          0        0  0:00      0:17
      Anne         1        1  2:31      0:00
      Nils         0        1  1:00      0:00

    To check
      From      To        Who  What
      09:00:12  09:02:30  Tom  taken as left on, but the chair may have been speaking
      09:02:40  09:02:46  Tom  taken as left on, but the chair may have been speaking

    """
  expect run_debate(log) == CommandResult { stdout }
}

test "a live microphone that passes to the chair doesn't interrupt" with scenarios {
  log = """
    {seating_plan}
    2027-01-07 09:00:10,speech,Anne,,,,
    2027-01-07 09:00:10,mic_on,,,,,L
    2027-01-07 09:01:00,mic_on,,,,,8
    2027-01-07 09:01:10,seat,Tom,,,,8
    2027-01-07 09:01:20,mic_off,,,,,8
    2027-01-07 09:01:50,mic_on,,,,,1
    2027-01-07 09:02:00,chair,Nils,,,,
    2027-01-07 09:02:00,seat,Nils,,,,1
    2027-01-07 09:02:20,mic_off,,,,,1
    2027-01-07 09:02:30,mic_on,,,,,1
    2027-01-07 09:02:40,mic_off,,,,,1
    2027-01-07 09:03:10,mic_off,,,,,L
    2027-01-07 09:03:15,adjourn,,,,,
    """
  stdout = """
    Index of the debate, 2027-01-07
    Meeting languages: sme, nob

    Item: Budget
      From      To        Time  Entry              Who   Spoken  Interpreted  Unavailable
      09:00:10  09:03:10  2:50  speech 1           Anne  sme     nob          -
      09:02:30  09:02:40  0:10  interruption in 1  Nils  sme     nob          -

    Unavailable passages
      None.

    Speaking times
      Who   Speeches  Replies  Time  As chair
      Anne         1        0  2:50      0:00
      Nils         0        0  0:00      0:10

    To check
      From      To        Who    What
      09:01:00  09:01:10  Nils   microphone on without the floor, so not counted
      09:01:10  09:01:20  Tom    taken as left on, but the chair may have been speaking
      09:01:50  09:02:00  mic 1  on, but nobody's, so not counted
      09:02:00  09:02:20  Nils   taken as left on, but the chair may have been speaking

    """
  expect run_debate(log) == CommandResult { stdout }
}
