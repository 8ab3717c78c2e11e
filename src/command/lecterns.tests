// A lectern counts only for the recognized speaker.
import server/scenarios { CommandResult }
import ./runner { run_debate, seating_plan }

test "moving between seat and lectern makes one speech, and takes the floor back" with scenarios {
  log = """
    {seating_plan}
    2027-01-07 09:00:05,mic_on,,,,,7
    2027-01-07 09:00:10,speech,Anne,,,,
    2027-01-07 09:00:10,mic_on,,,,,L
    2027-01-07 09:00:30,mic_off,,,,,7
    2027-01-07 09:01:00,mic_on,,,,,1
    2027-01-07 09:01:08,mic_on,,,,,7
    2027-01-07 09:01:10,mic_off,,,,,1
    2027-01-07 09:01:20,mic_off,,,,,L
    2027-01-07 09:02:10,mic_off,,,,,7
    2027-01-07 09:02:15,adjourn,,,,,
    """
  stdout = """
    Index of the debate, 2027-01-07
    Meeting languages: sme, nob

    Item: Budget
      From      To        Time  Entry              Who   Spoken  Interpreted  Unavailable
      09:00:10  09:02:10  1:52  speech 1           Anne  sme     nob          -
      09:01:00  09:01:08  0:08  interruption in 1  Tom   sme     nob          -

    Unavailable passages
      None.

    Speaking times
      Who   Speeches  Replies  Time  As chair
      Anne         1        0  1:52      0:00
      Tom          0        0  0:00      0:08

    To check
      From      To        Who   What
      09:00:05  09:00:10  Anne  microphone on without the floor, so not counted
      09:01:00  09:01:08  Tom   counted as an interruption, but the microphone may have been left on

    """
  expect run_debate(log) == CommandResult { stdout }
}

test "a lectern stays on through replies from the seats" with scenarios {
  log = """
    {seating_plan}
    2027-01-07 09:00:10,speech,Anne,,,,
    2027-01-07 09:00:20,mic_on,,,,,L
    2027-01-07 09:03:20,reply,Nils,,,,
    2027-01-07 09:03:23,mic_on,,,,,8
    2027-01-07 09:04:10,mic_off,,,,,8
    2027-01-07 09:04:15,reply,Anne,,,,
    2027-01-07 09:05:00,reply,Nils,,,,
    2027-01-07 09:05:00,mic_on,,,,,8
    2027-01-07 09:05:30,mic_off,,,,,8
    2027-01-07 09:05:40,end,Nils,,,,
    2027-01-07 09:05:50,mic_on,,,,,1
    2027-01-07 09:06:10,mic_off,,,,,1
    2027-01-07 09:06:16,mic_off,,,,,L
    2027-01-07 09:06:20,adjourn,,,,,
    """
  stdout = """
    Index of the debate, 2027-01-07
    Meeting languages: sme, nob

    Item: Budget
      From      To        Time  Entry         Who   Spoken  Interpreted  Unavailable
      09:00:20  09:03:20  3:00  speech 1      Anne  sme     nob          -
      09:03:20  09:04:10  0:50  reply 2 to 1  Nils  sme     nob          -
      09:04:15  09:05:00  0:45  reply 3 to 1  Anne  sme     nob          -
      09:05:00  09:05:30  0:30  reply 4 to 1  Nils  sme     nob          -
      09:05:50  09:06:10  0:20  chair         Tom   sme     nob          -

    Unavailable passages
      None.

    Speaking times
      Who   Speeches  Replies  Time  As chair
      Anne         1        1  3:45      0:00
      Nils         0        2  1:20      0:00
      Tom          0        0  0:00      0:20

    To check
      From      To        Who    What
      09:05:30  09:05:50  mic L  on, but nobody's, so not counted
      09:06:10  09:06:16  mic L  on, but nobody's, so not counted

    """
  expect run_debate(log) == CommandResult { stdout }
}

test "a lectern that comes on in the last 5 seconds of a turn is counted, but pointed out"
    with scenarios {
  log = """
    time,event,who,item,source,language,mic
    2027-01-07 09:00:00,lectern,,,,,L
    2027-01-07 09:00:00,speech,Anne,,,,
    2027-01-07 09:00:05,mic_on,,,,,L
    2027-01-07 09:03:00,mic_off,,,,,L
    2027-01-07 09:03:10,mic_on,Tom,,,,
    2027-01-07 09:09:05,mic_off,Tom,,,,
    2027-01-07 09:09:10,mic_on,,,,,L
    2027-01-07 09:09:11,speech,Nils,,,,
    2027-01-07 09:12:00,mic_off,,,,,L
    2027-01-07 09:12:15,mic_on,,,,,L
    2027-01-07 09:12:20,end,Nils,,,,
    2027-01-07 09:12:20,reply,Anne,,,,
    2027-01-07 09:13:00,mic_off,,,,,L
    2027-01-07 09:13:14,mic_on,,,,,L
    2027-01-07 09:13:20,reply,Nils,,,,
    2027-01-07 09:14:00,mic_off,,,,,L
    2027-01-07 09:14:10,mic_on,,,,,L
    2027-01-07 09:14:10,speech,Eva,,,,
    2027-01-07 09:14:14,end,Eva,,,,
    2027-01-07 09:14:16,mic_off,,,,,L
    """
  stdout = """
    Index of the debate, 2027-01-07
    Meeting languages: sme, nob

    Item: Budget
      From      To        Time  Entry              Who   Spoken  Interpreted  Unavailable
      09:00:05  09:09:11  2:56  speech 1           Anne  sme     nob          -
      09:03:10  09:09:05  5:55  interruption in 1  Tom   sme     nob          -
      09:09:11  09:12:20  2:54  speech 2           Nils  sme     nob          -
      09:12:20  09:13:20  0:46  reply 3 to 2       Anne  sme     nob          -
      09:13:20  09:14:00  0:40  reply 4 to 2       Nils  sme     nob          -
      09:14:10  09:14:14  0:04  speech 5           Eva   nob     -            sme all

    Unavailable passages
      From      To        Time  Language  Entry     Who  Why
      09:14:10  09:14:14  0:04  sme       speech 5  Eva  no interpreter was on

    Speaking times
      Who   Speeches  Replies  Time  As chair
      Anne         1        1  3:42      0:00
      Tom          0        0  0:00      5:55
      Nils         1        1  3:34      0:00
      Eva          1        0  0:04      0:00

    To check
      From      To        Who   What
      09:09:10  09:09:11  Anne  counted, but may have been the next speaker at the lectern
      09:12:15  09:12:20  Nils  counted, but may have been the next speaker at the lectern

    """
  expect run_debate(log) == CommandResult { stdout }
}

test "each early lectern has its own row, and the end of the logs doesn't end a turn"
    with scenarios {
  log = """
    time,event,who,item,source,language,mic
    2027-01-07 09:00:00,lectern,,,,,L
    2027-01-07 09:00:00,lectern,,,,,M
    2027-01-07 09:00:10,speech,Anne,,,,
    2027-01-07 09:00:10,mic_on,Anne,,,,
    2027-01-07 09:02:10,mic_off,Anne,,,,
    2027-01-07 09:02:16,mic_on,,,,,L
    2027-01-07 09:02:18,mic_on,,,,,M
    2027-01-07 09:02:20,agenda,,Fisheries,,,
    2027-01-07 09:02:22,mic_off,,,,,L
    2027-01-07 09:02:22,mic_off,,,,,M
    2027-01-07 09:02:30,speech,Nils,,,,
    2027-01-07 09:02:40,mic_on,,,,,L
    2027-01-07 09:02:43,console_off,north,,,,
    """
  stdout = """
    Index of the debate, 2027-01-07
    Meeting languages: sme, nob

    Item: Budget
      From      To        Time  Entry     Who   Spoken  Interpreted  Unavailable
      09:00:10  09:02:20  2:04  speech 1  Anne  sme     nob          -

    Item: Fisheries
      From      To        Time  Entry     Who   Spoken  Interpreted  Unavailable
      09:02:40  09:02:43  0:03  speech 2  Nils  sme     nob          -

    Unavailable passages
      None.

    Speaking times
      Who   Speeches  Replies  Time  As chair
      Anne         1        0  2:04      0:00
      Nils         1        0  0:03      0:00

    To check
      From      To        Who   What
      09:02:16  09:02:20  Anne  counted, but may have been the next speaker at the lectern
      09:02:18  09:02:20  Anne  counted, but may have been the next speaker at the lectern
      09:02:43  -         Nils  still had the floor when the logs ended

    """
  expect run_debate(log) == CommandResult { stdout }
}
