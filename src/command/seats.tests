// A seat's microphone counts for whoever sits there.
import server/scenarios { CommandResult }
import ./runner { run_debate, run_files, seating_plan }

test "a hall's own log is read with a seating plan, from a file that comes after it"
    with scenarios {
  mics = """
    time,event,mic
    2027-01-07 09:00:00,mic_on,1
    2027-01-07 09:00:10,mic_off,1
    2027-01-07 09:00:20,mic_on,l
    2027-01-07 09:01:00,mic_on,1
    2027-01-07 09:01:10,mic_off,1
    2027-01-07 09:02:00,mic_on,8
    2027-01-07 09:02:04,mic_off,8
    2027-01-07 09:03:20,mic_off,l
    2027-01-07 09:03:40,mic_on,l
    2027-01-07 09:05:40,mic_off,l
    2027-01-07 09:05:50,mic_on,7
    2027-01-07 09:06:50,mic_off,7
    """
  debate = """
    time,event,who,item,source,language
    2027-01-07 09:00:00,chair,Tom,,,
    2027-01-07 09:00:00,agenda,,Budget,,
    2027-01-07 09:00:00,speaks,Tom,,,sme
    2027-01-07 09:00:00,speaks,Anne,,,sme
    2027-01-07 09:00:00,speaks,Nils,,,sme
    2027-01-07 09:00:00,console_on,north,,floor,nob
    2027-01-07 09:00:10,speech,Anne,,,
    2027-01-07 09:03:25,speech,Nils,,,
    2027-01-07 09:05:45,reply,Anne,,,
    2027-01-07 09:07:00,adjourn,,,,
    """
  seats = """
    time,event,mic,who
    2027-01-07 09:00:00,seat,1,Tom
    2027-01-07 09:00:00,seat,7,Anne
    2027-01-07 09:00:00,seat,8,Nils
    2027-01-07 09:00:00,lectern,L,
    """
  stdout = """
    Index of the debate, 2027-01-07
    Meeting languages: sme, nob

    Item: Budget
      From      To        Time  Entry              Who   Spoken  Interpreted  Unavailable
      09:00:00  09:00:10  0:10  chair              Tom   sme     nob          -
      09:00:20  09:03:20  2:50  speech 1           Anne  sme     nob          -
      09:01:00  09:01:10  0:10  interruption in 1  Tom   sme     nob          -
      09:03:40  09:05:40  2:00  speech 2           Nils  sme     nob          -
      09:05:50  09:06:50  1:00  reply 3 to 2       Anne  sme     nob          -

    Unavailable passages
      None.

    Speaking times
      Who   Speeches  Replies  Time  As chair
      Tom          0        0  0:00      0:20
      Anne         1        1  3:50      0:00
      Nils         1        0  2:00      0:00

    To check
      From      To        Who   What
      09:02:00  09:02:04  Nils  microphone on without the floor, so not counted

    """
  expect run_files([("mics.csv", mics), ("debate.csv", debate), ("seats.csv", seats)], "sme,nob")
    == CommandResult { stdout }
}

test "a substitute takes over a live seat, and leaves it on" with scenarios {
  log = """
    {seating_plan}
    2027-01-07 09:00:00,speaks,Åsa,,,sme,
    2027-01-07 09:00:10,speech,Åsa,,,,
    2027-01-07 09:00:12,mic_on,,,,,7
    2027-01-07 09:00:20,seat,Åsa,,,,7
    2027-01-07 09:01:20,seat,Åsa,,,,9
    2027-01-07 09:01:30,mic_on,,,,,9
    2027-01-07 09:02:30,mic_off,,,,,9
    2027-01-07 09:02:35,adjourn,,,,,
    2027-01-07 09:02:40,mic_off,,,,,7
    """
  stdout = """
    Index of the debate, 2027-01-07
    Meeting languages: sme, nob

    Item: Budget
      From      To        Time  Entry     Who  Spoken  Interpreted  Unavailable
      09:00:20  09:02:30  2:00  speech 1  Åsa  sme     nob          -

    Unavailable passages
      None.

    Speaking times
      Who  Speeches  Replies  Time  As chair
      Åsa         1        0  2:00      0:00

    To check
      From      To        Who    What
      09:00:12  09:00:20  Anne   microphone on without the floor, so not counted
      09:01:20  09:02:40  mic 7  on, but nobody's, so not counted

    """
  expect run_debate(log) == CommandResult { stdout }
}

test "a switch that names a person is of a separate microphone" with scenarios {
  log = """
    {seating_plan}
    2027-01-07 09:00:10,speech,Anne,,,,
    2027-01-07 09:00:10,mic_on,Anne,,,,8
    2027-01-07 09:00:30,mic_on,,,,,12
    2027-01-07 09:00:36,mic_off,,,,,12
    2027-01-07 09:00:40,mic_off,,,,,7
    2027-01-07 09:00:50,mic_on,,,,,12
    2027-01-07 09:00:55,mic_off,,,,,12
    2027-01-07 09:01:10,mic_off,Anne,,,,
    2027-01-07 09:01:15,speech,Nils,,,,
    2027-01-07 09:01:20,mic_on,,,,,L
    2027-01-07 09:01:50,mic_off,Nils,,,,
    2027-01-07 09:02:20,mic_off,,,,,L
    2027-01-07 09:02:25,adjourn,,,,,
    """
  stdout = """
    Index of the debate, 2027-01-07
    Meeting languages: sme, nob

    Item: Budget
      From      To        Time  Entry     Who   Spoken  Interpreted  Unavailable
      09:00:10  09:01:10  1:00  speech 1  Anne  sme     nob          -
      09:01:20  09:02:20  1:00  speech 2  Nils  sme     nob          -

    Unavailable passages
      None.

    Speaking times
      Who   Speeches  Replies  Time  As chair
      Anne         1        0  1:00      0:00
      Nils         1        0  1:00      0:00

    To check
      From      To        Who     What
      09:00:30  09:00:36  mic 12  on, but nobody's, so not counted
      09:00:40  -         mic 7   switched off, but wasn't on
      09:01:50  -         Nils    switched off, but wasn't on

    """
  expect run_debate(log) == CommandResult { stdout }
}
