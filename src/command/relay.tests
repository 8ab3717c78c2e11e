// A language is covered only through an unbroken chain from the floor.
import server/scenarios { CommandResult }
import ./runner { run_debate, run_files, run_log }

test "a console follows the one that it names, from a file with no source column" with scenarios {
  log = """
    time,event,who,item,source,language
    2027-01-07 09:00:00,chair,Tom,,,
    2027-01-07 09:00:00,agenda,,Budget,,
    2027-01-07 09:00:00,speaks,Anne,,,sme
    2027-01-07 09:00:00,speaks,Nils,,,nob
    2027-01-07 09:00:00,console_on,north,,floor,nob
    2027-01-07 09:00:10,speech,Anne,,,
    2027-01-07 09:00:10,mic_on,Anne,,,
    2027-01-07 09:02:10,mic_off,Anne,,,
    2027-01-07 09:02:15,reply,Nils,,,
    2027-01-07 09:02:18,console_on,north,,floor,sme
    2027-01-07 09:02:20,mic_on,Nils,,,
    2027-01-07 09:03:20,mic_off,Nils,,,
    2027-01-07 09:03:25,adjourn,,,,
    """
  south = """
    time,event,who,relay,language
    2027-01-07 09:00:00,console_on,south,NORTH,sma
    """
  stdout = """
    Index of the debate, 2027-01-07
    Meeting languages: sme, nob, sma

    Item: Budget
      From      To        Time  Entry         Who   Spoken  Interpreted       Unavailable
      09:00:10  09:02:10  2:00  speech 1      Anne  sme     nob, sma via nob  -
      09:02:20  09:03:20  1:00  reply 2 to 1  Nils  nob     sme, sma via sme  -

    Unavailable passages
      None.

    Speaking times
      Who   Speeches  Replies  Time  As chair
      Anne         1        0  2:00      0:00
      Nils         0        1  1:00      0:00

    """
  files: List<(Text, Text)> = [("log.csv", log), ("south.csv", south)]
  expect run_files(each(files, files.reversed()), "sme,nob,sma") == CommandResult { stdout }
}

test "a console follows the one that it names in the middle of a speech" with scenarios {
  // South names north before north is on, so this does without the usual opening.
  log = """
    time,event,who,item,source,language,relay
    2027-01-07 09:00:00,chair,Tom,,,,
    2027-01-07 09:00:00,agenda,,Budget,,,
    2027-01-07 09:00:00,speaks,Anne,,,sme,
    2027-01-07 09:00:00,console_on,south,,,sma,north
    2027-01-07 09:00:00,console_on,north,,floor,nob,
    2027-01-07 09:00:10,speech,Anne,,,,
    2027-01-07 09:00:10,mic_on,Anne,,,,
    2027-01-07 09:01:00,speaks,Anne,,,nob,
    2027-01-07 09:01:00,console_on,north,,floor,sme,
    2027-01-07 09:02:10,mic_off,Anne,,,,
    2027-01-07 09:02:15,adjourn,,,,,
    """
  stdout = """
    Index of the debate, 2027-01-07
    Meeting languages: sme, nob, sma

    Item: Budget
      From      To        Time  Entry     Who   Spoken    Interpreted                       Unavailable
      09:00:10  09:02:10  2:00  speech 1  Anne  sme, nob  sme, nob, sma via nob or via sme  -

    Unavailable passages
      None.

    Speaking times
      Who   Speeches  Replies  Time  As chair
      Anne         1        0  2:00      0:00

    """
  expect run_log(log, "sme,nob,sma") == CommandResult { stdout }
}

test "a source holds over a relay, and ends the following" with scenarios {
  log = """
    time,event,who,item,source,language,relay
    2027-01-07 09:00:00,speaks,Nils,,,nob,
    2027-01-07 09:00:00,console_on,south,,,sma,north
    2027-01-07 09:00:10,speech,Anne,,,,
    2027-01-07 09:00:10,mic_on,Anne,,,,
    2027-01-07 09:01:10,mic_off,Anne,,,,
    2027-01-07 09:01:12,console_on,south,,floor,sma,north
    2027-01-07 09:01:12,console_on,north,,floor,sme,
    2027-01-07 09:01:15,reply,Nils,,,,
    2027-01-07 09:01:20,mic_on,Nils,,,,
    2027-01-07 09:01:50,mic_off,Nils,,,,
    2027-01-07 09:01:55,adjourn,,,,,
    """
  stdout = """
    Index of the debate, 2027-01-07
    Meeting languages: sme, nob, sma

    Item: Budget
      From      To        Time  Entry         Who   Spoken  Interpreted       Unavailable
      09:00:10  09:01:10  1:00  speech 1      Anne  sme     nob, sma via nob  -
      09:01:20  09:01:50  0:30  reply 2 to 1  Nils  nob     sme, sma          -

    Unavailable passages
      None.

    Speaking times
      Who   Speeches  Replies  Time  As chair
      Anne         1        0  1:00      0:00
      Nils         0        1  0:30      0:00

    """
  expect run_debate(log, "sme,nob,sma") == CommandResult { stdout }
}

test "relays by name and by language make one chain" with scenarios {
  // The furthest console comes on first, so this does without the usual opening.
  log = """
    time,event,who,item,source,language,relay
    2027-01-07 09:00:00,chair,Tom,,,,
    2027-01-07 09:00:00,agenda,,Budget,,,
    2027-01-07 09:00:00,speaks,Anne,,,sme,
    2027-01-07 09:00:00,console_on,east,,,smj,south
    2027-01-07 09:00:00,console_on,south,,,sma,north
    2027-01-07 09:00:00,console_on,north,,floor,nob,
    2027-01-07 09:00:00,console_on,west,,smj,fin,
    2027-01-07 09:00:10,speech,Anne,,,,
    2027-01-07 09:00:10,mic_on,Anne,,,,
    2027-01-07 09:01:10,mic_off,Anne,,,,
    2027-01-07 09:01:15,adjourn,,,,,
    """
  stdout = """
    Index of the debate, 2027-01-07
    Meeting languages: sme, nob, sma, smj, fin

    Item: Budget
      From      To        Time  Entry     Who   Spoken  Interpreted                                 Unavailable
      09:00:10  09:01:10  1:00  speech 1  Anne  sme     nob, sma via nob, smj via sma, fin via smj  -

    Unavailable passages
      None.

    Speaking times
      Who   Speeches  Replies  Time  As chair
      Anne         1        0  1:00      0:00

    """
  expect run_log(log, "sme,nob,sma,smj,fin") == CommandResult { stdout }
}

test "a gap names the console that was off" with scenarios {
  log = """
    time,event,who,item,source,language,relay
    2027-01-07 09:00:00,console_on,south,,,sma,north
    2027-01-07 09:00:10,speech,Anne,,,,
    2027-01-07 09:00:10,mic_on,Anne,,,,
    2027-01-07 09:00:40,console_off,north,,,,
    2027-01-07 09:01:00,console_on,north,,floor,nob,
    2027-01-07 09:01:30,console_off,south,,,,
    2027-01-07 09:01:40,console_on,south,,,sma,north
    2027-01-07 09:02:10,mic_off,Anne,,,,
    2027-01-07 09:02:15,adjourn,,,,,
    """
  stdout = """
    Index of the debate, 2027-01-07
    Meeting languages: sme, nob, sma

    Item: Budget
      From      To        Time  Entry     Who   Spoken  Interpreted                     Unavailable
      09:00:10  09:02:10  2:00  speech 1  Anne  sme     nob (part), sma via nob (part)  nob 0:20, sma 0:30

    Unavailable passages
      From      To        Time  Language  Entry     Who   Why
      09:00:40  09:01:00  0:20  nob       speech 1  Anne  no interpreter was on
      09:00:40  09:01:00  0:20  sma       speech 1  Anne  relay from north, which had no chain from the floor
      09:01:30  09:01:40  0:10  sma       speech 1  Anne  no interpreter was on

    Speaking times
      Who   Speeches  Replies  Time  As chair
      Anne         1        0  2:00      0:00

    """
  expect run_debate(log, "sme,nob,sma") == CommandResult { stdout }
}

test "a console that has never been on gives nothing to relay" with scenarios {
  log = """
    time,event,who,item,source,language,relay
    2027-01-07 09:00:00,console_on,south,,,sma,west
    2027-01-07 09:00:10,speech,Anne,,,,
    2027-01-07 09:00:10,mic_on,Anne,,,,
    2027-01-07 09:00:40,console_on,south,,,sma,north
    2027-01-07 09:01:10,mic_off,Anne,,,,
    2027-01-07 09:01:15,adjourn,,,,,
    """
  stdout = """
    Index of the debate, 2027-01-07
    Meeting languages: sme, nob, sma

    Item: Budget
      From      To        Time  Entry     Who   Spoken  Interpreted              Unavailable
      09:00:10  09:01:10  1:00  speech 1  Anne  sme     nob, sma via nob (part)  sma 0:30

    Unavailable passages
      From      To        Time  Language  Entry     Who   Why
      09:00:10  09:00:40  0:30  sma       speech 1  Anne  relay from west, which had no chain from the floor

    Speaking times
      Who   Speeches  Replies  Time  As chair
      Anne         1        0  1:00      0:00

    """
  expect run_debate(log, "sme,nob,sma") == CommandResult { stdout }
}

test "a console that names one that's off has no chain, though that one's language is covered"
    with scenarios {
  log = """
    time,event,who,item,source,language,relay
    2027-01-07 09:00:00,console_on,south,,,sma,north
    2027-01-07 09:00:10,speech,Anne,,,,
    2027-01-07 09:00:10,mic_on,Anne,,,,
    2027-01-07 09:00:40,console_off,north,,,,
    2027-01-07 09:00:40,console_on,west,,floor,nob,
    2027-01-07 09:01:00,console_on,south,,,sma,west
    2027-01-07 09:01:10,mic_off,Anne,,,,
    2027-01-07 09:01:15,adjourn,,,,,
    """
  stdout = """
    Index of the debate, 2027-01-07
    Meeting languages: sme, nob, sma

    Item: Budget
      From      To        Time  Entry     Who   Spoken  Interpreted              Unavailable
      09:00:10  09:01:10  1:00  speech 1  Anne  sme     nob, sma via nob (part)  sma 0:20

    Unavailable passages
      From      To        Time  Language  Entry     Who   Why
      09:00:40  09:01:00  0:20  sma       speech 1  Anne  relay from north, which had no chain from the floor

    Speaking times
      Who   Speeches  Replies  Time  As chair
      Anne         1        0  1:00      0:00

    """
  expect run_debate(log, "sme,nob,sma") == CommandResult { stdout }
}

test "of two consoles that take relay into one language, the earlier gives the via" with scenarios {
  log = """
    time,event,who,item,source,language,relay
    2027-01-07 09:00:00,console_on,west,,floor,fin,
    2027-01-07 09:00:00,console_on,south,,,sma,west
    2027-01-07 09:00:00,console_on,east,,nob,sma,
    2027-01-07 09:00:10,speech,Anne,,,,
    2027-01-07 09:00:10,mic_on,Anne,,,,
    2027-01-07 09:01:00,console_on,south,,floor,sma,
    2027-01-07 09:01:30,console_on,south,,,sma,nroth
    2027-01-07 09:02:10,mic_off,Anne,,,,
    """
  stdout = """
    Index of the debate, 2027-01-07
    Meeting languages: sme, nob, sma

    Item: Budget
      From      To        Time  Entry     Who   Spoken  Interpreted                            Unavailable
      09:00:10  09:02:10  2:00  speech 1  Anne  sme     nob, sma via fin or direct or via nob  -

    Unavailable passages
      None.

    Speaking times
      Who   Speeches  Replies  Time  As chair
      Anne         1        0  2:00      0:00

    """
  expect run_debate(log, "sme,nob,sma") == CommandResult { stdout }
}

test "consoles that name each other or themselves cover nothing, until one has a chain"
    with scenarios {
  log = """
    time,event,who,item,source,language,relay
    2027-01-07 09:00:00,console_on,south,,,sma,east
    2027-01-07 09:00:00,console_on,east,,,smj,south
    2027-01-07 09:00:10,speech,Anne,,,,
    2027-01-07 09:00:10,mic_on,Anne,,,,
    2027-01-07 09:00:40,console_on,south,,,sma,south
    2027-01-07 09:01:00,console_on,mid,,nob,sme,
    2027-01-07 09:01:00,console_on,south,,,sma,mid
    2027-01-07 09:02:10,mic_off,Anne,,,,
    """
  stdout = """
    Index of the debate, 2027-01-07
    Meeting languages: sme, nob, sma, smj

    Item: Budget
      From      To        Time  Entry     Who   Spoken  Interpreted                          Unavailable
      09:00:10  09:02:10  2:00  speech 1  Anne  sme     nob, sma (part), smj via sma (part)  sma 0:50, smj 0:50

    Unavailable passages
      From      To        Time  Language  Entry     Who   Why
      09:00:10  09:00:40  0:30  sma       speech 1  Anne  relay from east, which had no chain from the floor
      09:00:10  09:01:00  0:50  smj       speech 1  Anne  relay from south, which had no chain from the floor
      09:00:40  09:01:00  0:20  sma       speech 1  Anne  relay from south, which had no chain from the floor

    Speaking times
      Who   Speeches  Replies  Time  As chair
      Anne         1        0  2:00      0:00

    """
  expect run_debate(log, "sme,nob,sma,smj") == CommandResult { stdout }
}
