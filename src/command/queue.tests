// What the queue's rows do to the index, besides giving someone the floor.
import server/scenarios { CommandResult }
import ./runner { run_debate, run_log }

test "a reply to a speech that was never heard answers the one before it" with scenarios {
  log = """
    time,event,who,item,source,language
    2027-01-07 09:00:10,speech,Anne,,,
    2027-01-07 09:00:10,mic_on,Anne,,,
    2027-01-07 09:01:10,mic_off,Anne,,,
    2027-01-07 09:01:15,speech,Eva,,,
    2027-01-07 09:02:00,reply,Nils,,,
    2027-01-07 09:02:00,mic_on,Nils,,,
    2027-01-07 09:02:30,mic_off,Nils,,,
    2027-01-07 09:03:00,agenda,,Fisheries,,
    2027-01-07 09:03:10,reply,Anne,,,
    2027-01-07 09:03:10,mic_on,Anne,,,
    2027-01-07 09:03:30,mic_off,Anne,,,
    """
  stdout = """
    Index of the debate, 2027-01-07
    Meeting languages: sme, nob

    Item: Budget
      From      To        Time  Entry         Who   Spoken  Interpreted  Unavailable
      09:00:10  09:01:10  1:00  speech 1      Anne  sme     nob          -
      09:02:00  09:02:30  0:30  reply 2 to 1  Nils  sme     nob          -

    Item: Fisheries
      From      To        Time  Entry         Who   Spoken  Interpreted  Unavailable
      09:03:10  09:03:30  0:20  reply 3       Anne  sme     nob          -

    Unavailable passages
      None.

    Speaking times
      Who   Speeches  Replies  Time  As chair
      Anne         1        1  1:20      0:00
      Nils         0        1  0:30      0:00

    To check
      From      To  Who  What
      09:01:15  -   Eva  recognized, but never heard

    """
  expect run_debate(log) == CommandResult { stdout }
}

test "a request or a withdraw can be the last event, and so lengthen an open speech"
    with scenarios {
  log = """
    time;event;who;item;source;language
    2027-01-07 09:00:00;chair;Tom;;;
    2027-01-07 09:00:00;agenda;;Budget;;
    2027-01-07 09:00:00;speaks;Tom;;;sme
    2027-01-07 09:00:00;speaks;Anne;;;sme
    2027-01-07 09:00:00;speaks;Nils;;;sme
    2027-01-07 09:00:00;speaks;Eva;;;nob
    2027-01-07 09:00:00;console_on;north;;floor;nob
    2027-01-07 09:00:05;request;Anne;;;
    2027-01-07 09:00:10;speech;Anne;;;
    2027-01-07 09:00:10;mic_on;Anne;;;
    2027-01-07 09:02:10;request;Nils;;;
    2027-01-07 09:05:10;withdraw;Nils;;;
    """
  stdout = """
    Index of the debate, 2027-01-07
    Meeting languages: sme, nob

    Item: Budget
      From      To        Time  Entry     Who   Spoken  Interpreted  Unavailable
      09:00:10  09:05:10  5:00  speech 1  Anne  sme     nob          -

    Unavailable passages
      None.

    Speaking times
      Who   Speeches  Replies  Time  As chair
      Anne         1        0  5:00      0:00

    To check
      From      To  Who   What
      09:05:10  -   Anne  still had the floor when the logs ended

    """
  exported = "\u{feff}{log}\n".replace("\n", "\r\n")  // As a spreadsheet saves it.
  expect run_log(exported, "sme,nob") == CommandResult { stdout }
}
