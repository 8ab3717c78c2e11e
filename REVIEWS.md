# Reviews

## 2027-01-07, at 7bf22d9
One bug was found.

### Bug: a new chair's words after a break are lost, if they switch on just before their `chair` row
Eva takes over after lunch, and the clerk logs that two seconds after she switches on. Run `tmp/main -l sme log.csv` on this:

    time,event,who
    2027-01-07 09:00:00,chair,Tom
    2027-01-07 12:00:00,adjourn,
    2027-01-07 13:00:00,mic_on,Eva
    2027-01-07 13:00:02,chair,Eva
    2027-01-07 13:05:00,mic_off,Eva

**The right answer** has a `chair` entry for Eva from 13:00:02 to 13:05:00, 4:58 under "As chair", and those 4:58 listed as unavailable in `sme`. NOTES.md says that after `adjourn` "the chair is heard again on switching on anew", and she switched on an hour after it. Its rule about a microphone that's already on when its owner takes the chair only says that it doesn't interrupt a speech, and there's no speech here. The program gives just this answer if the `adjourn` row is left out.

**The program** exits with 0 and prints `Nobody had the floor.` "To check" has only the two seconds before her `chair` row, so nothing points to the other 4:58:

    13:00:00  13:00:02  Eva  microphone on without the floor, so not counted

A millisecond between the two rows is enough. With both at 13:00:00, she gets her 5:00. In a day with speeches, her entry, her time and her unavailable passage are missing in the same way.

### For the owner to decide
These follow README.md, NOTES.md or a ticket, so they aren't counted as bugs. Each was run, and could put something wrong in a published index.

Nothing under "To check" points to these:
- **What the chair says after `adjourn`, without switching on anew, is in no entry.** Three minutes of closing words vanished. So did three minutes from a switching on at the very instant of `adjourn`.
- **A misspelled name in an `end`, `speaks` or `console_on` row goes unnoticed.** With `end` for `Ane`, Anne's microphone counted for 19:50 in place of 1:50. With `speaks` for `Ane`, 18 minutes in `nob` were shown as spoken in `sme`, with no gap in `sme`. When north turned round under the name `nroth`, its old language stayed covered.
- **A console log that's cut short between rows leaves its consoles live all day.** With only the first three rows of sample/consoles.csv, both gaps in speech 1 vanish.
- **A microphone that's left on with nobody else to take the floor counts in full.** The chair got an hour between turns, and a speaker with no `end` got 59:50.
- **If a recognition wasn't logged, a speech at the lectern goes to someone else.** README.md says that it may go to the previous speaker. Between turns it goes to the chair, if the chair's microphone is on.
- **Third-hand interpretation can be shown as direct.** `sme` is spoken, north gives `nob`, mid turns that back into `sme`, and south names mid. South's `sma` is printed with no `via`.

These do show in the index:
- **A real interruption of 2:00 gives the speaker 1:30 of it.** It's under "To check", and the rows that README.md gives put it right.
- **South is unavailable while north is off, even if north's last language is being spoken.** The ticket's words would cover it. This is the open question in NOTES.md. If the booth is called `SME`, the reason reads `relay from sme, which had no chain from the floor` during a speech in `sme`.
- **`floor` under `relay` covers nothing,** with the reason `relay from floor, which had no chain from the floor`.

### What else was tried, with no bug found
- 5,000 random logs with seats, lecterns, changes of chair, ties and both kinds of relay, against a separate second-by-second model. Times, totals, gaps, `via`, and the stretches listed for an unheard chair or an unrecognized member all agreed. The model took the program's reading of the case above, which came up in 64 logs. Adding a `request` at every second changed nothing, and giving every row twice changed nobody's totals.
- By hand: the edge of the 30 seconds, a chair with two microphones, a change of chair during an interruption, a chair who's the speaker, the README's three samples, and its repairs for a long interruption and a lectern that was left on.
- Files: a byte order mark, CRLF, bare CR, UTF-16, Latin-1, each separator, stray quotes, repeated columns and headers, control characters, zones and other odd times, years 0 and 9999, a link, a pipe, the program's own output, and a full disk. Each was read rightly or refused with a message.
- Size: 516,000 console rows under one speech took 1.6 s, 43,000 interruptions of one speech 0.2 s, and each of the three large scripts about half a second.
