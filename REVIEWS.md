# Reviews

## 2027-01-07, at 7bf22d9
One bug was found.

### Bug: a new chair's words after a break are lost, if they switch on just before their `chair` row
Eva takes over after lunch, and the clerk logs that two seconds after she switches on. Run `tmp/main -l sme log.csv` on this:

    time,event,who
    2027-01-07 09:00:00,chair,Tom
    2027-01-07 12:00:00,adjourn,
    2027-01-07 13:00:00,mic_on,Eva
    2027-01-07 13:00:02,chair,Eva
    2027-01-07 13:05:00,mic_off,Eva

**The right answer** has a `chair` entry for Eva from 13:00:02 to 13:05:00, 4:58 under "As chair", and those 4:58 listed as unavailable in `sme`. NOTES.md says that after `adjourn` "the chair is heard again on switching on anew", and she switched on an hour after it. Its rule about a microphone that's already on when its owner takes the chair only says that it doesn't interrupt a speech, and there's no speech here. The program gives just this answer if the `adjourn` row is left out.

**The program** exits with 0 and prints `Nobody had the floor.` "To check" has only the two seconds before her `chair` row, so nothing points to the other 4:58:

    13:00:00  13:00:02  Eva  microphone on without the floor, so not counted

A millisecond between the two rows is enough. With both at 13:00:00, she gets her 5:00. In a day with speeches, her entry, her time and her unavailable passage are missing in the same way.

### For the owner to decide
These follow README.md, NOTES.md or a ticket, so they aren't counted as bugs. Each was run, and could put something wrong in a published index.

Nothing under "To check" points to these:
- **What the chair says after `adjourn`, without switching on anew, is in no entry.** Three minutes of closing words vanished. So did three minutes from a switching on at the very instant of `adjourn`.
- **A misspelled name in an `end`, `speaks` or `console_on` row goes unnoticed.** With `end` for `Ane`, Anne's microphone counted for 19:50 in place of 1:50. With `speaks` for `Ane`, 18 minutes in `nob` were shown as spoken in `sme`, with no gap in `sme`. When north turned round under the name `nroth`, its old language stayed covered.
- **A console log that's cut short between rows leaves its consoles live all day.** With only the first three rows of sample/consoles.csv, both gaps in speech 1 vanish.
- **A microphone that's left on with nobody else to take the floor counts in full.** The chair got an hour between turns, and a speaker with no `end` got 59:50.
- **If a recognition wasn't logged, a speech at the lectern goes to someone else.** README.md says that it may go to the previous speaker. Between turns it goes to the chair, if the chair's microphone is on.
- **Third-hand interpretation can be shown as direct.** `sme` is spoken, north gives `nob`, mid turns that back into `sme`, and south names mid. South's `sma` is printed with no `via`.

These do show in the index:
- **A real interruption of 2:00 gives the speaker 1:30 of it.** It's under "To check", and the rows that README.md gives put it right.
- **South is unavailable while north is off, even if north's last language is being spoken.** The ticket's words would cover it. This is the open question in NOTES.md. If the booth is called `SME`, the reason reads `relay from sme, which had no chain from the floor` during a speech in `sme`.
- **`floor` under `relay` covers nothing,** with the reason `relay from floor, which had no chain from the floor`.

### What else was tried, with no bug found
- 5,000 random logs with seats, lecterns, changes of chair, ties and both kinds of relay, against a separate second-by-second model. Times, totals, gaps, `via`, and the stretches listed for an unheard chair or an unrecognized member all agreed. The model took the program's reading of the case above, which came up in 64 logs. Adding a `request` at every second changed nothing, and giving every row twice changed nobody's totals.
- By hand: the edge of the 30 seconds, a chair with two microphones, a change of chair during an interruption, a chair who's the speaker, the README's three samples, and its repairs for a long interruption and a lectern that was left on.
- Files: a byte order mark, CRLF, bare CR, UTF-16, Latin-1, each separator, stray quotes, repeated columns and headers, control characters, zones and other odd times, years 0 and 9999, a link, a pipe, the program's own output, and a full disk. Each was read rightly or refused with a message.
- Size: 516,000 console rows under one speech took 1.6 s, 43,000 interruptions of one speech 0.2 s, and each of the three large scripts about half a second.

## 2027-01-07, second review, at a9e6da2
One small bug was found, in README.md's instructions. No new one was found in the program's figures. The bug above is still there.

### Bug: README.md's repair for a lost lectern does nothing if the seat came on before the recognition
The lectern stays on after Nils. Anne's seat comes on by accident two seconds before she's called, and she speaks at the lectern for five minutes. README.md says: "To put it right, add a `mic_off` and then a `mic_on` for the lectern, both at the time when the seat came on." The last two rows here are that repair. Run `tmp/main -l sme log.csv`:

    time,event,mic,who
    2027-01-07 09:00:00,seat,7,Anne
    2027-01-07 09:00:00,lectern,L,
    2027-01-07 09:00:00,speech,,Nils
    2027-01-07 09:00:00,mic_on,L,
    2027-01-07 09:00:58,mic_on,7,
    2027-01-07 09:01:00,speech,,Anne
    2027-01-07 09:01:05,mic_off,7,
    2027-01-07 09:06:00,mic_off,L,
    2027-01-07 09:00:58,mic_off,L,
    2027-01-07 09:00:58,mic_on,L,

**The right answer,** once staff have done what README.md says, is 5:00 for Anne. The ticket about seats asked for the rows that put this limit right.

**The program** gives her 0:05, just as it does without the two rows. "To check" still lists `mic L` from 09:01:05 to 09:06:00, so the loss can be seen. The program follows the ticket's rule here. With the two rows at 09:01:00, she gets her 5:00.

### For the owner to decide
Each was run, and none is in the first review's list.

Nothing under "To check" points to these:
- **Switching the lectern on a second before being called stretches the previous speech,** if that has no `end`. Anne finished at 09:03:00, the chair spoke for 5:55, and Nils switched on at 09:09:10 and was called at 09:09:11. Anne's speech was shown as running to 09:09:11, and the chair's 5:55 as an interruption in it.
- **A console log from the wrong day, or with its clock an hour behind, can hide a gap.** Its last state holds for the rest of the debate. A gap of 3:00 became `None.`, and the title showed only the debate's date. A glob that picks up a second console log hides gaps too, as `sample/*.csv sample/by_name/consoles.csv` shows.
- **A log that's exported newest first is read backwards within each second.** A console that went on and then off in one second stayed live, and hid a gap of 4:00. One that went off and then on gave a false gap of 2:00.
- **A speech at a lectern that was lost can go to the chair.** Anne's seat came on for a second, and the chair then switched on and forgot. She got 0:04, and the chair 9:57. README.md says only that nothing is counted, and the 30 seconds don't apply.

These do show in the index:
- **A `request` can change the index, though README.md says that it doesn't.** When the other logs ended with Anne on, a `request` at 15:00:00 took her from 2:00 to 6:00:00. That's under "To check". An early `request` from `ANNE` also sets how she's printed.
- **A reply to a speech that was never heard is shown as answering the speech before it,** by someone else. "To check" lists only the unheard speech.
- **A person can take a language's spelling.** With `-l sme,dan`, a member who's only ever written `Dan` is printed as `dan`.
- **With two consoles for one language, the `via` or the reason can change for no cause.** Switching off an unrelated console turned `sma via nob` into `sma via nob or via fin`, and split one gap into two rows. The order of one instant's rows can change the reason too. Each answer was true, and no figure changed.

### What else was tried, with no bug found
- 12,000 random logs with times to the millisecond, many within a millisecond of the limits of 5 and 30 seconds:
  - Rules 9 and 11 of NOTES.md, against builds from before seats (4,000 logs) and before `relay` (8,000). The output was the same, byte for byte.
  - Moving the day across midnight, a new year, a leap day or 1970 changed only the times. Splitting it into seven shuffled files with mixed separators changed at most the case of a name.
  - The printed entries, gaps and totals added up, and each reply and interruption pointed to an earlier entry on its own item.
  - A search for a microphone that's live for over 5 seconds, in no entry and under no warning, found only the chair's after `adjourn`.
- The given cases, and README.md's repairs for a finished speaker and for a chair who's already on.
- Files: stray quotes under each separator, a quoted header after a byte order mark, empty columns, Unicode line separators, trailing NULs, a log cut at every byte, and odd `--languages`. Each was read as written or refused with a message.
- Size: 1.1 million microphone rows took 1.4 s and 600 MB. 200 lecterns, 2,000 live consoles, a chain of 200 consoles, 24 languages and 20,000 items each took under 2 s.
