# Speeches from microphone logs

`speeches` rebuilds a plenary's debate from its microphone, queue, agenda and interpreter console logs. It prints each speech, reply and interruption with its speaking time and languages, the passages that were unavailable in a meeting language, each person's total, and anything that staff should check by ear.

    stet build
    tmp/main --languages sme,nob,sma sample/*.csv

[sample/index.txt](sample/index.txt) is what that prints. It exits with 0 if it printed an index, even one with gaps, with 1 for a mistake in a log, with 2 for a wrong option or a file that it can't read, and with 3 if the index couldn't be written in full.

## The logs
Give it one day's logs, as one or more UTF-8 CSV files with a header row. They're merged by time. Every row has a `time`, as in `2027-01-07 09:30:00` or `2027-01-07T09:30:00.250`, and an `event`. A file needs only the columns that its events use, and other columns are ignored, though no two may have the same name. A line break inside a cell is a mistake, even in the header or a column that's ignored, since two stray quotes would otherwise hide the rows between them.

| `event` | Its columns | Meaning |
|-|-|-|
| `mic_on`, `mic_off` | `who` or `mic` | A microphone is switched. `mic` names one of the hall's. With a `who`, it's a separate one that's always that person's own, and `mic` is ignored. |
| `seat` | `mic`, `who` | This microphone is this person's own from now on. Whoever sat there loses it, and the person's earlier seat becomes nobody's. |
| `lectern` | `mic` | This microphone is shared, until a `seat` row names it. There may be several. |
| `chair` | `who` | This person takes the chair. |
| `agenda` | `item` | An item is taken up. A new one ends the speaker's turn. |
| `adjourn` | | A break begins, or the day ends. This ends the turn too. |
| `speech`, `reply` | `who` | The chair recognizes this person, which ends the previous turn. |
| `end` | `who` | This person's turn is over. |
| `request`, `withdraw` | `who` | Someone joins or leaves the queue. Neither changes the index. |
| `speaks` | `who`, `language` | This person speaks this language from now on. |
| `console_on` | `who`, `source` or `relay`, `language` | The console `who` is live, interpreting into `language`. `source` is `floor`, or for relay the language that it listens to. `relay` names the console that it listens to, and is ignored if there's a `source`. Log it again when any of these changes. |
| `console_off` | `who` | The console is off or muted. |

### Seats and lecterns
If the hall logs which microphone was switched, give that log as it is, with a seating plan. In this plan, [seats.csv](sample/by_seat/seats.csv), a substitute takes over seat 8:

    time,event,mic,who
    2027-01-07 09:00:00,seat,1,Tom Nilsen
    2027-01-07 09:00:00,seat,7,Máret Sara
    2027-01-07 09:00:00,seat,8,Nils Utsi
    2027-01-07 09:00:00,lectern,L,
    2027-01-07 09:09:00,seat,8,Åsa Joma

In this log, [microphones.csv](sample/by_seat/microphones.csv), the lectern stays on through a reply from that seat:

    time,event,mic
    2027-01-07 09:00:00,mic_on,1
    2027-01-07 09:00:20,mic_off,1
    2027-01-07 09:00:30,mic_on,L
    2027-01-07 09:06:05,mic_on,8
    2027-01-07 09:07:10,mic_off,8
    2027-01-07 09:08:25,mic_off,L
    2027-01-07 09:09:15,mic_on,8
    2027-01-07 09:12:45,mic_off,8

With the sample day's other logs, they give [sample/by_seat/index.txt](sample/by_seat/index.txt):

    tmp/main --languages sme,nob,sma sample/by_seat/*.csv sample/agenda.csv sample/consoles.csv sample/queue.csv

- A microphone is nobody's until a `seat` or `lectern` row names it. Those rows apply first at their instant, and one that repeats what's already so changes nothing. Microphones' names are separate from people's.
- A lectern is the recognized speaker's while a turn is under way, and nobody's between turns. If it was switched on before the instant at which the turn began, it's theirs only until a microphone of their own is on. It's then nobody's, until it's switched off and on or another turn begins.
- A person's microphone is on while any of theirs is, so moving from seat to lectern makes one speech. The speaker takes the floor back by switching on any of theirs. For the chair, only the first to come on is a switching on.
- A microphone that changes hands while it's on is off for its old owner, and on for its new one. For the speaker, that's a switching on. For the chair it never is: it's like one that was already on when they took the chair.
- In a break, all that matters for the chair is when each of their microphones came on, as "How it reads them" says.
- Each unbroken stretch of more than 5 seconds in which a microphone is on and nobody's is listed under "To check", as `mic NAME` and `on, but nobody's, so not counted`. For a lectern, only time in which nobody has the floor counts.

The log can't say who stood at a lectern, which leaves four limits:
- **A lectern that's left on counts from the recognition,** even if the member hasn't reached it. To put it right, add a `mic_off` for the lectern at the recognition, and a `mic_on` where they begin.
- **If a recognition wasn't logged, the lectern's time may go to the previous speaker with no warning.** To put it right, add the `speech` or `reply` row.
- **A lectern that the next speaker switches on early counts for the previous one,** if their turn hasn't ended. Their speech then runs on to there, and what the chair said in between is called an interruption. A lectern that's switched on later than the instant at which a turn began, and is still on when that turn ends, more than 0 and at most 5 seconds afterwards, is listed under that turn's speaker as `counted, but may have been the next speaker at the lectern`. An earlier switching on isn't listed. To put it right, add an `end` for the previous speaker where their speech finished.
- **A speaker at a lectern that was left on loses it if their seat comes on by accident,** so they get nothing once the seat goes off. The lost time may go to the chair, if the chair switches on, and the 30 seconds don't limit that. To put it right, add a `mic_off` and then a `mic_on` for the lectern, both at the time of the `speech` or `reply` row that began the turn. That works whenever the seat came on.

### Relay from a console by its name
If a console logs which booth it listens to, put that booth's name under `relay`. In this log, [consoles.csv](sample/by_name/consoles.csv), north turns round four times, and one row does for south:

    time,event,who,source,relay,language
    2027-01-07 09:00:00,console_on,north,floor,,sme
    2027-01-07 09:00:00,console_on,south,,north,sma
    2027-01-07 09:00:30,console_on,north,floor,,nob
    2027-01-07 09:06:08,console_on,north,floor,,sme
    2027-01-07 09:07:22,console_on,north,floor,,nob
    2027-01-07 09:08:55,console_on,north,floor,,sme

With the sample day's other logs, it gives [sample/by_name/index.txt](sample/by_name/index.txt), which has `sma via nob` and `sma via sme` in turn:

    tmp/main --languages sme,nob,sma sample/by_name/consoles.csv sample/agenda.csv sample/microphones.csv sample/queue.csv

- South takes relay from whichever language north is interpreting into, until south's own next `console_on` or `console_off`. North may take relay itself, in either way.
- A row needs a `source` or a `relay`. A file whose rows all give `relay` needs no `source` column.
- **South gets nothing while north is off, has never been on, or has no chain from the floor,** even if north's last language is being spoken or comes from another console. The reason that's given is `relay from north, which had no chain from the floor`, and a misspelled name shows up the same way. If south did listen to something else then, add a `console_on` for south that says so.

## How it reads them
- A speech or a reply is all the time that the recognized speaker has the floor in one turn. Pauses with the microphone off don't count.
- The chair takes the floor by switching on after the speaker has begun. The speaker gets it back when the chair switches off, by switching on or being recognized again, or after 30 seconds if their own microphone is still on. Nobody else's microphone counts.
- What the chair says before a speech begins, or after it has finished, is listed as `chair`, and not as an interruption.
- A break runs from the latest `adjourn` to the next `agenda`, `speech` or `reply` row. In it, the chair has the floor exactly while one of their microphones is on and was switched on later than the `adjourn`, whoever's it was then and whoever was in the chair.
- A language is covered if it's the one being spoken, or if a live console interprets into it from the floor, from a covered language, or by name from a live console that has such a chain itself.

### Where the log can't say what happened
A simple rule decides each of these cases, and "To check" points to it. Where the rule was wrong, mend the log and run the command again. If the hall logs by seat, give the switches that you add a `mic` and no `who`, for each microphone that the person was using.

**The chair holds the floor over the speaker's live microphone for 30 seconds at most,** counted from the chair's switching on. The speaker then gets it back, as if recognized again, and the chair's microphone is one that was left on. A repeated `mic_on` doesn't restart the count, but switching off and on does. There's no limit while the speaker's microphone is off. The 30 seconds are listed as `counted as an interruption, but the microphone may have been left on`. This suits a chair who forgot to switch off, and is wrong in two cases:
- A real interruption that's longer is credited in part to the speaker, who gets all but the first 30 seconds. To put it right, add a `mic_off` for the speaker where it begins, and a `mic_on` where the speech resumes.
- So is a chair's long remark over the microphone of a speaker who has finished, and its first 30 seconds are called an interruption. To put it right, add an `end` for the speaker where the speech finished.

**A chair whose microphone is already on is taken to be silent** once the speaker has begun, and a tie goes to the speaker. Whatever the chair does say then is counted as the speaker's, or in a pause is in no entry. In a break, the chair is taken to be silent if their microphone stayed on from before it, or came on at the very instant of the `adjourn`. So closing words through it are in no entry, and aren't checked for gaps. Each unbroken stretch of more than 5 seconds in which the chair's microphone is on without the floor is listed as `taken as left on, but the chair may have been speaking`. It runs through pauses, from one turn into the next and between a turn and a break, and ends at a change of chair or at the last event. A shorter one isn't listed. If the chair did speak, add a `mic_off` for the chair where the stretch begins, and from there on a `mic_on` and a `mic_off` around each thing that they said. A `mic_on` at the very time of an `adjourn`, or of the speaker's taking the floor, loses the tie, so put it a millisecond later, as in `12:00:00.001`.

**A `mic_off` or `console_off` for something that isn't on changes no figure.** Each is listed as `switched off, but wasn't on`, under `mic NAME` if the row gave only a `mic`. If its name was misspelled, the real console is still taken as live and its language as covered, until you correct the name. If a `mic_on` was lost, that part of the speech is missing, until you add the row. A row that only repeats a state is listed too. If both the switching on and the switching off were lost, nothing is.

**An `end` or `speaks` row with a misspelled name changes no figure,** so a speech may run on too long, or a gap be hidden, until you correct the name. Each one whose `who` is in no `chair`, `seat`, `speech`, `reply`, `mic_on` or `mic_off` row, earlier or later, is listed as `unknown name, so the row changed nothing`. Only rows later than the start of the first entry are listed, since the day's list of languages may name members who never speak. With no entry, none is.

[NOTES.md](NOTES.md) has the finer points.

## What's proved, and what's tested
The proofs run from the events that were read to the index's entries and one kind of warning, for any events. They hold the entries to [src/logged.stet](src/logged.stet), which says what a log means: which microphones are on and whose they are, whose turn it is, who has the floor, and which consoles are live.

### Proved
- **Order.** Events apply by time, and within an instant in the order that NOTES.md gives. Sorting them loses none and repeats none.
- **Nobody's time on the floor is lost or counted twice.** Every moment before the last event at which someone has the floor is in exactly one entry, and no other moment is in any. The entry has the person, the item and the spoken language that the log gives at that moment.
- **A microphone counts for one person at most at any moment, and a lectern only for the recognized speaker.** A person is on while any of theirs is, and "the speaker's microphone" and "the chair's" mean that below.
- **An interruption never splits a speech, and the time for which the chair has the floor never counts against it.** A speech or a reply is one entry, under the recognized speaker's name. It has exactly the moments at which they had the floor in that turn, and its speaking time is their length. No switch, `seat` or `lectern` row ends a turn, and nor does recognizing its speaker again for the same kind of turn.
- **The chair gets the floor by switching on** the first of their microphones, unless the speaker takes the floor or the sitting is adjourned at that very instant. They can lose it only when:
  - they have no microphone on, they leave the chair, or the sitting is adjourned
  - the speaker switches a microphone on, or is given a seat or a lectern that's on
  - someone is recognized while their microphone or a lectern is on
  - 30 seconds have passed since they switched on, and the speaker's microphone is on
  - in a break, they're left with only microphones that stayed on from before it.
- **In a break, the index has the chair exactly while one of their microphones is on and was switched on later than the `adjourn`,** and has nobody else. So a microphone that stays on from before a break gives nobody time in it.
- **The chair never takes more than 30 seconds from a live speaker by one switching on.** If the speaker's microphone is on at a moment in one of the chair's entries, the chair switched on less than 30 seconds before.
- **A microphone left on doesn't take the floor.** Only the recognized speaker or the chair ever has it, and only with their microphone on. A speaker whose microphone is on has the floor, unless the chair switched on less than 30 seconds ago, when the speaker was already recognized and on. The speaker gets it back sooner if the chair switches off, or by switching on, being given a live microphone or being recognized again.
- **In a turn, giving the chair a live microphone never counts as switching on.** Only a `mic_on` row does, for a microphone that was already their own, at a time when none of their own was on.
- **Each stretch of more than 5 seconds in which the chair's microphone is on without the floor is in one row of the "To check" list,** under their name. A stretch is one chair's, and ends at the last event at the latest. Printing the row is only tested.
- **A log with no `seat` or `lectern` row, and a `who` in every switch, is read by person.** Only a person's own `mic_on` and `mic_off` rows decide whether they're on, and since when.
- **A language is covered only through an unbroken chain.** An entry's gaps in a language are exactly its moments at which that language isn't the one spoken, and no chain of live consoles leads to it from the floor. The gaps add up to the time that was missed. A chain through a console that takes relay by name has to run through the one that it names, as all the rows of that instant leave it. Relays that only feed each other cover nothing.
- **No index is written if a file can't be read, or a row is found not to be a valid event.** Finding every bad row is only tested.

### Where the proofs stop
- **They take the log at its word.** A console is live until a row says otherwise, even if its log was cut short. A misspelled name in a `console_on` row can hide a gap, with no warning. So can one in a `speaks` row that's no later than the start of the first entry. Nor is there a warning for an `end` or `speaks` row that names the wrong member, if that member takes part.
- **They're about who has the floor by these rules, and not who was really talking.** A chair who cuts in and forgets to switch off still takes up to 30 seconds, and a longer interruption does count against the speaker.
- **The chair's closing words after `adjourn` are in no entry,** if they come through a microphone that stayed on. They're listed under "To check" only if that lasts more than 5 seconds.
- **A chair who interrupts through a microphone that's already on doesn't get the floor,** and nor does one who switches on at the same instant as the speaker. The time is the speaker's for as long as their microphone is on.
- **A microphone that passes to a chair who's already interrupting keeps them on,** even if the one that they switched on then goes off. They still have only the same 30 seconds.
- Apart from the rule about bad rows, they begin after the files are read. They end before anything is printed.
- They're about runs that finish. That the program never crashes isn't proved.

### Only tested
- Reading every row of the CSV, refusing broken CSV or a line break in a cell, telling which rows are valid, matching the spellings of a name, and passing every file's events on to the index.
- Telling an interruption from the chair's other remarks, where one of the chair's entries ends and the next begins, numbering the entries, and matching replies to speeches.
- Whether a covered language is direct or by relay, which language it's `via`, and the reason that's given for a gap. That includes the `via` changing at the instant when a named console turns round.
- The rest of the "To check" list, including its warning about an interruption through a microphone that may have been left on.
- Each person's totals, and all of the printed text and figures.

Generated debates, with and without several events at one instant, go through the command as CSV files, and every printed cell is compared with a second-by-second model. They have three people, three of the hall's microphones, three languages and three consoles, and some are spaced out to reach the limits of 5 and 30 seconds. Fractions of a second and sittings past midnight are printed only in examples. With up to six generated consoles, naming one that has a chain is compared with giving its language. The repairs for a lectern that was left on, lost or early, and for the chair's microphone, are followed on drawn times. Scripts run a day of 20,000 speeches, by person, by seat and through a chain of 22 consoles.
