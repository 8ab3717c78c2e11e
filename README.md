# Speeches from microphone logs

`speeches` makes an index of a day's debate for the plenary staff of a Sámi parliament. It reads the hall's logs of microphones, the speakers' queue, the agenda and the interpreters' consoles. It then prints each speech, reply and interruption with its speaking time, any passages that were unavailable in a meeting language, and anything that staff should check by ear.

## An example
In [sample/short/log.csv](sample/short/log.csv), Tom is in the chair and interrupts Anne's speech, and Nils replies. They all speak North Sámi (`sme`). The console `north` interprets that into Norwegian (`nob`), and `south` works from the Norwegian into South Sámi (`sma`), which is called taking relay.

```
time,event,who,item,source,language
2027-01-07 09:00:00,chair,Tom,,,
2027-01-07 09:00:00,agenda,,Budget,,
2027-01-07 09:00:00,speaks,Tom,,,sme
2027-01-07 09:00:00,speaks,Anne,,,sme
2027-01-07 09:00:00,speaks,Nils,,,sme
2027-01-07 09:00:00,console_on,north,,floor,nob
2027-01-07 09:00:00,console_on,south,,nob,sma
2027-01-07 09:01:00,speech,Anne,,,
2027-01-07 09:01:00,mic_on,Anne,,,
2027-01-07 09:02:00,mic_on,Tom,,,
2027-01-07 09:02:15,mic_off,Tom,,,
2027-01-07 09:05:00,reply,Nils,,,
2027-01-07 09:05:00,mic_on,Nils,,,
2027-01-07 09:05:10,mic_off,Anne,,,
2027-01-07 09:05:40,console_off,north,,,
2027-01-07 09:06:00,mic_off,Nils,,,
```

Build the program, and give it the meeting's languages and the log:

```
stet build
tmp/main --languages sme,nob,sma sample/short/log.csv
```

It prints this index:

```
Index of the debate, 2027-01-07
Meeting languages: sme, nob, sma

Item: Budget
  From      To        Time  Entry              Who   Spoken  Interpreted                     Unavailable
  09:01:00  09:05:00  3:45  speech 1           Anne  sme     nob, sma via nob                -
  09:02:00  09:02:15  0:15  interruption in 1  Tom   sme     nob, sma via nob                -
  09:05:00  09:06:00  1:00  reply 2 to 1       Nils  sme     nob (part), sma via nob (part)  nob 0:20, sma 0:20

Unavailable passages
  From      To        Time  Language  Entry         Who   Why
  09:05:40  09:06:00  0:20  nob       reply 2 to 1  Nils  no interpreter was on
  09:05:40  09:06:00  0:20  sma       reply 2 to 1  Nils  relay from nob, which had no chain from the floor

Speaking times
  Who   Speeches  Replies  Time  As chair
  Anne         1        0  3:45      0:00
  Tom          0        0  0:00      0:15
  Nils         0        1  1:00      0:00

To check
  From      To        Who   What
  09:05:00  09:05:10  Anne  microphone on without the floor, so not counted
```

Tom's 15 seconds don't split Anne's speech, and aren't part of her time. When `north` goes off, `south` has nothing to work from, so both languages have a gap.

A longer day, in four files, gives [sample/index.txt](sample/index.txt):

```
tmp/main --languages sme,nob,sma sample/*.csv
```

The command exits with 0 if it printed an index, even one with gaps. It exits with 1 for a mistake in a log, with 2 for a wrong option or a file that it can't read, and with 3 if the index couldn't be written in full.

## The logs
Give it one day's logs, as one or more UTF-8 CSV files with a header row. They're merged by time. Every row has a `time`, as in `2027-01-07 09:30:00` or `2027-01-07T09:30:00.250`, and an `event`. A file needs only the columns that its events use, and any others are ignored.

| `event` | Its columns | Meaning |
|-|-|-|
| `chair` | `who` | This person takes the chair. |
| `agenda` | `item` | An item is taken up. A new one ends the speaker's turn. |
| `adjourn` | | A break begins, or the day ends. This ends the turn too. |
| `request`, `withdraw` | `who` | Someone joins or leaves the queue, which gives nobody the floor. |
| `speech`, `reply` | `who` | The chair recognizes this person. Their turn begins, and the previous one ends. |
| `end` | `who` | This person's turn is over. |
| `mic_on`, `mic_off` | `who` or `mic` | A person's own microphone, or one of the hall's, is switched. |
| `speaks` | `who`, `language` | This person speaks this language from now on. |
| `console_on` | `who`, `source` or `relay`, `language` | The console `who` is live, interpreting into `language`. `source` is `floor` or the language that it listens to, and `relay` is another console's name. Log it again when any of these changes. |
| `console_off` | `who` | The console is off or muted. |
| `seat` | `mic`, `who` | This microphone is this person's own from now on. |
| `lectern` | `mic` | This microphone is shared, until a `seat` row names it. There may be several. |

## The rules
- A speech or a reply is all the time that the recognized speaker has the floor in one turn. Pauses with the microphone off don't count, and nor does any other member's microphone.
- The chair interrupts by switching on after the speaker has begun. The speaker gets the floor back when the chair switches off, or by switching on or being recognized again.
- The chair holds the floor over the speaker's live microphone for 30 seconds at most, counted from the switching on. There's no limit while the speaker's microphone is off.
- Once those 30 seconds are up, the chair's microphone is taken as left on, and the chair as silent. The same goes for one that was already on when the speaker took the floor, or that came on at that very instant.
- What the chair says before a speech begins, or after it has finished, is listed as `chair`, and not as an interruption.
- A break runs from the latest `adjourn` to the next `agenda`, `speech` or `reply` row. In it, the chair has the floor exactly while one of their microphones is on and was switched on later than the `adjourn`.
- A language is covered if it's the one being spoken, or if an unbroken chain of live consoles leads to it from the floor.

[NOTES.md](NOTES.md) has the finer points.

### Seats and lecterns
If the hall logs which microphone was switched, and not whose, give that log as it is, along with a seating plan of `seat` and `lectern` rows. [This plan](sample/by_seat/seats.csv) and [this log](sample/by_seat/microphones.csv) give [this index](sample/by_seat/index.txt):

```
tmp/main --languages sme,nob,sma sample/by_seat/*.csv sample/agenda.csv sample/consoles.csv sample/queue.csv
```

- A microphone is nobody's until a `seat` or `lectern` row names it. When a person takes a seat, whoever sat there loses it, and the person's earlier seat becomes nobody's.
- A lectern is the recognized speaker's during a turn, and nobody's between turns. If it was switched on before the instant at which the turn began, it's theirs only until a microphone of their own is on. It's then nobody's, until it's switched off and on or another turn begins.
- A person's microphone is on while any of theirs is, so moving from seat to lectern makes one speech. The speaker takes the floor back by switching on any of theirs. For the chair, only the first to come on is a switching on.
- A microphone that changes hands while it's on is off for its old owner, and on for its new one. That's a switching on for the speaker, but never for the chair.

### Relay from a console by its name
If a console logs which booth it listens to, put that booth's name under `relay` and leave out `source`. [This log](sample/by_name/consoles.csv), in which `south` names `north`, gives [this index](sample/by_name/index.txt):

```
tmp/main --languages sme,nob,sma sample/by_name/consoles.csv sample/agenda.csv sample/microphones.csv sample/queue.csv
```

South takes relay from whichever language north is interpreting into, until south's own next row. North may take relay itself, in either way. South gets nothing while north is off or has no chain from the floor, even if north's last language is being spoken or comes from another console. The gap's reason is then `relay from north, which had no chain from the floor`, and a misspelled name shows up the same way. If south did listen to something else, add a `console_on` that says so.

## The "To check" list
The logs can't always say what happened. A simple rule then decides, and one of these messages points to the place. If the rule was wrong, mend the log and run the command again. In a hall that logs by seat, give the switches that you add a `mic` and no `who`, for each microphone that the person was using.

**`microphone on without the floor, so not counted`.** A member was on, but was neither recognized nor in the chair. If they did have the floor, add or correct the row that gave it to them.

**`recognized, but never heard`.** A member had a turn, but no time on the floor in it. If they did speak, add or correct their switches.

**`counted as an interruption, but the microphone may have been left on`.** The chair cut in over the speaker's live microphone, and either didn't hand the floor back by switching off, or the speech didn't go on. A chair who forgot to switch off takes up to 30 seconds in this way. There are two other causes:
- If a real interruption was longer, the speaker was given all but its first 30 seconds. To put it right, add a `mic_off` for the speaker where it begins, and a `mic_on` where the speech resumes.
- If the speaker had finished but stayed on, the chair's remark was called an interruption, and after 30 seconds went to the speaker. To put it right, add an `end` for the speaker where the speech finished.

**`taken as left on, but the chair may have been speaking`.** The chair's microphone was on without the floor for more than 5 seconds. Anything that the chair said was counted as the speaker's. In a pause or a break, as with closing words after `adjourn`, it's in no entry and wasn't checked for gaps. If the chair did speak, add a `mic_off` for the chair where the stretch begins, and from there on a `mic_on` and a `mic_off` around each thing that they said. A `mic_on` at the very time of an `adjourn`, or of the speaker's taking the floor, loses the tie, so put it a millisecond later, as in `12:00:00.001`.

**`still had the floor when the logs ended`.** The entry runs up to the last event. That can be a late `request` or `withdraw`, which then lengthens it. Add the `mic_off` where the person stopped.

**`switched off, but wasn't on`.** A `mic_off` or `console_off` changed nothing, and may only be a repeat. If its name was misspelled, the real microphone or console is taken as live until you correct it. If a `mic_on` was lost, that part of the speech is missing until you add the row.

**`unknown name, so the row changed nothing`.** An `end` or `speaks` row names someone who is in no `chair`, `seat`, `speech`, `reply`, `mic_on` or `mic_off` row. A speech may run on too long, or a gap be hidden, until you correct the name.

**`on, but nobody's, so not counted`.** One of the hall's microphones was on and nobody's for more than 5 seconds. Its `seat` or `lectern` row may be missing. Or a speaker at a lectern that was left on may have lost it, because their seat came on by accident. To put it right then, add a `mic_off` and then a `mic_on` for the lectern, both at the time of the `speech` or `reply` row that began the turn.

**`counted, but may have been the next speaker at the lectern`.** A lectern came on in the last 5 seconds of a turn, and was still on when it ended. If that was the next speaker, the previous speech runs on to there, and what the chair said in between is called an interruption. To put it right, add an `end` for the previous speaker where their speech finished.

## Limits
The program takes the logs at their word, so these can happen with no warning.

### Speaking times
- A microphone that's left on, with nobody else to take the floor, counts in full.
- If both a switching on and its switching off were lost, that time is missing.
- A lectern that's left on counts from the recognition, even if the member hasn't reached it. To put it right, add a `mic_off` for the lectern at the recognition, and a `mic_on` where they begin.
- If a recognition wasn't logged, a speech at the lectern may go to the previous speaker, or to a chair who's on. To put it right, add the `speech` or `reply` row.
- A lectern that a speaker has lost isn't listed while a chair who switched on has the floor. That chair gets the time, with no limit of 30 seconds. Nor is a lectern listed if it came on more than 5 seconds early. The repairs above still work.

### Languages
- A console log that's cut short, or is from an earlier day, leaves its last state in force, which can hide a gap. One from a later day covers nothing.
- A log that's exported newest first is read backwards within each instant, which can hide or invent a gap.
- With two consoles for one language, either may give the `via`, or the reason for a gap.

### Names and replies
- A misspelled name in a `console_on` row can hide a gap. So can one in a `speaks` row that's no later than the start of the first entry, since the day's list of languages may name members who never speak.
- An `end` or `speaks` row that names the wrong member goes unnoticed, if that member takes part.
- People, consoles, items and languages match whatever their case, and share the spelling that was read first. So with `--languages dan`, the member `Dan` is printed as `dan`. A `request` or `withdraw` row can set a spelling too.
- A reply to a speech that was never heard is shown as answering the speech before it on that item. Only the unheard speech is listed under "To check".

## What's proved, and what's only tested
`stet prove --thorough` checks the proofs, and `stet test --thorough --scripts` runs the tests.

### Proved
The proofs hold for any events. They compare the index with [src/logged.stet](src/logged.stet), which says what a log means by the rules above, so they can't say who was really talking. Apart from the last one here, they begin after the files are read, and end before anything is printed. They're about runs that finish, so they don't rule out a crash.

- **Events apply in order of time,** and within an instant in the order that NOTES.md gives. Sorting them loses none and repeats none.
- **Nobody's time on the floor is lost or counted twice.** Every moment before the last event at which someone has the floor is in exactly one entry, and no other moment is in any. The entry has the person, the item and the spoken language that the log gives.
- **An interruption never splits a speech, and the chair's time on the floor never counts against it.** A speech or a reply is one entry, with exactly the moments at which its speaker had the floor in that turn, and its speaking time is their length. No row about a microphone ends a turn, and nor does recognizing its speaker again for the same kind of turn.
- **A microphone left on doesn't take the floor.** Only the recognized speaker or the chair ever has it, and only with their microphone on. A speaker who's on has it, unless the chair switched on after they began, and less than 30 seconds ago. They get it back at once if the chair switches off, or by switching on, being given a live microphone or being recognized again.
- **The chair gets the floor by switching on** the first of their microphones, unless that ties with the speaker or an `adjourn`. In a turn, being given a live microphone never counts as that. They can lose the floor only when:
  - they have no microphone on, they leave the chair, or the sitting is adjourned
  - the speaker switches a microphone on, or is given a seat or a lectern that's on
  - someone is recognized while their microphone or a lectern is on
  - 30 seconds have passed since they switched on, and the speaker's microphone is on
  - in a break, they're left with only microphones that stayed on from before it.
- **The index follows the rule for breaks exactly,** so a microphone that stays on from before a break gives nobody time in it.
- **Each stretch of more than 5 seconds in which one chair is on without the floor is in one row of the "To check" list,** as far as the last event.
- **A microphone counts for one person at most at any moment,** and a lectern only for the recognized speaker. In a log that names none of the hall's microphones, only a person's own switches decide whether they're on.
- **A language is covered only through an unbroken chain.** An entry's gaps in a language are exactly its moments at which that language isn't the one spoken, and no chain of live consoles leads to it from the floor. They add up to the time that was missed. Relay by name has to run through the console that's named, and relays that only feed each other cover nothing.
- **No index is written if a file can't be read, or a row is found not to be a valid event.**

### Only tested
- Reading the logs is only tested. That covers finding every bad row, matching the spellings of a name, and passing every file's events on to the index.
- So are telling an interruption from the chair's other remarks, dividing the chair's time into entries, numbering the entries, and matching replies to speeches.
- So are whether a covered language is direct or by relay, which language it's `via`, and the reason that's given for a gap.
- So are the other eight "To check" messages, each person's totals, and all of the printed text and figures.

Generated debates, with three each of people, hall microphones, languages and consoles, go through the command, and every printed cell is compared with a second-by-second model. Fractions of a second and sittings past midnight are printed only in examples. Tests follow each repair above that begins "To put it right", and the one for a chair who was taken as left on. Scripts run a day of 20,000 speeches, by person, by seat and through a chain of 22 consoles.
