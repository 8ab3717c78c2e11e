# Speeches from microphone logs

`speeches` rebuilds a plenary's debate from its microphone, queue, agenda and interpreter console logs. It prints each speech, reply and interruption with its speaking time and languages, the passages that were unavailable in a meeting language, each person's total, and anything that staff should check by ear.

    stet build
    tmp/main --languages sme,nob,sma sample/*.csv

[sample/index.txt](sample/index.txt) is what that prints. It exits with 0 if it printed an index, even one with gaps, with 1 for a mistake in a log, and with 2 for a wrong option or a file that it can't read.

## The logs
Give it one day's logs, as one or more UTF-8 CSV files with a header row. They're merged by time. Every row has a `time`, as in `2027-01-07 09:30:00` or `2027-01-07T09:30:00.250`, and an `event`. A file needs only the columns that its events use, and other columns are ignored.

| `event` | Its columns | Meaning |
|-|-|-|
| `mic_on`, `mic_off` | `who` | A person's microphone is switched. |
| `chair` | `who` | This person takes the chair. |
| `agenda` | `item` | An item is taken up. A new one ends the speaker's turn. |
| `adjourn` | | A break begins, or the day ends. This ends the turn too. |
| `speech`, `reply` | `who` | The chair recognizes this person, which ends the previous turn. |
| `end` | `who` | This person's turn is over. |
| `request`, `withdraw` | `who` | Someone joins or leaves the queue. Neither changes the index. |
| `speaks` | `who`, `language` | This person speaks this language from now on. |
| `console_on` | `who`, `source`, `language` | The console `who` is live, interpreting into `language`. `source` is `floor`, or for relay the language that it listens to. Log it again when either changes. |
| `console_off` | `who` | The console is off or muted. |

## How it reads them
- A speech or a reply is all the time that the recognized speaker has the floor in one turn. Pauses with the microphone off don't count.
- The chair takes the floor by switching on after the speaker has begun. The speaker gets it back when the chair switches off, or by switching on or being recognized again. Nobody else's microphone counts.
- What the chair says before a speech begins, or after it has finished, is listed as `chair`, and not as an interruption.
- A language is covered if it's the one being spoken, or if a live console interprets into it from the floor or from a covered language.

[NOTES.md](NOTES.md) has the finer points and the open questions.

## What's proved, and what's tested
Proved, for any events:
- Only the recognized speaker or the chair ever has the floor, and only with their microphone on.
- A speaker loses the floor only by switching off, to a fresh switch of the chair's microphone, or when the queue or the agenda moves on. A recognized speaker who switches on has the floor, whatever else was left on.
- No microphone switch ends a turn. A turn's speaking is joined into one entry, which holds none of the passages that went to the chair. That the chair gets the floor by switching on is only tested.
- Given the floor's language and the live consoles, a language is covered exactly when an unbroken chain leads to it from the floor. Relays that only feed each other cover nothing.
- The gaps that are found in an entry are exactly the moments of its passages in which the language wasn't covered.

Only tested: reading and merging the logs, keeping track of which microphones and consoles are on and who speaks what, cutting the day into passages, telling interruptions from the chair's other remarks, matching replies to speeches, adding up times, the "To check" list, and the printed text. The index is compared with a second-by-second model on generated debates, and a script runs a day of 20,000 speeches.
