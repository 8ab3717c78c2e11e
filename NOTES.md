# Notes

## Open questions
None.

## Rules that must always hold
1. The chair's interruption never splits a speech.
2. The chair never takes more than 30 seconds from a live speaker by one switching on, and within those an interruption never counts against the speaker's time. The log can't show one that's longer, or that comes through a microphone that was already on. So each stretch of more than 5 seconds in which the chair's microphone is on without the floor is listed under "To check".
3. A microphone left on never takes the floor from the recognized speaker, even if it's the chair's or passes to the chair. One that stays on from before a break gives nobody time in it.
4. A microphone counts for one person at most at any moment, and a lectern only for the recognized speaker.
5. A language counts as covered only through an unbroken chain from the floor. For a console that takes relay by name, the chain has to run through the console that it names. It follows that one's change of language at that very instant, whatever the order of their rows.
6. Every passage that was unavailable in a meeting language is listed, and no other is.
7. A row that can't be understood stops the run. It never gives an index that's quietly wrong.

## Other rules
- A `mic_on` for a microphone that's already on changes nothing. So it doesn't restart the chair's 30 seconds, though switching off and on does.
- A switch with a `who` is of a separate microphone that's always that person's own, and its `mic` is ignored.
- Whose a microphone is gets settled after each row. So a speaker whose seat is switched on and off within one instant still loses a lectern that was left on.
- A second lectern isn't a microphone of the speaker's own, so switching it on doesn't cost them the first.
- A microphone that becomes a lectern during a turn is the speaker's, even if they used one of their own earlier in that turn. If it was on before the turn, that lasts until one of their own is on.
- A `seat` or `lectern` row that leaves a microphone with the same person isn't a switching on.
- If the chair's microphone was left on, a pause in a speech is silence, and not an interruption. Once the turn is over, that microphone counts as the chair speaking.
- A microphone that's already on when its owner takes the chair doesn't interrupt a speech. One that's switched on at that very instant does.
- A chair who's interrupting, and is given a seat whose microphone was left on, goes on interrupting within the same 30 seconds, even if the one that they switched on goes off or stops being theirs.
- A break in the middle of a speech makes two speeches, since `adjourn` ends the turn.
- In a break, all that matters is when each of the chair's microphones came on, whoever's it was then and whoever was in the chair. Once a break is over, a chair whose microphone stayed on is heard again.
- Recognizing the current speaker again for the same kind of turn continues it, unless an `end` came between. Naming the current item again doesn't end a turn, and nor does an `end` for someone else.
- A chair who cuts a speaker off is interrupting until they switch off, their 30 seconds run out, or the turn ends.
- The chair's 30 seconds end after all the rows of that instant. So if the speaker switches off just then, the chair keeps the floor, and if the logs end just then, it's the speaker who still had it.
- A reply answers the latest speech, unless that speech, or a reply since, was on another item. Speeches and replies are numbered together.
- The chair's words are checked for gaps like anyone's. Silence never is, and no gap is too short to list.
- Until a person has a `speaks` row, no language counts as covered just because it may have been the one that they spoke.
- A console that takes relay from the language being spoken hears the floor, so it counts as direct. So does one that names a console which has a chain and interprets into that language.
- `relay` is ignored if the row has a `source`. Otherwise it's always a console's name, even if it's `floor` or a language. A console that names itself, or is in a ring of names, covers nothing, and isn't a mistake in the log.
- At one instant, `seat` and `lectern` rows apply first, then microphones, the chair, the agenda, the queue, and languages and consoles. Rows of one kind keep the order in which they were given.
- Spellings are read from `--languages` first, and then from the files in the order given. A console's first one may be under `relay`. The hall's microphones match whatever their case too, but their names are apart from all others, and "To check" lists one as `mic NAME`.
- Times are the hall's clock, with no zone, and are kept to the millisecond. If the index spans several dates, each time is printed with its date.
- Nothing is counted after the last event.
- For the warning about an interruption, the chair has switched off when none of their microphones is on any more, even if that's because one changed hands.
- A stretch in which the chair's microphone is taken as left on runs through pauses, from one turn into the next, and between a turn and a break. It ends at a change of chair. It isn't broken by what's undone within the same instant, such as an `end` that comes with the next `speech`.
- For the warning about a microphone that's nobody's, a lectern's time counts only while nobody has the floor.
- An unknown name is listed only for a row that's later than the start of the first entry, so with no entry, none is.
- For the warning about the next speaker at the lectern, a lectern is any microphone that's one when the turn ends, and each has its own row. Its latest switching on counts, and isn't listed if it's at the very instant at which the turn began or ended. The end of the logs doesn't end a turn.
- Cells may be separated by commas, semicolons, tabs or bars. No two columns may have the same name. A line break inside a cell is a mistake, even in the header or a column that's ignored, since two stray quotes would otherwise hide the rows between them.
