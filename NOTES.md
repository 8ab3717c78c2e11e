# Notes

## Open questions
- **The chair cuts in and forgets to switch off, while the speaker's microphone stays on.** In the log this looks just like a long interruption, so two of the spec's rules pull against each other. It counts as an interruption until the chair switches off, the speaker switches on again, or the speaker is recognized again. If the speaker never gets the floor back, the index lists it under "To check". Should there be a longest interruption instead?
- **What do the parliament's systems export?** The spec gives no format, so the program reads a CSV layout of its own.
- **Where does the floor's language come from?** None of the four logs has to give it. A `speaks` row does, and holds until that person's next one. Without it, no language counts as covered just because it may have been the one spoken.

## Rules that must always hold
1. The chair's interruption never splits a speech.
2. The chair's interruption never counts against the speaker's time.
3. A microphone left on never takes the floor from the recognized speaker, even if it's the chair's.
4. A language counts as covered only through an unbroken chain from the floor.
5. Every passage that was unavailable in a meeting language is listed, and no other is.
6. A row that can't be understood stops the run. It never gives an index that's quietly wrong.
