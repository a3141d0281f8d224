# Notes

## Open questions
- SPEC.md gives no layout for the private file, so the old writer in legacy/ defines one. Does the festival's machine read that layout?
- A count of film frames wouldn't depend on the projection speed. So the subtitle machine is taken to count 24 frames a second by its own clock, restarted at each reel change. Is that right?
- A caption doesn't say when each of its words is spoken. So one that loses only part of its footage keeps all of its words. Should it lose some?

## Rules that must always hold
1. Two cues are never on the screen at once.
2. No cue crosses a reel change.
3. Every word is shown once, in order, unless its footage is reported missing.
4. Each time is rounded once, so the last cue of a film is as accurate as the first.
5. A cue that needs no adjustment has the bytes that the old writer gave it.
6. Nothing is saved unless the old reader reads it back with the right times and text.
7. Every cue that's too brief to read is reported.
