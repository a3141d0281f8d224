# Notes

## Rules that must always hold
1. Two cues are never on the screen at once.
2. No cue crosses a reel change.
3. Every word is shown once, in order, unless its caption is reported missing, and only a caption that has lost footage is ever reported missing.
4. Each time is rounded once, so the last cue of a film is as accurate as the first.
5. A cue that needs no adjustment has the bytes that the old writer gave it.
6. Nothing is saved unless the old reader reads it back with the right times and text.
7. Every cue that's too brief to read is reported, and so is every caption that's too brief to have a cue.
8. A reel that has footage and no cue is always reported, and no other reel is.
9. Lengthening only uses empty screen. No cue loses a frame, and a group that had no too-brief cue keeps its bytes.
10. Lengthening moves no cue's start or end more than `--hold` frames later or `--lead` frames earlier, so nothing drifts along a reel. With both at 0, it changes nothing.
11. Making a gap never moves a cue's start, and never takes more frames than the gap lacks.
12. Lengthening never uses up a gap that was asked for.
13. A code that runs into the next of its kind never takes words away unnoticed.
14. A space before a closing mark never hides the break after that mark.
15. A reel change never divides a sentence when one ends within twelve columns of the exact place.

## Other rules
These are the ones that neither SPEC.md nor README.md gives.

### Reading the inputs
- A bad caption number or a missing blank line is refused, with the line, though the old writer let both through. Among a caption's words, a line of times is taken for a missing blank line, and so is one that's nearly right, if it's below a number.
- Captions that overlap, are out of order or don't end after they start are refused, with the line, since which should give way is the translator's choice. But if an overlap's two times round to the same frame at 24 a second, which the old writer accepted, the earlier caption ends when the later one starts.
- A caption that starts after the last reel ends, or less than a millisecond before, is refused, since nobody reported its footage missing.
- Formatting codes are dropped in one pass, unreported, whatever their letters' case. They are `<b>`, `<i>`, `<u>`, `<font>` and their closing tags, `<font` and a space up to the next `>`, and `{\` up to the next `}`. Anything else is text. A `<` or `{` inside a code of the other kind is dropped with it.
- Spare spaces are dropped, and a caption with no words is skipped. A line may end with LF, CR LF or CR. Outside a code, control characters below a space are refused, apart from tabs.
- Missing stretches may overlap or be in any order. A reel that's wholly missing still has a file, with no frames.
- So that times are exact, captions end before 100 hours, a film has at most a billion frames, and a rate is a fraction of two numbers up to a million. 23.976 means 23976/1000, so 23.976024 and 25.000000 have too many digits.

### Times
- A time that's exactly between two frames goes to the later one.
- What a caption keeps is added up over all the reels, and compared exactly with one frame at `caption_fps`. So a caption that keeps one frame, less the rounding of its times to milliseconds, is missing.
- A cue also counts as adjusted, and needn't have the old writer's bytes, if it's joined, ends sooner for a gap, is moved by lengthening, or loses a code that the old writer kept.

### Breaks
- A word is whatever lies between spaces. A new speaker is a translator's line whose first word starts with any kind of dash. Marks that can't be seen are kept, and as part of a word they don't hide its punctuation.
- A mark is any punctuation or symbol, or one that can't be seen. Several that stand alone in a row belong to the word before them if the last one does. That word may be on the line above, but a dash that starts a line is still a new speaker.
- A word is parted from a closing or line-ending mark that belongs to it only if they're too wide for a line together. It's never done to save a cue, to give a part its 20 frames, or at a reel change.
- A quote that stands alone closes if it matches one that's open in its caption, as `“` does after `„`. Otherwise `«`, `“` and their like open, and `»` and `”` close. A straight quote opens if the next one could close it, and otherwise closes.
- If no split of a caption, or of its share of one reel, gives every part 20 frames, the usual preference among breaks decides alone. A word that's wider than the screen is taken to fit on a line by itself, so the other parts still get their 20 frames.
- The exact place of a reel change goes by the footage that the print still has on each side. A reel where the caption's time rounds to no frames gets none of its words, if another has frames for it.

### Gaps and lengthening
- Both come after rounding, breaks, joins and what's missing or shortened are decided. So a gap may leave a part fewer than the 20 frames that it was given, and a cue with no room for its gap isn't joined.
- A joined cue links the groups of all its captions. Two captions that have the same number are still two captions.
- Every group grows at its end before any grows at its start, so the earlier of two has the frames that both want. A group may reach its reel's first or last frame, whatever the other reels have.
- A splice is on the frame nearest to its exact time, and a group may be held past one.
