# Notes

## Rules that must always hold
1. Two cues are never on the screen at once.
2. No cue crosses a reel change.
3. Every word is shown once, in order, unless its caption is reported missing, and only a caption that has lost footage is ever reported missing.
4. Each time is rounded once, so the last cue of a film is as accurate as the first.
5. A cue that needs no adjustment has the bytes that the old writer gave it.
6. Nothing is saved unless the old reader reads it back with the right times and text.
7. Every cue that's too brief to read is reported, and so is every caption that's too brief to have a cue.
8. A reel that has footage and no cue is always reported, and no other reel is.
9. Lengthening only uses empty screen. No cue loses a frame, and a group that had no too-brief cue keeps its bytes.
10. Lengthening moves no cue's start or end more than `--hold` frames later or `--lead` frames earlier, so nothing drifts along a reel. With both at 0, it changes nothing.
11. Making a gap never moves a cue's start, and never takes more frames than the gap lacks.
12. Lengthening never uses up a gap that was asked for.
13. A code that runs into the next of its kind never takes words away unnoticed.
14. A space before a closing mark never hides the break after that mark.
15. A reel change never divides a sentence when one ends within twelve columns of the exact place.

## Other rules
- The old writer's layout, in legacy/cue_writer.py, is the one that the festival's machine reads.
- The machine counts 24 frames a second by its own clock, from each reel's start.
- A shortened caption keeps all of its words.
- A bad caption number or a missing blank line is refused, with the line, though the old writer let both through.
- Captions that overlap, are out of order or don't end after they start are refused, with the line. Which should give way is the translator's choice.
- The exception is an overlap whose two times round to the same frame at 24 a second, which the old writer accepted. There the earlier caption ends when the later one starts.
- Losing less than a millisecond of a caption doesn't count, since SubRip can't place a frame's edge more exactly. Running past the last reel counts as losing footage.
- What a caption keeps is added up over all the reels, and compared exactly with one frame at `caption_fps`. So a caption that keeps one frame, less the rounding of its times to milliseconds, is missing.
- A caption that starts after the last reel ends, or less than a millisecond before, is refused, since nobody reported its footage missing.
- Formatting codes are dropped in one pass, whatever their letters' case: `<b>`, `<i>`, `<u>`, `<font>` and their closing tags, `<font` and a space up to the next `>` on that line, and `{\` up to the next `}` on that line. Anything else is text, as is a code that's never closed. A `<` or `{` inside a code of the other kind is dropped with it.
- Dropping a code isn't reported. It's an adjustment, so a cue that loses one that the old writer kept needn't have the old bytes.
- As in the old writer, spare spaces are dropped, and a caption with no words is skipped. A line may end with LF, CR LF or CR. Outside a code, control characters below a space are refused, apart from tabs.
- Among a caption's words, a line of times is taken for a missing blank line. So is one that's nearly right, if it's below a number.
- A time that's exactly between two frames goes to the later one.
- A cue that rounds to no frames is shown for one. If another cue needs that frame, the two become one cue, which is reported as joined, and both count as adjusted.
- The translator's lines are kept if there are at most two and they fit. Otherwise each speaker starts a line, and breaks go by preference after a sentence, a clause or one of the translator's lines.
- A new speaker is a translator's line whose first word starts with any kind of dash. Marks that can't be seen, such as those for right-to-left text, are kept, but don't hide a word's punctuation.
- A word is whatever lies between spaces, so text with no spaces isn't broken. Lines that are wrapped again are joined by a space.
- A mark is any punctuation or symbol, or one that can't be seen. Several that stand alone in a row belong to the word before them if the last one does. That word may be on the line above, but a dash that starts a line is still a new speaker.
- A word is parted from a mark that belongs to it only if they're too wide for a line together. It's never done to save a cue, to give a part its 20 frames, or at a reel change.
- A quote that stands alone closes if it matches one that's open in its caption, as `“` does after `„`. Otherwise `«`, `“` and their like open, and `»` and `”` close. A straight quote opens if the next one could close it, and otherwise closes.
- The cues of a split caption share its time in proportion to their characters.
- When a caption, or its share of one reel, is split to fit the screen, every part gets at least 20 frames, if any split into cues that fit allows it. Among those splits, breaks go by the same preference. If there's none, they go by that preference alone.
- A word that's wider than the screen is taken to fit on a line by itself, so the other parts of its caption still get their 20 frames.
- The exact place of a reel change goes by the footage that the print still has on each side. A reel where the caption's time rounds to no frames gets none of its words, if another has frames for it.
- Where fewer than `--gap` frames are empty before the next cue on its reel, a cue ends sooner, by just enough, but it always keeps one frame. That goes for the parts of a split too. A reel's last cue is left alone, whatever the next reel has.
- A cue with no room for its gap keeps one frame, isn't joined, and is reported only if it's too brief. Its gap stays short even if `--lead` gives it frames.
- Gaps are made after rounding, breaks, joins and what's missing or shortened are decided, so a part that was given 20 frames may be left with fewer. A cue that ends sooner counts as adjusted, and has no report line for that.
- Lengthening comes last, starts from the cues as `--gap` left them, and moves times by whole frames. It changes no break or join, nor what's missing or shortened. A cue that it moves counts as adjusted.
- Cues on one reel that share a caption form a group, and any other cue is a group alone. A joined cue links the groups of all its captions. Two captions that have the same number are still two captions.
- A group gains as many as it can of the frames that its too-brief cues lack, and no more. Every group grows at its end before any grows at its start, so the earlier of two has the frames that both want.
- A group leaves two empty frames, or `--gap` if that's more, before the next on its reel, and after the previous one. With that many or fewer already, it doesn't grow on that side. It may reach its reel's first or last frame, whatever the other reels have.
- Where footage is missing there's a splice, on the frame nearest to that exact time. A group may be held past one, but if it starts on or after that frame, it never comes earlier than that frame.
- A splice stops only a group's start. A later part may slide across one, since a part's time is only an estimate.
- The frames that a group gains go to its too-brief cues, earliest first, each up to what it needs. Its cues then follow one another from its new start, with the same empty frames between them as before, so a part may slide.
- The report describes the cues as they're saved. Each that gained frames is listed as lengthened, from the length that `--gap` left it, and one that only slid isn't.
- Missing stretches may overlap or be in any order. A reel that's wholly missing still has a file, with no frames, and any other has at least one frame.
- So that times are exact, captions end before 100 hours, a film has at most a billion frames, and a rate is a fraction of two numbers up to a million. 23.976 means 23976/1000, so 23.976024 and 25.000000 have too many digits.
