# Festival Subtitle Cue Writer

A film festival projects translations beneath the picture, from a subtitle machine that counts 24 frames a second from the start of each reel. The translator times the captions to a complete copy of the film, but the print that arrives may have lost footage, or be projected at another speed.

`cuewriter` retimes the captions for that print, and writes a cue file for each reel. A cue is one screenful of text, with the frames on which it's shown. The command divides captions at reel changes, splits long ones at sensible breaks, and reports what the translator should look at, such as cues that are too brief to read.

It replaces the old writer, legacy/cue_writer.py, whose opening comment describes the cue file. It has the old reader, legacy/cue_reader.py, check every file before saving it.

## The two inputs
**The captions** are a SubRip (.srt) file in UTF-8, such as example/harbour.srt, which starts like this:

    1
    00:00:04,000 --> 00:00:06,500
    The boats are late.

Formatting codes, such as `<i>`, `<font …>` and `{\an8}`, are dropped. A code that's never closed on its line is shown as text. A `<font ` code is refused, with its line's number, if another `<` comes before its `>`, and so is a `{\` code if another `{` comes before its `}`.

**The print** is described by its inspection report, in JSON. This is example/print.json:

    {
      "title": "The Harbour",
      "caption_fps": 25,
      "projection_fps": 20,
      "reels": [
        {"frames": 15000, "missing": [{"from": 1500, "frames": 100}]},
        {"frames": 12000}
      ]
    }

`caption_fps` is the frame rate of the translator's copy, and `projection_fps` is the projector's. A rate may be a decimal, or a fraction such as `"24000/1001"`. A reel's `frames` is its length when complete. `missing` lists the stretches that it has lost, and their `from` counts from 0 at the start of the complete reel.

## Running it
Building needs Stet, Python 3.11 or later and a C compiler. Run these from the top of the project:

    $ stet build -o out/cuewriter
    $ out/cuewriter example/harbour.srt example/print.json out/harbour
    missing: caption 3: Light the lamp.
    shortened: caption 4: - Did you hear that? - Only the wind.
    too brief: caption 4, reel 1, frame 1800, has 30 of the 53 frames it needs: - Did you hear that? - Only the wind.

That creates the folder out/harbour, with reel-01.cue, reel-02.cue and a copy of the printed report in report.txt. The folder has to be new, or an empty one, which is replaced. It can't be a link or `.`, and the folder above it has to exist. If you move the command, keep out/cuewriter.foreign beside it.

The exit code is 0 if the files were saved, whatever the report says. It's 1 if the check through the old reader failed, 2 for bad input, and 3 if the files couldn't be saved, or were saved but the report couldn't be printed.

## Reading the report
In the example, the first reel has lost four seconds. They held all of caption 3 and the start of caption 4, which is now too brief to read. The report describes the cues as they're saved, in the machine's frames.

| The report says | When |
|-|-|
| missing | A caption has lost footage, and keeps less than one film frame's length in all, so it's left out. One that has lost nothing is never missing, however brief. |
| shortened | Some of a caption's footage is missing, or it runs past the last reel, but it keeps a frame's length or more. It keeps all of its words. |
| joined | A caption, or part of one, is too brief to have a frame of its own, so it's shown with its neighbor. |
| too brief | A cue is too fast for the reading speed, or lasts less than 20 frames. |
| too large | A cue couldn't be made to fit two lines of the screen. It's still saved. |
| lengthened | A cue gained frames from `--hold` or `--lead`. It's also listed as too brief if it still is. These lines come together, in the order of the cues, after all the others except `no cues`. |
| no cues | A reel has footage and no cue, as when the captions file is empty or cut off. These lines come last, in reel order. |

## Options
Each option takes a whole number, and frames here are the machine's.

| Option | Default | What it does |
|-|-|-|
| `--columns N` | 42 | It sets the widest line that the screen can show. |
| `--reading-speed N` | 17 | It sets how many characters can be read in a second. |
| `--gap N` | 0 | It leaves N empty frames, up to 24, between a cue and the next on its reel. |
| `--hold N` | 0 | It lets a cue that's too brief stay as much as N frames later, up to 240. |
| `--lead N` | 0 | It lets a cue that's too brief come as much as N frames earlier, up to 240. |

### Leaving a gap
A blink of empty screen helps the audience to see the words change. `--gap 2` is a good start:

    $ out/cuewriter --gap 2 example/harbour.srt example/print.json out/spaced
    missing: caption 3: Light the lamp.
    shortened: caption 4: - Did you hear that? - Only the wind.
    too brief: caption 4, reel 1, frame 1800, has 30 of the 53 frames it needs: - Did you hear that? - Only the wind.

Where fewer frames are empty, the earlier cue ends sooner, by just enough. Here the first part of caption 2 ends on frame 385 instead of 387. That has no report line, though a cue that it leaves too brief is listed as usual. A reel's last cue is left alone.

### Lengthening cues that are too brief
`--hold` and `--lead` give such cues the empty screen around them. `--hold 24 --lead 6` is a good start:

    $ out/cuewriter --hold 24 --lead 6 example/harbour.srt example/print.json out/held
    missing: caption 3: Light the lamp.
    shortened: caption 4: - Did you hear that? - Only the wind.
    lengthened: caption 4, reel 1, frame 1800, from 30 to 53 frames: - Did you hear that? - Only the wind.

Lengthening starts from the cues as `--gap` left them. Cues on one reel that share a caption, such as the parts of a split, grow as a group, and any other cue is a group alone. A group takes as much as it can of what it lacks, and no more, first at its end and then at its start. The frames go to its too-brief cues, earliest first, so a part may slide, but the empty frames between parts stay as they are.

A group leaves two empty frames beside the next and previous groups, or `--gap` if that's more. It stays on its reel, and its start never comes earlier across a splice, which is where footage is missing.

## Where captions are broken
The translator's lines are kept if there are at most two and they fit. Otherwise each speaker starts a line. The best break is after a sentence or before a new speaker, and the next best is after a clause or one of the translator's lines. A sentence ends with one of [the marks listed at the end](#the-marks-that-end-a-sentence), which closing quotes and brackets may follow.

A closing quote or bracket that stands alone, as in `« Non. »`, belongs to the word before it. So does any mark that stands alone at the end of a translator's line, as in `I only wanted to –`, except an opening quote or bracket, which belongs with what follows. Breaks go as if there were no space before the mark, though the space is still shown and counted.

At a reel change, the caption's time on each side gives an exact place in its text, in columns, counting a space after every word. If a sentence ends or a new speaker starts within twelve columns of that, twelve included, the caption is divided at the nearest such place. Its own start and end count as such places, so it may go whole to one reel, and a tie goes to the later place. Otherwise it's divided at a nearby break, by preference after a clause or one of the translator's lines.

## Limits
- Lines are only broken at spaces, so a long line of Chinese, Japanese or Thai that has none is reported as too large. When lines are wrapped again, a space is put between them, in those languages too.
- Most abbreviations, such as `Capt.`, are taken for a sentence's end, and `I.` is taken for an initial.
- A `...` that opens a line, with a space after it, goes with the line above.
- An unseen mark and a space at the start of a line hide a new speaker, or the end of the sentence above.
- `boats? ♪` isn't a sentence's end, so a reel change may divide that line.
- A captions file that's cut off in the last reel isn't noticed if that reel has a cue. Nor is a missing blank line above times that have no hours.
- A mistyped code isn't noticed if an ordinary `>` or `}` closes it, so `<font color="red"Is 4 > 3?` is shown as `3?`.
- A cue always keeps one frame, so one that starts `--gap` frames or fewer before the next has a shorter gap, or none.
- The printed report replaces marks for right-to-left text with `�`. The saved files keep them.

## What's proved
In short, it's proved that cues never overlap or cross a reel change, that each time is rounded once, and that no word is lost unless its caption is reported missing. Reading the inputs, most choices of where to break, and writing to the disk are only tested.

The proofs start from the captions and the inspection report once they've been parsed. They say what a run saves if it finishes, and not that every run does. `stet prove` checks them.

**The print** has the inspection report's two rates. Each reel has just the frames that the report gives it, less those reported missing.

**Cues stay apart, and keep their words.**
- Two cues are never on the screen at once, and each has at least one frame, inside its reel's count of frames. That count is the nearest to the reel's exact length, and at least one if it has any footage.
- A cue is only put on a reel that has some of its caption's footage.
- The cues have every caption's words, once and in order, except for captions that have lost footage and keep less than one film frame's length.

**Error can't accumulate.** These hold before any gaps or lengthening, and src/plans.stet states them exactly.
- Each cue starts and ends on the frames nearest to its exact times. Those come from its caption's times, the two rates, and the footage that its reel still has. The cues of a split caption share its time on each reel by their characters.
- The one exception is a cue that rounds to no frames. It's shown for one, or joins the cue that has that frame, whose times don't change. Two cues that each have frames are never joined.

**The place that's chosen for a reel change** is the nearest sentence's end or new speaker, if there's one within twelve columns of the exact place. For a caption's second reel change, places before its first don't count. Finding those places, counting the columns and the time on each side, ties, and cutting the caption there are only tested.

**Making gaps only ends cues sooner.**
- No cue loses more frames than the gap after it lacks. So a reel's last cue loses none, and with `--gap 0` no cue does.
- Every cue is left with `--gap` empty frames or more before the next on its reel, unless it's down to one frame. Lengthening may then give such a cue more frames, so a longer cue can be saved with a short gap too.

**Lengthening only changes times, within these bounds.** How many frames a group does gain, and how its cues share them, is only tested.
- No cue loses a frame, and only one that was too brief gains any. A group that had no too-brief cue stays just as it was.
- No cue's start or end moves more than `--hold` frames later or `--lead` frames earlier. So with both at 0, nothing moves.
- Between groups on a reel, it leaves at least two empty frames, or `--gap` if that's more. Where there were fewer already, it takes none. Inside a group, the empty frames stay as they were.
- A group that started on or after a splice's frame never comes earlier than that frame. A later part of a group may still slide across a splice.

**The report lists the right things.** That each is listed once and in order, the words and numbers on its line, and printing it are only tested.
- A caption is listed as missing just when it's left out, and as shortened just when it has lost footage and is still shown. Losing less than a millisecond doesn't count, and a caption that has lost nothing is never listed as missing.
- A cue is listed as too brief just when it is, as it's saved. Counting its characters, which decides that both here and in lengthening, is only tested.
- Every cue that was joined is listed. A cue is listed as lengthened, with what it gained, just when it gained frames.
- A reel is listed just when it has footage and no cue.

**Only checked files are saved.** There's a cue file for each reel, whose very bytes passed the check below. Those files, and the report on the same captions and cues, are all that's handed over to be written, and a save that succeeds leaves none out. The proof stops at `add_file` in src/main.stet, whose one line passes a file to the library.

## What's checked on every run
The old reader has to accept each file, and find in it the reel's number and length, and exactly the times and lines that were meant. The words that it finds, across all the reels, have to be those of the captions that aren't missing, in order. Otherwise nothing is saved. So it's this check, and not a proof of the encoding, that keeps wrong bytes from being saved.

## What's only tested
`stet test --scripts` runs the tests.
- **Cues that need no adjustment have the old writer's bytes.** That's tried on generated texts, untidy SubRip files, overlaps around a frame's edge, and long films. NOTES.md has two mistakes that the old writer let through, and the command refuses.
- **The inputs and the options are read correctly.** Generated films, at many rates and with many missing stretches, go from text to the old reader, and each time is compared with an exact model's. So is each time in a film of 100 hours and 300 damaged reels.
- **Formatting codes are dropped, and nothing else is.** That's compared with a model, on lines that are built from codes and near misses. Generated captions with mistyped codes keep every word, or are refused.
- **Breaks are sensible,** and cues fit the screen or are listed as too large. The marks that end a sentence are just those in the table below. On generated captions, a space before a closing mark gives the same cues, lines and times as a no-break space does.
- **Each part of a split gets at least 20 frames** before gaps are made, if any split into cues that fit allows it without parting a word from its mark, and the best such split is chosen. That's compared with a search of every split, on generated captions of up to a dozen words or so.
- **Reel changes follow their whole rule.** That's compared with a model, on generated captions over two reels and three.
- **Each group gains the right frames,** and shares them as described above. That's compared with a model that makes gaps and grows groups a frame at a time, on generated films. The bounds and the report are also checked on a film of 100 hours.
- **The files have the right names, and reach the disk.** The folder appears whole or not at all, despite a crash, a failing disk or a second run.
- **The old writer and reader work.** They have tests of their own.

## The marks that end a sentence
| Writing | Marks that end a sentence |
|-|-|
| Latin, Cyrillic and others | `.` `!` `?` `…` `‼` `⁇` `⁈` `⁉` `‽` |
| Chinese and Japanese | `。` `．` `｡` `！` `？` |
| Arabic, Persian and Urdu | `۔` `؟` |
| Armenian | `։` |
| Amharic | `።` `፧` `፨` |
| Hindi, Bengali and others | `।` `॥` |
| Burmese | `။` |
| Khmer | `។` `៕` |
| Tibetan | `།` `༎` |
| Mongolian | `᠃` `᠉` |
| Rarer marks and scripts | `؝` `؞` `܀` `܁` `܂` `߹` `࠷` `࠹` `࠽` `࠾` `᙮` `᜵` `᜶` `᥄` `᥅` `᪨` `᪩` `᪪` `᪫` `᭎` `᭏` `᭚` `᭛` `᭟` `᭽` `᭾` `᭿` `᰻` `᰼` `᱾` `᱿` `⳹` `⳺` `⳻` `⳾` `⸮` `⸼` `⹓` `⹔` `꓿` `꘎` `꘏` `꛳` `꛷` `꡶` `꡷` `꣎` `꣏` `꤯` `꧉` `꩝` `꩞` `꩟` `꫰` `꫱` `꯫` `︒` `︕` `︖` `﹒` `﹖` `﹗` `𐩖` `𐩗` `𐽕` `𐽖` `𐽗` `𐽘` `𐽙` `𐾆` `𐾇` `𐾈` `𐾉` `𑁇` `𑁈` `𑂾` `𑂿` `𑃀` `𑃁` `𑅁` `𑅂` `𑅃` `𑇅` `𑇆` `𑇍` `𑇞` `𑇟` `𑈸` `𑈹` `𑈻` `𑈼` `𑊩` `𑏔` `𑏕` `𑑋` `𑑌` `𑗂` `𑗃` `𑗉` `𑗊` `𑗋` `𑗌` `𑗍` `𑗎` `𑗏` `𑗐` `𑗑` `𑗒` `𑗓` `𑗔` `𑗕` `𑗖` `𑗗` `𑙁` `𑙂` `𑜼` `𑜽` `𑜾` `𑥄` `𑥆` `𑩂` `𑩃` `𑪛` `𑪜` `𑱁` `𑱂` `𑻷` `𑻸` `𑽃` `𑽄` `𖩮` `𖩯` `𖫵` `𖬷` `𖬸` `𖭄` `𖵮` `𖵯` `𖺘` `𛲟` `𝪈` |
