# Festival Subtitle Cue Writer

A film festival projects translations beneath the picture, from a subtitle machine that counts 24 frames a second from the start of each reel. The translator times the captions to a complete copy of the film, but the print that arrives may have lost footage, or be projected at another speed.

`cuewriter` retimes the captions for that print, and writes a cue file for each reel. A cue is one screenful of text, with the frames on which it's shown. The command divides captions at reel changes, splits long ones at sensible breaks, and reports what the translator should look at, such as cues that are too brief to read.

It replaces the old writer, legacy/cue_writer.py, whose opening comment describes the cue file. It has the old reader, legacy/cue_reader.py, check every file before saving it.

## The two inputs
**The captions** are a SubRip (.srt) file in UTF-8, such as example/harbour.srt, which starts like this:

    1
    00:00:04,000 --> 00:00:06,500
    The boats are late.

Formatting codes, such as `<i>`, `<font …>` and `{\an8}`, are dropped. A code that's never closed on its line is shown as text. A `<font ` code is refused, with its line's number, if another `<` comes before its `>`, and so is a `{\` code if another `{` comes before its `}`.

**The print** is described by its inspection report, in JSON. This is example/print.json:

    {
      "title": "The Harbour",
      "caption_fps": 25,
      "projection_fps": 20,
      "reels": [
        {"frames": 15000, "missing": [{"from": 1500, "frames": 100}]},
        {"frames": 12000}
      ]
    }

`caption_fps` is the frame rate of the translator's copy, and `projection_fps` is the projector's. A rate may be a decimal, or a fraction such as `"24000/1001"`. A reel's `frames` is its length when complete. `missing` lists the stretches that it has lost, and their `from` counts from 0 at the start of the complete reel.

## Running it
Building needs Stet, Python 3.11 or later and a C compiler. Run these from the top of the project:

    $ stet build -o out/cuewriter
    $ out/cuewriter example/harbour.srt example/print.json out/harbour
    missing: caption 3: Light the lamp.
    shortened: caption 4: - Did you hear that? - Only the wind.
    too brief: caption 4, reel 1, frame 1800, has 30 of the 53 frames it needs: - Did you hear that? - Only the wind.

That creates the folder out/harbour, with reel-01.cue, reel-02.cue and a copy of the printed report in report.txt. The folder has to be new, or an empty one, which is replaced. It can't be a link or `.`, and the folder above it has to exist. If you move the command, keep out/cuewriter.foreign beside it.

The exit code is 0 if the files were saved, whatever the report says. It's 1 if the check through the old reader failed, 2 for bad input, and 3 if the files couldn't be saved, or were saved but the report couldn't be printed.

## Reading the report
In the example, the first reel has lost four seconds. They held all of caption 3 and the start of caption 4, which is now too brief to read. The report describes the cues as they're saved, in the machine's frames.

| The report says | When |
|-|-|
| missing | A caption has lost footage, and keeps less than one film frame's length in all, so it's left out. One that has lost nothing is never missing, however brief. |
| shortened | Some of a caption's footage is missing, or it runs past the last reel, but it keeps a frame's length or more. It keeps all of its words. |
| joined | A caption, or part of one, is too brief to have a frame of its own, so it's shown with its neighbor. |
| too brief | A cue is too fast for the reading speed, or lasts less than 20 frames. |
| too large | A cue couldn't be made to fit two lines of the screen. It's still saved. |
| lengthened | A cue gained frames from `--hold` or `--lead`. It's also listed as too brief if it still is. These lines come together, in the order of the cues, after all the others except `no cues`. |
| no cues | A reel has footage and no cue, as when the captions file is empty or cut off. These lines come last, in reel order. |

## Options
Each option takes a whole number, and frames here are the machine's.

| Option | Default | What it does |
|-|-|-|
| `--columns N` | 42 | It sets the widest line that the screen can show. |
| `--reading-speed N` | 17 | It sets how many characters can be read in a second. |
| `--gap N` | 0 | It leaves N empty frames, up to 24, between a cue and the next on its reel. |
| `--hold N` | 0 | It lets a cue that's too brief stay as much as N frames later, up to 240. |
| `--lead N` | 0 | It lets a cue that's too brief come as much as N frames earlier, up to 240. |

### Leaving a gap
A blink of empty screen helps the audience to see the words change. `--gap 2` is a good start:

    $ out/cuewriter --gap 2 example/harbour.srt example/print.json out/spaced
    missing: caption 3: Light the lamp.
    shortened: caption 4: - Did you hear that? - Only the wind.
    too brief: caption 4, reel 1, frame 1800, has 30 of the 53 frames it needs: - Did you hear that? - Only the wind.

Where fewer frames are empty, the earlier cue ends sooner, by just enough. Here the first part of caption 2 ends on frame 385 instead of 387. That has no report line, though a cue that it leaves too brief is listed as usual. A reel's last cue is left alone.

### Lengthening cues that are too brief
`--hold` and `--lead` give such cues the empty screen around them. `--hold 24 --lead 6` is a good start:

    $ out/cuewriter --hold 24 --lead 6 example/harbour.srt example/print.json out/held
    missing: caption 3: Light the lamp.
    shortened: caption 4: - Did you hear that? - Only the wind.
    lengthened: caption 4, reel 1, frame 1800, from 30 to 53 frames: - Did you hear that? - Only the wind.

Lengthening starts from the cues as `--gap` left them. Cues on one reel that share a caption, such as the parts of a split, grow as a group, and any other cue is a group alone. A group takes as much as it can of what it lacks, and no more, first at its end and then at its start. The frames go to its too-brief cues, earliest first, so a part may slide, but the empty frames between parts stay as they are.

A group leaves two empty frames beside the next and previous groups, or `--gap` if that's more. It stays on its reel, and its start never comes earlier across a splice, which is where footage is missing.

## Where captions are broken
The translator's lines are kept if there are at most two and they fit. Otherwise each speaker starts a line. The best break is after a sentence or before a new speaker, and the next best is after a clause or one of the translator's lines. A sentence ends with one of [the marks listed at the end](#the-marks-that-end-a-sentence), which closing quotes and brackets may follow.

A closing quote or bracket that stands alone, as in `« Non. »`, belongs to the word before it. So does any mark that stands alone at the end of a translator's line, as in `I only wanted to –`, except an opening quote or bracket, which belongs with what follows. Breaks go as if there were no space before the mark, though the space is still shown and counted.

At a reel change, the caption's time on each side gives an exact place in its text, in columns, counting a space after every word. If a sentence ends or a new speaker starts within twelve columns of that, twelve included, the caption is divided at the nearest such place. Its own start and end count as such places, so it may go whole to one reel, and a tie goes to the later place. Otherwise it's divided at a nearby break, by preference after a clause or one of the translator's lines.

## Limits
- Lines are only broken at spaces, so a long line of Chinese, Japanese or Thai that has none is reported as too large. When lines are wrapped again, a space is put between them, in those languages too.
- Most abbreviations, such as `Capt.`, are taken for a sentence's end, and `I.` is taken for an initial.
- A `...` that opens a line, with a space after it, goes with the line above.
- An unseen mark and a space at the start of a line hide a new speaker, or the end of the sentence above.
- `boats? ♪` isn't a sentence's end, so a reel change may divide that line.
- A captions file that's cut off in the last reel isn't noticed if that reel has a cue. Nor is a missing blank line above times that have no hours.
- A mistyped code isn't noticed if an ordinary `>` or `}` closes it, so `<font color="red"Is 4 > 3?` is shown as `3?`.
- A cue always keeps one frame, so one that starts `--gap` frames or fewer before the next has a shorter gap, or none.
- The printed report replaces marks for right-to-left text with `�`. The saved files keep them.

## What's proved
The proofs start from the captions and the inspection report once they've been parsed. They say what a run saves if it finishes, and not that every run does.

**The print**
- It has the report's two rates, and each reel has just the frames that the report gives it, less those reported missing.

**Times, before any gaps or lengthening** (src/plans.stet says what they should be)
- Each cue starts and ends on the frames nearest to its exact times, so error can't accumulate. Those times come from its caption's own, the two rates, and the footage that its reel still has. The cues of a split caption share its time on each reel by their characters.
- The one exception is a cue that rounds to no frames. It's shown for one, or joins the cue that has that frame, whose times don't change. Two cues that each have frames are never joined.
- A cue is only put on a reel that has some of its caption's footage. Which words go on each side of a reel change, or of any other break, is only tested, apart from the next point.
- The place that's chosen for a reel change is the nearest sentence's end or new speaker, if there's one within twelve columns of the exact place. For a caption's second reel change, that leaves out the places before its first. Finding the sentences and speakers, counting the columns and the time on each side, ties, and cutting the caption at that place are only tested.
- Two cues are never on the screen at once, and each lies inside its reel's count of frames. That count is the nearest to the reel's exact length, and at least one if it has any footage.

**Gaps**
- Making them changes nothing but cues' ends, which only come sooner. Every cue keeps at least one frame, and cues still never overlap.
- No cue loses more frames than the gap after it lacks. So a reel's last cue loses none, and with `--gap 0` no cue does.
- Every cue is left with `--gap` empty frames or more before the next on its reel, unless it's down to one frame. Lengthening may then give such a cue more frames, so a longer cue can be saved with a short gap too.

**Lengthening, from the cues as `--gap` left them**
- It changes nothing but times. Cues still never overlap, and each still lies inside its reel.
- No cue loses a frame, only one that was too brief gains any, and a group that had no too-brief cue stays just as it was.
- No cue's start or end moves more than `--hold` frames later or `--lead` frames earlier. So with both at 0, nothing moves.
- It never uses up a gap that was asked for. Between groups on a reel, it leaves at least two empty frames, or `--gap` if that's more. Where there were fewer already, it takes none. Inside a group, the empty frames stay as they were.
- A group that started on or after a splice's frame never comes earlier than that frame. A later part of a group may still slide across a splice.
- Those are limits on what it may do. How many frames a group does gain, and how its cues share them, is only tested.

**Words and the report**
- The cues have every caption's words, once and in order, except for captions that have lost footage and keep less than one film frame's length.
- The captions that are left out are listed as missing, and no others are. A caption is listed as shortened just when it has lost footage and is still shown. Losing less than a millisecond doesn't count, and a caption that has lost nothing is never listed as missing.
- Every cue that's too brief as it's saved is listed, and no other is called too brief. Every cue that was joined is listed too.
- Every cue that gained frames is listed as lengthened, with what it gained, and no other is.
- Every reel that has footage and no cue is listed, and no other reel is.
- Those proofs say what's listed. That each is listed once and in order, the words and numbers on its line, and printing the report are only tested. So is counting a cue's characters, which decides whether it's too brief, both here and in lengthening.

**What's saved**
- There's a cue file for each reel. The old reader was given that file's very bytes, and found in them the reel's number and length, and its cues' times and words. That holds because it's checked on every run, and nothing is saved otherwise.
- Those files, and the report on those same captions and cues, are all that's handed over to be written, and a save that succeeds leaves none out. The proof stops at `add_file` in src/main.stet, whose one line passes a file to the library.

## What's checked on every run
The old reader has to accept each file, and find exactly the times and lines that were meant. The words that it finds, across all the reels, have to be those of the captions that aren't missing, in order. So it's this check, and not a proof of the encoding, that keeps wrong bytes from being saved.

## What's only tested
- Cues that need no adjustment have the old writer's bytes. That's tried on generated texts, untidy SubRip files, overlaps around a frame's edge, and long films. NOTES.md has two mistakes that the old writer let through, and the command refuses.
- Reading the two input files, and the options. Generated films, at many rates and with many missing stretches, go from text to the old reader, and each time is compared with an exact model's. So is each time in a film of 100 hours and 300 damaged reels.
- Formatting codes are dropped, and nothing else is. That's compared with a model, on lines that are built from codes and near misses. Generated captions with mistyped codes keep every word, or are refused.
- Each part of a split gets at least 20 frames before gaps are made, if any split into cues that fit allows it without parting a word from its mark, and the best such split is chosen. That's compared with a search of every split, on generated captions of up to a dozen words or so.
- Each group gains all that it can of what it lacks and no more, at its end first, and its earliest too-brief cues have the frames. That's compared with a model that makes gaps and grows groups a frame at a time, on generated films. The limits and the report are also checked on a film of 100 hours.
- A space before a closing mark changes no break. Generated captions with many kinds of marks have the same cues, lines and times as they do with a no-break space there.
- The marks that end a sentence are just those in the table above.
- The whole rule for a reel change is compared with a model, on generated captions over two reels and three.
- Breaks are sensible, and cues fit the screen or are listed as too large. A cue that's too large is still saved.
- The files have the right names, and reach the disk. The folder appears whole or not at all, despite a crash, a failing disk or a second run.
- The old writer and reader themselves.

## The marks that end a sentence
| Writing | Marks that end a sentence |
|-|-|
| Latin, Cyrillic and others | `.` `!` `?` `…` `‼` `⁇` `⁈` `⁉` `‽` |
| Chinese and Japanese | `。` `．` `｡` `！` `？` |
| Arabic, Persian and Urdu | `۔` `؟` |
| Armenian | `։` |
| Amharic | `።` `፧` `፨` |
| Hindi, Bengali and others | `।` `॥` |
| Burmese | `။` |
| Khmer | `។` `៕` |
| Tibetan | `།` `༎` |
| Mongolian | `᠃` `᠉` |
| Rarer marks and scripts | `؝` `؞` `܀` `܁` `܂` `߹` `࠷` `࠹` `࠽` `࠾` `᙮` `᜵` `᜶` `᥄` `᥅` `᪨` `᪩` `᪪` `᪫` `᭎` `᭏` `᭚` `᭛` `᭟` `᭽` `᭾` `᭿` `᰻` `᰼` `᱾` `᱿` `⳹` `⳺` `⳻` `⳾` `⸮` `⸼` `⹓` `⹔` `꓿` `꘎` `꘏` `꛳` `꛷` `꡶` `꡷` `꣎` `꣏` `꤯` `꧉` `꩝` `꩞` `꩟` `꫰` `꫱` `꯫` `︒` `︕` `︖` `﹒` `﹖` `﹗` `𐩖` `𐩗` `𐽕` `𐽖` `𐽗` `𐽘` `𐽙` `𐾆` `𐾇` `𐾈` `𐾉` `𑁇` `𑁈` `𑂾` `𑂿` `𑃀` `𑃁` `𑅁` `𑅂` `𑅃` `𑇅` `𑇆` `𑇍` `𑇞` `𑇟` `𑈸` `𑈹` `𑈻` `𑈼` `𑊩` `𑏔` `𑏕` `𑑋` `𑑌` `𑗂` `𑗃` `𑗉` `𑗊` `𑗋` `𑗌` `𑗍` `𑗎` `𑗏` `𑗐` `𑗑` `𑗒` `𑗓` `𑗔` `𑗕` `𑗖` `𑗗` `𑙁` `𑙂` `𑜼` `𑜽` `𑜾` `𑥄` `𑥆` `𑩂` `𑩃` `𑪛` `𑪜` `𑱁` `𑱂` `𑻷` `𑻸` `𑽃` `𑽄` `𖩮` `𖩯` `𖫵` `𖬷` `𖬸` `𖭄` `𖵮` `𖵯` `𖺘` `𛲟` `𝪈` |
