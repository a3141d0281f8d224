# Festival Subtitle Cue Writer

`cuewriter` retimes a translator's captions for the print that will be projected, and writes a cue file for each reel. It adjusts for projection speed and missing footage, divides captions at reel changes, splits long ones at sensible breaks, and lists those that are too brief to read.

It replaces legacy/cue_writer.py, which describes the cue file. It calls the old reader, legacy/cue_reader.py, to check every file before saving it.

## Running it
Building needs Python 3.11 or later and a C compiler. Keep the folder out/cuewriter.foreign beside the command.

    $ stet build -o out/cuewriter
    $ out/cuewriter example/harbour.srt example/print.json out/harbour
    missing: caption 3: Light the lamp.
    shortened: caption 4: - Did you hear that? - Only the wind.
    too brief: caption 4, reel 1, frame 1800, has 30 of the 53 frames it needs: - Did you hear that? - Only the wind.

That creates out/harbour, with reel-01.cue, reel-02.cue and the report in report.txt. The folder has to be new or empty. `--columns` sets the widest line (42), and `--reading-speed` the characters that can be read in a second (17).

The captions are a SubRip file in UTF-8, timed to a complete copy of the film. The second file is the print's inspection report:

    {
      "title": "The Harbour",
      "caption_fps": 25,
      "projection_fps": 20,
      "reels": [
        {"frames": 15000, "missing": [{"from": 1500, "frames": 100}]},
        {"frames": 12000}
      ]
    }

`caption_fps` is the frame rate of the translator's copy, and `projection_fps` the projector's. A rate may be a decimal, or a fraction such as `"24000/1001"`. A reel's `frames` is its length when complete, and `from` counts from 0 at the start of that complete reel.

| The report says | When |
|-|-|
| missing | All of a caption's footage is missing, so it's left out. |
| shortened | Some of its footage is missing, or it runs past the last reel. It keeps all of its words. |
| too brief | A cue is too fast for the reading speed, or lasts less than 20 frames. |
| too large | A cue couldn't be made to fit two lines of the screen. |

The exit code is 0 if the files were saved, whatever the report says. It's 1 if the check through the old reader failed, 2 for bad input, and 3 if the output couldn't be written.

## What's proved
These are about the cues as they're worked out, before they're turned into bytes.
- Two cues are never on the screen at once, and each lies inside its reel's count of frames.
- The cues have every caption's words, once and in order, except for captions that have no footage on the print. Each of those is listed as missing. Wrapping a cue into lines keeps its words too.
- A reel lacks just the footage in the gaps that it's given. Reading the gaps and the captions from their files is only tested.
- Rounding gives the frame nearest to the exact time. Working out each cue's exact time is only tested.
- Every cue that's too brief is listed, and no other is called too brief. Counting its characters and printing the list are only tested.
- Nothing is saved until the check through the old reader has passed.

## What's checked on every run
The old reader has to accept each file, and find exactly the times and lines that were meant. The words that it finds, across all the reels, have to be those of the captions that have footage, in order.

## What's only tested
- Cues that need no adjustment have the old writer's bytes, in generated films and a two-hour feature.
- Error doesn't accumulate. In a film of 100 hours and 300 damaged reels, each time is compared with one that's worked out in exact fractions and rounded once.
- Breaks are sensible, and cues fit the screen.
- The folder appears whole or not at all, despite a crash, a failing disk or a second run.
- The old writer and reader themselves.
