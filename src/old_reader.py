"""The Python side of old_reader.stet."""

import cue_reader
from stet import CueFile, Record


def read_reel(contents):
    reel = cue_reader.read_reel(contents)
    records = [Record(cue.first, cue.last, cue.lines) for cue in reel.cues]
    return CueFile(reel.title, reel.number, reel.reel_count, reel.frames, records)
