"""The festival's old cue reader, which loads one reel's file for the subtitle machine.

cue_writer.py describes the file. The reader refuses anything that the machine couldn't play.
"""

import re
from collections import namedtuple

Reel = namedtuple("Reel", "title number reel_count frames cues")
Cue = namedtuple("Cue", "first last lines")

TEXT_LINE = r"(?:[^\\|\x00-\x1f]|\\[\\|])+"
CUE_RECORD = rf"(CUE (\d{{6,}}) (\d{{6,}}) ({TEXT_LINE}(?:\|{TEXT_LINE})*))\*([0-9A-F]{{2}})"
HEADER_RECORDS = 4


class CueFileError(ValueError):
    pass


def fields(pattern, record):
    match = re.fullmatch(pattern, record, re.ASCII)
    if not match:
        raise CueFileError(f"malformed record: {record!r}")
    return match.groups()


def read_cue(record):
    summed, first, last, text, checksum = fields(CUE_RECORD, record)
    if sum(summed.encode()) % 256 != int(checksum, 16):
        raise CueFileError(f"the cue at frame {first} has a wrong checksum")
    lines = [re.sub(r"\\(.)", r"\1", line) for line in re.findall(TEXT_LINE, text)]
    return Cue(int(first), int(last), lines)


def check_timing(cues, frames):
    free_from = 0
    for cue in cues:
        if cue.first < free_from:
            raise CueFileError(f"the cue at frame {cue.first} overlaps the one before it")
        if cue.last < cue.first:
            raise CueFileError(f"the cue at frame {cue.first} ends before it starts")
        if cue.last >= frames:
            raise CueFileError(f"the cue at frame {cue.first} runs past the end of the reel")
        free_from = cue.last + 1


def read_reel(contents):
    """Returns the Reel in these bytes, or raises CueFileError."""
    try:
        *records, unfinished = contents.decode().split("\r\n")
    except UnicodeDecodeError:
        raise CueFileError("the file isn't UTF-8") from None
    if unfinished or len(records) <= HEADER_RECORDS:
        raise CueFileError("the file is cut short")

    fields(r"FESTCUE 1", records[0])
    (title,) = fields(r"TITLE ([^\x00-\x1f]+)", records[1])
    number, reel_count = map(int, fields(r"REEL (\d{2,}) OF (\d{2,})", records[2]))
    (frames,) = map(int, fields(r"FRAMES (\d{6,})", records[3]))
    (cue_count,) = map(int, fields(r"END (\d{4,})", records[-1]))
    cues = [read_cue(record) for record in records[HEADER_RECORDS:-1]]

    if not 1 <= number <= reel_count:
        raise CueFileError(f"there's no reel {number} of {reel_count}")
    if cue_count != len(cues):
        raise CueFileError(f"the file should have {cue_count} cues, but has {len(cues)}")
    check_timing(cues, frames)
    return Reel(title, number, reel_count, frames, cues)
