"""The festival's old cue writer, which turns a SubRip file into a cue file for each reel.

    python3 cue_writer.py CAPTIONS.srt OUT TITLE FRAMES_IN_REEL_1 FRAMES_IN_REEL_2 ...

It takes the print to be complete and projected at 24 frames a second, and the captions to be
timed for that. It refuses a caption that crosses a reel change.

A cue file is UTF-8, and each of its records ends with CR LF:

    FESTCUE 1
    TITLE The Harbour
    REEL 01 OF 02
    FRAMES 028800
    CUE 000024 000071 First line|Second line*FB
    END 0001

FRAMES is the length of the reel, and END has the number of cues. A cue has the first and the last
frame on which it's shown, counted from 0 at the start of the reel. A bar separates its lines, and
a backslash escapes a bar or a backslash. After the last star comes the sum of the bytes before
that star, modulo 256.
"""

import re
import sys
from pathlib import Path

FRAMES_PER_SECOND = 24
TIME = r"(\d+):([0-5]\d):([0-5]\d)[,.](\d\d\d)"


def to_milliseconds(hours, minutes, seconds, milliseconds):
    return ((int(hours) * 60 + int(minutes)) * 60 + int(seconds)) * 1000 + int(milliseconds)


def to_frame(milliseconds):
    return round(milliseconds * FRAMES_PER_SECOND / 1000)


def plain_line(line):
    """The machine has one typeface, so styles are dropped, along with spare spaces."""
    return re.sub(r"[ \t]+", " ", re.sub(r"</?[biu]>", "", line)).strip(" ")


def read_captions(subrip):
    """Yields (number, start, end, lines) for each caption, with its times in milliseconds."""
    text = subrip.removeprefix("\ufeff").replace("\r\n", "\n").strip(" \t\n")
    for block in re.split(r"\n(?:[ \t]*\n)+", text) if text else []:
        number, times, *lines = block.split("\n")
        match = re.fullmatch(rf"\s*{TIME}\s+-->\s+{TIME}\s*", times)
        if not match:
            raise ValueError(f"caption {number} has no times")
        start, end = to_milliseconds(*match.groups()[:4]), to_milliseconds(*match.groups()[4:])
        lines = [line for line in map(plain_line, lines) if line]
        if lines:
            yield number, start, end, lines


def cue_record(first, last, lines):
    text = "|".join(line.replace("\\", "\\\\").replace("|", "\\|") for line in lines)
    record = "CUE %06d %06d %s" % (first, last, text)
    return "%s*%02X" % (record, sum(record.encode()) % 256)


def write_reel(title, reel, reel_count, frames, cues):
    """Returns the bytes of one cue file. Each cue is (first frame, last frame, lines)."""
    records = [
        "FESTCUE 1",
        "TITLE %s" % title,
        "REEL %02d OF %02d" % (reel, reel_count),
        "FRAMES %06d" % frames,
        *(cue_record(*cue) for cue in cues),
        "END %04d" % len(cues),
    ]
    return "".join(record + "\r\n" for record in records).encode()


def write_film(title, reel_lengths, subrip):
    """Returns the bytes of each reel's cue file."""
    cues = [[] for _ in reel_lengths]
    reel = reel_start = free_from = 0
    for number, start_time, end_time, lines in read_captions(subrip):
        start, end = to_frame(start_time), to_frame(end_time)
        if not free_from <= start < end:
            raise ValueError(f"caption {number} overlaps another, or lasts no frames")
        while reel < len(reel_lengths) and start >= reel_start + reel_lengths[reel]:
            reel_start += reel_lengths[reel]
            reel += 1
        if reel == len(reel_lengths) or end > reel_start + reel_lengths[reel]:
            raise ValueError(f"caption {number} runs past the end of a reel")
        cues[reel].append((start - reel_start, end - reel_start - 1, lines))
        free_from = end

    return [
        write_reel(title, index + 1, len(reel_lengths), frames, cues[index])
        for index, frames in enumerate(reel_lengths)
    ]


def main(captions, out, title, *reel_lengths):
    subrip = Path(captions).read_text(encoding="utf-8")
    files = write_film(title, [int(frames) for frames in reel_lengths], subrip)
    Path(out).mkdir()
    for reel, contents in enumerate(files, 1):
        Path(out, "reel-%02d.cue" % reel).write_bytes(contents)


if __name__ == "__main__":
    if len(sys.argv) < 5:
        sys.exit(__doc__)
    try:
        main(*sys.argv[1:])
    except (OSError, ValueError) as error:
        sys.exit(f"cue_writer: {error}")
