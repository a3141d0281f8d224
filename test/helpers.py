"""Builds films for the scripts beside it, runs the built command on them, and reads what it saves."""

import json
import os
import subprocess
import sys
from pathlib import Path

LEGACY = Path(__file__).resolve().parent.parent / "legacy"
sys.path.insert(0, str(LEGACY))

from cue_reader import read_reel
from cue_writer import write_film

HOUR = 3_600_000
SENTENCES = ["Nobody has seen the boats since the storm began.", "The radio has been silent all day, and so have we."]

# This print lasts just over 100 hours at 24 frames a second, and every reel has the same loss.
REEL_LENGTH, LOSS_START, LOSS_LENGTH = 28_801, 9_001, 333
LONGEST_PRINT = [{"frames": REEL_LENGTH, "missing": [{"from": LOSS_START, "frames": LOSS_LENGTH}]}] * 300
CAPTION_PERIOD = 3517


def longest_captions(duration_at):
    """Returns 100 hours of short, middling and long captions. Each lasts duration_at(its start)."""
    texts = ["Only me.", SENTENCES[0], "No. " + " ".join(SENTENCES)]
    starts = range(0, 100 * HOUR - CAPTION_PERIOD, CAPTION_PERIOD)
    return [(at, at + duration_at(at), texts[at % 3]) for at in starts]


def timestamp(ms):
    return "%02d:%02d:%02d,%03d" % (ms // HOUR, ms // 60_000 % 60, ms // 1000 % 60, ms % 1000)


def run_command(name, captions, caption_fps, projection_fps, reels, newline="\n", options=()):
    """Returns the folder that the command saved."""
    blocks = (
        f"{number}\n{timestamp(start)} --> {timestamp(end)}\n{text}\n\n"
        for number, (start, end, text) in enumerate(captions, 1)
    )
    rates = {"caption_fps": str(caption_fps), "projection_fps": str(projection_fps)}
    Path(f"{name}.srt").write_text("".join(blocks), encoding="utf-8", newline=newline)
    Path(f"{name}.json").write_text(json.dumps({"title": name, **rates, "reels": reels}))
    command = [os.environ["PROGRAM"], *options, f"{name}.srt", f"{name}.json", name]
    subprocess.run(command, check=True, stdout=subprocess.DEVNULL, timeout=120)
    return Path(name)


def cue_files(folder):
    return {path.name: path.read_bytes() for path in folder.glob("*.cue")}


def reels_in(folder):
    """Returns the saved reels in order, which past reel 99 isn't the order of their names."""
    return sorted(map(read_reel, cue_files(folder).values()), key=lambda reel: reel.number)


def report_in(folder):
    return (folder / "report.txt").read_text().splitlines()


def findings_in(folder, kind):
    """Returns the report's lines of one kind, from after their captions' numbers."""
    return [line.split(", ", 1)[1] for line in report_in(folder) if line.startswith(kind)]
