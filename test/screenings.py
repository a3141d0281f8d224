#!/usr/bin/env python3
"""Runs the built command, $PROGRAM, on long films, and checks what it saves."""

import math
import subprocess
import sys
import unittest
from fractions import Fraction
from pathlib import Path

sys.dont_write_bytecode = True

from helpers import (
    HOUR, LEGACY, LONGEST_PRINT, LOSS_LENGTH, LOSS_START, REEL_LENGTH, SENTENCES,
    cue_files, read_reel, reels_in, report_in, run_command, write_film,
)


class Screenings(unittest.TestCase):
    def test_a_complete_print_at_sound_speed_matches_the_old_writer(self):
        captions = [(at + at % 997, at + 3000, f"Été | {at}\nfin") for at in range(0, 2 * HOUR, 4000)]
        for name, newline in {"unix": "\n", "windows": "\r\n", "mac": "\r"}.items():
            new = run_command(name, captions, 24, 24, [{"frames": 28_800}] * 6, newline)
            old_writer = [sys.executable, LEGACY / "cue_writer.py", f"{name}.srt", f"old-{name}", name]
            subprocess.run(old_writer + ["28800"] * 6, check=True)
            self.assertEqual(len(cue_files(new)), 6)
            self.assertEqual(cue_files(new), cue_files(Path(f"old-{name}")))

    def test_a_reel_of_over_a_megabyte_is_saved_whole(self):
        captions = [(at, at + 3000, "The boats are late.") for at in range(0, 30 * HOUR, 4000)]
        frames = 30 * HOUR * 24 // 1000
        folder = run_command("platter", captions, 24, 24, [{"frames": frames}])
        (old,) = write_film("platter", [frames], Path("platter.srt").read_text(encoding="utf-8"))
        self.assertGreater(len(old), 2**20)
        self.assertEqual(cue_files(folder), {"reel-01.cue": old})

    def test_a_line_of_millions_of_unclosed_codes_is_kept_as_text(self):
        text = "{\\<" * 2_000_000
        folder = run_command("codes", [(0, 9000, "<I>" + text)], 24, 24, [{"frames": 240}])
        (cue,) = read_reel((folder / "reel-01.cue").read_bytes()).cues
        self.assertTrue(cue.lines == [text])

    def test_a_caption_of_many_quotations_has_whole_ones_on_each_of_300_reels(self):
        quotation = '" Non merci. "'
        text = " ".join([quotation] * 30_000)
        folder = run_command("quotes", [(0, 99 * HOUR, text)], 24, 24, [{"frames": 28_501}] * 300)
        cues = [" ".join(cue.lines) for reel in reels_in(folder) for cue in reel.cues]
        self.assertTrue(" ".join(cues) == text)
        self.assertEqual([cue for cue in cues if cue.replace(quotation, "").strip()], [])

    def test_every_time_in_the_longest_film_is_the_exact_one_rounded_once(self):
        caption_fps, projection_fps = Fraction(24_000, 1001), Fraction(37, 2)
        captions = [(at, at + 3001, " ".join(SENTENCES)) for at in range(0, 100 * HOUR - 3001, 3517)]
        folder = run_command("marathon", captions, caption_fps, projection_fps, LONGEST_PRINT)

        def exact_frame(ms, index):
            film = min(max(ms * caption_fps / 1000 - index * REEL_LENGTH, 0), REEL_LENGTH)
            return (film - min(max(film - LOSS_START, 0), LOSS_LENGTH)) * 24 / projection_fps

        def nearest(frame):
            return math.floor(frame + Fraction(1, 2))

        cues = ((reel.number - 1, cue) for reel in reels_in(folder) for cue in reel.cues)
        report = set(report_in(folder))
        for number, (start, end, text) in enumerate(captions, 1):
            first, last = (ms * caption_fps / 1000 % REEL_LENGTH for ms in (start, end))
            lost = min(last, LOSS_START + LOSS_LENGTH) - max(first, LOSS_START)
            is_missing = first < last and lost >= caption_fps / 1000 and last - first - lost < 1
            self.assertEqual(f"missing: caption {number}: {text}" in report, is_missing)
            if is_missing:
                continue

            shown, cues_by_reel = "", {}
            while len(shown) < len(text):
                index, cue = next(cues)
                cues_by_reel.setdefault(index, []).append(cue)
                shown += " ".join(cue.lines) + " "
            self.assertEqual(shown, text + " ")

            for index, parts in cues_by_reel.items():
                time = exact_frame(start, index)
                duration = exact_frame(end, index) - time
                sizes = [len(" ".join(cue.lines)) + 1 for cue in parts]
                for cue, size in zip(parts, sizes):
                    self.assertEqual(cue.first, nearest(time))
                    time += duration * size / sum(sizes)
                    # A cue that a loss leaves with no frames is still shown for one.
                    self.assertEqual(cue.last + 1, max(nearest(time), cue.first + 1))

        self.assertIsNone(next(cues, None))


unittest.main()
