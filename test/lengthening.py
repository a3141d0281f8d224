#!/usr/bin/env python3
"""Runs the built command, $PROGRAM, on the longest film, with and without lengthening."""

import math
import sys
import unittest
from fractions import Fraction

sys.dont_write_bytecode = True

from screenings import HOUR, SENTENCES, cue_files, read_reel, run_command


class Lengthening(unittest.TestCase):
    def test_nothing_drifts_and_the_report_describes_the_saved_cues(self):
        texts = ["Only me.", SENTENCES[0], "No. " + " ".join(SENTENCES)]
        starts = range(0, 100 * HOUR - 3517, 3517)
        captions = [(at, at + 300 + at % 3209, texts[at % 3]) for at in starts]
        reels = [{"frames": 28_801, "missing": [{"from": 9_001, "frames": 333}]}] * 300
        plain = run_command("plain", captions, 24, 25, reels)
        held = run_command("held", captions, 24, 25, reels, options=["--hold", "24", "--lead", "6"])

        def cues_in(folder):
            found = sorted(map(read_reel, cue_files(folder).values()), key=lambda reel: reel.number)
            return [(reel.number, cue) for reel in found for cue in reel.cues]

        too_brief, lengthened = [], []
        for (old_reel, old), (reel, new) in zip(cues_in(plain), cues_in(held), strict=True):
            self.assertEqual((reel, new.lines), (old_reel, old.lines))
            self.assertTrue(-6 <= new.first - old.first <= new.last - old.last <= 24)

            had, has, text = old.last + 1 - old.first, new.last + 1 - new.first, " ".join(new.lines)
            needs = max(math.ceil(Fraction(len(text) * 24, 17)), 20)
            self.assertLessEqual(has, max(had, needs))
            place = f"reel {reel}, frame {new.first}"
            if has < needs:
                too_brief.append(f"{place}, has {has} of the {needs} frames it needs: {text}")
            if has > had:
                lengthened.append(f"{place}, from {had} to {has} frames: {text}")

        report = (held / "report.txt").read_text().splitlines()
        for kind, expected in {"too brief": too_brief, "lengthened": lengthened}.items():
            self.assertGreater(len(expected), 10_000)
            self.assertTrue([line.split(", ", 1)[1] for line in report if line.startswith(kind)] == expected)


unittest.main()
