#!/usr/bin/env python3
"""Runs the built command, $PROGRAM, on the longest film, with and without lengthening."""

import math
import sys
import unittest
from fractions import Fraction

sys.dont_write_bytecode = True

from helpers import LONGEST_PRINT, findings_in, longest_captions, reels_in, run_command


class Lengthening(unittest.TestCase):
    def test_nothing_drifts_and_the_report_describes_the_saved_cues(self):
        captions = longest_captions(lambda at: 300 + at % 3209)
        plain = run_command("plain", captions, 24, 25, LONGEST_PRINT)
        held = run_command("held", captions, 24, 25, LONGEST_PRINT, options=["--hold", "24", "--lead", "6"])

        def cues_in(folder):
            return [(reel.number, cue) for reel in reels_in(folder) for cue in reel.cues]

        too_brief, lengthened = [], []
        for (old_reel, old), (reel, new) in zip(cues_in(plain), cues_in(held), strict=True):
            self.assertEqual((reel, new.lines), (old_reel, old.lines))
            self.assertTrue(-6 <= new.first - old.first <= new.last - old.last <= 24)

            had, has, text = old.last + 1 - old.first, new.last + 1 - new.first, " ".join(new.lines)
            needs = max(math.ceil(Fraction(len(text) * 24, 17)), 20)
            self.assertLessEqual(has, max(had, needs))
            place = f"reel {reel}, frame {new.first}"
            if has < needs:
                too_brief.append(f"{place}, has {has} of the {needs} frames it needs: {text}")
            if has > had:
                lengthened.append(f"{place}, from {had} to {has} frames: {text}")

        for kind, expected in {"too brief": too_brief, "lengthened": lengthened}.items():
            self.assertGreater(len(expected), 10_000)
            self.assertTrue(findings_in(held, kind) == expected)


unittest.main()
