#!/usr/bin/env python3
"""Runs the built command, $PROGRAM, on the longest film, with and without a gap."""

import sys
import unittest

sys.dont_write_bytecode = True

from helpers import CAPTION_PERIOD, LONGEST_PRINT, findings_in, longest_captions, reels_in, run_command

GAP = 3


class Spacing(unittest.TestCase):
    def test_cues_lose_just_what_their_gaps_lack_and_lengthening_keeps_those(self):
        captions = longest_captions(lambda at: CAPTION_PERIOD - at % 601)
        plain = run_command("plain", captions, 24, 25, LONGEST_PRINT)
        options = ["--gap", str(GAP), "--hold", "24", "--lead", "6"]
        spaced = run_command("spaced", captions, 24, 25, LONGEST_PRINT, options=options)

        lengthened, ended_sooner, short_gaps = [], 0, 0
        for old_reel, reel in zip(reels_in(plain), reels_in(spaced), strict=True):
            for at, (old, new) in enumerate(zip(old_reel.cues, reel.cues, strict=True)):
                last = old.last
                if at + 1 < len(reel.cues):
                    next_first = old_reel.cues[at + 1].first
                    last = max(min(last, next_first - GAP - 1), old.first)
                    gap = min(next_first - last - 1, GAP)
                    self.assertGreaterEqual(reel.cues[at + 1].first - new.last - 1, gap)
                    ended_sooner += last < old.last
                    short_gaps += gap < GAP

                self.assertEqual(new.lines, old.lines)
                self.assertTrue(-6 <= new.first - old.first <= new.last - last <= 24)
                had, has = last + 1 - old.first, new.last + 1 - new.first
                if has > had:
                    place = f"reel {reel.number}, frame {new.first}"
                    lengthened.append(f"{place}, from {had} to {has} frames: {' '.join(new.lines)}")

        self.assertGreater(min(ended_sooner, len(lengthened)), 10_000)
        self.assertGreater(short_gaps, 0)
        self.assertTrue(findings_in(spaced, "lengthened") == lengthened)


unittest.main()
