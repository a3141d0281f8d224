#!/usr/bin/env python3
"""Tests the old writer and reader by themselves, since the command is judged against them."""

import sys
import unittest
from pathlib import Path

sys.dont_write_bytecode = True
sys.path.insert(0, str(Path(__file__).resolve().parent.parent / "legacy"))

from cue_reader import CueFileError, read_reel
from cue_writer import write_film, write_reel

SUBRIP = """1
00:00:01,000 --> 00:00:03,000
<i>First  line</i>
Second line

2
00:00:10,021 --> 00:00:12,020
Été | a\\b *
"""


class OldWriter(unittest.TestCase):
    def test_writes_these_exact_bytes(self):
        self.assertEqual(
            write_film("The Harbour", [240, 100], SUBRIP)[0],
            b"FESTCUE 1\r\nTITLE The Harbour\r\nREEL 01 OF 02\r\nFRAMES 000240\r\n"
            b"CUE 000024 000071 First line|Second line*FB\r\nEND 0001\r\n",
        )

    def test_counts_frames_from_the_start_of_each_reel(self):
        self.assertEqual(
            read_reel(write_film("The Harbour", [240, 100], SUBRIP)[1]),
            ("The Harbour", 2, 2, 100, [(1, 47, ["Été | a\\b *"])]),
        )

    def test_refuses_captions_that_need_adjusting(self):
        with self.assertRaisesRegex(ValueError, "caption 2 runs past"):
            write_film("T", [250, 100], SUBRIP)
        with self.assertRaisesRegex(ValueError, "caption 2 overlaps"):
            write_film("T", [999], SUBRIP.replace("10,021", "02,000"))


class OldReader(unittest.TestCase):
    def assert_refuses(self, contents, reason):
        with self.assertRaisesRegex(CueFileError, reason):
            read_reel(contents)

    def test_refuses_bad_timing(self):
        self.assert_refuses(write_reel("T", 1, 1, 50, [(0, 9, ["a"]), (9, 20, ["b"])]), "overlaps")
        self.assert_refuses(write_reel("T", 1, 1, 50, [(9, 8, ["a"])]), "ends before")
        self.assert_refuses(write_reel("T", 1, 1, 50, [(9, 50, ["a"])]), "past the end")

    def test_refuses_damage(self):
        good = write_reel("T", 1, 1, 50, [(0, 49, ["word"])])
        self.assert_refuses(good.replace(b"word", b"ward"), "checksum")
        self.assert_refuses(good.replace(b"word", b"w\xffrd"), "UTF-8")
        self.assert_refuses(good.replace(b"END 0001", b"END 0002"), "should have 2")
        self.assert_refuses(good.replace(b"REEL 01", b"REEL 02"), "no reel 2")
        for size in range(len(good)):
            self.assert_refuses(good[:size], "cut short|malformed")


unittest.main()
