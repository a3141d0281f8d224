import ./samples { cue, part_two, print_with, reel_json, times_of }

// Returns the cues' new times, on two reels of 100 frames. The second has a splice at 50.5 frames,
// which is on frame 51.
fn times_after(cues: [Cue], hold: Allowance = 0, lead: Allowance = 0, gap: Gap = 0) -> Text {
  print = print_with([reel_json(200), reel_json(230, [(101, 30)])], "48", "48")
  lengthened = lengthen(Schedule.of([100, 100], cues), print, Limits { hold, lead, gap }, 17)
  for at, moved in lengthened.schedule.cues {
    expect lengthened.gains[at] == moved.length() - cues[at].length()
  }

  times_of(lengthened.schedule.cues)
}

test "a cue is held for what it lacks, up to the limit" {
  expect times_after([cue(10, 22)], hold: each(8, 9, 240)) == "10..30"
  expect times_after([cue(10, 22)], hold: 7) == "10..29"
  expect times_after([cue(10, 22)], hold: 0) == "10..22"
  expect times_after([cue(10, 30), cue(50, 71)], hold: 24) == "10..30 50..71"
  expect times_after([], hold: 24) == ""
}

test "holding leaves two empty frames before the next group, or any fewer that there were" {
  expect times_after([cue(10, 20), cue(23, 50)], hold: 24) == "10..21 23..50"
  next = each(20, 21, 22)
  expect times_after([cue(10, 20), cue(next, 50)], hold: 24) == "10..20 {next}..50"
}

test "a cue may be held to its reel's last frame, whatever the next reel has" {
  expect times_after([cue(90, 95), cue(0, 30, reel: 1)], hold: 24) == "90..100 0..30"
}

test "a group's gain goes to its too-brief cues, earliest first, and the others slide" {
  group = [cue(0, 15), part_two(15, 45), part_two(45, 55)]
  expect times_after(group, hold: 3) == "0..18 18..48 48..58"
  expect times_after(group, hold: 8) == "0..20 20..50 50..63"
  expect times_after(group, hold: 24) == "0..20 20..50 50..70"
}

test "a cue comes earlier only for what holding didn't give it, up to the limit" {
  expect times_after([cue(10, 22)], hold: 8, lead: 6) == "10..30"
  expect times_after([cue(10, 22)], hold: 5, lead: 6) == "7..27"
  expect times_after([cue(10, 22)], lead: 6) == "4..22"
  expect times_after([cue(10, 40), part_two(40, 50)], lead: 6) == "4..34 34..50"
}

test "leading leaves two empty frames after the previous group, or any fewer that there were" {
  expect times_after([cue(0, 20), cue(23, 30)], lead: 6) == "0..20 22..30"
  start = each(20, 21, 22)
  expect times_after([cue(0, 20), cue(start, 30)], lead: 6) == "0..20 {start}..30"
}

test "where two groups want the same frames, the earlier has them" {
  expect times_after([cue(70, 80), cue(90, 100)], hold: 24, lead: 6) == "68..88 90..100"
  expect times_after([cue(70, 80), cue(90, 100)], hold: 5, lead: 6) == "65..85 87..100"
}

test "a cue may come at its reel's first frame, whatever the previous reel has" {
  expect times_after([cue(70, 100), cue(3, 10, reel: 1)], lead: 6) == "70..100 0..10"
}

test "a group may be held past a splice, but never leads across one" {
  expect times_after([cue(40, 50, reel: 1)], hold: 24) == "40..60"
  expect times_after([cue(each(51, 52, 57), 60, reel: 1)], lead: 6) == "51..60"
  expect times_after([cue(50, 60, reel: 1)], lead: 6) == "44..60"
  expect times_after([cue(52, 60)], lead: 6) == "46..60"
}

test "a later part may slide across a splice" {
  group = [cue(22, 52, reel: 1), Cue { ..part_two(52, 60), reel: 1 }]
  expect times_after(group, lead: 6) == "16..46 46..60"
}

test "groups leave the gap that was asked for, if that's more than two frames" {
  (gap, left): (Gap, Int) = each((1, 2), (2, 2), (3, 3), (5, 5))
  expect times_after([cue(10, 20), cue(26, 50)], hold: 24, gap: gap) == "10..{26 - left} 26..50"
  expect times_after([cue(0, 20), cue(26, 30)], lead: 6, gap: gap) == "0..20 {20 + left}..30"
}

test "a gap that had to stay short gets no shorter" {
  expect times_after([cue(10, 11), cue(14, 20)], hold: 24, lead: 6, gap: 5) == "4..11 14..34"
}

test "a gap isn't left at either end of a reel" {
  cues = [cue(90, 95), cue(3, 10, reel: 1), cue(34, 60, reel: 1)]
  expect times_after(cues, hold: 24, lead: 6, gap: 24) == "84..100 0..10 34..60"
}

test "the empty frames between parts stay as they are when the parts grow or slide" {
  group = [cue(10, 25), part_two(28, 58), part_two(61, 62), part_two(63, 83)]
  expect times_after(group, hold: 4, lead: 6, gap: 3) == "4..24 27..57 60..66 67..87"
}
