import ./samples { words_of }

// Each of these needs 20 frames.
fn cue(start: Int, end: Int, reel: Size = 0) -> Cue {
  Cue { reel, start, end, words: words_of("No.") }
}

fn part_two(start: Int, end: Int) -> Cue { Cue { ..cue(start, end), is_continuation: true } }

// Returns the cues' new times, on two reels of 100 frames.
fn times_after(cues: [Cue], hold: Allowance) -> Text {
  lengthened = lengthen(Schedule.of([100, 100], cues), hold, 17)
  for at, moved in lengthened.schedule.cues {
    expect lengthened.gains[at] == moved.length() - cues[at].length()
  }

  lengthened.schedule.cues.map(moved => "{moved.start}..{moved.end}").join(" ")
}

test "a cue is held for what it lacks, up to the limit" {
  expect times_after([cue(10, 22)], hold: each(8, 9, 240)) == "10..30"
  expect times_after([cue(10, 22)], hold: 7) == "10..29"
  expect times_after([cue(10, 22)], hold: 0) == "10..22"
  expect times_after([cue(10, 30), cue(50, 71)], hold: 24) == "10..30 50..71"
  expect times_after([], hold: 24) == ""
}

test "holding leaves two empty frames before the next group, or any fewer that there were" {
  expect times_after([cue(10, 20), cue(23, 50)], hold: 24) == "10..21 23..50"
  next = each(20, 21, 22)
  expect times_after([cue(10, 20), cue(next, 50)], hold: 24) == "10..20 {next}..50"
}

test "a cue may be held to its reel's last frame, whatever the next reel has" {
  expect times_after([cue(90, 95), cue(0, 30, reel: 1)], hold: 24) == "90..100 0..30"
}

test "a group's gain goes to its too-brief cues, earliest first, and the others slide" {
  group = [cue(0, 15), part_two(15, 45), part_two(45, 55)]
  expect times_after(group, hold: 3) == "0..18 18..48 48..58"
  expect times_after(group, hold: 8) == "0..20 20..50 50..63"
  expect times_after(group, hold: 24) == "0..20 20..50 50..70"
}
