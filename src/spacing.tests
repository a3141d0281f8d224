import ./samples { cue, part_two, times_of }
import ./schedule { Cue }

// Returns the cues' new times, on two reels of 100 frames.
fn times_after(cues: [Cue], gap: Gap) -> Text {
  times_of(leave_gaps(Schedule.of([100, 100], cues), gap).cues)
}

test "a cue ends sooner by just what the gap lacks" {
  expect times_after([cue(10, each(38, 39, 40)), cue(40, 60)], 2) == "10..38 40..60"
  expect times_after([cue(10, 37), cue(40, 60)], 2) == "10..37 40..60"
  expect times_after([cue(0, 30), cue(30, 60), cue(60, 90)], 24) == "0..6 30..36 60..90"
  expect times_after([cue(10, 40), cue(40, 60)], 0) == "10..40 40..60"
  expect times_after([], 2) == ""
}

test "the parts of a split have a gap too" {
  expect times_after([cue(10, 40), part_two(40, 60)], 2) == "10..38 40..60"
}

test "a reel's last cue is left alone, whatever the next reel has" {
  start = each(0, 99)
  expect times_after([cue(70, 100), cue(start, 100, reel: 1)], 24) == "70..100 {start}..100"
}

test "a cue that's too close to the next for a whole gap keeps one frame" {
  next = each(11, 12, 13, 14)
  expect times_after([cue(10, next), cue(next, 60)], 3) == "10..11 {next}..60"
  expect times_after([cue(10, 15), cue(15, 60)], 3) == "10..12 15..60"
  expect times_after([cue(0, 1), cue(1, 2), cue(2, 3)], 24) == "0..1 1..2 2..3"
}
