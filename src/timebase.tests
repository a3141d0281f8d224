expect Rate.read("25") == Rate { frames: 25 }
expect Rate.read("23.976") == Rate { frames: 23_976, seconds: 1000 }
expect Rate.read("24000/1001") == Rate { frames: 24_000, seconds: 1001 }

expect Rate.read(each("", "0", "-24", "24/0", "1/2/3", "2.4.0", ".", "1e3", "99999999999999999999"))
  is none

fn timebase_of(captions: RateTerm, projection: RateTerm) -> Timebase {
  Timebase { captions: Rate { frames: captions }, projection: Rate { frames: projection } }
}

fn Timebase.frame_of_time(self, time: Milliseconds) -> Int { @nearest_frame(@ticks_of_time(time)) }

test "a slower projector makes cues later" {
  expect timebase_of(24, 24).frame_of_time(60_000) == 1440
  expect timebase_of(25, 24).frame_of_time(60_000) == 1500
  expect timebase_of(24, 18).frame_of_time(60_000) == 1920
}

test "a time isn't rounded to a frame of film on the way" {
  // This is 1.44 frames of film. Rounding that first would give frame 2.
  expect timebase_of(24, 12).frame_of_time(60) == 3
}

test "a tie goes to the later frame" {
  expect timebase_of(25, 24).frame_of_time(19) == 0
  expect timebase_of(25, 24).frame_of_time(20) == 1
}

test "a fractional rate doesn't drift in 99 hours" {
  ntsc = Timebase {
    captions: Rate { frames: 24_000, seconds: 1001 },
    projection: Rate { frames: 24 },
  }

  expect ntsc.frame_of_time(1001 * 359_000) == 24 * 359_000
}

test "the longest film fits at the most extreme rates" {
  slowest = Rate { frames: 1, seconds: 1_000_000 }
  extreme = Timebase { captions: slowest, projection: slowest }
  expect extreme.nearest_frame(extreme.ticks_of_frames(1_000_000_000)) == 24_000_000_000_000_000
}
