// Converts between the captions' milliseconds, the film's frames and the subtitle machine's frames.
//
// Film is measured in ticks, which are small enough that both a millisecond of the captions and a
// frame of film are a whole number of them. So nothing is rounded until `nearest_frame`.
import ./captions { Milliseconds }

// The subtitle machine counts at this rate, whatever the projector does.
pub const machine_fps = 24

// These two ranges keep a film's length in ticks inside an Int.
pub type FilmFrames = Int where 0 <= it <= 1_000_000_000
pub type RateTerm = Int where 1 <= it <= 1_000_000

pub data Rate { frames: RateTerm, seconds: RateTerm = 1 }

pub Rate is Shown, FromText {
  is_number = true
  misfit = "must be a frame rate, such as 25, 23.976 or \"24000/1001\""

  fn text(self) -> Text { "{@frames}/{@seconds}" }

  fn read(text: Str) -> Rate? {
    if text.cut('/') is (frames, some(seconds)) { return parse_fraction(frames, seconds) }
    (whole, some(places)) = text.cut('.') else return parse_fraction(text, "1")
    parse_fraction(whole + places, "1" + "0".repeat(places.size))
  }
}

fn parse_fraction(frames: Str, seconds: Str) -> Rate? {
  Rate {
    frames: try RateTerm.of(try frames.parse_digits(10)),
    seconds: try RateTerm.of(try seconds.parse_digits(10)),
  }
}

// `captions` is the rate of the copy that the translator timed them to.
pub data Timebase { captions: Rate, projection: Rate }

pub spec fn Timebase.ticks_per_frame(self) -> Int { 1000 * @captions.seconds }

// SubRip's times are whole milliseconds, which most frames don't begin on. So less film than that
// may only be the rounding of a caption that was timed to a frame's edge.
pub fn Timebase.is_negligible(self, ticks: Int) -> Bool { ticks < @ticks_of_time(1) }

pub fn Timebase.ticks_of_time(self, time: Milliseconds) -> Int {
  // As frames of film, this is exactly the time in seconds multiplied by the captions' rate.
  claim result * 1000 * @captions.seconds == time * @captions.frames * @ticks_per_frame()

  time * @captions.frames
}

pub fn Timebase.ticks_of_frames(self, frames: FilmFrames) -> Int {
  claim result == frames * @ticks_per_frame()

  frames * 1000 * @captions.seconds
}

// Says that `frame` is within half a frame of the machine's exact count, `exact / scale`, once
// `ticks / divisor` of film has been projected. Only one frame is, since a tie goes up.
pub spec fn Timebase.is_nearest(self, frame: Int, ticks: Int, divisor: Int) -> Bool {
  exact = ticks * 24 * @projection.seconds
  scale = divisor * @ticks_per_frame() * @projection.frames
  -scale < 2 * (frame * scale - exact) <= scale
}

pub spec fn Timebase.frame_at(self, ticks: Int) -> Int {
  claim @is_nearest(result, ticks, 1)

  scale = @ticks_per_frame() * @projection.frames
  (2 * ticks * 24 * @projection.seconds + scale).floor_div(2 * scale)
}

pub fn Timebase.nearest_frame(self, ticks: i128, divisor: Int = 1) -> Int {
  require ticks >= 0, divisor > 0
  claim @is_nearest(result, ticks, divisor)

  numerator = ticks * machine_fps * @projection.seconds
  denominator = i128(divisor) * @ticks_of_frames(1) * @projection.frames
  Int((2 * numerator + denominator) / (2 * denominator))
}
