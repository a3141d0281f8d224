// Reads the inspection report, which describes the print that will be projected.
import json { Json }
import ./cue_file
import ./footage { Reel, Span }
import ./timebase { FilmFrames, Rate, Timebase }

type Title = Text where not it.is_empty() and cue_file.can_hold(it), "must be one line of text"
type Length = FilmFrames where it >= 1

// `from` counts from 0 at the start of the complete reel.
data Loss { from: FilmFrames, frames: Length }

// `frames` is the reel's length when it was complete.
data InspectedReel { frames: Length, missing: List<Loss> = [] }
  where missing.all(loss => loss.from + loss.frames <= frames), "has missing footage past its end"

data Inspection {
  title: Title,
  caption_fps: Rate,
  projection_fps: Rate,
  reels: List<InspectedReel>,
} where reels.size > 0, "needs at least one reel"

Inspection is Json

pub data TooLong {}

// `end` is where the complete film ends, in ticks.
pub data Print { title: Text, timebase: Timebase, reels: List<Reel>, end: Int }

fn span_of(timebase: Timebase, start: FilmFrames, frames: Length) -> Span {
  Span { start: timebase.ticks_of_frames(start), end: timebase.ticks_of_frames(start + frames) }
}

pub fn parse(source: [u8]) -> Print {
  inspection = json.decode_strict<Inspection>(source)
  timebase = Timebase { captions: inspection.caption_fps, projection: inspection.projection_fps }

  var reels = List<Reel>(), start: FilmFrames = 0
  for reel in inspection.reels {
    end = FilmFrames.of(start + reel.frames) else fail TooLong {}
    gaps = reel.missing.map(loss => span_of(timebase, start + loss.from, loss.frames))
    reels.push(Reel(span_of(timebase, start, reel.frames), gaps))
    start = end
  }

  Print { title: inspection.title, timebase, reels, end: timebase.ticks_of_frames(start) }
}
