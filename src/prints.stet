// Reads the inspection report, which describes the print that will be projected.
import json { Json }
import ./cue_file
import ./footage { Reel, Span }
import ./timebase { FilmFrames, Rate, Timebase }

type Title = Text where not it.is_empty() and cue_file.can_hold(it), "must be one line of text"
type Length = FilmFrames where it >= 1

// `from` counts from 0 at the start of the complete reel.
data Loss { from: FilmFrames, frames: Length }

// `frames` is the reel's length when it was complete.
data InspectedReel { frames: Length, missing: List<Loss> = [] }
  where missing.all(loss => loss.from + loss.frames <= frames), "has missing footage past its end"

data Inspection {
  title: Title,
  caption_fps: Rate,
  projection_fps: Rate,
  reels: List<InspectedReel>,
} where reels.size > 0, "needs at least one reel"

Inspection is Json

pub data TooLong {}

// `end` is where the complete film ends, in ticks.
pub type Print {
  pub readonly title: Text,
  pub readonly timebase: Timebase,
  pub readonly reels: List<Reel>,
  pub readonly end: Int,
}
  claim footage.follow_one_another(@reels)

// Returns how many of the span's ticks the print still has.
pub fn Print.ticks_of(self, span: Span) -> Int {
  claim result == footage.ticks_on(@reels, span.start, span.end)

  proof footage.shares_add_up(@reels, span.start, span.end)
  @reels.sum(reel => reel.projected_by(span.end) - reel.projected_by(span.start))
}

spec fn frames_in(reels: [InspectedReel]) -> Int { reels.sum(reel => reel.frames) }

// `frame` counts from the start of the complete reel.
spec fn InspectedReel.has(self, frame: Int) -> Bool {
  0 <= frame < @frames and not any loss in @missing { loss.from <= frame < loss.from + loss.frames }
}

spec fn InspectedReel.describes(self, reel: Reel, start: Int, timebase: Timebase) -> Bool {
  every tick: Int {
    reel.has(tick) == @has(tick.floor_div(timebase.ticks_per_frame()) - start)
  }
}

fn span_of(timebase: Timebase, start: FilmFrames, frames: Length) -> Span {
  claim every tick: Int {
    result.has(tick) == (start <= tick.floor_div(timebase.ticks_per_frame()) < start + frames)
  }

  Span { start: timebase.ticks_of_frames(start), end: timebase.ticks_of_frames(start + frames) }
}

fn reel_of(inspected: InspectedReel, start: FilmFrames, timebase: Timebase) -> Reel {
  claim inspected.describes(result, start, timebase)

  losses = inspected.missing.map(loss => span_of(timebase, start + loss.from, loss.frames))
  Reel(span_of(timebase, start, inspected.frames), losses)
}

fn print_of(inspection: Inspection) -> Print {
  // The print has the report's rates, and each reel has just the frames that the report gives it.
  claim if succeeds {
    result.timebase.captions == inspection.caption_fps
      and result.timebase.projection == inspection.projection_fps
      and result.end == frames_in(inspection.reels) * result.timebase.ticks_per_frame()
      and result.reels.size == inspection.reels.size
      and every at, inspected in inspection.reels {
        inspected.describes(result.reels[at], frames_in(inspection.reels[..at]), result.timebase)
      }
  }

  claim fails == (frames_in(inspection.reels) > 1_000_000_000)

  timebase = Timebase { captions: inspection.caption_fps, projection: inspection.projection_fps }

  var reels = List<Reel>(), start: FilmFrames = 0
  for done, reel in inspection.reels {
    invariant reels.size == done and start == frames_in(inspection.reels[..done])
    invariant every at in 0..done {
      inspection.reels[at].describes(reels[at], frames_in(inspection.reels[..at]), timebase)
    }

    invariant footage.follow_one_another(reels)

    end = FilmFrames.of(start + reel.frames) else fail TooLong {}
    reels.push(reel_of(reel, start, timebase))
    start = end
  }

  Print { title: inspection.title, timebase, reels, end: timebase.ticks_of_frames(start) }
}

pub fn parse(source: [u8]) -> Print { print_of(json.decode_strict<Inspection>(source)) }
