// A film, kept a frame at a time, for model_of_times.tests and model_of_lengthening.tests. It uses
// the program only to parse its print.
import ./prints { Print }
import ./samples { print_with, reel_json }

pub table Fps | frames: Int | seconds: Int {
  sound       | 24          | 1
  pal         | 25          | 1
  ntsc        | 24_000      | 1001
  decimal     | 23_976      | 1000
  silent      | 37          | 2
  high        | 120         | 1
  crawl       | 7           | 3
  awkward     | 999_983     | 41_651
}

pub type Few = Int where 0 <= it <= 60
pub data LossDraft { from: Few, extra: Few }
pub data ReelDraft { extra: Few, losses: List<LossDraft> } where losses.size <= 4

// Film is measured in parts, which are so small that a millisecond is a whole number of them.
pub data Film { captions: Fps, projection: Fps, reels: List<ModelReel> }
pub data ModelReel { first_frame: Int, is_present: List<Bool>, json: Text }
pub data ModelCaption { start: Int, end: Int, text: Text }

pub fn Film.frame_count(self) -> Int { @reels.sum(reel => reel.is_present.size) }

pub fn Film.parts_per_frame(self) -> Int { 1000 * @captions.seconds }

pub fn Film.add_reel(edit self, frames: Int, losses: [LossDraft]) {
  var is_present = List.filled(frames, true), missing = List<(Int, Int)>()
  for loss in losses {
    from = loss.from % frames
    lost = 1 + loss.extra % (frames - from)
    for frame in from..from + lost { is_present[frame] = false }
    missing.push((from, lost))
  }

  json = reel_json(frames, missing)
  @reels.push(ModelReel { first_frame: @frame_count(), is_present, json })
}

fn Fps.fraction(self) -> Text { "{@frames}/{@seconds}" }

pub fn Film.print(self) -> Print {
  print_with(@reels.map(reel => reel.json), @captions.fraction(), @projection.fraction())
}

pub fn Film.machine_frame(self, parts: Int, divisor: Int = 1) -> Int {
  numerator = i128(parts) * @projection.seconds * 24
  denominator = i128(divisor) * @parts_per_frame() * @projection.frames
  Int(numerator / denominator) + Int(2 * (numerator % denominator) >= denominator)
}
