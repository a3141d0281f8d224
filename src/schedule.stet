// The film's cues, in the order that they're shown. Frames here are the subtitle machine's.
import ./captions { Word }

// `reel` counts from 0, and `end` is the first frame after the cue.
pub data Cue { reel: Size, start: Int, end: Int, words: List<Word> }

pub type Schedule { pub readonly reel_frames: List<Int>, pub readonly cues: List<Cue> }
  // No cue crosses a reel change, and each is shown for at least a frame.
  claim every cue in @cues {
    cue.reel < @reel_frames.size and 0 <= cue.start < cue.end <= @reel_frames[cue.reel]
  }
  // Two cues are never on the screen at once.
  claim every later in 0..@cues.size {
    every earlier in 0..later { is_over_before(@cues[earlier], @cues[later]) }
  }

spec fn is_over_before(cue: Cue, later: Cue) -> Bool {
  cue.reel < later.reel or (cue.reel == later.reel and cue.end <= later.start)
}

pub spec fn on_reel(cues: [Cue], reel: Int) -> List<Cue> { cues.filter(cue => cue.reel == reel) }

pub spec fn words_in(cues: [Cue]) -> List<Word> { cues.flat_map(cue => cue.words) }

pub spec fn Schedule.words(self) -> List<Word> { words_in(@cues) }

pub fn Schedule.new(take reel_frames: List<Int>) -> Schedule { Schedule { reel_frames, cues: [] } }

// Rounding can leave a very brief cue with no frames, and its words still have to be shown. So it's
// given one frame, and cues that then need the same frame become one cue.
fn Schedule.add(edit self, cue: Cue) {
  require cue.reel < @reel_frames.size and @reel_frames[cue.reel] > 0
  require 0 <= cue.start <= cue.end <= @reel_frames[cue.reel]
  require if @cues.last() is some(last) { last.reel <= cue.reel }
  claim @words() == (old self).words() + cue.words
  claim @reel_frames == old @reel_frames

  // A cue that has frames of its own is added as it is.
  claim if cue.start < cue.end and every earlier in old @cues { is_over_before(earlier, cue) } {
    @cues == old @cues + [cue]
  }

  start = min(cue.start, @reel_frames[cue.reel] - 1)
  end = max(cue.end, start + 1)
  if @cues.last() is some(last) and last.reel == cue.reel and start < last.end {
    edit joined = @cues[@cues.size - 1]
    joined.end = max(joined.end, end)
    joined.words.extend(cue.words)
  } else {
    @cues.push(Cue { ..cue, start, end })
  }
}

pub fn Schedule.add_all(edit self, cues: [Cue]) {
  claim @words() == (old self).words() + words_in(cues)
  claim @reel_frames == old @reel_frames

  for cue in cues { @add(cue) }
}
