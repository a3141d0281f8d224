// The film's cues, in the order that they're shown. Frames here are the subtitle machine's.
import ./captions { Word }

// `reel` counts from 0, and `end` is the first frame after the cue. A joined cue was made from
// several that needed the same frame. A continuation shares a caption with the cue before it on its
// reel. The words can't tell us that, since captions' numbers may repeat.
pub data Cue {
  reel: Size,
  start: Int,
  end: Int,
  words: List<Word>,
  is_joined: Bool = false,
  is_continuation: Bool = false,
}

pub fn Cue.length(self) -> Int { @end - @start }

// `sources` has, for each cue, the cues that were added to make it.
pub type Schedule {
  pub readonly reel_frames: List<Int>,
  pub readonly cues: List<Cue>,
  sources: ProofOnly<List<List<Cue>>> = proof_only([]),
}
  // No cue crosses a reel change, and each is shown for at least a frame.
  claim every cue in @cues {
    cue.reel < @reel_frames.size and 0 <= cue.start < cue.end <= @reel_frames[cue.reel]
  }
  // Two cues are never on the screen at once.
  claim are_in_order(@cues)
  // Each cue is shown when the cues that were added asked for it.
  claim @sources.size == @cues.size and every at, cue in @cues {
    cue.is_made_of(@sources[at], @reel_frames.get(cue.reel) else 0)
  }

pub spec fn Cue.fits(self, reel_frames: [Int]) -> Bool {
  reel_frames.get(@reel) is some(frames) and frames > 0 and 0 <= @start <= @end <= frames
}

pub spec fn are_in_order(cues: [Cue]) -> Bool {
  every later in 0..cues.size {
    every earlier in 0..later { is_over_before(cues[earlier], cues[later]) }
  }
}

pub spec fn is_over_before(cue: Cue, later: Cue) -> Bool {
  cue.reel < later.reel or (cue.reel == later.reel and cue.end <= later.start)
}

// A cue is longer than a frame only if one of its sources has frames.
spec fn Cue.is_made_of(self, sources: [Cue], reel_frames: Int) -> Bool {
  @words == words_in(sources)
    and (@is_joined or sources.size == 1)
    and sources.first() is some(first)
    and @is_continuation == first.is_continuation
    and every source in sources { @is_in_time_for(source, reel_frames) }
    and any source in sources { source.start < source.end or @end == @start + 1 }
}

// A source that has frames keeps just those. One that has none is shown on the frame that it's at,
// or if that's the end of the reel, on the last.
spec fn Cue.is_in_time_for(self, source: Cue, reel_frames: Int) -> Bool {
  if source.reel != @reel { return false }
  if source.start != source.end { return source.start == @start and source.end == @end }
  source.start == @start or (source.start == reel_frames and @end == reel_frames)
}

pub spec fn Schedule.added(self) -> List<Cue> { @sources.flat_map(cues => cues) }

pub proof fn cues_follow_those_added(schedule: Schedule) {
  claim every cue in schedule.cues {
    any source in schedule.added() { cue.is_within_a_frame_of(source) }
  }
}

pub spec fn Cue.is_within_a_frame_of(self, other: Cue) -> Bool {
  @reel == other.reel and other.start - 1 <= @start and @end <= other.end + 1
}

pub spec fn on_reel(cues: [Cue], reel: Int) -> List<Cue> { cues.filter(cue => cue.reel == reel) }

pub spec fn words_in(cues: [Cue]) -> List<Word> { cues.flat_map(cue => cue.words) }

pub spec fn Schedule.words(self) -> List<Word> { words_in(@cues) }

pub fn Schedule.new(take reel_frames: List<Int>) -> Schedule { Schedule { reel_frames, cues: [] } }

// Each of these cues already has frames of its own, so it's its own source.
pub fn Schedule.of(take reel_frames: List<Int>, take cues: List<Cue>) -> Schedule {
  proved require are_in_order(cues)
  proved require every cue in cues { cue.fits(reel_frames) and cue.start < cue.end }

  Schedule { sources: proof_only(cues.map(cue => [cue])), reel_frames, cues }
}

// Rounding can leave a very brief cue with no frames, and its words still have to be shown. So it's
// given one frame, and cues that then need the same frame become one cue.
fn Schedule.add(edit self, cue: Cue) {
  require cue.reel < @reel_frames.size and @reel_frames[cue.reel] > 0
  require 0 <= cue.start <= cue.end <= @reel_frames[cue.reel]
  require if @cues.last() is some(last) { last.reel <= cue.reel }

  // Callers prove those too, so no film can trip them.
  proved require cue.fits(@reel_frames)
  proved require if @cues.last() is some(last) { last.reel <= cue.reel }
  proved require every earlier in @added() { is_over_before(earlier, cue) }

  claim @added() == (old self).added() + [cue]
  claim @words() == (old self).words() + cue.words
  claim @reel_frames == old @reel_frames

  // A cue that has frames of its own is added as it is.
  claim if cue.start < cue.end and every earlier in old @cues { is_over_before(earlier, cue) } {
    @cues == old @cues + [cue]
  }

  start = min(cue.start, @reel_frames[cue.reel] - 1)
  end = max(cue.end, start + 1)
  if @cues.last() is some(last) and last.reel == cue.reel and start < last.end {
    spec sources = @sources[@sources.size - 1]
    prove last.is_made_of(sources, @reel_frames[cue.reel])
    prove every source in sources { @added().has(source) }
    prove every source in sources { source.end <= cue.start }
    edit joined = @cues[@cues.size - 1]
    joined.end = max(joined.end, end)
    joined.words.extend(cue.words)
    joined.is_joined = true
    @sources = proof_only(@sources[..@sources.size - 1] + [sources + [cue]])
    prove @cues[@cues.size - 1].is_made_of(sources + [cue], @reel_frames[cue.reel])
  } else {
    @cues.push(Cue { ..cue, start, end })
    @sources = proof_only(@sources + [[cue]])
  }
}

pub fn Schedule.add_all(edit self, cues: [Cue]) {
  proved require are_in_order(@added() + cues)
  proved require every cue in cues { cue.fits(@reel_frames) }
  claim @added() == (old self).added() + cues
  claim @words() == (old self).words() + words_in(cues)
  claim @reel_frames == old @reel_frames

  for at, cue in cues {
    invariant @added() == (old self).added() + cues[..at]

    proof cues_follow_those_added(self)
    @add(cue)
  }
}
