// Says when a caption's cues should be shown. Only claims use this, and retiming.stet has to meet
// it.
//
// A caption's plan is its cues as they're first rounded, when some may have no frames.
part proofs/plans

import ./captions { Caption, Word, are_apart }
import ./footage { Reel, Span }
import ./prints { Print }
import ./retiming { footage_of, has_enough_footage }
import ./schedule {
  Cue, Schedule, are_in_order, cues_follow_those_added, is_over_before, on_reel, words_in,
}
import ./timebase { Timebase }

pub spec fn is_timed_for(schedule: Schedule, captions: [Caption], print: Print) -> Bool {
  are_lengths_of(schedule.reel_frames, print) and any plans: List<List<Cue>> {
    are_plans_of(plans, captions, print) and schedule.added() == plans.flat_map(cues => cues)
  }
}

// The cue's reel has some of the span, and the cue is shown only while that's on the screen, give
// or take `slack` frames.
pub spec fn is_during(cue: Cue, span: Span, print: Print, slack: Int) -> Bool {
  reel = print.reels.get(cue.reel) else return false
  print.timebase.frame_at(reel.ticks_before(span.start)) - slack <= cue.start <= cue.end
    and cue.end <= print.timebase.frame_at(reel.ticks_before(span.end)) + slack
    and any tick in span.start..span.end { reel.has(tick) }
}

pub spec fn are_lengths_of(reel_frames: [Int], print: Print) -> Bool {
  reel_frames.size == print.reels.size
    and every at, reel in print.reels { is_length_of(reel_frames[at], reel, print.timebase) }
}

pub spec fn is_length_of(frames: Int, reel: Reel, timebase: Timebase) -> Bool {
  ticks = reel.ticks_before(Int.max_value())
  frames == max(timebase.frame_at(ticks), min(ticks, 1))
}

pub spec fn are_plans_of(plans: [List<Cue>], captions: [Caption], print: Print) -> Bool {
  plans.size == captions.size
    and every at, caption in captions { is_plan_of(plans[at], caption, print) }
}

// This leaves open where the caption is broken, and settles every frame once that's chosen.
pub spec fn is_plan_of(cues: [Cue], caption: Caption, print: Print) -> Bool {
  span = footage_of(caption, print)
  words_in(cues) == words_to_show(caption, print)
    and are_in_order(cues)
    and every cue in cues { cue.reel < print.reels.size }
    and every reel in 0..print.reels.size { fill_showing(on_reel(cues, reel), span, reel, print) }
}

pub spec fn words_to_show(caption: Caption, print: Print) -> List<Word> {
  if has_enough_footage(caption, print) { caption.words } else { [] }
}

// If a reel has any of the cues, it has some of the span, and they last for as long as that does.
// Each but the first is a continuation.
pub spec fn fill_showing(cues: [Cue], span: Span, index: Int, print: Print) -> Bool {
  reel = print.reels.get(index) else return false
  start = reel.ticks_before(span.start)
  end = reel.ticks_before(span.end)
  cues.is_empty()
    or (start < end
      and share_time(cues, start, end, weight_of(words_in(cues)), print.timebase)
      and are_one_group(cues))
}

pub spec fn are_one_group(cues: [Cue]) -> Bool {
  every at, cue in cues { cue.is_continuation == (at > 0) }
}

// The cues share the ticks from `start` to `end` by weight, and each of their times is the exact
// one, rounded once.
pub spec fn share_time(cues: [Cue], start: Int, end: Int, total: Int, timebase: Timebase) -> Bool {
  every at, cue in cues {
    before = weight_of(words_in(cues[..at]))
    after = before + weight_of(cue.words)
    timebase.is_nearest(cue.start, start * total + (end - start) * before, total)
      and timebase.is_nearest(cue.end, start * total + (end - start) * after, total)
  }
}

// This is the words' characters, with a space after each word.
pub spec fn weight_of(words: [Word]) -> Int {
  claim result >= words.size

  words.sum(word => word.text.char_count()) + words.size
}
