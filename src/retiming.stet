// Places each caption on the print, as one cue or several.
import ./captions { Caption, Word, are_apart, flattened }
import ./footage { Reel, Span }
import ./layout { Columns }
import ./plans { fill_showing, is_plan_of, share_time, weight_of, words_to_show }
import ./prints { Print }
import ./reel_changes
import ./schedule { Cue, Schedule, are_in_order, on_reel, words_in }
import ./timebase { Timebase }

// A caption's time on one reel, in ticks of what that reel has projected.
data Showing { reel: Size, start: Int, end: Int }

pub fn footage_of(caption: Caption, print: Print) -> Span {
  claim result.start == caption.start * print.timebase.captions.frames
  claim result.end == caption.end * print.timebase.captions.frames

  Span {
    start: print.timebase.ticks_of_time(caption.start),
    end: print.timebase.ticks_of_time(caption.end),
  }
}

spec fn ticks_kept(caption: Caption, print: Print) -> Int {
  span = footage_of(caption, print)
  footage.ticks_on(print.reels, span.start, span.end)
}

// Says that the print lacks less than a millisecond of the caption.
pub spec fn has_all_footage(caption: Caption, print: Print) -> Bool {
  span = footage_of(caption, print)
  span.end - span.start - ticks_kept(caption, print) < print.timebase.captions.frames
}

pub spec fn has_enough_footage(caption: Caption, print: Print) -> Bool {
  has_all_footage(caption, print) or ticks_kept(caption, print) >= print.timebase.ticks_per_frame()
}

pub fn loses_footage(caption: Caption, print: Print) -> Bool {
  claim result == not has_all_footage(caption, print)

  span = footage_of(caption, print)
  not print.timebase.is_negligible(span.length() - print.ticks_of(span))
}

// With less than a frame of film left, it could be joined to a neighbor and shown seconds early.
pub fn is_missing(caption: Caption, print: Print) -> Bool {
  claim result == not has_enough_footage(caption, print)

  print.ticks_of(footage_of(caption, print)) < print.timebase.ticks_of_frames(1)
    and loses_footage(caption, print)
}

spec fn Showing.is_of(self, span: Span, print: Print) -> Bool {
  print.reels.get(@reel) is some(reel)
    and @start == reel.ticks_before(span.start)
    and @end == reel.ticks_before(span.end)
    and @start < @end
}

spec fn are_in_reel_order(showings: [Showing]) -> Bool {
  every later in 0..showings.size {
    every earlier in 0..later { showings[earlier].reel < showings[later].reel }
  }
}

fn showings_of(span: Span, print: Print) -> List<Showing> {
  claim result.is_empty() == not print.reels.any(reel => reel.shows(span))
  claim every showing in result { showing.is_of(span, print) }
  claim are_in_reel_order(result)

  var showings = List<Showing>()
  for index, reel in print.reels {
    invariant every showing in showings { showing.reel < index and showing.is_of(span, print) }

    if not reel.shows(span) { continue }
    showings.push(Showing {
      reel: index,
      start: reel.projected_by(span.start),
      end: reel.projected_by(span.end),
    })
  }

  // A caption that only grazes a reel change stays whole, as it did with the old writer.
  visible = showings.filter(showing => {
    print.timebase.nearest_frame(showing.start) < print.timebase.nearest_frame(showing.end)
  })

  if visible.is_empty() { showings } else { visible }
}

// This is multiplied by `total`, which keeps it whole.
spec fn Showing.ticks_after(self, done: Int, total: Int) -> Int {
  @start * total + (@end - @start) * done
}

// Returns the frame at which `done / total` of the showing has passed.
fn Showing.frame_after(self, done: Int, total: Int, timebase: Timebase) -> Int {
  claim timebase.is_nearest(result, @ticks_after(done, total), total)

  timebase.nearest_frame(i128(@start) * total + i128(@end - @start) * done, divisor: total)
}

// Words share time by their weight, which isn't the count that decides how long they take to read.
fn weigh(words: [Word]) -> Int {
  claim result == weight_of(words)

  words.sum(word => word.text.char_count() + 1)
}

// Returns the frame before each word and after the last, if they share the time by their
// characters.
fn Showing.frames_around(self, words: [Word], timebase: Timebase) -> List<Int> {
  claim result.size == words.size + 1
  claim every at, frame in result { @is_frame_before(frame, words, at, timebase) }

  total = weigh(words)
  var frames: List<Int> = [@frame_after(0, total, timebase)], done = 0
  for at in 0..words.size {
    invariant frames.size == at + 1 and done == weight_of(words[..at])
    invariant every earlier, frame in frames { @is_frame_before(frame, words, earlier, timebase) }

    done += weigh(words[at..at + 1])
    frames.push(@frame_after(done, total, timebase))
  }

  frames
}

spec fn Showing.is_frame_before(
  self,
  frame: Int,
  words: [Word],
  at: Int,
  timebase: Timebase,
) -> Bool {
  total = weight_of(words)
  0 <= at <= words.size
    and timebase.is_nearest(frame, @ticks_after(weight_of(words[..at]), total), total)
}

// If the words need several cues, those share the time in proportion to their characters.
fn Showing.cues(self, words: [Word], timebase: Timebase, columns: Columns) -> List<Cue> {
  proved require @start < @end
  claim words_in(result) == words
  claim every cue in result { cue.reel == @reel }
  claim are_in_order(result) and plans.are_one_group(result)
  claim share_time(result, @start, @end, weight_of(words), timebase)

  if words.is_empty() { return [] }

  frames = @frames_around(words, timebase)
  pieces = layout.split(words, frames, columns)
  var cues = List<Cue>(), from = 0
  spec total = weight_of(words)
  for at, piece in pieces {
    invariant words_in(cues) == flattened(pieces[..at])
    invariant 0 <= from <= words.size and words_in(cues) == words[..from]
    invariant every cue in cues { cue.reel == @reel }
    invariant cues.size == at and plans.are_one_group(cues)
    invariant share_time(cues, @start, @end, total, timebase)
    invariant are_in_order(cues) and every cue in cues { cue.end <= frames[from] }

    to = from + piece.size
    prove words == flattened(pieces[..at]) + piece + flattened(pieces[at + 1..])
    prove words[..to] == words[..from] + piece
    (start, end) = (frames[from], frames[to])
    spec done = weight_of(words_in(cues))
    spec exact_start = @ticks_after(done, total)
    spec exact_end = @ticks_after(done + weight_of(piece), total)
    prove timebase.is_nearest(start, exact_start, total)
    prove weight_of(words[..to]) == done + weight_of(piece)
    prove timebase.is_nearest(end, exact_end, total)
    proof plans.rounding_keeps_order(timebase, total, exact_start, start, exact_end, end)
    cues.push(Cue { reel: @reel, start, end, words: piece, is_continuation: at > 0 })
    from = to
  }

  cues
}

fn plan_cues(caption: Caption, print: Print, columns: Columns) -> List<Cue> {
  claim is_plan_of(result, caption, print)

  if is_missing(caption, print) { return [] }

  span = footage_of(caption, print)
  proof footage.shares_add_up(print.reels, span.start, span.end)
  showings = showings_of(span, print)
  var cues = List<Cue>()
  shares = reel_changes.divide(caption.words, showings.map(showing => showing.end - showing.start))
  for at, words in shares {
    invariant words_in(cues) == flattened(shares[..at])
    invariant are_in_order(cues)
    invariant every cue in cues { at > 0 and cue.reel <= showings[at - 1].reel }
    invariant every reel in 0..print.reels.size {
      fill_showing(on_reel(cues, reel), span, reel, print)
    }

    cues.append(showings[at].cues(words, print.timebase, columns))
  }

  cues
}

// Any footage at all may have a caption, which needs a frame.
fn frames_in(reel: Reel, timebase: Timebase) -> Int {
  claim plans.is_length_of(result, reel, timebase)

  if reel.has_footage() { max(timebase.nearest_frame(reel.length()), 1) } else { 0 }
}

// This usually means a wrong frame rate or a forgotten reel, so it isn't taken as missing footage.
pub data AfterLastReel { caption: Int }

pub fn retime(captions: [Caption], print: Print, columns: Columns) -> Schedule {
  proved require are_apart(captions)

  // Each cue is on a reel that has its caption's footage, at the frames nearest to its exact times.
  claim if succeeds { plans.is_timed_for(result, captions, print) }

  // However long the film, no cue strays more than a frame from the footage of a caption.
  claim if succeeds {
    every cue in result.cues {
      any caption in captions {
        plans.is_during(cue, footage_of(caption, print), print, slack: 1)
      }
    }
  }

  // Every word is scheduled once, in order, unless its caption is missing.
  claim if succeeds {
    result.words() == captions.flat_map(caption => words_to_show(caption, print))
  }

  // A caption is refused just when the film ends before its first millisecond does.
  claim fails == any caption in captions {
    (caption.start + 1) * print.timebase.captions.frames > print.end
  }

  var schedule = Schedule(print.reels.map(reel => frames_in(reel, print.timebase)))
  spec var planned: List<List<Cue>> = []
  for at, caption in captions {
    // `planned` is the list of plans that `is_timed_for` asks for.
    invariant plans.are_plans_of(planned, captions[..at], print)
    invariant schedule.added() == planned.flat_map(cues => cues)

    if print.timebase.is_negligible(print.end - footage_of(caption, print).start) {
      fail AfterLastReel { caption: caption.number }
    }

    plan = plan_cues(caption, print, columns)
    spec planned = planned + [plan]
    proof plans.plans_are_in_order(planned, captions[..at + 1], print)
    proof plans.plan_fits_reels(plan, caption, print, schedule.reel_frames)
    schedule.add_all(plan)
  }

  proof plans.cues_are_during_captions(schedule, planned, captions, print)
  schedule
}
