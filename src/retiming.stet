// Places each caption on the print, as one cue or several.
import ./captions { Caption, Word }
import ./footage { Reel, Span }
import ./layout { Columns }
import ./prints { Print }
import ./schedule { Cue, Schedule }
import ./timebase { Timebase }

// A caption's time on one reel, in ticks of what that reel has projected.
data Showing { reel: Size, start: Int, end: Int }

pub fn footage_of(caption: Caption, print: Print) -> Span {
  claim result.start == caption.start * print.timebase.captions.frames
  claim result.end == caption.end * print.timebase.captions.frames

  Span {
    start: print.timebase.ticks_of_time(caption.start),
    end: print.timebase.ticks_of_time(caption.end),
  }
}

pub spec fn has_some_footage(caption: Caption, print: Print) -> Bool {
  span = footage_of(caption, print)
  any tick in span.start..span.end { print.has(tick) }
}

pub fn is_missing(caption: Caption, print: Print) -> Bool {
  // A caption is missing just when the print lacks every instant of it.
  claim result == not has_some_footage(caption, print)

  span = footage_of(caption, print)
  not print.reels.any(reel => reel.shows(span))
}

spec fn words_to_show(caption: Caption, print: Print) -> List<Word> {
  if has_some_footage(caption, print) { caption.words } else { [] }
}

fn showings_of(span: Span, print: Print) -> List<Showing> {
  claim result.is_empty() == not print.reels.any(reel => reel.shows(span))

  var showings = List<Showing>()
  for index, reel in print.reels {
    if not reel.shows(span) { continue }
    showings.push(Showing {
      reel: index,
      start: reel.projected_by(span.start),
      end: reel.projected_by(span.end),
    })
  }

  // A caption that only grazes a reel change stays whole, as it did with the old writer.
  visible = showings.filter(showing => {
    print.timebase.nearest_frame(showing.start) < print.timebase.nearest_frame(showing.end)
  })

  if visible.is_empty() { showings } else { visible }
}

// Returns the frame at which `done / total` of the showing has passed.
fn Showing.frame_after(self, done: Int, total: Int, timebase: Timebase) -> Int {
  timebase.nearest_frame(i128(@start) * total + i128(@end - @start) * done, divisor: total)
}

// The space after a word counts too.
fn characters_in(words: [Word]) -> Int { words.sum(word => word.text.char_count() + 1) }

// If the words need several cues, those share the time in proportion to their characters.
fn add_showing(
  edit schedule: Schedule,
  showing: Showing,
  words: [Word],
  timebase: Timebase,
  columns: Columns,
) {
  claim schedule.words() == (old schedule).words() + words

  if words.is_empty() { return }

  total = characters_in(words)
  var done = 0
  pieces = layout.split(words, columns)
  for at, piece in pieces {
    invariant schedule.words() == (old schedule).words() + layout.joined(pieces[..at])

    start = showing.frame_after(done, total, timebase)
    done += characters_in(piece)
    end = showing.frame_after(done, total, timebase)
    schedule.add(Cue { reel: showing.reel, start, end, words: piece })
  }
}

fn add_caption(edit schedule: Schedule, caption: Caption, print: Print, columns: Columns) {
  claim schedule.words() == (old schedule).words() + words_to_show(caption, print)

  showings = showings_of(footage_of(caption, print), print)
  if showings.is_empty() { return }

  shares = layout.divide(caption.words, showings.map(showing => showing.end - showing.start))
  for at, words in shares {
    invariant schedule.words() == (old schedule).words() + layout.joined(shares[..at])

    add_showing(edit schedule, showings[at], words, print.timebase, columns)
  }
}

// Any footage at all may have a caption, which needs a frame.
fn frames_in(reel: Reel, timebase: Timebase) -> Int {
  if reel.surviving.is_empty() { 0 } else { max(timebase.nearest_frame(reel.length()), 1) }
}

// This usually means a wrong frame rate or a forgotten reel, so it isn't taken as missing footage.
pub data AfterLastReel { caption: Int }

// The captions have to be in order.
pub fn retime(captions: [Caption], print: Print, columns: Columns) -> Schedule {
  // Every word is scheduled once, in order, unless its caption's footage is missing.
  claim if succeeds {
    result.words() == captions.flat_map(caption => words_to_show(caption, print))
  }

  claim fails == any caption in captions { footage_of(caption, print).start >= print.end }

  var schedule = Schedule(print.reels.map(reel => frames_in(reel, print.timebase)))
  for caption in captions {
    if footage_of(caption, print).start >= print.end {
      fail AfterLastReel { caption: caption.number }
    }

    add_caption(edit schedule, caption, print, columns)
  }

  schedule
}
