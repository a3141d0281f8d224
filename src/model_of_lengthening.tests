// Compares gaps and lengthening with a model that moves cues a frame at a time. The model starts
// from the cues that the program's own `retime` gives, which model_of_times.tests checks.
import unicode
import ./captions
import ./layout
import ./lengthening { Limits }
import ./model_film { Few, Film, Fps, LossDraft, ModelCaption, ModelReel, ReelDraft }
import ./old_reader { OldReader }
import ./read_back
import ./reading
import ./report
import ./retiming
import ./samples { Tokens, block, text_of }
import ./schedule { Cue }
import ./spacing

// ## The model of gaps

fn with_gaps(take cues: List<Cue>, gap: Int) -> List<Cue> {
  for at in 0..cues.size {
    starts = cues[at + 1..].filter(cue => cue.reel == cues[at].reel).map(cue => cue.start)
    edit cue = cues[at]
    while cue.end - cue.start > 1 and starts.any(start => start - cue.end < gap) { cue.end -= 1 }
  }

  cues
}

// ## The model of lengthening

// It starts from the cues with their gaps. It finds the groups by their captions' numbers, so those
// have to differ.
data ModelGroup { cues: List<Cue>, start: Int, end: Int, shortfall: Int }

fn frames_short(cue: Cue, speed: Int) -> Int {
  characters = unicode.grapheme_count(cue.words.map(word => word.text).join(" "))
  var frames = cue.end - cue.start
  while frames < 20 or frames * speed < characters * 24 { frames += 1 }
  frames - (cue.end - cue.start)
}

fn share_a_caption(cue: Cue, other: Cue) -> Bool {
  cue.words.any(word => other.words.any(each => each.caption == word.caption))
}

fn groups_of(cues: [Cue], speed: Int) -> List<ModelGroup> {
  var groups = List<ModelGroup>()
  for cue in cues {
    if not groups.any(group => group.cues.any(other => share_a_caption(cue, other))) {
      groups.push(ModelGroup { cues: [], start: cue.start, end: cue.start, shortfall: 0 })
    }

    edit group = groups[groups.size - 1]
    group.cues.push(cue)
    group.end = cue.end
    group.shortfall += frames_short(cue, speed)
  }

  groups
}

fn Film.splices_on(self, reel: ModelReel) -> List<Int> {
  var splices = List<Int>(), shown = 0
  for is_present in reel.is_present {
    if is_present { shown += 1 } else { splices.push(@machine_frame(shown * @parts_per_frame())) }
  }

  splices
}

// Says that none of the groups is on the frame, or within two of it, or within the gap.
fn is_clear(frame: Int, groups: [ModelGroup], gap: Int) -> Bool {
  [2, gap].all(empty => not groups.any(group => group.start - empty <= frame < group.end + empty))
}

fn grow(edit groups: List<ModelGroup>, frames: Int, splices: [Int], limits: Limits) {
  for at in 0..groups.size {
    for _ in 0..limits.hold {
      end = groups[at].end
      if groups[at].shortfall == 0 or end == frames { break }
      if not is_clear(end, groups[at + 1..], limits.gap) { break }
      groups[at].end += 1
      groups[at].shortfall -= 1
    }
  }

  for at in 0..groups.size {
    for _ in 0..limits.lead {
      start = groups[at].start
      if groups[at].shortfall == 0 or start == 0 or splices.has(start) { break }
      if not is_clear(start - 1, groups[..at], limits.gap) { break }
      groups[at].start -= 1
      groups[at].shortfall -= 1
    }
  }
}

// Returns the start and end of each cue, once the group's gain is shared out.
fn ModelGroup.times(self, speed: Int) -> List<(Int, Int)> {
  var times = List<(Int, Int)>(), start = @start
  var spare = @end - @start - (@cues[@cues.size - 1].end - @cues[0].start)
  for at, cue in @cues {
    if at > 0 { start += cue.start - @cues[at - 1].end }
    gain = min(spare, frames_short(cue, speed))
    end = start + cue.end - cue.start + gain
    times.push((start, end))
    spare -= gain
    start = end
  }

  times
}

// ## The comparison

fn expect_lengthening(
  film: Film,
  translation: [ModelCaption],
  columns: layout.Columns,
  limits: Limits,
  speed: reading.CharactersPerSecond,
) {
  // The program is given captions that all have the same number.
  var numbered = "", subrip = ""
  for index, caption in translation {
    numbered.add(block(index, caption.start, caption.end, caption.text))
    subrip.add(block(1, caption.start, caption.end, caption.text))
  }

  print = film.print()
  rounded = retiming.retime(captions.parse(numbered), print, columns)
  cues = with_gaps(rounded.cues, limits.gap)

  var expected = List<(Int, Int)>()
  for index, reel in film.reels {
    var groups = groups_of(cues.filter(cue => cue.reel == index), speed)
    grow(edit groups, rounded.reel_frames[index], film.splices_on(reel), limits)
    for group in groups { expected.append(group.times(speed)) }
  }

  parsed = captions.parse(subrip)
  spaced = spacing.leave_gaps(retiming.retime(parsed, print, columns), limits.gap)
  lengthened = lengthening.lengthen(spaced, print, limits, speed)
  files = read_back.checked_files(lengthened.schedule, parsed, print, columns)
  records = files.flat_map(file => OldReader.read_reel(file.contents).records)
  expect records.map(record => (record.first, record.last + 1)) == expected

  var lines = List<Text>()
  for at, (start, end) in expected {
    cue = cues[at]
    if end - start == cue.end - cue.start { continue }
    place = "caption 1, reel {cue.reel + 1}, frame {start}"
    change = "from {cue.end - cue.start} to {end - start} frames"
    lines.push("lengthened: {place}, {change}: {cue.words.map(word => word.text).join(" ")}")
  }

  findings = report.on_lengthening(lengthened.schedule.cues, lengthened.gains)
  expect findings.map(finding => finding.line()) == lines
}

// Most of these are too brief, and some have no frames, so they're joined.
table Pace | ms_per_unit: Int {
  flash    | 1
  hurried  | 20
  relaxed  | 100
}

type FewTokens = Tokens where it.size <= 6

data HurriedDraft {
  pause: Few,
  is_apart: Bool,
  extra: Few,
  pace: Pace,
  tokens: FewTokens,
  is_long: Bool,
}

type Speed = Int where 5 <= it <= 60

test "gaps and lengthening match a model that moves a frame at a time" (
  caption_drafts: List<HurriedDraft>,
  reel_drafts: List<ReelDraft>,
  projection: Fps,
  limits: Limits,
  speed: Speed,
) {
  var translation = List<ModelCaption>(), time = 0
  for draft in caption_drafts {
    start = time + draft.pause * if draft.is_apart { 20 } else { 1 }
    time = start + 1 + draft.extra * draft.pace.ms_per_unit
    text = text_of(draft.tokens) + if draft.is_long { " Oh. I see it now, a sail." } else { "" }
    translation.push(ModelCaption { start, end: time, text })
  }

  var film = Film { captions: :pal, projection, reels: [] }
  for draft in reel_drafts {
    losses = draft.losses.map(loss => LossDraft { ..loss, extra: loss.extra % 8 })
    film.add_reel(1 + 2 * draft.extra, losses)
  }

  film.add_reel(max(time / 40 + 1 - film.frame_count(), 1), [])

  // The narrowest screen splits a long caption into four parts or more.
  for columns in [1, 10, 42] {
    for gap in [0, limits.gap] {
      expect_lengthening(film, translation, columns, Limits { ..limits, gap }, speed)
      expect_lengthening(film, translation, columns, Limits { hold: 24, lead: 6, gap }, speed)
    }
  }
}
