// Compares generated screenings, from the input text to what the old reader finds, with a model
// that walks the film a frame at a time. The model shares no code with the program. It takes only
// the choice of breaks from the output, and works out each word's time for itself.
import unicode
import ./captions
import ./cue_file { CueFile }
import ./layout
import ./lengthening { Limits }
import ./old_reader { OldReader }
import ./prints { Print }
import ./read_back
import ./reading
import ./report
import ./retiming
import ./samples { Tokens, block, print_with, reel_json, text_of }
import ./schedule { Cue }
import ./spacing

table Fps | frames: Int | seconds: Int {
  sound   | 24          | 1
  pal     | 25          | 1
  ntsc    | 24_000      | 1001
  decimal | 23_976      | 1000
  silent  | 37          | 2
  high    | 120         | 1
  crawl   | 7           | 3
  awkward | 999_983     | 41_651
}

type Few = Int where 0 <= it <= 60
data LossDraft { from: Few, extra: Few }
data ReelDraft { extra: Few, losses: List<LossDraft> } where losses.size <= 4
data CaptionDraft { pause: u8, extra: u8, is_slow: Bool, tokens: Tokens }

// Film is measured in parts, which are so small that a millisecond is a whole number of them.
data Film { captions: Fps, projection: Fps, reels: List<ModelReel> }
data ModelReel { first_frame: Int, is_present: List<Bool>, json: Text }
data ModelCaption { start: Int, end: Int, text: Text }

// These are the machine's frames, and they're equal if the word's time rounds to nothing.
data TimedWord { caption: Int, start: Int, end: Int }

fn Film.frame_count(self) -> Int { @reels.sum(reel => reel.is_present.size) }

fn Film.parts_per_frame(self) -> Int { 1000 * @captions.seconds }

fn Film.add_reel(edit self, frames: Int, losses: [LossDraft]) {
  var is_present = List.filled(frames, true), missing = List<(Int, Int)>()
  for loss in losses {
    from = loss.from % frames
    lost = 1 + loss.extra % (frames - from)
    for frame in from..from + lost { is_present[frame] = false }
    missing.push((from, lost))
  }

  json = reel_json(frames, missing)
  @reels.push(ModelReel { first_frame: @frame_count(), is_present, json })
}

fn Fps.fraction(self) -> Text { "{@frames}/{@seconds}" }

fn Film.print(self) -> Print {
  print_with(@reels.map(reel => reel.json), @captions.fraction(), @projection.fraction())
}

fn Film.parts_before(self, reel: ModelReel, ms: Int) -> Int {
  var parts = 0
  for at, is_present in reel.is_present {
    into_frame = ms * @captions.frames - (reel.first_frame + at) * @parts_per_frame()
    if is_present { parts += into_frame.clamp(0, @parts_per_frame()) }
  }

  parts
}

fn Film.parts_of(self, reel: ModelReel, caption: ModelCaption) -> Int {
  @parts_before(reel, caption.end) - @parts_before(reel, caption.start)
}

type Fate = whole | shortened | missing

fn Film.fate_of(self, caption: ModelCaption) -> Fate {
  kept = @reels.sum(reel => @parts_of(reel, caption))
  lost_ms = ((caption.end - caption.start) * @captions.frames - kept) / @captions.frames
  if lost_ms == 0 { :whole } else if kept >= @parts_per_frame() { :shortened } else { :missing }
}

fn Film.machine_frame(self, parts: Int, divisor: Int = 1) -> Int {
  numerator = i128(parts) * @projection.seconds * 24
  denominator = i128(divisor) * @parts_per_frame() * @projection.frames
  Int(numerator / denominator) + Int(2 * (numerator % denominator) >= denominator)
}

// Takes the words that were shown on a reel, each with the index of its caption.
fn Film.time_words(
  self,
  reel: ModelReel,
  translation: [ModelCaption],
  words: [(Int, Text)],
) -> List<TimedWord> {
  var timed = List<TimedWord>()
  for run in words.chunks_by(word => word.0) {
    caption = translation[run[0].0]
    duration = @parts_of(reel, caption)
    expect duration > 0

    total = run.sum(word => word.1.char_count() + 1)
    var elapsed = @parts_before(reel, caption.start) * total
    for (index, text) in run {
      start = @machine_frame(elapsed, total)
      elapsed += duration * (text.char_count() + 1)
      timed.push(TimedWord { caption: index, start, end: @machine_frame(elapsed, total) })
    }
  }

  timed
}

fn words_in(lines: [Text]) -> List<Text> { lines.join(" ").words().map(word => copy word) }

fn expect_times(file: CueFile, timed: [TimedWord]) {
  var done = 0
  for record in file.records {
    words = timed[done..done + words_in(record.lines).size]
    done += words.size
    expect record.first == min(words[0].start, file.frames - 1)
    expect record.last == max(words[words.size - 1].end - 1, record.first)

    // Two captions that each have frames never share a cue.
    with_frames = words.filter(word => word.start < word.end)
    expect with_frames.all(word => word.caption == with_frames[0].caption)
  }
}

fn expect_screening(film: Film, translation: [ModelCaption], is_narrow: Bool) {
  var subrip = "", words = List<(Int, Text)>(), findings = List<Text>()
  for index, caption in translation {
    subrip.add(block(index, caption.start, caption.end, caption.text))
    texts = words_in([caption.text])
    fate = film.fate_of(caption)
    if fate != :missing { words.append(texts.map(text => (Int(index), text))) }
    if fate != :whole {
      findings.push("{fate.name}: caption {index}: {texts.join(" ")}")
    }
  }

  parsed = captions.parse(subrip)
  print = film.print()
  expect report.on_footage(parsed, print).map(finding => finding.line()) == findings

  columns = if is_narrow { 10 } else { 42 }
  files = read_back.checked_files(retiming.retime(parsed, print, columns), parsed, print, columns)
  expect files.size == film.reels.size

  var done = 0
  for index, reel in film.reels {
    file = OldReader.read_reel(files[index].contents)
    present = reel.is_present.count(is_present => is_present)
    expect file.frames == max(film.machine_frame(present * film.parts_per_frame()), min(present, 1))

    shown = file.records.flat_map(record => words_in(record.lines))
    on_reel = words[done..done + shown.size]
    done += shown.size
    expect shown == on_reel.map(word => word.1)
    expect_times(file, film.time_words(reel, translation, on_reel))
  }

  expect done == words.size
}

test "at any rates and with any damage, each time is the exact one, rounded once" (
  caption_drafts: List<CaptionDraft>,
  reel_drafts: List<ReelDraft>,
  caption_fps: Fps,
  is_narrow: Bool,
) {
  var translation = List<ModelCaption>(), time = 0
  for draft in caption_drafts {
    start = time + draft.pause
    time = start + 1 + Int(draft.extra) * if draft.is_slow { 13 } else { 1 }
    translation.push(ModelCaption { start, end: time, text: text_of(draft.tokens) })
  }

  for projection in Fps.all {
    var film = Film { captions: caption_fps, projection, reels: [] }
    for draft in reel_drafts { film.add_reel(1 + draft.extra, draft.losses) }

    // The film lasts for the last caption's first millisecond, though the rest may run past it.
    needed = ((translation.last()?.start else 0) + 1) * caption_fps.frames
    film.add_reel(max(needed.ceil_div(film.parts_per_frame()) - film.frame_count(), 1), [])
    expect_screening(film, translation, is_narrow)
  }
}

// Expects a lone caption to be shown or left out, and reported, as its fate says.
fn expect_fate(start: Int, end: Int, print: Print, fate: Fate) {
  parsed = captions.parse(block(1, start, end, "A"))
  expect retiming.retime(parsed, print, 42).cues.size == Int(fate != :missing)
  expect report.on_footage(parsed, print).map(finding => finding.line()).join("")
    == if fate == :whole { "" } else { "{fate.name}: caption 1: A" }
}

test "wherever a caption starts and ends, it's missing just if a loss leaves it under a frame" {
  // There's a loss inside a reel, one at a reel change, a lone frame, and the end of the film.
  var film = Film { captions: each(Fps.high, Fps.pal, Fps.ntsc), projection: :silent, reels: [] }
  film.add_reel(3, [LossDraft { from: 1, extra: 0 }])
  film.add_reel(3, [LossDraft { from: 0, extra: 0 }])
  print = film.print()
  film_ms = film.time_of_frame(6, :down)
  for start in 0..film_ms {
    for end in start + 1..=start + film.time_of_frame(3, :up) {
      expect_fate(start, end, print, film.fate_of(ModelCaption { start, end, text: "A" }))
    }
  }
}

// A subtitle editor times captions to frames, and then has to round those to milliseconds.
type Rounding = down | nearest | up

fn Film.time_of_frame(self, frame: Int, rounding: Rounding) -> Int {
  parts = frame * @parts_per_frame()
  match rounding {
    :down => parts / @captions.frames
    :nearest => (2 * parts + @captions.frames) / (2 * @captions.frames)
    :up => parts.ceil_div(@captions.frames)
  }
}

test "a caption that was timed to frames is judged by whether the print has those frames" (
  reel_drafts: List<ReelDraft>,
  caption_fps: Fps,
  rounding: Rounding,
) {
  var film = Film { captions: caption_fps, projection: :sound, reels: [] }
  for draft in reel_drafts { film.add_reel(1 + draft.extra % 8, draft.losses) }
  film.add_reel(2, [])
  print = film.print()
  is_present = film.reels.flat_map(reel => reel.is_present)

  for first in 0..=is_present.size {
    for end in first + 1..=first + 3 {
      (from, to) = (film.time_of_frame(first, rounding), film.time_of_frame(end, rounding))
      if first == is_present.size {
        parsed = captions.parse(block(1, from, to, "A"))
        expect retiming.retime(parsed, print, 42) fails retiming.AfterLastReel { caption: 1 }
        continue
      }

      kept = is_present[first..min(end, is_present.size)].count(has_frame => has_frame)
      expect_fate(from, to, print, match kept {
        _ if kept == end - first => :whole
        0 => :missing
        // The rounding may leave it just short of that frame's length.
        1 => film.fate_of(ModelCaption { start: from, end: to, text: "A" })
        else => :shortened
      })
    }
  }
}

// The model of gaps starts from the rounded cues, and takes a frame at a time.
fn with_gaps(take cues: List<Cue>, gap: Int) -> List<Cue> {
  for at in 0..cues.size {
    starts = cues[at + 1..].filter(cue => cue.reel == cues[at].reel).map(cue => cue.start)
    edit cue = cues[at]
    while cue.end - cue.start > 1 and starts.any(start => start - cue.end < gap) { cue.end -= 1 }
  }

  cues
}

// The model of lengthening starts from those, and grows each group a frame at a time. It finds the
// groups by their captions' numbers, so those have to differ.
data ModelGroup { cues: List<Cue>, start: Int, end: Int, shortfall: Int }

fn frames_short(cue: Cue, speed: Int) -> Int {
  characters = unicode.grapheme_count(cue.words.map(word => word.text).join(" "))
  var frames = cue.end - cue.start
  while frames < 20 or frames * speed < characters * 24 { frames += 1 }
  frames - (cue.end - cue.start)
}

fn share_a_caption(cue: Cue, other: Cue) -> Bool {
  cue.words.any(word => other.words.any(each => each.caption == word.caption))
}

fn groups_of(cues: [Cue], speed: Int) -> List<ModelGroup> {
  var groups = List<ModelGroup>()
  for cue in cues {
    if not groups.any(group => group.cues.any(other => share_a_caption(cue, other))) {
      groups.push(ModelGroup { cues: [], start: cue.start, end: cue.start, shortfall: 0 })
    }

    edit group = groups[groups.size - 1]
    group.cues.push(cue)
    group.end = cue.end
    group.shortfall += frames_short(cue, speed)
  }

  groups
}

fn Film.splices_on(self, reel: ModelReel) -> List<Int> {
  var splices = List<Int>(), shown = 0
  for is_present in reel.is_present {
    if is_present { shown += 1 } else { splices.push(@machine_frame(shown * @parts_per_frame())) }
  }

  splices
}

// Says that none of the groups is on the frame, or within two of it, or within the gap.
fn is_clear(frame: Int, groups: [ModelGroup], gap: Int) -> Bool {
  [2, gap].all(empty => not groups.any(group => group.start - empty <= frame < group.end + empty))
}

fn grow(edit groups: List<ModelGroup>, frames: Int, splices: [Int], limits: Limits) {
  for at in 0..groups.size {
    for _ in 0..limits.hold {
      end = groups[at].end
      if groups[at].shortfall == 0 or end == frames { break }
      if not is_clear(end, groups[at + 1..], limits.gap) { break }
      groups[at].end += 1
      groups[at].shortfall -= 1
    }
  }

  for at in 0..groups.size {
    for _ in 0..limits.lead {
      start = groups[at].start
      if groups[at].shortfall == 0 or start == 0 or splices.has(start) { break }
      if not is_clear(start - 1, groups[..at], limits.gap) { break }
      groups[at].start -= 1
      groups[at].shortfall -= 1
    }
  }
}

// Returns the start and end of each cue, once the group's gain is shared out.
fn ModelGroup.times(self, speed: Int) -> List<(Int, Int)> {
  var times = List<(Int, Int)>(), start = @start
  var spare = @end - @start - (@cues[@cues.size - 1].end - @cues[0].start)
  for at, cue in @cues {
    if at > 0 { start += cue.start - @cues[at - 1].end }
    gain = min(spare, frames_short(cue, speed))
    end = start + cue.end - cue.start + gain
    times.push((start, end))
    spare -= gain
    start = end
  }

  times
}

fn expect_lengthening(
  film: Film,
  translation: [ModelCaption],
  columns: layout.Columns,
  limits: Limits,
  speed: reading.CharactersPerSecond,
) {
  // The program is given captions that all have the same number.
  var numbered = "", subrip = ""
  for index, caption in translation {
    numbered.add(block(index, caption.start, caption.end, caption.text))
    subrip.add(block(1, caption.start, caption.end, caption.text))
  }

  print = film.print()
  rounded = retiming.retime(captions.parse(numbered), print, columns)
  cues = with_gaps(rounded.cues, limits.gap)

  var expected = List<(Int, Int)>()
  for index, reel in film.reels {
    var groups = groups_of(cues.filter(cue => cue.reel == index), speed)
    grow(edit groups, rounded.reel_frames[index], film.splices_on(reel), limits)
    for group in groups { expected.append(group.times(speed)) }
  }

  parsed = captions.parse(subrip)
  spaced = spacing.leave_gaps(retiming.retime(parsed, print, columns), limits.gap)
  lengthened = lengthening.lengthen(spaced, print, limits, speed)
  files = read_back.checked_files(lengthened.schedule, parsed, print, columns)
  records = files.flat_map(file => OldReader.read_reel(file.contents).records)
  expect records.map(record => (record.first, record.last + 1)) == expected

  var lines = List<Text>()
  for at, (start, end) in expected {
    cue = cues[at]
    if end - start == cue.end - cue.start { continue }
    place = "caption 1, reel {cue.reel + 1}, frame {start}"
    change = "from {cue.end - cue.start} to {end - start} frames"
    lines.push("lengthened: {place}, {change}: {cue.words.map(word => word.text).join(" ")}")
  }

  findings = report.on_lengthening(lengthened.schedule.cues, lengthened.gains)
  expect findings.map(finding => finding.line()) == lines
}

// Most of these are too brief, and some have no frames, so they're joined.
table Pace | ms_per_unit: Int {
  flash    | 1
  hurried  | 20
  relaxed  | 100
}

type FewTokens = Tokens where it.size <= 6

data HurriedDraft {
  pause: Few,
  is_apart: Bool,
  extra: Few,
  pace: Pace,
  tokens: FewTokens,
  is_long: Bool,
}

type Speed = Int where 5 <= it <= 60

test "gaps and lengthening match a model that moves a frame at a time" (
  caption_drafts: List<HurriedDraft>,
  reel_drafts: List<ReelDraft>,
  projection: Fps,
  limits: Limits,
  speed: Speed,
) {
  var translation = List<ModelCaption>(), time = 0
  for draft in caption_drafts {
    start = time + draft.pause * if draft.is_apart { 20 } else { 1 }
    time = start + 1 + draft.extra * draft.pace.ms_per_unit
    text = text_of(draft.tokens) + if draft.is_long { " Oh. I see it now, a sail." } else { "" }
    translation.push(ModelCaption { start, end: time, text })
  }

  var film = Film { captions: :pal, projection, reels: [] }
  for draft in reel_drafts {
    losses = draft.losses.map(loss => LossDraft { ..loss, extra: loss.extra % 8 })
    film.add_reel(1 + 2 * draft.extra, losses)
  }

  film.add_reel(max(time / 40 + 1 - film.frame_count(), 1), [])

  // The narrowest screen splits a long caption into four parts or more.
  for columns in [1, 10, 42] {
    for gap in [0, limits.gap] {
      expect_lengthening(film, translation, columns, Limits { ..limits, gap }, speed)
      expect_lengthening(film, translation, columns, Limits { hold: 24, lead: 6, gap }, speed)
    }
  }
}
