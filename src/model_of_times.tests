// Compares generated screenings, from the input text to what the old reader finds, with a model
// that walks the film a frame at a time. The model shares no code with the program. It takes only
// the choice of breaks from the output, and works out each word's time for itself.
import ./captions
import ./cue_file { CueFile }
import ./model_film { Film, Fps, LossDraft, ModelCaption, ModelReel, ReelDraft }
import ./old_reader { OldReader }
import ./prints { Print }
import ./read_back
import ./report
import ./retiming
import ./samples { Tokens, block, text_of }

// ## The model

fn Film.parts_before(self, reel: ModelReel, ms: Int) -> Int {
  var parts = 0
  for at, is_present in reel.is_present {
    into_frame = ms * @captions.frames - (reel.first_frame + at) * @parts_per_frame()
    if is_present { parts += into_frame.clamp(0, @parts_per_frame()) }
  }

  parts
}

fn Film.parts_of(self, reel: ModelReel, caption: ModelCaption) -> Int {
  @parts_before(reel, caption.end) - @parts_before(reel, caption.start)
}

type Fate = whole | shortened | missing

fn Film.fate_of(self, caption: ModelCaption) -> Fate {
  kept = @reels.sum(reel => @parts_of(reel, caption))
  lost_ms = ((caption.end - caption.start) * @captions.frames - kept) / @captions.frames
  if lost_ms == 0 { :whole } else if kept >= @parts_per_frame() { :shortened } else { :missing }
}

// These are the machine's frames, and they're equal if the word's time rounds to nothing.
data TimedWord { caption: Int, start: Int, end: Int }

// Takes the words that were shown on a reel, each with the index of its caption.
fn Film.time_words(
  self,
  reel: ModelReel,
  translation: [ModelCaption],
  words: [(Int, Text)],
) -> List<TimedWord> {
  var timed = List<TimedWord>()
  for run in words.chunks_by(word => word.0) {
    caption = translation[run[0].0]
    duration = @parts_of(reel, caption)
    expect duration > 0

    total = run.sum(word => word.1.char_count() + 1)
    var elapsed = @parts_before(reel, caption.start) * total
    for (index, text) in run {
      start = @machine_frame(elapsed, total)
      elapsed += duration * (text.char_count() + 1)
      timed.push(TimedWord { caption: index, start, end: @machine_frame(elapsed, total) })
    }
  }

  timed
}

// ## Every time in a film

fn words_in(lines: [Text]) -> List<Text> { lines.join(" ").words().map(word => copy word) }

fn expect_times(file: CueFile, timed: [TimedWord]) {
  var done = 0
  for record in file.records {
    words = timed[done..done + words_in(record.lines).size]
    done += words.size
    expect record.first == min(words[0].start, file.frames - 1)
    expect record.last == max(words[words.size - 1].end - 1, record.first)

    // Two captions that each have frames never share a cue.
    with_frames = words.filter(word => word.start < word.end)
    expect with_frames.all(word => word.caption == with_frames[0].caption)
  }
}

fn expect_screening(film: Film, translation: [ModelCaption], is_narrow: Bool) {
  var subrip = "", words = List<(Int, Text)>(), findings = List<Text>()
  for index, caption in translation {
    subrip.add(block(index, caption.start, caption.end, caption.text))
    texts = words_in([caption.text])
    fate = film.fate_of(caption)
    if fate != :missing { words.append(texts.map(text => (Int(index), text))) }
    if fate != :whole {
      findings.push("{fate.name}: caption {index}: {texts.join(" ")}")
    }
  }

  parsed = captions.parse(subrip)
  print = film.print()
  expect report.on_footage(parsed, print).map(finding => finding.line()) == findings

  columns = if is_narrow { 10 } else { 42 }
  files = read_back.checked_files(retiming.retime(parsed, print, columns), parsed, print, columns)
  expect files.size == film.reels.size

  var done = 0
  for index, reel in film.reels {
    file = OldReader.read_reel(files[index].contents)
    present = reel.is_present.count(is_present => is_present)
    expect file.frames == max(film.machine_frame(present * film.parts_per_frame()), min(present, 1))

    shown = file.records.flat_map(record => words_in(record.lines))
    on_reel = words[done..done + shown.size]
    done += shown.size
    expect shown == on_reel.map(word => word.1)
    expect_times(file, film.time_words(reel, translation, on_reel))
  }

  expect done == words.size
}

data CaptionDraft { pause: u8, extra: u8, is_slow: Bool, tokens: Tokens }

test "at any rates and with any damage, each time is the exact one, rounded once" (
  caption_drafts: List<CaptionDraft>,
  reel_drafts: List<ReelDraft>,
  caption_fps: Fps,
  is_narrow: Bool,
) {
  var translation = List<ModelCaption>(), time = 0
  for draft in caption_drafts {
    start = time + draft.pause
    time = start + 1 + Int(draft.extra) * if draft.is_slow { 13 } else { 1 }
    translation.push(ModelCaption { start, end: time, text: text_of(draft.tokens) })
  }

  for projection in Fps.all {
    var film = Film { captions: caption_fps, projection, reels: [] }
    for draft in reel_drafts { film.add_reel(1 + draft.extra, draft.losses) }

    // The film lasts for the last caption's first millisecond, though the rest may run past it.
    needed = ((translation.last()?.start else 0) + 1) * caption_fps.frames
    film.add_reel(max(needed.ceil_div(film.parts_per_frame()) - film.frame_count(), 1), [])
    expect_screening(film, translation, is_narrow)
  }
}

// ## What's missing or shortened

// A subtitle editor times captions to frames, and then has to round those to milliseconds.
type Rounding = down | nearest | up

fn Film.time_of_frame(self, frame: Int, rounding: Rounding) -> Int {
  parts = frame * @parts_per_frame()
  match rounding {
    :down => parts / @captions.frames
    :nearest => (2 * parts + @captions.frames) / (2 * @captions.frames)
    :up => parts.ceil_div(@captions.frames)
  }
}

// Expects a lone caption to be shown or left out, and reported, as its fate says.
fn expect_fate(start: Int, end: Int, print: Print, fate: Fate) {
  parsed = captions.parse(block(1, start, end, "A"))
  expect retiming.retime(parsed, print, 42).cues.size == Int(fate != :missing)
  expect report.on_footage(parsed, print).map(finding => finding.line()).join("")
    == if fate == :whole { "" } else { "{fate.name}: caption 1: A" }
}

test "wherever a caption starts and ends, it's missing just if a loss leaves it under a frame" {
  // There's a loss inside a reel, one at a reel change, a lone frame, and the end of the film.
  var film = Film { captions: each(Fps.high, Fps.pal, Fps.ntsc), projection: :silent, reels: [] }
  film.add_reel(3, [LossDraft { from: 1, extra: 0 }])
  film.add_reel(3, [LossDraft { from: 0, extra: 0 }])
  print = film.print()
  film_ms = film.time_of_frame(6, :down)
  for start in 0..film_ms {
    for end in start + 1..=start + film.time_of_frame(3, :up) {
      expect_fate(start, end, print, film.fate_of(ModelCaption { start, end, text: "A" }))
    }
  }
}

test "a caption that was timed to frames is judged by whether the print has those frames" (
  reel_drafts: List<ReelDraft>,
  caption_fps: Fps,
  rounding: Rounding,
) {
  var film = Film { captions: caption_fps, projection: :sound, reels: [] }
  for draft in reel_drafts { film.add_reel(1 + draft.extra % 8, draft.losses) }
  film.add_reel(2, [])
  print = film.print()
  is_present = film.reels.flat_map(reel => reel.is_present)

  for first in 0..=is_present.size {
    for end in first + 1..=first + 3 {
      (from, to) = (film.time_of_frame(first, rounding), film.time_of_frame(end, rounding))
      if first == is_present.size {
        parsed = captions.parse(block(1, from, to, "A"))
        expect retiming.retime(parsed, print, 42) fails retiming.AfterLastReel { caption: 1 }
        continue
      }

      kept = is_present[first..min(end, is_present.size)].count(has_frame => has_frame)
      expect_fate(from, to, print, match kept {
        _ if kept == end - first => :whole
        0 => :missing
        // The rounding may leave it just short of that frame's length.
        1 => film.fate_of(ModelCaption { start: from, end: to, text: "A" })
        else => :shortened
      })
    }
  }
}
