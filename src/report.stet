// Lists what the translator should look at before the screening.
import unicode
import ./captions { Caption, Word, line_text }
import ./footage
import ./layout { Columns }
import ./prints { Print }
import ./reading { CharactersPerSecond, frames_to_read, is_too_brief }
import ./retiming
import ./schedule { Cue }

pub type Finding =
  | missing(Caption)
  | shortened(Caption)
  | joined(Cue)
  | too_brief(Cue, needed: Int)
  | too_large(Cue)
  | lengthened(Cue, gain: Int)
  | no_cues(reel: Size)

fn fits_screen(words: [Word], columns: Columns) -> Bool {
  lines = layout.lines(words, columns)
  lines.size <= layout.max_lines
    and lines.all(line => unicode.display_width(line_text(line)) <= columns)
}

pub fn on_footage(captions: [Caption], print: Print) -> List<Finding> {
  // A caption is listed as missing just when it's left out, and as shortened just when it's shown
  // with only part of its footage.
  claim every caption in captions {
    is_shown = retiming.has_enough_footage(caption, print)
    result.has(:missing(caption)) == (not is_shown)
      and result.has(:shortened(caption))
        == (is_shown and not retiming.has_all_footage(caption, print))
  }

  claim every finding in result {
    any caption in captions {
      finding == :missing(caption) or finding == :shortened(caption)
    }
  }

  // However brief it is, a caption is never called missing if the print has all of it.
  claim every caption in captions {
    span = retiming.footage_of(caption, print)
    if footage.ticks_on(print.reels, span.start, span.end) == span.end - span.start {
      not result.has(:missing(caption))
    }
  }

  var findings = List<Finding>()
  for caption in captions {
    if retiming.is_missing(caption, print) {
      findings.push(:missing(caption))
    } else if retiming.loses_footage(caption, print) {
      findings.push(:shortened(caption))
    }
  }

  findings
}

pub fn on_reading(cues: [Cue], columns: Columns, speed: CharactersPerSecond) -> List<Finding> {
  // Every cue that's too brief to read is reported.
  claim every cue in cues {
    if is_too_brief(cue, speed) {
      any finding in result { finding is :too_brief(found, _) and found == cue }
    }
  }

  // A caption with no frame of its own is too brief, however long the cue that it joined.
  claim every cue in cues {
    if cue.is_joined { result.has(:joined(cue)) }
  }

  // No other cue is called too brief, and nothing is said here of a caption's footage or a reel.
  claim every finding in result {
    match finding {
      :missing(_) | :shortened(_) | :lengthened(_, _) | :no_cues(_) => false
      :joined(cue) => cues.has(cue) and cue.is_joined
      :too_brief(cue, _) => cues.has(cue) and is_too_brief(cue, speed)
      :too_large(cue) => cues.has(cue)
    }
  }

  var findings = List<Finding>()
  for cue in cues {
    if cue.is_joined { findings.push(:joined(cue)) }
    needed = frames_to_read(cue.words, speed)
    if cue.length() < needed { findings.push(:too_brief(cue, needed)) }
    if not fits_screen(cue.words, columns) { findings.push(:too_large(cue)) }
  }

  findings
}

// `gains` has the frames that each cue gained.
pub fn on_lengthening(cues: [Cue], gains: [Int]) -> List<Finding> {
  proved require gains.size == cues.size

  // Every cue that gained frames is listed, with its gain, and nothing else is.
  claim every at, cue in cues {
    if gains[at] > 0 { result.has(:lengthened(cue, gains[at])) }
  }

  claim every finding in result {
    any at, cue in cues { gains[at] > 0 and finding == :lengthened(cue, gains[at]) }
  }

  var findings = List<Finding>()
  for at, cue in cues {
    if gains[at] > 0 { findings.push(:lengthened(cue, gains[at])) }
  }

  findings
}

spec fn lacks_cues(reel: Int, cues: [Cue], print: Print) -> Bool {
  print.reels.get(reel) is some(found)
    and any tick: Int { found.has(tick) }
    and not any cue in cues { cue.reel == reel }
}

// This is how a captions file that was cut off is noticed.
pub fn on_reels(cues: [Cue], print: Print) -> List<Finding> {
  // A reel that has footage and no cue is always reported, and no other reel is.
  claim every reel in 0..print.reels.size {
    if lacks_cues(reel, cues, print) { result.has(:no_cues(reel)) }
  }

  claim every finding in result { finding is :no_cues(reel) and lacks_cues(reel, cues, print) }

  with_cues = Set.of(cues.map(cue => cue.reel))
  var findings = List<Finding>()
  for index, reel in print.reels {
    if reel.has_footage() and not with_cues.has(index) { findings.push(:no_cues(index)) }
  }

  findings
}

// A cue that was joined from several captions names them all, as in "caption 4+5".
fn locate(cue: Cue) -> Text {
  numbers = cue.words.chunks_by(word => word.caption).map(run => "{run[0].caption}").join("+")
  "caption {numbers}, reel {cue.reel + 1}, frame {cue.start}"
}

pub fn Finding.line(self) -> Text {
  match self {
    :missing(caption) => "missing: caption {caption.number}: {line_text(caption.words)}"
    :shortened(caption) => "shortened: caption {caption.number}: {line_text(caption.words)}"
    :joined(cue) => "joined: {locate(cue)}: {line_text(cue.words)}"
    :too_brief(cue, needed) => {
      shortfall = "has {cue.length()} of the {needed} frames it needs"
      "too brief: {locate(cue)}, {shortfall}: {line_text(cue.words)}"
    }
    :too_large(cue) => "too large: {locate(cue)}: {line_text(cue.words)}"
    :lengthened(cue, gain) => {
      change = "from {cue.length() - gain} to {cue.length()} frames"
      "lengthened: {locate(cue)}, {change}: {line_text(cue.words)}"
    }
    :no_cues(reel) => "no cues: reel {reel + 1}"
  }
}
