// Says how long a cue takes to read. Frames here are the subtitle machine's.
import unicode
import ./captions { Word, line_text }
import ./schedule { Cue }
import ./timebase { machine_fps }

pub type CharactersPerSecond = Int where it >= 1

// However short its text is, a cue takes five sixths of a second to notice and read.
pub const min_frames = 20

fn characters_to_read(words: [Word]) -> Int { unicode.grapheme_count(line_text(words)) }

// Claims use this to check `frames_to_read`, so it has its own numbers.
pub spec fn is_too_brief(cue: Cue, speed: Int) -> Bool {
  frames = cue.end - cue.start
  frames < 20 or characters_to_read(cue.words) * 24 > frames * speed
}

pub fn frames_to_read(words: [Word], speed: CharactersPerSecond) -> Int {
  max((characters_to_read(words) * machine_fps).ceil_div(speed), min_frames)
}
