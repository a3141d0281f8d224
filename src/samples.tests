// Helpers that build inputs for the other tests.
import ./captions { Word }
import ./prints { Print }
import ./schedule { Cue }

// ## Captions

fn timestamp(ms: Int) -> Text {
  fields = [ms / 3_600_000, ms / 60_000 % 60, ms / 1000 % 60].map(field => field.zero_pad(2))
  "{fields.join(":")},{(ms % 1000).zero_pad(3)}"
}

pub fn block(number: Int, start: Int, end: Int, text: Str) -> Text {
  "{number}\n{timestamp(start)} --> {timestamp(end)}\n{text}\n\n"
}

pub fn words_of(text: Str) -> List<Word> {
  captions.parse("1\n00:00:00,000 --> 00:00:01,000\n{text}")[0].words
}

// Generated text rarely has words or punctuation in it, so it's built from these.
pub table Token | text: Str {
  article       | "a "
  noun          | "harbour "
  accented      | "été "
  wide          | "港町 "
  comma         | "slowly, "
  full_stop     | "gone. "
  line_end      | "tonight\n"
  speaker       | "yes.\n- "
  escaped       | "a|b\\c* "
  long          | "Donaudampfschifffahrtsgesellschaft "
}

pub type Tokens = List<Token> where it.size > 0

pub fn text_of(tokens: Tokens) -> Text { tokens.map(token => token.text).join("").trim() }

// ## Prints

// Returns a reel's entry in an inspection report. Each loss is its first frame and its length.
pub fn reel_json(frames: Int, losses: [(Int, Int)] = []) -> Text {
  if losses.is_empty() { return "\{\"frames\": {frames}}" }
  missing = losses.map(((from, lost)) => "\{\"from\": {from}, \"frames\": {lost}}")
  "\{\"frames\": {frames}, \"missing\": [{missing.join(", ")}]}"
}

fn rate_json(rate: Str) -> Text {
  if rate.contains("/") { "\"{rate}\"" } else { rate }
}

// Returns an inspection report. Unless they're given, both rates are the old writer's.
pub fn print_json(reels: [Text], caption_fps: Str = "24", projection_fps: Str = "24") -> Text {
  """
    \{"title": "T", "reels": [{reels.join(", ")}],
     "caption_fps": {rate_json(caption_fps)}, "projection_fps": {rate_json(projection_fps)}}
    """
}

pub fn print_with(reels: [Text], caption_fps: Str = "24", projection_fps: Str = "24") -> Print {
  prints.parse(print_json(reels, caption_fps, projection_fps))
}

// ## Cues

// This takes 20 frames to read.
pub fn cue(start: Int, end: Int, reel: Size = 0) -> Cue {
  Cue { reel, start, end, words: words_of("No.") }
}

pub fn part_two(start: Int, end: Int) -> Cue { Cue { ..cue(start, end), is_continuation: true } }

pub fn times_of(cues: [Cue]) -> Text { cues.map(shown => "{shown.start}..{shown.end}").join(" ") }
