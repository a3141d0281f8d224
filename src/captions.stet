// Reads the translator's captions from a SubRip (.srt) file.
import unicode
import ./cue_file
import ./marks { Facing }

// SubRip has two digits for the hour.
pub type Milliseconds = Int where 0 <= it < 100 * 60 * 60 * 1000

// `caption` is the number of the caption that it came from, and `ends_line` says that the
// translator ended a line with it. Only a mark that stands alone faces back or forward.
pub data Word { text: Text, caption: Int, ends_line: Bool, facing: Facing = :unclear }

pub fn line_text(line: [Word]) -> Text { line.map(word => word.text).join(" ") }

pub spec fn flattened(pieces: [List<Word>]) -> List<Word> { pieces.flat_map(piece => piece) }

pub data Caption { number: Int, start: Milliseconds, end: Milliseconds, words: List<Word> }
  where start < end, words.size > 0

pub table Problem   | message: Str {
  no_number         | "expected a caption's number"
  no_times          | "expected times, such as 00:01:02,500 --> 00:01:05,000"
  no_duration       | "the caption has to end after it starts"
  overlap           | "the caption starts before the one above it has ended"
  no_blank_line     | "a blank line is missing above this caption"
  mistyped_code     | "a formatting code lacks its > or }"
  control_character | "a cue file can't hold control characters"
}

pub data InvalidLine { line: Int, problem: Problem }

fn invalid(index: Size, problem: Problem) -> InvalidLine {
  InvalidLine { line: index + 1, problem }
}

fn parse_field(text: Str, digits: Int, limit: Int) -> Int? {
  number = try text.parse_digits(10)
  if text.size == digits and number < limit { Int(number) } else { none }
}

fn parse_time(text: Str) -> Milliseconds? {
  [hour, minute, second, fraction] = unicode.trim(text).split_in(ascii_set(":,.")) else return none
  hours = try parse_field(hour, digits: hour.size, limit: 100)
  minutes = try parse_field(minute, digits: 2, limit: 60)
  seconds = try parse_field(second, digits: 2, limit: 60)
  milliseconds = try parse_field(fraction, digits: 3, limit: 1000)
  ((hours * 60 + minutes) * 60 + seconds) * 1000 + milliseconds
}

fn parse_times(line: Str) -> (Milliseconds, Milliseconds)? {
  (start, end) = line.cut_text("-->")
  (try parse_time(start), try parse_time(try end))
}

// A slip in a caption's times leaves either the arrow and one of them, or both of them exactly.
fn resembles_times(line: Str) -> Bool {
  figures = unicode.split_where(line, character => character is not '0'..='9' | ':' | ',' | '.')
  (line.contains("-->") and figures.any(figure => figure.count(":") >= 2))
    or figures.count(figure => parse_time(figure) is not none) >= 2
}

fn parse_number(line: Str) -> Int? { line.trim().to_int() }

// Mistyped times could be a caption's words, so they only count below a number.
fn is_next_captions_times(line: Str, above: Str) -> Bool {
  parse_times(line) is not none or (parse_number(above) is not none and resembles_times(line))
}

// Each of these starts a tag, which runs to the next ">".
const tag_starts: List<Text> = [
  "<b>", "</b>", "<i>", "</i>", "<u>", "</u>", "<font>", "</font>", "<font ",
]

fn starts_tag(text: Str) -> Bool {
  tag_starts.any(start => text.first_bytes(start.size).equals_no_case_ascii(start))
}

// The subtitle machine has one typeface and one position, so formatting codes are dropped. Like the
// old writer, this makes a single pass, so "<<b>i>" leaves "<i>". Returns none if a code runs into
// the next of its kind, since dropping it would drop the words between them.
fn without_codes(line: Str) -> Text? {
  // No code is closed after these. Searching from each open one would be slow on a long line.
  last_angle = line.find_last('>') else 0
  last_brace = line.find_last('}') else 0

  var plain = "", from = 0
  for at, byte in line.bytes {
    is_tag = byte == '<' and from <= at < last_angle and starts_tag(line[at..])
    is_override = byte == '{' and from <= at < last_brace and line[at..].starts_with(`{\`)
    if is_tag or is_override {
      plain.add(line[from..at])
      from = at + line[at..].find_or_end(if is_tag { '>' } else { '}' }) + 1
      if line[at + 1..from].has(byte) { return none }
    }
  }

  plain.add(line[from..])
  plain
}

fn parse_words(lines: [Str], from: Size, to: Size, caption: Int) -> List<Word> {
  var words = List<Word>()
  for index in from..to {
    if is_next_captions_times(lines[index], lines[index - 1]) {
      fail invalid(index, :no_blank_line)
    }

    plain = without_codes(lines[index]) else fail invalid(index, :mistyped_code)
    line = plain.replace("\t", " ")
    if not cue_file.can_hold(line) { fail invalid(index, :control_character) }

    texts = line.words().list()
    for at, text in texts {
      words.push(Word { text, caption, ends_line: at == texts.size - 1 })
    }
  }

  marks.orient(edit words)
  words
}

// Reads the block in lines[from..to]. Returns none if it has no words, and so nothing to show.
fn parse_block(lines: [Str], from: Size, to: Size) -> Caption? {
  number = parse_number(lines[from]) else fail invalid(from, :no_number)
  times = lines.get(from + 1) else fail invalid(from + 1, :no_times)
  (start, end) = parse_times(times) else fail invalid(from + 1, :no_times)
  words = parse_words(lines, from + 2, to, number)
  if words.is_empty() { return none }
  if end <= start { fail invalid(from + 1, :no_duration) }
  Caption { number, start, end, words }
}

// The old writer rounded times to its frames before it compared them, so it didn't see an overlap
// that lay within one. That still has to go, or a slower projector would widen it to whole frames.
fn can_end_early(caption: Caption, end: Milliseconds) -> Bool {
  caption.start < end and old_writers_frame(end) == old_writers_frame(caption.end)
}

fn old_writers_frame(time: Milliseconds) -> Int { (time * 24 + 500) / 1000 }

pub spec fn are_apart(captions: [Caption]) -> Bool {
  every later in 0..captions.size {
    every earlier in 0..later { captions[earlier].end <= captions[later].start }
  }
}

pub fn parse(subrip: Str) -> List<Caption> {
  claim if succeeds { are_apart(result) }

  // The old writer also took a lone CR as the end of a line.
  text = subrip.replace("\r\n", "\n").replace("\r", "\n")
  lines = text.lines()
  var captions = List<Caption>(), from = 0
  while from < lines.size {
    to = from + (lines[from..].find_where(line => line.trim().is_empty()) else (lines.size - from))
    if from < to and parse_block(lines, from, to) is some(caption) {
      if captions.last() is some(previous) and caption.start < previous.end {
        if not can_end_early(previous, caption.start) { fail invalid(from + 1, :overlap) }
        captions[captions.size - 1].end = caption.start
      }

      captions.push(caption)
    }

    from = to + 1
  }

  captions
}
