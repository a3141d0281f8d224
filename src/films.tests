// Runs whole generated films through the parser, the retiming and the old Python code.
import glue
import ./captions
import ./layout { Columns }
import ./old_reader { OldReader }
import ./old_writer { OldWriter }
import ./read_back
import ./report
import ./retiming
import ./samples { Tokens, block, print_with, reel_json, text_of }

fn written(
  subrip: Str,
  reels: [Text],
  projection_fps: Str = "24",
  columns: Columns = 42,
) -> List<List<u8>> {
  print = print_with(reels, projection_fps: projection_fps)
  translation = captions.parse(subrip)
  schedule = retiming.retime(translation, print, columns)
  read_back.checked_files(schedule, translation, print, columns)
    .map(file => copy file.contents.bytes)
}

// The old writer kept a tag in capitals, so it's given the one that it drops.
fn expect_old_bytes(subrip: Str, lengths: [Int]) {
  expect written(subrip, lengths.map(frames => reel_json(frames)))
    == OldWriter.write_film("T", lengths, subrip.replace("<I>", "<i>"))
}

table Short  | text: Str {
  one_line   | "Yes. No."
  two_lines  | "It's the\nboat."
  styled     | "<i> Été\t là </i>\n<b></b>\n<u>fin\u{a0}!</u>"
  no_words   | "<i></i>"
  escaped    | `a|b \ c*`
  full_width | "This line has all of the forty-two columns"
  non_ascii  | "Лодки опаздывают, и радио молчит весь день\n港町港町港町港町港町 港町港町港町港町港町!"
}

// These are ways to write a caption that the old writer read. Each replaces part of a tidy one.
table Untidiness | tidy: Str | untidy: Str {
  unchanged      | "\n"      | "\n"
  windows        | "\n"      | "\r\n"
  trailing_space | "\n"      | " \t\n"
  indented       | "\n"      | "\n  "
  blank_lines    | "\n\n"    | "\n\n \n\t\r\n"
  decimal_point  | ","       | "."
  short_hour     | "\n00:"   | "\n0:"
  long_hour      | "> 00:"   | "> 000:"
  wide_arrow     | " --> "   | "\t-->   "
  no_break_arrow | " --> "   | "\u{a0}-->\u{202f}"
}

// A reel may end with the caption, at the frame nearest to its end.
data Unadjusted {
  number: i16,
  pause: u8,
  extra: u16,
  text: Short,
  untidiness: Untidiness,
  ends_reel: Bool,
}

test "a film that needs no adjustment has the old writer's bytes" (
  drafts: List<Unadjusted>,
  has_byte_order_mark: Bool,
  has_last_line_end: Bool,
) {
  var subrip = if has_byte_order_mark { "\u{feff}" } else { "" }, lengths = List<Int>(), time = 0
  for draft in drafts {
    start = time + draft.pause
    time = start + 42 + draft.extra  // The old writer refuses a caption with no frames.
    tidy = block(draft.number, start, time, draft.text.text)
    subrip.add(tidy.replace(draft.untidiness.tidy, draft.untidiness.untidy))
    if draft.ends_reel { lengths.push((time * 24 + 500) / 1000 - lengths.sum()) }
  }

  lengths.push(time + 1)
  expect_old_bytes(if has_last_line_end { subrip } else { subrip.trim_end() }, lengths)
}

test "captions are refused for overlapping just when the old writer refused them" {
  for end in 2000..2042 {
    for start in end - 45..=end {
      subrip = block(1, 0, end, "Yes.") + block(2, start, 3000, "No.")
      old_files = OldWriter.write_film("T", [72], subrip) catch glue.LibraryError(_) {
        expect captions.parse(subrip) fails captions.InvalidLine { line: 6, problem: :overlap }
        continue
      }

      expect written(subrip, [reel_json(72)]) == old_files
    }
  }
}

test "captions that overlap within a frame stay separate cues, at a reel change or a slow speed" {
  subrip = block(1, 0, 2001, "Yes.") + block(2, 2000, 3000, "No.")
  expect_old_bytes(subrip, [72])
  expect_old_bytes(subrip, [48, 24])

  slow = OldReader.read_reel(written(subrip, [reel_json(72)], projection_fps: "1/10")[0])
  expect slow.records.map(record => (record.first, record.last)) == [(0, 11_519), (11_520, 17_279)]
}

test "two mistakes that the old writer let through are refused" {
  unnumbered = "a" + block(1, 0, 1000, "Yes.")
  expect OldWriter.write_film("T", [48], unnumbered) succeeds
  expect captions.parse(unnumbered) fails captions.InvalidLine { line: 1, problem: :no_number }

  run_on = block(1, 0, 1000, "Yes.\n" + block(2, 1000, 2000, "No."))
  expect OldWriter.write_film("T", [48], run_on) succeeds
  expect captions.parse(run_on) fails captions.InvalidLine { line: 5, problem: :no_blank_line }
}

test "words that only resemble a caption's number and times have the old writer's bytes" {
  text = each(
    "1945\nBerlin --> Paris",
    "1945\n08:15 --> 09:00",
    "1945\n08:15:00 - 09:00:00",
    "1\n1:23:45.678",
    "Ferry\n08:15:00 --> 09:00:00",
    "08:15:00 --> dawn",
  )

  expect_old_bytes(block(1, 0, 1000, text), [24])
}

// A line is built from the inside out, so that dropping one tag often leaves another behind.
table Wrapping   | before: Str | after: Str {
  italics        | "<i>"       | "</i>"
  bold           | "<b>"       | ""
  end_of_bold    | ""          | "</b>"
  underline      | "<u>"       | "</u>"
  broken_tag     | "<"         | "i>"
  broken_end_tag | "</u"       | ">"
  capital_tag    | "<I>"       | ""
  other_tag      | "<br>"      | "<>"
  braces         | `{x`        | "}"
  spaces         | " \t"       | " "
  wide_spaces    | "\u{a0}"    | "\u{3000}"
  separators     | "\u{2028}"  | "\u{85}"
  invisible      | "\u{feff}"  | "\u{200f}"
  escapes        | `\`         | "|*"
  speaker        | "- "        | "?"
  letters        | "e\u{301}"  | "港"
}

// No wrapping adds more than six columns, so this always fits the screen.
type ShortLine = List<Wrapping> where it.size <= 7

fn line_of(wrappings: ShortLine) -> Text {
  var line = ""
  for wrapping in wrappings { line = "{wrapping.before}{line}{wrapping.after}" }
  line
}

test "any text that fits the screen has the old writer's bytes" (
  first: ShortLine,
  second: ShortLine,
) {
  subrip = block(1, 0, 1000, "{line_of(first)}\n{line_of(second)}")
  if line_of(first).trim().is_empty() and not line_of(second).trim().is_empty() {
    // A blank line ends the caption, so the second line has no times.
    expect OldWriter.write_film("T", [24], subrip) fails glue.LibraryError { .. }
    expect captions.parse(subrip) fails captions.InvalidLine { line: 4, problem: :no_number }
  } else {
    expect_old_bytes(subrip, [24])
  }
}

test "a tag that's left behind by dropping another is text" {
  expect_old_bytes(block(1, 0, 1000, "<<b>i>x a"), [24])
  expect_old_bytes(block(1, 0, 1000, line_of([each(Wrapping.all), each(Wrapping.all)])), [24])
}

test "a cue keeps the old writer's bytes when those around it are adjusted" {
  subrip = block(1, 0, 5000, "The boats are late. ".repeat(6))
    + block(2, 5000, 7013, "Untouched")
    + block(3, 9000, 9900, "Moved")
  before = OldWriter.write_film("T", [240], subrip)[0].utf8_lossy()
  after = written(subrip, [reel_json(240, [(192, 10)])])[0].utf8_lossy()
  expect after.lines().filter(line => line.starts_with("CUE") and before.lines().has(line))
    == before.lines().filter(line => line.contains("Untouched"))
}

table Speed | fps: Str {
  crawl     | "1/1000000"
  silent    | "16"
  sound     | "24"
  video     | "30000/1001"
  blur      | "1000"
}

// These are all tiny, so that captions often meet a reel change, a loss or a shared frame.
type Few = Int where 0 <= it <= 6
data Damaged { before: Few, lost: Few, after: Few }
data Brief { pause: Few, extra: u8, tokens: Tokens }

test "on any print, cues stay apart and in their reels, and keep every word that isn't missing" (
  drafts: List<Brief>,
  damage: List<Damaged>,
  speed: Speed,
  is_narrow: Bool,
) {
  var reels = List<Text>(), is_present = List<Bool>()
  for reel in damage {
    reels.push(reel_json(reel.before + reel.lost + 1 + reel.after, [(reel.before, reel.lost + 1)]))
    is_present.grow_by(reel.before, true)
    is_present.grow_by(reel.lost + 1, false)
    is_present.grow_by(reel.after, true)
  }

  last_reel = 1 + 7 * drafts.size
  reels.push(reel_json(last_reel))
  is_present.grow_by(last_reel, true)

  var subrip = "", kept = "", time = 0
  for number, draft in drafts {
    start = time + draft.pause
    time = start + 1 + draft.extra
    subrip.add(block(number, start, time, text_of(draft.tokens)))

    // Both a frame and a millisecond are a whole number of thirds of a millisecond.
    var thirds = 0
    for third in 3 * start..3 * time { thirds += Int(is_present[third / 125]) }
    is_missing = 3 * (time - start) - thirds >= 3 and thirds < 125
    if not is_missing { kept.add("{text_of(draft.tokens)} ") }
  }

  var shown = ""
  for contents in written(subrip, reels, speed.fps, if is_narrow { 10 } else { 42 }) {
    file = OldReader.read_reel(contents)
    var free_from = 0
    for record in file.records {
      expect free_from <= record.first <= record.last < file.frames
      free_from = record.last + 1
      shown.add("{record.lines.join(" ")} ")
    }
  }

  expect shown.words().list() == kept.words().list()
}

// Translators' numbers can repeat, so the test below tells captions apart by their words.
data Flash { number: Few, pause: Few, extra: Few, is_long: Bool, ends_reel: Bool }

test "every caption has a cue to itself for long enough to read, or is in the report" (
  drafts: List<Flash>,
  speed: Speed,
) {
  var subrip = "", lengths = List<Int>(), time = 0
  for index, draft in drafts {
    start = time + draft.pause
    time = start + if draft.is_long { 3000 } else { 1 + 10 * draft.extra }
    subrip.add(block(draft.number, start, time, "[{index}]"))
    frames = (time * 24).ceil_div(1000) - lengths.sum()
    if draft.ends_reel and frames > 0 { lengths.push(frames) }
  }

  reels = (lengths + [time + 1]).map(frames => reel_json(frames))
  schedule =
    retiming.retime(captions.parse(subrip), print_with(reels, projection_fps: speed.fps), 42)
  listed = report.on_reading(schedule.cues, 42, 17).map(finding => finding.line()).join("\n")
  records =
    written(subrip, reels, speed.fps).flat_map(contents => OldReader.read_reel(contents).records)
  for index in 0..drafts.size {
    word = "[{index}]"
    is_readable = records.any(record => record.lines == [word] and record.last - record.first >= 19)
    expect listed.contains(word) == not is_readable
  }
}
