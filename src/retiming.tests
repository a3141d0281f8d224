import unicode
import ./captions { Milliseconds, line_text }
import ./samples { Tokens, print_with, reel_json, text_of, words_of }

// There are three reels of ten seconds, and the second of them has lost this footage.
fn print_of(losses: [(Int, Int)] = [], projection_fps: Int = 24) -> Print {
  reels = [reel_json(240), reel_json(240, losses), reel_json(240)]
  print_with(reels, projection_fps: "{projection_fps}")
}

fn cues_of(print: Print, start: Milliseconds, end: Milliseconds, text: Str) -> List<Text> {
  schedule = retime([Caption { number: 1, start, end, words: words_of(text) }], print, 42)
  schedule.cues.map(cue => "{cue.reel + 1} {cue.start}..{cue.end} {line_text(cue.words)}")
}

test "frames count from the start of the reel, at the projector's speed" {
  expect cues_of(print_of(), 11_000, 13_000, "Hello") == ["2 24..72 Hello"]
  expect cues_of(print_of(projection_fps: 18), 11_000, 13_000, "Hello") == ["2 32..96 Hello"]
}

// This is from 12 to 15 seconds into the film.
const loss = (48, 72)

test "missing footage moves the later cues of its own reel, and no others" {
  expect cues_of(print_of([loss]), 11_000, 12_000, "Before") == ["2 24..48 Before"]
  expect cues_of(print_of([loss]), 15_000, 16_000, "After") == ["2 48..72 After"]
  expect cues_of(print_of([loss]), 21_000, 22_000, "Next") == ["3 24..48 Next"]
}

test "a caption is left out only if missing footage leaves it less than a frame" {
  expect cues_of(print_of([loss]), 12_000, 15_000, "All gone").is_empty()
  expect cues_of(print_of([loss]), 11_000, 16_000, "Both ends") == ["2 24..72 Both ends"]
  expect cues_of(print_of([loss]), 12_000, each(15_001, 15_041), "A sliver").is_empty()
  expect cues_of(print_of([loss]), 12_000, 15_042, "A frame") == ["2 48..49 A frame"]
  expect cues_of(print_of([loss]), 11_979, 15_021, "Two halves") == ["2 47..49 Two halves"]
  expect cues_of(print_of([loss]), 15_000, 15_001, "Just brief") == ["2 48..49 Just brief"]
}

test "a caption is divided at a reel change, at a nearby break" {
  expect cues_of(print_of(), 8000, 12_000, "Come inside now, the rain is getting worse.")
    == ["1 192..240 Come inside now,", "2 0..48 the rain is getting worse."]
}

test "a good break that's far from the reel change doesn't move words to the wrong reel" {
  // The sentence ends twelve columns before the middle, and a millisecond makes that more.
  text = "Look out. Those heavy boats never turn back"
  expect cues_of(print_of(), 8000, 12_000, text)
    == ["1 192..240 Look out.", "2 0..48 Those heavy boats never turn back"]
  expect cues_of(print_of(), 7999, 12_000, text)
    == ["1 192..240 Look out. Those heavy", "2 0..48 boats never turn back"]
}

test "a caption of one character goes to the reel that has most of its time" {
  expect cues_of(print_of(), 6000, 10_050, "♪") == ["1 144..240 ♪"]
}

test "a caption stays whole if it has one word, or little time on one side" {
  expect cues_of(print_of(), 9000, 12_000, "Goodbye!") == ["2 0..48 Goodbye!"]
  expect cues_of(print_of(), 7000, 10_200, "Come inside, now.") == ["1 168..240 Come inside, now."]
  expect cues_of(print_of(), 9980, 10_022, "Yes. No.") == ["2 0..1 Yes. No."]
}

test "a caption can cross two reel changes, or a lost reel" {
  text = "Night falls. The boats stay out at sea. Dawn comes."
  expect cues_of(print_of(), 5000, 25_000, text)
    == ["1 120..240 Night falls.", "2 0..240 The boats stay out at sea.", "3 0..120 Dawn comes."]
  expect cues_of(print_of([(0, 240)]), 9000, 21_000, "Night falls. Dawn comes.")
    == ["1 216..240 Night falls.", "3 0..24 Dawn comes."]
}

test "the parts of a long caption share its time, and each time is rounded once" {
  // The middle is at frame 60.12. It would be 60.5 if the ends, at 0.6 and 119.64, were rounded
  // first.
  sentence = "Nobody has seen the boats since the storm began."
  expect cues_of(print_of(), 25, 4985, "{sentence} {sentence}")
    == ["1 1..60 {sentence}", "1 60..120 {sentence}"]
}

// Every caption has the same number, and each is two sentences that need a cue apiece.
fn continuations(times: [(Milliseconds, Milliseconds)]) -> List<Bool> {
  words = words_of("Nobody has seen the boats since the storm began. ".repeat(2))
  translation = times.map(((start, end)) => Caption { number: 1, start, end, words })
  retime(translation, print_of(), 42).cues.map(cue => cue.is_continuation)
}

test "a cue is a continuation if it shares a caption with the one before it on its reel" {
  expect continuations([(0, 4000), (4000, 8000)]) == [false, true, false, true]
  expect continuations([(8000, 12_000)]) == [false, false]

  // The first caption has no frames, so it joins the second one's first part.
  expect continuations([(0, 10), (10, 4000)]) == [false, true]

  // The first caption's second part has no frames, so it joins the second one's first part.
  expect continuations([(0, 50), (50, 4000)]) == [false, true, true]
}

test "a caption may run past the last reel, but not start after it" {
  expect cues_of(print_of(), 29_000, 31_000, "The end") == ["3 216..240 The end"]
  expect cues_of(print_of(), 29_999, 31_000, "A sliver").is_empty()
  expect cues_of(print_of(), 30_000, 31_000, "Too late") fails AfterLastReel { caption: 1 }
}

// A word that's too wide has a line to itself, and each speaker starts one.
fn is_line(words: [Word], columns: Int) -> Bool {
  width = unicode.display_width(words.map(word => word.text).join(" "))
  words.size <= 1 or (width <= columns and words[1..].all(word => word.text != "-"))
}

fn is_screenful(words: [Word], columns: Int) -> Bool {
  List
    .filled_by(words.size, at => at)
    .any(at => is_line(words[..at], columns) and is_line(words[at..], columns))
}

// A caption's words on one reel, with their times in milliseconds from the start of that reel.
data Share { words: List<Word>, start: Int, end: Int, projection_fps: Int }

fn Share.frame_before(self, word: Int) -> Int {
  done = @words[..word].sum(each => each.text.char_count() + 1)
  total = @words.sum(each => each.text.char_count() + 1)
  numerator = (@start * total + (@end - @start) * done) * 24 * 24
  denominator = total * 1000 * @projection_fps
  (2 * numerator + denominator) / (2 * denominator)
}

// Tries every way to split the words from `from` on into screenfuls of 20 frames or more.
fn Share.has_readable_split(self, from: Int, columns: Int) -> Bool {
  for to in from + 1..=@words.size {
    if @frame_before(to) - @frame_before(from) >= 20
        and is_screenful(@words[from..to], columns)
        and (to == @words.size or @has_readable_split(to, columns)) {
      return true
    }
  }

  false
}

// Returns the parts that the words have when there's time for any of them.
fn unhurried_parts(words: [Word], columns: Columns) -> List<List<Word>> {
  caption = Caption { number: 1, start: 0, end: 10_000, words }
  plan_cues(caption, print_of(projection_fps: 1), columns).map(cue => cue.words)
}

fn expect_readable_split(cues: [Cue], share: Share, columns: Columns) {
  expect cues.all(cue => is_screenful(cue.words, columns))

  usual = unhurried_parts(share.words, columns)
  var done = 0, is_usual_readable = true
  for part in usual {
    frames = share.frame_before(done + part.size) - share.frame_before(done)
    if frames < 20 { is_usual_readable = false }
    done += part.size
  }

  if is_usual_readable or not share.has_readable_split(0, columns) {
    expect cues.map(cue => cue.words) == usual
  } else {
    expect cues.all(cue => cue.end - cue.start >= 20)
  }
}

type FewTokens = Tokens where it.size <= 12
type Width = Columns where 8 <= it <= 42
type ProjectionFps = Int where 16 <= it <= 30

test "every part of a split has 20 frames if any split allows it, and no break moves needlessly" (
  tokens: FewTokens,
  columns: Width,
  projection_fps: ProjectionFps,
  offset: u8,
) {
  words = words_of(text_of(tokens))
  print = print_of(projection_fps: projection_fps)

  // The later start puts most of the captions across the reel change.
  for start in [Int(offset), 8000 + Int(offset)] {
    for end in start + 500..start + 9000 by 331 {
      plan = plan_cues(Caption { number: 1, start, end, words }, print, columns)
      for cues in plan.chunks_by(cue => cue.reel) {
        reel_start = 10_000 * cues[0].reel
        share = Share {
          words: cues.flat_map(cue => cue.words),
          start: max(start - reel_start, 0),
          end: min(end - reel_start, 10_000),
          projection_fps,
        }

        expect_readable_split(cues, share, columns)
      }
    }
  }
}

// An underscore is a space before a mark that belongs to the word before it.
table Phrase    | text: Str {
  article       | "a "
  noun          | "harbour "
  comma         | "slowly, "
  full_stop     | "gone. "
  line_end      | "tonight\n"
  speaker       | "yes.\n- "
  cut_off       | "about_–\n"
  hyphens       | "to_--\n"
  trailing_off  | "and_...\n"
  song          | "♪ the sea?_♪\n"
  unseen        | "gone._\u{200f}\n"
  french        | "« jamais ici._» "
  question      | "« quoi_?_» "
  quoted_clause | "« non_», "
  nested        | "« il dit ‹ non._›_» "
  english       | "“ Not now,_” "
  german        | "„ Nie wieder._“ "
  danish        | "»Aldrig mere._« "
  straight      | `" Go home._" `
  single        | "'It's late._' "
  aside         | "( He left._) "
  opens_line    | "said: «\nNon._» "
}

type Phrases = List<Phrase> where 1 <= it.size <= 10

// This is wide enough for each word above, with its marks.
type Roomy = Columns where 10 <= it <= 42

// Returns each cue's times and lines, with a plain space for each no-break one.
fn screens_of(text: Str, start: Milliseconds, end: Milliseconds, columns: Columns) -> List<Text> {
  caption = Caption { number: 1, start, end, words: words_of(text) }
  retime([caption], print_of(), columns).cues.map(cue => {
    lines = layout.lines(cue.words, columns).map(line => line_text(line))
    "{cue.reel + 1} {cue.start}..{cue.end} {lines.join("|").replace("\u{a0}", " ")}"
  })
}

// A no-break space takes a column too, but leaves the mark a part of its word.
test "a space before a closing mark changes no cue, line or time" (
  phrases: Phrases,
  columns: Roomy,
) {
  text = phrases.map(phrase => phrase.text).join("")
  for start in [0, 7000, 8500, 9500] {
    for end in [start + 2000, start + 4000, start + 9000] {
      expect screens_of(text.replace("_", " "), start, end, columns)
        == screens_of(text.replace("_", "\u{a0}"), start, end, columns)
    }
  }
}
