import unicode
import ./captions { line_text }
import ./samples { Tokens, text_of, words_of }

fn even_frames(words: [Word], frames_per_word: Int) -> List<Int> {
  List.filled_by(words.size + 1, position => position * frames_per_word)
}

// Returns each cue's lines, with a bar between them.
fn laid_out(text: Str, columns: Columns = 42, frames_per_word: Int = 20) -> List<Text> {
  words = words_of(text)
  split(words, even_frames(words, frames_per_word), columns)
    .map(piece => lines(piece, columns).map(line => line_text(line)).join("|"))
}

test "the translator's lines are kept if they fit" {
  expect laid_out("It's the\nboat.") == ["It's the|boat."]
  expect laid_out("12345 7890", columns: 10) == ["12345 7890"]
  expect laid_out("12345 78901", columns: 10) == ["12345|78901"]
}

test "a long line is wrapped at its punctuation, or else near the middle" {
  expect laid_out("If it rains, we stay in the harbour until dawn.")
    == ["If it rains,|we stay in the harbour until dawn."]
  expect laid_out("We waited all night for the boats to come home.")
    == ["We waited all night|for the boats to come home."]
}

test "a long caption is split between sentences" {
  expect laid_out(
    "The boats are late. Nobody has seen them since the storm, and the radio has been silent all day."
  )
    == [
      "The boats are late.",
      "Nobody has seen them since the storm,|and the radio has been silent all day.",
    ]
}

test "a break that leaves a part one frame short moves to the next best" {
  text = "No. We should have asked the harbour master about the tides before it went silent."
  expect laid_out(text, frames_per_word: 20)[0] == "No."
  expect laid_out(text, frames_per_word: 19)
    == ["No.|We should have asked the harbour master", "about the tides before it went silent."]
}

test "a title stays with its name" {
  expect laid_out("We should have asked Dr. Aalto about the tides.")
    == ["We should have asked|Dr. Aalto about the tides."]
}

test "two speakers never share a line" {
  expect laid_out("- Who's there?\n- Me.\n- Come in.") == ["- Who's there?", "- Me.|- Come in."]
}

test "speakers are kept apart behind a direction mark, or with another kind of dash" {
  dash = each("\u{202b}-", "―")
  expect laid_out("{dash} Who's there?\n{dash} Me.\n{dash} Come in.")
    == ["{dash} Who's there?", "{dash} Me.|{dash} Come in."]
}

test "a line is wrapped after a sentence in German quotes" {
  expect laid_out("Er sagte: „Die Boote kommen heute spät.“ Dann ging er fort.")
    == ["Er sagte: „Die Boote kommen heute spät.“|Dann ging er fort."]
}

test "a mark stays with its word, though parting them would save a cue" {
  expect laid_out(
    "I was only trying to tell you all about it –\nNobody asked you what you wanted to do."
  ) == ["I was only trying to tell|you all about it –", "Nobody asked you what you wanted to do."]
}

test "a mark leaves its word if they're too wide for a line together" {
  expect laid_out("Je reviendrai. » Oui", columns: 13).join("|") == "Je|reviendrai. »|Oui"
  expect laid_out("Je reviendrai. » Oui", columns: 12).join("|") == "Je|reviendrai.|» Oui"
}

test "a word wider than the screen has a line to itself" {
  expect laid_out("an unpronounceable name", columns: 8).join("|") == "an|unpronounceable|name"
}

type Narrow = Columns where it <= 50
type Pace = Int where 0 <= it <= 20

fn expect_fit(words: [Word], columns: Columns, frames_per_word: Pace) {
  var shown = List<Word>()
  for piece in split(words, even_frames(words, frames_per_word), columns) {
    expect lines(piece, columns).size <= 2
    for line in lines(piece, columns) {
      expect line.size == 1 or 0 < unicode.display_width(line_text(line)) <= columns
      shown.extend(line)
    }
  }

  expect shown == words
}

test "every cue fits the screen, and no word is lost" (
  tokens: Tokens,
  columns: Narrow,
  frames_per_word: Pace,
) {
  expect_fit(words_of(text_of(tokens)), columns, frames_per_word)
}

// Each number picks one of these.
const pieces_with_marks: List<Text> = [
  "a ",
  "harbour ",
  "» ",
  "« ",
  `" `,
  "♪ ",
  "... ",
  "–\n",
  "- ",
]

test "cues fit the screen however many marks stand alone" (picks: List<u8>, frames_per_word: Pace) {
  text = picks.map(pick => pieces_with_marks[Int(pick) % pieces_with_marks.size]).join("")
  for columns in 1..=16 { expect_fit(words_of("Oh {text}"), columns, frames_per_word) }
}

// Returns every way to split the words from `start` on into parts that fit, and have `least` words
// or more. Each has its cost, and the sizes of its parts.
fn splits_from(
  measured: Measured,
  start: Int,
  least: Int,
  columns: Columns,
) -> List<(Int, List<Int>)> {
  if start == measured.word_count() { return [(0, [])] }

  var splits = List<(Int, List<Int>)>()
  for end in start + least..=measured.word_count() {
    wrapped = wrap(measured, start, end, columns) else continue
    for (cost, sizes) in splits_from(measured, end, least, columns) {
      splits.push((cost_as_part(measured, start, wrapped, columns) + cost, [end - start] + sizes))
    }
  }

  splits
}

type FewTokens = Tokens where it.size <= 9

test "a split is the cheapest that gives each part 20 frames, or else the cheapest of all" (
  tokens: FewTokens,
  columns: Narrow,
) {
  words = words_of(text_of(tokens))
  measured = Measured(words)
  if wrap(measured, 0, words.size, columns) is not none { return }

  for (frames_per_word, least) in [(20, 1), (19, 2), (10, 2), (9, 3), (5, 4)] {
    best =
      splits_from(measured, 0, least, columns).min() else splits_from(measured, 0, 1, columns).min()
    expect split(words, even_frames(words, frames_per_word), columns).map(part => Int(part.size))
      == best?.1
  }
}
