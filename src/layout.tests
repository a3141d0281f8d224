import ./samples { Tokens, text_of, words_of }

// Returns each cue's lines, with a bar between them.
fn laid_out(text: Str, columns: Columns = 42) -> List<Text> {
  split(words_of(text), columns)
    .map(piece => lines(piece, columns).map(line => line_text(line)).join("|"))
}

test "the translator's lines are kept if they fit" {
  expect laid_out("It's the\nboat.") == ["It's the|boat."]
  expect laid_out("12345 7890", columns: 10) == ["12345 7890"]
  expect laid_out("12345 78901", columns: 10) == ["12345|78901"]
}

test "a long line is wrapped at its punctuation, or else near the middle" {
  expect laid_out("If it rains, we stay in the harbour until dawn.")
    == ["If it rains,|we stay in the harbour until dawn."]
  expect laid_out("We waited all night for the boats to come home.")
    == ["We waited all night|for the boats to come home."]
}

test "a long caption is split between sentences" {
  expect laid_out(
    "The boats are late. Nobody has seen them since the storm, and the radio has been silent all day."
  )
    == [
      "The boats are late.",
      "Nobody has seen them since the storm,|and the radio has been silent all day.",
    ]
}

test "a title stays with its name" {
  expect laid_out("We should have asked Dr. Aalto about the tides.")
    == ["We should have asked|Dr. Aalto about the tides."]
}

test "two speakers never share a line" {
  expect laid_out("- Who's there?\n- Me.\n- Come in.") == ["- Who's there?", "- Me.|- Come in."]
}

test "speakers are kept apart behind a direction mark, or with another kind of dash" {
  dash = each("\u{202b}-", "―")
  expect laid_out("{dash} Who's there?\n{dash} Me.\n{dash} Come in.")
    == ["{dash} Who's there?", "{dash} Me.|{dash} Come in."]
}

test "a line is wrapped after a sentence in German quotes" {
  expect laid_out("Er sagte: „Die Boote kommen heute spät.“ Dann ging er fort.")
    == ["Er sagte: „Die Boote kommen heute spät.“|Dann ging er fort."]
}

test "a word wider than the screen has a line to itself" {
  expect laid_out("an unpronounceable name", columns: 8).join("|") == "an|unpronounceable|name"
}

type Narrow = Columns where it <= 50

test "every cue fits the screen, and no word is lost" (tokens: Tokens, columns: Narrow) {
  words = words_of(text_of(tokens))
  var shown = List<Word>()
  for piece in split(words, columns) {
    expect lines(piece, columns).size <= 2
    for line in lines(piece, columns) {
      expect line.size == 1 or 0 < unicode.display_width(line_text(line)) <= columns
      shown.extend(line)
    }
  }

  expect shown == words
}
