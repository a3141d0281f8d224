import ./samples { words_of }

fn breaks_in(text: Str) -> List<Break> { among(words_of(text)) }

fn break_in(text: Str) -> Break { breaks_in(text)[0] }

expect break_in(each("here\n-No", "here?\n–")) == :new_speaker
expect break_in(each("gone. She", "gone?” She", "? Non", "non\u{a0}!\u{a0}» Elle")) == :sentence
expect break_in(each("gone, and", "(gone;) and")) == :clause
expect break_in("gone\nand") == :translators_line
expect break_in(each("gone and", "gone - and")) == :plain
expect break_in("the boat") == :after_short_word
expect break_in(each("Dr. Aalto", "J. Aalto", "quoi ? Non", "« Non", "- No")) == :awkward
expect break_in(each("gone -", "quoi ?", "non »", "non\n» Puis")) == :last_resort

test "the break after a mark that ends a line is the one that its word would have with it" {
  for word in ["gone.", "gone,", "gone", "to", "Dr"] {
    for mark in ["–", "--", ".", "...", "?", ",", "♪", "%", "\u{200f}", "? »"] {
      expect breaks_in("{word} {mark}\nand").last()
        == break_in("{word}{mark.replace(" ", "")}\nand")
    }
  }
}

test "an opening quote or bracket belongs with what follows, even at the end of a line" {
  mark = each("«", "‹", "“", "‘", "„", "「", "『", "(", "[", "¿", `"`, "'")
  expect breaks_in("gone. {mark}{each(" ", "\n")}No{mark}") == [:sentence, :awkward]
}

test "a straight quote closes if nothing else could close it, whatever apostrophes there are" {
  expect breaks_in(each(`l'eau. " Puis`, "l'eau. ' L'homme")) == [:last_resort, :sentence]
}

test "a straight quote from an earlier caption closes, though another quotation follows" {
  expect breaks_in(`gone. " She said "No."`)[..2] == [:last_resort, :sentence]
  expect breaks_in(`gone. " She said "Not now."`)[..2] == [:last_resort, :sentence]
}

test "a speaker's dash isn't bound to the line above, though marks are all that follow it" {
  expect breaks_in("Hello?\n- ...\n- Hello!")
    == [:new_speaker, :last_resort, :new_speaker, :awkward]
}

test "marks that open and close by themselves leave a sentence's end where it is" {
  expect break_in("gone. [...] She") == :sentence
  expect breaks_in("gone. [ ... ] She") == [:sentence, :last_resort, :last_resort, :sentence]
}

test "the limits on breaks are as the README gives them" {
  expect break_in("Capt. Aalto") == :sentence and break_in("I. But") == :awkward
  expect breaks_in("gone.\n... and") == [:awkward, :sentence]
  expect breaks_in("gone.\n\u{200f} Then") == [:awkward, :awkward]
  expect not breaks_in("gone\n\u{200f} - No").has(:new_speaker)
  expect breaks_in("boats? ♪\nGone") == [:last_resort, :translators_line]
}

// These are the direction marks, embeddings and isolates, and a zero-width and a no-break space.
const unseen_marks = "\u{200e}\u{200f}\u{61c}\u{202a}\u{202b}\u{202c}\u{2067}\u{2069}\u{200b}\u{a0}"

test "a mark that can't be seen at the edge of a word never changes a break" {
  mark = each(unseen_marks.char_list())
  for text in ["gone.", "gone?”", "gone,", "gone", "the", "Dr.", "J.", "«", "-"] {
    for space in [" ", "\n"] {
      for next in ["and", "-No", "-", "?", "»"] {
        expect break_in("{mark}{text}{mark}{space}{mark}{next}{mark}")
          == break_in(text + space + next)
      }
    }
  }
}

// Returns each character that Unicode puts in one of these categories.
fn all_characters(categories: [unicode.Category]) -> List<Char> {
  List
    .filled_by(0x2_0000, code => u32(code))
    .filter_map(code => Char.of(code))
    .filter(character => categories.has(unicode.category(character)))
}

test "any dash at the start of a line is a new speaker" {
  for dash in all_characters([:dash_punctuation]) {
    expect break_in("here\n{dash}No") == :new_speaker
  }
}

test "a sentence can end inside any language's quotes or brackets" {
  for mark in all_characters([:initial_punctuation, :final_punctuation, :close_punctuation]) {
    expect break_in("gone.{mark} She") == :sentence
  }
}

test "a space before any language's closing quote or bracket doesn't hide a sentence's end" {
  for mark in all_characters([:final_punctuation, :close_punctuation]) {
    expect breaks_in("gone. {mark} She") == [:last_resort, :sentence]
  }
}

fn ends_sentence(mark: Char) -> Bool { break_in("gone{mark} She") == :sentence }

test "a sentence can end in every script that Unicode knows to have a mark for that" {
  ranges = unicode.property_ranges("Sentence_Terminal") else panic("Unicode has this property")
  terminals = all_characters([:other_punctuation]).filter(mark => {
    ranges.chunks(2).any(range => range[0] <= Int(mark) <= range[1])
  })

  scripts = Set.of(terminals.map(mark => unicode.script(mark).label))
  served = Set.of(terminals.filter(ends_sentence).map(mark => unicode.script(mark).label))
  expect scripts.size > 30 and scripts.difference(served).keys() == []
}

// Each is a script's full stop, and the mark that it has for a shorter pause.
const stops_and_pauses: List<(Char, Char)> = [
  ('\u{589}', '\u{2024}'),   // Armenian
  ('\u{6d4}', '\u{60c}'),    // Urdu
  ('\u{f0d}', '\u{f0b}'),    // Tibetan
  ('\u{104b}', '\u{104a}'),  // Burmese
  ('\u{1362}', '\u{1363}'),  // Amharic
  ('\u{17d4}', '\u{17d6}'),  // Khmer
  ('\u{1803}', '\u{1802}'),  // Mongolian
  ('\u{1b5f}', '\u{1b5e}'),  // Balinese
  ('\u{a9c9}', '\u{a9c8}'),  // Javanese
  ('\u{ff0e}', '\u{ff0c}'),  // Japanese, at full width
  ('\u{ff61}', '\u{ff64}'),  // Japanese, at half width
]

test "a script's full stop does all that a Latin one does, and its pause ends no sentence" {
  (stop, pause) = each(stops_and_pauses)
  expect not ends_sentence(pause)
  for text in ["gone. She", "gone.” She", "gone . She", "gone .\nShe", "gone. » She"] {
    expect breaks_in(text.replace(".", "{stop}")) == breaks_in(text)
  }
}

const readme: [u8] = embed "../README.md"

test "the README lists just the marks that end a sentence" {
  (_, from_table) = readme.utf8_lossy().cut_text("| Marks that end a sentence |")
  (rows, _) = (from_table else panic("the README has no such table")).cut_text("\n\n")
  listed = rows.lines().flat_map(row => row.cut('`').1?.char_list() else [])
  expect Set.of(listed).difference(Set.of("`| ".char_list()))
    == Set.of(all_characters([:other_punctuation]).filter(ends_sentence))
}
