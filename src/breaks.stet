// Judges how well a caption reads if it's broken between two words. The translations may be in any
// language, so this goes by punctuation and not by grammar.
import unicode
import ./captions { Word }
import ./marks

// The last two read equally badly, but an awkward break is made whenever the others cost more. A
// last resort is only made if a word and its marks are too wide for a line, and never at a reel
// change.
pub table Break    | cost: Int {
  new_speaker      | 0
  sentence         | 0
  clause           | 60
  translators_line | 80
  plain            | 140
  after_short_word | 180  // It's likely to be an article or a preposition.
  awkward          | 600  // It strands a title, an initial or a loosely bound mark.
  last_resort      | 600  // It parts a word from a firmly bound mark.
}

const titles: List<Text> = ["Dr.", "Mme.", "Mr.", "Mrs.", "Ms.", "Prof.", "Sr.", "Sra.", "St."]

fn is_initial(text: Str) -> Bool {
  text.char_list() is [letter, '.'] and unicode.is_upper(letter)
}

// `before` is what can be seen of `word`, and of any words that it's firmly bound to.
fn between(before: Str, word: Word, next: Word) -> Break {
  match marks.bond_between(before, word, next) {
    some(:firm) => :last_resort
    some(:loose) => :awkward
    _ if marks.is_new_speaker(word, next) => :new_speaker
    _ if titles.has(before) or is_initial(before) => :awkward
    _ if marks.ends_sentence(before) => :sentence
    _ if marks.ends_clause(before) => :clause
    _ if word.ends_line => :translators_line
    _ if before.char_count() <= 3 => :after_short_word
    else => :plain
  }
}

// Returns the break after each word but the last.
pub fn among(words: [Word]) -> List<Break> {
  var kinds = List<Break>(), before = ""
  for at in 1..words.size {
    before.add(marks.visible_part(words[at - 1]))
    kind = between(before, words[at - 1], words[at])
    if kind is not :last_resort { before.clear() }
    kinds.push(kind)
  }

  kinds
}
