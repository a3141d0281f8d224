// Judges how well a caption reads if it's broken between two words. The translations may be in any
// language, so this goes by punctuation and not by grammar.
import unicode
import ./captions { Word }

pub table Break    | cost: Int {
  new_speaker      | 0
  sentence         | 0
  clause           | 60
  translators_line | 80
  plain            | 140
  after_short_word | 180  // It's likely to be an article or a preposition.
  inseparable      | 600  // It would strand a title, an initial or a punctuation mark.
}

const sentence_marks = ".!?…。！？؟।"
const clause_marks = ",;:–—，、；：،"
const closing_marks = "\"')]»”’」"
const opening_marks = "([«“„¿¡「"
const dashes = "-–—"
const titles: List<Text> = ["Dr.", "Mme.", "Mr.", "Mrs.", "Ms.", "Prof.", "Sr.", "Sra.", "St."]

fn is_among(character: Char, marks: Str) -> Bool { marks.chars.has(character) }

fn is_only(text: Str, marks: Str) -> Bool {
  text.chars.all(character => is_among(character, marks))
}

// Looks past any closing quotes and brackets.
fn ends_with_one_of(text: Str, marks: Str) -> Bool {
  characters = text.chars.filter(character => not is_among(character, closing_marks))
  characters.last() is some(last) and is_among(last, marks)
}

fn is_initial(text: Str) -> Bool {
  text.char_list() is [letter, '.'] and unicode.is_upper(letter)
}

fn belongs_with_next(text: Str) -> Bool {
  titles.has(text) or is_initial(text) or is_only(text, opening_marks + dashes)
}

// French sets marks such as these apart from their word.
fn belongs_with_previous(text: Str) -> Bool { is_only(text, sentence_marks + closing_marks + ";:") }

pub fn between(word: Word, next: Word) -> Break {
  starts_with_dash = next.text.chars.first() is some(first) and is_among(first, dashes)
  if word.ends_line and starts_with_dash { return :new_speaker }
  if belongs_with_next(word.text) or belongs_with_previous(next.text) { return :inseparable }
  if ends_with_one_of(word.text, sentence_marks) { return :sentence }
  if ends_with_one_of(word.text, clause_marks) { return :clause }
  if word.ends_line { return :translators_line }
  if word.text.char_count() <= 3 { :after_short_word } else { :plain }
}
