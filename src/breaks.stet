// Judges how well a caption reads if it's broken between two words. The translations may be in any
// language, so this goes by punctuation and not by grammar.
import unicode
import ./captions { Word }

pub table Break    | cost: Int {
  new_speaker      | 0
  sentence         | 0
  clause           | 60
  translators_line | 80
  plain            | 140
  after_short_word | 180  // It's likely to be an article or a preposition.
  inseparable      | 600  // It would strand a title, an initial or a punctuation mark.
}

const sentence_marks = ".!?…。！？؟।"
const clause_marks = ",;:–—，、；：،"
const trailing_marks = sentence_marks + ";:\"')]»”’」"
const opening_marks = "([«“„¿¡「"
const titles: List<Text> = ["Dr.", "Mme.", "Mr.", "Mrs.", "Ms.", "Prof.", "Sr.", "Sra.", "St."]

fn is_among(character: Char, marks: Str) -> Bool { marks.chars.has(character) }

fn is_dash(character: Char) -> Bool { unicode.category(character) is :dash_punctuation }

// A quote that opens in one language closes in another, as “ does in German.
fn can_close(character: Char) -> Bool {
  character is '"' | '\''
    or unicode.category(character) is :initial_punctuation | :final_punctuation | :close_punctuation
}

// Leaves out direction marks, no-break spaces and the like, which would hide the punctuation.
fn visible_part(word: Word) -> Text {
  var visible = ""
  for character in word.text.chars {
    if character.is_space() or unicode.is_default_ignorable(character) { continue }
    visible.push_char(character)
  }

  visible
}

// Looks past any closing quotes and brackets.
fn ends_with_one_of(text: Str, marks: Str) -> Bool {
  characters = text.chars.filter(character => not can_close(character))
  characters.last() is some(last) and is_among(last, marks)
}

fn is_initial(text: Str) -> Bool {
  text.char_list() is [letter, '.'] and unicode.is_upper(letter)
}

fn belongs_with_next(text: Str) -> Bool {
  titles.has(text)
    or is_initial(text)
    or text.chars.all(character => is_among(character, opening_marks) or is_dash(character))
}

// French sets marks such as these apart from their word.
fn belongs_with_previous(text: Str) -> Bool {
  text.chars.all(character => is_among(character, trailing_marks))
}

pub fn between(word: Word, next: Word) -> Break {
  (before, after) = (visible_part(word), visible_part(next))
  if word.ends_line and after.chars.first() is some(first) and is_dash(first) {
    return :new_speaker
  }

  if belongs_with_next(before) or belongs_with_previous(after) { return :inseparable }
  if ends_with_one_of(before, sentence_marks) { return :sentence }
  if ends_with_one_of(before, clause_marks) { return :clause }
  if word.ends_line { return :translators_line }
  if before.char_count() <= 3 { :after_short_word } else { :plain }
}
