// Judges how well a caption reads if it's broken between two words. The translations may be in any
// language, so this goes by punctuation and not by grammar.
import unicode
import ./captions { Word }
import ./marks { is_dash, visible_part }

pub table Break    | cost: Int {
  new_speaker      | 0
  sentence         | 0
  clause           | 60
  translators_line | 80
  plain            | 140
  after_short_word | 180  // It's likely to be an article or a preposition.
  inseparable      | 600  // It would strand a title, an initial or a punctuation mark.
  attached         | 600  // It would part a word from its mark, so it's only made for want of room.
}

// Unicode's list lacks the ellipsis, and the Tibetan and Coptic full stops. It has marks that are
// only a pause in Armenian, Burmese, Balinese and Javanese.
fn find_sentence_marks() -> Set<Char> {
  ranges = unicode.property_ranges("Sentence_Terminal") else panic("Unicode has this property")
  var found = set_of("…།༎⳾")
  for range in ranges.chunks(2) {
    for code in range[0]..=range[1] {
      found.add(Char.of(u32(code)) else panic("a mark is a character"))
    }
  }

  found.difference(set_of("․၊᭞꧈"))
}

fn set_of(characters: Str) -> Set<Char> { Set.of(characters.char_list()) }

const sentence_marks = find_sentence_marks()
const clause_marks = set_of(",;:–—，、；：،")
const trailing_marks = sentence_marks.union(set_of(";:\"')]»”’」"))
const titles: List<Text> = ["Dr.", "Mme.", "Mr.", "Mrs.", "Ms.", "Prof.", "Sr.", "Sra.", "St."]

// A quote that opens in one language closes in another, as “ does in German.
fn can_close(character: Char) -> Bool {
  character is '"' | '\''
    or unicode.category(character) is :initial_punctuation | :final_punctuation | :close_punctuation
}

// Looks past any closing quotes and brackets.
fn ends_with_one_of(text: Str, set: Set<Char>) -> Bool {
  characters = text.chars.filter(character => not can_close(character))
  characters.last() is some(last) and set.has(last)
}

fn is_initial(text: Str) -> Bool {
  text.char_list() is [letter, '.'] and unicode.is_upper(letter)
}

fn belongs_with_next(text: Str) -> Bool {
  titles.has(text)
    or is_initial(text)
    or text.chars.all(character => marks.usually_opens(character) or is_dash(character))
}

// French sets marks such as these apart from their word.
fn belongs_with_previous(text: Str) -> Bool {
  text.chars.all(character => trailing_marks.has(character))
}

// `before` is what can be seen of `word`, and of any words that it's attached to.
fn between(before: Str, word: Word, next: Word) -> Break {
  if next.attachment is :previous { return :attached }
  if marks.is_new_speaker(word, next) { return :new_speaker }
  if word.attachment is :next or belongs_with_next(before) { return :inseparable }
  if next.attachment is :neither and belongs_with_previous(visible_part(next)) {
    return :inseparable
  }

  if ends_with_one_of(before, sentence_marks) { return :sentence }
  if ends_with_one_of(before, clause_marks) { return :clause }
  if word.ends_line { return :translators_line }
  if before.char_count() <= 3 { :after_short_word } else { :plain }
}

// Returns the break after each word but the last.
pub fn among(words: [Word]) -> List<Break> {
  var kinds = List<Break>(), before = ""
  for at in 1..words.size {
    word = words[at - 1]
    if word.attachment is not :previous { before.clear() }
    before.add(visible_part(word))
    kinds.push(between(before, word, words[at]))
  }

  kinds
}
