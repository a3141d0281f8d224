// Knows the punctuation, and decides which word a mark belongs to when it stands alone between
// spaces.
//
// `bond_between` decides that, from the way that the mark faces. `orient` finds the way beforehand,
// for a whole caption, since a part of one may not show whether a quote opens or closes.
import unicode
import ./captions { Word }

// A mark faces back if it ends something, and forward if it opens something.
pub type Facing = back | forward | unclear

// `usual_facing` is for a mark that stands alone, which could be on either side of a break. One on
// the end of a word has nothing to open, so there it's enough that it `can_close` in some language.
table Shape      | usual_facing: Facing | can_close: Bool {
  opener         | :forward             | false  // ( „ ¿
  opening_quote  | :forward             | true   // “ opens in English, and closes in German.
  straight_quote | :unclear             | true   // " '
  closer         | :back                | true   // ) ” »
  other          | :unclear             | false
}

fn shape_of(character: Char) -> Shape {
  match unicode.category(character) {
    :open_punctuation => :opener
    :initial_punctuation => :opening_quote
    :final_punctuation | :close_punctuation => :closer
    _ if character is '¿' | '¡' => :opener
    _ if character is '"' | '\'' => :straight_quote
    else => :other
  }
}

fn is_dash(character: Char) -> Bool { unicode.category(character) is :dash_punctuation }

fn set_of(characters: Str) -> Set<Char> { Set.of(characters.char_list()) }

// Direction marks, no-break spaces and the like would hide the punctuation.
fn is_visible(character: Char) -> Bool {
  not (character.is_space() or unicode.is_default_ignorable(character))
}

pub fn visible_part(word: Word) -> Text {
  var visible = ""
  for character in word.text.chars {
    if is_visible(character) { visible.push_char(character) }
  }

  visible
}

// ## Sentences, clauses and speakers

// Unicode's list lacks the ellipsis, and the Tibetan and Coptic full stops. It has marks that are
// only a pause in Armenian, Burmese, Balinese and Javanese.
fn find_sentence_marks() -> Set<Char> {
  ranges = unicode.property_ranges("Sentence_Terminal") else panic("Unicode has this property")
  var found = set_of("…།༎⳾")
  for range in ranges.chunks(2) {
    for code in range[0]..=range[1] {
      found.add(Char.of(u32(code)) else panic("a mark is a character"))
    }
  }

  found.difference(set_of("․၊᭞꧈"))
}

const sentence_marks = find_sentence_marks()
const clause_marks = set_of(",;:–—，、；：،")

// Looks past any closing quotes and brackets.
fn ends_with_one_of(text: Str, set: Set<Char>) -> Bool {
  characters = text.chars.filter(character => not shape_of(character).can_close)
  characters.last() is some(last) and set.has(last)
}

pub fn ends_sentence(text: Str) -> Bool { ends_with_one_of(text, sentence_marks) }

pub fn ends_clause(text: Str) -> Bool { ends_with_one_of(text, clause_marks) }

pub fn is_new_speaker(word: Word, next: Word) -> Bool {
  word.ends_line and next.text.chars.first_where(is_visible) is some(first) and is_dash(first)
}

// ## The way that a mark faces

// These quotes are closed by one that would otherwise be taken to open.
table closer_of(quote: Char) -> Char? {
  '"'  => '"'
  '\'' => '\''
  '„'  => '“'
  '‚'  => '‘'
  '»'  => '«'
  '›'  => '‹'
  else => none
}

// These are the marks at each end of a word. If it's all marks, it's both.
data Edges { leading: Text, trailing: Text, stands_alone: Bool }

fn edges_of(word: Word) -> Edges {
  text = visible_part(word)
  (leading, rest) = unicode.split_prefix_where(text, unicode.is_punctuation_or_symbol)
  (_, trailing) = unicode.split_suffix_where(text, unicode.is_punctuation_or_symbol)
  Edges { leading, trailing, stands_alone: rest.is_empty() }
}

// `awaited` has the quotes that would close a quotation that's open.
fn facing_of(mark: Char, awaited: Set<Char>, later: [Edges]) -> Facing {
  if awaited.has(mark) { return :back }
  shape = shape_of(mark)
  if shape is not :straight_quote { return shape.usual_facing }

  // It opens if the next of its kind could close it, which one at the start of a word can't.
  partner =
    later.first_where(edges => edges.leading.chars.has(mark) or edges.trailing.chars.has(mark))
  if partner is some(edges) and (edges.stands_alone or not edges.leading.chars.has(mark)) {
    return :forward
  }

  :back
}

// Returns the way that each word faces, if it stands alone and its quotes and brackets agree.
fn facings_by_quotes(words: [Edges]) -> List<Facing> {
  var awaited = Set<Char>(), facings = List<Facing>()
  for at, edges in words {
    var facing = Facing.unclear
    if edges.stands_alone {
      later = words[at + 1..]
      found = Set.of(edges.leading.char_list()).map(mark => facing_of(mark, awaited, later))
      if found.has(:back) != found.has(:forward) {
        facing = if found.has(:forward) { :forward } else { :back }
      }
    }

    if facing != :back { awaited.extend(edges.leading.chars.filter_map(closer_of)) }
    if facing != :forward { awaited.retain(quote => not edges.trailing.chars.has(quote)) }
    facings.push(facing)
  }

  facings
}

// Takes all of a caption's words. A mark that ends a line faces back too, unless it opens
// something. The first word never does, since all that's behind it is another caption.
pub fn orient(edit words: List<Word>) {
  edges = words.map(edges_of)
  for at, facing in reverse facings_by_quotes(edges) {
    if not edges[at].stands_alone { continue }

    // A mark is at an end too if the marks after it are, as the dash is in "to – »".
    is_at_end = words[at].ends_line or words.get(at + 1)?.facing == :back
    if facing == :forward {
      words[at].facing = :forward
    } else if at > 0 and (facing == :back or is_at_end) {
      words[at].facing = :back
    }
  }
}

// ## The word that a mark belongs to

// A firm bond makes a mark part of the word before it, as if there were no space. A loose one only
// makes that space a poor place for a break.
pub type Bond = firm | loose

// A mark that faces neither way is still likely to end something if it's one of these, which French
// sets apart from their word. That's only a guess, so it lists just the commonest closers, and not
// all that `can_close`. They only matter among marks that disagree, or at the start of a caption
// that's joined to another.
const spaced_endings = sentence_marks.union(set_of(";:\"')]»”’」"))

fn is_likely_ending(text: Str) -> Bool { text.chars.all(mark => spaced_endings.has(mark)) }

fn is_likely_opening(text: Str) -> Bool {
  text.chars.all(mark => shape_of(mark).usual_facing is :forward or is_dash(mark))
}

// Returns the bond across the space after `word`, if one side is a mark that belongs to the other.
// `before` is what can be seen of `word`, and of any words that it's firmly bound to. A word with
// nothing to be seen is likely both to open and to end, so it can be bound on both sides.
pub fn bond_between(before: Str, word: Word, next: Word) -> Bond? {
  // A speaker's dash never belongs to the line above.
  if is_new_speaker(word, next) { return none }

  // "Non. »" anywhere, and "quoi ?" or "to –" at the end of a line.
  if next.facing is :back { return :firm }

  // "« Non" and "- No".
  if word.facing is :forward or is_likely_opening(before) { return :loose }

  // "quoi ?" in the middle of a line.
  if next.facing is :unclear and is_likely_ending(visible_part(next)) { return :loose }
  none
}
