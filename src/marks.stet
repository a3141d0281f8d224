// Finds the word that a mark belongs to, when it stands alone between spaces. That's done for a
// whole caption, since a part of one may not show whether a quote opens or closes.
import unicode
import ./captions { Word }

pub type Attachment = neither | previous | next

// Leaves out direction marks, no-break spaces and the like, which would hide the punctuation.
pub fn visible_part(word: Word) -> Text {
  var visible = ""
  for character in word.text.chars {
    if character.is_space() or unicode.is_default_ignorable(character) { continue }
    visible.push_char(character)
  }

  visible
}

pub fn is_dash(character: Char) -> Bool { unicode.category(character) is :dash_punctuation }

pub fn is_new_speaker(word: Word, next: Word) -> Bool {
  word.ends_line and visible_part(next).chars.first() is some(first) and is_dash(first)
}

pub fn usually_opens(mark: Char) -> Bool {
  mark is '¿' | '¡' or unicode.category(mark) is :initial_punctuation | :open_punctuation
}

fn usually_closes(mark: Char) -> Bool {
  unicode.category(mark) is :final_punctuation | :close_punctuation
}

fn is_straight_quote(mark: Char) -> Bool { mark is '"' | '\'' }

// These quotes are closed by one that would otherwise be taken to open.
table closer_of(quote: Char) -> Char? {
  '"'  => '"'
  '\'' => '\''
  '„'  => '“'
  '‚'  => '‘'
  '»'  => '«'
  '›'  => '‹'
  else => none
}

// These are the marks at each end of a word. If it's all marks, it's both.
data Edges { leading: Text, trailing: Text, stands_alone: Bool }

fn edges_of(word: Word) -> Edges {
  text = visible_part(word)
  (leading, rest) = unicode.split_prefix_where(text, unicode.is_punctuation_or_symbol)
  (_, trailing) = unicode.split_suffix_where(text, unicode.is_punctuation_or_symbol)
  Edges { leading, trailing, stands_alone: rest.is_empty() }
}

// `awaited` has the quotes that would close a quotation that's open.
fn side_of(mark: Char, awaited: Set<Char>, later: [Edges]) -> Attachment {
  if awaited.has(mark) or usually_closes(mark) { return :previous }
  if usually_opens(mark) { return :next }
  if not is_straight_quote(mark) { return :neither }

  // It opens if the next of its kind could close it, which one at the start of a word can't.
  partner =
    later.first_where(edges => edges.leading.chars.has(mark) or edges.trailing.chars.has(mark))
  if partner is some(edges) and (edges.stands_alone or not edges.leading.chars.has(mark)) {
    return :next
  }

  :previous
}

// Returns the way that each word faces, if it stands alone and its quotes and brackets agree.
fn sides_of(words: [Edges]) -> List<Attachment> {
  var awaited = Set<Char>(), sides = List<Attachment>()
  for at, edges in words {
    var side = Attachment.neither
    if edges.stands_alone {
      found = Set.of(edges.leading.char_list()).map(mark => side_of(mark, awaited, words[at + 1..]))
      if found.has(:previous) != found.has(:next) {
        side = if found.has(:next) { :next } else { :previous }
      }
    }

    if side != :previous { awaited.extend(edges.leading.chars.filter_map(closer_of)) }
    if side != :next { awaited.retain(quote => not edges.trailing.chars.has(quote)) }
    sides.push(side)
  }

  sides
}

// Takes all of a caption's words.
pub fn attach(edit words: List<Word>) {
  edges = words.map(edges_of)
  for at, side in reverse sides_of(edges) {
    if not edges[at].stands_alone { continue }

    // A mark is at an end too if the marks after it are, as the dash is in "to – »".
    is_at_end = words[at].ends_line or words.get(at + 1)?.attachment == :previous
    if side == :next {
      words[at].attachment = :next
    } else if (side == :previous or is_at_end)
        and at > 0
        and not is_new_speaker(words[at - 1], words[at]) {
      words[at].attachment = :previous
    }
  }
}
