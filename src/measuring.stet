// Measures a run of words, for the two jobs that choose where to break it: layout.stet and
// reel_changes.stet. A position is a place between words, so position 2 is after the second word.
import unicode
import ./breaks { Break }
import ./captions { Word }

// `offsets` has the columns before each position, with a space after every word. `breaks` has the
// break after each word but the last.
pub type Measured { pub readonly offsets: List<Int>, pub readonly breaks: List<Break> }

pub fn Measured.new(words: [Word]) -> Measured {
  var offsets: List<Int> = [0]
  for at, word in words {
    offsets.push(offsets[at] + unicode.display_width(word.text) + 1)
  }

  Measured { offsets, breaks: breaks.among(words) }
}

pub fn Measured.word_count(self) -> Int { @offsets.size - 1 }

pub fn Measured.total_columns(self) -> Int { @offsets[@word_count()] }

pub fn Measured.width(self, start: Int, end: Int) -> Int { @offsets[end] - @offsets[start] - 1 }

// The words' own start and end are as good as a sentence's.
pub fn Measured.break_at(self, position: Int) -> Break {
  if 0 < position < @word_count() { @breaks[position - 1] } else { :sentence }
}

pub fn Measured.break_cost(self, position: Int) -> Int { @break_at(position).cost }
