// Fits words onto a screen of two lines, and splits those that need more than one screenful.
// A position is a place between words, so position 2 is after the second word.
import unicode
import ./breaks { Break }
import ./captions { Word }
import ./reading { min_frames }

pub const max_lines = 2

pub type Columns = Int where it >= 1

// A reel change moves up to this far from its exact place, to leave a sentence whole.
const max_columns_to_sentence = 12

// These are weighed against a Break's cost.
const cost_per_uneven_column = 4
const cost_per_mistimed_column = 20
const cost_of_empty_screen = 240

// `offsets` has the columns before each position, with a space after every word. `breaks` has the
// break after each word but the last.
type Measured { offsets: List<Int>, breaks: List<Break> }

fn Measured.new(words: [Word]) -> Measured {
  var offsets: List<Int> = [0]
  for at, word in words {
    offsets.push(offsets[at] + unicode.display_width(word.text) + 1)
  }

  Measured { offsets, breaks: breaks.among(words) }
}

fn Measured.word_count(self) -> Int { @offsets.size - 1 }

fn Measured.width(self, start: Int, end: Int) -> Int { @offsets[end] - @offsets[start] - 1 }

// The words' own start and end are as good as a sentence's.
fn Measured.break_at(self, position: Int) -> Break {
  if 0 < position < @word_count() { @breaks[position - 1] } else { :sentence }
}

fn Measured.break_cost(self, position: Int) -> Int { @break_at(position).cost }

// A word is only parted from its marks if they're too wide for a line together.
fn Measured.can_break_at(self, position: Int, columns: Columns) -> Bool {
  var start = position, end = position
  while @break_at(start) is :last_resort and @width(start, end) <= columns { start -= 1 }
  while @break_at(end) is :last_resort and @width(start, end) <= columns { end += 1 }
  start == end or @width(start, end) > columns
}

// A word is never broken, so one alone is a line however wide it is.
fn Measured.is_narrow_enough(self, start: Int, end: Int, columns: Columns) -> Bool {
  end == start + 1 or @width(start, end) <= columns
}

fn Measured.fits_line(self, start: Int, end: Int, columns: Columns) -> Bool {
  @is_narrow_enough(start, end, columns) and not @breaks[start..end - 1].has(:new_speaker)
}

// If it has only one line, `first_line_end` is `end`.
data Screenful { first_line_end: Int, end: Int, cost: Int }

fn Measured.wrap(self, start: Int, end: Int, columns: Columns) -> Screenful? {
  if @fits_line(start, end, columns) { return Screenful { first_line_end: end, end, cost: 0 } }

  var best: Screenful? = none
  for middle in start + 1..end {
    if not (@fits_line(start, middle, columns) and @fits_line(middle, end, columns)) { continue }
    if not @can_break_at(middle, columns) { continue }
    unevenness = (@width(start, middle) - @width(middle, end)).abs()
    cost = @break_cost(middle) + unevenness * cost_per_uneven_column
    keep_cheaper(edit best, Screenful { first_line_end: middle, end, cost })
  }

  best
}

fn keep_cheaper(edit best: Screenful?, other: Screenful) {
  if best is some(current) and current.cost <= other.cost { return }
  best = other
}

// It's squared so that two half-full screens are better than a full one and a stray word.
fn emptiness_cost(width: Int, columns: Columns) -> Int {
  percent_empty = max(100 - 100 * width / max_lines / columns, 0)
  cost_of_empty_screen * percent_empty * percent_empty / 10_000
}

// A poor break matters less between lines, which are seen together, than between cues.
fn Measured.cost_as_part(self, start: Int, wrapped: Screenful, columns: Columns) -> Int {
  wrapped.cost / 4 + @break_cost(wrapped.end) + emptiness_cost(@width(start, wrapped.end), columns)
}

// Returns one screenful if that's enough, and otherwise the series that costs least, among those
// whose parts are all allowed. `is_allowed` takes the positions where a part starts and ends.
fn Measured.screenfuls_where(
  self,
  columns: Columns,
  is_allowed: fn(Int, Int) -> Bool,
) -> List<Screenful>? {
  count = @word_count()
  if @wrap(0, count, columns) is some(only) { return [only] }

  // This has the best screenful to start at each position. Its cost includes those that follow it.
  var best_from = List<Screenful?>.filled(count + 1, none)
  best_from[count] = Screenful { first_line_end: count, end: count, cost: 0 }
  for start in reverse 0..count {
    for end in start + 1..=count {
      if not @can_break_at(end, columns) { continue }
      wrapped = @wrap(start, end, columns) else break
      if best_from[end] is some(rest) and is_allowed(start, end) {
        cost = @cost_as_part(start, wrapped, columns) + rest.cost
        keep_cheaper(edit best_from[start], Screenful { ..wrapped, cost })
      }
    }
  }

  var series = List<Screenful>(), position = 0
  while position < count {
    screenful = try best_from[position]
    series.push(screenful)
    position = screenful.end
  }

  series
}

fn Measured.screenfuls(self, columns: Columns) -> List<Screenful> {
  @screenfuls_where(columns, (_, _) => true) else panic("a single word always fits")
}

pub spec fn joined(pieces: [List<Word>]) -> List<Word> { pieces.flat_map(piece => piece) }

fn cut_at(words: [Word], ends: [Int]) -> List<List<Word>> {
  claim joined(result) == words

  var pieces = List<List<Word>>(), start = 0
  for end in ends {
    if start < end < words.size {
      pieces.push(words[start..end])
      start = end
    }
  }

  pieces.push(words[start..])
  pieces
}

// Returns the ends of the translator's own lines, if those fit on the screen.
fn Measured.translators_line_ends(self, words: [Word], columns: Columns) -> List<Int>? {
  var ends = List<Int>(), start = 0
  for end in 1..=words.size {
    if end < words.size and not words[end - 1].ends_line { continue }
    if ends.size == max_lines or not @is_narrow_enough(start, end, columns) { return none }
    ends.push(end)
    start = end
  }

  ends
}

// Returns the words for each cue that they need. `frames` has the frame at each position, and each
// cue gets `min_frames` if any split allows it.
pub fn split(words: [Word], frames: [Int], columns: Columns) -> List<List<Word>> {
  require words.size > 0, frames.size == words.size + 1
  claim joined(result) == words

  measured = Measured(words)
  if measured.translators_line_ends(words, columns) is not none { return [words] }

  readable =
    measured.screenfuls_where(columns, (start, end) => frames[end] - frames[start] >= min_frames)
  screenfuls = readable else measured.screenfuls(columns)
  cut_at(words, screenfuls.map(screenful => screenful.end))
}

// Returns a cue's lines. There are more than two only if its words were too many for one cue.
pub fn lines(words: [Word], columns: Columns) -> List<List<Word>> {
  require words.size > 0
  claim joined(result) == words

  measured = Measured(words)
  if measured.translators_line_ends(words, columns) is some(ends) { return cut_at(words, ends) }
  screenfuls = measured.screenfuls(columns)
  cut_at(words, screenfuls.flat_map(screenful => [screenful.first_line_end, screenful.end]))
}

// Returns the best position from `earliest` on, for a break that should come after `ideal` columns.
fn Measured.break_near(self, ideal: Int, earliest: Int) -> Int {
  positions = List.filled_by(@offsets.size - earliest, index => earliest + index)
  best = positions.filter(position => @break_at(position) != :last_resort).min_by(position => {
    @break_cost(position) + (@offsets[position] - ideal).abs() * cost_per_mistimed_column
  })

  best else panic("there's always a position after the last word")
}

fn Measured.is_between_sentences(self, position: Int) -> Bool {
  @break_at(position) is :sentence | :new_speaker
}

// Returns the columns from the position to the exact place where `elapsed / total` of the words
// have passed. It's multiplied by `total`, which keeps it whole.
fn Measured.distance(self, position: Int, elapsed: Int, total: Int) -> i128 {
  (i128(@offsets[position]) * total - i128(@offsets[@word_count()]) * elapsed).abs()
}

// Returns the position from `earliest` on for a reel change, which comes after `elapsed / total` of
// the words' time.
fn Measured.reel_change(self, elapsed: Int, total: Int, earliest: Int) -> Int {
  // It never divides a sentence when one ends within twelve columns, nor passes a nearer end.
  claim every position in earliest..@offsets.size {
    if @is_between_sentences(position) and @distance(position, elapsed, total) <= 12 * total {
      @is_between_sentences(result)
        and @distance(result, elapsed, total) <= @distance(position, elapsed, total)
    }
  }

  var nearest: Int? = none, least = i128(total) * max_columns_to_sentence
  for position in earliest..@offsets.size {
    invariant match nearest {
      some(found) => @is_between_sentences(found) and least == @distance(found, elapsed, total)
      none => least == 12 * total
    }

    invariant every earlier in earliest..position {
      if @is_between_sentences(earlier) {
        least <= @distance(earlier, elapsed, total)
          and (nearest is not none or least < @distance(earlier, elapsed, total))
      }
    }

    distance = @distance(position, elapsed, total)
    if @is_between_sentences(position) and distance <= least {
      nearest = position
      least = distance
    }
  }

  nearest else @break_near(Int(i128(@offsets[@word_count()]) * elapsed / total), earliest)
}

// Shares the words out in proportion to the durations. A short duration may get none.
pub fn divide(words: [Word], durations: [Int]) -> List<List<Word>> {
  require durations.size > 0
  claim result.size == durations.size and joined(result) == words

  measured = Measured(words)
  total = durations.sum()
  var shares = List<List<Word>>(), start = 0, elapsed = 0
  for duration in durations[..durations.size - 1] {
    elapsed += duration
    end = measured.reel_change(elapsed, total, start)
    shares.push(words[start..end])
    start = end
  }

  shares.push(words[start..])
  shares
}
