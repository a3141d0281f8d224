// Fits words onto a screen of two lines, and splits those that need more than one screenful.
import ./captions { Word, flattened }
import ./measuring { Measured }
import ./reading { min_frames }

pub const max_lines = 2

pub type Columns = Int where it >= 1

// These are weighed against a Break's cost.
const cost_per_uneven_column = 4
const cost_of_empty_screen = 240

// A word is only parted from its marks if they're too wide for a line together.
fn can_break_at(measured: Measured, position: Int, columns: Columns) -> Bool {
  var start = position, end = position
  while measured.break_at(start) is :last_resort and measured.width(start, end) <= columns {
    start -= 1
  }

  while measured.break_at(end) is :last_resort and measured.width(start, end) <= columns {
    end += 1
  }

  start == end or measured.width(start, end) > columns
}

// A word is never broken, so one alone is a line however wide it is.
fn is_narrow_enough(measured: Measured, start: Int, end: Int, columns: Columns) -> Bool {
  end == start + 1 or measured.width(start, end) <= columns
}

fn fits_line(measured: Measured, start: Int, end: Int, columns: Columns) -> Bool {
  is_narrow_enough(measured, start, end, columns)
    and not measured.breaks[start..end - 1].has(:new_speaker)
}

// If it has only one line, `first_line_end` is `end`.
data Screenful { first_line_end: Int, end: Int, cost: Int }

fn wrap(measured: Measured, start: Int, end: Int, columns: Columns) -> Screenful? {
  if fits_line(measured, start, end, columns) {
    return Screenful { first_line_end: end, end, cost: 0 }
  }

  var best: Screenful? = none
  for middle in start + 1..end {
    // If the first line doesn't fit, no longer one will.
    if not fits_line(measured, start, middle, columns) { break }
    if not fits_line(measured, middle, end, columns) { continue }
    if not can_break_at(measured, middle, columns) { continue }
    unevenness = (measured.width(start, middle) - measured.width(middle, end)).abs()
    cost = measured.break_cost(middle) + unevenness * cost_per_uneven_column
    keep_cheaper(edit best, Screenful { first_line_end: middle, end, cost })
  }

  best
}

fn keep_cheaper(edit best: Screenful?, other: Screenful) {
  if best is some(current) and current.cost <= other.cost { return }
  best = other
}

// It's squared so that two half-full screens are better than a full one and a stray word.
fn emptiness_cost(width: Int, columns: Columns) -> Int {
  percent_empty = max(100 - 100 * width / max_lines / columns, 0)
  cost_of_empty_screen * percent_empty * percent_empty / 10_000
}

// A poor break matters less between lines, which are seen together, than between cues.
fn cost_as_part(measured: Measured, start: Int, wrapped: Screenful, columns: Columns) -> Int {
  wrapped.cost / 4
    + measured.break_cost(wrapped.end)
    + emptiness_cost(measured.width(start, wrapped.end), columns)
}

// Returns one screenful if that's enough, and otherwise the series that costs least, among those
// whose parts are all allowed. `is_allowed` takes the positions where a part starts and ends.
fn screenfuls_where(
  measured: Measured,
  columns: Columns,
  is_allowed: fn(Int, Int) -> Bool,
) -> List<Screenful>? {
  count = measured.word_count()
  if wrap(measured, 0, count, columns) is some(only) { return [only] }

  // This has the best screenful to start at each position. Its cost includes those that follow it.
  var best_from = List<Screenful?>.filled(count + 1, none)
  best_from[count] = Screenful { first_line_end: count, end: count, cost: 0 }
  for start in reverse 0..count {
    for end in start + 1..=count {
      if not can_break_at(measured, end, columns) { continue }
      wrapped = wrap(measured, start, end, columns) else break
      if best_from[end] is some(rest) and is_allowed(start, end) {
        cost = cost_as_part(measured, start, wrapped, columns) + rest.cost
        keep_cheaper(edit best_from[start], Screenful { ..wrapped, cost })
      }
    }
  }

  var series = List<Screenful>(), position = 0
  while position < count {
    screenful = try best_from[position]
    series.push(screenful)
    position = screenful.end
  }

  series
}

fn cheapest_screenfuls(measured: Measured, columns: Columns) -> List<Screenful> {
  screenfuls_where(measured, columns, (_, _) => true) else panic("a single word always fits")
}

fn cut_at(words: [Word], ends: [Int]) -> List<List<Word>> {
  claim flattened(result) == words

  var pieces = List<List<Word>>(), start = 0
  for end in ends {
    if start < end < words.size {
      pieces.push(words[start..end])
      start = end
    }
  }

  pieces.push(words[start..])
  pieces
}

// Returns the ends of the translator's own lines, if those fit on the screen.
fn translators_line_ends(measured: Measured, words: [Word], columns: Columns) -> List<Int>? {
  var ends = List<Int>(), start = 0
  for end in 1..=words.size {
    if end < words.size and not words[end - 1].ends_line { continue }
    if ends.size == max_lines or not is_narrow_enough(measured, start, end, columns) { return none }
    ends.push(end)
    start = end
  }

  ends
}

// Returns the words for each cue that they need. `frames` has the frame at each position, and each
// cue gets `min_frames` if any split allows it.
pub fn split(words: [Word], frames: [Int], columns: Columns) -> List<List<Word>> {
  require words.size > 0, frames.size == words.size + 1
  claim flattened(result) == words

  measured = Measured(words)
  if translators_line_ends(measured, words, columns) is not none { return [words] }

  readable =
    screenfuls_where(measured, columns, (start, end) => frames[end] - frames[start] >= min_frames)
  screenfuls = readable else cheapest_screenfuls(measured, columns)
  cut_at(words, screenfuls.map(screenful => screenful.end))
}

// Returns a cue's lines. There are more than two only if its words were too many for one cue.
pub fn lines(words: [Word], columns: Columns) -> List<List<Word>> {
  require words.size > 0
  claim flattened(result) == words

  measured = Measured(words)
  if translators_line_ends(measured, words, columns) is some(ends) { return cut_at(words, ends) }
  screenfuls = cheapest_screenfuls(measured, columns)
  cut_at(words, screenfuls.flat_map(screenful => [screenful.first_line_end, screenful.end]))
}
