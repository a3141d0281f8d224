// Divides a caption's words among the reels that it's shown on.
import ./captions { Word, flattened }
import ./measuring { Measured }

// A reel change moves up to this far from its exact place, to leave a sentence whole.
const max_columns_to_sentence = 12

// This is weighed against a Break's cost.
const cost_per_mistimed_column = 20

// Returns the best position from `earliest` on, for a break that should come after `ideal` columns.
fn break_near(measured: Measured, ideal: Int, earliest: Int) -> Int {
  positions = List.filled_by(measured.offsets.size - earliest, index => earliest + index)
  allowed = positions.filter(position => measured.break_at(position) != :last_resort)
  best = allowed.min_by(position => {
    mistimed_columns = (measured.offsets[position] - ideal).abs()
    measured.break_cost(position) + mistimed_columns * cost_per_mistimed_column
  })

  best else panic("there's always a position after the last word")
}

fn is_between_sentences(measured: Measured, position: Int) -> Bool {
  measured.break_at(position) is :sentence | :new_speaker
}

// Returns the columns from the position to the exact place where `elapsed / total` of the words
// have passed. It's multiplied by `total`, which keeps it whole.
fn distance(measured: Measured, position: Int, elapsed: Int, total: Int) -> i128 {
  (i128(measured.offsets[position]) * total - i128(measured.total_columns()) * elapsed).abs()
}

// Returns the position from `earliest` on for a reel change, which comes after `elapsed / total` of
// the words' time.
fn reel_change(measured: Measured, elapsed: Int, total: Int, earliest: Int) -> Int {
  // It never divides a sentence when one ends within twelve columns, nor passes a nearer end.
  claim every position in earliest..measured.offsets.size {
    if is_between_sentences(measured, position)
        and distance(measured, position, elapsed, total) <= 12 * total {
      is_between_sentences(measured, result)
        and distance(measured, result, elapsed, total)
          <= distance(measured, position, elapsed, total)
    }
  }

  var nearest: Int? = none, least = i128(total) * max_columns_to_sentence
  for position in earliest..measured.offsets.size {
    invariant match nearest {
      some(found) =>
        is_between_sentences(measured, found) and least == distance(measured, found, elapsed, total)
      none => least == 12 * total
    }

    invariant every earlier in earliest..position {
      if is_between_sentences(measured, earlier) {
        least <= distance(measured, earlier, elapsed, total)
          and (nearest is not none or least < distance(measured, earlier, elapsed, total))
      }
    }

    away = distance(measured, position, elapsed, total)
    if is_between_sentences(measured, position) and away <= least {
      nearest = position
      least = away
    }
  }

  nearest else break_near(measured, Int(i128(measured.total_columns()) * elapsed / total), earliest)
}

// Shares the words out in proportion to the durations. A short duration may get none.
pub fn divide(words: [Word], durations: [Int]) -> List<List<Word>> {
  require durations.size > 0
  claim result.size == durations.size and flattened(result) == words

  measured = Measured(words)
  total = durations.sum()
  var shares = List<List<Word>>(), start = 0, elapsed = 0
  for duration in durations[..durations.size - 1] {
    elapsed += duration
    end = reel_change(measured, elapsed, total, start)
    shares.push(words[start..end])
    start = end
  }

  shares.push(words[start..])
  shares
}
