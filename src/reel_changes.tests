import unicode
import ./samples { words_of }

// `columns` counts a space after every word. A sentence ends after the piece if `is_stop`.
table Piece | text: Str    | columns: Int | is_stop: Bool {
  article   | "a "         | 2            | false
  noun      | "harbour "   | 8            | false
  wide      | "港町 "      | 5            | false
  comma     | "slowly, "   | 8            | false
  line_end  | "tonight\n"  | 8            | false
  title     | "Dr. Aalto " | 10           | false
  cut_off   | "to –\n"     | 5            | false
  full_stop | "gone. "     | 6            | true
  question  | "été? "      | 5            | true
  quotation | "« Non. » "  | 9            | true
  speaker   | "\n- Well "  | 7            | false
}

type Pieces = List<Piece> where 1 <= it.size <= 14

// Returns the columns before each place where a sentence ends or a speaker starts, in order.
fn stops_in(pieces: [Piece]) -> List<Int> {
  var stops: List<Int> = [0], columns = 0
  for piece in pieces {
    if piece == :speaker { stops.push(columns) }
    columns += piece.columns
    if piece.is_stop { stops.push(columns) }
  }

  stops + [columns]
}

fn expect_division(pieces: [Piece], durations: [Int]) {
  words = words_of(pieces.map(piece => piece.text).join("").replace("\n\n", "\n").trim())
  shares = divide(words, durations)
  total = durations.sum()
  var position = 0
  for at in 0..durations.size - 1 {
    // Distances are multiplied by `total`, which keeps them whole.
    exact = pieces.sum(piece => piece.columns) * durations[..at + 1].sum()
    nearest = stops_in(pieces).reversed().min_by(stop => (stop * total - exact).abs()) else 0
    earliest = position
    position += shares[at].size
    if (nearest * total - exact).abs() <= 12 * total {
      expect words[..position].sum(word => unicode.display_width(word.text) + 1) == nearest
    } else {
      expect position == break_near(Measured(words), exact / total, earliest)
    }
  }
}

test "a reel change is at the nearest sentence or speaker within twelve columns, if there's one" (
  pieces: Pieces,
  middle_reel: u8,
) {
  // The exact place moves by a quarter of a column, so it meets every tie and every limit.
  total = 4 * pieces.sum(piece => piece.columns)
  for elapsed in 1..total {
    expect_division(pieces, [elapsed, total - elapsed])
    expect_division(pieces, [elapsed, 1 + Int(middle_reel), total - elapsed])
  }
}
