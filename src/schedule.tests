import ./captions { line_text }
import ./samples { words_of }

// Takes and returns (reel, start, end, text) for each cue, on two reels of 100 frames.
fn scheduled(cues: [(Size, Int, Int, Text)]) -> List<(Size, Int, Int, Text)> {
  var schedule = Schedule([100, 100])
  for (reel, start, end, text) in cues {
    schedule.add(Cue { reel, start, end, words: words_of(text) })
  }

  schedule.cues.map(cue => (cue.reel, cue.start, cue.end, line_text(cue.words)))
}

test "cues that touch are left alone" {
  cues: List<(Size, Int, Int, Text)> = [(0, 0, 50, "a"), (0, 50, 100, "b"), (1, 0, 1, "c")]
  expect scheduled(cues) == cues
}

test "a cue with no frames is given one, inside its reel" {
  expect scheduled([(0, 7, 7, "a"), (0, 100, 100, "b")]) == [(0, 7, 8, "a"), (0, 99, 100, "b")]
}

test "a cue with no frame of its own joins its neighbor" {
  expect scheduled([(0, 7, 7, "a"), (0, 7, 30, "b")]) == [(0, 7, 30, "a b")]
  expect scheduled([(0, 70, 100, "a"), (0, 100, 100, "b")]) == [(0, 70, 100, "a b")]
}
