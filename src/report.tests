import ./captions { Milliseconds }
import ./samples { print_with, reel_json, words_of }

fn lines_for(frames: Int, words: [Word], speed: CharactersPerSecond = 17) -> List<Text> {
  cue = Cue { reel: 1, start: 100, end: 100 + frames, words }
  on_reading([cue], 42, speed).map(finding => finding.line())
}

test "a cue is too brief if it's even one frame short" {
  seventeen_characters = words_of("L'e\u{301}te\u{301} est\nfini !!")
  expect lines_for(24, seventeen_characters).is_empty()
  expect lines_for(23, seventeen_characters).size == 1
  expect lines_for(24, seventeen_characters, speed: 16).size == 1

  expect lines_for(20, words_of("No.")).is_empty()
  expect lines_for(19, words_of("No."))
    == ["too brief: caption 1, reel 2, frame 100, has 19 of the 20 frames it needs: No."]
}

test "a wide character takes two columns, but is read as one character" {
  expect lines_for(24, words_of("港".repeat(17))).is_empty()
  expect lines_for(23, words_of("港".repeat(17))).size == 1

  (character, most): (Str, Int) = each(("x", 42), ("e\u{301}", 42), ("港", 21))
  too_wide = character.repeat(most + 1)
  expect lines_for(200, words_of(character.repeat(most))).is_empty()
  expect lines_for(200, words_of(too_wide))
    == ["too large: caption 1, reel 2, frame 100: {too_wide}"]
}

test "a cue that can't fit the screen is reported, with each of its captions" {
  long = "x".repeat(43)
  expect lines_for(200, words_of(long)) == ["too large: caption 1, reel 2, frame 100: {long}"]

  joined = words_of("- A.\n- B.") + [Word { text: "-C.", caption: 2, ends_line: true }]
  expect lines_for(200, joined) == ["too large: caption 1+2, reel 2, frame 100: - A. - B. -C."]
}

test "a caption is reported if it loses any footage" {
  print = print_with([reel_json(240, [(48, 48)]), reel_json(240)])
  (start, end, expected): (Milliseconds, Milliseconds, Str) = each(
    (1000, 2000, ""),
    (9000, 11_000, ""),
    (2000, 4000, "missing: caption 9: Gone."),
    (1999, 4000, "missing: caption 9: Gone."),
    (1958, 4000, "shortened: caption 9: Gone."),
    (19_000, 20_001, "shortened: caption 9: Gone."),
  )

  findings = on_footage([Caption { number: 9, start, end, words: words_of("Gone.") }], print)
  expect findings.map(finding => finding.line()).join("") == expected
}
