import ./captions { Milliseconds }
import ./samples { words_of }

// There are three reels of ten seconds, and the second of them has lost this footage.
fn print_of(missing: Str = "", projection_fps: Int = 24) -> Print {
  prints.parse("""
    \{"title": "T", "caption_fps": 24, "projection_fps": {projection_fps},
     "reels": [\{"frames": 240}, \{"frames": 240, "missing": [{missing}]}, \{"frames": 240}]}
    """)
}

fn cues_of(print: Print, start: Milliseconds, end: Milliseconds, text: Str) -> List<Text> {
  schedule = retime([Caption { number: 1, start, end, words: words_of(text) }], print, 42)
  schedule.cues.map(cue => "{cue.reel + 1} {cue.start}..{cue.end} {layout.line_text(cue.words)}")
}

test "frames count from the start of the reel, at the projector's speed" {
  expect cues_of(print_of(), 11_000, 13_000, "Hello") == ["2 24..72 Hello"]
  expect cues_of(print_of(projection_fps: 18), 11_000, 13_000, "Hello") == ["2 32..96 Hello"]
}

// This is from 12 to 15 seconds into the film.
const gap = `{"from": 48, "frames": 72}`

test "missing footage moves the later cues of its own reel, and no others" {
  expect cues_of(print_of(gap), 11_000, 12_000, "Before") == ["2 24..48 Before"]
  expect cues_of(print_of(gap), 15_000, 16_000, "After") == ["2 48..72 After"]
  expect cues_of(print_of(gap), 21_000, 22_000, "Next") == ["3 24..48 Next"]
}

test "a caption is left out only if missing footage leaves it less than a frame" {
  expect cues_of(print_of(gap), 12_000, 15_000, "All gone").is_empty()
  expect cues_of(print_of(gap), 11_000, 16_000, "Both ends") == ["2 24..72 Both ends"]
  expect cues_of(print_of(gap), 12_000, each(15_001, 15_041), "A sliver").is_empty()
  expect cues_of(print_of(gap), 12_000, 15_042, "A frame") == ["2 48..49 A frame"]
  expect cues_of(print_of(gap), 11_979, 15_021, "Two halves") == ["2 47..49 Two halves"]
  expect cues_of(print_of(gap), 15_000, 15_001, "Just brief") == ["2 48..49 Just brief"]
}

test "a caption is divided at a reel change, at a nearby break" {
  expect cues_of(print_of(), 8000, 12_000, "Come inside now, the rain is getting worse.")
    == ["1 192..240 Come inside now,", "2 0..48 the rain is getting worse."]
}

test "a good break that's far from the reel change doesn't move words to the wrong reel" {
  expect cues_of(print_of(), 8000, 12_000, "Look out. Those heavy boats never turn back")
    == ["1 192..240 Look out. Those heavy", "2 0..48 boats never turn back"]
}

test "a caption stays whole if it has one word, or little time on one side" {
  expect cues_of(print_of(), 9000, 12_000, "Goodbye!") == ["2 0..48 Goodbye!"]
  expect cues_of(print_of(), 7000, 10_200, "Come inside, now.") == ["1 168..240 Come inside, now."]
  expect cues_of(print_of(), 9980, 10_022, "Yes. No.") == ["2 0..1 Yes. No."]
}

test "a caption can cross two reel changes, or a lost reel" {
  text = "Night falls. The boats stay out at sea. Dawn comes."
  expect cues_of(print_of(), 5000, 25_000, text)
    == ["1 120..240 Night falls.", "2 0..240 The boats stay out at sea.", "3 0..120 Dawn comes."]
  expect cues_of(print_of(`{"from": 0, "frames": 240}`), 9000, 21_000, "Night falls. Dawn comes.")
    == ["1 216..240 Night falls.", "3 0..24 Dawn comes."]
}

test "the parts of a long caption share its time, and each time is rounded once" {
  // The middle is at frame 60.12. It would be 60.5 if the ends, at 0.6 and 119.64, were rounded
  // first.
  sentence = "Nobody has seen the boats since the storm began."
  expect cues_of(print_of(), 25, 4985, "{sentence} {sentence}")
    == ["1 1..60 {sentence}", "1 60..120 {sentence}"]
}

test "a caption may run past the last reel, but not start after it" {
  expect cues_of(print_of(), 29_000, 31_000, "The end") == ["3 216..240 The end"]
  expect cues_of(print_of(), 29_999, 31_000, "A sliver").is_empty()
  expect cues_of(print_of(), 30_000, 31_000, "Too late") fails AfterLastReel { caption: 1 }
}
