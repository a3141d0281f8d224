import ./samples { print_with, reel_json }

const subrip = "1\n00:00:01,000 --> 00:00:03,000\nThe boats\nare late.\n"

// Schedules `subrip`, and checks the files against these captions.
fn check_against(expected: Str) -> List<File> {
  print = print_with([reel_json(99)])
  schedule = retiming.retime(captions.parse(subrip), print, 42)
  checked_files(schedule, captions.parse(expected), print, 42)
}

test "a file that reads back is accepted" {
  files = check_against(subrip)
  expect files.map(file => file.name) == ["reel-01.cue"]
  expect files[0].contents.contains("CUE 000024 000071 The boats|are late.*")
}

test "a word that's lost, added or moved is noticed" {
  other = subrip.replace("are late.", each("are very late.", "late.", "late. are"))
  expect check_against(other) fails Mismatch.wrong_words
}

test "a time that's read one frame off is noticed" {
  record = Record { first: 24, last: 72, lines: ["The boats", "are late."] }
  OldReader.read_reel.answer_next(CueFile {
    title: "T",
    reel: 1,
    reel_count: 1,
    frames: 99,
    records: [record],
  })

  expect check_against(subrip) fails Mismatch.misread("reel-01.cue")
}
