import glue
import ./old_reader { OldReader }
import ./old_writer { OldWriter }

// Generated text rarely has the characters that the file treats specially, so it's built from
// these.
table Fragment   | text: Str {
  letter         | "a"
  accent         | "é"
  ideograph      | "港"
  space          | " "
  bar            | "|"
  backslash      | `\`
  star           | "*"
  line_separator | "\u{2028}"
}

type Line = List<Fragment> where it.size > 0
data Draft { pause: u32, extra_frames: u8, lines: List<Line> } where lines.size > 0

fn file_of(drafts: [Draft]) -> CueFile {
  var records = List<Record>(), frames = 0
  for draft in drafts {
    first = frames + draft.pause
    last = first + draft.extra_frames
    lines = draft.lines.map(line => line.map(fragment => fragment.text).join(""))
    records.push(Record { first, last, lines })
    frames = last + 1
  }

  CueFile { title: "L'Été | 2", reel: 3, reel_count: 120, frames, records }
}

test "a file has the old writer's bytes" (drafts: List<Draft>) {
  file = file_of(drafts)
  expect file.encode().bytes == OldWriter.write_reel(file)
}

test "the old reader reads back what was written" (drafts: List<Draft>) {
  file = file_of(drafts)
  expect OldReader.read_reel(file.encode()) == file
}

test "text is refused for just the characters that the old reader refuses" {
  for code in 0..=255 {
    text = "a{Char(u8(code))}b"
    file = CueFile {
      ..file_of([]),
      frames: 1,
      records: [Record { first: 0, last: 0, lines: [text] }],
    }

    if can_hold(text) {
      expect OldReader.read_reel(file.encode()) == file
    } else {
      expect OldReader.read_reel(file.encode()) fails glue.LibraryError { .. }
    }
  }
}

expect file_of([]).name() == "reel-03.cue"
expect can_hold("Été | 港") and not can_hold("a\rb")
