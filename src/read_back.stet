// Turns a schedule into cue files, and checks them through the old reader.
import glue
import ./captions { Caption, Word, flattened, line_text }
import ./cue_file { CueFile, Record }
import ./layout { Columns }
import ./old_reader { OldReader }
import ./prints { Print }
import ./retiming
import ./schedule { Cue, Schedule, on_reel }

pub data File { name: Text, contents: Text }

pub type Mismatch = refused(file: Text, reason: Text) | misread(file: Text) | wrong_words

pub fn Mismatch.message(self) -> Text {
  match self {
    :refused(file, reason) => "the old reader refused {file}: {reason}"
    :misread(file) => "the old reader found other times or text in {file}"
    :wrong_words => "the old reader didn't find the captions' words"
  }
}

spec fn is_record_of(record: Record, cue: Cue) -> Bool {
  record.first == cue.start and record.last + 1 == cue.end and any lines: List<List<Word>> {
    flattened(lines) == cue.words and are_texts_of(record.lines, lines)
  }
}

spec fn are_texts_of(texts: [Text], lines: [List<Word>]) -> Bool {
  texts.size == lines.size
    and every at, line in lines { texts[at] == line.map(word => word.text).join(" ") }
}

spec fn is_reel_of(file: CueFile, schedule: Schedule, reel: Int) -> Bool {
  cues = on_reel(schedule.cues, reel)
  file.reel == reel + 1
    and file.reel_count == schedule.reel_frames.size
    and schedule.reel_frames.get(reel) == file.frames
    and file.records.size == cues.size
    and every at, cue in cues { is_record_of(file.records[at], cue) }
}

fn record_of(cue: Cue, columns: Columns) -> Record {
  claim is_record_of(result, cue)

  lines = layout.lines(cue.words, columns).map(line => line_text(line))
  Record { first: cue.start, last: cue.end - 1, lines }
}

fn cue_file_of(schedule: Schedule, reel: Size, title: Str, columns: Columns) -> CueFile {
  claim is_reel_of(result, schedule, reel)

  CueFile {
    title,
    reel: reel + 1,
    reel_count: schedule.reel_frames.size,
    frames: schedule.reel_frames[reel],
    records: schedule.cues.filter(cue => cue.reel == reel).map(cue => record_of(cue, columns)),
  }
}

fn words_in(file: CueFile) -> List<Text> {
  file.records
    .flat_map(record => record.lines)
    .flat_map(line => line.words().map(word => copy word))
}

fn expected_words(captions: [Caption], print: Print) -> List<Text> {
  kept = captions.filter(caption => not retiming.is_missing(caption, print))
  kept.flat_map(caption => caption.words.map(word => word.text))
}

// The old reader was given each file's very bytes, and found that reel's cues in them.
spec fn were_read_back(files: [File], schedule: Schedule) -> Bool {
  every reel, file in files {
    any OldReader.read_reel(contents) returned found {
      contents == file.contents.bytes and is_reel_of(found, schedule, reel)
    }
  }
}

// The times are compared with the schedule's, and the words with the translator's own.
pub fn checked_files(
  schedule: Schedule,
  captions: [Caption],
  print: Print,
  columns: Columns,
) -> List<File> {
  claim if succeeds {
    result.size == schedule.reel_frames.size and were_read_back(result, schedule)
  }

  var files = List<File>(), words = List<Text>()
  for reel in 0..schedule.reel_frames.size {
    invariant files.size == reel and were_read_back(files, schedule)

    written = cue_file_of(schedule, reel, print.title, columns)
    file = File { name: written.name(), contents: written.encode() }
    found = OldReader.read_reel(file.contents) catch glue.LibraryError(e) {
      fail Mismatch.refused(file.name, e.message)
    }

    if found != written { fail Mismatch.misread(file.name) }
    words.append(words_in(found))
    files.push(file)
  }

  if words != expected_words(captions, print) { fail Mismatch.wrong_words }
  files
}
