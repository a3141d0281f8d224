// Turns a schedule into cue files, and checks them through the old reader.
import glue
import ./captions { Caption }
import ./cue_file { CueFile, Record }
import ./layout { Columns }
import ./old_reader { OldReader }
import ./prints { Print }
import ./retiming
import ./schedule { Cue, Schedule }

pub data File { name: Text, contents: Text }

pub type Mismatch = refused(file: Text, reason: Text) | misread(file: Text) | wrong_words

pub fn Mismatch.message(self) -> Text {
  match self {
    :refused(file, reason) => "the old reader refused {file}: {reason}"
    :misread(file) => "the old reader found other times or text in {file}"
    :wrong_words => "the old reader didn't find the captions' words"
  }
}

fn record_of(cue: Cue, columns: Columns) -> Record {
  lines = layout.lines(cue.words, columns).map(line => layout.line_text(line))
  Record { first: cue.start, last: cue.end - 1, lines }
}

fn cue_file_of(schedule: Schedule, reel: Size, title: Str, columns: Columns) -> CueFile {
  CueFile {
    title,
    reel: reel + 1,
    reel_count: schedule.reel_frames.size,
    frames: schedule.reel_frames[reel],
    records: schedule.cues.filter(cue => cue.reel == reel).map(cue => record_of(cue, columns)),
  }
}

fn words_in(file: CueFile) -> List<Text> {
  file.records
    .flat_map(record => record.lines)
    .flat_map(line => line.words().map(word => copy word))
}

fn expected_words(captions: [Caption], print: Print) -> List<Text> {
  kept = captions.filter(caption => not retiming.is_missing(caption, print))
  kept.flat_map(caption => caption.words.map(word => word.text))
}

// The times are compared with the schedule's, and the words with the translator's own.
pub fn checked_files(
  schedule: Schedule,
  captions: [Caption],
  print: Print,
  columns: Columns,
) -> List<File> {
  var files = List<File>(), words = List<Text>()
  for reel in 0..schedule.reel_frames.size {
    written = cue_file_of(schedule, reel, print.title, columns)
    file = File { name: written.name(), contents: written.encode() }
    found = OldReader.read_reel(file.contents) catch glue.LibraryError(e) {
      fail Mismatch.refused(file.name, e.message)
    }

    if found != written { fail Mismatch.misread(file.name) }
    words.append(words_in(found))
    files.push(file)
  }

  if words != expected_words(captions, print) { fail Mismatch.wrong_words }
  files
}
