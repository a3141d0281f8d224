// Calls the old writer, legacy/cue_writer.py. Only tests use it, to compare its bytes with ours.
import glue
import ./cue_file { CueFile }

pub port OldWriter {
  write_reel(file: CueFile) readonly -> List<u8>

  write_film(title: Str, reel_lengths: [Int], subrip: Str) readonly -> List<List<u8>>
    fails glue.LibraryError
}
