// Calls the old reader, legacy/cue_reader.py. old_reader.py answers the port.
import glue
import ./cue_file { CueFile }

pub port OldReader {
  read_reel(contents: [u8]) readonly -> CueFile fails glue.LibraryError
}
