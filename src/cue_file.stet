// Writes the festival's private file. legacy/cue_writer.py describes it.

// A cue as the file has it. It's shown from its first frame through its last.
pub data Record { first: Int, last: Int, lines: List<Text> }

pub data CueFile { title: Text, reel: Int, reel_count: Int, frames: Int, records: List<Record> }

// The file has no escape for control characters, so they're refused where text comes in.
pub fn can_hold(text: Str) -> Bool { text.bytes.all(byte => byte >= ' ') }

fn Record.encode(self) -> Text {
  text = @lines.map(line => line.replace(`\`, `\\`).replace("|", `\|`)).join("|")
  summed = "CUE {@first.zero_pad(6)} {@last.zero_pad(6)} {text}"
  checksum = summed.bytes.sum(byte => Int(byte)) % 256
  "{summed}*{checksum.hex(2).upper_ascii()}"
}

pub fn CueFile.name(self) -> Text { "reel-{@reel.zero_pad(2)}.cue" }

pub fn CueFile.encode(self) -> Text {
  var contents = "FESTCUE 1\r\n"
  contents.add("TITLE {@title}\r\n")
  contents.add("REEL {@reel.zero_pad(2)} OF {@reel_count.zero_pad(2)}\r\n")
  contents.add("FRAMES {@frames.zero_pad(6)}\r\n")
  for record in @records { contents.add("{record.encode()}\r\n") }
  contents.add("END {@records.size.zero_pad(4)}\r\n")
  contents
}
