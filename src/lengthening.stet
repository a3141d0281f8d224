// Gives cues that are too brief some of the empty screen beside them. Frames here are the subtitle
// machine's.
//
// A group is a cue and its continuations. It grows as a whole, and shares out what it gains.
import ./report { CharactersPerSecond }
import ./schedule { Cue, Schedule }

pub type Allowance = Int where 0 <= it <= 240

// The screen is empty for this many frames between groups, so that the eye sees the change.
const empty_frames = 2

// `gains` has the frames that each cue gained.
pub data Lengthened { schedule: Schedule, gains: List<Int> }

fn frames_lacking(cue: Cue, speed: CharactersPerSecond) -> Int {
  max(report.frames_to_read(cue.words, speed) - cue.length(), 0)
}

// Returns the position after the last cue of the group that starts at `from`.
fn end_of_group(cues: [Cue], from: Size) -> Size {
  var to = from + 1
  while to < cues.size and cues[to].is_continuation { to += 1 }
  to
}

// Returns how far a group can grow after its last cue.
fn room_after(last: Cue, next: read Cue?, reel_frames: Int) -> Int {
  if next is some(cue) and cue.reel == last.reel {
    max(cue.start - last.end - empty_frames, 0)
  } else {
    reel_frames - last.end
  }
}

pub fn lengthen(
  take schedule: Schedule,
  hold: Allowance,
  speed: CharactersPerSecond,
) -> Lengthened {
  if hold == 0 {
    return Lengthened { gains: List.filled(schedule.cues.size, 0), schedule }
  }

  cues = schedule.cues
  var moved = List<Cue>(), gains = List<Int>()
  while moved.size < cues.size {
    (from, to) = (moved.size, end_of_group(cues, moved.size))
    group = cues[from..to]
    shortfall = group.sum(cue => frames_lacking(cue, speed))
    room = room_after(cues[to - 1], cues.get(to), schedule.reel_frames[cues[from].reel])
    held = min(shortfall, min(hold, room))

    var shift = 0
    for cue in group {
      gain = min(frames_lacking(cue, speed), held - shift)
      moved.push(Cue { ..cue, start: cue.start + shift, end: cue.end + shift + gain })
      gains.push(gain)
      shift += gain
    }
  }

  Lengthened { schedule: Schedule.of(schedule.reel_frames, moved), gains }
}
