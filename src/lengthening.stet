// Gives cues that are too brief some of the empty screen beside them. Frames here are the subtitle
// machine's.
//
// A group is a cue and its continuations. It grows as a whole, and shares out what it gains.
import ./footage { Reel }
import ./prints { Print }
import ./report { CharactersPerSecond }
import ./schedule { Cue, Schedule }
import ./timebase { Timebase }

pub type Allowance = Int where 0 <= it <= 240

// A cue may stay up to `hold` frames later, and come up to `lead` frames earlier.
pub data Limits { hold: Allowance = 0, lead: Allowance = 0 }

// The screen is empty for this many frames between groups, so that the eye sees the change.
const empty_frames = 2

// `gains` has the frames that each cue gained.
pub data Lengthened { schedule: Schedule, gains: List<Int> }

fn frames_lacking(cue: Cue, speed: CharactersPerSecond) -> Int {
  max(report.frames_to_read(cue.words, speed) - cue.length(), 0)
}

// Returns the position after the last cue of the group that starts at `from`.
fn end_of_group(cues: [Cue], from: Size) -> Size {
  var to = from + 1
  while to < cues.size and cues[to].is_continuation { to += 1 }
  to
}

// Returns how far a group can grow after its last cue.
fn room_after(last: Cue, next: read Cue?, reel_frames: Int) -> Int {
  if next is some(cue) and cue.reel == last.reel {
    max(cue.start - last.end - empty_frames, 0)
  } else {
    reel_frames - last.end
  }
}

// Returns how far a group can grow before its first cue.
fn room_before(first: Cue, previous: read Cue?, splices: [Int]) -> Int {
  // Before its splice, a cue's words would be read ahead of their scene.
  var room = first.start
  for splice in splices {
    if splice <= first.start { room = min(room, first.start - splice) }
  }

  if previous is some(cue) and cue.reel == first.reel {
    min(room, max(first.start - cue.end - empty_frames, 0))
  } else {
    room
  }
}

fn splice_frames(reel: Reel, timebase: Timebase) -> List<Int> {
  reel.splices().map(ticks => timebase.nearest_frame(ticks))
}

// One pass is enough for every group to hold before any leads. A group's end is settled by where
// the next one started, and its start by where the previous one now ends.
pub fn lengthen(
  take schedule: Schedule,
  print: Print,
  limits: Limits,
  speed: CharactersPerSecond,
) -> Lengthened {
  if limits.hold == 0 and limits.lead == 0 {
    return Lengthened { gains: List.filled(schedule.cues.size, 0), schedule }
  }

  cues = schedule.cues
  splices = print.reels.map(reel => splice_frames(reel, print.timebase))
  var moved = List<Cue>(), gains = List<Int>()
  while moved.size < cues.size {
    (from, to) = (moved.size, end_of_group(cues, moved.size))
    group = cues[from..to]
    reel = cues[from].reel
    shortfall = group.sum(cue => frames_lacking(cue, speed))
    after = room_after(cues[to - 1], cues.get(to), schedule.reel_frames[reel])
    before = room_before(cues[from], moved.last(), splices[reel])
    held = min(shortfall, min(limits.hold, after))
    led = min(shortfall - held, min(limits.lead, before))

    var shift = -led
    for cue in group {
      gain = min(frames_lacking(cue, speed), held - shift)
      moved.push(Cue { ..cue, start: cue.start + shift, end: cue.end + shift + gain })
      gains.push(gain)
      shift += gain
    }
  }

  Lengthened { schedule: Schedule.of(schedule.reel_frames, moved), gains }
}
