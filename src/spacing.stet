// Leaves a gap of empty screen between cues, so that the audience sees the words change. Frames
// here are the subtitle machine's.
import ./schedule { Cue, Schedule }

pub type Gap = Int where 0 <= it <= 24

// This is 0 for a reel's last cue.
spec fn frames_gap_lacks(cues: [Cue], at: Int, gap: Int) -> Int {
  if cues.get(at) is some(cue) and cues.get(at + 1) is some(next) and next.reel == cue.reel {
    max(gap - (next.start - cue.end), 0)
  } else {
    0
  }
}

// Ends each cue soon enough to leave `gap` empty frames before the next on its reel.
pub fn leave_gaps(take schedule: Schedule, gap: Gap) -> Schedule {
  claim result.reel_frames == schedule.reel_frames and result.cues.size == schedule.cues.size

  // Only a cue's end moves, and it loses no more frames than its gap lacks.
  claim every at, cue in schedule.cues {
    spaced = result.cues[at]
    spaced == Cue { ..cue, end: spaced.end }
      and 0 <= cue.end - spaced.end <= frames_gap_lacks(schedule.cues, at, gap)
  }

  // Every cue has its gap, unless it's down to one frame.
  claim every at, cue in result.cues {
    frames_gap_lacks(result.cues, at, gap) == 0 or cue.length() == 1
  }

  if gap == 0 { return schedule }

  var cues = schedule.cues
  for next in 1..cues.size {
    if cues[next - 1].reel != cues[next].reel { continue }
    latest_end = cues[next].start - gap
    edit cue = cues[next - 1]

    // Its words have to be shown, so it keeps a frame even if that leaves the gap short.
    cue.end = max(min(cue.end, latest_end), cue.start + 1)
  }

  Schedule.of(schedule.reel_frames, cues)
}
