// Leaves a gap of empty screen between cues, so that the audience sees the words change. Frames
// here are the subtitle machine's.
import ./schedule { Schedule }

pub type Gap = Int where 0 <= it <= 24

// Ends each cue soon enough to leave `gap` empty frames before the next on its reel.
pub fn leave_gaps(take schedule: Schedule, gap: Gap) -> Schedule {
  if gap == 0 { return schedule }

  var cues = schedule.cues
  for next in 1..cues.size {
    if cues[next - 1].reel != cues[next].reel { continue }
    latest_end = cues[next].start - gap
    edit cue = cues[next - 1]

    // Its words have to be shown, so it keeps a frame even if that leaves the gap short.
    cue.end = max(min(cue.end, latest_end), cue.start + 1)
  }

  Schedule.of(schedule.reel_frames, cues)
}
