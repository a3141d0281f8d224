// Gives cues that are too brief some of the empty screen beside them. Frames here are the subtitle
// machine's.
//
// A group is a cue and its continuations. It grows as a whole, and shares out what it gains.
import ./footage { Reel }
import ./prints { Print }
import ./reading { CharactersPerSecond, is_too_brief }
import ./schedule { Cue, Schedule, are_in_order }
import ./spacing { Gap }
import ./timebase { Timebase }

pub type Allowance = Int where 0 <= it <= 240

// A cue may stay up to `hold` frames later, and come up to `lead` frames earlier, but not into
// the `gap` that was asked for.
pub data Limits { hold: Allowance = 0, lead: Allowance = 0, gap: Gap = 0 }

// Whatever the gap, this many frames stay empty between groups, so that the eye sees the change.
const min_empty_frames = 2

// `gains` has the frames that each cue gained.
pub data Lengthened { schedule: Schedule, gains: List<Int> }

fn frames_lacking(cue: Cue, speed: CharactersPerSecond) -> Int {
  claim result >= 0 and (result > 0) == is_too_brief(cue, speed)

  max(reading.frames_to_read(cue.words, speed) - cue.length(), 0)
}

// Says that the cue at this position is in the same group as the one before it.
spec fn continues_group(cues: [Cue], at: Int) -> Bool {
  0 < at < cues.size and cues[at].is_continuation and cues[at].reel == cues[at - 1].reel
}

// Returns the position after the last cue of the group that starts at `from`.
fn end_of_group(cues: [Cue], from: Size) -> Size {
  require from < cues.size
  claim from < result <= cues.size and not continues_group(cues, result)
  claim every at in from + 1..result { continues_group(cues, at) }
  claim every at in from..result { cues[at].reel == cues[from].reel }

  var to = from + 1
  while to < cues.size and cues[to].is_continuation and cues[to].reel == cues[from].reel { to += 1 }
  to
}

// Returns how far a group can grow after its last cue.
fn room_after(last: Cue, next: read Cue?, reel_frames: Int, empty_frames: Gap) -> Int {
  if next is some(cue) and cue.reel == last.reel {
    max(cue.start - last.end - empty_frames, 0)
  } else {
    reel_frames - last.end
  }
}

// Returns how far a group can grow before its first cue.
fn room_before(first: Cue, previous: read Cue?, splices: [Int], empty_frames: Gap) -> Int {
  claim min(first.start, 0) <= result <= first.start
  claim every splice in splices {
    if splice <= first.start { splice <= first.start - result }
  }

  claim if previous is some(cue) and cue.reel == first.reel {
    result <= max(first.start - cue.end - empty_frames, 0)
  }

  // Before its splice, a cue's words would be read ahead of their scene.
  var room = first.start
  for splice in splices {
    if splice <= first.start { room = min(room, first.start - splice) }
  }

  if previous is some(cue) and cue.reel == first.reel {
    min(room, max(first.start - cue.end - empty_frames, 0))
  } else {
    room
  }
}

fn splice_frames(reel: Reel, timebase: Timebase) -> List<Int> {
  claim every tick: Int {
    reel.has(tick) or result.has(timebase.frame_at(reel.ticks_before(tick)))
  }

  reel.splices().map(ticks => timebase.nearest_frame(ticks))
}

// Says that only the cue's times have changed, that it has lost no frame, and that neither end has
// moved further than the limits allow.
spec fn is_move_of(moved: Cue, cue: Cue, earlier: Int, later: Int) -> Bool {
  moved == Cue { ..cue, start: moved.start, end: moved.end }
    and -earlier <= moved.start - cue.start <= moved.end - cue.end <= later
}

// Starts the group `led` frames earlier, and ends it `held` frames later.
fn share_out(group: [Cue], led: Int, held: Int, speed: CharactersPerSecond) -> List<Cue> {
  proved require led >= 0, held >= 0
  claim result.size == group.size
  claim every at, cue in group { is_move_of(result[at], cue, led, held) }
  claim every at, cue in group { gains_only_if_too_brief(result[at], cue, speed) }
  claim every later in 0..group.size {
    every earlier in 0..later {
      result[earlier].end - group[earlier].end <= result[later].start - group[later].start
    }
  }

  claim every at in 1..group.size {
    result[at].start - result[at - 1].end == group[at].start - group[at - 1].end
  }

  var moved = List<Cue>(), shift = -led
  for at, cue in group {
    invariant moved.size == at and -led <= shift <= held
    invariant if at > 0 { shift == moved[at - 1].end - group[at - 1].end }

    gain = min(frames_lacking(cue, speed), held - shift)
    moved.push(Cue { ..cue, start: cue.start + shift, end: cue.end + shift + gain })
    shift += gain
  }

  moved
}

spec fn gains_only_if_too_brief(moved: Cue, cue: Cue, speed: Int) -> Bool {
  moved.end - moved.start == cue.end - cue.start or is_too_brief(cue, speed)
}

spec fn are_in_one_group(cues: [Cue], one: Int, other: Int) -> Bool {
  every at in min(one, other) + 1..max(one, other) + 1 { continues_group(cues, at) }
}

spec fn is_in_short_group(cues: [Cue], at: Int, speed: Int) -> Bool {
  any other, cue in cues {
    is_too_brief(cue, speed) and are_in_one_group(cues, at, other)
  }
}

// Says that the gap and at least two empty frames are left before a group, or all that there were.
// Inside a group, there are just as many as there were.
spec fn keeps_its_distance(moved: [Cue], cues: [Cue], at: Int, gap: Int) -> Bool {
  if 0 < at < min(moved.size, cues.size) and cues[at - 1].reel == cues[at].reel {
    had = cues[at].start - cues[at - 1].end
    has = moved[at].start - moved[at - 1].end
    if continues_group(cues, at) { has == had } else { has >= min(had, max(gap, 2)) }
  } else {
    true
  }
}

// Says that the cue hasn't come before any missing footage that it started on or after.
spec fn stays_after_splices(moved: Cue, cue: Cue, print: Print) -> Bool {
  print.reels.get(cue.reel) is some(reel) and every tick: Int {
    splice = print.timebase.frame_at(reel.ticks_before(tick))
    if not reel.has(tick) and splice <= cue.start { splice <= moved.start }
  }
}

// One pass is enough for every group to hold before any leads. A group's end is settled by where
// the next one started, and its start by where the previous one now ends.
pub fn lengthen(
  take schedule: Schedule,
  print: Print,
  limits: Limits,
  speed: CharactersPerSecond,
) -> Lengthened {
  proved require schedule.reel_frames.size == print.reels.size
  claim result.schedule.reel_frames == schedule.reel_frames
  claim result.schedule.cues.size == schedule.cues.size and result.gains.size == schedule.cues.size

  // No cue loses a frame or drifts, and only one that was too brief gains any.
  claim every at, cue in schedule.cues {
    moved = result.schedule.cues[at]
    is_move_of(moved, cue, limits.lead, limits.hold)
      and gains_only_if_too_brief(moved, cue, speed)
      and result.gains[at] == moved.length() - cue.length()
  }

  // A group that had no too-brief cue is left alone.
  claim every at, cue in schedule.cues {
    result.schedule.cues[at] == cue or is_in_short_group(schedule.cues, at, speed)
  }

  // A group keeps clear of the one before it, and doesn't start before its scene.
  claim every at, cue in schedule.cues {
    keeps_its_distance(result.schedule.cues, schedule.cues, at, limits.gap)
      and (continues_group(schedule.cues, at)
        or stays_after_splices(result.schedule.cues[at], cue, print))
  }

  // No gap that was asked for is used up, whether it's between groups or inside one.
  claim every at in 1..schedule.cues.size {
    (cue, next) = (schedule.cues[at - 1], schedule.cues[at])
    if cue.reel == next.reel and next.start - cue.end >= limits.gap {
      result.schedule.cues[at].start - result.schedule.cues[at - 1].end >= limits.gap
    }
  }

  if limits.hold == 0 and limits.lead == 0 {
    return Lengthened { gains: List.filled(schedule.cues.size, 0), schedule }
  }

  cues = schedule.cues
  splices = print.reels.map(reel => splice_frames(reel, print.timebase))
  empty_frames = max(limits.gap, min_empty_frames)
  var moved = List<Cue>()
  while moved.size < cues.size {
    // Each time around, one whole group is moved.
    invariant moved.size <= cues.size and not continues_group(cues, moved.size)
    invariant are_in_order(moved)
    invariant every cue in moved { cue.fits(schedule.reel_frames) and cue.start < cue.end }
    invariant every at in 0..moved.size {
      is_move_of(moved[at], cues[at], limits.lead, limits.hold)
    }

    invariant every at in 0..moved.size { gains_only_if_too_brief(moved[at], cues[at], speed) }
    invariant every at in 0..moved.size {
      moved[at] == cues[at] or is_in_short_group(cues, at, speed)
    }

    invariant every at in 0..moved.size { keeps_its_distance(moved, cues, at, limits.gap) }
    invariant every at in 0..moved.size {
      continues_group(cues, at) or stays_after_splices(moved[at], cues[at], print)
    }

    invariant keeps_its_distance(moved + cues[moved.size..], cues, moved.size, limits.gap)

    (from, to) = (moved.size, end_of_group(cues, moved.size))
    group = cues[from..to]
    reel = cues[from].reel
    shortfall = group.sum(cue => frames_lacking(cue, speed))
    after = room_after(cues[to - 1], cues.get(to), schedule.reel_frames[reel], empty_frames)
    before = room_before(cues[from], moved.last(), splices[reel], empty_frames)
    held = min(shortfall, min(limits.hold, after))
    led = min(shortfall - held, min(limits.lead, before))
    moved.append(share_out(group, led, held, speed))
  }

  gains = List.filled_by(moved.size, at => moved[at].length() - cues[at].length())
  Lengthened { schedule: Schedule.of(schedule.reel_frames, moved), gains }
}
