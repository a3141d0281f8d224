// Shows that captions which don't overlap have plans which don't either, however they're rounded.
part of plans

pub proof fn plans_are_in_order(plans: [List<Cue>], captions: [Caption], print: Print) {
  require are_plans_of(plans, captions, print), are_apart(captions)
  claim are_in_order(plans.flat_map(cues => cues))

  if plans.size > 0 {
    last = plans.size - 1
    plans_are_in_order(plans[..last], captions[..last], print)
    prove every at in 0..last { all_precede(plans[at], plans[last]) } by {
      plans_are_apart(plans[at], captions[at], plans[last], captions[last], print)
    }

    appended_in_order(plans[..last].flat_map(cues => cues), plans[last])
  }
}

spec fn all_precede(cues: [Cue], later_cues: [Cue]) -> Bool {
  every cue in cues {
    every later in later_cues { is_over_before(cue, later) }
  }
}

proof fn appended_in_order(cues: [Cue], later_cues: [Cue]) {
  require are_in_order(cues), are_in_order(later_cues), all_precede(cues, later_cues)
  claim are_in_order(cues + later_cues)
}

proof fn plans_are_apart(
  cues: [Cue],
  caption: Caption,
  later_cues: [Cue],
  later: Caption,
  print: Print,
) {
  require is_plan_of(cues, caption, print), is_plan_of(later_cues, later, print)
  require caption.end <= later.start
  claim all_precede(cues, later_cues)

  plan_is_within_caption(cues, caption, print)
  plan_is_within_caption(later_cues, later, print)
  end = footage_of(caption, print).end
  start = footage_of(later, print).start
  prove end <= start
  prove every reel in print.reels {
    print.timebase.frame_at(reel.ticks_before(end))
      <= print.timebase.frame_at(reel.ticks_before(start))
  }
}

pub proof fn plan_fits_reels(cues: [Cue], caption: Caption, print: Print, reel_frames: [Int]) {
  require is_plan_of(cues, caption, print), are_lengths_of(reel_frames, print)
  claim every cue in cues { cue.fits(reel_frames) }

  plan_is_within_caption(cues, caption, print)
  span = footage_of(caption, print)
  prove every cue in cues { cue.fits(reel_frames) } by {
    reel = print.reels[cue.reel]
    footage.ticks_add_up(reel, span.start, span.end)
    frames_keep_order(
      print.timebase,
      reel.ticks_before(span.end),
      reel.ticks_before(Int.max_value()),
    )
  }
}

pub proof fn cues_are_during_captions(
  schedule: Schedule,
  plans: [List<Cue>],
  captions: [Caption],
  print: Print,
) {
  require are_plans_of(plans, captions, print), schedule.added() == plans.flat_map(cues => cues)
  claim every cue in schedule.cues {
    any caption in captions { is_during(cue, footage_of(caption, print), print, slack: 1) }
  }

  cues_follow_those_added(schedule)
  prove every at, caption in captions {
    every cue in plans[at] { is_during(cue, footage_of(caption, print), print, slack: 0) }
  } by {
    plan_is_within_caption(plans[at], caption, print)
  }

  prove every cue in schedule.added() {
    any caption in captions { is_during(cue, footage_of(caption, print), print, slack: 0) }
  }
}

// No cue is planned before its caption's footage reaches the screen, or after that has gone.
proof fn plan_is_within_caption(cues: [Cue], caption: Caption, print: Print) {
  require is_plan_of(cues, caption, print)
  claim every cue in cues { is_during(cue, footage_of(caption, print), print, slack: 0) }

  span = footage_of(caption, print)
  prove every cue in cues { is_during(cue, span, print, slack: 0) } by {
    reel = print.reels[cue.reel]
    shared = on_reel(cues, cue.reel)
    shares_are_within(
      shared,
      reel.ticks_before(span.start),
      reel.ticks_before(span.end),
      print.timebase,
    )
  }
}

proof fn shares_are_within(cues: [Cue], start: Int, end: Int, timebase: Timebase) {
  require start < end, share_time(cues, start, end, weight_of(words_in(cues)), timebase)
  claim every cue in cues {
    timebase.frame_at(start) <= cue.start <= cue.end <= timebase.frame_at(end)
  }

  total = weight_of(words_in(cues))
  prove every at, cue in cues {
    timebase.frame_at(start) <= cue.start <= cue.end <= timebase.frame_at(end)
  } by {
    before = weight_of(words_in(cues[..at]))
    after = before + weight_of(cue.words)
    prove words_in(cues) == words_in(cues[..at]) + cue.words + words_in(cues[at + 1..])
    share_is_within(cue.start, start, end, before, total, timebase)
    share_is_within(cue.end, start, end, after, total, timebase)
    from = start * total + (end - start) * before
    to = start * total + (end - start) * after
    rounding_keeps_order(timebase, total, from, cue.start, to, cue.end)
  }
}

proof fn share_is_within(
  frame: Int,
  start: Int,
  end: Int,
  done: Int,
  total: Int,
  timebase: Timebase,
) {
  require start < end, 0 <= done <= total
  require timebase.is_nearest(frame, start * total + (end - start) * done, total)
  claim timebase.frame_at(start) <= frame <= timebase.frame_at(end)

  // Both ends round the same way once they have the share's divisor, so all three can be compared.
  prove timebase.is_nearest(timebase.frame_at(start), start * total, total)
  prove timebase.is_nearest(timebase.frame_at(end), end * total, total)
}

proof fn frames_keep_order(timebase: Timebase, ticks: Int, later_ticks: Int) {
  require ticks <= later_ticks
  claim timebase.frame_at(ticks) <= timebase.frame_at(later_ticks)
}

pub proof fn rounding_keeps_order(
  timebase: Timebase,
  divisor: Int,
  ticks: Int,
  frame: Int,
  later_ticks: Int,
  later_frame: Int,
) {
  require ticks <= later_ticks
  require timebase.is_nearest(frame, ticks, divisor)
  require timebase.is_nearest(later_frame, later_ticks, divisor)
  claim frame <= later_frame
}
