// Shows that adding up a reel's stretches is the same as counting its ticks.
part of footage

spec fn length_before(spans: [Span], end: Int) -> Int {
  spans.sum(span => min(max(end, span.start), span.end) - span.start)
}

proof fn tick_is_counted_once(spans: [Span], tick: Int) {
  require are_in_order(spans)
  claim length_before(spans, tick + 1) == length_before(spans, tick) + Int(covers(spans, tick))

  if spans.size > 0 { tick_is_counted_once(spans[..spans.size - 1], tick) }
}

proof fn stretches_count_ticks(reel: Reel, end: Int) {
  claim length_before(reel.surviving, end) == reel.ticks_before(end)

  if end > 0 {
    stretches_count_ticks(reel, end - 1)

    // The stretches don't overlap, so the last tick lengthens at most one of them.
    tick_is_counted_once(reel.surviving, end - 1)
  }
}

spec fn length_of(spans: [Span]) -> Int { spans.sum(span => span.end - span.start) }

proof fn loss_follows_whole_stretches(spans: [Span], tick: Int) {
  require are_in_order(spans)
  claim covers(spans, tick)
    or any count in 0..spans.size + 1 { length_before(spans, tick) == length_of(spans[..count]) }

  if spans.last() is some(last) and tick < last.end {
    loss_follows_whole_stretches(spans[..spans.size - 1], tick)
  }
}

pub proof fn ticks_add_up(reel: Reel, start: Int, end: Int) {
  require start <= end
  decreases end - start
  claim reel.ticks_before(start) <= reel.ticks_before(end)
  claim (reel.ticks_before(start) < reel.ticks_before(end))
    == any tick in start..end { reel.has(tick) }

  if start < end { ticks_add_up(reel, start, end - 1) }
}

spec fn ticks_between(reels: [Reel], start: Int, end: Int) -> Int {
  reels.sum(reel => reel.ticks_before(end) - reel.ticks_before(start))
}

proof fn tick_is_on_one_reel(reels: [Reel], start: Int, tick: Int) {
  require follow_one_another(reels), tick >= 0
  claim ticks_between(reels, start, tick + 1)
    == ticks_between(reels, start, tick) + Int(any reel in reels { reel.has(tick) })

  if reels.size > 0 { tick_is_on_one_reel(reels[..reels.size - 1], start, tick) }
}

// No tick is on two reels, so adding up their shares of a span counts each tick once.
pub proof fn shares_add_up(reels: [Reel], start: Int, end: Int) {
  require follow_one_another(reels), 0 <= start <= end
  claim ticks_between(reels, start, end) == ticks_on(reels, start, end)
  claim (ticks_on(reels, start, end) > 0) == any tick in start..end {
    any reel in reels { reel.has(tick) }
  }

  if start < end {
    shares_add_up(reels, start, end - 1)
    tick_is_on_one_reel(reels, start, end - 1)
  }
}
