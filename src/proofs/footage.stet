// Shows that adding up a reel's stretches is the same as counting its ticks.
part of footage

spec fn length_before(spans: [Span], end: Int) -> Int {
  spans.sum(span => min(max(end, span.start), span.end) - span.start)
}

proof fn tick_is_counted_once(spans: [Span], tick: Int) {
  require are_in_order(spans)
  claim length_before(spans, tick + 1) == length_before(spans, tick) + Int(covers(spans, tick))

  if spans.size > 0 { tick_is_counted_once(spans[..spans.size - 1], tick) }
}

proof fn stretches_count_ticks(reel: Reel, end: Int) {
  claim length_before(reel.surviving, end) == reel.ticks_before(end)

  if end > 0 {
    stretches_count_ticks(reel, end - 1)
    tick_is_counted_once(reel.surviving, end - 1)
  }
}
