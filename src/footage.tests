type Tick = Int where 0 <= it <= 40
data Draft { start: Tick, extra: Tick }

fn Draft.span(self) -> Span { Span { start: @start, end: @start + 1 + @extra / 4 } }

test "a reel matches one that's counted a tick at a time" (drafts: List<Draft>, probe: Draft) {
  losses = drafts.map(draft => draft.span())
  ticks = List.filled_by(30, index => index + 5)
  left = ticks.filter(tick => not losses.any(loss => loss.start <= tick < loss.end))

  reel = Reel(Span { start: 5, end: 35 }, losses)
  span = probe.span()
  expect reel.length() == left.size
  expect reel.projected_by(span.start) == left.count(tick => tick < span.start)
  expect reel.shows(span) == left.any(tick => span.start <= tick < span.end)

  lacking = List.filled_by(40, tick => tick).filter(tick => not left.has(tick))
  var splices = lacking.map(lost => Int(left.count(tick => tick < lost)))
  splices.dedup()
  expect reel.splices() == splices
}
