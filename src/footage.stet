// What's left of a reel once its missing footage is taken out. Everything here is in ticks,
// counted from the start of the complete film.
part proofs/footage

// `end` is the first tick after the span.
pub data Span { start: Int, end: Int } where 0 <= start < end

pub fn Span.length(self) -> Int { @end - @start }

pub fn Span.overlaps(self, other: Span) -> Bool { @start < other.end and other.start < @end }

pub spec fn Span.has(self, tick: Int) -> Bool { @start <= tick < @end }

pub spec fn covers(spans: [Span], tick: Int) -> Bool {
  any span in spans { span.has(tick) }
}

pub type Reel { pub readonly surviving: List<Span> }
  claim are_in_order(@surviving)

spec fn are_in_order(spans: [Span]) -> Bool {
  every later in 0..spans.size {
    every earlier in 0..later { spans[earlier].end <= spans[later].start }
  }
}

pub spec fn Reel.has(self, tick: Int) -> Bool { covers(@surviving, tick) }

// Counts the reel's ticks before `end`, one by one.
pub spec fn Reel.ticks_before(self, end: Int) -> Int {
  claim result >= 0

  if end <= 0 { 0 } else { @ticks_before(end - 1) + Int(@has(end - 1)) }
}

// Counts the ticks from `start` to `end` that any of the reels has, one by one.
pub spec fn ticks_on(reels: [Reel], start: Int, end: Int) -> Int {
  decreases end - start

  if end <= start { return 0 }
  ticks_on(reels, start, end - 1) + Int(any reel in reels { reel.has(end - 1) })
}

// Says that all of a reel's footage comes before all of any later reel's.
pub spec fn follow_one_another(reels: [Reel]) -> Bool {
  every later in 0..reels.size {
    every earlier in 0..later { reels[earlier].is_before(reels[later]) }
  }
}

pub spec fn Reel.is_before(self, other: Reel) -> Bool {
  every tick: Int, other_tick: Int {
    if @has(tick) and other.has(other_tick) { tick < other_tick }
  }
}

// A loss is a stretch of missing footage. They may be in any order, and may overlap.
pub fn Reel.new(whole: Span, losses: [Span]) -> Reel {
  // The reel lacks the footage that's reported missing, and no other.
  claim every tick: Int {
    result.has(tick) == (whole.has(tick) and not covers(losses, tick))
  }

  var surviving = List<Span>(), start = whole.start
  in_order = losses.sorted_by(loss => loss.start)
  for at, loss in in_order {
    invariant every stretch in surviving {
      every next in in_order[at..] { stretch.end <= next.start }
    }

    invariant every tick: Int {
      (covers(surviving, tick) or start <= tick < whole.end)
        == (whole.has(tick) and not covers(in_order[..at], tick))
    }

    end = min(loss.start, whole.end)
    if start < end { surviving.push(Span { start, end }) }
    start = max(start, loss.end)
  }

  if start < whole.end { surviving.push(Span { start, end: whole.end }) }
  Reel { surviving }
}

pub fn Reel.has_footage(self) -> Bool {
  claim result == any tick: Int { @has(tick) }

  prove every stretch in @surviving { @has(stretch.start) }
  not @surviving.is_empty()
}

pub fn Reel.shows(self, span: Span) -> Bool {
  claim result == any tick in span.start..span.end { @has(tick) }

  prove every stretch in @surviving {
    if stretch.overlaps(span) { @has(max(stretch.start, span.start)) }
  }

  @surviving.any(stretch => stretch.overlaps(span))
}

// Returns how much of this reel has been projected when the film reaches `tick`.
pub fn Reel.projected_by(self, tick: Int) -> Int {
  claim result == @ticks_before(tick) by { stretches_count_ticks(self, tick) }

  @surviving.sum(stretch => tick.clamp(stretch.start, stretch.end) - stretch.start)
}

pub fn Reel.length(self) -> Int {
  claim result == @ticks_before(Int.max_value()) by { stretches_count_ticks(self, Int.max_value()) }

  @surviving.sum(stretch => stretch.length())
}

// Returns how much of this reel has been projected at each splice. Its two ends count as splices.
pub fn Reel.splices(self) -> List<Int> {
  claim every tick: Int { @has(tick) or result.has(@ticks_before(tick)) } by {
    stretches_count_ticks(self, tick)
    loss_follows_whole_stretches(@surviving, tick)
  }

  var splices: List<Int> = [0]
  for at, stretch in @surviving {
    invariant every count in 0..at + 1 { splices[count] == length_of(@surviving[..count]) }

    splices.push(splices[at] + stretch.length())
  }

  splices
}
