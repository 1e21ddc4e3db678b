// Parts of a straight line. They're measured in whole ticks, so that cutting a line up is exact and
// leaves no slivers.

pub const ticks_per_line = 1 << 40

pub type Tick = Int where 0 <= it <= ticks_per_line
pub data Span { start: Tick, end: Tick } where start < end

pub const whole = Span { start: 0, end: ticks_per_line }

// The number of the spans that hold this tick.
pub spec fn depth(spans: [Span], tick: Int) -> Int {
  spans.count(span => span.start <= tick < span.end)
}

// Returns the span between two fractions of a line, rounded outward and cut off at the line's ends.
pub fn Span.between(low: F64, high: F64) -> Span? {
  if low > high or low > 1.0 or high < 0.0 { return none }
  start = (low * F64(ticks_per_line)).floor().to_int_clamped(0, ticks_per_line - 1)
  end = (high * F64(ticks_per_line)).ceil().to_int_clamped(start + 1, ticks_per_line)
  Span { start, end }
}

pub fn Span.low(self) -> F64 { F64(@start) / F64(ticks_per_line) }
pub fn Span.high(self) -> F64 { F64(@end) / F64(ticks_per_line) }

// Returns what's left of the spans once the cuts are taken out.
pub fn without(spans: [Span], cuts: [Span]) -> List<Span> {
  claim every tick: Int {
    depth(result, tick) == if depth(cuts, tick) > 0 { 0 } else { depth(spans, tick) }
  }

  var left = copy spans
  for cut in cuts { left = without_one(left, cut) }

  left
}

fn without_one(spans: [Span], cut: Span) -> List<Span> {
  claim every tick: Int {
    depth(result, tick) == if cut.start <= tick < cut.end { 0 } else { depth(spans, tick) }
  }

  var left = List<Span>()
  for at, span in spans {
    invariant every tick: Int {
      depth(left, tick) == if cut.start <= tick < cut.end { 0 } else { depth(spans[..at], tick) }
    }

    if span.start < cut.start { left.push(Span { ..span, end: min(span.end, cut.start) }) }
    if cut.end < span.end { left.push(Span { ..span, start: max(span.start, cut.end) }) }
  }

  left
}

// Returns the parts of the line that none of the spans hold.
pub fn gaps(spans: [Span]) -> List<Span> {
  claim every tick in 0..ticks_per_line { depth(result, tick) == Int(depth(spans, tick) == 0) }

  without([whole], spans)
}

// Returns the parts of the spans that the mask holds.
pub fn inside(spans: [Span], mask: [Span]) -> List<Span> {
  claim every tick in 0..ticks_per_line {
    depth(result, tick) == if depth(mask, tick) > 0 { depth(spans, tick) } else { 0 }
  }

  without(spans, gaps(mask))
}

// Returns the same parts of the line, with the spans that overlap made into one.
pub fn merged(spans: [Span]) -> List<Span> {
  claim every tick in 0..ticks_per_line { depth(result, tick) == Int(depth(spans, tick) > 0) }

  inside([whole], spans)
}
