// Stretches of real time, to the minute.

// Minutes since the start of 1970 in UTC, so a difference is right even across a clock change.
pub type Minute = Int

// Includes `start` and excludes `end`, so two spans that only touch don't overlap.
pub data Span { start: Minute, end: Minute } where start <= end

pub fn Span.minutes(self) -> Int { @end - @start }

pub fn Span.has(self, minute: Minute) -> Bool { @start <= minute < @end }

pub fn Span.contains(self, other: Span) -> Bool { @start <= other.start and other.end <= @end }

pub fn Span.overlaps(self, other: Span) -> Bool {
  claim result == any minute: Minute { @has(minute) and other.has(minute) }

  max(@start, other.start) < min(@end, other.end)
}

// None of the spans is empty, and each ends before the next starts, with a gap between them.
pub spec fn are_apart(spans: [Span]) -> Bool {
  every at, span in spans {
    span.start < span.end and every later in at + 1..spans.size { span.end < spans[later].start }
  }
}

pub spec fn is_covered(spans: [Span], minute: Int) -> Bool {
  any span in spans { span.start <= minute < span.end }
}

// Spans that are apart count no minute twice.
pub proof fn minutes_add_up(spans: [Span], start: Int, end: Int) {
  require are_apart(spans),
    start <= end,
    every span in spans { start <= span.start and span.end <= end }
  claim spans.sum(span => span.end - span.start)
    == range_list(start, end).count(minute => is_covered(spans, minute))

  if spans.last() is some(last) {
    earlier = spans[..spans.size - 1]
    minutes_add_up(earlier, start, last.start)
    prove range_list(last.start, last.end).count(minute => is_covered(spans, minute))
      == last.end - last.start
    prove range_list(last.end, end).count(minute => is_covered(spans, minute)) == 0
  }
}

// Returns what each of `spans` has within this one, and leaves out those that have nothing.
pub fn Span.parts_of(self, spans: [Span]) -> List<Span> {
  claim every part in result { @contains(part) and spans.any(span => span.contains(part)) }
  claim every minute in @start..@end { is_covered(result, minute) == is_covered(spans, minute) }
  claim if are_apart(spans) { are_apart(result) }

  spans
    .filter(span => span.overlaps(self))
    .map(span => Span { start: max(span.start, @start), end: min(span.end, @end) })
}

// Returns the stretches of this span that none of `busy` covers, in order, and each as long as it
// can be. `busy` may be in any order, and its spans may overlap.
pub fn Span.without(self, busy: [Span]) -> List<Span> {
  claim every free in result {
    @contains(free) and busy.all(taken => not taken.overlaps(free))
  }

  // No free time is dropped, or split between two stretches.
  claim every free: Span {
    if free.start < free.end and @contains(free) and busy.all(taken => not taken.overlaps(free)) {
      result.any(stretch => stretch.contains(free))
    }
  }

  claim are_apart(result)
  claim every minute in @start..@end { is_covered(result, minute) != is_covered(busy, minute) } by {
    spec one = Span { start: minute, end: minute + 1 }
    prove is_covered(busy, minute) or busy.all(taken => not taken.overlaps(one))
  }

  var stretches: List<Span> = if @start < @end { [self] } else { [] }
  for at, taken in busy {
    invariant are_apart(stretches)
    invariant every free in stretches {
      @contains(free) and busy[..at].all(done => not done.overlaps(free))
    }

    invariant every free: Span {
      if free.start < free.end
          and @contains(free)
          and busy[..at].all(done => not done.overlaps(free)) {
        stretches.any(stretch => stretch.contains(free))
      }
    }

    stretches = all_around(stretches, taken)
  }

  stretches
}

// Returns the stretches of this span that `spans` cover, in order. Spans that touch or overlap make
// one stretch.
pub fn Span.covered_by(self, spans: [Span]) -> List<Span> {
  claim every stretch in result {
    @contains(stretch) and every minute in stretch.start..stretch.end { is_covered(spans, minute) }
  }

  claim every run: Span {
    if run.start < run.end
        and @contains(run)
        and every minute in run.start..run.end { is_covered(spans, minute) } {
      result.any(stretch => stretch.contains(run))
    }
  }

  gaps = @without(@parts_of(spans))
  @without(gaps)
}

fn all_around(stretches: [Span], taken: Span) -> List<Span> {
  claim every part in result {
    stretches.any(stretch => stretch.contains(part)) and not taken.overlaps(part)
  }

  claim every free: Span {
    if free.start < free.end
        and stretches.any(stretch => stretch.contains(free))
        and not taken.overlaps(free) {
      result.any(part => part.contains(free))
    }
  }

  claim if are_apart(stretches) { are_apart(result) }

  stretches.flat_map(free => free.around(taken))
}

fn Span.around(self, taken: Span) -> List<Span> {
  claim every part in result { @contains(part) and not taken.overlaps(part) }
  claim every free: Span {
    if free.start < free.end and @contains(free) and not taken.overlaps(free) {
      result.any(part => part.contains(free))
    }
  }

  claim if @start < @end { are_apart(result) }

  if not taken.overlaps(self) { return [self] }
  var parts = List<Span>()
  if @start < taken.start { parts.push(Span { start: @start, end: taken.start }) }
  if taken.end < @end { parts.push(Span { start: taken.end, end: @end }) }
  parts
}
