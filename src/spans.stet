// Stretches of real time, to the minute.

// Minutes since the start of 1970 in UTC, so a difference is right even across a clock change.
pub type Minute = Int

// Includes `start` and excludes `end`, so two spans that only touch don't overlap.
pub data Span { start: Minute, end: Minute } where start <= end

pub fn Span.minutes(self) -> Int { @end - @start }

pub fn Span.has(self, minute: Minute) -> Bool { @start <= minute < @end }

pub fn Span.contains(self, other: Span) -> Bool { @start <= other.start and other.end <= @end }

pub fn Span.overlaps(self, other: Span) -> Bool {
  claim result == any minute: Minute { @has(minute) and other.has(minute) }

  max(@start, other.start) < min(@end, other.end)
}

// Returns the stretches of this span that none of `busy` covers, in order, and each as long as it
// can be. `busy` may be in any order, and its spans may overlap.
pub fn Span.without(self, busy: [Span]) -> List<Span> {
  claim every free in result {
    @contains(free) and busy.all(taken => not taken.overlaps(free))
  }

  var stretches: List<Span> = if @start < @end { [self] } else { [] }
  for taken in busy { stretches = stretches.flat_map(free => free.around(taken)) }

  stretches
}

fn Span.around(self, taken: Span) -> List<Span> {
  claim every part in result { @contains(part) and not taken.overlaps(part) }

  if not taken.overlaps(self) { return [self] }
  var parts = List<Span>()
  if @start < taken.start { parts.push(Span { start: @start, end: taken.start }) }
  if taken.end < @end { parts.push(Span { start: taken.end, end: @end }) }
  parts
}
