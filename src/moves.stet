// The smallest permitted move of a shift that has someone at home for sunset.
import ./schedules { Duty, Limits, Schedule }
import ./spans { Span }

// The shift's new hours, which are `offset` minutes later than before, or earlier if it's negative.
pub data Move { offset: Int, work: Span }

pub type Suggestion = nothing_to_move | none_helps | found(Move)

// Tries to move the first shift that keeps them from iftar, and leaves everything else in place.
pub fn suggest(schedule: Schedule, iftar: Span) -> Suggestion {
  duty = schedule.duties()
      .filter(each => each.away().overlaps(iftar))
      .min_by(each => each.away().start)
    else return :nothing_to_move
  limits = duty.limits else return :nothing_to_move

  var others = schedule.outings.map(outing => outing.away())
  _ = others.remove(others.find(duty.away()) else panic("the duty is one of the outings"))
  :found(smallest_move(duty, limits, others, iftar) else return :none_helps)
}

// The employer permits this move, it clashes with none of the other outings, and it has them either
// back by sunset or at home until iftar is over.
spec fn is_good_move(offset: Int, duty: Duty, limits: Limits, others: [Span], iftar: Span) -> Bool {
  start = duty.work.start + offset
  end = duty.work.end + offset
  leaves = start - duty.commute_out
  back = end + duty.commute_home

  is_permitted =
    limits.window.start <= start and end <= limits.window.end and offset % limits.step == 0
  is_home =
    (back <= iftar.start or iftar.end <= leaves) and others.all(other => not other.has(iftar.start))
  is_permitted and is_home and others.all(other => min(other.end, back) <= max(other.start, leaves))
}

// Of two moves of the same size, it picks the earlier, which also leaves the evening free.
fn smallest_move(duty: Duty, limits: Limits, others: [Span], iftar: Span) -> Move? {
  claim if result is some(move) {
    is_good_move(move.offset, duty, limits, others, iftar)
      and move.work.start == duty.work.start + move.offset
  }

  // If any move would do, one is suggested, and it's no larger.
  claim every offset: Int {
    if is_good_move(offset, duty, limits, others, iftar) {
      result is some(move) and move.offset.abs() <= offset.abs()
    }
  }

  // Nobody loses paid minutes, or is asked to work outside the employer's hours.
  claim if result is some(move) {
    move.work.end - move.work.start == duty.work.end - duty.work.start
      and limits.window.contains(move.work)
  }

  furthest = max(duty.work.start - limits.window.start, limits.window.end - duty.work.end)
  for size in 0..furthest + 1 {
    // Every smaller move has been ruled out, so the first one that works is the smallest.
    invariant every offset: Int {
      if -size < offset < size { not is_good_move(offset, duty, limits, others, iftar) }
    }

    if try_move(-size, duty, limits, others, iftar) is some(move) { return move }
    if try_move(size, duty, limits, others, iftar) is some(move) { return move }
  }

  none
}

fn try_move(offset: Int, duty: Duty, limits: Limits, others: [Span], iftar: Span) -> Move? {
  claim (result is not none) == is_good_move(offset, duty, limits, others, iftar)

  work = Span { start: duty.work.start + offset, end: duty.work.end + offset }
  if offset % limits.step != 0 or not limits.window.contains(work) { return none }

  away = Duty { ..duty, work }.away()
  if iftar.start < away.end and away.start < iftar.end { return none }
  if others.any(other => other.overlaps(away) or other.has(iftar.start)) { return none }
  Move { offset, work }
}
